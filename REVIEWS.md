# Reviews

## 2027-01-06: after ramps and cools could be given a time (0a83b64)

**No bug found.**

### What was tried
- 6,000 generated schedules against an exact model that was written for this review, each as a curve
  and as a program in both scales, with and without `--timed`. They mixed scales, sums, rates and
  times, with ties in the rounding, steps that go nowhere, times a microsecond from a limit, absolute
  zero and `--segments`. Every cell, and every rejected line, was the same.
- 2,000 schedules with only rates, in the same five ways, against the build from before the ticket.
  The output, the messages and the exit codes were the same.
- 20,000 damaged schedules. None panicked, or printed a table with a rejection.
- About 50 odd lines by hand: `in` as a name in each place, both `at` and `in` or neither, negative
  parts of a time, missing spaces, `6:00`, `1,5h`, `5-6h`, and the least and the largest times.
- A file cut at every byte, given twice, with CR or CR LF, in UTF-16, or reached through a link or a
  named pipe. Also a curve piped back in, a full disk, closed streams and bad options.
- 500,000 timed steps, a sum of a million times, and a line of 10 MB. None took over about a second.

### For the owner to decide
Each of these keeps to the ticket and NOTES.md. The kiln's limits are 1300C, 300C/h and 200C/h.

1. **Without `--timed`, a slow step can take half its time, with no warning.** From `start at 516C`,
   `cool to 466C in 100h` with `--controller C` gives 1°C/h, which takes 50 hours. So does `in 34h`.
   Only `Elapsed` shows it. The ticket asks for the rounded rate, but also says that such a step
   takes exactly its time, and thick glass that's annealed twice as fast can crack. Should a program
   be refused, or warn and suggest `--timed`, when rounding changes a step's time that much?
2. **A file that's cut inside a time can give a steeper step, with no warning.** From 100°C,
   `ramp to 600C in 2h 45min` that's cut after `2h` heats at 250°C/h, and not 181.8°C/h. It still
   keeps to the limits. NOTES.md accepts that a cut file gives a shorter firing. Is a faster last
   step acceptable too?
3. **One message seems to break the rule for a half.** With `in 101h` in the first case, it says that
   a "rate of 0.5°C/h (0.9°F/h) comes to 0". The rate is really 0.495, so the refusal is right, but
   the curve shows 0.5°C/h for `in 100h` too, which is accepted. Should the message give more places?

## 2027-01-06: a second review, where the first didn't look (1bd2049)

**No bug found.** The three questions above are still open.

### What was tried
- 60,000 generated steps against a separate reader of the language, written for this review. They had
  nested sums of every kind, signs, every spelling of a unit, odd spacing, names such as `C`, `h` and
  `hold`, and words dropped or repeated. The only differences were seven numbers that are too large,
  and were rightly refused. In 17,000 messages about a limit or a direction, the numbers were right.
- The controller's ticket, read against the code, and the 16 given cases through the built tool.
- About 40 lines as a recipe might have them: `1,000C`, `1100C-1200C`, `1000C (1832F)`, `1 1/2h`,
  `1h30`, `cone 6`, `℃`, a Cyrillic `С`, two steps on a line, and odd characters at a line's ends.
- Options that are repeated, shortened or given with `=`, odd counts, and other locales. If an option
  is repeated, the last one wins. File names with Latin-1, an escape, a line break or a leading `-`.
- A million names that each use the last, ten million blank lines, and a trillion degrees.
- Totals that land exactly on half a minute after many different rates. All were rounded correctly.
  The work grows with the square of the steps: one hold made of 83,000 steps, each at its own rate,
  took 7 seconds. That had to be contrived, and 10,000 took a tenth of a second.

### For the owner to decide
Each of these keeps to the spec, the tickets and NOTES.md. The kiln's limits are as above.

4. **Forgetting `delta` twice can give a hotter target, with no warning.** With `let peak = 1200C`,
   `ramp to peak - 100F at 100C/h` is rejected, with a hint about `delta`. But `peak - 100F + 20C` is
   accepted as 1182.2°C, since it's a difference plus a temperature. A potter who meant two
   differences wanted 1164.4°C, which is 18°C cooler. In one scale, the two readings agree. Should a
   difference plus a temperature be refused, or only allowed with parentheses?
5. **Without `--timed`, a short step can become an hour at the peak.** From `start at 1222.4C`,
   `ramp to 1222.6C in 10min` with `--controller C` gives 1°C/h to 1223, which takes 1:00. Only
   `Elapsed` shows it, and a soak that's six times as long could overfire a glaze. Unlike question 1,
   it comes mostly from rounding the two ends, and makes the step longer. Should the answer to that
   question cover this too?
6. **`--timed` doesn't keep the time of steps that are shorter than a minute,** though README.md
   offers it for keeping the time. Going from 20°C to 600°C by 1°C `in 20s` at each step takes 3:13,
   but 9:40 with `--timed`. By 0.5°C `in 30s` it takes 9:40, but 19:20 with or without `--timed`.
   This needs a finely divided schedule, as from a log. Would one warning do for 1, 5 and 6, given
   when a segment's time is far from its steps'?
