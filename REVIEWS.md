# Reviews

## 2027-01-06: after ramps and cools could be given a time (0a83b64)

**No bug found.**

### What was tried
- 6,000 generated schedules against an exact model that was written for this review, each as a curve
  and as a program in both scales, with and without `--timed`. They mixed scales, sums, rates and
  times, with ties in the rounding, steps that go nowhere, times a microsecond from a limit, absolute
  zero and `--segments`. Every cell, and every rejected line, was the same.
- 2,000 schedules with only rates, in the same five ways, against the build from before the ticket.
  The output, the messages and the exit codes were the same.
- 20,000 damaged schedules. None panicked, or printed a table with a rejection.
- About 50 odd lines by hand: `in` as a name in each place, both `at` and `in` or neither, negative
  parts of a time, missing spaces, `6:00`, `1,5h`, `5-6h`, and the least and the largest times.
- A file cut at every byte, given twice, with CR or CR LF, in UTF-16, or reached through a link or a
  named pipe. Also a curve piped back in, a full disk, closed streams and bad options.
- 500,000 timed steps, a sum of a million times, and a line of 10 MB. None took over about a second.

### For the owner to decide
Each of these keeps to the ticket and NOTES.md. The kiln's limits are 1300C, 300C/h and 200C/h.

1. **Without `--timed`, a slow step can take half its time, with no warning.** From `start at 516C`,
   `cool to 466C in 100h` with `--controller C` gives 1°C/h, which takes 50 hours. So does `in 34h`.
   Only `Elapsed` shows it. The ticket asks for the rounded rate, but also says that such a step
   takes exactly its time, and thick glass that's annealed twice as fast can crack. Should a program
   be refused, or warn and suggest `--timed`, when rounding changes a step's time that much?
2. **A file that's cut inside a time can give a steeper step, with no warning.** From 100°C,
   `ramp to 600C in 2h 45min` that's cut after `2h` heats at 250°C/h, and not 181.8°C/h. It still
   keeps to the limits. NOTES.md accepts that a cut file gives a shorter firing. Is a faster last
   step acceptable too?
3. **One message seems to break the rule for a half.** With `in 101h` in the first case, it says that
   a "rate of 0.5°C/h (0.9°F/h) comes to 0". The rate is really 0.495, so the refusal is right, but
   the curve shows 0.5°C/h for `in 100h` too, which is accepted. Should the message give more places?
