# Notes

## Open questions about the spec
None.

## Rules that must always hold
1. Neither a curve, nor a program that's keyed in as printed, ever goes above my kiln's top
   temperature, or heats or cools faster than my kiln can.
2. A schedule that breaks a limit, or cools toward a hotter target, is rejected with the line that's
   at fault, and no part of a curve is printed.
3. A step that keeps to the limits is accepted, even exactly at a limit that I wrote in the other
   scale. Only a controller's program can then be refused, for a rate of 0 or too many segments.
4. I get the same curve and the same program whichever scale I write in: 10°C is 50°F, a rise of 10°C
   is a rise of 18°F, and rates convert like rises.
5. A temperature is never taken for a difference. Subtracting two temperatures gives a difference,
   and adding a temperature to anything is rejected, whichever scales I write it in.
6. The curve is the one that I wrote: each step in order, ending at its target, after the time that
   its rate calls for, or exactly the time that I gave it.
7. The program is the firing that I wrote, in order: each target is within a degree of mine, each
   printed rate within a degree per hour, and no hold is lost beyond the rounding to a minute.
8. If a printed program's time for a ramp, a cool or the whole firing is far from mine, I'm warned,
   and otherwise I'm not.

## Other rules
These are the ones that neither SPEC.md nor README.md gives.

### A schedule's text
- A schedule is UTF-8. It may begin with a byte-order mark, and a no-break, thin or wide space counts
  as a plain one.
- A line ends with LF or CR LF. Any other line break in the middle of one is rejected, even in a
  comment: a lone CR, a vertical tab, a form feed, U+0085, U+2028 or U+2029. So is any other control
  character but a tab, such as a zero byte, a backspace or an escape.
- A comment may have any other character, even a mark that changes the direction of text. Outside
  one, the only characters beyond ASCII are those spaces, `°` and its stand-in `º`. A message gives
  the code and the place of any other, such as a byte-order mark that begins a later line.
- Keywords and units of time are in lower case. `C` and `F` may be in either, with or without `°`.
- A name is an ASCII letter followed by letters, digits or `_`, and its case matters. It can't be
  `to`, `at`, `for` or `delta`, but it can be `in`.

### Values and steps
- A point is always a decimal point, so `1.000C` is one degree.
- A number with more than six decimal places is rejected, and never rounded. So is a value that's too
  large to hold exactly: about a trillion degrees, or 292,000 years for a time or a whole firing.
- A temperature below absolute zero is an error even partway through a sum, or in an unused name.
- The message for a ramp or a cool that has neither `at` nor `in` offers both.
- A ramp or a cool to the present temperature takes no time if it's given a rate, though the rate
  still has to keep to the limit. If it's given a time, its rate shows as 0.
- A message, or a rate in the table, gets more decimal places if two values would otherwise look the
  same, or the rate would look like zero.

### A controller's program
- `--controller` takes its letter in either case, and `--segments` takes a whole number from 1 that
  fits in 64 bits.
- "Nearest" sends a half upward, so -0.5 goes to 0. Times are added exactly, and rounded once, so a
  warning's time for a segment may be a minute from what two rows of `Elapsed` suggest.
- Absolute zero is a limit for rounding the start and each target, as the top is. If no whole degree
  is inside both, they keep to the top.
- The segment for opening holds has the start as its target, and the heating limit as its rate, or
  0:00 with `--timed`. It begins at the line of the first of them, however short that one is.
- With `--timed` no rate is printed, so rule 7 doesn't keep one: a degree at 160°C/h takes 0:01, which
  is 60°C/h.
- The refusal of a rate that comes to 0 suggests `--timed`. If the rate is under 0.5 in the
  controller's scale, both scales get enough places to show that. One from 0.5 up only comes to 0 if
  the limit is under 1, and gets no more places.
- A mistake in the schedule is reported before a rate of 0 or too many segments. Of those two, the
  earlier line is reported, and on one line, the count.
- `Elapsed` comes from running the printed numbers from the start's whole degree, which has no row.
  With no segments, the headings are printed alone.
- The whole firing's warning never suggests `--timed`, which can make short steps worse.
