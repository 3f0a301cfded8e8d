# Notes

## Open questions about the spec
None.

## Rules that must always hold
1. A curve never goes above my kiln's top temperature, and never heats or cools faster than my kiln
   can.
2. A schedule that breaks a limit, or cools toward a hotter target, is rejected with the line that's
   at fault, and no part of a curve is printed.
3. A step that keeps to the limits is accepted, even exactly at a limit that I wrote in the other
   scale. Only a controller's program can then be refused, for a rate of 0 or too many segments.
4. It makes no difference which scale I write in: 10°C is 50°F, a rise of 10°C is a rise of 18°F, and
   rates convert like rises.
5. A temperature is never taken for a difference. Subtracting two temperatures gives a difference,
   and adding them is an error.
6. The curve is the one that I wrote: each step in order, ending at its target, after the time that
   its rate or its hold calls for. A step that I give a time ends at its target after exactly that
   time, whichever scale I write it in.
7. Keyed in as printed, a program never goes above my kiln's top, and never heats or cools faster
   than my kiln can.
8. The program is the firing that I wrote, in order: each target is within a degree of mine, each
   printed rate within a degree per hour, and no hold is lost beyond the rounding to a minute.
9. It's the same program whichever scale I wrote the schedule in.
10. A sum that adds a temperature to anything is rejected, whichever scales I write it in.
11. If a printed program's time for a ramp, a cool or the whole firing is far from mine, I'm warned,
    and otherwise I'm not.

## Other rules
- All three limits are required, so that a forgotten line can't turn a check off.
- A ramp toward a colder target is rejected, as cooling toward a hotter one is.
- A ramp or a cool has either a rate, after `at`, or a time, after `in`. One with both is rejected,
  and the message for one with neither offers both.
- The time after `in` has to be above zero, even if the step goes nowhere.
- The rate of a step that's given a time is its distance divided by that time. It has to keep to the
  kiln's limit exactly, and is only rounded to be printed. The curve's table gives the time as it
  does a hold's, to the nearest second, and then the rate.
- The curve's table goes to the nearest tenth, even past a limit. So a ramp to a top of `2350F` shows
  as 1287.8°C, though `1287.8C` would be rejected, and `0.05C/h` shows as 0.1°C/h.
- A point is always a decimal point, so `1.000C` is one degree.
- A byte-order mark that begins a later line is rejected by name.
- A comment may have marks that change the direction of text.
- Only the first mistake in a schedule is reported, on standard error.
- A ramp or a cool to the present temperature is allowed. Given a rate, it takes no time, and the
  rate still has to keep to the limit. Given a time, it stays there for that long, at a rate of 0.
- A hold of zero is allowed.
- The start can't be above the top temperature. Cooling may go below the start.
- A temperature below absolute zero is an error, even partway through a sum or in an unused name.
- A name is an ASCII letter followed by letters, digits or `_`, and its case matters. It can be given
  only once, and can't be `to`, `at`, `for` or `delta`. It can be `in`.
- Keywords and units of time are in lower case. `C` and `F` may be in either, with or without `°`.
- A number with more than six decimal places is rejected, and never rounded. So is a value that's too
  large to hold exactly: about a trillion degrees, or 292,000 years for a time or a whole firing.
- A message, or a rate in the table, gets more decimal places if two values would otherwise look the
  same, or the rate would look like zero.
- A schedule is UTF-8. It may begin with a byte-order mark, and a no-break, thin or wide space counts
  as a plain one.
- A line ends with LF or CR LF. Any other line break in the middle of one is rejected, even in a
  comment: a lone CR, a vertical tab, a form feed, U+0085, U+2028 or U+2029.
- Any other control character but a tab is rejected too, even in a comment, such as a zero byte, a
  backspace or an escape.
- Outside a comment, the only characters beyond ASCII are those spaces, `°` and its stand-in `º`. A
  message gives any other one's code and its place, since it may be invisible or look like a letter.

### A controller's program
- `--controller` takes `C` or `F`, in either case. A bad scale or count, or `--timed` or `--segments`
  without `--controller`, exits with 2. A count is a whole number from 1 that fits in 64 bits.
- A program takes it that the kiln is at the schedule's start, and its table doesn't show that.
- "Within a degree per hour" is about the rates that are printed. With `--timed` there are none, and
  one degree at 160°C/h takes 0:01, which is 60°C/h.
- A step that's given a time is treated as any other ramp or cool that has its rate and takes that
  time. So without `--timed`, its rate is rounded, and the controller may take more or less time.
- "Nearest" sends a half upward, so -0.5 goes to 0. Times are added exactly, and rounded once.
- The start and each target go to the nearest whole degree, or the next one inside if that passes the
  top or absolute zero. If none is inside both, they keep to the top.
- Each ramp or cool begins a segment, unless it ends on the whole degree that it began on. Then it's
  a hold, for as long as it takes. A segment's hold is the sum of the holds that follow it, to the
  nearest minute.
- Holds that open the firing make a first segment, unless they come to 0:00. Its target is the start,
  its rate is the heating limit, and it begins at the line of the first of them, however short.
- A rate goes to the nearest whole degree per hour, or the next one down if that passes the step's
  limit. One that comes to 0 is rejected at the line that begins its segment, suggesting `--timed`.
  If it's under 0.5 in the controller's scale, the message gives both scales enough places to show
  that. One from 0.5 up only comes to 0 if the limit is under 1, and gets no more places.
- `--timed` gives the step's time to the nearest minute, or the fewest minutes that keep to the
  step's limit between the two whole degrees, if that's more. For opening holds it's 0:00.
- A program with more segments than `--segments` is rejected at the line that begins the first one
  that doesn't fit, with how many are needed.
- A mistake in the schedule comes before either of those rejections. Of the two, the earlier line is
  reported, and on one line, the count.
- `Elapsed` is when a segment's hold ends if the controller runs the printed numbers from the
  whole-degree start, to the nearest minute. With no segments, the headings are printed alone.
- A warning compares a step's own time with its segment's, each worked out exactly and rounded once.
  So the segment's may be a minute from what two rows of `Elapsed` suggest.
- The whole firing's time is added exactly too. Its warning doesn't suggest `--timed`, which can make
  short steps worse.
- If the table couldn't be written, there's no warning.
