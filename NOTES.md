# Notes

## Open questions about the spec
- **May a schedule leave a limit out?** The spec says both that a potter declares the three limits
  and that "any declared limit" is enforced. All three are required, so that a forgotten line can't
  turn a check off.
- **May a ramp go down?** The spec only rejects cooling toward a hotter target. Since it says that a
  ramp heats, a ramp toward a colder target is rejected too.
- **Does cooling have a rate?** The spec doesn't say. It has to be given one, as a ramp does.
- **Should the table's rounding keep to the limits too?** It goes to the nearest tenth. So a ramp to
  a top of `2350F` shows as 1287.8°C, though `1287.8C` is above that top and would be rejected, and
  `0.05C/h` shows as 0.1°C/h. The alternative is to print more places.
- **Is `1.000C` one degree?** It is, so `cool to 1.000C` is accepted from a potter who meant a
  thousand. The alternative is to reject exactly three places after a point as unclear.
- **Should a schedule mark its end?** It doesn't, so a file that's cut short after a whole statement
  gives a shorter firing with no warning. The alternative is a last line such as `end`.
- **May a byte-order mark begin a later line?** Joining two files can leave one there. It's rejected
  by name, and the alternative is to skip it.
- **May a comment change the direction of text?** It may, since Hebrew and Arabic use such marks,
  though an editor may then show its `#` on the right of its words.

## Rules that must always hold
1. A curve never goes above my kiln's top temperature, and never heats or cools faster than my kiln
   can.
2. A schedule that breaks a limit, or cools toward a hotter target, is rejected with the line that's
   at fault, and no part of a curve is printed.
3. A step that keeps to the limits is accepted, even exactly at a limit that I wrote in the other
   scale.
4. It makes no difference which scale I write in: 10°C is 50°F, a rise of 10°C is a rise of 18°F, and
   rates convert like rises.
5. A temperature is never taken for a difference. Subtracting two temperatures gives a difference,
   and adding them is an error.
6. The curve is the one that I wrote: each step in order, ending at its target, after the time that
   its rate or its hold calls for.

## Other rules
- Only the first mistake in a schedule is reported, on standard error.
- A ramp or a cool to the present temperature, and a hold of zero, are allowed and take no time. Such
  a step's rate still has to keep to the limit.
- The start can't be above the top temperature. Cooling may go below the start.
- A temperature below absolute zero is an error, even partway through a sum or in an unused name.
- A name is an ASCII letter followed by letters, digits or `_`, and its case matters. It can be given
  only once, and can't be `to`, `at`, `for` or `delta`.
- Keywords and units of time are in lower case. `C` and `F` may be in either, with or without `°`.
- A number with more than six decimal places is rejected, and never rounded. So is a value that's too
  large to hold exactly: about a trillion degrees, or 292,000 years for a time or a whole firing.
- A message, or a rate in the table, gets more decimal places if two values would otherwise look the
  same, or the rate would look like zero.
- A schedule is UTF-8. It may begin with a byte-order mark, and a no-break, thin or wide space counts
  as a plain one.
- A line ends with LF or CR LF. Any other line break in the middle of one is rejected, even in a
  comment: a lone CR, a vertical tab, a form feed, U+0085, U+2028 or U+2029.
- Any other control character but a tab is rejected too, even in a comment, such as a zero byte, a
  backspace or an escape.
- Outside a comment, the only characters beyond ASCII are those spaces, `°` and its stand-in `º`. A
  message gives any other one's code and its place, since it may be invisible or look like a letter.
