# Notes

## Open questions about the spec
- **May a schedule leave a limit out?** The spec says both that a potter declares the three limits
  and that "any declared limit" is enforced. All three are required, so that a forgotten line can't
  turn a check off.
- **May a ramp go down?** The spec only rejects cooling toward a hotter target. Since it says that a
  ramp heats, a ramp toward a colder target is rejected too.
- **Does cooling have a rate?** The spec doesn't say. It has to be given one, as a ramp does.

## Rules that must always hold
1. A curve never goes above my kiln's top temperature, and never heats or cools faster than my kiln
   can.
2. A schedule that breaks a limit, or cools toward a hotter target, is rejected with the line that's
   at fault, and no part of a curve is printed.
3. A step that keeps to the limits is accepted, even exactly at a limit that I wrote in the other
   scale.
4. It makes no difference which scale I write in: 10°C is 50°F, a rise of 10°C is a rise of 18°F, and
   rates convert like rises.
5. A temperature is never taken for a difference. Subtracting two temperatures gives a difference,
   and adding them is an error.
6. The curve is the one that I wrote: each step in order, ending at its target, after the time that
   its rate or its hold calls for.
