#!/bin/sh
# Runs very large schedules through the built program, $PROGRAM.
set -eu

printf 'kiln top 1300C\nkiln heating 300C/h\nkiln cooling 200C/h\n' > limits

# Each step takes a seventh of an hour, which no count of microseconds holds exactly.
{
  cat limits
  awk 'BEGIN { for (i = 0; i < 70000; i++) {
    print "let t" i " = 86F"; print "ramp to t" i " at 70C/h"; print "cool to 20C at 126F/h"
  } }'
} > long.kiln
"$PROGRAM" long.kiln > out
test "$(wc -l < out)" -eq 140002
tail -n 1 out | grep -q '^20000:00:00  *20.0  *68.0  cool'

echo 'cool to 69F at 50C/h' >> long.kiln
code=0
"$PROGRAM" long.kiln > out 2> err || code=$?
test "$code" -eq 1
test ! -s out
grep -q '^long.kiln:210004: ' err

{
  cat limits
  awk 'BEGIN {
    printf "hold for "
    for (i = 0; i < 360000; i++) printf "1s + ("
    printf "0s"
    for (i = 0; i < 360000; i++) printf ")"
  }'
} > deep.kiln
"$PROGRAM" deep.kiln | grep -q 'hold for 100:00:00$'
