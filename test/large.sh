#!/bin/sh
# Runs very large schedules through the built program, $PROGRAM.
set -eu

printf 'kiln top 1300C\nkiln heating 300C/h\nkiln cooling 200C/h\n' > limits

# Each step takes a seventh of an hour, which no count of microseconds holds exactly.
{
  cat limits
  awk 'BEGIN { for (i = 0; i < 70000; i++) {
    print "let t" i " = 86F"; print "ramp to t" i " at 70C/h"; print "cool to 20C at 126F/h"
  } }'
} > long.kiln
"$PROGRAM" long.kiln > out
test "$(wc -l < out)" -eq 140002
tail -n 1 out | grep -q '^20000:00:00  *20.0  *68.0  cool'

echo 'cool to 69F at 50C/h' >> long.kiln
code=0
"$PROGRAM" long.kiln > out 2> err || code=$?
test "$code" -eq 1
test ! -s out
grep -q '^long.kiln:210004: ' err

{
  cat limits
  awk 'BEGIN {
    printf "hold for "
    for (i = 0; i < 360000; i++) printf "1s + ("
    printf "0s"
    for (i = 0; i < 360000; i++) printf ")"
  }'
} > deep.kiln
"$PROGRAM" deep.kiln | grep -q 'hold for 100:00:00$'

# A controller's program, in which the elapsed time keeps landing on half a minute.
sed '$d' long.kiln | sed 's|70C/h|168C/h|; s|126F/h|168C/h|; s|86F|21C|' > ties.kiln
"$PROGRAM" --controller C ties.kiln > out
test "$(wc -l < out)" -eq 140001
grep -q '^ *7  *168  21  0:00  *0:03$' out
tail -n 1 out | grep -q '^ 140000  *168  20  0:00  *833:20$'
"$PROGRAM" --controller C --timed ties.kiln 2> err | tail -n 1 | grep -q ' 0:01  20  0:00  2333:20$'
test "$(wc -l < err)" -eq 1
grep -q '^ties.kiln: warning: .* 833:20 in the schedule, but 2333:20 on the controller$' err

# Every step gets a warning.
sed 's|168C/h|0.5C/h|' ties.kiln > slow.kiln
"$PROGRAM" --controller C slow.kiln > out 2> err
test "$(wc -l < out)" -eq 140001
test "$(grep -c ': warning: this step takes 2:00 in the schedule, but 1:00 ' err)" -eq 140000
tail -n 1 err | grep -q '^  210003 | cool to 20C at 0.5C/h$'

code=0
"$PROGRAM" --controller C --segments 139999 ties.kiln > out 2> err || code=$?
test "$code" -eq 1
test ! -s out
grep -q '^ties.kiln:210003: the program needs 140000 segments' err

# Each step is given a time of its own, and every other one goes nowhere.
{
  cat limits
  awk 'BEGIN { for (i = 1; i < 140000; i += 4) {
    print "ramp to 86F in 2min + " i "s"; print "cool to 30C in " i + 1 "s"
    print "cool to 20C in 3min + " i + 2 "s"; print "ramp to 68F in " i + 3 "s"
  } }'
} > times.kiln

# That's 1 + 2 + ... + 140000 seconds, and 35000 times five minutes.
"$PROGRAM" times.kiln > out
test "$(wc -l < out)" -eq 140002
tail -n 1 out | grep -q '^2725158:20:00  *20.0  *68.0  ramp in 38:53:20 at 0°C/h (0°F/h)$'
"$PROGRAM" --controller C --timed times.kiln | tail -n 1 | grep -q '^ *70000  38:56  20  38:53 '

# Each step has a rate of its own, so an exact total of their times is very long.
{
  printf 'kiln top 1300C\nkiln heating 200000C/h\nkiln cooling 200000C/h\n'
  awk 'BEGIN { for (i = 1; i < 140000; i += 2) {
    print "ramp to 21C at " i "C/h"; print "cool to 20C at " i + 1 "C/h"
  } }'
} > rates.kiln

# That's 1 + 1/2 + ... + 1/140000 hours, and then 0.4 of it in one hold.
"$PROGRAM" --controller C rates.kiln | tail -n 1 | grep -q ' 12:26$'
sed 's/21C/20.4C/' rates.kiln | "$PROGRAM" --controller C - | tail -n 1 | grep -q ' 4:58  *4:58$'
