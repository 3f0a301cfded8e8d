# kiln

`kiln` is a command for potters. You write a firing schedule in a small language, in Celsius,
Fahrenheit or both. It checks the schedule against your kiln's limits, and prints the firing curve as
elapsed times and temperatures. It can also print the program to key into a kiln's controller.

Build it from the top of this project, where all of the examples below are run too:

    stet build -o tmp/kiln

The file examples/glaze.kiln holds this schedule:

    # A cone 6 glaze firing: a recipe in Fahrenheit, for a kiln that's rated in Celsius.
    kiln top 1300C
    kiln heating 300C/h
    kiln cooling 200C/h

    let peak = 2232F
    let slow = 108F/h

    start at 20C
    ramp to 220F at slow
    hold for 30min
    ramp to peak - delta 100C at 350F/h
    ramp to peak at slow
    hold for 10min
    cool to 1400F at 150C/h

To print its curve, give the file's name, or `-` to read standard input. In the examples, the command
follows the `$`, and the rest is what it prints.

    $ tmp/kiln examples/glaze.kiln
     Elapsed      °C      °F  After
     0:00:00    20.0    68.0  start
     1:24:27   104.4   220.0  ramp at 60°C/h (108°F/h)
     1:54:27   104.4   220.0  hold for 0:30:00
     7:08:30  1122.2  2052.0  ramp at 194.4°C/h (350°F/h)
     8:48:30  1222.2  2232.0  ramp at 60°C/h (108°F/h)
     8:58:30  1222.2  2232.0  hold for 0:10:00
    12:03:23   760.0  1400.0  cool at 150°C/h (270°F/h)

Each row is the end of a step, and the temperature goes in a straight line between rows.

A schedule with a mistake prints no curve. Its first mistake is reported on standard error:

    $ tmp/kiln examples/mistake.kiln
    examples/mistake.kiln:5: can't cool from 760°C (1400°F) to a hotter target, 800°C (1472°F); use `ramp` to go up
      5 | cool to 800C at 100C/h

The exit code is 0 for a curve or a program, 1 for a rejected schedule, 2 for a bad command line or a
file that can't be read, and 3 if the output couldn't be written.

## A program for a controller

A controller takes numbered segments, in whole degrees of one scale and whole minutes.
`--controller` prints them in place of the curve:

    $ tmp/kiln --controller F examples/glaze.kiln
    Segment  °F/h    °F  Hold  Elapsed
          1   108   220  0:30     1:54
          2   350  2052  0:00     7:09
          3   108  2232  0:10     8:59
          4   270  1400  0:00    12:03

| Option | Meaning |
|-|-|
| `--controller SCALE` | The controller's scale, `C` or `F`. The other two options need this one. |
| `--timed` | Gives the time to reach each target, in place of a rate. |
| `--segments N` | Rejects a program that has more than N segments, and says how many it needs. |

Each ramp or cool begins a segment, and the holds that follow it are added together. One that stays
on the same whole degree counts as a hold for as long as it takes, and holds that open the firing
make a segment of their own. `Elapsed` is when each hold ends, if the kiln begins at the schedule's
start.

Numbers go to the nearest degree or minute, unless that would break a limit: a top of `2350F` is 1287
in Celsius, and not 1288. A rate that comes to 0 is rejected, but can be run with `--timed`. A step
that's given a time is rounded like any other, so from 20°C, `ramp to 600C in 6h` runs at 97°C/h and
takes 5:59, unless the program is `--timed`. NOTES.md has the finer points.

### Warnings

Whole numbers can change a step's time greatly. From 516°C, `cool to 466C in 100h` runs at 1°C/h:

    $ tmp/kiln --controller C examples/anneal.kiln
    Segment  °C/h   °C  Hold  Elapsed
          1     1  466  0:00    50:00
    examples/anneal.kiln:5: warning: this step takes 100:00 in the schedule, but 50:00 on the controller; if the controller takes a time for each ramp, use `--timed`
      5 | cool to 466C in 100h

With both times taken to the nearest minute, the controller's is *far* from the schedule's if they
differ by more than five minutes, and also by more than a tenth of the schedule's. Each ramp or cool
whose time is far gets a warning, whether it has `at` or `in`, and with or without `--timed`. Holds
aren't counted, and nor is a step that counts as one.

If no step gets a warning, the last `Elapsed` is compared with the whole curve's time in the same way.
Smaller changes get no warning, so a step of 50 hours can run in 45 without one.

`--timed` keeps a step's time only to the nearest minute. It can't keep a time that's under a minute,
or one in which the kiln couldn't get from one whole degree to the other, and those changes add up.
This schedule goes from 20°C to 30°C by one degree `in 20s` at each step:

    $ tmp/kiln --controller C --timed examples/log.kiln
    Segment  Ramp  °C  Hold  Elapsed
          1  0:01  21  0:00     0:01
          2  0:01  22  0:00     0:02
          3  0:01  23  0:00     0:03
          4  0:01  24  0:00     0:04
          5  0:01  25  0:00     0:05
          6  0:01  26  0:00     0:06
          7  0:01  27  0:00     0:07
          8  0:01  28  0:00     0:08
          9  0:01  29  0:00     0:09
         10  0:01  30  0:00     0:10
    examples/log.kiln: warning: the whole firing takes 0:03 in the schedule, but 0:10 on the controller

Warnings go to standard error, after the table, in the order of their lines, and the exit code is
still 0. A curve or a rejection never comes with one.

## The language

There's one statement on each line, and `#` begins a comment.

| Statement | Meaning |
|-|-|
| `kiln top TEMPERATURE` | The hottest that the kiln may get. |
| `kiln heating RATE` | The fastest that it may heat. |
| `kiln cooling RATE` | The fastest that it may cool. |
| `let NAME = VALUE` | Names a value for the lines below. |
| `start at TEMPERATURE` | Where the firing begins. Without it, that's 20°C. |
| `ramp to TEMPERATURE at RATE` | Heats at a steady rate. |
| `ramp to TEMPERATURE in TIME` | Heats steadily, and gets there after exactly that time. |
| `hold for TIME` | Stays at the same temperature. |
| `cool to TEMPERATURE at RATE` | Cools at a steady rate, which is written without a minus sign. |
| `cool to TEMPERATURE in TIME` | Cools steadily, and gets there after exactly that time. |

All three limits come first, once each, then `start` if there is one, and then at least one step.
A `let` can go anywhere. A ramp can't go to a colder target, and a cool can't go to a hotter one.

A schedule doesn't mark its end, so a file that's cut short may be accepted with no warning. Its later
steps are then lost, and a cut can change the last step too: `in 2h 45min` that's cut to `in 2h` is
steeper, though it still has to keep to the limits.

A ramp or a cool has either a rate or a time, and the time has to be above zero. The rate is then the
distance divided by the time, and has to keep to the kiln's limit like any other. If the target is
the present temperature, the kiln stays there for that time. This firing is written with times:

    $ tmp/kiln examples/bisque.kiln
     Elapsed      °C      °F  After
     0:00:00    20.0    68.0  start
     6:00:00   600.0  1112.0  ramp in 6:00:00 at 96.7°C/h (174°F/h)
     8:30:00  1000.0  1832.0  ramp in 2:30:00 at 160°C/h (288°F/h)
     8:45:00  1000.0  1832.0  hold for 0:15:00
    15:45:00   500.0   932.0  cool in 7:00:00 at 71.4°C/h (128.6°F/h)

There are four kinds of value:

| Kind of value | Examples |
|-|-|
| Temperature | `10C`, `50F`, `1222.5 °C`, `-4F` |
| Difference | `delta 10C`, `delta 18F` |
| Rate | `100C/h`, `180F/hr`, `2C/min` |
| Time | `2h`, `15 minutes`, `90s`, `1h 30min` |

Wherever a value goes, values and names can be joined by `+` and `-`, with parentheses:

- A temperature minus a temperature is a difference. Adding two temperatures is an error.
- A temperature plus or minus a difference is a temperature. So fifty degrees below the peak is
  `peak - delta 50C`, and not `peak - 50C`.
- A temperature is never the right side of a `+`, so write `peak + delta 20C`, and not
  `delta 20C + peak`. That catches `peak - 100F + 20C`, where `delta` was forgotten twice. It can't
  catch `peak - (100F - 20C)`, which is accepted, since it subtracts a true difference.
- Two differences, two rates or two times can be added or subtracted.

Numbers have up to six decimal places. Converting and adding them is exact, so `2372F` just meets a
limit of `1300C`. The table is rounded to a second and a tenth of a degree.

## What's proved and what's tested

A rule that's *proved* has been checked by the compiler for every possible schedule. One that's only
*tested* has been tried on many schedules, but not on all of them.

It's proved that, once your schedule has been read, its curve has every step in order, and that
neither the curve nor a controller's program goes hotter or faster than the limits that you gave. A
schedule that breaks one of those limits is always rejected.

It's only tested that your words are read as you meant them, and that messages are worded correctly.
The curve's table is rounded, and a controller's whole numbers can change how long a step takes. So
compare the table with your recipe, and read any warning, before you fire.

The rest of this part has the details. The proofs begin after a line's words have been read, and end
at the cells of the table. So in these rules, "the schedule" is what was read.

### What's proved

These hold for every curve:

- **Nothing drops out.** Every line is read, in order, with just the names that were given above it.
  The curve has the schedule's limits, its start (or else 20°C) and all of its steps, in order, and
  no others.
- **The kiln is safe.** The curve never goes above the top temperature, or heats or cools faster than
  the limits. That's before the table rounds it, so a temperature or a rate may show up to 0.05 above
  its limit, and a step may look up to a second shorter than it is.
- **The times are right.** Each step ends at its target. A hold, or a step that's given a time,
  takes exactly that time. One that's given a rate takes the time that the rate calls for, rounded up
  to a microsecond.
- **Rejections are exact.** A schedule that has a step is accepted unless it has one of these, and
  then it's rejected at the first line that does:
  - a line that can't be read
  - a step that breaks a limit or goes the wrong way, or a start that's above the top
  - a rate, or a time after `in`, that isn't above zero, or a hold for a negative time
  - a limit, a start or a name that's given twice
  - a start or a step before all three limits are given, or a start after a step
  - a step that makes the firing too long to count

These hold for each value and each sum:

- **The scales agree.** Temperatures convert by F = 9/5 C + 32, and differences and rates by
  F = 9/5 C. An hour is 60 minutes, and a minute is 60 seconds. Converting only fails for a
  temperature below absolute zero, or a number that's too large (100 million never is), and it makes
  no difference which scale that's written in.
- **Sums keep the kinds apart.** Subtracting two temperatures gives a difference, and adding a
  temperature to anything is an error. The other sums that are listed under "The language" give the
  right kind, and any other is an error. Sums are exact, and an allowed one only fails if it's below
  absolute zero or too large.

These hold for every controller's program:

- **It's safe too.** Run as printed, from the start in whole degrees, it never goes above the top, or
  heats or cools faster than the limits.
- **It follows the curve, in order.** Each step that reaches another whole degree begins a segment,
  and every other step is part of a hold. Opening holds are only left out if they come to 0:00.
- **Its targets and rates are the nearest whole numbers** that keep inside the limits, and are within
  a degree, or a degree per hour, of the curve's. That doesn't keep a step's time, even one that was
  given with `in`: cooling by 50°C in 100 hours is printed as 1°C/h, which takes 50 hours. See
  "Warnings" for that, and for what `--timed` can't keep.
- **Its times are the nearest minute,** give or take a microsecond for each step. That's each hold,
  and with `--timed` each ramp or cool, which is only made longer as far as a limit needs.
- **It's refused just when a segment doesn't fit,** because the controller has no room for it or its
  rate is 0. The rejection names the line that begins the first such segment.
- **A step gets a warning just when its segment's time is far from its own.** Every segment that
  changes the temperature is compared, in order, and both times are exactly the nearest minute.
- **If none does, the whole firing gets one just when the last `Elapsed` is far** from the curve's
  time, which is the nearest minute, give or take a microsecond for each step. Working out `Elapsed`
  is only tested.

These hold for every run:

- **What's printed is that curve, or that program.** One table is written, once the whole schedule
  has been accepted. A curve's has a row for the start and for each step, in order, with the time to
  the nearest second and the temperature to the nearest tenth in both scales. A program's has a row
  for each segment, in order, with its number, its rate or time, its target and its hold.
- **Warnings follow a program's table.** Once it has been written, each of its warnings is sent to
  standard error. A curve, a rejection or a table that couldn't be written has none.
- **The exit code says what happened.** It's 0 only for a table that was written, or for the help.
  It's 3 if the write failed, and 1, with a message, for a rejection.
- **No schedule causes a crash** while it's run, or while its program, its table or its messages are
  made. That doesn't cover running out of memory.

### What's only tested

No proof covers these, so they rely on tests:

- Reading a line: its characters, keywords, numbers, units, names and comment, and which values it
  adds or subtracts. So it's only tested that a well-written line is accepted and means what it says,
  such as that `F` is Fahrenheit, `delta` is a difference and `1h 30min` is 90 minutes.
- That a value of the wrong kind is rejected, such as a difference for a target or a rate after `in`,
  and so is a step with both `at` and `in`.
- That a whole schedule gives the same curve and program when it's written in the other scale.
- A curve's last column, with its rates and times, and lining the columns up.
- A program's headings, including the scale that they name, and its `Elapsed` column.
- Which way a program rounds a time that's within those microseconds of half a minute.
- A rejection's message: the reason that it gives, and how it shows the line and its number.
- A warning's message: which time it calls which, the line that it names, and when it offers `--timed`.
- The command line, and opening the file that it names.

Generated schedules are compared with a plain model, from the text to the exact table, or to the
rejected line and its reason. They vary the kiln, the order of its limits, the start, the names and
the scales, and have values at a tie in the rounding and a millionth of a degree from a limit. Their
steps are given rates or times, with some times a microsecond from the least that a limit allows.
Their programs and warnings are compared with the model too, through the whole command, in both
scales, with rates and with times. Every Unicode character is tried in a comment, and between two
words. Scripts run the built program on 140,000 steps, for a curve, a program and a warning at every
step, and on parentheses that are 360,000 deep.

## Working on it

`stet test` runs the tests, and `stet prove` proves the claims. .ci/run has the full check.

- src/main.stet is the command. It gets a curve from schedule.stet, a program from controller.stet,
  the times to warn of from strays.stet, and the text to print from report.stet.
- meaning.stet, rounding.stet and warning_rules.stet say what the answers have to be, for the claims.
  They and the slow model in src/model/ are kept apart from the code that they check.
- A module's tests are beside it. Those of the whole command are in src/command/, with a file for each
  topic, and the scripts in test/ run the built program.
