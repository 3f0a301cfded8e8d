// When a program's times are far from the schedule's.
import server/scenarios
import ../fixtures { limits, use_timed }
import ./schedules { anneal }
import ./tool { printed, run_kiln }

const log: Str = embed "../../examples/log.kiln"

// From 20°C, by one degree in 20 seconds at each step.
fn short_steps(count: Size) -> Text {
  limits + List.filled_by(count, i => "ramp to {21 + i}C in 20s\n").join("")
}

test "a step that the controller takes in half the time gets a warning" with scenarios {
  table = """
    Segment  °C/h   °C  Hold  Elapsed
          1     1  466  0:00    50:00

    """
  warning = "anneal.kiln:5: warning: this step takes 100:00 in the schedule, "
    + "but 50:00 on the controller{use_timed}\n"
    + "  5 | cool to 466C in 100h\n"
  expect run_kiln("--controller C anneal.kiln", anneal) == printed(table, warning)
}

test "a short step that becomes an hour gets a warning, and a hold doesn't" with scenarios {
  input = limits + """
    start at 1222.3C
    ramp to 1222.4C in 20min
    ramp to 1222.6C in 10min
    hold for 10h
    """
  table = """
    Segment  °C/h    °C   Hold  Elapsed
          1   300  1222   0:20     0:20
          2     1  1223  10:00    11:20

    """
  warning = "<stdin>:6: warning: this step takes 0:10 in the schedule, "
    + "but 1:00 on the controller{use_timed}\n"
    + "  6 | ramp to 1222.6C in 10min\n"
  expect run_kiln("--controller C -", input) == printed(table, warning)
}

test "a step that's off by exactly a tenth, or five minutes, gets no warning" with scenarios {
  input = limits + """
    start at 516C
    cool to 471C in 50h
    cool to 426C in 50h 1min
    ramp to 426.8C in 25min
    ramp to 427.6C at 2C/h
    """
  table = """
    Segment  °C/h   °C  Hold  Elapsed
          1     1  471  0:00    45:00
          2     1  426  0:00    90:00
          3     2  427  0:00    90:30
          4     2  428  0:00    91:00

    """
  warnings = "<stdin>:6: warning: this step takes 50:01 in the schedule, "
    + "but 45:00 on the controller{use_timed}\n"
    + "  6 | cool to 426C in 50h 1min\n"
    + "<stdin>:8: warning: this step takes 0:24 in the schedule, "
    + "but 0:30 on the controller{use_timed}\n"
    + "  8 | ramp to 427.6C at 2C/h\n"
  expect run_kiln("--controller C -", input) == printed(table, warnings)
}

test "a timed step that a limit makes much longer gets a warning too" with scenarios {
  input = limits.replace("300C/h", "3C/h") + "start at 20.49C\nramp to 20.5C at 3C/h\t# nudge"
  warning = "<stdin>:5: warning: this step takes 0:00 in the schedule, but 0:20 on the controller\n"
    + "  5 | ramp to 20.5C at 3C/h # nudge\n"
  warned = run_kiln("--controller C --timed -", input)
  expect warned.exit_code == 0 and warned.stderr == warning
}

test "a timed step gets its warning however long the hold that follows it" with scenarios {
  input = limits.replace("300C/h", "3C/h") + "start at 20.49C\nramp to 20.5C at 3C/h\nhold for 4h\n"
  table = """
    Segment  Ramp  °C  Hold  Elapsed
          1  0:20  21  4:00     4:20

    """
  warning = """
    nudge.kiln:5: warning: this step takes 0:00 in the schedule, but 0:20 on the controller
      5 | ramp to 20.5C at 3C/h

    """
  expect run_kiln("--controller C --timed nudge.kiln", input) == printed(table, warning)
}

test "a curve, a rejection or a program that keeps the time has no warning" with scenarios {
  accepted = run_kiln(each("-", "--controller C --timed -"), anneal)
  expect accepted.exit_code == 0 and accepted.stderr == ""

  last = each("cool to 400C at 0.4C/h", "cool to 500C in 1h")
  refused = run_kiln("--controller C -", anneal + last)
  expect refused.exit_code == 1 and not refused.stderr.contains("warning")
}

test "short steps that triple a firing get one warning, with no line" with scenarios {
  table = """
    Segment  Ramp  °C  Hold  Elapsed
          1  0:01  21  0:00     0:01
          2  0:01  22  0:00     0:02
          3  0:01  23  0:00     0:03
          4  0:01  24  0:00     0:04
          5  0:01  25  0:00     0:05
          6  0:01  26  0:00     0:06
          7  0:01  27  0:00     0:07
          8  0:01  28  0:00     0:08
          9  0:01  29  0:00     0:09
         10  0:01  30  0:00     0:10

    """
  warning = "log.kiln: warning: the whole firing takes 0:03 in the schedule, "
    + "but 0:10 on the controller\n"
  expect run_kiln("--controller C --timed log.kiln", log) == printed(table, warning)

  expect run_kiln("--controller C --timed -", short_steps(580)).stderr
    .ends_with("takes 3:13 in the schedule, but 9:40 on the controller\n")
}

test "the whole firing gets no warning if a step has one" with scenarios {
  input = short_steps(20) + "ramp to 40.4C in 1min\nramp to 40.6C in 2min"
  warnings = run_kiln("--controller C -", input).stderr.lines()
  expect warnings.size == 2 and warnings[0].starts_with("<stdin>:25: warning: this step ")
}

test "the whole firing's time has its holds, and is rounded once" with scenarios {
  // The steps take 6:40 in the schedule, and 20 minutes on the controller.
  (holds, times) = each(
    ("hold for 2h 3min", ""),
    ("hold for 2h 2min", "2:09 in the schedule, but 2:22"),
    ("hold for 2h 2min 50s", ""),
    // With the sevenths of a minute, this is a hair under 2:09:30, which the curve rounds up to.
    (
      "hold for 2h 2min 20s\nramp to 40.1C at 84C/h\ncool to 39.5C at 84.000001C/h",
      "2:09 in the schedule, but 2:23",
    ),
  )
  warning = "<stdin>: warning: the whole firing takes {times} on the controller\n"
  ran = run_kiln("--controller C --timed -", short_steps(20) + holds)
  expect ran.exit_code == 0 and ran.stderr == if times == "" { "" } else { warning }
}
