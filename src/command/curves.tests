// The curve's table, which is printed when there's no `--controller`.
import server/scenarios
import ../fixtures { limits }
import ./schedules { bisque, glaze, mixed_timings }
import ./tool { printed, run_kiln }

test "the example's curve is printed, from a file or from standard input" with scenarios {
  table = """
     Elapsed      °C      °F  After
     0:00:00    20.0    68.0  start
     1:24:27   104.4   220.0  ramp at 60°C/h (108°F/h)
     1:54:27   104.4   220.0  hold for 0:30:00
     7:08:30  1122.2  2052.0  ramp at 194.4°C/h (350°F/h)
     8:48:30  1222.2  2232.0  ramp at 60°C/h (108°F/h)
     8:58:30  1222.2  2232.0  hold for 0:10:00
    12:03:23   760.0  1400.0  cool at 150°C/h (270°F/h)

    """
  expect run_kiln("glaze.kiln", glaze) == printed(table)
  expect run_kiln("-", glaze) == printed(table)
}

test "a step that's given a time shows that time and its rate" with scenarios {
  table = """
     Elapsed      °C      °F  After
     0:00:00    20.0    68.0  start
     6:00:00   600.0  1112.0  ramp in 6:00:00 at 96.7°C/h (174°F/h)
     8:30:00  1000.0  1832.0  ramp in 2:30:00 at 160°C/h (288°F/h)
     8:45:00  1000.0  1832.0  hold for 0:15:00
    15:45:00   500.0   932.0  cool in 7:00:00 at 71.4°C/h (128.6°F/h)

    """
  expect run_kiln("-", bisque) == printed(table)
}

test "times may have names and sums, and be mixed with rates in either scale" with scenarios {
  table = """
     Elapsed      °C      °F  After
     0:00:00    20.0    68.0  start
     2:00:00   104.4   220.0  ramp in 2:00:00 at 42.2°C/h (76°F/h)
     9:27:07  1222.2  2232.0  ramp at 150°C/h (270°F/h)
    10:12:07  1166.7  2132.0  cool in 0:45:00 at 74.1°C/h (133.3°F/h)
    14:42:07   760.0  1400.0  cool in 4:30:00 at 90.4°C/h (162.7°F/h)

    """
  expect run_kiln("-", limits + mixed_timings) == printed(table)
}

test "`in` may be a name, and a step that goes nowhere has a rate of 0" with scenarios {
  input = limits + """
    let in = 100C
    let wait = 1h 15min
    ramp to in in 2h
    cool to 212F in wait
    """
  table = """
    Elapsed     °C     °F  After
    0:00:00   20.0   68.0  start
    2:00:00  100.0  212.0  ramp in 2:00:00 at 40°C/h (72°F/h)
    3:15:00  100.0  212.0  cool in 1:15:00 at 0°C/h (0°F/h)

    """
  expect run_kiln("-", input) == printed(table)
}

test "a file from Windows may meet each limit exactly, in the other scale" with scenarios {
  input = "\u{feff}" + limits + """
    # Each limit is met exactly, in the other scale.
    ramp to 2372F at 9F/min
    hold for 0s
    cool to -4F at 360F/h

    """
  table = """
     Elapsed      °C      °F  After
     0:00:00    20.0    68.0  start
     4:16:00  1300.0  2372.0  ramp at 300°C/h (540°F/h)
     4:16:00  1300.0  2372.0  hold for 0:00:00
    10:52:00   -20.0    -4.0  cool at 200°C/h (360°F/h)

    """
  expect run_kiln("limits.kiln", input.replace("\n", "\r\n")) == printed(table)
}
