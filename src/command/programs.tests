// The table of segments that `--controller` prints.
import server/scenarios
import ../fixtures { limits }
import ./schedules { bisque, glaze, mixed_timings }
import ./tool { printed, run_kiln }

const limits_in_fahrenheit = "kiln top 2350F\nkiln heating 300F/h\nkiln cooling 300F/h\n"

test "the example's program is printed in place of its curve" with scenarios {
  table = """
    Segment  °F/h    °F  Hold  Elapsed
          1   108   220  0:30     1:54
          2   350  2052  0:00     7:09
          3   108  2232  0:10     8:59
          4   270  1400  0:00    12:03

    """
  command = each(
    "--controller F glaze.kiln",
    "--controller F --segments 4 glaze.kiln",
    "--segments 5 glaze.kiln --controller f",
  )
  expect run_kiln(command, glaze) == printed(table)
}

test "a program is rounded to inside limits that are in the other scale" with scenarios {
  input = limits_in_fahrenheit + """
    ramp to 2350F at 300F/h
    hold for 10min
    cool to 2100F at 300F/h
    hold for 30min
    cool to 1400F at 150F/h
    """
  table = """
    Segment  °C/h    °C  Hold  Elapsed
          1   166  1287  0:10     7:48
          2   166  1149  0:30     9:08
          3    83   760  0:00    13:49

    """
  expect run_kiln("--controller C -", input) == printed(table)
}

test "a program has opening holds, added holds and a ramp that counts as a hold" with scenarios {
  input = """
    kiln top 1300C
    kiln heating 250.7C/h
    kiln cooling 200C/h
    start at 90C
    hold for 2h
    hold for 30min
    ramp to 600.5C at 100.5C/h
    hold for 20s
    hold for 20s
    ramp to 1000C at 150C/h
    ramp to 1000.3C at 0.1C/h
    hold for 15min
    """
  table = """
    Segment  °C/h    °C  Hold  Elapsed
          1   250    90  2:30     2:30
          2   101   601  0:01     7:35
          3   150  1000  3:15    13:29

    """
  expect run_kiln("--controller C -", input) == printed(table)
}

test "a program with no segments is just its headings" with scenarios {
  expect run_kiln("--controller C -", limits_in_fahrenheit + "hold for 29s")
    == printed("Segment  °C/h  °C  Hold  Elapsed\n")
}

test "a program has the rate that a step's time calls for" with scenarios {
  table = """
    Segment  °C/h    °C  Hold  Elapsed
          1    97   600  0:00     5:59
          2   160  1000  0:15     8:44
          3    71   500  0:00    15:46

    """
  expect run_kiln("--controller C -", bisque) == printed(table)
}

test "a step that's given a time and goes nowhere is a hold in a program" with scenarios {
  input = limits + """
    ramp to 68F in 30min
    ramp to 100C in 2h
    cool to 212F in 1h 15min
    hold for 10min
    ramp to 500C at 100C/h
    """
  table = """
    Segment  °C/h   °C  Hold  Elapsed
          1   300   20  0:30     0:30
          2    40  100  1:25     3:55
          3   100  500  0:00     7:55

    """
  expect run_kiln("--controller C -", input) == printed(table)
}

test "a timed program has a time in place of each rate" with scenarios {
  input = limits_in_fahrenheit + """
    ramp to 1000C at 100C/h
    ramp to 1001C at 160C/h
    ramp to 2350F at 300F/h
    hold for 10min
    cool to 516C at 150C/h
    cool to 466C at 0.4C/h
    """
  table = """
    Segment    Ramp    °C  Hold  Elapsed
          1    9:48  1000  0:00     9:48
          2    0:01  1001  0:00     9:49
          3    1:43  1287  0:10    11:42
          4    5:09   516  0:00    16:51
          5  125:00   466  0:00   141:51

    """
  expect run_kiln("--timed --controller c -", input) == printed(table)
}

test "a timed program has the time that a step was given" with scenarios {
  table = """
    Segment  Ramp    °F  Hold  Elapsed
          1  2:00   220  0:00     2:00
          2  7:27  2232  0:00     9:27
          3  0:45  2132  0:00    10:12
          4  4:30  1400  0:00    14:42

    """
  expect run_kiln("--controller F --timed -", limits + mixed_timings) == printed(table)
}

test "a timed program may open with holds, and go below zero" with scenarios {
  input = limits + """
    hold for 20s
    ramp to 20.3C at 0.3C/h
    hold for 10s
    cool to -4.5C at 100C/h
    hold for 5min

    """
  table = """
    Segment  Ramp  °C  Hold  Elapsed
          1  0:00  20  1:01     1:01
          2  0:15  -4  0:05     1:21

    """
  expect run_kiln("--controller C --timed cold.kiln", input) == printed(table)
}
