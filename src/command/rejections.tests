// Schedules that have a mistake, and then programs that the controller can't take.
import server/scenarios
import ../fixtures { limits, use_timed }
import ./schedules { anneal, glaze, too_hot }
import ./tool { rejected, run_kiln }

const mistake: Str = embed "../../examples/mistake.kiln"

const slab = """
  kiln top 1000C
  kiln heating 300C/h
  kiln cooling 200C/h
  ramp to 516C at 100C/h
  hold for 8h
  cool to 466C at 0.4C/h
  cool to 20C at 5C/h

  """

test "the example of a mistake is rejected at its line" with scenarios {
  message = "mistake.kiln:5: can't cool from 760°C (1400°F) to a hotter target, 800°C (1472°F); "
    + "use `ramp` to go up\n"
    + "  5 | cool to 800C at 100C/h\n"
  expect run_kiln("mistake.kiln", mistake) == rejected(message)
}

test "a fault in the last line leaves standard output empty" with scenarios {
  message = """
    hot.kiln:16: 1315.6°C (2400°F) is above the kiln's top temperature of 1300°C (2372°F)
      16 | ramp to 2400F at slow  # cone 12

    """
  expect run_kiln("hot.kiln", too_hot) == rejected(message)
}

test "a target that's barely above the top gets enough places to show that" with scenarios {
  input = limits + "ramp to 1000C at 100C/h\nramp to 2372.01F at 60C/h\n"
  message = """
    hot.kiln:5: 1300.01°C (2372.01°F) is above the kiln's top temperature of 1300°C (2372°F)
      5 | ramp to 2372.01F at 60C/h

    """
  expect run_kiln("hot.kiln", input) == rejected(message)
}

test "cooling toward a hotter target is rejected, counting blanks and comments" with scenarios {
  input = limits + """
    ramp to 500C at 100C/h

    # Meant as 950C after a hotter ramp.
    cool to 950F at 50C/h

    """
  message = """
    <stdin>:7: can't cool from 500°C (932°F) to a hotter target, 510°C (950°F); use `ramp` to go up
      7 | cool to 950F at 50C/h

    """
  expect run_kiln("-", input) == rejected(message)
}

test "a time that's too short for the kiln is rejected, even in a timed program" with scenarios {
  input = limits + "ramp to 320C in 1h\nramp to 620C in 59min\n"
  message = """
    <stdin>:5: 305.1°C/h (549.2°F/h) is faster than the kiln's heating limit of 300°C/h (540°F/h)
      5 | ramp to 620C in 59min

    """
  expect run_kiln("--controller C --timed -", input) == rejected(message)
}

test "a time of zero, or a rate after `in`, is rejected at its line" with scenarios {
  (steps, message) = each(
    (
      "cool to 600C in 1h - 60min",
      "<stdin>:5: the time for a ramp or a cool has to be above zero\n"
        + "  5 | cool to 600C in 1h - 60min\n",
    ),
    (
      "hold for 10min\nramp to 900C in 100C/h",
      "<stdin>:6: expected a time, such as `15min`, but this is a rate\n"
        + "  6 | ramp to 900C in 100C/h\n",
    ),
  )
  expect run_kiln("-", limits + "ramp to 600C in 6h\n{steps}\n") == rejected(message)
}

test "a schedule can't send codes to the terminal" with scenarios {
  (input, message) = each(
    ("\u{1b}[8m ramp", "this line has the control character U+001B"),
    ("\u{1b}[8m\rramp", "this line has a stray line break"),
  )
  ran = run_kiln("-", input)
  expect ran.exit_code == 1 and ran.stderr.starts_with("<stdin>:1: {message}")
  expect not ran.stderr.has(0x1b) and not ran.stderr.has('\r')
}

test "a mistake in the schedule comes first, just as without a controller" with scenarios {
  input = slab + "ramp to 1000.2C at 100C/h\n"
  ran = run_kiln("--controller C {each("", "--segments 1 ")}-", input)
  expect ran.exit_code == 1 and ran.stderr.starts_with("<stdin>:8: ")
  expect ran == run_kiln("-", input)
}

test "a rate that comes to 0 is rejected at its line, and no program is printed" with scenarios {
  message = "<stdin>:6: this segment's rate of 0.4°C/h (0.7°F/h) comes to 0 in whole °C/h"
    + "{use_timed}\n"
    + "  6 | cool to 466C at 0.4C/h\n"
  expect run_kiln("--controller C -", slab) == rejected(message)
}

test "a rate that comes to 0 for being under a half doesn't show as a half" with scenarios {
  message = "<stdin>:5: this segment's rate of 0.495°C/h (0.891°F/h) comes to 0 in whole °C/h"
    + "{use_timed}\n"
    + "  5 | cool to 466C in 101h\n"
  input = anneal.replace("100h", "101h")
  expect run_kiln("--controller C -", input) == rejected(message)
  expect run_kiln("-", input).stdout.ends_with("at 0.5°C/h (0.9°F/h)\n")
}

test "a rate that comes to 0 in Fahrenheit shows as under a half in that scale" with scenarios {
  input = limits + "start at 516C\ncool to 466C at 0.46F/h\n"
  message = "<stdin>:5: this segment's rate of 0.26°C/h (0.46°F/h) comes to 0 in whole °F/h"
    + "{use_timed}\n"
    + "  5 | cool to 466C at 0.46F/h\n"
  expect run_kiln("--controller F -", input) == rejected(message)
}

test "opening holds are rejected at the first if the heating limit comes to 0" with scenarios {
  input = limits.replace("300C/h", "0.9C/h") + "hold for 0s\nhold for 1h\ncool to 10C at 5C/h\n"
  message = "feeble.kiln:4: this segment's rate of 0.9°C/h (1.6°F/h) comes to 0 in whole °C/h"
    + "{use_timed}\n"
    + "  4 | hold for 0s\n"
  expect run_kiln("--controller C feeble.kiln", input) == rejected(message)
}

test "a program that's too long is rejected at its line, with the count" with scenarios {
  message = """
    glaze.kiln:15: the program needs 4 segments, but the controller only holds 3
      15 | cool to 1400F at 150C/h

    """
  expect run_kiln("--segments 3 --controller F glaze.kiln", glaze) == rejected(message)
}
