import ./fixtures { limits }
import ./report
import ./schedule

const celsius = Controller { scale: :celsius }
const fahrenheit = Controller { scale: :fahrenheit }
const timed = Controller { scale: :celsius, is_timed: true }

// Returns the segments, or else the step that's at fault and the message.
fn outcome(source: Str, controller: Controller = celsius) -> Text {
  program = Program.new(schedule.run(source).curve, controller) catch Misfit(misfit) {
    return "{misfit.step}: {report.misfit_message(misfit)}"
  }

  program.segments.map(it => "{pace_text(it.pace)} to {it.target} hold {it.hold}").join(", ")
}

fn pace_text(pace: Pace) -> Text {
  match pace {
    :per_hour(rate) => "{rate}/h"
    :minutes(minutes) => "{minutes}min"
  }
}

test "a target goes to the nearest degree, and a half goes up" {
  expect outcome(limits + "ramp to 600.5C at 100C/h") == "100/h to 601 hold 0"
  expect outcome(limits + "ramp to 600.499999C at 100C/h") == "100/h to 600 hold 0"
  expect outcome(limits + "cool to -4.5C at 100C/h") == "100/h to -4 hold 0"
  expect outcome(limits + "cool to -4.500001C at 100C/h") == "100/h to -5 hold 0"
  expect outcome(limits + "ramp to 102.5C at 100C/h", fahrenheit) == "180/h to 217 hold 0"
}

test "a target stays inside the top and absolute zero, and the top comes first" {
  expect outcome(limits.replace("1300C", "2350F") + "ramp to 2350F at 1C/h") == "1/h to 1287 hold 0"
  expect outcome(limits + "cool to -273.15C at 5C/h", fahrenheit) == "9/h to -459 hold 0"

  frozen = limits.replace("1300C", "-273.1C") + "start at -273.15C\nhold for 1h"
  expect outcome(frozen) == "300/h to -274 hold 60"
  expect outcome(frozen, fahrenheit) == "540/h to -460 hold 60"
}

test "a rate goes to the nearest degree that its own limit allows" {
  uneven = "kiln top 1300C\nkiln heating 100.9C/h\nkiln cooling 200.9C/h\n"
  expect outcome(uneven + "ramp to 90C at 100.5C/h\ncool to 20C at 100.5C/h")
    == "100/h to 90 hold 0, 101/h to 20 hold 0"
  expect outcome(uneven + "ramp to 90C at 0.5C/h\ncool to 20C at 200.9C/h")
    == "1/h to 90 hold 0, 200/h to 20 hold 0"
}

test "holds are added before they're rounded, with any step that stays on its degree" {
  warm = limits + "ramp to 100C at 50C/h\n"
  expect outcome(warm + "hold for 20s\n".repeat(2)) == "50/h to 100 hold 1"
  expect outcome(warm + "ramp to 100.4C at 0.1C/h\nhold for 5min\ncool to 99.5C at 0.9C/h")
    == "50/h to 100 hold 305"
  expect outcome(warm + "ramp to 100.4C at 1C/h", fahrenheit)
    == "90/h to 212 hold 0, 2/h to 213 hold 0"
}

test "a hold that's a hair under half a minute goes down, though the curve rounds it up" {
  warm = limits + "ramp to 100C at 50C/h\n"
  expect outcome(warm + "ramp to 100.4C at 48.000001C/h\nhold for 0s") == "50/h to 100 hold 0"
  expect outcome(warm + "ramp to 100.1C at 84C/h\ncool to 99.5C at 84C/h") == "50/h to 100 hold 1"
  expect outcome(warm + "ramp to 100.1C at 84C/h\ncool to 99.5C at 84.000001C/h")
    == "50/h to 100 hold 0"
}

test "opening holds make a segment, unless they come to no minutes" {
  expect outcome(limits + "hold for 30s\ncool to 10C at 5C/h")
    == "300/h to 20 hold 1, 5/h to 10 hold 0"
  expect outcome(limits + "hold for 29s\ncool to 10C at 5C/h") == "5/h to 10 hold 0"
  expect outcome(limits + "cool to 19.8C at 0.1C/h") == "300/h to 20 hold 120"
  expect outcome(limits + "hold for 29s") == ""
}

test "a rate that comes to 0 is refused where its segment begins" {
  expect outcome(limits + "hold for 1h\ncool to 10C at 0.4C/h\nramp to 20C at 0.1C/h")
    == "1: this segment's rate of 0.4°C/h (0.7°F/h) comes to 0 in whole °C/h; "
      + "if the controller takes a time for each ramp, use `--timed`"
  expect outcome(limits + "cool to 10C at 0.4C/h", fahrenheit) == "1/h to 50 hold 0"

  feeble = limits.replace("300C/h", "0.9C/h")
  first = each("ramp to 30C at 0.9C/h", "hold for 0h\nhold for 1h", "cool to 19.9C at 1C/h")
  expect outcome(feeble + first).starts_with("0: this segment's rate of 0.9°C/h")
}

test "elapsed times come from the printed numbers, and are rounded after adding" {
  // A degree takes 20 seconds, then 10, and then 30 at the printed 120°C/h.
  source = limits.replace("300C/h", "400C/h") + """
    start at 19.6C
    ramp to 21C at 180C/h
    ramp to 22.4C at 360C/h
    cool to 21C at 119.5C/h
    hold for 1h
    """
  expect Program.new(schedule.run(source).curve, celsius).elapsed() == [0, 1, 61]
}

test "a timed step takes its own time, to the nearest minute" {
  expect outcome(limits + "ramp to 23C at 120C/h", timed) == "2min to 23 hold 0"
  expect outcome(limits + "ramp to 23C at 120.000001C/h", timed) == "1min to 23 hold 0"
  expect outcome(limits + "cool to 18.6C at 0.1C/h\nhold for 5min", timed) == "840min to 19 hold 5"
}

test "a timed step takes longer if its whole degrees would pass its own limit" {
  expect outcome(limits + "ramp to 30C at 300C/h", timed) == "2min to 30 hold 0"
  expect outcome(limits + "ramp to 31C at 300C/h", timed) == "3min to 31 hold 0"
  expect outcome(limits + "cool to 16C at 200C/h", timed) == "2min to 16 hold 0"

  // This takes 12 seconds, but the controller goes a whole degree, from 20 to 21.
  feeble = limits.replace("300C/h", "3C/h")
  expect outcome(feeble + "start at 20.49C\nramp to 20.5C at 3C/h", timed) == "20min to 21 hold 0"
}

test "timed opening holds take no time to reach the start, however slow the kiln" {
  expect outcome(limits.replace("300C/h", "0.9C/h") + "ramp to 20.3C at 0.3C/h\nhold for 1h", timed)
    == "0min to 20 hold 120"
}

test "a program is refused at the first segment that doesn't fit, counting opening holds" {
  source = limits
    + "hold for 1h\nramp to 20.1C at 9C/h\nramp to 90C at 9C/h\nhold for 1h\n"
    + "cool to 20C at 9C/h"
  controller = each(celsius, timed)
  expect outcome(source, Controller { ..controller, capacity: 3 }) == outcome(source, controller)
  expect outcome(source, Controller { ..controller, capacity: 2 })
    == "4: the program needs 3 segments, but the controller only holds 2"
  expect outcome(source, Controller { ..controller, capacity: 1 })
    == "2: the program needs 3 segments, but the controller only holds 1"
}

test "the earlier refusal is reported, and at one step the count" {
  source = limits + """
    ramp to 30C at 9C/h
    ramp to 40C at 9C/h
    ramp to 50C at 0.1C/h
    ramp to 60C at 9C/h
    """
  expect outcome(source, Controller { ..celsius, capacity: 1 })
    .starts_with("1: the program needs 4")
  expect outcome(source, Controller { ..celsius, capacity: 2 })
    .starts_with("2: the program needs 4")
  expect outcome(source, Controller { ..celsius, capacity: 3 })
    .starts_with("2: this segment's rate")
}

test "the rate of a step that's given a time is rounded once, and keeps to its limit" {
  expect outcome(limits + "ramp to 221C in 2h") == "101/h to 221 hold 0"
  expect outcome(limits + "ramp to 21C in 2h") == "1/h to 21 hold 0"

  // This is less than a tick an hour short of 100.5°C/h.
  expect outcome(limits + "ramp to 221C in 2h 0.000001s") == "100/h to 221 hold 0"

  uneven = limits.replace("200C/h", "100.5C/h")
  expect outcome(uneven + "cool to -181C in 2h") == "100/h to -181 hold 0"
  expect outcome(uneven + "cool to -181C in 2h", timed) == "120min to -181 hold 0"
  expect outcome(limits + "ramp to 31C in 132s", timed) == "3min to 31 hold 0"
}

test "a step that's given too long a time for a rate is refused, unless the program is timed" {
  source = limits + "hold for 1h\ncool to 19C in 1000000000h"
  expect outcome(source)
    .starts_with("1: this segment's rate of 0.000000001°C/h (0.000000002°F/h) comes to 0")
  expect outcome(source, timed) == "0min to 20 hold 60, 60000000000min to 19 hold 0"
}

test "a step's given time goes to the nearest minute, as a ramp or as a hold" {
  expect outcome(limits + "ramp to 23C in 90s", timed) == "2min to 23 hold 0"
  expect outcome(limits + "ramp to 23C in 89.999999s", timed) == "1min to 23 hold 0"

  warm = limits + "ramp to 100C at 50C/h\nramp to 100.4C in 20s\n"
  expect outcome(warm + "cool to 100.4C in 10s") == "50/h to 100 hold 1"
  expect outcome(warm + "cool to 100.4C in 9.999999s") == "50/h to 100 hold 0"
}
