// Writes one generated schedule in each scale, and expects the same answer from both.
import ./controller { Controller, Program }
import ./report
import ./schedule
import ./units { Number, Scale }

// Temperatures and rates are in tenths of a degree Celsius.
type Tenths = Int where 1 <= it <= 2000
type Minutes = Int where 1 <= it <= 2000

type Timing = per_hour(Tenths) | minutes(Minutes)
data Move { target: Tenths, timing: Timing, hold_seconds: u8? = none }

const room = 200

fn hundredths_text(hundredths: Int) -> Text {
  Number.units(hundredths * 10_000).text().without_trailing_zeros()
}

fn rise_in(scale: Scale, tenths: Int) -> Text {
  match scale {
    :celsius => "{hundredths_text(tenths * 10)}C"
    :fahrenheit => "{hundredths_text(tenths * 18)}F"
  }
}

fn reading_in(scale: Scale, tenths: Int) -> Text {
  match scale {
    :celsius => rise_in(scale, tenths)
    :fahrenheit => "{hundredths_text(tenths * 18 + 3200)}F"
  }
}

// The kiln's top is 200°C, and it can go that far in one `unit` of time.
fn limits_in(scale: Scale, unit: Str) -> Text {
  rate = "{rise_in(scale, 2000)}/{unit}"
  "kiln top {reading_in(scale, 2000)}\nkiln heating {rate}\nkiln cooling {rate}\n"
}

// They begin at room temperature, with a hold so that there's always a step.
fn steps_in(scale: Scale, moves: [Move]) -> Text {
  var text = "hold for 0s\n", now = room
  for move in moves {
    verb = if move.target > now { "ramp" } else { "cool" }
    timing = match move.timing {
      :per_hour(rate) => "at {rise_in(scale, rate)}/h"
      :minutes(minutes) => "in {minutes}min"
    }

    text += "{verb} to {reading_in(scale, move.target)} {timing}\n"
    if move.hold_seconds is some(seconds) { text += "hold for {seconds}s\n" }
    now = move.target
  }

  text
}

test "it's the same program whichever scale the schedule is in" (
  drawn: List<(Tenths, Tenths, u8)>,
  scale: Scale,
  is_timed: Bool,
) {
  moves = drawn.map(((target, rate, hold_seconds)) => Move {
    target,
    timing: :per_hour(rate),
    hold_seconds,
  })

  outcomes = Scale.all.map(written => {
    start = "start at {reading_in(written, room)}\n"
    curve = schedule.run(limits_in(written, "h") + start + steps_in(written, moves)).curve
    program = Program.new(curve, Controller { scale, is_timed }) catch misfit {
      return "{misfit.step}: {report.misfit_message(misfit)}"
    }

    report.program_table(program)
  })

  expect outcomes[0] == outcomes[1]
}

test "a step that's given a time ends at its target after that time, in either scale" (
  drawn: List<(Tenths, Minutes)>,
) {
  // A minute is always long enough for this kiln.
  moves = drawn.map(((target, minutes)) => Move { target, timing: :minutes(minutes) })
  curves = Scale.all.map(it => schedule.run(limits_in(it, "min") + steps_in(it, moves)).curve)
  expect curves[0] == curves[1]

  for i, (target, minutes) in drawn {
    (from, to) = (curves[0].points[i + 1], curves[0].points[i + 2])
    expect to.temperature == units.temperature(Number.units(target * 100_000), :celsius)
    expect to.elapsed.microseconds - from.elapsed.microseconds == minutes * 60_000_000
  }
}
