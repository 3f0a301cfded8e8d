// How long a curve's steps take. The times of its points won't do for rounding to a minute, as each
// step's has already been rounded up to a microsecond.
import ./firing { Curve }
import ./hours { Hours, Total }
import ./rounding
import ./units

// The claims count in femtoseconds, as those of a Total do.
const femtoseconds_per_microsecond = 1_000_000_000
const femtoseconds_per_hour = 3_600_000_000 * femtoseconds_per_microsecond

// How long the steps in `from..to` take, to the nearest minute.
pub fn minutes_for(curve: Curve, from: Size, to: Size) -> Int {
  proved require from <= to <= curve.steps.size
  claim never panics
  claim rounding.is_nearest_minute_on_curve(result, curve, from, to)

  var total = Total.new()
  for step in from..to {
    invariant total.terms.size == step - from
    invariant (rounding.microseconds_for(curve, from, step) - (step - from))
        * femtoseconds_per_microsecond
      <= hours.femtoseconds_in(total.terms)
      <= rounding.microseconds_for(curve, from, step) * femtoseconds_per_microsecond

    total.add(exact_time(curve, step))
  }

  Int(total.nearest_minute())
}

pub fn exact_time(curve: Curve, step: Size) -> Hours {
  proved require step < curve.steps.size

  // It's the curve's time for the step, or up to a microsecond less.
  spec taken = rounding.microseconds_for(curve, step, step + 1)
  claim (taken - 1) * femtoseconds_per_microsecond
    <= result.numerator * femtoseconds_per_hour / result.denominator
    <= taken * femtoseconds_per_microsecond

  match curve.steps[step] {
    :ramp(_, :rate(rate)) | :cool(_, :rate(rate)) => Hours {
      numerator: curve.distance(step),
      denominator: rate.ticks_per_hour,
    }
    :ramp(_, :time(time)) | :cool(_, :time(time)) | :hold(time) => Hours {
      numerator: time.microseconds,
      denominator: units.microseconds_per_hour,
    }
  }
}
