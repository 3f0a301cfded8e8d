import ./units { Number }

fn celsius(degrees: Number) -> Temperature { units.temperature(degrees, :celsius) }
fn hourly(degrees: Number) -> Rate { units.rate(degrees, :celsius, :hour) }
fn at(degrees: Number) -> Timing { :rate(hourly(degrees)) }
fn in_hours(count: Number) -> Timing { :time(units.time(count, :hour)) }

fn curve_from(start: Number) -> Curve {
  Curve.new(Kiln { top: celsius(1300), heating: hourly(300), cooling: hourly(200) }, celsius(start))
}

// Returns where the curve ends after one step.
fn after(start: Number, step: Step) -> Point {
  var curve = curve_from(start)
  curve.add(step)
  curve.end()
}

test "each step adds the point where it ends" {
  var curve = curve_from(20)
  curve.add(:ramp(celsius(620), at(100)))
  curve.add(:hold(units.time(30, :minute)))
  curve.add(:cool(celsius(320), at(200)))
  expect curve.points.map(point => show.clock(point.elapsed))
    == ["0:00:00", "6:00:00", "6:30:00", "8:00:00"]
  expect curve.points.map(point => point.temperature)
    == [celsius(20), celsius(620), celsius(620), celsius(320)]
}

test "a step may be exactly at a limit that's in the other scale" {
  top = units.temperature(2372, :fahrenheit)
  expect after(20, :ramp(top, :rate(units.rate(540, :fahrenheit, :hour)))) succeeds
  expect after(1300, :cool(celsius(20), :rate(units.rate(6, :fahrenheit, :minute)))) succeeds
}

test "the least step past a limit is refused" {
  expect curve_from(1300.000001) fails Refusal.too_hot(_, _)
  expect after(20, :ramp(celsius(1300.000001), at(100))) fails Refusal.too_hot(_, _)
  expect after(20, :ramp(celsius(900), at(300.000001))) fails Refusal.heats_too_fast(_, _)
  expect after(900, :cool(celsius(20), at(200.000001))) fails Refusal.cools_too_fast(_, _)
}

test "a step has to go the way that it says" {
  expect after(500, :cool(celsius(500.000001), at(100))) fails Refusal.cools_up(_, _)
  expect after(500, :ramp(celsius(499.999999), at(100))) fails Refusal.ramps_down(_, _)
  expect after(500, :ramp(celsius(600), at(0))) fails Refusal.rate_not_positive
  expect after(500, :cool(celsius(400), at(-50))) fails Refusal.rate_not_positive
  expect after(500, :hold(units.time(-1, :second))) fails Refusal.negative_hold
}

test "a step at a rate that goes nowhere takes no time" {
  step: Step = each(
    Step.ramp(celsius(500), at(100)),
    Step.cool(celsius(500), at(100)),
    Step.hold(units.time(0, :minute)),
  )
  expect after(500, step) == curve_from(500).end()
}

test "a firing that's too long to count is refused" {
  expect after(-200, :ramp(celsius(1300), :rate(Rate { ticks_per_hour: 1 }))) fails TooLong {}
}

test "a step that's given a time ends at its target after exactly that time" {
  time = Time { microseconds: each(21_600_000_000, 21_600_000_001, Int.max_value()) }
  expect after(20, :ramp(celsius(600), :time(time)))
    == Point { elapsed: time, temperature: celsius(600) }
  expect after(600, :cool(celsius(599.999999), :time(time)))
    == Point { elapsed: time, temperature: celsius(599.999999) }
}

test "a step that's given a time and goes nowhere stays there for that time" {
  step: Step = each(Step.ramp(celsius(500), in_hours(2)), Step.cool(celsius(500), in_hours(2)))
  expect after(500, step) == after(500, :hold(units.time(2, :hour)))
}

test "a step's time may just keep to its own limit, but can't be a microsecond less" {
  short = Timing.time(units.time(3599.999999, :second))
  expect after(20, :ramp(celsius(320), in_hours(1))) succeeds
  expect after(20, :ramp(celsius(320), short)) fails Refusal.heats_too_fast(_, _)
  expect after(220, :cool(celsius(20), in_hours(1))) succeeds
  expect after(220, :cool(celsius(20), short)) fails Refusal.cools_too_fast(_, _)
}

test "a step's time is above zero, even if it goes nowhere" {
  timing = in_hours(each(Number(0), Number(-1)))
  distance = each(Number(0), Number(100))
  expect after(500, :ramp(celsius(500 + distance), timing)) fails Refusal.time_not_positive
  expect after(500, :cool(celsius(500 - distance), timing)) fails Refusal.time_not_positive
}

test "a step that's given a time still has to keep below the top, and go the way that it says" {
  expect after(20, :ramp(celsius(1300.000001), in_hours(9))) fails Refusal.too_hot(_, _)
  expect after(500, :cool(celsius(500.000001), in_hours(9))) fails Refusal.cools_up(_, _)
  expect after(500, :ramp(celsius(499.999999), in_hours(9))) fails Refusal.ramps_down(_, _)
}
