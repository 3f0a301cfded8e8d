import ./units { Number }

fn celsius(degrees: Number) -> Temperature { units.temperature(degrees, :celsius) }
fn hourly(degrees: Number) -> Rate { units.rate(degrees, :celsius, :hour) }

fn curve_from(start: Number) -> Curve {
  Curve.new(Kiln { top: celsius(1300), heating: hourly(300), cooling: hourly(200) }, celsius(start))
}

// Returns where the curve ends after one step.
fn after(start: Number, step: Step) -> Point {
  var curve = curve_from(start)
  curve.add(step)
  curve.end()
}

test "each step adds the point where it ends" {
  var curve = curve_from(20)
  curve.add(:ramp(celsius(620), hourly(100)))
  curve.add(:hold(units.time(30, :minute)))
  curve.add(:cool(celsius(320), hourly(200)))
  expect curve.points.map(point => show.clock(point.elapsed))
    == ["0:00:00", "6:00:00", "6:30:00", "8:00:00"]
  expect curve.points.map(point => point.temperature)
    == [celsius(20), celsius(620), celsius(620), celsius(320)]
}

test "a step may be exactly at a limit that's in the other scale" {
  top = units.temperature(2372, :fahrenheit)
  expect after(20, :ramp(top, units.rate(540, :fahrenheit, :hour))) succeeds
  expect after(1300, :cool(celsius(20), units.rate(6, :fahrenheit, :minute))) succeeds
}

test "the least step past a limit is refused" {
  expect curve_from(1300.000001) fails Refusal.too_hot(_, _)
  expect after(20, :ramp(celsius(1300.000001), hourly(100))) fails Refusal.too_hot(_, _)
  expect after(20, :ramp(celsius(900), hourly(300.000001))) fails Refusal.heats_too_fast(_, _)
  expect after(900, :cool(celsius(20), hourly(200.000001))) fails Refusal.cools_too_fast(_, _)
}

test "a step has to go the way that it says" {
  expect after(500, :cool(celsius(500.000001), hourly(100))) fails Refusal.cools_up(_, _)
  expect after(500, :ramp(celsius(499.999999), hourly(100))) fails Refusal.ramps_down(_, _)
  expect after(500, :ramp(celsius(600), hourly(0))) fails Refusal.rate_not_positive
  expect after(500, :cool(celsius(400), hourly(-50))) fails Refusal.rate_not_positive
  expect after(500, :hold(units.time(-1, :second))) fails Refusal.negative_hold
}

test "a step that goes nowhere takes no time" {
  step: Step = each(
    Step.ramp(celsius(500), hourly(100)),
    Step.cool(celsius(500), hourly(100)),
    Step.hold(units.time(0, :minute)),
  )
  expect after(500, step) == curve_from(500).end()
}

test "a firing that's too long to count is refused" {
  expect after(-200, :ramp(celsius(1300), Rate { ticks_per_hour: 1 })) fails TooLong {}
}
