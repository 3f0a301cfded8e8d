import ./units { Number, Scale }

fn heat(degrees: Number, scale: Scale) -> Value { :temperature(units.temperature(degrees, scale)) }
fn rise(degrees: Number, scale: Scale) -> Value { :difference(units.difference(degrees, scale)) }
fn hourly(degrees: Number, scale: Scale) -> Value { :rate(units.rate(degrees, scale, :hour)) }
fn minutes(count: Number) -> Value { :time(units.time(count, :minute)) }

test "the scales can be mixed in a sum" {
  expect combine(heat(100, :celsius), :minus, heat(50, :fahrenheit)) == rise(90, :celsius)
  expect combine(heat(10, :celsius), :plus, rise(18, :fahrenheit)) == heat(20, :celsius)
  expect combine(heat(50, :fahrenheit), :minus, rise(10, :celsius)) == heat(32, :fahrenheit)
  expect combine(heat(50, :fahrenheit), :plus, rise(10, :celsius)) == heat(68, :fahrenheit)
  expect combine(rise(10, :celsius), :minus, rise(36, :fahrenheit)) == rise(-10, :celsius)
  expect combine(hourly(100, :celsius), :plus, hourly(90, :fahrenheit)) == hourly(150, :celsius)
  expect combine(minutes(60), :minus, minutes(15)) == minutes(45)
}

test "only the sums that mean something are allowed" {
  samples = [heat(500, :celsius), rise(5, :celsius), hourly(50, :celsius), minutes(5)]
  var allowed = List<Text>()
  for left in samples {
    for operator in Operator.all {
      for right in samples {
        answer = combine(left, operator, right) catch Mismatch(_) { continue }
        allowed.push("{left.kind().name} {operator.name} {right.kind().name}: {answer.kind().name}")
      }
    }
  }

  expect allowed == [
    "temperature plus difference: temperature",
    "temperature minus temperature: difference",
    "temperature minus difference: temperature",
    "difference plus difference: difference",
    "difference minus difference: difference",
    "rate plus rate: rate",
    "rate minus rate: rate",
    "time plus time: time",
    "time minus time: time",
  ]
}

test "a sum can't leave its kind's range" {
  expect combine(
    heat(0, :celsius),
    :minus,
    rise(274, :celsius),
  ) fails OutOfRange.below_absolute_zero
  longest = Value.time(Time { microseconds: Int.max_value() })
  expect combine(longest, :plus, minutes(1)) fails OutOfRange.too_large
}
