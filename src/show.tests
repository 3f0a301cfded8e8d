test "a reading is rounded to a tenth of a degree" {
  expect reading(units.temperature(10, :celsius), :fahrenheit) == "50.0"
  expect reading(units.temperature(2232, :fahrenheit), :celsius) == "1222.2"
  expect reading(units.temperature(99.95, :celsius), :celsius) == "100.0"
  expect reading(units.temperature(31, :fahrenheit), :celsius) == "-0.6"
  expect reading(units.temperature(-0.04, :celsius), :celsius) == "0.0"
}

test "close values get more decimal places" {
  top = units.temperature(1300, :celsius)
  expect temperatures(units.temperature(2400, :fahrenheit), top)
    == ("1315.6°C (2400°F)", "1300°C (2372°F)")
  expect temperatures(units.temperature(2372.01, :fahrenheit), top)
    == ("1300.01°C (2372.01°F)", "1300°C (2372°F)")
}

test "temperatures that are one tick apart look different" (ticks: Size) {
  (lower, higher) = temperatures(Temperature { ticks }, Temperature { ticks: ticks + 1 })
  expect lower != higher
}

test "a rate is shown for each hour" {
  expect rate(units.rate(2, :celsius, :minute).slope()) == "120°C/h (216°F/h)"
  expect rate(units.rate(0.01, :celsius, :hour).slope()) == "0.01°C/h (0.02°F/h)"
}

fn slope(celsius: units.Number, hours: units.Number) -> Slope {
  Slope {
    ticks: units.difference(celsius, :celsius).ticks,
    microseconds: units.time(hours, :hour).microseconds,
  }
}

test "a slope is rounded once, in each scale" {
  expect rate(slope(580, 6)) == "96.7°C/h (174°F/h)"
  expect rate(slope(299.85, 3)) == "100°C/h (179.9°F/h)"
  expect rate(slope(299.849999, 3)) == "99.9°C/h (179.9°F/h)"
  expect rate(slope(0, 3)) == "0°C/h (0°F/h)"
}

test "the gentlest slope and the steepest are shown" {
  most = Int.max_value()
  expect rate(Slope { ticks: 1, microseconds: most })
    == "0.00000000000000004°C/h (0.00000000000000008°F/h)"
  expect rate(Slope { ticks: most, microseconds: 1 })
    == "3689348814741910322800°C/h (6640827866535438581040°F/h)"
}

test "a slope that's as near to a rate as it can be looks different" {
  // It's faster by one tick an hour, divided by its 9.2 × 10^18 microseconds.
  barely = Slope { ticks: 2_562_047_788, microseconds: 9_223_372_036_799_999_999 }
  expect rates(barely, units.Rate { ticks_per_hour: 1 }.slope())
    == (
      "0.00000011111111111111111112°C/h (0.00000020000000000000000002°F/h)",
      "0.00000011111111111111111111°C/h (0.0000002°F/h)",
    )
}

test "a slow rate only gets more places if it's under a half in the scale that matters" {
  expect slow_rate(slope(0.45, 1), :celsius) == "0.45°C/h (0.81°F/h)"
  expect slow_rate(slope(0.449, 1), :celsius) == "0.4°C/h (0.8°F/h)"
  expect slow_rate(slope(0.275, 1), :celsius) == "0.3°C/h (0.5°F/h)"
  expect slow_rate(slope(0.275, 1), :fahrenheit) == "0.275°C/h (0.495°F/h)"
  expect slow_rate(slope(0.01, 1), :fahrenheit) == "0.01°C/h (0.02°F/h)"

  // These come to 0 if the kiln's limit is under a degree an hour.
  expect slow_rate(slope(each(0.5, 0.52), 1), :celsius) == "0.5°C/h (0.9°F/h)"
}

test "a rate that's as near to a half as it can be still shows under it" {
  barely = Slope { ticks: 11_000_000_000_000_000, microseconds: 8_800_000_000_000_000_001 }
  expect slow_rate(barely, :celsius) == "0.4999999999999999999°C/h (0.8999999999999999999°F/h)"
}

test "the clock rounds to a second, and runs past a day" {
  expect clock(units.time(0, :second)) == "0:00:00"
  expect clock(units.time(3599.499999, :second)) == "0:59:59"
  expect clock(units.time(3599.5, :second)) == "1:00:00"
  expect clock(units.time(1565, :minute)) == "26:05:00"
  expect clock(Time { microseconds: Int.max_value() }) == "2562047788:00:55"
}

test hours_and_minutes {
  0    => "0:00"
  5    => "0:05"
  60   => "1:00"
  6750 => "112:30"
}
