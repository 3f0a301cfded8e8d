test "a reading is rounded to a tenth of a degree" {
  expect reading(units.temperature(10, :celsius), :fahrenheit) == "50.0"
  expect reading(units.temperature(2232, :fahrenheit), :celsius) == "1222.2"
  expect reading(units.temperature(99.95, :celsius), :celsius) == "100.0"
  expect reading(units.temperature(31, :fahrenheit), :celsius) == "-0.6"
  expect reading(units.temperature(-0.04, :celsius), :celsius) == "0.0"
}

test "close values get more decimal places" {
  top = units.temperature(1300, :celsius)
  expect temperatures(units.temperature(2400, :fahrenheit), top)
    == ("1315.6°C (2400°F)", "1300°C (2372°F)")
  expect temperatures(units.temperature(2372.01, :fahrenheit), top)
    == ("1300.01°C (2372.01°F)", "1300°C (2372°F)")
}

test "temperatures that are one tick apart look different" (ticks: Size) {
  (lower, higher) = temperatures(Temperature { ticks }, Temperature { ticks: ticks + 1 })
  expect lower != higher
}

test "a rate is shown for each hour" {
  expect rate(units.rate(2, :celsius, :minute)) == "120°C/h (216°F/h)"
  expect rate(units.rate(0.01, :celsius, :hour)) == "0.01°C/h (0.02°F/h)"
}

test "the clock rounds to a second, and runs past a day" {
  expect clock(units.time(0, :second)) == "0:00:00"
  expect clock(units.time(3599.499999, :second)) == "0:59:59"
  expect clock(units.time(3599.5, :second)) == "1:00:00"
  expect clock(units.time(1565, :minute)) == "26:05:00"
  expect clock(Time { microseconds: Int.max_value() }) == "2562047788:00:55"
}

test hours_and_minutes {
  0    => "0:00"
  5    => "0:05"
  60   => "1:00"
  6750 => "112:30"
}
