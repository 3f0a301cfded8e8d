test "ten degrees Celsius is fifty Fahrenheit, and a rise of ten is a rise of eighteen" {
  expect temperature(10, :celsius) == temperature(50, :fahrenheit)
  expect difference(10, :celsius) == difference(18, :fahrenheit)
  expect rate(10, :celsius, :hour) == rate(18, :fahrenheit, :hour)
}

test "the scales meet at -40" {
  expect temperature(-40, :celsius) == temperature(-40, :fahrenheit)
}

test "units of time convert" {
  expect time(1.5, :hour) == time(90, :minute)
  expect time(2, :minute) == time(120, :second)
  expect time(1, :second).microseconds == 1_000_000
  expect rate(2, :celsius, :minute) == rate(216, :fahrenheit, :hour)
  expect rate(0.1, :celsius, :second) == rate(360, :celsius, :hour)
}

test "nothing is colder than absolute zero" {
  expect temperature(-273.15, :celsius).ticks == 0
  expect temperature(-459.67, :fahrenheit).ticks == 0
  expect temperature(-273.150001, :celsius) fails :below_absolute_zero
  expect temperature(-459.670001, :fahrenheit) fails :below_absolute_zero
}

test "a quantity that doesn't fit is refused" {
  huge = Number.units(Int.max_value())
  expect temperature(huge, :celsius) fails :too_large
  expect difference(huge, :fahrenheit) fails :too_large
  expect rate(huge, :celsius, :second) fails :too_large
  expect time(huge, :minute) fails :too_large
}
