import ./fixtures

fn whole(text: Str) -> Value { fixtures.read_whole(text, read) }
fn mistake_in(text: Str) -> Text { fixtures.mistake_from(() => whole(text)) }

test "a temperature can be spelled in several ways" {
  text = each("10C", "10 c", "10°C", "10 ° C", "10ºC", "10.000000C", "50F", "50 °f # warm")
  expect whole(text) == :temperature(units.temperature(10, :celsius))
}

test "a minus sign is part of the number" {
  expect whole("-4F") == :temperature(units.temperature(-20, :celsius))
  expect whole("delta -9F") == :difference(units.difference(-5, :celsius))
}

test "differences and rates have no offset" {
  expect whole("delta 18F") == :difference(units.difference(10, :celsius))
  expect whole(each("60C/h", "108F/hr", "108 °F / hour", "1C/min", "0.03F/s"))
    == :rate(units.rate(60, :celsius, :hour))
}

test "each word for a unit of time has its length" {
  expect whole(each("1h", "1hr", "1hour", "1hours")) == :time(Time { microseconds: 3_600_000_000 })
  expect whole(each("1min", "1minute", "1minutes")) == :time(Time { microseconds: 60_000_000 })
  expect whole(each("1s", "1sec", "1second", "1seconds")) == :time(Time { microseconds: 1_000_000 })
}

test "a time can have several parts" {
  expect whole(each("90min", "1.5 hours", "1h 30min", "1h30min", "1h 29min 60s", "1h .5min 1770s"))
    == :time(units.time(90, :minute))
  expect whole(each("-0h 30min", "-29min 60s")) == :time(units.time(-30, :minute))
}

test "a mistake says what was expected" {
  expect mistake_in("100") == "expected a unit (C, F, h, min or s), but the line ends"
  expect mistake_in("100K") == "expected a unit (C, F, h, min or s), but found `K`"
  expect mistake_in("1,300C") == "expected a unit (C, F, h, min or s), but found `,300C`"
  expect mistake_in("1.2.3C") == "expected a value, but found `1.2.3C`"
  expect mistake_in(".C") == "expected a value, but found `.C`"
  expect mistake_in("100C/day") == "expected h, min or s after `/`, but found `day`"
  expect mistake_in("delta 5min") == "expected C or F, but found `min`"
  expect mistake_in("1h 30") == "expected min or s, but the line ends"
  expect mistake_in("30min 1h")
    == "the parts of a time go from largest to smallest, as in `1h 30min`"
}

test "a number is never rounded or cut short" {
  expect mistake_in("1.0000001C") == "`1.0000001` has more than 6 decimal places"
  expect whole("99999999999999999999C") fails units.OutOfRange.too_large
}
