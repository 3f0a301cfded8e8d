fn sample_names() -> Names {
  var names = Names()
  names["peak"] = :temperature(units.temperature(1200, :celsius))
  names["delta_2"] = :difference(units.difference(2, :celsius))
  names
}

fn whole(text: Str) -> Value {
  var input = words.scanner(text)
  value = read(edit input, sample_names())
  input.expect_end()
  value
}

fn mistake_in(text: Str) -> Text {
  _ = whole(text) catch Mistake(mistake) { return mistake.message }
  "no mistake"
}

test "names and both scales can be mixed" {
  expect whole("peak - delta 90F") == whole("1150C")
  expect whole("peak-2102F") == whole("delta 50C")
  expect whole("peak + delta_2") == whole("1202C")
  expect whole("10C - -4F") == whole("delta 30C")
}

test "sums go from left to right, unless there are parentheses" {
  expect whole("1h - 20min - 10min") == whole("30min")
  expect whole("1h - (20min - 10min)") == whole("50min")
  expect whole("((1h - (20min - (10min))) + 1min) - (2min)") == whole("49min")
  expect whole("peak + (100C - 50F)") == whole("1290C")
  expect whole("peak + 100C - 50F") fails values.Mismatch { .. }
}

test "a mistake says what was expected" {
  expect mistake_in("Peak") == "`Peak` hasn't been named by an earlier `let`"
  expect mistake_in("peak +") == "expected a value, but the line ends"
  expect mistake_in("()") == "expected a value, but found `)`"
  expect mistake_in("(peak") == "expected `+`, `-` or `)`, but the line ends"
}

test "a difference can't stand for a temperature" {
  var input = words.scanner("peak - 50C")
  expect read_temperature(edit input, sample_names()) fails Mistake { .. }
}
