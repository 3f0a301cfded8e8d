import ./fixtures

fn sample_names() -> Names {
  var names = Names()
  names["peak"] = :temperature(units.temperature(1200, :celsius))
  names["delta_2"] = :difference(units.difference(2, :celsius))
  names
}

fn whole(text: Str) -> Value {
  fixtures.read_whole(text, (edit input) => read(edit input, sample_names()))
}

fn mistake_in(text: Str) -> Text { fixtures.mistake_from(() => whole(text)) }

test "names and both scales can be mixed" {
  expect whole("peak - delta 90F") == whole("1150C")
  expect whole("peak-2102F") == whole("delta 50C")
  expect whole("peak + delta_2") == whole("1202C")
  expect whole("10C - -4F") == whole("delta 30C")
}

test "sums go from left to right, unless there are parentheses" {
  expect whole("1h - 20min - 10min") == whole("30min")
  expect whole("1h - (20min - 10min)") == whole("50min")
  expect whole("((1h - (20min - (10min))) + 1min) - (2min)") == whole("49min")
  expect whole("peak + (100C - 50F)") == whole("1290C")
  expect whole("peak + 100C - 50F") fails values.Mismatch { .. }
}

test "a mistake says what was expected" {
  expect mistake_in("Peak") == "`Peak` hasn't been named by an earlier `let`"
  expect mistake_in("peak +") == "expected a value, but the line ends"
  expect mistake_in("()") == "expected a value, but found `)`"
  expect mistake_in("(peak") == "expected `+`, `-` or `)`, but the line ends"
}

test "a difference can't stand for a temperature" {
  var input = words.scanner("peak - 50C")
  expect read_temperature(edit input, sample_names()) fails Mistake { .. }
}

type Sum =
  | seconds(i16)
  | parts(hours: u8, minutes: u8)
  | plus(Sum, Sum)
  | minus(Sum, Sum)
  | group(Sum)

fn Sum.total_seconds(self) -> Int {
  match self {
    :seconds(count) => Int(count)
    :parts(hours, minutes) => Int(hours) * 3600 + Int(minutes) * 60
    :plus(left, right) => left.total_seconds() + right.total_seconds()
    :minus(left, right) => left.total_seconds() - right.total_seconds()
    :group(inner) => inner.total_seconds()
  }
}

// A sum on the left of another has no parentheses, so it relies on being read from left to right.
fn Sum.written(self, space: Str) -> Text {
  match self {
    :seconds(count) => "{count}{space}s"
    :parts(hours, minutes) => "{hours}h{space}{minutes}min"
    :plus(left, right) => "{left.written(space)}{space}+{space}{right.as_operand(space)}"
    :minus(left, right) => "{left.written(space)}{space}-{space}{right.as_operand(space)}"
    :group(inner) => "({space}{inner.written(space)}{space})"
  }
}

fn Sum.as_operand(self, space: Str) -> Text {
  if self is :plus(_, _) | :minus(_, _) { "({@written(space)})" } else { @written(space) }
}

test "any nesting of sums is worth what its tree says" (sum: Sum) {
  expect whole(sum.written(each("", " ")))
    == :time(Time { microseconds: sum.total_seconds() * 1_000_000 })
}

// A difference as a recipe might have it, which may be missing its `delta`.
data Change { is_added: Bool, degrees: u8, scale: units.Scale, has_delta: Bool }

test "changes to a temperature are accepted just when each has its `delta`" (changes: [Change; 4]) {
  var text = "peak"
  for change in changes {
    text += if change.is_added { " + " } else { " - " }
    text += "{if change.has_delta { "delta " } else { "" }}{change.degrees}{change.scale.letter}"
  }

  var input = words.scanner(text)
  if changes.all(change => change.has_delta) {
    expect read_temperature(edit input, sample_names()) succeeds
  } else {
    expect read_temperature(edit input, sample_names()) fails _
  }
}
