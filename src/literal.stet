// Reads a quantity that's written out, such as `1000C`, `delta 18F`, `100C/h` or `1h 30min`.
import scan { Scanner }
import ./units { Number, Scale, Time, TimeUnit }
import ./values { Value }
import ./words { Mistake, expected }

const number_characters = ascii_set("0123456789.")

pub table scale_named(word: Str) -> Scale? {
  "C" or "c" => :celsius
  "F" or "f" => :fahrenheit
  else       => none
}

table time_unit_named(word: Str) -> TimeUnit? {
  "h" or "hr" or "hour" or "hours"      => :hour
  "min" or "minute" or "minutes"        => :minute
  "s" or "sec" or "second" or "seconds" => :second
  else                                  => none
}

pub fn read(edit input: Scanner) -> Value {
  if words.eat_keyword(edit input, "delta") {
    degrees = read_number(edit input, "a number after `delta`")
    scale = eat_scale(edit input) else fail expected(input, "C or F")
    return :difference(units.difference(degrees, scale))
  }

  // A time's sign covers all of its parts, so it's needed even if the first of them is 0.
  is_negative = input.skip_to_token() == '-'
  number = read_number(edit input, "a value")
  if eat_scale(edit input) is some(scale) {
    if not input.eat_token("/") { return :temperature(units.temperature(number, scale)) }
    per = eat_time_unit(edit input) else fail expected(input, "h, min or s after `/`")
    return :rate(units.rate(number, scale, per))
  }

  unit = eat_time_unit(edit input) else fail expected(input, "a unit (C, F, h, min or s)")
  rest = read_smaller_parts(edit input, unit)
  operator: values.Operator = if is_negative { :minus } else { :plus }
  values.combine(:time(units.time(number, unit)), operator, :time(rest))
}

// Adds up what follows the first part of a time, such as the `30min 15s` of `1h 30min 15s`.
fn read_smaller_parts(edit input: Scanner, first: TimeUnit) -> Time {
  var previous = first, microseconds: i128 = 0
  while input.skip_to_token() is some(next) and number_characters.has(next) {
    // The units only get smaller, so there are too few parts to overflow.
    invariant i128(Int.min_value()) * (3600 - previous.seconds)
      <= microseconds
      <= i128(Int.max_value()) * (3600 - previous.seconds)

    count = read_number(edit input, "a number")
    unit = eat_time_unit(edit input) else fail expected(input, "min or s")
    if unit.seconds >= previous.seconds {
      fail Mistake { message: "the parts of a time go from largest to smallest, as in `1h 30min`" }
    }

    microseconds += units.time(count, unit).microseconds
    previous = unit
  }

  Time { microseconds: units.fit(microseconds) }
}

fn read_number(edit input: Scanner, wanted: Str) -> Number {
  var ahead = copy input
  sign = if ahead.eat_token("-") { "-" } else { "" }
  digits = ahead.eat_word(number_characters)
  if digits.count(".") > 1 or not digits.bytes.any(c => c.is_digit()) {
    fail expected(input, wanted)
  }

  if digits.cut('.') is (_, some(fraction)) and fraction.size > Number.places {
    fail Mistake { message: "`{digits}` has more than {Number.places} decimal places" }
  }

  input = ahead
  Number.read("{sign}{digits}") else fail units.OutOfRange.too_large
}

fn eat_scale(edit input: Scanner) -> Scale? {
  var ahead = copy input
  _ = ahead.eat_token("°") or ahead.eat_token("º")  // The ordinal sign often stands in for it.
  scale = try scale_named(ahead.eat_word(words.letters))
  input = ahead
  scale
}

fn eat_time_unit(edit input: Scanner) -> TimeUnit? {
  var ahead = copy input
  unit = try time_unit_named(ahead.eat_word(words.letters))
  input = ahead
  unit
}
