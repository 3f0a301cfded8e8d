import unicode
import ./fixtures
import ./units { Time }

fn alone(line: Str) -> Statement? { read(line, Names()) }
fn mistake_in(line: Str) -> Text { fixtures.mistake_from(() => alone(line)) }

test "each kind of line is read" {
  boiling = units.temperature(100, :celsius)
  slow = units.rate(50, :celsius, :hour)
  expect alone("let boiling_2=212F") == Statement.name("boiling_2", :temperature(boiling))
  expect alone("kiln top 212F") == Statement.top(boiling)
  expect alone("kiln heating 90F/h") == Statement.heating(slow)
  expect alone("kiln cooling 50C/h") == Statement.cooling(slow)
  expect alone(each("start at 100\u{a0}°C", "start at 100\u{202f}°C")) == Statement.start(boiling)
  expect alone("\tramp to 100C at 90F/h  # gently") == Statement.step(:ramp(boiling, :rate(slow)))
  expect alone("cool to 212F at 50C/h") == Statement.step(:cool(boiling, :rate(slow)))
  expect alone("hold for 1h") == Statement.step(:hold(units.time(60, :minute)))
  expect alone(each("", "  ", "# ramp to 5000C")) is none
}

test "a ramp or a cool may be given any time that a hold may" {
  var names = Names()
  names["dry"] = :time(units.time(1, :hour))
  written = each("90 minutes", "1h 30min", "1.5h", "dry + 30min", "(3h - dry) - 1800s  # slowly")
  boiling = units.temperature(100, :celsius)
  timing = Timing.time(units.time(90, :minute))
  expect read("ramp to 100C in {written}", names) == Statement.step(:ramp(boiling, timing))
  expect read("cool to 212F in {written}", names) == Statement.step(:cool(boiling, timing))
}

test "a step has a rate or a time, and not both" {
  step = each("ramp to 100C", "cool to 100C")
  expect mistake_in("{step} {each("at 50C/h in 2h", "in 1h 30min at 50C/h")}")
    == "a step can have a rate after `at` or a time after `in`, but not both"
  expect mistake_in("{step} for 2h") == "expected `at` or `in`, but found `for`"
  expect mistake_in("{step} in") == "expected a value, but the line ends"
  expect mistake_in("{step} in 1h in 2h") == "expected the end of the line, but found `in`"
  expect mistake_in("{step} in 50C/h") == "expected a time, such as `15min`, but this is a rate"
  expect mistake_in("{step} at 2h") == "expected a rate, such as `100C/h`, but this is a time"
}

test "`in` may name a target, a rate or a time" {
  (value, line) = each(
    ("100C", "ramp to @ in 2h"),
    ("100C", "ramp to @ at 50C/h"),
    ("delta 5C", "cool to 100C - @ in 2h"),
    ("50C/h", "ramp to 100C at @"),
    ("1h", "cool to 100C in @ + @"),
    ("1h", "hold for @"),
  )
  some(:name(name, worth)) = alone("let in = {value}") else panic("it gives a name")
  var names = Names()
  names[name] = worth
  expect read(line.replace("@", "in"), names) == alone(line.replace("@", value))
}

test "a figure space or a thin space may come before a unit" {
  space = each("\u{2007}", "\u{2009}")
  expect alone("start at 100{space}°C") == Statement.start(units.temperature(100, :celsius))
}

test "a mistake says what was expected" {
  expect mistake_in("ramps to 100C")
    == "expected `kiln`, `let`, `start`, `ramp`, `hold` or `cool`, but found `ramps`"
  expect mistake_in("kiln max 1300C") == "expected `top`, `heating` or `cooling`, but found `max`"
  expect mistake_in("let at = 5C") == "expected a name, but found `at`"
  expect mistake_in("let cone-6 = 5C") == "expected `=`, but found `-6`"
  expect mistake_in("ramp to at 50C/h") == "expected a value, but found `at`"
  expect mistake_in("cool to 100C") == "expected `at` or `in`, but the line ends"
  expect mistake_in("hold for 1h hold for 2h") == "expected the end of the line, but found `hold`"
}

test "each place takes one kind of value" {
  expect mistake_in("ramp to 100C at 50C")
    == "expected a rate, such as `100C/h`, but this is a temperature"
  expect mistake_in("hold for 50C/h") == "expected a time, such as `15min`, but this is a rate"
  expect mistake_in("kiln top delta 1300C")
    == "expected a temperature, such as `1000C`, but this is a temperature difference; "
      + "to lower a temperature, subtract a difference, as in `1000C - delta 10C`"
}

test "a name begins with an ASCII letter, and isn't a word that comes before a value" {
  name = each("to", "at", "for", "delta", "_a", "6a")
  expect mistake_in("let {name} = 5C") == "expected a name, but found `{name}`"
  expect mistake_in("let é = 5C")
    == "this line has the character U+00E9 after `let`; outside a comment, use only ASCII and `°`"
}

test "a name may look like a unit, or begin like a reserved word" {
  name = each("C", "h", "min", "top", "attic", "form", "delta_1", "At")
  hour = units.time(1, :hour)
  expect alone("let {name} = 1h") == Statement.name(name, :time(hour))

  var names = Names()
  names[name] = :time(hour)
  expect read("hold for {name}", names) == Statement.step(:hold(hour))
}

fn characters_where(is_wanted: fn(Char) -> Bool) -> List<Char> {
  var found = List<Char>()
  for code in 0..=0x10ffff {
    if Char.of(u32(code)) is some(c) and is_wanted(c) { found.push(c) }
  }

  found
}

fn reads_as_an_hour(line: Str) -> Bool {
  found = alone(line) catch _ { return false }
  found == Statement.step(:hold(Time { microseconds: 3_600_000_000 }))
}

// Unicode's own tables say which characters are text, and which are orders to whatever shows it.
fn is_text(c: Char) -> Bool {
  c == '\t' or unicode.category(c) is not :control | :line_separator | :paragraph_separator
}

test "a comment may hold any text, and nothing else" {
  expect characters_where(c => reads_as_an_hour("hold for 1h # a{c}b") != is_text(c)) == []
}

// Unicode's compatibility form turns each width of space into a plain one.
fn is_some_space(c: Char) -> Bool { c == '\t' or unicode.nfkc("{c}") == " " }

test "any kind of space parts two words, and nothing else does" {
  expect characters_where(c => reads_as_an_hour("hold{c}for 1h")) == characters_where(is_some_space)
}

test "wherever a foreign character spoils a line, the mistake names it" (c: Char) {
  if Int(c) < 128 or c is '°' | 'º' or is_some_space(c) or not is_text(c) { return }
  line = each("let a = 1C/h + 5F/min", "ramp to (9F) + delta 1.5C at 2C/h", "hold for 1h 30min")
  for at in 0..=line.size {
    expect mistake_in("{line[..at]}{c}{line[at..]}").contains("U+{Int(c).hex(4).upper_ascii()} ")
  }
}

test "a comment changes nothing about its line" (remark: Text, pieces: List<u8>) {
  lookalikes = ["#", " ", "\\", "\"", "+ 1h", " 30min", "hold for 2h", "(", ")", "°", "\u{a0}"]
  comment = pieces.map(i => lookalikes[Int(i) % lookalikes.size]).join("")
    + remark.chars.filter(is_text).map(c => "{c}").join("")

  line = each("", "let a = 1h", "kiln top 9C", "start at 9F", "hold for 1h", "cool to 9C at 1C/h")
  expect alone("{line}#{comment}") == alone(line)
}

test "a line with anything on it before its comment is never taken for a blank" (line: Text) {
  found = alone(line) catch _ { return }
  expect (found is none) == line.cut('#').0.chars.all(is_some_space)
}
