import ./fixtures
import ./show

// The usual limits, with one of them in the other scale.
const limits = fixtures.limits.replace("200C/h", "360F/h")

// Returns the curve's points in Celsius, or else the rejection.
fn outcome(source: [u8]) -> Text {
  accepted = run(source) catch rejection {
    :at_line(line, message) = rejection else return "no steps"
    return "{line.number}: {message}"
  }

  accepted.curve.points
    .map(point => "{show.clock(point.elapsed)} {show.reading(point.temperature, :celsius)}")
    .join(", ")
}

test "a schedule with names and both scales becomes a curve" {
  steps = """
    let peak = 1868F
    let slow = 180F/h
    ramp to peak at slow
    hold for 15min
    cool to peak - delta 90F at slow + 100C/h
    """
  expect outcome(limits + steps) == "0:00:00 20.0, 10:00:00 1020.0, 10:15:00 1020.0, 10:30:00 970.0"
}

test "each step keeps its line, counting those that aren't steps" {
  source = limits + "start at 30C\n\n  hold for 0h # wait\r\nlet a = 1h\n# Again.\nhold for a\n"
  expect run(source).step_lines.map(line => "{line.number} {line.text_in(source).utf8_lossy()}")
    == ["6 hold for 0h # wait", "9 hold for a"]
}

test "a rejected line can be quoted, after a byte-order mark or with no line break" {
  (source, text) = each(("\u{feff} one\r\ntwo", "one"), ("\u{feff}#\r\n\n\ttwo", "two"))
  expect run(source) fails :at_line(line, _) and line.text_in(source) == text.bytes
}

test "a schedule may choose its start" {
  expect outcome(limits + "start at 212F\ncool to 0C at 50C/h") == "0:00:00 100.0, 2:00:00 0.0"
  expect outcome(limits + "start at 1301C")
    == "4: 1301°C (2373.8°F) is above the kiln's top temperature of 1300°C (2372°F)"
  expect outcome(limits + each("start at 20C", "hold for 1h") + "\nstart at 20C")
    == "5: `start` can only come once, before the first step"
  expect outcome(limits.replace("1300C", "10C") + "hold for 1h")
    == "4: there's no `start`, and the default of 20°C (68°F) is above the kiln's top temperature "
      + "of 10°C (50°F)"
}

test "a broken limit is reported at its line, counting blanks and comments" {
  warm = limits + "\n# Warm up.\nramp to 500C at 100C/h\n"
  expect outcome(warm + "ramp to 2400F at 100C/h\nnonsense")
    == "7: 1315.6°C (2400°F) is above the kiln's top temperature of 1300°C (2372°F)"
  expect outcome(warm + "ramp to 600C at 10F/min")
    == "7: 333.3°C/h (600°F/h) is faster than the kiln's heating limit of 300°C/h (540°F/h)"
  expect outcome(warm + "cool to 100C at 250C/h")
    == "7: 250°C/h (450°F/h) is faster than the kiln's cooling limit of 200°C/h (360°F/h)"
  expect outcome(warm + "cool to 950F at 50C/h")
    == "7: can't cool from 500°C (932°F) to a hotter target, 510°C (950°F); use `ramp` to go up"
  expect outcome(warm + "ramp to 900F at 50C/h")
    == "7: can't ramp from 500°C (932°F) to a colder target, 482.2°C (900°F); use `cool` to go down"
}

test "a time that's too short is reported with its rate, however near or far the limit is" {
  expect outcome(limits + "ramp to 600C in 1h")
    == "4: 580°C/h (1044°F/h) is faster than the kiln's heating limit of 300°C/h (540°F/h)"
  expect outcome(limits + "cool to -180C in 1h - 0.000001s")
    == "4: 200.0000001°C/h (360.0000001°F/h) is faster than the kiln's cooling limit of "
      + "200°C/h (360°F/h)"
  expect outcome(limits + "ramp to 1020C in 0.000001s")
    == "4: 3600000000000°C/h (6480000000000°F/h) is faster than the kiln's heating limit of "
      + "300°C/h (540°F/h)"
  expect outcome(limits + each("ramp to 600C in 0s", "cool to 20C in -1h"))
    == "4: the time for a ramp or a cool has to be above zero"
}

test "a time may be exactly at a limit that's in the other scale" {
  expect outcome(limits + "ramp to 2372F in 4h 16min\ncool to 1100C in 1h")
    == "0:00:00 20.0, 4:16:00 1300.0, 5:16:00 1100.0"
}

test "each limit is declared once, before it's needed" {
  limit = each(limits.lines())
  word = limit.words().get(1) else panic("a limit has three words")
  expect outcome(limits + "hold for 1h\n" + limit) == "5: `kiln {word}` has already been declared"
  expect outcome(limits.replace(limit, "") + "hold for 1h\n" + limit)
    .starts_with("4: a limit has to be declared before this line, as in `kiln {word} ")
}

test "a limit on a rate is above zero" {
  expect outcome(each("kiln heating 0C/h", "kiln cooling -200C/h"))
    == "1: a rate has to be above zero, even for cooling"
}

test "a bad value is rejected even if it's never used" {
  expect outcome("let a = 10C + 50F")
    == "1: can't add two temperatures; to raise one, add a difference, as in `1000C + delta 10C`"
  expect outcome("let a = delta 5C - 10C")
    == "1: can't subtract a temperature from a temperature difference"
  expect outcome("let a = 10C + 5min") == "1: can't add a time to a temperature"
  expect outcome("let a = -500F") == "1: this temperature is below absolute zero"
  expect outcome("let a = 1h\nlet a = 1h") == "2: `a` already names a value"
  expect outcome("let a = a") == "1: `a` hasn't been named by an earlier `let`"
}

test "a firing that's too long to count is rejected" {
  step = each("hold for", "ramp to 30C in")
  expect outcome(limits + "{step} 2000000000h\n".repeat(2))
    == "5: the firing would last too long to work out"
}

test "a schedule needs a step" {
  expect outcome(each("", "# nothing", limits, limits + "start at 20C")) == "no steps"
}

test "a file from Windows is read, if it's UTF-8" {
  windows = "\u{feff}" + (limits + "hold for 1h\n").replace("\n", "\r\n")
  expect outcome(windows) == "0:00:00 20.0, 1:00:00 20.0"
  expect outcome(concat([limits, "start at 20", [0xb0], "C"]))
    == "4: this line isn't UTF-8; save the file as UTF-8"
}

test "a stray line break can't hide a step in a comment, or join two lines" {
  stray = each("\r", "\u{b}", "\u{c}", "\u{85}", "\u{2028}", "\u{2029}")
  (first, second) = each(
    ("ramp to 100C at 100C/h # a", "ramp to 2000C at 100C/h"),
    ("ramp to 100C at 100C/h", "ramp to 2000C at 100C/h"),
    ("# a", "hold for 1h\nhold for 2h"),
    ("hold for 1h", "30min"),
  )
  expect outcome(limits + first + stray + second)
    == "4: this line has a stray line break in it; end each line with LF or CR LF"
}

test "a carriage return at either end of a line, or any language in a comment, does no harm" {
  steps = each(
    "hold for 1h # a\r\r\nhold for 1h\r",
    "hold for 1h # a\n\rhold for 1h",
    "hold for 1h #\tÅ … 釉\n\u{c}\nhold for 1h",
  )
  expect outcome(limits + steps) == "0:00:00 20.0, 1:00:00 20.0, 2:00:00 20.0"
}

test "a control character can't hide the rest of a file in a comment, or disguise a line" {
  (line, code) = each(
    // A crash or a failed copy can leave zeros in place of the end of a file.
    ("ramp to 600C at 100C/h # through " + "\u{0}".repeat(60), "U+0000"),
    // A terminal shows these as `ramp to 900C at 50C/h` and `hold for 9h`.
    ("ramp to 1290C at 300C/h #\u{1b}[2K\u{1b}[Gramp to 900C at 50C/h", "U+001B"),
    ("#\u{8}hold for 9h", "U+0008"),
  )
  expect outcome(limits + "hold for 1h\n" + line)
    == "5: this line has the control character {code} in it; the file may be damaged"
}

test "a character that can't be seen, or looks like another, is named" {
  (line, what) = each(
    // Joining a kiln's file to a recipe from Windows leaves a byte-order mark in the middle.
    ("\u{feff}let a = 1h", "U+FEFF at its start"),
    ("hold for 1h\u{200b}", "U+200B after `hold for 1h`"),
    ("ramp to 100\u{421} at 50C/h", "U+0421 after `ramp to 100`"),  // a Cyrillic letter like C
  )
  expect outcome(limits + line)
    == "4: this line has the character {what}; outside a comment, use only ASCII and `°`"
}
