// What the tests of several modules share.
import scan { Scanner }
import ./values { Value }
import ./words { Mistake }

// The kiln that most tests fire in.
pub const limits = "kiln top 1300C\nkiln heating 300C/h\nkiln cooling 200C/h\n"

pub const use_timed = "; if the controller takes a time for each ramp, use `--timed`"

// Reads a value that has to take up the whole text.
pub fn read_whole<E>(text: Str, read: fn(edit Scanner) -> Value fails E) -> Value {
  var input = words.scanner(text)
  value = read(edit input)
  input.expect_end()
  value
}

pub fn mistake_from<T, E>(read: fn() -> T fails Mistake | E) -> Text {
  _ = read() catch Mistake(mistake) { return mistake.message }
  "no mistake"
}
