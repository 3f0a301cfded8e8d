// Reads one line of a schedule.
import scan { Scanner }
import ./characters
import ./expression { Names, read_rate, read_temperature, read_time }
import ./firing { Step, Timing }
import ./units { Rate, Temperature }
import ./values { Value }
import ./words { Mistake, eat_keyword, expect_keyword, expected }

pub type Statement =
  | name(Text, Value)
  | top(Temperature)
  | heating(Rate)
  | cooling(Rate)
  | start(Temperature)
  | step(Step)

// Returns none if the line is blank or only has a comment.
pub fn read(line: Str, names: Names) -> Statement? {
  plain = characters.plain(line)
  var input = words.scanner(plain)
  if input.skip_to_token() is none { return none }

  statement = read_statement(edit input, names)
  if input.skip_to_token() is not none { fail expected(input, "the end of the line") }
  statement
}

fn read_statement(edit input: Scanner, names: Names) -> Statement {
  if eat_keyword(edit input, "let") {
    name = words.eat_name(edit input) else fail expected(input, "a name")
    if not input.eat_token("=") { fail expected(input, "`=`") }
    :name(name, expression.read(edit input, names))
  } else if eat_keyword(edit input, "kiln") {
    read_limit(edit input, names)
  } else if eat_keyword(edit input, "start") {
    expect_keyword(edit input, "at")
    :start(read_temperature(edit input, names))
  } else if eat_keyword(edit input, "ramp") {
    (target, timing) = read_target_and_timing(edit input, names)
    :step(:ramp(target, timing))
  } else if eat_keyword(edit input, "hold") {
    expect_keyword(edit input, "for")
    :step(:hold(read_time(edit input, names)))
  } else if eat_keyword(edit input, "cool") {
    (target, timing) = read_target_and_timing(edit input, names)
    :step(:cool(target, timing))
  } else {
    fail expected(input, "`kiln`, `let`, `start`, `ramp`, `hold` or `cool`")
  }
}

fn read_limit(edit input: Scanner, names: Names) -> Statement {
  if eat_keyword(edit input, "top") { return :top(read_temperature(edit input, names)) }
  if eat_keyword(edit input, "heating") { return :heating(read_rate(edit input, names)) }
  if eat_keyword(edit input, "cooling") { return :cooling(read_rate(edit input, names)) }
  fail expected(input, "`top`, `heating` or `cooling`")
}

fn read_target_and_timing(edit input: Scanner, names: Names) -> (Temperature, Timing) {
  expect_keyword(edit input, "to")
  target = read_temperature(edit input, names)
  (timing, other_keyword) = if eat_keyword(edit input, "at") {
    (Timing.rate(read_rate(edit input, names)), "in")
  } else if eat_keyword(edit input, "in") {
    (Timing.time(read_time(edit input, names)), "at")
  } else {
    fail expected(input, "`at` or `in`")
  }

  if eat_keyword(edit input, other_keyword) {
    fail Mistake { message: "a step can have a rate after `at` or a time after `in`, but not both" }
  }

  (target, timing)
}
