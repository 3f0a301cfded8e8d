// Runs a schedule from top to bottom, and returns its curve or its first mistake.
import ./expression
import ./firing { Curve, Kiln, Refusal, Step }
import ./meaning { are_names_of, is_curve_of, is_valid, listed }
import ./statement { Statement }
import ./units { Rate, Temperature }
import ./values
import ./words { Mistake }

const default_start_celsius: units.Number = 20

// `start` is where it begins in the source. It doesn't hold its text, since a Rejection can't
// borrow that, and a copy for every step would slow a long schedule down.
pub data Line { number: Int, start: Size }

pub fn Line.text_in(self, source: [u8]) -> [u8] {
  proved require @start <= source.size

  source[@start..].cut('\n').0.trim()
}

pub type Rejection = at_line(Line, message: Text) | no_steps

// An accepted schedule's curve, and the line that each of its steps was written on.
pub type Schedule { pub readonly curve: Curve, pub readonly step_lines: List<Line> }
  claim @step_lines.size == @curve.steps.size
  claim @curve.kiln.heating.ticks_per_hour > 0

pub fn run(source: [u8]) -> Schedule fails Rejection {
  claim never panics

  // No refusal is passed over on the way to a curve.
  claim if succeeds { Curve.add never failed }

  // The lines are read in order, each with the names that the lines above it gave.
  spec lines = meaning.lines_of(source)
  claim before read_line(line, names) {
    lines.get(read_line.calls.size) is some(raw)
      and line == raw.trim()
      and are_names_of(names, statements_read())
  }

  // A curve is only returned once every line has been read, and it's the one that they describe.
  claim if succeeds {
    read_line.calls.size == lines.size and read_line never failed
  }

  claim if succeeds { is_curve_of(result.curve, statements_read()) }

  // Each step's line is the one that it was read from, and they're in order.
  claim if succeeds { are_lines_of(result.step_lines, result.curve.steps, source) }

  // Reading stops at the first line that's at fault, so nothing above a rejected line is.
  claim before read_line(_, _) { read_line never failed and is_valid(statements_read()) }
  claim if succeeds {
    is_valid(statements_read()) and not result.curve.steps.is_empty()
  }

  // A schedule is only rejected for a reason, and the line that's named is the one with the fault.
  claim if fails :at_line(line, _) {
    line.number == read_line.calls.size
      and is_line_of(line, source)
      and (read_line failed _
        or not is_valid(statements_read())
        or Curve.add failed firing.TooLong(_))
  }

  claim if fails :no_steps {
    read_line.calls.size == lines.size
      and read_line never failed
      and is_valid(statements_read())
      and meaning.steps(statements_read()).is_empty()
  }

  body = source.strip_prefix("\u{feff}") else source
  var interpreter = Interpreter {}, step_lines = List<Line>()
  var number = 0, start = source.size - body.size
  for raw in body.split('\n') {
    invariant number == read_line.calls.size and 0 <= number <= lines.size
    invariant _rest.remaining() == lines[number..]
    invariant number == lines.size
      or (0 <= start <= source.size and source[start..].parts('\n') == lines[number..])
    invariant read_line never failed
    invariant Curve.add never failed
    invariant is_valid(statements_read())
    invariant interpreter.has_applied(statements_read())
    invariant step_lines.size == interpreter.step_count()
    invariant are_lines_of(step_lines, meaning.steps(statements_read()), source)

    number += 1
    line = Line { number, start }
    proof first_line(source, start)
    start += raw.size + 1
    interpreter.run_line(raw.trim()) catch problem {
      message = match problem {
        Mistake(it) => it.message
        Refusal(it) => it.message()
        values.Mismatch(it) => it.message()
        units.OutOfRange(it) => Text(it.message)
        firing.TooLong(_) => "the firing would last too long to work out"
      }

      fail Rejection.at_line(line, message)
    }

    if interpreter.step_count() > step_lines.size { step_lines.push(line) }
  }

  curve = take interpreter.curve else fail Rejection.no_steps
  if curve.steps.is_empty() { fail Rejection.no_steps }
  Schedule { curve, step_lines }
}

// All that `read_line` has found so far, in order.
spec fn statements_read() -> [Statement] {
  read_line.calls.filter_map(call => call.result else none)
}

spec fn are_lines_of(step_lines: [Line], steps: [Step], source: [u8]) -> Bool {
  step_lines.size == steps.size and every i, line in step_lines {
    (if i == 0 { 0 } else { step_lines[i - 1].number }) < line.number
      and is_line_of(line, source)
      and read_line.calls.get(line.number - 1) is some(call)
      and call.result is some(some(:step(step)))
      and step == steps[i]
  }
}

// Its text is that of the line that has its number.
spec fn is_line_of(line: Line, source: [u8]) -> Bool {
  line.start <= source.size
    and meaning.lines_of(source).get(line.number - 1) is some(raw)
    and line.text_in(source) == raw.trim()
}

// Of the lines from `start` on, the first ends at an LF, and the others begin just after that.
proof fn first_line(source: [u8], start: Size) {
  require start <= source.size

  spec lines = source[start..].parts('\n')
  spec next = start + lines[0].size + 1
  claim lines.size > 0 and lines[0] == source[start..].cut('\n').0
  claim lines.size == 1 or (next <= source.size and source[next..].parts('\n') == lines[1..])
}

fn read_line(line: [u8], names: expression.Names) -> Statement? {
  text = line.utf8() else fail Mistake { message: "this line isn't UTF-8; save the file as UTF-8" }
  statement.read(text, names)
}

type Interpreter {
  names: expression.Names = Map(),
  top: Temperature? = none,
  heating: Rate? = none,
  cooling: Rate? = none,

  // `start` or the first step begins this. All three limits are set by then, and none can be set
  // twice, so no step is ever checked against a limit that later changes.
  curve: Curve? = none,
}
  claim @heating is not some(rate) or rate.ticks_per_hour > 0
  claim @curve is not some(curve) or curve.kiln.heating.ticks_per_hour > 0

spec fn Interpreter.has_applied(self, statements: [Statement]) -> Bool {
  are_names_of(@names, statements)
    and meaning.tops(statements) == listed(@top)
    and meaning.heatings(statements) == listed(@heating)
    and meaning.coolings(statements) == listed(@cooling)
    and if @curve is some(curve) {
      is_curve_of(curve, statements)
        and meaning.temperature_after(statements) == curve.end().temperature
        and not (meaning.starts(statements).is_empty() and curve.steps.is_empty())
    } else {
      meaning.starts(statements).is_empty()
        and meaning.steps(statements).is_empty()
        and meaning.temperature_after(statements) == meaning.room
    }
}

fn Interpreter.step_count(self) -> Size { @curve?.steps.size else 0 }

fn Interpreter.run_line(edit self, line: [u8]) {
  if read_line(line, @names) is some(found) { @apply(found) }
}

fn Interpreter.apply(edit self, next: Statement) {
  claim if succeeds {
    @step_count() == (old self).step_count() + if next is :step(_) { 1 } else { 0 }
  }

  claim every earlier: [Statement] {
    if (old self).has_applied(earlier) {
      if meaning.may_follow(earlier, next) {
        succeeds or Curve.add failed firing.TooLong(_)
      } else {
        fails
      }
    }
  }

  claim if succeeds {
    every earlier: [Statement] {
      if (old self).has_applied(earlier) { @has_applied(earlier + [next]) }
    }
  }

  match next {
    :name(name, value) => {
      if @names.has(name) { fail Mistake { message: "`{name}` already names a value" } }
      @names[name] = value
    }
    :top(top) => declare(edit @top, "top", top)
    :heating(rate) => declare(edit @heating, "heating", above_zero(rate))
    :cooling(rate) => declare(edit @cooling, "cooling", above_zero(rate))
    :start(start) => {
      if @curve is not none {
        fail Mistake { message: "`start` can only come once, before the first step" }
      }

      @curve = Curve.new(@kiln(), start)
    }
    :step(step) => {
      if @curve is none { @curve = curve_from_default_start(@kiln()) }
      edit curve = @curve else never
      curve.add(step)
    }
  }
}

fn declare<T>(edit limit: T?, word: Str, take value: T) {
  if limit is not none {
    fail Mistake { message: "`kiln {word}` has already been declared" }
  }

  limit = value
}

fn above_zero(rate: Rate) -> Rate {
  if rate.ticks_per_hour <= 0 { fail Refusal.rate_not_positive }
  rate
}

fn Interpreter.kiln(self) -> Kiln {
  Kiln {
    top: @top else fail undeclared("top 1300C"),
    heating: @heating else fail undeclared("heating 300C/h"),
    cooling: @cooling else fail undeclared("cooling 200C/h"),
  }
}

fn undeclared(example: Str) -> Mistake {
  Mistake { message: "a limit has to be declared before this line, as in `kiln {example}`" }
}

fn curve_from_default_start(kiln: Kiln) -> Curve {
  Curve.new(kiln, units.temperature(default_start_celsius, :celsius)) catch Refusal(refusal) {
    fail Mistake { message: "there's no `start`, and the default of {refusal.message()}" }
  }
}
