// Compares what's printed for generated schedules with the model in model/, which shares no code
// with the program.
import server/scenarios
import ./command/tool { run_kiln }
import ./fixtures
import ./model/curve { Model }
import ./model/numbers { Ratio, Scale, million, rate_text, short_text }
import ./model/program { Options, expected_program }
import ./model/writer { Fraction, Move, Opening, Pace, Span, Timing, without_bad_lines, write }
import ./report
import ./schedule

fn expect_agreement(model: Model) {
  source = model.lines.join(each("\n", "\r\n"))
  if model.fault is some(fault) {
    expect schedule.run(source) fails :at_line(line, message)
      and line.number == fault.line_number
      and line.text_in(source) == model.lines[line.number - 1].bytes
      and fault.reasons.any(reason => message.contains(reason))
  } else if model.rows.size < 2 {
    expect schedule.run(source) fails :no_steps
  } else {
    expect report.curve_table(schedule.run(source).curve) == model.table_text()
  }
}

test "any schedule gives the model's curve or its first bad line" (
  opening: Opening,
  moves: List<Move>,
) {
  var model = Model {}
  for move in opening.moves() + moves { write(edit model, move) }
  expect_agreement(model)
}

// Most long schedules have a bad line, so this leaves those lines out to reach long curves too.
test "a valid schedule gives the model's curve" (opening: Opening, moves: List<Move>) {
  expect_agreement(without_bad_lines(opening.moves() + moves))
}

test "a line that follows a valid schedule is judged as the model says" (
  opening: Opening,
  moves: List<Move>,
  last: Move,
) {
  var model = without_bad_lines(opening.moves() + moves)
  write(edit model, last)
  expect_agreement(model)
}

test "a line that's among the limits is judged as the model says" (opening: Opening, early: Move) {
  var moves = opening.moves() + [Move.hold(1, :whole, :hour)], model = Model {}
  moves.insert(each(0..3), early)
  for move in moves { write(edit model, move) }
  expect_agreement(model)
}

type FewSegments = Int where 1 <= it <= 6

fn expect_program_agreement(model: Model, capacity: FewSegments?) {
  options = Options { scale: each(Scale.all), is_timed: each(false, true), capacity }
  ran = run_kiln("- {options.arguments()}", model.lines.join("\n"))
  expected = expected_program(model, options) catch fault {
    (message, rest) = ran.stderr.cut('\n')
    expect ran.exit_code == 1 and ran.stdout == ""
    expect message.starts_with("<stdin>:{fault.line_number}: ")
      and message.contains(fault.reasons[0])
      and rest == model.quoted(fault.line_number)
    return
  }

  expect ran == expected
}

test "a valid schedule gives the model's program, or its first segment that won't do" (
  opening: Opening,
  moves: List<Move>,
  capacity: FewSegments?,
) with scenarios {
  model = without_bad_lines(opening.moves() + moves)
  if not model.steps.is_empty() { expect_program_agreement(model, capacity) }
}

// These stay within six degrees of the top, so that many begin and end on the same whole degree.
type SmallStep =
  | toward(is_warm: Bool, Fraction, Pace, Fraction)
  | toward_in(is_warm: Bool, Fraction, Span)
  | hold(seconds: i8)

test "small steps give the model's program" (steps: List<SmallStep>, capacity: FewSegments?)
    with scenarios {
  var moves: List<Move> = [
    :top(:written(:freezing, :half, :celsius), :plain),
    :heating(:written(:heating, :half, :celsius, :hour), :plain),
    :cooling(:written(:cooling, :carry, :celsius, :hour), :plain),
    :start(:written(:freezing, :whole, :celsius), :plain),
    :hold(0, :whole, :second),
  ]
  for step in steps {
    moves.push(match step {
      :toward(is_warm, part, pace, pace_part) => :toward(
        :written(if is_warm { :freezing } else { :frost }, part, :celsius),
        :plain,
        :rate(:written(pace, pace_part, :celsius, :hour)),
        :plain,
      )
      :toward_in(is_warm, part, span) => :toward(
        :written(if is_warm { :freezing } else { :frost }, part, :celsius),
        :plain,
        :time(span),
        :plain,
      )
      :hold(seconds) => :hold(seconds, :whole, :second)
    })
  }

  expect_program_agreement(without_bad_lines(moves), capacity)
}

// In such a firing no step is far out by itself, but together they may be.
data ShortStep { target: Fraction, seconds: Seconds, hold: Seconds? }
type Seconds = Int where 18 <= it <= 100
type Rounds = Int where 1 <= it <= 20

test "many short steps give the model's program" (there: ShortStep, back: ShortStep, rounds: Rounds)
    with scenarios {
  var model = Model {}
  write(edit model, :top(:written(:top, :whole, :celsius), :plain))
  write(edit model, :heating(:written(:heating, :whole, :celsius, :hour), :plain))
  write(edit model, :cooling(:written(:cooling, :whole, :celsius, :hour), :plain))
  for _ in 0..rounds {
    for step in [there, back] {
      time: Timing = :time(:written(i8(step.seconds), :whole, :second))
      write(edit model, :toward(:written(:room, step.target, :celsius), :plain, time, :plain))
      if step.hold is some(seconds) { write(edit model, :hold(i8(seconds), :whole, :second)) }
    }
  }

  expect_program_agreement(model, none)
}

type Zeros = Int where 0 <= it <= 8

// It's one degree in two hours, and then from a microsecond to seven hours more.
test "a rate that's just under a half is refused with enough places to show that" (
  extra: u8,
  zeros: Zeros,
  scale: Scale,
) with scenarios {
  microseconds = 7200 * million + (Int(extra) + 1) * 10.pow(zeros)
  source = fixtures.limits
    + "start at 20{scale.letter}\nramp to 21{scale.letter} in {short_text(microseconds, 6)}s"
  rate = Ratio { above: i128(scale.millionth) * million * 3600 * million, below: microseconds }
  ran = run_kiln("- --controller {scale.letter}", source)
  expect ran.stderr.contains(" of {rate_text(rate, scale)} ")
}
