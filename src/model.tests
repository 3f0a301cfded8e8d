// Writes generated schedules in a mix of scales, and compares what's printed with a model that
// shares no code with the program. The model holds every temperature and rate in ten-millionths of
// a degree Fahrenheit, in which six places of Celsius are exact too.
import server/scenarios { CommandResult }
import ./command/tool { printed, run_kiln }
import ./fixtures { use_timed }
import ./model/curve { Fault, Model, Taken }
import ./model/numbers {
  ExactTime, Ratio, Scale, absolute_zero, lined_up, million, minutes_text, rate_text, short_text,
  summed_minutes,
}
import ./model/writer { Fraction, Move, Opening, Pace, Span, Timing, without_bad_lines, write }
import ./report
import ./schedule

fn expect_agreement(model: Model) {
  source = model.lines.join(each("\n", "\r\n"))
  if model.fault is some(fault) {
    expect schedule.run(source) fails :at_line(number, line, message)
      and number == fault.line_number
      and line == model.lines[number - 1]
      and fault.reasons.any(reason => message.contains(reason))
  } else if model.rows.size < 2 {
    expect schedule.run(source) fails :no_steps
  } else {
    expect report.curve_table(schedule.run(source).curve) == model.table_text()
  }
}

test "any schedule gives the model's curve or its first bad line" (
  opening: Opening,
  moves: List<Move>,
) {
  var model = Model {}
  for move in opening.moves() + moves { write(edit model, move) }
  expect_agreement(model)
}

// Most long schedules have a bad line, so this leaves those lines out to reach long curves too.
test "a valid schedule gives the model's curve" (opening: Opening, moves: List<Move>) {
  expect_agreement(without_bad_lines(opening.moves() + moves))
}

test "a line that follows a valid schedule is judged as the model says" (
  opening: Opening,
  moves: List<Move>,
  last: Move,
) {
  var model = without_bad_lines(opening.moves() + moves)
  write(edit model, last)
  expect_agreement(model)
}

test "a line that's among the limits is judged as the model says" (opening: Opening, early: Move) {
  var moves = opening.moves() + [Move.hold(1, :whole, :hour)], model = Model {}
  moves.insert(each(0..3), early)
  for move in moves { write(edit model, move) }
  expect_agreement(model)
}

// The command line's options for a program.
data Options { scale: Scale, is_timed: Bool, capacity: Int? }

fn Options.arguments(self) -> Text {
  var text = "--controller {@scale.letter}"
  if @is_timed { text += " --timed" }
  if @capacity is some(most) { text += " --segments {most}" }
  text
}

// The steps that make one segment. `lead` is the ramp or the cool, which opening holds don't have.
data Group { line_number: Int, lead: Taken?, holds: List<ExactTime> = [] }

// `pace` is as it's printed, and `travel` is how long that takes to reach the target.
data Segment { lead: Taken?, pace: Text, travel: ExactTime, target: Int, hold_minutes: Int }

// What the command writes for this schedule on standard input.
fn expected_program(model: Model, options: Options) -> CommandResult fails Fault {
  segments = segments_of(model, options)
  printed(program_table(segments, options), warnings(model, segments, options))
}

fn whole_degree(model: Model, worth: Int, scale: Scale) -> Int {
  one = scale.millionth * million
  var whole = (worth - scale.zero + one / 2).floor_div(one)
  while scale.zero + whole * one < absolute_zero { whole += 1 }
  while scale.zero + whole * one > (model.top else panic("it's declared")) { whole -= 1 }
  whole
}

fn groups_of(model: Model, scale: Scale) -> List<Group> {
  var groups: List<Group> = [Group { line_number: model.steps[0].line_number, lead: none }]
  for step in model.steps {
    if whole_degree(model, step.from, scale) == whole_degree(model, step.to, scale) {
      groups[groups.size - 1].holds.push(step.time)
    } else {
      groups.push(Group { line_number: step.line_number, lead: step })
    }
  }

  groups.filter(group => group.lead is not none or summed_minutes(group.holds) > 0)
}

fn segments_of(model: Model, options: Options) -> List<Segment> fails Fault {
  groups = groups_of(model, options.scale)
  start = whole_degree(model, model.steps[0].from, options.scale)
  var segments = List<Segment>()
  for group in groups {
    if options.capacity is some(most) and segments.size + 1 > most {
      fail Fault { line_number: group.line_number, reasons: ["needs {groups.size} segments"] }
    }

    segments.push(segment_for(model, group, segments.last()?.target else start, options))
  }

  segments
}

fn segment_for(model: Model, group: Group, from: Int, options: Options) -> Segment fails Fault {
  (lead, scale) = (group.lead, options.scale)
  target = if lead is some(step) { whole_degree(model, step.to, scale) } else { from }
  distance = (target - from).abs()
  is_cool = lead is some(step) and step.verb == "cool"
  limit = (if is_cool { model.cooling } else { model.heating }) else panic("it's declared")
  (pace, travel) = if options.is_timed {
    minutes = whole_minutes(group, distance, limit, scale)
    (minutes_text(minutes), ExactTime.of_minutes(minutes))
  } else {
    rate = whole_rate(group, limit, scale)
    ("{rate}", ExactTime.to_cover(distance, rate))
  }

  Segment { lead, pace, travel, target, hold_minutes: summed_minutes(group.holds) }
}

fn whole_minutes(group: Group, distance: Int, limit: Int, scale: Scale) -> Int {
  nearest = if group.lead is some(step) { summed_minutes([step.time]) } else { 0 }
  max(nearest, (distance * scale.millionth * million * 60).ceil_div(limit))
}

fn whole_rate(group: Group, limit: Int, scale: Scale) -> Int fails Fault {
  exact = group.lead?.rate else Ratio { above: limit }
  var rate = exact.rounded(scale, 0)
  if rate * scale.millionth * million > limit { rate -= 1 }
  if rate == 0 {
    reason = "rate of {rate_text(exact, scale)} comes to 0 in whole °{scale.letter}/h{use_timed}"
    fail Fault { line_number: group.line_number, reasons: [reason] }
  }

  rate
}

fn elapsed_minutes(segments: [Segment]) -> Int {
  summed_minutes(
    segments.map(it => it.travel) + segments.map(it => ExactTime.of_minutes(it.hold_minutes))
  )
}

fn program_table(segments: [Segment], options: Options) -> Text {
  degrees = "°{options.scale.letter}"
  var rows: List<List<Text>> = [["Segment", "{degrees}/h", degrees, "Hold", "Elapsed"]]
  if options.is_timed { rows[0][1] = "Ramp" }
  for index, segment in segments {
    hold = minutes_text(segment.hold_minutes)
    end = minutes_text(elapsed_minutes(segments[..index + 1]))
    rows.push(["{index + 1}", segment.pace, "{segment.target}", hold, end])
  }

  lined_up(rows, 5)
}

fn warnings(model: Model, segments: [Segment], options: Options) -> Text {
  var text = ""
  for segment in segments {
    step = segment.lead else continue
    times = far_times(summed_minutes([segment.travel]), summed_minutes([step.time])) else continue
    text += "<stdin>:{step.line_number}: warning: this step {times}"
    if not options.is_timed { text += use_timed }
    text += "\n{model.quoted(step.line_number)}"
  }

  if text != "" { return text }
  written = summed_minutes(model.steps.map(step => step.time))
  times = far_times(elapsed_minutes(segments), written) else return ""
  "<stdin>: warning: the whole firing {times}\n"
}

// Words the controller's minutes and the potter's, unless they're near enough.
fn far_times(its: Int, mine: Int) -> Text? {
  slack = max(5, mine / 10)
  if mine - slack <= its <= mine + slack { return none }
  "takes {minutes_text(mine)} in the schedule, but {minutes_text(its)} on the controller"
}

type FewSegments = Int where 1 <= it <= 6

fn expect_program_agreement(model: Model, capacity: FewSegments?) {
  options = Options { scale: each(Scale.all), is_timed: each(false, true), capacity }
  ran = run_kiln("- {options.arguments()}", model.lines.join("\n"))
  expected = expected_program(model, options) catch fault {
    (message, rest) = ran.stderr.cut('\n')
    expect ran.exit_code == 1 and ran.stdout == ""
    expect message.starts_with("<stdin>:{fault.line_number}: ")
      and message.contains(fault.reasons[0])
      and rest == model.quoted(fault.line_number)
    return
  }

  expect ran == expected
}

test "a valid schedule gives the model's program, or its first segment that won't do" (
  opening: Opening,
  moves: List<Move>,
  capacity: FewSegments?,
) with scenarios {
  model = without_bad_lines(opening.moves() + moves)
  if not model.steps.is_empty() { expect_program_agreement(model, capacity) }
}

// These stay within six degrees of the top, so that many begin and end on the same whole degree.
type SmallStep =
  | toward(is_warm: Bool, Fraction, Pace, Fraction)
  | toward_in(is_warm: Bool, Fraction, Span)
  | hold(seconds: i8)

test "small steps give the model's program" (steps: List<SmallStep>, capacity: FewSegments?)
    with scenarios {
  var moves: List<Move> = [
    :top(:written(:freezing, :half, :celsius), :plain),
    :heating(:written(:heating, :half, :celsius, :hour), :plain),
    :cooling(:written(:cooling, :carry, :celsius, :hour), :plain),
    :start(:written(:freezing, :whole, :celsius), :plain),
    :hold(0, :whole, :second),
  ]
  for step in steps {
    moves.push(match step {
      :toward(is_warm, part, pace, pace_part) => :toward(
        :written(if is_warm { :freezing } else { :frost }, part, :celsius),
        :plain,
        :rate(:written(pace, pace_part, :celsius, :hour)),
        :plain,
      )
      :toward_in(is_warm, part, span) => :toward(
        :written(if is_warm { :freezing } else { :frost }, part, :celsius),
        :plain,
        :time(span),
        :plain,
      )
      :hold(seconds) => :hold(seconds, :whole, :second)
    })
  }

  expect_program_agreement(without_bad_lines(moves), capacity)
}

// In such a firing no step is far out by itself, but together they may be.
data ShortStep { target: Fraction, seconds: Seconds, hold: Seconds? }
type Seconds = Int where 18 <= it <= 100
type Rounds = Int where 1 <= it <= 20

test "many short steps give the model's program" (there: ShortStep, back: ShortStep, rounds: Rounds)
    with scenarios {
  var model = Model {}
  write(edit model, :top(:written(:top, :whole, :celsius), :plain))
  write(edit model, :heating(:written(:heating, :whole, :celsius, :hour), :plain))
  write(edit model, :cooling(:written(:cooling, :whole, :celsius, :hour), :plain))
  for _ in 0..rounds {
    for step in [there, back] {
      time: Timing = :time(:written(i8(step.seconds), :whole, :second))
      write(edit model, :toward(:written(:room, step.target, :celsius), :plain, time, :plain))
      if step.hold is some(seconds) { write(edit model, :hold(i8(seconds), :whole, :second)) }
    }
  }

  expect_program_agreement(model, none)
}

type Zeros = Int where 0 <= it <= 8

// It's one degree in two hours, and then from a microsecond to seven hours more.
test "a rate that's just under a half is refused with enough places to show that" (
  extra: u8,
  zeros: Zeros,
  scale: Scale,
) with scenarios {
  microseconds = 7200 * million + (Int(extra) + 1) * 10.pow(zeros)
  source = fixtures.limits
    + "start at 20{scale.letter}\nramp to 21{scale.letter} in {short_text(microseconds, 6)}s"
  rate = Ratio { above: i128(scale.millionth) * million * 3600 * million, below: microseconds }
  ran = run_kiln("- --controller {scale.letter}", source)
  expect ran.stderr.contains(" of {rate_text(rate, scale)} ")
}
