// Writes generated schedules in a mix of scales, and compares what's printed with a model that
// shares no code with the program. The model holds every temperature and rate in ten-millionths of
// a degree Fahrenheit, in which six places of Celsius are exact too.
import server/scenarios { CommandResult }
import ./command/tool { printed, run_kiln }
import ./fixtures { use_timed }
import ./model/curve { Fault, Model, Taken }
import ./model/numbers {
  ExactTime, Ratio, Scale, absolute_zero, lined_up, million, minutes_text, rate_text, short_text,
  summed_minutes,
}
import ./report
import ./schedule

table Unit | word: Str | seconds: Int {
  hour     | "h"       | 3600
  minute   | "min"     | 60
  second   | "s"       | 1
}

// With only a few of these, a value is often at another one, or on either side of it.
table Heat | whole: Int {
  top      | 1300
  warm     | 600
  room     | 20
  frost    | -5
  freezing | 0
  over     | 2372
  coldest  | -273
}

table Pace | whole: Int {
  heating  | 300
  cooling  | 200
  slow     | 50
  odd      | 7
  crawl    | 0
}

// Most of these are at or beside a tie in the table's rounding.
table Fraction | millionths: Int {
  whole        | 0
  half         | 500_000
  under_half   | 499_999
  tie          | 50_000
  under_tie    | 49_999
  carry        | 950_000
  least        | 1
  messy        | 283_617
}

type Nudge = Int where -1 <= it <= 1  // In millionths of a degree, or of a second.
type Name = peak | low

type Target =
  | written(Heat, Fraction, Scale)
  | near_top(Nudge, Scale)
  | near_now(Nudge, Scale)
  | named(Name)

type Speed =
  | written(Pace, Fraction, Scale, Unit)
  | near_heating(Nudge, Scale)
  | near_cooling(Nudge, Scale)

type Span =
  | written(whole: i8, Fraction, Unit)
  | near_time_at(Speed, Nudge)  // what the step would take at that speed

type Timing = rate(Speed) | time(Span)
type Spelling = plain | sum | nested | through_let

type Move =
  | toward(Target, Spelling, Timing, Spelling)  // a ramp or a cool, whichever gets there
  | ramp(Target, Spelling, Timing, Spelling)
  | cool(Target, Spelling, Timing, Spelling)
  | hold(whole: i8, Fraction, Unit)
  | give(Name, Target, Spelling)
  | start(Target, Spelling)
  | top(Target, Spelling)
  | heating(Speed, Spelling)
  | cooling(Speed, Spelling)
  | comment
  | blank

// A value as the schedule writes it, and what it's worth to the model.
data Quantity { text: Text, worth: Int }

// Returns a new name for the value.
fn name_for(edit model: Model, value: Str) -> Text {
  name = "line_{model.lines.size}"
  model.end_line("let {name} = {value}")
  name
}

fn temperature(edit model: Model, target: Target, spelling: Spelling) -> Quantity {
  (millionths, scale) = match target {
    :written(heat, part, scale) => (heat.whole * million + part.millionths, scale)
    :near_top(nudge, scale) =>
      (((model.top else model.now) - scale.zero) / scale.millionth + nudge, scale)
    :near_now(nudge, scale) => ((model.now - scale.zero) / scale.millionth + nudge, scale)
    :named(name) => return Quantity { text: name.name, worth: model.look_up(name.name) }
  }

  worth = scale.zero + millionths * scale.millionth
  model.check_temperature(worth)
  plain = "{short_text(millionths, 6)}{scale.letter}"
  text = match (spelling, scale) {
    (:plain, _) => plain
    (:sum, :celsius) => "{short_text(millionths + 10 * million, 6)}C - delta 18F"
    (:sum, :fahrenheit) => "{short_text(millionths + 18 * million, 6)}F - delta 10C"
    (:nested, _) => "50F + ({plain} - 10C)"
    (:through_let, _) => name_for(edit model, plain)
  }

  Quantity { text, worth }
}

fn rate(edit model: Model, speed: Speed, spelling: Spelling) -> Quantity {
  (millionths, scale, per) = match speed {
    :written(pace, part, scale, per) => (pace.whole * million + part.millionths, scale, per)
    :near_heating(nudge, scale) =>
      ((model.heating else 0) / scale.millionth + nudge, scale, Unit.hour)
    :near_cooling(nudge, scale) =>
      ((model.cooling else 0) / scale.millionth + nudge, scale, Unit.hour)
  }

  plain = "{short_text(millionths, 6)}{scale.letter}/{per.word}"
  text = match spelling {
    :plain => plain
    :sum => "{plain} + 100C/h - 3F/min"
    :nested => "1C/min - (108F/h - {plain})"
    :through_let => name_for(edit model, plain)
  }

  Quantity { text, worth: millionths * scale.millionth * (3600 / per.seconds) }
}

// It's worth so many microseconds.
fn time(edit model: Model, span: Span, spelling: Spelling, distance: Int) -> Quantity {
  (millionths, unit) = match span {
    :written(whole, part, unit) => (Int(whole) * million + part.millionths, unit)
    :near_time_at(speed, nudge) => {
      exact = i128(distance) * 3600 * million / max(rate(edit model, speed, :plain).worth, 1)
      (Int(min(exact, Int.max_value() / 2)) + nudge, Unit.second)
    }
  }

  plain = "{short_text(millionths, 6)}{unit.word}"
  text = match spelling {
    :plain => plain
    :sum => "{plain} + 1h 30min - 5400s"
    :nested => "1min - (60s - {plain})"
    :through_let => name_for(edit model, plain)
  }

  Quantity { text, worth: millionths * unit.seconds }
}

// Writes the move's lines, and tells the model what they mean.
fn write(edit model: Model, move: Move) {
  line: Text = match move {
    :blank => ""
    :comment => "# ramp to 9999C at 9999C/h"
    :give(name, target, spelling) => {
      value = temperature(edit model, target, spelling)
      model.give(name.name, value.worth)
      "let {name.name} = {value.text}"
    }
    :top(target, spelling) => {
      top = temperature(edit model, target, spelling)
      model.declare_top(top.worth)
      "kiln top {top.text}"
    }
    :heating(speed, spelling) => {
      limit = rate(edit model, speed, spelling)
      model.declare_heating(limit.worth)
      "kiln heating {limit.text}"
    }
    :cooling(speed, spelling) => {
      limit = rate(edit model, speed, spelling)
      model.declare_cooling(limit.worth)
      "kiln cooling {limit.text}"
    }
    :start(target, spelling) => {
      start = temperature(edit model, target, spelling)
      model.start_at(start.worth)
      "start at {start.text}"
    }
    :hold(whole, part, unit) => {
      millionths = Int(whole) * million + part.millionths
      model.hold_for(millionths * unit.seconds)
      "hold for {short_text(millionths, 6)}{unit.word}  # soak"
    }
    :toward(target, a, timing, b) | :ramp(target, a, timing, b) | :cool(target, a, timing, b) => {
      // Any `let` has to be written before a fault in this line is noted, so a copy looks ahead.
      var ahead = copy model
      distance = (temperature(edit ahead, target, :plain).worth - model.now).abs()
      (keyword, given) = match timing {
        :rate(speed) => ("at", rate(edit model, speed, b))
        :time(span) => ("in", time(edit model, span, b, distance))
      }

      to = temperature(edit model, target, a)
      is_ramp = move is :ramp(_, _, _, _) or (move is :toward(_, _, _, _) and to.worth > model.now)
      verb = if is_ramp { "ramp" } else { "cool" }
      match timing {
        :rate(_) => model.travel_at(verb, to.worth, given.worth)
        :time(_) => model.travel_in(verb, to.worth, given.worth)
      }

      "{verb} to {to.text} {keyword} {given.text}"
    }
  }

  model.end_line(line)
}

type Order = Int where 0 <= it < 6

// The lines that a schedule begins with.
data Opening {
  top: (Heat, Fraction, Scale),
  heating: (Pace, Fraction, Scale, Unit),
  cooling: (Pace, Fraction, Scale, Unit),
  order: Order,
  start: Target?,
  spelling: Spelling,
}

fn Opening.moves(self) -> List<Move> {
  top: Move = :top(:written(@top.0, @top.1, @top.2), @spelling)
  heating: Move = :heating(:written(@heating.0, @heating.1, @heating.2, @heating.3), @spelling)
  cooling: Move = :cooling(:written(@cooling.0, @cooling.1, @cooling.2, @cooling.3), @spelling)
  var moves: List<Move> = if @order < 3 { [heating, cooling] } else { [cooling, heating] }
  moves.insert(@order % 3, top)
  if @start is some(start) { moves.push(:start(start, @spelling)) }
  moves
}

fn without_bad_lines(moves: [Move]) -> Model {
  var model = Model {}
  for move in moves {
    var longer = copy model
    write(edit longer, move)
    if longer.fault is none { model = longer }
  }

  model
}

fn expect_agreement(model: Model) {
  source = model.lines.join(each("\n", "\r\n"))
  if model.fault is some(fault) {
    expect schedule.run(source) fails :at_line(number, line, message)
      and number == fault.line_number
      and line == model.lines[number - 1]
      and fault.reasons.any(reason => message.contains(reason))
  } else if model.rows.size < 2 {
    expect schedule.run(source) fails :no_steps
  } else {
    expect report.curve_table(schedule.run(source).curve) == model.table_text()
  }
}

test "any schedule gives the model's curve or its first bad line" (
  opening: Opening,
  moves: List<Move>,
) {
  var model = Model {}
  for move in opening.moves() + moves { write(edit model, move) }
  expect_agreement(model)
}

// Most long schedules have a bad line, so this leaves those lines out to reach long curves too.
test "a valid schedule gives the model's curve" (opening: Opening, moves: List<Move>) {
  expect_agreement(without_bad_lines(opening.moves() + moves))
}

test "a line that follows a valid schedule is judged as the model says" (
  opening: Opening,
  moves: List<Move>,
  last: Move,
) {
  var model = without_bad_lines(opening.moves() + moves)
  write(edit model, last)
  expect_agreement(model)
}

test "a line that's among the limits is judged as the model says" (opening: Opening, early: Move) {
  var moves = opening.moves() + [Move.hold(1, :whole, :hour)], model = Model {}
  moves.insert(each(0..3), early)
  for move in moves { write(edit model, move) }
  expect_agreement(model)
}

// The command line's options for a program.
data Options { scale: Scale, is_timed: Bool, capacity: Int? }

fn Options.arguments(self) -> Text {
  var text = "--controller {@scale.letter}"
  if @is_timed { text += " --timed" }
  if @capacity is some(most) { text += " --segments {most}" }
  text
}

// The steps that make one segment. `lead` is the ramp or the cool, which opening holds don't have.
data Group { line_number: Int, lead: Taken?, holds: List<ExactTime> = [] }

// `pace` is as it's printed, and `travel` is how long that takes to reach the target.
data Segment { lead: Taken?, pace: Text, travel: ExactTime, target: Int, hold_minutes: Int }

// What the command writes for this schedule on standard input.
fn expected_program(model: Model, options: Options) -> CommandResult fails Fault {
  segments = segments_of(model, options)
  printed(program_table(segments, options), warnings(model, segments, options))
}

fn whole_degree(model: Model, worth: Int, scale: Scale) -> Int {
  one = scale.millionth * million
  var whole = (worth - scale.zero + one / 2).floor_div(one)
  while scale.zero + whole * one < absolute_zero { whole += 1 }
  while scale.zero + whole * one > (model.top else panic("it's declared")) { whole -= 1 }
  whole
}

fn groups_of(model: Model, scale: Scale) -> List<Group> {
  var groups: List<Group> = [Group { line_number: model.steps[0].line_number, lead: none }]
  for step in model.steps {
    if whole_degree(model, step.from, scale) == whole_degree(model, step.to, scale) {
      groups[groups.size - 1].holds.push(step.time)
    } else {
      groups.push(Group { line_number: step.line_number, lead: step })
    }
  }

  groups.filter(group => group.lead is not none or summed_minutes(group.holds) > 0)
}

fn segments_of(model: Model, options: Options) -> List<Segment> fails Fault {
  groups = groups_of(model, options.scale)
  start = whole_degree(model, model.steps[0].from, options.scale)
  var segments = List<Segment>()
  for group in groups {
    if options.capacity is some(most) and segments.size + 1 > most {
      fail Fault { line_number: group.line_number, reasons: ["needs {groups.size} segments"] }
    }

    segments.push(segment_for(model, group, segments.last()?.target else start, options))
  }

  segments
}

fn segment_for(model: Model, group: Group, from: Int, options: Options) -> Segment fails Fault {
  (lead, scale) = (group.lead, options.scale)
  target = if lead is some(step) { whole_degree(model, step.to, scale) } else { from }
  distance = (target - from).abs()
  is_cool = lead is some(step) and step.verb == "cool"
  limit = (if is_cool { model.cooling } else { model.heating }) else panic("it's declared")
  (pace, travel) = if options.is_timed {
    minutes = whole_minutes(group, distance, limit, scale)
    (minutes_text(minutes), ExactTime.of_minutes(minutes))
  } else {
    rate = whole_rate(group, limit, scale)
    ("{rate}", ExactTime.to_cover(distance, rate))
  }

  Segment { lead, pace, travel, target, hold_minutes: summed_minutes(group.holds) }
}

fn whole_minutes(group: Group, distance: Int, limit: Int, scale: Scale) -> Int {
  nearest = if group.lead is some(step) { summed_minutes([step.time]) } else { 0 }
  max(nearest, (distance * scale.millionth * million * 60).ceil_div(limit))
}

fn whole_rate(group: Group, limit: Int, scale: Scale) -> Int fails Fault {
  exact = group.lead?.rate else Ratio { above: limit }
  var rate = exact.rounded(scale, 0)
  if rate * scale.millionth * million > limit { rate -= 1 }
  if rate == 0 {
    reason = "rate of {rate_text(exact, scale)} comes to 0 in whole °{scale.letter}/h{use_timed}"
    fail Fault { line_number: group.line_number, reasons: [reason] }
  }

  rate
}

fn elapsed_minutes(segments: [Segment]) -> Int {
  summed_minutes(
    segments.map(it => it.travel) + segments.map(it => ExactTime.of_minutes(it.hold_minutes))
  )
}

fn program_table(segments: [Segment], options: Options) -> Text {
  degrees = "°{options.scale.letter}"
  var rows: List<List<Text>> = [["Segment", "{degrees}/h", degrees, "Hold", "Elapsed"]]
  if options.is_timed { rows[0][1] = "Ramp" }
  for index, segment in segments {
    hold = minutes_text(segment.hold_minutes)
    end = minutes_text(elapsed_minutes(segments[..index + 1]))
    rows.push(["{index + 1}", segment.pace, "{segment.target}", hold, end])
  }

  lined_up(rows, 5)
}

fn warnings(model: Model, segments: [Segment], options: Options) -> Text {
  var text = ""
  for segment in segments {
    step = segment.lead else continue
    times = far_times(summed_minutes([segment.travel]), summed_minutes([step.time])) else continue
    text += "<stdin>:{step.line_number}: warning: this step {times}"
    if not options.is_timed { text += use_timed }
    text += "\n{model.quoted(step.line_number)}"
  }

  if text != "" { return text }
  written = summed_minutes(model.steps.map(step => step.time))
  times = far_times(elapsed_minutes(segments), written) else return ""
  "<stdin>: warning: the whole firing {times}\n"
}

// Words the controller's minutes and the potter's, unless they're near enough.
fn far_times(its: Int, mine: Int) -> Text? {
  slack = max(5, mine / 10)
  if mine - slack <= its <= mine + slack { return none }
  "takes {minutes_text(mine)} in the schedule, but {minutes_text(its)} on the controller"
}

type FewSegments = Int where 1 <= it <= 6

fn expect_program_agreement(model: Model, capacity: FewSegments?) {
  options = Options { scale: each(Scale.all), is_timed: each(false, true), capacity }
  ran = run_kiln("- {options.arguments()}", model.lines.join("\n"))
  expected = expected_program(model, options) catch fault {
    (message, rest) = ran.stderr.cut('\n')
    expect ran.exit_code == 1 and ran.stdout == ""
    expect message.starts_with("<stdin>:{fault.line_number}: ")
      and message.contains(fault.reasons[0])
      and rest == model.quoted(fault.line_number)
    return
  }

  expect ran == expected
}

test "a valid schedule gives the model's program, or its first segment that won't do" (
  opening: Opening,
  moves: List<Move>,
  capacity: FewSegments?,
) with scenarios {
  model = without_bad_lines(opening.moves() + moves)
  if not model.steps.is_empty() { expect_program_agreement(model, capacity) }
}

// These stay within six degrees of the top, so that many begin and end on the same whole degree.
type SmallStep =
  | toward(is_warm: Bool, Fraction, Pace, Fraction)
  | toward_in(is_warm: Bool, Fraction, Span)
  | hold(seconds: i8)

test "small steps give the model's program" (steps: List<SmallStep>, capacity: FewSegments?)
    with scenarios {
  var moves: List<Move> = [
    :top(:written(:freezing, :half, :celsius), :plain),
    :heating(:written(:heating, :half, :celsius, :hour), :plain),
    :cooling(:written(:cooling, :carry, :celsius, :hour), :plain),
    :start(:written(:freezing, :whole, :celsius), :plain),
    :hold(0, :whole, :second),
  ]
  for step in steps {
    moves.push(match step {
      :toward(is_warm, part, pace, pace_part) => :toward(
        :written(if is_warm { :freezing } else { :frost }, part, :celsius),
        :plain,
        :rate(:written(pace, pace_part, :celsius, :hour)),
        :plain,
      )
      :toward_in(is_warm, part, span) => :toward(
        :written(if is_warm { :freezing } else { :frost }, part, :celsius),
        :plain,
        :time(span),
        :plain,
      )
      :hold(seconds) => :hold(seconds, :whole, :second)
    })
  }

  expect_program_agreement(without_bad_lines(moves), capacity)
}

// In such a firing no step is far out by itself, but together they may be.
data ShortStep { target: Fraction, seconds: Seconds, hold: Seconds? }
type Seconds = Int where 18 <= it <= 100
type Rounds = Int where 1 <= it <= 20

test "many short steps give the model's program" (there: ShortStep, back: ShortStep, rounds: Rounds)
    with scenarios {
  var model = Model {}
  write(edit model, :top(:written(:top, :whole, :celsius), :plain))
  write(edit model, :heating(:written(:heating, :whole, :celsius, :hour), :plain))
  write(edit model, :cooling(:written(:cooling, :whole, :celsius, :hour), :plain))
  for _ in 0..rounds {
    for step in [there, back] {
      time: Timing = :time(:written(i8(step.seconds), :whole, :second))
      write(edit model, :toward(:written(:room, step.target, :celsius), :plain, time, :plain))
      if step.hold is some(seconds) { write(edit model, :hold(i8(seconds), :whole, :second)) }
    }
  }

  expect_program_agreement(model, none)
}

type Zeros = Int where 0 <= it <= 8

// It's one degree in two hours, and then from a microsecond to seven hours more.
test "a rate that's just under a half is refused with enough places to show that" (
  extra: u8,
  zeros: Zeros,
  scale: Scale,
) with scenarios {
  microseconds = 7200 * million + (Int(extra) + 1) * 10.pow(zeros)
  source = fixtures.limits
    + "start at 20{scale.letter}\nramp to 21{scale.letter} in {short_text(microseconds, 6)}s"
  rate = Ratio { above: i128(scale.millionth) * million * 3600 * million, below: microseconds }
  ran = run_kiln("- --controller {scale.letter}", source)
  expect ran.stderr.contains(" of {rate_text(rate, scale)} ")
}
