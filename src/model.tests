// Writes generated schedules in a mix of scales, and compares what's printed with a model that
// shares no code with the program. The model holds every temperature and rate in ten-millionths of
// a degree Fahrenheit, in which six places of Celsius are exact too.
import ./report
import ./schedule

const million = 1_000_000
const freezing = 320_000_000
const absolute_zero = -4_596_700_000

// `millionth` and `zero` are in the model's units.
table Scale  | letter: Str | millionth: Int | zero: Int {
  celsius    | "C"         | 18             | freezing
  fahrenheit | "F"         | 10             | 0
}

table Unit | word: Str | per_hour: Int {
  hour     | "h"       | 1
  minute   | "min"     | 60
  second   | "s"       | 3600
}

// With only a few of these, a value is often at another one, or on either side of it.
table Heat | whole: Int {
  top      | 1300
  warm     | 600
  room     | 20
  frost    | -5
  freezing | 0
  over     | 2372
  coldest  | -273
}

table Pace | whole: Int {
  heating  | 300
  cooling  | 200
  slow     | 50
  odd      | 7
  crawl    | 0
}

// Most of these are at or beside a tie in the table's rounding.
table Fraction | millionths: Int {
  whole        | 0
  half         | 500_000
  under_half   | 499_999
  tie          | 50_000
  under_tie    | 49_999
  carry        | 950_000
  least        | 1
  messy        | 283_617
}

type Nudge = Int where -1 <= it <= 1  // In millionths of a degree.
type Name = peak | low

type Target =
  | written(Heat, Fraction, Scale)
  | near_top(Nudge, Scale)
  | near_now(Nudge, Scale)
  | named(Name)

type Speed =
  | written(Pace, Fraction, Scale, Unit)
  | near_heating(Nudge, Scale)
  | near_cooling(Nudge, Scale)

type Spelling = plain | sum | nested | through_let

type Move =
  | toward(Target, Spelling, Speed, Spelling)  // a ramp or a cool, whichever gets there
  | ramp(Target, Spelling, Speed, Spelling)
  | cool(Target, Spelling, Speed, Spelling)
  | hold(whole: i8, Fraction, Unit)
  | give(Name, Target, Spelling)
  | start(Target, Spelling)
  | top(Target, Spelling)
  | heating(Speed, Spelling)
  | cooling(Speed, Spelling)
  | comment
  | blank

// A value as the schedule writes it, and what it's worth to the model.
data Quantity { text: Text, worth: Int }

// Any of the reasons may be given, if the line has several faults.
data Fault { line_number: Int, reasons: List<Text> }

type Model {
  lines: List<Text> = [],
  names: Map<Name, Int> = Map(),
  top: Int? = none,
  heating: Int? = none,
  cooling: Int? = none,
  now: Int = 680_000_000,
  microseconds: i128 = 0,
  rows: List<List<Text>> = [],
  fault: Fault? = none,
}

fn decimal_text(units: Int, places: Int) -> Text {
  digits = units.abs().zero_pad(places + 1)
  point = digits.size - places
  "{if units < 0 { "-" } else { "" }}{digits[..point]}.{digits[point..]}"
}

fn short_text(units: Int, places: Int) -> Text {
  decimal_text(units, places).without_trailing_zeros()
}

// In units of the last place, with ties going away from zero.
fn rounded(worth: Int, scale: Scale, places: Int) -> Int {
  one_degree = scale.millionth * million
  worth.sign() * Int((i128(worth.abs()) * 10.pow(places) + one_degree / 2) / one_degree)
}

fn clock_text(microseconds: i128) -> Text {
  seconds = Int((microseconds + million / 2) / million)
  "{seconds / 3600}:{(seconds % 3600 / 60).zero_pad(2)}:{(seconds % 60).zero_pad(2)}"
}

fn rate_text(worth: Int) -> Text {
  var places = 1
  while Scale.all.any(scale => rounded(worth, scale, places) == 0) { places += 1 }
  celsius = short_text(rounded(worth, :celsius, places), places)
  "{celsius}°C/h ({short_text(rounded(worth, :fahrenheit, places), places)}°F/h)"
}

// Notes a fault in the line that's about to be written, unless an earlier line has one.
fn Model.require_that(edit self, is_fine: Bool, reason: Str) {
  if is_fine { return }
  line_number = @lines.size + 1
  if @fault is none { @fault = Fault { line_number, reasons: [] } }
  if edit @fault is some(fault) and fault.line_number == line_number { fault.reasons.push(reason) }
}

// Returns a new name for the value.
fn Model.name_for(edit self, value: Str) -> Text {
  name = "line_{@lines.size}"
  @lines.push("let {name} = {value}")
  name
}

fn Model.temperature(edit self, target: Target, spelling: Spelling) -> Quantity {
  (millionths, scale) = match target {
    :written(heat, part, scale) => (heat.whole * million + part.millionths, scale)
    :near_top(nudge, scale) => (((@top else @now) - scale.zero) / scale.millionth + nudge, scale)
    :near_now(nudge, scale) => ((@now - scale.zero) / scale.millionth + nudge, scale)
    :named(name) => {
      @require_that(@names.has(name), "hasn't been named")
      return Quantity { text: name.name, worth: @names.get(name) else @now }
    }
  }

  worth = scale.zero + millionths * scale.millionth
  @require_that(worth >= absolute_zero, "below absolute zero")
  plain = "{short_text(millionths, 6)}{scale.letter}"
  text = match (spelling, scale) {
    (:plain, _) => plain
    (:sum, :celsius) => "{short_text(millionths + 10 * million, 6)}C - delta 18F"
    (:sum, :fahrenheit) => "{short_text(millionths + 18 * million, 6)}F - delta 10C"
    (:nested, _) => "50F + ({plain} - 10C)"
    (:through_let, _) => @name_for(plain)
  }

  Quantity { text, worth }
}

fn Model.rate(edit self, speed: Speed, spelling: Spelling) -> Quantity {
  (millionths, scale, per) = match speed {
    :written(pace, part, scale, per) => (pace.whole * million + part.millionths, scale, per)
    :near_heating(nudge, scale) => ((@heating else 0) / scale.millionth + nudge, scale, Unit.hour)
    :near_cooling(nudge, scale) => ((@cooling else 0) / scale.millionth + nudge, scale, Unit.hour)
  }

  plain = "{short_text(millionths, 6)}{scale.letter}/{per.word}"
  text = match spelling {
    :plain => plain
    :sum => "{plain} + 100C/h - 3F/min"
    :nested => "1C/min - (108F/h - {plain})"
    :through_let => @name_for(plain)
  }

  Quantity { text, worth: millionths * scale.millionth * per.per_hour }
}

fn Model.add(edit self, move: Move) {
  line: Text = match move {
    :blank => ""
    :comment => "# ramp to 9999C at 9999C/h"
    :give(name, target, spelling) => {
      value = @temperature(target, spelling)
      @require_that(not @names.has(name), "already names")
      @names[name] = value.worth
      "let {name.name} = {value.text}"
    }
    :top(target, spelling) => {
      top = @temperature(target, spelling)
      @require_that(@top is none, "already been declared")
      @top = top.worth
      "kiln top {top.text}"
    }
    :heating(speed, spelling) => {
      rate = @rate(speed, spelling)
      @require_that(@heating is none, "already been declared")
      @require_that(rate.worth > 0, "above zero")
      @heating = rate.worth
      "kiln heating {rate.text}"
    }
    :cooling(speed, spelling) => {
      rate = @rate(speed, spelling)
      @require_that(@cooling is none, "already been declared")
      @require_that(rate.worth > 0, "above zero")
      @cooling = rate.worth
      "kiln cooling {rate.text}"
    }
    :start(target, spelling) => {
      start = @temperature(target, spelling)
      @require_that(@rows.is_empty(), "only come once")
      @now = start.worth
      @begin()
      "start at {start.text}"
    }
    :hold(whole, part, unit) => {
      millionths = Int(whole) * million + part.millionths
      microseconds = millionths * 3600 / unit.per_hour
      @begin()
      @require_that(microseconds >= 0, "less than no time")
      @arrive(microseconds, @now, "hold for {clock_text(max(microseconds, 0))}")
      "hold for {short_text(millionths, 6)}{unit.word}  # soak"
    }
    :toward(target, a, speed, b) | :ramp(target, a, speed, b) | :cool(target, a, speed, b) => {
      rate = @rate(speed, b)  // Its `let` has to be written before any fault in this line is noted.
      to = @temperature(target, a)
      is_ramp = move is :ramp(_, _, _, _) or (move is :toward(_, _, _, _) and to.worth > @now)
      verb = if is_ramp { "ramp" } else { "cool" }
      @travel(verb, to.worth, rate.worth)
      "{verb} to {to.text} at {rate.text}"
    }
  }

  @lines.push(line)
}

// The first row comes from `start`, or else from the first step.
fn Model.begin(edit self) {
  if not @rows.is_empty() { return }
  @require_that(@top is not none and @heating is not none and @cooling is not none, "be declared")
  @require_that(@now <= (@top else @now), "top temperature")
  @arrive(0, @now, "start")
}

fn Model.travel(edit self, verb: Str, to: Int, rate: Int) {
  @begin()
  @require_that(rate > 0, "above zero")
  if verb == "ramp" {
    @require_that(to >= @now, "colder target")
    @require_that(to <= (@top else to), "top temperature")
    @require_that(rate <= (@heating else rate), "heating limit")
  } else {
    @require_that(to <= @now, "hotter target")
    @require_that(rate <= (@cooling else rate), "cooling limit")
  }

  if @fault is not none { return }
  rounded_up = (i128((to - @now).abs()) * 3600 * million + rate - 1) / rate
  @arrive(rounded_up, to, "{verb} at {rate_text(rate)}")
}

fn Model.arrive(edit self, microseconds: i128, at: Int, description: Str) {
  @microseconds += microseconds
  @require_that(@microseconds <= Int.max_value(), "too long")
  if @fault is not none { return }

  @now = at
  celsius = decimal_text(rounded(at - freezing, :celsius, 1), 1)
  fahrenheit = decimal_text(rounded(at, :fahrenheit, 1), 1)
  @rows.push([clock_text(@microseconds), celsius, fahrenheit, description])
}

fn Model.table_text(self) -> Text {
  heading: List<List<Text>> = [["Elapsed", "°C", "°F", "After"]]
  rows = heading + @rows
  widths = List.filled_by(3, column => rows.map(row => row[column].char_count()).max() else 0)
  var text = ""
  for row in rows {
    for column, width in widths { text += "{row[column].pad_start(width)}  " }
    text += "{row[3]}\n"
  }

  text
}

type Order = Int where 0 <= it < 6

// The lines that a schedule begins with.
data Opening {
  top: (Heat, Fraction, Scale),
  heating: (Pace, Fraction, Scale, Unit),
  cooling: (Pace, Fraction, Scale, Unit),
  order: Order,
  start: Target?,
  spelling: Spelling,
}

fn Opening.moves(self) -> List<Move> {
  top: Move = :top(:written(@top.0, @top.1, @top.2), @spelling)
  heating: Move = :heating(:written(@heating.0, @heating.1, @heating.2, @heating.3), @spelling)
  cooling: Move = :cooling(:written(@cooling.0, @cooling.1, @cooling.2, @cooling.3), @spelling)
  var moves: List<Move> = if @order < 3 { [heating, cooling] } else { [cooling, heating] }
  moves.insert(@order % 3, top)
  if @start is some(start) { moves.push(:start(start, @spelling)) }
  moves
}

fn without_bad_lines(moves: [Move]) -> Model {
  var model = Model {}
  for move in moves {
    var longer = copy model
    longer.add(move)
    if longer.fault is none { model = longer }
  }

  model
}

fn expect_agreement(model: Model) {
  source = model.lines.join(each("\n", "\r\n"))
  if model.fault is some(fault) {
    expect schedule.run(source) fails :at_line(number, line, message)
      and number == fault.line_number
      and line == model.lines[number - 1]
      and fault.reasons.any(reason => message.contains(reason))
  } else if model.rows.size < 2 {
    expect schedule.run(source) fails :no_steps
  } else {
    expect report.curve_table(schedule.run(source).curve) == model.table_text()
  }
}

test "any schedule gives the model's curve or its first bad line" (
  opening: Opening,
  moves: List<Move>,
) {
  var model = Model {}
  for move in opening.moves() + moves { model.add(move) }
  expect_agreement(model)
}

// Most long schedules have a bad line, so this leaves those lines out to reach long curves too.
test "a valid schedule gives the model's curve" (opening: Opening, moves: List<Move>) {
  expect_agreement(without_bad_lines(opening.moves() + moves))
}

test "a line that follows a valid schedule is judged as the model says" (
  opening: Opening,
  moves: List<Move>,
  last: Move,
) {
  var model = without_bad_lines(opening.moves() + moves)
  model.add(last)
  expect_agreement(model)
}

test "a line that's among the limits is judged as the model says" (opening: Opening, early: Move) {
  var moves = opening.moves() + [Move.hold(1, :whole, :hour)], model = Model {}
  moves.insert(each(0..3), early)
  for move in moves { model.add(move) }
  expect_agreement(model)
}
