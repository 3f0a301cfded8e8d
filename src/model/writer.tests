// Writes generated schedules, in a mix of scales and spellings.
import ./curve { Model }
import ./numbers { Scale, million, short_text }

pub table Unit | word: Str | seconds: Int {
  hour         | "h"       | 3600
  minute       | "min"     | 60
  second       | "s"       | 1
}

// With only a few of these, a value is often at another one, or on either side of it.
pub table Heat | whole: Int {
  top          | 1300
  warm         | 600
  room         | 20
  frost        | -5
  freezing     | 0
  over         | 2372
  coldest      | -273
}

pub table Pace | whole: Int {
  heating      | 300
  cooling      | 200
  slow         | 50
  odd          | 7
  crawl        | 0
}

// Most of these are at or beside a tie in the table's rounding.
pub table Fraction | millionths: Int {
  whole            | 0
  half             | 500_000
  under_half       | 499_999
  tie              | 50_000
  under_tie        | 49_999
  carry            | 950_000
  least            | 1
  messy            | 283_617
}

pub type Nudge = Int where -1 <= it <= 1  // In millionths of a degree, or of a second.
pub type Name = peak | low

pub type Target =
  | written(Heat, Fraction, Scale)
  | near_top(Nudge, Scale)
  | near_now(Nudge, Scale)
  | named(Name)

pub type Speed =
  | written(Pace, Fraction, Scale, Unit)
  | near_heating(Nudge, Scale)
  | near_cooling(Nudge, Scale)

pub type Span =
  | written(whole: i8, Fraction, Unit)
  | near_time_at(Speed, Nudge)  // what the step would take at that speed

pub type Timing = rate(Speed) | time(Span)
pub type Spelling = plain | sum | nested | through_let

pub type Move =
  | toward(Target, Spelling, Timing, Spelling)  // a ramp or a cool, whichever gets there
  | ramp(Target, Spelling, Timing, Spelling)
  | cool(Target, Spelling, Timing, Spelling)
  | hold(whole: i8, Fraction, Unit)
  | give(Name, Target, Spelling)
  | start(Target, Spelling)
  | top(Target, Spelling)
  | heating(Speed, Spelling)
  | cooling(Speed, Spelling)
  | comment
  | blank

pub type Order = Int where 0 <= it < 6

// The lines that a schedule begins with.
pub data Opening {
  top: (Heat, Fraction, Scale),
  heating: (Pace, Fraction, Scale, Unit),
  cooling: (Pace, Fraction, Scale, Unit),
  order: Order,
  start: Target?,
  spelling: Spelling,
}

pub fn Opening.moves(self) -> List<Move> {
  top: Move = :top(:written(@top.0, @top.1, @top.2), @spelling)
  heating: Move = :heating(:written(@heating.0, @heating.1, @heating.2, @heating.3), @spelling)
  cooling: Move = :cooling(:written(@cooling.0, @cooling.1, @cooling.2, @cooling.3), @spelling)
  var moves: List<Move> = if @order < 3 { [heating, cooling] } else { [cooling, heating] }
  moves.insert(@order % 3, top)
  if @start is some(start) { moves.push(:start(start, @spelling)) }
  moves
}

pub fn without_bad_lines(moves: [Move]) -> Model {
  var model = Model {}
  for move in moves {
    var longer = copy model
    write(edit longer, move)
    if longer.fault is none { model = longer }
  }

  model
}

// Writes the move's lines, and tells the model what they mean.
pub fn write(edit model: Model, move: Move) {
  line: Text = match move {
    :blank => ""
    :comment => "# ramp to 9999C at 9999C/h"
    :give(name, target, spelling) => {
      value = temperature(edit model, target, spelling)
      model.give(name.name, value.worth)
      "let {name.name} = {value.text}"
    }
    :top(target, spelling) => {
      top = temperature(edit model, target, spelling)
      model.declare_top(top.worth)
      "kiln top {top.text}"
    }
    :heating(speed, spelling) => {
      limit = rate(edit model, speed, spelling)
      model.declare_heating(limit.worth)
      "kiln heating {limit.text}"
    }
    :cooling(speed, spelling) => {
      limit = rate(edit model, speed, spelling)
      model.declare_cooling(limit.worth)
      "kiln cooling {limit.text}"
    }
    :start(target, spelling) => {
      start = temperature(edit model, target, spelling)
      model.start_at(start.worth)
      "start at {start.text}"
    }
    :hold(whole, part, unit) => {
      millionths = Int(whole) * million + part.millionths
      model.hold_for(millionths * unit.seconds)
      "hold for {short_text(millionths, 6)}{unit.word}  # soak"
    }
    :toward(target, a, timing, b) | :ramp(target, a, timing, b) | :cool(target, a, timing, b) => {
      // Any `let` has to be written before a fault in this line is noted, so a copy looks ahead.
      var ahead = copy model
      distance = (temperature(edit ahead, target, :plain).worth - model.now).abs()
      (keyword, given) = match timing {
        :rate(speed) => ("at", rate(edit model, speed, b))
        :time(span) => ("in", time(edit model, span, b, distance))
      }

      to = temperature(edit model, target, a)
      is_ramp = move is :ramp(_, _, _, _) or (move is :toward(_, _, _, _) and to.worth > model.now)
      verb = if is_ramp { "ramp" } else { "cool" }
      match timing {
        :rate(_) => model.travel_at(verb, to.worth, given.worth)
        :time(_) => model.travel_in(verb, to.worth, given.worth)
      }

      "{verb} to {to.text} {keyword} {given.text}"
    }
  }

  model.end_line(line)
}

// A value as the schedule writes it, and what it's worth to the model.
data Quantity { text: Text, worth: Int }

fn temperature(edit model: Model, target: Target, spelling: Spelling) -> Quantity {
  (millionths, scale) = match target {
    :written(heat, part, scale) => (heat.whole * million + part.millionths, scale)
    :near_top(nudge, scale) =>
      (((model.top else model.now) - scale.zero) / scale.millionth + nudge, scale)
    :near_now(nudge, scale) => ((model.now - scale.zero) / scale.millionth + nudge, scale)
    :named(name) => return Quantity { text: name.name, worth: model.look_up(name.name) }
  }

  worth = scale.zero + millionths * scale.millionth
  model.check_temperature(worth)
  plain = "{short_text(millionths, 6)}{scale.letter}"
  text = match (spelling, scale) {
    (:plain, _) => plain
    (:sum, :celsius) => "{short_text(millionths + 10 * million, 6)}C - delta 18F"
    (:sum, :fahrenheit) => "{short_text(millionths + 18 * million, 6)}F - delta 10C"
    (:nested, _) => "50F + ({plain} - 10C)"
    (:through_let, _) => name_for(edit model, plain)
  }

  Quantity { text, worth }
}

fn rate(edit model: Model, speed: Speed, spelling: Spelling) -> Quantity {
  (millionths, scale, per) = match speed {
    :written(pace, part, scale, per) => (pace.whole * million + part.millionths, scale, per)
    :near_heating(nudge, scale) =>
      ((model.heating else 0) / scale.millionth + nudge, scale, Unit.hour)
    :near_cooling(nudge, scale) =>
      ((model.cooling else 0) / scale.millionth + nudge, scale, Unit.hour)
  }

  plain = "{short_text(millionths, 6)}{scale.letter}/{per.word}"
  text = match spelling {
    :plain => plain
    :sum => "{plain} + 100C/h - 3F/min"
    :nested => "1C/min - (108F/h - {plain})"
    :through_let => name_for(edit model, plain)
  }

  Quantity { text, worth: millionths * scale.millionth * (3600 / per.seconds) }
}

// It's worth so many microseconds.
fn time(edit model: Model, span: Span, spelling: Spelling, distance: Int) -> Quantity {
  (millionths, unit) = match span {
    :written(whole, part, unit) => (Int(whole) * million + part.millionths, unit)
    :near_time_at(speed, nudge) => {
      exact = i128(distance) * 3600 * million / max(rate(edit model, speed, :plain).worth, 1)
      (Int(min(exact, Int.max_value() / 2)) + nudge, Unit.second)
    }
  }

  plain = "{short_text(millionths, 6)}{unit.word}"
  text = match spelling {
    :plain => plain
    :sum => "{plain} + 1h 30min - 5400s"
    :nested => "1min - (60s - {plain})"
    :through_let => name_for(edit model, plain)
  }

  Quantity { text, worth: millionths * unit.seconds }
}

// Returns a new name for the value.
fn name_for(edit model: Model, value: Str) -> Text {
  name = "line_{model.lines.size}"
  model.end_line("let {name} = {value}")
  name
}
