// Models a schedule a line at a time, and gives its curve's table or its first fault.
import ./numbers {
  ExactTime, Ratio, absolute_zero, clock_text, decimal_text, freezing, lined_up, million, rate_text,
  rounded,
}

// Any of the reasons may be given, if the line has several faults.
pub data Fault { line_number: Int, reasons: List<Text> }

// A step that the kiln has taken.
pub data Taken { line_number: Int, verb: Text, from: Int, to: Int, rate: Ratio, time: ExactTime }

// What the lines so far mean.
pub data Model {
  lines: List<Text> = [],
  names: Map<Text, Int> = Map(),
  top: Int? = none,
  heating: Int? = none,
  cooling: Int? = none,
  now: Int = 680_000_000,
  microseconds: i128 = 0,
  rows: List<List<Text>> = [],
  steps: List<Taken> = [],
  fault: Fault? = none,
}

// Notes a fault in the line that's about to be written, unless an earlier line has one.
fn Model.require_that(edit self, is_fine: Bool, reason: Str) {
  if is_fine { return }
  line_number = @lines.size + 1
  if @fault is none { @fault = Fault { line_number, reasons: [] } }
  if edit @fault is some(fault) and fault.line_number == line_number { fault.reasons.push(reason) }
}

// The calls since the last line ended were about this one.
pub fn Model.end_line(edit self, line: Str) { @lines.push(line) }

pub fn Model.quoted(self, line_number: Int) -> Text {
  "  {line_number} | {@lines[line_number - 1]}\n"
}

pub fn Model.check_temperature(edit self, worth: Int) {
  @require_that(worth >= absolute_zero, "below absolute zero")
}

pub fn Model.look_up(edit self, name: Str) -> Int {
  @require_that(@names.has(name), "hasn't been named")
  @names.get(name) else @now
}

pub fn Model.give(edit self, name: Str, worth: Int) {
  @require_that(not @names.has(name), "already names")
  @names[name] = worth
}

pub fn Model.declare_top(edit self, top: Int) {
  @require_that(@top is none, "already been declared")
  @top = top
}

pub fn Model.declare_heating(edit self, per_hour: Int) {
  @require_that(@heating is none, "already been declared")
  @require_that(per_hour > 0, "above zero")
  @heating = per_hour
}

pub fn Model.declare_cooling(edit self, per_hour: Int) {
  @require_that(@cooling is none, "already been declared")
  @require_that(per_hour > 0, "above zero")
  @cooling = per_hour
}

pub fn Model.start_at(edit self, start: Int) {
  @require_that(@rows.is_empty(), "only come once")
  @now = start
  @begin()
}

pub fn Model.hold_for(edit self, microseconds: Int) {
  @begin()
  @require_that(microseconds >= 0, "less than no time")
  @note_step("hold", @now, Ratio { above: 0 }, ExactTime.of_microseconds(microseconds))
  @arrive(microseconds, @now, "hold for {clock_text(max(microseconds, 0))}")
}

pub fn Model.travel_at(edit self, verb: Str, to: Int, per_hour: Int) {
  rate = Ratio { above: per_hour }
  @check_move(verb, to, rate)
  @require_that(per_hour > 0, "a rate has to be above zero")
  if @fault is not none { return }

  rounded_up = (i128((to - @now).abs()) * 3600 * million + per_hour - 1) / per_hour
  @note_step(verb, to, rate, ExactTime.to_cover((to - @now).abs(), per_hour))
  @arrive(rounded_up, to, "{verb} at {rate_text(rate)}")
}

pub fn Model.travel_in(edit self, verb: Str, to: Int, microseconds: Int) {
  rate = Ratio { above: i128((to - @now).abs()) * 3600 * million, below: microseconds }
  @check_move(verb, to, if microseconds > 0 { rate } else { Ratio { above: 0 } })
  @require_that(microseconds > 0, "the time for a ramp or a cool has to be above zero")
  if @fault is not none { return }

  @note_step(verb, to, rate, ExactTime.of_microseconds(microseconds))
  @arrive(microseconds, to, "{verb} in {clock_text(microseconds)} at {rate_text(rate)}")
}

// The first row comes from `start`, or else from the first step.
fn Model.begin(edit self) {
  if not @rows.is_empty() { return }
  @require_that(@top is not none and @heating is not none and @cooling is not none, "be declared")
  @require_that(@now <= (@top else @now), "top temperature")
  @arrive(0, @now, "start")
}

fn Model.check_move(edit self, verb: Str, to: Int, rate: Ratio) {
  @begin()
  if verb == "ramp" {
    @require_that(to >= @now, "colder target")
    @require_that(to <= (@top else to), "top temperature")
    @require_that(rate.is_within(@heating), "heating limit")
  } else {
    @require_that(to <= @now, "hotter target")
    @require_that(rate.is_within(@cooling), "cooling limit")
  }
}

fn Model.note_step(edit self, verb: Str, to: Int, rate: Ratio, time: ExactTime) {
  @steps.push(Taken { line_number: @lines.size + 1, verb, from: @now, to, rate, time })
}

fn Model.arrive(edit self, microseconds: i128, at: Int, description: Str) {
  @microseconds += microseconds
  @require_that(@microseconds <= Int.max_value(), "too long")
  if @fault is not none { return }

  @now = at
  celsius = decimal_text(rounded(at - freezing, :celsius, 1), 1)
  fahrenheit = decimal_text(rounded(at, :fahrenheit, 1), 1)
  @rows.push([clock_text(@microseconds), celsius, fahrenheit, description])
}

pub fn Model.table_text(self) -> Text {
  heading: List<List<Text>> = [["Elapsed", "°C", "°F", "After"]]
  lined_up(heading + @rows, 3)
}
