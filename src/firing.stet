// Turns steps into a timed curve. A Curve can only be made here, so it always suits its kiln.
import ./show
import ./units { Rate, Slope, Temperature, Time, microseconds_per_hour }

pub data Kiln { top: Temperature, heating: Rate, cooling: Rate }
pub type Step = ramp(target: Temperature, Timing) | hold(Time) | cool(target: Temperature, Timing)
pub data Point { elapsed: Time, temperature: Temperature }

// A ramp or a cool is given either its rate or its time, and the other follows from its distance.
pub type Timing = rate(Rate) | time(Time)

// The temperature goes in a straight line from each point to the next. The first point is the
// start, and each step adds the point where it ends.
pub type Curve {
  pub readonly kiln: Kiln,
  pub readonly points: List<Point>,
  pub readonly steps: List<Step>,
}
  claim @points.size == @steps.size + 1 and @points[0].elapsed.microseconds == 0

  // The curve is the one that its steps describe.
  claim every i in 0..@steps.size { leads_to(@points[i], @steps[i], @points[i + 1]) }
  claim every i in 0..@steps.size { is_allowed(@kiln, @points[i].temperature, @steps[i]) }

  // Whatever the steps say, the kiln isn't asked for more than it can do.
  claim every point in @points { point.temperature.ticks <= @kiln.top.ticks }
  claim every i in 0..@steps.size { can_follow(@kiln, @points[i], @points[i + 1]) }

// Time doesn't run backward, and the line between the points is no steeper than the kiln's rates.
spec fn can_follow(kiln: Kiln, from: Point, to: Point) -> Bool {
  taken = to.elapsed.microseconds - from.elapsed.microseconds
  rise = to.temperature.ticks - from.temperature.ticks
  taken >= 0
    and (rise <= 0 or rise * 3_600_000_000 <= kiln.heating.ticks_per_hour * taken)
    and (rise >= 0 or -rise * 3_600_000_000 <= kiln.cooling.ticks_per_hour * taken)
}

spec fn leads_to(from: Point, step: Step, to: Point) -> Bool {
  taken = to.elapsed.microseconds - from.elapsed.microseconds
  rise = to.temperature.ticks - from.temperature.ticks
  match step {
    :ramp(target, timing) => to.temperature == target and is_time_for(rise, timing, taken)
    :cool(target, timing) => to.temperature == target and is_time_for(-rise, timing, taken)
    :hold(time) => rise == 0 and taken == time.microseconds
  }
}

// `taken` is the time that was given, or else the first whole microsecond at which the rate has
// covered the distance.
spec fn is_time_for(distance: Int, timing: Timing, taken: Int) -> Bool {
  match timing {
    :rate(rate) =>
      rate.ticks_per_hour * (taken - 1) < distance * 3_600_000_000 <= rate.ticks_per_hour * taken
    :time(time) => taken == time.microseconds
  }
}

// The rules for a step that begins at `now`.
pub spec fn is_allowed(kiln: Kiln, now: Temperature, step: Step) -> Bool {
  match step {
    :ramp(target, timing) => now.ticks <= target.ticks <= kiln.top.ticks
      and keeps_to(kiln.heating, target.ticks - now.ticks, timing)
    :cool(target, timing) =>
      target.ticks <= now.ticks and keeps_to(kiln.cooling, now.ticks - target.ticks, timing)
    :hold(time) => time.microseconds >= 0
  }
}

spec fn keeps_to(limit: Rate, distance: Int, timing: Timing) -> Bool {
  match timing {
    :rate(rate) => 0 < rate.ticks_per_hour <= limit.ticks_per_hour
    :time(time) =>
      time.microseconds > 0 and distance * 3_600_000_000 <= limit.ticks_per_hour * time.microseconds
  }
}

// A step that keeps to a limit takes at least as long as the limit would.
proof fn takes_long_enough(limit: Rate, distance: Int, timing: Timing) {
  require distance >= 0, keeps_to(limit, distance, timing)

  claim every taken: Int {
    if is_time_for(distance, timing, taken) {
      taken >= 0 and distance * 3_600_000_000 <= limit.ticks_per_hour * taken
    }
  }
}

pub type Refusal =
  | too_hot(asked: Temperature, top: Temperature)
  | heats_too_fast(asked: Slope, fastest: Rate)
  | cools_too_fast(asked: Slope, fastest: Rate)
  | ramps_down(target: Temperature, now: Temperature)
  | cools_up(target: Temperature, now: Temperature)
  | rate_not_positive
  | time_not_positive
  | negative_hold

// The elapsed time would pass 292,000 years, and no longer fit in a Time.
pub type TooLong {}

pub fn Refusal.message(self) -> Text {
  match self {
    :too_hot(asked, top) => {
      (shown, limit) = show.temperatures(asked, top)
      "{shown} is above the kiln's top temperature of {limit}"
    }
    :heats_too_fast(asked, fastest) => {
      (shown, limit) = show.rates(asked, fastest.slope())
      "{shown} is faster than the kiln's heating limit of {limit}"
    }
    :cools_too_fast(asked, fastest) => {
      (shown, limit) = show.rates(asked, fastest.slope())
      "{shown} is faster than the kiln's cooling limit of {limit}"
    }
    :ramps_down(target, now) => {
      (to, from) = show.temperatures(target, now)
      "can't ramp from {from} to a colder target, {to}; use `cool` to go down"
    }
    :cools_up(target, now) => {
      (to, from) = show.temperatures(target, now)
      "can't cool from {from} to a hotter target, {to}; use `ramp` to go up"
    }
    :rate_not_positive => "a rate has to be above zero, even for cooling"
    :time_not_positive => "the time for a ramp or a cool has to be above zero"
    :negative_hold => "a hold can't be for less than no time"
  }
}

pub fn Curve.new(kiln: Kiln, start: Temperature) -> Curve fails Refusal {
  claim fails == (start.ticks > kiln.top.ticks)
  claim if succeeds {
    result.kiln == kiln and result.steps.is_empty() and result.points[0].temperature == start
  }

  if start.ticks > kiln.top.ticks { fail Refusal.too_hot(start, kiln.top) }
  first = Point { elapsed: Time { microseconds: 0 }, temperature: start }
  Curve { kiln, points: [first], steps: [] }
}

pub fn Curve.end(self) -> Point { @points[@points.size - 1] }

pub fn Curve.add(edit self, step: Step) fails Refusal | TooLong {
  // A step is refused if it breaks a rule, and only then.
  claim (fails Refusal) == not is_allowed(@kiln, (old self).end().temperature, step)

  // It only gives up if no Time is long enough to hold the step's end.
  claim if fails TooLong(_) {
    every end: Point { not leads_to((old self).end(), step, end) }
  }

  claim @kiln == old @kiln
  claim if succeeds {
    @steps == old @steps + [step] and @points == old @points + [@end()]
  }

  claim if fails { self == old self }

  from = @end()
  if @kiln.refusal(from.temperature, step) is some(reason) { fail reason }

  (temperature, microseconds) = match step {
    :ramp(target, timing) | :cool(target, timing) =>
      (target, timing.time_to_cover(distance(from.temperature, target)))
    :hold(time) => (from.temperature, i128(time.microseconds))
  }

  if step is :ramp(target, timing) {
    proof takes_long_enough(@kiln.heating, target.ticks - from.temperature.ticks, timing)
  } else if step is :cool(target, timing) {
    proof takes_long_enough(@kiln.cooling, from.temperature.ticks - target.ticks, timing)
  }

  elapsed = Int.of(from.elapsed.microseconds + microseconds) else fail TooLong {}
  @points.push(Point { elapsed: Time { microseconds: elapsed }, temperature })
  @steps.push(step)
}

fn Kiln.refusal(self, now: Temperature, step: Step) -> Refusal? {
  claim (result is none) == is_allowed(self, now, step)

  match step {
    :ramp(target, _) if target.ticks > @top.ticks => :too_hot(target, @top)
    :ramp(target, _) if target.ticks < now.ticks => :ramps_down(target, now)
    :cool(target, _) if target.ticks > now.ticks => :cools_up(target, now)
    :ramp(_, :rate(rate)) | :cool(_, :rate(rate)) if rate.ticks_per_hour <= 0 => :rate_not_positive
    :ramp(_, :time(time)) | :cool(_, :time(time)) if time.microseconds <= 0 => :time_not_positive
    :ramp(target, timing) => {
      slope = timing.slope(distance(now, target))
      if is_faster(slope, @heating) { :heats_too_fast(slope, @heating) } else { none }
    }
    :cool(target, timing) => {
      slope = timing.slope(distance(now, target))
      if is_faster(slope, @cooling) { :cools_too_fast(slope, @cooling) } else { none }
    }
    :hold(time) => if time.microseconds < 0 { :negative_hold } else { none }
  }
}

fn is_faster(slope: Slope, limit: Rate) -> Bool {
  i128(slope.ticks) * microseconds_per_hour > i128(limit.ticks_per_hour) * slope.microseconds
}

// In ticks.
fn distance(from: Temperature, to: Temperature) -> Int { (to.ticks - from.ticks).abs() }

// How far a step of the curve goes, in ticks.
pub fn Curve.distance(self, step: Size) -> Int {
  proved require step < @steps.size

  distance(@points[step].temperature, @points[step + 1].temperature)
}

// The exact rate of a step that goes this far.
pub fn Timing.slope(self, ticks: Int) -> Slope {
  match self {
    :rate(rate) => rate.slope()
    :time(time) => Slope { ticks, microseconds: time.microseconds }
  }
}

// In microseconds. It rounds up, so that a step at the kiln's limit isn't made steeper than that.
fn Timing.time_to_cover(self, ticks: Int) -> i128 {
  require self is not :rate(rate) or rate.ticks_per_hour > 0
  claim is_time_for(ticks, self, result)
  claim every taken: Int {
    if is_time_for(ticks, self, taken) { taken == result }
  }

  match self {
    :rate(rate) =>
      (i128(ticks) * microseconds_per_hour).div_round(rate.ticks_per_hour, :ceiling) else never
    :time(time) => time.microseconds
  }
}
