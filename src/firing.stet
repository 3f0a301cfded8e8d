// Turns steps into a timed curve. A Curve can only be made here, so it always suits its kiln.
import ./show
import ./units { Rate, Temperature, Time, microseconds_per_hour }

pub data Kiln { top: Temperature, heating: Rate, cooling: Rate }
pub type Step = ramp(target: Temperature, Rate) | hold(Time) | cool(target: Temperature, Rate)
pub data Point { elapsed: Time, temperature: Temperature }

// The temperature goes in a straight line from each point to the next. The first point is the
// start, and each step adds the point where it ends.
pub type Curve {
  pub readonly kiln: Kiln,
  pub readonly points: List<Point>,
  pub readonly steps: List<Step>,
}
  claim @points.size == @steps.size + 1 and @points[0].elapsed.microseconds == 0

  // The curve is the one that its steps describe.
  claim every i in 0..@steps.size { leads_to(@points[i], @steps[i], @points[i + 1]) }
  claim every i in 0..@steps.size { is_allowed(@kiln, @points[i].temperature, @steps[i]) }

  // Whatever the steps say, the kiln isn't asked for more than it can do.
  claim every point in @points { point.temperature.ticks <= @kiln.top.ticks }
  claim every i in 0..@steps.size { can_follow(@kiln, @points[i], @points[i + 1]) }

// Time doesn't run backward, and the line between the points is no steeper than the kiln's rates.
spec fn can_follow(kiln: Kiln, from: Point, to: Point) -> Bool {
  taken = to.elapsed.microseconds - from.elapsed.microseconds
  rise = to.temperature.ticks - from.temperature.ticks
  taken >= 0
    and (rise <= 0 or rise * 3_600_000_000 <= kiln.heating.ticks_per_hour * taken)
    and (rise >= 0 or -rise * 3_600_000_000 <= kiln.cooling.ticks_per_hour * taken)
}

spec fn leads_to(from: Point, step: Step, to: Point) -> Bool {
  taken = to.elapsed.microseconds - from.elapsed.microseconds
  rise = to.temperature.ticks - from.temperature.ticks
  match step {
    :ramp(target, rate) => to.temperature == target and is_time_for(rise, rate, taken)
    :cool(target, rate) => to.temperature == target and is_time_for(-rise, rate, taken)
    :hold(time) => rise == 0 and taken == time.microseconds
  }
}

// `taken` is the first whole microsecond at which the rate has covered the distance.
spec fn is_time_for(distance: Int, rate: Rate, taken: Int) -> Bool {
  rate.ticks_per_hour * (taken - 1) < distance * 3_600_000_000 <= rate.ticks_per_hour * taken
}

// The rules for a step that begins at `now`.
pub spec fn is_allowed(kiln: Kiln, now: Temperature, step: Step) -> Bool {
  match step {
    :ramp(target, rate) => now.ticks <= target.ticks <= kiln.top.ticks
      and 0 < rate.ticks_per_hour <= kiln.heating.ticks_per_hour
    :cool(target, rate) =>
      target.ticks <= now.ticks and 0 < rate.ticks_per_hour <= kiln.cooling.ticks_per_hour
    :hold(time) => time.microseconds >= 0
  }
}

pub type Refusal =
  | too_hot(asked: Temperature, top: Temperature)
  | heats_too_fast(asked: Rate, fastest: Rate)
  | cools_too_fast(asked: Rate, fastest: Rate)
  | ramps_down(target: Temperature, now: Temperature)
  | cools_up(target: Temperature, now: Temperature)
  | rate_not_positive
  | negative_hold

// The elapsed time would pass 292,000 years, and no longer fit in a Time.
pub type TooLong {}

pub fn Refusal.message(self) -> Text {
  match self {
    :too_hot(asked, top) => {
      (shown, limit) = show.temperatures(asked, top)
      "{shown} is above the kiln's top temperature of {limit}"
    }
    :heats_too_fast(asked, fastest) => {
      (shown, limit) = show.rates(asked.slope(), fastest.slope())
      "{shown} is faster than the kiln's heating limit of {limit}"
    }
    :cools_too_fast(asked, fastest) => {
      (shown, limit) = show.rates(asked.slope(), fastest.slope())
      "{shown} is faster than the kiln's cooling limit of {limit}"
    }
    :ramps_down(target, now) => {
      (to, from) = show.temperatures(target, now)
      "can't ramp from {from} to a colder target, {to}; use `cool` to go down"
    }
    :cools_up(target, now) => {
      (to, from) = show.temperatures(target, now)
      "can't cool from {from} to a hotter target, {to}; use `ramp` to go up"
    }
    :rate_not_positive => "a rate has to be above zero, even for cooling"
    :negative_hold => "a hold can't be for less than no time"
  }
}

pub fn Curve.new(kiln: Kiln, start: Temperature) -> Curve fails Refusal {
  claim fails == (start.ticks > kiln.top.ticks)
  claim if succeeds {
    result.kiln == kiln and result.steps.is_empty() and result.points[0].temperature == start
  }

  if start.ticks > kiln.top.ticks { fail Refusal.too_hot(start, kiln.top) }
  first = Point { elapsed: Time { microseconds: 0 }, temperature: start }
  Curve { kiln, points: [first], steps: [] }
}

pub fn Curve.end(self) -> Point { @points[@points.size - 1] }

pub fn Curve.add(edit self, step: Step) fails Refusal | TooLong {
  // A step is refused if it breaks a rule, and only then.
  claim (fails Refusal) == not is_allowed(@kiln, (old self).end().temperature, step)

  // It only gives up if no Time is long enough to hold the step's end.
  claim if fails TooLong(_) {
    every end: Point { not leads_to((old self).end(), step, end) }
  }

  claim @kiln == old @kiln
  claim if succeeds {
    @steps == old @steps + [step] and @points == old @points + [@end()]
  }

  claim if fails { self == old self }

  from = @end()
  if @kiln.refusal(from.temperature, step) is some(reason) { fail reason }

  (temperature, microseconds) = match step {
    :ramp(target, rate) => (target, time_to_cover(target.ticks - from.temperature.ticks, rate))
    :cool(target, rate) => (target, time_to_cover(from.temperature.ticks - target.ticks, rate))
    :hold(time) => (from.temperature, i128(time.microseconds))
  }

  elapsed = Int.of(from.elapsed.microseconds + microseconds) else fail TooLong {}
  @points.push(Point { elapsed: Time { microseconds: elapsed }, temperature })
  @steps.push(step)
}

fn Kiln.refusal(self, now: Temperature, step: Step) -> Refusal? {
  match step {
    :ramp(target, _) if target.ticks > @top.ticks => :too_hot(target, @top)
    :ramp(target, _) if target.ticks < now.ticks => :ramps_down(target, now)
    :cool(target, _) if target.ticks > now.ticks => :cools_up(target, now)
    :ramp(_, rate) | :cool(_, rate) if rate.ticks_per_hour <= 0 => :rate_not_positive
    :ramp(_, rate) if rate.ticks_per_hour > @heating.ticks_per_hour =>
      :heats_too_fast(rate, @heating)
    :cool(_, rate) if rate.ticks_per_hour > @cooling.ticks_per_hour =>
      :cools_too_fast(rate, @cooling)
    :hold(time) if time.microseconds < 0 => :negative_hold
    :ramp(_, _) | :cool(_, _) | :hold(_) => none
  }
}

// In microseconds. It rounds up, so that a step at the kiln's limit isn't made steeper than that.
fn time_to_cover(ticks: Int, rate: Rate) -> i128 {
  require rate.ticks_per_hour > 0

  (i128(ticks) * microseconds_per_hour).div_round(rate.ticks_per_hour, :ceiling) else never
}
