// Regroups a curve as a controller's segments, in whole degrees of one scale and whole minutes.
// A Program can only be made here, so its rounded numbers always suit its kiln.
import ./curve_time { minutes_for }
import ./firing { Curve, Kiln }
import ./hours { Hours, Total }
import ./rounding { are_segments_for, can_keep_up, target_before, ticks_at }
import ./units { Rate, Scale, Slope, Temperature }

// Absolute zero is -459.67°F, and a top that's below -459°F makes that round down.
const lowest_whole_degree = -460

// No segment needs this long. A curve lasts under 154 billion minutes, which is all that a Time
// holds. Rounding a step's ends adds under two degrees, or 1.1 billion minutes at a tick an hour.
const most_minutes = 200_000_000_000

// How many segments a controller holds.
pub type Capacity = Int where it >= 1

pub data Controller { scale: Scale, is_timed: Bool = false, capacity: Capacity? = none }

// How a segment gets to its target: at so many degrees an hour, or in so many minutes.
pub type Pace = per_hour(Int) | minutes(Int)

pub data Segment {
  step: Size,             // the index of the curve's step that begins it
  unrounded_rate: Slope,  // what a refusal quotes, if the pace comes to 0
  pace: Pace,
  target: Int,
  hold: Int,  // in minutes
}

pub type Program {
  pub readonly controller: Controller,
  pub readonly kiln: Kiln,
  pub readonly start: Int,
  pub readonly segments: List<Segment>,
}
  // Whatever the curve was, these numbers don't ask the kiln for more than it can do.
  claim ticks_at(@start, @controller.scale) <= @kiln.top.ticks
  claim every segment in @segments {
    ticks_at(segment.target, @controller.scale) <= @kiln.top.ticks
  }

  claim every i, segment in @segments {
    from = target_before(@start, @segments, i)
    can_keep_up(@kiln, @controller.scale, from, segment.target, segment.pace)
  }

  // They can be run.
  claim @start >= lowest_whole_degree
  claim every segment in @segments {
    segment.target >= lowest_whole_degree
      and segment.hold >= 0
      and (segment.pace is not :per_hour(rate) or rate > 0)
  }

// Why the controller can't take a program, and the step that begins the segment at fault.
pub data Misfit { step: Size, reason: Reason }
pub type Reason = too_many(needed: Size, Capacity) | too_slow(Slope, Scale)

pub fn Program.new(curve: Curve, controller: Controller) -> Program fails Misfit {
  proved require curve.kiln.heating.ticks_per_hour > 0
  claim never panics

  // It's this curve's program, for this kiln and this controller.
  claim if succeeds {
    result.kiln == curve.kiln
      and result.controller == controller
      and result.start == rounding.degree_at(curve, 0, controller.scale)
      and are_segments_for(result.segments, curve.steps.size, curve, controller)
      and every i, segment in result.segments { rounding.fits(segment, i, controller) }
  }

  // However the rounding goes, no number strays far from the potter's.
  claim if succeeds {
    every segment in result.segments { rounding.is_close(segment, curve, controller.scale) }
  }

  // It's only refused at the first segment that doesn't fit, and for its count before its rate.
  claim if fails misfit { misfit.step < curve.steps.size }
  claim if fails misfit {
    any segments_of returned all {
      are_segments_for(all, curve.steps.size, curve, controller) and any i, segment in all {
        segment.step == misfit.step
          and (every earlier in 0..i { rounding.fits(all[earlier], earlier, controller) })
          and match misfit.reason {
            :too_many(needed, _) => not rounding.has_room_at(i, controller) and needed == all.size
            :too_slow(_, _) => rounding.has_room_at(i, controller) and segment.pace is :per_hour(0)
          }
      }
    }
  }

  segments = segments_of(curve, controller)
  for index, segment in segments {
    invariant every earlier in 0..index { rounding.fits(segments[earlier], earlier, controller) }
    invariant controller.capacity is not some(most) or index <= most

    if controller.capacity is some(capacity) and index == capacity {
      fail Misfit { step: segment.step, reason: :too_many(segments.size, capacity) }
    }

    if segment.pace is :per_hour(0) {
      reason: Reason = :too_slow(segment.unrounded_rate, controller.scale)
      fail Misfit { step: segment.step, reason }
    }
  }

  Program { controller, kiln: curve.kiln, start: degree_at(curve, 0, controller.scale), segments }
}

// The minute when each segment's hold ends, if the controller runs these very numbers.
pub fn Program.elapsed(self) -> List<i128> {
  claim never panics
  claim result.size == @segments.size and every minutes in result { minutes >= 0 }

  var total = Total.new(), ends = List<i128>()
  for index, segment in @segments {
    total.add(@travel_time(index))
    total.add(Hours { numerator: segment.hold, denominator: 60 })
    ends.push(total.nearest_minute())
  }

  ends
}

// How long a segment's numbers take to reach its target.
pub fn Program.travel_time(self, index: Size) -> Hours {
  proved require index < @segments.size

  match @segments[index].pace {
    :per_hour(rate) => Hours { numerator: @rise(index).abs(), denominator: rate }
    :minutes(minutes) => Hours { numerator: minutes, denominator: 60 }
  }
}

// How many degrees a segment goes up. That's only 0 for opening holds.
pub fn Program.rise(self, index: Size) -> Int {
  proved require index < @segments.size

  @segments[index].target - if index == 0 { @start } else { @segments[index - 1].target }
}

fn segments_of(curve: Curve, controller: Controller) -> List<Segment> {
  proved require curve.kiln.heating.ticks_per_hour > 0
  claim never panics
  claim every i, segment in result {
    from = target_before(rounding.degree_at(curve, 0, controller.scale), result, i)
    from == rounding.degree_at(curve, segment.step, controller.scale)
      and can_keep_up(curve.kiln, controller.scale, from, segment.target, segment.pace)
  }

  claim are_segments_for(result, curve.steps.size, curve, controller)

  var segments = List<Segment>(), step = next_move(curve, 0, controller.scale)
  opening_hold = minutes_for(curve, 0, step)
  if opening_hold > 0 {
    segments.push(opening_segment(curve, opening_hold, controller))
  }

  while step < curve.steps.size {
    invariant step == curve.steps.size
      or not rounding.stays(curve, step, step + 1, controller.scale)
    invariant are_segments_for(segments, step, curve, controller)

    end = next_move(curve, step + 1, controller.scale)
    segments.push(moving_segment(curve, step, minutes_for(curve, step + 1, end), controller))
    step = end
  }

  segments
}

// Holds that open the firing have no ramp or cool, so their segment "heats" to where it already is.
fn opening_segment(curve: Curve, hold: Int, controller: Controller) -> Segment {
  proved require curve.kiln.heating.ticks_per_hour > 0
  claim never panics

  spec start = rounding.degree_at(curve, 0, controller.scale)
  claim result.step == 0 and result.target == start and result.hold == hold
  claim can_keep_up(curve.kiln, controller.scale, start, start, result.pace)
  claim rounding.is_opening_pace(result.pace, curve.kiln, controller)

  scale = controller.scale
  limit = curve.kiln.heating
  rate = limit.slope()
  pace: Pace = if controller.is_timed {
    :minutes(0)
  } else {
    :per_hour(whole_rate(rate, limit, scale))
  }

  Segment { step: 0, unrounded_rate: rate, pace, target: degree_at(curve, 0, scale), hold }
}

// The segment for a ramp or a cool that gets to another whole degree.
fn moving_segment(curve: Curve, step: Size, hold: Int, controller: Controller) -> Segment {
  spec from = rounding.degree_at(curve, step, controller.scale)
  spec to = rounding.degree_at(curve, step + 1, controller.scale)
  proved require step < curve.steps.size and from != to
  claim never panics
  claim result.step == step and result.target == to and result.hold == hold
  claim can_keep_up(curve.kiln, controller.scale, from, to, result.pace)
  claim rounding.is_pace_for(result.pace, curve, step, controller)

  prove firing.is_allowed(curve.kiln, curve.points[step].temperature, curve.steps[step])
  (timing, limit) = match curve.steps[step] {
    :ramp(_, timing) => (timing, curve.kiln.heating)
    :cool(_, timing) => (timing, curve.kiln.cooling)
    :hold(_) => never
  }

  scale = controller.scale
  rate = timing.slope(curve.distance(step))
  target = degree_at(curve, step + 1, scale)
  pace: Pace = if controller.is_timed {
    degrees = (target - degree_at(curve, step, scale)).abs()
    spec taken = rounding.microseconds_for(curve, step, step + 1)
    prove curve.distance(step) * 3_600_000_000 <= limit.ticks_per_hour * taken
    prove degrees * scale.ticks_per_degree <= curve.distance(step) + 2 * scale.ticks_per_degree
    :minutes(max(minutes_for(curve, step, step + 1), fewest_minutes(degrees, limit, scale)))
  } else {
    :per_hour(whole_rate(rate, limit, scale))
  }

  Segment { step, unrounded_rate: rate, pace, target, hold }
}

// The first step from this one on that changes the whole degree, or else the number of steps.
fn next_move(curve: Curve, from: Size, scale: Scale) -> Size {
  proved require from <= curve.steps.size
  claim from <= result <= curve.steps.size and rounding.stays(curve, from, result, scale)
  claim result == curve.steps.size
    or rounding.degree_at(curve, result, scale) != rounding.degree_at(curve, result + 1, scale)

  var step = from
  while step < curve.steps.size and not moves(curve, step, scale) { step += 1 }
  step
}

fn moves(curve: Curve, step: Size, scale: Scale) -> Bool {
  proved require step < curve.steps.size

  degree_at(curve, step, scale) != degree_at(curve, step + 1, scale)
}

fn degree_at(curve: Curve, point: Size, scale: Scale) -> Int {
  proved require point < curve.points.size
  claim result == rounding.degree_at(curve, point, scale)

  whole_degree(curve.points[point].temperature, curve.kiln.top, scale)
}

fn whole_degree(temperature: Temperature, top: Temperature, scale: Scale) -> Int {
  coldest = -(scale.zero / scale.ticks_per_degree)
  hottest = (top.ticks - scale.zero).floor_div(scale.ticks_per_degree)
  min(max(nearest_degree(temperature.ticks - scale.zero, scale), coldest), hottest)
}

fn whole_rate(rate: Slope, limit: Rate, scale: Scale) -> Int {
  spec exact = rounding.Ratio { ticks: rate.ticks, microseconds: rate.microseconds }
  proved require rounding.is_within(exact, limit)
  claim result == rounding.whole_rate(exact, limit, scale)
  claim 0 <= result * rounding.degree(scale) <= limit.ticks_per_hour

  degree = i128(scale.ticks_per_degree) * rate.microseconds
  nearest = (i128(rate.ticks) * units.microseconds_per_hour).div_round(degree, :half_up) else never
  Int(min(nearest, limit.ticks_per_hour / scale.ticks_per_degree))
}

fn fewest_minutes(degrees: Int, limit: Rate, scale: Scale) -> Int {
  // This keeps the answer inside an Int.
  proved require limit.ticks_per_hour > 0
    and 0 <= degrees * scale.ticks_per_degree * 60 <= limit.ticks_per_hour * most_minutes

  ticks = i128(degrees) * scale.ticks_per_degree
  Int((ticks * 60).div_round(limit.ticks_per_hour, :ceiling) else never)
}

// A half goes upward, even below zero.
fn nearest_degree(ticks: Int, scale: Scale) -> Int {
  Int((i128(ticks) + scale.ticks_per_degree / 2).floor_div(scale.ticks_per_degree))
}
