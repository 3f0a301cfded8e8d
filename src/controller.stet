// Regroups a curve as a controller's segments, in whole degrees of one scale and whole minutes.
// A Program can only be made here, so its rounded numbers always suit its kiln.
import ./firing { Curve, Kiln }
import ./hours { Hours, Total }
import ./show
import ./units { Rate, Scale, Temperature }

// How many segments a controller holds.
pub type Capacity = Int where it >= 1

pub data Controller { scale: Scale, is_timed: Bool = false, capacity: Capacity? = none }

// How a segment gets to its target: at so many degrees an hour, or in so many minutes.
pub type Pace = per_hour(Int) | minutes(Int)

// `step` is the index of the curve's step that begins it. `hold` is in minutes.
pub data Segment { step: Size, pace: Pace, target: Int, hold: Int }

pub type Program {
  pub readonly controller: Controller,
  pub readonly kiln: Kiln,
  pub readonly start: Int,
  pub readonly segments: List<Segment>,
}

// Why the controller can't take a program, and the step that begins the segment at fault.
pub data Misfit { step: Size, reason: Reason }
pub type Reason = too_many(needed: Size, Capacity) | too_slow(Rate, Scale)

pub fn Misfit.message(self) -> Text {
  match @reason {
    :too_many(needed, capacity) =>
      "the program needs {needed} segments, but the controller only holds {capacity}"
    :too_slow(rate, scale) => "this segment's rate of {show.rate(rate)} comes to 0 in whole "
      + "°{scale.letter}/h; if the controller takes a time for each ramp, use `--timed`"
  }
}

pub fn Program.new(curve: Curve, controller: Controller) -> Program fails Misfit {
  segments = segments_of(curve, controller)
  for index, segment in segments {
    if controller.capacity is some(capacity) and index == capacity {
      fail Misfit { step: segment.step, reason: :too_many(segments.size, capacity) }
    }

    if segment.pace is :per_hour(0) {
      rate = written_rate(curve, segment.step, controller.scale)
      fail Misfit { step: segment.step, reason: :too_slow(rate, controller.scale) }
    }
  }

  Program { controller, kiln: curve.kiln, start: degree_at(curve, 0, controller.scale), segments }
}

// The minute when each segment's hold ends, if the controller runs these very numbers.
pub fn Program.elapsed(self) -> List<i128> {
  var total = Total.new(), now = @start, ends = List<i128>()
  for segment in @segments {
    total.add(match segment.pace {
      :per_hour(rate) => Hours { numerator: (segment.target - now).abs(), denominator: rate }
      :minutes(minutes) => Hours { numerator: minutes, denominator: 60 }
    })

    total.add(Hours { numerator: segment.hold, denominator: 60 })
    ends.push(total.nearest_minute())
    now = segment.target
  }

  ends
}

fn segments_of(curve: Curve, controller: Controller) -> List<Segment> {
  var segments = List<Segment>(), step = next_move(curve, 0, controller.scale)
  opening_hold = minutes_for(curve, 0, step)
  if opening_hold > 0 {
    segments.push(segment_at(curve, 0, opening_hold, controller))
  }

  while step < curve.steps.size {
    end = next_move(curve, step + 1, controller.scale)
    segments.push(segment_at(curve, step, minutes_for(curve, step + 1, end), controller))
    step = end
  }

  segments
}

fn segment_at(curve: Curve, step: Size, hold: Int, controller: Controller) -> Segment {
  scale = controller.scale
  target = degree_at(curve, step + 1, scale)
  rise = target - degree_at(curve, step, scale)
  limit = if rise < 0 { curve.kiln.cooling } else { curve.kiln.heating }
  pace: Pace = if not controller.is_timed {
    :per_hour(whole_rate(written_rate(curve, step, scale), limit, scale))
  } else if rise == 0 {
    :minutes(0)
  } else {
    :minutes(max(minutes_for(curve, step, step + 1), fewest_minutes(rise.abs(), limit, scale)))
  }

  Segment { step, pace, target, hold }
}

// The first step from this one on that changes the whole degree, or else the number of steps.
fn next_move(curve: Curve, from: Size, scale: Scale) -> Size {
  var step = from
  while step < curve.steps.size and not moves(curve, step, scale) { step += 1 }
  step
}

fn moves(curve: Curve, step: Size, scale: Scale) -> Bool {
  degree_at(curve, step, scale) != degree_at(curve, step + 1, scale)
}

// The rate of the segment that begins at this step, before it's rounded.
fn written_rate(curve: Curve, step: Size, scale: Scale) -> Rate {
  match curve.steps[step] {
    :ramp(_, rate) | :cool(_, rate) if moves(curve, step, scale) => rate
    :ramp(_, _) | :cool(_, _) | :hold(_) => curve.kiln.heating  // It's a segment of opening holds.
  }
}

// How long the steps in `from..to` take. The curve's own times won't do, as they're rounded up.
fn minutes_for(curve: Curve, from: Size, to: Size) -> Int {
  var total = Total.new()
  for step in from..to { total.add(exact_time(curve, step)) }
  Int(total.nearest_minute())
}

fn exact_time(curve: Curve, step: Size) -> Hours {
  rise = curve.points[step + 1].temperature.ticks - curve.points[step].temperature.ticks
  match curve.steps[step] {
    :ramp(_, rate) | :cool(_, rate) => Hours {
      numerator: rise.abs(),
      denominator: rate.ticks_per_hour,
    }
    :hold(time) => Hours { numerator: time.microseconds, denominator: firing.microseconds_per_hour }
  }
}

fn degree_at(curve: Curve, point: Size, scale: Scale) -> Int {
  whole_degree(curve.points[point].temperature, curve.kiln.top, scale)
}

fn whole_degree(temperature: Temperature, top: Temperature, scale: Scale) -> Int {
  coldest = -(scale.zero / scale.ticks_per_degree)
  hottest = (top.ticks - scale.zero).floor_div(scale.ticks_per_degree)
  min(max(nearest_degree(temperature.ticks - scale.zero, scale), coldest), hottest)
}

fn whole_rate(rate: Rate, limit: Rate, scale: Scale) -> Int {
  min(nearest_degree(rate.ticks_per_hour, scale), limit.ticks_per_hour / scale.ticks_per_degree)
}

fn fewest_minutes(degrees: Int, limit: Rate, scale: Scale) -> Int {
  ticks = i128(degrees) * scale.ticks_per_degree
  Int((ticks * 60).div_round(limit.ticks_per_hour, :ceiling) else never)
}

// A half goes upward, even below zero.
fn nearest_degree(ticks: Int, scale: Scale) -> Int {
  Int((i128(ticks) + scale.ticks_per_degree / 2).floor_div(scale.ticks_per_degree))
}
