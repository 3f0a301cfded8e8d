// How a curve has to be rounded to a controller's program, for the claims in controller.stet and
// curve_time.stet. None of this runs, and it's kept apart from that code so that one slip can't
// change both.
import ./controller { Controller, Pace, Segment }
import ./firing { Curve, Kiln, Timing }
import ./units { Rate, Scale, Temperature }

pub spec fn degree(scale: Scale) -> Int {
  match scale {
    :celsius => 9_000_000
    :fahrenheit => 5_000_000
  }
}

// Where a whole degree is, in ticks above absolute zero, which is -273.15°C or -459.67°F.
pub spec fn ticks_at(whole: Int, scale: Scale) -> Int {
  match scale {
    :celsius => 9 * (whole * 1_000_000 + 273_150_000)
    :fahrenheit => 5 * (whole * 1_000_000 + 459_670_000)
  }
}

// The kiln can go from one whole degree to the other at this pace.
pub spec fn can_keep_up(kiln: Kiln, scale: Scale, from: Int, to: Int, pace: Pace) -> Bool {
  rise = ticks_at(to, scale) - ticks_at(from, scale)
  heating = kiln.heating.ticks_per_hour
  cooling = kiln.cooling.ticks_per_hour
  match pace {
    :per_hour(rate) => rate * degree(scale) <= if rise < 0 { cooling } else { heating }
    :minutes(minutes) => minutes >= 0
      and (rise <= 0 or rise * 60 <= heating * minutes)
      and (rise >= 0 or -rise * 60 <= cooling * minutes)
  }
}

pub spec fn target_before(start: Int, segments: [Segment], index: Int) -> Int {
  if 0 < index <= segments.size { segments[index - 1].target } else { start }
}

// The nearest whole degree, or the next one inside the top and absolute zero. The top comes first.
pub spec fn whole_degree(temperature: Temperature, top: Temperature, scale: Scale) -> Int {
  claim if temperature.ticks <= top.ticks {
    ticks_at(result, scale) <= top.ticks
      and -degree(scale) < ticks_at(result, scale) - temperature.ticks < degree(scale)
  }

  nearest =
    (2 * (temperature.ticks - ticks_at(0, scale)) + degree(scale)).floor_div(2 * degree(scale))
  inside = if ticks_at(nearest, scale) < 0 { nearest + 1 } else { nearest }
  if ticks_at(inside, scale) > top.ticks { inside - 1 } else { inside }
}

// A rate of so many ticks in so long.
pub spec data Ratio { ticks: Int, microseconds: Int }

spec fn hourly(rate: Rate) -> Ratio {
  Ratio { ticks: rate.ticks_per_hour, microseconds: 3_600_000_000 }
}

// The rate that the step was given, or else its distance divided by its time.
spec fn rate_of(timing: Timing, curve: Curve, step: Int) -> Ratio {
  match timing {
    :rate(rate) => hourly(rate)
    :time(time) => Ratio { ticks: distance(curve, step), microseconds: time.microseconds }
  }
}

pub spec fn distance(curve: Curve, step: Int) -> Int {
  if not (0 <= step < curve.points.size - 1) { return 0 }
  rise = curve.points[step + 1].temperature.ticks - curve.points[step].temperature.ticks
  if rise < 0 { -rise } else { rise }
}

// It's from zero up to the limit.
pub spec fn is_within(rate: Ratio, limit: Rate) -> Bool {
  rate.microseconds > 0
    and 0 <= rate.ticks * 3_600_000_000 <= limit.ticks_per_hour * rate.microseconds
}

// The rate is less than a degree per hour from this whole one.
spec fn is_near(rate: Ratio, whole: Int, scale: Scale) -> Bool {
  one = degree(scale) * rate.microseconds
  (whole - 1) * one < rate.ticks * 3_600_000_000 < (whole + 1) * one
}

// The nearest whole rate, or the next one down if that passes the limit.
pub spec fn whole_rate(rate: Ratio, limit: Rate, scale: Scale) -> Int {
  claim if is_within(rate, limit) { result >= 0 and is_near(rate, result, scale) }

  if rate.microseconds <= 0 { return 0 }
  one = degree(scale) * rate.microseconds
  nearest = (2 * rate.ticks * 3_600_000_000 + one).floor_div(2 * one)
  if nearest * degree(scale) > limit.ticks_per_hour { nearest - 1 } else { nearest }
}

pub spec fn degree_at(curve: Curve, point: Int, scale: Scale) -> Int {
  if not (0 <= point < curve.points.size) { return 0 }
  whole_degree(curve.points[point].temperature, curve.kiln.top, scale)
}

// The steps in `from..to` all stay on one whole degree.
pub spec fn stays(curve: Curve, from: Int, to: Int, scale: Scale) -> Bool {
  every point in from..=to {
    degree_at(curve, point, scale) == degree_at(curve, from, scale)
  }
}

// How long the steps in `from..to` take on the curve, which rounds each up to a microsecond.
pub spec fn microseconds_for(curve: Curve, from: Int, to: Int) -> Int {
  if not (0 <= from <= to < curve.points.size) { return 0 }
  curve.points[to].elapsed.microseconds - curve.points[from].elapsed.microseconds
}

// It's the nearest minute to that, give or take a microsecond for each step.
pub spec fn is_nearest_minute_on_curve(minutes: Int, curve: Curve, from: Int, to: Int) -> Bool {
  error = minutes * 60_000_000 - microseconds_for(curve, from, to)
  minutes >= 0 and -30_000_000 - (to - from) <= error <= 30_000_000 + (to - from)
}

// The pace of the ramp or the cool at this step.
pub spec fn is_pace_for(pace: Pace, curve: Curve, step: Int, controller: Controller) -> Bool {
  scale = controller.scale
  written = curve.steps.get(step) else return false
  (rate, limit) = match written {
    :ramp(_, timing) => (rate_of(timing, curve, step), curve.kiln.heating)
    :cool(_, timing) => (rate_of(timing, curve, step), curve.kiln.cooling)
    :hold(_) => return false
  }

  from = degree_at(curve, step, scale)
  to = degree_at(curve, step + 1, scale)
  match pace {
    :per_hour(whole) => not controller.is_timed and whole == whole_rate(rate, limit, scale)
    :minutes(minutes) => {
      // It's only longer than the nearest minute if one minute less would pass the limit.
      ticks = (if to > from { to - from } else { from - to }) * degree(scale)
      controller.is_timed
        and minutes * 60_000_000 >= microseconds_for(curve, step, step + 1) - 30_000_001
        and (is_nearest_minute_on_curve(minutes, curve, step, step + 1)
          or ticks * 60 > limit.ticks_per_hour * (minutes - 1))
    }
  }
}

pub spec fn is_opening_pace(pace: Pace, kiln: Kiln, controller: Controller) -> Bool {
  match pace {
    :per_hour(whole) => not controller.is_timed
      and whole == whole_rate(hourly(kiln.heating), kiln.heating, controller.scale)
    :minutes(minutes) => controller.is_timed and minutes == 0
  }
}

// The segment stands for the steps from its own up to `end`: either a ramp or a cool and the holds
// that follow it, or the holds that open the firing.
pub spec fn is_segment_for(
  segment: Segment,
  end: Int,
  curve: Curve,
  controller: Controller,
) -> Bool {
  scale = controller.scale
  step = segment.step
  step < end <= curve.steps.size
    and segment.target == degree_at(curve, step + 1, scale)
    and stays(curve, step + 1, end, scale)
    and if segment.target != degree_at(curve, step, scale) {
      is_pace_for(segment.pace, curve, step, controller)
        and is_nearest_minute_on_curve(segment.hold, curve, step + 1, end)
    } else {
      step == 0
        and is_opening_pace(segment.pace, curve.kiln, controller)
        and is_nearest_minute_on_curve(segment.hold, curve, 0, end)
        and segment.hold > 0
    }
}

// The step that begins this segment, or `end` if there's no such segment.
pub spec fn step_of(segments: [Segment], index: Int, end: Int) -> Int {
  if 0 <= index < segments.size { segments[index].step } else { end }
}

// The segments stand for all the steps before `end`, in order, but for opening holds of no minutes.
pub spec fn are_segments_for(
  segments: [Segment],
  end: Int,
  curve: Curve,
  controller: Controller,
) -> Bool {
  first = step_of(segments, 0, end)
  stays(curve, 0, first, controller.scale)
    and is_nearest_minute_on_curve(0, curve, 0, first)
    and every i, segment in segments {
      is_segment_for(segment, step_of(segments, i + 1, end), curve, controller)
    }
}

// Its target is within a degree of its step's, and if that step gets to another whole degree, its
// rate is within a degree per hour.
pub spec fn is_close(segment: Segment, curve: Curve, scale: Scale) -> Bool {
  step = curve.steps.get(segment.step) else return false
  end = curve.points.get(segment.step + 1) else return false
  one = degree(scale)
  -one < ticks_at(segment.target, scale) - end.temperature.ticks < one
    and match (step, segment.pace) {
      (:ramp(_, timing), :per_hour(whole)) | (:cool(_, timing), :per_hour(whole)) => segment.target
          == degree_at(curve, segment.step, scale)
        or is_near(rate_of(timing, curve, segment.step), whole, scale)
      else => true
    }
}

// The controller has room for a segment at this index, and its rate isn't 0.
pub spec fn fits(segment: Segment, index: Int, controller: Controller) -> Bool {
  has_room_at(index, controller) and segment.pace is not :per_hour(0)
}

pub spec fn has_room_at(index: Int, controller: Controller) -> Bool {
  if controller.capacity is some(capacity) { index < capacity } else { true }
}
