// When a step or a whole firing has to get a warning, for the claims in strays.stet. None of this
// runs, and it's kept apart from that code so that one slip can't change both.
import ./controller { Program }
import ./firing { Curve }
import ./rounding { distance, step_of, target_before }
import ./strays { Stray }

// They differ by more than five minutes, and by more than a tenth of the written time.
pub spec fn is_far(printed: Int, written: Int) -> Bool {
  (printed > written + 5 and 10 * printed > 11 * written)
    or (printed < written - 5 and 10 * printed < 9 * written)
}

// The nearest minute to the time that a rate takes over a distance. A half goes upward.
spec fn minutes_at(per_hour: Int, distance: Int) -> Int {
  if per_hour <= 0 { 0 } else { (120 * distance + per_hour).floor_div(2 * per_hour) }
}

// How long this step of the curve takes, to the nearest minute.
pub spec fn written_minutes(curve: Curve, step: Int) -> Int {
  written = curve.steps.get(step) else return 0
  match written {
    :ramp(_, :rate(rate)) | :cool(_, :rate(rate)) =>
      minutes_at(rate.ticks_per_hour, distance(curve, step))
    :ramp(_, :time(time)) | :cool(_, :time(time)) | :hold(time) =>
      (time.microseconds + 30_000_000).floor_div(60_000_000)
  }
}

// How long this segment's numbers take to reach its target, to the nearest minute.
pub spec fn printed_minutes(program: Program, index: Int) -> Int {
  segment = program.segments.get(index) else return 0
  from = target_before(program.start, program.segments, index)
  match segment.pace {
    :per_hour(rate) => minutes_at(rate, max(segment.target - from, from - segment.target))
    :minutes(minutes) => minutes
  }
}

// This segment changes the temperature, in a time that's far from that of the step that begins it.
spec fn strays(curve: Curve, program: Program, index: Int) -> Bool {
  segment = program.segments.get(index) else return false
  segment.target != target_before(program.start, program.segments, index)
    and is_far(printed_minutes(program, index), written_minutes(curve, segment.step))
}

// The indexes of the segments before `end` that stray, in order.
pub spec fn straying(curve: Curve, program: Program, end: Int) -> [Int] {
  if end <= 0 { return [] }
  earlier = straying(curve, program, end - 1)
  if strays(curve, program, end - 1) { earlier + [end - 1] } else { earlier }
}

// There's one Stray for each of those segments, with its step and both of its times.
pub spec fn are_strays_for(found: [Stray], indexes: [Int], curve: Curve, program: Program) -> Bool {
  found.size == indexes.size and every i, index in indexes {
    found[i] is :step(step, times)
      and step == step_of(program.segments, index, -1)
      and times.written == written_minutes(curve, step)
      and times.printed == printed_minutes(program, index)
  }
}
