// Finds where a controller's program takes a very different time from the schedule.
import ./controller { Program }
import ./curve_time
import ./firing { Curve }
import ./rounding
import ./warning_rules { are_strays_for, is_far, straying }

// How long something takes in the schedule and on the controller, each to the nearest minute.
pub data Times { written: i128, printed: i128 } where written >= 0, printed >= 0

pub type Stray = step(index: Size, Times) | firing(Times)

fn Times.are_far(self) -> Bool {
  claim result == is_far(@printed, @written)

  gap = (@printed - @written).abs()
  gap > 5 and gap > @written / 10
}

// The steps that stray, in order, or else the whole firing if it does. The program is this curve's.
pub fn find(curve: Curve, program: Program) -> List<Stray> {
  proved require every segment in program.segments { segment.step < curve.steps.size }
  claim never panics

  // Each step that's far out is found, and then nothing else is.
  spec far_segments = straying(curve, program, program.segments.size)
  claim if not far_segments.is_empty() { are_strays_for(result, far_segments, curve, program) }

  // Otherwise it's the whole firing, just when the last `Elapsed` is far from the curve's time.
  claim if far_segments.is_empty() {
    any Program.elapsed returned ends {
      any curve_time.minutes_for returned whole {
        printed = ends.last() else 0
        rounding.is_nearest_minute_on_curve(whole, curve, 0, curve.steps.size)
          and if is_far(printed, whole) {
            result is [:firing(times)] and times.written == whole and times.printed == printed
          } else {
            result.is_empty()
          }
      }
    }
  }

  steps = among_steps(curve, program)
  if not steps.is_empty() { return steps }

  times = Times {
    written: curve_time.minutes_for(curve, 0, curve.steps.size),
    printed: program.elapsed().last() else 0,  // A program may have no segments.
  }

  if times.are_far() { [:firing(times)] } else { [] }
}

fn among_steps(curve: Curve, program: Program) -> List<Stray> {
  proved require every segment in program.segments { segment.step < curve.steps.size }
  claim never panics
  claim are_strays_for(result, straying(curve, program, program.segments.size), curve, program)

  var strays = List<Stray>()
  for index, segment in program.segments {
    invariant are_strays_for(strays, straying(curve, program, index), curve, program)

    if program.rise(index) == 0 { continue }

    times = Times {
      written: curve_time.exact_time(curve, segment.step).nearest_minute(),
      printed: program.travel_time(index).nearest_minute(),
    }

    prove times.written == warning_rules.written_minutes(curve, segment.step)
    if times.are_far() { strays.push(:step(segment.step, times)) }
  }

  strays
}
