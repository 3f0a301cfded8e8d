// Finds where a controller's program takes a very different time from the schedule.
import ./controller { Program }
import ./firing { Curve }
import ./rounding

// How long something takes in the schedule and on the controller, each to the nearest minute.
pub data Times { written: i128, printed: i128 } where written >= 0, printed >= 0

pub type Stray = step(index: Size, Times) | firing(Times)

fn Times.are_far(self) -> Bool {
  gap = (@printed - @written).abs()
  gap > 5 and gap > @written / 10
}

// The steps that stray, in order, or else the whole firing if it does. The program is this curve's.
pub fn find(curve: Curve, program: Program) -> List<Stray> {
  proved require every segment in program.segments { segment.step < curve.steps.size }
  claim never panics

  steps = among_steps(curve, program)
  if not steps.is_empty() { return steps }

  times = Times {
    written: controller.minutes_for(curve, 0, curve.steps.size),
    printed: program.elapsed().last() else 0,  // A program may have no segments.
  }

  if times.are_far() { [:firing(times)] } else { [] }
}

fn among_steps(curve: Curve, program: Program) -> List<Stray> {
  proved require every segment in program.segments { segment.step < curve.steps.size }
  claim never panics

  var strays = List<Stray>()
  for index, segment in program.segments {
    if program.rise(index) == 0 { continue }

    times = Times {
      written: controller.exact_time(curve, segment.step).nearest_minute(),
      printed: program.travel_time(index).nearest_minute(),
    }

    if times.are_far() { strays.push(:step(segment.step, times)) }
  }

  strays
}
