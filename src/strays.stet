// Finds where a controller's program takes a very different time from the schedule.
import ./controller { Program }
import ./firing { Curve }
import ./rounding

// How long a step takes in the schedule and on the controller, each to the nearest minute.
pub data Times { written: i128, printed: i128 } where written >= 0, printed >= 0

// `step` is the index of the curve's step.
pub data Stray { step: Size, times: Times }

fn Times.are_far(self) -> Bool {
  gap = (@printed - @written).abs()
  gap > 5 and gap > @written / 10
}

// The program has to be this curve's.
pub fn find(curve: Curve, program: Program) -> List<Stray> {
  proved require every segment in program.segments { segment.step < curve.steps.size }
  claim never panics

  var strays = List<Stray>()
  for index, segment in program.segments {
    if program.rise(index) == 0 { continue }

    times = Times {
      written: controller.exact_time(curve, segment.step).nearest_minute(),
      printed: program.travel_time(index).nearest_minute(),
    }

    if times.are_far() { strays.push(Stray { step: segment.step, times }) }
  }

  strays
}
