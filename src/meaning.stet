// What a schedule's statements mean, for the claims in schedule.stet. None of this runs, and it's
// kept apart from the interpreter so that one slip can't change both.
import ./firing { Curve, Kiln, Step }
import ./statement { Statement }
import ./units { Rate, Temperature }
import ./values { Value }

pub const room = Temperature { ticks: 9 * (273_150_000 + 20_000_000) }  // 20°C

// Each LF ends a line, and a byte-order mark isn't part of the first.
pub spec fn lines_of(source: [u8]) -> [[u8]] {
  (if source.starts_with([0xef, 0xbb, 0xbf]) { source[3..] } else { source }).parts('\n')
}

pub spec fn values_named(statements: [Statement], name: Text) -> [Value] {
  statements.filter_map(it => if it is :name(given, value) and given == name {
    some(value)
  } else {
    none
  })
}

pub spec fn tops(statements: [Statement]) -> [Temperature] {
  statements.filter_map(it => if it is :top(top) { some(top) } else { none })
}

pub spec fn heatings(statements: [Statement]) -> [Rate] {
  statements.filter_map(it => if it is :heating(rate) { some(rate) } else { none })
}

pub spec fn coolings(statements: [Statement]) -> [Rate] {
  statements.filter_map(it => if it is :cooling(rate) { some(rate) } else { none })
}

pub spec fn starts(statements: [Statement]) -> [Temperature] {
  statements.filter_map(it => if it is :start(start) { some(start) } else { none })
}

pub spec fn steps(statements: [Statement]) -> [Step] {
  statements.filter_map(it => if it is :step(step) { some(step) } else { none })
}

// The curve has the limits, the start and the steps that were written, and no others.
pub spec fn is_curve_of(curve: Curve, statements: [Statement]) -> Bool {
  start = curve.points[0].temperature
  tops(statements) == [curve.kiln.top]
    and heatings(statements) == [curve.kiln.heating]
    and coolings(statements) == [curve.kiln.cooling]
    and (starts(statements) == [start] or (starts(statements).is_empty() and start == room))
    and steps(statements) == curve.steps
}

// Each name has the one value that a `let` gave it, and there are no other names.
pub spec fn are_names_of(names: Map<Text, Value>, statements: [Statement]) -> Bool {
  every name: Text { values_named(statements, name) == listed(names.get(name)) }
}

pub spec fn listed<T: Exact>(item: T?) -> [T] {
  if item is some(it) { [it] } else { [] }
}

// Every statement keeps to the rules, given the ones above it.
pub spec fn is_valid(statements: [Statement]) -> Bool {
  last = statements.last() else return true
  earlier = statements[..statements.size - 1]
  is_valid(earlier) and may_follow(earlier, last)
}

pub spec fn may_follow(earlier: [Statement], next: Statement) -> Bool {
  match next {
    :name(name, _) => values_named(earlier, name).is_empty()
    :top(_) => tops(earlier).is_empty()
    :heating(rate) => heatings(earlier).is_empty() and rate.ticks_per_hour > 0
    :cooling(rate) => coolings(earlier).is_empty() and rate.ticks_per_hour > 0
    :start(start) => declared_kiln(earlier) is some(kiln)
      and starts(earlier).is_empty()
      and steps(earlier).is_empty()
      and start.ticks <= kiln.top.ticks
    :step(step) => declared_kiln(earlier) is some(kiln)
      and temperature_after(earlier).ticks <= kiln.top.ticks
      and firing.is_allowed(kiln, temperature_after(earlier), step)
  }
}

spec fn declared_kiln(statements: [Statement]) -> Kiln? {
  Kiln {
    top: try tops(statements).first(),
    heating: try heatings(statements).first(),
    cooling: try coolings(statements).first(),
  }
}

pub spec fn temperature_after(statements: [Statement]) -> Temperature {
  last = statements.last() else return room
  match last {
    :start(now) | :step(:ramp(now, _)) | :step(:cool(now, _)) => now
    else => temperature_after(statements[..statements.size - 1])
  }
}
