// What an expression can be worth, and which kinds of value can be added or subtracted.
import ./units { Difference, OutOfRange, Rate, Temperature, Time, fit }

pub type Value = temperature(Temperature) | difference(Difference) | rate(Rate) | time(Time)

pub table Kind | noun: Str                  | example: Str {
  temperature  | "a temperature"            | "1000C"
  difference   | "a temperature difference" | "delta 10C"
  rate         | "a rate"                   | "100C/h"
  time         | "a time"                   | "15min"
}

pub fn Value.kind(self) -> Kind {
  match self {
    :temperature(_) => :temperature
    :difference(_) => :difference
    :rate(_) => :rate
    :time(_) => :time
  }
}

// The value in its kind's smallest unit.
fn Value.amount(self) -> Int {
  match self {
    :temperature(it) => it.ticks
    :difference(it) => it.ticks
    :rate(it) => it.ticks_per_hour
    :time(it) => it.microseconds
  }
}

pub type Operator = plus | minus

// The kind of the answer, or none if the operation has no meaning.
table result_kind(left: Kind, operator: Operator, right: Kind) -> Kind? {
  :temperature | :minus | :temperature => :difference
  :temperature | _      | :difference  => :temperature
  :difference  | _      | :difference  => :difference
  :rate        | _      | :rate        => :rate
  :time        | _      | :time        => :time
  _            | _      | _            => none
}

pub data Mismatch { left: Kind, operator: Operator, right: Kind }

pub fn Mismatch.message(self) -> Text {
  match (@left, @operator, @right) {
    (:temperature, :plus, :temperature) =>
      "can't add two temperatures; to raise one, add a difference, as in `1000C + delta 10C`"
    (:difference, :plus, :temperature) => "can't add a temperature to a temperature difference; "
      + "use `delta` if you meant a difference, as in `delta 10C`, or else put the temperature first"
    (_, :plus, _) => "can't add {@right.noun} to {@left.noun}"
    (_, :minus, _) => "can't subtract {@right.noun} from {@left.noun}"
  }
}

// The claims don't use `amount`, since they'd then share a slip in it.
spec fn size_of(value: Value) -> Int {
  match value {
    :temperature(it) => it.ticks
    :difference(it) => it.ticks
    :rate(it) => it.ticks_per_hour
    :time(it) => it.microseconds
  }
}

spec fn exact_answer(left: Int, operator: Operator, right: Int) -> Int {
  if operator is :plus { left + right } else { left - right }
}

spec fn are_alike(left: Value, right: Value) -> Bool {
  (left, right) is (:difference(_), :difference(_)) | (:rate(_), :rate(_)) | (:time(_), :time(_))
}

pub fn combine(left: Value, operator: Operator, right: Value) -> Value fails Mismatch | OutOfRange {
  // A temperature can't be added to anything, so a `delta` that's left out after `+` always shows.
  claim if operator is :plus and right is :temperature(_) { fails Mismatch }

  // Subtracting two temperatures gives their difference.
  claim if (left, operator, right) is (:temperature(a), :minus, :temperature(b)) {
    succeeds and result is :difference(gap) and gap.ticks == a.ticks - b.ticks
  }

  // A temperature plus or minus a difference is a temperature, unless no such temperature exists.
  claim if (left, right) is (:temperature(from), :difference(by)) {
    ticks = exact_answer(from.ticks, operator, by.ticks)
    if ticks < 0 {
      fails OutOfRange.below_absolute_zero
    } else if units.fits(ticks) {
      succeeds and result is :temperature(moved) and moved.ticks == ticks
    } else {
      fails OutOfRange.too_large
    }
  }

  // Two differences, two rates or two times give another of their kind.
  claim if are_alike(left, right) {
    if units.fits(exact_answer(size_of(left), operator, size_of(right))) {
      succeeds and are_alike(result, left)
    } else {
      fails OutOfRange.too_large
    }
  }

  // Every other sum is an error.
  claim (left, operator, right) is (:temperature(_), :minus, :temperature(_))
    or (left, right) is (:temperature(_), :difference(_))
    or are_alike(left, right)
    or fails Mismatch

  // Nothing is rounded.
  claim if succeeds {
    size_of(result) == exact_answer(size_of(left), operator, size_of(right))
  }

  kind = result_kind(left.kind(), operator, right.kind())
    else fail Mismatch { left: left.kind(), operator, right: right.kind() }

  exact = match operator {
    :plus => i128(left.amount()) + right.amount()
    :minus => i128(left.amount()) - right.amount()
  }

  match kind {
    :temperature => :temperature(Temperature.of_ticks(exact))
    :difference => :difference(Difference { ticks: fit(exact) })
    :rate => :rate(Rate { ticks_per_hour: fit(exact) })
    :time => :time(Time { microseconds: fit(exact) })
  }
}
