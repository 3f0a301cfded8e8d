// Adds up times exactly, and rounds the total to a minute.
//
// A third of a minute and a sixth make exactly a half, which has to go up, and no fixed unit holds
// every such time. But an exact total grows with each new denominator. So a Total is estimated in
// femtoseconds, and is only worked out exactly when it's too near a half minute for that to decide.
import big { Integer, Nat }

const femtoseconds_per_minute = 60_000_000_000_000_000

pub data Hours { numerator: Int, denominator: Int } where numerator >= 0, denominator > 0

// A half goes upward.
pub fn Hours.nearest_minute(self) -> i128 {
  claim result == (120 * @numerator + @denominator).floor_div(2 * @denominator)

  (i128(@numerator) * 60).div_round(@denominator, :half_up) else never
}

pub type Total {
  pub readonly terms: List<Hours> = [],
  whole_hours: i128 = 0,

  // What the terms have beyond their whole hours. Each was rounded down by less than one.
  femtoseconds: i128 = 0,

  // The same without rounding, for as many of the terms as it has been needed.
  exact: Exact = Exact {},
}
  claim @whole_hours * 3_600_000_000_000_000_000 + @femtoseconds == femtoseconds_in(@terms)
  claim 0 <= @whole_hours <= @terms.size * Int.max_value()
  claim 0 <= @femtoseconds <= @terms.size * 3_600_000_000_000_000_000
  claim @exact.term_count <= @terms.size

// With each term rounded down.
pub spec fn femtoseconds_in(terms: [Hours]) -> Int {
  terms.sum(term => term.numerator * 3_600_000_000_000_000_000 / term.denominator)
}

// It's the nearest minute to their sum, give or take a femtosecond for each term.
pub spec fn is_nearest_minute_to_sum(minutes: Int, terms: [Hours]) -> Bool {
  error = minutes * 60_000_000_000_000_000 - femtoseconds_in(terms)
  minutes >= 0 and -30_000_000_000_000_000 < error <= 30_000_000_000_000_000 + terms.size
}

pub fn Total.new() -> Total { Total {} }

pub fn Total.add(edit self, term: Hours) {
  claim @terms == old @terms + [term]

  rest = i128(term.numerator % term.denominator)
  @whole_hours += term.numerator / term.denominator
  @femtoseconds += rest * 60 * femtoseconds_per_minute / term.denominator
  @terms.push(term)
}

// A half goes upward.
pub fn Total.nearest_minute(edit self) -> i128 {
  claim never panics
  claim @terms == old @terms and is_nearest_minute_to_sum(result, @terms)

  low = minutes_in(@femtoseconds)
  high = minutes_in(@femtoseconds + @terms.size)
  if low == high { return @whole_hours * 60 + low }

  for term in @terms[@exact.term_count..] { @exact.add_rest_of(term) }
  @whole_hours * 60 + if @exact.rounds_up_to(Int(high)) { high } else { low }
}

fn minutes_in(femtoseconds: i128) -> i128 {
  (femtoseconds + femtoseconds_per_minute / 2) / femtoseconds_per_minute
}

// A number of hours.
type Exact {
  numerator: Integer = Integer.from_int(0),
  denominator: Integer = Integer.from_int(1),
  term_count: Size = 0,
}

fn Exact.add_rest_of(edit self, term: Hours) {
  rest = term.numerator % term.denominator
  divisor = Nat.from_u64(u64(term.denominator))
  division = @denominator.magnitude.long_div_rem(divisor) else never
  if division.remainder.is_zero() {
    @numerator = @numerator.add(division.quotient.to_integer().mul_int(rest))
  } else {
    @numerator = @numerator.mul_int(term.denominator).add(@denominator.mul_int(rest))
    @denominator = @denominator.mul_int(term.denominator)
  }

  @term_count += 1
}

// Whether it's no more than half a minute short of this many minutes.
fn Exact.rounds_up_to(self, minutes: Int) -> Bool {
  @numerator.mul_int(120).compare(@denominator.mul_int(2 * minutes - 1)) >= 0
}
