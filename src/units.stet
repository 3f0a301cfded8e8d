// The four kinds of quantity in a schedule, and how they're made from the numbers that it holds.
//
// Degrees are counted in ticks. A millionth of a degree is 9 ticks in Celsius and 5 in Fahrenheit,
// so any number in either scale is a whole number of ticks, and converting never rounds.

// A number as a schedule writes it.
pub type Number = Decimal(6)

const units_in_one = 1_000_000  // This is the Number 1, in its own units.

// `zero` is the scale's zero, in ticks above absolute zero.
pub table Scale | letter: Str | ticks_per_degree: Int | zero: Int {
  celsius       | "C"         | 9_000_000             | 2_458_350_000  // 273.15 degrees
  fahrenheit    | "F"         | 5_000_000             | 2_298_350_000  // 459.67 degrees
}

pub table TimeUnit | seconds: Int {
  hour             | 3600
  minute           | 60
  second           | 1
}

// Counted up from absolute zero.
pub data Temperature { ticks: Int } where ticks >= 0

pub data Difference { ticks: Int }
pub data Rate { ticks_per_hour: Int }
pub data Time { microseconds: Int }

pub const microseconds_per_hour = 3_600_000_000

// So many ticks in so long. Unlike a Rate, it can hold any distance over any time without rounding.
pub data Slope { ticks: Int, microseconds: Int } where microseconds > 0

pub fn Rate.slope(self) -> Slope {
  Slope { ticks: @ticks_per_hour, microseconds: microseconds_per_hour }
}

pub table OutOfRange  | message: Str {
  below_absolute_zero | "this temperature is below absolute zero"
  too_large           | "this value is too large to work with"
}

// Brings an exact result back to the size that a quantity holds.
pub fn fit(exact: i128) -> Int { Int.of(exact) else fail OutOfRange.too_large }

pub fn Temperature.of_ticks(ticks: i128) -> Temperature {
  if ticks < 0 { fail OutOfRange.below_absolute_zero }
  Temperature { ticks: fit(ticks) }
}

fn ticks_in(degrees: Number, scale: Scale) -> i128 {
  i128(degrees.units) * (scale.ticks_per_degree / units_in_one)
}

// The claims have their own copy of each figure, so that a slip in a table can't go unnoticed.
spec fn exact_rise(degrees: Number, scale: Scale) -> Int {
  match scale {
    :celsius => 9 * degrees.units
    :fahrenheit => 5 * degrees.units
  }
}

spec fn absolute_zero(scale: Scale) -> Number {
  match scale {
    :celsius => -273.15
    :fahrenheit => -459.67
  }
}

spec fn seconds_in(unit: TimeUnit) -> Int {
  match unit {
    :hour => 60 * 60
    :minute => 60
    :second => 1
  }
}

// Whether a quantity can hold this many of its smallest unit.
pub spec fn fits(exact: Int) -> Bool { Int.min_value() <= exact <= Int.max_value() }

pub fn temperature(degrees: Number, scale: Scale) -> Temperature {
  spec exact = exact_rise(degrees, scale) - exact_rise(absolute_zero(scale), scale)
  claim if degrees < absolute_zero(scale) {
    fails :below_absolute_zero
  } else if fits(exact) {
    succeeds and result.ticks == exact
  } else {
    fails :too_large
  }

  Temperature.of_ticks(scale.zero + ticks_in(degrees, scale))
}

pub fn difference(degrees: Number, scale: Scale) -> Difference {
  spec exact = exact_rise(degrees, scale)
  claim if fits(exact) { succeeds and result.ticks == exact } else { fails :too_large }

  Difference { ticks: fit(ticks_in(degrees, scale)) }
}

pub fn rate(degrees: Number, scale: Scale, per: TimeUnit) -> Rate {
  spec exact = exact_rise(degrees, scale) * 3600 / seconds_in(per)
  claim if fits(exact) { succeeds and result.ticks_per_hour == exact } else { fails :too_large }

  Rate { ticks_per_hour: fit(ticks_in(degrees, scale) * (TimeUnit.hour.seconds / per.seconds)) }
}

pub fn time(count: Number, unit: TimeUnit) -> Time {
  spec exact = count.units * seconds_in(unit)
  claim if fits(exact) { succeeds and result.microseconds == exact } else { fails :too_large }

  Time { microseconds: fit(i128(count.units) * unit.seconds) }
}

// Temperatures in the two scales are as far apart as F = 9/5 C + 32 says.
pub proof fn temperatures_convert(c: Number, f: Number) {
  require temperature(c, :celsius) succeeds, temperature(f, :fahrenheit) succeeds

  claim temperature(c, :celsius).ticks - temperature(f, :fahrenheit).ticks
    == 9 * c.units + 5 * Number(32).units - 5 * f.units
}

// Differences go by F = 9/5 C, with no offset.
pub proof fn differences_convert(c: Number, f: Number) {
  require difference(c, :celsius) succeeds, difference(f, :fahrenheit) succeeds

  claim difference(c, :celsius).ticks - difference(f, :fahrenheit).ticks
    == 9 * c.units - 5 * f.units
}

// A rate is its rise, once for each unit of time in an hour.
pub proof fn rates_convert_like_rises(degrees: Number, scale: Scale, per: TimeUnit) {
  require rate(degrees, scale, per) succeeds

  claim rate(degrees, scale, per).ticks_per_hour * per.seconds
    == difference(degrees, scale).ticks * 3600
}

// Nothing that a potter could mean is refused, whatever a quantity is stored in.
pub proof fn real_quantities_are_accepted(n: Number, scale: Scale, unit: TimeUnit) {
  require -100_000_000 <= n <= 100_000_000

  claim if n >= absolute_zero(scale) { temperature(n, scale) succeeds }
  claim difference(n, scale) succeeds
  claim rate(n, scale, unit) succeeds
  claim time(n, unit) succeeds
}

// Nobody gets a different answer, or a refusal, for having written in the other scale.
pub proof fn the_scale_makes_no_difference(c: Number, f: Number, per: TimeUnit) {
  claim if 5 * (f.units - Number(32).units) == 9 * c.units {
    if temperature(c, :celsius) returns same {
      temperature(f, :fahrenheit) == same
    } else {
      temperature(f, :fahrenheit) fails _
    }
  }

  claim if 5 * f.units == 9 * c.units {
    if difference(c, :celsius) returns same {
      difference(f, :fahrenheit) == same
    } else {
      difference(f, :fahrenheit) fails _
    }
  }

  claim if 5 * f.units == 9 * c.units {
    if rate(c, :celsius, per) returns same {
      rate(f, :fahrenheit, per) == same
    } else {
      rate(f, :fahrenheit, per) fails _
    }
  }
}
