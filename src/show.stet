// Writes quantities for people. Apart from a controller's program, degrees are only rounded here.
import ./units { Scale, Slope, Temperature, Time }

// A slope can be as little as 1.2 × 10^-26 °C/h from a rate, so this many places tell them apart.
const most_places = 26

type Places = Int where 1 <= it <= most_places

// The whole number that's nearest to n / d, with ties going away from zero.
spec fn nearest(n: Int, d: Int) -> Int {
  require d > 0

  if n < 0 { -((d - 2 * n) / (2 * d)) } else { (d + 2 * n) / (2 * d) }
}

spec fn written_tenths(tenths: Int) -> [u8] {
  size = if tenths < 0 { -tenths } else { tenths }
  (if tenths < 0 { ['-'] } else { [] })
    + signed_decimal(size / 10)
    + ['.']
    + zero_padded(size % 10, 1)
}

// It's made of two halves, since an Int's `pow` overflows past 10^18, and an i128 has no `pow`.
fn power_of_ten(places: Places) -> i128 { i128(10.pow(places / 2)) * 10.pow(places - places / 2) }

// Returns `ticks / divisor` as a number of degrees, with exactly this many decimal places.
fn degrees(ticks: i128, divisor: Int, scale: Scale, places: Places) -> Text {
  require divisor > 0

  // The whole degrees are kept apart, since even an i128 can't hold them with all of the places.
  one = power_of_ten(places)
  degree = i128(divisor) * scale.ticks_per_degree
  rounded = one.mul_div(ticks.abs() % degree, degree, :half_up) else never
  (carry, fraction) = if rounded == one { (1, i128(0)) } else { (0, rounded) }
  whole = ticks.abs() / degree + carry
  sign = if ticks < 0 and (whole > 0 or fraction > 0) { "-" } else { "" }
  "{sign}{whole}.{fraction.text().pad_start(places, '0')}"
}

// What a thermometer would read, as in "68.0".
pub fn reading(temperature: Temperature, scale: Scale) -> Text {
  // It's the nearest tenth of a degree, where F = 9/5 C + 32.
  spec above_freezing = temperature.ticks - 9 * 273_150_000
  claim result.bytes == written_tenths(match scale {
    :celsius => nearest(above_freezing, 900_000)
    :fahrenheit => nearest(above_freezing + 32 * 5_000_000, 500_000)
  })

  degrees(temperature.ticks - scale.zero, 1, scale, 1)
}

// A quantity that has degrees in it.
type Amount = temperature(Temperature) | rate(Slope)

fn Amount.in_scale(self, scale: Scale, places: Places) -> Text {
  text = match self {
    :temperature(it) => "{degrees(it.ticks - scale.zero, 1, scale, places)}°{scale.letter}"
    :rate(it) => {
      ticks = i128(it.ticks) * units.microseconds_per_hour
      "{degrees(ticks, it.microseconds, scale, places)}°{scale.letter}/h"
    }
  }

  text.without_trailing_zeros()
}

fn Amount.in_both_scales(self, places: Places) -> Text {
  "{@in_scale(:celsius, places)} ({@in_scale(:fahrenheit, places)})"
}

// The fewest decimal places, from `least` up, at which the two look different in all these scales.
fn places_to_tell_apart(a: Amount, b: Amount, scales: [Scale], least: Places = 1) -> Places {
  var places = least
  while places < most_places
      and scales.any(scale => a.in_scale(scale, places) == b.in_scale(scale, places)) {
    places += 1
  }

  places
}

// However slow a rate is, it only looks like zero if it is.
fn places_to_tell_from_zero(slope: Slope) -> Places {
  zero = Slope { ..slope, ticks: 0 }
  if slope == zero { 1 } else { places_to_tell_apart(:rate(slope), :rate(zero), Scale.all) }
}

// Nor does a rate that's under half a degree an hour in this scale look like a half.
fn places_to_tell_from_half(slope: Slope, scale: Scale) -> Places {
  least = places_to_tell_from_zero(slope)
  half = Slope { ticks: scale.ticks_per_degree, microseconds: 2 * units.microseconds_per_hour }
  is_under = i128(slope.ticks) * half.microseconds < i128(half.ticks) * slope.microseconds
  if is_under {
    places_to_tell_apart(:rate(slope), :rate(half), [scale], least)
  } else {
    least
  }
}

// They look different, so that a message never says that 1300°C is above 1300°C.
fn told_apart(a: Amount, b: Amount) -> (Text, Text) {
  places = places_to_tell_apart(a, b, Scale.all)
  (a.in_both_scales(places), b.in_both_scales(places))
}

pub fn temperatures(a: Temperature, b: Temperature) -> (Text, Text) {
  told_apart(:temperature(a), :temperature(b))
}

pub fn rates(a: Slope, b: Slope) -> (Text, Text) { told_apart(:rate(a), :rate(b)) }

// As in "100°C/h (180°F/h)".
pub fn rate(slope: Slope) -> Text {
  Amount.rate(slope).in_both_scales(places_to_tell_from_zero(slope))
}

// The same, for a rate that comes to 0 in whole degrees of this scale.
pub fn slow_rate(slope: Slope, scale: Scale) -> Text {
  Amount.rate(slope).in_both_scales(places_to_tell_from_half(slope, scale))
}

// Hours, minutes and seconds, to the nearest second, as in "26:05:00".
pub fn clock(time: Time) -> Text {
  require time.microseconds >= 0

  spec rounded = nearest(time.microseconds, 1_000_000)
  claim result.bytes
    == signed_decimal(rounded / 3600)
      + [':']
      + zero_padded(rounded % 3600 / 60, 2)
      + [':']
      + zero_padded(rounded % 60, 2)

  seconds = Int(i128(time.microseconds).div_round(1_000_000, :half_up) else never)
  "{seconds / 3600}:{(seconds / 60 % 60).zero_pad(2)}:{(seconds % 60).zero_pad(2)}"
}

// As in "0:05" or "112:30".
pub fn hours_and_minutes(minutes: i128) -> Text {
  require minutes >= 0
  claim result.bytes == signed_decimal(minutes / 60) + [':'] + zero_padded(minutes % 60, 2)

  "{minutes / 60}:{Int(minutes % 60).zero_pad(2)}"
}
