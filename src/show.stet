// Writes quantities for people. Apart from a controller's program, degrees are only rounded here.
import ./units { Scale, Slope, Temperature, Time }

// A slope can be as little as 1.2 × 10^-26 °C/h from a rate, so this many places tell them apart.
const most_places = 26

type Places = Int where 1 <= it <= most_places

// The whole number that's nearest to n / d, with ties going away from zero.
spec fn nearest(n: Int, d: Int) -> Int {
  require d > 0

  if n < 0 { -((d - 2 * n) / (2 * d)) } else { (d + 2 * n) / (2 * d) }
}

spec fn written_tenths(tenths: Int) -> [u8] {
  size = if tenths < 0 { -tenths } else { tenths }
  (if tenths < 0 { ['-'] } else { [] })
    + signed_decimal(size / 10)
    + ['.']
    + zero_padded(size % 10, 1)
}

// Returns `ticks / divisor` as a number of degrees, with exactly this many decimal places.
fn degrees(ticks: i128, divisor: Int, scale: Scale, places: Places) -> Text {
  require divisor > 0

  // The whole degrees are kept apart, since even an i128 can't hold them with all of the places.
  one = i128(10.pow(places / 2)) * 10.pow(places - places / 2)
  degree = i128(divisor) * scale.ticks_per_degree
  rounded = one.mul_div(ticks.abs() % degree, degree, :half_up) else never
  (carry, fraction) = if rounded == one { (1, i128(0)) } else { (0, rounded) }
  whole = ticks.abs() / degree + carry
  sign = if ticks < 0 and (whole > 0 or fraction > 0) { "-" } else { "" }
  "{sign}{whole}.{fraction.text().pad_start(places, '0')}"
}

// What a thermometer would read, as in "68.0".
pub fn reading(temperature: Temperature, scale: Scale) -> Text {
  // It's the nearest tenth of a degree, where F = 9/5 C + 32.
  spec above_freezing = temperature.ticks - 9 * 273_150_000
  claim result.bytes == written_tenths(match scale {
    :celsius => nearest(above_freezing, 900_000)
    :fahrenheit => nearest(above_freezing + 32 * 5_000_000, 500_000)
  })

  degrees(temperature.ticks - scale.zero, 1, scale, 1)
}

// A quantity that has degrees in it.
type Amount = temperature(Temperature) | rate(Slope)

fn Amount.in_scale(self, scale: Scale, places: Places) -> Text {
  text = match self {
    :temperature(it) => "{degrees(it.ticks - scale.zero, 1, scale, places)}°{scale.letter}"
    :rate(it) => {
      ticks = i128(it.ticks) * units.microseconds_per_hour
      "{degrees(ticks, it.microseconds, scale, places)}°{scale.letter}/h"
    }
  }

  text.without_trailing_zeros()
}

fn Amount.in_both_scales(self, places: Places) -> Text {
  "{@in_scale(:celsius, places)} ({@in_scale(:fahrenheit, places)})"
}

// As many decimal places as it takes for the two to look different, so that a message never says
// that 1300°C is above 1300°C.
fn places_between(a: Amount, b: Amount) -> Places {
  var places: Places = 1
  while places < most_places
      and Scale.all.any(scale => a.in_scale(scale, places) == b.in_scale(scale, places)) {
    places += 1
  }

  places
}

fn told_apart(a: Amount, b: Amount) -> (Text, Text) {
  places = places_between(a, b)
  (a.in_both_scales(places), b.in_both_scales(places))
}

pub fn temperatures(a: Temperature, b: Temperature) -> (Text, Text) {
  told_apart(:temperature(a), :temperature(b))
}

pub fn rates(a: Slope, b: Slope) -> (Text, Text) { told_apart(:rate(a), :rate(b)) }

// As in "100°C/h (180°F/h)". However slow a rate is, it only looks like zero if it is.
pub fn rate(slope: Slope) -> Text { Amount.rate(slope).in_both_scales(places_for(slope)) }

fn places_for(slope: Slope) -> Places {
  level = Slope { ..slope, ticks: 0 }
  if slope == level { 1 } else { places_between(:rate(slope), :rate(level)) }
}

// The same, but a rate that's under half a degree an hour in this scale never looks like a half.
pub fn slow_rate(slope: Slope, scale: Scale) -> Text {
  half = Slope { ticks: scale.ticks_per_degree, microseconds: 2 * units.microseconds_per_hour }
  is_under = i128(slope.ticks) * half.microseconds < i128(half.ticks) * slope.microseconds
  var places = places_for(slope)
  while is_under
      and places < most_places
      and Amount.rate(slope).in_scale(scale, places) == Amount.rate(half).in_scale(scale, places) {
    places += 1
  }

  Amount.rate(slope).in_both_scales(places)
}

// Hours, minutes and seconds, to the nearest second, as in "26:05:00".
pub fn clock(time: Time) -> Text {
  require time.microseconds >= 0

  spec rounded = nearest(time.microseconds, 1_000_000)
  claim result.bytes
    == signed_decimal(rounded / 3600)
      + [':']
      + zero_padded(rounded % 3600 / 60, 2)
      + [':']
      + zero_padded(rounded % 60, 2)

  seconds = Int(i128(time.microseconds).div_round(1_000_000, :half_up) else never)
  "{seconds / 3600}:{(seconds / 60 % 60).zero_pad(2)}:{(seconds % 60).zero_pad(2)}"
}

// As in "0:05" or "112:30".
pub fn hours_and_minutes(minutes: i128) -> Text {
  require minutes >= 0
  claim result.bytes == signed_decimal(minutes / 60) + [':'] + zero_padded(minutes % 60, 2)

  "{minutes / 60}:{Int(minutes % 60).zero_pad(2)}"
}
