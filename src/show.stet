// Writes quantities for people. Apart from a controller's program, degrees are only rounded here.
import ./units { Rate, Scale, Temperature, Time }

// With seven places, even one tick shows.
type Places = Int where 1 <= it <= 7

// The whole number that's nearest to n / d, with ties going away from zero.
spec fn nearest(n: Int, d: Int) -> Int {
  require d > 0

  if n < 0 { -((d - 2 * n) / (2 * d)) } else { (d + 2 * n) / (2 * d) }
}

spec fn written_tenths(tenths: Int) -> [u8] {
  size = if tenths < 0 { -tenths } else { tenths }
  (if tenths < 0 { ['-'] } else { [] })
    + signed_decimal(size / 10)
    + ['.']
    + zero_padded(size % 10, 1)
}

// Returns a number of degrees, with exactly this many decimal places.
fn degrees(ticks: Int, scale: Scale, places: Places) -> Text {
  one = 10.pow(places)
  rounded = (i128(ticks) * one).div_round(scale.ticks_per_degree, :half_up) else never
  sign = if rounded < 0 { "-" } else { "" }
  "{sign}{rounded.abs() / one}.{Int(rounded.abs() % one).zero_pad(places)}"
}

// What a thermometer would read, as in "68.0".
pub fn reading(temperature: Temperature, scale: Scale) -> Text {
  // It's the nearest tenth of a degree, where F = 9/5 C + 32.
  spec above_freezing = temperature.ticks - 9 * 273_150_000
  claim result.bytes == written_tenths(match scale {
    :celsius => nearest(above_freezing, 900_000)
    :fahrenheit => nearest(above_freezing + 32 * 5_000_000, 500_000)
  })

  degrees(temperature.ticks - scale.zero, scale, 1)
}

// A quantity that has degrees in it.
type Amount = temperature(Temperature) | rate(Rate)

fn Amount.in_scale(self, scale: Scale, places: Places) -> Text {
  text = match self {
    :temperature(it) => "{degrees(it.ticks - scale.zero, scale, places)}°{scale.letter}"
    :rate(it) => "{degrees(it.ticks_per_hour, scale, places)}°{scale.letter}/h"
  }

  text.without_trailing_zeros()
}

fn Amount.in_both_scales(self, places: Places) -> Text {
  "{@in_scale(:celsius, places)} ({@in_scale(:fahrenheit, places)})"
}

// Uses as many decimal places as it takes for the two to look different, so that a message never
// says that 1300°C is above 1300°C.
fn told_apart(a: Amount, b: Amount) -> (Text, Text) {
  var places: Places = 1
  while places < 7
      and Scale.all.any(scale => a.in_scale(scale, places) == b.in_scale(scale, places)) {
    places += 1
  }

  (a.in_both_scales(places), b.in_both_scales(places))
}

pub fn temperatures(a: Temperature, b: Temperature) -> (Text, Text) {
  told_apart(:temperature(a), :temperature(b))
}

pub fn rates(a: Rate, b: Rate) -> (Text, Text) { told_apart(:rate(a), :rate(b)) }

// As in "100°C/h (180°F/h)". However slow a rate is, it doesn't look like zero.
pub fn rate(rate: Rate) -> Text { rates(rate, Rate { ticks_per_hour: 0 }).0 }

// Hours, minutes and seconds, to the nearest second, as in "26:05:00".
pub fn clock(time: Time) -> Text {
  require time.microseconds >= 0

  spec rounded = nearest(time.microseconds, 1_000_000)
  claim result.bytes
    == signed_decimal(rounded / 3600)
      + [':']
      + zero_padded(rounded % 3600 / 60, 2)
      + [':']
      + zero_padded(rounded % 60, 2)

  seconds = Int(i128(time.microseconds).div_round(1_000_000, :half_up) else never)
  "{seconds / 3600}:{(seconds / 60 % 60).zero_pad(2)}:{(seconds % 60).zero_pad(2)}"
}

// As in "0:05" or "112:30".
pub fn hours_and_minutes(minutes: i128) -> Text {
  require minutes >= 0
  claim result.bytes == signed_decimal(minutes / 60) + [':'] + zero_padded(minutes % 60, 2)

  "{minutes / 60}:{Int(minutes % 60).zero_pad(2)}"
}
