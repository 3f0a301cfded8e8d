// The model's quantities, and how it prints them. It holds every temperature and rate in
// ten-millionths of a degree Fahrenheit, in which six places of Celsius are exact too.
import big { Integer }

pub const million = 1_000_000
pub const freezing = 320_000_000
pub const absolute_zero = -4_596_700_000

// `millionth` and `zero` are in the model's units.
pub table Scale | letter: Str | millionth: Int | zero: Int {
  celsius       | "C"         | 18             | freezing
  fahrenheit    | "F"         | 10             | 0
}

// A rate of `above / below` an hour.
pub data Ratio { above: i128, below: Int = 1 }

// A time of exactly `above / below` hours.
pub data ExactTime { above: Int, below: Int }

pub fn ExactTime.of_microseconds(count: Int) -> ExactTime {
  ExactTime { above: count, below: 3600 * million }
}

pub fn ExactTime.of_minutes(count: Int) -> ExactTime { ExactTime { above: count, below: 60 } }

pub fn ExactTime.to_cover(distance: Int, per_hour: Int) -> ExactTime {
  ExactTime { above: distance, below: per_hour }
}

// The nearest minute to their sum.
pub fn summed_minutes(times: [ExactTime]) -> Int {
  var above = Integer.from_int(0), below = Integer.from_int(1)
  for time in times {
    above = above.mul_int(time.below).add(below.mul_int(time.above))
    below = below.mul_int(time.below)
  }

  above.mul_int(60).div_rounded(below, :half_up)?.to_int() else panic("it fits")
}

// In units of the last place, with ties going away from zero.
pub fn rounded(worth: i128, scale: Scale, places: Int, below: Int = 1) -> Int {
  one_degree = i128(scale.millionth) * million * below
  Int(worth.sign() * ((worth.abs() * 10.pow(places) + one_degree / 2) / one_degree))
}

pub fn Ratio.rounded(self, scale: Scale, places: Int) -> Int {
  rounded(@above, scale, places, @below)
}

pub fn Ratio.is_within(self, limit: Int?) -> Bool {
  @above <= i128(limit else return true) * @below
}

pub fn decimal_text(units: Int, places: Int) -> Text {
  digits = units.abs().zero_pad(places + 1)
  point = digits.size - places
  "{if units < 0 { "-" } else { "" }}{digits[..point]}.{digits[point..]}"
}

pub fn short_text(units: Int, places: Int) -> Text {
  decimal_text(units, places).without_trailing_zeros()
}

pub fn clock_text(microseconds: i128) -> Text {
  seconds = Int((microseconds + million / 2) / million)
  "{seconds / 3600}:{(seconds % 3600 / 60).zero_pad(2)}:{(seconds % 60).zero_pad(2)}"
}

pub fn minutes_text(minutes: Int) -> Text { "{minutes / 60}:{(minutes % 60).zero_pad(2)}" }

// If the rate is refused for being under a half in some scale, it has to look so in that scale.
pub fn rate_text(rate: Ratio, refused_in: Scale? = none) -> Text {
  if rate.above == 0 { return "0°C/h (0°F/h)" }
  var places = 1
  while Scale.all.any(scale => rate.rounded(scale, places) == 0) { places += 1 }
  if refused_in is some(scale) and rate.rounded(scale, 0) == 0 {
    while rate.rounded(scale, places) >= i128(5) * 10.pow(places - 1) { places += 1 }
  }

  celsius = short_text(rate.rounded(:celsius, places), places)
  "{celsius}°C/h ({short_text(rate.rounded(:fahrenheit, places), places)}°F/h)"
}

// The first `count` columns are lined up on the right, and any others are left as they are.
pub fn lined_up(rows: [List<Text>], count: Size) -> Text {
  widths = List.filled_by(count, column => rows.map(row => row[column].char_count()).max() else 0)
  var text = ""
  for row in rows {
    var cells = copy row
    for column, width in widths { cells[column] = cells[column].pad_start(width) }
    text += cells.join("  ") + "\n"
  }

  text
}
