// Writes generated schedules in a mix of scales, and compares what's printed with a model that
// works in whole degrees Celsius and whole seconds, and shares no code with the program.
import ./report
import ./schedule

// These lie on both sides of the kiln's limits, and give whole degrees Fahrenheit and whole
// seconds.
table Target | celsius: Int {
  frost      | -5
  room       | 20
  warm       | 600
  top        | 1300
  over       | 1305
}

table Speed | celsius: Int {
  slow      | 50
  gentle    | 150
  cooling   | 200
  heating   | 300
  over      | 360
}

type Spelling = celsius | fahrenheit | celsius_sum | fahrenheit_sum

type Move =
  | toward(Target, Spelling, Speed, Spelling)  // a ramp or a cool, whichever gets there
  | ramp(Target, Spelling, Speed, Spelling)
  | cool(Target, Spelling, Speed, Spelling)
  | hold(minutes: u8)
  | comment

fn temperature_text(celsius: Int, spelling: Spelling) -> Text {
  match spelling {
    :celsius => "{celsius}C"
    :fahrenheit => "{celsius * 9 / 5 + 32}F"
    :celsius_sum => "{celsius + 10}C - delta 18F"
    :fahrenheit_sum => "50F + ({celsius * 9 / 5 + 32}F - 10C)"
  }
}

fn rate_text(celsius: Int, spelling: Spelling) -> Text {
  match spelling {
    :celsius => "{celsius}C/h"
    :fahrenheit => "{celsius * 9 / 5}F/h"
    :celsius_sum => "{celsius + 100}C/h - 3F/min"
    :fahrenheit_sum => "{celsius * 9 / 5 - 108}F/h + 1C/min"
  }
}

fn clock_text(seconds: Int) -> Text {
  "{seconds / 3600}:{(seconds % 3600 / 60).zero_pad(2)}:{(seconds % 60).zero_pad(2)}"
}

type Model {
  lines: List<Text>,
  rows: List<Text> = ["Elapsed °C °F After", "0:00:00 20.0 68.0 start"],
  seconds: Int = 0,
  celsius: Int = 20,
  first_bad_line: Int? = none,
}

fn Model.add(edit self, move: Move) {
  match move {
    :comment => @lines.push("# ramp to 9999C at 9999C/h")
    :hold(minutes) => {
      @lines.push("hold for {minutes}min")
      @arrive(Int(minutes) * 60, @celsius, "hold for {clock_text(Int(minutes) * 60)}")
    }
    :toward(target, a, speed, b) | :ramp(target, a, speed, b) | :cool(target, a, speed, b) => {
      to = target.celsius
      rate = speed.celsius
      is_ramp = move is :ramp(_, _, _, _) or (move is :toward(_, _, _, _) and to > @celsius)
      verb = if is_ramp { "ramp" } else { "cool" }
      @lines.push("{verb} to {temperature_text(to, a)} at {rate_text(rate, b)}")

      is_fine = if is_ramp {
        @celsius <= to <= 1300 and rate <= 300
      } else {
        to <= @celsius and rate <= 200
      }

      if not is_fine and @first_bad_line is none { @first_bad_line = @lines.size }
      @arrive((to - @celsius).abs() * 3600 / rate, to, "{verb} at {rate}°C/h ({rate * 9 / 5}°F/h)")
    }
  }
}

fn Model.arrive(edit self, seconds: Int, celsius: Int, description: Str) {
  @seconds += seconds
  @celsius = celsius
  @rows.push("{clock_text(@seconds)} {celsius}.0 {celsius * 9 / 5 + 32}.0 {description}")
}

fn with_limits(spelling: Spelling) -> Model {
  Model {
    lines: [
      "kiln top {temperature_text(1300, spelling)}",
      "kiln heating {rate_text(300, spelling)}",
      "kiln cooling {rate_text(200, spelling)}",
    ],
  }
}

fn expect_agreement(model: Model) {
  source = model.lines.join("\n")
  if model.first_bad_line is some(number) {
    expect schedule.run(source) fails :at_line(found, line, _)
      and found == number
      and line == model.lines[number - 1]
  } else if model.rows.size == 2 {
    expect schedule.run(source) fails :no_steps
  } else {
    table = report.curve_table(schedule.run(source))
    expect table.lines().map(line => line.words().list().join(" ")) == model.rows
  }
}

test "any schedule gives the model's curve or its first bad line" (
  limits: Spelling,
  moves: List<Move>,
) {
  var model = with_limits(limits)
  for move in moves { model.add(move) }
  expect_agreement(model)
}

// Most long schedules have a bad line, so this leaves those lines out to reach long curves too.
test "a valid schedule gives the model's curve" (limits: Spelling, moves: List<Move>) {
  var model = with_limits(limits)
  for move in moves {
    var longer = copy model
    longer.add(move)
    if longer.first_bad_line is none { model = longer }
  }

  expect_agreement(model)
}
