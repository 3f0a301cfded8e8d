// The text that the command prints, for a curve, a controller's program, a warning or a rejection.
import printf
import unicode
import ./controller { Misfit, Program }
import ./firing { Curve, Point, Timing }
import ./schedule { Line, Rejection }
import ./show
import ./strays { Times }

// The schedule that a message is about.
pub data Source { name: Text, bytes: [u8] }

const use_timed = "if the controller takes a time for each ramp, use `--timed`"

// Each row is the moment when its step ends.
pub fn curve_table(curve: Curve) -> Text {
  claim never panics

  // Below the heading there's one row for each point, in order, beside the step that led to it.
  claim any unicode.format_table returned table { result == table }
  claim before unicode.format_table(rows, _) {
    rows.size == curve.points.size + 1
      and rows[0] == ["Elapsed", "°C", "°F", "After"]
      and every i, point in curve.points {
        cells = rows[i + 1]
        cells.size == 4
          and cells[0] == show.clock(point.elapsed)
          and cells[1] == show.reading(point.temperature, :celsius)
          and cells[2] == show.reading(point.temperature, :fahrenheit)
          and cells[3] == if i == 0 { "start" } else { describe(curve, i - 1) }
      }
  }

  var rows: List<List<Text>> = [["Elapsed", "°C", "°F", "After"], row(curve.points[0], "start")]
  for i in 0..curve.steps.size { rows.push(row(curve.points[i + 1], describe(curve, i))) }
  unicode.format_table(rows, [:right, :right, :right, :left])
}

fn row(point: Point, description: Str) -> List<Text> {
  celsius = show.reading(point.temperature, :celsius)
  fahrenheit = show.reading(point.temperature, :fahrenheit)
  [show.clock(point.elapsed), celsius, fahrenheit, description]
}

fn describe(curve: Curve, step: Size) -> Text {
  proved require step < curve.steps.size

  match curve.steps[step] {
    :ramp(_, timing) => describe_move("ramp", timing, curve.distance(step))
    :hold(time) => "hold for {show.clock(time)}"
    :cool(_, timing) => describe_move("cool", timing, curve.distance(step))
  }
}

fn describe_move(verb: Str, timing: Timing, distance: Int) -> Text {
  rate = show.rate(timing.slope(distance))
  match timing {
    :rate(_) => "{verb} at {rate}"
    :time(time) => "{verb} in {show.clock(time)} at {rate}"
  }
}

pub fn program_table(program: Program) -> Text {
  claim never panics

  // Below the heading there's one row for each segment, in order, with that segment's numbers.
  claim any unicode.format_table returned table { result == table }
  claim before unicode.format_table(rows, _) {
    rows.size == program.segments.size + 1 and every i, segment in program.segments {
      cells = rows[i + 1]
      cells.size == 5
        and cells[0].bytes == signed_decimal(i + 1)
        and match segment.pace {
          :per_hour(rate) => cells[1].bytes == signed_decimal(rate)
          :minutes(minutes) => cells[1] == show.hours_and_minutes(minutes)
        }
        and cells[2].bytes == signed_decimal(segment.target)
        and cells[3] == show.hours_and_minutes(segment.hold)
    }
  }

  degrees = "°{program.controller.scale.letter}"
  pace_heading = if program.controller.is_timed { Text("Ramp") } else { "{degrees}/h" }
  var rows: List<List<Text>> = [["Segment", pace_heading, degrees, "Hold", "Elapsed"]]
  elapsed = program.elapsed()
  for i, segment in program.segments {
    pace = match segment.pace {
      :per_hour(rate) => "{rate}"
      :minutes(minutes) => show.hours_and_minutes(minutes)
    }

    hold = show.hours_and_minutes(segment.hold)
    end = show.hours_and_minutes(elapsed[i])
    rows.push(["{i + 1}", pace, "{segment.target}", hold, end])
  }

  unicode.format_table(rows, [:right; 5])
}

pub fn rejection_message(source: Source, rejection: Rejection) -> Text {
  proved require rejection is not :at_line(line, _) or line.start <= source.bytes.size
  claim never panics

  match rejection {
    :at_line(line, message) => at_line(source, line, message)
    :no_steps => harmless("{source.name}: the schedule has no `ramp`, `hold` or `cool` step")
  }
}

pub fn misfit_message(misfit: Misfit) -> Text {
  claim never panics

  match misfit.reason {
    :too_many(needed, capacity) =>
      "the program needs {needed} segments, but the controller only holds {capacity}"
    :too_slow(rate, scale) => "this segment's rate of {show.slow_rate(rate, scale)} comes to 0 "
      + "in whole °{scale.letter}/h; {use_timed}"
  }
}

pub fn step_warning(source: Source, line: Line, times: Times, is_timed: Bool) -> Text {
  proved require line.start <= source.bytes.size
  claim never panics

  advice = if is_timed { "" } else { "; {use_timed}" }
  at_line(source, line, "warning: this step takes {both_times(times)}{advice}")
}

pub fn firing_warning(source: Source, times: Times) -> Text {
  claim never panics

  harmless("{source.name}: warning: the whole firing takes {both_times(times)}")
}

fn both_times(times: Times) -> Text {
  "{show.hours_and_minutes(times.written)} in the schedule, "
    + "but {show.hours_and_minutes(times.printed)} on the controller"
}

fn at_line(source: Source, line: Line, message: Str) -> Text {
  proved require line.start <= source.bytes.size

  quoted = "  {line.number} | {line.text_in(source.bytes).utf8_lossy()}"
  harmless("{source.name}:{line.number}: {message}") + "\n" + harmless(quoted)
}

// Schedules come from other people, so nothing that's quoted from one may act on the terminal.
fn harmless(line: Str) -> Text { printf.replace_control_chars(line.replace("\t", " ")) }
