// kiln [--controller SCALE [--timed] [--segments N]] FILE
//
// Exits with 0 if the curve or the program was printed, 1 if the schedule was rejected, 2 for a bad
// command line or a file that can't be read, and 3 if output was lost.
import cli
import io
import ./controller { Controller, Program }
import ./literal
import ./report { Source }
import ./schedule
import ./strays

// Checks a kiln firing schedule, and prints its curve as elapsed times and temperatures.
data Options {
  file: cli.FileOrDash,  // the schedule, or - for standard input
  scale: ScaleLetter?,  // print the program for a controller in C or F, and not the curve
  timed: Bool,  // give the program a time to reach each target, in place of a rate
  segments: controller.Capacity?,  // reject a program that has more than N segments
}
  where scale is not none or not timed, "--timed needs --controller",
    scale is not none or segments is none, "--segments needs --controller"

Options is cli.Cli {
  file as "FILE", scale as "--controller SCALE", segments as "--segments N"
}

type ScaleLetter = Text where literal.scale_named(it) is not none, "has to be C or F"

fn Options.controller(self) -> Controller? {
  claim (result is none) == (@scale is none)
  claim if result is some(it) { it.is_timed == @timed and it.capacity == @segments }

  scale = literal.scale_named(try @scale) else never
  Controller { scale, is_timed: @timed, capacity: @segments }
}

fn main() -> u8 {
  // Apart from the help, nothing is printed until the whole schedule has been accepted.
  claim before io.write_stdout(_) { schedule.run returned _ }
  claim never uses Stdout except [io.write_stdout, cli.read, cli.report]

  // The schedule is all that was read, and a program is made from its curve, as the options ask.
  claim before schedule.run(given) {
    any io.Reader.read_all returned input { given == input }
  }

  claim before Program.new(curve, wanted) {
    Options.controller returned some(wanted)
      and any schedule.run(_) returned accepted { curve == accepted.curve }
  }

  // What's printed, once, is that program's table, or the curve's if there's no controller.
  claim before io.write_stdout(text) {
    not io.write_stdout called
      and if Options.controller returned none {
        any schedule.run(_) returned accepted { text == report.curve_table(accepted.curve).bytes }
      } else {
        any Program.new returned program { text == report.program_table(program).bytes }
      }
  }

  // Input that has been read is always run, and only a table or the help ends in success.
  claim after io.Reader.read_all returned _ { schedule.run called }
  claim if result == 0 { io.write_stdout returned _ or cli.report returned 0 }

  // A rejection is always reported.
  claim after schedule.run(_) failed rejection {
    any report.rejection_message(_, given) returned message {
      given == rejection and io.print_error(message) called
    }
  }

  // So is a program that the controller can't take, at the line of the step that's at fault.
  claim after Program.new(_, _) failed _ {
    any report.rejection_message(_, _) returned message { io.print_error(message) called }
  }

  claim before report.rejection_message(_, given) {
    schedule.run failed _
      or any Program.new(_, _) failed misfit {
        any schedule.run(_) returned accepted {
          given is :at_line(line, _) and accepted.step_lines.get(misfit.step) == line
        }
      }
  }

  // A program that has been written is always checked for warnings, and nothing else is.
  claim after Program.new(_, _) returned _ { warn called or io.write_stdout failed _ }
  claim before warn(_, checked, program) {
    io.write_stdout returned _ and schedule.run returned checked and Program.new returned program
  }

  claim never uses report.step_warning except [warn]
  claim never uses report.firing_warning except [warn]

  // A message quotes its line from the schedule that was read.
  claim before reject(quoted, _) {
    any io.Reader.read_all returned input { quoted.bytes == input }
  }

  claim before warn(quoted, _, _) {
    any io.Reader.read_all returned input { quoted.bytes == input }
  }

  // The exit code says whether the schedule was rejected, and whether its table was written.
  claim if schedule.run failed _ or Program.new failed _ { result == 1 }
  claim after schedule.run(_) returned _ { io.write_stdout called or Program.new failed _ }
  claim if io.write_stdout returned _ { result == 0 }
  claim if io.write_stdout failed _ { result == 3 }

  options = cli.read<Options>("kiln") catch e { return cli.report(e) }
  file = options.file
  bytes = io.reader_or_stdin(file.path()).read_all() catch e { return io.report(2, "kiln: {e}") }
  source = Source { name: name_of(file), bytes }
  accepted = schedule.run(bytes) catch rejection { return reject(source, rejection) }
  wanted = options.controller() else return print("curve", report.curve_table(accepted.curve))
  program = Program.new(accepted.curve, wanted) catch misfit {
    return reject(source, :at_line(accepted.step_lines[misfit.step], report.misfit_message(misfit)))
  }

  exit_code = print("program", report.program_table(program))
  if exit_code == 0 { warn(source, accepted, program) }
  exit_code
}

fn warn(source: Source, accepted: schedule.Schedule, program: Program) {
  proved require every segment in program.segments { segment.step < accepted.curve.steps.size }
  proved require every line in accepted.step_lines { line.start <= source.bytes.size }

  // There's one message for each stray that's found in this program, and no other.
  claim any strays.find(curve, checked) returned found {
    curve == accepted.curve and checked == program and io.print_error.calls.size == found.size
  }

  claim before io.print_error(message) {
    any strays.find returned found {
      found.get(io.print_error.calls.size) is some(stray) and match stray {
        :step(index, times) => last report.step_warning(_, line, given, _) returned text
          and message == text
          and given == times
          and accepted.step_lines.get(index) == line
        :firing(times) =>
          last report.firing_warning(_, given) returned text and message == text and given == times
      }
    }
  }

  is_timed = program.controller.is_timed
  for stray in strays.find(accepted.curve, program) {
    io.print_error(match stray {
      :step(index, times) =>
        report.step_warning(source, accepted.step_lines[index], times, is_timed)
      :firing(times) => report.firing_warning(source, times)
    })
  }
}

fn reject(source: Source, rejection: schedule.Rejection) -> u8 {
  proved require rejection is not :at_line(line, _) or line.start <= source.bytes.size

  io.print_error(report.rejection_message(source, rejection))
  1
}

fn name_of(file: cli.FileOrDash) -> Text {
  if file.path() is none { "<stdin>" } else { file.text() }
}

fn print(noun: Literal, table: Str) -> u8 {
  io.write_stdout(table) catch e { return io.report(3, "kiln: the {noun} is incomplete: {e}") }
  0
}
