// kiln [--controller SCALE [--timed] [--segments N]] FILE
//
// Exits with 0 if the curve or the program was printed, 1 if the schedule was rejected, 2 for a bad
// command line or a file that can't be read, and 3 if output was lost.
import cli
import io
import ./controller { Controller, Program }
import ./literal
import ./report
import ./schedule

// Checks a kiln firing schedule, and prints its curve as elapsed times and temperatures.
data Options {
  file: cli.FileOrDash,  // the schedule, or - for standard input
  scale: ScaleLetter?,  // print the program for a controller in C or F, and not the curve
  timed: Bool,  // give the program a time to reach each target, in place of a rate
  segments: controller.Capacity?,  // reject a program that has more than N segments
}
  where scale is not none or not timed, "--timed needs --controller",
    scale is not none or segments is none, "--segments needs --controller"

Options is cli.Cli {
  file as "FILE", scale as "--controller SCALE", segments as "--segments N"
}

type ScaleLetter = Text where literal.scale_named(it) is not none, "has to be C or F"

fn Options.controller(self) -> Controller? {
  scale = literal.scale_named(try @scale) else never
  Controller { scale, is_timed: @timed, capacity: @segments }
}

fn main() -> u8 {
  // Apart from the help, nothing is printed until the whole schedule has been accepted.
  claim before io.write_stdout(_) { schedule.run returned _ }
  claim never uses Stdout except [io.write_stdout, cli.read, cli.report]

  // The schedule is all that was read, and what's printed is its curve's table, once.
  claim before schedule.run(source) {
    any io.Reader.read_all returned input { source == input }
  }

  claim before io.write_stdout(text) {
    not io.write_stdout called
      and any schedule.run(_) returned accepted { text == report.curve_table(accepted.curve).bytes }
  }

  // Input that has been read is always run, and only a curve or the help ends in success.
  claim after io.Reader.read_all returned _ { schedule.run called }
  claim if result == 0 { io.write_stdout returned _ or cli.report returned 0 }

  // A rejection is always reported.
  claim after schedule.run(_) failed rejection {
    any report.rejection_message(_, given) returned message {
      given == rejection and io.print_error(message) called
    }
  }

  // The exit code says whether the schedule was rejected, and whether its table was written.
  claim if schedule.run failed _ { result == 1 }
  claim after schedule.run(_) returned _ { io.write_stdout called }
  claim if io.write_stdout returned _ { result == 0 }
  claim if io.write_stdout failed _ { result == 3 }

  options = cli.read<Options>("kiln") catch e { return cli.report(e) }
  file = options.file
  source = io.reader_or_stdin(file.path()).read_all() catch e { return io.report(2, "kiln: {e}") }
  accepted = schedule.run(source) catch rejection { return reject(file, rejection) }
  wanted = options.controller() else return print("curve", report.curve_table(accepted.curve))
  program = Program.new(accepted.curve, wanted) catch misfit {
    return reject(file, accepted.step_lines[misfit.step].rejection(misfit.message()))
  }

  print("program", report.program_table(program))
}

fn reject(file: cli.FileOrDash, rejection: schedule.Rejection) -> u8 {
  file_name = if file.path() is none { "<stdin>" } else { file.text() }
  io.print_error(report.rejection_message(file_name, rejection))
  1
}

fn print(noun: Literal, table: Str) -> u8 {
  io.write_stdout(table) catch e { return io.report(3, "kiln: the {noun} is incomplete: {e}") }
  0
}
