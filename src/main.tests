// These tests run the real main on a simulated machine.
import server/scenarios { CommandResult, run_command, start_command }

const glaze: [u8] = embed "../examples/glaze.kiln"

fn glaze_text() -> Text { glaze.utf8_lossy() }

fn with_tool(scene: fn()) {
  too_hot = glaze_text() + "ramp to 2400F at slow  # cone 12\n"
  files: [(Str, [u8])] = [("glaze.kiln", glaze), ("hot.kiln", too_hot.bytes)]
  scenarios.run(main, autostart: false, files: files, scene)
}

test "the example's curve is printed, from a file or from standard input" with scenarios {
  table = """
     Elapsed      °C      °F  After
     0:00:00    20.0    68.0  start
     1:24:27   104.4   220.0  ramp at 60°C/h (108°F/h)
     1:54:27   104.4   220.0  hold for 0:30:00
     7:08:30  1122.2  2052.0  ramp at 194.4°C/h (350°F/h)
     8:48:30  1222.2  2232.0  ramp at 60°C/h (108°F/h)
     8:58:30  1222.2  2232.0  hold for 0:10:00
    12:03:23   760.0  1400.0  cool at 150°C/h (270°F/h)

    """
  with_tool(() => {
    expect run_command("glaze.kiln") == CommandResult { stdout: table }
    expect run_command("-", input: glaze_text()) == CommandResult { stdout: table }
  })
}

test "a fault in the last line leaves standard output empty" with scenarios {
  message = """
    hot.kiln:16: 1315.6°C (2400°F) is above the kiln's top temperature of 1300°C (2372°F)
      16 | ramp to 2400F at slow  # cone 12

    """
  with_tool(() => {
    expect run_command("hot.kiln") == CommandResult { exit_code: 1, stderr: message }
  })
}

test "a schedule can't send codes to the terminal" with scenarios {
  with_tool(() => {
    (input, message) = each(
      ("\u{1b}[8m ramp", "this line has the control character U+001B"),
      ("\u{1b}[8m\rramp", "this line has a stray line break"),
    )
    rejected = run_command("-", input: input)
    expect rejected.exit_code == 1 and rejected.stderr.starts_with("<stdin>:1: {message}")
    expect not rejected.stderr.has(0x1b) and not rejected.stderr.has('\r')
  })
}

test "an empty schedule, a missing file and a bad command line" with scenarios {
  no_steps = "<stdin>: the schedule has no `ramp`, `hold` or `cool` step\n"
  with_tool(() => {
    expect run_command("-", input: "") == CommandResult { exit_code: 1, stderr: no_steps }
    expect run_command("x")
      == CommandResult { exit_code: 2, stderr: "kiln: \"x\": no such file or folder\n" }
    expect run_command("").exit_code == 2
    expect run_command("--help").stdout.contains("usage")
  })
}

test "a curve that can't be written ends the tool with 3" with scenarios {
  with_tool(() => {
    process = start_command("glaze.kiln")
    process.close_output()
    expect process.wait_for_exit(1m) == 3
  })
}
