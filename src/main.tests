// The command line, and opening its file. The other tests of the whole command are in command/.
import server/scenarios { CommandResult }
import ./command/schedules { too_hot }
import ./command/tool { rejected, run_kiln }

test "an empty schedule, a missing file and a bad command line" with scenarios {
  no_steps = "<stdin>: the schedule has no `ramp`, `hold` or `cool` step\n"
  expect run_kiln("-", "") == rejected(no_steps)
  expect run_kiln("x")
    == CommandResult { exit_code: 2, stderr: "kiln: \"x\": no such file or folder\n" }
  expect run_kiln("").exit_code == 2
  expect run_kiln("--help").stdout.contains("usage")
}

test "the help lists the controller's options" with scenarios {
  option = each("--controller SCALE", "--timed", "--segments N")
  expect run_kiln("--help").stdout.contains(option)
}

test "a bad option exits with 2, and is named" with scenarios {
  (options, message) = each(
    ("--controller K", "--controller: has to be C or F"),
    ("--controller CF", "--controller: has to be C or F"),
    ("--controller=", "--controller"),
    ("--controller", "--controller"),
    ("--timed", "--timed needs --controller"),
    ("--segments 4", "--segments needs --controller"),
    ("--controller C --segments 0", "--segments"),
    ("--controller C --segments -1", "--segments"),
    ("--controller C --segments 1.5", "--segments"),
    ("--controller C --segments many", "--segments"),
  )
  refused = run_kiln("hot.kiln {options}", too_hot)
  expect refused.exit_code == 2 and refused.stdout == "" and refused.stderr.contains(message)
}
