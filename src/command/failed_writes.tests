// When the table can't be written.
import server/scenarios
import ./schedules { anneal, glaze }
import ./tool { run_with_output_closed }

test "a curve that can't be written ends the tool with 3" with scenarios {
  expect run_with_output_closed("glaze.kiln", glaze).exit_code == 3
}

test "a program that can't be written ends the tool with 3" with scenarios {
  expect run_with_output_closed("--controller C glaze.kiln", glaze).exit_code == 3
}

test "a program that can't be written has no warning" with scenarios {
  ran = run_with_output_closed("--controller C anneal.kiln", anneal)
  expect ran.exit_code == 3 and not ran.stderr.contains("warning")
}
