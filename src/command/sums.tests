// Which sums of temperatures and differences are accepted.
import server/scenarios
import ../fixtures { limits }
import ./tool { printed, rejected, run_kiln }

const temperature_first = "can't add a temperature to a temperature difference; "
  + "use `delta` if you meant a difference, as in `delta 10C`, or else put the temperature first"

test "a difference plus a temperature is rejected, however they're written" with scenarios {
  (named, line) = each(
    ("let peak = 1200C", "ramp to peak - 100F + 20C at 100C/h"),
    ("let drop = delta 50C", "let peak = drop + 2100F"),
  )
  input = limits + "{named}\n{line}\nramp to 1000C at 100C/h\n"
  expect run_kiln("named.kiln", input)
    == rejected("named.kiln:5: {temperature_first}\n  5 | {line}\n")
}

test "a true difference can be added or subtracted, however it's written" with scenarios {
  input = limits + """
    let peak = 1200C
    ramp to peak - delta 100F + delta 20C at 100C/h
    ramp to 20C + (peak - 100F) at 60C/h
    cool to peak - (100F - 20C) - delta 400C in 4h
    """
  table = """
    Segment  °F/h    °F  Hold  Elapsed
          1   180  2128  0:00    11:27
          2   108  2160  0:00    11:44
          3   180  1440  0:00    15:44

    """
  expect run_kiln("--controller F -", input) == printed(table)
}
