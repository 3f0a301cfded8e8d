// The schedules that tests of several topics run.
import ../fixtures { limits }

pub const glaze: Str = embed "../../examples/glaze.kiln"
pub const too_hot = glaze + "ramp to 2400F at slow  # cone 12\n"

pub const anneal = limits + "start at 516C\ncool to 466C in 100h\n"

pub const bisque = """
  ramp to 600C in 6h
  ramp to 1000C in 2h 30min
  hold for 15min
  cool to 500C in 7h
  """

pub const mixed_timings = """
  let dry = 1h 30min
  let peak = 2232F
  start at 68F
  ramp to 220F in dry + 30min
  ramp to peak at 270F/h
  cool to peak - delta 100F in 45 minutes
  cool to 760C in 6h - dry
  """
