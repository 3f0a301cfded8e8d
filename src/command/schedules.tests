// The schedules that tests of several topics run.

pub const anneal: Str = embed "../../examples/anneal.kiln"
pub const bisque: Str = embed "../../examples/bisque.kiln"
pub const glaze: Str = embed "../../examples/glaze.kiln"
pub const too_hot = glaze + "ramp to 2400F at slow  # cone 12\n"

pub const mixed_timings = """
  let dry = 1h 30min
  let peak = 2232F
  start at 68F
  ramp to 220F in dry + 30min
  ramp to peak at 270F/h
  cool to peak - delta 100F in 45 minutes
  cool to 760C in 6h - dry
  """
