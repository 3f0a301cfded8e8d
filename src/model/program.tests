// Models a controller's program, with its refusals and its warnings, from the model's curve.
import server/scenarios { CommandResult }
import ../command/tool { printed }
import ../fixtures { use_timed }
import ./curve { Fault, Model, Taken }
import ./numbers {
  ExactTime, Ratio, Scale, absolute_zero, lined_up, million, minutes_text, rate_text,
  summed_minutes,
}

// The command line's options for a program.
pub data Options { scale: Scale, is_timed: Bool, capacity: Int? }

pub fn Options.arguments(self) -> Text {
  var text = "--controller {@scale.letter}"
  if @is_timed { text += " --timed" }
  if @capacity is some(most) { text += " --segments {most}" }
  text
}

// The steps that make one segment. `lead` is the ramp or the cool, which opening holds don't have.
data Group { line_number: Int, lead: Taken?, holds: List<ExactTime> = [] }

// `pace` is as it's printed, and `travel` is how long that takes to reach the target.
data Segment { lead: Taken?, pace: Text, travel: ExactTime, target: Int, hold_minutes: Int }

// What the command writes for this schedule on standard input.
pub fn expected_program(model: Model, options: Options) -> CommandResult fails Fault {
  segments = segments_of(model, options)
  printed(program_table(segments, options), warnings(model, segments, options))
}

fn whole_degree(model: Model, worth: Int, scale: Scale) -> Int {
  one = scale.millionth * million
  var whole = (worth - scale.zero + one / 2).floor_div(one)
  while scale.zero + whole * one < absolute_zero { whole += 1 }
  while scale.zero + whole * one > (model.top else panic("it's declared")) { whole -= 1 }
  whole
}

fn groups_of(model: Model, scale: Scale) -> List<Group> {
  var groups: List<Group> = [Group { line_number: model.steps[0].line_number, lead: none }]
  for step in model.steps {
    if whole_degree(model, step.from, scale) == whole_degree(model, step.to, scale) {
      groups[groups.size - 1].holds.push(step.time)
    } else {
      groups.push(Group { line_number: step.line_number, lead: step })
    }
  }

  groups.filter(group => group.lead is not none or summed_minutes(group.holds) > 0)
}

fn segments_of(model: Model, options: Options) -> List<Segment> fails Fault {
  groups = groups_of(model, options.scale)
  start = whole_degree(model, model.steps[0].from, options.scale)
  var segments = List<Segment>()
  for group in groups {
    if options.capacity is some(most) and segments.size + 1 > most {
      fail Fault { line_number: group.line_number, reasons: ["needs {groups.size} segments"] }
    }

    segments.push(segment_for(model, group, segments.last()?.target else start, options))
  }

  segments
}

fn segment_for(model: Model, group: Group, from: Int, options: Options) -> Segment fails Fault {
  (lead, scale) = (group.lead, options.scale)
  target = if lead is some(step) { whole_degree(model, step.to, scale) } else { from }
  distance = (target - from).abs()
  is_cool = lead is some(step) and step.verb == "cool"
  limit = (if is_cool { model.cooling } else { model.heating }) else panic("it's declared")
  (pace, travel) = if options.is_timed {
    minutes = whole_minutes(group, distance, limit, scale)
    (minutes_text(minutes), ExactTime.of_minutes(minutes))
  } else {
    rate = whole_rate(group, limit, scale)
    ("{rate}", ExactTime.to_cover(distance, rate))
  }

  Segment { lead, pace, travel, target, hold_minutes: summed_minutes(group.holds) }
}

fn whole_minutes(group: Group, distance: Int, limit: Int, scale: Scale) -> Int {
  nearest = if group.lead is some(step) { summed_minutes([step.time]) } else { 0 }
  max(nearest, (distance * scale.millionth * million * 60).ceil_div(limit))
}

fn whole_rate(group: Group, limit: Int, scale: Scale) -> Int fails Fault {
  exact = group.lead?.rate else Ratio { above: limit }
  var rate = exact.rounded(scale, 0)
  if rate * scale.millionth * million > limit { rate -= 1 }
  if rate == 0 {
    reason = "rate of {rate_text(exact, scale)} comes to 0 in whole °{scale.letter}/h{use_timed}"
    fail Fault { line_number: group.line_number, reasons: [reason] }
  }

  rate
}

fn elapsed_minutes(segments: [Segment]) -> Int {
  summed_minutes(
    segments.map(it => it.travel) + segments.map(it => ExactTime.of_minutes(it.hold_minutes))
  )
}

fn program_table(segments: [Segment], options: Options) -> Text {
  degrees = "°{options.scale.letter}"
  var rows: List<List<Text>> = [["Segment", "{degrees}/h", degrees, "Hold", "Elapsed"]]
  if options.is_timed { rows[0][1] = "Ramp" }
  for index, segment in segments {
    hold = minutes_text(segment.hold_minutes)
    end = minutes_text(elapsed_minutes(segments[..index + 1]))
    rows.push(["{index + 1}", segment.pace, "{segment.target}", hold, end])
  }

  lined_up(rows, 5)
}

fn warnings(model: Model, segments: [Segment], options: Options) -> Text {
  var text = ""
  for segment in segments {
    step = segment.lead else continue
    times = far_times(summed_minutes([segment.travel]), summed_minutes([step.time])) else continue
    text += "<stdin>:{step.line_number}: warning: this step {times}"
    if not options.is_timed { text += use_timed }
    text += "\n{model.quoted(step.line_number)}"
  }

  if text != "" { return text }
  written = summed_minutes(model.steps.map(step => step.time))
  times = far_times(elapsed_minutes(segments), written) else return ""
  "<stdin>: warning: the whole firing {times}\n"
}

// Words the controller's minutes and the potter's, unless they're near enough.
fn far_times(its: Int, mine: Int) -> Text? {
  slack = max(5, mine / 10)
  if mine - slack <= its <= mine + slack { return none }
  "takes {minutes_text(mine)} in the schedule, but {minutes_text(its)} on the controller"
}
