// Writes a survey out for the hydrographer.
import unicode
import ./chart { Bounds, metres }
import ./frame { Frame, Heading }
import ./grid { Grid }
import ./hazards { Stretch }
import ./plan { Line, Plan }
import ./shoals { Shoal }
import ./site { Flag, Requirements, Site, Target }
import ./survey { Choice, Survey }
import ./timing { Pace }

pub fn write(planned: Survey, model: Grid, needs: Requirements, pace: Pace) -> Text {
  var sections = List<Text>()
  if planned.choice is some(Choice { tried, chosen, bars, .. }) {
    sections.push(summary(chosen, pace))
    sections.push(line_table(chosen, model))
    if hazard_table(hazards.find(chosen, model, needs)) is some(table) { sections.push(table) }
    sections.append(warnings(chosen, bars, model, needs))
    sections.push(heading_table(tried, pace))
  }

  unseen: [Target] = planned.choice?.unseen else []
  sections.push(cell_counts(planned.site, unseen.size))
  if planned.site.flags.size > 0 { sections.push(shoal_table(planned.site.flags, model)) }
  if unseen.size > 0 { sections.push(patch_table(unseen, model)) }
  sections.join("\n")
}

// Returns the warnings that list lines by their numbers.
fn warnings(chosen: Plan, bars: [Int], model: Grid, needs: Requirements) -> List<Text> {
  var found = List<Text>()
  warn(
    edit found,
    "the runs from these lines to the next cross shoals or unknown depths",
    hazards.unsafe_runs(chosen, model, needs),
  )
  warn(
    edit found,
    "the run-ins to these lines cross shoals or unknown depths",
    hazards.unsafe_run_ins(chosen, model, needs),
  )
  warn(edit found, "no overlap is planned across the bar between these lines and the next", bars)
  warn(
    edit found,
    "these lines go beyond the depth model",
    hazards.beyond_model(chosen, model.layout),
  )
  warn(
    edit found,
    "the run-ins to these lines go beyond the depth model",
    hazards.run_ins_beyond_model(chosen, model.layout),
  )

  found
}

fn warn(edit found: List<Text>, message: Str, positions: [Int]) {
  numbers = positions.map(index => "{index + 1}")
  if numbers.size > 0 { found.push("Warning: {message}: {numbers.join(", ")}\n") }
}

fn summary(chosen: Plan, pace: Pace) -> Text {
  lines = chosen.lines.size.with_noun("line", "lines")
  turns = chosen.turns.size.with_noun("turn", "turns")
  infill = if chosen.has_infill { "\n{infill_summary(chosen)}" } else { "" }
  run_ins = if chosen.run_in_length is none {
    ""
  } else {
    ", {metres(chosen.run_in_distance())} m on run-ins"
  }

  """
    Heading {degrees(chosen.heading)}: {lines}, {turns}{infill}
    Distance: {metres(chosen.line_distance())} m on lines, {metres(chosen.turn_distance())} m between them{run_ins}
    Total time: {clock(pace.seconds(chosen))}

    """
}

fn infill_summary(chosen: Plan) -> Text {
  lines = (chosen.lines.size - chosen.main_lines().size).with_noun("line", "lines")
  "Infill: {lines} in {chosen.block_starts.size.with_noun("block", "blocks")}"
}

// The columns of the table of lines, in order.
table Column   | title: Str {
  number       | "Line"
  course       | "Course"
  run_in_east  | "Run-in E"
  run_in_north | "Run-in N"
  start_east   | "Start E"
  start_north  | "Start N"
  end_east     | "End E"
  end_north    | "End N"
  length       | "Length"
  swath        | "Swath"
  block        | "Block"
}

fn Column.is_shown(self, chosen: Plan) -> Bool {
  match self {
    :run_in_east | :run_in_north => chosen.run_in_length is not none
    :block => chosen.has_infill
    else => true
  }
}

fn Column.entry(self, chosen: Plan, index: Size, view: Frame) -> Text {
  line = chosen.lines[index]
  across = line.track.centre
  match self {
    :number => "{index + 1}"
    :course => degrees(course(chosen.heading, line))
    :run_in_east => metres(view.position(across, chosen.run_in(line).start).east)
    :run_in_north => metres(view.position(across, chosen.run_in(line).start).north)
    :start_east => metres(view.position(across, line.start).east)
    :start_north => metres(view.position(across, line.start).north)
    :end_east => metres(view.position(across, line.end).east)
    :end_north => metres(view.position(across, line.end).north)
    :length => metres(line.length())
    :swath => metres(2 * line.track.reach)
    :block => block_name(chosen, index)
  }
}

fn line_table(chosen: Plan, model: Grid) -> Text {
  view = Frame(model.layout, chosen.heading)
  columns = Column.all.filter(column => column.is_shown(chosen))
  var rows: List<List<Text>> = [columns.map(column => "{column.title}")]
  for index in 0..chosen.lines.size {
    rows.push(columns.map(column => column.entry(chosen, index, view)))
  }

  right_aligned(rows)
}

fn block_name(chosen: Plan, line: Size) -> Text {
  number = chosen.block_starts.partition_point(start => start <= line)
  if number == 0 { "main" } else { "{number}" }
}

fn course(heading: Heading, line: Line) -> Heading {
  if line.runs_ahead() { heading } else if heading < 180 { heading + 180 } else { heading - 180 }
}

fn hazard_table(by_line: [List<Stretch>]) -> Text? {
  if by_line.all(stretches => stretches.is_empty()) { return none }

  var rows: List<List<Text>> = [["Line", "From", "To"]]
  for index, stretches in by_line {
    for stretch in stretches {
      rows.push(["{index + 1}", metres(stretch.from), metres(stretch.to)])
    }
  }

  "Warning: these lines run over shoals or unknown depths, this far from their starts\n{right_aligned(rows)}"
}

fn heading_table(tried: [Plan], pace: Pace) -> Text {
  var rows: List<List<Text>> = [["Heading", "Lines", "Turns", "Time"]]
  for other in tried {
    rows.push([
      degrees(other.heading),
      "{other.lines.size}",
      "{other.turns.size}",
      clock(pace.seconds(other)),
    ])
  }

  right_aligned(rows)
}

fn cell_counts(cells: Site, unseen: Size) -> Text {
  counts = "Cells: {cells.targets.size - unseen} covered, {cells.flags.size} flagged"
  if unseen == 0 { "{counts}\n" } else { "{counts}, {unseen} unseen\n" }
}

fn shoal_table(flags: [Flag], model: Grid) -> Text {
  var rows: List<List<Text>> = [
    ["Shoal", "Reason", "Cells", "Least depth", "West", "South", "East", "North"],
  ]
  for index, shoal in shoals.find(model, flags) { rows.push(shoal_row(index + 1, shoal)) }

  right_aligned(rows)
}

fn shoal_row(number: Int, shoal: Shoal) -> List<Text> {
  depth = shoal.least_depth.map(least => metres(least)) else "-"
  ["{number}", shoal.reason.label, "{shoal.cell_count}", depth] + sides(shoal.bounds)
}

fn patch_table(unseen: [Target], model: Grid) -> Text {
  var rows: List<List<Text>> = [["Patch", "Cells", "West", "South", "East", "North"]]
  for index, patch in shoals.patches(model.layout, unseen.map(target => target.cell)) {
    rows.push(["{index + 1}", "{patch.cell_count}"] + sides(patch.bounds))
  }

  "Warning: shoals or unknown depths keep the sonar from seeing these cells\n{right_aligned(rows)}"
}

fn sides(bounds: Bounds) -> List<Text> {
  (low, high) = (bounds.south_west, bounds.north_east)
  [low.east, low.north, high.east, high.north].map(side => metres(side))
}

fn right_aligned(rows: [List<Text>]) -> Text {
  unicode.format_table(rows, List.filled(rows[0].size, unicode.Align.right))
}

// Writes a bearing as navigators do, with three digits.
fn degrees(heading: Heading) -> Text {
  zeros = if heading < 10 { "00" } else if heading < 100 { "0" } else { "" }
  zeros + heading.text().without_trailing_zeros()
}

fn clock(seconds: F64) -> Text {
  whole = seconds.round()
  rest = (whole % 3600.0).to_int() else panic("a survey's time is finite")
  "{(whole / 3600.0).floor().to_fixed(0)}:{(rest / 60).zero_pad(2)}:{(rest % 60).zero_pad(2)}"
}

expect [degrees(0), degrees(7.5), degrees(90), degrees(359.99)] == ["000", "007.5", "090", "359.99"]
expect [clock(59.4), clock(3599.5), clock(90_061.0)] == ["0:00:59", "1:00:00", "25:01:01"]
