// Checks printed plans against the spec's rules, with geometry that's written apart from the
// planner's. Lengths here are in metres.
import ./area
import ./chart
import ./seabed
import ./sonar { Overlap, Sonar }

type Place = (F64, F64)
type PrintedLine { course: F64, start: Place, end: Place, length: F64, width: F64 }

// Endpoints are printed to the nearest centimetre, which moves each by up to 0.71 cm.
const rounding = 0.0075

// Returns the words of each row of the section that starts with `title`, below its headers.
fn rows_of(text: Str, title: Str, headers: Size) -> List<List<Text>> {
  section =
    text.split_text("\n\n").first_where(each_one => each_one.starts_with(title)) else return []
  section.lines()[headers..].map(row => row.words().map(word => "{word}"))
}

fn number(word: Str) -> F64 { word.to_float() else panic("it's a number") }

fn printed_lines(text: Str) -> List<PrintedLine> {
  rows_of(text, "Line  Course", 1).map(row => {
    n = row[..8].map(word => number(word))
    PrintedLine { course: n[1], start: (n[2], n[3]), end: (n[4], n[5]), length: n[6], width: n[7] }
  })
}

// Returns the Block column. Without infill there's none, and every line is a main one.
fn printed_blocks(text: Str) -> List<Text> {
  rows_of(text, "Line  Course", 1).map(row => row.get(8) else "main")
}

// Returns how far a place is ahead of the line's start, and how far it is to starboard.
fn PrintedLine.locate(self, place: Place) -> (F64, F64) {
  (sin, cos) = (@course.to_radians().sin(), @course.to_radians().cos())
  (east, north) = (place.0 - @start.0, place.1 - @start.1)
  (east * sin + north * cos, east * cos - north * sin)
}

// A negative `slack` asks for a place that's well inside the swath.
fn PrintedLine.sees(self, place: Place, slack: F64) -> Bool {
  (ahead, abeam) = @locate(place)
  -slack <= ahead <= @length + slack and abeam.abs() <= @width / 2.0 + slack
}

fn is_inside(corners: [Place], place: Place) -> Bool {
  var crossings = 0
  for index, a in corners {
    b = corners[(index + 1) % corners.size]
    if (a.1 > place.1) != (b.1 > place.1)
        and place.0 < a.0 + (place.1 - a.1) / (b.1 - a.1) * (b.0 - a.0) {
      crossings += 1
    }
  }

  crossings % 2 == 1
}

// Returns places near each corner of each cell, and one in its middle, with the cell's depth.
fn soundings(model: Grid) -> List<(Place, F64)> {
  layout = model.layout
  size = F64(layout.cell_size) / 100.0
  var found = List<(Place, F64)>()
  for index, depth in model.depths {
    west = F64(layout.bounds.south_west.east) / 100.0 + F64(index % layout.columns) * size
    north = F64(layout.bounds.north_east.north) / 100.0 - F64(index / layout.columns) * size
    metres_deep = F64(depth else panic("a made-up seabed has every depth")) / 100.0
    for (right, down) in [
      (0.001, 0.002),
      (0.998, 0.001),
      (0.002, 0.999),
      (0.999, 0.998),
      (0.501, 0.503),
    ] {
      found.push(((west + right * size, north - down * size), metres_deep))
    }
  }

  found
}

// Returns the middle of each cell, inside the polygon or not, with its depth.
fn cell_centres(model: Grid) -> List<(Place, F64)> {
  layout = model.layout
  size = F64(layout.cell_size) / 100.0
  List.filled_by(model.depths.size, index => {
    east = F64(layout.bounds.south_west.east) / 100.0 + (F64(index % layout.columns) + 0.5) * size
    north = F64(layout.bounds.north_east.north) / 100.0 - (F64(index / layout.columns) + 0.5) * size
    ((east, north), F64(model.depths[index] else 0) / 100.0)
  })
}

fn shoal_centres(model: Grid) -> List<Place> {
  cell_centres(model).filter(((_, depth)) => depth < 12.0).map(((centre, _)) => centre)
}

// Returns how far from its start the line enters a square that's lined up with the grid, and how
// far it leaves it.
fn PrintedLine.crossing(self, centre: Place, half: F64) -> (F64, F64)? {
  var enters = 0.0, leaves = @length
  for (offset, rate) in [
    (centre.0 - @start.0, @course.to_radians().sin()),
    (centre.1 - @start.1, @course.to_radians().cos()),
  ] {
    (a, b) = ((offset - half) / rate, (offset + half) / rate)
    enters = max(enters, min(a, b))
    leaves = min(leaves, max(a, b))
  }

  if enters < leaves { (enters, leaves) } else { none }
}

// Wherever the boat can sail a line, the water under it gives at least the printed swath.
fn check_water_under_lines(lines: [PrintedLine], model: Grid) {
  half = F64(model.layout.cell_size) / 200.0
  for (centre, depth) in cell_centres(model) {
    if depth < 12.0 { continue }
    swath = 2.0 * depth * (70.0).to_radians().tan()
    expect lines.all(line => line.width <= swath or line.crossing(centre, half - rounding) is none)
  }
}

// Returns each line, with the stretches of it that are warned of.
fn warned_lines(text: Str) -> List<(PrintedLine, List<(F64, F64)>)> {
  rows = rows_of(text, "Warning: these lines run over", 2)
  lines = printed_lines(text)
  List.filled_by(lines.size, index => {
    own = rows.filter(row => row[0] == "{index + 1}")
    (lines[index], own.map(row => (number(row[1]), number(row[2]))))
  })
}

fn check_shoal_warnings(text: Str, model: Grid) {
  half = F64(model.layout.cell_size) / 200.0
  centres = shoal_centres(model)
  for (line, stretches) in warned_lines(text) {
    // The boat is never over a shoal outside a stretch.
    for centre in centres {
      (enters, leaves) = line.crossing(centre, half - rounding) else continue
      expect stretches.any(((from, to)) => from <= enters + 1e-6 and leaves - 1e-6 <= to)
    }

    // A stretch stays within the rectangles around the shoals, which are rounded outward.
    radians = line.course.to_radians()
    around = half * (radians.sin().abs() + radians.cos().abs()) + 0.01 + rounding
    for (from, to) in stretches {
      expect 0.0 <= from < to <= line.length
      for distance in [from, (from + to) / 2.0, to] {
        expect centres.any(centre => {
          (ahead, abeam) = line.locate(centre)
          (ahead - distance).abs() <= around and abeam.abs() <= around
        })
      }
    }
  }
}

// The lines of a printed plan, and the middles of the unsafe cells, which are squares.
type Scene { lines: List<(PrintedLine, List<(F64, F64)>)>, unsafe: List<Place>, half: F64 }

// Some line sees the place, or would if it were moved by up to `slack`.
fn Scene.shows(self, place: Place, slack: F64) -> Bool {
  @lines.any(((line, stretches)) => {
    if not line.sees(place, slack) { return false }
    (ahead, abeam) = line.locate(place)
    if stretches.any(((from, to)) => from + slack < ahead < to - slack) { return false }

    course = line.course + if abeam > 0.0 { -90.0 } else { 90.0 }
    path = PrintedLine { ..line, course, start: place, length: abeam.abs() - slack }
    @unsafe.all(centre => path.crossing(centre, @half - 1e-9) is none)
  })
}

const unseen_title = "Warning: shoals or unknown depths keep the sonar from seeing these cells"

// Returns each patch's number, its count of cells, and its west, south, east and north sides.
fn printed_patches(text: Str) -> List<List<F64>> {
  rows_of(text, unseen_title, 2).map(row => row.map(word => number(word)))
}

// On an oblique heading, more cells than these may be unseen, but no fewer.
fn check_hidden_water(text: Str, model: Grid, water: [Place]) {
  half = F64(model.layout.cell_size) / 200.0
  scene = Scene { lines: warned_lines(text), unsafe: shoal_centres(model), half }
  hidden = water.filter(place => not scene.shows(place, rounding))
  patches = printed_patches(text)
  for (east, north) in hidden {
    expect patches.any(patch => patch[2] < east < patch[4] and patch[3] < north < patch[5])
  }

  hidden_cells = cell_centres(model).count(((centre, _)) => {
    hidden.any(
      ((east, north)) => (east - centre.0).abs() < half and (north - centre.1).abs() < half
    )
  })

  expect F64(hidden_cells) <= patches.sum(patch => patch[1])
}

// Returns the numbers that follow a one-line warning, or none of them if it isn't there.
fn warned_of(text: Str, title: Str) -> List<Text> {
  numbers = text.lines().filter_map(row => row.strip_prefix(title)).first() else return []
  numbers.split(',').map(word => "{word.trim()}")
}

fn straight(start: Place, end: Place) -> PrintedLine {
  (east, north) = (end.0 - start.0, end.1 - start.1)
  course = east.atan2(north).to_degrees()
  PrintedLine { course, start, end, length: east.hypot(north), width: 0.0 }
}

// A run has no length if a block starts just where the line before it ends.
fn PrintedLine.enters(self, centre: Place, half: F64) -> Bool {
  if @length > 0.0 { return @crossing(centre, half) is not none }
  (@start.0 - centre.0).abs() < half and (@start.1 - centre.1).abs() < half
}

// Each way that's over a shoal is warned of, and each that's warned of is near one.
fn check_crossings(ways: [PrintedLine], warned: [Text], model: Grid) {
  (half, centres) = (F64(model.layout.cell_size) / 200.0, shoal_centres(model))
  for index, way in ways {
    // The rectangle around a cell is within a square of twice the cell's size.
    if warned.has("{index + 1}") {
      expect centres.any(centre => way.enters(centre, 2.0 * half + 0.03))
    } else {
      expect centres.all(centre => way.crossing(centre, half - rounding) is none)
    }
  }
}

// Returns the numbers of the ways that have an end out of bounds.
fn going_beyond(ways: [PrintedLine], bounds: chart.Bounds) -> List<Text> {
  (west, south) = (F64(bounds.south_west.east) / 100.0, F64(bounds.south_west.north) / 100.0)
  (east, north) = (F64(bounds.north_east.east) / 100.0, F64(bounds.north_east.north) / 100.0)
  var found = List<Text>()
  for index, way in ways {
    if [way.start, way.end].any(((x, y)) => x < west or x > east or y < south or y > north) {
      found.push("{index + 1}")
    }
  }

  found
}

const run_title = "Warning: the runs from these lines to the next cross shoals or unknown depths:"

fn check_run_warnings(text: Str, model: Grid) {
  lines = printed_lines(text)
  runs = List.filled_by(lines.size - 1, index => straight(lines[index].end, lines[index + 1].start))
  check_crossings(runs, warned_of(text, run_title), model)
}

fn check_beyond_warning(text: Str, bounds: chart.Bounds) {
  expect warned_of(text, "Warning: these lines go beyond the depth model:")
    == going_beyond(printed_lines(text), bounds)
}

const bar_title = "Warning: no overlap is planned across the bar between these lines and the next:"

// Consecutive swaths overlap by the percentage, or else they don't meet and the plan says so.
fn check_overlaps(text: Str, overlap: Overlap, slack: F64) {
  (lines, warned) = (printed_lines(text), warned_of(text, bar_title))
  for index in 1..lines.size {
    (a, b) = (lines[index - 1], lines[index])
    shared = (a.width + b.width) / 2.0 - a.locate(b.start).1.abs()
    if warned.has("{index}") {
      expect shared < slack
    } else {
      expect shared + slack >= F64(overlap) / 100.0 * max(a.width, b.width)
    }
  }
}

fn check_totals(text: Str, has_infill: Bool = false) {
  lines = printed_lines(text)
  var on_lines = 0.0, between = 0.0
  for index, line in lines {
    on_lines += line.length
    if index > 0 {
      between += (line.start.0 - lines[index - 1].end.0).hypot(
        line.start.1 - lines[index - 1].end.1
      )
    }
  }

  // Each run has two rounded ends, and is rounded itself.
  [distances, time] = rows_of(text, "Heading", if has_infill { 2 } else { 1 })
    else panic("the summary ends with the distance and the time")
  turns = F64(lines.size - 1)
  expect (number(distances[1]) - on_lines).abs() < 0.001
  expect (number(distances[5]) - between).abs() <= turns * (2.0 * rounding + 0.005)
  check_time(time[2], number(distances[1]) + number(distances[5]), lines.size - 1)
}

// The boat makes 7.5 knots, and takes 40 s to come about.
fn check_time(time: Str, distance: F64, turns: Int) {
  parts = time.split(':').map(part => number(part))
  seconds = distance / (7.5 * 1852.0 / 3600.0) + 40.0 * F64(turns)
  expect (3600.0 * parts[0] + 60.0 * parts[1] + parts[2] - seconds).abs() <= 0.501
}

// The sonar has 140 degrees and 150 m, and the boat needs 12 m, so that there are many shoals.
fn check_plan(corners: [Place], seed: u64, heading: Heading, overlap: Overlap) {
  polygon = area.parse(corners.map(((east, north)) => "{east} {north}").join("\n"))
  model = seabed.generate(polygon.bounds, seed, 4500, 20)
  needs = Requirements { sonar: Sonar(140, 15_000), overlap, min_depth: 1200 }
  planned = survey.make(polygon, model, needs, [heading])
  water = soundings(model).filter(((place, depth)) => depth >= 12.0 and is_inside(corners, place))
  if planned.chosen is none {
    expect water.is_empty()
    return
  }

  text = write(planned, model, needs, Pace { speed: 7.5, turn_time: 40s })
  check_shoal_warnings(text, model)
  check_run_warnings(text, model)
  check_beyond_warning(text, model.layout.bounds)
  check_totals(text)
  check_hidden_water(text, model, water.map(((place, _)) => place))

  lines = printed_lines(text)
  for (place, depth) in water {
    swath = min(2.0 * depth * (70.0).to_radians().tan(), 150.0)
    expect lines.any(line => line.sees(place, rounding))
    expect lines.all(line => line.width <= swath or not line.sees(place, -rounding))
  }

  check_water_under_lines(lines, model)
  for line in lines {
    (ahead, abeam) = line.locate(line.end)
    expect (ahead - line.length).abs() <= 2.0 * rounding and abeam.abs() <= 2.0 * rounding
    expect line.width <= 150.0
  }

  check_overlaps(text, overlap, 2.0 * rounding)
  check_turns(text)
}

fn check_turns(text: Str) {
  lines = printed_lines(text)
  for index in 1..lines.size {
    expect ((lines[index - 1].course - lines[index].course).abs() - 180.0).abs() < 1e-9
  }

  turns = (lines.size - 1).with_noun("turn", "turns")
  expect text.lines()[0].ends_with(": {lines.size.with_noun("line", "lines")}, {turns}")
}

type Radius = Int where 30 <= it <= 400

// Larger overlaps take many more lines, so they have a test of their own.
type UsualOverlap = Int where 0 <= it <= 75

// Goes round a place on a UTM grid, in and out.
fn star(radii: [Radius]) -> List<Place> {
  List.filled_by(radii.size, index => {
    angle = (360.0 * F64(index) / F64(radii.size)).to_radians()
    radius = F64(radii[index])
    ((412_345.0 + radius * angle.cos()).round(), (5_612_345.0 + radius * angle.sin()).round())
  })
}

test "a printed plan keeps every rule" (
  radii: [Radius; 7],
  seed: u64,
  heading: Heading,
  overlap: UsualOverlap,
) {
  set_time_limit(120s)
  check_plan(star(radii), seed, heading, overlap)
}

test "a printed plan keeps every rule at the largest overlap" {
  check_plan(star([300, 100, 250, 200]), u64(each(1..4)), each(0, 33.33), 99)
}

test "a printed plan keeps every rule on headings that run with the grid" {
  check_plan(star([400, 150, 350, 400, 90]), u64(each(1..5)), each(0, 90, 180, 270), 20)
}

// Swaths overlap within a block, and among main lines where they meet. The summary counts the
// blocks, which are numbered in the order run.
fn check_blocks(text: Str, overlap: Overlap) {
  (lines, blocks) = (printed_lines(text), printed_blocks(text))
  for index in 1..lines.size {
    (a, b) = (lines[index - 1], lines[index])
    shared = (a.width + b.width) / 2.0 - a.locate(b.start).1.abs()
    may_part = blocks[index] == "main" and shared < 2.0 * rounding
    if blocks[index - 1] == blocks[index] and not may_part {
      expect shared + 2.0 * rounding >= F64(overlap) / 100.0 * max(a.width, b.width)
    }
  }

  var names = copy blocks[blocks.count(name => name == "main")..]
  infill = names.size.with_noun("line", "lines")
  names.dedup()
  expect names == List.filled_by(names.size, index => "{index + 1}")
  expect text.lines()[1] == "Infill: {infill} in {names.size.with_noun("block", "blocks")}"
}

// As in check_plan, with main lines for 18 m of water.
fn check_infill(corners: [Place], seed: u64, heading: Heading, overlap: Overlap) {
  polygon = area.parse(corners.map(((east, north)) => "{east} {north}").join("\n"))
  model = seabed.generate(polygon.bounds, seed, 4500, 20)
  needs = Requirements { sonar: Sonar(140, 15_000), overlap, min_depth: 1200 }
  planned = survey.make(polygon, model, needs, [heading], 1800)
  water = soundings(model).filter(((place, depth)) => depth >= 12.0 and is_inside(corners, place))
  if planned.chosen is none {
    expect water.is_empty()
    return
  }

  text = write(planned, model, needs, Pace { speed: 7.5, turn_time: 40s })
  check_shoal_warnings(text, model)
  check_run_warnings(text, model)
  check_beyond_warning(text, model.layout.bounds)
  check_totals(text, has_infill: true)
  check_hidden_water(text, model, water.map(((place, _)) => place))
  check_turns(text)
  check_blocks(text, overlap)

  lines = printed_lines(text)
  main_count = printed_blocks(text).count(name => name == "main")
  (main, infill) = (lines[..main_count], lines[main_count..])
  spread = 2.0 * (70.0).to_radians().tan()
  check_water_under_lines(infill, model)
  expect infill.all(line => line.width <= 18.0 * spread)
  expect lines[0].course == F64(heading.units) / 100.0

  // What no main line sees without looking across a bank is in an infill swath that suits it.
  banks = cell_centres(model).filter(((_, depth)) => depth < 18.0).map(((centre, _)) => centre)
  scene = Scene { lines: main.map(line => (line, [])), unsafe: banks, half: 22.5 }
  for (place, depth) in water {
    swath = min(depth * spread, 150.0)
    expect (depth >= 18.0 and scene.shows(place, rounding))
      or infill.any(line => line.sees(place, rounding) and line.width <= swath)
  }

  // The infill reaches past each bank by the overlap, if the way is all water in the polygon.
  margin = F64(overlap) / 100.0 * (18.0 * spread - 0.01)
  cells =
    cell_centres(model).filter(((centre, depth)) => depth >= 12.0 and is_inside(corners, centre))
  for (centre, depth) in cells {
    if depth >= 18.0 { continue }
    for (east, north) in [(1.0, 0.0), (-1.0, 1.0), (0.0, -1.0), (1.0, 1.0)] {
      var distance = 0.0
      while distance < margin {
        distance += 45.0
        next = (centre.0 + east * distance, centre.1 + north * distance)
        if not cells.any(((other, _)) => other == next) { break }
        expect infill.any(
          line => line.sees((next.0 + east * 22.4, next.1 + north * 22.4), rounding)
        )
      }
    }
  }
}

test "a printed plan with infill keeps every rule" (
  radii: [Radius; 7],
  seed: u64,
  heading: Heading,
  overlap: UsualOverlap,
) {
  set_time_limit(120s)
  check_infill(star(radii), seed, heading, overlap)
}

test "a plan with infill keeps every rule along the grid, at the least and largest overlaps" {
  set_time_limit(120s)
  check_infill(star([400, 150, 350, 400, 90]), u64(each(1..4)), each(0, 270), each(0, 99))
}

// Returns where each line's run-in begins, and the line.
fn printed_run_ins(text: Str) -> List<(Place, PrintedLine)> {
  rows_of(text, "Line  Course", 1).map(row => {
    n = row[..10].map(word => number(word))
    (
      (n[2], n[3]),
      PrintedLine {
        course: n[1],
        start: (n[4], n[5]),
        end: (n[6], n[7]),
        length: n[8],
        width: n[9],
      },
    )
  })
}

// Returns what a run-in mustn't change: the lines, their own warnings, and all about the cells.
fn apart_from_run_ins(text: Str) -> List<Text> {
  start_column = if text.contains("Run-in E") { 4 } else { 2 }
  var kept = List<Text>()
  for row in rows_of(text, "Line  Course", 1) {
    kept.push((row[..2] + row[start_column..]).join(" "))
  }

  titles = ["Warning: these lines", bar_title, "Cells:", "Shoal", unseen_title]
  for section in text.split_text("\n\n") {
    if titles.any(title => section.starts_with(title)) { kept.push(section) }
  }

  kept
}

// As in check_plan and check_infill, with a run-in of this many centimetres.
fn check_run_ins(
  corners: [Place],
  seed: u64,
  heading: Heading,
  has_infill: Bool,
  run_in: plan.RunIn,
) {
  polygon = area.parse(corners.map(((east, north)) => "{east} {north}").join("\n"))
  model = seabed.generate(polygon.bounds, seed, 4500, 20)
  needs = Requirements { sonar: Sonar(140, 15_000), overlap: 20, min_depth: 1200 }
  infill_depth: sonar.Depth? = if has_infill { 1800 } else { none }
  pace = Pace { speed: 7.5, turn_time: 40s }
  plain = write(survey.make(polygon, model, needs, [heading], infill_depth), model, needs, pace)
  text =
    write(survey.make(polygon, model, needs, [heading], infill_depth, run_in), model, needs, pace)
  expect apart_from_run_ins(text) == apart_from_run_ins(plain)

  (lines, length) = (printed_run_ins(text), F64(run_in) / 100.0)
  if lines.is_empty() { return }
  for (begins, line) in lines {
    (ahead, abeam) = line.locate(begins)
    expect (ahead + length).abs() <= 2.0 * rounding and abeam.abs() <= 2.0 * rounding
  }

  runs = List.filled_by(lines.size - 1, index => straight(lines[index].1.end, lines[index + 1].0))
  run_ins = lines.filter(_ => run_in > 0).map(((begins, line)) => {
    PrintedLine { ..line, start: begins, end: line.start, length }
  })

  check_crossings(runs, warned_of(text, run_title), model)
  check_crossings(
    run_ins,
    warned_of(text, "Warning: the run-ins to these lines cross shoals or unknown depths:"),
    model,
  )
  expect warned_of(text, "Warning: the run-ins to these lines go beyond the depth model:")
    == going_beyond(run_ins, model.layout.bounds)

  [distances, time] = rows_of(text, "Heading", if has_infill { 2 } else { 1 })
    else panic("the summary ends with the distance and the time")
  (on_lines, between, on_run_ins) =
    (number(distances[1]), number(distances[5]), number(distances[9]))
  expect (on_lines - lines.sum(((_, line)) => line.length)).abs() < 0.001
  expect (between - runs.sum(run => run.length)).abs() <= F64(runs.size) * (2.0 * rounding + 0.005)
  expect (on_run_ins - F64(lines.size) * length).abs() < 0.001
  check_time(time[2], on_lines + between + on_run_ins, runs.size)
}

type UsualRunIn = Int where 0 <= it <= 30_000

test "every line has its run-in, which is warned of and timed, and changes nothing else" (
  radii: [Radius; 7],
  seed: u64,
  heading: Heading,
  has_infill: Bool,
  run_in: UsualRunIn,
) {
  set_time_limit(120s)
  check_run_ins(star(radii), seed, heading, has_infill, run_in)
}

test "run-ins keep every rule along the grid, and at their least and longest" {
  set_time_limit(120s)
  corners = star([400, 150, 350, 400, 90])
  check_run_ins(
    corners,
    u64(each(1..4)),
    each(0, 270, 33.33),
    each(false, true),
    each(0, 1, 1_000_000),
  )
}

test "a run-in is warned of even if both its ends print as the same place" {
  check_run_ins(star([30, 30, 30, 30, 262, 268, 275]), 1_328_720, 219.3, false, 1)
}

test "a run of no length is warned of if it touches a shoal" {
  check_run_ins(star([30, 30, 30, 30, 162, 314, 346]), 7, 0, true, 0)
}

// The rest of the tests plan a model harbour of 7 by 6 cells, which are 4 cm across so that every
// square centimetre can be tried. The boat needs 3 cm, where a large overlap leaves no room.
table Bottom | depth: sonar.Depth? | is_unsafe: Bool {
  deep       | 40                  | false
  middling   | 11                  | false
  bank       | 5                   | false
  least      | 3                   | false
  shallow    | 2                   | true
  dry        | -1                  | true
  missing    | none                | true
}

type Column = Int where 0 <= it < 7
type Row = Int where 0 <= it < 6
type Feature = spot(Column, Row) | north_south(Column) | east_west(Row)
type Features = List<(Feature, Bottom)> where it.size <= 8
type Quarter = Int where 0 <= it < 4

// Its corners are counted in cells.
table Outline | corners: List<(Int, Int)> {
  whole       | [(0, 0), (7, 0), (7, 6), (0, 6)]
  inset       | [(1, 1), (6, 1), (6, 5), (1, 5)]
  horseshoe   | [(0, 0), (7, 0), (7, 6), (5, 6), (5, 2), (3, 2), (3, 6), (0, 6)]
}

data Harbour {
  features: Features,
  outline: Outline,
  quarter: Quarter,
  overlap: Overlap,
  has_wide_swath: Bool,
}

// The middle of a cell.
fn middle(column: Int, row: Int) -> Place { (0.04 * F64(column) + 0.02, 0.04 * F64(row) + 0.02) }

fn Harbour.bottom(self, column: Int, row: Int) -> Bottom {
  on_top = @features.last_where(((feature, _)) => match feature {
    :spot(its_column, its_row) => its_column == column and its_row == row
    :north_south(its_column) => its_column == column
    :east_west(its_row) => its_row == row
  })

  on_top?.1 else :deep
}

fn Harbour.corners(self) -> List<Place> {
  @outline.corners.map(((column, row)) => (F64(4 * column) / 100.0, F64(4 * row) / 100.0))
}

fn Harbour.print(self, infill_depth: sonar.Depth? = none) -> Text {
  layout = grid.Layout.of(chart.Point { east: 0, north: 0 }, 4, 7, 6) else panic("it's small")
  depths = List.filled_by(42, index => @bottom(index % 7, 5 - index / 7).depth)
  model = Grid { layout, depths }
  polygon = area.parse(@corners().map(((east, north)) => "{east} {north}").join("\n"))
  max_width = if @has_wide_swath { 80 } else { 14 }
  needs = Requirements { sonar: Sonar(90, max_width), overlap: @overlap, min_depth: 3 }
  planned = survey.make(polygon, model, needs, [sonar.Degrees.units(9000 * @quarter)], infill_depth)
  write(planned, model, needs, Pace { speed: 5, turn_time: 1m })
}

// Returns the column and row of each cell, row by row from the south.
fn harbour_cells() -> List<(Int, Int)> { List.filled_by(42, index => (index % 7, index / 7)) }

fn Harbour.inside(self) -> List<(Int, Int)> {
  harbour_cells().filter(((column, row)) => is_inside(@corners(), middle(column, row)))
}

fn Harbour.unflagged(self) -> List<(Int, Int)> {
  @inside().filter(((column, row)) => {
    bottom = @bottom(column, row)
    not bottom.is_unsafe
      and bottom.depth is some(depth)
      and (min(depth, if @has_wide_swath { 40 } else { 7 }) * (100 - @overlap) >= 100)
  })
}

// Returns the rows of the table of patches, for cells that go row by row from the south.
fn expected_patches(take cells: List<(Int, Int)>) -> List<List<F64>> {
  var patches = List<List<F64>>()
  while cells.size > 0 {
    var patch: List<(Int, Int)> = [cells.remove(0)]
    while cells.find_where(a => patch.any(b => (a.0 - b.0).abs() <= 1 and (a.1 - b.1).abs() <= 1))
        is some(at) {
      patch.push(cells.remove(at))
    }

    (columns, rows) = (patch.map(cell => cell.0).sorted(), patch.map(cell => cell.1).sorted())
    sides = [columns[0], rows[0], columns[patch.size - 1] + 1, rows[patch.size - 1] + 1]
    patches.push(
      [F64(patches.size + 1), F64(patch.size)] + sides.map(side => F64(4 * side) / 100.0)
    )
  }

  patches
}

test "a cell is counted as covered just when the lines see all of it" (harbour: Harbour) {
  text = harbour.print()
  unsafe = harbour_cells().filter(((column, row)) => harbour.bottom(column, row).is_unsafe)
  scene = Scene {
    lines: warned_lines(text),
    unsafe: unsafe.map(((column, row)) => middle(column, row)),
    half: 0.02,
  }

  unflagged = harbour.unflagged()
  unseen = unflagged.filter(((column, row)) => {
    (east, north) = middle(column, row)
    steps = [-0.015, -0.005, 0.005, 0.015]
    not steps.all(right => steps.all(up => scene.shows((east + right, north + up), 0.0)))
  })

  (covered, flagged) = (unflagged.size - unseen.size, harbour.inside().size - unflagged.size)
  addition = if unseen.size > 0 { ", {unseen.size} unseen" } else { "" }
  expect text.lines().has("Cells: {covered} covered, {flagged} flagged{addition}")
  expect text.contains(unseen_title) == (unseen.size > 0)
  expect printed_patches(text) == expected_patches(unseen)
}

test "just the lines that have a bar between them and the next are listed" (harbour: Harbour) {
  text = harbour.print()
  check_overlaps(text, harbour.overlap, 1e-9)
  check_bars(harbour, text)
}

test "with infill, just the bars between two main lines are listed" (harbour: Harbour) {
  // The narrow swath leaves no room for over 85 percent, so infill is refused there.
  fitting = Harbour { ..harbour, overlap: min(harbour.overlap, 85) }
  check_bars(fitting, fitting.print(each(7, 12)))
}

// A bar is a row or a column, whichever runs on the heading, with nothing to survey in it.
fn check_bars(harbour: Harbour, text: Str) {
  unflagged = harbour.unflagged()
  on_bars = harbour.inside().filter(cell => {
    not unflagged.any(other => if harbour.quarter % 2 == 0 {
      other.0 == cell.0
    } else {
      other.1 == cell.1
    })
  })

  lines = printed_lines(text)
  var expected = List<Text>()
  for index in 1..printed_blocks(text).count(name => name == "main") {
    // The two lines run opposite ways, so what's between them is on the same hand of both.
    if on_bars.any(((column, row)) => {
      lines[index - 1].locate(middle(column, row)).1 * lines[index].locate(middle(column, row)).1
        > 0.0
    }) {
      expected.push("{index}")
    }
  }

  expect text.lines().filter(row => row.starts_with(bar_title)).map(row => "{row}")
    == if expected.is_empty() { [] } else { ["{bar_title} {expected.join(", ")}"] }
}
