// Checks printed plans against the spec's rules, with geometry that's written apart from the
// planner's. Lengths here are in metres.
import ./area
import ./chart
import ./seabed
import ./sonar { Overlap, Sonar }
import ./timing { Knots }

// Every trial has this sonar, boat and seabed. The boat needs deep water, so there are many shoals.
const swath_angle = 140.0
const max_width = 150.0
const min_depth = 12.0
const infill_depth = 18.0
const knots = 7.5
const turn_seconds = 40
const cell_size = 45.0
const half_cell = cell_size / 2.0

type Place = (F64, F64)

// A plan of one heading, on a made-up seabed. `run_in` is in centimetres.
data Trial {
  corners: List<Place>,
  seed: u64,
  heading: Heading,
  overlap: Overlap = 20,
  has_infill: Bool = false,
  run_in: plan.RunInLength? = none,
}

fn hundredths(amount: F64) -> Int { (100.0 * amount).round().to_int() else panic("it's small") }

fn polygon_of(corners: [Place]) -> area.Area {
  area.parse(corners.map(((east, north)) => "{east} {north}").join("\n"))
}

// Returns the report, and the depth model that it's of.
fn Trial.print(self) -> (Text, Grid) {
  polygon = polygon_of(@corners)
  model = seabed.generate(polygon.bounds, @seed, hundredths(cell_size), 20)
  needs = Requirements {
    sonar: Sonar(sonar.Degrees.units(hundredths(swath_angle)), hundredths(max_width)),
    overlap: @overlap,
    min_depth: hundredths(min_depth),
  }

  infill: sonar.Depth? = if @has_infill { hundredths(infill_depth) } else { none }
  planned = survey.make(polygon, model, needs, [@heading], infill, @run_in)
  pace = Pace {
    speed: Knots.units(hundredths(knots)),
    turn_time: Duration.from_seconds(turn_seconds),
  }

  (write(planned, model, needs, pace), model)
}

fn Trial.run_in_metres(self) -> F64 { F64(@run_in else 0) / 100.0 }

// The swath that the sonar gives in this depth of water.
fn swath_in(depth: F64) -> F64 {
  min(2.0 * depth * (swath_angle / 2.0).to_radians().tan(), max_width)
}

// Endpoints are printed to the nearest centimetre, which moves each by up to 0.71 cm.
const rounding = 0.0075

// Returns the words of each row of the section that starts with `title`, below its headers.
fn rows_of(text: Str, title: Str, headers: Size) -> List<List<Text>> {
  section =
    text.split_text("\n\n").first_where(each_one => each_one.starts_with(title)) else return []
  section.lines()[headers..].map(row => row.words().map(word => "{word}"))
}

fn number(word: Str) -> F64 { word.to_float() else panic("it's a number") }

type PrintedLine { course: F64, start: Place, end: Place, length: F64, width: F64 }

// A row of the table of lines. Without run-ins, each `begins` at its line's start. Without infill,
// every line is a main one.
type PrintedRow { begins: Place, line: PrintedLine, block: Text }

fn printed_rows(text: Str) -> List<PrintedRow> {
  start_column = if text.contains("Run-in E") { 4 } else { 2 }
  rows = rows_of(text, "Line  Course", 1)
  expect rows.map(row => row[0]) == List.filled_by(rows.size, index => "{index + 1}")
  rows.map(row => {
    n = row[start_column..start_column + 6].map(word => number(word))
    course = number(row[1])
    PrintedRow {
      begins: (number(row[2]), number(row[3])),
      line: PrintedLine {
        course,
        start: (n[0], n[1]),
        end: (n[2], n[3]),
        length: n[4],
        width: n[5],
      },
      block: row.get(start_column + 6) else "main",
    }
  })
}

fn printed_lines(text: Str) -> List<PrintedLine> { printed_rows(text).map(row => row.line) }

fn main_line_count(text: Str) -> Size { printed_rows(text).count(row => row.block == "main") }

// Returns how far a place is ahead of the line's start, and how far it is to starboard.
fn PrintedLine.locate(self, place: Place) -> (F64, F64) {
  (sin, cos) = (@course.to_radians().sin(), @course.to_radians().cos())
  (east, north) = (place.0 - @start.0, place.1 - @start.1)
  (east * sin + north * cos, east * cos - north * sin)
}

// A negative `slack` asks for a place that's well inside the swath.
fn PrintedLine.sees(self, place: Place, slack: F64) -> Bool {
  (ahead, abeam) = @locate(place)
  -slack <= ahead <= @length + slack and abeam.abs() <= @width / 2.0 + slack
}

fn is_inside(corners: [Place], place: Place) -> Bool {
  var crossings = 0
  for index, a in corners {
    b = corners[(index + 1) % corners.size]
    if (a.1 > place.1) != (b.1 > place.1)
        and place.0 < a.0 + (place.1 - a.1) / (b.1 - a.1) * (b.0 - a.0) {
      crossings += 1
    }
  }

  crossings % 2 == 1
}

// Returns places near each corner of each cell, and one in its middle, with the cell's depth.
fn soundings(model: Grid) -> List<(Place, F64)> {
  layout = model.layout
  var found = List<(Place, F64)>()
  for index, depth in model.depths {
    west = F64(layout.bounds.south_west.east) / 100.0 + F64(index % layout.columns) * cell_size
    north = F64(layout.bounds.north_east.north) / 100.0 - F64(index / layout.columns) * cell_size
    metres_deep = F64(depth else panic("a made-up seabed has every depth")) / 100.0
    for (right, down) in [
      (0.001, 0.002),
      (0.998, 0.001),
      (0.002, 0.999),
      (0.999, 0.998),
      (0.501, 0.503),
    ] {
      found.push(((west + right * cell_size, north - down * cell_size), metres_deep))
    }
  }

  found
}

// Returns the middle of each cell, inside the polygon or not, with its depth.
fn cell_centres(model: Grid) -> List<(Place, F64)> {
  layout = model.layout
  List.filled_by(model.depths.size, index => {
    east =
      F64(layout.bounds.south_west.east) / 100.0 + (F64(index % layout.columns) + 0.5) * cell_size
    north =
      F64(layout.bounds.north_east.north) / 100.0 - (F64(index / layout.columns) + 0.5) * cell_size
    ((east, north), F64(model.depths[index] else 0) / 100.0)
  })
}

fn centres_shallower_than(least: F64, model: Grid) -> List<Place> {
  cell_centres(model).filter(((_, depth)) => depth < least).map(((centre, _)) => centre)
}

fn shoal_centres(model: Grid) -> List<Place> { centres_shallower_than(min_depth, model) }

// Returns the places that are in the polygon, and deep enough for the boat.
fn Trial.water(self, places: [(Place, F64)]) -> List<(Place, F64)> {
  places.filter(((place, depth)) => depth >= min_depth and is_inside(@corners, place))
}

// Returns how far from its start the line enters a square that's lined up with the grid, and how
// far it leaves it.
fn PrintedLine.crossing(self, centre: Place, half: F64) -> (F64, F64)? {
  var enters = 0.0, leaves = @length
  for (offset, rate) in [
    (centre.0 - @start.0, @course.to_radians().sin()),
    (centre.1 - @start.1, @course.to_radians().cos()),
  ] {
    (a, b) = ((offset - half) / rate, (offset + half) / rate)
    enters = max(enters, min(a, b))
    leaves = min(leaves, max(a, b))
  }

  if enters < leaves { (enters, leaves) } else { none }
}

// Wherever the boat can sail a line, the water under it gives at least the printed swath.
fn check_water_under_lines(lines: [PrintedLine], model: Grid) {
  for (centre, depth) in cell_centres(model) {
    if depth < min_depth { continue }
    swath = swath_in(depth)
    expect lines.all(
      line => line.width <= swath or line.crossing(centre, half_cell - rounding) is none
    )
  }
}

// Returns each line, with the stretches of it that are warned of.
fn warned_lines(text: Str) -> List<(PrintedLine, List<(F64, F64)>)> {
  rows = rows_of(text, "Warning: these lines run over", 2)
  lines = printed_lines(text)
  List.filled_by(lines.size, index => {
    own = rows.filter(row => row[0] == "{index + 1}")
    (lines[index], own.map(row => (number(row[1]), number(row[2]))))
  })
}

fn check_shoal_warnings(text: Str, model: Grid) {
  centres = shoal_centres(model)
  for (line, stretches) in warned_lines(text) {
    // The boat is never over a shoal outside a stretch.
    for centre in centres {
      (enters, leaves) = line.crossing(centre, half_cell - rounding) else continue
      expect stretches.any(((from, to)) => from <= enters + 1e-6 and leaves - 1e-6 <= to)
    }

    // A stretch stays within the rectangles around the shoals, which are rounded outward.
    radians = line.course.to_radians()
    around = half_cell * (radians.sin().abs() + radians.cos().abs()) + 0.01 + rounding
    for (from, to) in stretches {
      expect 0.0 <= from < to <= line.length
      for distance in [from, (from + to) / 2.0, to] {
        expect centres.any(centre => {
          (ahead, abeam) = line.locate(centre)
          (ahead - distance).abs() <= around and abeam.abs() <= around
        })
      }
    }
  }
}

// The lines of a printed plan, and the middles of the unsafe cells, which are squares.
type Scene { lines: List<(PrintedLine, List<(F64, F64)>)>, unsafe: List<Place>, half: F64 }

// Some line sees the place, or would if it were moved by up to `slack`.
fn Scene.shows(self, place: Place, slack: F64) -> Bool {
  @lines.any(((line, stretches)) => {
    if not line.sees(place, slack) { return false }
    (ahead, abeam) = line.locate(place)
    if stretches.any(((from, to)) => from + slack < ahead < to - slack) { return false }

    course = line.course + if abeam > 0.0 { -90.0 } else { 90.0 }
    path = PrintedLine { ..line, course, start: place, length: abeam.abs() - slack }
    @unsafe.all(centre => path.crossing(centre, @half - 1e-9) is none)
  })
}

const unseen_title = "Warning: shoals or unknown depths keep the sonar from seeing these cells"

// Returns each patch's number, its count of cells, and its west, south, east and north sides.
fn printed_patches(text: Str) -> List<List<F64>> {
  rows_of(text, unseen_title, 2).map(row => row.map(word => number(word)))
}

// On an oblique heading, more cells than these may be unseen, but no fewer.
fn check_hidden_water(text: Str, model: Grid, water: [Place]) {
  scene = Scene { lines: warned_lines(text), unsafe: shoal_centres(model), half: half_cell }
  hidden = water.filter(place => not scene.shows(place, rounding))
  patches = printed_patches(text)
  for (east, north) in hidden {
    expect patches.any(patch => patch[2] < east < patch[4] and patch[3] < north < patch[5])
  }

  hidden_cells = cell_centres(model).count(((centre, _)) => {
    hidden.any(
      ((east, north)) => (east - centre.0).abs() < half_cell
        and (north - centre.1).abs() < half_cell
    )
  })

  expect F64(hidden_cells) <= patches.sum(patch => patch[1])
}

// Returns the numbers that follow a one-line warning, or none of them if it isn't there.
fn warned_of(text: Str, title: Str) -> List<Text> {
  numbers = text.lines().filter_map(row => row.strip_prefix(title)).first() else return []
  numbers.split(',').map(word => "{word.trim()}")
}

fn straight(start: Place, end: Place) -> PrintedLine {
  (east, north) = (end.0 - start.0, end.1 - start.1)
  course = east.atan2(north).to_degrees()
  PrintedLine { course, start, end, length: east.hypot(north), width: 0.0 }
}

// A run has no length if a block starts just where the line before it ends.
fn PrintedLine.enters(self, centre: Place, half: F64) -> Bool {
  if @length > 0.0 { return @crossing(centre, half) is not none }
  (@start.0 - centre.0).abs() < half and (@start.1 - centre.1).abs() < half
}

// Each way that's over a shoal is warned of, and each that's warned of is near one.
fn check_crossings(ways: [PrintedLine], warned: [Text], model: Grid) {
  centres = shoal_centres(model)
  for index, way in ways {
    // The rectangle around a cell is within a square of twice the cell's size.
    if warned.has("{index + 1}") {
      expect centres.any(centre => way.enters(centre, cell_size + 0.03))
    } else {
      expect centres.all(centre => way.crossing(centre, half_cell - rounding) is none)
    }
  }
}

// Returns the numbers of the ways that have an end out of bounds.
fn going_beyond(ways: [PrintedLine], bounds: chart.Bounds) -> List<Text> {
  (west, south) = (F64(bounds.south_west.east) / 100.0, F64(bounds.south_west.north) / 100.0)
  (east, north) = (F64(bounds.north_east.east) / 100.0, F64(bounds.north_east.north) / 100.0)
  var found = List<Text>()
  for index, way in ways {
    if [way.start, way.end].any(((x, y)) => x < west or x > east or y < south or y > north) {
      found.push("{index + 1}")
    }
  }

  found
}

// Returns the straight run from each line's end to where the next run-in begins.
fn printed_runs(text: Str) -> List<PrintedLine> {
  rows = printed_rows(text)
  List.filled_by(rows.size - 1, index => straight(rows[index].line.end, rows[index + 1].begins))
}

// Checks the warnings that list lines, runs and run-ins by their numbers.
fn Trial.check_listed_warnings(self, text: Str, model: Grid) {
  length = @run_in_metres()
  run_ins = printed_rows(text).filter(_ => length > 0.0).map(row => {
    PrintedLine { ..row.line, start: row.begins, end: row.line.start, length }
  })

  over_shoals = "cross shoals or unknown depths:"
  warned_runs = warned_of(text, "Warning: the runs from these lines to the next {over_shoals}")
  check_crossings(printed_runs(text), warned_runs, model)
  warned_run_ins = warned_of(text, "Warning: the run-ins to these lines {over_shoals}")
  check_crossings(run_ins, warned_run_ins, model)

  expect warned_of(text, "Warning: these lines go beyond the depth model:")
    == going_beyond(printed_lines(text), model.layout.bounds)
  expect warned_of(text, "Warning: the run-ins to these lines go beyond the depth model:")
    == going_beyond(run_ins, model.layout.bounds)
}

// The width that two swaths share, which is negative if they don't meet.
fn PrintedLine.shared_with(self, other: PrintedLine) -> F64 {
  (@width + other.width) / 2.0 - @locate(other.start).1.abs()
}

const bar_title = "Warning: no overlap is planned across the bar between these lines and the next:"

// Consecutive swaths overlap by the percentage, or else they don't meet and the plan says so.
fn check_overlaps(text: Str, overlap: Overlap, slack: F64) {
  (lines, warned) = (printed_lines(text), warned_of(text, bar_title))
  for index in 1..lines.size {
    (a, b) = (lines[index - 1], lines[index])
    shared = a.shared_with(b)
    if warned.has("{index}") {
      expect shared < slack
    } else {
      expect shared + slack >= F64(overlap) / 100.0 * max(a.width, b.width)
    }
  }
}

fn Trial.check_totals(self, text: Str) {
  (lines, runs) = (printed_lines(text), printed_runs(text))
  [distances, time] = rows_of(text, "Heading", if @has_infill { 2 } else { 1 })
    else panic("the summary ends with the distance and the time")
  (on_lines, between) = (number(distances[1]), number(distances[5]))
  on_run_ins = if @run_in is none { 0.0 } else { number(distances[9]) }
  expect (on_lines - lines.sum(line => line.length)).abs() < 0.001
  expect (on_run_ins - F64(lines.size) * @run_in_metres()).abs() < 0.001

  // Each run has two rounded ends, and is rounded itself.
  expect (between - runs.sum(run => run.length)).abs() <= F64(runs.size) * (2.0 * rounding + 0.005)

  // A knot is 1,852 m an hour.
  sailing = (on_lines + between + on_run_ins) / (knots * 1852.0 / 3600.0)
  seconds = sailing + F64(turn_seconds * runs.size)
  parts = time[2].split(':').map(part => number(part))
  expect (3600.0 * parts[0] + 60.0 * parts[1] + parts[2] - seconds).abs() <= 0.501
}

fn check_turns(text: Str) {
  lines = printed_lines(text)
  for index in 1..lines.size {
    expect ((lines[index - 1].course - lines[index].course).abs() - 180.0).abs() < 1e-9
  }

  turns = (lines.size - 1).with_noun("turn", "turns")
  expect text.lines()[0].ends_with(": {lines.size.with_noun("line", "lines")}, {turns}")
}

// Checks where the boat goes, with its warnings and totals, in a plan of any kind.
fn Trial.check_route(self, text: Str, model: Grid) {
  expect text.contains("Run-in E") == (@run_in is not none)
  expect text.contains("Block") == @has_infill
  expect printed_lines(text)[0].course == F64(@heading.units) / 100.0
  for PrintedRow { begins, line, .. } in printed_rows(text) {
    expect line.has_ahead(line.end, line.length) and line.has_ahead(begins, -@run_in_metres())
  }

  check_turns(text)
  check_shoal_warnings(text, model)
  @check_listed_warnings(text, model)
  @check_totals(text)
}

// The place is in line with the line, and this far ahead of its start.
fn PrintedLine.has_ahead(self, place: Place, distance: F64) -> Bool {
  (ahead, abeam) = @locate(place)
  (ahead - distance).abs() <= 2.0 * rounding and abeam.abs() <= 2.0 * rounding
}

// Checks the route, and what the sonar sees along it.
fn Trial.check(self) {
  (text, model) = @print()
  water = @water(soundings(model))
  if printed_lines(text).is_empty() {
    expect water.is_empty()
    return
  }

  @check_route(text, model)
  check_hidden_water(text, model, water.map(((place, _)) => place))
  if @has_infill {
    check_blocks(text, @overlap)
    check_infill_swaths(text, model, water)
    @check_infill_margin(text, model)
  } else {
    check_overlaps(text, @overlap, 2.0 * rounding)
    check_swaths(text, model, water)
  }
}

// Without infill, all the water is in a swath, and in none that's too wide for it.
fn check_swaths(text: Str, model: Grid, water: [(Place, F64)]) {
  lines = printed_lines(text)
  check_water_under_lines(lines, model)
  expect lines.all(line => line.width <= max_width)
  for (place, depth) in water {
    swath = swath_in(depth)
    expect lines.any(line => line.sees(place, rounding))
    expect lines.all(line => line.width <= swath or not line.sees(place, -rounding))
  }
}

// Swaths overlap within a block, and among main lines where they meet. The summary counts the
// blocks, which are numbered in the order run.
fn check_blocks(text: Str, overlap: Overlap) {
  (lines, blocks) = (printed_lines(text), printed_rows(text).map(row => row.block))
  for index in 1..lines.size {
    (a, b) = (lines[index - 1], lines[index])
    shared = a.shared_with(b)
    may_part = blocks[index] == "main" and shared < 2.0 * rounding
    if blocks[index - 1] == blocks[index] and not may_part {
      expect shared + 2.0 * rounding >= F64(overlap) / 100.0 * max(a.width, b.width)
    }
  }

  var names = copy blocks[main_line_count(text)..]
  infill = names.size.with_noun("line", "lines")
  names.dedup()
  expect names == List.filled_by(names.size, index => "{index + 1}")
  expect text.lines()[1] == "Infill: {infill} in {names.size.with_noun("block", "blocks")}"
}

// What no main line sees without looking across a bank is in an infill swath that suits it.
fn check_infill_swaths(text: Str, model: Grid, water: [(Place, F64)]) {
  (lines, main_count) = (printed_lines(text), main_line_count(text))
  (main, infill) = (lines[..main_count], lines[main_count..])
  check_water_under_lines(infill, model)
  expect infill.all(line => line.width <= swath_in(infill_depth))

  banks = centres_shallower_than(infill_depth, model)
  scene = Scene { lines: main.map(line => (line, [])), unsafe: banks, half: half_cell }
  for (place, depth) in water {
    swath = swath_in(depth)
    expect (depth >= infill_depth and scene.shows(place, rounding))
      or infill.any(line => line.sees(place, rounding) and line.width <= swath)
  }
}

// The infill reaches past each bank by the overlap, if the way is all water in the polygon.
fn Trial.check_infill_margin(self, text: Str, model: Grid) {
  infill = copy printed_lines(text)[main_line_count(text)..]
  margin = F64(@overlap) / 100.0 * (swath_in(infill_depth) - 0.01)
  almost_half = half_cell - 0.1
  cells = @water(cell_centres(model))
  for (centre, depth) in cells {
    if depth >= infill_depth { continue }
    for (east, north) in [(1.0, 0.0), (-1.0, 1.0), (0.0, -1.0), (1.0, 1.0)] {
      var distance = 0.0
      while distance < margin {
        distance += cell_size
        next = (centre.0 + east * distance, centre.1 + north * distance)
        if not cells.any(((other, _)) => other == next) { break }
        far_side = (next.0 + east * almost_half, next.1 + north * almost_half)
        expect infill.any(line => line.sees(far_side, rounding))
      }
    }
  }
}

// Returns what a run-in mustn't change: the lines, their own warnings, and all about the cells.
fn apart_from_run_ins(text: Str) -> (List<(PrintedLine, Text)>, List<Text>) {
  titles = ["Warning: these lines", bar_title, "Cells:", "Shoal", unseen_title]
  sections =
    text.split_text("\n\n").filter(section => titles.any(title => section.starts_with(title)))
  (printed_rows(text).map(row => (row.line, row.block)), sections.map(section => "{section}"))
}

// Checks the route. The rest only has to be as it is without run-ins.
fn Trial.check_run_ins(self) {
  (text, model) = @print()
  (plain, _) = Trial { ..self, run_in: none }.print()
  expect apart_from_run_ins(text) == apart_from_run_ins(plain)
  if printed_lines(text).size > 0 { @check_route(text, model) }
}

type Radius = Int where 30 <= it <= 400

// Larger overlaps take many more lines, so they have a test of their own.
type UsualOverlap = Int where 0 <= it <= 75

// Goes round a place on a UTM grid, in and out.
fn star(radii: [Radius]) -> List<Place> {
  List.filled_by(radii.size, index => {
    angle = (360.0 * F64(index) / F64(radii.size)).to_radians()
    radius = F64(radii[index])
    ((412_345.0 + radius * angle.cos()).round(), (5_612_345.0 + radius * angle.sin()).round())
  })
}

fn ragged_star() -> List<Place> { star([400, 150, 350, 400, 90]) }

test "a printed plan keeps every rule" (
  radii: [Radius; 7],
  seed: u64,
  heading: Heading,
  overlap: UsualOverlap,
) {
  set_time_limit(120s)
  Trial { corners: star(radii), seed, heading, overlap }.check()
}

test "a printed plan keeps every rule at the largest overlap" {
  corners = star([300, 100, 250, 200])
  Trial { corners, seed: u64(each(1..4)), heading: each(0, 33.33), overlap: 99 }.check()
}

test "a printed plan keeps every rule on headings that run with the grid" {
  Trial { corners: ragged_star(), seed: u64(each(1..5)), heading: each(0, 90, 180, 270) }.check()
}

test "a printed plan with infill keeps every rule" (
  radii: [Radius; 7],
  seed: u64,
  heading: Heading,
  overlap: UsualOverlap,
) {
  set_time_limit(120s)
  Trial { corners: star(radii), seed, heading, overlap, has_infill: true }.check()
}

test "a plan with infill keeps every rule along the grid, at the least and largest overlaps" {
  set_time_limit(120s)
  Trial {
    corners: ragged_star(),
    seed: u64(each(1..4)),
    heading: each(0, 270),
    overlap: each(0, 99),
    has_infill: true,
  }.check()
}

type UsualRunIn = Int where 0 <= it <= 30_000

test "every line has its run-in, which is warned of and timed, and changes nothing else" (
  radii: [Radius; 7],
  seed: u64,
  heading: Heading,
  has_infill: Bool,
  run_in: UsualRunIn,
) {
  set_time_limit(120s)
  Trial { corners: star(radii), seed, heading, has_infill, run_in }.check_run_ins()
}

test "run-ins keep every rule along the grid, and at their least and longest" {
  set_time_limit(120s)
  Trial {
    corners: ragged_star(),
    seed: u64(each(1..4)),
    heading: each(0, 270, 33.33),
    has_infill: each(false, true),
    run_in: each(0, 1, 1_000_000),
  }.check_run_ins()
}

test "a run-in is warned of even if both its ends print as the same place" {
  corners = star([30, 30, 30, 30, 262, 268, 275])
  Trial { corners, seed: 1_328_720, heading: 219.3, run_in: 1 }.check_run_ins()
}

test "a run of no length is warned of if it touches a shoal" {
  corners = star([30, 30, 30, 30, 162, 314, 346])
  Trial { corners, seed: 7, heading: 0, has_infill: true, run_in: 0 }.check_run_ins()
}

// The rest of the tests plan a model harbour, which is small enough to try every square centimetre.
// Its cells and depths are in centimetres. At the least depth, a large overlap leaves no room.
const harbour_columns = 7
const harbour_rows = 6
const harbour_cell = 4
const harbour_min_depth = 3

table Bottom | depth: sonar.Depth? | is_unsafe: Bool {
  deep       | 40                  | false
  middling   | 11                  | false
  bank       | 5                   | false
  least      | harbour_min_depth   | false
  shallow    | 2                   | true
  dry        | -1                  | true
  missing    | none                | true
}

type HarbourColumn = Int where 0 <= it < harbour_columns
type HarbourRow = Int where 0 <= it < harbour_rows
type Feature = spot(HarbourColumn, HarbourRow) | north_south(HarbourColumn) | east_west(HarbourRow)
type Features = List<(Feature, Bottom)> where it.size <= 8
type Quarter = Int where 0 <= it < 4

// Its corners are counted in cells.
table Outline | corners: List<(Int, Int)> {
  whole       | [(0, 0), (7, 0), (7, 6), (0, 6)]
  inset       | [(1, 1), (6, 1), (6, 5), (1, 5)]
  horseshoe   | [(0, 0), (7, 0), (7, 6), (5, 6), (5, 2), (3, 2), (3, 6), (0, 6)]
}

data Harbour {
  features: Features,
  outline: Outline,
  quarter: Quarter,
  overlap: Overlap,
  has_wide_swath: Bool,
}

// Returns the length of this many of the harbour's cells.
fn in_metres(cells: Int) -> F64 { F64(harbour_cell * cells) / 100.0 }

const half_harbour_cell = in_metres(1) / 2.0

// The middle of a cell.
fn middle(column: Int, row: Int) -> Place {
  (in_metres(column) + half_harbour_cell, in_metres(row) + half_harbour_cell)
}

fn Harbour.width_limit(self) -> sonar.Width {
  if @has_wide_swath { 80 } else { 14 }
}

fn Harbour.bottom(self, column: Int, row: Int) -> Bottom {
  on_top = @features.last_where(((feature, _)) => match feature {
    :spot(its_column, its_row) => its_column == column and its_row == row
    :north_south(its_column) => its_column == column
    :east_west(its_row) => its_row == row
  })

  on_top?.1 else :deep
}

fn Harbour.corners(self) -> List<Place> {
  @outline.corners.map(((column, row)) => (in_metres(column), in_metres(row)))
}

// The sonar has 90 degrees, so it reaches as far to each side as the water is deep.
fn Harbour.print(self, infill: sonar.Depth? = none) -> Text {
  origin = chart.Point { east: 0, north: 0 }
  layout =
    grid.Layout.of(origin, harbour_cell, harbour_columns, harbour_rows) else panic("it's small")
  depths = harbour_cells().map(((column, row)) => @bottom(column, harbour_rows - 1 - row).depth)
  model = Grid { layout, depths }
  needs = Requirements {
    sonar: Sonar(90, @width_limit()),
    overlap: @overlap,
    min_depth: harbour_min_depth,
  }

  planned = survey.make(
    polygon_of(@corners()),
    model,
    needs,
    [sonar.Degrees.units(9000 * @quarter)],
    infill,
  )
  write(planned, model, needs, Pace { speed: 5, turn_time: 1m })
}

// Returns the column and row of each cell, row by row from the south.
fn harbour_cells() -> List<(Int, Int)> {
  List.filled_by(
    harbour_columns * harbour_rows,
    index => (index % harbour_columns, index / harbour_columns),
  )
}

fn Harbour.inside(self) -> List<(Int, Int)> {
  harbour_cells().filter(((column, row)) => is_inside(@corners(), middle(column, row)))
}

fn Harbour.unflagged(self) -> List<(Int, Int)> {
  @inside().filter(((column, row)) => {
    bottom = @bottom(column, row)
    not bottom.is_unsafe
      and bottom.depth is some(depth)
      and (min(depth, @width_limit() / 2) * (100 - @overlap) >= 100)
  })
}

// Returns the rows of the table of patches, for cells that go row by row from the south.
fn expected_patches(take cells: List<(Int, Int)>) -> List<List<F64>> {
  var patches = List<List<F64>>()
  while cells.size > 0 {
    var patch: List<(Int, Int)> = [cells.remove(0)]
    while cells.find_where(a => patch.any(b => (a.0 - b.0).abs() <= 1 and (a.1 - b.1).abs() <= 1))
        is some(at) {
      patch.push(cells.remove(at))
    }

    (columns, rows) = (patch.map(cell => cell.0).sorted(), patch.map(cell => cell.1).sorted())
    sides = [columns[0], rows[0], columns[patch.size - 1] + 1, rows[patch.size - 1] + 1]
    patches.push([F64(patches.size + 1), F64(patch.size)] + sides.map(side => in_metres(side)))
  }

  patches
}

test "a cell is counted as covered just when the lines see all of it" (harbour: Harbour) {
  text = harbour.print()
  unsafe = harbour_cells().filter(((column, row)) => harbour.bottom(column, row).is_unsafe)
  scene = Scene {
    lines: warned_lines(text),
    unsafe: unsafe.map(((column, row)) => middle(column, row)),
    half: half_harbour_cell,
  }

  unflagged = harbour.unflagged()
  unseen = unflagged.filter(((column, row)) => {
    (east, north) = middle(column, row)
    steps = [-0.015, -0.005, 0.005, 0.015]
    not steps.all(right => steps.all(up => scene.shows((east + right, north + up), 0.0)))
  })

  (covered, flagged) = (unflagged.size - unseen.size, harbour.inside().size - unflagged.size)
  addition = if unseen.size > 0 { ", {unseen.size} unseen" } else { "" }
  expect text.lines().has("Cells: {covered} covered, {flagged} flagged{addition}")
  expect text.contains(unseen_title) == (unseen.size > 0)
  expect printed_patches(text) == expected_patches(unseen)
}

test "just the lines that have a bar between them and the next are listed" (harbour: Harbour) {
  text = harbour.print()
  check_overlaps(text, harbour.overlap, 1e-9)
  check_bars(harbour, text)
}

test "with infill, just the bars between two main lines are listed" (harbour: Harbour) {
  // The narrow swath leaves no room for over 85 percent, so infill is refused there.
  fitting = Harbour { ..harbour, overlap: min(harbour.overlap, 85) }
  check_bars(fitting, fitting.print(each(7, 12)))
}

// A bar is a row or a column, whichever runs on the heading, with nothing to survey in it.
fn check_bars(harbour: Harbour, text: Str) {
  unflagged = harbour.unflagged()
  on_bars = harbour.inside().filter(cell => {
    not unflagged.any(other => if harbour.quarter % 2 == 0 {
      other.0 == cell.0
    } else {
      other.1 == cell.1
    })
  })

  lines = printed_lines(text)
  var expected = List<Text>()
  for index in 1..main_line_count(text) {
    // The two lines run opposite ways, so what's between them is on the same hand of both.
    if on_bars.any(((column, row)) => {
      lines[index - 1].locate(middle(column, row)).1 * lines[index].locate(middle(column, row)).1
        > 0.0
    }) {
      expected.push("{index}")
    }
  }

  expect text.lines().filter(row => row.starts_with(bar_title)).map(row => "{row}")
    == if expected.is_empty() { [] } else { ["{bar_title} {expected.join(", ")}"] }
}
