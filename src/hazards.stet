// Finds where a plan takes the boat over water that it mustn't enter unwarned.
import ./frame { Footprint, Frame, Heading, Offset, Position, Span }
import ./grid { Cell, Grid, Layout }
import ./obstacles { is_unsafe }
import ./plan { Line, Plan }
import ./site { Requirements }

// A part of a line, in centimetres from its start.
pub data Stretch { from: Int, to: Int }

// The centimetre that starts this far along a line is in one of its stretches.
pub spec fn is_warned(stretches: [Stretch], distance: Int) -> Bool {
  any stretch in stretches { stretch.from <= distance < stretch.to }
}

// That centimetre is on the line, and is level with the span.
pub spec fn is_abeam(line: Line, distance: Int, span: Span) -> Bool {
  along = if line.start < line.end { line.start + distance } else { line.start - distance - 1 }
  min(line.start, line.end) <= along < max(line.start, line.end) and span.low <= along < span.high
}

// It's over the footprint, or runs along one of its sides.
pub spec fn is_over(line: Line, distance: Int, footprint: Footprint) -> Bool {
  footprint.across.low <= line.track.centre <= footprint.across.high
    and is_abeam(line, distance, footprint.along)
}

// Each line is warned of every centimetre that's over an unsafe cell, and of no other. Only the
// cells that come before this row and column are counted.
pub spec fn warns_up_to(
  found: [List<Stretch>],
  route: Plan,
  model: Grid,
  needs: Requirements,
  row: Int,
  column: Int,
) -> Bool {
  found.size == route.lines.size and every i, line in route.lines {
    every distance: Int {
      is_warned(found[i], distance) == any cell: Cell {
        cell.column < model.layout.columns
          and (cell.row < row or (cell.row == row and cell.column < column))
          and is_unsafe(model.depth(cell), needs)
          and is_over(line, distance, Frame(model.layout, route.heading).footprint(cell))
      }
    }
  }
}

// Returns, for each line, the stretches that are over cells that are too shallow or have no depth.
// That includes cells outside the polygon, since a line may cross a bay in its outline.
pub fn find(route: Plan, model: Grid, needs: Requirements) -> List<List<Stretch>> {
  claim warns_up_to(result, route, model, needs, model.layout.rows, 0)

  view = Frame(model.layout, route.heading)
  var found = List.filled(route.lines.size, List<Stretch>())
  order = port_to_starboard(route.lines)
  for row in 0..model.layout.rows {
    invariant warns_up_to(found, route, model, needs, row, 0)

    for column in 0..model.layout.columns {
      invariant warns_up_to(found, route, model, needs, row, column)

      cell = Cell { column: u32(column), row: u32(row) }
      if model.depth(cell) is some(depth) and not needs.is_too_shallow(depth) { continue }

      add_warnings(edit found, route, order, view.footprint(cell))
    }
  }

  found.map(stretches => merged(stretches))
}

// The entries are in order, and are the centres and positions of just these lines.
spec fn is_order_of(order: [(Offset, Size)], lines: [Line]) -> Bool {
  (every i in 0..order.size {
    every j in i..order.size { order[i].0 <= order[j].0 }
  })
    and (every entry in order {
      entry.1 < lines.size and entry.0 == lines[entry.1].track.centre
    })
    and every index in 0..lines.size {
      any entry in order { entry.1 == index }
    }
}

// Returns each line's centre and its position in the route, in which blocks lie across each other.
fn port_to_starboard(lines: [Line]) -> List<(Offset, Size)> {
  claim is_order_of(result, lines)

  var order =
    List.filled_by<(Offset, Size)>(lines.size, index => (lines[index].track.centre, index))
  order.sort_by(entry => entry.0)
  order
}

fn add_warnings(
  edit found: [List<Stretch>],
  route: Plan,
  order: [(Offset, Size)],
  footprint: Footprint,
) {
  require found.size == route.lines.size
  proved require is_order_of(order, route.lines)
  claim every i in 0..found.size {
    every distance: Int {
      is_warned(found[i], distance)
        == (is_warned((old found)[i], distance) or is_over(route.lines[i], distance, footprint))
    }
  }

  first = order.partition_point(entry => entry.0 < footprint.across.low)
  end = order.partition_point(entry => entry.0 <= footprint.across.high)

  // These are all the lines that cross the footprint.
  prove every at in 0..order.size {
    (first <= at < end) == (footprint.across.low <= order[at].0 <= footprint.across.high)
  }

  for at in first..end {
    invariant found.size == route.lines.size and every i in 0..found.size {
      every distance: Int {
        is_done = any done in first..at { order[done].1 == i }
        is_warned(found[i], distance)
          == (is_warned((old found)[i], distance)
            or (is_done and is_over(route.lines[i], distance, footprint)))
      }
    }

    index = order[at].1
    if stretch_over(route.lines[index], footprint.along) is some(stretch) {
      add_stretch(edit found[index], stretch)
    }
  }
}

// Joins it to the latest stretches that it touches. The cells under a line come nearly in order, so
// that keeps the list short, and leaves little for `merged` to do.
fn add_stretch(edit stretches: List<Stretch>, stretch: Stretch) {
  claim every distance: Int {
    is_warned(stretches, distance)
      == (is_warned(old stretches, distance) or stretch.from <= distance < stretch.to)
  }

  var joined = stretch
  while stretches.last() is some(last) and last.from <= joined.to and joined.from <= last.to {
    joined = Stretch { from: min(last.from, joined.from), to: max(last.to, joined.to) }
    stretches.truncate(stretches.size - 1)
  }

  stretches.push(joined)
}

fn stretch_over(line: Line, along: Span) -> Stretch? {
  claim every distance: Int {
    (result is some(stretch) and stretch.from <= distance < stretch.to)
      == is_abeam(line, distance, along)
  }

  (from, to) = if line.runs_ahead() {
    (along.low - line.start, along.high - line.start)
  } else {
    (line.start - along.high, line.start - along.low)
  }

  if to <= 0 or from >= line.length() { return none }
  Stretch { from: max(from, 0), to: min(to, line.length()) }
}

fn merged(stretches: [Stretch]) -> List<Stretch> {
  claim every distance: Int {
    is_warned(result, distance) == is_warned(stretches, distance)
  }

  sorted = stretches.sorted_by(stretch => stretch.from)
  var joined = List<Stretch>()
  for index, stretch in sorted {
    invariant every distance: Int {
      is_warned(joined, distance) == is_warned(sorted[..index], distance)
    }

    // Stretches come in order, so the next can only extend the last one ahead.
    invariant if joined.last() is some(last) { index > 0 and last.from <= sorted[index - 1].from }

    if edit joined.last() is some(last) and stretch.from <= last.to {
      last.to = max(last.to, stretch.to)
    } else {
      joined.push(stretch)
    }
  }

  joined
}

// The straight run from this line to the next one's run-in touches an unsafe cell.
pub spec fn is_unsafe_run(route: Plan, line: Int, model: Grid, needs: Requirements) -> Bool {
  any cell: Cell {
    obstacles.is_obstacle(cell, model, needs)
      and run_touches(
        route.lines[line],
        route.run_in(route.lines[line + 1]),
        Frame(model.layout, route.heading).footprint(cell),
      )
  }
}

// Returns the positions of the lines whose straight run to the next line's run-in crosses or
// touches a cell that's too shallow or has no depth.
pub fn unsafe_runs(route: Plan, model: Grid, needs: Requirements) -> List<Int> {
  claim every index in result { 0 <= index < route.turns.size }
  claim every i in 0..route.turns.size { result.has(i) == is_unsafe_run(route, i, model, needs) }

  view = Frame(model.layout, route.heading)
  unsafe = obstacles.find(model, needs, view)
  var found = List<Int>()
  for index in 0..route.turns.size {
    invariant every done in found { 0 <= done < index }
    invariant every done in 0..index { found.has(done) == is_unsafe_run(route, done, model, needs) }

    // The claim looks at each run again. This saves a long search to show that it can.
    invariant every done in 0..index {
      around_run(route.lines[done], route.run_in(route.lines[done + 1])) returns _
    }

    (before, after) = (route.lines[index], route.run_in(route.lines[index + 1]))
    area = around_run(before, after)
    if unsafe.any_within(area, cell => run_touches(before, after, view.footprint(cell))) {
      found.push(index)
    }
  }

  found
}

// Some point of the line's run-in is in the footprint, or on its edge.
pub spec fn run_in_touches(line: Line, length: Int, footprint: Footprint) -> Bool {
  begins = if line.start < line.end { line.start - length } else { line.start + length }
  length > 0
    and footprint.across.low <= line.track.centre <= footprint.across.high
    and footprint.along.low <= max(begins, line.start)
    and min(begins, line.start) <= footprint.along.high
}

// Returns the positions of the lines whose run-ins cross or touch a cell that's too shallow or has
// no depth.
pub fn unsafe_run_ins(route: Plan, model: Grid, needs: Requirements) -> List<Int> {
  claim every index in result { 0 <= index < route.lines.size }
  claim every i, line in route.lines {
    result.has(i) == any cell: Cell {
      obstacles.is_obstacle(cell, model, needs)
        and run_in_touches(
          line,
          route.run_in_length else 0,
          Frame(model.layout, route.heading).footprint(cell),
        )
    }
  }

  if route.run_in_distance() == 0 { return [] }

  unsafe = obstacles.find(model, needs, Frame(model.layout, route.heading))
  var found = List<Int>()
  for index, line in route.lines {
    Line { track, start, end } = route.run_in(line)
    area = Footprint { across: around(track.centre, track.centre), along: around(start, end) }
    if unsafe.any_within(area, _ => true) { found.push(index) }
  }

  found
}

// It has a centimetre to spare at each end, so that it meets whatever touches them.
fn around(from: Offset, to: Offset) -> Span {
  Span { low: min(from, to) - 1, high: max(from, to) + 1 }
}

fn around_run(before: Line, after: Line) -> Footprint {
  Footprint {
    across: around(before.track.centre, after.track.centre),
    along: around(before.end, after.start),
  }
}

// A run misses a footprint if it's wholly to port, to starboard, ahead or astern of it, or else
// has all of its corners on one side.
fn run_touches(before: Line, after: Line, footprint: Footprint) -> Bool {
  if not footprint.meets(around_run(before, after)) { return false }

  Footprint { across, along } = footprint
  sides = [
    side_of_run(before, after, across.low, along.low),
    side_of_run(before, after, across.low, along.high),
    side_of_run(before, after, across.high, along.low),
    side_of_run(before, after, across.high, along.high),
  ]
  sides.any(side => side <= 0) and sides.any(side => side >= 0)
}

// This is positive on one side of the run, negative on the other, and 0 in line with it.
fn side_of_run(before: Line, after: Line, across: Offset, along: Offset) -> i128 {
  i128(after.track.centre - before.track.centre) * i128(along - before.end)
    - i128(after.start - before.end) * i128(across - before.track.centre)
}

pub spec fn is_on_model(end: Position, layout: Layout) -> Bool {
  (low, high) = (layout.bounds.south_west, layout.bounds.north_east)
  low.east <= end.east <= high.east and low.north <= end.north <= high.north
}

// Returns the positions of the lines that leave the depth model, where nothing is known. A line can
// run outside the polygon to bring a cell at the edge into its swath.
pub fn beyond_model(route: Plan, layout: Layout) -> List<Int> {
  // The model is a rectangle, so a line stays on it just when both of its ends do.
  claim every index in result { 0 <= index < route.lines.size }
  claim every index, line in route.lines {
    start = Frame(layout, route.heading).position(line.track.centre, line.start)
    end = Frame(layout, route.heading).position(line.track.centre, line.end)
    result.has(index) == not (is_on_model(start, layout) and is_on_model(end, layout))
  }

  leaving(route.lines, route.heading, layout)
}

// Returns the positions of the lines whose run-ins leave the depth model.
pub fn run_ins_beyond_model(route: Plan, layout: Layout) -> List<Int> {
  claim every index in result { 0 <= index < route.lines.size }
  claim every index, line in route.lines {
    run_in = route.run_in(line)
    start = Frame(layout, route.heading).position(line.track.centre, run_in.start)
    end = Frame(layout, route.heading).position(line.track.centre, line.start)
    result.has(index)
      == (run_in.length() > 0 and not (is_on_model(start, layout) and is_on_model(end, layout)))
  }

  if route.run_in_distance() == 0 { return [] }
  leaving(route.lines.map(line => route.run_in(line)), route.heading, layout)
}

fn leaving(lines: [Line], heading: Heading, layout: Layout) -> List<Int> {
  claim every index in result { 0 <= index < lines.size }
  claim every index, line in lines {
    start = Frame(layout, heading).position(line.track.centre, line.start)
    end = Frame(layout, heading).position(line.track.centre, line.end)
    result.has(index) == not (is_on_model(start, layout) and is_on_model(end, layout))
  }

  view = Frame(layout, heading)
  (low, high) = (layout.bounds.south_west, layout.bounds.north_east)
  var found = List<Int>()
  for index, line in lines {
    ends = [line.start, line.end].map(along => view.position(line.track.centre, along))
    if not ends.all(
      end => low.east <= end.east <= high.east and low.north <= end.north <= high.north
    ) {
      found.push(index)
    }
  }

  found
}
