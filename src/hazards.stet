// Finds where a plan's lines run over water that the boat mustn't enter unwarned.
import ./frame { Frame, Span }
import ./grid { Cell, Grid, Layout }
import ./plan { Line, Plan }
import ./site { Requirements }

// A part of a line, in centimetres from its start.
pub data Stretch { from: Int, to: Int }

// Returns, for each line, the stretches that are over cells that are too shallow or have no depth.
// That includes cells outside the polygon, since a line may cross a bay in its outline.
pub fn find(route: Plan, model: Grid, needs: Requirements) -> List<List<Stretch>> {
  view = Frame(model.layout, route.heading)
  var found = List.filled(route.lines.size, List<Stretch>())
  for row in 0..model.layout.rows {
    for column in 0..model.layout.columns {
      cell = Cell { column: u32(column), row: u32(row) }
      if model.depth(cell) is some(depth) and not needs.is_too_shallow(depth) { continue }

      footprint = view.footprint(cell)
      first = route.lines.partition_point(line => line.track.centre < footprint.across.low)
      end = route.lines.partition_point(line => line.track.centre <= footprint.across.high)
      for index in first..end {
        if stretch_over(route.lines[index], footprint.along) is some(stretch) {
          found[index].push(stretch)
        }
      }
    }
  }

  found.map(stretches => merged(stretches))
}

fn stretch_over(line: Line, along: Span) -> Stretch? {
  (from, to) = if line.runs_ahead() {
    (along.low - line.start, along.high - line.start)
  } else {
    (line.start - along.high, line.start - along.low)
  }

  if to <= 0 or from >= line.length() { return none }
  Stretch { from: max(from, 0), to: min(to, line.length()) }
}

fn merged(stretches: [Stretch]) -> List<Stretch> {
  var joined = List<Stretch>()
  for stretch in stretches.sorted_by(each_one => each_one.from) {
    if edit joined.last() is some(last) and stretch.from <= last.to {
      last.to = max(last.to, stretch.to)
    } else {
      joined.push(stretch)
    }
  }

  joined
}

// Returns the positions of the lines that leave the depth model, where nothing is known. A line can
// run outside the polygon to bring a cell at the edge into its swath.
pub fn beyond_model(route: Plan, layout: Layout) -> List<Int> {
  view = Frame(layout, route.heading)
  (low, high) = (layout.bounds.south_west, layout.bounds.north_east)
  var found = List<Int>()
  for index, line in route.lines {
    ends = [line.start, line.end].map(along => view.position(line.track.centre, along))
    if not ends.all(
      end => low.east <= end.east <= high.east and low.north <= end.north <= high.north
    ) {
      found.push(index)
    }
  }

  found
}
