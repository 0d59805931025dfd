import ./chart

type Place = Int where 0 <= it < 10
type SmallReach = Int where 10 <= it <= 40
type UsualOverlap = Int where 0 <= it <= 90
type Quarter = Int where 0 <= it < 4

// A horseshoe on a grid of 10 by 10 cells of 10 cm. `spots` has the cells that reach under 40 cm.
data Bay { spots: [(Place, Place, SmallReach); 3], overlap: UsualOverlap }

fn Bay.check(self, heading: Heading) {
  layout = Layout.of(chart.Point { east: 0, north: 0 }, 10, 10, 10) else panic("it's small")
  cells = List.filled_by(100, index => {
    spot = @spots.first_where(((column, row, _)) => index == 10 * row + column)
    Target {
      cell: grid.Cell { column: u32(index % 10), row: u32(index / 10) },
      reach: spot?.2 else 40,
    }
  })

  waters = cells.filter(water => water.cell.column > 0 and 0 < water.cell.row < 9)
  targets = cells.filter(target => not waters.has(target))
  unnarrowed = for_heading(layout, targets, [], heading, @overlap)
  planned = for_heading(layout, targets, waters, heading, @overlap)
  view = Frame(layout, heading)
  if not crosses_too_widely(unnarrowed, waters, view) {
    expect planned == unnarrowed
    return
  }

  // Narrowing for all the water that a line might cross is always safe, so it never takes more.
  seabed = profile.gather(view, targets)
  expect not crosses_too_widely(planned, waters, view)
  expect planned.lines.size
    <= spacing.space(seabed, Limits(seabed, 10).narrowed_for(seabed, view, waters), @overlap).size
}

// Walks down each line a centimetre at a time, with the cell on both sides of the boat.
fn crosses_too_widely(route: Plan, waters: [Target], view: Frame) -> Bool {
  for water in waters {
    cell = view.footprint(water.cell)
    for line in route.lines {
      if line.track.reach <= water.reach { continue }
      for along in min(line.start, line.end)..max(line.start, line.end) {
        across = frame.Span { low: line.track.centre - 1, high: line.track.centre + 1 }
        if cell.across.holds(across) and cell.along.low <= along < cell.along.high { return true }
      }
    }
  }

  false
}

test "outside water narrows swaths just when a line would cross it with too wide a one" (
  bay: Bay,
  heading: Heading,
  quarter: Quarter,
) {
  bay.check(heading)
  bay.check(sonar.Degrees.units(9000 * quarter))
}
