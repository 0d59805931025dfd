import ./chart
import ./sonar { Depth, Sonar }

type Place = Int where -20 <= it <= 20
type Width = Int where 1 <= it <= 12

// Files a grid of 4 by 3 cells of 5 cm, and also lists its dry cells.
fn small_harbour(is_dry: [Bool], heading: frame.Heading) -> (Obstacles, List<Cell>) {
  layout = grid.Layout.of(chart.Point { east: 0, north: 0 }, 5, 4, 3) else panic("it's small")
  model = Grid { layout, depths: is_dry.map(dry => Depth.of(if dry { -1 } else { 900 })) }
  needs = Requirements { sonar: Sonar(90, 1000), overlap: 0, min_depth: 0 }
  cells = List.filled_by(12, index => Cell { column: u32(index % 4), row: u32(index / 4) })
  (find(model, needs, Frame(layout, heading)), cells.filter(cell => model.depth(cell) == -1))
}

test "a strip is clear as far as the next unsafe cell, or for up to a cell" (
  is_dry: [Bool; 12],
  heading: frame.Heading,
  low: Place,
  width: Width,
) {
  (found, cells) = small_harbour(is_dry, heading)
  dry = cells.map(cell => found.view.footprint(cell))
  across = Span { low, high: low + width }
  for along in -30..30 {
    ahead = dry.filter(each => each.across.meets(across) and along < each.along.high)
    stops = ahead.map(each => max(each.along.low, along)) + [along + 5 - along.floor_mod(5)]
    expect found.clear_to(across, along) == stops.min()
  }
}

test "the cells within a rectangle are the unsafe ones that it meets" (
  is_dry: [Bool; 12],
  heading: frame.Heading,
  corner: (Place, Place),
  size: (Width, Width),
) {
  (found, dry) = small_harbour(is_dry, heading)
  area = Footprint {
    across: Span { low: corner.0, high: corner.0 + size.0 },
    along: Span { low: corner.1, high: corner.1 + size.1 },
  }

  expect found.within(area).sorted_by(cell => cell.place())
    == dry.filter(cell => found.view.footprint(cell).meets(area))
}

type Astern = Int where 0 <= it <= 200

test "a wanted cell is found however far along the rectangle it is" (
  is_dry: [Bool; 12],
  heading: frame.Heading,
  corner: (Place, Place),
  width: Width,
  astern: Astern,
) {
  (found, dry) = small_harbour(is_dry, heading)
  area = Footprint {
    across: Span { low: corner.0, high: corner.0 + width },
    along: Span { low: corner.1 - astern, high: corner.1 + 1 },
  }

  for wanted in dry {
    expect found.any_within(area, cell => cell == wanted)
      == found.view.footprint(wanted).meets(area)
  }
}
