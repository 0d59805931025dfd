import ./chart
import ./sonar { Depth, Sonar }

type Place = Int where -20 <= it <= 20
type Width = Int where 1 <= it <= 12

test "a strip is clear as far as the next unsafe cell, or for up to a cell" (
  is_dry: [Bool; 12],
  heading: frame.Heading,
  low: Place,
  width: Width,
) {
  layout = grid.Layout.of(chart.Point { east: 0, north: 0 }, 5, 4, 3) else panic("it's small")
  model = Grid { layout, depths: is_dry.map(dry => Depth.of(if dry { -1 } else { 900 })) }
  view = Frame(layout, heading)
  cells = List.filled_by(12, index => Cell { column: u32(index % 4), row: u32(index / 4) })
  dry = cells.filter(cell => model.depth(cell) == -1).map(cell => view.footprint(cell))

  found = find(model, Requirements { sonar: Sonar(90, 1000), overlap: 0, min_depth: 0 }, view)
  across = Span { low, high: low + width }
  for along in -30..30 {
    ahead = dry.filter(each => each.across.meets(across) and along < each.along.high)
    stops = ahead.map(each => max(each.along.low, along)) + [along + 5 - along.floor_mod(5)]
    expect found.clear_to(across, along) == stops.min()
  }
}
