import ./chart { Point }

fn frame_for(heading: Heading, cell_size: grid.CellSize = 100) -> Frame {
  layout = Layout.of(Point { east: 5000, north: 7000 }, cell_size, 256, 256)
  Frame(layout else panic("it's on the chart"), heading)
}

test "ahead is the heading, and across is to starboard" {
  expect frame_for(0).position(10, 200) == Position { east: 5010, north: 7200 }
  expect frame_for(90).position(10, 200) == Position { east: 5200, north: 6990 }
  expect frame_for(180).position(10, 200) == Position { east: 4990, north: 6800 }
  expect frame_for(30).position(0, 200) == Position { east: 5100, north: 7173 }
}

test "a position is the nearest centimetre" (heading: Heading, across: i32, along: i32) {
  angle = (F64(heading.units) / 100.0).to_radians()
  east = 5000.0 + F64(along) * angle.sin() + F64(across) * angle.cos()
  north = 7000.0 + F64(along) * angle.cos() - F64(across) * angle.sin()
  place = frame_for(heading).position(across, along)
  expect (F64(place.east) - east).abs() < 0.5001 and (F64(place.north) - north).abs() < 0.5001
}

test "a footprint is exact when the heading runs with the grid" {
  expect frame_for(90, 25).footprint(Cell { column: 2, row: 1 })
    == Footprint { across: Span { low: -50, high: -25 }, along: Span { low: 50, high: 75 } }
}

test "a footprint fits the cell's corners" (
  heading: Heading,
  size: grid.CellSize,
  column: u8,
  row: u8,
) {
  footprint = frame_for(heading, size).footprint(Cell { column, row })
  angle = (F64(heading.units) / 100.0).to_radians()
  corners = [(0, 0), (0, 1), (1, 0), (1, 1)].map(((right, up)) => {
    (F64((Int(column) + right) * size), F64((Int(row) + up) * size))
  })

  expect fits(footprint.across, corners.map(((x, y)) => x * angle.cos() - y * angle.sin()))
  expect fits(footprint.along, corners.map(((x, y)) => x * angle.sin() + y * angle.cos()))
}

// The span holds the values with no more than a centimetre to spare, apart from floats' noise.
fn fits(span: Span, values: [F64]) -> Bool {
  values.all(value => F64(span.low) - 1e-4 <= value <= F64(span.high) + 1e-4)
    and values.any(value => value < F64(span.low) + 1.0001)
    and values.any(value => value > F64(span.high) - 1.0001)
}
