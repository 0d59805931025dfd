import ./chart { Point }

fn square_layout(cell_size: grid.CellSize, count: grid.CellCount) -> Layout {
  Layout.of(Point { east: 0, north: 0 }, cell_size, count, count) else panic("it's on the chart")
}

// Draws the cells of a grid of 4 by 4 metres, from the north.
fn picture(polygon: Str) -> List<Text> {
  cells = cells_inside(area.parse(polygon), square_layout(100, 4))
  [u32(3), 2, 1, 0].map(row => {
    [u32(0), 1, 2, 3]
      .map(column => if cells.has(Cell { column, row }) { "#" } else { "." })
      .join("")
  })
}

test "a cell that the outline only touches is outside" {
  expect picture("1 1\n3 1\n3 4\n1 4") == [".##.", ".##.", ".##.", "...."]
  expect picture("0 0\n4 0\n0 4") == ["#...", "##..", "###.", "####"]
}

test "a sliver that misses every centre still has its cells" {
  expect picture("0.1 1.1\n3.9 1.1\n3.9 1.2") == ["....", "....", "####", "...."]
}

test "a notch is left out" {
  expect picture("0 0\n4 0\n4 4\n3 4\n3 1\n1 1\n1 4\n0 4") == ["#..#", "#..#", "#..#", "####"]
}

// The model clips the polygon to the cell, one side at a time, and measures what's left.
fn shared_area(corners: [Point], cell: chart.Bounds) -> F64 {
  var ring = corners.map(point => (F64(point.east), F64(point.north)))
  ring = clip(ring, ((x, _)) => x - F64(cell.south_west.east))
  ring = clip(ring, ((x, _)) => F64(cell.north_east.east) - x)
  ring = clip(ring, ((_, y)) => y - F64(cell.south_west.north))
  ring = clip(ring, ((_, y)) => F64(cell.north_east.north) - y)
  var twice = 0.0
  for index, a in ring {
    b = ring[(index + 1) % ring.size]
    twice += a.0 * b.1 - b.0 * a.1
  }

  twice.abs() / 2.0
}

fn clip(ring: [(F64, F64)], margin: fn((F64, F64)) -> F64) -> List<(F64, F64)> {
  var kept = List<(F64, F64)>()
  for index, a in ring {
    b = ring[(index + 1) % ring.size]
    if margin(a) >= 0.0 { kept.push(a) }
    if margin(a) * margin(b) < 0.0 {
      t = margin(a) / (margin(a) - margin(b))
      kept.push((a.0 + t * (b.0 - a.0), a.1 + t * (b.1 - a.1)))
    }
  }

  kept
}

type Small = Int where 0 <= it <= 15

test "the cells are those that share some area with the polygon" (points: [(Small, Small); 6]) {
  layout = square_layout(3, 5)
  for count in 3..=6 {
    corners = points[..count].map(((east, north)) => Point { east, north })
    polygon = Area(corners) catch _ { continue }
    var expected = List<Cell>()
    for index in 0..25 {
      cell = Cell { column: u32(index % 5), row: u32(index / 5) }
      if shared_area(corners, layout.bounds_of(cell)) > 1e-9 { expected.push(cell) }
    }

    expect cells_inside(polygon, layout) == expected
  }
}

type SmallCell = Int where 1 <= it <= 8

test "the cells inside are found at any cell size, on an oblong grid anywhere on the chart" (
  points: [(Small, Small); 5],
  cell_size: SmallCell,
  origin: (i32, i32),
) {
  (west, south) = (Int(origin.0), Int(origin.1))
  (columns, rows) = (30.ceil_div(cell_size), 15.ceil_div(cell_size))
  layout = Layout.of(Point { east: west, north: south }, cell_size, columns, rows)
    else panic("it's on the chart")
  for count in 3..=5 {
    // The model measures from the grid's corner, where floats are precise enough.
    corners = points[..count].map(((east, north)) => Point { east: 2 * east, north })
    polygon = Area(corners.map(point => Point {
      east: west + point.east,
      north: south + point.north,
    })) catch _ {
      continue
    }

    var expected = List<Cell>()
    for index in 0..columns * rows {
      (column, row) = (index % columns, index / columns)
      bounds = chart.Bounds {
        south_west: Point { east: column * cell_size, north: row * cell_size },
        north_east: Point { east: (column + 1) * cell_size, north: (row + 1) * cell_size },
      }

      if shared_area(corners, bounds) > 1e-9 {
        expected.push(Cell { column: u32(column), row: u32(row) })
      }
    }

    expect cells_inside(polygon, layout) == expected
  }
}

test "a polygon as large as the chart is exact" {
  layout = Layout.of(
    Point { east: -10_000_000_000, north: -10_000_000_000 },
    10_000_000,
    2000,
    2000,
  ) else panic("it's the whole chart")

  // The long side runs through the corners of the cells, until one end is moved by a centimetre.
  expect cells_inside(area.parse("-1e8 -1e8\n1e8 -1e8\n-1e8 -99800000"), layout).size == 3000
  expect cells_inside(area.parse("-1e8 -1e8\n1e8 -1e8\n-1e8 -99799999.99"), layout).size == 3002
}
