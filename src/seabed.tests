import ./grid { Cell }

fn metres_box(west: Int, south: Int, east: Int, north: Int) -> Bounds {
  Bounds {
    south_west: Point { east: 100 * west, north: 100 * south },
    north_east: Point { east: 100 * east, north: 100 * north },
  }
}

test "the grid is the fewest whole cells that hold the area" {
  model = generate(metres_box(-7, 10, 21, 20), 1, 500, 20)
  expect model.layout.bounds == metres_box(-10, 10, 25, 20) and model.depths.size == 14
}

test "a seed always gives the same depth at a place, and another seed gives another seabed" {
  whole = generate(metres_box(0, 0, 100, 100), 7, 1000, 20)
  piece = generate(metres_box(30, 80, 40, 90), 7, 1000, 20)
  expect piece.depths == [whole.depth(Cell { column: 3, row: 8 })]
  expect whole != generate(metres_box(0, 0, 100, 100), 8, 1000, 20)
}

test "a seabed is mostly near the typical depth, with deeps and a few shoals" {
  model = generate(metres_box(0, 0, 6000, 6000), u64(each(1..5)), 6000, 20)
  depths = model.depths.filter_map(depth => depth).sorted()
  expect depths.size == 10_000
  expect 1700 < depths[5000] < 2300 and depths[9999] > 2600
  expect depths[0] < 200 and depths[300] >= 200
}

test "the deepest and furthest seabeds have a depth in every cell" (seed: u64) {
  model =
    generate(metres_box(99_995_000, -100_000_000, 100_000_000, -99_995_000), seed, 100_000, 10_000)
  expect model.depths.all(depth => depth is not none)
}

test "a seabed that can't be held is refused" {
  expect generate(metres_box(0, 0, 10_001, 10_000), 1, 100, 20) fails SeabedError.too_many_cells
  expect generate(
    metres_box(99_999_990, 0, 100_000_000, 9),
    1,
    700,
    20,
  ) fails SeabedError.off_the_chart
}
