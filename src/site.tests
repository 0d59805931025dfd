import ./chart

fn needs(overlap: Overlap, min_depth: Depth) -> Requirements {
  Requirements { sonar: Sonar(90, 5000), overlap, min_depth }
}

test "water at the minimum depth is surveyed, and anything shallower is flagged" {
  expect needs(20, 200).judge(200) == :survey(200)
  expect needs(20, 200).judge(199) == :flag(:too_shallow)
  expect needs(20, 0).judge(each(0, -300)) == :flag(:too_shallow)
  expect needs(20, 200).judge(none) == :flag(:no_depth)
}

test "a swath that the overlap would use up is flagged" {
  expect needs(99, 0).judge(100) == :survey(100)
  expect needs(99, 0).judge(99) == :flag(:too_narrow)
  expect needs(0, 0).judge(1) == :survey(1)
}

test "only the cells that are inside are sorted" {
  layout = grid.Layout.of(chart.Point { east: 0, north: 0 }, 100, 3, 1) else panic("it's small")
  model = Grid { layout, depths: [50, 9000, 50] }
  (west, middle) = (Cell { column: 0, row: 0 }, Cell { column: 1, row: 0 })
  expect classify(model, [west, middle], needs(20, 200)) == Site {
    targets: [Target { cell: middle, reach: 2500 }],
    flags: [Flag { cell: west, reason: :too_shallow }],
  }
}

test "the waters outside are the other cells that could be surveyed" {
  layout = grid.Layout.of(chart.Point { east: 0, north: 0 }, 100, 3, 2) else panic("it's small")
  model = Grid { layout, depths: [900, 300, none, 50, 900, 400] }
  inside = [Cell { column: 1, row: 0 }, Cell { column: 0, row: 1 }]
  expect waters_outside(model, inside, needs(20, 200)) == [
    Target { cell: Cell { column: 2, row: 0 }, reach: 400 },
    Target { cell: Cell { column: 1, row: 1 }, reach: 300 },
  ]
}
