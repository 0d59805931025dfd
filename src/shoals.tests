import ./area
import ./grid_file
import ./raster

test "flagged cells that touch are one shoal, if they're flagged for the same reason" {
  model = grid_file.parse("""
    ncols 4
    nrows 3
    xllcorner 0
    yllcorner 0
    cellsize 1
    -0.5 9     9 1.9
    9    1     9 9
    9    -9999 9 1.5
    """).model

  inside = raster.cells_inside(area.parse("0 0\n4 0\n4 3\n0 3"), model.layout)
  needs = site.Requirements { sonar: sonar.Sonar(90, 5000), overlap: 20, min_depth: 200 }
  shoals = find(model, site.classify(model, inside, needs).flags)
  expect shoals.map(shoal => (shoal.reason, shoal.cell_count, shoal.least_depth)) == [
    (:no_depth, 1, none),
    (:too_shallow, 1, 150),
    (:too_shallow, 2, -50),
    (:too_shallow, 1, 190),
  ]
  expect shoals[2].bounds == Bounds {
    south_west: chart.Point { east: 0, north: 100 },
    north_east: chart.Point { east: 200, north: 300 },
  }
}

// The model labels each flag with its own position, and then has neighbours take the lower label
// until none changes.
fn labels(flags: [Flag]) -> List<Int> {
  var found = List.filled_by(flags.size, index => index)
  for _ in flags {
    for i, a in flags {
      for j, b in flags {
        (columns, rows) = (Int(a.cell.column) - b.cell.column, Int(a.cell.row) - b.cell.row)
        if a.reason == b.reason and columns.abs() <= 1 and rows.abs() <= 1 {
          found[i] = min(found[i], found[j])
        }
      }
    }
  }

  found
}

// The cells are 1 m square, and the grid starts at 0.
fn described(members: [Flag], model: Grid) -> Shoal {
  columns = members.map(flag => Int(flag.cell.column)).sorted()
  rows = members.map(flag => Int(flag.cell.row)).sorted()
  last = members.size - 1
  Shoal {
    reason: members[0].reason,
    cell_count: members.size,
    least_depth: members.filter_map(flag => model.depth(flag.cell)).min(),
    bounds: Bounds {
      south_west: chart.Point { east: 100 * columns[0], north: 100 * rows[0] },
      north_east: chart.Point { east: 100 * (columns[last] + 1), north: 100 * (rows[last] + 1) },
    },
  }
}

test "every flagged cell is in one shoal, with all that it touches" (
  cells: [(Reason?, Depth?); 20],
) {
  layout = Layout.of(chart.Point { east: 0, north: 0 }, 100, 5, 4) else panic("it's small")
  model = Grid { layout, depths: cells.map(((_, depth)) => depth) }
  var flags = List<Flag>()
  for index, (verdict, _) in cells {
    cell = Cell { column: u32(index % 5), row: u32(index / 5) }
    if verdict is some(reason) { flags.push(Flag { cell, reason }) }
  }

  label_of = labels(flags)
  groups = List.filled_by(flags.size, index => index).group_by(index => label_of[index]).values()
  expect find(model, flags)
    == groups.map(group => described(group.map(index => flags[index]), model))
}

test "patches are gathered and ordered as shoals are" (is_unseen: [Bool; 20]) {
  layout = Layout.of(chart.Point { east: 0, north: 0 }, 100, 5, 4) else panic("it's small")
  all = List.filled_by(20, index => Cell { column: u32(index % 5), row: u32(index / 5) })
  cells = all.filter(cell => is_unseen[layout.index(cell)])
  shoals = find(Grid { layout, depths: List.filled<Depth?>(20, none) }, cells.map(cell => Flag {
    cell,
    reason: :no_depth,
  }))

  expect patches(layout, cells)
    == shoals.map(shoal => Patch { cell_count: shoal.cell_count, bounds: shoal.bounds })
}
