import ./area
import ./grid_file
import ./raster

test "flagged cells that touch are one shoal, if they're flagged for the same reason" {
  model = grid_file.parse("""
    ncols 4
    nrows 3
    xllcorner 0
    yllcorner 0
    cellsize 1
    -0.5 9     9 1.9
    9    1     9 9
    9    -9999 9 1.5
    """)

  inside = raster.cells_inside(area.parse("0 0\n4 0\n4 3\n0 3"), model.layout)
  needs = site.Requirements { sonar: sonar.Sonar(90, 5000), overlap: 20, min_depth: 200 }
  shoals = find(model, site.classify(model, inside, needs).flags)
  expect shoals.map(shoal => (shoal.reason, shoal.cell_count, shoal.least_depth)) == [
    (:no_depth, 1, none),
    (:too_shallow, 1, 150),
    (:too_shallow, 2, -50),
    (:too_shallow, 1, 190),
  ]
  expect shoals[2].bounds == Bounds {
    south_west: chart.Point { east: 0, north: 100 },
    north_east: chart.Point { east: 200, north: 300 },
  }
}
