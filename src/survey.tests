import ./chart { Point }
import ./grid { Layout }
import ./sonar { Depth, Overlap, Sonar }

// Returns a grid of 3 by 2 cells of 2 m, in reading order.
fn small_grid(depths: List<Depth?>) -> Grid {
  layout = Layout.of(Point { east: 0, north: 0 }, 200, 3, 2) else panic("it's small")
  Grid { layout, depths }
}

const whole_grid = "0 0\n6 0\n6 4\n0 4"

test "a cell is flagged only if it's inside the polygon and can't be surveyed" {
  needs = Requirements { sonar: Sonar(90, 5000), overlap: 99, min_depth: 50 }
  model = small_grid([100, 99, -5, none, 49, 900])
  planned = make(area.parse("0 0\n6 0\n6 2\n4 2\n4 4\n0 4"), model, needs, [0])
  expect planned.site.flags.map(flag => (flag.cell.column, flag.cell.row, flag.reason))
    == [(0, 0, :no_depth), (1, 0, :too_shallow), (1, 1, :too_narrow)]
  expect planned.site.targets.map(target => (target.cell.column, target.cell.row, target.reach))
    == [(2, 0, 900), (0, 1, 100)]
}

test "good water is never flagged, whatever the overlap" (overlap: Overlap) {
  needs = Requirements { sonar: Sonar(90, 200), overlap, min_depth: 100 }
  planned = make(area.parse(whole_grid), small_grid([100, 101, 150, 200, 9000, 100]), needs, [0])
  expect planned.site.flags.is_empty() and planned.chosen is not none
}

type ShelfDepth = Int where 0 <= it <= 500

test "offering more headings changes no heading's plan, and the best is chosen" (
  depths: [ShelfDepth; 6],
  headings: [Heading; 3],
) {
  needs = Requirements { sonar: Sonar(90, 600), overlap: 10, min_depth: 30 }
  (polygon, model) = (area.parse(whole_grid), small_grid(depths.map(depth => Depth.of(depth))))
  alone = headings.filter_map(heading => make(polygon, model, needs, [heading]).chosen)
  together = make(polygon, model, needs, copy headings[..])
  expect together.tried == alone

  ranked =
    alone.sorted_by(route => (route.lines.size, route.line_distance() + route.turn_distance()))
  expect together.chosen == ranked.first().map(best => copy best)
}
