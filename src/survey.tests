import ./chart { Point }
import ./grid { Layout }
import ./sonar { Depth, Overlap, Sonar }

// Returns a grid of 3 by 2 cells of 2 m, in reading order.
fn small_grid(depths: List<Depth?>) -> Grid {
  layout = Layout.of(Point { east: 0, north: 0 }, 200, 3, 2) else panic("it's small")
  Grid { layout, depths }
}

const whole_grid = "0 0\n6 0\n6 4\n0 4"

test "a cell is flagged only if it's inside the polygon and can't be surveyed" {
  needs = Requirements { sonar: Sonar(90, 5000), overlap: 99, min_depth: 50 }
  model = small_grid([100, 99, -5, none, 49, 900])
  planned = make(area.parse("0 0\n6 0\n6 2\n4 2\n4 4\n0 4"), model, needs, [0])
  expect planned.site.flags.map(flag => (flag.cell.column, flag.cell.row, flag.reason))
    == [(0, 0, :no_depth), (1, 0, :too_shallow), (1, 1, :too_narrow)]
  expect planned.site.targets.map(target => (target.cell.column, target.cell.row, target.reach))
    == [(2, 0, 900), (0, 1, 100)]
}

test "good water is never flagged, whatever the overlap" (overlap: Overlap) {
  needs = Requirements { sonar: Sonar(90, 200), overlap, min_depth: 100 }
  planned = make(area.parse(whole_grid), small_grid([100, 101, 150, 200, 9000, 100]), needs, [0])
  expect planned.site.flags.is_empty() and planned.choice is not none
}

type ShelfDepth = Int where 0 <= it <= 500

// Surveys each heading by itself, and ranks them by what their own reports would say.
fn check_choice(
  polygon: Area,
  model: Grid,
  needs: Requirements,
  headings: Headings,
  infill_depth: Depth? = none,
  run_in: RunInLength? = none,
) {
  alone = headings.map(heading => make(polygon, model, needs, [heading], infill_depth, run_in))
  together = make(polygon, model, needs, headings, infill_depth, run_in)
  expect alone.all(own => own.site == together.site)

  choices = alone.filter_map(own => own.choice)
  ranked = choices.sorted_by(own => {
    route = own.chosen
    distance = route.line_distance() + route.turn_distance() + route.run_in_distance()
    (route.lines.size, own.unseen.size, distance)
  })

  tried = choices.map(own => own.chosen)
  expect together.choice == ranked.first().map(best => Choice { ..best, tried })
}

test "offering more headings changes no heading's plan, and the best is chosen" (
  depths: [ShelfDepth; 6],
  headings: [Heading; 3],
) {
  needs = Requirements { sonar: Sonar(90, 600), overlap: 10, min_depth: 30 }
  model = small_grid(depths.map(depth => Depth.of(depth)))
  check_choice(area.parse(whole_grid), model, needs, copy headings[..])
}

type Place = Int where 0 <= it < 30
type Eighth = Int where 0 <= it < 8

// The swaths are nearly as wide as the area, so most headings tie.
test "the best heading is chosen among rocks, with infill and run-ins" (
  rocks: [Place; 4],
  eighths: [Eighth; 4],
  has_infill: Bool,
  run_in: RunInLength?,
) {
  layout = Layout.of(Point { east: 0, north: 0 }, 100, 6, 5) else panic("it's small")
  depths = List.filled_by<Depth?>(30, index => if rocks.has(index) { -1 } else { 350 })
  needs = Requirements { sonar: Sonar(90, 1000), overlap: 10, min_depth: 30 }
  headings = eighths.map(eighth => Heading(sonar.Degrees.units(4500 * eighth)))
  infill_depth: Depth? = if has_infill { each(300, 400) } else { none }
  polygon = area.parse("0 0\n6 0\n6 5\n0 5")
  check_choice(polygon, Grid { layout, depths }, needs, headings, infill_depth, run_in)
}
