import tasks
import ./area
import ./chart
import ./grid_file
import ./sonar { Depth, Sonar }
import ./spacing
import ./survey
import ./sweep

fn grid_of(depths: Str) -> Grid {
  grid_file.parse("ncols 6\nnrows 2\nxllcorner 0\nyllcorner 0\ncellsize 10\n{depths}").model
}

// By default, this plans a line eastward along each row of 10 m cells, and one westward along the
// next.
fn stretches(
  polygon: Str,
  depths: Str,
  heading: frame.Heading = 90,
  max_width: sonar.Width = 1000,
) -> List<List<(Int, Int)>> {
  model = grid_of(depths)
  needs = Requirements { sonar: Sonar(90, max_width), overlap: 0, min_depth: 200 }
  route = survey.make(area.parse(polygon), model, needs, [heading]).choice?.chosen
    else panic("there's water")
  find(route, model, needs).map(line => line.map(stretch => (stretch.from / 100, stretch.to / 100)))
}

const whole_grid = "0 0\n60 0\n60 20\n0 20"

test "stretches are measured from each line's own start, and those that touch are joined" {
  expect stretches(whole_grid, "9 1 -9999 9 0 9\n9 1 9 9 9 9") == [[(10, 30), (40, 50)], [(40, 50)]]
}

test "a shoal that a line stops short of isn't a hazard" {
  expect stretches(whole_grid, "1 9 9 9 9 1\n1 9 9 9 9 1") == [[], []]
}

test "land in a bay of the outline is a hazard" {
  horseshoe = "0 0\n60 0\n60 20\n40 20\n40 10\n20 10\n20 20\n0 20"
  expect stretches(horseshoe, "9 9 -3 -3 9 9\n9 9 9 9 9 9") == [[(20, 40)], []]
}

test "stretches are found along the plan's own heading" {
  // One line runs down the middle, over the edges of both rows.
  depths = "30 1 30 30 30 30\n30 30 30 30 30 30"
  expect stretches(whole_grid, depths, 90, 2000) == [[(10, 20)]]
  expect stretches(whole_grid, depths, 270, 2000) == [[(40, 50)]]

  // Three lines run between the columns, and the first on heading 000 is in the west.
  expect stretches(whole_grid, depths, 0, 2000) == [[(10, 20)], [], []]
  expect stretches(whole_grid, depths, 180, 2000) == [[], [], [(0, 10)]]
}

test "a line along either side of a shoal has a warning, and one a centimetre clear has none" {
  (north, south) = ("30 1 30 30 30 30\n30 30 30 30 30 30", "30 30 30 30 30 30\n30 1 30 30 30 30")
  expect stretches(whole_grid, each(north, south), 90, 2000) == [[(10, 20)]]

  // The first line is 9.99 m from the north side, and the second is 1 cm from the south side.
  expect stretches(whole_grid, north, 90, 1998) == [[(10, 20)], []]
  expect stretches(whole_grid, south, 90, 1998) == [[], [(40, 50)]]
}

test "the cells at the corners of the depth model are looked at" {
  expect stretches(whole_grid, "30 30 30 30 30 1\n1 30 30 30 30 30", 90, 2000)
    == [[(0, 10), (50, 60)]]
}

fn northward(centre: Offset) -> Line {
  Line { track: spacing.Track { centre, reach: 500 }, start: 0, end: 2000 }
}

test "a block that's to port of the lines before it is warned of, and so is the run to it" {
  model = grid_of("9 9 9 9 9 1\n1 9 9 9 9 9")
  needs = Requirements { sonar: Sonar(90, 1000), overlap: 0, min_depth: 200 }
  (west, middle, east) = (northward(500), northward(2500), northward(5500))
  route = plan.join(0, [east], [[middle], [west]])
  far_half = Stretch { from: 1000, to: 2000 }
  expect find(route, model, needs) == [[far_half], [], [Stretch { from: 0, to: 1000 }]]
  expect unsafe_runs(route, model, needs) == [0, 1]
  expect unsafe_runs(plan.join(0, [west], [[east], [middle]]), model, needs) == [0]
}

test "a stretch stops at the ends of its line" {
  (start, end) = each((100, 200), (200, 100))
  line = Line { track: spacing.Track { centre: 0, reach: 5 }, start, end }
  expect stretch_over(line, Span { low: 90, high: 230 }) == Stretch { from: 0, to: 100 }
  expect stretch_over(line, each(Span { low: 0, high: 100 }, Span { low: 200, high: 300 })) is none
}

test "stretches are joined in any order, and one inside another doesn't shorten it" {
  scattered = [(41, 50), (5, 10), (0, 30), (30, 40)].map(((from, to)) => Stretch { from, to })
  expect merged(scattered) == [Stretch { from: 0, to: 40 }, Stretch { from: 41, to: 50 }]
}

// Plans close lines over a dry flat with a pool all round it, and finds the stretches in 2 MB.
fn check_flat(heading: frame.Heading) {
  layout = Layout.of(chart.Point { east: 0, north: 0 }, 100, 150, 150) else panic("it's small")
  depths = List.filled_by<Depth?>(150 * 150, index => {
    if 0 < index % 150 < 149 and 0 < index / 150 < 149 { -50 } else { 2 }
  })

  model = Grid { layout, depths }
  needs = Requirements { sonar: Sonar(90, 1000), overlap: 0, min_depth: 0 }
  polygon = area.parse("0 0\n150 0\n150 150\n0 150")
  route = survey.make(polygon, model, needs, [heading]).choice?.chosen else panic("there's water")
  found =
    tasks.isolated(limits: tasks.Limits { memory: 2_000_000 }, () => find(route, model, needs))
  expect found.all(line => line.size <= 1) and found.count(line => line.size == 1) > 3000
}

test "the warnings take memory for each stretch, and not for each cell under each line" {
  check_flat(each(0, 45, 105, 200, 330))
}

type Near = Int where -4 <= it <= 4
type Side = Int where 1 <= it <= 4

// A run is at most 8 long each way, so one that touches a footprint does so at some 840th of its
// length.
test "a run touches a footprint just when some point of it does" (
  ends: (Near, Near, Near),
  corner: (Near, Near),
  size: (Side, Side),
) {
  (end, start, apart) = ends
  before = Line { track: spacing.Track { centre: 0, reach: 5 }, start: -100, end }
  after = Line { track: spacing.Track { centre: apart, reach: 5 }, start, end: -100 }
  across = Span { low: corner.0, high: corner.0 + size.0 }
  along = Span { low: corner.1, high: corner.1 + size.1 }
  expect run_touches(before, after, Footprint { across, along })
    == List.filled_by(841, step => step).any(step => {
      840 * across.low <= step * apart <= 840 * across.high
        and 840 * along.low <= 840 * end + step * (start - end) <= 840 * along.high
    })
}

// Plans one line over one cell at the edge of a model of 3 by 3 cells, and asks if it leaves.
fn leaves_model(column: u32, row: u32, heading: frame.Heading) -> Bool {
  layout = Layout.of(chart.Point { east: -700, north: 90_000 }, 1000, 3, 3) else panic("it's small")
  target = site.Target { cell: Cell { column, row }, reach: 5000 }
  route = sweep.for_heading(layout, [target], [], heading, 0)
  beyond_model(route, layout) == [0]
}

test "a line that starts or ends beyond any side of the depth model is found" {
  // The line runs 6.83 m each way from the middle of the cell, which is 5.92 m toward that side.
  (column, row) = each((u32(0), u32(1)), (2, 1), (1, 0), (1, 2))
  across_that_side: frame.Heading = if row == 1 { 60 } else { 30 }
  expect leaves_model(column, row, across_that_side + each(0, 180))
  expect not leaves_model(1, 1, across_that_side)
}

test "a line that stops on the edge of the depth model hasn't left it" {
  (column, row) = each((u32(0), u32(0)), (2, 2))
  expect not leaves_model(column, row, each(0, 90, 180, 270))
}

// Runs east along the north row from 20 m to 40 m, and back along the south row.
fn there_and_back(run_in: plan.RunInLength) -> Plan {
  lines = [-1500, -500].map(centre => Line { ..northward(centre), start: 2000, end: 4000 })
  plan.join(90, lines, []).with_run_in(run_in)
}

fn deep_enough() -> Requirements {
  Requirements { sonar: Sonar(90, 1000), overlap: 0, min_depth: 200 }
}

test "a run-in that touches a shoal is found, and one that's a centimetre short of it isn't" {
  (depths, found) = each(("1 9 9 9 9 9\n9 9 9 9 9 9", [0]), ("9 9 9 9 9 9\n9 9 9 9 9 -9999", [1]))

  expect unsafe_run_ins(there_and_back(each(1000, 1_000_000)), grid_of(depths), deep_enough())
    == found
  expect unsafe_run_ins(there_and_back(999), grid_of(depths), deep_enough()).is_empty()
}

test "a line that starts at a shoal has an unsafe run-in, unless that has no length" {
  model = grid_of("9 1 9 9 9 9\n9 9 9 9 9 9")
  expect unsafe_run_ins(there_and_back(1), model, deep_enough()) == [0]
  expect unsafe_run_ins(there_and_back(0), model, deep_enough()).is_empty()
}

test "the run that's checked is the one to where the run-in begins" {
  // The run to the line's own start touches the first shoal. The second is beside the run-in.
  (first, second) = (grid_of("9 9 9 9 9 9\n9 9 9 1 9 9"), grid_of("9 9 9 9 9 1\n9 9 9 9 9 9"))
  expect unsafe_runs(there_and_back(0), first, deep_enough()) == [0]
  expect unsafe_runs(there_and_back(2000), first, deep_enough()).is_empty()
  expect unsafe_runs(there_and_back(0), second, deep_enough()).is_empty()
  expect unsafe_runs(there_and_back(2000), second, deep_enough()) == [0]
  expect unsafe_run_ins(there_and_back(2000), second, deep_enough()).is_empty()
}

test "a run-in may begin on the edge of the depth model, and no further out" {
  layout = grid_of("9 9 9 9 9 9\n9 9 9 9 9 9").layout
  expect run_ins_beyond_model(there_and_back(2000), layout).is_empty()
  expect run_ins_beyond_model(there_and_back(2001), layout) == [0, 1]
  expect beyond_model(there_and_back(2001), layout).is_empty()
}
