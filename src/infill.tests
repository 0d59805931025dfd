// Compares infill with a slow model that's built from plans without infill. The main lines are
// those of a plan whose minimum depth is the infill depth. The unflagged cells that they don't
// cover grow by the overlap, and each patch of those is planned as if it were the whole polygon.
import ./area { Area }
import ./chart
import ./raster
import ./sonar { Overlap, Sonar }
import ./survey
import ./seabed

fn touch(a: Cell, b: Cell) -> Bool {
  (Int(a.column) - b.column).abs() <= 1 and (Int(a.row) - b.row).abs() <= 1
}

// Adds the `allowed` cells that touch those so far, and keeps the order of `allowed`.
fn grown(cells: [Cell], allowed: [Cell]) -> List<Cell> {
  allowed.filter(cell => cells.any(other => touch(cell, other)))
}

fn patches_of(take cells: List<Cell>) -> List<List<Cell>> {
  var patches = List<List<Cell>>()
  while cells.size > 0 {
    var patch: List<Cell> = [cells[0]]
    while grown(patch, cells).size > patch.size { patch = grown(patch, cells) }
    cells.retain(cell => not patch.has(cell))
    patches.push(patch)
  }

  patches
}

// Plans these cells as if they were the whole polygon. Returns the lines, and the cells they miss.
fn plan_alone(
  cells: [Cell],
  model: Grid,
  needs: Requirements,
  heading: Heading,
) -> (List<Line>, List<Cell>) {
  targets = site.classify(model, cells, needs).targets
  waters = site.waters_outside(model, cells, needs)
  lines = sweep.for_heading(model.layout, targets, waters, heading, needs.overlap).lines
  unsafe = obstacles.find(model, needs, Frame(model.layout, heading))
  (lines, sight.unseen(targets, lines, unsafe).map(target => target.cell))
}

// The sonar has 90 degrees.
fn check_against_model(
  polygon: Area,
  model: Grid,
  needs: Requirements,
  depth: Depth,
  heading: Heading,
) {
  inside = raster.cells_inside(polygon, model.layout)
  targets = site.classify(model, inside, needs).targets
  if targets.is_empty() { return }

  deep = survey.make(polygon, model, Requirements { ..needs, min_depth: depth }, [heading])
  main: List<Line> = deep.choice?.chosen.lines else []
  unseen: List<Target> = deep.choice?.unseen else []
  covered = deep.site.targets.filter(target => not unseen.has(target)).map(target => target.cell)
  unflagged = targets.map(target => target.cell)
  left_over = unflagged.filter(cell => not covered.has(cell))

  width = min(2 * depth, needs.sonar.max_width)
  var cells = copy left_over, margin = 0
  while 100 * margin < needs.overlap * width {
    cells = grown(cells, unflagged)
    margin += model.layout.cell_size
  }

  patches = patches_of(cells)
  narrow = Requirements { ..needs, sonar: Sonar(90, width) }
  alone = patches.map(patch => plan_alone(patch, model, narrow, heading))
  order = tour.order(main, alone.map(((lines, _)) => lines))

  ground = Ground(model, needs, depth, inside, targets)
  draft = ground.draft(heading)
  expect draft.route.main_lines() == main
  expect draft.blocks.map(block => block.map(target => target.cell)) == order.map(at => patches[at])
  expect draft.route == plan.join(heading, main, order.map(at => alone[at].0))
  expect ground.unseen(draft).map(target => target.cell)
    == left_over.filter(cell => alone.any(((_, missed)) => missed.has(cell)))
}

// The boat needs 5 cm.
type Sounding = Int where 0 <= it <= 60
type InfillDepth = Int where 10 <= it <= 60
type WidthLimit = Int where 20 <= it <= 130
type UsualOverlap = Int where 0 <= it <= 90

// Most of the seabed is deep, and the rest is in small rectangles.
data Bank { column: Place, row: Place, columns: Extent, rows: Extent, depth: Sounding? }
type Place = Int where 0 <= it < 12
type Extent = Int where 1 <= it <= 3

// Its corners are in metres, on a grid of 12 by 12 cells of 13 cm.
table Outline | corners: Str {
  whole       | "0 0\n1.56 0\n1.56 1.56\n0 1.56"
  diamond     | "0.78 0\n1.56 0.78\n0.78 1.56\n0 0.78"
  horseshoe   | "0 0\n1.56 0\n1.56 1.56\n1.04 1.56\n1.04 0.39\n0.52 0.39\n0.52 1.56\n0 1.56"
}

data Job {
  banks: [Bank; 7],
  outline: Outline,
  depth: InfillDepth,
  max_width: WidthLimit,
  overlap: UsualOverlap,
}

fn Job.check(self, heading: Heading) {
  layout = grid.Layout.of(chart.Point { east: 0, north: 0 }, 13, 12, 12) else panic("it's small")
  depths = List.filled_by<Depth?>(144, index => {
    bank = @banks.first_where(bank => {
      0 <= index % 12 - bank.column < bank.columns and 0 <= index / 12 - bank.row < bank.rows
    }) else return 50

    bank.depth.map(depth => Depth(depth))
  })

  needs = Requirements { sonar: Sonar(90, @max_width), overlap: @overlap, min_depth: 5 }
  check_against_model(area.parse(@outline.corners), Grid { layout, depths }, needs, @depth, heading)
}

test "each block is planned as if it were the whole polygon" (job: Job, heading: Heading) {
  set_time_limit(120s)
  job.check(heading)
}

type Quarter = Int where 0 <= it < 4

test "infill matches the slow model on headings that run with the grid" (
  job: Job,
  quarter: Quarter,
) {
  set_time_limit(120s)
  job.check(sonar.Degrees.units(9000 * quarter))
}

test "infill matches the slow model where one block's lines cross another's banks" {
  polygon = area.parse("0 0\n900 60\n500 500\n960 900\n30 840")
  model = seabed.generate(polygon.bounds, u64(each(1..5)), 4000, 20)
  needs = Requirements { sonar: Sonar(90, 15_000), overlap: each(0, 20), min_depth: 800 }
  check_against_model(polygon, model, needs, 1800, each(0, 37.5, 200))
}
