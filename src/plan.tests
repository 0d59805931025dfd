import ./chart
import ./grid { Layout }
import ./site { Target }
import ./sweep

// Plans a flat bottom of 10 m cells, with swaths of 100 m that don't overlap.
pub fn flat_plans(
  columns: grid.CellCount,
  rows: grid.CellCount,
  headings: [Heading],
) -> List<Plan> {
  layout =
    Layout.of(chart.Point { east: 0, north: 0 }, 1000, columns, rows) else panic("it's small")
  targets = List.filled_by(columns * rows, index => {
    Target {
      cell: grid.Cell { column: u32(index % columns), row: u32(index / columns) },
      reach: 5000,
    }
  })

  headings.map(heading => sweep.for_heading(layout, targets, [], heading, 0))
}

test "lines run there and back, with a turn between each pair" {
  plan = flat_plans(30, 50, [0])[0]
  expect plan.lines.map(line => (line.track.centre, line.start, line.end))
    == [(5000, 0, 50_000), (15_000, 50_000, 0), (25_000, 0, 50_000)]
  expect plan.turns.map(turn => turn.distance) == [10_000, 10_000]
}

test "a single line has no turn" { expect flat_plans(5, 50, [0])[0].turns.is_empty() }

// Returns a plan whose lines have this length and are this far apart.
pub fn even_plan(count: Int, length: Offset, apart: Offset) -> Plan {
  along = frame.Span { low: 0, high: length }
  route(0, List.filled_by(count, i => Swath {
    track: Track { centre: i * apart, reach: 50 },
    along,
  }))
}

test "lines run there and back, straight on into each block" {
  (one, two) = (even_plan(1, 100, 0).lines, even_plan(2, 40, 30).lines)
  joined = join(0, one, [two, one])
  expect joined.lines.map(line => (line.track.centre, line.start, line.end))
    == [(0, 0, 100), (0, 40, 0), (30, 0, 40), (0, 100, 0)]
  expect joined.turns.map(turn => turn.distance) == [60, 30, 67]
  expect joined.main_lines() == joined.lines[..1]
  expect joined.block_lines(0) == joined.lines[1..3] and joined.block_lines(1) == joined.lines[3..]
}

test "a plan with no main lines starts its first block on the heading" {
  block = even_plan(2, 40, 30).lines
  joined = join(0, [], [block])
  expect joined.main_lines().is_empty() and joined.block_lines(0) == block
}

test "each run-in leads up to its line, and the run goes to where it begins" {
  plain = join(0, even_plan(2, 100, 30).lines, [even_plan(1, 40, 0).lines])
  led_in = plain.with_run_in(40)
  expect led_in.lines == plain.lines and led_in.block_starts == plain.block_starts
  expect led_in.lines
      .map(line => line.run_in(40))
      .map(way => (way.track.centre, way.start, way.end))
    == [(0, -40, 0), (30, 140, 100), (0, -40, 0)]
  expect led_in.turns.map(turn => turn.distance) == [50, 50]
  expect led_in.run_in_distance() == 120
  expect led_in.with_run_in(0).turns == plain.turns and led_in.with_run_in(none) == plain
}
