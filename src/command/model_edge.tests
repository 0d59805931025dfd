// Polygons at the edge of the depth model.
import server/scenarios { CommandResult, run_command }
import ../main { flat, plan_it, rectangle, refusal, with_tool, write_area, write_depths }

// Plans a rectangle on heading 000, over 3 by 3 cells that are 20 m deep.
fn plan_rectangle(west: Str, south: Str, east: Str, north: Str, placing: Str) -> CommandResult {
  write_area("{west} {south}\n{east} {south}\n{east} {north}\n{west} {north}\n")
  write_depths(flat(3, 3), placing)
  run_command("{plan_it} --max-width 200 --overlap 20 --headings 0")
}

test "a polygon that's a centimetre beyond any side of the depth model is refused" with scenarios {
  (side, moved) =
    each(("1000", "999.99"), ("1120", "1120.01"), ("2000", "1999.99"), ("2060", "2060.01"))
  with_tool(() => {
    write_area(rectangle.replace(side, moved))
    expect run_command(plan_it) == refusal("the polygon goes beyond the depth model")
  })
}

test "a polygon that's the grid's outline is planned, halfway between centimetres" with scenarios {
  expected = """
    Heading 000: 1 line, 0 turns
    Distance: 0.75 m on lines, 0.00 m between them
    Total time: 0:00:00

    Line  Course  Start E  Start N   End E   End N  Length  Swath
       1     000   100.51   100.13  100.51  100.88    0.75  40.00

    Heading  Lines  Turns     Time
        000      1      0  0:00:00

    Cells: 9 covered, 0 flagged

    """
  placing = "xllcenter 100.25\nyllcenter 100.25\ncellsize 0.25"
  with_tool(() => {
    expect plan_rectangle("100.125", "100.125", "100.875", "100.875", placing)
      == CommandResult { stdout: expected }
  })
}

test "halves round to the east and north, even if they're negative or large" with scenarios {
  expected = """
    Heading 000: 1 line, 0 turns
    Distance: 0.45 m on lines, 0.00 m between them
    Total time: 0:00:00

    Line  Course  Start E     Start N  End E       End N  Length  Swath
       1     000    -1.04  5612000.03  -1.04  5612000.48    0.45  40.00

    Heading  Lines  Turns     Time
        000      1      0  0:00:00

    Cells: 9 covered, 0 flagged

    """
  placing = "xllcenter -1.2\nyllcenter 5612000.1\ncellsize 0.15"
  with_tool(() => {
    expect plan_rectangle("-1.275", "5612000.025", "-0.825", "5612000.475", placing)
      == CommandResult { stdout: expected }
  })
}

// The origin is just under a half, and the noise in the cell size takes the far side just over one.
const near_side = "100.12499999999999"
const far_side = "100.87500000000002"
const noisy_placing = "xllcorner {near_side}\nyllcorner {near_side}\ncellsize 0.25000000000001"

test "noise in the cell size doesn't put the grid's outline beyond it" with scenarios {
  expected = """
    Heading 000: 1 line, 0 turns
    Distance: 0.75 m on lines, 0.00 m between them
    Total time: 0:00:00

    Line  Course  Start E  Start N   End E   End N  Length  Swath
       1     000   100.50   100.12  100.50  100.87    0.75  40.00

    Heading  Lines  Turns     Time
        000      1      0  0:00:00

    Cells: 9 covered, 0 flagged

    """
  with_tool(() => {
    outcome = plan_rectangle(near_side, near_side, far_side, far_side, noisy_placing)
    expect outcome == CommandResult { stdout: expected }
    expect outcome == plan_rectangle("100.12", "100.12", "100.87", "100.87", noisy_placing)
  })
}

test "one corner that's beyond a noisy grid as it's written is refused" with scenarios {
  with_tool(() => {
    write_area("""
      {near_side} {near_side}
      {far_side} {near_side}
      100.89 {far_side}
      {near_side} {far_side}
      """)
    write_depths(flat(3, 3), noisy_placing)
    expect run_command("{plan_it} --overlap 20 --headings 0")
      == refusal("the polygon goes beyond the depth model")
  })
}

test "a polygon that has no width once it's moved onto the cells is refused" with scenarios {
  with_tool(() => {
    expect plan_rectangle("100.87", near_side, far_side, far_side, noisy_placing)
      == refusal("area: the polygon needs at least three corners")
  })
}

type Noise = Int where -3 <= it <= 3
type SmallCell = Int where 1 <= it <= 50

// Lengths here are in units of 1e-14 m.
test "a polygon is planned if it's within the model as written, and not if it's a centimetre out" (
  centimetres: i16,
  cell_size: SmallCell,
  origin_noise: Noise,
  size_noise: Noise,
  is_by_centre: Bool,
) with scenarios {
  set_time_limit(120s)
  centimetre = 1_000_000_000_000
  low = centimetres * centimetre + centimetre / 2 + origin_noise
  size = cell_size * centimetre + 2 * size_noise
  (key, origin) = if is_by_centre { ("center", low + size / 2) } else { ("corner", low) }
  placing = "xll{key} {origin}e-14\nyll{key} {origin}e-14\ncellsize {size}e-14"
  (near, far) = ("{low}e-14", "{low + 3 * size}e-14")

  // These are a centimetre beyond the model, with its noise or without.
  (under, over) = ("{low - centimetre - 30}e-14", "{low + 3 * size + centimetre + 30}e-14")
  with_tool(() => {
    expect plan_rectangle(near, near, far, far, placing).stdout.contains(" covered, 0 flagged\n")
    expect [
      plan_rectangle(under, near, far, far, placing),
      plan_rectangle(near, under, far, far, placing),
      plan_rectangle(near, near, over, far, placing),
      plan_rectangle(near, near, far, over, placing),
    ].all(outcome => outcome == refusal("the polygon goes beyond the depth model"))
  })
}
