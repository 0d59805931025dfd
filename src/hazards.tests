import ./area
import ./grid_file
import ./sonar { Sonar }
import ./survey

// Plans a line eastward along each row of 10 m cells, and one westward along the next.
fn stretches(polygon: Str, depths: Str) -> List<List<(Int, Int)>> {
  model = grid_file.parse("ncols 6\nnrows 2\nxllcorner 0\nyllcorner 0\ncellsize 10\n{depths}")
  needs = Requirements { sonar: Sonar(90, 1000), overlap: 0, min_depth: 200 }
  route = survey.make(area.parse(polygon), model, needs, [90]).chosen else panic("there's water")
  find(route, model, needs).map(line => line.map(stretch => (stretch.from / 100, stretch.to / 100)))
}

const whole_grid = "0 0\n60 0\n60 20\n0 20"

test "stretches are measured from each line's own start, and those that touch are joined" {
  expect stretches(whole_grid, "9 1 -9999 9 0 9\n9 1 9 9 9 9") == [[(10, 30), (40, 50)], [(40, 50)]]
}

test "a shoal that a line stops short of isn't a hazard" {
  expect stretches(whole_grid, "1 9 9 9 9 1\n1 9 9 9 9 1") == [[], []]
}

test "land in a bay of the outline is a hazard" {
  horseshoe = "0 0\n60 0\n60 20\n40 20\n40 10\n20 10\n20 20\n0 20"
  expect stretches(horseshoe, "9 9 -3 -3 9 9\n9 9 9 9 9 9") == [[(20, 40)], []]
}
