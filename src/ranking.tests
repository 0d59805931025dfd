import ./plan { even_plan, flat_plans }

// Chooses among plans that see everything.
fn choose_by_route(plans: [Plan]) -> Size { choose(plans, List.filled<Int>(plans.size, 0)) }

test "the heading with the fewest lines is chosen" {
  plans = flat_plans(50, 20, [0, 45, 90, 135])
  expect plans.map(plan => plan.lines.size) == [5, 5, 2, 5]
  expect choose_by_route(plans) == 2
}

test "a tie goes to the shorter route, and then to the first" {
  expect choose_by_route(flat_plans(20, 11, [90, 0])) == 1
  expect choose_by_route(flat_plans(20, 20, [90, 0])) == 0
}

test "a route's length is its lines and the runs between them" {
  // The first has shorter lines, and the last has shorter runs.
  expect choose_by_route([even_plan(2, 100, 90), even_plan(2, 110, 60), even_plan(2, 140, 10)]) == 1
}

test "fewer lines win, however much longer they are" {
  expect choose_by_route([even_plan(3, 10, 10), even_plan(2, 9000, 90)]) == 1
}

test "unseen cells count for less than lines, and for more than the route" {
  plans = [even_plan(3, 10, 10), even_plan(2, 100, 10), even_plan(2, 9000, 90)]
  expect choose(plans, [0, 8, 7]) == 2 and choose(plans, [0, 8, 8]) == 1
}

test "only a tie for the fewest lines needs settling" {
  (two, three) = (even_plan(2, 10, 10), even_plan(3, 10, 10))
  expect tied_lines([two, three, two]) == 2 and tied_lines([three, two, three]) is none
}

test "a tie goes by the runs to the run-ins" {
  // A long run-in makes less of how far apart the lines are.
  plans = [even_plan(2, 100, 90), even_plan(2, 110, 60)]
  expect choose_by_route(plans) == 1
  expect choose_by_route(plans.map(plan => plan.with_run_in(120))) == 0
}
