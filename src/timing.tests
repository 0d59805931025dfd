import ./plan { flat_plans }

test "the time is the lines and the runs between them at survey speed, and each turn" {
  // The route is 1,700 m, and 1,852 m is an hour at one knot.
  seconds = Pace { speed: 2, turn_time: 90s }.seconds(flat_plans(30, 50, [0])[0])
  expect (seconds - (1700.0 / 1852.0 * 1800.0 + 180.0)).abs() < 1e-6
}

test "run-ins go at survey speed, and add no turns" {
  // There are 1,500 m of lines, two runs of 125 m and three run-ins of 75 m.
  led_in = flat_plans(30, 50, [0])[0].with_run_in(7500)
  seconds = Pace { speed: 2, turn_time: 90s }.seconds(led_in)
  expect (seconds - (1975.0 / 1852.0 * 1800.0 + 180.0)).abs() < 1e-6
}
