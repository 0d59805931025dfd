// The `seabed` command.
import server/scenarios { run_command }
import ../area
import ../chart { Metres }
import ../grid_file
import ../seabed
import ../main { plan_it, rectangle, with_tool }

test "a made-up seabed can be planned" with scenarios {
  with_tool(() => {
    made = run_command("seabed area --seed 7 --cell 20 --typical-depth 40")
    expect made.exit_code == 0
    expect made.stdout.starts_with("ncols 6\nnrows 3\nxllcorner 1000.00\nyllcorner 2000.00\n")

    scenarios.write_file("depths", made.stdout)
    expect run_command(plan_it).stdout.ends_with("Cells: 18 covered, 0 flagged\n")
  })
}

test "the made-up seabed follows --seed, --cell and --typical-depth" with scenarios {
  (options, seed, cell_size, typical) = each(
    ("--seed 3", u64(3), 500, 20),
    ("--seed 8 --cell 12.5 --typical-depth 90", u64(8), 1250, 90),
  )

  expected =
    seabed.generate(area.parse(rectangle).bounds, seed, cell_size, Metres.units(100 * typical))
  with_tool(() => {
    expect grid_file.parse(run_command("seabed area {options}").stdout) == expected
  })
}
