// The `seabed` command.
import server/scenarios { CommandResult, run_command }
import ../area
import ../chart { Metres }
import ../grid_file
import ../seabed
import ../main { plan_it, rectangle, with_tool, write_area }

test "a made-up seabed can be planned" with scenarios {
  with_tool(() => {
    made = run_command("seabed area --seed 7 --cell 20 --typical-depth 40")
    expect made.exit_code == 0
    expect made.stdout.starts_with("ncols 6\nnrows 3\nxllcorner 1000.00\nyllcorner 2000.00\n")

    scenarios.write_file("depths", made.stdout)
    expect run_command(plan_it).stdout.ends_with("Cells: 18 covered, 0 flagged\n")
  })
}

test "the made-up seabed follows --seed, --cell and --typical-depth" with scenarios {
  (options, seed, cell_size, typical) = each(
    ("--seed 3", u64(3), 500, 20),
    ("--seed 8 --cell 12.5 --typical-depth 90", u64(8), 1250, 90),
  )

  expected =
    seabed.generate(area.parse(rectangle).bounds, seed, cell_size, Metres.units(100 * typical))
  with_tool(() => {
    expect grid_file.parse(run_command("seabed area {options}").stdout).model == expected
  })
}

test "a made-up seabed is printed in whole cells around the polygon" with scenarios {
  expected = """
    ncols 5
    nrows 3
    xllcorner -50.00
    yllcorner 0.00
    cellsize 50.00
    NODATA_value -99999
    20.80 16.44 12.46 11.89 14.32
    21.41 19.59 18.58 18.09 18.29
    22.35 23.31 23.43 21.40 19.04

    """
  with_tool(() => {
    write_area("-30,10\n160,10\n160,120")
    expect run_command("seabed area --seed 9 --cell 50 --typical-depth 30")
      == CommandResult { stdout: expected }
  })
}
