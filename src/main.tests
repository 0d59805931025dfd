// These tests run the real main on a simulated machine. Those in command/ use the same helpers, and
// have a file for each subject.
import server/scenarios { CommandResult, run_command, start_command }

pub const rectangle = "1000 2000\n1120 2000\n1120 2060\n1000 2060\n"

// Where the rectangle's depth model lies, as its header gives it.
const under_rectangle = "xllcorner 1000\nyllcorner 2000\ncellsize 20"

// It's 10 m deep, with a bank of 5 m along the north side and a rock in the south-west.
pub const bank_and_rock = """
  5   5  5  5  5  5
  10  10 10 10 10 10
  0.8 10 10 10 10 10

  """

pub const sonar_options = "--angle 90 --max-width 100 --overlap 10"
pub const plan_it = "plan area --depths depths {sonar_options}"

// Returns a depth model with these rows, from north to south. `placing` is the rest of its header.
fn grid_text(rows: Str, placing: Str) -> Text {
  "ncols {rows.lines()[0].words().count()}\nnrows {rows.lines().size}\n{placing}\n{rows}"
}

pub fn at_origin(cell_size: Int) -> Text { "xllcorner 0\nyllcorner 0\ncellsize {cell_size}" }

// Returns the rows of a seabed that's 20 m deep.
pub fn flat(columns: Size, rows: Size) -> Text { ("20 ".repeat(columns) + "\n").repeat(rows) }

// The machine starts with the rectangle in the file `area`, and the bank and rock in `depths`.
pub fn with_tool(scene: fn()) {
  depths = grid_text(bank_and_rock, under_rectangle)
  scenarios.run(main, autostart: false, files: [("area", rectangle), ("depths", depths)], scene)
}

pub fn write_area(corners: Str) { scenarios.write_file("area", corners) }

pub fn write_depths(rows: Str, placing: Str = under_rectangle) {
  scenarios.write_file("depths", grid_text(rows, placing))
}

// Plans a polygon on a grid that starts at 0, and compares the whole of what's printed.
pub fn expect_plan(polygon: Str, cell_size: Int, rows: Str, options: Str, expected: Str) {
  with_tool(() => {
    write_area(polygon)
    write_depths(rows, "{at_origin(cell_size)}\nNODATA_value -9999")
    expect run_command("plan area --depths depths {options}") == CommandResult { stdout: expected }
  })
}

pub fn refusal(message: Str) -> CommandResult {
  CommandResult { exit_code: 2, stderr: "survey: {message}\n" }
}

// Returns one column of the table whose header starts with `title`.
pub fn column(output: Str, title: Str, position: Size) -> List<Text> {
  table = output.split_text("\n\n").first_where(section => section.starts_with(title))
    else panic("there's no such table")
  table.lines()[1..].map(row => "{row.words().list()[position]}")
}

// Plans heading 090, and returns each line's swath.
pub fn swaths(options: Str) -> List<Text> {
  column(run_command("{plan_it} --headings 90 {options}").stdout, "Line  Course", 7)
}

// Plans the area, and returns the first line of each warning.
pub fn warnings(options: Str) -> List<Text> {
  outcome = run_command("{plan_it} {options}")
  expect outcome.exit_code == 0
  outcome.stdout.lines().filter(row => row.starts_with("Warning")).map(row => "{row}")
}

test "a plan has its lines, its time, the other headings and the shoals" with scenarios {
  expected = """
    Heading 090: 5 lines, 4 turns
    Distance: 580.00 m on lines, 57.25 m between them
    Total time: 0:08:08

    Line  Course  Start E  Start N    End E    End N  Length  Swath
       1     090  1000.00  2055.00  1120.00  2055.00  120.00  10.00
       2     270  1120.00  2046.00  1000.00  2046.00  120.00  10.00
       3     090  1000.00  2037.00  1120.00  2037.00  120.00  10.00
       4     270  1120.00  2024.00  1000.00  2024.00  120.00  20.00
       5     090  1020.00  2007.00  1120.00  2007.00  100.00  20.00

    Warning: the runs from these lines to the next cross shoals or unknown depths: 4

    Heading  Lines  Turns     Time
        000     14     13  0:19:00
        090      5      4  0:08:08

    Cells: 17 covered, 1 flagged

    Shoal       Reason  Cells  Least depth     West    South     East    North
        1  too shallow      1         0.80  1000.00  2000.00  1020.00  2020.00

    """
  with_tool(() => {
    expect run_command("{plan_it} --headings 0,90") == CommandResult { stdout: expected }
  })
}

test "a line that crosses a bank in a bay of the outline has the bank's swath" with scenarios {
  horseshoe =
    "1000 2000\n1120 2000\n1120 2060\n1080 2060\n1080 2040\n1040 2040\n1040 2060\n1000 2060"
  with_tool(() => {
    write_area(horseshoe)
    write_depths(bank_and_rock.replace("5   5  5  5  5  5", "10 10 5 5 10 10"))

    // The bank is 5 m deep, and the first two lines run over it.
    expect swaths("--overlap 0") == ["10.00", "10.00", "20.00", "20.00"]
  })
}

test "an area with nothing to survey has its shoals listed, and exits with 1" with scenarios {
  with_tool(() => {
    outcome = run_command("{plan_it} --min-depth 11")
    expect outcome.exit_code == 1
    expect outcome.stdout.starts_with("Cells: 0 covered, 18 flagged\n\nShoal")
    expect outcome.stderr == "survey: every cell is flagged, so there are no lines to plan\n"
  })
}

test "each kind of shoal is listed with its reason" with scenarios {
  listing = """
    Cells: 14 covered, 4 flagged

    Shoal            Reason  Cells  Least depth     West    South     East    North
        1       too shallow      2        -0.20  1000.00  2000.00  1040.00  2020.00
        2          no depth      1            -  1040.00  2000.00  1060.00  2020.00
        3  swath too narrow      1         0.09  1060.00  2000.00  1080.00  2020.00

    """
  with_tool(() => {
    write_depths(bank_and_rock.replace("0.8 10 10 10", "-0.2 0 -9999 0.09"))
    expect run_command("{plan_it} --headings 90 --min-depth 0 --overlap 90").stdout
      .ends_with(listing)
  })
}

test "a reader that goes away ends the tool with 141" with scenarios {
  with_tool(() => {
    process = start_command(plan_it)
    process.close_output()
    expect process.wait_for_exit(1m) == 141
  })
}

test "a bank gets a block of infill, and doesn't narrow the main lines" with scenarios {
  deep = "20 20 20 20 20 20 20 20 20 20\n"
  rows = deep.repeat(30) + "20 20 20 20 20 5 20 20 20 20\n".repeat(2) + deep.repeat(28)
  expected = """
    Heading 000: 7 lines, 6 turns
    Infill: 4 lines in 1 block
    Distance: 1960.00 m on lines, 387.32 m between them
    Total time: 0:21:13

    Line  Course  Start E  Start N  End E   End N  Length  Swath  Block
       1     000    20.00     0.00  20.00  600.00  600.00  40.00   main
       2     180    52.00   600.00  52.00    0.00  600.00  40.00   main
       3     000    84.00     0.00  84.00  600.00  600.00  40.00   main
       4     180    40.00   310.00  40.00  270.00   40.00  20.00      1
       5     000    51.00   270.00  51.00  310.00   40.00  10.00      1
       6     180    59.00   310.00  59.00  270.00   40.00  10.00      1
       7     000    70.00   270.00  70.00  310.00   40.00  20.00      1

    Heading  Lines  Turns     Time
        000      7      6  0:21:13

    Cells: 600 covered, 0 flagged

    """
  options = "--angle 90 --max-width 100 --overlap 20 --headings 0 --infill 10"
  expect_plan("0 0\n100 0\n100 600\n0 600", 10, rows, options, expected)
}

test "the nearest block is run next" with scenarios {
  rows = """
    20 20 20 20 20 20 20 20 20 20
    20 20 20 20 20 20 20 5  20 20
    20 20 20 20 20 20 20 20 20 20
    20 20 20 20 20 20 20 20 20 20
    20 20 20 20 20 20 20 20 20 20
    20 20 20 20 20 20 20 20 20 20
    20 20 20 20 20 20 20 20 20 20
    20 20 20 20 20 20 20 20 20 20
    20 20 20 20 5  20 20 20 20 20
    20 20 20 20 20 20 20 20 20 20
    20 20 20 20 20 20 20 20 20 20
    20 20 20 20 20 20 20 20 20 20
    5  20 20 20 20 20 20 20 20 20
    20 20 20 20 20 20 20 20 20 20
    """
  expected = """
    Heading 000: 14 lines, 13 turns
    Infill: 11 lines in 3 blocks
    Distance: 750.00 m on lines, 297.20 m between them
    Total time: 0:19:47

    Line  Course  Start E  Start N  End E   End N  Length  Swath  Block
       1     000    20.00     0.00  20.00  140.00  140.00  40.00   main
       2     180    52.00   140.00  52.00    0.00  140.00  40.00   main
       3     000    84.00     0.00  84.00  140.00  140.00  40.00   main
       4     180    65.00   140.00  65.00  110.00   30.00  10.00      1
       5     000    73.00   110.00  73.00  140.00   30.00  10.00      1
       6     180    81.00   140.00  81.00  110.00   30.00  10.00      1
       7     000    88.00   110.00  88.00  140.00   30.00  16.00      1
       8     180    35.00    70.00  35.00   40.00   30.00  10.00      2
       9     000    43.00    40.00  43.00   70.00   30.00  10.00      2
      10     180    51.00    70.00  51.00   40.00   30.00  10.00      2
      11     000    58.00    40.00  58.00   70.00   30.00  16.00      2
      12     180     5.00    30.00   5.00    0.00   30.00  10.00      3
      13     000    13.00     0.00  13.00   30.00   30.00  10.00      3
      14     180    19.00    30.00  19.00    0.00   30.00  18.00      3

    Heading  Lines  Turns     Time
        000     14     13  0:19:47

    Cells: 140 covered, 0 flagged

    """
  options = "--angle 90 --max-width 100 --overlap 20 --headings 0 --infill 10"
  expect_plan("0 0\n100 0\n100 140\n0 140", 10, rows, options, expected)
}

test "infill covers deep water that the main lines can't see" with scenarios {
  rows = """
    50 50 50 50 50 50 50 50 50 50
    50 50 50 50 50 50 -1 50 50 50
    50 50 50 50 50 50 -1 50 50 50
    50 50 50 50 50 50 -1 50 50 50
    50 50 50 50 50 50 -1 50 50 50
    50 50 50 50 50 50 -1 50 50 50
    50 50 50 50 50 50 -1 50 50 50
    50 50 50 50 50 50 -1 50 50 50
    50 50 50 50 50 50 -1 50 50 50
    """
  expected = """
    Heading 000: 2 lines, 1 turn
    Infill: 1 line in 1 block
    Distance: 180.00 m on lines, 25.00 m between them
    Total time: 0:02:20

    Line  Course  Start E  Start N  End E  End N  Length   Swath  Block
       1     000    50.00     0.00  50.00  90.00   90.00  100.00   main
       2     180    75.00    90.00  75.00   0.00   90.00   60.00      1

    Heading  Lines  Turns     Time
        000      2      1  0:02:20

    Cells: 82 covered, 8 flagged

    Shoal       Reason  Cells  Least depth   West  South   East  North
        1  too shallow      8        -1.00  60.00   0.00  70.00  80.00

    """
  options = "--angle 90 --max-width 100 --overlap 20 --headings 0 --infill 30"
  expect_plan("0 0\n100 0\n100 90\n0 90", 10, rows, options, expected)
}

test "main lines are warned of a bar of flagged cells, and not of a bank" with scenarios {
  rows = "20 20 20 10 20 20 20 20 20 20 10 -9999 20 20 20\n".repeat(5)
  expected = """
    Heading 000: 10 lines, 9 turns
    Infill: 6 lines in 2 blocks
    Distance: 500.00 m on lines, 302.00 m between them
    Total time: 0:14:12

    Line  Course  Start E  Start N   End E  End N  Length  Swath  Block
       1     000    15.00     0.00   15.00  50.00   50.00  40.00   main
       2     180    60.00    50.00   60.00   0.00   50.00  40.00   main
       3     000    88.00     0.00   88.00  50.00   50.00  40.00   main
       4     180   135.00    50.00  135.00   0.00   50.00  40.00   main
       5     000    90.00     0.00   90.00  50.00   50.00  20.00      1
       6     180   104.00    50.00  104.00   0.00   50.00  20.00      1
       7     000    20.00     0.00   20.00  50.00   50.00  20.00      2
       8     180    34.00    50.00   34.00   0.00   50.00  20.00      2
       9     000    48.00     0.00   48.00  50.00   50.00  20.00      2
      10     180    59.00    50.00   59.00   0.00   50.00  38.00      2

    Warning: the runs from these lines to the next cross shoals or unknown depths: 3, 4

    Warning: no overlap is planned across the bar between these lines and the next: 3

    Heading  Lines  Turns     Time
        000     10      9  0:14:12

    Cells: 70 covered, 5 flagged

    Shoal    Reason  Cells  Least depth    West  South    East  North
        1  no depth      5            -  110.00   0.00  120.00  50.00

    """
  options = "--angle 90 --max-width 100 --overlap 30 --headings 0 --infill 20"
  expect_plan("0 0\n150 0\n150 50\n0 50", 10, rows, options, expected)
}

test "the heading is chosen by main and infill lines together" with scenarios {
  rows = """
    20 20 20 20 20 20
    20 20 20 20 20 20
    20 20 20 20 20 20
    5  5  5  5  5  5
    20 20 20 20 20 20
    20 20 20 20 20 20
    20 20 20 20 20 20
    20 20 20 20 20 20
    20 20 20 20 20 20
    """
  expected = """
    Heading 090: 7 lines, 6 turns
    Infill: 4 lines in 1 block
    Distance: 420.00 m on lines, 153.00 m between them
    Total time: 0:09:43

    Line  Course  Start E  Start N  End E  End N  Length  Swath  Block
       1     090     0.00    75.00  60.00  75.00   60.00  40.00   main
       2     270    60.00    30.00   0.00  30.00   60.00  40.00   main
       3     090     0.00     5.00  60.00   5.00   60.00  40.00   main
       4     270    60.00    65.00   0.00  65.00   60.00  10.00      1
       5     090     0.00    57.00  60.00  57.00   60.00  10.00      1
       6     270    60.00    49.00   0.00  49.00   60.00  10.00      1
       7     090     0.00    42.00  60.00  42.00   60.00  16.00      1

    Heading  Lines  Turns     Time
        000     10      9  0:12:39
        090      7      6  0:09:43

    Cells: 54 covered, 0 flagged

    """
  options = "--angle 90 --max-width 100 --overlap 20 --headings 0,90 --infill 10"
  expect_plan("0 0\n60 0\n60 90\n0 90", 10, rows, options, expected)
}

test "a plan may have no main lines, and its infill may leave cells unseen" with scenarios {
  rows = """
    8 8 -9999 10 10
    5 5 -9999 10 -1
    5 5 -9999 10 10
    """
  expected = """
    Heading 180: 3 lines, 2 turns
    Infill: 3 lines in 2 blocks
    Distance: 90.00 m on lines, 45.00 m between them
    Total time: 0:02:52

    Line  Course  Start E  Start N  End E  End N  Length  Swath  Block
       1     180    15.00    30.00  15.00   0.00   30.00  10.00      1
       2     000     5.00     0.00   5.00  30.00   30.00  10.00      1
       3     180    40.00    30.00  40.00   0.00   30.00  20.00      2

    Warning: these lines run over shoals or unknown depths, this far from their starts
    Line   From     To
       3  10.00  20.00

    Warning: the runs from these lines to the next cross shoals or unknown depths: 2

    Heading  Lines  Turns     Time
        180      3      2  0:02:52

    Cells: 10 covered, 4 flagged, 1 unseen

    Shoal       Reason  Cells  Least depth   West  South   East  North
        1     no depth      3            -  20.00   0.00  30.00  30.00
        2  too shallow      1        -1.00  40.00  10.00  50.00  20.00

    Warning: shoals or unknown depths keep the sonar from seeing these cells
    Patch  Cells   West  South   East  North
        1      1  30.00  10.00  40.00  20.00

    """
  options = "--angle 90 --max-width 100 --overlap 0 --headings 180 --infill 12"
  expect_plan("0 0\n50 0\n50 30\n0 30", 10, rows, options, expected)
}

test "a plan that needs no infill says so" with scenarios {
  rows = "20 20 20 20 10\n".repeat(3)
  expected = """
    Heading 000: 2 lines, 1 turn
    Infill: 0 lines in 0 blocks
    Distance: 60.00 m on lines, 22.00 m between them
    Total time: 0:01:32

    Line  Course  Start E  Start N  End E  End N  Length  Swath  Block
       1     000    20.00     0.00  20.00  30.00   30.00  40.00   main
       2     180    42.00    30.00  42.00   0.00   30.00  20.00   main

    Heading  Lines  Turns     Time
        000      2      1  0:01:32

    Cells: 15 covered, 0 flagged

    """
  options = "--angle 90 --max-width 100 --overlap 20 --headings 0 --infill 10"
  expect_plan("0 0\n50 0\n50 30\n0 30", 10, rows, options, expected)
}

test "an infill depth is refused if it's too deep, or a cell there would be flagged"
    with scenarios {
  options = each(
    "--infill 1.99",
    "--infill 20000.01",
    "--infill -1",
    "--infill 0 --min-depth 0",
    "--infill 0.99 --min-depth 0 --overlap 99",
    "--infill 10.5 --min-depth 11",
  )

  with_tool(() => {
    outcome = run_command("{plan_it} {options}")
    expect outcome.exit_code == 2 and outcome.stdout == "" and outcome.stderr.contains("--infill")
  })
}

test "an infill depth at either limit is planned" with scenarios {
  options = each("--infill 2", "--infill 20000", "--infill 1 --min-depth 0.9 --overlap 99")
  with_tool(() => {
    outcome = run_command("{plan_it} --headings 90 {options}")
    expect outcome.exit_code == 0 and outcome.stdout.contains("\nCells: 17 covered, 1 flagged\n")
  })
}

test "infill changes nothing if every cell is flagged" with scenarios {
  with_tool(() => {
    expect run_command("{plan_it} --min-depth 11 --infill 12")
      == run_command("{plan_it} --min-depth 11")
  })
}

test "each line has a run-in, and the runs go to where they begin" with scenarios {
  expected = """
    Heading 000: 3 lines, 2 turns
    Distance: 600.00 m on lines, 80.00 m between them, 72.00 m on run-ins
    Total time: 0:06:52

    Line  Course  Run-in E  Run-in N  Start E  Start N   End E   End N  Length  Swath
       1     000     50.00      6.00    50.00    30.00   50.00  230.00  200.00  40.00
       2     180     82.00    254.00    82.00   230.00   82.00   30.00  200.00  40.00
       3     000    114.00      6.00   114.00    30.00  114.00  230.00  200.00  40.00

    Heading  Lines  Turns     Time
        000      3      2  0:06:52

    Cells: 200 covered, 0 flagged

    """
  options = "--angle 90 --max-width 100 --overlap 20 --headings 0 --run-in 24"
  expect_plan("30 30\n130 30\n130 230\n30 230", 10, flat(16, 26), options, expected)
}

test "a single line has a run-in, which counts in each heading's time" with scenarios {
  expected = """
    Heading 090: 1 line, 0 turns
    Distance: 100.00 m on lines, 0.00 m between them, 12.50 m on run-ins
    Total time: 0:00:55

    Line  Course   Run-in E    Run-in N    Start E     Start N      End E       End N  Length  Swath
       1     090  412007.50  5612035.00  412020.00  5612035.00  412120.00  5612035.00  100.00  40.00

    Heading  Lines  Turns     Time
        000      3      2  0:04:35
        090      1      0  0:00:55

    Cells: 30 covered, 0 flagged

    """
  options = "--overlap 20 --headings 0,90 --speed 4 --turn-time 90s --run-in 12.5"
  with_tool(() => {
    write_area("412020 5612020\n412120 5612020\n412120 5612050\n412020 5612050")
    write_depths(flat(14, 9), "xllcorner 412000\nyllcorner 5612000\ncellsize 10")
    expect run_command("{plan_it} {options}") == CommandResult { stdout: expected }
  })
}

test "a tie between headings goes to the shortest route with its run-ins" with scenarios {
  expected = """
    Heading 000: 2 lines, 1 turn
    Distance: 80.00 m on lines, 30.00 m between them, 80.00 m on run-ins
    Total time: 0:02:14

    Line  Course  Run-in E  Run-in N  Start E  Start N   End E   End N  Length  Swath
       1     000     70.00     10.00    70.00    50.00   70.00  110.00   60.00  40.00
       2     180    100.00    110.00   100.00    70.00  100.00   50.00   20.00  40.00

    Heading  Lines  Turns     Time
        180      2      1  0:02:22
        000      2      1  0:02:14

    Cells: 20 covered, 0 flagged

    """
  options = "--angle 90 --max-width 100 --overlap 20 --headings 180,0 --run-in 40"
  expect_plan("50 50\n110 50\n110 70\n70 70\n70 110\n50 110", 10, flat(17, 16), options, expected)
}

test "a run-in is in line with an oblique line" with scenarios {
  expected = """
    Heading 030: 3 lines, 2 turns
    Distance: 265.55 m on lines, 72.22 m between them, 60.00 m on run-ins
    Total time: 0:04:35

    Line  Course  Run-in E  Run-in N  Start E  Start N   End E   End N  Length  Swath
       1     030     52.68     72.68    62.68    90.00  109.82  171.66   94.29  40.00
       2     210    150.03    177.31   140.03   159.99   90.39   74.00   99.29  40.00
       3     030    111.36     50.34   121.36    67.66  157.35  129.99   71.97  40.00

    Heading  Lines  Turns     Time
        030      3      2  0:04:35

    Cells: 48 covered, 0 flagged

    """
  options = "--angle 90 --max-width 100 --overlap 20 --headings 30 --run-in 20"
  expect_plan("80 80\n140 80\n140 160\n80 160", 10, flat(22, 24), options, expected)
}

test "infill lines have run-ins, and keep their order" with scenarios {
  bank_at_120 = "20 ".repeat(12) + "6" + " 20".repeat(7) + "\n"
  bank_at_80 = "20 ".repeat(8) + "6" + " 20".repeat(11) + "\n"
  rows = flat(20, 14) + bank_at_120 + flat(20, 4) + bank_at_80 + flat(20, 8)
  expected = """
    Heading 000: 11 lines, 10 turns
    Infill: 7 lines in 2 blocks
    Distance: 1010.00 m on lines, 484.97 m between them, 385.00 m on run-ins
    Total time: 0:22:11

    Line  Course  Run-in E  Run-in N  Start E  Start N   End E   End N  Length  Swath  Block
       1     000     60.00      5.00    60.00    40.00   60.00  240.00  200.00  40.00   main
       2     180     92.00    275.00    92.00   240.00   92.00   40.00  200.00  40.00   main
       3     000    124.00      5.00   124.00    40.00  124.00  240.00  200.00  40.00   main
       4     180    152.00    275.00   152.00   240.00  152.00   40.00  200.00  40.00   main
       5     000     76.00     35.00    76.00    70.00   76.00  100.00   30.00  12.00      1
       6     180     85.60    135.00    85.60   100.00   85.60   70.00   30.00  12.00      1
       7     000     95.20     35.00    95.20    70.00   95.20  100.00   30.00  12.00      1
       8     180    110.00    185.00   110.00   150.00  110.00  120.00   30.00  20.00      2
       9     000    122.00     85.00   122.00   120.00  122.00  150.00   30.00  12.00      2
      10     180    131.60    185.00   131.60   150.00  131.60  120.00   30.00  12.00      2
      11     000    143.60     85.00   143.60   120.00  143.60  150.00   30.00  20.00      2

    Heading  Lines  Turns     Time
        000     11     10  0:22:11

    Cells: 240 covered, 0 flagged

    """
  options = "--angle 90 --max-width 100 --overlap 20 --headings 0 --infill 10 --run-in 35"
  expect_plan("40 40\n160 40\n160 240\n40 240", 10, rows, options, expected)
}

test "a run-in of 0 still has its columns and its total" with scenarios {
  expected = """
    Heading 000: 3 lines, 2 turns
    Distance: 600.00 m on lines, 64.00 m between them, 0.00 m on run-ins
    Total time: 0:06:18

    Line  Course  Run-in E  Run-in N  Start E  Start N   End E   End N  Length  Swath
       1     000     50.00     30.00    50.00    30.00   50.00  230.00  200.00  40.00
       2     180     82.00    230.00    82.00   230.00   82.00   30.00  200.00  40.00
       3     000    114.00     30.00   114.00    30.00  114.00  230.00  200.00  40.00

    Heading  Lines  Turns     Time
        000      3      2  0:06:18

    Cells: 200 covered, 0 flagged

    """
  options = "--angle 90 --max-width 100 --overlap 20 --headings 0 --run-in 0"
  expect_plan("30 30\n130 30\n130 230\n30 230", 10, flat(16, 26), options, expected)
}

test "a bad run-in is refused, even if every cell is flagged" with scenarios {
  value = each("10000.01", "-0.01", "1.234", "ten", "10m", "NaN", "99999999999999999999", "")
  with_tool(() => {
    outcome = run_command("{plan_it} --min-depth {each(2, 11)} --run-in {value}")
    expect outcome.exit_code == 2 and outcome.stdout == "" and outcome.stderr.contains("--run-in")
  })
}

test "the shortest and the longest run-ins are planned" with scenarios {
  (length, total) = each(("0.01", "0.05"), ("10000", "50000.00"))
  with_tool(() => {
    outcome = run_command("{plan_it} --headings 90 --run-in {length}")
    expect outcome.exit_code == 0 and outcome.stdout.contains(", {total} m on run-ins\n")
  })
}

test "a run-in changes nothing if every cell is flagged" with scenarios {
  with_tool(() => {
    expect run_command("{plan_it} --min-depth 11 --run-in 30")
      == run_command("{plan_it} --min-depth 11")
  })
}

test "run-ins that cross a rock or leave the depth model have warnings" with scenarios {
  with_tool(() => {
    // The last line starts just past the rock, and the rest start on the edge of the model.
    expect warnings("--headings 90 --run-in 20") == [
      "Warning: the runs from these lines to the next cross shoals or unknown depths: 4",
      "Warning: the run-ins to these lines cross shoals or unknown depths: 5",
      "Warning: the run-ins to these lines go beyond the depth model: 1, 2, 3, 4",
    ]
  })
}

test "run-ins over shoals are listed before bars, and those off the model after the lines"
    with scenarios {
  with_tool(() => {
    write_depths("30 -1 30 30 -9999 30\n".repeat(2) + "-1 -1 30 30 -9999 30")
    expect warnings("--headings 1 --run-in 10") == [
      "Warning: these lines run over shoals or unknown depths, this far from their starts",
      "Warning: the run-ins to these lines cross shoals or unknown depths: 1",
      "Warning: no overlap is planned across the bar between these lines and the next: 1, 2",
      "Warning: these lines go beyond the depth model: 1, 2, 3",
      "Warning: the run-ins to these lines go beyond the depth model: 2, 3",
      "Warning: shoals or unknown depths keep the sonar from seeing these cells",
    ]
    expect warnings("--headings 1 --run-in 0") == warnings("--headings 1")
  })
}

// A C that opens to the east, in 50 m of water, with a cell of 3 m out in the bay.
fn expect_bay_plan(options: Str, expected: Str) {
  polygon = "0 0\n400 0\n400 100\n20 100\n20 400\n400 400\n400 500\n0 500\n"
  deep = "50 ".repeat(40) + "\n"
  rows = deep.repeat(24) + "50 ".repeat(17) + "3" + " 50".repeat(22) + "\n" + deep.repeat(25)
  expect_plan(polygon, 10, rows, "--angle 90 --max-width 200 {options}", expected)
}

test "shallow water that no line would cross adds no lines" with scenarios {
  expected = """
    Heading 000: 5 lines, 4 turns
    Distance: 2500.00 m on lines, 320.00 m between them
    Total time: 0:22:16

    Line  Course  Start E  Start N   End E   End N  Length   Swath
       1     000    50.00     0.00   50.00  500.00  500.00  100.00
       2     180   130.00   500.00  130.00    0.00  500.00  100.00
       3     000   210.00     0.00  210.00  500.00  500.00  100.00
       4     180   290.00   500.00  290.00    0.00  500.00  100.00
       5     000   370.00     0.00  370.00  500.00  500.00  100.00

    Heading  Lines  Turns     Time
        000      5      4  0:22:16
        090      6      5  0:18:13

    Cells: 860 covered, 0 flagged

    """
  expect_bay_plan("--overlap 20 --headings 0,90", expected)
}

test "nor does it add any to a block of infill" with scenarios {
  expected = """
    Heading 000: 7 lines, 6 turns
    Infill: 7 lines in 1 block
    Distance: 3500.00 m on lines, 300.00 m between them
    Total time: 0:30:37

    Line  Course  Start E  Start N   End E   End N  Length   Swath  Block
       1     000    50.00     0.00   50.00  500.00  500.00  100.00      1
       2     180   100.00   500.00  100.00    0.00  500.00  100.00      1
       3     000   150.00     0.00  150.00  500.00  500.00  100.00      1
       4     180   200.00   500.00  200.00    0.00  500.00  100.00      1
       5     000   250.00     0.00  250.00  500.00  500.00  100.00      1
       6     180   300.00   500.00  300.00    0.00  500.00  100.00      1
       7     000   350.00     0.00  350.00  500.00  500.00  100.00      1

    Heading  Lines  Turns     Time
        000      7      6  0:30:37

    Cells: 860 covered, 0 flagged

    """
  expect_bay_plan("--overlap 50 --headings 0 --infill 60", expected)
}

test "a tie goes to the heading that sees more, though it's slower" with scenarios {
  rows = "50 50 50 50 -1 50 50 50 50\n".repeat(7) + "50 50 50 50 50 50 50 50 50\n"
  expected = """
    Heading 090: 1 line, 0 turns
    Distance: 90.00 m on lines, 0.00 m between them
    Total time: 0:00:35

    Line  Course  Start E  Start N  End E  End N  Length   Swath
       1     090     0.00    40.00  90.00  40.00   90.00  100.00

    Warning: these lines run over shoals or unknown depths, this far from their starts
    Line   From     To
       1  40.00  50.00

    Heading  Lines  Turns     Time
        000      1      0  0:00:31
        090      1      0  0:00:35

    Cells: 64 covered, 7 flagged, 1 unseen

    Shoal       Reason  Cells  Least depth   West  South   East  North
        1  too shallow      7        -1.00  40.00  10.00  50.00  80.00

    Warning: shoals or unknown depths keep the sonar from seeing these cells
    Patch  Cells   West  South   East  North
        1      1  40.00   0.00  50.00  10.00

    """
  options = "--angle 90 --max-width 200 --overlap 20 --headings 0,90"
  expect_plan("0 0\n90 0\n90 80\n0 80", 10, rows, options, expected)
}

test "the fewest lines still win, whatever they see" with scenarios {
  deep = "50 50 50 50 50 50 50 50 50\n"
  rows = deep.repeat(3) + "50 50 50 50 -1 50 50 50 50\n".repeat(2) + deep.repeat(7)
  expected = """
    Heading 000: 1 line, 0 turns
    Distance: 120.00 m on lines, 0.00 m between them
    Total time: 0:00:47

    Line  Course  Start E  Start N  End E   End N  Length   Swath
       1     000    45.00     0.00  45.00  120.00  120.00  100.00

    Warning: these lines run over shoals or unknown depths, this far from their starts
    Line   From     To
       1  70.00  90.00

    Heading  Lines  Turns     Time
        000      1      0  0:00:47
        090      2      1  0:02:33

    Cells: 90 covered, 2 flagged, 16 unseen

    Shoal       Reason  Cells  Least depth   West  South   East  North
        1  too shallow      2        -1.00  40.00  70.00  50.00  90.00

    Warning: shoals or unknown depths keep the sonar from seeing these cells
    Patch  Cells   West  South   East  North
        1      8   0.00  70.00  40.00  90.00
        2      8  50.00  70.00  90.00  90.00

    """
  options = "--angle 90 --max-width 200 --overlap 20 --headings 0,90"
  expect_plan("0 0\n90 0\n90 120\n0 120", 10, rows, options, expected)
}
