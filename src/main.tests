// These tests run the real main on a simulated machine. Those in command/ use the same helpers, and
// have a file for each subject.
import server/scenarios { CommandResult, run_command, start_command }

pub const rectangle = "1000 2000\n1120 2000\n1120 2060\n1000 2060\n"

// Where the rectangle's depth model lies, as its header gives it.
const under_rectangle = "xllcorner 1000\nyllcorner 2000\ncellsize 20"

// It's 10 m deep, with a bank of 5 m along the north side and a rock in the south-west.
pub const bank_and_rock = """
  5   5  5  5  5  5
  10  10 10 10 10 10
  0.8 10 10 10 10 10

  """

pub const sonar_options = "--angle 90 --max-width 100 --overlap 10"
pub const plan_it = "plan area --depths depths {sonar_options}"

// Returns a depth model with these rows, from north to south. `placing` is the rest of its header.
fn grid_text(rows: Str, placing: Str) -> Text {
  "ncols {rows.lines()[0].words().count()}\nnrows {rows.lines().size}\n{placing}\n{rows}"
}

pub fn at_origin(cell_size: Int) -> Text { "xllcorner 0\nyllcorner 0\ncellsize {cell_size}" }

// Returns the rows of a seabed that's 20 m deep.
pub fn flat(columns: Size, rows: Size) -> Text { ("20 ".repeat(columns) + "\n").repeat(rows) }

// The machine starts with the rectangle in the file `area`, and the bank and rock in `depths`.
pub fn with_tool(scene: fn()) {
  depths = grid_text(bank_and_rock, under_rectangle)
  scenarios.run(main, autostart: false, files: [("area", rectangle), ("depths", depths)], scene)
}

pub fn write_area(corners: Str) { scenarios.write_file("area", corners) }

pub fn write_depths(rows: Str, placing: Str = under_rectangle) {
  scenarios.write_file("depths", grid_text(rows, placing))
}

// Plans a polygon on a grid that starts at 0, and compares the whole of what's printed.
pub fn expect_plan(polygon: Str, cell_size: Int, rows: Str, options: Str, expected: Str) {
  with_tool(() => {
    write_area(polygon)
    write_depths(rows, "{at_origin(cell_size)}\nNODATA_value -9999")
    expect run_command("plan area --depths depths {options}") == CommandResult { stdout: expected }
  })
}

pub fn refusal(message: Str) -> CommandResult {
  CommandResult { exit_code: 2, stderr: "survey: {message}\n" }
}

// Returns one column of the table whose header starts with `title`.
pub fn column(output: Str, title: Str, position: Size) -> List<Text> {
  table = output.split_text("\n\n").first_where(section => section.starts_with(title))
    else panic("there's no such table")
  table.lines()[1..].map(row => "{row.words().list()[position]}")
}

// Plans heading 090, and returns each line's swath.
pub fn swaths(options: Str) -> List<Text> {
  column(run_command("{plan_it} --headings 90 {options}").stdout, "Line  Course", 7)
}

// Plans the area, and returns the first line of each warning.
pub fn warnings(options: Str) -> List<Text> {
  outcome = run_command("{plan_it} {options}")
  expect outcome.exit_code == 0
  outcome.stdout.lines().filter(row => row.starts_with("Warning")).map(row => "{row}")
}

test "a plan has its lines, its time, the other headings and the shoals" with scenarios {
  expected = """
    Heading 090: 5 lines, 4 turns
    Distance: 580.00 m on lines, 57.25 m between them
    Total time: 0:08:08

    Line  Course  Start E  Start N    End E    End N  Length  Swath
       1     090  1000.00  2055.00  1120.00  2055.00  120.00  10.00
       2     270  1120.00  2046.00  1000.00  2046.00  120.00  10.00
       3     090  1000.00  2037.00  1120.00  2037.00  120.00  10.00
       4     270  1120.00  2024.00  1000.00  2024.00  120.00  20.00
       5     090  1020.00  2007.00  1120.00  2007.00  100.00  20.00

    Warning: the runs from these lines to the next cross shoals or unknown depths: 4

    Heading  Lines  Turns     Time
        000     14     13  0:19:00
        090      5      4  0:08:08

    Cells: 17 covered, 1 flagged

    Shoal       Reason  Cells  Least depth     West    South     East    North
        1  too shallow      1         0.80  1000.00  2000.00  1020.00  2020.00

    """
  with_tool(() => {
    expect run_command("{plan_it} --headings 0,90") == CommandResult { stdout: expected }
  })
}

test "a line that crosses a bank in a bay of the outline has the bank's swath" with scenarios {
  horseshoe =
    "1000 2000\n1120 2000\n1120 2060\n1080 2060\n1080 2040\n1040 2040\n1040 2060\n1000 2060"
  with_tool(() => {
    write_area(horseshoe)
    write_depths(bank_and_rock.replace("5   5  5  5  5  5", "10 10 5 5 10 10"))

    // The bank is 5 m deep, and the first two lines run over it.
    expect swaths("--overlap 0") == ["10.00", "10.00", "20.00", "20.00"]
  })
}

test "an area with nothing to survey has its shoals listed, and exits with 1" with scenarios {
  with_tool(() => {
    outcome = run_command("{plan_it} --min-depth 11")
    expect outcome.exit_code == 1
    expect outcome.stdout.starts_with("Cells: 0 covered, 18 flagged\n\nShoal")
    expect outcome.stderr == "survey: every cell is flagged, so there are no lines to plan\n"
  })
}

test "each kind of shoal is listed with its reason" with scenarios {
  listing = """
    Cells: 14 covered, 4 flagged

    Shoal            Reason  Cells  Least depth     West    South     East    North
        1       too shallow      2        -0.20  1000.00  2000.00  1040.00  2020.00
        2          no depth      1            -  1040.00  2000.00  1060.00  2020.00
        3  swath too narrow      1         0.09  1060.00  2000.00  1080.00  2020.00

    """
  with_tool(() => {
    write_depths(bank_and_rock.replace("0.8 10 10 10", "-0.2 0 -9999 0.09"))
    expect run_command("{plan_it} --headings 90 --min-depth 0 --overlap 90").stdout
      .ends_with(listing)
  })
}

test "a reader that goes away ends the tool with 141" with scenarios {
  with_tool(() => {
    process = start_command(plan_it)
    process.close_output()
    expect process.wait_for_exit(1m) == 141
  })
}

test "the heading is chosen by main and infill lines together" with scenarios {
  rows = """
    20 20 20 20 20 20
    20 20 20 20 20 20
    20 20 20 20 20 20
    5  5  5  5  5  5
    20 20 20 20 20 20
    20 20 20 20 20 20
    20 20 20 20 20 20
    20 20 20 20 20 20
    20 20 20 20 20 20
    """
  expected = """
    Heading 090: 7 lines, 6 turns
    Infill: 4 lines in 1 block
    Distance: 420.00 m on lines, 153.00 m between them
    Total time: 0:09:43

    Line  Course  Start E  Start N  End E  End N  Length  Swath  Block
       1     090     0.00    75.00  60.00  75.00   60.00  40.00   main
       2     270    60.00    30.00   0.00  30.00   60.00  40.00   main
       3     090     0.00     5.00  60.00   5.00   60.00  40.00   main
       4     270    60.00    65.00   0.00  65.00   60.00  10.00      1
       5     090     0.00    57.00  60.00  57.00   60.00  10.00      1
       6     270    60.00    49.00   0.00  49.00   60.00  10.00      1
       7     090     0.00    42.00  60.00  42.00   60.00  16.00      1

    Heading  Lines  Turns     Time
        000     10      9  0:12:39
        090      7      6  0:09:43

    Cells: 54 covered, 0 flagged

    """
  options = "--angle 90 --max-width 100 --overlap 20 --headings 0,90 --infill 10"
  expect_plan("0 0\n60 0\n60 90\n0 90", 10, rows, options, expected)
}

test "a tie between headings goes to the shortest route with its run-ins" with scenarios {
  expected = """
    Heading 000: 2 lines, 1 turn
    Distance: 80.00 m on lines, 30.00 m between them, 80.00 m on run-ins
    Total time: 0:02:14

    Line  Course  Run-in E  Run-in N  Start E  Start N   End E   End N  Length  Swath
       1     000     70.00     10.00    70.00    50.00   70.00  110.00   60.00  40.00
       2     180    100.00    110.00   100.00    70.00  100.00   50.00   20.00  40.00

    Heading  Lines  Turns     Time
        180      2      1  0:02:22
        000      2      1  0:02:14

    Cells: 20 covered, 0 flagged

    """
  options = "--angle 90 --max-width 100 --overlap 20 --headings 180,0 --run-in 40"
  expect_plan("50 50\n110 50\n110 70\n70 70\n70 110\n50 110", 10, flat(17, 16), options, expected)
}

// A C that opens to the east, in 50 m of water, with a cell of 3 m out in the bay.
fn expect_bay_plan(options: Str, expected: Str) {
  polygon = "0 0\n400 0\n400 100\n20 100\n20 400\n400 400\n400 500\n0 500\n"
  deep = "50 ".repeat(40) + "\n"
  rows = deep.repeat(24) + "50 ".repeat(17) + "3" + " 50".repeat(22) + "\n" + deep.repeat(25)
  expect_plan(polygon, 10, rows, "--angle 90 --max-width 200 {options}", expected)
}

test "shallow water that no line would cross adds no lines" with scenarios {
  expected = """
    Heading 000: 5 lines, 4 turns
    Distance: 2500.00 m on lines, 320.00 m between them
    Total time: 0:22:16

    Line  Course  Start E  Start N   End E   End N  Length   Swath
       1     000    50.00     0.00   50.00  500.00  500.00  100.00
       2     180   130.00   500.00  130.00    0.00  500.00  100.00
       3     000   210.00     0.00  210.00  500.00  500.00  100.00
       4     180   290.00   500.00  290.00    0.00  500.00  100.00
       5     000   370.00     0.00  370.00  500.00  500.00  100.00

    Heading  Lines  Turns     Time
        000      5      4  0:22:16
        090      6      5  0:18:13

    Cells: 860 covered, 0 flagged

    """
  expect_bay_plan("--overlap 20 --headings 0,90", expected)
}

test "nor does it add any to a block of infill" with scenarios {
  expected = """
    Heading 000: 7 lines, 6 turns
    Infill: 7 lines in 1 block
    Distance: 3500.00 m on lines, 300.00 m between them
    Total time: 0:30:37

    Line  Course  Start E  Start N   End E   End N  Length   Swath  Block
       1     000    50.00     0.00   50.00  500.00  500.00  100.00      1
       2     180   100.00   500.00  100.00    0.00  500.00  100.00      1
       3     000   150.00     0.00  150.00  500.00  500.00  100.00      1
       4     180   200.00   500.00  200.00    0.00  500.00  100.00      1
       5     000   250.00     0.00  250.00  500.00  500.00  100.00      1
       6     180   300.00   500.00  300.00    0.00  500.00  100.00      1
       7     000   350.00     0.00  350.00  500.00  500.00  100.00      1

    Heading  Lines  Turns     Time
        000      7      6  0:30:37

    Cells: 860 covered, 0 flagged

    """
  expect_bay_plan("--overlap 50 --headings 0 --infill 60", expected)
}

test "a tie goes to the heading that sees more, though it's slower" with scenarios {
  rows = "50 50 50 50 -1 50 50 50 50\n".repeat(7) + "50 50 50 50 50 50 50 50 50\n"
  expected = """
    Heading 090: 1 line, 0 turns
    Distance: 90.00 m on lines, 0.00 m between them
    Total time: 0:00:35

    Line  Course  Start E  Start N  End E  End N  Length   Swath
       1     090     0.00    40.00  90.00  40.00   90.00  100.00

    Warning: these lines run over shoals or unknown depths, this far from their starts
    Line   From     To
       1  40.00  50.00

    Heading  Lines  Turns     Time
        000      1      0  0:00:31
        090      1      0  0:00:35

    Cells: 64 covered, 7 flagged, 1 unseen

    Shoal       Reason  Cells  Least depth   West  South   East  North
        1  too shallow      7        -1.00  40.00  10.00  50.00  80.00

    Warning: shoals or unknown depths keep the sonar from seeing these cells
    Patch  Cells   West  South   East  North
        1      1  40.00   0.00  50.00  10.00

    """
  options = "--angle 90 --max-width 200 --overlap 20 --headings 0,90"
  expect_plan("0 0\n90 0\n90 80\n0 80", 10, rows, options, expected)
}

test "the fewest lines still win, whatever they see" with scenarios {
  deep = "50 50 50 50 50 50 50 50 50\n"
  rows = deep.repeat(3) + "50 50 50 50 -1 50 50 50 50\n".repeat(2) + deep.repeat(7)
  expected = """
    Heading 000: 1 line, 0 turns
    Distance: 120.00 m on lines, 0.00 m between them
    Total time: 0:00:47

    Line  Course  Start E  Start N  End E   End N  Length   Swath
       1     000    45.00     0.00  45.00  120.00  120.00  100.00

    Warning: these lines run over shoals or unknown depths, this far from their starts
    Line   From     To
       1  70.00  90.00

    Heading  Lines  Turns     Time
        000      1      0  0:00:47
        090      2      1  0:02:33

    Cells: 90 covered, 2 flagged, 16 unseen

    Shoal       Reason  Cells  Least depth   West  South   East  North
        1  too shallow      2        -1.00  40.00  70.00  50.00  90.00

    Warning: shoals or unknown depths keep the sonar from seeing these cells
    Patch  Cells   West  South   East  North
        1      8   0.00  70.00  40.00  90.00
        2      8  50.00  70.00  90.00  90.00

    """
  options = "--angle 90 --max-width 200 --overlap 20 --headings 0,90"
  expect_plan("0 0\n90 0\n90 120\n0 120", 10, rows, options, expected)
}
