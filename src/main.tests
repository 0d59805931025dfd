// These tests run the real main on a simulated machine. Those in command/ use the same helpers, and
// have a file for each subject.
import server/scenarios { CommandResult, run_command, start_command }

pub const rectangle = "1000 2000\n1120 2000\n1120 2060\n1000 2060\n"

// Where the rectangle's depth model lies, as its header gives it.
const under_rectangle = "xllcorner 1000\nyllcorner 2000\ncellsize 20"

// It's 10 m deep, with a bank of 5 m along the north side and a rock in the south-west.
pub const bank_and_rock = """
  5   5  5  5  5  5
  10  10 10 10 10 10
  0.8 10 10 10 10 10

  """

pub const sonar_options = "--angle 90 --max-width 100 --overlap 10"
pub const plan_it = "plan area --depths depths {sonar_options}"

// Returns a depth model with these rows, from north to south. `placing` is the rest of its header.
fn grid_text(rows: Str, placing: Str) -> Text {
  "ncols {rows.lines()[0].words().count()}\nnrows {rows.lines().size}\n{placing}\n{rows}"
}

pub fn at_origin(cell_size: Int) -> Text { "xllcorner 0\nyllcorner 0\ncellsize {cell_size}" }

// Returns the rows of a seabed that's 20 m deep.
pub fn flat(columns: Size, rows: Size) -> Text { ("20 ".repeat(columns) + "\n").repeat(rows) }

// The machine starts with the rectangle in the file `area`, and the bank and rock in `depths`.
pub fn with_tool(scene: fn()) {
  depths = grid_text(bank_and_rock, under_rectangle)
  scenarios.run(main, autostart: false, files: [("area", rectangle), ("depths", depths)], scene)
}

pub fn write_area(corners: Str) { scenarios.write_file("area", corners) }

pub fn write_depths(rows: Str, placing: Str = under_rectangle) {
  scenarios.write_file("depths", grid_text(rows, placing))
}

// Plans a polygon on a grid that starts at 0, and compares the whole of what's printed.
pub fn expect_plan(polygon: Str, cell_size: Int, rows: Str, options: Str, expected: Str) {
  with_tool(() => {
    write_area(polygon)
    write_depths(rows, "{at_origin(cell_size)}\nNODATA_value -9999")
    expect run_command("plan area --depths depths {options}") == CommandResult { stdout: expected }
  })
}

pub fn refusal(message: Str) -> CommandResult {
  CommandResult { exit_code: 2, stderr: "survey: {message}\n" }
}

// Returns one column of the table whose header starts with `title`.
pub fn column(output: Str, title: Str, position: Size) -> List<Text> {
  table = output.split_text("\n\n").first_where(section => section.starts_with(title))
    else panic("there's no such table")
  table.lines()[1..].map(row => "{row.words().list()[position]}")
}

// Plans heading 090, and returns each line's swath.
pub fn swaths(options: Str) -> List<Text> {
  column(run_command("{plan_it} --headings 90 {options}").stdout, "Line  Course", 7)
}

// Plans the area, and returns the first line of each warning.
pub fn warnings(options: Str) -> List<Text> {
  outcome = run_command("{plan_it} {options}")
  expect outcome.exit_code == 0
  outcome.stdout.lines().filter(row => row.starts_with("Warning")).map(row => "{row}")
}

test "a plan has its lines, its time, the other headings and the shoals" with scenarios {
  expected = """
    Heading 090: 5 lines, 4 turns
    Distance: 580.00 m on lines, 57.25 m between them
    Total time: 0:08:08

    Line  Course  Start E  Start N    End E    End N  Length  Swath
       1     090  1000.00  2055.00  1120.00  2055.00  120.00  10.00
       2     270  1120.00  2046.00  1000.00  2046.00  120.00  10.00
       3     090  1000.00  2037.00  1120.00  2037.00  120.00  10.00
       4     270  1120.00  2024.00  1000.00  2024.00  120.00  20.00
       5     090  1020.00  2007.00  1120.00  2007.00  100.00  20.00

    Warning: the runs from these lines to the next cross shoals or unknown depths: 4

    Heading  Lines  Turns     Time
        000     14     13  0:19:00
        090      5      4  0:08:08

    Cells: 17 covered, 1 flagged

    Shoal       Reason  Cells  Least depth     West    South     East    North
        1  too shallow      1         0.80  1000.00  2000.00  1020.00  2020.00

    """
  with_tool(() => {
    expect run_command("{plan_it} --headings 0,90") == CommandResult { stdout: expected }
  })
}

test "an area with nothing to survey has its shoals listed, and exits with 1" with scenarios {
  with_tool(() => {
    outcome = run_command("{plan_it} --min-depth 11")
    expect outcome.exit_code == 1
    expect outcome.stdout.starts_with("Cells: 0 covered, 18 flagged\n\nShoal")
    expect outcome.stderr == "survey: every cell is flagged, so there are no lines to plan\n"
  })
}

test "with infill and run-ins, an area with nothing to survey has just its shoals" with scenarios {
  stdout = """
    Cells: 0 covered, 6 flagged

    Shoal            Reason  Cells  Least depth   West  South   East  North
        1  swath too narrow      2         0.04   0.00   0.00  20.00  10.00
        2          no depth      2            -  20.00   0.00  30.00  20.00
        3       too shallow      2        -0.50   0.00  10.00  20.00  20.00

    """
  stderr = "survey: every cell is flagged, so there are no lines to plan\n"
  options = "--overlap 90 --headings 0 --min-depth 0 --infill 5 --run-in 20"
  with_tool(() => {
    write_area("0 0\n30 0\n30 20\n0 20")
    write_depths("-0.5 0 -9999\n0.04 0.05 -9999", "{at_origin(10)}\nNODATA_value -9999")
    expect run_command("{plan_it} {options}") == CommandResult { exit_code: 1, stdout, stderr }
  })
}

test "each kind of shoal is listed with its reason" with scenarios {
  listing = """
    Cells: 14 covered, 4 flagged

    Shoal            Reason  Cells  Least depth     West    South     East    North
        1       too shallow      2        -0.20  1000.00  2000.00  1040.00  2020.00
        2          no depth      1            -  1040.00  2000.00  1060.00  2020.00
        3  swath too narrow      1         0.09  1060.00  2000.00  1080.00  2020.00

    """
  with_tool(() => {
    write_depths(bank_and_rock.replace("0.8 10 10 10", "-0.2 0 -9999 0.09"))
    expect run_command("{plan_it} --headings 90 --min-depth 0 --overlap 90").stdout
      .ends_with(listing)
  })
}

test "a reader that goes away ends the tool with 141" with scenarios {
  with_tool(() => {
    process = start_command(plan_it)
    process.close_output()
    expect process.wait_for_exit(1m) == 141
  })
}
