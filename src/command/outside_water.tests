// Shallow water outside the polygon.
import server/scenarios
import ../main { bank_and_rock, expect_plan, swaths, with_tool, write_area, write_depths }

// A C that opens to the east, in 50 m of water, with a cell of 3 m out in the bay.
fn expect_bay_plan(options: Str, expected: Str) {
  polygon = "0 0\n400 0\n400 100\n20 100\n20 400\n400 400\n400 500\n0 500\n"
  deep = "50 ".repeat(40) + "\n"
  rows = deep.repeat(24) + "50 ".repeat(17) + "3" + " 50".repeat(22) + "\n" + deep.repeat(25)
  expect_plan(polygon, 10, rows, "--angle 90 --max-width 200 {options}", expected)
}

test "a line that crosses a bank in a bay of the outline has the bank's swath" with scenarios {
  horseshoe =
    "1000 2000\n1120 2000\n1120 2060\n1080 2060\n1080 2040\n1040 2040\n1040 2060\n1000 2060"
  with_tool(() => {
    write_area(horseshoe)
    write_depths(bank_and_rock.replace("5   5  5  5  5  5", "10 10 5 5 10 10"))

    // The bank is 5 m deep, and the first two lines run over it.
    expect swaths("--overlap 0") == ["10.00", "10.00", "20.00", "20.00"]
  })
}

test "shallow water that no line would cross adds no lines" with scenarios {
  expected = """
    Heading 000: 5 lines, 4 turns
    Distance: 2500.00 m on lines, 320.00 m between them
    Total time: 0:22:16

    Line  Course  Start E  Start N   End E   End N  Length   Swath
       1     000    50.00     0.00   50.00  500.00  500.00  100.00
       2     180   130.00   500.00  130.00    0.00  500.00  100.00
       3     000   210.00     0.00  210.00  500.00  500.00  100.00
       4     180   290.00   500.00  290.00    0.00  500.00  100.00
       5     000   370.00     0.00  370.00  500.00  500.00  100.00

    Heading  Lines  Turns     Time
        000      5      4  0:22:16
        090      6      5  0:18:13

    Cells: 860 covered, 0 flagged

    """
  expect_bay_plan("--overlap 20 --headings 0,90", expected)
}

test "shallow water that no line would cross adds no lines to a block of infill" with scenarios {
  expected = """
    Heading 000: 7 lines, 6 turns
    Infill: 7 lines in 1 block
    Distance: 3500.00 m on lines, 300.00 m between them
    Total time: 0:30:37

    Line  Course  Start E  Start N   End E   End N  Length   Swath  Block
       1     000    50.00     0.00   50.00  500.00  500.00  100.00      1
       2     180   100.00   500.00  100.00    0.00  500.00  100.00      1
       3     000   150.00     0.00  150.00  500.00  500.00  100.00      1
       4     180   200.00   500.00  200.00    0.00  500.00  100.00      1
       5     000   250.00     0.00  250.00  500.00  500.00  100.00      1
       6     180   300.00   500.00  300.00    0.00  500.00  100.00      1
       7     000   350.00     0.00  350.00  500.00  500.00  100.00      1

    Heading  Lines  Turns     Time
        000      7      6  0:30:37

    Cells: 860 covered, 0 flagged

    """
  expect_bay_plan("--overlap 50 --headings 0 --infill 60", expected)
}

test "a line that would cross shallow water in a bay is moved and narrowed" with scenarios {
  rows = """
    20 20 20 20 20 20 20
    20 20 20 20 20 20 20
    20 20 20 20 20 8 20
    20 20 20 20 20 20 20
    20 20 20 20 20 20 20

    """
  expected = """
    Heading 000: 3 lines, 2 turns
    Distance: 150.00 m on lines, 44.00 m between them
    Total time: 0:03:15

    Line  Course  Start E  Start N  End E  End N  Length  Swath
       1     000    20.00     0.00  20.00  50.00   50.00  40.00
       2     180    45.00    50.00  45.00   0.00   50.00  26.00
       3     000    64.00     0.00  64.00  50.00   50.00  24.00

    Heading  Lines  Turns     Time
        000      3      2  0:03:15

    Cells: 17 covered, 0 flagged

    """
  options = "--angle 90 --max-width 100 --overlap 20 --headings 0"
  expect_plan("0 0\n70 0\n70 10\n10 10\n10 40\n70 40\n70 50\n0 50", 10, rows, options, expected)
}
