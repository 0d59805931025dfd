// The warnings about lines, the runs between them, and bars.
import server/scenarios { run_command }
import ../main {
  bank_and_rock, expect_plan, plan_it, warnings, with_tool, write_area, write_depths,
}

test "a line that runs over a shoal has a warning" with scenarios {
  warning = """
    Warning: these lines run over shoals or unknown depths, this far from their starts
    Line   From     To
       5  20.00  40.00

    """
  with_tool(() => {
    write_depths(bank_and_rock.replace("0.8 10", "10 0.8"))
    expect run_command("{plan_it} --headings 90").stdout.contains("\n\n{warning}\n")
  })
}

test "a run from one line to the next that crosses land has a warning" with scenarios {
  corner = "1000 2000\n1040 2000\n1040 2040\n1120 2040\n1120 2060\n1000 2060"
  with_tool(() => {
    // The land is outside the polygon, so nothing is flagged, and no line runs over it.
    write_area(corner)
    write_depths("10 10 10 10 10 10" + "\n10 10 -3 -3 -3 -3".repeat(2))
    expect warnings("--headings 90 --overlap 0")
      == ["Warning: the runs from these lines to the next cross shoals or unknown depths: 1"]
  })
}

test "a line that leaves the depth model has a warning" with scenarios {
  with_tool(() => {
    // The only line runs north-east, and leaves the grid before it's abeam of the far corner.
    outcome = run_command("{plan_it} --angle 179 --max-width 500 --headings 45")
    expect outcome.stdout.contains("\nWarning: these lines go beyond the depth model: 1\n")
  })
}

test "a bar between two lines has a warning" with scenarios {
  rows = List.filled<Text>(4, "20 ".repeat(35) + "-9999" + " 20".repeat(35)).join("\n")
  expected = """
    Heading 000: 2 lines, 1 turn
    Distance: 8.00 m on lines, 36.00 m between them
    Total time: 0:01:17

    Line  Course  Start E  Start N  End E  End N  Length  Swath
       1     000    17.50     0.00  17.50   4.00    4.00  36.00
       2     180    53.50     4.00  53.50   0.00    4.00  35.98

    Warning: the runs from these lines to the next cross shoals or unknown depths: 1

    Warning: no overlap is planned across the bar between these lines and the next: 1

    Heading  Lines  Turns     Time
        000      2      1  0:01:17

    Cells: 280 covered, 4 flagged

    Shoal    Reason  Cells  Least depth   West  South   East  North
        1  no depth      4            -  35.00   0.00  36.00   4.00

    """
  options = "--angle 90 --max-width 200 --overlap 20 --headings 0"
  expect_plan("0 0\n71 0\n71 4\n0 4", 1, rows, options, expected)
}

test "bars are listed after the runs, and before the lines that leave the model" with scenarios {
  with_tool(() => {
    write_depths("30 -1 30 30 -9999 30\n".repeat(3))
    expect warnings("--headings 1 --overlap {each(0, 10)}") == [
      "Warning: the runs from these lines to the next cross shoals or unknown depths: 1, 2",
      "Warning: no overlap is planned across the bar between these lines and the next: 1, 2",
      "Warning: these lines go beyond the depth model: 1, 2, 3",
      "Warning: shoals or unknown depths keep the sonar from seeing these cells",
    ]
  })
}
