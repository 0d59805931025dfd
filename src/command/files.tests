// Reading the polygon and the depth model.
import server/scenarios { CommandResult, run_command }
import ../main {
  at_origin, flat, plan_it, refusal, sonar_options, with_tool, write_area, write_depths,
}

test "a bad file is named" with scenarios {
  with_tool(() => {
    expect run_command("plan x --depths depths {sonar_options}")
      == refusal("x: no such file or folder")
    expect run_command("plan area --depths area {sonar_options}")
      == refusal("area: the header has no ncols")

    write_area("0 0\n1 0")
    expect run_command(plan_it) == refusal("area: the polygon needs at least three corners")
  })
}

test "a polygon file with two outlines is refused by both commands" with scenarios {
  command = each(plan_it, "seabed area --seed 1")
  with_tool(() => {
    square = "0 0\n200 0\n200 200\n0 200\n"
    write_area(square + "\n80 120\n120 120\n120 80\n80 80\n")
    write_depths(flat(20, 20), at_origin(10))
    expect run_command(command)
      == refusal("area: line 5: a blank line is between corners, but a file holds only one outline")
  })
}

test "a depth that's the no-data value in single precision is missing" with scenarios {
  expected = """
    Heading 000: 1 line, 0 turns
    Distance: 30.00 m on lines, 0.00 m between them
    Total time: 0:00:12

    Line  Course  Start E  Start N  End E  End N  Length  Swath
       1     000    15.00     0.00  15.00  30.00   30.00  40.00

    Heading  Lines  Turns     Time
        000      1      0  0:00:12

    Cells: 8 covered, 1 flagged

    Shoal    Reason  Cells  Least depth   West  South   East  North
        1  no depth      1            -  20.00  10.00  30.00  20.00

    """
  polygon = "# The berth\n\n0 0\n30 0\n# The north side\n30 30\n0 30\n\n# End\n"
  rows = "20 20 999.91\n20 20 999.900024\n20 20 20\n"
  with_tool(() => {
    write_area(polygon)
    write_depths(rows, "{at_origin(10)}\nNODATA_value 999.9")
    expect run_command("{plan_it} --max-width 200 --overlap 20 --headings 0")
      == CommandResult { stdout: expected }
  })
}
