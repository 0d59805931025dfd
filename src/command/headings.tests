// The choice of heading.
import server/scenarios
import ../main { expect_plan, flat }

test "the heading with the fewest lines wins, whatever it sees" with scenarios {
  deep = "50 50 50 50 50 50 50 50 50\n"
  rows = deep.repeat(3) + "50 50 50 50 -1 50 50 50 50\n".repeat(2) + deep.repeat(7)
  expected = """
    Heading 000: 1 line, 0 turns
    Distance: 120.00 m on lines, 0.00 m between them
    Total time: 0:00:47

    Line  Course  Start E  Start N  End E   End N  Length   Swath
       1     000    45.00     0.00  45.00  120.00  120.00  100.00

    Warning: these lines run over shoals or unknown depths, this far from their starts
    Line   From     To
       1  70.00  90.00

    Heading  Lines  Turns     Time
        000      1      0  0:00:47
        090      2      1  0:02:33

    Cells: 90 covered, 2 flagged, 16 unseen

    Shoal       Reason  Cells  Least depth   West  South   East  North
        1  too shallow      2        -1.00  40.00  70.00  50.00  90.00

    Warning: shoals or unknown depths keep the sonar from seeing these cells
    Patch  Cells   West  South   East  North
        1      8   0.00  70.00  40.00  90.00
        2      8  50.00  70.00  90.00  90.00

    """
  options = "--angle 90 --max-width 200 --overlap 20 --headings 0,90"
  expect_plan("0 0\n90 0\n90 120\n0 120", 10, rows, options, expected)
}

test "the heading is chosen by main and infill lines together" with scenarios {
  rows = """
    20 20 20 20 20 20
    20 20 20 20 20 20
    20 20 20 20 20 20
    5  5  5  5  5  5
    20 20 20 20 20 20
    20 20 20 20 20 20
    20 20 20 20 20 20
    20 20 20 20 20 20
    20 20 20 20 20 20
    """
  expected = """
    Heading 090: 7 lines, 6 turns
    Infill: 4 lines in 1 block
    Distance: 420.00 m on lines, 153.00 m between them
    Total time: 0:09:43

    Line  Course  Start E  Start N  End E  End N  Length  Swath  Block
       1     090     0.00    75.00  60.00  75.00   60.00  40.00   main
       2     270    60.00    30.00   0.00  30.00   60.00  40.00   main
       3     090     0.00     5.00  60.00   5.00   60.00  40.00   main
       4     270    60.00    65.00   0.00  65.00   60.00  10.00      1
       5     090     0.00    57.00  60.00  57.00   60.00  10.00      1
       6     270    60.00    49.00   0.00  49.00   60.00  10.00      1
       7     090     0.00    42.00  60.00  42.00   60.00  16.00      1

    Heading  Lines  Turns     Time
        000     10      9  0:12:39
        090      7      6  0:09:43

    Cells: 54 covered, 0 flagged

    """
  options = "--angle 90 --max-width 100 --overlap 20 --headings 0,90 --infill 10"
  expect_plan("0 0\n60 0\n60 90\n0 90", 10, rows, options, expected)
}

test "a tie goes to the heading that sees more, though it's slower" with scenarios {
  rows = "50 50 50 50 -1 50 50 50 50\n".repeat(7) + "50 50 50 50 50 50 50 50 50\n"
  expected = """
    Heading 090: 1 line, 0 turns
    Distance: 90.00 m on lines, 0.00 m between them
    Total time: 0:00:35

    Line  Course  Start E  Start N  End E  End N  Length   Swath
       1     090     0.00    40.00  90.00  40.00   90.00  100.00

    Warning: these lines run over shoals or unknown depths, this far from their starts
    Line   From     To
       1  40.00  50.00

    Heading  Lines  Turns     Time
        000      1      0  0:00:31
        090      1      0  0:00:35

    Cells: 64 covered, 7 flagged, 1 unseen

    Shoal       Reason  Cells  Least depth   West  South   East  North
        1  too shallow      7        -1.00  40.00  10.00  50.00  80.00

    Warning: shoals or unknown depths keep the sonar from seeing these cells
    Patch  Cells   West  South   East  North
        1      1  40.00   0.00  50.00  10.00

    """
  options = "--angle 90 --max-width 200 --overlap 20 --headings 0,90"
  expect_plan("0 0\n90 0\n90 80\n0 80", 10, rows, options, expected)
}

test "a tie between headings goes to the shortest route with its run-ins" with scenarios {
  expected = """
    Heading 000: 2 lines, 1 turn
    Distance: 80.00 m on lines, 30.00 m between them, 80.00 m on run-ins
    Total time: 0:02:14

    Line  Course  Run-in E  Run-in N  Start E  Start N   End E   End N  Length  Swath
       1     000     70.00     10.00    70.00    50.00   70.00  110.00   60.00  40.00
       2     180    100.00    110.00   100.00    70.00  100.00   50.00   20.00  40.00

    Heading  Lines  Turns     Time
        180      2      1  0:02:22
        000      2      1  0:02:14

    Cells: 20 covered, 0 flagged

    """
  options = "--angle 90 --max-width 100 --overlap 20 --headings 180,0 --run-in 40"
  expect_plan("50 50\n110 50\n110 70\n70 70\n70 110\n50 110", 10, flat(17, 16), options, expected)
}
