// The choice of heading.
import server/scenarios
import ../main { expect_plan, flat }

test "the heading with the fewest lines wins, whatever it sees" with scenarios {
  deep = "50 50 50 50 50 50 50 50 50\n"
  rows = deep.repeat(3) + "50 50 50 50 -1 50 50 50 50\n".repeat(2) + deep.repeat(7)
  expected = """
    Heading 000: 1 line, 0 turns
    Distance: 120.00 m on lines, 0.00 m between them
    Total time: 0:00:47

    Line  Course  Start E  Start N  End E   End N  Length   Swath
       1     000    45.00     0.00  45.00  120.00  120.00  100.00

    Warning: these lines run over shoals or unknown depths, this far from their starts
    Line   From     To
       1  70.00  90.00

    Heading  Lines  Turns     Time
        000      1      0  0:00:47
        090      2      1  0:02:33

    Cells: 90 covered, 2 flagged, 16 unseen

    Shoal       Reason  Cells  Least depth   West  South   East  North
        1  too shallow      2        -1.00  40.00  70.00  50.00  90.00

    Warning: shoals or unknown depths keep the sonar from seeing these cells
    Patch  Cells   West  South   East  North
        1      8   0.00  70.00  40.00  90.00
        2      8  50.00  70.00  90.00  90.00

    """
  options = "--angle 90 --max-width 200 --overlap 20 --headings 0,90"
  expect_plan("0 0\n90 0\n90 120\n0 120", 10, rows, options, expected)
}

test "the heading is chosen by main and infill lines together" with scenarios {
  rows = """
    20 20 20 20 20 20
    20 20 20 20 20 20
    20 20 20 20 20 20
    5  5  5  5  5  5
    20 20 20 20 20 20
    20 20 20 20 20 20
    20 20 20 20 20 20
    20 20 20 20 20 20
    20 20 20 20 20 20
    """
  expected = """
    Heading 090: 7 lines, 6 turns
    Infill: 4 lines in 1 block
    Distance: 420.00 m on lines, 153.00 m between them
    Total time: 0:09:43

    Line  Course  Start E  Start N  End E  End N  Length  Swath  Block
       1     090     0.00    75.00  60.00  75.00   60.00  40.00   main
       2     270    60.00    30.00   0.00  30.00   60.00  40.00   main
       3     090     0.00     5.00  60.00   5.00   60.00  40.00   main
       4     270    60.00    65.00   0.00  65.00   60.00  10.00      1
       5     090     0.00    57.00  60.00  57.00   60.00  10.00      1
       6     270    60.00    49.00   0.00  49.00   60.00  10.00      1
       7     090     0.00    42.00  60.00  42.00   60.00  16.00      1

    Heading  Lines  Turns     Time
        000     10      9  0:12:39
        090      7      6  0:09:43

    Cells: 54 covered, 0 flagged

    """
  options = "--angle 90 --max-width 100 --overlap 20 --headings 0,90 --infill 10"
  expect_plan("0 0\n60 0\n60 90\n0 90", 10, rows, options, expected)
}

test "a tie goes to the heading that sees more, though it's slower" with scenarios {
  rows = "50 50 50 50 -1 50 50 50 50\n".repeat(7) + "50 50 50 50 50 50 50 50 50\n"
  expected = """
    Heading 090: 1 line, 0 turns
    Distance: 90.00 m on lines, 0.00 m between them
    Total time: 0:00:35

    Line  Course  Start E  Start N  End E  End N  Length   Swath
       1     090     0.00    40.00  90.00  40.00   90.00  100.00

    Warning: these lines run over shoals or unknown depths, this far from their starts
    Line   From     To
       1  40.00  50.00

    Heading  Lines  Turns     Time
        000      1      0  0:00:31
        090      1      0  0:00:35

    Cells: 64 covered, 7 flagged, 1 unseen

    Shoal       Reason  Cells  Least depth   West  South   East  North
        1  too shallow      7        -1.00  40.00  10.00  50.00  80.00

    Warning: shoals or unknown depths keep the sonar from seeing these cells
    Patch  Cells   West  South   East  North
        1      1  40.00   0.00  50.00  10.00

    """
  options = "--angle 90 --max-width 200 --overlap 20 --headings 0,90"
  expect_plan("0 0\n90 0\n90 80\n0 80", 10, rows, options, expected)
}

test "a tie between headings goes to the shortest route with its run-ins" with scenarios {
  expected = """
    Heading 000: 2 lines, 1 turn
    Distance: 80.00 m on lines, 30.00 m between them, 80.00 m on run-ins
    Total time: 0:02:14

    Line  Course  Run-in E  Run-in N  Start E  Start N   End E   End N  Length  Swath
       1     000     70.00     10.00    70.00    50.00   70.00  110.00   60.00  40.00
       2     180    100.00    110.00   100.00    70.00  100.00   50.00   20.00  40.00

    Heading  Lines  Turns     Time
        180      2      1  0:02:22
        000      2      1  0:02:14

    Cells: 20 covered, 0 flagged

    """
  options = "--angle 90 --max-width 100 --overlap 20 --headings 180,0 --run-in 40"
  expect_plan("50 50\n110 50\n110 70\n70 70\n70 110\n50 110", 10, flat(17, 16), options, expected)
}

test "a tie goes to the heading that sees more, with infill and run-ins" with scenarios {
  deep = "30 ".repeat(11) + "\n"
  rows = deep.repeat(5) + "30 30 30 12 30 -1 -1 30 30 30 30\n" + deep.repeat(4)
  expected = """
    Heading 090: 4 lines, 3 turns
    Infill: 3 lines in 1 block
    Distance: 250.00 m on lines, 65.05 m between them, 60.00 m on run-ins
    Total time: 0:05:26

    Line  Course  Run-in E  Run-in N  Start E  Start N  End E  End N  Length  Swath  Block
       1     090      5.00     50.00    20.00    50.00  90.00  50.00   70.00  60.00   main
       2     270     95.00     65.00    80.00    65.00  20.00  65.00   60.00  30.00      1
       3     090      5.00     44.00    20.00    44.00  80.00  44.00   60.00  24.00      1
       4     270     95.00     26.00    80.00    26.00  20.00  26.00   60.00  28.00      1

    Warning: these lines run over shoals or unknown depths, this far from their starts
    Line   From     To
       1  30.00  50.00
       3  30.00  50.00

    Heading  Lines  Turns     Time
        000      4      3  0:05:18
        090      4      3  0:05:26

    Cells: 40 covered, 2 flagged

    Shoal       Reason  Cells  Least depth   West  South   East  North
        1  too shallow      2        -1.00  50.00  40.00  70.00  50.00

    """
  options = "--angle 90 --max-width 100 --overlap 20 --headings 0,90 --infill 25 --run-in 15"
  expect_plan("20 20\n90 20\n90 80\n20 80", 10, rows, options, expected)
}

test "a slanting channel is run along its length, by default" with scenarios {
  rows = ("15 ".repeat(10) + "\n").repeat(10)
  expected = """
    Heading 045: 2 lines, 1 turn
    Distance: 282.86 m on lines, 21.22 m between them
    Total time: 0:02:58

    Line  Course  Start E  Start N  End E   End N  Length  Swath
       1     045    -4.40     4.40  95.61  104.40  141.43  30.00
       2     225   110.61    89.40  10.61  -10.61  141.43  30.00

    Warning: these lines go beyond the depth model: 1, 2

    Heading  Lines  Turns     Time
        000      4      3  0:05:18
        015      4      3  0:05:52
        030      3      2  0:04:45
        045      2      1  0:02:58
        060      3      2  0:04:37
        075      4      3  0:05:42
        090      4      3  0:05:13
        105      5      4  0:06:31
        120      5      4  0:06:18
        135      6      5  0:07:27
        150      5      4  0:06:19
        165      5      4  0:06:30

    Cells: 44 covered, 0 flagged

    """
  options = "--angle 90 --max-width 100 --overlap 10"
  expect_plan("0 0\n20 0\n100 80\n100 100\n80 100\n0 20", 10, rows, options, expected)
}
