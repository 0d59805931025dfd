// The seabed that shoals and unknown depths hide from the sonar.
import server/scenarios
import ../main { expect_plan }

test "seabed behind a breakwater is unseen" with scenarios {
  rows = "30 30 30 30 30 30 30 30 30" + "\n30 30 30 30 30 30 -1 30 30".repeat(9)
  expected = """
    Heading 000: 1 line, 0 turns
    Distance: 100.00 m on lines, 0.00 m between them
    Total time: 0:00:39

    Line  Course  Start E  Start N  End E   End N  Length   Swath
       1     000    45.00     0.00  45.00  100.00  100.00  128.66

    Heading  Lines  Turns     Time
        000      1      0  0:00:39

    Cells: 63 covered, 9 flagged, 18 unseen

    Shoal       Reason  Cells  Least depth   West  South   East  North
        1  too shallow      9        -1.00  60.00   0.00  70.00  90.00

    Warning: shoals or unknown depths keep the sonar from seeing these cells
    Patch  Cells   West  South   East  North
        1     18  70.00   0.00  90.00  90.00

    """
  options = "--angle 130 --max-width 150 --overlap 20 --headings 0"
  expect_plan("0 0\n90 0\n90 100\n0 100", 10, rows, options, expected)
}

test "seabed beside a stretch that the boat can't run is unseen" with scenarios {
  rows = "30 30 30 30 30 30 30 30 30" + "\n30 30 30 30 -1 30 30 30 30".repeat(9)
  expected = """
    Heading 000: 1 line, 0 turns
    Distance: 100.00 m on lines, 0.00 m between them
    Total time: 0:00:39

    Line  Course  Start E  Start N  End E   End N  Length   Swath
       1     000    45.00     0.00  45.00  100.00  100.00  128.66

    Warning: these lines run over shoals or unknown depths, this far from their starts
    Line  From     To
       1  0.00  90.00

    Heading  Lines  Turns     Time
        000      1      0  0:00:39

    Cells: 9 covered, 9 flagged, 72 unseen

    Shoal       Reason  Cells  Least depth   West  South   East  North
        1  too shallow      9        -1.00  40.00   0.00  50.00  90.00

    Warning: shoals or unknown depths keep the sonar from seeing these cells
    Patch  Cells   West  South   East  North
        1     36   0.00   0.00  40.00  90.00
        2     36  50.00   0.00  90.00  90.00

    """
  options = "--angle 130 --max-width 150 --overlap 20 --headings 0"
  expect_plan("0 0\n90 0\n90 100\n0 100", 10, rows, options, expected)
}

test "a rock hides nothing that the line on its other side sees" with scenarios {
  rows = """
    30 30 30 30 30 30 30 30 30 30
    30 30 30 30 1  30 30 30 30 30
    30 30 30 30 30 30 30 30 30 30
    """
  expected = """
    Heading 000: 2 lines, 1 turn
    Distance: 60.00 m on lines, 42.00 m between them
    Total time: 0:01:40

    Line  Course  Start E  Start N  End E  End N  Length  Swath
       1     000    30.00     0.00  30.00  30.00   30.00  60.00
       2     180    72.00    30.00  72.00   0.00   30.00  60.00

    Heading  Lines  Turns     Time
        000      2      1  0:01:40

    Cells: 29 covered, 1 flagged

    Shoal       Reason  Cells  Least depth   West  South   East  North
        1  too shallow      1         1.00  40.00  10.00  50.00  20.00

    """
  options = "--angle 90 --max-width 200 --overlap 30 --headings 0"
  expect_plan("0 0\n100 0\n100 30\n0 30", 10, rows, options, expected)
}

test "a missing depth hides seabed as land does" with scenarios {
  rows = """
    28 28    28
    28 28    28
    28 28    28
    28 -9999 28
    28 28    28
    28 28    28
    28 28    28
    28 28    28
    28 28    28
    28 28    28
    """
  expected = """
    Heading 090: 2 lines, 1 turn
    Distance: 60.00 m on lines, 44.80 m between them
    Total time: 0:01:41

    Line  Course  Start E  Start N  End E  End N  Length  Swath
       1     090     0.00    72.00  30.00  72.00   30.00  56.00
       2     270    30.00    27.20   0.00  27.20   30.00  56.00

    Heading  Lines  Turns     Time
        090      2      1  0:01:41

    Cells: 28 covered, 1 flagged, 1 unseen

    Shoal    Reason  Cells  Least depth   West  South   East  North
        1  no depth      1            -  10.00  60.00  20.00  70.00

    Warning: shoals or unknown depths keep the sonar from seeing these cells
    Patch  Cells   West  South   East  North
        1      1  10.00  50.00  20.00  60.00

    """
  options = "--angle 90 --max-width 200 --overlap 20 --headings 90"
  expect_plan("0 0\n30 0\n30 100\n0 100", 10, rows, options, expected)
}

test "land outside the polygon hides seabed" with scenarios {
  rows = """
    40 40 40 40 -2 40 40
    40 40 40 40 -2 40 40
    40 40 40 40 40 40 40
    """
  expected = """
    Heading 000: 1 line, 0 turns
    Distance: 30.00 m on lines, 0.00 m between them
    Total time: 0:00:12

    Line  Course  Start E  Start N  End E  End N  Length  Swath
       1     000    35.00     0.00  35.00  30.00   30.00  80.00

    Heading  Lines  Turns     Time
        000      1      0  0:00:12

    Cells: 15 covered, 0 flagged, 4 unseen

    Warning: shoals or unknown depths keep the sonar from seeing these cells
    Patch  Cells   West  South   East  North
        1      4  50.00  10.00  70.00  30.00

    """
  options = "--angle 90 --max-width 200 --overlap 20 --headings 0"
  expect_plan("0 0\n70 0\n70 30\n50 30\n50 10\n40 10\n40 30\n0 30", 10, rows, options, expected)
}

test "a line along the side of a shoal sees nothing on either side" with scenarios {
  rows = """
    40 40 40   40 40 40
    40 40 1.99 40 40 40
    40 40 40   40 40 40
    40 40 40   40 1  40
    40 1  40   40 40 40
    """
  expected = """
    Heading 180: 1 line, 0 turns
    Distance: 50.00 m on lines, 0.00 m between them
    Total time: 0:00:19

    Line  Course  Start E  Start N  End E  End N  Length  Swath
       1     180    30.00    50.00  30.00   0.00   50.00  80.00

    Warning: these lines run over shoals or unknown depths, this far from their starts
    Line   From     To
       1  10.00  20.00

    Heading  Lines  Turns     Time
        180      1      0  0:00:19

    Cells: 20 covered, 3 flagged, 7 unseen

    Shoal       Reason  Cells  Least depth   West  South   East  North
        1  too shallow      1         1.00  10.00   0.00  20.00  10.00
        2  too shallow      1         1.00  40.00  10.00  50.00  20.00
        3  too shallow      1         1.99  20.00  30.00  30.00  40.00

    Warning: shoals or unknown depths keep the sonar from seeing these cells
    Patch  Cells   West  South   East  North
        1      1   0.00   0.00  10.00  10.00
        2      1  50.00  10.00  60.00  20.00
        3      2   0.00  30.00  20.00  40.00
        4      3  30.00  30.00  60.00  40.00

    """
  options = "--angle 90 --max-width 200 --overlap 20 --headings 180"
  expect_plan("0 0\n60 0\n60 50\n0 50", 10, rows, options, expected)
}

test "a cell whose swath is too narrow hides nothing" with scenarios {
  rows = """
    30 30 30 30   30
    30 30 30 0.01 30
    30 30 30 30   30
    30 0  30 30   30
    """
  expected = """
    Heading 000: 1 line, 0 turns
    Distance: 40.00 m on lines, 0.00 m between them
    Total time: 0:00:16

    Line  Course  Start E  Start N  End E  End N  Length  Swath
       1     000    25.00     0.00  25.00  40.00   40.00  60.00

    Heading  Lines  Turns     Time
        000      1      0  0:00:16

    Cells: 17 covered, 2 flagged, 1 unseen

    Shoal            Reason  Cells  Least depth   West  South   East  North
        1       too shallow      1         0.00  10.00   0.00  20.00  10.00
        2  swath too narrow      1         0.01  30.00  20.00  40.00  30.00

    Warning: shoals or unknown depths keep the sonar from seeing these cells
    Patch  Cells  West  South   East  North
        1      1  0.00   0.00  10.00  10.00

    """
  options = "--angle 90 --max-width 200 --overlap 20 --headings 0 --min-depth 0"
  expect_plan("0 0\n50 0\n50 40\n0 40", 10, rows, options, expected)
}
