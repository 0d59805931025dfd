// Planning with --infill.
import server/scenarios { run_command }
import ../main { expect_plan, plan_it, with_tool }

test "a bank gets a block of infill, and doesn't narrow the main lines" with scenarios {
  deep = "20 20 20 20 20 20 20 20 20 20\n"
  rows = deep.repeat(30) + "20 20 20 20 20 5 20 20 20 20\n".repeat(2) + deep.repeat(28)
  expected = """
    Heading 000: 7 lines, 6 turns
    Infill: 4 lines in 1 block
    Distance: 1960.00 m on lines, 387.32 m between them
    Total time: 0:21:13

    Line  Course  Start E  Start N  End E   End N  Length  Swath  Block
       1     000    20.00     0.00  20.00  600.00  600.00  40.00   main
       2     180    52.00   600.00  52.00    0.00  600.00  40.00   main
       3     000    84.00     0.00  84.00  600.00  600.00  40.00   main
       4     180    40.00   310.00  40.00  270.00   40.00  20.00      1
       5     000    51.00   270.00  51.00  310.00   40.00  10.00      1
       6     180    59.00   310.00  59.00  270.00   40.00  10.00      1
       7     000    70.00   270.00  70.00  310.00   40.00  20.00      1

    Heading  Lines  Turns     Time
        000      7      6  0:21:13

    Cells: 600 covered, 0 flagged

    """
  options = "--angle 90 --max-width 100 --overlap 20 --headings 0 --infill 10"
  expect_plan("0 0\n100 0\n100 600\n0 600", 10, rows, options, expected)
}

test "the nearest block is run next" with scenarios {
  rows = """
    20 20 20 20 20 20 20 20 20 20
    20 20 20 20 20 20 20 5  20 20
    20 20 20 20 20 20 20 20 20 20
    20 20 20 20 20 20 20 20 20 20
    20 20 20 20 20 20 20 20 20 20
    20 20 20 20 20 20 20 20 20 20
    20 20 20 20 20 20 20 20 20 20
    20 20 20 20 20 20 20 20 20 20
    20 20 20 20 5  20 20 20 20 20
    20 20 20 20 20 20 20 20 20 20
    20 20 20 20 20 20 20 20 20 20
    20 20 20 20 20 20 20 20 20 20
    5  20 20 20 20 20 20 20 20 20
    20 20 20 20 20 20 20 20 20 20
    """
  expected = """
    Heading 000: 14 lines, 13 turns
    Infill: 11 lines in 3 blocks
    Distance: 750.00 m on lines, 297.20 m between them
    Total time: 0:19:47

    Line  Course  Start E  Start N  End E   End N  Length  Swath  Block
       1     000    20.00     0.00  20.00  140.00  140.00  40.00   main
       2     180    52.00   140.00  52.00    0.00  140.00  40.00   main
       3     000    84.00     0.00  84.00  140.00  140.00  40.00   main
       4     180    65.00   140.00  65.00  110.00   30.00  10.00      1
       5     000    73.00   110.00  73.00  140.00   30.00  10.00      1
       6     180    81.00   140.00  81.00  110.00   30.00  10.00      1
       7     000    88.00   110.00  88.00  140.00   30.00  16.00      1
       8     180    35.00    70.00  35.00   40.00   30.00  10.00      2
       9     000    43.00    40.00  43.00   70.00   30.00  10.00      2
      10     180    51.00    70.00  51.00   40.00   30.00  10.00      2
      11     000    58.00    40.00  58.00   70.00   30.00  16.00      2
      12     180     5.00    30.00   5.00    0.00   30.00  10.00      3
      13     000    13.00     0.00  13.00   30.00   30.00  10.00      3
      14     180    19.00    30.00  19.00    0.00   30.00  18.00      3

    Heading  Lines  Turns     Time
        000     14     13  0:19:47

    Cells: 140 covered, 0 flagged

    """
  options = "--angle 90 --max-width 100 --overlap 20 --headings 0 --infill 10"
  expect_plan("0 0\n100 0\n100 140\n0 140", 10, rows, options, expected)
}

test "infill covers deep water that the main lines can't see" with scenarios {
  rows = """
    50 50 50 50 50 50 50 50 50 50
    50 50 50 50 50 50 -1 50 50 50
    50 50 50 50 50 50 -1 50 50 50
    50 50 50 50 50 50 -1 50 50 50
    50 50 50 50 50 50 -1 50 50 50
    50 50 50 50 50 50 -1 50 50 50
    50 50 50 50 50 50 -1 50 50 50
    50 50 50 50 50 50 -1 50 50 50
    50 50 50 50 50 50 -1 50 50 50
    """
  expected = """
    Heading 000: 2 lines, 1 turn
    Infill: 1 line in 1 block
    Distance: 180.00 m on lines, 25.00 m between them
    Total time: 0:02:20

    Line  Course  Start E  Start N  End E  End N  Length   Swath  Block
       1     000    50.00     0.00  50.00  90.00   90.00  100.00   main
       2     180    75.00    90.00  75.00   0.00   90.00   60.00      1

    Heading  Lines  Turns     Time
        000      2      1  0:02:20

    Cells: 82 covered, 8 flagged

    Shoal       Reason  Cells  Least depth   West  South   East  North
        1  too shallow      8        -1.00  60.00   0.00  70.00  80.00

    """
  options = "--angle 90 --max-width 100 --overlap 20 --headings 0 --infill 30"
  expect_plan("0 0\n100 0\n100 90\n0 90", 10, rows, options, expected)
}

test "main lines are warned of a bar of flagged cells, and not of a bank" with scenarios {
  rows = "20 20 20 10 20 20 20 20 20 20 10 -9999 20 20 20\n".repeat(5)
  expected = """
    Heading 000: 10 lines, 9 turns
    Infill: 6 lines in 2 blocks
    Distance: 500.00 m on lines, 302.00 m between them
    Total time: 0:14:12

    Line  Course  Start E  Start N   End E  End N  Length  Swath  Block
       1     000    15.00     0.00   15.00  50.00   50.00  40.00   main
       2     180    60.00    50.00   60.00   0.00   50.00  40.00   main
       3     000    88.00     0.00   88.00  50.00   50.00  40.00   main
       4     180   135.00    50.00  135.00   0.00   50.00  40.00   main
       5     000    90.00     0.00   90.00  50.00   50.00  20.00      1
       6     180   104.00    50.00  104.00   0.00   50.00  20.00      1
       7     000    20.00     0.00   20.00  50.00   50.00  20.00      2
       8     180    34.00    50.00   34.00   0.00   50.00  20.00      2
       9     000    48.00     0.00   48.00  50.00   50.00  20.00      2
      10     180    59.00    50.00   59.00   0.00   50.00  38.00      2

    Warning: the runs from these lines to the next cross shoals or unknown depths: 3, 4

    Warning: no overlap is planned across the bar between these lines and the next: 3

    Heading  Lines  Turns     Time
        000     10      9  0:14:12

    Cells: 70 covered, 5 flagged

    Shoal    Reason  Cells  Least depth    West  South    East  North
        1  no depth      5            -  110.00   0.00  120.00  50.00

    """
  options = "--angle 90 --max-width 100 --overlap 30 --headings 0 --infill 20"
  expect_plan("0 0\n150 0\n150 50\n0 50", 10, rows, options, expected)
}

test "a plan may have no main lines, and its infill may leave cells unseen" with scenarios {
  rows = """
    8 8 -9999 10 10
    5 5 -9999 10 -1
    5 5 -9999 10 10
    """
  expected = """
    Heading 180: 3 lines, 2 turns
    Infill: 3 lines in 2 blocks
    Distance: 90.00 m on lines, 45.00 m between them
    Total time: 0:02:52

    Line  Course  Start E  Start N  End E  End N  Length  Swath  Block
       1     180    15.00    30.00  15.00   0.00   30.00  10.00      1
       2     000     5.00     0.00   5.00  30.00   30.00  10.00      1
       3     180    40.00    30.00  40.00   0.00   30.00  20.00      2

    Warning: these lines run over shoals or unknown depths, this far from their starts
    Line   From     To
       3  10.00  20.00

    Warning: the runs from these lines to the next cross shoals or unknown depths: 2

    Heading  Lines  Turns     Time
        180      3      2  0:02:52

    Cells: 10 covered, 4 flagged, 1 unseen

    Shoal       Reason  Cells  Least depth   West  South   East  North
        1     no depth      3            -  20.00   0.00  30.00  30.00
        2  too shallow      1        -1.00  40.00  10.00  50.00  20.00

    Warning: shoals or unknown depths keep the sonar from seeing these cells
    Patch  Cells   West  South   East  North
        1      1  30.00  10.00  40.00  20.00

    """
  options = "--angle 90 --max-width 100 --overlap 0 --headings 180 --infill 12"
  expect_plan("0 0\n50 0\n50 30\n0 30", 10, rows, options, expected)
}

test "a plan that needs no infill says so" with scenarios {
  rows = "20 20 20 20 10\n".repeat(3)
  expected = """
    Heading 000: 2 lines, 1 turn
    Infill: 0 lines in 0 blocks
    Distance: 60.00 m on lines, 22.00 m between them
    Total time: 0:01:32

    Line  Course  Start E  Start N  End E  End N  Length  Swath  Block
       1     000    20.00     0.00  20.00  30.00   30.00  40.00   main
       2     180    42.00    30.00  42.00   0.00   30.00  20.00   main

    Heading  Lines  Turns     Time
        000      2      1  0:01:32

    Cells: 15 covered, 0 flagged

    """
  options = "--angle 90 --max-width 100 --overlap 20 --headings 0 --infill 10"
  expect_plan("0 0\n50 0\n50 30\n0 30", 10, rows, options, expected)
}

test "an infill depth is refused if it's too deep, or a cell there would be flagged"
    with scenarios {
  options = each(
    "--infill 1.99",
    "--infill 20000.01",
    "--infill -1",
    "--infill 0 --min-depth 0",
    "--infill 0.99 --min-depth 0 --overlap 99",
    "--infill 10.5 --min-depth 11",
  )

  with_tool(() => {
    outcome = run_command("{plan_it} {options}")
    expect outcome.exit_code == 2 and outcome.stdout == "" and outcome.stderr.contains("--infill")
  })
}

test "an infill depth at either limit is planned" with scenarios {
  options = each("--infill 2", "--infill 20000", "--infill 1 --min-depth 0.9 --overlap 99")
  with_tool(() => {
    outcome = run_command("{plan_it} --headings 90 {options}")
    expect outcome.exit_code == 0 and outcome.stdout.contains("\nCells: 17 covered, 1 flagged\n")
  })
}

test "infill changes nothing if every cell is flagged" with scenarios {
  with_tool(() => {
    expect run_command("{plan_it} --min-depth 11 --infill 12")
      == run_command("{plan_it} --min-depth 11")
  })
}
