// Planning with --run-in.
import server/scenarios { CommandResult, run_command }
import ../main { expect_plan, flat, plan_it, warnings, with_tool, write_area, write_depths }

test "each line has a run-in, and the runs go to where they begin" with scenarios {
  expected = """
    Heading 000: 3 lines, 2 turns
    Distance: 600.00 m on lines, 80.00 m between them, 72.00 m on run-ins
    Total time: 0:06:52

    Line  Course  Run-in E  Run-in N  Start E  Start N   End E   End N  Length  Swath
       1     000     50.00      6.00    50.00    30.00   50.00  230.00  200.00  40.00
       2     180     82.00    254.00    82.00   230.00   82.00   30.00  200.00  40.00
       3     000    114.00      6.00   114.00    30.00  114.00  230.00  200.00  40.00

    Heading  Lines  Turns     Time
        000      3      2  0:06:52

    Cells: 200 covered, 0 flagged

    """
  options = "--angle 90 --max-width 100 --overlap 20 --headings 0 --run-in 24"
  expect_plan("30 30\n130 30\n130 230\n30 230", 10, flat(16, 26), options, expected)
}

test "a single line has a run-in, which counts in each heading's time" with scenarios {
  expected = """
    Heading 090: 1 line, 0 turns
    Distance: 100.00 m on lines, 0.00 m between them, 12.50 m on run-ins
    Total time: 0:00:55

    Line  Course   Run-in E    Run-in N    Start E     Start N      End E       End N  Length  Swath
       1     090  412007.50  5612035.00  412020.00  5612035.00  412120.00  5612035.00  100.00  40.00

    Heading  Lines  Turns     Time
        000      3      2  0:04:35
        090      1      0  0:00:55

    Cells: 30 covered, 0 flagged

    """
  options = "--overlap 20 --headings 0,90 --speed 4 --turn-time 90s --run-in 12.5"
  with_tool(() => {
    write_area("412020 5612020\n412120 5612020\n412120 5612050\n412020 5612050")
    write_depths(flat(14, 9), "xllcorner 412000\nyllcorner 5612000\ncellsize 10")
    expect run_command("{plan_it} {options}") == CommandResult { stdout: expected }
  })
}

test "a run-in is in line with an oblique line" with scenarios {
  expected = """
    Heading 030: 3 lines, 2 turns
    Distance: 265.55 m on lines, 72.22 m between them, 60.00 m on run-ins
    Total time: 0:04:35

    Line  Course  Run-in E  Run-in N  Start E  Start N   End E   End N  Length  Swath
       1     030     52.68     72.68    62.68    90.00  109.82  171.66   94.29  40.00
       2     210    150.03    177.31   140.03   159.99   90.39   74.00   99.29  40.00
       3     030    111.36     50.34   121.36    67.66  157.35  129.99   71.97  40.00

    Heading  Lines  Turns     Time
        030      3      2  0:04:35

    Cells: 48 covered, 0 flagged

    """
  options = "--angle 90 --max-width 100 --overlap 20 --headings 30 --run-in 20"
  expect_plan("80 80\n140 80\n140 160\n80 160", 10, flat(22, 24), options, expected)
}

test "infill lines have run-ins, and keep their order" with scenarios {
  bank_at_120 = "20 ".repeat(12) + "6" + " 20".repeat(7) + "\n"
  bank_at_80 = "20 ".repeat(8) + "6" + " 20".repeat(11) + "\n"
  rows = flat(20, 14) + bank_at_120 + flat(20, 4) + bank_at_80 + flat(20, 8)
  expected = """
    Heading 000: 11 lines, 10 turns
    Infill: 7 lines in 2 blocks
    Distance: 1010.00 m on lines, 484.97 m between them, 385.00 m on run-ins
    Total time: 0:22:11

    Line  Course  Run-in E  Run-in N  Start E  Start N   End E   End N  Length  Swath  Block
       1     000     60.00      5.00    60.00    40.00   60.00  240.00  200.00  40.00   main
       2     180     92.00    275.00    92.00   240.00   92.00   40.00  200.00  40.00   main
       3     000    124.00      5.00   124.00    40.00  124.00  240.00  200.00  40.00   main
       4     180    152.00    275.00   152.00   240.00  152.00   40.00  200.00  40.00   main
       5     000     76.00     35.00    76.00    70.00   76.00  100.00   30.00  12.00      1
       6     180     85.60    135.00    85.60   100.00   85.60   70.00   30.00  12.00      1
       7     000     95.20     35.00    95.20    70.00   95.20  100.00   30.00  12.00      1
       8     180    110.00    185.00   110.00   150.00  110.00  120.00   30.00  20.00      2
       9     000    122.00     85.00   122.00   120.00  122.00  150.00   30.00  12.00      2
      10     180    131.60    185.00   131.60   150.00  131.60  120.00   30.00  12.00      2
      11     000    143.60     85.00   143.60   120.00  143.60  150.00   30.00  20.00      2

    Heading  Lines  Turns     Time
        000     11     10  0:22:11

    Cells: 240 covered, 0 flagged

    """
  options = "--angle 90 --max-width 100 --overlap 20 --headings 0 --infill 10 --run-in 35"
  expect_plan("40 40\n160 40\n160 240\n40 240", 10, rows, options, expected)
}

test "a run-in of 0 still has its columns and its total" with scenarios {
  expected = """
    Heading 000: 3 lines, 2 turns
    Distance: 600.00 m on lines, 64.00 m between them, 0.00 m on run-ins
    Total time: 0:06:18

    Line  Course  Run-in E  Run-in N  Start E  Start N   End E   End N  Length  Swath
       1     000     50.00     30.00    50.00    30.00   50.00  230.00  200.00  40.00
       2     180     82.00    230.00    82.00   230.00   82.00   30.00  200.00  40.00
       3     000    114.00     30.00   114.00    30.00  114.00  230.00  200.00  40.00

    Heading  Lines  Turns     Time
        000      3      2  0:06:18

    Cells: 200 covered, 0 flagged

    """
  options = "--angle 90 --max-width 100 --overlap 20 --headings 0 --run-in 0"
  expect_plan("30 30\n130 30\n130 230\n30 230", 10, flat(16, 26), options, expected)
}

test "a bad run-in is refused, even if every cell is flagged" with scenarios {
  value = each("10000.01", "-0.01", "1.234", "ten", "10m", "NaN", "99999999999999999999", "")
  with_tool(() => {
    outcome = run_command("{plan_it} --min-depth {each(2, 11)} --run-in {value}")
    expect outcome.exit_code == 2 and outcome.stdout == "" and outcome.stderr.contains("--run-in")
  })
}

test "the shortest and the longest run-ins are planned" with scenarios {
  (length, total) = each(("0.01", "0.05"), ("10000", "50000.00"))
  with_tool(() => {
    outcome = run_command("{plan_it} --headings 90 --run-in {length}")
    expect outcome.exit_code == 0 and outcome.stdout.contains(", {total} m on run-ins\n")
  })
}

test "a run-in changes nothing if every cell is flagged" with scenarios {
  with_tool(() => {
    expect run_command("{plan_it} --min-depth 11 --run-in 30")
      == run_command("{plan_it} --min-depth 11")
  })
}

test "run-ins that cross a rock or leave the depth model have warnings" with scenarios {
  with_tool(() => {
    // The last line starts just past the rock, and the rest start on the edge of the model.
    expect warnings("--headings 90 --run-in 20") == [
      "Warning: the runs from these lines to the next cross shoals or unknown depths: 4",
      "Warning: the run-ins to these lines cross shoals or unknown depths: 5",
      "Warning: the run-ins to these lines go beyond the depth model: 1, 2, 3, 4",
    ]
  })
}

test "run-ins over shoals are listed before bars, and those off the model after the lines"
    with scenarios {
  with_tool(() => {
    write_depths("30 -1 30 30 -9999 30\n".repeat(2) + "-1 -1 30 30 -9999 30")
    expect warnings("--headings 1 --run-in 10") == [
      "Warning: these lines run over shoals or unknown depths, this far from their starts",
      "Warning: the run-ins to these lines cross shoals or unknown depths: 1",
      "Warning: no overlap is planned across the bar between these lines and the next: 1, 2",
      "Warning: these lines go beyond the depth model: 1, 2, 3",
      "Warning: the run-ins to these lines go beyond the depth model: 2, 3",
      "Warning: shoals or unknown depths keep the sonar from seeing these cells",
    ]
    expect warnings("--headings 1 --run-in 0") == warnings("--headings 1")
  })
}

test "a run-in is warned of a shoal that's outside the polygon" with scenarios {
  rows = """
    20 20 20 -9999 20 20 20
    20 20 20 -9999 20 20 20
    20 20 20 -9999 20 20 20
    20 20 20 -9999 20 20 20
    -1 -1 -1 -9999 20 20 20
    20 20 20 20 20 20 20

    """
  expected = """
    Heading 000: 2 lines, 1 turn
    Distance: 80.00 m on lines, 42.72 m between them, 30.00 m on run-ins
    Total time: 0:01:59

    Line  Course  Run-in E  Run-in N  Start E  Start N  End E  End N  Length  Swath
       1     000     15.00      5.00    15.00    20.00  15.00  60.00   40.00  40.00
       2     180     55.00     75.00    55.00    60.00  55.00  20.00   40.00  39.98

    Warning: the run-ins to these lines cross shoals or unknown depths: 1

    Warning: no overlap is planned across the bar between these lines and the next: 1

    Warning: the run-ins to these lines go beyond the depth model: 2

    Heading  Lines  Turns     Time
        000      2      1  0:01:59

    Cells: 24 covered, 4 flagged

    Shoal    Reason  Cells  Least depth   West  South   East  North
        1  no depth      4            -  30.00  20.00  40.00  60.00

    """
  options = "--angle 90 --max-width 100 --overlap 20 --headings 0 --run-in 15"
  expect_plan("0 20\n70 20\n70 60\n0 60", 10, rows, options, expected)
}
