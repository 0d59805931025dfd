// How the options reach the plan, and which are refused.
import server/scenarios { run_command }
import ../main { bank_and_rock, column, plan_it, swaths, with_tool, write_depths }

test "no printed swath is wider than --max-width" with scenarios {
  with_tool(() => {
    // Each line after the first adds 7.2 m, and the area is 60 m across.
    expect swaths("--max-width 8") == List.filled<Text>(9, "8.00")

    // The limit narrows the 20 m swaths of the deep water, and not the 10 m ones of the bank.
    expect swaths("--max-width 15.01") == ["10.00", "10.00", "10.00", "15.00", "15.00", "15.00"]
  })
}

test "the swaths follow --angle and --overlap" with scenarios {
  with_tool(() => {
    expect swaths("--overlap 0") == ["10.00", "10.00", "20.00", "20.00"]

    // That's 17.32 m on the bank. The second line takes in the bank too.
    expect swaths("--overlap 0 --angle 120") == ["17.32", "17.32", "34.64"]
  })
}

test "every time follows --speed and --turn-time" with scenarios {
  // The route is 637.25 m with 4 turns, and 1,852 m is an hour at one knot.
  (options, time) = each(
    ("--speed 2.5", "0:12:15"),
    ("--turn-time 90s", "0:10:08"),
    ("--speed 0.1 --turn-time 0s", "3:26:27"),
  )

  with_tool(() => {
    output = run_command("{plan_it} --headings 90 {options}").stdout
    expect output.contains("\nTotal time: {time}\n")
    expect column(output, "Heading  Lines", 3) == [time]
  })
}

test "by default, every 15 degrees is tried and the boat needs 2 m" with scenarios {
  with_tool(() => {
    write_depths(bank_and_rock.replace("0.8 10", "1.99 2"))
    output = run_command(plan_it).stdout
    expect column(output, "Heading  Lines", 0).join(" ")
      == "000 015 030 045 060 075 090 105 120 135 150 165"
    expect output.contains("\nCells: 17 covered, 1 flagged\n")
  })
}

test "an option that's out of range is named" with scenarios {
  (option, value) = each(
    ("--angle", "0"),
    ("--angle", "180"),
    ("--max-width", "0"),
    ("--overlap", "100"),
    ("--overlap", "-1"),
    ("--headings", "0,360"),
    ("--headings", "0,"),
    ("--min-depth", "-1"),
    ("--speed", "0"),
    ("--turn-time", "-1s"),
  )

  with_tool(() => {
    outcome = run_command("{plan_it} {option} {value}")
    expect outcome.exit_code == 2 and outcome.stdout == "" and outcome.stderr.contains(option)
  })
}
