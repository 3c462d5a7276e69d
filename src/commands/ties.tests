// Equally specific rows that disagree.
import server/scenarios { run_command, write_file }
import /src/main { example_table, printed, with_example }

test "lookup reports a tie, and gives the longer time" with scenarios {
  with_example(() => {
    expect run_command("lookup table order 2027-08-31 AA-100@3 BA-117@5") == printed("""
      old: 90 min (3-to-5)
      new: 120 min (summer-works)
      tie: 105 min (train-closed) is equally specific, but the longer time applies
      """)
    expect run_command("lookup table order 2027-09-01 AA-100@3 BA-117@5")
      == printed("old: 90 min (3-to-5)\nnew: 105 min (train-closed)")
  })
}

test "a tie is reported even if more specific rows settle it" with scenarios {
  with_example(() => {
    low = "august-low,3,,,5,,1-4999,2027-08-01,2027-08-31,120"
    high = "august-high,3,,,5,,5000-9999,2027-08-01,2027-08-31,120"
    write_file("table", "{example_table}{low}\n{high}\n")
    expect run_command("journeys table order").stdout.ends_with(
      "120 min (summer-works) over 105 min (train-closed), but other rows apply wherever they overlap\n"
    )
  })
}
