// Equally specific rows that disagree.
import server/scenarios { run_command, write_file }
import /src/main { example_table, printed, with_example, write_table }

test "lookup reports a tie, and gives the longer time" with scenarios {
  with_example(() => {
    expect run_command("lookup table order 2027-08-31 AA-100@3 BA-117@5") == printed("""
      old: 90 min (3-to-5)
      new: 120 min (summer-works)
      tie: 105 min (train-closed) is equally specific, but the longer time applies
      """)
    expect run_command("lookup table order 2027-09-01 AA-100@3 BA-117@5")
      == printed("old: 90 min (3-to-5)\nnew: 105 min (train-closed)")
  })
}

test "a tie is reported even if more specific rows settle it" with scenarios {
  with_example(() => {
    low = "august-low,3,,,5,,1-4999,2027-08-01,2027-08-31,120"
    high = "august-high,3,,,5,,5000-9999,2027-08-01,2027-08-31,120"
    write_file("table", "{example_table}{low}\n{high}\n")
    expect run_command("journeys table order").stdout.ends_with(
      "120 min (summer-works) over 105 min (train-closed), but other rows apply wherever they overlap\n"
    )
  })
}

test "a tie has no example if two other rows share out its overlap" with scenarios {
  with_example(() => {
    write_table("""
      to-ba,,,,,BA,,,,60
      to-ba-quick,,,,,BA,,,,45
      ba-low,,,,,BA,1-4999,,,60
      ba-high,,,,,BA,5000-9999,,,30
      standard,,,,,,,,,75
      """)
    expect run_command("journeys table order") == printed("""
      Concealed by the old order: 1
        2027-01-01 OTHER-1@OTHER BA-5000@OTHER: old 60 min (to-ba), new 30 min (ba-high)
      Equally specific rows that disagree: 1
        60 min (to-ba) over 45 min (to-ba-quick), but other rows apply wherever they overlap
      """)
  })
}
