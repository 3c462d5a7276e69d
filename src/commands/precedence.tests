// Which row applies to a journey, and which exceptions the old order concealed.
import server/scenarios { run_command, write_file }
import /src/main { example_table, printed, with_example, with_world, write_table }
import /src/wide_world { WideWorld, with_full_ranges }
import ./models { expect_what_the_model_prints }

test "lookup shows an exception that the old order buried" with scenarios {
  with_example(() => {
    expect run_command("lookup table order 2027-03-01 BA-1400@5 ba-117@5")
      == printed("old: 60 min (within-5)\nnew: 45 min (ba-shuttle)")
    expect run_command("lookup table order 2027-03-01 U2-1@2 BA-117@5")
      == printed("old: 75 min (standard)\nnew: 75 min (standard)")
  })
}

test "the order's file decides between two exceptions" with scenarios {
  with_example(() => {
    write_table("""
      ba-shuttle,5,BA,1300-1499,5,BA,100-199,,,45
      strike,,,,,,,2027-08-20,,100
      standard,,,,,,,,,75
      """)
    write_file(
      "order",
      """
        # Dates matter most here.
        dates

        arrival_terminal # then the terminals
        departure_terminal
        arrival_airline
        departure_airline
        arrival_flights
        departure_flights
        """,
    )
    expect run_command("lookup table order 2027-08-20 ba-1403@5 BA-117@5")
      == printed("old: 45 min (ba-shuttle)\nnew: 100 min (strike)")
  })
}

test "journeys has an example of each concealed exception" with scenarios {
  with_example(() => {
    expect run_command("journeys table order") == printed("""
      Concealed by the old order: 3
        2027-01-01 BA-1300@5 BA-1@5: old 60 min (within-5), new 45 min (ba-shuttle)
        2027-06-01 OTHER-1@3 OTHER-1@5: old 90 min (3-to-5), new 120 min (summer-works)
        2027-09-01 OTHER-1@3 OTHER-1@5: old 90 min (3-to-5), new 105 min (train-closed)
      Equally specific rows that disagree: 1
        120 min (summer-works) over 105 min (train-closed), as on 2027-08-15 OTHER-1@3 OTHER-1@5
      """)
  })
}

test "an example avoids the table's own OTHER, and a narrower range only ties" with scenarios {
  with_example(() => {
    write_table("""
      standard,,,,,,,,,75
      wide,,,,,BA,100-199,,,50
      narrow,,,,,BA,100-109,,,40
      remote,OTHER,,,,,,,2026-12-25,95
      """)
    expect run_command("journeys table order") == printed("""
      Concealed by the old order: 2
        2027-01-01 OTHER2-1@OTHER2 BA-100@OTHER2: old 75 min (standard), new 50 min (wide)
        2026-12-25 OTHER2-1@OTHER OTHER2-1@OTHER2: old 75 min (standard), new 95 min (remote)
      Equally specific rows that disagree: 1
        50 min (wide) over 40 min (narrow), as on 2027-01-01 OTHER2-1@OTHER2 BA-100@OTHER2
      """)
  })
}

test "a row for flights 1-9999 doesn't bury an exception" with scenarios {
  with_example(() => {
    write_file("table", "{example_table}any-flight,,,,,,1-9999,,,30\n")
    expect run_command("lookup table order 2027-07-01 AA-100@3 BA-175@5")
      == printed("old: 90 min (3-to-5)\nnew: 120 min (summer-works)")
  })
}

test "a row whose ranges leave nothing out is a standard row" with scenarios {
  with_example(() => {
    write_table("""
      any-flight,,,1-9999,,,,,,30
      always,,,,,,,0000-01-01,9999-12-31,75
      no-end,,,,,,,,9999-12-31,40
      """)
    expect run_command("lookup table order 2027-07-01 AA-100@3 BA-175@5") == printed("""
      old: 30 min (any-flight)
      new: 75 min (always)
      tie: 30 min (any-flight) is equally specific, but the longer time applies
      tie: 40 min (no-end) is equally specific, but the longer time applies
      """)
  })
}

test "flights 1-9999 tie with an empty cell, and 2-9999 beat both" with scenarios {
  with_example(() => {
    write_table("""
      ba-all,,,,,BA,1-9999,,,40
      ba,,,,,BA,,,,55
      ba-most,,,,,BA,2-9999,,,35
      standard,,,,,,,,,75
      """)
    expect run_command("journeys table order") == printed("""
      Concealed by the old order: 2
        2027-01-01 OTHER-1@OTHER BA-1@OTHER: old 40 min (ba-all), new 55 min (ba)
        2027-01-01 OTHER-1@OTHER BA-2@OTHER: old 40 min (ba-all), new 35 min (ba-most)
      Equally specific rows that disagree: 1
        55 min (ba) over 40 min (ba-all), as on 2027-01-01 OTHER-1@OTHER BA-1@OTHER
      """)
  })
}

test "a range that leaves nothing out, in place of an empty cell, changes no output" (
  seed: u16,
  change: u16,
) with scenarios {
  world = WideWorld(seed)
  with_world(world, () => {
    write_file("table", with_full_ranges(world.table_file(), change))
    expect_what_the_model_prints(world)
  })
}
