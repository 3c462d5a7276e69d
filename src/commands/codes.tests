// The warning about terminals and airlines that only one file has.
import server/scenarios { CommandResult, run_command, write_file }
import /src/main {
  compared, example_schedule, example_timetable, printed, with_example, with_world, write_table,
  write_timetable,
}
import /src/model_report { model_comparison }
import /src/wide_world { WideWorld }

test "compare begins with the codes that only one file has" with scenarios {
  with_example(() => {
    expect compared("""
      arrival,AA,100,T3,2027-08-20T07:30+01:00
      arrival,BA,1403,T5,2027-08-20T08:00+01:00
      departure,BA,117,T5,2027-08-20T08:45+01:00
      departure,BA,175,T5,2027-08-20T09:00+01:00
      """)
        .lines()
      == [
        "Codes that only one file has: 4",
        "  terminal 3 is only in the table",
        "  terminal 5 is only in the table",
        "  terminal T3 is only in the timetable",
        "  terminal T5 is only in the timetable",
        "Now possible: 0",
        "Now too tight: 0",
        "Equally specific rows that disagree: 1",
        "  120 min (summer-works) over 105 min (train-closed), as on 2027-08-15 OTHER-1@3 OTHER-1@5",
      ]
  })
}

test "a code counts in either case, and terminals come first" with scenarios {
  with_example(() => {
    write_table("""
      within-2e,2e,,,2e,,,,,60
      from-9,9,,,,,,,,90
      to-4,,,,4,,,,,80
      shuttle,2e,af,,2e,af,,,,45
      wild,,any,,,any,,,,50
      standard,,,,,,,,,75
      """)
    write_timetable("""
      arrival,AF,10,2E,2027-03-01T08:00+01:00
      arrival,KL,11,4,2027-03-01T12:00+01:00
      departure,AF,20,2E,2027-03-01T08:45+01:00
      departure,AF,21,2f,2027-03-01T08:50+01:00
      departure,AF,22,10,2027-03-01T08:55+01:00
      """)
    expect run_command("compare table order timetable") == printed("""
      Codes that only one file has: 5
        terminal 10 is only in the timetable
        terminal 2F is only in the timetable
        departure terminal 4 is only in the table
        terminal 9 is only in the table
        airline ANY is only in the table
      Now possible: 1
        2027-03-01 AF-10@2E AF-20@2E, 08:00 to 08:45 (45 min): old 60 min (within-2e), new 45 min (shuttle)
      Now too tight: 0
      Equally specific rows that disagree: 0
      """)
  })
}

test "a timetable that's cut short before its departures gets a warning" with scenarios {
  with_example(() => {
    write_timetable(example_timetable.lines()[1..3].join("\n"))
    expect run_command("compare table order timetable") == printed("""
      Codes that only one file has: 2
        departure terminal 5 is only in the table
        departure airline BA is only in the table
      Now possible: 0
      Now too tight: 0
      Equally specific rows that disagree: 1
        120 min (summer-works) over 105 min (train-closed), as on 2027-08-15 OTHER-1@3 OTHER-1@5
      """)
  })
}

test "an airline that's misspelled on just the departures gets a warning" with scenarios {
  with_example(() => {
    write_file("schedule", example_schedule.replace("departure,BA,", "departure,BAW,"))
    expect run_command("season table order schedule") == printed("""
      Codes that only one file has: 1
        departure airline BA is only in the table
      Now possible: 0
      Now too tight: 20
        old 90 min (3-to-5), new 120 min (summer-works): 13
          AA-100@3 BAW-175@5, 07:30 to 09:00 (90 min): 2027-08-02 to 2027-08-30, days 1.3.5..
        old 90 min (3-to-5), new 105 min (train-closed): 7
          AA-100@3 BAW-175@5, 07:30 to 09:00 (90 min): 2027-09-01 to 2027-09-15, days 1.3.5..
      Equally specific rows that disagree: 1
        120 min (summer-works) over 105 min (train-closed), as on 2027-08-15 OTHER-1@3 OTHER-1@5
      """)
  })
}

test "the warnings go by kind and then code, whatever their side" with scenarios {
  with_example(() => {
    write_table("""
      2-to-4,2,,,4,,,,,90
      3-to-5,3,,,5,,,,,130
      ib-to-aa,,ib,,,AA,,,,0
      ba-to-qr,,BA,,,QR,,,,45
      standard,,,,,,,,,75
      """)
    write_timetable("""
      arrival,BA,1403,3,2027-08-20T08:00+01:00
      arrival,AA,100,4,2027-08-20T08:10+01:00
      departure,QR,8,5,2027-08-20T09:00+01:00
      departure,IB,3171,2F,2027-08-20T09:30+01:00
      """)
    expect run_command("compare table order timetable") == printed("""
      Codes that only one file has: 5
        terminal 2 is only in the table
        terminal 2F is only in the timetable
        departure terminal 4 is only in the table
        departure airline AA is only in the table
        arrival airline IB is only in the table
      Now possible: 1
        2027-08-20 BA-1403@3 QR-8@5, 08:00 to 09:00 (60 min): old 130 min (3-to-5), new 45 min (ba-to-qr)
      Now too tight: 0
      Equally specific rows that disagree: 0
      """)
  })
}

test "the timetable's terminals aren't listed if the table names none" with scenarios {
  with_example(() => {
    write_table("standard,,,,,,,,,75\nba,,BA,,,BA,,,,45")
    write_timetable("""
      arrival,BA,1,1,2027-03-01T08:00+00:00
      departure,BA,2,1,2027-03-01T08:45+00:00
      departure,VS,3,2,2027-03-01T08:45+00:00
      """)
    expect run_command("compare table order timetable") == printed("""
      Now possible: 1
        2027-03-01 BA-1@1 BA-2@1, 08:00 to 08:45 (45 min): old 75 min (standard), new 45 min (ba)
      Now too tight: 0
      Equally specific rows that disagree: 0
      """)
  })
}

test "an empty timetable has no changes, and none of the table's codes" with scenarios {
  with_example(() => {
    expect compared("").lines()[..6] == [
      "Codes that only one file has: 3",
      "  terminal 3 is only in the table",
      "  terminal 5 is only in the table",
      "  airline BA is only in the table",
      "Now possible: 0",
      "Now too tight: 0",
    ]
  })
}

test "compare prints what the model does, whichever codes each file has" (seed: u16, change: u16)
    with scenarios {
  world = WideWorld(seed).mismatched(change)
  with_world(world, () => {
    expect run_command("compare table order timetable")
      == CommandResult { stdout: model_comparison(world) }
  })
}
