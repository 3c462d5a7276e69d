// Rows that share a name.
import server/scenarios { CommandResult, run_command, write_file }
import /src/main {
  printed, with_example, with_season, with_world, write_schedule, write_table, write_timetable,
}
import /src/model_report { model_season }
import /src/small_world { with_shared_names }
import /src/wide_season { WideSeason }
import /src/wide_world { WideWorld }
import ./models { expect_what_the_model_prints }
import ./seasons { expect_the_connections_of_compare }

test "season has one group for the rows that share a name" with scenarios {
  with_example(() => {
    write_table("""
      within-5,5,,,5,,,,,60
      ba-shuttle,5,BA,1300-1399,5,BA,,,,45
      ib-madrid,5,IB,,5,BA,,,,40
      ba-shuttle,5,BA,2900-2999,5,BA,,,,45
      standard,,,,,,,,,75
      """)
    write_schedule("""
      arrival,BA,2901,5,2027-08-02,2027-08-08,12345..,07:55+01:00
      arrival,BA,1303,5,2027-08-02,2027-08-08,12345..,08:00+01:00
      arrival,BA,2000,5,2027-08-02,2027-08-08,1234567,08:00+01:00
      arrival,IB,3170,5,2027-08-02,2027-08-08,1234567,08:05+01:00
      departure,BA,117,5,2027-08-02,2027-08-08,1234567,08:45+01:00
      """)
    expect run_command("season table order schedule") == printed("""
      Now possible: 17
        old 60 min (within-5), new 45 min (ba-shuttle): 10
          BA-1303@5 BA-117@5, 08:00 to 08:45 (45 min): 2027-08-02 to 2027-08-06, days 12345..
          BA-2901@5 BA-117@5, 07:55 to 08:45 (50 min): 2027-08-02 to 2027-08-06, days 12345..
        old 60 min (within-5), new 40 min (ib-madrid): 7
          IB-3170@5 BA-117@5, 08:05 to 08:45 (40 min): 2027-08-02 to 2027-08-08, days 1234567
      Now too tight: 0
      Equally specific rows that disagree: 0
      """)
  })
}

test "a period runs on where a row takes over from another of the same name" with scenarios {
  with_example(() => {
    write_table("""
      between-3-and-5,3,,,5,,,,,90
      between-3-and-5,5,,,3,,,,,90
      works,3,,,5,,,2027-08-11,2027-08-20,120
      works,3,,,5,,,2027-08-01,2027-08-10,120
      works,5,,,3,,,2027-08-30,2027-09-30,120
      standard,,,,,,,,,75
      """)
    write_schedule("""
      arrival,AA,100,3,2027-08-01,2027-08-31,1234567,07:30+01:00
      departure,BA,175,5,2027-08-01,2027-08-31,1234567,09:00+01:00
      arrival,BA,178,5,2027-08-01,2027-08-31,1234567,15:00+01:00
      departure,AA,107,3,2027-08-01,2027-08-31,1234567,16:59+01:00
      """)
    expect run_command("season table order schedule") == printed("""
      Now possible: 0
      Now too tight: 22
        old 90 min (between-3-and-5), new 120 min (works): 22
          AA-100@3 BA-175@5, 07:30 to 09:00 (90 min): 2027-08-01 to 2027-08-20, days 1234567
          BA-178@5 AA-107@3, 15:00 to 16:59 (119 min): 2027-08-30 to 2027-08-31, days 12.....
      Equally specific rows that disagree: 0
      """)
  })
}

test "names that differ by a capital aren't the same" with scenarios {
  with_example(() => {
    write_table("""
      within-5,5,,,5,,,,,60
      ba-shuttle,5,BA,1300-1399,5,BA,,,,45
      BA-shuttle,5,BA,1400-1499,5,BA,,,,45
      ba-shuttle,5,BA,2900-2999,5,BA,,,,45
      standard,,,,,,,,,75
      """)
    write_schedule("""
      arrival,BA,1303,5,2027-08-02,2027-08-02,1,08:00+01:00
      arrival,BA,1403,5,2027-08-02,2027-08-03,12,08:00+01:00
      arrival,BA,2901,5,2027-08-03,2027-08-03,2,08:00+01:00
      departure,BA,117,5,2027-08-02,2027-08-03,12,08:45+01:00
      """)
    expect run_command("season table order schedule") == printed("""
      Now possible: 4
        old 60 min (within-5), new 45 min (BA-shuttle): 2
          BA-1403@5 BA-117@5, 08:00 to 08:45 (45 min): 2027-08-02 to 2027-08-03, days 12.....
        old 60 min (within-5), new 45 min (ba-shuttle): 2
          BA-1303@5 BA-117@5, 08:00 to 08:45 (45 min): 2027-08-02
          BA-2901@5 BA-117@5, 08:00 to 08:45 (45 min): 2027-08-03
      Now too tight: 0
      Equally specific rows that disagree: 0
      """)
  })
}

test "a name with several times has a group for each, in its own section" with scenarios {
  with_example(() => {
    write_table("""
      standard,,,,,,,,,75
      works,3,,,5,,,2027-08-01,2027-08-02,120
      works,3,,,5,,,2027-08-03,2027-08-04,95
      works,3,,,5,,,2027-08-05,2027-08-06,45
      """)
    write_schedule("""
      arrival,AA,100,3,2027-08-01,2027-08-31,1234567,07:30+01:00
      departure,BA,1,5,2027-08-01,2027-08-31,1234567,08:30+01:00
      departure,BA,2,5,2027-08-01,2027-08-31,1234567,09:00+01:00
      """)
    expect run_command("season table order schedule") == printed("""
      Now possible: 2
        old 75 min (standard), new 45 min (works): 2
          AA-100@3 BA-1@5, 07:30 to 08:30 (60 min): 2027-08-05 to 2027-08-06, days ...45..
      Now too tight: 4
        old 75 min (standard), new 95 min (works): 2
          AA-100@3 BA-2@5, 07:30 to 09:00 (90 min): 2027-08-03 to 2027-08-04, days .23....
        old 75 min (standard), new 120 min (works): 2
          AA-100@3 BA-2@5, 07:30 to 09:00 (90 min): 2027-08-01 to 2027-08-02, days 1.....7
      Equally specific rows that disagree: 0
      """)
  })
}

test "equal groups with the same names go by the old time, and then the new" with scenarios {
  with_example(() => {
    write_table("""
      general,3,,,3,,,,,80
      general,5,,,5,,,,,70
      shuttle,3,BA,,3,BA,,,,40
      shuttle,5,BA,,5,BA,,,,50
      standard,,,,,,,,,90
      """)
    write_schedule("""
      arrival,BA,1,3,2027-08-02,2027-08-08,1234567,08:00+01:00
      arrival,BA,2,5,2027-08-02,2027-08-08,1234567,08:00+01:00
      departure,BA,3,3,2027-08-02,2027-08-08,1234567,09:00+01:00
      departure,BA,4,5,2027-08-02,2027-08-08,1234567,09:00+01:00
      """)
    expect run_command("season table order schedule") == printed("""
      Now possible: 14
        old 70 min (general), new 50 min (shuttle): 7
          BA-2@5 BA-4@5, 08:00 to 09:00 (60 min): 2027-08-02 to 2027-08-08, days 1234567
        old 80 min (general), new 40 min (shuttle): 7
          BA-1@3 BA-3@3, 08:00 to 09:00 (60 min): 2027-08-02 to 2027-08-08, days 1234567
      Now too tight: 0
      Equally specific rows that disagree: 0
      """)
  })
}

test "rows that share a name keep their own places, and are as specific as their own cells"
    with scenarios {
  with_example(() => {
    write_table("""
      ba-quick,5,BA,1300-1399,5,,,,,45
      within-5,5,,,5,,,,,60
      ba-quick,5,BA,,5,,,,,45
      to-aa,5,,,5,AA,,,,80
      standard,,,,,,,,,75
      """)
    write_timetable("""
      arrival,BA,1303,5,2027-08-20T08:00+01:00
      arrival,BA,900,5,2027-08-20T08:00+01:00
      departure,BA,117,5,2027-08-20T08:45+01:00
      departure,AA,101,5,2027-08-20T09:10+01:00
      """)
    expect run_command("compare table order timetable") == printed("""
      Now possible: 1
        2027-08-20 BA-900@5 BA-117@5, 08:00 to 08:45 (45 min): old 60 min (within-5), new 45 min (ba-quick)
      Now too tight: 1
        2027-08-20 BA-900@5 AA-101@5, 08:00 to 09:10 (70 min): old 60 min (within-5), new 80 min (to-aa)
      Equally specific rows that disagree: 0
      """)
  })
}

test "lookup has one tie line for the rows that share a name" with scenarios {
  with_example(() => {
    write_table("""
      3-to-5,3,,,5,,,,,90
      train-closed,3,,,5,,,2027-08-15,2027-09-15,105
      summer-works,3,,,5,,,2027-06-01,2027-08-31,120
      lift-repair,3,,,5,,,2027-08-20,2027-08-20,100
      train-closed,3,,,5,,,2027-08-01,2027-08-20,105
      standard,,,,,,,,,75
      """)
    expect run_command("lookup table order 2027-08-20 AA-100@3 BA-175@5") == printed("""
      old: 90 min (3-to-5)
      new: 120 min (summer-works)
      tie: 100 min (lift-repair) is equally specific, but the longer time applies
      tie: 105 min (train-closed) is equally specific, but the longer time applies
      """)
  })
}

test "journeys has a line for each pair of rows, even if they share names" with scenarios {
  with_example(() => {
    write_table("""
      3-to-5,3,,,5,,,,,90
      works,3,,,5,,,2027-09-10,2027-09-30,120
      train-closed,3,,,5,,,2027-08-15,2027-09-15,105
      works,3,,,5,,,2027-06-01,2027-08-31,120
      standard,,,,,,,,,75
      """)
    expect run_command("journeys table order") == printed("""
      Concealed by the old order: 3
        2027-09-10 OTHER-1@3 OTHER-1@5: old 90 min (3-to-5), new 120 min (works)
        2027-09-01 OTHER-1@3 OTHER-1@5: old 90 min (3-to-5), new 105 min (train-closed)
        2027-06-01 OTHER-1@3 OTHER-1@5: old 90 min (3-to-5), new 120 min (works)
      Equally specific rows that disagree: 2
        120 min (works) over 105 min (train-closed), as on 2027-08-15 OTHER-1@3 OTHER-1@5
        120 min (works) over 105 min (train-closed), as on 2027-09-10 OTHER-1@3 OTHER-1@5
      """)
  })
}

test "rows of one name can conceal and tie with each other, and each gets its lines"
    with scenarios {
  with_example(() => {
    write_table("""
      works,,,,,,,2027-08-01,2027-08-31,90
      works,,,,,,,2027-08-10,2027-08-20,120
      works,,,,,,,2027-08-10,2027-08-15,120
      standard,,,,,,,,,75
      """)
    expect run_command("journeys table order") == printed("""
      Concealed by the old order: 2
        2027-08-10 OTHER-1@OTHER OTHER-1@OTHER: old 90 min (works), new 120 min (works)
        2027-08-10 OTHER-1@OTHER OTHER-1@OTHER: old 90 min (works), new 120 min (works)
      Equally specific rows that disagree: 2
        120 min (works) over 90 min (works), as on 2027-08-10 OTHER-1@OTHER OTHER-1@OTHER
        120 min (works) over 90 min (works), as on 2027-08-10 OTHER-1@OTHER OTHER-1@OTHER
      """)
  })
}

test "each command prints what the model does when rows share names" (seed: u16, change: u16)
    with scenarios {
  var world = WideWorld(seed)
  world.times = with_shared_names(world.times, change)
  with_world(world, () => expect_what_the_model_prints(world))
}

// The connections that `compare` lists, each with its old and new minutes but not their names.
fn compared_without_names(world: WideWorld) -> List<Text> {
  write_file("table", world.table_file())
  result = run_command("compare table order timetable")
  expect result.exit_code == 0
  var listed = "{result.stdout.cut_text("Equally specific").0}"
  for row in world.times.rows { listed = listed.replace(" ({row.name})", "") }
  listed.lines().map(line => "{line}")
}

test "giving rows the same name changes no connection's minutes" (seed: u16, change: u16)
    with scenarios {
  world = WideWorld(seed)
  renamed = WideWorld { ..world, times: with_shared_names(world.times, change) }
  with_world(world, () => {
    expect compared_without_names(renamed) == compared_without_names(world)
  })
}

test "with shared names, season agrees with the model and with compare, in any order of lines" (
  seed: u16,
  change: u16,
) with scenarios {
  season = WideSeason(seed).with_shared_names(change)
  with_season(season, () => {
    expect_the_connections_of_compare()
    write_file("schedule", season.rearranged(change).schedule_file())
    expect run_command("season table order schedule")
      == CommandResult { stdout: model_season(season.written_out()) }
  })
}
