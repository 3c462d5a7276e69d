// Runs the real main on a simulated machine, with the real C code. The tests that do so are in
// commands/, which has a file for each subject.
import server/scenarios { CommandResult, run_command, start_command, write_file }
import ./model_report { model_season }
import ./small_world { with_shared_names }
import ./wide_season { WideSeason }
import ./wide_world { WideWorld }
import ./commands/models { expect_what_the_model_prints }

pub const example_table: Str = embed "../example/table.csv"
pub const example_order: Str = embed "../example/order.txt"
pub const example_timetable: Str = embed "../example/timetable.csv"
pub const example_schedule: Str = embed "../example/schedule.csv"

pub fn with_example(scene: fn()) {
  scenarios.run(
    main,
    autostart: false,
    files: [
      ("table", example_table),
      ("order", example_order),
      ("timetable", example_timetable),
      ("schedule", example_schedule),
    ],
    scene,
  )
}

pub fn with_world(world: WideWorld, scene: fn()) {
  scenarios.run(main, autostart: false, () => {
    write_file("table", world.table_file())
    write_file("order", world.order_file())
    write_file("timetable", world.timetable_file())
    scene()
  })
}

pub fn with_season(season: WideSeason, scene: fn()) {
  with_world(season.written_out(), () => {
    write_file("schedule", season.schedule_file())
    scene()
  })
}

pub fn write_table(rows: Str) { write_file("table", "{example_table.lines()[0]}\n{rows}") }

pub fn write_timetable(flights: Str) {
  write_file("timetable", "direction,airline,flight,terminal,time\n{flights}")
}

pub fn write_schedule(lines: Str) {
  write_file("schedule", "{example_schedule.lines()[0]}\n{lines}")
}

pub fn compared(flights: Str) -> Text {
  write_timetable(flights)
  run_command("compare table order timetable").stdout
}

pub fn printed(text: Str) -> CommandResult { CommandResult { stdout: "{text}\n" } }

pub fn refused(message: Str) -> CommandResult {
  CommandResult { exit_code: 2, stderr: "mct: {message}\n" }
}

test "season gathers connections by their rows, and into periods" with scenarios {
  with_example(() => {
    expect run_command("season table order schedule") == printed("""
      Now possible: 21
        old 60 min (within-5), new 45 min (ba-shuttle): 21
          BA-1403@5 BA-117@5, 08:00 to 08:45 (45 min): 2027-08-02 to 2027-08-17, days 12345..
          BA-1403@5 BA-117@5, 08:00 to 08:45 (45 min): 2027-08-19 to 2027-08-31, days 12345..
      Now too tight: 20
        old 90 min (3-to-5), new 120 min (summer-works): 13
          AA-100@3 BA-175@5, 07:30 to 09:00 (90 min): 2027-08-02 to 2027-08-30, days 1.3.5..
        old 90 min (3-to-5), new 105 min (train-closed): 7
          AA-100@3 BA-175@5, 07:30 to 09:00 (90 min): 2027-09-01 to 2027-09-15, days 1.3.5..
      Equally specific rows that disagree: 1
        120 min (summer-works) over 105 min (train-closed), as on 2027-08-15 OTHER-1@3 OTHER-1@5
      """)
  })
}

test "a recurring connection has the dates and days of its arrival" with scenarios {
  with_example(() => {
    write_schedule("""
      arrival,AA,100,3,2027-08-20,2027-09-07,27,23:30+01:00
      arrival,AA,102,3,2027-08-24,2027-08-31,2,24:00+01:00
      departure,BA,15,5,2027-08-23,2027-09-06,13,01:15+01:00
      departure,BA,17,5,2027-08-25,2027-09-01,3,01:40+01:00
      """)
    expect run_command("season table order schedule") == printed("""
      Codes that only one file has: 2
        arrival terminal 5 is only in the table
        arrival airline BA is only in the table
      Now possible: 0
      Now too tight: 6
        old 90 min (3-to-5), new 120 min (summer-works): 5
          AA-100@3 BA-15@5, 23:30 to 01:15 (105 min): 2027-08-22 to 2027-08-31, days .2....7
          AA-102@3 BA-17@5, 00:00 to 01:40 (100 min): 2027-08-25
        old 90 min (3-to-5), new 105 min (train-closed): 1
          AA-102@3 BA-17@5, 00:00 to 01:40 (100 min): 2027-09-01
      Equally specific rows that disagree: 1
        120 min (summer-works) over 105 min (train-closed), as on 2027-08-15 OTHER-1@3 OTHER-1@5
      """)
  })
}

test "a connection recurs across a change of the clocks, as long as its gap stays" with scenarios {
  with_example(() => {
    write_table("""
      standard,,,,,,,,,60
      night,3,,,5,,,,,180
      """)
    write_schedule("""
      arrival,AA,100,3,2027-10-25,2027-10-31,1234567,00:45+01:00
      arrival,AA,100,3,2027-11-01,2027-11-07,1234567,00:45+00:00
      departure,BA,15,5,2027-10-25,2027-10-30,1234567,02:15+01:00
      departure,BA,15,5,2027-10-31,2027-11-07,1234567,02:15+00:00
      arrival,AA,104,3,2027-10-25,2027-10-30,1234567,08:00+01:00
      arrival,AA,104,3,2027-10-31,2027-11-07,1234567,08:00+00:00
      departure,BA,19,5,2027-10-25,2027-10-30,1234567,09:00+01:00
      departure,BA,19,5,2027-10-31,2027-11-07,1234567,09:00+00:00
      """)
    expect run_command("season table order schedule") == printed("""
      Now possible: 0
      Now too tight: 28
        old 60 min (standard), new 180 min (night): 28
          AA-100@3 BA-15@5, 00:45 to 02:15 (90 min): 2027-10-25 to 2027-11-06, days 123456.
          AA-100@3 BA-15@5, 00:45 to 02:15 (90 min): 2027-11-07
          AA-100@3 BA-15@5, 00:45 to 02:15 (150 min): 2027-10-31
          AA-104@3 BA-19@5, 08:00 to 09:00 (60 min): 2027-10-25 to 2027-11-07, days 1234567
      Equally specific rows that disagree: 0
      """)
  })
}

test "equal groups go by name, and flight numbers by value" with scenarios {
  with_example(() => {
    write_table("""
      standard,,,,,,,,,60
      zulu,,,,,BA,,,,30
      alpha,,,,,U2,,,,30
      no-connection,,,,,QR,4,,,9999
      """)
    write_schedule("""
      arrival,LH,1000,2,2027-03-01,2027-03-08,1,10:00+00:00
      arrival,lh,900,2,2027-03-01,2027-03-08,1,10:05+00:00
      departure,BA,20,2,2027-03-01,2027-03-08,1,10:35+00:00
      departure,U2,8,2,2027-03-01,2027-03-08,1,10:40+00:00
      departure,QR,4,2,2027-03-03,2027-03-03,3,10:00+00:00
      """)
    expect run_command("season table order schedule") == printed("""
      Now possible: 8
        old 60 min (standard), new 30 min (alpha): 4
          LH-900@2 U2-8@2, 10:05 to 10:40 (35 min): 2027-03-01 to 2027-03-08, days 1......
          LH-1000@2 U2-8@2, 10:00 to 10:40 (40 min): 2027-03-01 to 2027-03-08, days 1......
        old 60 min (standard), new 30 min (zulu): 4
          LH-900@2 BA-20@2, 10:05 to 10:35 (30 min): 2027-03-01 to 2027-03-08, days 1......
          LH-1000@2 BA-20@2, 10:00 to 10:35 (35 min): 2027-03-01 to 2027-03-08, days 1......
      Now too tight: 2
        old 60 min (standard), new 9999 min (no-connection): 2
          LH-900@2 QR-4@2, 10:05 to 10:00 (2875 min): 2027-03-01
          LH-1000@2 QR-4@2, 10:00 to 10:00 (2880 min): 2027-03-01
      Equally specific rows that disagree: 0
      """)
  })
}

test "equal groups go by the old row's name first, and capitals come first" with scenarios {
  with_example(() => {
    write_table("""
      a-old,,AA,,,,,,,60
      Z-old,,BA,,,,,,,60
      a-new,,BA,1,,,,,,30
      z-new,,AA,1,,,,,,30
      Y-new,,AA,2,,,,,,30
      z-too,,BA,2,,,,,,30
      standard,,,,,,,,,75
      """)
    write_schedule("""
      arrival,AA,1,5,2027-08-02,2027-08-02,1,08:00+01:00
      arrival,AA,2,5,2027-08-02,2027-08-02,1,08:00+01:00
      arrival,BA,1,5,2027-08-02,2027-08-02,1,08:00+01:00
      arrival,BA,2,5,2027-08-02,2027-08-02,1,08:00+01:00
      departure,BA,3,5,2027-08-02,2027-08-02,1,08:45+01:00
      """)
    report = run_command("season table order schedule").stdout
    expect report.lines().filter(line => line.starts_with("  old ")) == [
      "  old 60 min (Z-old), new 30 min (a-new): 1",
      "  old 60 min (Z-old), new 30 min (z-too): 1",
      "  old 60 min (a-old), new 30 min (Y-new): 1",
      "  old 60 min (a-old), new 30 min (z-new): 1",
    ]
  })
}

test "a season may have 731 days, and begins with the codes that only one file has" with scenarios {
  with_example(() => {
    write_schedule("""
      arrival,BA,1403,5,2027-01-01,2028-12-31,1234567,08:00+00:00
      departure,BA,117,5,2027-01-01,2028-12-31,1234567,08:45+00:00
      arrival,AA,100,T3,2027-06-01,2027-08-31,67,07:00+00:00
      """)
    expect run_command("season table order schedule") == printed("""
      Codes that only one file has: 2
        terminal 3 is only in the table
        terminal T3 is only in the timetable
      Now possible: 731
        old 60 min (within-5), new 45 min (ba-shuttle): 731
          BA-1403@5 BA-117@5, 08:00 to 08:45 (45 min): 2027-01-01 to 2028-12-31, days 1234567
      Now too tight: 0
      Equally specific rows that disagree: 1
        120 min (summer-works) over 105 min (train-closed), as on 2027-08-15 OTHER-1@3 OTHER-1@5
      """)
  })
}

test "season has one group for the rows that share a name" with scenarios {
  with_example(() => {
    write_table("""
      within-5,5,,,5,,,,,60
      ba-shuttle,5,BA,1300-1399,5,BA,,,,45
      ib-madrid,5,IB,,5,BA,,,,40
      ba-shuttle,5,BA,2900-2999,5,BA,,,,45
      standard,,,,,,,,,75
      """)
    write_schedule("""
      arrival,BA,2901,5,2027-08-02,2027-08-08,12345..,07:55+01:00
      arrival,BA,1303,5,2027-08-02,2027-08-08,12345..,08:00+01:00
      arrival,BA,2000,5,2027-08-02,2027-08-08,1234567,08:00+01:00
      arrival,IB,3170,5,2027-08-02,2027-08-08,1234567,08:05+01:00
      departure,BA,117,5,2027-08-02,2027-08-08,1234567,08:45+01:00
      """)
    expect run_command("season table order schedule") == printed("""
      Now possible: 17
        old 60 min (within-5), new 45 min (ba-shuttle): 10
          BA-1303@5 BA-117@5, 08:00 to 08:45 (45 min): 2027-08-02 to 2027-08-06, days 12345..
          BA-2901@5 BA-117@5, 07:55 to 08:45 (50 min): 2027-08-02 to 2027-08-06, days 12345..
        old 60 min (within-5), new 40 min (ib-madrid): 7
          IB-3170@5 BA-117@5, 08:05 to 08:45 (40 min): 2027-08-02 to 2027-08-08, days 1234567
      Now too tight: 0
      Equally specific rows that disagree: 0
      """)
  })
}

test "a period runs on where a row takes over from another of the same name" with scenarios {
  with_example(() => {
    write_table("""
      between-3-and-5,3,,,5,,,,,90
      between-3-and-5,5,,,3,,,,,90
      works,3,,,5,,,2027-08-11,2027-08-20,120
      works,3,,,5,,,2027-08-01,2027-08-10,120
      works,5,,,3,,,2027-08-30,2027-09-30,120
      standard,,,,,,,,,75
      """)
    write_schedule("""
      arrival,AA,100,3,2027-08-01,2027-08-31,1234567,07:30+01:00
      departure,BA,175,5,2027-08-01,2027-08-31,1234567,09:00+01:00
      arrival,BA,178,5,2027-08-01,2027-08-31,1234567,15:00+01:00
      departure,AA,107,3,2027-08-01,2027-08-31,1234567,16:59+01:00
      """)
    expect run_command("season table order schedule") == printed("""
      Now possible: 0
      Now too tight: 22
        old 90 min (between-3-and-5), new 120 min (works): 22
          AA-100@3 BA-175@5, 07:30 to 09:00 (90 min): 2027-08-01 to 2027-08-20, days 1234567
          BA-178@5 AA-107@3, 15:00 to 16:59 (119 min): 2027-08-30 to 2027-08-31, days 12.....
      Equally specific rows that disagree: 0
      """)
  })
}

test "names that differ by a capital aren't the same" with scenarios {
  with_example(() => {
    write_table("""
      within-5,5,,,5,,,,,60
      ba-shuttle,5,BA,1300-1399,5,BA,,,,45
      BA-shuttle,5,BA,1400-1499,5,BA,,,,45
      ba-shuttle,5,BA,2900-2999,5,BA,,,,45
      standard,,,,,,,,,75
      """)
    write_schedule("""
      arrival,BA,1303,5,2027-08-02,2027-08-02,1,08:00+01:00
      arrival,BA,1403,5,2027-08-02,2027-08-03,12,08:00+01:00
      arrival,BA,2901,5,2027-08-03,2027-08-03,2,08:00+01:00
      departure,BA,117,5,2027-08-02,2027-08-03,12,08:45+01:00
      """)
    expect run_command("season table order schedule") == printed("""
      Now possible: 4
        old 60 min (within-5), new 45 min (BA-shuttle): 2
          BA-1403@5 BA-117@5, 08:00 to 08:45 (45 min): 2027-08-02 to 2027-08-03, days 12.....
        old 60 min (within-5), new 45 min (ba-shuttle): 2
          BA-1303@5 BA-117@5, 08:00 to 08:45 (45 min): 2027-08-02
          BA-2901@5 BA-117@5, 08:00 to 08:45 (45 min): 2027-08-03
      Now too tight: 0
      Equally specific rows that disagree: 0
      """)
  })
}

test "rows that share a name keep their own places, and are as specific as their own cells"
    with scenarios {
  with_example(() => {
    write_table("""
      ba-quick,5,BA,1300-1399,5,,,,,45
      within-5,5,,,5,,,,,60
      ba-quick,5,BA,,5,,,,,45
      to-aa,5,,,5,AA,,,,80
      standard,,,,,,,,,75
      """)
    write_timetable("""
      arrival,BA,1303,5,2027-08-20T08:00+01:00
      arrival,BA,900,5,2027-08-20T08:00+01:00
      departure,BA,117,5,2027-08-20T08:45+01:00
      departure,AA,101,5,2027-08-20T09:10+01:00
      """)
    expect run_command("compare table order timetable") == printed("""
      Now possible: 1
        2027-08-20 BA-900@5 BA-117@5, 08:00 to 08:45 (45 min): old 60 min (within-5), new 45 min (ba-quick)
      Now too tight: 1
        2027-08-20 BA-900@5 AA-101@5, 08:00 to 09:10 (70 min): old 60 min (within-5), new 80 min (to-aa)
      Equally specific rows that disagree: 0
      """)
  })
}

test "lookup has one tie line for the rows that share a name" with scenarios {
  with_example(() => {
    write_table("""
      3-to-5,3,,,5,,,,,90
      train-closed,3,,,5,,,2027-08-15,2027-09-15,105
      summer-works,3,,,5,,,2027-06-01,2027-08-31,120
      lift-repair,3,,,5,,,2027-08-20,2027-08-20,100
      train-closed,3,,,5,,,2027-08-01,2027-08-20,105
      standard,,,,,,,,,75
      """)
    expect run_command("lookup table order 2027-08-20 AA-100@3 BA-175@5") == printed("""
      old: 90 min (3-to-5)
      new: 120 min (summer-works)
      tie: 100 min (lift-repair) is equally specific, but the longer time applies
      tie: 105 min (train-closed) is equally specific, but the longer time applies
      """)
  })
}

test "journeys has a line for each pair of rows, even if they share names" with scenarios {
  with_example(() => {
    write_table("""
      3-to-5,3,,,5,,,,,90
      works,3,,,5,,,2027-09-10,2027-09-30,120
      train-closed,3,,,5,,,2027-08-15,2027-09-15,105
      works,3,,,5,,,2027-06-01,2027-08-31,120
      standard,,,,,,,,,75
      """)
    expect run_command("journeys table order") == printed("""
      Concealed by the old order: 3
        2027-09-10 OTHER-1@3 OTHER-1@5: old 90 min (3-to-5), new 120 min (works)
        2027-09-01 OTHER-1@3 OTHER-1@5: old 90 min (3-to-5), new 105 min (train-closed)
        2027-06-01 OTHER-1@3 OTHER-1@5: old 90 min (3-to-5), new 120 min (works)
      Equally specific rows that disagree: 2
        120 min (works) over 105 min (train-closed), as on 2027-08-15 OTHER-1@3 OTHER-1@5
        120 min (works) over 105 min (train-closed), as on 2027-09-10 OTHER-1@3 OTHER-1@5
      """)
  })
}

test "a name with several times has a group for each, in its own section" with scenarios {
  with_example(() => {
    write_table("""
      standard,,,,,,,,,75
      works,3,,,5,,,2027-08-01,2027-08-02,120
      works,3,,,5,,,2027-08-03,2027-08-04,95
      works,3,,,5,,,2027-08-05,2027-08-06,45
      """)
    write_schedule("""
      arrival,AA,100,3,2027-08-01,2027-08-31,1234567,07:30+01:00
      departure,BA,1,5,2027-08-01,2027-08-31,1234567,08:30+01:00
      departure,BA,2,5,2027-08-01,2027-08-31,1234567,09:00+01:00
      """)
    expect run_command("season table order schedule") == printed("""
      Now possible: 2
        old 75 min (standard), new 45 min (works): 2
          AA-100@3 BA-1@5, 07:30 to 08:30 (60 min): 2027-08-05 to 2027-08-06, days ...45..
      Now too tight: 4
        old 75 min (standard), new 95 min (works): 2
          AA-100@3 BA-2@5, 07:30 to 09:00 (90 min): 2027-08-03 to 2027-08-04, days .23....
        old 75 min (standard), new 120 min (works): 2
          AA-100@3 BA-2@5, 07:30 to 09:00 (90 min): 2027-08-01 to 2027-08-02, days 1.....7
      Equally specific rows that disagree: 0
      """)
  })
}

test "rows of one name can conceal and tie with each other, and each gets its lines"
    with scenarios {
  with_example(() => {
    write_table("""
      works,,,,,,,2027-08-01,2027-08-31,90
      works,,,,,,,2027-08-10,2027-08-20,120
      works,,,,,,,2027-08-10,2027-08-15,120
      standard,,,,,,,,,75
      """)
    expect run_command("journeys table order") == printed("""
      Concealed by the old order: 2
        2027-08-10 OTHER-1@OTHER OTHER-1@OTHER: old 90 min (works), new 120 min (works)
        2027-08-10 OTHER-1@OTHER OTHER-1@OTHER: old 90 min (works), new 120 min (works)
      Equally specific rows that disagree: 2
        120 min (works) over 90 min (works), as on 2027-08-10 OTHER-1@OTHER OTHER-1@OTHER
        120 min (works) over 90 min (works), as on 2027-08-10 OTHER-1@OTHER OTHER-1@OTHER
      """)
  })
}

test "each command prints what the model does when rows share names" (seed: u16, change: u16)
    with scenarios {
  var world = WideWorld(seed)
  world.times = with_shared_names(world.times, change)
  with_world(world, () => expect_what_the_model_prints(world))
}

// The connections that `compare` lists, each with its old and new minutes but not their names.
fn compared_without_names(world: WideWorld) -> List<Text> {
  write_file("table", world.table_file())
  result = run_command("compare table order timetable")
  expect result.exit_code == 0
  var listed = "{result.stdout.cut_text("Equally specific").0}"
  for row in world.times.rows { listed = listed.replace(" ({row.name})", "") }
  listed.lines().map(line => "{line}")
}

test "giving rows the same name changes no connection's minutes" (seed: u16, change: u16)
    with scenarios {
  world = WideWorld(seed)
  renamed = WideWorld { ..world, times: with_shared_names(world.times, change) }
  with_world(world, () => {
    expect compared_without_names(renamed) == compared_without_names(world)
  })
}

// Turns a season's report into the lines that `compare` prints, though not in its order.
fn written_out(report: Str) -> List<Text> {
  var lines = List<Text>(), times = ""
  for line in report.lines() {
    if line.starts_with("  old ") {
      times = "{line.cut_last(':').0.trim()}"
    } else if line.starts_with("    ") {
      (connection, some(dates)) = line.trim().cut_text(": ") else panic("it has dates")
      words = dates.replace(",", "").words().map(word => "{word}")
      first = time.Date.parse(words[0]) else panic("it's a date")
      last = time.Date.parse(words.get(2) else words[0]) else panic("it's a date")
      for date in first.through(last) {
        if words.size == 1 or words[4].contains("{date.weekday()}") {
          lines.push("  {date} {connection}: {times}")
        }
      }
    } else {
      lines.push(line)
    }
  }

  lines
}

// Sorts the lines within each section.
fn sorted_sections(lines: [Text]) -> List<Text> {
  var title = "", titled = List<Text>()
  for line in lines {
    if not line.starts_with(" ") { title = line }
    titled.push("{title}{line}")
  }

  titled.sorted()
}

fn expect_the_connections_of_compare() {
  listed = run_command("compare table order timetable").stdout.lines().map(line => "{line}")
  expect not listed.is_empty()
  expect sorted_sections(written_out(run_command("season table order schedule").stdout))
    == sorted_sections(listed)
}

test "writing out season's periods gives just the connections that compare lists" (seed: u16)
    with scenarios {
  with_season(WideSeason(seed), expect_the_connections_of_compare)
}

test "with shared names, season agrees with the model and with compare, in any order of lines" (
  seed: u16,
  change: u16,
) with scenarios {
  season = WideSeason(seed).with_shared_names(change)
  with_season(season, () => {
    expect_the_connections_of_compare()
    write_file("schedule", season.rearranged(change).schedule_file())
    expect run_command("season table order schedule")
      == CommandResult { stdout: model_season(season.written_out()) }
  })
}

test "a connection that compare lists twice is in two periods" with scenarios {
  with_example(() => {
    // The two departures are at the same instant, but on different local dates.
    write_schedule("""
      arrival,BA,1403,5,2027-08-02,2027-08-09,1,08:00-10:00
      departure,BA,117,5,2027-08-02,2027-08-09,1,08:45-10:00
      departure,BA,117,5,2027-08-10,2027-08-10,2,08:45+14:00
      """)
    write_timetable("""
      arrival,BA,1403,5,2027-08-02T08:00-10:00
      arrival,BA,1403,5,2027-08-09T08:00-10:00
      departure,BA,117,5,2027-08-02T08:45-10:00
      departure,BA,117,5,2027-08-09T08:45-10:00
      departure,BA,117,5,2027-08-10T08:45+14:00
      """)
    expect run_command("season table order schedule").stdout.contains("Now possible: 3\n")
    expect_the_connections_of_compare()
  })
}

test "shuffling and splitting the schedule's lines never changes the report" (
  seed: u16,
  change: u16,
) with scenarios {
  season = WideSeason(seed)
  with_season(season, () => {
    before = run_command("season table order schedule")
    write_file("schedule", season.rearranged(change).schedule_file())
    expect before.exit_code == 0 and run_command("season table order schedule") == before
  })
}

test "a reader that goes away ends the tool with 141" with scenarios {
  with_example(() => {
    process = start_command("lookup table order 2027-03-01 BA-1@5 BA-2@5")
    process.close_output()
    expect process.wait_for_exit(1m) == 141
  })
}
