// How `season` gathers the connections that `compare` lists.
import time
import server/scenarios { run_command, write_file }
import /src/main {
  printed, with_example, with_season, write_schedule, write_table, write_timetable,
}
import /src/wide_season { WideSeason }

test "season gathers connections by their rows, and into periods" with scenarios {
  with_example(() => {
    expect run_command("season table order schedule") == printed("""
      Now possible: 21
        old 60 min (within-5), new 45 min (ba-shuttle): 21
          BA-1403@5 BA-117@5, 08:00 to 08:45 (45 min): 2027-08-02 to 2027-08-17, days 12345..
          BA-1403@5 BA-117@5, 08:00 to 08:45 (45 min): 2027-08-19 to 2027-08-31, days 12345..
      Now too tight: 20
        old 90 min (3-to-5), new 120 min (summer-works): 13
          AA-100@3 BA-175@5, 07:30 to 09:00 (90 min): 2027-08-02 to 2027-08-30, days 1.3.5..
        old 90 min (3-to-5), new 105 min (train-closed): 7
          AA-100@3 BA-175@5, 07:30 to 09:00 (90 min): 2027-09-01 to 2027-09-15, days 1.3.5..
      Equally specific rows that disagree: 1
        120 min (summer-works) over 105 min (train-closed), as on 2027-08-15 OTHER-1@3 OTHER-1@5
      """)
  })
}

test "a recurring connection has the dates and days of its arrival" with scenarios {
  with_example(() => {
    write_schedule("""
      arrival,AA,100,3,2027-08-20,2027-09-07,27,23:30+01:00
      arrival,AA,102,3,2027-08-24,2027-08-31,2,24:00+01:00
      departure,BA,15,5,2027-08-23,2027-09-06,13,01:15+01:00
      departure,BA,17,5,2027-08-25,2027-09-01,3,01:40+01:00
      """)
    expect run_command("season table order schedule") == printed("""
      Codes that only one file has: 2
        arrival terminal 5 is only in the table
        arrival airline BA is only in the table
      Now possible: 0
      Now too tight: 6
        old 90 min (3-to-5), new 120 min (summer-works): 5
          AA-100@3 BA-15@5, 23:30 to 01:15 (105 min): 2027-08-22 to 2027-08-31, days .2....7
          AA-102@3 BA-17@5, 00:00 to 01:40 (100 min): 2027-08-25
        old 90 min (3-to-5), new 105 min (train-closed): 1
          AA-102@3 BA-17@5, 00:00 to 01:40 (100 min): 2027-09-01
      Equally specific rows that disagree: 1
        120 min (summer-works) over 105 min (train-closed), as on 2027-08-15 OTHER-1@3 OTHER-1@5
      """)
  })
}

test "a connection recurs across a change of the clocks, as long as its gap stays" with scenarios {
  with_example(() => {
    write_table("""
      standard,,,,,,,,,60
      night,3,,,5,,,,,180
      """)
    write_schedule("""
      arrival,AA,100,3,2027-10-25,2027-10-31,1234567,00:45+01:00
      arrival,AA,100,3,2027-11-01,2027-11-07,1234567,00:45+00:00
      departure,BA,15,5,2027-10-25,2027-10-30,1234567,02:15+01:00
      departure,BA,15,5,2027-10-31,2027-11-07,1234567,02:15+00:00
      arrival,AA,104,3,2027-10-25,2027-10-30,1234567,08:00+01:00
      arrival,AA,104,3,2027-10-31,2027-11-07,1234567,08:00+00:00
      departure,BA,19,5,2027-10-25,2027-10-30,1234567,09:00+01:00
      departure,BA,19,5,2027-10-31,2027-11-07,1234567,09:00+00:00
      """)
    expect run_command("season table order schedule") == printed("""
      Now possible: 0
      Now too tight: 28
        old 60 min (standard), new 180 min (night): 28
          AA-100@3 BA-15@5, 00:45 to 02:15 (90 min): 2027-10-25 to 2027-11-06, days 123456.
          AA-100@3 BA-15@5, 00:45 to 02:15 (90 min): 2027-11-07
          AA-100@3 BA-15@5, 00:45 to 02:15 (150 min): 2027-10-31
          AA-104@3 BA-19@5, 08:00 to 09:00 (60 min): 2027-10-25 to 2027-11-07, days 1234567
      Equally specific rows that disagree: 0
      """)
  })
}

test "equal groups go by name, and flight numbers by value" with scenarios {
  with_example(() => {
    write_table("""
      standard,,,,,,,,,60
      zulu,,,,,BA,,,,30
      alpha,,,,,U2,,,,30
      no-connection,,,,,QR,4,,,9999
      """)
    write_schedule("""
      arrival,LH,1000,2,2027-03-01,2027-03-08,1,10:00+00:00
      arrival,lh,900,2,2027-03-01,2027-03-08,1,10:05+00:00
      departure,BA,20,2,2027-03-01,2027-03-08,1,10:35+00:00
      departure,U2,8,2,2027-03-01,2027-03-08,1,10:40+00:00
      departure,QR,4,2,2027-03-03,2027-03-03,3,10:00+00:00
      """)
    expect run_command("season table order schedule") == printed("""
      Now possible: 8
        old 60 min (standard), new 30 min (alpha): 4
          LH-900@2 U2-8@2, 10:05 to 10:40 (35 min): 2027-03-01 to 2027-03-08, days 1......
          LH-1000@2 U2-8@2, 10:00 to 10:40 (40 min): 2027-03-01 to 2027-03-08, days 1......
        old 60 min (standard), new 30 min (zulu): 4
          LH-900@2 BA-20@2, 10:05 to 10:35 (30 min): 2027-03-01 to 2027-03-08, days 1......
          LH-1000@2 BA-20@2, 10:00 to 10:35 (35 min): 2027-03-01 to 2027-03-08, days 1......
      Now too tight: 2
        old 60 min (standard), new 9999 min (no-connection): 2
          LH-900@2 QR-4@2, 10:05 to 10:00 (2875 min): 2027-03-01
          LH-1000@2 QR-4@2, 10:00 to 10:00 (2880 min): 2027-03-01
      Equally specific rows that disagree: 0
      """)
  })
}

test "equal groups go by the old row's name first, and capitals come first" with scenarios {
  with_example(() => {
    write_table("""
      a-old,,AA,,,,,,,60
      Z-old,,BA,,,,,,,60
      a-new,,BA,1,,,,,,30
      z-new,,AA,1,,,,,,30
      Y-new,,AA,2,,,,,,30
      z-too,,BA,2,,,,,,30
      standard,,,,,,,,,75
      """)
    write_schedule("""
      arrival,AA,1,5,2027-08-02,2027-08-02,1,08:00+01:00
      arrival,AA,2,5,2027-08-02,2027-08-02,1,08:00+01:00
      arrival,BA,1,5,2027-08-02,2027-08-02,1,08:00+01:00
      arrival,BA,2,5,2027-08-02,2027-08-02,1,08:00+01:00
      departure,BA,3,5,2027-08-02,2027-08-02,1,08:45+01:00
      """)
    report = run_command("season table order schedule").stdout
    expect report.lines().filter(line => line.starts_with("  old ")) == [
      "  old 60 min (Z-old), new 30 min (a-new): 1",
      "  old 60 min (Z-old), new 30 min (z-too): 1",
      "  old 60 min (a-old), new 30 min (Y-new): 1",
      "  old 60 min (a-old), new 30 min (z-new): 1",
    ]
  })
}

test "a season may have 731 days, and begins with the codes that only one file has" with scenarios {
  with_example(() => {
    write_schedule("""
      arrival,BA,1403,5,2027-01-01,2028-12-31,1234567,08:00+00:00
      departure,BA,117,5,2027-01-01,2028-12-31,1234567,08:45+00:00
      arrival,AA,100,T3,2027-06-01,2027-08-31,67,07:00+00:00
      """)
    expect run_command("season table order schedule") == printed("""
      Codes that only one file has: 2
        terminal 3 is only in the table
        terminal T3 is only in the timetable
      Now possible: 731
        old 60 min (within-5), new 45 min (ba-shuttle): 731
          BA-1403@5 BA-117@5, 08:00 to 08:45 (45 min): 2027-01-01 to 2028-12-31, days 1234567
      Now too tight: 0
      Equally specific rows that disagree: 1
        120 min (summer-works) over 105 min (train-closed), as on 2027-08-15 OTHER-1@3 OTHER-1@5
      """)
  })
}

// Turns a season's report into the lines that `compare` prints, though not in its order.
fn written_out(report: Str) -> List<Text> {
  var lines = List<Text>(), times = ""
  for line in report.lines() {
    if line.starts_with("  old ") {
      times = "{line.cut_last(':').0.trim()}"
    } else if line.starts_with("    ") {
      (connection, some(dates)) = line.trim().cut_text(": ") else panic("it has dates")
      words = dates.replace(",", "").words().map(word => "{word}")
      first = time.Date.parse(words[0]) else panic("it's a date")
      last = time.Date.parse(words.get(2) else words[0]) else panic("it's a date")
      for date in first.through(last) {
        if words.size == 1 or words[4].contains("{date.weekday()}") {
          lines.push("  {date} {connection}: {times}")
        }
      }
    } else {
      lines.push(line)
    }
  }

  lines
}

// Sorts the lines within each section.
fn sorted_sections(lines: [Text]) -> List<Text> {
  var title = "", titled = List<Text>()
  for line in lines {
    if not line.starts_with(" ") { title = line }
    titled.push("{title}{line}")
  }

  titled.sorted()
}

pub fn expect_the_connections_of_compare() {
  listed = run_command("compare table order timetable").stdout.lines().map(line => "{line}")
  expect not listed.is_empty()
  expect sorted_sections(written_out(run_command("season table order schedule").stdout))
    == sorted_sections(listed)
}

test "writing out season's periods gives just the connections that compare lists" (seed: u16)
    with scenarios {
  with_season(WideSeason(seed), expect_the_connections_of_compare)
}

test "a connection that compare lists twice is in two periods" with scenarios {
  with_example(() => {
    write_table("""
      within-5,5,,,5,,,,,60
      ba-shuttle,5,BA,1300-1499,5,BA,,,,45
      standard,,,,,,,,,75
      """)

    // The two departures are at the same instant, but on different local dates.
    write_schedule("""
      arrival,BA,1403,5,2027-08-02,2027-08-09,1,08:00-10:00
      departure,BA,117,5,2027-08-02,2027-08-09,1,0845-1000
      departure,BA,117,5,2027-08-10,2027-08-10,2,08:45+14:00
      """)
    write_timetable("""
      arrival,BA,1403,5,2027-08-02T08:00-10:00
      arrival,BA,1403,5,2027-08-09T08:00-10:00
      departure,BA,117,5,2027-08-02T08:45-10:00
      departure,BA,117,5,2027-08-09T08:45-10:00
      departure,BA,117,5,2027-08-10T08:45+14:00
      """)
    expect run_command("season table order schedule") == printed("""
      Now possible: 3
        old 60 min (within-5), new 45 min (ba-shuttle): 3
          BA-1403@5 BA-117@5, 08:00 to 08:45 (45 min): 2027-08-02 to 2027-08-09, days 1......
          BA-1403@5 BA-117@5, 08:00 to 08:45 (45 min): 2027-08-09
      Now too tight: 0
      Equally specific rows that disagree: 0
      """)
    expect_the_connections_of_compare()
  })
}

test "shuffling and splitting the schedule's lines never changes the report" (
  seed: u16,
  change: u16,
) with scenarios {
  season = WideSeason(seed)
  with_season(season, () => {
    before = run_command("season table order schedule")
    write_file("schedule", season.rearranged(change).schedule_file())
    expect before.exit_code == 0 and run_command("season table order schedule") == before
  })
}
