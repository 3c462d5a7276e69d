// Bad files and arguments are refused, with a message that says where.
import server/scenarios { run_command, write_file }
import /src/main {
  compared, example_order, example_schedule, example_table, example_timetable, refused,
  with_example, write_schedule, write_table, write_timetable,
}

test "a mistake is reported with its file and line" with scenarios {
  with_example(() => {
    journey = "2027-03-01 BA-1@5 BA-2@5"
    write_file("bad", "{example_table}late,,,,,,,,,soon\n")
    expect run_command("lookup bad order {journey}")
      == refused("bad:8: minutes must be a whole number, 0 or more")
    write_file("short", "dates\n")
    expect run_command("lookup table short {journey}")
      == refused("short: arrival_terminal isn't listed")
    expect run_command("lookup gone order {journey}") == refused("gone: no such file or folder")
  })
}

test "a row that leaves out just one flight isn't a standard row" with scenarios {
  with_example(() => {
    write_table("""
      within-5,5,,,5,,,,,60
      almost-all,,,2-9999,,,,,,75
      """)
    expect run_command("journeys table order")
      == refused("table: there's no standard row, which has only a name and minutes")
  })
}

test "every command refuses a table of hours and minutes" with scenarios {
  command = each(
    "lookup table order 2027-03-01 BA-1@5 BA-2@5",
    "journeys table order",
    "compare table order timetable",
    "season table order schedule",
  )
  with_example(() => {
    write_table("""
      within-5,5,,,5,,,,,0100
      3-to-5,3,,,5,,,,,0130
      ba-shuttle,5,BA,1300-1499,5,BA,,,,0045
      summer-works,3,,,5,,,2027-06-01,2027-08-31,0200
      train-closed,3,,,5,,,2027-08-15,2027-09-15,0145
      standard,,,,,,,,,0115
      """)
    expect run_command(command)
      == refused("table:2: minutes can't begin with 0, so write plain minutes, such as 90 for 0130")
  })
}

test "a timetable in UTC is refused, since it doesn't say which date's rows apply" with scenarios {
  with_example(() => {
    local = "arrival,AA,1,3,2027-06-01T00:30+01:00\ndeparture,BA,2,5,2027-06-01T02:10+01:00"
    expect compared(local).contains("Now too tight: 1\n")
    expect compared("arrival,AA,1,3,2027-05-31T23:30Z\ndeparture,BA,2,5,2027-06-01T01:10Z") == ""
    expect run_command("compare table order timetable") == refused(
      "timetable:2: time must be a whole minute of local time with its offset (not Z), "
        + "like 2027-06-01T08:30+01:00"
    )
  })
}

test "one time in Z is refused, even where the airport's clocks show UTC" with scenarios {
  with_example(() => {
    write_timetable("""
      arrival,BA,1403,5,2027-01-20T08:00+00:00
      departure,BA,117,5,2027-01-20T08:45Z
      """)
    expect run_command("compare table order timetable") == refused(
      "timetable:3: time must be a whole minute of local time with its offset (not Z), "
        + "like 2027-06-01T08:30+01:00"
    )
  })
}

test "a bad schedule is refused, with its line" with scenarios {
  with_example(() => {
    write_schedule("""
      arrival,BA,1403,5,2027-01-01,2027-03-27,1234567,08:00+00:00
      departure,BA,117,5,2028-10-29,2029-01-01,1234567,08:45+00:00
      """)
    expect run_command("season table order schedule")
      == refused("schedule:3: the schedule spans more than 731 days")
    write_schedule("""
      arrival,BA,1403,5,2027-10-01,2027-10-31,1234567,08:00+01:00
      departure,BA,117,5,2027-10-01,2027-10-30,1234567,08:45+01:00
      arrival,BA,1403,5,2027-10-31,2027-11-30,1234567,08:00+00:00
      """)
    expect run_command("season table order schedule")
      == refused("schedule:4: lines 2 and 4 both give the arrival BA-1403 at 08:00 on 2027-10-31")
    write_schedule("""
      arrival,BA,1403,5,2027-08-02,2027-08-31,12345,08:00+01:00
      departure,BA,117,5,2027-08-02,2027-08-06,67,08:45+01:00
      """)
    expect run_command("season table order schedule")
      == refused("schedule:3: the period has none of its days")
  })
}

test "a schedule's line is refused if its last flight is after the year 9999" with scenarios {
  with_example(() => {
    write_schedule("""
      arrival,BA,1403,5,9999-12-20,9999-12-31,4,24:00+00:00
      departure,BA,117,5,9999-12-20,9999-12-31,5,24:00+00:00
      """)
    expect run_command("season table order schedule") == refused(
      "schedule:3: time must be a whole minute of local time with its offset (not Z), "
        + "like 08:30+01:00"
    )
  })
}

const open_quote = "a quoted cell has a line break, or a quote isn't closed"

test "stray quotes can't swallow a flight, even one that's a cell short" with scenarios {
  (first, second) = each((",,\"", ",\""), (",,\"two\nlines\"", ",,"))
  lines = example_timetable.lines()
  rest = lines[3..].map(line => "{line},,\n").join("")
  with_example(() => {
    write_file("timetable", "{lines[0]},n1,n2\n{lines[1]}{first}\n{lines[2]}{second}\n{rest}")
    expect run_command("compare table order timetable") == refused("timetable:2: {open_quote}")
  })
}

test "a flight that's written wrongly is refused" with scenarios {
  flight = each("BA1@5", "BA-1", "BA-0@5", "BA-1@")
  with_example(() => {
    result = run_command("lookup table order 2027-03-01 {flight} BA-2@5")
    expect result.exit_code == 2 and result.stderr.contains("BA-117@5")
  })
}

// Changes one byte of one of the example's files, or truncates the file there.
test "damaged input is answered or refused, and never crashes" (position: u16, new_byte: u8?)
    with scenarios {
  (name, text) = each(
    ("table", example_table),
    ("order", example_order),
    ("timetable", example_timetable),
    ("schedule", example_schedule),
  )
  var damaged = copy text.bytes
  at = Int(position) % damaged.size
  if new_byte is some(byte) { damaged[at] = byte } else { damaged.truncate(at) }
  with_example(() => {
    write_file(name, damaged)
    for command in [
      "journeys table order",
      "compare table order timetable",
      "season table order schedule",
    ] {
      result = run_command(command)
      if result.exit_code == 0 {
        expect result.stdout.contains("Equally specific rows") and result.stderr == ""
      } else {
        expect result.exit_code == 2 and result.stdout == ""
        expect result.stderr.starts_with("mct: {name}:")
      }
    }
  })
}
