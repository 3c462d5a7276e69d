// Which connections `compare` lists, and in what order.
import server/scenarios { run_command, write_file }
import /src/main { compared, printed, with_example, write_table, write_timetable }

test "compare lists what changes, and allows exactly the required time" with scenarios {
  with_example(() => {
    expect run_command("compare table order timetable") == printed("""
      Now possible: 1
        2027-08-20 BA-1403@5 BA-117@5, 08:00 to 08:45 (45 min): old 60 min (within-5), new 45 min (ba-shuttle)
      Now too tight: 1
        2027-08-20 AA-100@3 BA-175@5, 07:30 to 09:00 (90 min): old 90 min (3-to-5), new 120 min (summer-works)
      Equally specific rows that disagree: 1
        120 min (summer-works) over 105 min (train-closed), as on 2027-08-15 OTHER-1@3 OTHER-1@5
      """)
  })
}

test "an overnight connection has the date of its arrival" with scenarios {
  with_example(() => {
    flights = "arrival,AA,1,3,2027-09-15T23:30+01:00\ndeparture,BA,2,5,2027-09-16T01:10+01:00"
    expect compared(flights).contains("23:30 to 01:10 (100 min): old 90 min (3-to-5), new 105 min")
  })
}

test "a gap is real minutes on the night that the clocks change" with scenarios {
  with_example(() => {
    flights = "arrival,BA,1400,5,2027-10-31T01:30+01:00\ndeparture,BA,2,5,2027-10-31T01:20+00:00"
    expect compared(flights).contains("01:30 to 01:20 (50 min): old 60 min (within-5), new 45 min")
  })
}

test "a connection that a long time makes too tight is listed, even days later" with scenarios {
  with_example(() => {
    write_table("standard,,,,,,,,,75\nno-connection,,,,,QR,1999,,,9999")
    write_timetable("""
      arrival,BA,1,5,2027-06-01T08:00+01:00
      departure,QR,1999,4,2027-06-01T09:14+01:00
      departure,QR,1999,4,2027-06-02T09:15+01:00
      departure,QR,1998,4,2027-06-03T09:15+01:00
      departure,QR,1999,4,2027-06-08T06:38+01:00
      departure,QR,1999,4,2027-06-08T06:39+01:00
      """)
    expect run_command("compare table order timetable") == printed("""
      Now possible: 0
      Now too tight: 2
        2027-06-01 BA-1@5 QR-1999@4, 08:00 to 09:15 (1515 min): old 75 min (standard), new 9999 min (no-connection)
        2027-06-01 BA-1@5 QR-1999@4, 08:00 to 06:38 (9998 min): old 75 min (standard), new 9999 min (no-connection)
      Equally specific rows that disagree: 0
      """)
  })
}

test "a standard row of 9999 only counts where a lookup gives it" with scenarios {
  with_example(() => {
    write_table("""
      within-5,5,,,5,,,,,60
      ba-shuttle,5,BA,1300-1499,5,BA,,,,45
      standard,,,,,,,,,9999
      5-to-3,5,,,3,,,2027-08-21,,90
      """)
    write_timetable("""
      arrival,BA,1403,5,2027-08-20T08:00+01:00
      arrival,BA,1403,5,2027-08-21T08:00+01:00
      departure,BA,117,5,2027-08-20T08:45+01:00
      departure,BA,117,5,2027-08-24T08:45+01:00
      departure,AA,101,3,2027-08-24T10:00+01:00
      departure,AA,103,3,2027-08-28T06:38+01:00
      departure,AA,105,3,2027-08-28T06:39+01:00
      """)
    expect run_command("compare table order timetable") == printed("""
      Now possible: 3
        2027-08-20 BA-1403@5 BA-117@5, 08:00 to 08:45 (45 min): old 60 min (within-5), new 45 min (ba-shuttle)
        2027-08-21 BA-1403@5 AA-101@3, 08:00 to 10:00 (4440 min): old 9999 min (standard), new 90 min (5-to-3)
        2027-08-21 BA-1403@5 AA-103@3, 08:00 to 06:38 (9998 min): old 9999 min (standard), new 90 min (5-to-3)
      Now too tight: 0
      Equally specific rows that disagree: 0
      """)
  })
}

test "connections are listed by the time of arrival, and then of departure" with scenarios {
  with_example(() => {
    listed = compared("""
      departure,BA,2,5,2027-08-20T08:50+01:00
      departure,BA,1,5,2027-08-20T08:45+01:00
      arrival,BA,1402,5,2027-08-20T08:01+01:00
      arrival,BA,1401,5,2027-08-20T08:00+01:00
      arrival,BA,1400,5,2027-08-20T08:00+01:00
      """)
    expect listed.lines()[..8].map(line => "{line.cut('(').0.trim()}") == [
      "Codes that only one file has: 1",
      "terminal 3 is only in the table",
      "Now possible: 5",
      "2027-08-20 BA-1401@5 BA-1@5, 08:00 to 08:45",
      "2027-08-20 BA-1400@5 BA-1@5, 08:00 to 08:45",
      "2027-08-20 BA-1401@5 BA-2@5, 08:00 to 08:50",
      "2027-08-20 BA-1400@5 BA-2@5, 08:00 to 08:50",
      "2027-08-20 BA-1402@5 BA-2@5, 08:01 to 08:50",
    ]
  })
}

test "a flight that's in the timetable twice has its connections listed twice" with scenarios {
  with_example(() => {
    arrival = "arrival,BA,1400,5,2027-08-20T08:00+01:00\n"
    departure = "departure,BA,1,5,2027-08-20T08:45+01:00\n"
    start = "Codes that only one file has: 1\n  terminal 3 is only in the table\nNow possible: 2\n"
    expect compared(arrival + arrival + departure).starts_with(start)
    expect compared(arrival + departure + departure).starts_with(start)
  })
}

test "a spreadsheet's untidy timetable is compared in full" with scenarios {
  with_example(() => {
    flights = """
      Time,Direction,Airline,Flight,Terminal,Note
      2027-10-31T01:30+01:00,arrival,BA,1401,5,"late, from Glasgow"
      2027-10-31T01:30+01:00,arrival, ba ,1400,5,
      ,,,,,
      2027-10-31T01:20+00:00,departure,BA,2,5,
      2027-10-31T01:15+00:00,departure,BA,1,5,
      2027-10-31T01:15+00:00,departure,BA,1,5,
      2027-10-31T01:14+00:00,departure,BA,3,5,
      2027-10-31T01:30+00:00,departure,BA,4,5,
      2027-09-15T23:30+01:00,arrival,AA,100,3,
      2027-09-16T01:10+01:00,departure,BA,15,5,
      """
    write_file("timetable", "{flights}\n".replace("\n", "\r\n"))
    expect run_command("compare table order timetable") == printed("""
      Now possible: 6
        2027-10-31 BA-1401@5 BA-1@5, 01:30 to 01:15 (45 min): old 60 min (within-5), new 45 min (ba-shuttle)
        2027-10-31 BA-1401@5 BA-1@5, 01:30 to 01:15 (45 min): old 60 min (within-5), new 45 min (ba-shuttle)
        2027-10-31 BA-1400@5 BA-1@5, 01:30 to 01:15 (45 min): old 60 min (within-5), new 45 min (ba-shuttle)
        2027-10-31 BA-1400@5 BA-1@5, 01:30 to 01:15 (45 min): old 60 min (within-5), new 45 min (ba-shuttle)
        2027-10-31 BA-1401@5 BA-2@5, 01:30 to 01:20 (50 min): old 60 min (within-5), new 45 min (ba-shuttle)
        2027-10-31 BA-1400@5 BA-2@5, 01:30 to 01:20 (50 min): old 60 min (within-5), new 45 min (ba-shuttle)
      Now too tight: 1
        2027-09-15 AA-100@3 BA-15@5, 23:30 to 01:10 (100 min): old 90 min (3-to-5), new 105 min (train-closed)
      Equally specific rows that disagree: 1
        120 min (summer-works) over 105 min (train-closed), as on 2027-08-15 OTHER-1@3 OTHER-1@5
      """)
  })
}
