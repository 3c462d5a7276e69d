# Minimum Time to Connect

An airport's older C lookup (in legacy/) gives a connection the minimum time of the first row that matches, so later exceptions can be buried. `mct` replaces that with a declared order of which fields matter most, and shows what changes. It calls the C code, in a sandbox, for the old answers.

Build it with `stet build`, which needs a C compiler. That writes tmp/main, and the folder tmp/main.foreign, which has to stay beside it.

`journeys` builds an example for each exception and each row that concealed it. A flight is written as AIRLINE-NUMBER@TERMINAL, and OTHER stands for any airline or terminal that the table doesn't mention.

    $ tmp/main journeys example/table.csv example/order.txt
    Concealed by the old order: 3
      2027-01-01 BA-1300@5 BA-1@5: old 60 min (within-5), new 45 min (ba-shuttle)
      2027-06-01 OTHER-1@3 OTHER-1@5: old 90 min (3-to-5), new 120 min (summer-works)
      2027-09-01 OTHER-1@3 OTHER-1@5: old 90 min (3-to-5), new 105 min (train-closed)
    Equally specific rows that disagree: 1
      120 min (summer-works) over 105 min (train-closed), as on 2027-08-15 OTHER-1@3 OTHER-1@5

`lookup` gives both answers for one journey, such as one of those.

    $ tmp/main lookup example/table.csv example/order.txt 2027-08-15 OTHER-1@3 OTHER-1@5
    old: 90 min (3-to-5)
    new: 120 min (summer-works)
    tie: 105 min (train-closed) is equally specific, but the longer time applies

`compare` lists a timetable's connections that one lookup allows and the other doesn't.

    $ tmp/main compare example/table.csv example/order.txt example/timetable.csv
    Now possible: 1
      2027-08-20 BA-1403@5 BA-117@5, 08:00 to 08:45 (45 min): old 60 min (within-5), new 45 min (ba-shuttle)
    Now too tight: 1
      2027-08-20 AA-100@3 BA-175@5, 07:30 to 09:00 (90 min): old 90 min (3-to-5), new 120 min (summer-works)
    Equally specific rows that disagree: 1
      120 min (summer-works) over 105 min (train-closed), as on 2027-08-15 OTHER-1@3 OTHER-1@5

If the two files spell a code differently, its rows cover no flight, so `compare` begins with a warning. With T3 and T5 in the example's timetable, that's:

    Codes that only one file has: 4
      terminal 3 is only in the table
      terminal 5 is only in the table
      terminal T3 is only in the timetable
      terminal T5 is only in the timetable

It lists the terminals and airlines that the table names and no flight has. It also lists the terminals that only the timetable has, unless the table names no terminal at all. An airline that's only in the timetable isn't listed, as most have no exceptions.

If the table names a code on one side, and flights have it only on the other, its line says which side is missing. With BA spelled BAW on the example's departures, that's:

    Codes that only one file has: 1
      departure airline BA is only in the table

`season` compares a whole season from its schedule. It has the sections and counts that `compare` prints for the schedule written out day by day, but gathers the connections.

    $ tmp/main season example/table.csv example/order.txt example/schedule.csv
    Now possible: 21
      old 60 min (within-5), new 45 min (ba-shuttle): 21
        BA-1403@5 BA-117@5, 08:00 to 08:45 (45 min): 2027-08-02 to 2027-08-17, days 12345..
        BA-1403@5 BA-117@5, 08:00 to 08:45 (45 min): 2027-08-19 to 2027-08-31, days 12345..
    Now too tight: 20
      old 90 min (3-to-5), new 120 min (summer-works): 13
        AA-100@3 BA-175@5, 07:30 to 09:00 (90 min): 2027-08-02 to 2027-08-30, days 1.3.5..
      old 90 min (3-to-5), new 105 min (train-closed): 7
        AA-100@3 BA-175@5, 07:30 to 09:00 (90 min): 2027-09-01 to 2027-09-15, days 1.3.5..
    Equally specific rows that disagree: 1
      120 min (summer-works) over 105 min (train-closed), as on 2027-08-15 OTHER-1@3 OTHER-1@5

There's a group for each pair of old name and new name, with its count over all dates. If rows with one name give different times, each time has its own groups, so that a heading is true of every connection under it. In a group, connections with the same two flights, clock times and gap are one recurring connection, which gets a line for each of its periods. Dates and days are those of the arrival.

A period starts at the earliest date that isn't yet shown, and ends at the latest one that leaves no hole. Its days are the weekdays that its dates fall on, and a hole is a date on one of those days that the connection doesn't have. Above, only Wednesday the 18th is missing. A period of one date is just that date.

| Exit code | Meaning |
|-|-|
| 0 | It has answered, even if it reports ties, or codes that only one file has. |
| 2 | An argument or a file is bad, or main.foreign is missing. Nothing is printed but the message. |
| 3 | Its output is incomplete, as when the disk is full. Don't use what was written. |
| 101 | It stopped because of a bug, or because the C code's process was lost. |
| 141 | Whatever was reading its output stopped early, as `head` does. |

## Rows that share a name
An exception that takes several rows can give them all one name, wherever they are in the table. Names are the same only if they're spelled exactly alike, capitals included. Each row still covers its own journeys, is as specific as its own cells make it, and has its own place in the old lookup.
- `season` gathers their connections in one group, and a period runs on where one row takes over from another, as long as they give the same time.
- `lookup` prints one tie line for each name. If its tied rows give different times, the line has the longest.
- Concealed exceptions and ties still have a line for each pair of rows. Ties with the same two names go in the ASCII order of their lines.

## The files
- **The table** ([example](example/table.csv)) is CSV. Each row has a name and its minutes. Write plain minutes, such as `90`: `0130` is refused, as is any number of two or more digits that begins with 0, but `130` is 130 minutes. It may ask for a terminal, an airline and flights (`117` or `100-199`) on either side, and for a first and a last date. An empty cell covers anything, and a range includes both ends. A range that leaves nothing out counts as an empty cell. That's flights `1-9999`, or dates whose first is empty or `0000-01-01` and whose last is empty or `9999-12-31`. The table needs a standard row, which has no conditions.
- **The order** ([example](example/order.txt)) lists all seven fields, starting with the one that matters most. Of two rows that cover a journey, the more specific is the one that names the first field that only one of them names.
- **The timetable** ([example](example/timetable.csv)) is CSV, with a row for each arrival and departure. A time is the airport's local time, with its offset from UTC. One that ends in `Z` or `-00:00` is refused, since it doesn't give the local date. Where the airport's clocks do show UTC, write `+00:00`. **Don't convert a timetable to UTC.** The program isn't told the time zone, so UTC that's written as `+00:00` is taken for local time, and can get the wrong date's rows.
- **The schedule** ([example](example/schedule.csv)) is CSV, and is read by the timetable's rules. A line stands for a flight on each of its `days` from `first_date` to `last_date`, both included. `days` has digits from 1 (Monday) to 7 (Sunday), in any order and none twice. Dots, zeros and spaces are ignored, so `135`, `1.3.5..` and `1030500` are alike. `time` is what follows the T in a timetable's time, so a period across a change of the clocks takes two lines. A schedule is refused if:
  - a line's dates are missing or reversed, or its period has none of its days
  - two lines give the same direction, airline, flight number, local date and clock time, whatever their terminals and offsets
  - it spans more than 731 days, from its earliest `first_date` to its latest `last_date`

In all three CSV files, a row is one line. A quoted cell that has a line break is refused, even in a column that's ignored, since stray quotes may have swallowed a row.

Two kinds of mistake aren't noticed:
- Offsets are taken as written, even if they're mistyped, as with `-01:00` for `+01:00`. A time zone's name after one, such as `[Europe/London]`, is ignored.
- A file that's cut short may still be accepted.

## What's proved
These hold for every table, order, journey and timetable. They have three limits:
- They start once the files have been read, and stop before the answers are sorted, counted and printed.
- They take the old answer to be the first matching row. That the C code returns that row is only tested. `compare` and `season` rely on it too, as they only ask the C code about the connections that would then change.
- They say that an answer is right, and not that a command will finish, or how soon.

**The new time**
- A row covers a journey just when the journey fits every cell that's filled in.
- Only filled-in cells make a row more specific, and a range only does if it leaves out some flight number or date.
- Every journey gets the time of the most specific row that covers it. Whatever the declared order, an exception never loses to a row that names only some of its fields.
- Among equally specific rows, the longest time applies.
- Shuffling the table changes neither the new time nor the name that's shown with it.
- Renaming rows changes neither the old time nor the new, even if they then share a name.

**Ties and concealed exceptions**
- `lookup` finds the rows that cover the journey and are as specific as the one that applies, but give a shorter time. It gives each of their names once, in order, with the longest of that name's tied times, and gives no other name.
- `journeys`, `compare` and `season` find every pair of equally specific rows that share a journey and give different times, once each, and no other pair.
- A tie's example is a journey that both rows cover, and on which the longer row applies. It's left out only if there's no such journey.
- If the old lookup stops at one row, but another applies and gives a different time, `journeys` finds just one example for that pair of rows. Every example really shows that.
- The search among flight numbers and dates for an example always ends.

**`compare`**
- It finds every connection that one lookup allows and the other doesn't, once each, and no other, however long the times are. Each has the right gap, and the right old and new times.
- A connection becomes possible if its gap is at least the new time and less than the old. It becomes too tight if its gap is at least the old time and less than the new. So exactly the required minutes are enough.
- It finds each terminal and airline that the table names on a side where no flight has it. It gives the side just when flights have the code on the other. If the table names any terminal, it also finds each terminal that only the timetable has. It finds no other codes, and those of each kind come once each, in ASCII order.

**`season`** uses `compare`'s searches on the schedule written out. Its own steps are proved one by one, but **it's only tested that they add up to the connections that `compare` lists.**
- The dates for a schedule's line are just those in its period that fall on its days, once each. Making a flight for each date is part of reading the file.
- An old answer that's reused for another connection, to save time, is the first matching row for that one too.
- Each connection is put in the group for its section, names and times. There it's filed by its arrival's date, under its own flights, clock times and gap, and nowhere else.
- A recurring connection's periods have each of its dates exactly as often as it was found, and no other date.
- Unless a date was found twice, each period starts on one of the dates, ends at the latest that leaves no hole, and has just the weekdays that its dates fall on.

## What's only tested
- That the C code returns the first matching row.
- Reading the files. That includes turning a local time and its offset into a date and an instant, and reading an empty cell and a range that leaves nothing out as the same thing.
- That no quote can lose a row.
- That a bad schedule is refused, and that shuffling or splitting its lines doesn't change the report.
- That a report prints all that was found, with the right words and counts and in the right order, and the exit codes.
- Which of the possible journeys is chosen as an example, that shuffling the table doesn't change a tie's, and which row is named if equally specific ones give the same time.
- That a row's time only costs lookups of the connections that get it. A long time that covers none doesn't double the time for a month, and one that other rows keep from every connection doesn't treble it.
- That `season` asks the C code just once for each row, and takes no longer than `compare` on 210 days of 1,300 daily flights, even if the rows change every day.
- That each command as a whole finishes, and doesn't crash.

The tests compare each command's whole output with a plain model's, on generated files with values from the ends of every range, and with names that are shared and that aren't. test/large.py checks the built program against a separate Python version on 2,000 rows, and tries a month of flights, `lookup` on a table of 70,000 rows, and a season of 731 days. test/speed.py times runs against each other. Other tests write out what `season` prints, and check it against `compare`.

## What's checked as it runs
A file is refused unless the table has a standard row, the order has each field once, and every cell is in range. If the C code finds no row, or one beyond the table, the program stops with exit code 101. Its answer isn't checked further.

## Speed
These figures were measured by hand, on rows that mostly name both airlines. With 2,000 rows, `journeys` takes under a second. For a month of 1,300 flights a day, `compare` takes about a second with 600 rows and 3 with 2,000, and a year takes twelve times as long.

**A season** of 210 days, 1,300 flights and 600 rows takes `season` under 3 seconds, where `compare` takes 5 on it written out. With works on every other day, that's 1 second against 5. If few connections change, the two are close. The full 731 days take 8 seconds and 220 MB, or 27 seconds with 2,000 rows. `season` is only meant to be the quicker for flights that recur. With new flight numbers every day, each takes about 5 seconds for the 210 days, and `season` 450 MB.

**A long time,** such as 999 or 9999 for "no connection", costs little unless it changes connections. With every pair of terminals listed and a standard row of 9999, the month takes a tenth of a second and the season a fifth, much as with 90. Larger tables took up to twice as long as with 90, or six times with new flight numbers every day. If a row of 9999 minutes applies to one daily departure, it adds 90,000 lines and under a second. If one of 999 applies to a whole terminal, it makes two million lines, which take 5 seconds and 500 MB.

**Many rows that overlap** make `journeys`, `compare` and `season` much slower. `journeys` takes about 5 seconds for 2,000 rows that each name just one of the two flights, and 14 seconds for 1,000 rows that nearly all tie with each other. **It can take minutes on 4,000 overlapping rows, and over a minute on 70,000 rows.** `compare` takes 2 seconds for that month with 300 rows that each name only a wide range of flights.
