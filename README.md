# Minimum Time to Connect

A **minimum connection time** is the least time that an airport allows for changing from an arriving flight to a departing one. A connection with a shorter gap is too tight to be offered. The airport keeps these times in a table, which has a standard time and exceptions by terminal, airline, flight number and date.

The airport's older lookup, written in C (in legacy/), gives a connection the time of the first row that matches. So a general row can bury an exception that comes after it. The new lookup gives it the time of the most specific row, going by a declared order of which fields matter most. If equally specific rows disagree, that's reported as a tie, and the longer time applies.

`mct` shows what the switch would change. Its main job is to list the connections in a timetable or a season that become possible or too tight. It calls the C code, in a sandbox, for the old answers.

## Building it
You need Stet and a C compiler. Run this, and the examples below, in the project's top folder.

    $ stet build -o tmp/mct

That writes the program tmp/mct, and the folder tmp/mct.foreign, which has to stay beside it.

## Comparing a timetable
`compare` takes the table, the order and a timetable, which are described under [The files](#the-files). It lists the connections that one lookup allows and the other doesn't, and then the table's ties.

    $ tmp/mct compare example/table.csv example/order.txt example/timetable.csv
    Now possible: 1
      2027-08-20 BA-1403@5 BA-117@5, 08:00 to 08:45 (45 min): old 60 min (within-5), new 45 min (ba-shuttle)
    Now too tight: 1
      2027-08-20 AA-100@3 BA-175@5, 07:30 to 09:00 (90 min): old 90 min (3-to-5), new 120 min (summer-works)
    Equally specific rows that disagree: 1
      120 min (summer-works) over 105 min (train-closed), as on 2027-08-15 OTHER-1@3 OTHER-1@5

A flight is written as AIRLINE-NUMBER@TERMINAL, and OTHER stands for any airline or terminal that the table doesn't mention. So the first connection above is from BA 1403 to BA 117, within terminal 5, with a gap of 45 minutes. The old lookup asked for 60 minutes, by the row named `within-5`. The new one asks for 45, by `ba-shuttle`, and exactly the required minutes are enough.

Every arrival is paired with every departure at or after it. The timetable has no routes, so a flight back to where the passenger came from counts too.

### If the files spell a code differently
Terminals and airlines have to be spelled alike in both files, apart from capitals, so T5 isn't 5. A row with a code that no flight has covers nothing, so `compare` then begins with a warning. With T3 and T5 in the example's timetable, it prints this:

    Codes that only one file has: 4
      terminal 3 is only in the table
      terminal 5 is only in the table
      terminal T3 is only in the timetable
      terminal T5 is only in the timetable

It lists the terminals and airlines that the table names and no flight has. It also lists the terminals that only the timetable has, unless the table names no terminal at all. An airline that's only in the timetable isn't listed, as most have no exceptions.

If the table names a code on one side, and flights have it only on the other, its line says which side is missing. With BA spelled BAW on the example's departures, the line is `departure airline BA is only in the table`.

## Comparing a season
`season` takes a schedule in place of the timetable. It has the sections and counts that `compare` prints for the schedule written out day by day, but it gathers the connections that recur.

    $ tmp/mct season example/table.csv example/order.txt example/schedule.csv
    Now possible: 21
      old 60 min (within-5), new 45 min (ba-shuttle): 21
        BA-1403@5 BA-117@5, 08:00 to 08:45 (45 min): 2027-08-02 to 2027-08-17, days 12345..
        BA-1403@5 BA-117@5, 08:00 to 08:45 (45 min): 2027-08-19 to 2027-08-31, days 12345..
    Now too tight: 20
      old 90 min (3-to-5), new 120 min (summer-works): 13
        AA-100@3 BA-175@5, 07:30 to 09:00 (90 min): 2027-08-02 to 2027-08-30, days 1.3.5..
      old 90 min (3-to-5), new 105 min (train-closed): 7
        AA-100@3 BA-175@5, 07:30 to 09:00 (90 min): 2027-09-01 to 2027-09-15, days 1.3.5..
    Equally specific rows that disagree: 1
      120 min (summer-works) over 105 min (train-closed), as on 2027-08-15 OTHER-1@3 OTHER-1@5

There's a group for each pair of old name and new name, with its count over all dates. If rows with one name give different times, each time has its own groups, so that a heading is true of every connection under it. In a group, connections with the same two flights, clock times and gap are one recurring connection, which gets a line for each of its periods. Dates and days are those of the arrival.

A period starts at the earliest date that isn't yet shown, and ends at the latest one that leaves no hole. Its days are the weekdays that its dates fall on, and a hole is a date on one of those days that the connection doesn't have. Above, only Wednesday the 18th is missing. A period of one date is just that date.

## Looking into the table
`journeys` needs no flights. It builds an example journey for each exception and each row that concealed it with a different time.

    $ tmp/mct journeys example/table.csv example/order.txt
    Concealed by the old order: 3
      2027-01-01 BA-1300@5 BA-1@5: old 60 min (within-5), new 45 min (ba-shuttle)
      2027-06-01 OTHER-1@3 OTHER-1@5: old 90 min (3-to-5), new 120 min (summer-works)
      2027-09-01 OTHER-1@3 OTHER-1@5: old 90 min (3-to-5), new 105 min (train-closed)
    Equally specific rows that disagree: 1
      120 min (summer-works) over 105 min (train-closed), as on 2027-08-15 OTHER-1@3 OTHER-1@5

`lookup` gives both answers for one journey, such as one of those.

    $ tmp/mct lookup example/table.csv example/order.txt 2027-08-15 OTHER-1@3 OTHER-1@5
    old: 90 min (3-to-5)
    new: 120 min (summer-works)
    tie: 105 min (train-closed) is equally specific, but the longer time applies

## The files
### The table
The table ([example](example/table.csv)) is CSV, and has all ten of these columns and no others, in any order.

| Column | What it holds |
|-|-|
| `name` | The row's name, which reports show. |
| `arrival_terminal`, `departure_terminal` | A terminal, in ASCII letters and digits, such as `5` or `2E`. |
| `arrival_airline`, `departure_airline` | An airline, in ASCII letters and digits, such as `BA`. |
| `arrival_flights`, `departure_flights` | A flight number from 1 to 9999, such as `117`, or a range, such as `100-199`. |
| `first_date`, `last_date` | The first and last dates on which the row holds, such as `2027-06-01`. A connection has the local date of its arrival, even if it's overnight. |
| `minutes` | The minimum connection time. |

Every row needs a name and its minutes. The other cells are its conditions. An empty one covers anything, and a range includes both ends. A word such as ANY or ALL is just another code. The table needs a standard row, which has no conditions.

A range that leaves nothing out counts as an empty cell. That's flights `1-9999`, or dates whose first is empty or `0000-01-01` and whose last is empty or `9999-12-31`.

Write plain minutes, such as `90`. `0130` is refused, as is any number of two or more digits that begins with 0, but `130` is 130 minutes. 999 and 9999 are ordinary minutes too, so a connection that they make too tight is listed even if it departs days later.

An exception that takes several rows can give them all one name, wherever they are in the table. Names are the same only if they're spelled exactly alike, capitals included. Each row still covers its own journeys, is as specific as its own cells make it, and has its own place in the old lookup.
- `season` gathers their connections in one group, and a period runs on where one row takes over from another, as long as they give the same time.
- `lookup` prints one tie line for each name. If its tied rows give different times, the line has the longest.
- Concealed exceptions and ties still have a line for each pair of rows.

### The order
The order is a text file that lists each of the seven fields on a line of its own, starting with the one that matters most. Blank lines and anything after a # are ignored. The [example](example/order.txt) has them in this order:

    departure_flights
    arrival_flights
    departure_airline
    arrival_airline
    departure_terminal
    arrival_terminal
    dates

A row names a field if it has a condition there, and either of its two dates is enough for `dates`. Of two rows that cover a journey, the more specific is the one that names the first field that only one of them names. So one important field beats any number of lesser ones. Rows that name the same fields are equally specific, even if one has flights 100-109 and the other has 100-199.

### The timetable
The timetable ([example](example/timetable.csv)) is CSV, with a row for each flight. Its columns are `direction` (`arrival` or `departure`), `airline`, `flight`, `terminal` and `time`. They may be in any order, and others are ignored.

A time is the airport's local time with its offset from UTC, such as `2027-08-20T08:00+01:00`. One that ends in `Z` or `-00:00` is refused, since it doesn't give the local date. Where the airport's clocks do show UTC, write `+00:00`. **Don't convert a timetable to UTC.** The program isn't told the time zone, so UTC that's written as `+00:00` is taken for local time, and can get the wrong date's rows.

### The schedule
The schedule ([example](example/schedule.csv)) is read by the timetable's rules, and has three more columns. A line stands for a flight on each of its `days` from `first_date` to `last_date`, both included. `days` has digits from 1 (Monday) to 7 (Sunday), in any order and none twice. Dots, zeros and spaces are ignored, so `135`, `1.3.5..` and `1030500` are alike. `time` is what follows the T in a timetable's time, such as `08:00+01:00` or `0800+0100`, so a period across a change of the clocks takes two lines.

A schedule is refused in these cases:
- A line's dates are missing or reversed, or its period has none of its days.
- Two lines give the same direction, airline, flight number, local date and clock time, whatever their terminals and offsets.
- It spans more than 731 days, from its earliest `first_date` to its latest `last_date`.

### Mistakes in a file
A file is refused unless the table has a standard row, the order has each field once, and every cell is in range. In all three CSV files, a row is one line. A quoted cell that has a line break is refused, even in a column that's ignored, since stray quotes may have swallowed a row.

Two kinds of mistake aren't noticed:
- Offsets are taken as written, even if they're mistyped, as with `-01:00` for `+01:00`. A time zone's name after one, such as `[Europe/London]`, is ignored.
- A file that's cut short may still be accepted.

## Exit codes
| Exit code | Meaning |
|-|-|
| 0 | It has answered, even if it reports ties, or codes that only one file has. |
| 2 | An argument or a file is bad, or the folder mct.foreign is missing. The first mistake stops the command, and nothing is printed but the message. |
| 3 | Its output is incomplete, as when the disk is full. Don't use what was written. |
| 101 | It stopped because of a bug, or because the C code's process was lost. |
| 141 | Whatever was reading its output stopped early, as `head` does. |

## How long it takes
These times were measured by hand, for 1,300 flights a day and rows that mostly name both airlines.

| Job | 600 rows | 2,000 rows |
|-|-|-|
| `compare` on a month | under 1 second | 2 seconds |
| `season` on 210 days | 2 seconds | 4 seconds |
| `season` on 731 days, in about 300 MB | 4 seconds | 10 seconds |

`compare` takes twelve times as long for a year as for a month. `season` is the quicker of the two, but only for flights that recur. With new flight numbers every day, each takes about 5 seconds for 210 days, and `season` needs 450 MB.

A long time, such as 999 or 9999 for "no connection", costs little unless it changes connections, though it took up to six times as long as 90 with new flight numbers every day. If it applies to a whole terminal, a month can have two million lines, which take 5 seconds and 500 MB.

Many rows that overlap make `journeys`, `compare` and `season` much slower. `journeys` usually takes under a second for 2,000 rows, but **it can take minutes on 4,000 overlapping rows, and over a minute on 70,000 rows.**

## What's proved
The compiler has proved that the statements below hold for every table, order, journey and timetable. They have three limits:
- They start once the files have been read, and stop before the answers are sorted, counted and printed.
- They take the old answer to be the first matching row. That the C code returns that row is only tested. `compare` and `season` rely on it too, as they only ask the C code about the connections that would then change.
- They say that an answer is right, and not that a command will finish, or how soon.

**The new time**
- A row covers a journey just when the journey fits every cell that's filled in.
- Only filled-in cells make a row more specific, and a range only does if it leaves out some flight number or date.
- Every journey gets the time of the most specific row that covers it. Whatever the declared order, an exception never loses to a row that names only some of its fields.
- Among equally specific rows, the longest time applies.
- Shuffling the table changes neither the new time nor the name that's shown with it.
- Renaming rows changes neither the old time nor the new, even if they then share a name.

**Ties and concealed exceptions**
- `lookup` finds the rows that cover the journey and are as specific as the one that applies, but give a shorter time. It gives each of their names once, in order, with the longest of that name's tied times, and gives no other name.
- `journeys`, `compare` and `season` find every pair of equally specific rows that share a journey and give different times, once each, and no other pair.
- A tie's example is a journey that both rows cover, and on which the longer row applies. It's left out only if there's no such journey.
- If the old lookup stops at one row, but another applies and gives a different time, `journeys` finds just one example for that pair of rows. Every example really shows that.
- The search among flight numbers and dates for an example always ends.

**`compare`**
- It finds every connection that one lookup allows and the other doesn't, once each, and no other, however long the times are. Each has the right gap, and the right old and new times.
- A connection becomes possible if its gap is at least the new time and less than the old. It becomes too tight if its gap is at least the old time and less than the new. So exactly the required minutes are enough.
- It finds each terminal and airline that the table names on a side where no flight has it. It gives the side just when flights have the code on the other. If the table names any terminal, it also finds each terminal that only the timetable has. It finds no other codes, and those of each kind come once each, in ASCII order.

**`season`** uses `compare`'s searches on the schedule written out, and what's proved of them holds even though it asks the C code less often. Its own steps are proved one by one, but **it's only tested that they add up to the connections that `compare` lists.**
- The dates for a schedule's line are just those in its period that fall on its days, once each. Making a flight for each date is part of reading the file.
- Each connection is put in the group for its section, names and times. There it's filed by its arrival's date, under its own flights, clock times and gap, and nowhere else.
- A recurring connection's periods have each of its dates exactly as often as it was found, and no other date.
- Unless a date was found twice, each period starts on one of the dates, ends at the latest that leaves no hole, and has just the weekdays that its dates fall on.

## What's only tested
- The C code returns the first matching row. As the program runs, it stops with exit code 101 if the C code finds no row, or one beyond the table, but it doesn't check the answer further.
- `compare` asks the C code about each connection that it lists, and `season` asks just once for each old row that it shows.
- The files are read correctly. That includes turning a local time and its offset into a date and an instant, and reading an empty cell and a range that leaves nothing out as the same thing.
- No quote can lose a row.
- A bad schedule is refused, and shuffling or splitting its lines doesn't change the report.
- A report prints all that was found, with the right words and counts and in the right order, and the exit codes are right.
- The expected journey is chosen as an example, and shuffling the table doesn't change a tie's. The expected row is named if equally specific ones give the same time.
- A row's time only costs lookups of the connections that get it. A long time whose row covers no connection at most doubles the time that a month takes. One that other rows keep from every connection in both lookups at most trebles the time of `compare` and `season` against 90 minutes, as long as the flights recur.
- `season` takes no longer than `compare` on 210 days of 1,300 flights that recur and 600 rows, even if the rows change every day.
- Each command as a whole finishes, and doesn't crash.

## Working on it
`stet prove --thorough` checks the proofs, and `stet test --thorough --scripts` runs all of the tests. [NOTES.md](NOTES.md) has the rules that must always hold, and the finer ones that this page leaves out. The top of src/compare.stet explains the search for changes.
- Each module's own tests are beside it in src/.
- src/commands/ tests whole commands, with a file for each subject. Some of its tests compare a command's output with a plain model's (src/model_*.tests), on generated files with values from the ends of every range.
- test/large.py checks the built program against a separate Python version on 2,000 rows. It also tries a month of flights, `lookup` on a table of 70,000 rows, and a season of 731 days.
- test/speed.py times runs against each other, and test/run.sh checks exit codes.
