# Reviews

## 2027-01-09, at 03f1833
One bug, which is about speed. No wrong answer was found for files that are written as README.md says.

### What was tried
- All four commands against a separate brute-force model, on 4,000 generated tables and schedules. They had shared names, repeated rows, ties, shuffled tables, overnight connections, 24:00, mixed offsets, a leap day and the years 1 and 9999. Every answer agreed.
- About 80 spellings of times, dates, minutes and ranges, and odd names.
- Files with stray quotes, other line endings and encodings, and their content twice. Files cut at every byte, piped in, swapped or reached through a link, and the program itself run through a link.
- Tables of up to 70,000 rows, and 210 days of 1,300 flights whose times or numbers change by weekday, month or day.

### Bug: a standard row of 9999 minutes stalls `compare` and `season`, even if no connection gets that time
**Input.** The table has a row for each pair of terminals, one exception, and last the standard row that every table needs. That row says 9999, for "no connection unless it's listed above". Neither lookup ever gives it to one of the 1,300 daily flights. This script writes the files, and the order is example/order.txt.

```python
head = "name,arrival_terminal,arrival_airline,arrival_flights,departure_terminal,departure_airline,departure_flights,first_date,last_date,minutes"
rows = [f"{a}-to-{d},{a},,,{d},,,,,{60 if a == d else 90}" for a in "2345" for d in "2345"]
for minutes in 90, 9999:
    print(head, *rows, "ba-shuttle,5,BA,1-99,5,BA,,,,45", f"standard,,,,,,,,,{minutes}", sep="\n", file=open(f"table-{minutes}.csv", "w"))
flights = [(f"{way},BA,{n},{2 + n % 4}", f"{5 + n // 36:02}:{n * 7 % 60:02}+01:00") for way in ("arrival", "departure") for n in range(1, 651)]
print("direction,airline,flight,terminal,time", *(f"{f},2027-06-{d:02}T{t}" for d in range(1, 31) for f, t in flights), sep="\n", file=open("june.csv", "w"))
print("direction,airline,flight,terminal,first_date,last_date,days,time", *(f"{f},2027-03-28,2027-10-23,1234567,{t}" for f, t in flights), sep="\n", file=open("summer.csv", "w"))
```

**The right answer** is the same report as with a standard row of 90, in seconds. The owner's tables do use 999 and 9999 for "no connection", and the owner has already called it a fault when one such row stalled a month's comparison.

**What it did.** It printed the same report, byte for byte, but took minutes. These are two runs of each.

| Command | table-90.csv | table-9999.csv |
|-|-|-|
| `compare` with june.csv (900 connections) | 1 to 4 s | 254 to 323 s |
| `season` with summer.csv (6,300 connections) | under 1 s | 53 to 81 s |

With 600 more rows in the table, the month went from 4 s to 184 s, and the season from 6 s to 207 s. With 999 in place of 9999, they took 23 s and 50 s.

The standard row does cover every connection, so this keeps to the letter of "a long time costs only in line with the connections that its row covers". But here it changes no answer, and the slowest long time in README.md takes 5 seconds.

### For the owner to decide
Each of these was tried, with the example's table unless it says otherwise. Those that could hide a connection come first, and all exit with 0.
1. **Should a time zone's name after the offset be refused?** It's accepted and ignored, and no document says so. A daily arrival of BA-1403@5 at `08:00+01:00[Europe/London]` from 2027-10-25 to 2027-11-07 keeps +01:00 after the clocks change. With BA-117@5 leaving at 08:45 local time, `season` finds 6 connections now possible. Written as two lines, as README.md asks, there are 14.
2. **Should a timetable or schedule with no departures, or no arrivals, get a warning?** With just the example timetable's two arrivals, as in a file that was cut short, `compare` says that nothing becomes possible or too tight, and gives no warning.
3. **Is README.md's warning about UTC enough?** AA-100@3 at `2027-06-01T00:30+01:00` to BA-175@5 at 02:10 is now too tight. With the same instants written at `+00:00`, it isn't listed.
4. **Should a file have to end with a line break?** Without its last two bytes, the table gives a standard time of 7 minutes, not 75. Some editors leave the last line break out, so this would refuse some good files.
5. **Should a quoted cell with a line break always be refused?** Stray quotes can still swallow a flight if the second one is on a row that's a cell short. Add two note columns to the example's timetable, end one row with `,,"` and the next with `,"`, and that next flight is lost without a word.
6. **What should rows with one name and different minutes show?** This is NOTES.md's open question. With `summer-works` and `train-closed` both named `works`, `season` prints two groups, of 13 and 7, where the ticket asks for one. Those counts still have to be added by hand. With tied rows of 105 and 50 minutes under one name, `lookup` shows only the 105.
7. **Does the promise of speed cover flights that never recur?** NOTES.md says that `season` takes no longer than `compare` for 210 days. With new flights every day it took 27 s and 2.6 GB, against 19 s and 0.6 GB, much as README.md warns. With flights that change by weekday, or times that change by month too, it was well ahead.

## 2027-01-09, at 1f124f7
A second look at the same code, where the review above didn't look. One small bug, again about speed, and no wrong answer for files that are written as README.md says. The bug above is still open.

### What was tried
- The time that `season` takes against `compare`, on tables with a row for each day, every other day, each weekend or each departure. On the table below, `season`'s periods written out were exactly `compare`'s 1.8 million connections.
- `journeys` and `compare` on tables of up to 4,000 rows for a single airline, and of 10,000 to 70,000 rows for 100 airlines.
- The C code's process killed during a run (exit code 101, and no report), and a run paused for 40 seconds (the same report). Runs were also interrupted, held to one core, and started eight at once.
- The program moved, renamed, run from the PATH, and run with no environment or with its input closed. Without its .foreign folder it exits with 2, and says what's missing.
- Cells that look like something else, such as hours and minutes for minutes, a range of times for a time, `+1` for the next day, and a name that ends in a no-break space. Also a code of 3 MB.

### Bug: `season` is slower than `compare` if the table's rows change from day to day
**Input.** Building works take place every other day of the summer, so they have a row for each date and terminal, at the top of the table. There are 600 rows, and 1,300 flights that are the same on all 210 days. This script writes the files, and the order is example/order.txt.

```python
from datetime import date, timedelta
days = [date(2027, 3, 28) + timedelta(n) for n in range(210)]
head = "name,arrival_terminal,arrival_airline,arrival_flights,departure_terminal,departure_airline,departure_flights,first_date,last_date,minutes"
works = [f"works,{t},,,,,,{day},{day},120" for day in days[::2] for t in "2345"]
others = [f"feeder,,BA,{n},,BA,,,,45" for n in range(1, 164)]
pairs = [f"{a}-to-{d},{a},,,{d},,,,,{60 if a == d else 90}" for a in "2345" for d in "2345"]
print(head, *works, *others, *pairs, "standard,,,,,,,,,90", sep="\n", file=open("works.csv", "w"))
flights = [(f"{way},BA,{n},{2 + n % 4}", f"{5 + n // 36:02}:{n * 7 % 60:02}+01:00") for way in ("arrival", "departure") for n in range(1, 651)]
print("direction,airline,flight,terminal,time", *(f"{f},{day}T{t}" for day in days for f, t in flights), sep="\n", file=open("written.csv", "w"))
print("direction,airline,flight,terminal,first_date,last_date,days,time", *(f"{f},{days[0]},{days[-1]},1234567,{t}" for f, t in flights), sep="\n", file=open("summer.csv", "w"))
```

**The right answer** is that `season` with summer.csv takes no longer than `compare` with written.csv. The season's ticket asks for that at just this size, and it's NOTES.md's last rule. README.md makes an exception only for flights that don't recur, and these all do.

**What it did.** In five runs of each, taken in turn, `season` took 14.9 to 19.6 s and `compare` took 11.9 to 12.4 s. README.md gives under 3 s for a season of this size. The report is right, so only seconds are lost. `season` was also slower on two other such tables, but it was ahead with a row for each weekend, and with the dated rows below the general ones.

### For the owner to decide
The first three use the example's table and schedule, where `season` finds 21 connections now possible and 20 now too tight. Each exits with 0, and gives no warning.
1. **Should minutes with a leading zero be refused?** A table that has hours and minutes, as in `0130` and `0200`, is read as 130 and 200 minutes. With the whole table written that way, nothing is now too tight.
2. **Should an offset that no other flight has that day get a warning?** With BA-1403's `08:00+01:00` mistyped as `08:00-01:00`, nothing is now possible. The same goes for `08:00-09:00`, which looks like a range of times.
3. **Should the warning about codes go by side?** With BA spelled BAW on every departure, as when arrivals and departures come from different systems, nothing is now possible. BA still counts as found, since an arrival has it. That's the rule that was asked for, but it hides the kind of mismatch that the warning is for.
4. **Will a table have thousands of rows for one airline?** README.md warns that overlapping rows are slow, but its longest time for them is 14 s, and twice the rows take 7 to 10 times as long. Start with a row for BA to BA, add one for each of BA's arrivals 1 to 2000 and each of its departures 1 to 2000, and end with the standard row. `journeys` took 120 s to print one example for each. With half as many rows it took 12 to 18 s.
5. **Will a table have tens of thousands of rows?** With 70,000 rows that each name both terminals and both airlines, `journeys` took 76 s, and `compare` took 48 s for the example's six flights. With 20,000 rows they took 6 s and 3 s.
