# Reviews

## 2027-01-09, at 03f1833
One bug, which is about speed. No wrong answer was found for files that are written as README.md says.

### What was tried
- All four commands against a separate brute-force model, on 4,000 generated tables and schedules. They had shared names, repeated rows, ties, shuffled tables, overnight connections, 24:00, mixed offsets, a leap day and the years 1 and 9999. Every answer agreed.
- About 80 spellings of times, dates, minutes and ranges, and odd names.
- Files with stray quotes, other line endings and encodings, and their content twice. Files cut at every byte, piped in, swapped or reached through a link, and the program itself run through a link.
- Tables of up to 70,000 rows, and 210 days of 1,300 flights whose times or numbers change by weekday, month or day.

### Bug: a standard row of 9999 minutes stalls `compare` and `season`, even if no connection gets that time
**Input.** The table has a row for each pair of terminals, one exception, and last the standard row that every table needs. That row says 9999, for "no connection unless it's listed above". Neither lookup ever gives it to one of the 1,300 daily flights. This script writes the files, and the order is example/order.txt.

```python
head = "name,arrival_terminal,arrival_airline,arrival_flights,departure_terminal,departure_airline,departure_flights,first_date,last_date,minutes"
rows = [f"{a}-to-{d},{a},,,{d},,,,,{60 if a == d else 90}" for a in "2345" for d in "2345"]
for minutes in 90, 9999:
    print(head, *rows, "ba-shuttle,5,BA,1-99,5,BA,,,,45", f"standard,,,,,,,,,{minutes}", sep="\n", file=open(f"table-{minutes}.csv", "w"))
flights = [(f"{way},BA,{n},{2 + n % 4}", f"{5 + n // 36:02}:{n * 7 % 60:02}+01:00") for way in ("arrival", "departure") for n in range(1, 651)]
print("direction,airline,flight,terminal,time", *(f"{f},2027-06-{d:02}T{t}" for d in range(1, 31) for f, t in flights), sep="\n", file=open("june.csv", "w"))
print("direction,airline,flight,terminal,first_date,last_date,days,time", *(f"{f},2027-03-28,2027-10-23,1234567,{t}" for f, t in flights), sep="\n", file=open("summer.csv", "w"))
```

**The right answer** is the same report as with a standard row of 90, in seconds. The owner's tables do use 999 and 9999 for "no connection", and the owner has already called it a fault when one such row stalled a month's comparison.

**What it did.** It printed the same report, byte for byte, but took minutes. These are two runs of each.

| Command | table-90.csv | table-9999.csv |
|-|-|-|
| `compare` with june.csv (900 connections) | 1 to 4 s | 254 to 323 s |
| `season` with summer.csv (6,300 connections) | under 1 s | 53 to 81 s |

With 600 more rows in the table, the month went from 4 s to 184 s, and the season from 6 s to 207 s. With 999 in place of 9999, they took 23 s and 50 s.

The standard row does cover every connection, so this keeps to the letter of "a long time costs only in line with the connections that its row covers". But here it changes no answer, and the slowest long time in README.md takes 5 seconds.

### For the owner to decide
Each of these was tried, with the example's table unless it says otherwise. Those that could hide a connection come first, and all exit with 0.
1. **Should a time zone's name after the offset be refused?** It's accepted and ignored, and no document says so. A daily arrival of BA-1403@5 at `08:00+01:00[Europe/London]` from 2027-10-25 to 2027-11-07 keeps +01:00 after the clocks change. With BA-117@5 leaving at 08:45 local time, `season` finds 6 connections now possible. Written as two lines, as README.md asks, there are 14.
2. **Should a timetable or schedule with no departures, or no arrivals, get a warning?** With just the example timetable's two arrivals, as in a file that was cut short, `compare` says that nothing becomes possible or too tight, and gives no warning.
3. **Is README.md's warning about UTC enough?** AA-100@3 at `2027-06-01T00:30+01:00` to BA-175@5 at 02:10 is now too tight. With the same instants written at `+00:00`, it isn't listed.
4. **Should a file have to end with a line break?** Without its last two bytes, the table gives a standard time of 7 minutes, not 75. Some editors leave the last line break out, so this would refuse some good files.
5. **Should a quoted cell with a line break always be refused?** Stray quotes can still swallow a flight if the second one is on a row that's a cell short. Add two note columns to the example's timetable, end one row with `,,"` and the next with `,"`, and that next flight is lost without a word.
6. **What should rows with one name and different minutes show?** This is NOTES.md's open question. With `summer-works` and `train-closed` both named `works`, `season` prints two groups, of 13 and 7, where the ticket asks for one. Those counts still have to be added by hand. With tied rows of 105 and 50 minutes under one name, `lookup` shows only the 105.
7. **Does the promise of speed cover flights that never recur?** NOTES.md says that `season` takes no longer than `compare` for 210 days. With new flights every day it took 27 s and 2.6 GB, against 19 s and 0.6 GB, much as README.md warns. With flights that change by weekday, or times that change by month too, it was well ahead.
