# Notes

## Open questions
None.

## Rules that must always hold
1. My connection gets the time of the most specific row that covers it, by the declared order. An exception is never buried under a more general row.
2. Shuffling the table never changes the new answer.
3. If equally specific rows disagree, I'm told, and the longer time applies.
4. A connection with exactly the required minutes is allowed, and one with a minute less isn't.
5. Every exception whose time the old order concealed gets an example journey, and the example really shows it.
6. The comparison lists every connection that becomes possible or too tight, and no other, however long the times are.
7. The old answer is the C lookup's: the first row that matches.
8. If the table names a terminal or an airline on a side where no flight has it, `compare` and `season` tell me.
9. Writing a range that leaves nothing out, in place of an empty cell, never changes any output.
10. Writing out the periods that `season` prints gives exactly the connections that `compare` lists for the schedule written out, each once, with the same rows and times.
11. Shuffling the schedule's lines, or splitting one into several that give the same flights, never changes the report.
12. Giving rows the same name never changes the minutes that either lookup gives a journey.
13. No quote in a file can silently lose a row.

## Other rules
- A narrower range is as specific as a wider one, unless the wider one leaves nothing out. So flights 100-109 and flights 100-199 are equally specific.
- One more important field beats any number of lesser ones.
- An overnight connection has the local date of its arrival.
- Every arrival pairs with every departure at or after it. The timetable has no routes or aircraft, so a flight back to where the passenger came from counts too.
- The program isn't told the airport's time zone, and refuses times that end in Z or -00:00. One that ends in +00:00 is taken for local time.
- If equally specific rows give the same time, that isn't reported, and the one whose name sorts first is shown.
- Rows of one name may give different minutes, and then a period in `season` ends where the time changes.
- Equally specific rows with the same name and time both apply where they overlap. So each gets its own lines as a concealed exception and in ties, even if their examples are the same journey.
- A buried exception with the same time as the row that buried it gets no example, since nothing changes.
- `journeys`, `compare` and `season` report every tie in the table, even one that other rows settle or that no flight meets. Rows that share a name can tie with each other. `lookup` reports just the rows that tie with the one that applies, with one line for each name.
- A row names its flights or dates if its range leaves anything out, as even 2-9999 does. Just one of the two dates is enough for that.
- 999 and 9999 are ordinary minutes, so a connection that they make too tight is listed even if it departs days later. A long time costs only in line with the connections that it changes. Where its row covers none, a month's comparison takes at most twice as long as without it. Where other rows keep it from every connection in both lookups, as with a standard row below every pair of terminals, `compare` and `season` take at most three times as long as with 90, as long as the flights recur.
- An example uses the lowest flight numbers of the free range that was found, on its day nearest to 2027-01-01. Its flights needn't be in any timetable. If the table uses the code OTHER, the stand-in is OTHER2, and so on.
- Terminals and airlines are ASCII letters and digits, in either case. Apart from that they have to be spelled alike in both files, so T5 isn't 5. ANY or ALL in the table is just another code.
- In `compare`'s warning, a terminal is only in the timetable if the table has it on neither side. Each code is listed once at most, in capitals, with terminals before airlines and each kind in ASCII order, whatever the side. The section is left out if it would be empty.
- Flight numbers are from 1 to 9999, with no letter after them. Times are whole minutes, in the years 0 to 9999, both locally and in UTC. 24:00 has the next day's date. The minutes have to be written, even if they're 00.
- A CSV file's columns may be in any order. An unknown one is refused in the table, where it could be a condition, and ignored in the timetable and the schedule. Spaces around a cell and rows of empty cells are ignored. Any other row needs a cell for each column, and a column that's used can't be repeated.
- Files are UTF-8. A lone CR in a quoted cell counts as a line break.
- In the order's file, blank lines and anything after a # are ignored.
- The first mistake in a file stops the command, and nothing is printed but the message.
- Ties are listed by the longer row's name, then the shorter row's, and then in the ASCII order of their lines. Shuffling the table changes neither their order nor their examples.
- Concealed exceptions are listed in the table's order, and connections by the time of arrival and then of departure. Connections with the same two times keep the timetable's order. A flight that's in the timetable twice has its connections listed twice.
- A schedule's `time` is anything that can follow the T in a timetable, so `0800+0100` will do. A line's dates and days are those before the T. So 24:00 on Tuesdays is 00:00 on Wednesdays, both in the report and when two lines are checked for the same flight.
- A schedule's 731 days go by `first_date` and `last_date` as they're written, both included, even if no flight is on them. The line that takes it past the limit is the one that's named.
- If two lines of a schedule give the same flight, the message has the earliest local date on which the later line repeats one.
- Two lines that give one departure at the same instant, on different local dates, are accepted. That takes offsets 24 hours apart, such as -10:00 and +14:00. `compare` lists such a connection twice, so `season` counts it twice, and shows the repeated dates in periods of their own.
- `season` prints the sections on codes and ties just as `compare` does, so it calls the schedule "the timetable" there.
- `season` puts the largest group first, and equal ones go by the old row's name and then the new row's, in the order of ties' names. If those are the same too, the shorter old time comes first, and then the shorter new time. A group's lines are sorted by what they show, from left to right: codes in ASCII order, and numbers, times and dates by value.
- For 210 days of 1,300 flights and 600 rows, `season` takes no longer than `compare` does on the schedule written out, however often the rows change. That's only promised for flights that recur.
