# Notes

## Rules that must always hold
1. My connection gets the time of the most specific row that covers it, by the declared order. An exception is never buried under a more general row.
2. Shuffling the table never changes the new answer.
3. If equally specific rows disagree, I'm told, and the longer time applies.
4. A connection with exactly the required minutes is allowed, and one with a minute less isn't.
5. Every exception whose time the old order concealed gets an example journey, and the example really shows it.
6. The comparison lists every connection that becomes possible or too tight, and no other, however long the times are.
7. The old answer is the C lookup's: the first row that matches.
8. If the table names a terminal or an airline on a side where no flight has it, `compare` and `season` tell me.
9. Writing a range that leaves nothing out, in place of an empty cell, never changes any output.
10. Writing out the periods that `season` prints gives exactly the connections that `compare` lists for the schedule written out, each once, with the same rows and times.
11. Shuffling the schedule's lines, or splitting one into several that give the same flights, never changes the report.
12. Giving rows the same name never changes the minutes that either lookup gives a journey.
13. No quote in a file can silently lose a row.

## Other rules
### Ties and examples
- Equally specific rows that give the same time aren't reported, and the one whose name sorts first is shown. If they share their name too, both apply where they overlap. So each gets its own lines as a concealed exception and in ties, even if their examples are the same journey.
- A tie is reported even if other rows settle it, no flight meets it, or its two rows share a name.
- An example uses the lowest flight numbers of the free range that was found, on its day nearest to 2027-01-01. Its flights needn't be in any timetable. If the table uses the code OTHER, the stand-in is OTHER2, and so on.

### The order of a report
- The warning about codes has terminals before airlines, whatever their side, and shows each code in capitals. It's left out if it would be empty. In `season`, it calls the schedule "the timetable".
- Concealed exceptions are listed in the table's order.
- Ties are listed by the longer row's name, then the shorter row's, and then by their lines, all in ASCII order. Shuffling the table doesn't change that.
- Connections are listed by the time of arrival and then of departure. Those with the same two times keep the timetable's order.
- `season` puts the largest group first. Equal ones go by the old row's name and then the new row's, in ASCII order, and then by the shorter old time and the shorter new time. A group's lines are sorted by what they show, from left to right: codes in ASCII order, and numbers, times and dates by value.

### Reading the files
- Files are UTF-8. A lone CR in a quoted cell counts as a line break.
- Spaces around a cell and rows of empty cells are ignored. Any other row needs a cell for each column, and a column that's used can't be repeated.
- Every flight number is from 1 to 9999, with no letter after it.
- Times are whole minutes, in the years 0 to 9999, both locally and in UTC. The minutes have to be written, even if they're 00.
- 24:00 has the next day's date. A schedule's dates and days are those before the T, so 24:00 on Tuesdays is 00:00 on Wednesdays, both in the report and when two lines are checked for the same flight.
- A schedule's 731 days include both ends, even if no flight is on them. The message names the line that takes it past the limit.
- If two lines of a schedule give the same flight, the message has the earliest local date on which the later line repeats one.
- A flight that's in the timetable twice has its connections listed twice. A schedule can give one departure twice only at the same instant on different local dates, which takes offsets 24 hours apart, such as -10:00 and +14:00. `season` then counts its connections twice, and shows the repeated dates in periods of their own.
