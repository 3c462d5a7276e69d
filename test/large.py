#!/usr/bin/env python3
"""Runs the built program on a hub's worth of data, and checks it with a separate implementation."""
import datetime
import os
import random
import re
import subprocess
import time

ORDER = ["departure_flights", "arrival_flights", "departure_airline", "arrival_airline",
         "departure_terminal", "arrival_terminal", "dates"]
COLUMNS = [field for field in ORDER if field != "dates"] + ["first_date", "last_date", "name", "minutes"]
AIRLINES = [a + b for a in "ABCDEFGH" for b in "ABCDE"]
DAY = "2027-06-15"
rng = random.Random(1)


def make_row(number):
    row = {"name": f"row{number}", "minutes": rng.randrange(30, 181, 5)}
    for side in ("arrival", "departure"):
        if rng.random() < 0.7:
            row[f"{side}_terminal"] = rng.choice("2345")
        if number >= 20 and rng.random() < 0.9:
            row[f"{side}_airline"] = rng.choice(AIRLINES)
            if rng.random() < 0.6:
                first = rng.randint(1, 9000)
                row[f"{side}_flights"] = (first, first + rng.randint(0, 900))
    if rng.random() < 0.3:
        row["dates"] = tuple(sorted(f"2027-{rng.randint(1, 12):02}-15" for _ in range(2)))
    return row


def make_flight():
    return (rng.choice(AIRLINES), rng.randint(1, 9999), rng.choice("2345"), rng.randint(300, 1400))


def clock(flight):
    return f"{flight[3] // 60:02}:{flight[3] % 60:02}"


def leg(flight):
    return f"{flight[0]}-{flight[1]}@{flight[2]}"


def write_table(path, rows):
    with open(path, "w") as file:
        print(",".join(COLUMNS), file=file)
        for row in rows:
            cells = {**row, **dict(zip(("first_date", "last_date"), row.get("dates", ())))}
            cells = [cells.get(column, "") for column in COLUMNS]
            print(",".join("%d-%d" % c if isinstance(c, tuple) else str(c) for c in cells), file=file)


def write_timetable(path, days, arrivals, departures):
    with open(path, "w") as file:
        print("direction,airline,flight,terminal,time", file=file)
        for day in days:
            for direction, flights in (("arrival", arrivals), ("departure", departures)):
                for flight in flights:
                    print(direction, *flight[:3], f"{day}T{clock(flight)}+01:00", sep=",", file=file)


def connection(day, arrival, departure, old, new):
    return (f"{day} {leg(arrival)} {leg(departure)}, {clock(arrival)} to {clock(departure)} "
            f"({departure[3] - arrival[3]} min): {times(old, new)}")


def in_time_order(connections):
    return sorted(connections, key=lambda each: (each[0][3], each[1][3]))


def covering(rows, day, side, flight):
    airline, number, terminal = flight[:3]
    return [row for row in rows
            if row.get(f"{side}_airline", airline) == airline
            and row.get(f"{side}_terminal", terminal) == terminal
            and (span := row.get(f"{side}_flights", (1, 9999)))[0] <= number <= span[1]
            and (dates := row.get("dates", (day, day)))[0] <= day <= dates[1]]


def old_and_new(matches):
    new = min(matches, key=lambda row: ([field not in row for field in ORDER], -row["minutes"], row["name"]))
    return matches[0], new


def times(old, new):
    return f"old {old['minutes']} min ({old['name']}), new {new['minutes']} min ({new['name']})"


def run(*arguments, timeout=None):
    """Returns the lines of each section, after checking the count in its title."""
    output = subprocess.run([os.environ["PROGRAM"], *arguments], check=True, stdout=subprocess.PIPE, text=True,
                            timeout=timeout)
    sections = []
    for section in re.split(r"\n(?=\S)", output.stdout):
        title, *lines = section.splitlines()
        assert title.endswith(f": {len(lines)}"), title
        sections.append([line.strip() for line in lines])
    return sections


rows = [make_row(number) for number in range(2000)]
rng.shuffle(rows)
rows.append({"name": "standard", "minutes": 90})
arrivals, departures = ([make_flight() for _ in range(650)] for _ in range(2))
write_table("table.csv", rows)
write_table("reversed.csv", rows[::-1])
with open("order.txt", "w") as file:
    print("\n".join(ORDER), file=file)
write_timetable("timetable.csv", [DAY], arrivals, departures)

examples, ties = run("journeys", "table.csv", "order.txt")
assert len(examples) > 1000 and ties
assert ties == run("journeys", "reversed.csv", "order.txt")[1]
for example in examples:
    day, *parts, answer = re.fullmatch(r"(\S+) (\w+)-(\d+)@(\w+) (\w+)-(\d+)@(\w+): (.*)", example).groups()
    matches = covering(rows, day, "arrival", (parts[0], int(parts[1]), parts[2]))
    matches = covering(matches, day, "departure", (parts[3], int(parts[4]), parts[5]))
    assert answer == times(*old_and_new(matches)), example

shown = {example.split(": ")[1] for example in examples}
possible, too_tight = [], []
for arrival in arrivals:
    relevant = covering(rows, DAY, "arrival", arrival)
    for departure in departures:
        gap = departure[3] - arrival[3]
        if not 0 <= gap <= 180:  # No row asks for more.
            continue
        old, new = old_and_new(covering(relevant, DAY, "departure", departure))
        assert old["minutes"] == new["minutes"] or times(old, new) in shown
        if (gap >= old["minutes"]) != (gap >= new["minutes"]):
            (possible if gap >= new["minutes"] else too_tight).append((arrival, departure, old, new))

assert possible and too_tight
expected = [[connection(DAY, *each) for each in in_time_order(found)] for found in (possible, too_tight)]
assert run("compare", "table.csv", "order.txt", "timetable.csv") == [*expected, ties]

# Nothing is cut off a long timetable or a long report: here are 30 days, and over 300,000 lines.
standard, quick = {"name": "standard", "minutes": 60}, {"name": "quick", "arrival_terminal": "5", "minutes": 0}
days = [f"2027-06-{day:02}" for day in range(1, 31)]
at_five = [(airline, number, "5", minute) for airline, number, _, minute in arrivals]
write_table("two.csv", [standard, quick])
write_timetable("month.csv", days, at_five, departures)
pairs = in_time_order((a, d) for a in at_five for d in departures if 0 <= d[3] - a[3] < 60)
expected = [connection(day, *pair, standard, quick) for day in days for pair in pairs]
assert len(expected) > 300_000
unnamed = [f"terminal {terminal} is only in the timetable" for terminal in "234"]
assert run("compare", "two.csv", "order.txt", "month.csv") == [unnamed, expected, [], []]

# Both lookups reach the last row of a table whose positions don't fit in 16 bits.
others = [{"name": f"other{number}", "arrival_airline": f"X{number}", "minutes": 1} for number in range(70_000)]
write_table("long.csv", [*others, standard, quick])
output = subprocess.check_output([os.environ["PROGRAM"], "lookup", "long.csv", "order.txt", DAY, "BA-1@5", "BA-2@5"])
assert output == b"old: 60 min (standard)\nnew: 0 min (quick)\n"


def expect_no_cost(usual, extra):
    """With these extra rows, a month lists the same connections in at most twice the time."""
    write_table("usual.csv", usual)
    write_table("extra.csv", usual + extra)
    for _ in range(3):  # Other work on the machine may slow one try.
        start = time.monotonic()
        without = run("compare", "usual.csv", "order.txt", "hub-month.csv")
        try:
            found = run("compare", "extra.csv", "order.txt", "hub-month.csv", timeout=2 * (time.monotonic() - start))
        except subprocess.TimeoutExpired:
            continue
        assert found[-3:-1] == without[-3:-1]
        return
    raise AssertionError(f"{extra} more than doubled the time")


# A long time costs nothing where its row covers no connection.
write_timetable("hub-month.csv", days, arrivals, departures)
for minutes in (999, 9999):
    expect_no_cost(rows[-600:], [{"name": "no-connection", "departure_airline": "QR",
                                  "departure_flights": (1999, 1999), "minutes": minutes}])

# That holds however a row misses: by its flight, its arrival, its dates, or just the cells together.
airline, number, terminal, _ = departures[0]
unused = min(set(range(1, 10_000)) - {flight[1] for flight in departures})
misses = [{"departure_flights": (unused, unused)}, {"arrival_airline": "QR"}, {"dates": ("2027-07-01", "2027-07-31")},
          {"departure_airline": airline, "departure_flights": (number, number),
           "departure_terminal": "3" if terminal == "2" else "2"}]
expect_no_cost(rows[-600:], [{"name": f"miss{at}", "minutes": 2**63 - 1, **cells} for at, cells in enumerate(misses)])


def dates_from(first, last):
    first, last = (datetime.date.fromisoformat(day).toordinal() for day in (first, last))
    return [datetime.date.fromordinal(day) for day in range(first, last + 1)]


def run_season(first, last, table="usual.csv"):
    """Runs the hub's flights daily, checks the counts, and returns each section's June written out."""
    with open("schedule.csv", "w") as file:
        print("direction,airline,flight,terminal,first_date,last_date,days,time", file=file)
        for direction, flights in (("arrival", arrivals), ("departure", departures)):
            for flight in flights:
                print(direction, *flight[:3], first, last, 1234567, f"{clock(flight)}+01:00", sep=",", file=file)
    start = time.monotonic()
    output = subprocess.check_output([os.environ["PROGRAM"], "season", table, "order.txt", "schedule.csv"], text=True)
    seconds = time.monotonic() - start
    sections = []
    for section in re.split(r"\n(?=\S)", output)[-3:-1]:
        title, *groups = re.split(r"\n  (?=\S)", section)
        june, total = [], 0
        assert len({group.split(": ")[0] for group in groups}) == len(groups), "a heading is repeated"
        for group in groups:
            heading, *lines = group.split("\n    ")
            pair, count = heading.split(": ")
            found = 0
            for line in lines:
                stay, since, until, weekdays = re.fullmatch(r"(.*): (\S+)(?: to (\S+), days (.{7}))?", line).groups()
                dates = [day for day in dates_from(since, until or since) if not until or weekdays[day.weekday()] != "."]
                june += [f"{day} {stay}: {pair}" for day in dates if (day.year, day.month) == (2027, 6)]
                found += len(dates)
            assert found == int(count), heading
            total += found
        assert title.endswith(f": {total}"), title
        sections.append(sorted(june))
    return sections, seconds


# A season's June is what `compare` lists for June. No connection here is overnight.
start = time.monotonic()
june = [sorted(lines) for lines in run("compare", "usual.csv", "order.txt", "hub-month.csv")[-3:-1]]
month_seconds = time.monotonic() - start
assert all(june)
found, seconds = run_season("2027-03-28", "2027-10-23")
assert found == june

# Those 210 days take no longer than `compare` does on 30 days, seven times over.
assert seconds <= 7 * month_seconds, (seconds, month_seconds)

# This is the longest season that's allowed.
assert run_season("2027-01-01", "2028-12-31")[0] == june


def without_names(sections):
    return [sorted(re.sub(r" \(\w+\)", "", line) for line in lines) for lines in sections]


# With just three names for all of the rows, every connection keeps its times.
shared = [{**row, "name": f"name{at % 3}"} for at, row in enumerate(rows[-600:])]
write_table("shared.csv", shared)
write_table("shared-reversed.csv", shared[::-1])
assert run("journeys", "shared.csv", "order.txt")[1] == run("journeys", "shared-reversed.csv", "order.txt")[1]
found = run_season("2027-06-01", "2027-06-30", "shared.csv")[0]
assert without_names(found) == without_names(june)
