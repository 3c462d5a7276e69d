#!/usr/bin/env python3
"""Checks the promises of speed that compare one run of the built program with another."""
import datetime
import os
import re
import subprocess
import time

ORDER = ["departure_flights", "arrival_flights", "departure_airline", "arrival_airline",
         "departure_terminal", "arrival_terminal", "dates"]
HEADER = ("name,arrival_terminal,arrival_airline,arrival_flights,"
          "departure_terminal,departure_airline,departure_flights,first_date,last_date,minutes")
DAYS = [datetime.date(2027, 3, 28) + datetime.timedelta(number) for number in range(210)]
FLIGHTS = [(f"{direction},BA,{n},{2 + n % 4}", f"{5 + n // 36:02}:{n * 7 % 60:02}+01:00")
           for direction in ("arrival", "departure") for n in range(1, 651)]
PAIRS = [f"{a}-to-{d},{a},,,{d},,,,,{60 if a == d else 90}" for a in "2345" for d in "2345"]


def write(path, *lines):
    with open(path, "w") as file:
        print(*lines, sep="\n", file=file)


def write_timetable(path, days):
    write(path, "direction,airline,flight,terminal,time",
          *(f"{flight},{day}T{clock}" for day in days for flight, clock in FLIGHTS))


def run(command, table, flights, timeout=None):
    """Returns the report and the seconds. Reading it through a pipe would add to a long one's time."""
    with open("report.txt", "w+b") as file:
        start = time.monotonic()
        subprocess.run([os.environ["PROGRAM"], command, table, "order.txt", flights], stdout=file, check=True,
                       timeout=timeout)
        seconds = time.monotonic() - start
        file.seek(0)
        return file.read(), seconds


def race(baseline, rival, factor):
    """Returns both reports, after checking that `rival` takes at most `factor` times as long."""
    for _ in range(3):  # Other work on the machine may slow one try.
        report, seconds = run(*baseline)
        try:
            return report, run(*rival, timeout=factor * seconds)[0]
        except subprocess.TimeoutExpired:
            continue
    raise AssertionError(f"{rival} took more than {factor} times as long as {baseline}")


def expect_no_cost(rows, long_time):
    """With a long time in place of LONG, both commands print the same in at most three times as long."""
    for minutes in (90, long_time):
        write(f"table-{minutes}.csv", HEADER, *(row.replace("LONG", str(minutes)) for row in rows))
    for command, flights in (("compare", "month.csv"), ("season", "schedule.csv")):
        usual, long = race((command, "table-90.csv", flights), (command, f"table-{long_time}.csv", flights), 3)
        assert usual == long and b"Now possible: 0" not in usual


write("order.txt", *ORDER)
write_timetable("month.csv", DAYS[:30])
write("schedule.csv", "direction,airline,flight,terminal,first_date,last_date,days,time",
      *(f"{flight},{DAYS[0]},{DAYS[-1]},1234567,{clock}" for flight, clock in FLIGHTS))

# The standard row says "no connection unless listed", and every pair of terminals is listed.
SHUTTLE, STANDARD = "ba-shuttle,5,BA,1-99,5,BA,,,,45", "standard,,,,,,,,,LONG"
expect_no_cost([*PAIRS, SHUTTLE, STANDARD], 9999)

# It's the same if the exception comes after it, and if the row isn't the standard one.
expect_no_cost([*PAIRS, STANDARD, "to-ba,5,BA,1-99,,BA,,,,45"], 9999)
expect_no_cost([*PAIRS, "dated,,,,,,,2027-01-01,,LONG", "standard,,,,,,,,,90", SHUTTLE], 2**63 - 1)

# Here it takes a row for each departure to keep the long time from every connection.
ONWARD = [f"onward,,,,,BA,{n},,,{60 + n % 30}" for n in range(1, 651)]
expect_no_cost([*ONWARD, "to-ba,,,,,BA,,,,LONG", "standard,,,,,,,,,90", "quick,5,BA,1-99,5,BA,1-650,,,45"], 9999)


def expect_quick_season(*rows):
    """`season` gives the counts that `compare` does on the schedule written out, in no longer."""
    write("table.csv", HEADER, *rows)
    reports = race(("compare", "table.csv", "written.csv"), ("season", "table.csv", "schedule.csv"), 1)
    listed, gathered = (re.findall(rb"^Now .*", report, re.MULTILINE) for report in reports)
    assert listed == gathered


write_timetable("written.csv", DAYS)
USUAL = [*(f"feeder,,BA,{n},,BA,,,,45" for n in range(1, 164)), *PAIRS, "standard,,,,,,,,,90"]

# There are works on every other day.
expect_quick_season(*(f"works,{t},,,,,,{day},{day},120" for day in DAYS[::2] for t in "2345"), *USUAL)

# Each day has works of its own name, so nothing recurs and every connection has a line to itself.
expect_quick_season(*(f"works-{day},{t},,,,,,{day},{day},120" for day in DAYS for t in "23"), *USUAL)

# Nothing changes, so there's only the reading to save on.
expect_quick_season(*PAIRS, "standard,,,,,,,,,90")
