"""Runs the built program, $PROGRAM, for the scripts in this folder. They start in an empty folder."""
import datetime
import itertools
import os
import re
import subprocess
import time

ORDER = ["departure_flights", "arrival_flights", "departure_airline", "arrival_airline",
         "departure_terminal", "arrival_terminal", "dates"]
JUNE = ("2027-06-01", "2027-06-30")
SUMMER = ("2027-03-28", "2027-10-23")  # 210 days


def write(path, *lines):
    with open(path, "w") as file:
        print(*lines, sep="\n", file=file)


def write_timetable(path, flights, days):
    """Each flight is a pair of its first four cells and its time, and is on every one of the days."""
    write(path, "direction,airline,flight,terminal,time",
          *(f"{cells},{day}T{clock}" for day in days for cells, clock in flights))


def write_schedule(path, flights, first, last):
    write(path, "direction,airline,flight,terminal,first_date,last_date,days,time",
          *(f"{cells},{first},{last},1234567,{clock}" for cells, clock in flights))


def dates_from(first, last):
    first, last = (datetime.date.fromisoformat(day).toordinal() for day in (first, last))
    return [datetime.date.fromordinal(day) for day in range(first, last + 1)]


def timed_run(command, table, *arguments, timeout=None):
    """Returns the report and the seconds. Reading it through a pipe would add to a long one's time."""
    write("order.txt", *ORDER)
    with open("report.txt", "w+b") as file:
        start = time.monotonic()
        subprocess.run([os.environ["PROGRAM"], command, table, "order.txt", *arguments], stdout=file, check=True,
                       timeout=timeout)
        seconds = time.monotonic() - start
        file.seek(0)
        return file.read().decode(), seconds


def run(command, table, *arguments):
    return timed_run(command, table, *arguments)[0]


def split_sections(report):
    return re.split(r"\n(?=\S)", report)


def sections(report):
    """Returns the lines of each section, after checking the count in its title."""
    found = []
    for section in split_sections(report):
        title, *lines = section.splitlines()
        assert title.endswith(f": {len(lines)}"), f"{title!r} has {len(lines)} lines"
        found.append([line.strip() for line in lines])
    return found


def changes(all_sections):
    """Picks "Now possible" and "Now too tight", which may come after a section on codes."""
    return all_sections[-3:-1]


def expect_same_sections(found, expected):
    """Reports just the first difference, since a section may have 300,000 lines."""
    assert len(found) == len(expected), f"there are {len(found)} sections, and not {len(expected)}"
    for section, pair in enumerate(zip(found, expected), 1):
        for number, (line, wanted) in enumerate(itertools.zip_longest(*pair), 1):
            assert line == wanted, f"section {section}, line {number}: got {line!r}, but expected {wanted!r}"
