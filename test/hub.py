"""A hub's worth of made-up rows and daily flights, which are the same on every run, and their files.

A row is a dict of the cells that are filled in.
"""
import collections
import random

from program import ORDER, write

COLUMNS = [field for field in ORDER if field != "dates"] + ["first_date", "last_date", "name", "minutes"]
AIRLINES = [a + b for a in "ABCDEFGH" for b in "ABCDE"]

Flight = collections.namedtuple("Flight", "airline number terminal minute")


def make_row(rng, number):
    row = {"name": f"row{number}", "minutes": rng.randrange(30, 181, 5)}
    for side in ("arrival", "departure"):
        if rng.random() < 0.7:
            row[f"{side}_terminal"] = rng.choice("2345")
        if number >= 20 and rng.random() < 0.9:
            row[f"{side}_airline"] = rng.choice(AIRLINES)
            if rng.random() < 0.6:
                first = rng.randint(1, 9000)
                row[f"{side}_flights"] = (first, first + rng.randint(0, 900))
    if rng.random() < 0.3:
        row["dates"] = tuple(sorted(f"2027-{rng.randint(1, 12):02}-15" for _ in range(2)))
    return row


def make_flight(rng):
    return Flight(rng.choice(AIRLINES), rng.randint(1, 9999), rng.choice("2345"), rng.randint(300, 1400))


def make_hub(rng):
    rows = [make_row(rng, number) for number in range(2000)]
    rng.shuffle(rows)
    rows.append({"name": "standard", "minutes": 90})
    arrivals, departures = ([make_flight(rng) for _ in range(650)] for _ in range(2))
    return rows, arrivals, departures


ROWS, ARRIVALS, DEPARTURES = make_hub(random.Random(1))
USUAL_ROWS = ROWS[-600:]


def clock(flight):
    return f"{flight.minute // 60:02}:{flight.minute % 60:02}"


def table_line(row):
    cells = {**row, **dict(zip(("first_date", "last_date"), row.get("dates", ())))}
    cells = [cells.get(column, "") for column in COLUMNS]
    return ",".join("%d-%d" % cell if isinstance(cell, tuple) else str(cell) for cell in cells)


def daily_flights(arrivals):
    """Returns these arrivals and the hub's departures, as `write_timetable` and `write_schedule` take them."""
    return [(f"{direction},{flight.airline},{flight.number},{flight.terminal}", f"{clock(flight)}+01:00")
            for direction, flights in (("arrival", arrivals), ("departure", DEPARTURES)) for flight in flights]


def write_table(path, rows):
    write(path, ",".join(COLUMNS), *map(table_line, rows))


FLIGHTS = daily_flights(ARRIVALS)
