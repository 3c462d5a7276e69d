#!/usr/bin/env python3
"""Checks the built program's answers on a hub's worth of data. speed.py checks how long they take."""
import re
import unittest

import hub
from hub import ARRIVALS, DEPARTURES, Flight, clock, write_table
from program import (JUNE, ORDER, SUMMER, changes, dates_from, expect_same_sections, run, sections, split_sections,
                     write_schedule, write_timetable)

DAY = "2027-06-15"
STANDARD = {"name": "standard", "minutes": 60}
QUICK = {"name": "quick", "arrival_terminal": "5", "minutes": 0}


# A separate version of both lookups, and of what's printed. Keep it apart from the program's.

def covering(rows, day, side, flight):
    airline, number, terminal, _ = flight
    return [row for row in rows
            if row.get(f"{side}_airline", airline) == airline
            and row.get(f"{side}_terminal", terminal) == terminal
            and (span := row.get(f"{side}_flights", (1, 9999)))[0] <= number <= span[1]
            and (dates := row.get("dates", (day, day)))[0] <= day <= dates[1]]


def old_and_new(matches):
    new = min(matches, key=lambda row: ([field not in row for field in ORDER], -row["minutes"], row["name"]))
    return matches[0], new


def close_connections(rows, day):
    """Yields both flights and both rows of each connection that the hub's longest time could rule out."""
    for arrival in ARRIVALS:
        relevant = covering(rows, day, "arrival", arrival)
        for departure in DEPARTURES:
            if 0 <= gap(arrival, departure) <= 180:
                yield arrival, departure, *old_and_new(covering(relevant, day, "departure", departure))


def gap(arrival, departure):
    return departure.minute - arrival.minute


def in_time_order(connections):
    return sorted(connections, key=lambda each: (each[0].minute, each[1].minute))


def leg(flight):
    return f"{flight.airline}-{flight.number}@{flight.terminal}"


def times(old, new):
    return f"old {old['minutes']} min ({old['name']}), new {new['minutes']} min ({new['name']})"


def connection(day, arrival, departure, old, new):
    return (f"{day} {leg(arrival)} {leg(departure)}, {clock(arrival)} to {clock(departure)} "
            f"({gap(arrival, departure)} min): {times(old, new)}")


# Running the commands, and reading their reports.

def journeys(rows):
    """Returns the lines of the examples, and of the ties."""
    write_table("table.csv", rows)
    examples, ties = sections(run("journeys", "table.csv"))
    return examples, ties


def compare(rows, days, flights=hub.FLIGHTS):
    write_table("table.csv", rows)
    write_timetable("timetable.csv", flights, days)
    return sections(run("compare", "table.csv", "timetable.csv"))


def parse_leg(text):
    airline, number, terminal = re.fullmatch(r"(\w+)-(\d+)@(\w+)", text).groups()
    return Flight(airline, int(number), terminal, minute=None)


def group_written_out(group):
    """Returns the date and the rest of the line for each of a group's connections, after checking its count."""
    heading, *lines = group.split("\n    ")
    pair, count = heading.split(": ")
    found = []
    for line in lines:
        stay, since, until, weekdays = re.fullmatch(r"(.*): (\S+)(?: to (\S+), days (.{7}))?", line).groups()
        rest = f"{stay}: {pair}"
        found += [(day, rest) for day in dates_from(since, until or since)
                  if not until or weekdays[day.weekday()] != "."]
    assert len(found) == int(count), f"{heading!r} has {len(found)} connections"
    return found


def june_of_section(section):
    """Returns June's connections as `compare` words them, sorted, after checking the section's count."""
    title, *groups = re.split(r"\n  (?=\S)", section)
    assert len({group.split(": ")[0] for group in groups}) == len(groups), "a heading is repeated"
    june, total = [], 0
    for found in map(group_written_out, groups):
        june += [f"{day} {rest}" for day, rest in found if (day.year, day.month) == (2027, 6)]
        total += len(found)
    assert title.endswith(f": {total}"), f"{title!r} has {total} connections"
    return sorted(june)


def june_of_season(rows, first, last):
    write_table("table.csv", rows)
    write_schedule("schedule.csv", hub.FLIGHTS, first, last)
    report = run("season", "table.csv", "schedule.csv")
    return [june_of_section(section) for section in changes(split_sections(report))]


def with_three_names(rows):
    return [{**row, "name": f"name{at % 3}"} for at, row in enumerate(rows)]


def without_names(all_sections):
    return [sorted(re.sub(r" \(\w+\)", "", line) for line in lines) for lines in all_sections]


class TwoThousandRows(unittest.TestCase):
    @classmethod
    def setUpClass(cls):
        cls.examples, cls.ties = journeys(hub.ROWS)
        cls.connections = list(close_connections(hub.ROWS, DAY))

    def test_each_example_has_the_right_times(self):
        self.assertGreater(len(self.examples), 1000)
        for example in self.examples:
            day, arrival, departure, answer = re.fullmatch(r"(\S+) (\S+) (\S+): (.*)", example).groups()
            matches = covering(hub.ROWS, day, "arrival", parse_leg(arrival))
            matches = covering(matches, day, "departure", parse_leg(departure))
            self.assertEqual(answer, times(*old_and_new(matches)), example)

    def test_each_concealed_exception_that_flights_meet_has_an_example(self):
        shown = {example.split(": ")[1] for example in self.examples}
        concealed = {times(old, new) for _, _, old, new in self.connections if old["minutes"] != new["minutes"]}
        self.assertEqual(concealed - shown, set())

    def test_reversing_the_table_changes_no_tie(self):
        self.assertTrue(self.ties)
        expect_same_sections([journeys(hub.ROWS[::-1])[1]], [self.ties])

    def test_compare_lists_just_the_connections_that_change(self):
        possible, too_tight = [], []
        for arrival, departure, old, new in in_time_order(self.connections):
            was_allowed, is_allowed = (gap(arrival, departure) >= row["minutes"] for row in (old, new))
            if was_allowed != is_allowed:
                (possible if is_allowed else too_tight).append(connection(DAY, arrival, departure, old, new))
        self.assertTrue(possible and too_tight)
        expect_same_sections(compare(hub.ROWS, [DAY]), [possible, too_tight, self.ties])


class NothingIsCutOff(unittest.TestCase):
    def test_a_month_with_a_report_of_over_300_000_lines(self):
        days = dates_from(*JUNE)
        at_five = [flight._replace(terminal="5") for flight in ARRIVALS]
        pairs = in_time_order((a, d) for a in at_five for d in DEPARTURES if 0 <= gap(a, d) < 60)
        possible = [connection(day, *pair, STANDARD, QUICK) for day in days for pair in pairs]
        self.assertGreater(len(possible), 300_000)
        unnamed = [f"terminal {terminal} is only in the timetable" for terminal in "234"]
        found = compare([STANDARD, QUICK], days, hub.daily_flights(at_five))
        expect_same_sections(found, [unnamed, possible, [], []])

    def test_both_lookups_reach_rows_whose_positions_do_not_fit_in_16_bits(self):
        others = [{"name": f"other{number}", "arrival_airline": f"X{number}", "minutes": 1}
                  for number in range(70_000)]
        write_table("table.csv", [*others, STANDARD, QUICK])
        self.assertEqual(run("lookup", "table.csv", DAY, "BA-1@5", "BA-2@5"),
                         "old: 60 min (standard)\nnew: 0 min (quick)\n")


class SeasonAgreesWithCompare(unittest.TestCase):
    """A season's June is what `compare` lists for June, since no connection here is overnight."""

    @classmethod
    def setUpClass(cls):
        cls.june = [sorted(lines) for lines in changes(compare(hub.USUAL_ROWS, dates_from(*JUNE)))]
        assert all(cls.june), "a section is empty"

    def test_a_summer(self):
        expect_same_sections(june_of_season(hub.USUAL_ROWS, *SUMMER), self.june)

    def test_the_longest_season_that_is_allowed(self):
        expect_same_sections(june_of_season(hub.USUAL_ROWS, "2027-01-01", "2028-12-31"), self.june)

    def test_with_three_names_for_all_rows_each_connection_keeps_its_times(self):
        found = june_of_season(with_three_names(hub.USUAL_ROWS), *JUNE)
        expect_same_sections(without_names(found), without_names(self.june))


class SharedNames(unittest.TestCase):
    def test_reversing_the_table_changes_no_tie(self):
        rows = with_three_names(hub.USUAL_ROWS)
        expect_same_sections([journeys(rows[::-1])[1]], [journeys(rows)[1]])


if __name__ == "__main__":
    unittest.main()
