#!/usr/bin/env python3
"""Checks the promises of speed, each of which compares one run of the built program with another."""
import re
import subprocess
import unittest

import hub
from program import (JUNE, SUMMER, changes, dates_from, expect_same_sections, sections, timed_run, write,
                     write_schedule, write_timetable)

# Besides the hub, there's an airport with one airline, whose tables are written as lines.
HEADER = ("name,arrival_terminal,arrival_airline,arrival_flights,"
          "departure_terminal,departure_airline,departure_flights,first_date,last_date,minutes")
FLIGHTS = [(f"{direction},BA,{n},{2 + n % 4}", f"{5 + n // 36:02}:{n * 7 % 60:02}+01:00")
           for direction in ("arrival", "departure") for n in range(1, 651)]
DAYS = dates_from(*SUMMER)
PAIRS = [f"{a}-to-{d},{a},,,{d},,,,,{60 if a == d else 90}" for a in "2345" for d in "2345"]
FEEDERS = [f"feeder,,BA,{n},,BA,,,,45" for n in range(1, 164)]
SHUTTLE = "ba-shuttle,5,BA,1-99,5,BA,,,,45"
STANDARD = "standard,,,,,,,,,90"


def setUpModule():
    write_timetable("month.csv", FLIGHTS, DAYS[:30])
    write_timetable("written-out.csv", FLIGHTS, DAYS)
    write_schedule("schedule.csv", FLIGHTS, *SUMMER)
    hub.write_table("hub-table.csv", hub.USUAL_ROWS)
    write_timetable("hub-month.csv", hub.FLIGHTS, dates_from(*JUNE))
    write_schedule("hub-schedule.csv", hub.FLIGHTS, *SUMMER)


def race(baseline, rival, factor, tries=3):
    """Returns both reports, after checking that `rival` takes at most `factor` times as long."""
    for _ in range(tries):  # Other work on the machine may slow one try.
        report, seconds = timed_run(*baseline)
        try:
            return report, timed_run(*rival, timeout=factor * seconds)[0]
        except subprocess.TimeoutExpired:
            continue
    raise AssertionError(f"{rival} took more than {factor} times as long as {baseline}")


class LongTimeThatCoversNothing(unittest.TestCase):
    def expect_at_most_double(self, *extra_rows):
        """With these extra rows, the hub's month lists the same connections in at most twice the time."""
        hub.write_table("extra.csv", [*hub.USUAL_ROWS, *extra_rows])
        reports = race(("compare", "hub-table.csv", "hub-month.csv"), ("compare", "extra.csv", "hub-month.csv"), 2)
        usual, with_extra = (changes(sections(report)) for report in reports)
        expect_same_sections(with_extra, usual)

    def test_a_flight_that_is_not_flown(self):
        for minutes in (999, 9999):
            with self.subTest(minutes=minutes):
                self.expect_at_most_double({"name": "no-connection", "departure_airline": "QR",
                                            "departure_flights": (1999, 1999), "minutes": minutes})

    def test_rows_that_miss_by_their_flight_arrival_dates_or_just_their_cells_together(self):
        airline, number, terminal, _ = hub.DEPARTURES[0]
        unused = min(set(range(1, 10_000)) - {flight.number for flight in hub.DEPARTURES})
        misses = [{"departure_flights": (unused, unused)},
                  {"arrival_airline": "QR"},
                  {"dates": ("2027-07-01", "2027-07-31")},
                  {"departure_airline": airline, "departure_flights": (number, number),
                   "departure_terminal": "3" if terminal == "2" else "2"}]
        self.expect_at_most_double(*({"name": f"miss{at}", "minutes": 2**63 - 1, **cells}
                                     for at, cells in enumerate(misses)))


class LongTimeThatOtherRowsOverride(unittest.TestCase):
    def expect_at_most_treble(self, rows, long_time):
        """With a long time in place of LONG, both commands print what they do with 90, in at most thrice the time."""
        for path, minutes in (("usual.csv", 90), ("long.csv", long_time)):
            write(path, HEADER, *(row.replace("LONG", str(minutes)) for row in rows))
        for command, flights in (("compare", "month.csv"), ("season", "schedule.csv")):
            with self.subTest(command):
                usual, long = race((command, "usual.csv", flights), (command, "long.csv", flights), 3)
                self.assertTrue(usual == long, "the reports differ")
                self.assertFalse("Now possible: 0" in usual, "nothing is now possible")

    def test_a_standard_row_below_every_pair_of_terminals(self):
        self.expect_at_most_treble([*PAIRS, SHUTTLE, "standard,,,,,,,,,LONG"], 9999)

    def test_a_standard_row_above_the_exception(self):
        self.expect_at_most_treble([*PAIRS, "standard,,,,,,,,,LONG", "to-ba,5,BA,1-99,,BA,,,,45"], 9999)

    def test_a_row_that_is_not_the_standard_one(self):
        self.expect_at_most_treble([*PAIRS, "dated,,,,,,,2027-01-01,,LONG", STANDARD, SHUTTLE], 2**63 - 1)

    def test_a_row_that_takes_one_for_each_departure_to_override(self):
        onward = [f"onward,,,,,BA,{n},,,{60 + n % 30}" for n in range(1, 651)]
        self.expect_at_most_treble([*onward, "to-ba,,,,,BA,,,,LONG", STANDARD, "quick,5,BA,1-99,5,BA,1-650,,,45"], 9999)


class SeasonIsNoSlowerThanCompare(unittest.TestCase):
    def expect_quick_season(self, *rows):
        """`season` gives the counts that `compare` does on the schedule written out, in no longer."""
        write("table.csv", HEADER, *rows)
        reports = race(("compare", "table.csv", "written-out.csv"), ("season", "table.csv", "schedule.csv"), 1)
        listed, gathered = (re.findall(r"^Now .*", report, re.MULTILINE) for report in reports)
        self.assertEqual(gathered, listed)

    def test_the_hubs_210_days_against_seven_times_its_month(self):
        race(("compare", "hub-table.csv", "hub-month.csv"), ("season", "hub-table.csv", "hub-schedule.csv"), 7, tries=1)

    def test_works_on_every_other_day(self):
        works = [f"works,{t},,,,,,{day},{day},120" for day in DAYS[::2] for t in "2345"]
        self.expect_quick_season(*works, *FEEDERS, *PAIRS, STANDARD)

    def test_works_with_a_new_name_each_day_so_that_nothing_recurs(self):
        works = [f"works-{day},{t},,,,,,{day},{day},120" for day in DAYS for t in "23"]
        self.expect_quick_season(*works, *FEEDERS, *PAIRS, STANDARD)

    def test_no_changes_so_that_there_is_only_the_reading_to_save_on(self):
        self.expect_quick_season(*PAIRS, STANDARD)


if __name__ == "__main__":
    unittest.main()
