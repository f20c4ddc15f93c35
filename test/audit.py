#!/usr/bin/env python3
"""Runs the built program on made-up summers, and checks what it prints against the season file.

This shares no code with the program, or with the old book.
"""
import os
import re
import subprocess
import sys
from collections import defaultdict, namedtuple

sys.dont_write_bytecode = True
from summers import summer


def run(command):
    done = subprocess.run([os.environ["PROGRAM"], command, "season"], stdout=subprocess.PIPE, check=True)
    return done.stdout.decode()


def route(words):
    """Reads `LANDING DATE TIME to LANDING DATE TIME`."""
    return [words[0], f"{words[1]} {words[2]}", words[4], f"{words[5]} {words[6]}"]


class Season:
    """What the file asks for, and what a plain recount of each day would accept."""

    def __init__(self, lines):
        self.homes, self.capacities, self.routes, self.room = {}, {}, {}, {}
        self.parties, self.counted, self.canceled = [], set(), set()
        self.repairs, self.free, self.trailers = defaultdict(list), {}, {}
        for keyword, *words in map(str.split, lines):
            name = words[0]
            if keyword == "landing":
                self.homes.update({canoe: name for canoe in words[1:]})
            elif keyword == "trailer":
                self.capacities[name] = int(words[1])
            elif keyword == "on":
                now = " ".join(words)
            elif keyword == "run":
                self.routes[name], self.room[name] = route(words[2:]), self.capacities[words[1]]
                self.trailers[name] = words[1]
            elif keyword == "book":
                self.routes[name], self.room[name] = route(words[2:]), int(words[1])
                self.parties.append(name)
                self.free[name] = self.free_by_count(*self.routes[name])
                if self.free[name] >= self.room[name]:
                    self.counted.add(name)
            elif keyword == "cancel":
                self.canceled.add(name)
            elif keyword == "return":
                self.routes[name][2:] = [words[1], f"{words[2]} {words[3]}"]
            elif keyword == "repair":
                for earlier in self.repairs[name]:
                    earlier[1] = min(earlier[1], now)
                self.repairs[name].append([now, f"{words[2]} {words[3]}"])

    def free_by_count(self, landing, start, _, end):
        canoes = [canoe for canoe, home in self.homes.items() if home == landing]
        trips = [
            (self.routes[party][1][:10], self.routes[party][3][:10], self.room[party])
            for party in self.counted - self.canceled
            if self.routes[party][0] == landing
        ]

        def taken(day):
            mending = sum(any(a[:10] <= day <= b[:10] for a, b in self.repairs[canoe]) for canoe in canoes)
            return mending + sum(count for first, last, count in trips if first <= day <= last)

        # The count only drops on a day when a trip starts, since every repair has begun by now.
        days = {start[:10]} | {first for first, _, _ in trips if start[:10] <= first <= end[:10]}
        return len(canoes) - max(map(taken, days))


def follow_canoes(season):
    """Checks each itinerary, and returns the canoes on each job."""
    aboard, listed = defaultdict(list), []
    for line in run("itineraries").splitlines():
        words = line.split()
        if not line.startswith(" "):
            canoe, place, time = words[0], season.homes[words[0]], ""
            listed.append(canoe)
            continue
        leg = route(words)
        assert place == leg[0] and time <= leg[1] < leg[3], line
        place, time = leg[2:]
        if words[7:] != ["in", "repair"]:
            assert leg == season.routes[words[-1]] and words[-1] not in season.canceled, line
            assert not any(start <= leg[1] < end for start, end in season.repairs[canoe]), line
            aboard[words[-1]].append(canoe)
    assert listed == list(season.homes)
    assert all(len(canoes) <= season.room[job] for job, canoes in aboard.items())
    return aboard


# `number` is the canoes that can be promised, or for a flag, those that are missing.
Finding = namedtuple("Finding", "line kind party number headline details")


def read_report(lines):
    """Returns the findings and the totals that `compare` prints. No line of it is passed over."""
    *blocks, totals = run("compare").split("\n\n")
    findings = []
    for block in blocks:
        heading, *rows = block.split("\n")
        line = int(re.match(r"line (\d+): ", heading)[1])
        assert heading == f"line {line}: {lines[line - 1]}" and rows, heading
        assert not findings or findings[-1].line < line, heading
        for row in rows:
            if found := re.match(r"  (ONLY THE OLD BOOK|ONLY THE ITINERARIES|FLAGGED:|CLEARED:) (?:accepts? )?(\w+)", row):
                number = re.search(r"(?:but|is short) (\d+) ", row)
                kind = {"ONLY THE OLD BOOK": "old", "ONLY THE ITINERARIES": "new"}.get(found[1], "flag")
                findings.append(Finding(line, kind, found[2], int(number[1]) if number else 0, row, []))
            else:
                assert findings[-1].line == line, row
                findings[-1].details.append(row)
    return findings, totals


def check_headline(season, lines, finding):
    party, number = finding.party, finding.number
    landing, wanted, free = season.routes[party][0], season.room[party], season.free[party]
    if finding.kind != "flag":
        assert lines[finding.line - 1].startswith(f"book {party} "), finding
    if finding.kind == "old":
        assert number < wanted <= free, finding
        expected = f"ONLY THE OLD BOOK accepts {party}. It counts {free} free at {landing}, but {number} can be promised."
    elif finding.kind == "new":
        assert free < wanted, finding
        expected = f"ONLY THE ITINERARIES accept {party}. The old book counts {free} free at {landing}, but {wanted} can be promised."
    elif number:
        expected = f"FLAGGED: {party} is short {number} of {wanted} canoe{'s' * (wanted > 1)} at {landing}."
    else:
        expected = f"CLEARED: {party} is no longer short."
    assert finding.headline == f"  {expected}", (finding, expected)


def roll_call(parties):
    return f"{len(parties)} ({', '.join(parties)})" if parties else "0"


def audit(lines):
    with open("season", "w") as file:
        file.write("\n".join(lines))
    season, (findings, totals) = Season(lines), read_report(lines)
    aboard = follow_canoes(season)

    rows = [line.split() for line in run("trailers").splitlines()]
    assert sorted(row[0] for row in rows) == sorted(season.trailers.keys() - season.canceled)
    for name, trailer, *words in rows:
        assert trailer == season.trailers[name] and route(words) == season.routes[name], name
        assert words[7:] == [str(len(aboard[name])), "of", str(season.room[name]), *aboard[name]], name

    missing = defaultdict(int)
    for finding in findings:
        check_headline(season, lines, finding)
        if finding.kind == "flag":
            # A flag is news. A new booking or run can only make it better news.
            change = finding.number - missing[finding.party]
            assert change < 0 if lines[finding.line - 1].startswith(("book", "run")) else change, finding
            missing[finding.party] = finding.number

    only_old = [finding.party for finding in findings if finding.kind == "old"]
    only_new = [finding.party for finding in findings if finding.kind == "new"]
    promised = (season.counted - set(only_old) | set(only_new)) - season.canceled
    assert totals.splitlines() == [
        f"Both accept: {len(season.counted) - len(only_old)}",
        f"Both refuse: {len(season.parties) - len(season.counted) - len(only_new)}",
        f"Only the old book accepts: {roll_call(only_old)}",
        f"Only the itineraries accept: {roll_call(only_new)}",
        f"Still flagged: {roll_call([party for party in season.parties if party in promised and missing[party]])}",
    ], totals

    # The latest word on each party has to match the canoes that it's getting.
    assert all(len(aboard[party]) + missing[party] == season.room[party] for party in promised)
    assert not any(aboard[party] for party in set(season.parties) - promised)

    rows = [line.split() for line in run("bookings").splitlines()]
    assert sorted(row[0] for row in rows) == sorted(promised)
    for party, *words in rows:
        assert route(words) == season.routes[party], party
        assert words[10:] == ["FLAGGED"] * (missing[party] > 0) + aboard[party], party

    assert only_old and only_new and any(missing.values()), "this summer was too quiet to test much"


if __name__ == "__main__":
    for seed in range(5):
        audit(summer(seed, landings=4, canoes=20, trailers=1, bookings=250))
    audit(summer(5, landings=8, canoes=100, trailers=2, bookings=1000))
