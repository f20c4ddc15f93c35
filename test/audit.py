#!/usr/bin/env python3
"""Runs the built program on made-up summers, and checks what it prints against the season file.

This shares no code with the program, or with the old book.
"""
import os
import re
import subprocess
import sys
from collections import defaultdict

sys.dont_write_bytecode = True
from summers import summer


def run(command):
    done = subprocess.run([os.environ["PROGRAM"], command, "season"], stdout=subprocess.PIPE, check=True)
    return done.stdout.decode()


def route(words):
    """Reads `LANDING DATE TIME to LANDING DATE TIME`."""
    return [words[0], f"{words[1]} {words[2]}", words[4], f"{words[5]} {words[6]}"]


class Season:
    """What the file asks for, and what a plain recount of each day would accept."""

    def __init__(self, lines):
        self.homes, self.capacities, self.routes, self.room = {}, {}, {}, {}
        self.parties, self.counted, self.canceled = [], set(), set()
        self.repairs = defaultdict(list)
        for keyword, *words in map(str.split, lines):
            name = words[0]
            if keyword == "landing":
                self.homes.update({canoe: name for canoe in words[1:]})
            elif keyword == "trailer":
                self.capacities[name] = int(words[1])
            elif keyword == "on":
                now = " ".join(words)
            elif keyword == "run":
                self.routes[name], self.room[name] = route(words[2:]), self.capacities[words[1]]
            elif keyword == "book":
                self.routes[name], self.room[name] = route(words[2:]), int(words[1])
                self.parties.append(name)
                if self.free_by_count(*self.routes[name]) >= self.room[name]:
                    self.counted.add(name)
            elif keyword == "cancel":
                self.canceled.add(name)
            elif keyword == "return":
                self.routes[name][2:] = [words[1], f"{words[2]} {words[3]}"]
            elif keyword == "repair":
                for earlier in self.repairs[name]:
                    earlier[1] = min(earlier[1], now)
                self.repairs[name].append([now, f"{words[2]} {words[3]}"])

    def free_by_count(self, landing, start, _, end):
        canoes = [canoe for canoe, home in self.homes.items() if home == landing]
        trips = [
            (self.routes[party][1][:10], self.routes[party][3][:10], self.room[party])
            for party in self.counted - self.canceled
            if self.routes[party][0] == landing
        ]

        def taken(day):
            mending = sum(any(a[:10] <= day <= b[:10] for a, b in self.repairs[canoe]) for canoe in canoes)
            return mending + sum(count for first, last, count in trips if first <= day <= last)

        # The count only drops on a day when a trip starts, since every repair has begun by now.
        days = {start[:10]} | {first for first, _, _ in trips if start[:10] <= first <= end[:10]}
        return len(canoes) - max(map(taken, days))


def follow_canoes(season):
    """Checks each itinerary, and returns the canoes on each job."""
    aboard, listed = defaultdict(list), []
    for line in run("itineraries").splitlines():
        words = line.split()
        if not line.startswith(" "):
            canoe, place, time = words[0], season.homes[words[0]], ""
            listed.append(canoe)
            continue
        leg = route(words)
        assert place == leg[0] and time <= leg[1] < leg[3], line
        place, time = leg[2:]
        if words[7:] != ["in", "repair"]:
            assert leg == season.routes[words[-1]] and words[-1] not in season.canceled, line
            assert not any(start <= leg[1] < end for start, end in season.repairs[canoe]), line
            aboard[words[-1]].append(canoe)
    assert listed == list(season.homes)
    assert all(len(canoes) <= season.room[job] for job, canoes in aboard.items())
    return aboard


def audit(lines):
    with open("season", "w") as file:
        file.write("\n".join(lines))
    season, report = Season(lines), run("compare")
    aboard = follow_canoes(season)

    for name, *words in map(str.split, run("trailers").splitlines()):
        assert words[8:] == [str(len(aboard[name])), "of", str(season.room[name]), *aboard[name]], name

    only_old = set(re.findall(r"ONLY THE OLD BOOK accepts (\w+)", report))
    only_new = set(re.findall(r"ONLY THE ITINERARIES accept (\w+)", report))
    assert only_old <= season.counted and not only_new & season.counted
    promised = (season.counted - only_old | only_new) - season.canceled

    # The latest word on each party has to match the canoes that it's getting.
    missing = defaultdict(int)
    for party, count in re.findall(r"(?:FLAGGED|CLEARED): (\w+) is (?:short (\d+))?", report):
        missing[party] = int(count or 0)
    assert all(len(aboard[party]) + missing[party] == season.room[party] for party in promised)
    for party, wanted in re.findall(r"FLAGGED: (\w+) is short \d+ of (\d+)", report):
        assert int(wanted) == season.room[party], party
    assert not any(aboard[party] for party in set(season.parties) - promised)

    rows = [line.split() for line in run("bookings").splitlines()]
    assert sorted(row[0] for row in rows) == sorted(promised)
    for party, *words in rows:
        assert route(words) == season.routes[party], party
        assert words[10:] == ["FLAGGED"] * (missing[party] > 0) + aboard[party], party

    assert only_old and only_new and any(missing.values()), "this summer was too quiet to test much"


if __name__ == "__main__":
    for seed in range(5):
        audit(summer(seed, landings=4, canoes=20, trailers=1, bookings=250))
    audit(summer(5, landings=8, canoes=100, trailers=2, bookings=1000))
