#!/usr/bin/env python3
"""Runs the built program on made-up summers, and checks what it prints against the season file.

This shares no code with the program, or with the old book.
"""
import os
import re
import subprocess
import sys
from collections import defaultdict, namedtuple

sys.dont_write_bytecode = True
from summers import summer, written_up_late


def run(command, lines):
    with open("season", "w") as file:
        file.write("\n".join(lines))
    done = subprocess.run([os.environ["PROGRAM"], command, "season"], stdout=subprocess.PIPE, check=True)
    return done.stdout.decode()


def route(words):
    """Reads `LANDING DATE TIME to LANDING DATE TIME`."""
    return [words[0], f"{words[1]} {words[2]}", words[4], f"{words[5]} {words[6]}"]


class Season:
    """What the file asks for, and what a plain recount of each day would accept."""

    def __init__(self, lines):
        self.homes, self.capacities, self.routes, self.room = {}, {}, {}, {}
        self.parties, self.counted, self.canceled = [], set(), set()
        self.repairs, self.free, self.trailers = defaultdict(list), {}, {}
        self.landings, self.keeps, self.no_smaller = [], [], set()
        for line, (keyword, *words) in enumerate(map(str.split, lines), 1):
            name = words[0]
            if keyword == "landing":
                self.landings.append(name)
                self.homes.update({canoe: name for canoe in words[1:]})
            elif keyword == "trailer":
                self.capacities[name] = int(words[1])
            elif keyword == "on":
                now = self.now = " ".join(words)
            elif keyword == "run":
                self.routes[name], self.room[name] = route(words[2:]), self.capacities[words[1]]
                self.trailers[name] = words[1]
            elif keyword == "hitch":
                if self.capacities[words[1]] >= self.room[name]:
                    self.no_smaller.add(line)
                self.trailers[name], self.room[name] = words[1], self.capacities[words[1]]
            elif keyword == "book":
                self.routes[name], self.room[name] = route(words[2:]), int(words[1])
                self.parties.append(name)
                self.free[name] = self.free_by_count(*self.routes[name])
                if self.free[name] >= self.room[name]:
                    self.counted.add(name)
            elif keyword == "cancel":
                self.canceled.add(name)
            elif keyword == "return":
                self.routes[name][2:] = [words[1], f"{words[2]} {words[3]}"]
            elif keyword == "keep":
                self.keeps.append((name, int(words[1]), " ".join(words[2:4]), " ".join(words[5:])))
            elif keyword == "repair":
                repairs = self.repairs[name]
                start = repairs.pop()[0] if repairs and now < repairs[-1][1] else now
                repairs.append((start, f"{words[2]} {words[3]}"))

    def free_by_count(self, landing, start, _, end):
        canoes = [canoe for canoe, home in self.homes.items() if home == landing]
        trips = [
            (self.routes[party][1][:10], self.routes[party][3][:10], self.room[party])
            for party in self.counted - self.canceled
            if self.routes[party][0] == landing
        ]

        def taken(day):
            mending = sum(any(a[:10] <= day <= b[:10] for a, b in self.repairs[canoe]) for canoe in canoes)
            return mending + sum(count for first, last, count in trips if first <= day <= last)

        # The count only drops on a day when a trip starts, since every repair has begun by now.
        days = {start[:10]} | {first for first, _, _ in trips if start[:10] <= first <= end[:10]}
        return len(canoes) - max(map(taken, days))

    def promised(self, findings):
        """The parties that the itineraries accepted, going by the report, and that didn't cancel."""
        disputed = {finding.party for finding in findings if finding.kind in ("old", "new")}
        return {party for party in self.parties if (party in self.counted) != (party in disputed)} - self.canceled


Leg = namedtuple("Leg", "origin start destination end job")


def follow_canoes(season, lines):
    """Checks each itinerary, and returns each canoe's legs and the canoes on each job."""
    legs, aboard = {}, defaultdict(list)
    for heading, rows in re.findall(r"(.+)\n((?: .+\n)*)", run("itineraries", lines)):
        canoe = heading.split()[0]
        place, time, legs[canoe], mending = season.homes[canoe], "", [], []
        for words in map(str.split, rows.splitlines()):
            leg = Leg(*route(words), words[-1])
            assert place == leg.origin and time <= leg.start < leg.end, (canoe, leg)
            place, time = leg.destination, leg.end
            if words[7:] == ["in", "repair"]:
                assert leg.origin == leg.destination, (canoe, leg)
                mending.append((leg.start, leg.end))
                continue
            assert route(words) == season.routes[leg.job] and leg.job not in season.canceled, (canoe, leg)
            assert not any(start <= leg.start < end for start, end in season.repairs[canoe]), (canoe, leg)
            assert words[7:-1] == (["on", season.trailers[leg.job], "for", "run"] if leg.job in season.trailers else ["with"])
            legs[canoe].append(leg)
            aboard[leg.job].append(canoe)
        assert heading == f"{canoe} starts at {season.homes[canoe]} and ends at {place}"

        # A repair waits for the canoe to land.
        repairs = [
            (max([start] + [leg.end for leg in legs[canoe] if leg.start <= start]), end)
            for start, end in season.repairs[canoe]
        ]
        assert mending == [(start, end) for start, end in repairs if start < end], canoe
    assert list(legs) == list(season.homes)
    assert all(len(canoes) <= season.room[job] for job, canoes in aboard.items())
    return legs, aboard


# `number` is the canoes that can be promised, or for a flag, those that are missing. A
# check has no party and no number.
Finding = namedtuple("Finding", "line kind party number headline details")


def read_report(lines):
    """Returns the findings and the totals that `compare` prints. No line of it is passed over."""
    *blocks, totals = run("compare", lines).split("\n\n")
    findings = []
    for block in blocks:
        heading, *rows = block.split("\n")
        line = int(re.match(r"line (\d+): ", heading)[1])
        assert heading == f"line {line}: {lines[line - 1]}" and rows, heading
        assert not findings or findings[-1].line < line, heading
        for row in rows:
            if found := re.match(r"  (ONLY THE OLD BOOK|ONLY THE ITINERARIES|FLAGGED:|CLEARED:) (?:accepts? )?(\w+)", row):
                number = re.search(r"(?:but|is short) (\d+) ", row)
                kind = {"ONLY THE OLD BOOK": "old", "ONLY THE ITINERARIES": "new"}.get(found[1], "flag")
                findings.append(Finding(line, kind, found[2], int(number[1]) if number else 0, row, []))
            elif row.startswith("  CHECK: "):
                assert rows[0] == row and rows.count(row) == 1 and lines[line - 1].startswith("repair "), heading
                findings.append(Finding(line, "check", None, None, row, []))
            else:
                assert findings[-1].line == line and findings[-1].kind != "check", row
                findings[-1].details.append(row)
    return findings, totals


def check_headline(season, lines, finding):
    party, number = finding.party, finding.number
    landing, wanted, free = season.routes[party][0], season.room[party], season.free[party]
    if finding.kind != "flag":
        assert lines[finding.line - 1].startswith(f"book {party} "), finding
    if finding.kind == "old":
        assert number < wanted <= free, finding
        expected = f"ONLY THE OLD BOOK accepts {party}. It counts {free} free at {landing}, but {number} can be promised."
    elif finding.kind == "new":
        assert free < wanted, finding
        expected = f"ONLY THE ITINERARIES accept {party}. The old book counts {free} free at {landing}, but {wanted} can be promised."
    elif number:
        expected = f"FLAGGED: {party} is short {number} of {wanted} canoe{'s' * (wanted > 1)} at {landing}."
    else:
        expected = f"CLEARED: {party} is no longer short."
    assert finding.headline == f"  {expected}", (finding, expected)


def roll_call(parties):
    return f"{len(parties)} ({', '.join(parties)})" if parties else "0"


def audit(lines):
    season, (findings, totals) = Season(lines), read_report(lines)
    _, aboard = follow_canoes(season, lines)

    rows = [line.split() for line in run("trailers", lines).splitlines()]
    assert sorted(row[0] for row in rows) == sorted(season.trailers.keys() - season.canceled)
    for name, trailer, *words in rows:
        assert trailer == season.trailers[name] and route(words) == season.routes[name], name
        assert words[7:] == [str(len(aboard[name])), "of", str(season.room[name]), *aboard[name]], name

    missing = defaultdict(int)
    for finding in findings:
        if finding.kind != "check":
            check_headline(season, lines, finding)
        if finding.kind == "flag":
            # A flag is news. A new booking or run, or a trailer that's no smaller, can only make it better news.
            change = finding.number - missing[finding.party]
            assert not lines[finding.line - 1].startswith("keep"), finding
            only_helps = lines[finding.line - 1].startswith(("book", "run")) or finding.line in season.no_smaller
            assert change < 0 if only_helps else change, finding
            missing[finding.party] = finding.number

    only_old = [finding.party for finding in findings if finding.kind == "old"]
    only_new = [finding.party for finding in findings if finding.kind == "new"]
    refused = [party for party in season.parties if party not in season.counted and party not in only_new]
    promised = season.promised(findings)
    assert totals.splitlines() == [
        f"Both accept: {len(season.counted) - len(only_old)}",
        f"Both refuse: {roll_call(refused)}",
        f"Only the old book accepts: {roll_call(only_old)}",
        f"Only the itineraries accept: {roll_call(only_new)}",
        f"Still flagged: {roll_call([party for party in season.parties if party in promised and missing[party]])}",
    ], totals

    # The latest word on each party has to match the canoes that it's getting.
    assert all(len(aboard[party]) + missing[party] == season.room[party] for party in promised)
    assert not any(aboard[party] for party in set(season.parties) - promised)

    rows = [line.split() for line in run("bookings", lines).splitlines()]
    assert sorted(row[0] for row in rows) == sorted(promised)
    for party, *words in rows:
        assert route(words) == season.routes[party], party
        assert words[10:] == ["FLAGGED"] * (missing[party] > 0) + aboard[party], party

    assert only_old and only_new and any(missing.values()), "this summer was too quiet to test much"


if __name__ == "__main__":
    for seed in range(5):
        audit(summer(seed, landings=4, canoes=20, trailers=1, bookings=250))
    audit(summer(5, landings=8, canoes=100, trailers=2, bookings=1000))
    audit(written_up_late(summer(6, landings=4, canoes=60, trailers=2, bookings=600)))
