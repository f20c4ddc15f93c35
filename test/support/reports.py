"""Reads what `itineraries` and `compare` print, and checks that it holds together."""
import re
from collections import defaultdict, namedtuple

from .program import output
from .season_file import Season, route

Leg = namedtuple("Leg", "origin start destination end job")


def follow_canoes(season, lines):
    """Checks each itinerary, and returns each canoe's legs and the canoes on each job."""
    legs, aboard = {}, defaultdict(list)
    for heading, rows in re.findall(r"(.+)\n((?: .+\n)*)", output("itineraries", lines)):
        canoe = heading.split()[0]
        place, time, legs[canoe], mending = season.homes[canoe], "", [], []
        for words in map(str.split, rows.splitlines()):
            leg = Leg(*route(words), words[-1])
            assert place == leg.origin and time <= leg.start < leg.end, (canoe, leg)
            place, time = leg.destination, leg.end
            if words[7:] == ["in", "repair"]:
                assert leg.origin == leg.destination, (canoe, leg)
                mending.append((leg.start, leg.end))
                continue
            assert route(words) == season.routes[leg.job] and leg.job not in season.canceled, (canoe, leg)
            assert not any(start <= leg.start < end for start, end in season.repairs[canoe]), (canoe, leg)
            assert words[7:-1] == (["on", season.trailers[leg.job], "for", "run"] if leg.job in season.trailers else ["with"])
            legs[canoe].append(leg)
            aboard[leg.job].append(canoe)
        assert heading == f"{canoe} starts at {season.homes[canoe]} and ends at {place}"

        # A repair waits for the canoe to land.
        repairs = [
            (max([start] + [leg.end for leg in legs[canoe] if leg.start <= start]), end)
            for start, end in season.repairs[canoe]
        ]
        assert mending == [(start, end) for start, end in repairs if start < end], canoe
    assert list(legs) == list(season.homes)
    assert all(len(canoes) <= season.room[job] for job, canoes in aboard.items())
    return legs, aboard


def settled(lines):
    """The canoes on each job that has left, and how many each party has."""
    season = Season(lines)
    _, aboard = follow_canoes(season, lines)
    return {job: aboard[job] for job in season.jobs_gone()}, [len(aboard[party]) for party in season.parties]


# `number` is the canoes that can be promised, or for a flag, those that are missing. A
# check has no party and no number.
Finding = namedtuple("Finding", "line kind party number headline details")


def read_report(lines):
    """Returns the findings and the totals that `compare` prints. No line of it is passed over."""
    *blocks, totals = output("compare", lines).split("\n\n")
    findings = []
    for block in blocks:
        heading, *rows = block.split("\n")
        line = int(re.match(r"line (\d+): ", heading)[1])
        assert heading == f"line {line}: {lines[line - 1]}" and rows, heading
        assert not findings or findings[-1].line < line, heading
        for row in rows:
            if found := re.match(r"  (ONLY THE OLD BOOK|ONLY THE ITINERARIES|FLAGGED:|CLEARED:) (?:accepts? )?(\w+)", row):
                number = re.search(r"(?:but|is short) (\d+) ", row)
                kind = {"ONLY THE OLD BOOK": "old", "ONLY THE ITINERARIES": "new"}.get(found[1], "flag")
                findings.append(Finding(line, kind, found[2], int(number[1]) if number else 0, row, []))
            elif row.startswith("  CHECK: "):
                assert rows[0] == row and rows.count(row) == 1 and lines[line - 1].startswith("repair "), heading
                findings.append(Finding(line, "check", None, None, row, []))
            else:
                assert findings[-1].line == line and findings[-1].kind != "check", row
                findings[-1].details.append(row)
    return findings, totals
