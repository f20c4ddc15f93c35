"""Checks a summer's headlines, totals and listings against its season file."""
from collections import defaultdict

from .program import output
from .reports import follow_canoes, read_report
from .season_file import Season, route


def check_headline(season, lines, finding):
    party, number = finding.party, finding.number
    landing, wanted, free = season.routes[party][0], season.room[party], season.free[party]
    if finding.kind != "flag":
        assert lines[finding.line - 1].startswith(f"book {party} "), finding
    if finding.kind == "old":
        assert number < wanted <= free, finding
        expected = f"ONLY THE OLD BOOK accepts {party}. It counts {free} free at {landing}, but {number} can be promised."
    elif finding.kind == "new":
        assert free < wanted, finding
        expected = f"ONLY THE ITINERARIES accept {party}. The old book counts {free} free at {landing}, but {wanted} can be promised."
    elif number:
        expected = f"FLAGGED: {party} is short {number} of {wanted} canoe{'s' * (wanted > 1)} at {landing}."
    else:
        expected = f"CLEARED: {party} is no longer short."
    assert finding.headline == f"  {expected}", (finding, expected)


def roll_call(parties):
    return f"{len(parties)} ({', '.join(parties)})" if parties else "0"


def audit(lines):
    season, (findings, totals) = Season(lines), read_report(lines)
    _, aboard = follow_canoes(season, lines)

    rows = [line.split() for line in output("trailers", lines).splitlines()]
    assert sorted(row[0] for row in rows) == sorted(season.trailers.keys() - season.canceled)
    for name, trailer, *words in rows:
        assert trailer == season.trailers[name] and route(words) == season.routes[name], name
        assert words[7:] == [str(len(aboard[name])), "of", str(season.room[name]), *aboard[name]], name

    missing = defaultdict(int)
    for finding in findings:
        if finding.kind != "check":
            check_headline(season, lines, finding)
        if finding.kind == "flag":
            # A flag is news. A new booking or run, or a trailer that's no smaller, can only make it better news.
            change = finding.number - missing[finding.party]
            assert not lines[finding.line - 1].startswith("keep"), finding
            only_helps = lines[finding.line - 1].startswith(("book", "run")) or finding.line in season.no_smaller
            assert change < 0 if only_helps else change, finding
            missing[finding.party] = finding.number

    only_old = [finding.party for finding in findings if finding.kind == "old"]
    only_new = [finding.party for finding in findings if finding.kind == "new"]
    refused = [party for party in season.parties if party not in season.counted and party not in only_new]
    promised = season.promised(findings)
    assert totals.splitlines() == [
        f"Both accept: {len(season.counted) - len(only_old)}",
        f"Both refuse: {roll_call(refused)}",
        f"Only the old book accepts: {roll_call(only_old)}",
        f"Only the itineraries accept: {roll_call(only_new)}",
        f"Still flagged: {roll_call([party for party in season.parties if party in promised and missing[party]])}",
    ], totals

    # The latest word on each party has to match the canoes that it's getting.
    assert all(len(aboard[party]) + missing[party] == season.room[party] for party in promised)
    assert not any(aboard[party] for party in set(season.parties) - promised)

    rows = [line.split() for line in output("bookings", lines).splitlines()]
    assert sorted(row[0] for row in rows) == sorted(promised)
    for party, *words in rows:
        assert route(words) == season.routes[party], party
        assert words[10:] == ["FLAGGED"] * (missing[party] > 0) + aboard[party], party

    assert only_old and only_new and any(missing.values()), "this summer was too quiet to test much"
