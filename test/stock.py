#!/usr/bin/env python3
"""Checks `stock`, and what the trailers haul for it, on made-up summers.

It works from the audited itineraries, and shares no code with the program.
"""
import sys
import time
from collections import Counter, defaultdict, deque
from datetime import timedelta
from itertools import groupby

sys.dont_write_bytecode = True
from audit import Season, audit, follow_canoes, run
from summers import DAYS, OPENING, stocked, summer, when

# Everything in these summers happens on the half hour, and between these times.
TICKS = [when(OPENING + timedelta(minutes=30 * n)) for n in range(-48 * 100, 48 * (DAYS + 100))]


def racks(season, legs):
    """For each half hour from now on: its time, and what's lying and what's kept at each landing."""
    for tick in (tick for tick in TICKS if tick >= season.now):
        lying = Counter()
        for canoe, its_legs in legs.items():
            last = next((leg for leg in reversed(its_legs) if leg.start <= tick), None)
            if not (last and tick < last.end or any(start <= tick < end for start, end in season.repairs[canoe])):
                lying[last.destination if last else season.homes[canoe]] += 1
        kept = {landing: canoes for landing, canoes, start, end in season.keeps if start <= tick < end}
        yield tick, lying, Counter(kept)


def expected_report(season, table):
    def says(landing, lying, kept):
        if lying[landing] < kept[landing]:
            extras = [f"{lying[other] - kept[other]} at {other}" for other in season.landings if lying[other] > kept[other]]
            return f"{lying[landing]} of {kept[landing]}" + f" (extra: {', '.join(extras)})" * bool(extras)

    report = ""
    for landing in season.landings:
        stretches = [(words, next(rows)[0]) for words, rows in groupby(table, lambda row: says(landing, *row[1:]))]
        for (words, start), (_, end) in zip(stretches, stretches[1:]):
            report += f"{landing} {start} to {end}: {words}\n" if words else ""
    return report or "No landing runs low.\n"


def could_do_better(season, aboard, table):
    """Whether some way of rerouting canoes that no party has would lower the lack, or else the rides.

    Taking a canoe off a wait or a trailer counts as sending it the other way, so such a way is a
    cycle of moves whose prices add up to less than nothing.
    """
    coming = [name for name in season.trailers.keys() - season.canceled if season.routes[name][1] >= season.now]
    half_hour, moves = len(coming) + 1, defaultdict(list)
    for name in coming:
        start, end = tuple(season.routes[name][:2]), tuple(season.routes[name][2:])
        moves[start] += [(end, 1)] * (len(aboard[name]) < season.room[name])
        moves[end] += [(start, -1)] * (len(aboard[name]) > 0)

    for landing in season.landings:
        since, gain, loss, fewest = None, 0, 0, 0
        for stop, lying, kept in [((landing, tick), a[landing], b[landing]) for tick, a, b in table] + [("winter", 0, 0)]:
            if stop in moves or stop == "winter":
                if since:
                    moves[since].append((stop, -gain * half_hour))
                    moves[stop] += [(since, loss * half_hour)] * (fewest > 0)
                since, gain, loss, fewest = stop, 0, 0, lying
            gain, loss, fewest = gain + (lying < kept), loss + (lying <= kept), min(fewest, lying)

    # A cheapest path that has as many moves as there are stops has gone round such a cycle.
    paths, queue = {stop: (0, 0) for stop in moves}, deque(sorted(moves, key=str))
    while queue:
        stop = queue.popleft()
        price, length = paths[stop]
        if length >= len(paths):
            return True
        for following, extra in moves[stop]:
            if price + extra < paths.get(following, (0, 0))[0]:
                paths[following] = price + extra, length + 1
                if following not in queue:
                    queue.append(following)
    return False


def check_stock(lines):
    season = Season(lines)
    legs, aboard = follow_canoes(season, lines)
    table = list(racks(season, legs))
    report = run("stock", lines)
    assert report == expected_report(season, table)
    assert not could_do_better(season, aboard, table)
    assert "(extra: " in report, "this summer was too quiet to test much"


def until(lines, day):
    """The file as it stood on this day of the summer."""
    clock = f"on {when(OPENING + timedelta(days=day))}"
    return lines[: next(index for index, line in enumerate(lines) if line.startswith("on ") and line > clock)] + [clock]


def check_parties_come_first(lines):
    """Until a run has left, the parties get the same answers as if nothing were kept."""

    def answers(file):
        return [line for line in run("compare", file).splitlines() if not line.startswith(("    ", "  On "))]

    spring = until(lines, 0)
    assert answers(spring) == answers(["#" if line.startswith("keep ") else line for line in spring])


def check_keep_changes_nothing_else(lines):
    def settled(file):
        season = Season(file)
        aboard = follow_canoes(season, file)[1]
        gone = {job: aboard[job] for job, route in season.routes.items() if route[1] < season.now}
        return gone, [len(aboard[party]) for party in season.parties]

    now = Season(lines).now
    assert settled(lines) == settled(lines + [f"keep Lake1 1000 {now} to 9999-12-31 00:00"])


if __name__ == "__main__":
    for seed, (landings, canoes, trailers, bookings) in enumerate([(3, 12, 1, 200), (4, 40, 2, 400), (8, 60, 4, 600)]):
        lines = stocked(summer(seed, landings, canoes, trailers, bookings), seed, more=30 * seed)
        started = time.monotonic()
        run("stock", lines)
        assert time.monotonic() - started < 10

        audit(lines)
        check_parties_come_first(lines)
        check_keep_changes_nothing_else(until(lines, 40))
        for day in 0, 40, 80:
            check_stock(until(lines, day))
