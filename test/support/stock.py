"""Recounts a summer's stock from its audited itineraries, and looks for a better way to haul it."""
from collections import Counter, defaultdict, deque
from datetime import timedelta
from itertools import groupby

from .program import output
from .reports import follow_canoes
from .season_file import Season
from .summers import DAYS, OPENING, when

# Everything in these summers happens on the half hour, and between these times.
TICKS = [when(OPENING + timedelta(minutes=30 * n)) for n in range(-48 * 100, 48 * (DAYS + 100))]


def racks(season, legs):
    """For each half hour from now on: its time, and what's lying and what's kept at each landing."""
    for tick in (tick for tick in TICKS if tick >= season.now):
        lying = Counter()
        for canoe, its_legs in legs.items():
            last = next((leg for leg in reversed(its_legs) if leg.start <= tick), None)
            if not (last and tick < last.end or any(start <= tick < end for start, end in season.repairs[canoe])):
                lying[last.destination if last else season.homes[canoe]] += 1
        kept = {landing: canoes for landing, canoes, start, end in season.keeps if start <= tick < end}
        yield tick, lying, Counter(kept)


def expected_report(season, table):
    def says(landing, lying, kept):
        if lying[landing] < kept[landing]:
            extras = [f"{lying[other] - kept[other]} at {other}" for other in season.landings if lying[other] > kept[other]]
            return f"{lying[landing]} of {kept[landing]}" + f" (extra: {', '.join(extras)})" * bool(extras)

    report = ""
    for landing in season.landings:
        stretches = [(words, next(rows)[0]) for words, rows in groupby(table, lambda row: says(landing, *row[1:]))]
        for (words, start), (_, end) in zip(stretches, stretches[1:]):
            report += f"{landing} {start} to {end}: {words}\n" if words else ""
    return report or "No landing runs low.\n"


def could_do_better(season, aboard, table):
    """Whether some way of rerouting canoes that no party has would lower the lack, or else the rides.

    Taking a canoe off a wait or a trailer counts as sending it the other way, so such a way is a
    cycle of moves whose prices add up to less than nothing.
    """
    coming = [name for name in season.trailers.keys() - season.canceled if season.routes[name][1] >= season.now]
    half_hour, moves = len(coming) + 1, defaultdict(list)
    for name in coming:
        start, end = tuple(season.routes[name][:2]), tuple(season.routes[name][2:])
        moves[start] += [(end, 1)] * (len(aboard[name]) < season.room[name])
        moves[end] += [(start, -1)] * (len(aboard[name]) > 0)

    for landing in season.landings:
        since, gain, loss, fewest = None, 0, 0, 0
        for stop, lying, kept in [((landing, tick), a[landing], b[landing]) for tick, a, b in table] + [("winter", 0, 0)]:
            if stop in moves or stop == "winter":
                if since:
                    moves[since].append((stop, -gain * half_hour))
                    moves[stop] += [(since, loss * half_hour)] * (fewest > 0)
                since, gain, loss, fewest = stop, 0, 0, lying
            gain, loss, fewest = gain + (lying < kept), loss + (lying <= kept), min(fewest, lying)

    # A cheapest path that has as many moves as there are stops has gone round such a cycle.
    paths, queue = {stop: (0, 0) for stop in moves}, deque(sorted(moves, key=str))
    while queue:
        stop = queue.popleft()
        price, length = paths[stop]
        if length >= len(paths):
            return True
        for following, extra in moves[stop]:
            if price + extra < paths.get(following, (0, 0))[0]:
                paths[following] = price + extra, length + 1
                if following not in queue:
                    queue.append(following)
    return False


def check_stock(lines):
    season = Season(lines)
    legs, aboard = follow_canoes(season, lines)
    table = list(racks(season, legs))
    report = output("stock", lines)
    assert report == expected_report(season, table)
    assert not could_do_better(season, aboard, table)
    assert "(extra: " in report, "this summer was too quiet to test much"
