#!/usr/bin/env python3
"""Audits made-up summers in which runs are canceled, or given a small trailer, after they've left."""
import sys

sys.dont_write_bytecode = True
from support.audit import audit
from support.reports import follow_canoes, read_report
from support.season_file import Season
from support.stock import check_stock
from support.summers import stocked, summer, until, with_breakdowns, written_up_late
from support.whereabouts import look_back


def check_unloading(lines):
    """The last line's run keeps the first of its canoes that fit, and nothing that has left gains one."""
    season, (keyword, run, *_) = Season(lines), lines[-1].split()
    had, has = follow_canoes(Season(lines[:-1]), lines[:-1])[1], follow_canoes(season, lines)[1]
    assert has[run] == had[run][: season.room[run] if keyword == "hitch" else 0], run
    for job, (_, start, _, _) in season.routes.items():
        if start < season.routes[run][1]:
            assert has[job] == had[job], (run, job)
        elif start < season.now:
            assert len(has[job]) <= len(had[job]), (run, job)


plain = summer(0, landings=3, canoes=20, trailers=1, bookings=300)
lines = with_breakdowns(plain, 0, count=100)
audit(lines)
audit(written_up_late(lines))
look_back(lines, every=5)
flagging = {finding.line for finding in read_report(lines)[0] if lines[finding.line - 1] not in plain}
assert {lines[line - 1].split()[0] for line in flagging} == {"cancel", "hitch"}, "this summer was too quiet to test much"
for line in flagging:
    check_unloading(lines[:line])

lines = with_breakdowns(stocked(summer(1, landings=4, canoes=40, trailers=2, bookings=400), 1, more=30), 1, count=150)
audit(lines)
check_stock(until(lines, 40))
