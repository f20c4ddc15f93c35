#!/usr/bin/env python3
"""Checks `stock`, and what the trailers haul for it, on made-up summers."""
import sys

sys.dont_write_bytecode = True
from support.audit import audit
from support.program import output
from support.reports import settled
from support.season_file import Season
from support.stock import check_stock
from support.summers import stocked, summer, until


def check_parties_come_first(lines):
    """Until a run has left, the parties get the same answers as if nothing were kept."""

    def answers(file):
        return [line for line in output("compare", file).splitlines() if not line.startswith(("    ", "  On "))]

    spring = until(lines, 0)
    assert answers(spring) == answers(["#" if line.startswith("keep ") else line for line in spring])


def check_keep_changes_nothing_else(lines):
    now = Season(lines).now
    assert settled(lines) == settled(lines + [f"keep Lake1 1000 {now} to 9999-12-31 00:00"])


for seed, (landings, canoes, trailers, bookings) in enumerate([(3, 12, 1, 200), (4, 40, 2, 400), (8, 60, 4, 600)]):
    lines = stocked(summer(seed, landings, canoes, trailers, bookings), seed, more=30 * seed)
    output("stock", lines, max_seconds=10)
    audit(lines)
    check_parties_come_first(lines)
    check_keep_changes_nothing_else(until(lines, 40))
    for day in 0, 40, 80:
        check_stock(until(lines, day))
