#!/usr/bin/env python3
"""Audits made-up summers in which runs are hitched to other trailers, before they leave and after."""
import sys

sys.dont_write_bytecode = True
from support.audit import audit
from support.reports import read_report, settled
from support.season_file import Season
from support.stock import check_stock
from support.summers import stocked, summer, until, with_flats
from support.whereabouts import look_back


def check_what_has_left_stays(lines):
    """Every run that has left is hitched to its large spare, and no party or past run notices."""
    season = Season(lines)
    gone = [job for job in season.jobs_gone() if job not in season.canceled]
    hitches = [f"hitch {run} Large{run.split('-')[0]}" for run in gone if run in season.trailers]
    assert hitches and settled(lines) == settled(lines + hitches)


lines = with_flats(summer(0, landings=3, canoes=20, trailers=1, bookings=300), 0, flats=400)
audit(lines)
check_what_has_left_stays(until(lines, 40))
look_back(lines, every=3)
flags = [finding for finding in read_report(lines)[0] if lines[finding.line - 1].startswith("hitch ")]
assert {flag.number > 0 for flag in flags} == {True, False}, "this summer was too quiet to test much"

lines = with_flats(stocked(summer(1, landings=4, canoes=40, trailers=2, bookings=400), 1, more=30), 1, flats=400)
audit(lines)
check_what_has_left_stays(until(lines, 40))
check_stock(until(lines, 40))
