#!/usr/bin/env python3
"""Audits a summer at a very large outfitter. Set PROGRAM to the built program's full path."""
import os
import sys
import tempfile

sys.dont_write_bytecode = True
sys.path.insert(0, os.path.join(os.path.dirname(os.path.abspath(__file__)), "..", "test"))
from support.audit import audit
from support.stock import check_stock
from support.summers import stocked, summer, until, with_breakdowns, with_flats, written_up_late
from support.whereabouts import look_back

with tempfile.TemporaryDirectory() as folder:
    os.chdir(folder)
    lines = summer(1, landings=12, canoes=300, trailers=4, bookings=3000)
    audit(lines)
    audit(written_up_late(lines))
    look_back(lines, every=60)

    lines = stocked(lines, 1, more=100)
    audit(lines)
    check_stock(until(lines, 40))
    audit(with_flats(lines, 1, flats=400))
    audit(with_breakdowns(lines, 1, count=400))
