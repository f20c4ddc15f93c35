#!/usr/bin/env python3
"""Checks every finding in two made-up summers, which between them use each phrase of the report."""
import sys

sys.dont_write_bytecode = True
from support.summers import summer
from support.whereabouts import look_back

checked = look_back(summer(0, landings=4, canoes=20, trailers=1, bookings=250))
checked += look_back(summer(6, landings=3, canoes=12, trailers=1, bookings=200))

told = {kind: "".join(row for each in checked if each.kind == kind for row in each.details) for kind in ("old", "new", "flag")}
for kind, phrases in {
    "old": ["out with", " on T0 for", "brought by P", "brought by run", "needed for P", "needed for run", "in repair"],
    "new": ["brought by P", "brought by run"],
    "flag": ["out with", "brought by", "in repair"],
}.items():
    for phrase in phrases:
        assert phrase in told[kind], f"these summers are too quiet to test {phrase!r} for {kind!r}"
