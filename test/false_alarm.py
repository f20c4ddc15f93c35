#!/usr/bin/env python3
"""Runs the built program on one return that has 300 parties to give canoes back to."""
import sys

sys.dont_write_bytecode = True
from support.program import output

COUNT = 300
lines = ["landing Sawbill " + " ".join(f"K{n}" for n in range(COUNT)), "landing Brule", "on 2027-06-01 09:00"]
lines.append(f"book Olson {COUNT} Sawbill 2027-06-02 08:00 to Sawbill 2027-06-03 16:00")
for n in range(COUNT):
    take_out = "Brule" if n % 2 else "Sawbill"
    lines.append(f"book P{n} 1 Sawbill 2027-06-04 {8 + n // 60:02}:{n % 60:02} to {take_out} 2027-06-05 16:00")
lines += [
    "on 2027-06-03 18:00",
    "return Olson Sawbill 2027-06-09 12:00",
    f"book Dahl {COUNT} Sawbill 2027-06-10 08:00 to Sawbill 2027-06-11 16:00",
    "on 2027-06-08 09:00",
    "return Olson Sawbill 2027-06-04 07:00",
]

# Dahl needs every canoe at Sawbill, so only the parties that came back there can have had one.
report = output("compare", lines, max_seconds=60)
one_way = ", ".join(f"P{n}" for n in range(1, COUNT, 2))
assert report.endswith(f"Still flagged: {COUNT // 2} ({one_way})\n")
