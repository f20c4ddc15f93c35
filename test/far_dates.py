#!/usr/bin/env python3
"""Runs the built program on dates thousands of years off, which mustn't take longer than others."""
import random
import sys

sys.dont_write_bytecode = True
from support.audit import audit
from support.program import output
from support.summers import lines_of, stocked, summer

MAX_SECONDS = 15  # Each of these seasons takes well under a second.

# A storm wrecks all but one of Sawbill's canoes, and the only way to say so is a repair that never ends.
lines = ["landing Sawbill " + " ".join(f"K{n}" for n in range(40)), "on 2027-06-01 09:00"]
lines += [f"repair K{n} until 9999-12-31 00:00" for n in range(1, 40)]
lines += [f"book {party} 1 Sawbill 2027-06-02 08:00 to Sawbill 2027-06-03 16:00" for party in ("Olson", "Berg")]
assert output("compare", lines, MAX_SECONDS).startswith("Both accept: 1\nBoth refuse: 1 (Berg)\n")


def stretched(lines, keyword, rng):
    """Moves the end of 20 lines of this kind to a far year."""
    lines = list(lines)
    for index in rng.sample(list(lines_of(keyword, lines)), 20):
        start, date, time = lines[index].rsplit(" ", 2)
        lines[index] = f"{start} {rng.randint(5000, 9999)}{date[4:]} {time}"
    return lines


# Whichever kind of line has the far dates, the answers are quick, and match the audit's recount.
for seed, keyword in enumerate(["book", "return", "repair", "keep"]):
    lines = summer(seed, landings=3, canoes=60, trailers=1, bookings=500)
    lines = stretched(stocked(lines, seed, more=30) if keyword == "keep" else lines, keyword, random.Random(seed))
    output("compare", lines, MAX_SECONDS)
    audit(lines)
