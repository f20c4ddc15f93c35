#!/usr/bin/env python3
"""Runs the built program on dates thousands of years off, which mustn't take longer than others."""
import os
import random
import subprocess
import sys

sys.dont_write_bytecode = True
from audit import audit
from summers import stocked, summer


def compare(lines):
    """Each of these seasons takes well under a second."""
    with open("season", "w") as file:
        file.write("\n".join(lines))
    done = subprocess.run([os.environ["PROGRAM"], "compare", "season"], stdout=subprocess.PIPE, check=True, timeout=15)
    return done.stdout.decode()


# A storm wrecks all but one of Sawbill's canoes, and the only way to say so is a repair that never ends.
lines = ["landing Sawbill " + " ".join(f"K{n}" for n in range(40)), "on 2027-06-01 09:00"]
lines += [f"repair K{n} until 9999-12-31 00:00" for n in range(1, 40)]
lines += [f"book {party} 1 Sawbill 2027-06-02 08:00 to Sawbill 2027-06-03 16:00" for party in ("Olson", "Berg")]
assert compare(lines).startswith("Both accept: 1\nBoth refuse: 1 (Berg)\n")


def stretched(lines, keyword, rng):
    """Moves the end of 20 lines of this kind to a far year."""
    lines = list(lines)
    for index in rng.sample([index for index, line in enumerate(lines) if line.startswith(keyword)], 20):
        start, date, time = lines[index].rsplit(" ", 2)
        lines[index] = f"{start} {rng.randint(5000, 9999)}{date[4:]} {time}"
    return lines


# Whichever kind of line has the far dates, the answers are quick, and match the audit's recount.
for seed, keyword in enumerate(["book", "return", "repair", "keep"]):
    lines = summer(seed, landings=3, canoes=60, trailers=1, bookings=500)
    lines = stretched(stocked(lines, seed, more=30) if keyword == "keep" else lines, keyword, random.Random(seed))
    compare(lines)
    audit(lines)
