#!/usr/bin/env python3
"""Runs the built program on made-up summers, and checks what it prints against the season file."""
import sys

sys.dont_write_bytecode = True
from support.audit import audit
from support.summers import summer, written_up_late

for seed in range(5):
    audit(summer(seed, landings=4, canoes=20, trailers=1, bookings=250))
audit(summer(5, landings=8, canoes=100, trailers=2, bookings=1000))
audit(written_up_late(summer(6, landings=4, canoes=60, trailers=2, bookings=600)))
