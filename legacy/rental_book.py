"""The outfitter's rental book, as it was before boats had itineraries.

It keeps the bookings, and a running count of free canoes for each landing and day. A trip takes
its canoes off the count at its put-in from its first day through its last. They go back on that
count the next morning, wherever the trip ended, since somebody usually fetches them.
"""

from collections import Counter, defaultdict
from dataclasses import dataclass, replace
from datetime import datetime


@dataclass(frozen=True)
class Booking:
    party: str
    canoes: int
    put_in: str
    start: datetime
    take_out: str
    end: datetime


def days(start, end):
    """Numbers the days from start through end. Any part of a day counts as all of it."""
    return range(start.toordinal(), end.toordinal() + 1)


class RentalBook:
    def __init__(self, homes):
        """`homes` maps each canoe to the landing that it's counted at."""
        self.homes = dict(homes)
        self.stock = Counter(self.homes.values())
        self.taken = defaultdict(Counter)  # by landing and day: how many more than the day before
        self.bookings = {}  # by party
        self.repairs = {}  # the latest (start, end) for each canoe

    def available(self, landing, start, end):
        """Returns the lowest count on those days, which is negative if one is overbooked."""
        wanted, taken = days(start, end), self.taken[landing]
        count = lowest = self.stock[landing] - sum(taken[day] for day in taken if day <= wanted.start)
        for day in sorted(day for day in taken if wanted.start < day < wanted.stop):
            count -= taken[day]
            lowest = min(lowest, count)
        return lowest

    def reserve(self, booking):
        """Records the booking if the count allows it, and says whether it did."""
        if self.available(booking.put_in, booking.start, booking.end) < booking.canoes:
            return False
        self.record(booking)
        return True

    def record(self, booking):
        """Records the booking without looking at the count."""
        if booking.party in self.bookings:
            raise ValueError(f"{booking.party} is already in the book")
        self.bookings[booking.party] = booking
        self._take(booking.put_in, booking.start, booking.end, booking.canoes)

    def cancel(self, party):
        booking = self.bookings.pop(party)
        self._take(booking.put_in, booking.start, booking.end, -booking.canoes)

    def change_return(self, party, take_out, end):
        """Moves the end of a trip. If that overbooks a day, nobody is told."""
        booking = self.bookings[party]
        self._take(booking.put_in, booking.start, booking.end, -booking.canoes)
        self._take(booking.put_in, booking.start, end, booking.canoes)
        self.bookings[party] = replace(booking, take_out=take_out, end=end)

    def repair(self, canoe, start, end):
        """Takes a canoe off its home's count. If it's still in repair, this changes the end."""
        home = self.homes[canoe]
        if canoe in self.repairs:
            earlier_start, earlier_end = self.repairs[canoe]
            if earlier_end.date() >= start.date():
                self._take(home, earlier_start, earlier_end, -1)
                start = earlier_start
        self._take(home, start, end, 1)
        self.repairs[canoe] = (start, end)

    def _take(self, landing, start, end, canoes):
        away = days(start, end)
        self.taken[landing][away.start] += canoes
        self.taken[landing][away.stop] -= canoes
