"""The Python side of book.stet, which passes each call on to the older rental book."""
from __future__ import annotations

from datetime import datetime

import rental_book
from stet import Booking

FIELDS = ("party", "canoes", "put_in", "start", "take_out", "end")


def convert(booking, to):
    return to(**{field: getattr(booking, field) for field in FIELDS})


class Book:
    def __init__(self, book: rental_book.RentalBook):
        self.book = book

    @staticmethod
    def open(homes: list[tuple[str, str]]) -> Book:
        return Book(rental_book.RentalBook(homes))

    def available(self, landing: str, start: datetime, end: datetime) -> int:
        return self.book.available(landing, start, end)

    def reserve(self, booking: Booking) -> bool:
        return self.book.reserve(convert(booking, rental_book.Booking))

    def record(self, booking: Booking) -> None:
        self.book.record(convert(booking, rental_book.Booking))

    def has(self, party: str) -> bool:
        return party in self.book.bookings

    def cancel(self, party: str) -> None:
        self.book.cancel(party)

    def change_return(self, party: str, take_out: str, end: datetime) -> None:
        self.book.change_return(party, take_out, end)

    def repair(self, canoe: str, start: datetime, end: datetime) -> None:
        self.book.repair(canoe, start, end)

    def bookings(self) -> list[Booking]:
        return [convert(booking, Booking) for booking in self.book.bookings.values()]
