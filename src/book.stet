// The older Python rental book, legacy/rental_book.py. The glue in book.py answers the port.

pub data Booking {
  party: Text,
  canoes: Int,
  put_in: Text,
  start: Moment,
  take_out: Text,
  end: Moment,
}

pub foreign type Book

pub port Books {
  // Each pair is a canoe and the landing that it's counted at.
  Book.open(homes: [(Text, Text)]) -> Book

  // The lowest count on the days from start through end, which is negative if one is overbooked.
  Book.available(self, landing: Str, start: Moment, end: Moment) readonly -> Int

  // Records the booking if the count allows it, and says whether it did.
  Book.reserve(edit self, booking: Booking) -> Bool

  // Records the booking without looking at the count.
  Book.record(edit self, booking: Booking)

  Book.has(self, party: Str) readonly -> Bool
  Book.cancel(edit self, party: Str)
  Book.change_return(edit self, party: Str, take_out: Str, end: Moment)
  Book.repair(edit self, canoe: Str, start: Moment, end: Moment)
  Book.bookings(self) readonly -> List<Booking>
}
