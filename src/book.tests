// These call the real Python module, and pin down its habits, the bad ones included.
import time

fn june(day: Int, hour: Int) -> Moment {
  date = time.Date.of(2027, 6, day) else panic("June has that day")
  date.start_of_day() + 1h * hour
}

fn two_at_sawbill() -> Book { Book.open([("K1", "Sawbill"), ("K2", "Sawbill")]) }

// Leaves Sawbill at 08:00, and ends at 10:00.
fn trip(party: Str, canoes: Int, first_day: Int, take_out: Str, last_day: Int) -> Booking {
  start = june(first_day, 8)
  Booking { party, canoes, put_in: "Sawbill", start, take_out, end: june(last_day, 10) }
}

// The counts for June 1 to 5.
fn counts(book: Book, landing: Str) -> List<Int> {
  List.filled_by(5, index => book.available(landing, june(index + 1, 23), june(index + 1, 23)))
}

test "a trip takes whole days off the count, and a cancellation puts them back" {
  var book = two_at_sawbill()
  expect book.reserve(trip("Olson", 2, 2, "Sawbill", 3))
  expect counts(book, "Sawbill") == [2, 0, 0, 2, 2]
  expect not book.reserve(trip("Berg", 1, 3, "Sawbill", 5))
  expect book.bookings() == [trip("Olson", 2, 2, "Sawbill", 3)]

  book.cancel("Olson")
  expect counts(book, "Sawbill") == [2, 2, 2, 2, 2] and book.bookings().is_empty()
}

test "a one-way trip's canoes are counted back at the put-in" {
  var book = two_at_sawbill()
  expect book.reserve(trip("Olson", 2, 1, "Brule", 2))
  expect counts(book, "Sawbill") == [0, 0, 2, 2, 2] and counts(book, "Brule") == [0, 0, 0, 0, 0]
}

test "a late return overbooks a day without a word" {
  var book = two_at_sawbill()
  expect book.reserve(trip("Olson", 2, 1, "Sawbill", 2))
  expect book.reserve(trip("Berg", 1, 3, "Sawbill", 4))
  book.change_return("Olson", "Brule", june(3, 10))
  expect counts(book, "Sawbill") == [0, 0, -1, 1, 2]
  expect book.bookings()[0] == trip("Olson", 2, 1, "Brule", 3)
}

test "a canoe in repair comes off the count once, however often its date is changed" {
  var book = two_at_sawbill()
  book.repair("K1", june(1, 9), june(4, 9))
  book.repair("K1", june(2, 9), june(3, 9))
  expect counts(book, "Sawbill") == [1, 1, 1, 2, 2]
  book.repair("K1", june(5, 9), june(5, 12))
  expect counts(book, "Sawbill") == [1, 1, 1, 2, 1]
}

test "a booking can be recorded whatever the count says" {
  var book = two_at_sawbill()
  book.record(trip("Olson", 3, 1, "Sawbill", 1))
  expect counts(book, "Sawbill") == [-1, 2, 2, 2, 2]
}
