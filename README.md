# Canoes at the Wrong Lake

An outfitter's old Python rental book (`legacy/rental_book.py`) keeps a count of canoes for each landing and day, and so promises canoes that a one-way trip has left miles away. This command keeps that book for the bookings, and replaces its availability check with a projected itinerary for each boat. It feeds a season of changes to both, and shows the bookings that only one accepts.

## Running it
Build it with `stet build`, which needs Python 3.11 or later and a C compiler. Keep `tmp/main.foreign` beside `tmp/main`.

    tmp/main compare samples/summer.txt       # bookings that only one side accepts, and flags
    tmp/main itineraries samples/summer.txt   # each canoe's trips, trailer rides and repairs
    tmp/main trailers samples/summer.txt      # the canoes that each run picks up
    tmp/main bookings samples/summer.txt      # the accepted bookings and their canoes

This is part of what `tmp/main compare samples/week.txt` prints:

    line 9: book Dahl 1 Sawbill 2027-06-10 08:00 to Sawbill 2027-06-10 18:00
      ONLY THE OLD BOOK accepts Dahl. It counts 1 free at Sawbill, but 0 can be promised.
      On 2027-06-10 08:00:
        K1 K2: out with Berg, due at Sawbill 2027-06-11 16:00
        K3: at Brule, brought by Olson on 2027-06-07 16:00

    line 13: return Olson Brule 2027-06-08 12:00
      FLAGGED: Berg is short 2 of 2 canoes at Sawbill.
      On 2027-06-09 08:00:
        K1 K2: at Brule, brought by Olson on 2027-06-08 12:00

It exits with 1 for a mistake in the file, 2 for a wrong command or a file it can't read, and 3 if its output was lost. It saves nothing: each command replays the whole file. That takes about a second for 60 canoes and 600 bookings, and under 20 seconds for 300 canoes and 3,000.

## The season file
Landings and trailers come first, and then the changes in the order that they came in. A name is one word, a time is like `2027-06-05 08:30`, and `#` starts a comment.

| Line | Meaning |
|-|-|
| `landing NAME CANOE...` | A landing, and the canoes that start there, if any |
| `trailer NAME CAPACITY` | A trailer, and how many canoes it holds |
| `on DATE TIME` | When the changes below came in |
| `book NAME CANOES LANDING DATE TIME to LANDING DATE TIME` | A party asks for that many canoes |
| `run NAME TRAILER LANDING DATE TIME to LANDING DATE TIME` | A trailer run. The command chooses its load |
| `cancel NAME` | A booking or a run that hasn't left is called off |
| `return NAME LANDING DATE TIME` | A party that has left comes back late, early or at another landing. If it's entered afterward, parties that left short get the canoes that turn out to have come in time |
| `repair CANOE until DATE TIME` | A canoe is out of service from now |

## What's proved
- Every boat is in exactly one place. Each leg of its itinerary starts where the one before it ended, or at its home, and not before it has got there.
- When a booking is accepted, as many canoes as it asks for have that trip in their itineraries. A refusal changes nothing in the plan.
- No trailer ever has more canoes on it than it holds.
- A late return, a repair or a cancellation raises a flag, with the number missing, for every other booking that it leaves with fewer canoes.
- Giving canoes back to a party that has already left takes none from another party that had it, and that the planner would otherwise have let keep it.
- No canoe starts a leg while it's waiting for repair.

That a new booking costs no other party a canoe is checked on every call, and the command panics if it would.

## What's only tested
- That a booking is refused or flagged only when it has to be, that trailers haul as little as they can, and that mending the flag of a party that hasn't left costs nobody a canoe. Also that nothing joins a run that has left, and that a party that has left gets just the canoes that a `return` shows were there for it. Random small seasons are compared with a search of every possible plan (`src/search.tests`).
- That what `compare` reports for a line stays the same, whatever valid lines follow it. Random seasons are reported again after each line (`src/comparison.tests`).
- The Python book, reading the file, finding the disagreements, and printing the reports, flags included. `test/audit.py` checks the built program's reports against its own recount of made-up summers, and `slow/largest.py` does that for 3,000 bookings.
