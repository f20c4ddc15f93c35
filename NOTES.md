# Notes

## Rules that must always hold
1. A canoe is promised only if it can be at the landing in time, and doesn't go out while it's waiting for repair.
2. Every boat is in exactly one place, however late a line is entered.
3. No trailer carries more than it holds, even if it's hitched after the run has left.
4. A late `return`, `cancel` or `hitch` flags every booking that it leaves short of a boat, however canoes are traded.
5. No party loses a canoe to a new booking, to giving canoes back, to a `keep`, or to a `hitch` of a trailer that holds at least as many as the last one. A `keep` gains no party one either, and changes nothing that has left.
6. A booking is only refused if there's no way to serve it. No party is refused or left short for the sake of stock that a trailer has yet to haul.
7. A party or run that has left loses a canoe that it has room for only if there was no other at its landing for it to take. Such a run never ends up with more canoes than it had, and such a party only does after a `return`.
8. A `hitch` changes no run's landings or times, and no other run's trailer.
9. Every booking that only one of the two sides accepts is reported, and no other is.
10. What `compare` reports for a line stays the same, whatever valid lines follow it. Only the totals change.

## Other rules
These are the ones that neither SPEC.md nor README.md gives.

### The file
- Times are the outfitter's wall clock, with no time zones or clock changes.
- A booking's or a run's name can't be used again, even after it's refused or canceled.
- Any kind of space parts two words, a no-break space included. A word that can't be seen, such as a zero-width space, is a mistake.
- A party or run hasn't left until its minute is over. In that minute it can still be booked or canceled, and a hitched run is loaded for its new trailer. Canceling a party any later is a mistake.
- A trailer's runs can't overlap, and it needs some time to get to another landing. A `run` or a `hitch` that breaks this is a mistake. Runs that are over count too.
- A `hitch` is a mistake if it names a booking, a canceled run, or a run or a trailer that's unknown. A run may be hitched any number of times, even to the trailer that it has.
- A `keep` is a mistake if it starts before its `on` line's time, or doesn't end after it starts. Its number may be 0, or more than the fleet, up to the 2^63 - 1 that any number in the file can be.

### Bookings and repairs
- Any canoe will do for any booking. Which ones a party gets can change with any line until it leaves.
- A booking is all or nothing. It may rely on trailer runs, and on other parties' one-way trips.
- Trips and runs are taken to keep to their times until a `return` or a `cancel` says otherwise.
- A canoe needs no time between trips. One that lands at 10:00 can leave at 10:00, so allow for washing and loading in the times that you enter.
- When there aren't enough canoes for the parties that haven't left, the one that booked last goes without.
- A party that's short of canoes is projected to leave with those that it has, and later bookings may count on their arriving. If it stays home, cancel it, which flags those bookings.
- A flagged booking stays in the book. Until it leaves, it gets canoes as soon as that costs no other party one.
- A party brings all of its canoes back together. For one that never showed up, enter a `return` to its put-in just after it was due to leave.
- Another `repair` before a canoe is ready changes that time.

### Runs and stock
- The command never adds a run, and takes the driving times on trust.
- After each change, the runs that haven't left are loaded by these aims, in order. Other ties are the command's choice.
  - Parties are accepted, served, flagged and cleared as if nothing were kept.
  - The lack, added up over all landings and all minutes from now on, is as small as it can be. A canoe may ride several runs, and may leave a landing that lacks canoes if that lowers the total.
  - There are as few canoe rides as possible.
- A landing's lack in a minute is what it keeps less what's lying there, or 0 if it has enough. With no `keep`, it keeps 0. A canoe is lying there from the minute that it lands, but not in the minute that it leaves, or while it's waiting for repair. It counts even if it's booked for later.

### Serving again
- Parties and runs are served again in the order that they left, and on a tie, in the order that they were entered.
- Each gets as many canoes as it had before that line, if that many were lying at its landing and not waiting for repair in the minute that it left. Otherwise it gets all that were.
- It keeps those of its own that were still there. Then it takes canoes that nothing has left with since, and then those that were down for something that left later, even if they could no longer have got to it. Among either kind, the canoe that had waited longest goes first, and then the first in the file. One that has never been out has waited longest.
- Whatever has left comes before a party that hasn't, so the flag may fall on a later party, whether it has left or not.
- A run that has left with stock is served like any other, so its canoes aren't given back to a party that left before it.

### Giving canoes back
- After a `return`, a party that has left a landing short gets canoes, up to what it booked, if all of this is true:
  - They weren't expected there by the minute that it left, and now they were there by that minute. Canoes that were due there by then count as expected, even if they were to have gone on again, so it gains nothing from a late canoe that missed its trailer. This is asked of each canoe, so one that came in another's place can be unexpected.
  - They weren't waiting for repair at that minute, and have gone on nothing else since.
  - It costs nobody, which means that there's some way to leave every party the number that it had and would otherwise keep. A party that hasn't left, and that was flagged already or that this line leaves short anyway, gets what's left over, even if it booked first.
- Such parties are served in the order that they left, and on a tie, in the order that they booked. Each gets the canoes that had waited longest, among those that cost nobody one. They come before all stock that's on a rack or has yet to be hauled.
- A canoe can go on from one such party to the next, and its cost counts on those later parties if they'd bring it to where it's needed. If it reaches a party or run that has lost one to this line, that takes it, and the cost is judged with it gone.
- The cost is judged for one canoe at a time, with the earlier gifts made. So if a `return` takes Aho's canoe before he leaves, and one that's given back then reaches him, he keeps it. It doesn't go on to another party that left short, at his cost.

### The old book
- It believes that a one-way trip's canoes are back where they started the morning after. It takes a damaged canoe off the count at its home. It never hears of `run`, `hitch` or `keep` lines.
- Each side goes on from its own answers, so one disagreement can cause later ones. A change to a booking goes only to a side that accepted it.

### The reports
- For a booking that only the old book accepts, `compare` shows the canoes whose home is its put-in, and any others that would be lying there. For one that only the itineraries accept, it shows the canoes that it gets. For a flag, it shows those that the party was going to get and now won't. Each is as the plan stood after that line, so a canoe on a run is shown on the trailer that the run had then.
- A CHECK comes before its line's flags. It gives the party, or the trailer and run, and where and when that's due.
- The totals name the parties that both sides refuse, in the file's order, even those that are canceled later.
- In `stock`, a line's stretch ends just when anything that it says changes. Landings come in the file's order, both down the page and in the brackets, and a landing's lines in order of time.
