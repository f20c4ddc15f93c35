# Notes

## Open questions
In each of these, a line that's entered after the fact leaves a canoe on the books at a landing, and it can be promised again. If it really went out, that promise is for an empty rack.

- **Should parties that have left trade canoes?** Sawbill has K1 and K2. Berg leaves at 08:00, down for K1, and Dahl at 12:00, down for K2. At 13:00 you enter that K1 only came in at 10:00. Most likely Berg took K2 and Dahl took K1. Here Dahl keeps K2, so it's no spare: Berg is flagged, and K1 is free. Entered before 08:00, the same line flags nobody. Trading would end the rule that a party keeps the very canoes that it left with.
- **Should a trailer that has left get a spare, as a party does?** It was to take K1 at 06:00, K1 came at 10:00, and K2 lay there all along. Here it went empty, and the party that waits for it is flagged. Nor can a line say that a run that has left was late or never went.
- **Should a party that has left get its canoes once they stop costing anyone?** Berg's canoes turn out to have come in time, but they've been promised to Dahl since, so Berg stays flagged. Then Dahl cancels. Here the canoes are free, and entering the `return` again changes nothing.
- **Should a party that left short get a canoe that a *late* return left lying at its landing?** Say the canoe was due at 05:00 to catch a trailer at 06:00, came at 07:00, and the party left at 08:00. It was expected there by 08:00, so here the party doesn't get it, and it can be promised to someone else. Entered before 08:00, the same line would give it to the party.

## Rules that must always hold
1. A canoe is promised only if it can be at the landing in time.
2. Every boat is in exactly one place.
3. No trailer carries more than it holds.
4. A late return flags every booking that it leaves without a boat.
5. A new booking never costs another party a canoe, and is only refused if there's no way to serve it.
6. A canoe that's waiting for repair doesn't go out.
7. Every booking that only one of the two accepts is reported, and no other is.
8. Giving canoes back to a flagged party costs no other party one.
9. What `compare` reports for a line stays the same, whatever valid lines follow it. Only the totals change.

## Other rules
- Times are the outfitter's wall clock, with no time zones or clock changes.
- Any canoe will do for any booking. Which ones a party gets can change with any line of the file, until it leaves.
- Trips and runs are taken to keep to their times until a `return` says otherwise. Something can still be booked or canceled in the minute that it leaves.
- A canoe needs no time between trips. One that lands at 10:00 can leave at 10:00, so allow for washing and loading in the times that you enter.
- A booking is all or nothing. It may rely on trailer runs, and on other parties' one-way trips.
- The outfitter plans the trailer runs. The command chooses what each run carries, but never adds a run, and takes its driving times on trust.
- A trailer hauls only canoes that accepted bookings need, with the fewest canoe rides in all. It doesn't take the rest home.
- A trailer's runs can't overlap, and it needs some time to get to another landing. A run that breaks this is a mistake in the file.
- When there aren't enough canoes after a late return, the party that booked last goes without.
- A party that's short of canoes is projected to leave with those that it has, and later bookings may count on their arriving. If it stays home, cancel it, which flags those bookings.
- A flagged booking stays in the book. It gets canoes back when that costs no other party one, and each change in its shortfall is reported. Once it has left, only a `return` can give it any.
- A party brings all of its canoes back together. For one that never showed up, enter a `return` to its put-in just after it was due to leave.
- A `return` can be entered after the fact. A trailer that has left since went without any canoes that missed it, and takes nothing more. A party that has left since and loses canoes gets any spares that were at its landing and have gone on nothing since, or is flagged.
- A `return` may put canoes at a landing sooner than they were expected there, or where they weren't expected at all. A party that has left that landing short gets them, up to what it booked, if all of this is true:
  - They weren't expected there by the minute that it left, and now they were there by that minute. Canoes that were due there by then count as expected, even if they were to have gone on again.
  - They weren't waiting for repair at that minute, and have gone on nothing else since.
  - It costs no other party a canoe that it had and would otherwise keep. A flagged party that hasn't left yet gets what's left over.
- Such parties are served in the order that they left, and on a tie, in the order that they booked. A canoe can go on from one to the next. The cost is judged for one canoe at a time, and counts on those later parties if they'd bring it to where it's needed. Each party gets the canoes that had waited longest, among those that cost nobody one.
- A damaged canoe finishes the leg that it's on, and is mended where it lands. Another `repair` before it's ready changes that time. The old book takes it off the count at its home.
- The old book believes that a one-way trip's canoes are back where they started the morning after. It has no page for trailers, so runs go only to the itineraries.
- Each side goes on from its own answers, so one disagreement can cause later ones. A change to a booking goes only to a side that accepted it.
- For a booking that only the old book accepts, the report shows the canoes whose home is its put-in, and any others that would be lying there. For one that only the itineraries accept, it shows the canoes that it gets. For a flag, it shows those that the party was going to get and now won't. Each is as the plan stood after that line.
- A booking's or a run's name can't be used again, even after it's refused or canceled.
- Any kind of space parts two words, a no-break space included. A word that can't be seen, such as a zero-width space, is a mistake in the file.
