# Notes

## Open questions
SPEC.md is a short brief, so each of these was decided without the owner.

- **What does the old book believe about one-way trips?** Here, that the canoes are back where they started the morning after. It has no page for trailers, so runs go only to the itineraries.
- **Who plans the trailer runs?** The outfitter does. The command chooses what each run carries, but never adds a run, and takes its driving times on trust.
- **When there aren't enough canoes after a late return, who goes without?** The party that booked last.
- **Does a party that's short of canoes still go?** It's projected to leave with those that it has, and later bookings may count on their arriving. If it stays home, cancel it, which flags those bookings.
- **How long does a canoe need between trips?** No time. One that lands at 10:00 can leave at 10:00, so allow for washing and loading in the times that you enter.

## Rules that must always hold
1. A canoe is promised only if it can be at the landing in time.
2. Every boat is in exactly one place.
3. No trailer carries more than it holds.
4. A late return flags every booking that it leaves without a boat.
5. A new booking never costs another party a canoe, and is only refused if there's no way to serve it.
6. A canoe that's waiting for repair doesn't go out.
7. Every booking that only one of the two accepts is reported, and no other is.
