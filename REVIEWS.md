# Reviews

## 2027-01-08, of 371fc3d
**No bug found.** There are five gaps for the owner to decide, below.

### What I tried
- About 900 random small seasons with every kind of line, against a model written from NOTES.md. After each line it checked the itineraries, who's accepted, who goes short, the least lack and fewest rides, and which runs and hitches are mistakes. At the end it checked the flags and `stock`. In half of them it also checked which canoes each party and run takes after a late `return`.
- Summers of 300 canoes and 3,000 bookings: a `keep` for every landing and day, a `return` for every party, false alarms put right up to 45 days later, 2 to 60 landings, and 12 trailers. None panicked. They took 6 to 30 seconds, four at a time on four cores.
- Years 1 and 9999, other time zones, the hours when clocks change, counts of 2^63 - 1, and names that are keywords or emoji.
- An empty file, a doubled one, one cut short at each byte, UTF-16, links, pipes and a full disk.

### Gaps for the owner to decide, worst first
Each follows the rules as they're written, but could hurt. The examples all start with:

    landing Sawbill
    landing Brule K1 K2
    trailer Rack 4
    trailer Cart 1
    on 2027-06-01 09:00

**1. Moving a `hitch` up the file, as README.md advises, can drop a promised party with no flag.**

    run fetch Rack Brule 2027-06-08 07:00 to Sawbill 2027-06-08 08:30
    keep Sawbill 2 2027-06-08 00:00 to 2027-06-30 00:00
    on 2027-06-08 10:00
    book Berg 2 Sawbill 2027-06-09 08:00 to Sawbill 2027-06-11 16:00
    on 2027-06-08 18:00
    hitch fetch Cart

Berg is accepted at 10:00. The evening's `hitch` is a mistake: `fetch has left with 2 canoes, and Cart only holds 1`. Move it above `on 2027-06-08 10:00`, and Berg is now refused. He's gone from `bookings`, and `compare` never names him: it prints `Both refuse: 1` and `Still flagged: 0`. He has been told yes, and will find one canoe. Should a late hitch onto a smaller trailer flag him instead? This bears on the open question in NOTES.md.

**2. A mistyped `return` empties a run that has left, and correcting it doesn't put the canoes back.**

    run fetch Rack Brule 2027-06-08 07:00 to Sawbill 2027-06-08 08:30
    book Olson 2 Brule 2027-06-05 08:00 to Brule 2027-06-07 16:00
    book Berg 2 Sawbill 2027-06-09 08:00 to Sawbill 2027-06-11 16:00
    on 2027-06-08 18:00
    return Olson Brule 2027-07-07 17:00
    return Olson Brule 2027-06-07 17:00
    book Dahl 2 Brule 2027-06-09 08:00 to Brule 2027-06-09 18:00

The first `return` has the wrong month. Berg stays flagged after the second, and Dahl is promised K1 and K2 at Brule, though they rode to Sawbill that morning. That's rule 11. Deleting the wrong line mends it, but README.md says to "enter another when you know more". Should it say to correct a slip in place?

**3. A larger trailer can cost a party a canoe later, by hauling more stock.**

    run fetch Cart Brule 2027-06-08 07:00 to Sawbill 2027-06-08 08:30
    keep Sawbill 2 2027-06-08 00:00 to 2027-06-30 00:00
    hitch fetch Rack
    on 2027-06-08 10:00
    book Berg 1 Brule 2027-06-09 08:00 to Brule 2027-06-09 18:00

Berg is refused, and without the `hitch` he's accepted. A party that's already booked can likewise be flagged by a later `return`, once its spare has been hauled off. Rule 15 holds on the hitch's own line only. Is that what was meant?

**4. Two runs that overlap can't swap trailers.**

    run early Rack Brule 2027-06-08 07:00 to Sawbill 2027-06-08 08:30
    run late Cart Brule 2027-06-08 07:30 to Sawbill 2027-06-08 09:00
    hitch early Cart
    hitch late Rack

Whichever `hitch` comes first is a mistake, as in `Cart can't make both early and late`. The swap has to go by way of a third trailer, real or made up.

**5. A slip in a name can be read as something else, with no warning.** `landing Baker Lake K3` adds a canoe named Lake, which can be promised. `landing Baker #3 #4` adds none. `hitch fetch Cart#2` hitches Cart.
