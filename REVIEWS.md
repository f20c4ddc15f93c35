# Reviews
Each is of the commit that it names. The bug and gaps 1, 2, 6, 7 and 9 have since been settled, as NOTES.md and README.md say.

## 2027-01-08, of 371fc3d
**No bug found.** There are five gaps for the owner to decide, below.

### What I tried
- About 900 random small seasons with every kind of line, against a model written from NOTES.md. After each line it checked the itineraries, who's accepted, who goes short, the least lack and fewest rides, and which runs and hitches are mistakes. At the end it checked the flags and `stock`. In half of them it also checked which canoes each party and run takes after a late `return`.
- Summers of 300 canoes and 3,000 bookings: a `keep` for every landing and day, a `return` for every party, false alarms put right up to 45 days later, 2 to 60 landings, and 12 trailers. None panicked. They took 6 to 30 seconds, four at a time on four cores.
- Years 1 and 9999, other time zones, the hours when clocks change, counts of 2^63 - 1, and names that are keywords or emoji.
- An empty file, a doubled one, one cut short at each byte, UTF-16, links, pipes and a full disk.

### Gaps for the owner to decide, worst first
Each follows the rules as they're written, but could hurt. The examples all start with:

    landing Sawbill
    landing Brule K1 K2
    trailer Rack 4
    trailer Cart 1
    on 2027-06-01 09:00

**1. Moving a `hitch` up the file, as README.md advises, can drop a promised party with no flag.**

    run fetch Rack Brule 2027-06-08 07:00 to Sawbill 2027-06-08 08:30
    keep Sawbill 2 2027-06-08 00:00 to 2027-06-30 00:00
    on 2027-06-08 10:00
    book Berg 2 Sawbill 2027-06-09 08:00 to Sawbill 2027-06-11 16:00
    on 2027-06-08 18:00
    hitch fetch Cart

Berg is accepted at 10:00. The evening's `hitch` is a mistake: `fetch has left with 2 canoes, and Cart only holds 1`. Move it above `on 2027-06-08 10:00`, and Berg is now refused. He's gone from `bookings`, and `compare` never names him: it prints `Both refuse: 1` and `Still flagged: 0`. He has been told yes, and will find one canoe. Should a late hitch onto a smaller trailer flag him instead? This bears on the open question in NOTES.md.

**2. A mistyped `return` empties a run that has left, and correcting it doesn't put the canoes back.**

    run fetch Rack Brule 2027-06-08 07:00 to Sawbill 2027-06-08 08:30
    book Olson 2 Brule 2027-06-05 08:00 to Brule 2027-06-07 16:00
    book Berg 2 Sawbill 2027-06-09 08:00 to Sawbill 2027-06-11 16:00
    on 2027-06-08 18:00
    return Olson Brule 2027-07-07 17:00
    return Olson Brule 2027-06-07 17:00
    book Dahl 2 Brule 2027-06-09 08:00 to Brule 2027-06-09 18:00

The first `return` has the wrong month. Berg stays flagged after the second, and Dahl is promised K1 and K2 at Brule, though they rode to Sawbill that morning. That's rule 11. Deleting the wrong line mends it, but README.md says to "enter another when you know more". Should it say to correct a slip in place?

**3. A larger trailer can cost a party a canoe later, by hauling more stock.**

    run fetch Cart Brule 2027-06-08 07:00 to Sawbill 2027-06-08 08:30
    keep Sawbill 2 2027-06-08 00:00 to 2027-06-30 00:00
    hitch fetch Rack
    on 2027-06-08 10:00
    book Berg 1 Brule 2027-06-09 08:00 to Brule 2027-06-09 18:00

Berg is refused, and without the `hitch` he's accepted. A party that's already booked can likewise be flagged by a later `return`, once its spare has been hauled off. Rule 15 holds on the hitch's own line only. Is that what was meant?

**4. Two runs that overlap can't swap trailers.**

    run early Rack Brule 2027-06-08 07:00 to Sawbill 2027-06-08 08:30
    run late Cart Brule 2027-06-08 07:30 to Sawbill 2027-06-08 09:00
    hitch early Cart
    hitch late Rack

Whichever `hitch` comes first is a mistake, as in `Cart can't make both early and late`. The swap has to go by way of a third trailer, real or made up.

**5. A slip in a name can be read as something else, with no warning.** `landing Baker Lake K3` adds a canoe named Lake, which can be promised. `landing Baker #3 #4` adds none. `hitch fetch Cart#2` hitches Cart.

## 2027-01-08, of 7f717b8
**One bug found,** and four more gaps for the owner to decide.

### What I tried
- About 1,300 crowded random seasons with 23,000 returns, many of them false alarms. After each return I checked that a party only gained canoes that weren't expected, and, with a separate flow model, that no such canoe was left lying when a party could have had it at no cost. One season failed, which is the bug below. Entering the same `return` twice changed no party's number, and nothing that had left.
- Other kinds of outfitter: camps that take 30 canoes, 3,000 rentals by the hour, shuttles that run 12 times a day, three years in one file, and a whole landing's fleet wrongly reported late for up to a month. None panicked, and the slowest took 35 seconds.
- Where `compare` says that the canoes would be, for about 850 findings in seasons with `keep` and `hitch` lines or hourly rentals.
- Near misses for dates, times and numbers. Starting the program through a link, with an empty or misleading Python environment, without `main.foreign`, and 16 times at once.
- The limits that README.md and NOTES.md name, and that the last review doesn't list.

### Bug: a party isn't given a canoe that came in time and costs nobody, and it's then promised again

    landing Sawbill K1 K2
    landing Brule
    trailer Rack 4
    on 2027-06-01 09:00
    run fetch Rack Brule 2027-06-08 07:00 to Sawbill 2027-06-08 08:30
    book Olson 2 Sawbill 2027-06-02 08:00 to Sawbill 2027-06-03 16:00
    book Berg 1 Sawbill 2027-06-04 08:00 to Brule 2027-06-07 16:00
    on 2027-06-03 12:00
    return Olson Brule 2027-06-04 12:00
    repair K2 until 2027-06-10 00:00
    book Aho 1 Brule 2027-06-10 08:00 to Brule 2027-06-10 18:00
    book Dahl 1 Sawbill 2027-06-09 08:00 to Sawbill 2027-06-11 16:00
    on 2027-06-04 09:00
    return Olson Sawbill 2027-06-04 07:00
    book Lund 1 Sawbill 2027-06-05 08:00 to Sawbill 2027-06-05 18:00

**The right answer:** line 14 clears Berg and flags Aho, and Lund is refused. K1 wasn't expected at Sawbill, was there an hour before Berg left, and was fit to go. Giving it to him costs no party "a canoe that it had and would otherwise keep" (NOTES.md). `fetch` brings it back in time for Dahl. Aho is flagged whether or not Berg gets it, and "a flagged party that hasn't left yet gets what's left over".

**What it does:** line 14 flags Aho, and Berg stays flagged with 0 of 1. K1 is shown lying at Sawbill and is promised to Lund, while it's out with Berg. `fetch` is listed with 0 of 4, so nobody is told to bring it back for Dahl. `compare` ends with `Still flagged: 2 (Berg, Aho)`.

The program does clear Berg, keep Dahl's canoe and refuse Lund if you delete Aho's line, swap it with Dahl's, or put `return Olson Sawbill 2027-06-04 08:30` before line 14.

One could argue that "the one that booked last goes without" would send K1 on to Aho, at Dahl's cost. That's what happens if line 14 is entered at 07:00. But then too Berg has K1, and Lund is refused.

### More gaps for the owner to decide, worst first
Each follows the rules as they're written, but could hurt. The examples start with the same five lines as those of gaps 1 to 5.

**6. A run that never went can't be called off afterward, and its make-up run is sent empty.**

    run fetch Rack Brule 2027-06-08 07:00 to Sawbill 2027-06-08 08:30
    book Berg 2 Sawbill 2027-06-09 08:00 to Sawbill 2027-06-11 16:00
    on 2027-06-08 18:00
    run again Rack Brule 2027-06-08 19:00 to Sawbill 2027-06-08 20:30

The truck wouldn't start that morning. `cancel fetch` at 18:00 is a mistake: `fetch has already left`. `trailers` lists `again` with 0 of 4, and Berg isn't flagged, though both canoes are still at Brule. README.md names this limit, but not what to do about it. Should a late `cancel` of a run be allowed?

**7. A `repair` that's entered in the evening can leave the broken canoe out with a party, and the sound one promised twice.**

    book Berg 1 Brule 2027-06-05 10:00 to Brule 2027-06-09 16:00
    on 2027-06-05 18:00
    repair K1 until 2027-06-08 00:00
    book Dahl 1 Brule 2027-06-06 08:00 to Brule 2027-06-06 18:00

The dock found K1 cracked that morning, and gave Berg K2. The plan has K1 out with Berg, so the `repair` changes nothing, and Dahl is promised K2. The old book rightly refuses him. The same happens if the damage is entered at once, but the dock handed out another canoe than the plan's. Should a `repair` warn when the plan has that canoe out?

**8. Once a canoe has been withheld from a party that left with it, neither a `cancel` nor the same `return` puts that right.**

    book Olson 2 Brule 2027-06-02 08:00 to Brule 2027-06-03 16:00
    book Berg 2 Brule 2027-06-04 08:00 to Brule 2027-06-08 16:00
    on 2027-06-03 12:00
    return Olson Brule 2027-06-04 12:00
    book Dahl 2 Brule 2027-06-05 08:00 to Brule 2027-06-05 18:00
    on 2027-06-04 09:00
    return Olson Brule 2027-06-04 07:00
    cancel Dahl
    return Olson Brule 2027-06-04 07:00
    book Lund 2 Brule 2027-06-06 08:00 to Brule 2027-06-06 18:00

Berg left with both canoes at 08:00. Giving them to him would cost Dahl, so Dahl is never flagged, and `compare` prints nothing for the 09:00 `return`. After Dahl cancels, Berg is still flagged, and Lund is promised the same two canoes. The owner chose both rules. Should the report at least say that canoes came in time for Berg, and were held for Dahl?

**9. A party that shortens its trip can lose it.**

    book Berg 1 Brule 2027-06-09 08:00 to Brule 2027-06-11 16:00
    book Dahl 1 Brule 2027-06-09 08:00 to Brule 2027-06-11 16:00
    repair K2 until 2027-07-01 00:00
    cancel Berg
    book Berg2 1 Brule 2027-06-09 08:00 to Brule 2027-06-10 16:00

The only way to add a change of dates is to cancel and book again. The `cancel` hands Berg's canoe to Dahl, who was flagged. Both sides then refuse Berg2, so `compare` never names him, and ends with `Still flagged: 0`. Should there be a line that changes a booking, as `hitch` does a run?
