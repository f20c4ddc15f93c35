# Canoes at the Wrong Lake

This command tells a canoe outfitter which bookings it can really promise. The outfitter's old Python rental book (`legacy/rental_book.py`) keeps a count of canoes for each landing and day, so it promises canoes that a one-way trip has left miles away. The command keeps that book for the bookings, and replaces its availability check with a *plan*, which has an itinerary for each canoe. It feeds a season of changes to both, and shows the bookings that only one accepts. It also *flags* each party that a change leaves short of canoes.

## An example
The season is a text file. This one is `samples/week.txt`:

    landing Sawbill K1 K2 K3
    landing Brule
    trailer Rack 2

    on 2027-06-01 09:00
    book Olson 3 Sawbill 2027-06-05 08:00 to Brule 2027-06-07 16:00
    run fetch Rack Brule 2027-06-08 07:00 to Sawbill 2027-06-08 08:30
    book Berg 2 Sawbill 2027-06-09 08:00 to Sawbill 2027-06-11 16:00
    book Dahl 1 Sawbill 2027-06-10 08:00 to Sawbill 2027-06-10 18:00
    book Lund 1 Brule 2027-06-10 09:00 to Brule 2027-06-12 12:00

    on 2027-06-07 18:00
    return Olson Brule 2027-06-08 12:00

Olson takes all three canoes from Sawbill to Brule, and a trailer run is to fetch two of them back for Berg. The last line says that Olson will be late, so his canoes will miss that run.

Build the command, which needs Python 3.11 or later and a C compiler, and compare the two sides:

    stet build
    tmp/main compare samples/week.txt

The comparison prints:

    line 9: book Dahl 1 Sawbill 2027-06-10 08:00 to Sawbill 2027-06-10 18:00
      ONLY THE OLD BOOK accepts Dahl. It counts 1 free at Sawbill, but 0 can be promised.
      On 2027-06-10 08:00:
        K1 K2: out with Berg, due at Sawbill 2027-06-11 16:00
        K3: at Brule, brought by Olson on 2027-06-07 16:00

    line 10: book Lund 1 Brule 2027-06-10 09:00 to Brule 2027-06-12 12:00
      ONLY THE ITINERARIES accept Lund. The old book counts 0 free at Brule, but 1 can be promised.
      On 2027-06-10 09:00:
        K3: at Brule, brought by Olson on 2027-06-07 16:00

    line 13: return Olson Brule 2027-06-08 12:00
      FLAGGED: Berg is short 2 of 2 canoes at Sawbill.
      On 2027-06-09 08:00:
        K1 K2: at Brule, brought by Olson on 2027-06-08 12:00

    Both accept: 2
    Both refuse: 0
    Only the old book accepts: 1 (Dahl)
    Only the itineraries accept: 1 (Lund)
    Still flagged: 1 (Berg)

## The reports
| Command | What it prints |
|-|-|
| `tmp/main compare FILE` | The bookings that only one side accepts, and the flags |
| `tmp/main itineraries FILE` | Each canoe's trips, trailer rides and repairs |
| `tmp/main trailers FILE` | The canoes that each run picks up |
| `tmp/main bookings FILE` | The accepted bookings and their canoes |
| `tmp/main stock FILE` | When each landing has fewer canoes than it should keep |

`stock` starts at the last `on` line's time, and shows where another run would help. To try it, ask for two canoes to be kept at Sawbill:

    cp samples/week.txt tmp/week.txt
    echo 'keep Sawbill 2 2027-06-08 00:00 to 2027-06-10 00:00' >> tmp/week.txt
    tmp/main stock tmp/week.txt

That prints:

    Sawbill 2027-06-08 00:00 to 2027-06-08 12:00: 0 of 2
    Sawbill 2027-06-08 12:00 to 2027-06-10 00:00: 0 of 2 (extra: 3 at Brule)

No canoes are lying at Sawbill, which keeps 2, and from noon Brule has 3 more than it keeps. With nothing to list, `stock` prints `No landing runs low.`

The command exits with 1 for a mistake in the file, 2 for a wrong command or a file it can't read, and 3 if its output was lost. If you move `tmp/main`, keep `tmp/main.foreign` beside it.

It saves nothing, so each command replays the whole file. That takes about a second for 60 canoes and 600 bookings, and under 20 seconds for 300 canoes and 3,000. With a `keep` at every landing, it takes about twice as long.

## The season file
Landings and trailers come first, and then the changes in the order that they came in. A name is one word, a time is like `2027-06-05 08:30`, and `#` starts a comment. On a `landing` line, it's a mistake if the first `#` has no space before it. Lines end with LF or CR LF, and any other line break between words is a mistake.

| Line | Meaning |
|-|-|
| `landing NAME CANOE...` | These canoes, if any, start at this landing. |
| `trailer NAME CAPACITY` | This trailer holds that many canoes. |
| `on DATE TIME` | The changes below came in at this time. |
| `book NAME CANOES LANDING DATE TIME to LANDING DATE TIME` | A party asks for that many canoes. |
| `run NAME TRAILER LANDING DATE TIME to LANDING DATE TIME` | The trailer makes a run. The command chooses its load. |
| `hitch RUN TRAILER` | The run gets that trailer, and its old one is free. |
| `cancel NAME` | A booking that hasn't left, or any run, is called off. |
| `return NAME LANDING DATE TIME` | A party that has left comes back late, early or at another landing. |
| `repair CANOE until DATE TIME` | The canoe is out of service from now. If it's out, it's mended where it lands. |
| `keep LANDING CANOES DATE TIME to DATE TIME` | That many canoes should be lying there as *stock*, from the first time up to the second. Where two lines overlap, the later one stands. |

The runs haul stock as far as the bookings allow. A booking may take any canoe that's being kept, or that was to be hauled for stock.

## Late entries
A line is late if parties or runs have already left with canoes that it affects. The file doesn't record which canoes really went out, or that a run was delayed, so after a late line the plan is a best guess. **Enter a `return` as soon as a party is overdue,** and enter another when you know more.

Three kinds of line can change what has left. After any of them, the parties and runs that have left since are *served again*, in turn, from the canoes that were at their landings. Whoever is left short is flagged under that line.
- A late `return` reaches back to when its party had been due. Afterward, parties that left short are *given back* the canoes that turn out to have come in time, if that costs no other party one.
- A late `cancel` says that the run never went. Its canoes stayed where they were, and its trailer was free.
- A late `hitch` says which trailer really went. The run keeps as many of its canoes as that trailer holds, those first in the file, and the rest stayed behind.

After a `cancel` or a `hitch`, nothing that has left gets more canoes than it had, even if they were lying at its landing.

**Correct a mistyped line in place.** A run that has left never gets canoes back. If a wrong `return`, `cancel` or `hitch` has taken some off it, another line below won't undo that.

**If a `repair` gets a CHECK, see where the canoe really is.** A repair never changes what has left, so `compare` warns you when the plan has that canoe out:

    line 8: repair K1 until 2027-06-08 00:00
      CHECK: K1 is out with Berg, due at Brule 2027-06-09 16:00.

If it's really out, there's nothing to do. If it's on the dock, another went in its place, and the plan can promise one canoe too many. Correct the `repair` line to name a sound canoe that `itineraries` has lying at that landing then, such as the one that really went. That one now stands for the damaged canoe, and any party that's left short is flagged.

If the plan has none lying there, move the line up instead, under an `on` line that's no later than the minute that the canoe was to leave. The bookings below it are then answered afresh, so a party that you've promised may be refused and not flagged. Compare `bookings` before and after to find it.

## Limits
- **A canoe can be promised while it's out.** Say that a late `return` shows that canoes came in time for a party that left short, but they've been promised to a later party. They're held for the later party, and the report doesn't say so. They never go to the one that left, even if the later party cancels and the `return` is entered again. If they really went out, the plan still offers them.
- **Stock that has been hauled is gone.** A `keep` or a larger trailer can send more canoes off as stock. Once that run has left, a party may be refused or flagged for want of them.
- **Two runs that overlap can't swap trailers without a third,** since whichever `hitch` comes first is a mistake. Hitch one of them to a spare trailer first, which can be a made-up one.
- **A slip in a name can be read as something else, with no warning.** `landing Baker Lake K3` adds a canoe named Lake, which can be promised. `landing Baker #3 #4` adds no canoes, and `hitch fetch Cart#2` hitches Cart.
- **A booking that hasn't left can only be changed by canceling it and booking again.** The `cancel` may hand its canoes to a flagged party, and the new booking may then be refused.

## What's proved
`stet prove` proves the following for all inputs. These hold of every plan:
- Every boat is in exactly one place. Each leg of its itinerary starts where the one before it ended, or at its home, and not before it has got there.
- No trailer ever has more canoes on it than it holds.
- No canoe starts a leg while it's waiting for repair.

Each kind of line does what it says:
- An accepted booking is added as it was asked for, and all of its canoes have that trip in their itineraries. A refusal changes nothing in the plan.
- A `run` is added as it was given.
- A `hitch` gives the run that trailer. It changes no landing or time, and no other run's trailer.
- The planner refuses a `run` or a `hitch` just when the trailer has another run that clashes with it. Which runs count as clashing is only tested.
- A `cancel` marks the booking or run as canceled, and leaves it no canoes.
- A `return` ends the trip at the new time and landing, and its party keeps the canoes that it left with.
- A `repair` keeps the canoe out of service until it's ready. That it's back in service then is only tested. The line gets a CHECK just if the plan has the canoe on a trip or run that left before that minute and lands after it.
- A `keep` sets what that landing keeps in those minutes, and in no others. No other kind of line changes what's kept.

No line upsets another booking silently:
- It drops, cancels, moves or resizes no booking or run but the one that it names.
- If it changes how many canoes an earlier booking has, that booking is flagged with the number missing, or cleared. No other booking is, and nor is one that's canceled.

Parties and runs that have left are protected:
- They keep the very canoes that they left with, with two exceptions. A `return` can trade or take the canoes of those that left once its party had been due back. A `cancel` or a `hitch` that leaves a run no room for its load can do so from the minute that the run left.
- After any of those, one of them has fewer canoes than it had only if it has no room for more, or took every canoe that was at its landing and fit to go, once those ahead of it had theirs.
- No such run gains a canoe from a `return`. No such party or run gains one from a `keep`, a `cancel` or a `hitch`.

A whole season is replayed faithfully:
- The plan starts with every canoe at home, and nothing kept. Each line's change is made in turn, to the booking, run or canoe that it names.
- A booking is reported as a disagreement just when one side accepts it and the other doesn't, and for the right side. Every other booking is counted as agreed on, and its party is put with those that both refuse just when neither side accepts it. Printing the totals is only tested.
- The text that `compare` builds has a headline for each flag, each CHECK and each disagreement.

The proofs are about the plan, which is only as true as the file. They begin after the file has been read, and take the Python book's answers as they come. They're about commands that succeed, so they don't rule out a panic, or a good line being called a mistake.

## What's checked as it runs
The command checks these on every line of their kind, and panics if one would be broken:
- A new booking costs no other party a canoe.
- A `keep` doesn't change how many canoes any party has.
- Hitching a trailer that holds at least as many as the last one costs no party a canoe.
- Giving canoes back adds none to a run that has left, beyond what it had.

It also checks each canoe before giving it back. The canoe is passed over if giving it would cost another party one that it had and would otherwise keep, or if a party or run that has lost one should have taken it.

## What's only tested
`stet test --scripts` runs the tests. Those in `src/search/` compare random small seasons with a search of every possible plan, and check that:
- A booking that hasn't left is refused or flagged only when it has to be, and never for stock that has yet to be hauled. Mending its flag costs nobody a canoe.
- The landings lack as little stock as they can, and the trailers haul no more than they have to.
- After a late entry, each party and run that has left gets just the canoes that NOTES.md gives it. A canoe is given back whenever those rules allow it and there's a way for that to cost nobody.
- No `book`, `run` or `repair` line adds a canoe to what has left.

The other tests in `src/` cover reading the file and finding its mistakes, the Python book and what it's told, and the wording of the reports. One checks on random seasons that what `compare` reports for a line stays the same, whatever valid lines follow it.

The scripts in `test/` run the built command on made-up summers, and work out for themselves what it should print:
- `audit.py` checks the headlines, counts, totals and listings, and that no flag is printed without a change. `flats.py` repeats that with hitched runs, `breakdowns.py` with late cancels and hitches, and `far_dates.py` with dates thousands of years off.
- `whereabouts.py` checks where the needed canoes are said to be, how many can be promised to a refused party, and what a CHECK says.
- `stock.py` checks what `stock` prints, and that no rerouting would do better. It also checks that until a run has left, parties get the same answers without the `keep` lines.
- `false_alarm.py` checks one `return` that has 300 parties to give canoes back to. Like `far_dates.py` and `stock.py`, it limits the time.

`slow/largest.py` runs the audit on 3,000 bookings, and checks the stock and a sample of the whereabouts. It's run by hand, as AGENTS.md says.
