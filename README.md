# Canoes at the Wrong Lake

An outfitter's old Python rental book (`legacy/rental_book.py`) keeps a count of canoes for each landing and day, and so promises canoes that a one-way trip has left miles away. This command keeps that book for the bookings, and replaces its availability check with a projected itinerary for each boat. It feeds a season of changes to both, and shows the bookings that only one accepts.

## Running it
Build it with `stet build`, which needs Python 3.11 or later and a C compiler. Keep `tmp/main.foreign` beside `tmp/main`.

    tmp/main compare samples/summer.txt       # bookings that only one side accepts, and flags
    tmp/main itineraries samples/summer.txt   # each canoe's trips, trailer rides and repairs
    tmp/main trailers samples/summer.txt      # the canoes that each run picks up
    tmp/main bookings samples/summer.txt      # the accepted bookings and their canoes
    tmp/main stock samples/summer.txt         # when each landing has fewer canoes than it keeps

This is part of what `tmp/main compare samples/week.txt` prints:

    line 9: book Dahl 1 Sawbill 2027-06-10 08:00 to Sawbill 2027-06-10 18:00
      ONLY THE OLD BOOK accepts Dahl. It counts 1 free at Sawbill, but 0 can be promised.
      On 2027-06-10 08:00:
        K1 K2: out with Berg, due at Sawbill 2027-06-11 16:00
        K3: at Brule, brought by Olson on 2027-06-07 16:00

    line 13: return Olson Brule 2027-06-08 12:00
      FLAGGED: Berg is short 2 of 2 canoes at Sawbill.
      On 2027-06-09 08:00:
        K1 K2: at Brule, brought by Olson on 2027-06-08 12:00

The totals at its end name every party that one side or both refuse, as in `Both refuse: 2 (Berg2, Aho)`, and those that are still flagged.

`stock` starts at the last `on` line's time, and shows where another run would help:

    Sawbill 2027-06-07 16:00 to 2027-06-08 07:00: 0 of 3 (extra: 2 at Brule, 1 at Baker)

That is, 0 canoes are lying at Sawbill, it keeps 3, and Brule and Baker have that many more than they keep. With nothing to list, it prints `No landing runs low.`

The command exits with 1 for a mistake in the file, 2 for a wrong command or a file it can't read, and 3 if its output was lost. It saves nothing: each command replays the whole file. That takes about a second for 60 canoes and 600 bookings, and under 20 seconds for 300 canoes and 3,000. With a `keep` at every landing, it takes about twice as long as without.

## The season file
Landings and trailers come first, and then the changes in the order that they came in. A name is one word, a time is like `2027-06-05 08:30`, and `#` starts a comment. A name can't contain `#`, so on a `landing` line it's a mistake if the first `#` has no space before it. Lines end with LF or CR LF, and any other line break between words is a mistake.

| Line | Meaning |
|-|-|
| `landing NAME CANOE...` | A landing, and the canoes that start there, if any |
| `trailer NAME CAPACITY` | A trailer, and how many canoes it holds |
| `on DATE TIME` | When the changes below came in |
| `book NAME CANOES LANDING DATE TIME to LANDING DATE TIME` | A party asks for that many canoes |
| `run NAME TRAILER LANDING DATE TIME to LANDING DATE TIME` | A trailer run. The command chooses its load |
| `hitch RUN TRAILER` | The run goes, or went, with that trailer, and its old one is free. If it has left, it keeps as many of its canoes as the trailer holds, those first in the file, and the rest stayed behind |
| `cancel NAME` | A booking that hasn't left, or any run, is called off. A run that's canceled after its time never went, and its canoes stayed where they were |
| `return NAME LANDING DATE TIME` | A party that has left comes back late, early or at another landing. If it's entered afterward, the parties and trailers that have left since are served again, in turn, from the canoes that were at their landings. Then parties that left short get the canoes that turn out to have come in time |
| `repair CANOE until DATE TIME` | A canoe is out of service from now. If the plan has it out, it's mended where it lands, and `compare` prints a CHECK |
| `keep LANDING CANOES DATE TIME to DATE TIME` | That many canoes should be lying there, from the first time up to the second. The runs haul them as far as bookings allow. Where two lines overlap, the later one stands |

A booking may take any canoe that's being kept, or that was to be hauled for stock. But once a run has left, its canoes have gone, so a party that books after that can be refused for want of them.

When a late `cancel` or `hitch` takes canoes off a run, the parties and runs that have left since are served again, as after a `return`, but none gets more canoes than it had. Whoever is left short is flagged under that line.

**A run that has left never gets canoes back, so correct a mistyped line in place.** If a wrong `hitch`, `cancel` or `return` has taken canoes off it, another line below won't put them back.

**Enter a `return` as soon as a party is overdue,** and enter another when you know more. The file doesn't record which canoes really went out, or that a run was late. So after a late entry, the books are a best guess.

**If a `repair` gets a CHECK,** see where that canoe really is:

    line 8: repair K1 until 2027-06-08 00:00
      CHECK: K1 is out with Berg, due at Brule 2027-06-09 16:00.

If it's out, there's nothing to do. If it's really on the dock, another went in its place, and the plan can promise one canoe too many. Correct the `repair` line in place, to name a sound canoe that `itineraries` has lying at that landing then, such as the one that really went. That one now stands for the damaged canoe, and any party that's left short is flagged.

If the plan has none lying there, move the line up instead, under an `on` line that's no later than the minute that the canoe was to leave. The bookings below it are then answered afresh, so a party that you've promised may be refused and not flagged. Compare `bookings` before and after to find it.

## What's proved
Of every plan:
- Every boat is in exactly one place. Each leg of its itinerary starts where the one before it ended, or at its home, and not before it has got there.
- No trailer ever has more canoes on it than it holds.
- No canoe starts a leg while it's waiting for repair.

Of each kind of line:
- `book`: An accepted booking is added as it was asked for, and all of its canoes have that trip in their itineraries. A refusal changes nothing in the plan.
- `run`: The run is added as it was given.
- `cancel`: The booking or run is marked as canceled, and has no canoes.
- `return`: The trip ends at the new time and landing, and its party keeps the canoes that it left with.
- `repair`: The canoe is out of service until it's ready. That it's back in service then is only tested. The line gets a CHECK just if the plan has the canoe on a trip or run that left before that minute and lands after it.
- `keep`: It sets what that landing keeps in those minutes, and in no others. No other kind of line changes what's kept.
- `hitch`: The run gets that trailer. No landing or time changes, and no other run's trailer. Canoes that have yet to leave are planned again, so a smaller trailer can leave a party short.
- The planner refuses a `run` or a `hitch` just when the trailer has another run that clashes with it. Which runs count as clashing is only tested.

Of every line:
- It drops, cancels, moves or resizes no booking or run but the one that it names.
- If it changes how many canoes an earlier booking has, that booking is flagged with the number missing, or cleared. No other booking is, and nor is one that's canceled.

Of parties and runs that have left:
- They keep the very canoes that they left with, with two exceptions. A `return` can trade or take the canoes of those that left once its party had been due back. A `cancel` or a `hitch` that leaves a run no room for its load can do so from the minute that the run left.
- After any of those, one of them has fewer canoes than it had only if it has no room for more, or took every canoe that was at its landing and fit to go, once those ahead of it had theirs.
- No run gains a canoe from a `return`. No party or run gains one from a `keep`, a `cancel` or a `hitch`.

Of a whole season:
- The plan starts with every canoe at home, and nothing kept. Each line's change is made in turn, to the booking, run or canoe that it names.
- A booking is reported as a disagreement just when one side accepts it and the other doesn't, and for the right side. Every other booking is counted as agreed on, and its party is put with those that both refuse just when neither side accepts it. Printing the totals is only tested.
- The text that `compare` builds has a headline for each flag, each CHECK and each disagreement.

Where the proofs stop:
- They're about the plan, which is only as true as the file.
- They begin after the file has been read, and take the Python book's answers as they come.
- They don't say that a booking is accepted whenever it could be, or that a party that hasn't left is only short when it has to be.
- They don't say how a headline is worded, which line it's under, or how often it's printed, or what the other four reports print.
- They're about commands that succeed. They don't rule out a panic, or a good line being called a mistake.

## What's checked as it runs
Each of these is checked on every line of its kind, and the command panics if it would be broken:
- A new booking costs no other party a canoe.
- A `keep` doesn't change how many canoes any party has.
- Hitching a trailer that holds at least as many as the last one costs no party a canoe.

These hold for the line itself, and not for what follows. A `keep` or a larger trailer can send more canoes off as stock, and once they've left, a party may be refused or flagged for want of them.

After a `return`, a party that left short may be given canoes that turn out to have come in time. Each canoe is checked first, which is why the rules above still hold:
- It's passed over if giving it would cost another party a canoe that it had and would otherwise keep, or if a party or run that has lost one should have taken it.
- The command panics if a run that has left would gain one.

## What's only tested
- That a booking that hasn't left is refused or flagged only when it has to be, that trailers haul as little as they can, and that mending the flag of a party that hasn't left costs nobody a canoe. Also that after a `return`, or a late `cancel` or `hitch`, each party and trailer that has left gets just the canoes that NOTES.md gives it, that a canoe is given back whenever there's a way for that to cost nobody, and that no `book`, `run` or `repair` line adds a canoe to what has left. Random small seasons, with hitches too, are compared with a search of every possible plan (`src/search/`).
- That no party is refused or left short for stock that has yet to be hauled, and that the landings then lack as little as they can, with the fewest rides. The same search checks that. On made-up summers, `test/stock.py` checks that no rerouting would do better, and that until a run has left, parties get the same answers without the `keep` lines.
- What `stock` prints. `test/stock.py` recounts every half hour from the itineraries, and limits the time.
- That what `compare` reports for a line stays the same, whatever valid lines follow it. Random seasons are reported again after each line (`src/comparison.tests`).
- Reading the file and finding its mistakes, the Python book and what it's told, and printing the reports. `test/audit.py` checks the built program's headlines, counts, totals and listings against its own recount of made-up summers, including one whose returns are all entered at its end. It also checks that no flag is printed without a change. `test/far_dates.py` does the same with dates thousands of years off, and limits the time. `test/flats.py` runs that audit with runs that are hitched before they leave and after, and `test/breakdowns.py` with runs that are canceled or given a small trailer once they've left.
- Where a report says that the needed canoes would be, how many can be promised to a refused party, and what a CHECK says. `test/whereabouts.py` cuts a summer off after each reported line and each repair, and works those out from the itineraries as they stood then.

`slow/largest.py` runs that audit on 3,000 bookings, with and without `keep` and `hitch` lines and late cancels. It checks the stock too, and the whereabouts in a sample of the findings.
