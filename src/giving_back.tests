// The first tests here run whole season files. The finer points are then tried on the plan itself.
import ./changes { Flag, add_run, book, cancel, change_return, repair }
import ./command { output }
import ./helpers { at_sawbill, baker, brule, hour, promise, rack, route, sawbill, stop }
import ./timetable { Count }

// Olson has the only two canoes, and phones to say noon. Berg leaves at 08:00.
const olson_is_late = """
  landing Sawbill K1 K2
  on 2027-06-01 09:00
  book Olson 2 Sawbill 2027-06-02 08:00 to Sawbill 2027-06-03 16:00
  book Berg 2 Sawbill 2027-06-04 08:00 to Sawbill 2027-06-08 12:00
  on 2027-06-03 18:00
  return Olson Sawbill 2027-06-04 12:00
  """

const berg_is_flagged = """
  line 6: return Olson Sawbill 2027-06-04 12:00
    FLAGGED: Berg is short 2 of 2 canoes at Sawbill.
    On 2027-06-04 08:00:
      K1 K2: out with Olson, due at Sawbill 2027-06-04 12:00

  """

const after_the_rush = "on 2027-06-04 09:00"
const olson_was_in_time = "return Olson Sawbill 2027-06-04 07:00"

test "a party gets the canoes that came in time, whenever that's entered" {
  lines: List<Str> = [
    olson_is_late,
    each("on 2027-06-04 07:00", after_the_rush),
    olson_was_in_time,
    "book Dahl 2 Sawbill 2027-06-05 08:00 to Sawbill 2027-06-05 18:00",
  ]
  expect output("compare", lines) == """
    {berg_is_flagged}
    line 8: return Olson Sawbill 2027-06-04 07:00
      CLEARED: Berg is no longer short.

    Both accept: 2
    Both refuse: 1 (Dahl)
    Only the old book accepts: 0
    Only the itineraries accept: 0
    Still flagged: 0

    """
  expect output("bookings", lines) == """
    Olson  Sawbill 2027-06-02 08:00  to Sawbill 2027-06-04 07:00  2 of 2  K1 K2
    Berg   Sawbill 2027-06-04 08:00  to Sawbill 2027-06-08 12:00  2 of 2  K1 K2

    """
}

test "a party doesn't get canoes that came a minute after it left" {
  lines: List<Str> = [olson_is_late, after_the_rush, "return Olson Sawbill 2027-06-04 08:01"]
  expect output("compare", lines) == """
    {berg_is_flagged}
    Both accept: 2
    Both refuse: 0
    Only the old book accepts: 0
    Only the itineraries accept: 0
    Still flagged: 1 (Berg)

    """
}

test "a party that has left doesn't get a canoe that has been promised to another" {
  dahl = "book Dahl 1 Sawbill 2027-06-05 08:00 to Sawbill 2027-06-05 18:00"
  expect output("compare", [olson_is_late, dahl, after_the_rush, olson_was_in_time]) == """
    {berg_is_flagged}
    line 7: {dahl}
      ONLY THE ITINERARIES accept Dahl. The old book counts 0 free at Sawbill, but 1 can be promised.
      On 2027-06-05 08:00:
        K1: at Sawbill, brought by Olson on 2027-06-04 12:00

    line 9: return Olson Sawbill 2027-06-04 07:00
      FLAGGED: Berg is short 1 of 2 canoes at Sawbill.

    Both accept: 2
    Both refuse: 0
    Only the old book accepts: 0
    Only the itineraries accept: 1 (Dahl)
    Still flagged: 1 (Berg)

    """
}

test "a party that has left doesn't get a canoe that was waiting for repair" {
  repair = "repair K1 until 2027-06-04 10:00"
  expect output("bookings", [olson_is_late, repair, after_the_rush, olson_was_in_time]) == """
    Olson  Sawbill 2027-06-02 08:00  to Sawbill 2027-06-04 07:00  2 of 2           K1 K2
    Berg   Sawbill 2027-06-04 08:00  to Sawbill 2027-06-08 12:00  1 of 2, FLAGGED  K2

    """
}

test "a canoe that came in time goes on from one party that has left to the next" {
  season = """
    landing Sawbill K1
    landing Brule
    on 2027-06-01 09:00
    book Olson 1 Sawbill 2027-06-02 08:00 to Sawbill 2027-06-03 16:00
    book Berg 1 Sawbill 2027-06-04 08:00 to Brule 2027-06-04 13:00
    book Lund 1 Brule 2027-06-04 14:00 to Brule 2027-06-06 12:00
    on 2027-06-03 18:00
    return Olson Brule 2027-06-04 18:00
    on 2027-06-04 19:00
    return Olson Sawbill 2027-06-04 08:00
    """
  expect output("itineraries", [season]) == """
    K1 starts at Sawbill and ends at Brule
      Sawbill 2027-06-02 08:00  to Sawbill 2027-06-04 08:00  with Olson
      Sawbill 2027-06-04 08:00  to Brule 2027-06-04 13:00    with Berg
      Brule 2027-06-04 14:00    to Brule 2027-06-06 12:00    with Lund

    """
}

test "a canoe is given back to a party unless it has already left for stock" {
  minute = each("19:00", "19:01")
  season = """
    landing Sawbill K1
    landing Brule
    trailer Rack 4
    on 2027-06-01 09:00
    book Olson 1 Sawbill 2027-06-02 08:00 to Sawbill 2027-06-03 16:00
    book Berg 1 Sawbill 2027-06-04 08:00 to Sawbill 2027-06-04 18:00
    run drop Rack Sawbill 2027-06-04 19:00 to Brule 2027-06-04 20:00
    keep Brule 1 2027-06-01 09:00 to 2027-06-30 18:00
    on 2027-06-03 18:00
    return Olson Sawbill 2027-06-04 12:00
    on 2027-06-04 {minute}
    return Berg Sawbill 2027-06-09 18:00
    return Olson Sawbill 2027-06-04 07:00
    """
  has_left = minute == "19:01"
  expect output("bookings", [season]).contains("FLAGGED") == has_left
  expect output("trailers", [season]).ends_with(if has_left { "1 of 4  K1\n" } else { "0 of 4\n" })
}

test "a canoe is given back though a party that booked first goes without either way" {
  season = """
    landing Sawbill K1 K2
    landing Brule
    trailer Rack 4
    on 2027-06-01 09:00
    run fetch Rack Brule 2027-06-08 07:00 to Sawbill 2027-06-08 08:30
    book Olson 2 Sawbill 2027-06-02 08:00 to Sawbill 2027-06-03 16:00
    book Berg 1 Sawbill 2027-06-04 08:00 to Brule 2027-06-07 16:00
    on 2027-06-03 12:00
    return Olson Brule 2027-06-04 12:00
    repair K2 until 2027-06-10 00:00
    book Aho 1 Brule 2027-06-10 08:00 to Brule 2027-06-10 18:00
    book Dahl 1 Sawbill 2027-06-09 08:00 to Sawbill 2027-06-11 16:00
    on 2027-06-04 09:00
    return Olson Sawbill 2027-06-04 07:00
    book Lund 1 Sawbill 2027-06-05 08:00 to Sawbill 2027-06-05 18:00
    """
  expect output("bookings", [season]) == """
    Olson  Sawbill 2027-06-02 08:00  to Sawbill 2027-06-04 07:00  2 of 2           K1 K2
    Berg   Sawbill 2027-06-04 08:00  to Brule 2027-06-07 16:00    1 of 1           K1
    Dahl   Sawbill 2027-06-09 08:00  to Sawbill 2027-06-11 16:00  1 of 1           K1
    Aho    Brule 2027-06-10 08:00    to Brule 2027-06-10 18:00    0 of 1, FLAGGED

    """
  expect output("trailers", [season]).ends_with("1 of 4  K1\n")
  expect output("compare", [season]).contains("""
    line 14: return Olson Sawbill 2027-06-04 07:00
      CLEARED: Berg is no longer short.
      FLAGGED: Aho is short 1 of 1 canoe at Brule.
    """)
}

// Serving what's owed first would load these runs another way that's just as good.
test "a gift leaves the runs loaded in the usual way, if that costs nobody" {
  season = """
    landing Sawbill K1 K2 K3
    landing Brule
    landing Baker
    trailer Cart 1
    trailer Rack 3
    on 2027-06-01 09:00
    book Olson 3 Sawbill 2027-06-02 08:00 to Sawbill 2027-06-03 08:00
    book Berg 2 Sawbill 2027-06-03 08:00 to Baker 2027-06-03 16:00
    on 2027-06-03 08:00
    return Olson Brule 2027-06-04 09:00
    on 2027-06-04 09:00
    run late Cart Baker 2027-06-07 08:00 to Brule 2027-06-07 09:00
    run early Rack Baker 2027-06-05 08:00 to Brule 2027-06-05 09:00
    book Aho 1 Brule 2027-06-08 08:00 to Baker 2027-06-12 16:00
    book Dahl 1 Brule 2027-06-07 08:00 to Sawbill 2027-06-09 16:00
    book Lund 1 Brule 2027-06-06 08:00 to Brule 2027-06-07 08:00
    return Olson Sawbill 2027-06-03 08:00
    """
  expect output("trailers", [season]) == """
    early  Rack  Baker 2027-06-05 08:00  to Brule 2027-06-05 09:00  1 of 3  K1
    late   Cart  Baker 2027-06-07 08:00  to Brule 2027-06-07 09:00  1 of 1  K2

    """
}

test "a party that a given-back canoe reaches keeps it, though another left short before then" {
  season = """
    landing Sawbill K1
    landing Brule
    landing Baker
    on 2027-06-01 09:00
    book Olson 1 Sawbill 2027-06-02 08:00 to Sawbill 2027-06-03 16:00
    book Berg 1 Sawbill 2027-06-04 08:00 to Brule 2027-06-04 12:00
    book Moen 1 Brule 2027-06-04 13:00 to Baker 2027-06-08 16:00
    on 2027-06-03 12:00
    return Olson Brule 2027-06-04 18:00
    book Aho 1 Brule 2027-06-05 08:00 to Brule 2027-06-05 18:00
    on 2027-06-04 19:00
    return Olson Sawbill 2027-06-04 07:00
    """
  expect output("bookings", [season]) == """
    Olson  Sawbill 2027-06-02 08:00  to Sawbill 2027-06-04 07:00  1 of 1           K1
    Berg   Sawbill 2027-06-04 08:00  to Brule 2027-06-04 12:00    1 of 1           K1
    Moen   Brule 2027-06-04 13:00    to Baker 2027-06-08 16:00    0 of 1, FLAGGED
    Aho    Brule 2027-06-05 08:00    to Brule 2027-06-05 18:00    1 of 1           K1

    """
}

test "canoes that were held for a later party aren't given back once it cancels" {
  season = """
    landing Brule K1 K2
    on 2027-06-01 09:00
    book Olson 2 Brule 2027-06-02 08:00 to Brule 2027-06-03 16:00
    book Berg 2 Brule 2027-06-04 08:00 to Brule 2027-06-08 16:00
    on 2027-06-03 12:00
    return Olson Brule 2027-06-04 12:00
    book Dahl 2 Brule 2027-06-05 08:00 to Brule 2027-06-05 18:00
    on 2027-06-04 09:00
    return Olson Brule 2027-06-04 07:00
    cancel Dahl
    return Olson Brule 2027-06-04 07:00
    """
  expect output("bookings", [season]) == """
    Olson  Brule 2027-06-02 08:00  to Brule 2027-06-04 07:00  2 of 2           K1 K2
    Berg   Brule 2027-06-04 08:00  to Brule 2027-06-08 16:00  0 of 2, FLAGGED

    """
}

// Olson has all the canoes, and is due back at Sawbill at hour 2.
fn with_olson(canoes: Count) -> Plan {
  var plan = at_sawbill(canoes)
  promise(edit plan, "Olson", canoes, route(sawbill, 0, sawbill, 2))
  plan
}

fn olson_returns(edit plan: Plan, now: Int, to: Stop) -> List<Flag> {
  change_return(edit plan, hour(now), 0, to)
}

test "canoes that came in time go to the party that left first, or on a tie, that booked first" {
  (start, served) = each((3, 2), (4, 1))
  var plan = with_olson(2)
  promise(edit plan, "Berg", 1, route(sawbill, 4, sawbill, 20))
  promise(edit plan, "Lund", 1, route(sawbill, start, sawbill, 20))
  _ = olson_returns(edit plan, 1, stop(sawbill, 9))
  _ = repair(edit plan, hour(1), 0, hour(9))
  expect olson_returns(edit plan, 5, stop(sawbill, 2)) == [Flag { job: served, missing: 0 }]
}

test "a flagged party that has left comes before one that hasn't" {
  var plan = with_olson(2)
  promise(edit plan, "Dahl", 1, route(sawbill, 6, sawbill, 20))
  promise(edit plan, "Berg", 1, route(sawbill, 4, sawbill, 20))
  _ = olson_returns(edit plan, 1, stop(sawbill, 9))
  _ = repair(edit plan, hour(1), 0, hour(9))
  expect olson_returns(edit plan, 5, stop(sawbill, 2)) == [Flag { job: 2, missing: 0 }]
}

test "a one-way party gets its canoe if the next one brought it back to where it's promised" {
  var plan = with_olson(1)
  promise(edit plan, "Berg", 1, route(sawbill, 3, brule, 4))
  promise(edit plan, "Lund", 1, route(brule, 5, sawbill, 6))
  promise(edit plan, "Dahl", 1, route(sawbill, 20, sawbill, 21))
  _ = olson_returns(edit plan, 1, stop(sawbill, 9))

  var without_lund = copy plan
  _ = cancel(edit without_lund, hour(1), 2)
  expect olson_returns(edit without_lund, 7, stop(sawbill, 2)) == []
  expect olson_returns(edit plan, 7, stop(sawbill, 2))
    == [Flag { job: 1, missing: 0 }, Flag { job: 2, missing: 0 }]
}

test "a party that has left gets the canoe that's damaged since, if the sound one is promised" {
  var plan = with_olson(2)
  promise(edit plan, "Berg", 2, route(sawbill, 3, sawbill, 30))
  _ = olson_returns(edit plan, 1, stop(sawbill, 9))
  expect book(edit plan, hour(1), "Dahl", 1, route(sawbill, 10, sawbill, 11)) == :accepted([])
  _ = repair(edit plan, hour(4), 1, hour(20))
  expect olson_returns(edit plan, 5, stop(sawbill, 2)) == [Flag { job: 1, missing: 1 }]
  expect plan.canoes_on(1) == [1]
}

test "canoes that came in time don't join a trailer that has left, or leave a later trip" {
  var plan = with_olson(2)
  _ = add_run(edit plan, hour(0), "out", rack(), route(sawbill, 3, brule, 4))
  promise(edit plan, "Aho", 1, route(brule, 20, brule, 21))
  promise(edit plan, "Berg", 1, route(sawbill, 3, sawbill, 4))
  _ = olson_returns(edit plan, 1, stop(sawbill, 5))
  expect book(edit plan, hour(1), "Lund", 2, route(sawbill, 6, sawbill, 7)) == :accepted([])
  expect olson_returns(edit plan, 8, stop(sawbill, 2)) == [] and plan.loads == [2, 0, 0, 0, 2]
}

test "a party doesn't get a canoe that was already expected by the time that it left" {
  var plan = with_olson(2)
  promise(edit plan, "Dahl", 1, route(sawbill, 20, sawbill, 21))
  promise(edit plan, "Berg", 1, route(sawbill, 6, sawbill, 30))
  expect repair(edit plan, hour(1), 0, hour(40)) == [Flag { job: 2, missing: 1 }]
  expect cancel(edit plan, hour(7), 1) == []
  expect olson_returns(edit plan, 7, stop(sawbill, each(1, 2, 3))) == []
}

test "nor does it if the canoe was expected to come and go before then" {
  var plan = with_olson(2)
  promise(edit plan, "Lund", 1, route(sawbill, 3, brule, 4))
  promise(edit plan, "Berg", 1, route(sawbill, 6, sawbill, 30))
  expect repair(edit plan, hour(1), 0, hour(40)) == [Flag { job: 2, missing: 1 }]
  expect olson_returns(edit plan, 7, stop(sawbill, 5)) == [Flag { job: 1, missing: 1 }]
}

test "nor does it if the canoe came late, and missed its trailer" {
  var plan = with_olson(2)
  _ = add_run(edit plan, hour(0), "out", rack(), route(sawbill, 3, brule, 4))
  promise(edit plan, "Dahl", 1, route(brule, 20, brule, 21))
  promise(edit plan, "Berg", 1, route(sawbill, 6, sawbill, 30))
  expect repair(edit plan, hour(1), 0, hour(40)) == [Flag { job: 3, missing: 1 }]
  expect olson_returns(edit plan, 7, stop(sawbill, 5)) == [Flag { job: 2, missing: 1 }]
}

test "nor does it from another party, if the canoe was expected to be lying there" {
  var plan = with_olson(1)
  promise(edit plan, "Berg", 1, route(sawbill, 3, sawbill, 4))
  promise(edit plan, "Lund", 1, route(sawbill, 6, sawbill, 30))
  _ = olson_returns(edit plan, 1, stop(sawbill, 9))
  expect book(edit plan, hour(1), "Dahl", 1, route(sawbill, 20, sawbill, 21)) == :accepted([])
  expect olson_returns(edit plan, 1, stop(sawbill, 5)) == []
  expect cancel(edit plan, hour(7), 3) == []
  expect olson_returns(edit plan, 7, stop(sawbill, 2)) == [Flag { job: 1, missing: 0 }]
}

test "a party keeps the canoe that a return takes away, if one that left short brings it" {
  var plan = with_olson(1)
  promise(edit plan, "Berg", 1, route(sawbill, 3, brule, 4))
  promise(edit plan, "Aho", 1, route(brule, 5, brule, 6))
  promise(edit plan, "Lund", 1, route(brule, 8, baker, 9))
  _ = olson_returns(edit plan, 1, stop(brule, 7))
  expect olson_returns(edit plan, 10, stop(sawbill, 2))
    == [Flag { job: 1, missing: 0 }, Flag { job: 2, missing: 0 }]
  expect plan.loads == [1, 1, 1, 1]
}

// Berg can only have the second canoe once Lund has brought the first back for Dahl.
test "a party that left first is served first, even if that depends on where another canoe goes" {
  var plan = with_olson(3)
  promise(edit plan, "Berg", 2, route(sawbill, 3, brule, 4))
  promise(edit plan, "Aho", 1, route(sawbill, 4, sawbill, 6))
  promise(edit plan, "Lund", 1, route(brule, 8, sawbill, 9))
  promise(edit plan, "Dahl", 1, route(sawbill, 20, sawbill, 21))
  _ = olson_returns(edit plan, 1, stop(sawbill, 12))
  _ = repair(edit plan, hour(1), 2, hour(40))
  _ = repair(edit plan, hour(7), 1, hour(11))
  expect olson_returns(edit plan, 10, stop(sawbill, 2))
    == [Flag { job: 1, missing: 0 }, Flag { job: 3, missing: 0 }]
}

// Lund loses one canoe and was short of another. Dahl needs the one that isn't damaged.
test "a spare doesn't keep a second canoe from going the same way" {
  var plan = with_olson(2)
  promise(edit plan, "Aho", 1, route(sawbill, 4, sawbill, 6))
  promise(edit plan, "Berg", 2, route(sawbill, 6, brule, 7))
  promise(edit plan, "Lund", 2, route(brule, 7, sawbill, 8))
  promise(edit plan, "Dahl", 1, route(sawbill, 12, sawbill, 13))
  _ = olson_returns(edit plan, 1, stop(baker, 1))
  expect book(edit plan, hour(1), "Moen", 1, route(baker, 2, brule, 6)) is :accepted(_)
  _ = repair(edit plan, hour(10), 1, hour(40))
  expect plan.loads == [2, 0, 0, 1, 1, 1]
  _ = olson_returns(edit plan, 11, stop(sawbill, 2))
  expect plan.loads == [2, 1, 2, 2, 1, 0]
}

test "a canoe that stands in for a lost one goes on to a party that left short" {
  var plan = with_olson(2)
  promise(edit plan, "Berg", 1, route(sawbill, 3, brule, 4))
  promise(edit plan, "Lund", 1, route(brule, 8, baker, 9))
  promise(edit plan, "Aho", 1, route(baker, 10, baker, 11))
  _ = olson_returns(edit plan, 1, stop(brule, 1))
  _ = repair(edit plan, hour(1), 0, hour(5))
  _ = repair(edit plan, hour(9), 0, hour(20))
  expect plan.loads == [2, 0, 1, 0] and plan.canoes_on(2) == [0]
  expect olson_returns(edit plan, 12, stop(sawbill, 2))
    == [Flag { job: 1, missing: 0 }, Flag { job: 3, missing: 0 }]
}

test "a trailer that has lost its canoe takes one that's given back, and it goes on from there" {
  var plan = with_olson(1)
  promise(edit plan, "Berg", 1, route(sawbill, 3, brule, 4))
  _ = add_run(edit plan, hour(0), "over", rack(), route(brule, 8, baker, 9))
  promise(edit plan, "Dahl", 1, route(baker, each(9, 20), baker, 21))
  _ = olson_returns(edit plan, 1, stop(brule, 7))
  expect olson_returns(edit plan, 10, stop(sawbill, 2)) == [Flag { job: 1, missing: 0 }]
  expect plan.loads == [1, 1, 1, 1]
}

// Had Berg taken the sound canoe to Brule, Lund would have left with it before Aho, at Dahl's cost.
test "a canoe that's given back can't pass over a party that has lost one" {
  var plan = with_olson(2)
  promise(edit plan, "Berg", 1, route(sawbill, 3, brule, 4))
  _ = olson_returns(edit plan, 1, stop(brule, 7))
  _ = book(edit plan, hour(1), "Lund", 1, route(brule, 8, baker, 30))
  _ = book(edit plan, hour(1), "Dahl", 1, route(brule, 20, brule, 21))
  _ = book(edit plan, hour(1), "Aho", 1, route(brule, 9, brule, 10))
  _ = add_run(edit plan, hour(1), "out", rack(), route(sawbill, 15, brule, 16))
  _ = repair(edit plan, hour(1), 0, hour(19))
  expect plan.loads == [2, 0, 1, 1, 0, 0]
  expect olson_returns(edit plan, 11, stop(sawbill, 2)) == [Flag { job: 2, missing: 1 }]
}

// Moen and Aho would have taken the sound canoe to Koski past Lund. Vang takes it straight there.
test "but it can go round that party by another way" {
  kawishiwi = 3
  var plan = with_olson(2)
  promise(edit plan, "Berg", 2, route(sawbill, 3, brule, 4))
  promise(edit plan, "Moen", 1, route(brule, 4, baker, 6))
  promise(edit plan, "Vang", 1, route(brule, 5, kawishiwi, 9))
  _ = olson_returns(edit plan, 1, stop(baker, 7))
  _ = book(edit plan, hour(1), "Lund", 1, route(baker, 8, baker, 30))
  _ = book(edit plan, hour(1), "Aho", 1, route(baker, 9, kawishiwi, 10))
  _ = book(edit plan, hour(1), "Koski", 1, route(kawishiwi, 10, baker, 11))
  _ = book(edit plan, hour(1), "Dahl", 1, route(baker, 20, baker, 21))
  _ = add_run(edit plan, hour(1), "out", rack(), route(sawbill, 15, baker, 16))
  _ = repair(edit plan, hour(1), 0, hour(19))
  expect plan.loads == [2, 0, 0, 0, 1, 0, 0, 1, 0]
  _ = olson_returns(edit plan, 12, stop(sawbill, 2))
  expect plan.loads == [2, 1, 0, 1, 0, 0, 1, 1, 0]
}
