import ./helpers { baker, brule, hour, route, sawbill, stop }
import ./plan { Canoe }
import ./timetable { Timetable }

fn rack() -> Trailer { Trailer { name: "Rack", capacity: 2 } }

fn at_sawbill(canoes: Size) -> Plan {
  Plan(Timetable(), List.filled(canoes, Canoe { home: sawbill }))
}

// Books at hour 0, and expects that to go through with no flags.
fn promise(edit plan: Plan, party: Str, canoes: Count, trip: Route) {
  expect book(edit plan, hour(0), party, canoes, trip) == :accepted([])
}

test "after a one-way trip, the canoes are at the other landing" {
  var plan = at_sawbill(2)
  promise(edit plan, "Olson", 2, route(sawbill, 1, brule, 5))
  expect book(edit plan, hour(0), "Berg", 1, route(sawbill, 50, sawbill, 60)) == :refused(0)
  expect book(edit plan, hour(0), "Dahl", 1, route(brule, 4, brule, 9)) == :refused(0)
  promise(edit plan, "Lund", 2, route(brule, 5, baker, 9))
}

test "a trip can't take away the canoes that a later one was promised" {
  var plan = at_sawbill(2)
  promise(edit plan, "Olson", 1, route(sawbill, 50, sawbill, 60))
  expect book(edit plan, hour(0), "Berg", 2, route(sawbill, 1, brule, 5)) == :refused(1)
  expect add_run(edit plan, hour(0), "fetch", rack(), route(brule, 6, sawbill, 7)) == []
  promise(edit plan, "Berg", 2, route(sawbill, 1, brule, 5))
}

test "a run brings no more than its trailer holds, and nothing once it has left" {
  var plan = at_sawbill(3)
  expect add_run(edit plan, hour(0), "out", rack(), route(sawbill, 1, brule, 2)) == []
  expect book(edit plan, hour(1), "Olson", 3, route(brule, 5, brule, 9)) == :refused(2)
  expect book(edit plan, hour(1), "Berg", 1, route(brule, 5, brule, 9)) == :accepted([])
  expect book(edit plan, hour(2), "Dahl", 1, route(brule, 5, brule, 9)) == :refused(0)
}

test "canceling a one-way trip flags the party that was waiting for its canoes" {
  var plan = at_sawbill(3)
  promise(edit plan, "Olson", 3, route(sawbill, 1, brule, 5))
  promise(edit plan, "Berg", 3, route(brule, 6, brule, 9))
  expect cancel(edit plan, hour(0), 0) == [Flag { job: 1, missing: 3 }]
  expect add_run(edit plan, hour(0), "out", rack(), route(sawbill, 1, brule, 2))
    == [Flag { job: 1, missing: 1 }]
  expect book(edit plan, hour(0), "Dahl", 1, route(sawbill, 2, brule, 6))
    == :accepted([Flag { job: 1, missing: 0 }])
}

test "a late return flags each booking down the line, at whatever landing" {
  var plan = at_sawbill(1)
  promise(edit plan, "Olson", 1, route(sawbill, 1, sawbill, 5))
  promise(edit plan, "Berg", 1, route(sawbill, 6, brule, 9))
  promise(edit plan, "Dahl", 1, route(brule, 10, baker, 12))
  expect change_return(edit plan, hour(4), 0, stop(sawbill, 6)) == []
  expect change_return(edit plan, hour(4), 0, stop(sawbill, 7))
    == [Flag { job: 1, missing: 1 }, Flag { job: 2, missing: 1 }]
  expect change_return(edit plan, hour(5), 0, stop(brule, 7)) == [Flag { job: 2, missing: 0 }]
}

test "a late return that misses its trailer takes the next, if there is one" {
  var plan = at_sawbill(1)
  promise(edit plan, "Olson", 1, route(sawbill, 1, brule, 5))
  _ = add_run(edit plan, hour(0), "first", rack(), route(brule, 5, sawbill, 6))
  _ = add_run(edit plan, hour(0), "last", rack(), route(brule, 8, sawbill, 9))
  promise(edit plan, "Berg", 1, route(sawbill, 10, sawbill, 12))
  expect change_return(edit plan, hour(4), 0, stop(brule, 8)) == [] and plan.loads == [1, 0, 1, 1]
  expect change_return(edit plan, hour(7), 0, stop(brule, 9)) == [Flag { job: 3, missing: 1 }]
}

test "a return that's reported after the next party was due to leave" {
  var plan = at_sawbill(2)
  promise(edit plan, "Olson", 1, route(sawbill, 1, sawbill, 5))
  promise(edit plan, "Lund", 1, route(sawbill, 1, sawbill, 6))
  promise(edit plan, "Berg", 1, route(sawbill, 7, brule, 20))
  expect plan.canoes_on(2) == [0]

  // Lund's canoe was there to stand in, until that turns out to be late too.
  expect change_return(edit plan, hour(8), 0, stop(sawbill, 9)) == [] and plan.canoes_on(2) == [1]
  expect change_return(edit plan, hour(8), 1, stop(sawbill, 9)) == [Flag { job: 2, missing: 1 }]
  expect plan.itineraries.all(canoe => canoe.place(hour(30)) == :at(sawbill))
}

test "a repair flags the party that booked last, until the canoe is mended early" {
  var plan = at_sawbill(2)
  promise(edit plan, "Olson", 1, route(sawbill, 6, sawbill, 9))
  promise(edit plan, "Berg", 1, route(sawbill, 5, sawbill, 9))
  expect repair(edit plan, hour(1), 1, hour(8)) == [Flag { job: 1, missing: 1 }]
  expect plan.canoes_on(0) == [0]
  expect repair(edit plan, hour(3), 1, hour(6)) == [Flag { job: 1, missing: 0 }]
  expect plan.itineraries[1].repairs == [Repair { reported: hour(1), ready: hour(6) }]
}

// Olson has all the canoes, and is due back at Sawbill at hour 2.
fn with_olson(canoes: Count) -> Plan {
  var plan = at_sawbill(canoes)
  promise(edit plan, "Olson", canoes, route(sawbill, 0, sawbill, 2))
  plan
}

fn olson_returns(edit plan: Plan, now: Int, to: Stop) -> List<Flag> {
  change_return(edit plan, hour(now), 0, to)
}

test "canoes that came in time go to the party that left first, or on a tie, that booked first" {
  (start, served) = each((3, 2), (4, 1))
  var plan = with_olson(2)
  promise(edit plan, "Berg", 1, route(sawbill, 4, sawbill, 20))
  promise(edit plan, "Lund", 1, route(sawbill, start, sawbill, 20))
  _ = olson_returns(edit plan, 1, stop(sawbill, 9))
  _ = repair(edit plan, hour(1), 0, hour(9))
  expect olson_returns(edit plan, 5, stop(sawbill, 2)) == [Flag { job: served, missing: 0 }]
}

test "a flagged party that has left comes before one that hasn't" {
  var plan = with_olson(2)
  promise(edit plan, "Dahl", 1, route(sawbill, 6, sawbill, 20))
  promise(edit plan, "Berg", 1, route(sawbill, 4, sawbill, 20))
  _ = olson_returns(edit plan, 1, stop(sawbill, 9))
  _ = repair(edit plan, hour(1), 0, hour(9))
  expect olson_returns(edit plan, 5, stop(sawbill, 2)) == [Flag { job: 2, missing: 0 }]
}

test "a one-way party gets its canoe if the next one brought it back to where it's promised" {
  var plan = with_olson(1)
  promise(edit plan, "Berg", 1, route(sawbill, 3, brule, 4))
  promise(edit plan, "Lund", 1, route(brule, 5, sawbill, 6))
  promise(edit plan, "Dahl", 1, route(sawbill, 20, sawbill, 21))
  _ = olson_returns(edit plan, 1, stop(sawbill, 9))

  var without_lund = copy plan
  _ = cancel(edit without_lund, hour(1), 2)
  expect olson_returns(edit without_lund, 7, stop(sawbill, 2)) == []
  expect olson_returns(edit plan, 7, stop(sawbill, 2))
    == [Flag { job: 1, missing: 0 }, Flag { job: 2, missing: 0 }]
}

test "a party that has left gets the canoe that's damaged since, if the sound one is promised" {
  var plan = with_olson(2)
  promise(edit plan, "Berg", 2, route(sawbill, 3, sawbill, 30))
  _ = olson_returns(edit plan, 1, stop(sawbill, 9))
  expect book(edit plan, hour(1), "Dahl", 1, route(sawbill, 10, sawbill, 11)) == :accepted([])
  _ = repair(edit plan, hour(4), 1, hour(20))
  expect olson_returns(edit plan, 5, stop(sawbill, 2)) == [Flag { job: 1, missing: 1 }]
  expect plan.canoes_on(1) == [1]
}

test "canoes that came in time don't join a trailer that has left, or leave a later trip" {
  var plan = with_olson(2)
  _ = add_run(edit plan, hour(0), "out", rack(), route(sawbill, 3, brule, 4))
  promise(edit plan, "Aho", 1, route(brule, 20, brule, 21))
  promise(edit plan, "Berg", 1, route(sawbill, 3, sawbill, 4))
  _ = olson_returns(edit plan, 1, stop(sawbill, 5))
  expect book(edit plan, hour(1), "Lund", 2, route(sawbill, 6, sawbill, 7)) == :accepted([])
  expect olson_returns(edit plan, 8, stop(sawbill, 2)) == [] and plan.loads == [2, 0, 0, 0, 2]
}

test "a party doesn't get a canoe that was already expected by the time that it left" {
  var plan = with_olson(2)
  promise(edit plan, "Dahl", 1, route(sawbill, 20, sawbill, 21))
  promise(edit plan, "Berg", 1, route(sawbill, 6, sawbill, 30))
  expect repair(edit plan, hour(1), 0, hour(40)) == [Flag { job: 2, missing: 1 }]
  expect cancel(edit plan, hour(7), 1) == []
  expect olson_returns(edit plan, 7, stop(sawbill, each(1, 2, 3))) == []
}

test "nor does it if the canoe was expected to come and go before then" {
  var plan = with_olson(2)
  promise(edit plan, "Lund", 1, route(sawbill, 3, brule, 4))
  promise(edit plan, "Berg", 1, route(sawbill, 6, sawbill, 30))
  expect repair(edit plan, hour(1), 0, hour(40)) == [Flag { job: 2, missing: 1 }]
  expect olson_returns(edit plan, 7, stop(sawbill, 5)) == [Flag { job: 1, missing: 1 }]
}

test "nor does it if the canoe came late, and missed its trailer" {
  var plan = with_olson(2)
  _ = add_run(edit plan, hour(0), "out", rack(), route(sawbill, 3, brule, 4))
  promise(edit plan, "Dahl", 1, route(brule, 20, brule, 21))
  promise(edit plan, "Berg", 1, route(sawbill, 6, sawbill, 30))
  expect repair(edit plan, hour(1), 0, hour(40)) == [Flag { job: 3, missing: 1 }]
  expect olson_returns(edit plan, 7, stop(sawbill, 5)) == [Flag { job: 2, missing: 1 }]
}

test "nor does it from another party, if the canoe was expected to be lying there" {
  var plan = with_olson(1)
  promise(edit plan, "Berg", 1, route(sawbill, 3, sawbill, 4))
  promise(edit plan, "Lund", 1, route(sawbill, 6, sawbill, 30))
  _ = olson_returns(edit plan, 1, stop(sawbill, 9))
  expect book(edit plan, hour(1), "Dahl", 1, route(sawbill, 20, sawbill, 21)) == :accepted([])
  expect olson_returns(edit plan, 1, stop(sawbill, 5)) == []
  expect cancel(edit plan, hour(7), 3) == []
  expect olson_returns(edit plan, 7, stop(sawbill, 2)) == [Flag { job: 1, missing: 0 }]
}

test "a party keeps the canoe that a return takes away, if one that left short brings it" {
  var plan = with_olson(1)
  promise(edit plan, "Berg", 1, route(sawbill, 3, brule, 4))
  promise(edit plan, "Aho", 1, route(brule, 5, brule, 6))
  promise(edit plan, "Lund", 1, route(brule, 8, baker, 9))
  _ = olson_returns(edit plan, 1, stop(brule, 7))
  expect olson_returns(edit plan, 10, stop(sawbill, 2))
    == [Flag { job: 1, missing: 0 }, Flag { job: 2, missing: 0 }]
  expect plan.loads == [1, 1, 1, 1]
}

// Berg can only have the second canoe once Lund has brought the first back for Dahl.
test "a party that left first is served first, even if that depends on where another canoe goes" {
  var plan = with_olson(3)
  promise(edit plan, "Berg", 2, route(sawbill, 3, brule, 4))
  promise(edit plan, "Aho", 1, route(sawbill, 4, sawbill, 6))
  promise(edit plan, "Lund", 1, route(brule, 8, sawbill, 9))
  promise(edit plan, "Dahl", 1, route(sawbill, 20, sawbill, 21))
  _ = olson_returns(edit plan, 1, stop(sawbill, 12))
  _ = repair(edit plan, hour(1), 2, hour(40))
  _ = repair(edit plan, hour(7), 1, hour(11))
  expect olson_returns(edit plan, 10, stop(sawbill, 2))
    == [Flag { job: 1, missing: 0 }, Flag { job: 3, missing: 0 }]
}

// Lund loses one canoe and was short of another. Dahl needs the one that isn't damaged.
test "a spare doesn't keep a second canoe from going the same way" {
  var plan = with_olson(2)
  promise(edit plan, "Aho", 1, route(sawbill, 4, sawbill, 6))
  promise(edit plan, "Berg", 2, route(sawbill, 6, brule, 7))
  promise(edit plan, "Lund", 2, route(brule, 7, sawbill, 8))
  promise(edit plan, "Dahl", 1, route(sawbill, 12, sawbill, 13))
  _ = olson_returns(edit plan, 1, stop(baker, 1))
  expect book(edit plan, hour(1), "Moen", 1, route(baker, 2, brule, 6)) is :accepted(_)
  _ = repair(edit plan, hour(10), 1, hour(40))
  expect plan.loads == [2, 0, 0, 1, 1, 1]
  _ = olson_returns(edit plan, 11, stop(sawbill, 2))
  expect plan.loads == [2, 1, 2, 2, 1, 0]
}

test "a canoe that stands in for a lost one goes on to a party that left short" {
  var plan = with_olson(2)
  promise(edit plan, "Berg", 1, route(sawbill, 3, brule, 4))
  promise(edit plan, "Lund", 1, route(brule, 8, baker, 9))
  promise(edit plan, "Aho", 1, route(baker, 10, baker, 11))
  _ = olson_returns(edit plan, 1, stop(brule, 1))
  _ = repair(edit plan, hour(1), 0, hour(5))
  _ = repair(edit plan, hour(9), 0, hour(20))
  expect plan.loads == [2, 0, 1, 0] and plan.canoes_on(2) == [0]
  expect olson_returns(edit plan, 12, stop(sawbill, 2))
    == [Flag { job: 1, missing: 0 }, Flag { job: 3, missing: 0 }]
}

test "of two that left in the same minute, the one that was entered first takes the last canoe" {
  var plan = at_sawbill(2)
  promise(edit plan, "Olson", 1, route(sawbill, 0, sawbill, 2))
  promise(edit plan, "Lund", 1, route(sawbill, 0, sawbill, 3))
  _ = add_run(edit plan, hour(0), "out", rack(), route(sawbill, 4, brule, 5))
  promise(edit plan, "Berg", 1, route(sawbill, 4, sawbill, 20))
  promise(edit plan, "Dahl", 1, route(brule, 20, brule, 21))
  expect plan.canoes_on(2) == [0] and plan.canoes_on(3) == [1]
  expect olson_returns(edit plan, 6, stop(sawbill, 5)) == [Flag { job: 3, missing: 1 }]
}

test "a trailer that has lost its canoe takes one that's given back, and it goes on from there" {
  var plan = with_olson(1)
  promise(edit plan, "Berg", 1, route(sawbill, 3, brule, 4))
  _ = add_run(edit plan, hour(0), "over", rack(), route(brule, 8, baker, 9))
  promise(edit plan, "Dahl", 1, route(baker, each(9, 20), baker, 21))
  _ = olson_returns(edit plan, 1, stop(brule, 7))
  expect olson_returns(edit plan, 10, stop(sawbill, 2)) == [Flag { job: 1, missing: 0 }]
  expect plan.loads == [1, 1, 1, 1]
}

// Had Berg taken the sound canoe to Brule, Lund would have left with it before Aho, at Dahl's cost.
test "a canoe that's given back can't pass over a party that has lost one" {
  var plan = with_olson(2)
  promise(edit plan, "Berg", 1, route(sawbill, 3, brule, 4))
  _ = olson_returns(edit plan, 1, stop(brule, 7))
  _ = book(edit plan, hour(1), "Lund", 1, route(brule, 8, baker, 30))
  _ = book(edit plan, hour(1), "Dahl", 1, route(brule, 20, brule, 21))
  _ = book(edit plan, hour(1), "Aho", 1, route(brule, 9, brule, 10))
  _ = add_run(edit plan, hour(1), "out", rack(), route(sawbill, 15, brule, 16))
  _ = repair(edit plan, hour(1), 0, hour(19))
  expect plan.loads == [2, 0, 1, 1, 0, 0]
  expect olson_returns(edit plan, 11, stop(sawbill, 2)) == [Flag { job: 2, missing: 1 }]
}

// Moen and Aho would have taken the sound canoe to Koski past Lund. Vang takes it straight there.
test "but it can go round that party by another way" {
  kawishiwi = 3
  var plan = with_olson(2)
  promise(edit plan, "Berg", 2, route(sawbill, 3, brule, 4))
  promise(edit plan, "Moen", 1, route(brule, 4, baker, 6))
  promise(edit plan, "Vang", 1, route(brule, 5, kawishiwi, 9))
  _ = olson_returns(edit plan, 1, stop(baker, 7))
  _ = book(edit plan, hour(1), "Lund", 1, route(baker, 8, baker, 30))
  _ = book(edit plan, hour(1), "Aho", 1, route(baker, 9, kawishiwi, 10))
  _ = book(edit plan, hour(1), "Koski", 1, route(kawishiwi, 10, baker, 11))
  _ = book(edit plan, hour(1), "Dahl", 1, route(baker, 20, baker, 21))
  _ = add_run(edit plan, hour(1), "out", rack(), route(sawbill, 15, baker, 16))
  _ = repair(edit plan, hour(1), 0, hour(19))
  expect plan.loads == [2, 0, 0, 0, 1, 0, 0, 1, 0]
  _ = olson_returns(edit plan, 12, stop(sawbill, 2))
  expect plan.loads == [2, 1, 0, 1, 0, 0, 1, 1, 0]
}

fn holding(capacity: Count) -> Trailer { Trailer { name: "Spare", capacity } }

// Of three canoes, the rack takes one to Brule for Berg and one for Dahl, at hour 1.
fn with_full_rack() -> Plan {
  var plan = at_sawbill(3)
  _ = add_run(edit plan, hour(0), "out", rack(), route(sawbill, 1, brule, 2))
  promise(edit plan, "Berg", 1, route(brule, 6, brule, 9))
  promise(edit plan, "Dahl", 1, route(brule, 5, brule, 9))
  plan
}

test "a smaller trailer flags the party that booked last, and a larger one clears it" {
  var plan = with_full_rack()
  now = hour(each(0, 1))
  expect hitch(edit plan, now, 0, holding(1)) == [Flag { job: 2, missing: 1 }]
  expect hitch(edit plan, now, 0, holding(Int.max_value())) == [Flag { job: 2, missing: 0 }]
  expect plan.loads == [2, 1, 1]
}

test "a run that has left keeps its canoes, as far as its new trailer holds them" {
  var plan = with_full_rack()
  before = copy plan

  // Dahl booked last, but by hour 20 he has left first.
  (now, short) = each((hour(2), 2), (hour(20), 1))
  expect hitch(edit plan, now, 0, holding(3)) == [] and hitch(edit plan, now, 0, holding(2)) == []
  expect plan.itineraries == before.itineraries
  expect hitch(edit plan, now, 0, holding(1)) == [Flag { job: short, missing: 1 }]
}

test "a run that has left keeps the canoes first in the file, even if others had waited longer" {
  var plan = at_sawbill(3)
  promise(edit plan, "Olson", 2, route(sawbill, 0, sawbill, 2))
  _ = add_run(edit plan, hour(0), "out", holding(3), route(sawbill, 3, brule, 4))
  promise(edit plan, "Berg", 3, route(brule, 20, brule, 21))
  expect hitch(edit plan, hour(5), 1, rack()) == [Flag { job: 2, missing: 1 }]
  expect plan.canoes_on(0) == [0, 1] and plan.canoes_on(1) == [0, 1]
}

test "a run that left full gains nothing from a larger trailer, even after a return" {
  var plan = with_full_rack()
  promise(edit plan, "Olson", 1, route(sawbill, 0, sawbill, 1))
  _ = hitch(edit plan, hour(0), 0, holding(1))
  expect hitch(edit plan, hour(2), 0, rack()) == []
  expect change_return(edit plan, hour(2), 3, stop(sawbill, 1)) == []
  expect plan.loads == [1, 1, 0, 1]
}
