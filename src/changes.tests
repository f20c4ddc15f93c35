import ./helpers { at_sawbill, baker, brule, hour, promise, rack, route, sawbill, stop }

test "after a one-way trip, the canoes are at the other landing" {
  var plan = at_sawbill(2)
  promise(edit plan, "Olson", 2, route(sawbill, 1, brule, 5))
  expect book(edit plan, hour(0), "Berg", 1, route(sawbill, 50, sawbill, 60)) == :refused(0)
  expect book(edit plan, hour(0), "Dahl", 1, route(brule, 4, brule, 9)) == :refused(0)
  promise(edit plan, "Lund", 2, route(brule, 5, baker, 9))
}

test "a trip can't take away the canoes that a later one was promised" {
  var plan = at_sawbill(2)
  promise(edit plan, "Olson", 1, route(sawbill, 50, sawbill, 60))
  expect book(edit plan, hour(0), "Berg", 2, route(sawbill, 1, brule, 5)) == :refused(1)
  expect add_run(edit plan, hour(0), "fetch", rack(), route(brule, 6, sawbill, 7)) == []
  promise(edit plan, "Berg", 2, route(sawbill, 1, brule, 5))
}

test "a run brings no more than its trailer holds, and nothing once it has left" {
  var plan = at_sawbill(3)
  expect add_run(edit plan, hour(0), "out", rack(), route(sawbill, 1, brule, 2)) == []
  expect book(edit plan, hour(1), "Olson", 3, route(brule, 5, brule, 9)) == :refused(2)
  expect book(edit plan, hour(1), "Berg", 1, route(brule, 5, brule, 9)) == :accepted([])
  expect book(edit plan, hour(2), "Dahl", 1, route(brule, 5, brule, 9)) == :refused(0)
}

test "canceling a one-way trip flags the party that was waiting for its canoes" {
  var plan = at_sawbill(3)
  promise(edit plan, "Olson", 3, route(sawbill, 1, brule, 5))
  promise(edit plan, "Berg", 3, route(brule, 6, brule, 9))
  expect cancel(edit plan, hour(0), 0) == [Flag { job: 1, missing: 3 }]
  expect add_run(edit plan, hour(0), "out", rack(), route(sawbill, 1, brule, 2))
    == [Flag { job: 1, missing: 1 }]
  expect book(edit plan, hour(0), "Dahl", 1, route(sawbill, 2, brule, 6))
    == :accepted([Flag { job: 1, missing: 0 }])
}

test "a late return flags each booking down the line, at whatever landing" {
  var plan = at_sawbill(1)
  promise(edit plan, "Olson", 1, route(sawbill, 1, sawbill, 5))
  promise(edit plan, "Berg", 1, route(sawbill, 6, brule, 9))
  promise(edit plan, "Dahl", 1, route(brule, 10, baker, 12))
  expect change_return(edit plan, hour(4), 0, stop(sawbill, 6)) == []
  expect change_return(edit plan, hour(4), 0, stop(sawbill, 7))
    == [Flag { job: 1, missing: 1 }, Flag { job: 2, missing: 1 }]
  expect change_return(edit plan, hour(5), 0, stop(brule, 7)) == [Flag { job: 2, missing: 0 }]
}

test "a late return that misses its trailer takes the next, if there is one" {
  var plan = at_sawbill(1)
  promise(edit plan, "Olson", 1, route(sawbill, 1, brule, 5))
  _ = add_run(edit plan, hour(0), "first", rack(), route(brule, 5, sawbill, 6))
  _ = add_run(edit plan, hour(0), "last", rack(), route(brule, 8, sawbill, 9))
  promise(edit plan, "Berg", 1, route(sawbill, 10, sawbill, 12))
  expect change_return(edit plan, hour(4), 0, stop(brule, 8)) == [] and plan.loads == [1, 0, 1, 1]
  expect change_return(edit plan, hour(7), 0, stop(brule, 9)) == [Flag { job: 3, missing: 1 }]
}

test "a return that's reported after the next party was due to leave" {
  var plan = at_sawbill(2)
  promise(edit plan, "Olson", 1, route(sawbill, 1, sawbill, 5))
  promise(edit plan, "Lund", 1, route(sawbill, 1, sawbill, 6))
  promise(edit plan, "Berg", 1, route(sawbill, 7, brule, 20))
  expect plan.canoes_on(2) == [0]

  // Lund's canoe was there to stand in, until that turns out to be late too.
  expect change_return(edit plan, hour(8), 0, stop(sawbill, 9)) == [] and plan.canoes_on(2) == [1]
  expect change_return(edit plan, hour(8), 1, stop(sawbill, 9)) == [Flag { job: 2, missing: 1 }]
  expect plan.itineraries.all(canoe => canoe.place(hour(30)) == :at(sawbill))
}

test "a repair flags the party that booked last, until the canoe is mended early" {
  var plan = at_sawbill(2)
  promise(edit plan, "Olson", 1, route(sawbill, 6, sawbill, 9))
  promise(edit plan, "Berg", 1, route(sawbill, 5, sawbill, 9))
  expect repair(edit plan, hour(1), 1, hour(8)) == [Flag { job: 1, missing: 1 }]
  expect plan.canoes_on(0) == [0]
  expect repair(edit plan, hour(3), 1, hour(6)) == [Flag { job: 1, missing: 0 }]
  expect plan.itineraries[1].repairs == [Repair { reported: hour(1), ready: hour(6) }]
}

test "of two that left in the same minute, the one that was entered first takes the last canoe" {
  var plan = at_sawbill(2)
  promise(edit plan, "Olson", 1, route(sawbill, 0, sawbill, 2))
  promise(edit plan, "Lund", 1, route(sawbill, 0, sawbill, 3))
  _ = add_run(edit plan, hour(0), "out", rack(), route(sawbill, 4, brule, 5))
  promise(edit plan, "Berg", 1, route(sawbill, 4, sawbill, 20))
  promise(edit plan, "Dahl", 1, route(brule, 20, brule, 21))
  expect plan.canoes_on(2) == [0] and plan.canoes_on(3) == [1]
  expect change_return(edit plan, hour(6), 0, stop(sawbill, 5)) == [Flag { job: 3, missing: 1 }]
}

fn holding(capacity: Count) -> Trailer { Trailer { name: "Spare", capacity } }

// Of three canoes, the rack takes one to Brule for Berg and one for Dahl, at hour 1.
fn with_full_rack() -> Plan {
  var plan = at_sawbill(3)
  _ = add_run(edit plan, hour(0), "out", rack(), route(sawbill, 1, brule, 2))
  promise(edit plan, "Berg", 1, route(brule, 6, brule, 9))
  promise(edit plan, "Dahl", 1, route(brule, 5, brule, 9))
  plan
}

test "a smaller trailer flags the party that booked last, and a larger one clears it" {
  var plan = with_full_rack()
  now = hour(each(0, 1))
  expect hitch(edit plan, now, 0, holding(1)) == [Flag { job: 2, missing: 1 }]
  expect hitch(edit plan, now, 0, holding(Int.max_value())) == [Flag { job: 2, missing: 0 }]
  expect plan.loads == [2, 1, 1]
}

test "a run that has left keeps its canoes, as far as its new trailer holds them" {
  var plan = with_full_rack()
  before = copy plan

  // Dahl booked last, but by hour 20 he has left first.
  (now, short) = each((hour(2), 2), (hour(20), 1))
  expect hitch(edit plan, now, 0, holding(3)) == [] and hitch(edit plan, now, 0, holding(2)) == []
  expect plan.itineraries == before.itineraries
  expect hitch(edit plan, now, 0, holding(1)) == [Flag { job: short, missing: 1 }]
}

test "a run that has left keeps the canoes first in the file, even if others had waited longer" {
  var plan = at_sawbill(3)
  promise(edit plan, "Olson", 2, route(sawbill, 0, sawbill, 2))
  _ = add_run(edit plan, hour(0), "out", holding(3), route(sawbill, 3, brule, 4))
  promise(edit plan, "Berg", 3, route(brule, 20, brule, 21))
  expect hitch(edit plan, hour(5), 1, rack()) == [Flag { job: 2, missing: 1 }]
  expect plan.canoes_on(0) == [0, 1] and plan.canoes_on(1) == [0, 1]
}

test "a run that left full gains nothing from a larger trailer, even after a return" {
  var plan = with_full_rack()
  promise(edit plan, "Olson", 1, route(sawbill, 0, sawbill, 1))
  _ = hitch(edit plan, hour(0), 0, holding(1))
  expect hitch(edit plan, hour(2), 0, rack()) == []
  expect change_return(edit plan, hour(2), 3, stop(sawbill, 1)) == []
  expect plan.loads == [1, 1, 0, 1]
}
