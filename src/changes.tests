import ./helpers { baker, brule, hour, route, sawbill }

fn rack() -> Trailer { Trailer { name: "Rack", capacity: 2 } }

fn at_sawbill(canoes: Size) -> Plan {
  Plan(Timetable(), List.filled(canoes, Canoe { home: sawbill }))
}

// Books at hour 0, and expects that to go through with no flags.
fn promise(edit plan: Plan, party: Str, canoes: Count, trip: Route) {
  expect book(edit plan, hour(0), party, canoes, trip) == :accepted([])
}

test "after a one-way trip, the canoes are at the other landing" {
  var plan = at_sawbill(2)
  promise(edit plan, "Olson", 2, route(sawbill, 1, brule, 5))
  expect book(edit plan, hour(0), "Berg", 1, route(sawbill, 50, sawbill, 60)) == :refused(0)
  expect book(edit plan, hour(0), "Dahl", 1, route(brule, 4, brule, 9)) == :refused(0)
  promise(edit plan, "Lund", 2, route(brule, 5, baker, 9))
}

test "a trip can't take away the canoes that a later one was promised" {
  var plan = at_sawbill(2)
  promise(edit plan, "Olson", 1, route(sawbill, 50, sawbill, 60))
  expect book(edit plan, hour(0), "Berg", 2, route(sawbill, 1, brule, 5)) == :refused(1)
  expect add_run(edit plan, hour(0), "fetch", rack(), route(brule, 6, sawbill, 7)) == []
  promise(edit plan, "Berg", 2, route(sawbill, 1, brule, 5))
}

test "a run brings no more than its trailer holds, and nothing once it has left" {
  var plan = at_sawbill(3)
  expect add_run(edit plan, hour(0), "out", rack(), route(sawbill, 1, brule, 2)) == []
  expect book(edit plan, hour(1), "Olson", 3, route(brule, 5, brule, 9)) == :refused(2)
  expect book(edit plan, hour(1), "Berg", 1, route(brule, 5, brule, 9)) == :accepted([])
  expect book(edit plan, hour(2), "Dahl", 1, route(brule, 5, brule, 9)) == :refused(0)
}

test "canceling a one-way trip flags the party that was waiting for its canoes" {
  var plan = at_sawbill(3)
  promise(edit plan, "Olson", 3, route(sawbill, 1, brule, 5))
  promise(edit plan, "Berg", 3, route(brule, 6, brule, 9))
  expect cancel(edit plan, hour(0), 0) == [Flag { job: 1, missing: 3 }]
  expect add_run(edit plan, hour(0), "out", rack(), route(sawbill, 1, brule, 2))
    == [Flag { job: 1, missing: 1 }]
  expect book(edit plan, hour(0), "Dahl", 1, route(sawbill, 2, brule, 6))
    == :accepted([Flag { job: 1, missing: 0 }])
}
