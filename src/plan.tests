import ./helpers { brule, route, sawbill }

// Three canoes at Sawbill, a run to Brule that holds two, and a party that wants three there.
fn empty_plan() -> Plan {
  var timetable = Timetable()
  timetable.add_run("run", Trailer { name: "Rack", capacity: 2 }, route(sawbill, 1, brule, 2))
  timetable.add_trip("Olson", 3, route(brule, 2, sawbill, 5))
  timetable.add_trip("Berg", 1, route(sawbill, 6, sawbill, 7))
  Plan(timetable, List.filled(3, Canoe { home: sawbill }))
}

test "a canoe can't be sent from the wrong landing, twice, or on a full trailer" {
  var plan = empty_plan()
  expect not plan.send(0, 1)
  expect plan.send(0, 0) and not plan.send(0, 0)
  expect plan.send(2, 0) and not plan.send(1, 0)
  expect plan.canoes_on(0) == [0, 2] and plan.loads == [2, 0, 0]
}

test "a booking gets the canoes that are there, and is short of the rest" {
  var plan = empty_plan()
  plan.fill(0, 3)
  plan.fill(1, 3)
  expect plan.canoes_on(1) == [0, 1]
  expect plan.shortfall(0) == 0 and plan.shortfall(1) == 1
}

test "the canoe that has waited longest goes first" {
  var plan = empty_plan()
  plan.fill(0, 2)
  plan.fill(1, 2)
  plan.fill(2, 1)
  expect plan.canoes_on(2) == [2]
}
