import ./helpers { brule, hour, route, sawbill, stop }

fn one_way() -> Leg { Leg { job: 0, route: route(sawbill, 2, brule, 5) } }

test "a canoe can only leave from where it is, once it's there" {
  var canoe = Itinerary(sawbill)
  expect not canoe.add(Leg { job: 1, route: route(brule, 0, sawbill, 1) })
  expect canoe.add(one_way())
  expect not canoe.can_start(stop(sawbill, 9)) and not canoe.can_start(stop(brule, 4))
  expect canoe.can_start(stop(brule, 5))
}

test "a canoe's place follows its legs" {
  var canoe = Itinerary(sawbill)
  expect canoe.add(one_way())
  expect canoe.place(hour(1)) == :at(sawbill) and canoe.place(hour(5)) == :at(brule)
  expect canoe.place(hour(each(2..5))) == :under_way(one_way())
}

test "a canoe that's damaged on a trip finishes it, and then waits" {
  var canoe = Itinerary(sawbill, [Repair { reported: hour(3), ready: hour(8) }])
  expect canoe.add(one_way())
  expect canoe.next_free(hour(3)) == stop(brule, 8) and canoe.next_free(hour(9)) == stop(brule, 9)
  expect not canoe.can_start(stop(brule, 7)) and canoe.can_start(stop(brule, 8))
}
