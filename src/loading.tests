import ./helpers { baker, brule, hour, rack, route, sawbill }
import ./plan { Canoe }
import ./timetable { Timetable }

// The loads for three canoes that start at Sawbill.
fn loads(timetable: Timetable, earlier_loads: [Size] = []) -> List<Size> {
  var plan = Plan(timetable, List.filled(3, Canoe { home: sawbill }))
  load_coming_jobs(edit plan, hour(0), earlier_loads)
  plan.loads
}

test "canoes take as many runs as it needs, and no more of them ride than are wanted" {
  var timetable = Timetable()
  timetable.add_run("out", rack(), route(sawbill, 1, brule, 2))
  timetable.add_run("onward", rack(), route(brule, 2, baker, 3))
  timetable.add_run("home", rack(), route(baker, 8, sawbill, 9))
  timetable.add_trip("Olson", 1, route(baker, 3, baker, 7))
  expect loads(timetable, [2, 2, 2, 1]) == [1, 1, 0, 1]
}

test "a one-way trip saves a haul" {
  var timetable = Timetable()
  timetable.add_run("out", rack(), route(sawbill, 1, brule, 2))
  timetable.add_trip("Olson", 2, route(brule, 6, brule, 7))
  expect loads(timetable) == [2, 2]
  timetable.add_trip("Berg", 1, route(sawbill, 1, brule, 5))
  expect loads(timetable, [2, 2]) == [1, 2, 1]
}

test "the party that booked first is served first, unless it was already short" {
  var timetable = Timetable()
  timetable.add_trip("Olson", 2, route(sawbill, 3, sawbill, 7))
  timetable.add_trip("Berg", 2, route(sawbill, 1, sawbill, 5))
  expect loads(timetable, [2, 2]) == [2, 1]
  expect loads(timetable, [0, 2]) == [1, 2]
}
