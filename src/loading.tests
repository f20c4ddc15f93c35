import ./command { output }
import ./helpers { baker, brule, hour, rack, route, sawbill }
import ./plan { Canoe }
import ./timetable { Timetable }

// The loads for three canoes that start at Sawbill.
fn loads(timetable: Timetable, earlier_loads: [Size] = []) -> List<Size> {
  var plan = Plan(timetable, List.filled(3, Canoe { home: sawbill }))
  load_coming_jobs(edit plan, hour(0), earlier_loads)
  plan.loads
}

test "canoes take as many runs as it needs, and no more of them ride than are wanted" {
  var timetable = Timetable()
  timetable.add_run("out", rack(), route(sawbill, 1, brule, 2))
  timetable.add_run("onward", rack(), route(brule, 2, baker, 3))
  timetable.add_run("home", rack(), route(baker, 8, sawbill, 9))
  timetable.add_trip("Olson", 1, route(baker, 3, baker, 7))
  expect loads(timetable, [2, 2, 2, 1]) == [1, 1, 0, 1]
}

test "a one-way trip saves a haul" {
  var timetable = Timetable()
  timetable.add_run("out", rack(), route(sawbill, 1, brule, 2))
  timetable.add_trip("Olson", 2, route(brule, 6, brule, 7))
  expect loads(timetable) == [2, 2]
  timetable.add_trip("Berg", 1, route(sawbill, 1, brule, 5))
  expect loads(timetable, [2, 2]) == [1, 2, 1]
}

test "the party that booked first is served first, unless it was already short" {
  var timetable = Timetable()
  timetable.add_trip("Olson", 2, route(sawbill, 3, sawbill, 7))
  timetable.add_trip("Berg", 2, route(sawbill, 1, sawbill, 5))
  expect loads(timetable, [2, 2]) == [2, 1]
  expect loads(timetable, [0, 2]) == [1, 2]
}

// K2 could as well ride jun10. A file is replayed whole, so its answers mustn't shift.
test "with nothing kept, a tie between two runs falls as it always has" {
  season = """
    landing Sawbill K1 K2
    landing Brule K3
    landing Baker
    trailer Rack 2
    on 2027-06-01 09:00
    run jun09 Rack Sawbill 2027-06-09 06:00 to Brule 2027-06-09 07:00
    run jun10 Rack Sawbill 2027-06-10 06:00 to Baker 2027-06-10 07:00
    run jun12 Rack Brule 2027-06-12 06:00 to Baker 2027-06-12 07:00
    run jun17 Rack Sawbill 2027-06-17 06:00 to Baker 2027-06-17 07:00
    book Olson 1 Baker 2027-06-10 08:00 to Baker 2027-06-10 16:00
    book Berg 1 Baker 2027-06-17 08:00 to Sawbill 2027-06-17 16:00
    book Dahl 1 Baker 2027-06-18 08:00 to Brule 2027-06-18 16:00
    book Moen 1 Brule 2027-06-07 08:00 to Sawbill 2027-06-07 16:00
    """
  expect output("trailers", [season]) == """
    jun09  Rack  Sawbill 2027-06-09 06:00  to Brule 2027-06-09 07:00  0 of 2
    jun10  Rack  Sawbill 2027-06-10 06:00  to Baker 2027-06-10 07:00  1 of 2  K1
    jun12  Rack  Brule 2027-06-12 06:00    to Baker 2027-06-12 07:00  0 of 2
    jun17  Rack  Sawbill 2027-06-17 06:00  to Baker 2027-06-17 07:00  1 of 2  K2

    """
}
