import ./helpers { baker, brule, route, sawbill }

fn rack() -> Trailer { Trailer { name: "Rack", capacity: 4 } }

fn with_morning_run() -> Timetable {
  var timetable = Timetable()
  timetable.add_run("morning", rack(), route(sawbill, 8, brule, 10))
  timetable
}

test "a trailer can't make two runs at once, or jump between landings" {
  var timetable = with_morning_run()
  clashing = each(
    route(brule, 9, baker, 11),
    route(baker, 7, sawbill, 12),
    route(baker, 10, sawbill, 11),
    route(baker, 7, brule, 8),
  )
  expect timetable.add_run("other", rack(), clashing) fails TrailerBusy { other_run: "morning" }
}

test "a trailer can drive straight on, or get to another landing empty" {
  var timetable = with_morning_run()
  expect timetable.add_run("onward", rack(), route(brule, 10, baker, 11)) succeeds
  expect timetable.add_run("early", rack(), route(baker, 5, brule, 6)) succeeds
}

test "another trailer, or a canceled run, isn't in the way" {
  var timetable = with_morning_run()
  same_time = route(sawbill, 8, brule, 10)
  expect timetable.add_run("second", Trailer { name: "Flatbed", capacity: 4 }, same_time) succeeds
  timetable.cancel(0)
  expect timetable.add_run("again", rack(), same_time) succeeds
  expect timetable.jobs.map(job => job.room()) == [0, 4, 4]
}
