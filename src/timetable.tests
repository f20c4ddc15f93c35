import ./helpers { baker, brule, route, sawbill }

fn rack() -> Trailer { Trailer { name: "Rack", capacity: 4 } }

fn with_morning_run() -> Timetable {
  var timetable = Timetable()
  timetable.add_run("morning", rack(), route(sawbill, 8, brule, 10))
  timetable
}

test "a trailer can't make two runs at once, or jump between landings" {
  var timetable = with_morning_run()
  clashing = each(
    route(brule, 9, baker, 11),
    route(baker, 7, sawbill, 12),
    route(baker, 10, sawbill, 11),
    route(baker, 7, brule, 8),
  )
  expect timetable.add_run("other", rack(), clashing) fails TrailerBusy { other_run: "morning" }
}

test "a trailer can drive straight on, or get to another landing empty" {
  var timetable = with_morning_run()
  expect timetable.add_run("onward", rack(), route(brule, 10, baker, 11)) succeeds
  expect timetable.add_run("early", rack(), route(baker, 5, brule, 6)) succeeds
}

test "another trailer, or a canceled run, isn't in the way" {
  var timetable = with_morning_run()
  same_time = route(sawbill, 8, brule, 10)
  expect timetable.add_run("second", Trailer { name: "Flatbed", capacity: 4 }, same_time) succeeds
  timetable.cancel(0)
  expect timetable.add_run("again", rack(), same_time) succeeds
  expect timetable.jobs.map(job => job.room()) == [0, 4, 4]
}

fn flatbed() -> Trailer { Trailer { name: "Flatbed", capacity: 6 } }

test "a hitch frees the old trailer and takes up the new one" {
  var timetable = with_morning_run()
  same_time = route(sawbill, 8, brule, 10)
  timetable.hitch(0, flatbed())
  expect timetable.jobs == [Job { name: "morning", purpose: :run(flatbed()), route: same_time }]
  expect timetable.add_run("other", flatbed(), same_time) fails TrailerBusy { other_run: "morning" }
  expect timetable.add_run("other", rack(), same_time) succeeds
}

test "a hitch is refused for the trailer's other runs, but not for itself or a canceled one" {
  var timetable = with_morning_run()
  timetable.add_run("other", flatbed(), route(baker, each(9, 10), sawbill, 11))
  before = copy timetable
  expect timetable.hitch(0, flatbed()) fails TrailerBusy { other_run: "other" }
  expect timetable.hitch(1, rack()) fails TrailerBusy { other_run: "morning" }
  expect timetable.hitch(0, rack()) succeeds
  expect timetable == before
  timetable.cancel(1)
  expect timetable.hitch(0, flatbed()) succeeds
}
