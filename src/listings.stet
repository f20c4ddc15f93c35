// The plan as it stands after the last change, for the dock, the drivers and the front desk.
import unicode
import ./itinerary { Itinerary, Repair }
import ./outcome { Outcome }
import ./plan { Plan }
import ./route { Route, Stop }
import ./season { Season }
import ./wording { when }

fn span(season: Season, route: Route) -> List<Text> {
  [wording.stop(season, route.from), "to {wording.stop(season, route.to)}"]
}

fn indented_table(rows: [List<Text>]) -> Text {
  unicode.format_table(rows.map(row => [""] + row), [])
}

// Where and when the work is done. It's none if the canoe doesn't land before it's due to be ready.
fn time_in_repair(canoe: Itinerary, repair: Repair) -> Route? {
  from = match canoe.place(repair.reported) {
    :at(landing) => Stop { landing, time: repair.reported }
    :under_way(leg) => leg.route.to
  }

  if from.time < repair.ready {
    Route { from, to: Stop { ..from, time: repair.ready } }
  } else {
    none
  }
}

fn stretches(plan: Plan, canoe: Itinerary) -> List<(Route, Text)> {
  var found = List<(Route, Text)>()
  for leg in canoe.legs {
    job = plan.timetable.jobs[leg.job]
    found.push(
      (
        leg.route,
        match job.purpose {
          :trip(_) => "with {job.name}"
          :run(trailer) => "on {trailer.name} for run {job.name}"
        },
      )
    )
  }

  for repair in canoe.repairs {
    if time_in_repair(canoe, repair) is some(route) { found.push((route, "in repair")) }
  }

  found.sort_by(((route, _)) => route.from.time)
  found
}

pub fn itineraries(season: Season, plan: Plan) -> Text {
  var text = ""
  for index, canoe in plan.itineraries {
    text += "{season.boats[index].name} starts at {season.landings[canoe.home]}"
    text += " and ends at {season.landings[canoe.last_landing()]}\n"
    text += indented_table(
      stretches(plan, canoe).map(((route, what)) => span(season, route) + [what])
    )
  }

  text
}

pub fn trailer_runs(season: Season, plan: Plan) -> Text {
  var rows = List<(Moment, List<Text>)>()
  for index, job in plan.timetable.jobs {
    :run(trailer) = job.purpose else continue
    if job.is_canceled { continue }
    load = [
      "{plan.loads[index]} of {trailer.capacity}",
      wording.canoe_names(season, plan.canoes_on(index)),
    ]
    rows.push((job.route.from.time, [job.name, trailer.name] + span(season, job.route) + load))
  }

  unicode.format_table(rows.sorted_by(row => row.0).map(row => row.1), [])
}

// The bookings come from the Python book, and only their canoes from the plan.
pub fn bookings(season: Season, outcome: Outcome) -> Text {
  var rows = List<List<Text>>()
  for booking in outcome.bookings.sorted_by(booking => booking.start) {
    job = outcome.plan.timetable.find(booking.party)
      else panic("the book only has accepted bookings")
    canoes = outcome.plan.canoes_on(job)
    flag = if canoes.size < booking.canoes { ", FLAGGED" } else { "" }
    rows.push([
      booking.party,
      "{booking.put_in} {when(booking.start)}",
      "to {booking.take_out} {when(booking.end)}",
      "{canoes.size} of {booking.canoes}{flag}",
      wording.canoe_names(season, canoes),
    ])
  }

  unicode.format_table(rows, [])
}
