// The report of when each landing has fewer canoes lying there than it keeps.
import ./plan { Plan }
import ./route { Landing, Stop }
import ./season { Season }
import ./wording { when }

data Rack { lying: Int, kept: Int }

// A landing that has more lying there than it keeps, and how many more.
data Extra { landing: Landing, canoes: Int }

data Shortage { from: Moment, until: Moment, rack: Rack, extras: List<Extra> }

// Each landing's rack in this minute.
fn racks_at(plan: Plan, landings: Size, time: Moment) -> List<Rack> {
  keeps = plan.timetable.keeps
  var racks =
    List.filled_by(landings, landing => Rack { lying: 0, kept: keeps.at(Stop { landing, time }) })
  for canoe in plan.itineraries {
    if canoe.place(time) is :at(landing) and canoe.repair_at(time) is none {
      racks[landing].lying += 1
    }
  }

  racks
}

fn extras_on(racks: [Rack]) -> List<Extra> {
  var extras = List<Extra>()
  for landing, rack in racks {
    if rack.lying > rack.kept {
      extras.push(Extra { landing, canoes: rack.lying - rack.kept })
    }
  }

  extras
}

// Now, and each later time when a rack may change, in order. Nothing is kept after the last.
fn turning_points(plan: Plan, now: Moment) -> List<Moment> {
  var times: List<Moment> = [now]
  for job in plan.timetable.jobs { times.extend([job.route.from.time, job.route.to.time]) }
  for keep in plan.timetable.keeps.standing { times.extend([keep.from, keep.until]) }
  for canoe in plan.itineraries { times.extend(canoe.repairs.map(repair => repair.ready)) }
  times.retain(time => time >= now)
  times.sort()
  times.dedup()
  times
}

// Adds the shortage to a landing's list, or stretches the last one if it says the same.
fn note(edit noted: List<Shortage>, take next: Shortage) {
  if edit noted.last() is some(last)
      and last.until == next.from
      and last.rack == next.rack
      and last.extras == next.extras {
    last.until = next.until
  } else {
    noted.push(next)
  }
}

// Each landing's shortages, in order of time.
fn shortages(plan: Plan, landings: Size, now: Moment) -> List<List<Shortage>> {
  var found = List.filled(landings, List<Shortage>())
  times = turning_points(plan, now)
  for next in 1..times.size {
    (from, until) = (times[next - 1], times[next])
    racks = racks_at(plan, landings, from)
    extras = extras_on(racks)
    for landing, rack in racks {
      if rack.lying < rack.kept {
        note(edit found[landing], Shortage { from, until, rack, extras })
      }
    }
  }

  found
}

fn describe(season: Season, landing: Landing, shortage: Shortage) -> Text {
  Shortage { from, until, rack, extras } = shortage
  line = "{season.landings[landing]} {when(from)} to {when(until)}: {rack.lying} of {rack.kept}"
  if extras.is_empty() { return line }
  places = extras.map(extra => "{extra.canoes} at {season.landings[extra.landing]}")
  "{line} (extra: {places.join(", ")})"
}

pub fn report(season: Season, plan: Plan) -> Text {
  var text = ""
  if season.clock is some(now) {
    for landing, listed in shortages(plan, season.landings.size, now) {
      for shortage in listed { text += "{describe(season, landing, shortage)}\n" }
    }
  }

  if text.is_empty() { "No landing runs low.\n" } else { text }
}
