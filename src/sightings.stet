// Which canoes a finding shows, and where each of them would be.
import ./itinerary { Repair }
import ./plan { Plan }
import ./route { Landing, Stop }
import ./timetable { Job }

// Where a canoe would be when a party wants it. Each job is a copy, as it stood at the finding's
// line, since a later line may change it.
pub type Whereabouts = out_on(Job) | at(landing: Landing, brought_by: Job?)

// A canoe that's at the right landing and fit to go can still be `needed_for` a later job.
pub data Sighting {
  canoe: Size,
  whereabouts: Whereabouts,
  repair: Repair? = none,
  needed_for: Job? = none,
}

fn lying_at(plan: Plan, canoe: Size, stop: Stop) -> Whereabouts {
  last_leg = plan.itineraries[canoe].last_leg_ended_by(stop.time)
  :at(stop.landing, last_leg.map(leg => plan.timetable.jobs[leg.job]))
}

fn sighting(plan: Plan, canoe: Size, wanted: Stop) -> Sighting {
  jobs = plan.timetable.jobs
  itinerary = plan.itineraries[canoe]
  place = itinerary.place(wanted.time)
  whereabouts: Whereabouts = match place {
    :under_way(leg) => :out_on(jobs[leg.job])
    :at(landing) => lying_at(plan, canoe, Stop { landing, time: wanted.time })
  }

  repair = itinerary.repair_at(wanted.time)
  could_go = place == :at(wanted.landing) and repair is none
  next_leg = if could_go { itinerary.first_leg_from(wanted.time) } else { none }
  Sighting { canoe, whereabouts, repair, needed_for: next_leg.map(leg => jobs[leg.job]) }
}

// The canoes that the old book counts at this landing, and any others that would be lying there.
pub fn counted_on(plan: Plan, start: Stop) -> List<Sighting> {
  var found = List<Sighting>()
  for canoe, itinerary in plan.itineraries {
    if itinerary.home == start.landing or itinerary.place(start.time) == :at(start.landing) {
      found.push(sighting(plan, canoe, start))
    }
  }

  found
}

// The canoes of the newest booking, as they wait for it.
pub fn waiting_for(plan: Plan, start: Stop) -> List<Sighting> {
  canoes = plan.canoes_on(plan.loads.size - 1)
  canoes.map(canoe => Sighting { canoe, whereabouts: lying_at(plan, canoe, start) })
}

// The canoes that a flagged booking was going to get, and now won't.
pub fn taken_from(job: Size, before: Plan, after: Plan) -> List<Sighting> {
  if after.loads[job] > before.loads[job] { return [] }
  remaining = after.canoes_on(job)
  start = after.timetable.jobs[job].route.from
  before.canoes_on(job)
    .filter(canoe => not remaining.has(canoe))
    .map(canoe => sighting(after, canoe, start))
}
