// Which canoes a finding shows, and where each of them would be.
import ./itinerary { Leg, Place, Repair }
import ./plan { Plan }
import ./route { Stop }
import ./timetable { Job }

// Where a canoe would be when a party wants it, by the plan as it stood at the time of a change.
// `out_on` is the trip or run that it would be on, if any.
pub data Sighting {
  canoe: Size,
  place: Place,
  out_on: Job?,
  came_by: Leg?,
  repair: Repair?,
  next: Leg?,
}

fn sighting(plan: Plan, canoe: Size, time: Moment) -> Sighting {
  itinerary = plan.itineraries[canoe]
  place = itinerary.place(time)
  Sighting {
    canoe,
    place,
    out_on: if place is :under_way(leg) { plan.timetable.jobs[leg.job] } else { none },
    came_by: itinerary.last_leg_ended_by(time),
    repair: itinerary.repair_at(time),
    next: itinerary.first_leg_from(time),
  }
}

// The canoes that the old book counts at this landing, and any others that would be lying there.
pub fn counted_on(plan: Plan, start: Stop) -> List<Sighting> {
  all = List.filled_by(plan.itineraries.size, canoe => sighting(plan, canoe, start.time))
  all.filter(
    seen => plan.itineraries[seen.canoe].home == start.landing or seen.place == :at(start.landing)
  )
}

// The canoes of the newest booking, as they wait for it.
pub fn waiting_for(plan: Plan, start: Stop) -> List<Sighting> {
  plan.canoes_on(plan.loads.size - 1).map(canoe => Sighting {
    ..sighting(plan, canoe, start.time),
    place: :at(start.landing),
    out_on: none,
    next: none,
  })
}

// The canoes that a flagged booking was going to get, and now won't.
pub fn taken_from(job: Size, before: Plan, after: Plan) -> List<Sighting> {
  if after.loads[job] > before.loads[job] { return [] }
  remaining = after.canoes_on(job)
  start = after.timetable.jobs[job].route.from.time
  before.canoes_on(job)
    .filter(canoe => not remaining.has(canoe))
    .map(canoe => sighting(after, canoe, start))
}
