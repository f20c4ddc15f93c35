// What each kind of change does to the plan. What has left by `now` stands, and the rest is planned
// again, so `now` mustn't go back from one change to the next.
import ./loading
import ./plan { Canoe, Plan, goes_on }
import ./route { Route }
import ./timetable { Count, Timetable, Trailer }

// A booking whose shortfall has changed. If no canoes are missing, an earlier flag is cleared.
pub data Flag { job: Size, missing: Int }

// A refusal says how many of the canoes could have been there.
pub type Answer = accepted(List<Flag>) | refused(possible: Size)

spec fn canoes_for(plan: Plan, job: Int) -> Int {
  plan.itineraries.count(canoe => goes_on(canoe, job))
}

// Whether there's a flag, with the right number, for every booking that lost a canoe that it wants.
spec fn flags_every_loss(flags: [Flag], before: Plan, after: Plan) -> Bool {
  every job, booking in after.timetable.jobs {
    if booking.purpose is :trip(wanted) and not booking.is_canceled {
      if canoes_for(after, job) < min(wanted, canoes_for(before, job)) {
        any flag in flags {
          flag.job == job and flag.missing == wanted - canoes_for(after, job)
        }
      }
    }
  }
}

// Puts the new plan in place of the old one, and returns the flags that this raises or clears.
fn adopt(edit plan: Plan, take next: Plan) -> List<Flag> {
  claim plan == old next

  var flags = List<Flag>()
  for job in 0..plan.loads.size {
    if next.timetable.jobs[job].need() > 0 and next.loads[job] != plan.loads[job] {
      flags.push(Flag { job, missing: next.shortfall(job) })
    }
  }

  plan = next
  flags
}

fn canoes_of(plan: Plan) -> List<Canoe> {
  plan.itineraries.map(canoe => Canoe { home: canoe.home, repairs: canoe.repairs })
}

fn replanned(plan: Plan, now: Moment, take timetable: Timetable, canoes: [Canoe]) -> Plan {
  claim result.timetable == old timetable

  var next = Plan(timetable, canoes)
  for canoe, itinerary in plan.itineraries {
    for leg in itinerary.legs {
      invariant next.timetable == old timetable

      if next.timetable.jobs[leg.job].has_left(now) { _ = next.send(canoe, leg.job) }
    }
  }

  loading.load_coming_jobs(edit next, now, plan.loads)
  next
}

pub fn book(edit plan: Plan, now: Moment, party: Str, canoes: Count, route: Route) -> Answer {
  require now <= route.from.time
  spec booking = (old plan).timetable.jobs.size

  // Each canoe that's promised has this very trip in its itinerary.
  claim if result is :accepted(_) {
    canoes_for(plan, booking) == canoes and plan.timetable.jobs[booking].route == route
  }

  claim if result is :refused(_) { plan == old plan }

  // Nobody else loses a canoe.
  claim every job, earlier in old plan.timetable.jobs {
    if earlier.purpose is :trip(_) { canoes_for(plan, job) >= canoes_for(old plan, job) }
  }

  var timetable = plan.timetable
  timetable.add_trip(party, canoes, route)
  next = replanned(plan, now, timetable, canoes_of(plan))
  possible = next.loads[plan.loads.size]
  if possible < canoes { return :refused(possible) }

  for job, load in plan.loads {
    if plan.timetable.jobs[job].purpose is :trip(_) and next.loads[job] < load {
      panic("the loading serves earlier bookings first")
    }
  }

  :accepted(adopt(edit plan, next))
}

pub fn add_run(
  edit plan: Plan,
  now: Moment,
  name: Str,
  trailer: Trailer,
  route: Route,
) -> List<Flag> {
  require now <= route.from.time

  var timetable = plan.timetable
  timetable.add_run(name, trailer, route)
  adopt(edit plan, replanned(plan, now, timetable, canoes_of(plan)))
}

// Cancels a booking or a run. Either may have been taking canoes to where another party starts.
pub fn cancel(edit plan: Plan, now: Moment, job: Size) -> List<Flag> {
  require job < plan.loads.size and not plan.timetable.jobs[job].has_left(now)
  claim flags_every_loss(result, old plan, plan)

  var timetable = plan.timetable
  timetable.cancel(job)
  adopt(edit plan, replanned(plan, now, timetable, canoes_of(plan)))
}
