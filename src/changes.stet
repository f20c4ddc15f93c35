// What each kind of change does to the plan. What has left by `now` stands, unless a return
// corrects it, and the rest is planned again. So `now` mustn't go back from one change to the next.
import ./hindsight
import ./itinerary { Repair }
import ./loading
import ./plan { Canoe, Plan, canoes_for, has_same_canoes, is_for }
import ./route { Route, Stop }
import ./timetable { Count, Job, Timetable, Trailer, clash }

// A booking whose shortfall has changed. If no canoes are missing, an earlier flag is cleared.
pub data Flag { job: Size, missing: Int }

// A refusal says how many of the canoes could have been there.
pub type Answer = accepted(List<Flag>) | refused(possible: Size)

// Whether there's a flag, with the right number, for every booking that lost a canoe that it wants.
spec fn flags_every_loss(flags: [Flag], before: Plan, after: Plan) -> Bool {
  every job, booking in after.timetable.jobs {
    if booking.purpose is :trip(wanted) and not booking.is_canceled {
      if canoes_for(after, job) < min(wanted, canoes_for(before, job)) {
        any flag in flags {
          flag.job == job and flag.missing == wanted - canoes_for(after, job)
        }
      }
    }
  }
}

// No other booking gets out of being flagged by being dropped, canceled or made smaller.
spec fn only_changes(changed: Int, before: Plan, after: Plan) -> Bool {
  after.timetable.jobs.size == before.timetable.jobs.size
    and every index, job in before.timetable.jobs {
      index == changed or after.timetable.jobs[index] == job
    }
}

// The job is added at the end, and the others stay as they were.
spec fn adds(job: Job, before: Plan, after: Plan) -> Bool {
  after.timetable.jobs == before.timetable.jobs + [job]
}

// Puts the new plan in place of the old one, and returns the flags that this raises or clears.
fn adopt(edit plan: Plan, take next: Plan) -> List<Flag> {
  require next.loads.size >= plan.loads.size
  claim plan == old next
  claim flags_every_loss(result, old plan, old next)

  var flags = List<Flag>()
  for job in 0..plan.loads.size {
    if next.timetable.jobs[job].need() > 0 and next.loads[job] != plan.loads[job] {
      flags.push(Flag { job, missing: next.shortfall(job) })
    }
  }

  plan = next
  flags
}

fn canoes_of(plan: Plan) -> List<Canoe> {
  plan.itineraries.map(canoe => Canoe { home: canoe.home, repairs: canoe.repairs })
}

// A plan with only the jobs that have left.
fn past_of(plan: Plan, now: Moment, take timetable: Timetable, canoes: [Canoe]) -> Plan {
  claim result.timetable == old timetable, is_for(result, canoes)

  var past = Plan(timetable, canoes)
  for canoe, itinerary in plan.itineraries {
    for leg in itinerary.legs {
      // This drops a leg that a changed return has kept the canoe from starting.
      if past.timetable.jobs[leg.job].has_left(now) { _ = past.send(canoe, leg.job) }
    }
  }

  past
}

fn replanned(plan: Plan, now: Moment, take timetable: Timetable, canoes: [Canoe]) -> Plan {
  claim result.timetable == old timetable, is_for(result, canoes)

  var next = past_of(plan, now, timetable, canoes)
  loading.load_coming_jobs(edit next, now, plan.loads)
  next
}

pub fn book(edit plan: Plan, now: Moment, party: Str, canoes: Count, route: Route) -> Answer {
  require now <= route.from.time
  spec booking = (old plan).timetable.jobs.size

  // Each canoe that's promised has this very trip in its itinerary.
  claim if result is :accepted(_) {
    adds(Job { name: party, purpose: :trip(canoes), route }, old plan, plan)
      and canoes_for(plan, booking) == canoes
  }

  claim if result is :refused(_) { plan == old plan }
  claim has_same_canoes(plan, old plan)

  // Nobody else loses a canoe.
  claim every job, earlier in old plan.timetable.jobs {
    if earlier.purpose is :trip(_) { canoes_for(plan, job) >= canoes_for(old plan, job) }
  }

  var timetable = plan.timetable
  timetable.add_trip(party, canoes, route)
  next = replanned(plan, now, timetable, canoes_of(plan))
  possible = next.loads[plan.loads.size]
  if possible < canoes { return :refused(possible) }

  for job, load in plan.loads {
    if plan.timetable.jobs[job].purpose is :trip(_) and next.loads[job] < load {
      panic("the loading serves earlier bookings first")
    }
  }

  :accepted(adopt(edit plan, next))
}

pub fn add_run(
  edit plan: Plan,
  now: Moment,
  name: Str,
  trailer: Trailer,
  route: Route,
) -> List<Flag> {
  require now <= route.from.time
  spec run = Job { name, purpose: :run(trailer), route }
  claim if succeeds { adds(run, old plan, plan) } else { plan == old plan }
  claim has_same_canoes(plan, old plan)

  // It's refused just when the trailer has another run that it couldn't also make.
  claim fails == any other in old plan.timetable.jobs { clash(other, run) }

  var timetable = plan.timetable
  timetable.add_run(name, trailer, route)
  adopt(edit plan, replanned(plan, now, timetable, canoes_of(plan)))
}

// Cancels a booking or a run. Either may have been taking canoes to where another party starts.
pub fn cancel(edit plan: Plan, now: Moment, job: Size) -> List<Flag> {
  require job < plan.loads.size and not plan.timetable.jobs[job].has_left(now)
  claim flags_every_loss(result, old plan, plan), has_same_canoes(plan, old plan)
  claim only_changes(job, old plan, plan)
  claim plan.timetable.jobs[job] == Job { ..old plan.timetable.jobs[job], is_canceled: true }
  claim canoes_for(plan, job) == 0

  var timetable = plan.timetable
  timetable.cancel(job)
  adopt(edit plan, replanned(plan, now, timetable, canoes_of(plan)))
}

// A party that has left will be back, or came back, at another time or landing than was expected.
pub fn change_return(edit plan: Plan, now: Moment, trip: Size, to: Stop) -> List<Flag> {
  require trip < plan.loads.size and plan.timetable.jobs[trip].purpose is :trip(_)
  spec booked = (old plan).timetable.jobs[trip]

  // Only the end of the trip changes.
  claim plan.timetable.jobs[trip] == Job { ..booked, route: Route { from: booked.route.from, to } }
  claim flags_every_loss(result, old plan, plan), has_same_canoes(plan, old plan)
  claim only_changes(trip, old plan, plan)

  var timetable = plan.timetable
  timetable.change_return(trip, to)
  var past = past_of(plan, now, timetable, canoes_of(plan))
  hindsight.hand_out_spares(edit past, now, plan)
  adopt(edit plan, hindsight.give_back(past, now, plan))
}

// Takes a canoe out of service until it's ready. If it's already out, this changes that time.
pub fn repair(edit plan: Plan, now: Moment, canoe: Size, ready: Moment) -> List<Flag> {
  require canoe < plan.itineraries.size and now <= ready
  claim flags_every_loss(result, old plan, plan), plan.timetable == old plan.timetable
  claim plan.itineraries.size == old plan.itineraries.size
  claim every index, before in old plan.itineraries {
    plan.itineraries[index].home == before.home
      and (index == canoe or plan.itineraries[index].repairs == before.repairs)
  }

  // The canoe starts nothing from now until it's ready.
  claim every leg in plan.itineraries[canoe].legs { not (now <= leg.route.from.time < ready) }

  var canoes = canoes_of(plan)
  edit repairs = canoes[canoe].repairs
  if repairs.find_where(earlier => earlier.reported <= now < earlier.ready) is some(unfinished) {
    repairs[unfinished].ready = ready
  } else {
    repairs.push(Repair { reported: now, ready })
  }

  adopt(edit plan, replanned(plan, now, plan.timetable, canoes))
}
