// What each kind of change does to the plan. What has left by `now` stands, unless the change
// corrects it, and the rest is planned again. So `now` mustn't go back from one change to the next.
import ./fairness {
  costs_nobody, keeps_past, keeps_promises, no_party_loses, no_run_gains, only_forced_losses,
  only_unloads, promises,
}
import ./giving_back { give_back }
import ./hindsight
import ./itinerary { Repair, is_in_repair }
import ./keeps { Keep, overrules }
import ./plan { Plan, canoes_for, goes_on, has_same_canoes, is_booking, missing }
import ./replan
import ./route { Route, Stop }
import ./timetable { Count, Job, Trailer, clash }

// A booking whose shortfall has changed. If no canoes are missing, an earlier flag is cleared.
pub data Flag { job: Size, missing: Int }

// A refusal says how many of the canoes could have been there.
pub type Answer = accepted(List<Flag>) | refused(possible: Size)

// Whether the flags are just those of the bookings whose number of canoes has changed, up or down.
pub spec fn flags_each_change(flags: [Flag], before: Plan, after: Plan) -> Bool {
  every flag in flags { is_news(flag, before, after) }
    and every job in 0..before.timetable.jobs.size {
      if has_changed(job, before, after) {
        any flag in flags { flag.job == job }
      }
    }
}

spec fn is_news(flag: Flag, before: Plan, after: Plan) -> Bool {
  has_changed(flag.job, before, after) and flag.missing == missing(after, flag.job)
}

pub spec fn has_changed(job: Int, before: Plan, after: Plan) -> Bool {
  job < before.timetable.jobs.size
    and is_booking(after, job)
    and canoes_for(after, job) != canoes_for(before, job)
}

// No other booking gets out of being flagged by being dropped, canceled or made smaller.
spec fn only_changes(changed: Int, before: Plan, after: Plan) -> Bool {
  after.timetable.jobs.size == before.timetable.jobs.size
    and after.timetable.keeps == before.timetable.keeps
    and every index, job in before.timetable.jobs {
      index == changed or after.timetable.jobs[index] == job
    }
}

// The job is added at the end, and the others stay as they were.
pub spec fn adds(job: Job, before: Plan, after: Plan) -> Bool {
  after.timetable.jobs == before.timetable.jobs + [job]
    and after.timetable.keeps == before.timetable.keeps
}

// The job is canceled and has no canoes, and the others stay as they were.
pub spec fn cancels(job: Int, before: Plan, after: Plan) -> Bool {
  only_changes(job, before, after)
    and before.timetable.jobs.get(job) is some(planned)
    and after.timetable.jobs[job] == Job { ..planned, is_canceled: true }
    and canoes_for(after, job) == 0
}

// The trip ends at this stop, and the rest of it and the other jobs stay as they were.
pub spec fn moves_end(trip: Int, to: Stop, before: Plan, after: Plan) -> Bool {
  only_changes(trip, before, after)
    and before.timetable.jobs.get(trip) is some(booked)
    and booked.route.from.time < to.time
    and after.timetable.jobs[trip] == Job { ..booked, route: Route { from: booked.route.from, to } }
}

// The run has this trailer, and the rest of it and the other jobs stay as they were.
pub spec fn hitches(run: Int, trailer: Trailer, before: Plan, after: Plan) -> Bool {
  only_changes(run, before, after)
    and before.timetable.jobs.get(run) is some(planned)
    and after.timetable.jobs[run] == Job { ..planned, purpose: :run(trailer) }
}

// Puts the new plan in place of the old one, and returns the flags that this raises or clears.
fn adopt(edit plan: Plan, take next: Plan) -> List<Flag> {
  require next.loads.size >= plan.loads.size
  claim plan == old next
  claim flags_each_change(result, old plan, old next)

  var flags = List<Flag>()
  for job in 0..plan.loads.size {
    if next.timetable.jobs[job].need() > 0 and next.loads[job] != plan.loads[job] {
      flags.push(Flag { job, missing: next.shortfall(job) })
    }
  }

  plan = next
  flags
}

pub fn book(edit plan: Plan, now: Moment, party: Str, canoes: Count, route: Route) -> Answer {
  require now <= route.from.time
  spec booking = (old plan).timetable.jobs.size

  // Each canoe that's promised has this very trip in its itinerary.
  claim if result is :accepted(_) {
    adds(Job { name: party, purpose: :trip(canoes), route }, old plan, plan)
      and canoes_for(plan, booking) == canoes
  }

  claim if result is :accepted(flags) { flags_each_change(flags, old plan, plan) }
  claim if result is :refused(possible) { plan == old plan and possible < canoes }
  claim has_same_canoes(plan, old plan), keeps_past(now, old plan, plan)
  claim no_party_loses(old plan, plan)

  var timetable = plan.timetable
  timetable.add_trip(party, canoes, route)
  next = replan.from_now(plan, now, timetable, plan.canoes())
  possible = next.loads[plan.loads.size]
  if possible < canoes { return :refused(possible) }
  if not costs_nobody(next, promises(plan)) { panic("the loading serves earlier bookings first") }
  :accepted(adopt(edit plan, next))
}

pub fn add_run(
  edit plan: Plan,
  now: Moment,
  name: Str,
  trailer: Trailer,
  route: Route,
) -> List<Flag> {
  require now <= route.from.time
  spec run = Job { name, purpose: :run(trailer), route }
  claim if succeeds { adds(run, old plan, plan) } else { plan == old plan }
  claim if succeeds { flags_each_change(result, old plan, plan) }
  claim has_same_canoes(plan, old plan), keeps_past(now, old plan, plan)

  // It's refused just when the trailer has another run that it couldn't also make.
  claim fails == any other in old plan.timetable.jobs { clash(other, run) }

  var timetable = plan.timetable
  timetable.add_run(name, trailer, route)
  adopt(edit plan, replan.from_now(plan, now, timetable, plan.canoes()))
}

// Sends a run with another trailer. One that has left keeps as many of its canoes as fit.
pub fn hitch(edit plan: Plan, now: Moment, run: Size, trailer: Trailer) -> List<Flag> {
  require run < plan.loads.size and plan.timetable.jobs[run].purpose is :run(_)
  spec planned = (old plan).timetable.jobs[run]
  claim if succeeds { hitches(run, trailer, old plan, plan) } else { plan == old plan }
  claim if succeeds { flags_each_change(result, old plan, plan) }
  claim if succeeds { only_unloads(run, now, old plan, plan) }
  claim has_same_canoes(plan, old plan)

  // Unless the run has left with more than the trailer holds, what has left has just what it had.
  claim if now <= planned.route.from.time or canoes_for(old plan, run) <= trailer.capacity {
    every index, job in old plan.timetable.jobs {
      if job.route.from.time < now { canoes_for(plan, index) == canoes_for(old plan, index) }
    }
  }

  // A trailer that's no smaller costs no party a canoe.
  claim if planned.purpose is :run(last) and trailer.capacity >= last.capacity {
    no_party_loses(old plan, plan)
  }

  // It's refused just when the trailer has another run that it couldn't also make.
  claim fails == any index, other in old plan.timetable.jobs {
    index != run and clash(other, Job { ..planned, purpose: :run(trailer) })
  }

  var timetable = plan.timetable
  timetable.hitch(run, trailer)
  next = replan.from_departure(plan, now, run, timetable)
  if trailer.capacity >= plan.timetable.jobs[run].room()
      and not costs_nobody(next, promises(plan)) {
    panic("the earlier loads still fit")
  }

  adopt(edit plan, next)
}

// Whether the line is on record, and each party, and each run that has left, has as many canoes as
// it had.
pub spec fn only_restocks(wish: Keep, now: Moment, before: Plan, after: Plan) -> Bool {
  overrules(wish, before.timetable.keeps, after.timetable.keeps)
    and after.timetable.jobs == before.timetable.jobs
    and every index, job in before.timetable.jobs {
      if job.purpose is :trip(_) or job.route.from.time < now {
        canoes_for(after, index) == canoes_for(before, index)
      }
    }
}

// Asks for canoes to be kept at a landing. That only changes what the coming runs carry.
pub fn keep(edit plan: Plan, now: Moment, wish: Keep) {
  claim only_restocks(wish, now, old plan, plan)
  claim has_same_canoes(plan, old plan), keeps_past(now, old plan, plan)

  var timetable = plan.timetable
  timetable.add_keep(wish)
  next = replan.from_now(plan, now, timetable, plan.canoes())
  if not adopt(edit plan, next).is_empty() { panic("the parties already had all they could get") }
}

// Cancels a booking or a run. Either may have been taking canoes to where another party starts.
// A run that's canceled after its time never went, and its canoes stayed where they were.
pub fn cancel(edit plan: Plan, now: Moment, job: Size) -> List<Flag> {
  require job < plan.loads.size
  require plan.timetable.jobs[job].purpose is :run(_) or not plan.timetable.jobs[job].has_left(now)
  claim flags_each_change(result, old plan, plan), has_same_canoes(plan, old plan)
  claim cancels(job, old plan, plan), only_unloads(job, now, old plan, plan)

  var timetable = plan.timetable
  timetable.cancel(job)
  adopt(edit plan, replan.from_departure(plan, now, job, timetable))
}

// A party that has left will be back, or came back, at another time or landing than was expected.
pub fn change_return(edit plan: Plan, now: Moment, trip: Size, to: Stop) -> List<Flag> {
  require trip < plan.loads.size and plan.timetable.jobs[trip].purpose is :trip(_)
  spec booked = (old plan).timetable.jobs[trip]
  claim moves_end(trip, to, old plan, plan)
  claim flags_each_change(result, old plan, plan), has_same_canoes(plan, old plan)

  // The party keeps the very canoes that it left with, as does each job that left before it was
  // due.
  claim every index, canoe in old plan.itineraries {
    if booked.has_left(now) and goes_on(canoe, trip) { goes_on(plan.itineraries[index], trip) }
  }

  claim keeps_past(min(now, booked.route.to.time), old plan, plan)

  // Of the rest that have left, no run gains a canoe, and nothing loses one if another was there.
  claim no_run_gains(now, old plan, plan)
  claim only_forced_losses(now, old plan, plan)

  // No party loses a canoe that it would have kept if none had been given back.
  claim keeps_promises(
    old plan,
    hindsight.plan_after(
      replan.past_from_due_time(old plan, now, trip, plan.timetable),
      now,
      old plan,
    ),
    plan,
  )

  var timetable = plan.timetable
  timetable.change_return(trip, to)
  adopt(edit plan, give_back(replan.past_from_due_time(plan, now, trip, timetable), now, plan))
}

// Takes a canoe out of service until it's ready. If it's already out, this changes that time.
pub fn repair(edit plan: Plan, now: Moment, canoe: Size, ready: Moment) -> List<Flag> {
  require canoe < plan.itineraries.size and now <= ready
  claim flags_each_change(result, old plan, plan), plan.timetable == old plan.timetable
  claim plan.itineraries.size == old plan.itineraries.size, keeps_past(now, old plan, plan)
  claim every index, before in old plan.itineraries {
    plan.itineraries[index].home == before.home
      and (index == canoe or plan.itineraries[index].repairs == before.repairs)
  }

  // The canoe starts nothing from now until it's ready.
  claim every leg in plan.itineraries[canoe].legs { not (now <= leg.route.from.time < ready) }

  // The repair is on record, so that later changes heed it, and earlier repairs still are.
  claim every time: Moment {
    if time < ready {
      is_in_repair(plan.itineraries[canoe], time)
        == (now <= time or is_in_repair((old plan).itineraries[canoe], time))
    }
  }

  var canoes = plan.canoes()
  edit repairs = canoes[canoe].repairs
  if repairs.find_where(earlier => earlier.reported <= now < earlier.ready) is some(unfinished) {
    repairs[unfinished].ready = ready
  } else {
    repairs.push(Repair { reported: now, ready })
  }

  adopt(edit plan, replan.from_now(plan, now, plan.timetable, canoes))
}
