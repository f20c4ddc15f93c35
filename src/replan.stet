// Rebuilds the plan after a change. What left before some minute stands, and each of the three
// ways is named for that minute: now, a run's departure, or the time that a party was due back.
import ./fairness { can_be_made_up, keeps_past, no_run_gains, only_unloads }
import ./hindsight
import ./itinerary { Itinerary }
import ./plan { Canoe, Plan, canoes_for, goes_on, has_no_more, has_same_canoes, is_for }
import ./timetable { Timetable }
import ./loading

// Whether the timetable and the canoes only differ from the plan's in what happens from this time.
spec fn agrees_until(time: Moment, plan: Plan, timetable: Timetable, canoes: [Canoe]) -> Bool {
  timetable.jobs.size >= plan.timetable.jobs.size
    and canoes.size == plan.itineraries.size
    and every index, job in plan.timetable.jobs {
      if job.route.from.time < time {
        timetable.jobs[index].room() >= plan.loads[index]
          and timetable.jobs[index].route.from == job.route.from
          and (timetable.jobs[index].route.to == job.route.to or time <= job.route.to.time)
      }
    }
    and every index, canoe in plan.itineraries {
      canoes[index].home == canoe.home and every leg in canoe.legs {
        every repair in canoes[index].repairs {
          not (repair.reported <= leg.route.from.time < min(repair.ready, time))
        }
      }
    }
}

// Whether `again` has only jobs that `first` had, and all of those that left before this time.
spec fn is_redone(time: Moment, first: Itinerary, again: Itinerary) -> Bool {
  every leg in again.legs { goes_on(first, leg.job) } and every leg in first.legs {
    if leg.route.from.time < time { goes_on(again, leg.job) }
  }
}

// A plan with only the jobs that left before `settled`, which is as far as the change reaches back.
fn past_of(plan: Plan, settled: Moment, take timetable: Timetable, canoes: [Canoe]) -> Plan {
  proved require agrees_until(settled, plan, timetable, canoes)
  claim result.timetable == old timetable, is_for(result, canoes)
  claim keeps_past(settled, plan, result)
  claim every canoe in result.itineraries {
    every leg in canoe.legs { leg.route.from.time < settled }
  }

  claim every index, job in plan.timetable.jobs {
    if job.has_left(settled) { canoes_for(result, index) >= canoes_for(plan, index) }
  }

  claim every job in 0..result.loads.size { canoes_for(result, job) <= canoes_for(plan, job) } by {
    has_no_more(result.itineraries, plan.itineraries, job)
  }

  var past = Plan(timetable, canoes)
  for canoe, itinerary in plan.itineraries {
    invariant every later in canoe..canoes.size { past.itineraries[later].legs.is_empty() }

    // The canoes are sent one at a time, and those that are done have their settled legs again.
    invariant every done in 0..canoe {
      is_redone(settled, plan.itineraries[done], past.itineraries[done])
    }

    for count, leg in itinerary.legs {
      invariant every done in 0..canoe {
        is_redone(settled, plan.itineraries[done], past.itineraries[done])
      }

      invariant every sent in past.itineraries[canoe].legs { goes_on(itinerary, sent.job) }
      invariant every index in 0..count {
        if itinerary.legs[index].route.from.time < settled {
          index < past.itineraries[canoe].legs.size
            and past.itineraries[canoe].legs[index].job == itinerary.legs[index].job
        }
      }

      invariant past.itineraries[canoe].legs.size <= count

      // A settled leg can be sent: the canoe has come the same way, and no other has its place.
      prove if leg.route.from.time < settled {
        past.loads[leg.job] < past.timetable.jobs[leg.job].room()
          and past.itineraries[canoe].can_start(leg.route.from)
      } by {
        prove past.itineraries[canoe].legs.size == count
        prove not goes_on(past.itineraries[canoe], leg.job)
        has_no_more(past.itineraries, plan.itineraries, leg.job)
      }

      if past.timetable.jobs[leg.job].has_left(settled) { _ = past.send(canoe, leg.job) }
    }
  }

  past
}

// The whole plan, after a change that touches nothing that has left.
pub fn from_now(plan: Plan, now: Moment, take timetable: Timetable, canoes: [Canoe]) -> Plan {
  proved require agrees_until(now, plan, timetable, canoes)
  claim result.timetable == old timetable, is_for(result, canoes)
  claim keeps_past(now, plan, result)
  claim every index, job in plan.timetable.jobs {
    if job.has_left(now) { result.loads[index] == plan.loads[index] }
  }

  var next = past_of(plan, now, timetable, canoes)
  loading.load_coming_jobs(edit next, now, plan.loads)
  next
}

// The whole plan, after a change to this job's room. It only reaches back to the job's departure
// if the job has left with more canoes than now fit.
pub fn from_departure(plan: Plan, now: Moment, job: Size, take timetable: Timetable) -> Plan {
  require job < plan.loads.size
  proved require timetable.jobs.size == plan.timetable.jobs.size
  proved require every index, planned in plan.timetable.jobs {
    timetable.jobs[index].route == planned.route
      and (index == job or timetable.jobs[index] == planned)
  }

  claim result.timetable == old timetable, has_same_canoes(result, plan)
  claim only_unloads(job, now, plan, result)

  changed = timetable.jobs[job]
  settled = if plan.loads[job] > changed.room() { min(now, changed.route.from.time) } else { now }
  hindsight.plan_after(past_of(plan, settled, timetable, plan.canoes()), now, plan)
}

// Only what has left, after a return moves the end of this trip. No canoe has been given back yet.
pub fn past_from_due_time(plan: Plan, now: Moment, trip: Size, take timetable: Timetable) -> Plan {
  require trip < plan.loads.size
  proved require timetable.jobs.size == plan.timetable.jobs.size
  proved require every index, booked in plan.timetable.jobs {
    timetable.jobs[index].room() == booked.room()
      and timetable.jobs[index].route.from == booked.route.from
      and (index == trip or timetable.jobs[index] == booked)
  }

  claim result.timetable == old timetable, has_same_canoes(result, plan)
  claim no_run_gains(now, plan, result)
  claim can_be_made_up(now, plan, result)
  claim keeps_past(min(now, plan.timetable.jobs[trip].route.to.time), plan, result)

  settled = min(now, plan.timetable.jobs[trip].route.to.time)
  var past = past_of(plan, settled, timetable, plan.canoes())
  hindsight.serve_again(edit past, now, plan)
  past
}
