// The rules for who may gain or lose a canoe when the plan changes. `before` is the plan as it
// stood before the change. Where a rule has to be checked as the program runs, the check is a
// function of its own, which is proved to agree with the rule.
import ./itinerary { is_left_behind, is_saved_for_later }
import ./plan { Plan, canoes_for, goes_on }

// Whether each canoe still goes on every job that left with it before this time.
pub spec fn keeps_past(time: Moment, before: Plan, after: Plan) -> Bool {
  after.itineraries.size == before.itineraries.size and every index, canoe in before.itineraries {
    every leg in canoe.legs {
      if leg.route.from.time < time { goes_on(after.itineraries[index], leg.job) }
    }
  }
}

// Whether no run that has left has more canoes than it had.
pub spec fn no_run_gains(now: Moment, before: Plan, after: Plan) -> Bool {
  after.loads.size == before.loads.size and every index, job in after.timetable.jobs {
    if job.purpose is :run(_) and job.has_left(now) { after.loads[index] <= before.loads[index] }
  }
}

// Whether no party or run that has left has more canoes than it had.
pub spec fn nothing_gains(now: Moment, before: Plan, after: Plan) -> Bool {
  after.loads.size == before.loads.size and every index, job in after.timetable.jobs {
    if job.has_left(now) { after.loads[index] <= before.loads[index] }
  }
}

// A canoe that the job no longer has room for doesn't count as lost.
pub spec fn has_lost(now: Moment, before: Plan, after: Plan, job: Int) -> Bool {
  after.timetable.jobs.get(job) is some(found)
    and found.has_left(now)
    and before.loads.get(job) is some(had)
    and after.loads[job] < min(had, found.room())
}

pub spec fn empties_rack(plan: Plan, job: Size) -> Bool {
  plan.timetable.jobs.get(job) is some(found)
    and every canoe in plan.itineraries { not is_left_behind(canoe, job, found.route.from) }
}

pub spec fn keeps_its_turn(plan: Plan, job: Size) -> Bool {
  plan.timetable.jobs.get(job) is some(found)
    and every canoe in plan.itineraries { not is_saved_for_later(canoe, job, found.route.from) }
}

// Whether a job that has left only loses a canoe if there was no other for it to take.
pub spec fn only_forced_losses(now: Moment, before: Plan, after: Plan) -> Bool {
  every job: Size {
    if has_lost(now, before, after, job) { empties_rack(after, job) }
  }
}

// Whether every needless loss can be made up without taking a canoe off a job.
pub spec fn can_be_made_up(now: Moment, before: Plan, past: Plan) -> Bool {
  every job: Size {
    if has_lost(now, before, past, job) { keeps_its_turn(past, job) }
  }
}

pub fn has_needless_loss(now: Moment, before: Plan, after: Plan) -> Bool {
  claim result == not only_forced_losses(now, before, after)

  for index, job in after.timetable.jobs {
    if not job.has_left(now) or after.loads[index] >= min(before.loads[index], job.room()) {
      continue
    }

    if after.itineraries.any(canoe => canoe.stays_behind(index, job.route.from)) { return true }
  }

  false
}

// Whether a change to this job's room upsets what has left no more than it has to. What left before
// the job keeps its canoes, and so does the rest if the job's still fit. Nothing that has left
// gains a canoe, or loses one if another was there.
pub spec fn only_unloads(job: Size, now: Moment, before: Plan, after: Plan) -> Bool {
  after.timetable.jobs.get(job) is some(changed)
    and nothing_gains(now, before, after)
    and only_forced_losses(now, before, after)
    and keeps_past(min(now, changed.route.from.time), before, after)
    and (canoes_for(before, job) > changed.room() or keeps_past(now, before, after))
}

// Whether each party has at least as many canoes as it had.
pub spec fn no_party_loses(before: Plan, after: Plan) -> Bool {
  every job, booking in before.timetable.jobs {
    if booking.purpose is :trip(_) { canoes_for(after, job) >= canoes_for(before, job) }
  }
}

// Whether `next` leaves each party the canoes that it had before the change and keeps in `plan`.
pub spec fn keeps_promises(before: Plan, plan: Plan, next: Plan) -> Bool {
  every job, booking in before.timetable.jobs {
    if booking.purpose is :trip(_) {
      canoes_for(next, job) >= min(canoes_for(before, job), canoes_for(plan, job))
    }
  }
}

// Whether each job has at least the number of canoes that it's owed.
pub spec fn provides(plan: Plan, owed: [Int]) -> Bool {
  every job, canoes in owed { canoes_for(plan, job) >= canoes }
}

pub fn costs_nobody(plan: Plan, owed: [Int]) -> Bool {
  claim result == provides(plan, owed)

  for job, canoes in owed {
    if plan.loads[job] < canoes { return false }
  }

  true
}

// How many canoes each job is promised. A party is promised those that it has, and a run none.
pub fn promises(plan: Plan) -> List<Int> {
  claim every after: Plan { provides(after, result) == no_party_loses(plan, after) }

  jobs = plan.timetable.jobs
  List.filled_by(jobs.size, job => if jobs[job].purpose is :trip(_) { plan.loads[job] } else { 0 })
}
