// The rule that a job that has left loses a canoe only if there was no other for it to take.
// `before` is the plan as it stood before the change. A canoe that the job no longer has room for
// doesn't count as lost.
import ./itinerary { is_left_behind, is_saved_for_later }
import ./plan { Plan }

pub spec fn has_lost(now: Moment, before: Plan, after: Plan, job: Int) -> Bool {
  after.timetable.jobs.get(job) is some(found)
    and found.has_left(now)
    and before.loads.get(job) is some(had)
    and after.loads[job] < min(had, found.room())
}

pub spec fn empties_rack(plan: Plan, job: Size) -> Bool {
  plan.timetable.jobs.get(job) is some(found)
    and every canoe in plan.itineraries { not is_left_behind(canoe, job, found.route.from) }
}

pub spec fn keeps_its_turn(plan: Plan, job: Size) -> Bool {
  plan.timetable.jobs.get(job) is some(found)
    and every canoe in plan.itineraries { not is_saved_for_later(canoe, job, found.route.from) }
}

pub spec fn only_forced_losses(now: Moment, before: Plan, after: Plan) -> Bool {
  every job: Size {
    if has_lost(now, before, after, job) { empties_rack(after, job) }
  }
}

// Whether every needless loss can be made up without taking a canoe off a job.
pub spec fn can_be_made_up(now: Moment, before: Plan, past: Plan) -> Bool {
  every job: Size {
    if has_lost(now, before, past, job) { keeps_its_turn(past, job) }
  }
}

pub fn has_needless_loss(now: Moment, before: Plan, after: Plan) -> Bool {
  claim result == not only_forced_losses(now, before, after)

  for index, job in after.timetable.jobs {
    if not job.has_left(now) or after.loads[index] >= min(before.loads[index], job.room()) {
      continue
    }

    if after.itineraries.any(canoe => canoe.stays_behind(index, job.route.from)) { return true }
  }

  false
}
