// Serves the parties and runs that have left again, after a change that's entered after the fact.
//
// A `past` is a plan with only the jobs that have left. `before` is the whole plan as it stood
// before the change.
import ./fairness {
  can_be_made_up, empties_rack, has_lost, keeps_its_turn, no_run_gains, nothing_gains,
  only_forced_losses,
}
import ./itinerary { Itinerary }
import ./loading
import ./plan { Plan, builds_on, has_same_canoes, leaves_no_more_behind, saves_no_more }

// A party is short of what it booked, and a run of what it had.
pub fn is_short(past: Plan, job: Size, before: Plan) -> Bool {
  past.shortfall(job) > 0 or past.loads[job] < before.loads[job]
}

spec fn is_in_turn(plan: Plan, job: Int, next: Int) -> Bool {
  plan.timetable.jobs.get(job) is some(first)
    and plan.timetable.jobs.get(next) is some(second)
    and (first.route.from.time, job) <= (second.route.from.time, next)
}

// The jobs that left short of canoes, in the order that they left, and then that they were entered.
pub fn left_short(past: Plan, now: Moment, before: Plan) -> List<Size> {
  claim every job: Size {
    if has_lost(now, before, past, job) { result.has(job) }
  }

  claim every j in 0..result.size {
    every i in 0..j { is_in_turn(past, result[i], result[j]) }
  }

  var jobs = List<Size>()
  for index, job in past.timetable.jobs {
    invariant every done in 0..index {
      if has_lost(now, before, past, done) { jobs.has(done) }
    }

    if job.has_left(now) and is_short(past, index, before) { jobs.push(index) }
  }

  jobs.sorted_by(job => (past.timetable.jobs[job].route.from.time, job))
}

// What a canoe is to a job that's served again. The job takes them in this order.
type Standing = its_own | spare | down_for_later

fn standing(projected: Itinerary, job: Size, start: Moment, now: Moment) -> Standing {
  leg = projected.legs.first_where(each => (each.route.from.time, each.job) >= (start, job))
    else return :spare
  if leg.job == job {
    :its_own
  } else if leg.route.from.time < now {
    :down_for_later
  } else {
    :spare
  }
}

// The canoes at a job's start, in the order that it takes them.
fn rack_for(past: Plan, job: Size, now: Moment, before: Plan) -> List<Size> {
  claim every canoe, itinerary in past.itineraries {
    if itinerary.can_start(past.timetable.jobs[job].route.from) { result.has(canoe) }
  }

  start = past.timetable.jobs[job].route.from
  var rack = List<Size>()
  for canoe, itinerary in past.itineraries {
    if itinerary.can_start(start) { rack.push(canoe) }
  }

  // A run that has no room for all of its own keeps those first in the file, whenever they came.
  is_overloaded = before.loads[job] > past.timetable.jobs[job].room()
  rack.sorted_by(canoe => {
    rank = Int(standing(before.itineraries[canoe], job, start.time, now))
    arrival = if is_overloaded { none } else { past.itineraries[canoe].last_arrival() }

    // A canoe that has never been out has waited longest.
    (rank, arrival is not none, arrival else start.time)
  })
}

// The job takes canoes until it has as many as it had, or none are left.
fn serve(edit past: Plan, job: Size, now: Moment, before: Plan) {
  require job < past.loads.size, job < before.loads.size
  claim past.timetable == old past.timetable, has_same_canoes(past, old past)
  claim builds_on(past, old past)
  claim every other, had in old past.loads { other == job or past.loads[other] == had }
  claim old past.loads[job] <= past.loads[job] <= max(old past.loads[job], before.loads[job])
  spec served = (old past).timetable.jobs[job]
  spec start = served.route.from
  claim leaves_no_more_behind(start.time, past, old past)
  claim saves_no_more(start.time, job, past, old past)
  claim if past.loads[job] < min(before.loads[job], served.room()) {
    every canoe in past.itineraries { not canoe.can_start(start) }
  }

  rack = rack_for(past, job, now, before)
  for count, canoe in rack {
    invariant if past.loads[job] < min(before.loads[job], served.room()) {
      every index, left in past.itineraries {
        if left.can_start(start) {
          any at in count..rack.size { rack[at] == index }
        }
      }
    }

    if past.loads[job] < before.loads[job] { _ = past.send(canoe, job) }
  }
}

// Brings each job that has left, in turn, up to as many canoes as it had, from whichever were at
// its landing.
pub fn serve_again(edit past: Plan, now: Moment, before: Plan) {
  claim past.timetable == old past.timetable, has_same_canoes(past, old past)
  claim builds_on(past, old past)
  claim if no_run_gains(now, before, old past) { no_run_gains(now, before, past) }
  claim if nothing_gains(now, before, old past) { nothing_gains(now, before, past) }
  claim if can_be_made_up(now, before, old past) { only_forced_losses(now, before, past) }

  spec is_ready = can_be_made_up(now, before, past)
  jobs = left_short(past, now, before)
  for turn, job in jobs {
    // No job goes ahead of one that's still to be served, so one that stays short found no more.
    invariant if is_ready {
      every at in turn..jobs.size {
        if has_lost(now, before, past, jobs[at]) { keeps_its_turn(past, jobs[at]) }
      }
    }

    invariant if is_ready {
      every at in 0..turn {
        if has_lost(now, before, past, jobs[at]) { empties_rack(past, jobs[at]) }
      }
    }

    invariant every other: Size {
      if has_lost(now, before, past, other) { jobs.has(other) }
    }

    if past.loads[job] < before.loads[job] { serve(edit past, job, now, before) }
  }
}

// The whole plan that follows from a past, if no more canoes are given back.
pub fn plan_after(past: Plan, now: Moment, before: Plan) -> Plan {
  claim result.timetable == past.timetable, has_same_canoes(result, past), builds_on(result, past)
  claim if no_run_gains(now, before, past) { no_run_gains(now, before, result) }
  claim if nothing_gains(now, before, past) { nothing_gains(now, before, result) }
  claim if can_be_made_up(now, before, past) { only_forced_losses(now, before, result) }

  var plan = copy past
  serve_again(edit plan, now, before)
  loading.load_coming_jobs(edit plan, now, before.loads)
  plan
}
