// The rules that the replay of a season is proved to keep. None of this runs.
import ./changes { adds, cancels, has_changed, hitches, moves_end, only_restocks }
import ./fairness { keeps_past, no_run_gains, only_forced_losses, only_unloads }
import ./itinerary { is_in_repair }
import ./outcome { Finding, Outcome }
import ./plan { Plan, canoes_for, missing }
import ./season { Entry, Request, Season }
import ./timetable { Job }

pub spec fn is_opening(plan: Plan, season: Season) -> Bool {
  plan.timetable.jobs.is_empty()
    and plan.timetable.keeps.standing.is_empty()
    and plan.itineraries.size == season.boats.size
    and every index, boat in season.boats {
      plan.itineraries[index].home == boat.home and plan.itineraries[index].repairs.is_empty()
    }
}

// Whether the plan changed as the entry says. A refused booking changes nothing, and nor does a
// later line about it.
pub spec fn carries_out(entry: Entry, before: Plan, after: Plan) -> Bool {
  jobs = before.timetable.jobs
  match entry.change {
    :book(request) => after == before
      or (adds(
        Job { name: request.party, purpose: :trip(request.canoes), route: request.route },
        before,
        after,
      ) and canoes_for(after, jobs.size) == request.canoes)
    :run(name, trailer, route) => adds(Job { name, purpose: :run(trailer), route }, before, after)
    :hitch(name, trailer) =>
      jobs.find_where(job => job.name == name) is some(run) and hitches(run, trailer, before, after)
    :cancel(name) => if jobs.find_where(job => job.name == name) is some(job) {
      cancels(job, before, after)
    } else {
      after == before
    }
    :change_return(party, to) => if jobs.find_where(job => job.name == party) is some(trip) {
      moves_end(trip, to, before, after)
    } else {
      after == before
    }
    :repair(canoe, ready) => after.timetable == before.timetable
      and canoe < after.itineraries.size
      and every time: Moment {
        if entry.now <= time < ready { is_in_repair(after.itineraries[canoe], time) }
      }
    :keep(wish) => only_restocks(wish, entry.now, before, after)
  }
}

// Whether what had left when the entry came in still has its canoes. A return can reach back to
// when its party was due, but takes no canoe that it could replace, and adds none to a run. A
// cancel or a hitch can reach back to when its run was to leave.
pub spec fn leaves_past_alone(entry: Entry, before: Plan, after: Plan) -> Bool {
  if entry.change is :change_return(party, _)
      and before.timetable.jobs.find_where(job => job.name == party) is some(trip) {
    keeps_past(min(entry.now, before.timetable.jobs[trip].route.to.time), before, after)
      and only_forced_losses(entry.now, before, after)
      and no_run_gains(entry.now, before, after)
  } else if entry.change is :cancel(name) | :hitch(name, _)
      and before.timetable.jobs.find_where(job => job.name == name) is some(run)
      and before.timetable.jobs[run].purpose is :run(_) {
    only_unloads(run, entry.now, before, after)
  } else {
    keeps_past(entry.now, before, after)
  }
}

// Whether each booking whose number of canoes this entry changed has a flag under it, which says
// how many it now lacks.
pub spec fn reports_each_change(
  findings: [Finding],
  entry: Entry,
  before: Plan,
  after: Plan,
) -> Bool {
  every job in 0..before.timetable.jobs.size {
    if has_changed(job, before, after) {
      any finding in findings { is_flag(finding, entry, job, after) }
    }
  }
}

pub spec fn is_flag(finding: Finding, entry: Entry, job: Int, after: Plan) -> Bool {
  finding.entry == entry
    and finding.event is :flag(flag, booking)
    and flag.job == job
    and flag.missing == missing(after, job)
    and after.timetable.jobs.get(job) == booking
}

// Whether these are the findings that a request calls for: one if just one side accepts it, and
// otherwise none.
pub spec fn is_verdict(
  added: [Finding],
  entry: Entry,
  request: Request,
  old_accepts: Bool,
  new_accepts: Bool,
) -> Bool {
  if old_accepts == new_accepts { return added.is_empty() }
  added.size == 1 and added[0].entry == entry and match added[0].event {
    :only_old(asked, _, _) => asked == request and old_accepts
    :only_new(asked, _) => asked == request and new_accepts
    :flag(_, _) | :check(_, _) => false
  }
}

// Whether these are the findings that a repair calls for: a check if the canoe is out, and
// otherwise none.
pub spec fn is_warning(added: [Finding], entry: Entry, canoe: Size, plan: Plan) -> Bool {
  added == match plan.itineraries[canoe].leg_across(entry.now) {
    none => []
    some(leg) => [
      Finding { entry, event: :check(canoe, plan.timetable.jobs[leg.job]), sightings: [] },
    ]
  }
}

// The bookings that one side accepted and the other didn't.
spec fn disputes(outcome: Outcome) -> [Finding] {
  outcome.findings.filter(finding => finding.event is :only_old(_, _, _) | :only_new(_, _))
}

// How many bookings are accounted for, in the totals or by a finding.
pub spec fn answered(outcome: Outcome) -> Int {
  outcome.both_accept + outcome.both_refuse.size + disputes(outcome).size
}
