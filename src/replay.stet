// Feeds a season's changes both to the old book and to the itineraries, and notes where they part.
// Each goes on from its own answers, as it would if it ran the outfit alone.
import ./book { Book, Booking }
import ./changes {
  Flag, adds, cancels, flags_each_change, has_changed, hitches, moves_end, only_restocks,
}
import ./fairness { keeps_past, no_run_gains, only_forced_losses, only_unloads }
import ./itinerary { Leg, Place, Repair, is_in_repair }
import ./plan { Canoe, Plan, canoes_for, missing }
import ./route { Stop }
import ./season { Entry, Mistake, Request, Season }
import ./timetable { Job, Timetable, Trailer, TrailerBusy }

// Where a canoe would be when a party wants it, by the plan as it stood at the time of a change.
// `out_on` is the trip or run that it would be on, if any.
pub data Sighting {
  canoe: Size,
  place: Place,
  out_on: Job?,
  came_by: Leg?,
  repair: Repair?,
  next: Leg?,
}

// `counted` is what the old book had free, and `possible` how many could really be there.
// A `check` is for a repair of a canoe that the plan has out on a job. Each job is as it stood at
// that line, since a later one may change it.
pub type Event =
  | only_old(request: Request, counted: Int, possible: Size)
  | only_new(request: Request, counted: Int)
  | flag(Flag, booking: Job)
  | check(canoe: Size, out_on: Job)

pub data Finding { entry: Entry, event: Event, sightings: List<Sighting> }

// `history` has the plan before each entry, and then the plan after the last.
pub data Outcome {
  plan: Plan,
  history: ProofOnly<List<Plan>>,
  bookings: List<Booking> = [],
  findings: List<Finding> = [],
  both_accept: Int = 0,
  both_refuse: List<Text> = [],
}

spec fn is_opening(plan: Plan, season: Season) -> Bool {
  plan.timetable.jobs.is_empty()
    and plan.timetable.keeps.standing.is_empty()
    and plan.itineraries.size == season.boats.size
    and every index, boat in season.boats {
      plan.itineraries[index].home == boat.home and plan.itineraries[index].repairs.is_empty()
    }
}

// Whether the plan changed as the entry says. A refused booking changes nothing, and nor does a
// later line about it.
spec fn carries_out(entry: Entry, before: Plan, after: Plan) -> Bool {
  jobs = before.timetable.jobs
  match entry.change {
    :book(request) => after == before
      or (adds(
        Job { name: request.party, purpose: :trip(request.canoes), route: request.route },
        before,
        after,
      ) and canoes_for(after, jobs.size) == request.canoes)
    :run(name, trailer, route) => adds(Job { name, purpose: :run(trailer), route }, before, after)
    :hitch(name, trailer) =>
      jobs.find_where(job => job.name == name) is some(run) and hitches(run, trailer, before, after)
    :cancel(name) => if jobs.find_where(job => job.name == name) is some(job) {
      cancels(job, before, after)
    } else {
      after == before
    }
    :change_return(party, to) => if jobs.find_where(job => job.name == party) is some(trip) {
      moves_end(trip, to, before, after)
    } else {
      after == before
    }
    :repair(canoe, ready) => after.timetable == before.timetable
      and canoe < after.itineraries.size
      and every time: Moment {
        if entry.now <= time < ready { is_in_repair(after.itineraries[canoe], time) }
      }
    :keep(wish) => only_restocks(wish, entry.now, before, after)
  }
}

// Whether what had left when the entry came in still has its canoes. A return can reach back to
// when its party was due, but takes no canoe that it could replace, and adds none to a run. A
// cancel or a hitch can reach back to when its run was to leave.
spec fn leaves_past_alone(entry: Entry, before: Plan, after: Plan) -> Bool {
  if entry.change is :change_return(party, _)
      and before.timetable.jobs.find_where(job => job.name == party) is some(trip) {
    keeps_past(min(entry.now, before.timetable.jobs[trip].route.to.time), before, after)
      and only_forced_losses(entry.now, before, after)
      and no_run_gains(entry.now, before, after)
  } else if entry.change is :cancel(name) | :hitch(name, _)
      and before.timetable.jobs.find_where(job => job.name == name) is some(run)
      and before.timetable.jobs[run].purpose is :run(_) {
    only_unloads(run, entry.now, before, after)
  } else {
    keeps_past(entry.now, before, after)
  }
}

// Whether each booking whose number of canoes this entry changed has a flag under it, which says
// how many it now lacks.
spec fn reports_each_change(findings: [Finding], entry: Entry, before: Plan, after: Plan) -> Bool {
  every job in 0..before.timetable.jobs.size {
    if has_changed(job, before, after) {
      any finding in findings { is_flag(finding, entry, job, after) }
    }
  }
}

spec fn is_flag(finding: Finding, entry: Entry, job: Int, after: Plan) -> Bool {
  finding.entry == entry
    and finding.event is :flag(flag, booking)
    and flag.job == job
    and flag.missing == missing(after, job)
    and after.timetable.jobs.get(job) == booking
}

// Whether these are the findings that a request calls for: one if just one side accepts it, and
// otherwise none.
spec fn is_verdict(
  added: [Finding],
  entry: Entry,
  request: Request,
  old_accepts: Bool,
  new_accepts: Bool,
) -> Bool {
  if old_accepts == new_accepts { return added.is_empty() }
  added.size == 1 and added[0].entry == entry and match added[0].event {
    :only_old(asked, _, _) => asked == request and old_accepts
    :only_new(asked, _) => asked == request and new_accepts
    :flag(_, _) | :check(_, _) => false
  }
}

// Whether these are the findings that a repair calls for: a check if the canoe is out, and
// otherwise none.
spec fn is_warning(added: [Finding], entry: Entry, canoe: Size, plan: Plan) -> Bool {
  added == match plan.itineraries[canoe].leg_across(entry.now) {
    none => []
    some(leg) => [
      Finding { entry, event: :check(canoe, plan.timetable.jobs[leg.job]), sightings: [] },
    ]
  }
}

// The bookings that one side accepted and the other didn't.
spec fn disputes(outcome: Outcome) -> [Finding] {
  outcome.findings.filter(finding => finding.event is :only_old(_, _, _) | :only_new(_, _))
}

// How many bookings are accounted for, in the totals or by a finding.
spec fn answered(outcome: Outcome) -> Int {
  outcome.both_accept + outcome.both_refuse.size + disputes(outcome).size
}

// `old_book` decides by its own count. `kept_book` is the same module with its availability check
// replaced: it records whatever the itineraries accept.
type Desk { season: read Season, old_book: Book, kept_book: Book, outcome: Outcome }

fn sighting(plan: Plan, canoe: Size, time: Moment) -> Sighting {
  itinerary = plan.itineraries[canoe]
  place = itinerary.place(time)
  Sighting {
    canoe,
    place,
    out_on: if place is :under_way(leg) { plan.timetable.jobs[leg.job] } else { none },
    came_by: itinerary.last_leg_ended_by(time),
    repair: itinerary.repair_at(time),
    next: itinerary.first_leg_from(time),
  }
}

// The canoes that the old book counts at this landing, and any others that would be lying there.
fn counted_on(plan: Plan, start: Stop) -> List<Sighting> {
  all = List.filled_by(plan.itineraries.size, canoe => sighting(plan, canoe, start.time))
  all.filter(
    seen => plan.itineraries[seen.canoe].home == start.landing or seen.place == :at(start.landing)
  )
}

// The canoes of the newest booking, as they wait for it.
fn waiting_for(plan: Plan, start: Stop) -> List<Sighting> {
  plan.canoes_on(plan.loads.size - 1).map(canoe => Sighting {
    ..sighting(plan, canoe, start.time),
    place: :at(start.landing),
    out_on: none,
    next: none,
  })
}

// The canoes that a flagged booking was going to get, and now won't.
fn taken_from(job: Size, before: Plan, after: Plan) -> List<Sighting> {
  if after.loads[job] > before.loads[job] { return [] }
  remaining = after.canoes_on(job)
  start = after.timetable.jobs[job].route.from.time
  before.canoes_on(job)
    .filter(canoe => not remaining.has(canoe))
    .map(canoe => sighting(after, canoe, start))
}

fn Desk.note(edit self, entry: Entry, take event: Event, take sightings: List<Sighting>) {
  @outcome.findings.push(Finding { entry, event, sightings })
}

fn Desk.book(edit self, entry: Entry, request: Request) -> List<Flag> {
  // The old book is asked once, and the booking is reported just if the plan didn't do the same.
  claim Book.reserve.calls.size == 1
  claim every Book.reserve(_, _) returned old_accepts {
    is_verdict(
      @outcome.findings[old @outcome.findings.size..],
      entry,
      request,
      old_accepts,
      @outcome.plan != old @outcome.plan,
    )
  }

  // The party joins those that both refuse just if neither side accepts it.
  claim every Book.reserve(_, _) returned old_accepts {
    @outcome.both_refuse
      == if old_accepts or @outcome.plan != old @outcome.plan {
        old @outcome.both_refuse
      } else {
        old @outcome.both_refuse + [request.party]
      }
  }

  claim answered(@outcome) == answered(old @outcome) + 1
  claim flags_each_change(result, old @outcome.plan, @outcome.plan)
  claim keeps_past(entry.now, old @outcome.plan, @outcome.plan)
  claim (old @outcome.findings).is_prefix_of(@outcome.findings)
  claim @outcome.history == old @outcome.history

  (from, to) = (request.route.from, request.route.to)
  booking = Booking {
    party: request.party,
    canoes: request.canoes,
    put_in: @season.landings[from.landing],
    start: from.time,
    take_out: @season.landings[to.landing],
    end: to.time,
  }

  counted = @old_book.available(booking.put_in, booking.start, booking.end)
  old_book_accepts = @old_book.reserve(booking)

  match changes.book(edit @outcome.plan, entry.now, request.party, request.canoes, request.route) {
    :accepted(flags) => {
      @kept_book.record(booking)
      if old_book_accepts {
        @outcome.both_accept += 1
      } else {
        @note(entry, :only_new(request, counted), waiting_for(@outcome.plan, from))
      }

      flags
    }
    :refused(possible) => {
      if old_book_accepts {
        @note(entry, :only_old(request, counted, possible), counted_on(@outcome.plan, from))
      } else {
        @outcome.both_refuse.push(request.party)
      }

      []
    }
  }
}

fn double_booked(entry: Entry, run: Str, trailer: Trailer, busy: TrailerBusy) -> Mistake {
  Mistake { line: entry.line, message: "{trailer.name} can't make both {run} and {busy.other_run}" }
}

// A change to a booking only goes to a side that accepted the booking.
fn Desk.apply(edit self, entry: Entry) -> List<Flag> {
  claim if succeeds { carries_out(entry, old @outcome.plan, @outcome.plan) }
  claim if succeeds { leaves_past_alone(entry, old @outcome.plan, @outcome.plan) }
  claim answered(@outcome) == answered(old @outcome) + Int(entry.change is :book(_))
  claim if succeeds { flags_each_change(result, old @outcome.plan, @outcome.plan) }
  claim (old @outcome.findings).is_prefix_of(@outcome.findings)
  claim @outcome.history == old @outcome.history
  claim if succeeds and entry.change is :repair(canoe, _) {
    is_warning(@outcome.findings[old @outcome.findings.size..], entry, canoe, old @outcome.plan)
  }

  match entry.change {
    :book(request) => @book(entry, request)
    :run(name, trailer, route) => {
      changes.add_run(edit @outcome.plan, entry.now, name, trailer, route) catch busy {
        fail double_booked(entry, name, trailer, busy)
      }
    }
    :hitch(name, trailer) => {
      run = @outcome.plan.timetable.find(name) else panic("a run is never refused")
      changes.hitch(edit @outcome.plan, entry.now, run, trailer) catch busy {
        fail double_booked(entry, name, trailer, busy)
      }
    }
    :cancel(name) => {
      if @old_book.has(name) { @old_book.cancel(name) }
      if @kept_book.has(name) { @kept_book.cancel(name) }
      job = @outcome.plan.timetable.find(name) else return []
      changes.cancel(edit @outcome.plan, entry.now, job)
    }
    :change_return(party, to) => {
      landing = @season.landings[to.landing]
      if @old_book.has(party) { @old_book.change_return(party, landing, to.time) }
      trip = @outcome.plan.timetable.find(party) else return []
      @kept_book.change_return(party, landing, to.time)
      changes.change_return(edit @outcome.plan, entry.now, trip, to)
    }
    :repair(canoe, ready) => {
      @old_book.repair(@season.boats[canoe].name, entry.now, ready)
      if @outcome.plan.itineraries[canoe].leg_across(entry.now) is some(leg) {
        @note(entry, :check(canoe, @outcome.plan.timetable.jobs[leg.job]), [])
      }

      changes.repair(edit @outcome.plan, entry.now, canoe, ready)
    }
    :keep(wish) => {
      changes.keep(edit @outcome.plan, entry.now, wish)
      []
    }
  }
}

fn Desk.enter(edit self, entry: Entry) {
  claim if succeeds {
    carries_out(entry, old @outcome.plan, @outcome.plan)
      and leaves_past_alone(entry, old @outcome.plan, @outcome.plan)
      and reports_each_change(@outcome.findings, entry, old @outcome.plan, @outcome.plan)
      and @outcome.history == old @outcome.history + [@outcome.plan]
  }

  claim answered(@outcome) == answered(old @outcome) + Int(entry.change is :book(_))

  // What was found for the earlier lines stays as it was.
  claim (old @outcome.findings).is_prefix_of(@outcome.findings)

  before = copy @outcome.plan
  flags = @apply(entry)
  for count, flag in flags {
    invariant every noted in flags[..count] {
      any finding in @outcome.findings { is_flag(finding, entry, noted.job, @outcome.plan) }
    }

    booking = @outcome.plan.timetable.jobs[flag.job]
    @note(entry, :flag(flag, booking), taken_from(flag.job, before, @outcome.plan))
  }

  @outcome.history = proof_only(@outcome.history + [@outcome.plan])
}

pub fn replay(season: Season) -> Outcome {
  // It starts with no jobs and every canoe at home, and makes each change in turn.
  claim if succeeds {
    result.history.size == season.entries.size + 1
      and is_opening(result.history[0], season)
      and every index, entry in season.entries {
        carries_out(entry, result.history[index], result.history[index + 1])
          and leaves_past_alone(entry, result.history[index], result.history[index + 1])
      }
  }

  // The last of those plans is the one that's listed, and no flag is lost on the way.
  claim if succeeds {
    result.history.size == season.entries.size + 1
      and result.history[season.entries.size] == result.plan
      and every index, entry in season.entries {
        reports_each_change(
          result.findings,
          entry,
          result.history[index],
          result.history[index + 1],
        )
      }
  }

  // Each booking is reported or counted as agreed on, and only once.
  claim if succeeds {
    answered(result) == season.entries.count(entry => entry.change is :book(_))
  }

  homes = season.boats.map(boat => (boat.name, season.landings[boat.home]))
  plan = Plan(Timetable(), season.boats.map(boat => Canoe { home: boat.home }))
  var desk = Desk {
    season,
    old_book: Book.open(homes),
    kept_book: Book.open(homes),
    outcome: Outcome { plan, history: proof_only([plan]) },
  }

  for count, entry in season.entries {
    invariant desk.outcome.history.size == count + 1
      and desk.outcome.history[count] == desk.outcome.plan
    invariant answered(desk.outcome)
      == season.entries[..count].count(done => done.change is :book(_))
    invariant every index, done in season.entries[..count] {
      carries_out(done, desk.outcome.history[index], desk.outcome.history[index + 1])
        and leaves_past_alone(done, desk.outcome.history[index], desk.outcome.history[index + 1])
    }

    invariant every index, done in season.entries[..count] {
      reports_each_change(
        desk.outcome.findings,
        done,
        desk.outcome.history[index],
        desk.outcome.history[index + 1],
      )
    }

    desk.enter(entry)
  }

  Outcome { ..desk.outcome, bookings: desk.kept_book.bookings() }
}
