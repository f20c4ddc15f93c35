// Feeds a season's changes both to the old book and to the itineraries, and notes where they part.
// Each goes on from its own answers, as it would if it ran the outfit alone.
import ./book { Book, Booking }
import ./changes { Flag, flags_each_change }
import ./fairness { keeps_past }
import ./outcome { Event, Finding, Outcome }
import ./plan { Canoe, Plan }
import ./season { Entry, Mistake, Request, Season }
import ./season_rules {
  answered, carries_out, is_flag, is_opening, is_verdict, is_warning, leaves_past_alone,
  reports_each_change,
}
import ./sightings { Sighting, counted_on, taken_from, waiting_for }
import ./timetable { Timetable, Trailer, TrailerBusy }

// `old_book` decides by its own count. `kept_book` is the same module with its availability check
// replaced: it records whatever the itineraries accept.
type Desk { season: read Season, old_book: Book, kept_book: Book, outcome: Outcome }

fn Desk.note(edit self, entry: Entry, take event: Event, take sightings: List<Sighting>) {
  @outcome.findings.push(Finding { entry, event, sightings })
}

fn Desk.book(edit self, entry: Entry, request: Request) -> List<Flag> {
  // The old book is asked once, and the booking is reported just if the plan didn't do the same.
  claim Book.reserve.calls.size == 1
  claim every Book.reserve(_, _) returned old_accepts {
    is_verdict(
      @outcome.findings[old @outcome.findings.size..],
      entry,
      request,
      old_accepts,
      @outcome.plan != old @outcome.plan,
    )
  }

  // The party joins those that both refuse just if neither side accepts it.
  claim every Book.reserve(_, _) returned old_accepts {
    @outcome.both_refuse
      == if old_accepts or @outcome.plan != old @outcome.plan {
        old @outcome.both_refuse
      } else {
        old @outcome.both_refuse + [request.party]
      }
  }

  claim answered(@outcome) == answered(old @outcome) + 1
  claim flags_each_change(result, old @outcome.plan, @outcome.plan)
  claim keeps_past(entry.now, old @outcome.plan, @outcome.plan)
  claim (old @outcome.findings).is_prefix_of(@outcome.findings)
  claim @outcome.history == old @outcome.history

  (from, to) = (request.route.from, request.route.to)
  booking = Booking {
    party: request.party,
    canoes: request.canoes,
    put_in: @season.landings[from.landing],
    start: from.time,
    take_out: @season.landings[to.landing],
    end: to.time,
  }

  counted = @old_book.available(booking.put_in, booking.start, booking.end)
  old_book_accepts = @old_book.reserve(booking)

  match changes.book(edit @outcome.plan, entry.now, request.party, request.canoes, request.route) {
    :accepted(flags) => {
      @kept_book.record(booking)
      if old_book_accepts {
        @outcome.both_accept += 1
      } else {
        @note(entry, :only_new(request, counted), waiting_for(@outcome.plan, from))
      }

      flags
    }
    :refused(possible) => {
      if old_book_accepts {
        @note(entry, :only_old(request, counted, possible), counted_on(@outcome.plan, from))
      } else {
        @outcome.both_refuse.push(request.party)
      }

      []
    }
  }
}

fn double_booked(entry: Entry, run: Str, trailer: Trailer, busy: TrailerBusy) -> Mistake {
  Mistake { line: entry.line, message: "{trailer.name} can't make both {run} and {busy.other_run}" }
}

// A change to a booking only goes to a side that accepted the booking.
fn Desk.apply(edit self, entry: Entry) -> List<Flag> {
  claim if succeeds { carries_out(entry, old @outcome.plan, @outcome.plan) }
  claim if succeeds { leaves_past_alone(entry, old @outcome.plan, @outcome.plan) }
  claim answered(@outcome) == answered(old @outcome) + Int(entry.change is :book(_))
  claim if succeeds { flags_each_change(result, old @outcome.plan, @outcome.plan) }
  claim (old @outcome.findings).is_prefix_of(@outcome.findings)
  claim @outcome.history == old @outcome.history
  claim if succeeds and entry.change is :repair(canoe, _) {
    is_warning(@outcome.findings[old @outcome.findings.size..], entry, canoe, old @outcome.plan)
  }

  match entry.change {
    :book(request) => @book(entry, request)
    :run(name, trailer, route) => {
      changes.add_run(edit @outcome.plan, entry.now, name, trailer, route) catch busy {
        fail double_booked(entry, name, trailer, busy)
      }
    }
    :hitch(name, trailer) => {
      run = @outcome.plan.timetable.find(name) else panic("a run is never refused")
      changes.hitch(edit @outcome.plan, entry.now, run, trailer) catch busy {
        fail double_booked(entry, name, trailer, busy)
      }
    }
    :cancel(name) => {
      if @old_book.has(name) { @old_book.cancel(name) }
      if @kept_book.has(name) { @kept_book.cancel(name) }
      job = @outcome.plan.timetable.find(name) else return []
      changes.cancel(edit @outcome.plan, entry.now, job)
    }
    :change_return(party, to) => {
      landing = @season.landings[to.landing]
      if @old_book.has(party) { @old_book.change_return(party, landing, to.time) }
      trip = @outcome.plan.timetable.find(party) else return []
      @kept_book.change_return(party, landing, to.time)
      changes.change_return(edit @outcome.plan, entry.now, trip, to)
    }
    :repair(canoe, ready) => {
      @old_book.repair(@season.boats[canoe].name, entry.now, ready)
      if @outcome.plan.itineraries[canoe].leg_across(entry.now) is some(leg) {
        @note(entry, :check(canoe, @outcome.plan.timetable.jobs[leg.job]), [])
      }

      changes.repair(edit @outcome.plan, entry.now, canoe, ready)
    }
    :keep(wish) => {
      changes.keep(edit @outcome.plan, entry.now, wish)
      []
    }
  }
}

fn Desk.enter(edit self, entry: Entry) {
  claim if succeeds {
    carries_out(entry, old @outcome.plan, @outcome.plan)
      and leaves_past_alone(entry, old @outcome.plan, @outcome.plan)
      and reports_each_change(@outcome.findings, entry, old @outcome.plan, @outcome.plan)
      and @outcome.history == old @outcome.history + [@outcome.plan]
  }

  claim answered(@outcome) == answered(old @outcome) + Int(entry.change is :book(_))

  // What was found for the earlier lines stays as it was.
  claim (old @outcome.findings).is_prefix_of(@outcome.findings)

  before = copy @outcome.plan
  flags = @apply(entry)
  for count, flag in flags {
    invariant every noted in flags[..count] {
      any finding in @outcome.findings { is_flag(finding, entry, noted.job, @outcome.plan) }
    }

    booking = @outcome.plan.timetable.jobs[flag.job]
    @note(entry, :flag(flag, booking), taken_from(flag.job, before, @outcome.plan))
  }

  @outcome.history = proof_only(@outcome.history + [@outcome.plan])
}

pub fn replay(season: Season) -> Outcome {
  // It starts with no jobs and every canoe at home, and makes each change in turn.
  claim if succeeds {
    result.history.size == season.entries.size + 1
      and is_opening(result.history[0], season)
      and every index, entry in season.entries {
        carries_out(entry, result.history[index], result.history[index + 1])
          and leaves_past_alone(entry, result.history[index], result.history[index + 1])
      }
  }

  // The last of those plans is the one that's listed, and no flag is lost on the way.
  claim if succeeds {
    result.history.size == season.entries.size + 1
      and result.history[season.entries.size] == result.plan
      and every index, entry in season.entries {
        reports_each_change(
          result.findings,
          entry,
          result.history[index],
          result.history[index + 1],
        )
      }
  }

  // Each booking is reported or counted as agreed on, and only once.
  claim if succeeds {
    answered(result) == season.entries.count(entry => entry.change is :book(_))
  }

  homes = season.boats.map(boat => (boat.name, season.landings[boat.home]))
  plan = Plan(Timetable(), season.boats.map(boat => Canoe { home: boat.home }))
  var desk = Desk {
    season,
    old_book: Book.open(homes),
    kept_book: Book.open(homes),
    outcome: Outcome { plan, history: proof_only([plan]) },
  }

  for count, entry in season.entries {
    invariant desk.outcome.history.size == count + 1
      and desk.outcome.history[count] == desk.outcome.plan
    invariant answered(desk.outcome)
      == season.entries[..count].count(done => done.change is :book(_))
    invariant every index, done in season.entries[..count] {
      carries_out(done, desk.outcome.history[index], desk.outcome.history[index + 1])
        and leaves_past_alone(done, desk.outcome.history[index], desk.outcome.history[index + 1])
    }

    invariant every index, done in season.entries[..count] {
      reports_each_change(
        desk.outcome.findings,
        done,
        desk.outcome.history[index],
        desk.outcome.history[index + 1],
      )
    }

    desk.enter(entry)
  }

  Outcome { ..desk.outcome, bookings: desk.kept_book.bookings() }
}
