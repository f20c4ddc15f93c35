// Feeds a season's changes both to the old book and to the itineraries, and notes where they part.
// Each goes on from its own answers, as it would if it ran the outfit alone.
import ./book { Book, Booking }
import ./changes { Flag }
import ./itinerary { Leg, Place, Repair }
import ./plan { Canoe, Plan }
import ./route { Stop }
import ./season { Entry, Mistake, Request, Season }
import ./timetable { Job, Timetable }

// Where a canoe would be when a party wants it, by the plan as it stood at the time of a change.
pub data Sighting { canoe: Size, place: Place, came_by: Leg?, repair: Repair?, next: Leg? }

// `counted` is what the old book had free, and `possible` how many could really be there.
// `booking` is as it stood when it was flagged, since a later line may change it.
pub type Event =
  | only_old(request: Request, counted: Int, possible: Size)
  | only_new(request: Request, counted: Int)
  | flag(Flag, booking: Job)

pub data Finding { entry: Entry, event: Event, sightings: List<Sighting> }

pub data Outcome {
  plan: Plan,
  bookings: List<Booking> = [],
  findings: List<Finding> = [],
  both_accept: Int = 0,
  both_refuse: Int = 0,
}

// `old_book` decides by its own count. `kept_book` is the same module with its availability check
// replaced: it records whatever the itineraries accept.
type Desk { season: read Season, old_book: Book, kept_book: Book, outcome: Outcome }

fn sighting(plan: Plan, canoe: Size, time: Moment) -> Sighting {
  itinerary = plan.itineraries[canoe]
  Sighting {
    canoe,
    place: itinerary.place(time),
    came_by: itinerary.last_leg_ended_by(time),
    repair: itinerary.repair_at(time),
    next: itinerary.first_leg_from(time),
  }
}

// The canoes that the old book counts at this landing, and any others that would be lying there.
fn counted_on(plan: Plan, start: Stop) -> List<Sighting> {
  all = List.filled_by(plan.itineraries.size, canoe => sighting(plan, canoe, start.time))
  all.filter(
    seen => plan.itineraries[seen.canoe].home == start.landing or seen.place == :at(start.landing)
  )
}

// The canoes of the newest booking, as they wait for it.
fn waiting_for(plan: Plan, start: Stop) -> List<Sighting> {
  plan.canoes_on(plan.loads.size - 1).map(canoe => Sighting {
    ..sighting(plan, canoe, start.time),
    place: :at(start.landing),
    next: none,
  })
}

// The canoes that a flagged booking was going to get, and now won't.
fn taken_from(job: Size, before: Plan, after: Plan) -> List<Sighting> {
  if after.loads[job] > before.loads[job] { return [] }
  remaining = after.canoes_on(job)
  start = after.timetable.jobs[job].route.from.time
  before.canoes_on(job)
    .filter(canoe => not remaining.has(canoe))
    .map(canoe => sighting(after, canoe, start))
}

fn Desk.note(edit self, entry: Entry, take event: Event, take sightings: List<Sighting>) {
  @outcome.findings.push(Finding { entry, event, sightings })
}

fn Desk.book(edit self, entry: Entry, request: Request) -> List<Flag> {
  (from, to) = (request.route.from, request.route.to)
  booking = Booking {
    party: request.party,
    canoes: request.canoes,
    put_in: @season.landings[from.landing],
    start: from.time,
    take_out: @season.landings[to.landing],
    end: to.time,
  }

  counted = @old_book.available(booking.put_in, booking.start, booking.end)
  old_book_accepts = @old_book.reserve(booking)

  match changes.book(edit @outcome.plan, entry.now, request.party, request.canoes, request.route) {
    :accepted(flags) => {
      @kept_book.record(booking)
      if old_book_accepts {
        @outcome.both_accept += 1
      } else {
        @note(entry, :only_new(request, counted), waiting_for(@outcome.plan, from))
      }

      flags
    }
    :refused(possible) => {
      if old_book_accepts {
        @note(entry, :only_old(request, counted, possible), counted_on(@outcome.plan, from))
      } else {
        @outcome.both_refuse += 1
      }

      []
    }
  }
}

// A change to a booking only goes to a side that accepted the booking.
fn Desk.apply(edit self, entry: Entry) -> List<Flag> {
  match entry.change {
    :book(request) => @book(entry, request)
    :run(name, trailer, route) => {
      changes.add_run(edit @outcome.plan, entry.now, name, trailer, route) catch busy {
        fail Mistake {
          line: entry.line,
          message: "{trailer.name} can't make both {name} and {busy.other_run}",
        }
      }
    }
    :cancel(name) => {
      if @old_book.has(name) { @old_book.cancel(name) }
      if @kept_book.has(name) { @kept_book.cancel(name) }
      job = @outcome.plan.timetable.find(name) else return []
      changes.cancel(edit @outcome.plan, entry.now, job)
    }
    :change_return(party, to) => {
      landing = @season.landings[to.landing]
      if @old_book.has(party) { @old_book.change_return(party, landing, to.time) }
      trip = @outcome.plan.timetable.find(party) else return []
      @kept_book.change_return(party, landing, to.time)
      changes.change_return(edit @outcome.plan, entry.now, trip, to)
    }
    :repair(canoe, ready) => {
      @old_book.repair(@season.boats[canoe].name, entry.now, ready)
      changes.repair(edit @outcome.plan, entry.now, canoe, ready)
    }
  }
}

pub fn replay(season: Season) -> Outcome {
  homes = season.boats.map(boat => (boat.name, season.landings[boat.home]))
  plan = Plan(Timetable(), season.boats.map(boat => Canoe { home: boat.home }))
  var desk = Desk {
    season,
    old_book: Book.open(homes),
    kept_book: Book.open(homes),
    outcome: Outcome { plan },
  }

  for entry in season.entries {
    before = copy desk.outcome.plan
    for flag in desk.apply(entry) {
      booking = desk.outcome.plan.timetable.jobs[flag.job]
      desk.note(entry, :flag(flag, booking), taken_from(flag.job, before, desk.outcome.plan))
    }
  }

  Outcome { ..desk.outcome, bookings: desk.kept_book.bookings() }
}
