// What a return that's entered after the fact does for the parties that have already left.
//
// A `past` is a plan with only the jobs that have left. `before` is the whole plan as it stood
// before the change.
import ./itinerary { Itinerary, Leg, Place, Repair }
import ./loading
import ./plan { Plan, builds_on, canoes_for, has_same_canoes }
import ./route { Stop }

// The parties that left short of canoes, in the order that they left, and then that they booked.
fn left_short(past: Plan, now: Moment) -> List<Size> {
  var trips = List<Size>()
  for index, job in past.timetable.jobs {
    if job.has_left(now) and past.shortfall(index) > 0 { trips.push(index) }
  }

  trips.sorted_by(trip => past.timetable.jobs[trip].route.from.time)
}

// A late return may be reported after the next party was due to leave with its canoes. That party
// gets any others that have lain at its landing since.
pub fn hand_out_spares(edit past: Plan, now: Moment, before: Plan) {
  claim past.timetable == old past.timetable, has_same_canoes(past, old past)
  claim builds_on(past, old past)

  for trip in left_short(past, now) { past.fill(trip, before.loads[trip]) }
}

// The whole plan that follows from a past, if no more canoes are given back.
pub fn plan_after(past: Plan, now: Moment, before: Plan) -> Plan {
  claim result.timetable == past.timetable, has_same_canoes(result, past), builds_on(result, past)

  var plan = copy past
  hand_out_spares(edit plan, now, before)
  loading.load_coming_jobs(edit plan, now, before.loads)
  plan
}

// A past, and the whole plan that follows from it.
type Draft { past: Plan, plan: Plan }

fn Draft.new(take past: Plan, now: Moment, before: Plan) -> Draft {
  plan = plan_after(past, now, before)
  Draft { past, plan }
}

// Whether `next` leaves each party the canoes that it had before the change and keeps in `plan`.
pub spec fn keeps_promises(before: Plan, plan: Plan, next: Plan) -> Bool {
  every job, booking in before.timetable.jobs {
    if booking.purpose is :trip(_) {
      canoes_for(next, job) >= min(canoes_for(before, job), canoes_for(plan, job))
    }
  }
}

fn costs_nobody(before: Plan, plan: Plan, next: Plan) -> Bool {
  claim result == keeps_promises(before, plan, next)

  for index, job in before.timetable.jobs {
    kept = min(before.loads[index], plan.loads[index])
    if job.purpose is :trip(_) and next.loads[index] < kept { return false }
  }

  true
}

// Whether a canoe that's at this start was already projected to be there by then, either lying
// there or brought by the same job.
fn was_expected(canoe: Itinerary, projected: Itinerary, start: Stop) -> Bool {
  due = projected.legs.first_where(leg => leg.job == canoe.legs.last()?.job)?.route.to
  projected.place(start.time) == :at(start.landing)
    or (due is some(stop) and stop.landing == start.landing and stop.time <= start.time)
}

// Two canoes of one kind can do the same for any party, so only one of them has to be tried.
data Kind { legs: List<Leg>, repairs: List<Repair>, projected_at: Place, projected_legs: List<Leg> }

// A search for a better draft that costs nobody a canoe. `plain` is the past with nothing given
// back.
type Search {
  before: read Plan,
  now: Moment,
  plain: read Plan,
  draft: read Draft,
  tried: Set<(Kind, Size)> = Set(),
}

fn Search.kind(self, canoe: Size) -> Kind {
  legs = @draft.past.itineraries[canoe].legs[@plain.itineraries[canoe].legs.size - 1..]
  since = legs[0].route.from.time
  projected = @before.itineraries[canoe]
  Kind {
    legs,
    repairs: projected.repairs,
    projected_at: projected.place(since),
    projected_legs: projected.legs.filter(leg => since < leg.route.from.time < @now),
  }
}

// The canoes that a job had brought to this party's start, each with its itinerary up to then. They
// include any that the draft gives to a later party. Those that had waited longest come first.
fn Search.brought_for(self, trip: Size) -> List<(Size, Itinerary)> {
  start = @plain.timetable.jobs[trip].route.from
  var found = List<(Size, Itinerary)>()
  for canoe, itinerary in @plain.itineraries {
    if itinerary.last_arrival() is not some(arrival) or arrival > start.time { continue }
    var so_far = itinerary
    for leg in @draft.past.itineraries[canoe].legs[itinerary.legs.size..] {
      if (leg.route.from.time, leg.job) <= (start.time, trip) { _ = so_far.add(leg) }
    }

    if so_far.can_start(start) { found.push((canoe, so_far)) }
  }

  found.sorted_by(((_, so_far)) => so_far.last_arrival() else panic("a job brought it"))
}

// A party can have a canoe that was there for it, as a spare or because it wasn't expected.
fn Search.may_have(self, trip: Size, canoe: Size, so_far: Itinerary) -> Bool {
  job = @plain.timetable.jobs[trip]
  if not so_far.can_start(job.route.from) { return false }
  others =
    @draft.past.loads[trip] - @draft.past.itineraries[canoe].legs.count(leg => leg.job == trip)
  others < @before.loads[trip]
    or (others < job.need()
      and not was_expected(so_far, @before.itineraries[canoe], job.route.from))
}

spec fn Search.is_sound(self, next: Draft) -> Bool {
  next.plan.timetable == @plain.timetable
    and has_same_canoes(next.plan, @plain)
    and builds_on(next.plan, @plain)
    and keeps_promises(@before, @draft.plan, next.plan)
}

// The draft with another past for this canoe, unless that costs someone a canoe.
fn Search.redrafted(self, canoe: Size, changed: Itinerary) -> Draft? {
  claim if result is some(found) { @is_sound(found) }

  var past = copy @plain
  for index, drafted in @draft.past.itineraries {
    legs = if index == canoe { changed.legs } else { drafted.legs }
    for leg in legs[@plain.itineraries[index].legs.size..] {
      if not past.send(index, leg.job) { panic("it was there for each party, and each was short") }
    }
  }

  next = Draft(past, @now, @before)
  if costs_nobody(@before, @draft.plan, next.plan) { next } else { none }
}

// Sends the canoe on from `so_far` with the first of these parties. If that costs someone a canoe,
// it tries going on with the others, since one of them may have brought it to where it's needed.
fn Search.send(edit self, canoe: Size, so_far: Itinerary, trips: [Size]) -> Draft? {
  claim if result is some(found) { @is_sound(found) }
  claim @plain == old @plain, @before == old @before, @draft == old @draft

  trip = trips[0]
  if not @may_have(trip, canoe, so_far) or not @tried.add((@kind(canoe), trip)) { return none }
  var longer = so_far
  _ = longer.add(Leg { job: trip, route: @plain.timetable.jobs[trip].route })
  if @redrafted(canoe, longer) is some(found) { return found }
  for next in 1..trips.size {
    if @send(canoe, longer, trips[next..]) is some(found) { return found }
  }

  none
}

// Gives one more canoe to the first of these parties that can have one, and says which that was.
fn Search.give_one(edit self, trips: [Size]) -> (Size, Draft)? {
  claim if result is some((_, found)) { @is_sound(found) }
  claim @plain == old @plain, @before == old @before, @draft == old @draft

  for index, trip in trips {
    if @draft.past.shortfall(trip) == 0 { continue }
    for (canoe, so_far) in @brought_for(trip) {
      if @send(canoe, so_far, trips[index..]) is some(found) { return (index, found) }
    }
  }

  none
}

// Gives the parties that left short the canoes that turn out to have been there for them, and
// returns the whole plan.
pub fn give_back(plain: Plan, now: Moment, before: Plan) -> Plan {
  claim result.timetable == plain.timetable, has_same_canoes(result, plain)
  claim builds_on(result, plain)

  // No party loses a canoe that it would have kept if none had been given back.
  claim keeps_promises(before, plan_after(plain, now, before), result)

  trips = left_short(plain, now)
  var draft = Draft(plain, now, before), first = 0

  // Each round serves one party better and leaves the earlier ones as they were, so this ends.
  loop {
    var search = Search { before, now, plain, draft }
    if search.give_one(trips[first..]) is some((passed_over, next)) {
      draft = next
      first += passed_over
    } else if first > 0 {
      // Where the later parties took their canoes may have freed one for an earlier party.
      first = 0
    } else {
      return draft.plan
    }
  }
}
