// After a return, searches for canoes that turn out to have come in time for parties that left
// short, and gives them back where that costs nobody.
//
// A `past` is a plan with only the jobs that have left. `before` is the whole plan as it stood
// before the return.
import ./fairness {
  can_be_made_up, costs_nobody, has_needless_loss, keeps_promises, no_run_gains, only_forced_losses,
  promises, provides,
}
import ./hindsight { is_short, left_short, plan_after, serve_again }
import ./itinerary { Itinerary, Leg, Place, Repair }
import ./loading
import ./plan { Plan, builds_on, has_same_canoes }
import ./route { Stop }

// A past, and the whole plan that follows from it.
type Draft { past: Plan, plan: Plan }

// Whether a canoe that's at this start was already projected to be there by then, either lying
// there or brought by the same job.
fn was_expected(canoe: Itinerary, projected: Itinerary, start: Stop) -> Bool {
  due = projected.legs.first_where(leg => leg.job == canoe.legs.last()?.job)?.route.to
  projected.place(start.time) == :at(start.landing)
    or (due is some(stop) and stop.landing == start.landing and stop.time <= start.time)
}

// Two canoes of one kind can do the same for any job, so only one of them has to be tried.
data Kind { legs: List<Leg>, repairs: List<Repair>, projected_at: Place, projected_legs: List<Leg> }

// A search for a better draft that costs nobody a canoe. `plain` is the past with nothing given
// back.
type Search {
  before: read Plan,
  now: Moment,
  plain: read Plan,
  draft: read Draft,
  tried: Set<(Kind, Size)> = Set(),
}

fn Search.kind(self, canoe: Size) -> Kind {
  legs = @draft.past.itineraries[canoe].legs[@plain.itineraries[canoe].legs.size - 1..]
  since = legs[0].route.from.time
  projected = @before.itineraries[canoe]
  Kind {
    legs,
    repairs: projected.repairs,
    projected_at: projected.place(since),
    projected_legs: projected.legs.filter(leg => since < leg.route.from.time < @now),
  }
}

// The canoes that had been brought to this job's start, each with its itinerary up to then. They
// include any that the draft gives to a later job. Those that had waited longest come first.
fn Search.brought_for(self, job: Size) -> List<(Size, Itinerary)> {
  start = @plain.timetable.jobs[job].route.from
  var found = List<(Size, Itinerary)>()
  for canoe, itinerary in @plain.itineraries {
    if itinerary.last_arrival() is not some(arrival) or arrival > start.time { continue }
    var so_far = itinerary
    for leg in @draft.past.itineraries[canoe].legs[itinerary.legs.size..] {
      if (leg.route.from.time, leg.job) <= (start.time, job) { _ = so_far.add(leg) }
    }

    if so_far.can_start(start) { found.push((canoe, so_far)) }
  }

  found.sorted_by(((_, so_far)) => so_far.last_arrival() else panic("a job brought it"))
}

fn load_without(plan: Plan, job: Size, canoe: Size) -> Int {
  plan.loads[job] - plan.itineraries[canoe].legs.count(leg => leg.job == job)
}

// A job can have a canoe that was there for it in place of one that it lost, and a party also
// because it wasn't expected.
fn Search.may_have(self, job: Size, canoe: Size, so_far: Itinerary) -> Bool {
  start = @plain.timetable.jobs[job].route.from
  if not so_far.can_start(start) { return false }
  others = load_without(@draft.past, job, canoe)
  others < @before.loads[job]
    or (others < @plain.timetable.jobs[job].need()
      and not was_expected(so_far, @before.itineraries[canoe], start))
}

// A job that has lost a canoe, and has no other to take, doesn't leave this one to a later job.
fn Search.must_have(self, job: Size, canoe: Size, so_far: Itinerary) -> Bool {
  so_far.can_start(@plain.timetable.jobs[job].route.from)
    and load_without(@draft.plan, job, canoe) < @before.loads[job]
}

spec fn Search.is_sound(self, next: Draft) -> Bool {
  next.plan.timetable == @plain.timetable
    and has_same_canoes(next.plan, @plain)
    and builds_on(next.plan, @plain)
    and keeps_promises(@before, @draft.plan, next.plan)
    and only_forced_losses(@now, @before, next.plan)
    and (no_run_gains(@now, @before, next.plan) or not no_run_gains(@now, @before, @plain))
}

// The draft's past, with other legs for this canoe.
fn Search.past_with(self, canoe: Size, changed: Itinerary) -> Plan {
  claim result.timetable == @plain.timetable, has_same_canoes(result, @plain)
  claim builds_on(result, @plain)
  claim if no_run_gains(@now, @before, @plain) { no_run_gains(@now, @before, result) }

  var past = copy @plain
  for index, drafted in @draft.past.itineraries {
    legs = if index == canoe { changed.legs } else { drafted.legs }
    for leg in legs[@plain.itineraries[index].legs.size..] {
      if not (is_short(past, leg.job, @before) and past.send(index, leg.job)) {
        panic("it was there for each job, and each was short")
      }
    }
  }

  past
}

// What no gift may take away: the canoes that each party was promised and keeps in the draft.
fn Search.owed(self) -> List<Int> {
  claim every next: Plan {
    provides(next, result) == keeps_promises(@before, @draft.plan, next)
  }

  promised = promises(@before)
  List.filled_by(promised.size, job => min(promised[job], @draft.plan.loads[job]))
}

// Whether some party has a promised canoe in this plan that it goes without in the draft.
fn Search.restores_a_promise(self, plan: Plan) -> Bool {
  for job, promised in promises(@before) {
    if @draft.plan.loads[job] < min(promised, plan.loads[job]) { return true }
  }

  false
}

// A whole plan that follows from this past and costs nobody a canoe, if there is one. The usual
// plan is preferred, since serving what's owed first can break the trailers' ties differently.
fn Search.plan_at_no_cost(self, past: Plan) -> Plan? {
  owed = @owed()
  usual = plan_after(past, @now, @before)
  if costs_nobody(usual, owed) { return usual }

  // Another order can only help if the usual one favored a party that would go without anyway.
  if not @restores_a_promise(usual) { return none }
  var reordered = copy past
  serve_again(edit reordered, @now, @before)
  loading.load_owed_first(edit reordered, @now, @before.loads, owed)
  if costs_nobody(reordered, owed) { reordered } else { none }
}

// The draft with another past for this canoe, unless that costs someone a canoe, or passes over a
// job that has lost one.
fn Search.redrafted(self, canoe: Size, changed: Itinerary) -> Draft? {
  claim if result is some(found) { @is_sound(found) }

  past = @past_with(canoe, changed)
  plan = try @plan_at_no_cost(past)
  if has_needless_loss(@now, @before, plan) { none } else { Draft { past, plan } }
}

// Sends the canoe on from `so_far` with the first of these jobs. If that costs someone a canoe,
// it tries going on with the others, since one of them may have brought it to where it's needed.
fn Search.send(edit self, canoe: Size, so_far: Itinerary, jobs: [Size]) -> Draft? {
  claim if result is some(found) { @is_sound(found) }
  claim @plain == old @plain, @before == old @before, @draft == old @draft, @now == old @now

  job = jobs[0]
  if not @may_have(job, canoe, so_far) or not @tried.add((@kind(canoe), job)) { return none }
  var longer = so_far
  _ = longer.add(Leg { job: job, route: @plain.timetable.jobs[job].route })
  if @redrafted(canoe, longer) is some(found) { return found }
  for next in 1..jobs.size {
    if @send(canoe, longer, jobs[next..]) is some(found) { return found }
    if @must_have(jobs[next], canoe, longer) { break }
  }

  none
}

// Gives one more canoe to the first of these jobs that can have one, and says which that was.
fn Search.give_one(edit self, jobs: [Size]) -> (Size, Draft)? {
  claim if result is some((_, found)) { @is_sound(found) }
  claim @plain == old @plain, @before == old @before, @draft == old @draft, @now == old @now

  for index, job in jobs {
    if not is_short(@draft.past, job, @before) { continue }
    for (canoe, so_far) in @brought_for(job) {
      if @send(canoe, so_far, jobs[index..]) is some(found) { return (index, found) }
    }
  }

  none
}

// Gives the parties that left short the canoes that turn out to have been there for them, and
// returns the whole plan.
pub fn give_back(plain: Plan, now: Moment, before: Plan) -> Plan {
  claim result.timetable == plain.timetable, has_same_canoes(result, plain)
  claim builds_on(result, plain)
  claim if no_run_gains(now, before, plain) { no_run_gains(now, before, result) }
  claim if can_be_made_up(now, before, plain) { only_forced_losses(now, before, result) }

  // No party loses a canoe that it would have kept if none had been given back.
  claim keeps_promises(before, plan_after(plain, now, before), result)

  jobs = left_short(plain, now, before)
  var draft = Draft { past: plain, plan: plan_after(plain, now, before) }, first = 0

  // Each round serves one party better and leaves the earlier ones as they were, so this ends.
  loop {
    var search = Search { before, now, plain, draft }
    if search.give_one(jobs[first..]) is some((passed_over, next)) {
      draft = next
      first += passed_over
    } else if first > 0 {
      // Where the later parties took their canoes may have freed one for an earlier party.
      first = 0
    } else {
      return draft.plan
    }
  }
}
