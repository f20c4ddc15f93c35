// Runs random changes at a tiny outfitter, and compares each plan with a search of every way that
// the canoes could go. The search uses none of the planner's code.
import random
import ./changes { Flag }
import ./helpers { hour, keeping, route, stop }
import ./plan { Canoe, Plan }
import ./route as routes { Route, Stop }
import ./timetable { Timetable, Trailer }

const max_landings = 3
const max_jobs = 10

// The test's own record of what it has asked for. A canceled job has no room.
data Job { is_trip: Bool, room: Int, route: Route }
data Boat { home: Size, hours_in_repair: Set<Moment> = Set(), mended_at: Int = 0 }

// `kept` says how many canoes a landing keeps in the hour that starts at each stop.
data World {
  now: Int = 0,
  jobs: List<Job> = [],
  boats: List<Boat>,
  landings: Size = max_landings,
  kept: Map<Stop, Int> = Map(),
}

// For each canoe, the jobs that have left with it.
type Past = List<List<Int>>

// Every list of coming jobs that one canoe could go on.
fn journeys(world: World, from: Stop) -> List<List<Int>> {
  var found: List<List<Int>> = [[]]
  for index, job in world.jobs {
    if job.route.from.landing != from.landing or job.route.from.time < from.time { continue }
    for rest in journeys(world, job.route.to) { found.push(rest + [index]) }
  }

  found
}

fn past_of(world: World, plan: Plan) -> Past {
  plan.itineraries.map(
    canoe => canoe.legs
      .filter(leg => leg.route.from.time < hour(world.now))
      .map(leg => Int(leg.job))
  )
}

fn end_of(world: World, canoe: Size, jobs: [Int]) -> Stop {
  if jobs.last() is some(job) {
    world.jobs[job].route.to
  } else {
    stop(world.boats[canoe].home, -1)
  }
}

fn free_from(world: World, canoe: Size, jobs: [Int]) -> Stop {
  end = end_of(world, canoe, jobs)
  Stop { ..end, time: max(end.time, hour(max(world.now, world.boats[canoe].mended_at))) }
}

// Every list of loads that could follow from what has already left.
fn possible_loads(world: World, past: Past) -> List<List<Int>> {
  var found: List<List<Int>> = [List.filled(world.jobs.size, 0)]
  for canoe, jobs in past {
    var extended = Set<List<Int>>()
    for journey in journeys(world, free_from(world, canoe, jobs)) {
      for loads in found {
        var more = copy loads
        for job in jobs + journey { more[job] += 1 }
        if journey.all(job => more[job] <= world.jobs[job].room) { _ = extended.add(more) }
      }
    }

    found = extended.keys()
  }

  found
}

fn has_reached(arrival: Stop, here: Stop) -> Bool {
  arrival.landing == here.landing and arrival.time <= here.time
}

// What the landings lack with these loads, added up over each hour from now on.
fn total_lack(world: World, past: Past, loads: [Int]) -> Int {
  var lack = 0
  for here, kept in world.kept {
    if here.time < hour(world.now) { continue }
    var lying = 0
    for canoe, jobs in past {
      lying += Int(has_reached(free_from(world, canoe, jobs), here))
    }

    for index, job in world.jobs {
      if job.route.from.time < hour(world.now) { continue }
      if has_reached(job.route.to, here) { lying += loads[index] }
      if has_reached(job.route.from, here) { lying -= loads[index] }
    }

    lack += max(kept - lying, 0)
  }

  lack
}

// A greater list is better: parties keep what they had, in order, then get more, then the lack
// counts, and then the hauls.
fn merit(world: World, had: [Int], past: Past, loads: [Int]) -> List<Int> {
  var kept = List<Int>(), served = List<Int>(), hauls = 0
  for index, job in world.jobs {
    if job.is_trip {
      kept.push(min(loads[index], had.get(index) else job.room))
      served.push(loads[index])
    } else {
      hauls += loads[index]
    }
  }

  kept + served + [-total_lack(world, past, loads), -hauls]
}

fn loads_of(plan: Plan) -> List<Int> { plan.loads.map(load => Int(load)) }

// Every list of loads that leaves each party what it had and would keep with `others`.
fn harmless_loads(world: World, had: [Int], past: Past, others: [Int]) -> List<List<Int>> {
  possible_loads(world, past).filter(loads => not costs_a_party(world, had, loads, others))
}

fn best_loads(world: World, had: [Int], past: Past, others: [Int] = []) -> List<Int> {
  harmless_loads(world, had, past, others).max_by(loads => merit(world, had, past, loads))
    else panic("some way is known to cost nobody")
}

fn random_route(world: World, edit rng: random.Rng) -> Route {
  start = world.now + rng.below(8)
  route(rng.below(world.landings), start, rng.below(world.landings), start + 1 + rng.below(3))
}

fn book(edit world: World, edit plan: Plan, edit rng: random.Rng) -> List<Flag> {
  job = Job { is_trip: true, room: 1 + rng.below(2), route: random_route(world, edit rng) }
  world.jobs.push(job)
  possible = best_loads(world, loads_of(plan), past_of(world, plan))[world.jobs.size - 1]
  answer = changes.book(edit plan, hour(world.now), "party", job.room, job.route)
  if possible < job.room {
    expect answer == :refused(possible)
    _ = world.jobs.pop()
    return []
  }

  :accepted(flags) = answer else panic("a booking that could be served was refused")
  flags
}

// Each run has a trailer of its own.
fn add_run(edit world: World, edit plan: Plan, edit rng: random.Rng) -> List<Flag> {
  job = Job { is_trip: false, room: 1 + rng.below(2), route: random_route(world, edit rng) }
  world.jobs.push(job)
  trailer = Trailer { name: "{world.jobs.size}", capacity: job.room }
  changes.add_run(edit plan, hour(world.now), "run", trailer, job.route)
}

fn hitch(edit world: World, edit plan: Plan, run: Size, capacity: Int) -> List<Flag> {
  world.jobs[run].room = capacity
  changes.hitch(edit plan, hour(world.now), run, Trailer { name: "spare {run}", capacity })
}

// Gives some run a trailer of another size, or the same.
fn flat(edit world: World, edit plan: Plan, edit rng: random.Rng) -> List<Flag> {
  runs = List
    .filled_by(world.jobs.size, job => job)
    .filter(job => not world.jobs[job].is_trip and world.jobs[job].room > 0)
  run = rng.choice(runs) else return []
  hitch(edit world, edit plan, run, 1 + rng.below(3))
}

fn cancel(edit world: World, edit plan: Plan, job: Size) -> List<Flag> {
  world.jobs[job].room = 0
  changes.cancel(edit plan, hour(world.now), job)
}

// Changes the return of a trip that has left, or cancels any other job.
fn upset(edit world: World, edit plan: Plan, edit rng: random.Rng) -> List<Flag> {
  index = rng.below(world.jobs.size)
  job = world.jobs[index]
  if not job.is_trip or job.route.from.time >= hour(world.now) {
    return cancel(edit world, edit plan, index)
  }

  to = Stop {
    landing: rng.below(world.landings),
    time: job.route.from.time + 1h * (1 + rng.below(8)),
  }

  come_back(edit world, edit plan, index, to)
}

fn come_back(edit world: World, edit plan: Plan, trip: Size, to: Stop) -> List<Flag> {
  world.jobs[trip].route = Route { from: world.jobs[trip].route.from, to }
  changes.change_return(edit plan, hour(world.now), trip, to)
}

fn repair(edit world: World, edit plan: Plan, edit rng: random.Rng) -> List<Flag> {
  mend(edit world, edit plan, rng.below(world.boats.size), world.now + rng.below(6))
}

fn mend(edit world: World, edit plan: Plan, canoe: Size, until: Int) -> List<Flag> {
  edit boat = world.boats[canoe]
  boat.mended_at = until
  boat.hours_in_repair.retain(time => time < hour(world.now))
  for hours in world.now..boat.mended_at { _ = boat.hours_in_repair.add(hour(hours)) }
  changes.repair(edit plan, hour(world.now), canoe, hour(boat.mended_at))
}

// It returns no flags, so `expect_best_plan` checks that no party's number of canoes changes.
fn keep(edit world: World, edit plan: Plan, edit rng: random.Rng) -> List<Flag> {
  (landing, canoes) = (rng.below(world.landings), rng.below(4))
  from = world.now + rng.below(6)
  until = from + 1 + rng.below(12)
  for hours in from..until { world.kept[stop(landing, hours)] = canoes }
  changes.keep(edit plan, hour(world.now), keeping(landing, canoes, from, until))
  []
}

// `others` are the loads to compare with if canoes were given back, and otherwise empty.
fn expect_best_plan(world: World, had: [Int], others: [Int], plan: Plan, flags: [Flag]) {
  loads = loads_of(plan)
  past = past_of(world, plan)
  expect possible_loads(world, past).has(loads)
  best = best_loads(world, had, past, others)
  expect merit(world, had, past, loads) == merit(world, had, past, best)

  var expected = List<Flag>()
  for index, load in had {
    job = world.jobs[index]
    if job.is_trip and job.room > 0 and loads[index] != load {
      expected.push(Flag { job: index, missing: job.room - loads[index] })
    }
  }

  expect flags == expected
}

// What was believed before a change.
data Belief { world: World, past: Past, had: List<Int> }

fn load_on(past: Past, job: Int) -> Int { past.count(jobs => jobs.has(job)) }

// The parties and runs that have left, in the order that they're served.
fn jobs_gone(world: World) -> List<Int> {
  List
    .filled_by(world.jobs.size, index => Int(index))
    .filter(job => world.jobs[job].route.from.time < hour(world.now))
    .sorted_by(job => (world.jobs[job].route.from.time, job))
}

fn could_go(world: World, past: Past, canoe: Size, job: Int) -> Bool {
  (end, start) = (end_of(world, canoe, past[canoe]), world.jobs[job].route.from)
  end.landing == start.landing
    and end.time <= start.time
    and not world.boats[canoe].hours_in_repair.has(start.time)
    and load_on(past, job) < world.jobs[job].room
}

// Whether the canoe was thought to be lying there, or to have been brought there by the same job.
fn was_expected(belief: Belief, past: Past, canoe: Size, job: Int) -> Bool {
  jobs = belief.world.jobs
  start = jobs[job].route.from
  begun = belief.past[canoe].filter(earlier => jobs[earlier].route.from.time <= start.time)
  var ends: List<Stop> = [end_of(belief.world, canoe, begun)]
  if past[canoe].last() is some(last) and begun.has(last) { ends.push(jobs[last].route.to) }
  ends.any(end => end.landing == start.landing and end.time <= start.time)
}

// Each job in turn makes up its number: with its own canoes in the file's order, then with those
// that nothing has left with since, and then with any. Among those, the longest waiting goes first.
fn served_in_turn(world: World, belief: Belief, take past: Past) -> Past {
  gone = jobs_gone(world)
  for turn, job in gone {
    canoes = List
      .filled_by(past.size, canoe => canoe)
      .sorted_by(canoe => end_of(world, canoe, past[canoe]).time)
    own = canoes.filter(canoe => belief.past[canoe].has(job)).sorted()
    spares = canoes.filter(canoe => not gone[turn..].any(later => belief.past[canoe].has(later)))
    for canoe in own + spares + canoes {
      if load_on(past, job) < belief.had[job] and could_go(world, past, canoe, job) {
        past[canoe].push(job)
      }
    }
  }

  past
}

// The past that a change would leave if no canoe were given back. The whole season is served again,
// since what left before the change reaches finds its own canoes.
fn plain_past(world: World, belief: Belief) -> Past {
  served_in_turn(world, belief, List.filled(belief.past.size, []))
}

fn is_windfall(world: World, belief: Belief, past: Past, canoe: Size, job: Int) -> Bool {
  world.jobs[job].is_trip and not was_expected(belief, past, canoe, job)
}

fn may_get(world: World, belief: Belief, past: Past, canoe: Size, job: Int) -> Bool {
  could_go(world, past, canoe, job)
    and (load_on(past, job) < belief.had[job] or is_windfall(world, belief, past, canoe, job))
}

// Every past in which the canoe goes on this job, and perhaps on others after it.
fn pasts_with(world: World, belief: Belief, take past: Past, canoe: Size, job: Int) -> List<Past> {
  if not may_get(world, belief, past, canoe, job) { return [] }
  past[canoe].push(job)
  jobs_gone(world).flat_map(next => pasts_with(world, belief, past, canoe, next)) + [past]
}

// Whether a party goes without a canoe that it had, and that it would have kept with `others`.
fn costs_a_party(world: World, had: [Int], loads: [Int], others: [Int]) -> Bool {
  List
    .filled_by(others.size, job => job)
    .any(job => world.jobs[job].is_trip and loads[job] < min(had[job], others[job]))
}

// Every past on the way from `plain` to this one, in which less has been given back.
fn stages(plain: Past, past: Past) -> List<Past> {
  var found: List<Past> = [plain]
  for canoe, jobs in past {
    for stage in copy found {
      for size in plain[canoe].size + 1..=jobs.size {
        var further = copy stage
        further[canoe] = jobs[..size]
        found.push(further)
      }
    }
  }

  found.filter(stage => stage != past)
}

// How many of its canoes each party would also have with less given back. Only for those does it go
// ahead of a party that booked first.
fn kept_anyway(world: World, belief: Belief, plan: Plan) -> List<Int> {
  (had, plain) = (belief.had, plain_past(world, belief))
  without_gifts = best_loads(world, had, plain)
  var kept: List<Int> = List.filled(had.size, 0)
  for stage in stages(plain, past_of(world, plan)) {
    served = served_in_turn(world, belief, stage)
    ways = harmless_loads(world, had, served, without_gifts)
    best = ways.max_by(loads => merit(world, had, served, loads)) else continue
    for job, load in best { kept[job] = max(kept[job], min(load, plan.loads[job])) }
  }

  kept
}

fn expect_true_past(world: World, belief: Belief, plan: Plan) {
  (had, loads) = (belief.had, loads_of(plan))
  (plain, past) = (plain_past(world, belief), past_of(world, plan))
  gone = jobs_gone(world)
  expect not costs_a_party(world, had, loads, best_loads(world, had, plain))

  for canoe, jobs in past {
    // A canoe keeps its past, and then stands in for a lost one, or joins a party that didn't
    // expect it.
    expect jobs.first_items(plain[canoe].size) == plain[canoe]
    for size in plain[canoe].size..=jobs.size {
      var shorter = copy past
      shorter[canoe].truncate(size)
      var passed_over = copy gone
      if jobs.get(size) is some(job) {
        expect gone.has(job) and could_go(world, shorter, canoe, job)
        expect load_on(plain, job) < had[job] or is_windfall(world, belief, shorter, canoe, job)
        passed_over.truncate(gone.find(job) else panic("it has left"))
      }

      // It isn't left lying, or given to a later job, if there's any way for one to have had it at
      // no cost, and without passing over a job that has lost one.
      for other in passed_over.flat_map(job => pasts_with(world, belief, shorter, canoe, job)) {
        served = served_in_turn(world, belief, other)
        expect loses_needlessly(world, had, served)
          or harmless_loads(world, had, served, loads).is_empty()
      }
    }
  }
}

// Whether the canoe was fit to go at this job's start, once the jobs ahead of it had theirs.
fn was_on_rack(world: World, past: Past, canoe: Size, job: Int) -> Bool {
  start = world.jobs[job].route.from
  ahead =
    past[canoe].filter(other => (world.jobs[other].route.from.time, other) < (start.time, job))
  end = end_of(world, canoe, ahead)
  end.landing == start.landing
    and end.time <= start.time
    and not world.boats[canoe].hours_in_repair.has(start.time)
}

// Whether something that has left has lost a canoe, and left another on the rack.
fn loses_needlessly(world: World, had: [Int], past: Past) -> Bool {
  for job in jobs_gone(world) {
    if load_on(past, job) >= min(had[job], world.jobs[job].room) { continue }
    for canoe, jobs in past {
      if not jobs.has(job) and was_on_rack(world, past, canoe, job) { return true }
    }
  }

  false
}

// These hold whichever canoes were traded.
fn expect_fair_trades(world: World, had: [Int], past: Past) {
  expect not loses_needlessly(world, had, past)
  expect jobs_gone(world).all(job => world.jobs[job].is_trip or load_on(past, job) <= had[job])
}

type Step =
  | book
  | add_run
  | flat
  | upset
  | repair
  | keep
  | cancel(job: Size)
  | hitch(run: Size, capacity: Int)
  | come_back(trip: Size, to: Stop)

fn take_step(edit world: World, edit plan: Plan, edit rng: random.Rng, step: Step) {
  belief = Belief { world, past: past_of(world, plan), had: loads_of(plan) }
  flags = match step {
    :book => book(edit world, edit plan, edit rng)
    :add_run => add_run(edit world, edit plan, edit rng)
    :flat => flat(edit world, edit plan, edit rng)
    :upset => upset(edit world, edit plan, edit rng)
    :repair => repair(edit world, edit plan, edit rng)
    :keep => keep(edit world, edit plan, edit rng)
    :cancel(job) => cancel(edit world, edit plan, job)
    :hitch(run, capacity) => hitch(edit world, edit plan, run, capacity)
    :come_back(trip, to) => come_back(edit world, edit plan, trip, to)
  }

  is_return =
    world.jobs[..belief.had.size].map(job => job.route) != belief.world.jobs.map(job => job.route)
  others = if is_return { kept_anyway(world, belief, plan) } else { List<Int>() }
  expect_best_plan(world, belief.had, others, plan, flags)

  // The past is only rewritten by a changed return, or for a run that can't have taken its canoes.
  past = past_of(world, plan)
  if is_return {
    expect_fair_trades(world, belief.had, past)
    expect_true_past(world, belief, plan)
  } else if jobs_gone(world).any(job => belief.had[job] > world.jobs[job].room) {
    expect_fair_trades(world, belief.had, past)
    expect past == plain_past(world, belief)
  } else {
    expect past == belief.past
  }
}

fn random_step(world: World, edit rng: random.Rng) -> Step {
  has_room = world.jobs.size < max_jobs
  match rng.below(10) {
    0..=4 if has_room => :book
    5 | 6 if has_room => :add_run
    7 | 8 if world.jobs.size > 0 => :upset
    else => :repair
  }
}

fn opening(homes: [Size]) -> (World, Plan) {
  world = World { boats: homes.map(home => Boat { home }) }
  (world, Plan(Timetable(), homes.map(home => Canoe { home })))
}

fn run_season(edit rng: random.Rng) {
  var (world, plan) = opening(List.filled_by(1 + rng.below(4), _ => Size(rng.below(max_landings))))
  for _ in 0..30 {
    if rng.below(3) == 0 { world.now += 1 }
    step = random_step(world, edit rng)
    take_step(edit world, edit plan, edit rng, step)
  }
}

test "every plan is the best that a full search can find" (seed: u64) {
  var rng = random.new(seed)
  for _ in 0..5 { run_season(edit rng) }
}

// Most jobs are runs, so that there's plenty of room for stock.
fn run_stocked_season(edit rng: random.Rng) {
  var (world, plan) = opening(List.filled_by(2 + rng.below(3), _ => Size(rng.below(max_landings))))
  world.landings = 2 + rng.below(2)
  for _ in 0..30 {
    if rng.below(3) == 0 { world.now += 1 }
    step: Step = match rng.below(10) {
      0 | 1 => :keep
      2..=4 if world.jobs.size < max_jobs => :add_run
      else => random_step(world, edit rng)
    }

    take_step(edit world, edit plan, edit rng, step)
  }
}

test "the landings lack as little as a full search can find, once parties are served" (seed: u64) {
  var rng = random.new(seed)
  for _ in 0..3 { run_stocked_season(edit rng) }
}

// Every canoe starts at one landing, so that the parties at the other depend on the trailers.
fn run_season_of_flats(edit rng: random.Rng, keeps: Size) {
  var (world, plan) = opening(List.filled(2 + rng.below(3), Size(0)))
  world.landings = 2
  for _ in 0..3 { take_step(edit world, edit plan, edit rng, :add_run) }
  for _ in 0..keeps { take_step(edit world, edit plan, edit rng, :keep) }
  for _ in 0..40 {
    if rng.below(4) == 0 { world.now += 1 }
    step: Step = if rng.below(5) < 2 { :flat } else { random_step(world, edit rng) }
    take_step(edit world, edit plan, edit rng, step)
  }
}

test "after a hitch, the plan is the best there is, and what has left keeps what fits" (seed: u64) {
  var rng = random.new(seed)
  for keeps in 0..3 { run_season_of_flats(edit rng, keeps) }
}

// Olson has most of the canoes. Others book them, hear that they're late and leave without them,
// and then it turns out that they came early.
fn run_false_alarm(edit rng: random.Rng, keeps: Size = 0) {
  olson = Job { is_trip: true, room: 1 + rng.below(3), route: route(0, 0, 0, 1) }
  others = List.filled_by(rng.below(2), _ => Size(rng.below(max_landings)))
  var (world, plan) = opening(List.filled(olson.room, Size(0)) + others)
  world.jobs.push(olson)
  expect changes.book(edit plan, hour(0), "Olson", olson.room, olson.route) == :accepted([])

  world.now = 1
  for _ in 0..keeps {
    take_step(edit world, edit plan, edit rng, :keep)
    take_step(edit world, edit plan, edit rng, :add_run)
  }

  for _ in 0..30 {
    if world.jobs.size == max_jobs - 2 { break }
    take_step(edit world, edit plan, edit rng, if rng.below(20) == 0 { :add_run } else { :book })
  }

  late = stop(rng.below(world.landings), 5 + rng.below(8))
  take_step(edit world, edit plan, edit rng, :come_back(0, late))
  for _ in 0..3 + rng.below(8) {
    world.now += 1
    step = random_step(world, edit rng)
    take_step(edit world, edit plan, edit rng, step)
  }

  for _ in 0..3 {
    early = stop(rng.below(world.landings), 1 + rng.below(4))
    take_step(edit world, edit plan, edit rng, :come_back(0, early))
  }
}

test "canoes that came in time go to the parties that have left, at no cost to others" (seed: u64) {
  var rng = random.new(seed)
  for _ in 0..5 { run_false_alarm(edit rng) }
}

test "giving canoes back comes before stock" (seed: u64) {
  var rng = random.new(seed)
  for _ in 0..3 { run_false_alarm(edit rng, keeps: 3) }
}

// Asks for the trip without a search to check the answer.
fn offer(edit world: World, edit plan: Plan, trip: Job) {
  if changes.book(edit plan, hour(world.now), "party", trip.room, trip.route) is :accepted(_) {
    world.jobs.push(trip)
  }
}

// There are too many ways to serve so crowded a day to search them all before any of it has left.
fn book_full_day(edit world: World, edit plan: Plan, edit rng: random.Rng) {
  for _ in 0..40 {
    if world.jobs.size == max_jobs { break }
    trip = Job { is_trip: true, room: 1 + rng.below(2), route: random_route(world, edit rng) }
    if rng.below(8) == 0 {
      _ = add_run(edit world, edit plan, edit rng)
    } else {
      offer(edit world, edit plan, trip)
    }
  }
}

// A full day is booked at one or two landings, and its returns are entered late.
fn run_closing_time(edit rng: random.Rng) {
  var (world, plan) = opening(List.filled(2 + rng.below(3), Size(0)))
  world.landings = 1 + rng.below(2)
  book_full_day(edit world, edit plan, edit rng)

  world.now = rng.below(4)
  _ = repair(edit world, edit plan, edit rng)
  world.now = 4
  for _ in 0..8 {
    world.now += rng.below(3)
    parties = jobs_gone(world).filter(job => world.jobs[job].is_trip)
    trip = rng.choice(parties.first_items(3)) else continue
    back = world.jobs[trip].route.from.time + 1h * (1 + rng.below(6))
    to = Stop { landing: rng.below(world.landings), time: back }
    take_step(edit world, edit plan, edit rng, :come_back(trip, to))
  }
}

test "what has left takes whichever canoes were there, however late a return is entered" (
  seed: u64,
) {
  var rng = random.new(seed)
  for _ in 0..5 { run_closing_time(edit rng) }
}

// A full day depends on the trailers, and what became of them is only heard afterward.
fn run_breakdowns(edit rng: random.Rng) {
  var (world, plan) = opening(List.filled(2 + rng.below(3), Size(0)))
  world.landings = 2
  for _ in 0..4 { _ = add_run(edit world, edit plan, edit rng) }
  for _ in 0..rng.below(3) { _ = keep(edit world, edit plan, edit rng) }
  book_full_day(edit world, edit plan, edit rng)

  world.now = 4
  for _ in 0..8 {
    world.now += rng.below(3)
    loaded = jobs_gone(world).filter(job => not world.jobs[job].is_trip and plan.loads[job] > 0)
    step: Step = match rng.below(6) {
      0 | 1 if rng.choice(loaded.filter(job => plan.loads[job] > 1)) is some(run) =>
        :hitch(run, plan.loads[run] - 1)
      2 | 3 if rng.choice(loaded) is some(run) => :cancel(run)
      4 => :repair
      else => :upset
    }

    take_step(edit world, edit plan, edit rng, step)
  }
}

test "what has left is served again when a run turns out not to have taken its canoes" (seed: u64) {
  var rng = random.new(seed)
  for _ in 0..5 { run_breakdowns(edit rng) }
}

// Olson is said to be bound for another landing, so parties leave without his canoes, and others
// book them from there. He came home after all, and some of those go without either way.
fn run_wrong_lake(edit rng: random.Rng) {
  canoes = 2 + rng.below(2)
  var (world, plan) = opening(List.filled(canoes, Size(0)))
  offer(edit world, edit plan, Job { is_trip: true, room: canoes, route: route(0, 0, 0, 1) })
  var from: Size = 0
  for start in 1..2 + rng.below(3) {
    early = route(from, start, rng.below(world.landings), start + 1)
    offer(edit world, edit plan, Job { is_trip: true, room: 1 + rng.below(2), route: early })
    from = early.to.landing
  }

  world.now = 1
  _ = come_back(edit world, edit plan, 0, stop(1, 4))
  if rng.below(4) == 0 { world.now = 4 }
  _ = mend(edit world, edit plan, rng.below(canoes), 7)
  world.now = 4
  fetch = route(1, 4, 0, 5)
  world.jobs.push(Job { is_trip: false, room: 2, route: fetch })
  _ = changes.add_run(edit plan, hour(4), "fetch", Trailer { name: "Rack", capacity: 2 }, fetch)

  // The damaged canoe is too late for most of the parties at home, and in time for the others.
  for _ in 0..max_jobs - world.jobs.size {
    put_in = rng.below(2)
    start = 5 + 2 * put_in + rng.below(3)
    late = route(put_in, start, rng.below(world.landings), start + 1 + rng.below(8))
    offer(edit world, edit plan, Job { is_trip: true, room: 1, route: late })
  }

  take_step(edit world, edit plan, edit rng, :come_back(0, stop(0, 1)))
}

test "a canoe is given back if there's any way for that to cost nobody" (seed: u64) {
  var rng = random.new(seed)
  for _ in 0..20 { run_wrong_lake(edit rng) }
}
