// Runs random changes at a tiny outfitter, and compares each plan with a search of every way that
// the canoes could go. The search uses none of the planner's code.
import random
import ./changes { Flag }
import ./helpers { hour, route, stop }
import ./itinerary { Itinerary }
import ./plan { Canoe, Plan }
import ./route as routes { Route, Stop }
import ./timetable { Timetable, Trailer }

const landings = 3
const max_jobs = 10

// The test's own record of what it has asked for. A canceled job has no room.
data Job { is_trip: Bool, room: Int, route: Route }
data World { now: Int = 0, jobs: List<Job> = [], mended_at: List<Int> }

// Every list of coming jobs that one canoe could go on.
fn journeys(world: World, from: Stop) -> List<List<Int>> {
  var found: List<List<Int>> = [[]]
  for index, job in world.jobs {
    if job.route.from.landing != from.landing or job.route.from.time < from.time { continue }
    for rest in journeys(world, job.route.to) { found.push(rest + [index]) }
  }

  found
}

fn past_legs(world: World, canoe: Itinerary) -> List<Int> {
  canoe.legs.filter(leg => leg.route.from.time < hour(world.now)).map(leg => Int(leg.job))
}

// Every list of loads that could follow from what has already left.
fn possible_loads(world: World, plan: Plan) -> List<List<Int>> {
  var found: List<List<Int>> = [List.filled(world.jobs.size, 0)]
  for canoe, itinerary in plan.itineraries {
    past = past_legs(world, itinerary)
    end = if past.last() is some(job) { world.jobs[job].route.to } else { stop(itinerary.home, 0) }
    free = Stop { ..end, time: max(end.time, hour(max(world.now, world.mended_at[canoe]))) }

    var extended = Set<List<Int>>()
    for journey in journeys(world, free) {
      for loads in found {
        var more = copy loads
        for job in past + journey { more[job] += 1 }
        if journey.all(job => more[job] <= world.jobs[job].room) { _ = extended.add(more) }
      }
    }

    found = extended.keys()
  }

  found
}

// A greater list is better: parties keep what they had, in order, then get more, then hauls count.
fn merit(world: World, had: [Int], loads: [Int]) -> List<Int> {
  var kept = List<Int>(), served = List<Int>(), hauls = 0
  for index, job in world.jobs {
    if job.is_trip {
      kept.push(min(loads[index], had.get(index) else job.room))
      served.push(loads[index])
    } else {
      hauls += loads[index]
    }
  }

  kept + served + [-hauls]
}

fn loads_of(plan: Plan) -> List<Int> { plan.loads.map(load => Int(load)) }

fn best_loads(world: World, had: [Int], plan: Plan) -> List<Int> {
  possible_loads(world, plan).max_by(loads => merit(world, had, loads))
    else panic("all can stay put")
}

fn random_route(edit rng: random.Rng, now: Int) -> Route {
  start = now + rng.below(8)
  route(rng.below(landings), start, rng.below(landings), start + 1 + rng.below(3))
}

fn book(edit world: World, edit plan: Plan, edit rng: random.Rng) -> List<Flag> {
  job = Job { is_trip: true, room: 1 + rng.below(2), route: random_route(edit rng, world.now) }
  world.jobs.push(job)
  possible = best_loads(world, loads_of(plan), plan)[world.jobs.size - 1]
  answer = changes.book(edit plan, hour(world.now), "party", job.room, job.route)
  if possible < job.room {
    expect answer == :refused(possible)
    _ = world.jobs.pop()
    return []
  }

  :accepted(flags) = answer else panic("a booking that could be served was refused")
  flags
}

// Each run has a trailer of its own.
fn add_run(edit world: World, edit plan: Plan, edit rng: random.Rng) -> List<Flag> {
  job = Job { is_trip: false, room: 1 + rng.below(2), route: random_route(edit rng, world.now) }
  world.jobs.push(job)
  trailer = Trailer { name: "{world.jobs.size}", capacity: job.room }
  changes.add_run(edit plan, hour(world.now), "run", trailer, job.route)
}

// Cancels a job that hasn't left, or changes the return of a trip that has.
fn upset(edit world: World, edit plan: Plan, edit rng: random.Rng) -> List<Flag> {
  index = rng.below(world.jobs.size)
  edit job = world.jobs[index]
  if job.route.from.time >= hour(world.now) {
    job.room = 0
    return changes.cancel(edit plan, hour(world.now), index)
  }

  if not job.is_trip { return [] }
  to = Stop { landing: rng.below(landings), time: job.route.from.time + 1h * (1 + rng.below(8)) }
  job.route = Route { from: job.route.from, to }
  changes.change_return(edit plan, hour(world.now), index, to)
}

fn repair(edit world: World, edit plan: Plan, edit rng: random.Rng) -> List<Flag> {
  canoe = rng.below(world.mended_at.size)
  world.mended_at[canoe] = world.now + rng.below(6)
  changes.repair(edit plan, hour(world.now), canoe, hour(world.mended_at[canoe]))
}

fn expect_best_plan(world: World, before: Plan, plan: Plan, flags: [Flag]) {
  had = loads_of(before)
  loads = loads_of(plan)
  expect possible_loads(world, plan).has(loads)
  expect merit(world, had, loads) == merit(world, had, best_loads(world, had, plan))

  var expected = List<Flag>()
  for index, load in had {
    job = world.jobs[index]
    if job.is_trip and job.room > 0 and loads[index] != load {
      expected.push(Flag { job: index, missing: job.room - loads[index] })
    }

    // Nothing is put on a job after it has left.
    if job.route.from.time < hour(world.now) { expect loads[index] <= load }
  }

  expect flags == expected
}

fn run_season(edit rng: random.Rng) {
  canoes = List.filled_by(1 + rng.below(4), _ => Canoe { home: rng.below(landings) })
  var plan = Plan(Timetable(), canoes), world = World { mended_at: List.filled(canoes.size, 0) }
  for _ in 0..30 {
    if rng.below(3) == 0 { world.now += 1 }
    before = copy plan
    old_routes = world.jobs.map(job => job.route)
    has_room = world.jobs.size < max_jobs
    flags = match rng.below(10) {
      0..=4 if has_room => book(edit world, edit plan, edit rng)
      5 | 6 if has_room => add_run(edit world, edit plan, edit rng)
      7 | 8 if world.jobs.size > 0 => upset(edit world, edit plan, edit rng)
      else => repair(edit world, edit plan, edit rng)
    }

    expect_best_plan(world, before, plan, flags)

    // Only a changed return rewrites the past.
    if world.jobs[..old_routes.size].map(job => job.route) == old_routes {
      expect plan.itineraries.map(canoe => past_legs(world, canoe))
        == before.itineraries.map(canoe => past_legs(world, canoe))
    }
  }
}

test "every plan is the best that a full search can find" (seed: u64) {
  var rng = random.new(seed)
  for _ in 0..5 { run_season(edit rng) }
}
