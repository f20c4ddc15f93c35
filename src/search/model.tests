// A slow model of the planner, which searches every way that a tiny outfitter's canoes could go.
// It's written from the rules, and uses none of the planner's code.
import ../helpers { hour, stop }
import ../route { Route, Stop }

pub const max_landings = 3

// The test's own record of what it has asked for. A canceled job has no room.
pub data Job { is_trip: Bool, room: Int, route: Route }
pub data Boat { home: Size, hours_in_repair: Set<Moment> = Set(), mended_at: Int = 0 }

// `kept` says how many canoes a landing keeps in the hour that starts at each stop.
pub data World {
  now: Int = 0,
  jobs: List<Job> = [],
  boats: List<Boat>,
  landings: Size = max_landings,
  kept: Map<Stop, Int> = Map(),
}

// For each canoe, the jobs that have left with it.
pub type Past = List<List<Int>>

// Every list of coming jobs that one canoe could go on.
fn journeys(world: World, from: Stop) -> List<List<Int>> {
  var found: List<List<Int>> = [[]]
  for index, job in world.jobs {
    if job.route.from.landing != from.landing or job.route.from.time < from.time { continue }
    for rest in journeys(world, job.route.to) { found.push(rest + [index]) }
  }

  found
}

fn end_of(world: World, canoe: Size, jobs: [Int]) -> Stop {
  if jobs.last() is some(job) {
    world.jobs[job].route.to
  } else {
    stop(world.boats[canoe].home, -1)
  }
}

fn free_from(world: World, canoe: Size, jobs: [Int]) -> Stop {
  end = end_of(world, canoe, jobs)
  Stop { ..end, time: max(end.time, hour(max(world.now, world.boats[canoe].mended_at))) }
}

// Every list of loads that could follow from what has already left.
pub fn possible_loads(world: World, past: Past) -> List<List<Int>> {
  var found: List<List<Int>> = [List.filled(world.jobs.size, 0)]
  for canoe, jobs in past {
    var extended = Set<List<Int>>()
    for journey in journeys(world, free_from(world, canoe, jobs)) {
      for loads in found {
        var more = copy loads
        for job in jobs + journey { more[job] += 1 }
        if journey.all(job => more[job] <= world.jobs[job].room) { _ = extended.add(more) }
      }
    }

    found = extended.keys()
  }

  found
}

fn has_reached(arrival: Stop, here: Stop) -> Bool {
  arrival.landing == here.landing and arrival.time <= here.time
}

// What the landings lack with these loads, added up over each hour from now on.
fn total_lack(world: World, past: Past, loads: [Int]) -> Int {
  var lack = 0
  for here, kept in world.kept {
    if here.time < hour(world.now) { continue }
    var lying = 0
    for canoe, jobs in past {
      lying += Int(has_reached(free_from(world, canoe, jobs), here))
    }

    for index, job in world.jobs {
      if job.route.from.time < hour(world.now) { continue }
      if has_reached(job.route.to, here) { lying += loads[index] }
      if has_reached(job.route.from, here) { lying -= loads[index] }
    }

    lack += max(kept - lying, 0)
  }

  lack
}

// A greater list is better: parties keep what they had, in order, then get more, then the lack
// counts, and then the hauls.
pub fn merit(world: World, had: [Int], past: Past, loads: [Int]) -> List<Int> {
  var kept = List<Int>(), served = List<Int>(), hauls = 0
  for index, job in world.jobs {
    if job.is_trip {
      kept.push(min(loads[index], had.get(index) else job.room))
      served.push(loads[index])
    } else {
      hauls += loads[index]
    }
  }

  kept + served + [-total_lack(world, past, loads), -hauls]
}

// Every list of loads that leaves each party what it had and would keep with `others`.
pub fn harmless_loads(world: World, had: [Int], past: Past, others: [Int]) -> List<List<Int>> {
  possible_loads(world, past).filter(loads => not costs_a_party(world, had, loads, others))
}

pub fn best_loads(world: World, had: [Int], past: Past, others: [Int] = []) -> List<Int> {
  harmless_loads(world, had, past, others).max_by(loads => merit(world, had, past, loads))
    else panic("some way is known to cost nobody")
}

// What was believed before a change.
pub data Belief { world: World, past: Past, had: List<Int> }

pub fn load_on(past: Past, job: Int) -> Int { past.count(jobs => jobs.has(job)) }

// The parties and runs that have left, in the order that they're served.
pub fn jobs_gone(world: World) -> List<Int> {
  List
    .filled_by(world.jobs.size, index => Int(index))
    .filter(job => world.jobs[job].route.from.time < hour(world.now))
    .sorted_by(job => (world.jobs[job].route.from.time, job))
}

pub fn could_go(world: World, past: Past, canoe: Size, job: Int) -> Bool {
  (end, start) = (end_of(world, canoe, past[canoe]), world.jobs[job].route.from)
  end.landing == start.landing
    and end.time <= start.time
    and not world.boats[canoe].hours_in_repair.has(start.time)
    and load_on(past, job) < world.jobs[job].room
}

// Whether the canoe was thought to be lying there, or to have been brought there by the same job.
fn was_expected(belief: Belief, past: Past, canoe: Size, job: Int) -> Bool {
  jobs = belief.world.jobs
  start = jobs[job].route.from
  begun = belief.past[canoe].filter(earlier => jobs[earlier].route.from.time <= start.time)
  var ends: List<Stop> = [end_of(belief.world, canoe, begun)]
  if past[canoe].last() is some(last) and begun.has(last) { ends.push(jobs[last].route.to) }
  ends.any(end => end.landing == start.landing and end.time <= start.time)
}

// Each job in turn makes up its number: with its own canoes in the file's order, then with those
// that nothing has left with since, and then with any. Among those, the longest waiting goes first.
pub fn served_in_turn(world: World, belief: Belief, take past: Past) -> Past {
  gone = jobs_gone(world)
  for turn, job in gone {
    canoes = List
      .filled_by(past.size, canoe => canoe)
      .sorted_by(canoe => end_of(world, canoe, past[canoe]).time)
    own = canoes.filter(canoe => belief.past[canoe].has(job)).sorted()
    spares = canoes.filter(canoe => not gone[turn..].any(later => belief.past[canoe].has(later)))
    for canoe in own + spares + canoes {
      if load_on(past, job) < belief.had[job] and could_go(world, past, canoe, job) {
        past[canoe].push(job)
      }
    }
  }

  past
}

// The past that a change would leave if no canoe were given back. The whole season is served again,
// since what left before the change reaches finds its own canoes.
pub fn plain_past(world: World, belief: Belief) -> Past {
  served_in_turn(world, belief, List.filled(belief.past.size, []))
}

pub fn is_windfall(world: World, belief: Belief, past: Past, canoe: Size, job: Int) -> Bool {
  world.jobs[job].is_trip and not was_expected(belief, past, canoe, job)
}

fn may_get(world: World, belief: Belief, past: Past, canoe: Size, job: Int) -> Bool {
  could_go(world, past, canoe, job)
    and (load_on(past, job) < belief.had[job] or is_windfall(world, belief, past, canoe, job))
}

// Every past in which the canoe goes on this job, and perhaps on others after it.
pub fn pasts_with(
  world: World,
  belief: Belief,
  take past: Past,
  canoe: Size,
  job: Int,
) -> List<Past> {
  if not may_get(world, belief, past, canoe, job) { return [] }
  past[canoe].push(job)
  jobs_gone(world).flat_map(next => pasts_with(world, belief, past, canoe, next)) + [past]
}

// Whether a party goes without a canoe that it had, and that it would have kept with `others`.
pub fn costs_a_party(world: World, had: [Int], loads: [Int], others: [Int]) -> Bool {
  List
    .filled_by(others.size, job => job)
    .any(job => world.jobs[job].is_trip and loads[job] < min(had[job], others[job]))
}

// Every past on the way from `plain` to this one, in which less has been given back.
fn stages(plain: Past, past: Past) -> List<Past> {
  var found: List<Past> = [plain]
  for canoe, jobs in past {
    for stage in copy found {
      for size in plain[canoe].size + 1..=jobs.size {
        var further = copy stage
        further[canoe] = jobs[..size]
        found.push(further)
      }
    }
  }

  found.filter(stage => stage != past)
}

// How many of its canoes each party would also have with less given back. Only for those does it go
// ahead of a party that booked first.
pub fn kept_anyway(world: World, belief: Belief, past: Past, loads: [Int]) -> List<Int> {
  (had, plain) = (belief.had, plain_past(world, belief))
  without_gifts = best_loads(world, had, plain)
  var kept: List<Int> = List.filled(had.size, 0)
  for stage in stages(plain, past) {
    served = served_in_turn(world, belief, stage)
    ways = harmless_loads(world, had, served, without_gifts)
    best = ways.max_by(way => merit(world, had, served, way)) else continue
    for job, load in best { kept[job] = max(kept[job], min(load, loads[job])) }
  }

  kept
}

// Whether the canoe was fit to go at this job's start, once the jobs ahead of it had theirs.
fn was_on_rack(world: World, past: Past, canoe: Size, job: Int) -> Bool {
  start = world.jobs[job].route.from
  ahead =
    past[canoe].filter(other => (world.jobs[other].route.from.time, other) < (start.time, job))
  end = end_of(world, canoe, ahead)
  end.landing == start.landing
    and end.time <= start.time
    and not world.boats[canoe].hours_in_repair.has(start.time)
}

// Whether something that has left has lost a canoe, and left another on the rack.
pub fn loses_needlessly(world: World, had: [Int], past: Past) -> Bool {
  for job in jobs_gone(world) {
    if load_on(past, job) >= min(had[job], world.jobs[job].room) { continue }
    for canoe, jobs in past {
      if not jobs.has(job) and was_on_rack(world, past, canoe, job) { return true }
    }
  }

  false
}
