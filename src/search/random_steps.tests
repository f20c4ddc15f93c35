// Draws steps that could come next in a world. Nothing here takes them.
import random { Rng }
import ../helpers { hour, route }
import ../route as routes { Route, Stop }
import ./model { World }
import ./steps { Step }

// With more jobs than this, the model's search takes too long.
pub const max_jobs = 10

fn random_route(world: World, edit rng: Rng) -> Route {
  start = world.now + rng.below(8)
  route(rng.below(world.landings), start, rng.below(world.landings), start + 1 + rng.below(3))
}

pub fn random_booking(world: World, edit rng: Rng) -> Step {
  :book(1 + rng.below(2), random_route(world, edit rng))
}

pub fn random_run(world: World, edit rng: Rng) -> Step {
  :add_run(1 + rng.below(2), random_route(world, edit rng))
}

// Gives some run a trailer of another size, or the same.
pub fn random_hitch(world: World, edit rng: Rng) -> Step {
  runs = List
    .filled_by(world.jobs.size, job => job)
    .filter(job => not world.jobs[job].is_trip and world.jobs[job].room > 0)
  run = rng.choice(runs) else return :do_nothing
  :hitch(run, 1 + rng.below(3))
}

fn random_return(world: World, edit rng: Rng, trip: Size) -> Step {
  landing = rng.below(world.landings)
  time = world.jobs[trip].route.from.time + 1h * (1 + rng.below(8))
  :change_return(trip, Stop { landing, time })
}

// Picks any job. A party that has left can only return, and the other jobs can only be canceled.
pub fn random_return_or_cancel(world: World, edit rng: Rng) -> Step {
  index = rng.below(world.jobs.size)
  job = world.jobs[index]
  can_return = job.is_trip and job.route.from.time < hour(world.now)
  if can_return { random_return(world, edit rng, index) } else { :cancel(index) }
}

pub fn random_repair(world: World, edit rng: Rng) -> Step {
  :repair(rng.below(world.boats.size), world.now + rng.below(6))
}

pub fn random_keep(world: World, edit rng: Rng) -> Step {
  (landing, canoes) = (rng.below(world.landings), rng.below(4))
  from = world.now + rng.below(6)
  :keep(landing, canoes, from, from + 1 + rng.below(12))
}

// The everyday mix, which has no hitches or keeps.
pub fn random_step(world: World, edit rng: Rng) -> Step {
  has_room = world.jobs.size < max_jobs
  match rng.below(10) {
    0..=4 if has_room => random_booking(world, edit rng)
    5 | 6 if has_room => random_run(world, edit rng)
    7 | 8 if world.jobs.size > 0 => random_return_or_cancel(world, edit rng)
    else => random_repair(world, edit rng)
  }
}
