// Plays seven kinds of random season at a tiny outfitter, against the slow model.
import random { Rng }
import ../helpers { route, stop }
import ../route as routes { Landing, Stop }
import ./model { jobs_gone, max_landings }
import ./random_steps {
  max_jobs, random_booking, random_hitch, random_keep, random_repair, random_return_or_cancel,
  random_run, random_step,
}
import ./steps { Step, Trial }

fn at_one_landing(canoes: Size) -> List<Landing> { List.filled(canoes, Size(0)) }

fn scattered(canoes: Size, edit rng: Rng) -> List<Landing> {
  List.filled_by(canoes, _ => Size(rng.below(max_landings)))
}

fn play_plain_season(edit rng: Rng) {
  var trial = Trial(scattered(1 + rng.below(4), edit rng))
  for _ in 0..30 {
    if rng.below(3) == 0 { trial.world.now += 1 }
    trial.play(random_step(trial.world, edit rng))
  }
}

test "every plan is the best that a full search can find" (seed: u64) {
  var rng = random.new(seed)
  for _ in 0..5 { play_plain_season(edit rng) }
}

// Most jobs are runs, so that there's plenty of room for stock.
fn play_stocked_season(edit rng: Rng) {
  homes = scattered(2 + rng.below(3), edit rng)
  var trial = Trial(homes, landings: 2 + rng.below(2))
  for _ in 0..30 {
    if rng.below(3) == 0 { trial.world.now += 1 }
    trial.play(match rng.below(10) {
      0 | 1 => random_keep(trial.world, edit rng)
      2..=4 if trial.world.jobs.size < max_jobs => random_run(trial.world, edit rng)
      else => random_step(trial.world, edit rng)
    })
  }
}

test "the landings lack as little as a full search can find, once parties are served" (seed: u64) {
  var rng = random.new(seed)
  for _ in 0..3 { play_stocked_season(edit rng) }
}

// Every canoe starts at one landing, so that the parties at the other depend on the trailers.
fn play_season_of_hitches(edit rng: Rng, keeps: Size) {
  var trial = Trial(at_one_landing(2 + rng.below(3)), landings: 2)
  for _ in 0..3 { trial.play(random_run(trial.world, edit rng)) }
  for _ in 0..keeps { trial.play(random_keep(trial.world, edit rng)) }
  for _ in 0..40 {
    if rng.below(4) == 0 { trial.world.now += 1 }
    trial.play(match rng.below(5) {
      0 | 1 => random_hitch(trial.world, edit rng)
      else => random_step(trial.world, edit rng)
    })
  }
}

test "after a hitch, the plan is the best there is, and what has left keeps what fits" (seed: u64) {
  var rng = random.new(seed)
  for keeps in 0..3 { play_season_of_hitches(edit rng, keeps) }
}

// In the seasons that have Olson, his is the first job.
const olson = 0

// Olson has most of the canoes. Others book them, hear that they're late and leave without them,
// and then it turns out that they came early.
fn play_false_alarm(edit rng: Rng, keeps: Size = 0) {
  canoes = 1 + rng.below(3)
  var trial = Trial(at_one_landing(canoes) + scattered(rng.below(2), edit rng))
  trial.play(:book(canoes, route(0, 0, 0, 1)))
  expect trial.plan.loads == [canoes]

  trial.world.now = 1
  for _ in 0..keeps {
    trial.play(random_keep(trial.world, edit rng))
    trial.play(random_run(trial.world, edit rng))
  }

  for _ in 0..30 {
    if trial.world.jobs.size == max_jobs - 2 { break }
    trial.play(match rng.below(20) {
      0 => random_run(trial.world, edit rng)
      else => random_booking(trial.world, edit rng)
    })
  }

  late = stop(rng.below(max_landings), 5 + rng.below(8))
  trial.play(:change_return(olson, late))
  for _ in 0..3 + rng.below(8) {
    trial.world.now += 1
    trial.play(random_step(trial.world, edit rng))
  }

  for _ in 0..3 {
    early = stop(rng.below(max_landings), 1 + rng.below(4))
    trial.play(:change_return(olson, early))
  }
}

test "canoes that came in time go to the parties that have left, at no cost to others" (seed: u64) {
  var rng = random.new(seed)
  for _ in 0..5 { play_false_alarm(edit rng) }
}

test "giving canoes back comes before stock" (seed: u64) {
  var rng = random.new(seed)
  for _ in 0..3 { play_false_alarm(edit rng, keeps: 3) }
}

// There are too many ways to serve so crowded a day to search them all before any of it has left.
fn book_full_day(edit trial: Trial, edit rng: Rng) {
  for _ in 0..40 {
    if trial.world.jobs.size == max_jobs { break }
    booking = random_booking(trial.world, edit rng)
    trial.set_up(if rng.below(8) == 0 { random_run(trial.world, edit rng) } else { booking })
  }
}

// A full day is booked at one or two landings, and its returns are entered late.
fn play_closing_time(edit rng: Rng) {
  homes = at_one_landing(2 + rng.below(3))
  var trial = Trial(homes, landings: 1 + rng.below(2))
  book_full_day(edit trial, edit rng)

  trial.world.now = rng.below(4)
  trial.set_up(random_repair(trial.world, edit rng))
  trial.world.now = 4
  for _ in 0..8 {
    trial.world.now += rng.below(3)
    parties = jobs_gone(trial.world).filter(job => trial.world.jobs[job].is_trip)
    trip = rng.choice(parties.first_items(3)) else continue
    time = trial.world.jobs[trip].route.from.time + 1h * (1 + rng.below(6))
    trial.play(:change_return(trip, Stop { landing: rng.below(trial.world.landings), time }))
  }
}

test "what has left takes whichever canoes were there, however late a return is entered" (
  seed: u64,
) {
  var rng = random.new(seed)
  for _ in 0..5 { play_closing_time(edit rng) }
}

// A full day depends on the trailers, and what became of them is only heard afterward.
fn play_breakdowns(edit rng: Rng) {
  var trial = Trial(at_one_landing(2 + rng.below(3)), landings: 2)
  for _ in 0..4 { trial.set_up(random_run(trial.world, edit rng)) }
  for _ in 0..rng.below(3) { trial.set_up(random_keep(trial.world, edit rng)) }
  book_full_day(edit trial, edit rng)

  trial.world.now = 4
  for _ in 0..8 {
    trial.world.now += rng.below(3)
    loads = trial.plan.loads
    loaded =
      jobs_gone(trial.world).filter(job => not trial.world.jobs[job].is_trip and loads[job] > 0)
    step: Step = match rng.below(6) {
      0 | 1 if rng.choice(loaded.filter(job => loads[job] > 1)) is some(run) =>
        :hitch(run, loads[run] - 1)
      2 | 3 if rng.choice(loaded) is some(run) => :cancel(run)
      4 => random_repair(trial.world, edit rng)
      else => random_return_or_cancel(trial.world, edit rng)
    }

    trial.play(step)
  }
}

test "what has left is served again when a run turns out not to have taken its canoes" (seed: u64) {
  var rng = random.new(seed)
  for _ in 0..5 { play_breakdowns(edit rng) }
}

// Olson is said to be bound for another landing, so parties leave without his canoes, and others
// book them from there. He came home after all, and some of those go without either way.
fn play_wrong_lake(edit rng: Rng) {
  canoes = 2 + rng.below(2)
  var trial = Trial(at_one_landing(canoes))
  trial.set_up(:book(canoes, route(0, 0, 0, 1)))
  var from: Size = 0
  for start in 1..2 + rng.below(3) {
    early = route(from, start, rng.below(max_landings), start + 1)
    trial.set_up(:book(1 + rng.below(2), early))
    from = early.to.landing
  }

  trial.world.now = 1
  trial.set_up(:change_return(olson, stop(1, 4)))
  if rng.below(4) == 0 { trial.world.now = 4 }
  trial.set_up(:repair(rng.below(canoes), 7))
  trial.world.now = 4
  trial.set_up(:add_run(2, route(1, 4, 0, 5)))

  // The damaged canoe is too late for most of the parties at home, and in time for the others.
  for _ in 0..max_jobs - trial.world.jobs.size {
    put_in = rng.below(2)
    start = 5 + 2 * put_in + rng.below(3)
    trial.set_up(:book(1, route(put_in, start, rng.below(max_landings), start + 1 + rng.below(8))))
  }

  trial.play(:change_return(olson, stop(0, 1)))
}

test "a canoe is given back if there's any way for that to cost nobody" (seed: u64) {
  var rng = random.new(seed)
  for _ in 0..20 { play_wrong_lake(edit rng) }
}
