// Compares the planner's plan with the slow model, after one step.
import ../changes { Flag }
import ../helpers { hour }
import ../plan { Plan }
import ./model {
  Belief, Past, World, best_loads, costs_a_party, could_go, harmless_loads, is_windfall, jobs_gone,
  kept_anyway, load_on, loses_needlessly, merit, pasts_with, plain_past, possible_loads,
  served_in_turn,
}

fn past_of(world: World, plan: Plan) -> Past {
  plan.itineraries.map(
    canoe => canoe.legs
      .filter(leg => leg.route.from.time < hour(world.now))
      .map(leg => Int(leg.job))
  )
}

fn loads_of(plan: Plan) -> List<Int> { plan.loads.map(load => Int(load)) }

pub fn belief_of(world: World, plan: Plan) -> Belief {
  Belief { world, past: past_of(world, plan), had: loads_of(plan) }
}

// `others` are the loads to compare with if canoes were given back, and otherwise empty.
fn expect_best_plan(world: World, had: [Int], others: [Int], plan: Plan, flags: [Flag]) {
  loads = loads_of(plan)
  past = past_of(world, plan)
  expect possible_loads(world, past).has(loads)
  best = best_loads(world, had, past, others)
  expect merit(world, had, past, loads) == merit(world, had, past, best)

  var expected = List<Flag>()
  for index, load in had {
    job = world.jobs[index]
    if job.is_trip and job.room > 0 and loads[index] != load {
      expected.push(Flag { job: index, missing: job.room - loads[index] })
    }
  }

  expect flags == expected
}

fn expect_true_past(world: World, belief: Belief, plan: Plan) {
  (had, loads) = (belief.had, loads_of(plan))
  (plain, past) = (plain_past(world, belief), past_of(world, plan))
  gone = jobs_gone(world)
  expect not costs_a_party(world, had, loads, best_loads(world, had, plain))

  for canoe, jobs in past {
    // A canoe keeps its past, and then stands in for a lost one, or joins a party that didn't
    // expect it.
    expect jobs.first_items(plain[canoe].size) == plain[canoe]
    for size in plain[canoe].size..=jobs.size {
      var shorter = copy past
      shorter[canoe].truncate(size)
      var passed_over = copy gone
      if jobs.get(size) is some(job) {
        expect gone.has(job) and could_go(world, shorter, canoe, job)
        expect load_on(plain, job) < had[job] or is_windfall(world, belief, shorter, canoe, job)
        passed_over.truncate(gone.find(job) else panic("it has left"))
      }

      // It isn't left lying, or given to a later job, if there's any way for one to have had it at
      // no cost, and without passing over a job that has lost one.
      for other in passed_over.flat_map(job => pasts_with(world, belief, shorter, canoe, job)) {
        served = served_in_turn(world, belief, other)
        expect loses_needlessly(world, had, served)
          or harmless_loads(world, had, served, loads).is_empty()
      }
    }
  }
}

// These hold whichever canoes were traded.
fn expect_fair_trades(world: World, had: [Int], past: Past) {
  expect not loses_needlessly(world, had, past)
  expect jobs_gone(world).all(job => world.jobs[job].is_trip or load_on(past, job) <= had[job])
}

pub fn expect_model_agrees(world: World, belief: Belief, plan: Plan, flags: [Flag]) {
  past = past_of(world, plan)
  is_return =
    world.jobs[..belief.had.size].map(job => job.route) != belief.world.jobs.map(job => job.route)
  others = if is_return { kept_anyway(world, belief, past, loads_of(plan)) } else { List<Int>() }
  expect_best_plan(world, belief.had, others, plan, flags)

  // The past is only rewritten by a changed return, or for a run that can't have taken its canoes.
  if is_return {
    expect_fair_trades(world, belief.had, past)
    expect_true_past(world, belief, plan)
  } else if jobs_gone(world).any(job => belief.had[job] > world.jobs[job].room) {
    expect_fair_trades(world, belief.had, past)
    expect past == plain_past(world, belief)
  } else {
    expect past == belief.past
  }
}
