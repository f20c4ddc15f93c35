// The steps that a season is made of. Each is taken both in the slow model's world and in the plan.
import ../changes { Answer, Flag }
import ../helpers { hour, keeping, stop }
import ../plan { Canoe, Plan }
import ../route { Landing, Route, Stop }
import ../timetable { Timetable, Trailer }
import ./checks { belief_of, expect_model_agrees }
import ./model { Belief, Boat, Job, World, best_loads, max_landings }

// An Int that stands for a time is in hours.
pub type Step =
  | book(canoes: Int, route: Route)
  | add_run(capacity: Int, route: Route)
  | hitch(run: Size, capacity: Int)
  | cancel(job: Size)
  | change_return(trip: Size, to: Stop)
  | repair(canoe: Size, until: Int)
  | keep(landing: Landing, canoes: Int, from: Int, until: Int)
  | do_nothing

pub data Trial { world: World, plan: Plan }

pub fn Trial.new(homes: [Landing], landings: Size = max_landings) -> Trial {
  Trial {
    world: World { boats: homes.map(home => Boat { home }), landings },
    plan: Plan(Timetable(), homes.map(home => Canoe { home })),
  }
}

// Only a booking can be refused.
fn Trial.apply(edit self, step: Step) -> Answer {
  now = hour(@world.now)
  flags: List<Flag> = match step {
    :book(canoes, route) => {
      answer = changes.book(edit @plan, now, "party", canoes, route)
      if answer is :accepted(_) { @world.jobs.push(Job { is_trip: true, room: canoes, route }) }
      return answer
    }
    :add_run(capacity, route) => {
      // Each run has a trailer of its own.
      @world.jobs.push(Job { is_trip: false, room: capacity, route })
      trailer = Trailer { name: "{@world.jobs.size}", capacity }
      changes.add_run(edit @plan, now, "run", trailer, route)
    }
    :hitch(run, capacity) => {
      @world.jobs[run].room = capacity
      changes.hitch(edit @plan, now, run, Trailer { name: "spare {run}", capacity })
    }
    :cancel(job) => {
      @world.jobs[job].room = 0
      changes.cancel(edit @plan, now, job)
    }
    :change_return(trip, to) => {
      @world.jobs[trip].route = Route { from: @world.jobs[trip].route.from, to }
      changes.change_return(edit @plan, now, trip, to)
    }
    :repair(canoe, until) => {
      edit boat = @world.boats[canoe]
      boat.mended_at = until
      boat.hours_in_repair.retain(time => time < now)
      for hours in @world.now..until { _ = boat.hours_in_repair.add(hour(hours)) }
      changes.repair(edit @plan, now, canoe, hour(until))
    }
    :keep(landing, canoes, from, until) => {
      for hours in from..until { @world.kept[stop(landing, hours)] = canoes }
      changes.keep(edit @plan, now, keeping(landing, canoes, from, until))
      []  // With no flags, the checks expect that no party's number of canoes has changed.
    }
    :do_nothing => []
  }

  :accepted(flags)
}

// How many of a new booking's canoes the model can find.
fn possible_canoes(belief: Belief, canoes: Int, route: Route) -> Int {
  var world = copy belief.world
  world.jobs.push(Job { is_trip: true, room: canoes, route })
  best_loads(world, belief.had, belief.past)[world.jobs.size - 1]
}

// Takes the step, and checks the planner's answer and its new plan against the model.
pub fn Trial.play(edit self, step: Step) {
  belief = belief_of(@world, @plan)
  answer = @apply(step)
  if step is :book(canoes, route) {
    possible = possible_canoes(belief, canoes, route)
    if possible < canoes {
      expect answer == :refused(possible)
    } else {
      expect answer is :accepted(_)
    }
  }

  flags = if answer is :accepted(raised) { raised } else { List<Flag>() }
  expect_model_agrees(@world, belief, @plan, flags)
}

// Takes the step without a search to check it.
pub fn Trial.set_up(edit self, step: Step) { _ = @apply(step) }
