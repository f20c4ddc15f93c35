// Chooses how many canoes go on each job that hasn't left yet.
//
// From the time that they're next free, canoes are all alike, so this is a flow problem. A node is
// a spell at a landing. Canoes flow from one to another by waiting, by trailer or with a party,
// and all end at one node that stands for the end of the season. Where a landing keeps canoes, the
// arc for waiting there wants that many, and its penalty is the minutes that it lasts.
import ./flow { Arc, Flow }
import ./keeps { Stock }
import ./plan { Plan, builds_on, has_same_canoes, leaves_no_more_behind }
import ./route { Landing, Stop }

const season_end = 0

// A trip's cost doesn't decide who's served. It makes a search try the trailers before it takes a
// canoe from a later booking, which would then need a search of its own.
const trip_cost: i32 = -100
const haul_cost: i32 = 1

type Move = canoe_is_free | arrives(Size) | departs(Size) | keep_starts(Stock) | keep_ends
data Event { stop: Stop, move: Move }

// Within a minute, arrivals come before departures, and one keep ends before the next starts.
fn Event.order(self) -> Int {
  2 * @stop.time.micros() + Int(@move is :departs(_) | :keep_starts(_))
}

// In a spell, every arrival comes before every departure, so any of its canoes can take any job.
// The landing keeps `kept` canoes from the time of the spell's latest event.
data Spell {
  node: Size,
  latest: Moment,
  canoes: Int = 0,
  kept: Stock = 0,
  has_departure: Bool = false,
}

// `job_arcs` has an entry for each job that hasn't left, in order of departure.
type Network {
  arcs: List<Arc>,
  job_arcs: Map<Size, Size>,
  spells: Map<Landing, Spell>,
  node_count: Size,
}

spec fn is_coming(plan: Plan, now: Moment, job: Int) -> Bool {
  plan.timetable.jobs.get(job) is some(found) and not found.has_left(now)
}

fn coming_events(plan: Plan, now: Moment) -> List<Event> {
  claim every event in result {
    if event.move is :departs(job) { is_coming(plan, now, job) }
  }

  var events =
    plan.itineraries.map(canoe => Event { stop: canoe.next_free(now), move: :canoe_is_free })
  for index, job in plan.timetable.jobs {
    if job.is_canceled or job.has_left(now) { continue }
    events.push(Event { stop: job.route.from, move: :departs(index) })
    events.push(Event { stop: job.route.to, move: :arrives(index) })
  }

  for keep in plan.timetable.keeps.standing {
    if keep.until <= now { continue }
    start = Stop { landing: keep.landing, time: max(keep.from, now) }
    events.push(Event { stop: start, move: :keep_starts(keep.canoes) })
    events.push(Event { stop: Stop { ..start, time: keep.until }, move: :keep_ends })
  }

  events.sort_by_int(event => event.order())
  events
}

fn waiting_arc(spell: Spell, to: Size) -> Arc {
  Arc { from: spell.node, to, capacity: Int.max_value(), cost: 0, flow: spell.canoes }
}

// While a landing keeps canoes, each minute's count matters, so a spell has only that minute.
fn Spell.fits(self, event: Event) -> Bool {
  if @kept > 0 and @latest < event.stop.time { return false }
  not (@has_departure and event.move is :canoe_is_free | :arrives(_))
}

// Starts a new spell at the event's landing, unless the event fits in the current one.
fn Network.make_spell_for(edit self, event: Event) {
  var next = Spell { node: @node_count, latest: event.stop.time }
  if @spells.get(event.stop.landing) is some(spell) {
    if spell.fits(event) { return }
    minutes = (event.stop.time - spell.latest) / 1m
    @arcs.push(Arc { ..waiting_arc(spell, next.node), wanted: spell.kept, penalty: minutes })
    next = Spell { ..next, canoes: spell.canoes, kept: spell.kept }
  }

  @spells[event.stop.landing] = next
  @node_count += 1
}

// The flow starts as close to the earlier loads as it can, since a change leaves most of them be.
fn Network.new(plan: Plan, now: Moment, earlier_loads: [Size]) -> Network {
  claim every job, _ in result.job_arcs { is_coming(plan, now, job) }

  var network = Network { arcs: [], job_arcs: Map(), spells: Map(), node_count: season_end + 1 }
  for event in coming_events(plan, now) {
    network.make_spell_for(event)
    edit spell = network.spells[event.stop.landing]
    spell.latest = event.stop.time
    match event.move {
      :canoe_is_free => spell.canoes += 1
      :keep_starts(canoes) => spell.kept = canoes
      :keep_ends => spell.kept = 0
      :departs(index) => {
        job = plan.timetable.jobs[index]
        still_fit = min(earlier_loads.get(index) else 0, job.room())  // A trailer can be swapped.
        load = min(still_fit, spell.canoes)
        cost = if job.purpose is :trip(_) { trip_cost } else { haul_cost }
        spell.canoes -= load
        spell.has_departure = true
        network.job_arcs[index] = network.arcs.size

        // Its arrival will say where it ends.
        network.arcs.push(Arc {
          from: spell.node,
          to: season_end,
          capacity: job.room(),
          cost,
          flow: load,
        })
      }
      :arrives(index) => {
        edit arc = network.arcs[network.job_arcs[index]]
        arc.to = spell.node
        spell.canoes += arc.flow
      }
    }
  }

  for _, spell in network.spells { network.arcs.push(waiting_arc(spell, season_end)) }

  network
}

// How many canoes each job asks for. The jobs ask in the order that they were entered, and each
// gets as many as it can without taking any that have been given out.
type Round = List<Int>

// Parties first keep the canoes that they had, and a new one asks for all of its own. Only then do
// those that were short get more, so that mending one flag raises no other.
fn usual_rounds(plan: Plan, earlier_loads: [Size]) -> List<Round> {
  needs = plan.timetable.jobs.map(job => job.need())
  had = List.filled_by(needs.size, job => min(earlier_loads.get(job) else needs[job], needs[job]))
  [had, needs]
}

fn load_in_rounds(edit plan: Plan, now: Moment, earlier_loads: [Size], rounds: [Round]) {
  claim plan.timetable == old plan.timetable, has_same_canoes(plan, old plan)
  claim builds_on(plan, old plan), leaves_no_more_behind(now, plan, old plan)
  claim every index, job in plan.timetable.jobs {
    if job.has_left(now) { plan.loads[index] == (old plan).loads[index] }
  }

  Network { arcs, job_arcs, node_count, .. } = Network(plan, now, earlier_loads)
  var flow = Flow(node_count, arcs)
  for round in rounds {
    for job, canoes in round {
      if job_arcs.get(job) is some(arc) { flow.hold(arc, canoes) }
    }
  }

  // Stock only comes in now, when each party holds all that it can get. With nothing kept, either
  // search finds the fewest rides, but they break ties differently, and a file with no `keep` has
  // to get the answers that it always has.
  if plan.timetable.keeps.standing.is_empty() { flow.minimize_cost() } else { flow.minimize_lack() }

  for index, arc in job_arcs {
    plan.fill(index, flow.arcs[arc].flow)
    if plan.loads[index] != flow.arcs[arc].flow {
      panic("the flow only moves canoes that are there")
    }
  }
}

// Adds the jobs that haven't left to a plan that has those that have. `earlier_loads` are from
// before the latest change, and lack an entry for a job that it added.
pub fn load_coming_jobs(edit plan: Plan, now: Moment, earlier_loads: [Size]) {
  rounds = usual_rounds(plan, earlier_loads)
  load_in_rounds(edit plan, now, earlier_loads, rounds)
}

// Does the same, but no party gets more than it's owed until the others have what they're owed,
// even if it booked first.
pub fn load_owed_first(edit plan: Plan, now: Moment, earlier_loads: [Size], owed: [Int]) {
  var rounds = usual_rounds(plan, earlier_loads)
  rounds.insert(0, owed)
  load_in_rounds(edit plan, now, earlier_loads, rounds)
}
