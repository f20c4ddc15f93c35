// Which canoes go on which jobs. `send` is the only way to put one on a job, so whatever code
// chooses the loads, it can't promise a canoe that isn't there, or overload a trailer.
import ./itinerary { Itinerary, Leg, Repair, is_left_behind, is_saved_for_later }
import ./route { Landing, Stop }
import ./timetable { Timetable, Trailer }

// What's known of a canoe, apart from its jobs.
pub data Canoe { home: Landing, repairs: List<Repair> = [] }

pub spec fn goes_on(canoe: Itinerary, job: Int) -> Bool {
  any leg in canoe.legs { leg.job == job }
}

pub type Plan {
  pub readonly timetable: Timetable,
  pub readonly itineraries: List<Itinerary>,
  pub readonly loads: List<Size>,
}
  claim @loads.size == @timetable.jobs.size

  // A job's load is the number of canoes whose itineraries have it, and they all fit.
  claim every job, load in @loads { load == @itineraries.count(canoe => goes_on(canoe, job)) }
  claim every job, load in @loads { load <= @timetable.jobs[job].room() }

  // A leg leaves and arrives when and where its job does.
  claim every canoe in @itineraries {
    every leg in canoe.legs {
      leg.job < @timetable.jobs.size and leg.route == @timetable.jobs[leg.job].route
    }
  }

pub spec fn canoes_for(plan: Plan, job: Int) -> Int {
  plan.itineraries.count(canoe => goes_on(canoe, job))
}

pub spec fn is_booking(plan: Plan, job: Int) -> Bool {
  plan.timetable.jobs.get(job) is some(found)
    and found.purpose is :trip(_)
    and not found.is_canceled
}

// How many of the canoes that a party asked for aren't going with it.
pub spec fn missing(plan: Plan, job: Int) -> Int {
  if is_booking(plan, job) and plan.timetable.jobs[job].purpose is :trip(wanted) {
    wanted - canoes_for(plan, job)
  } else {
    0
  }
}

// Whether the plan is for just these canoes, from these homes and with these repairs.
pub spec fn is_for(plan: Plan, canoes: [Canoe]) -> Bool {
  plan.itineraries.size == canoes.size and every index, canoe in canoes {
    plan.itineraries[index].home == canoe.home and plan.itineraries[index].repairs == canoe.repairs
  }
}

pub spec fn has_same_canoes(plan: Plan, other: Plan) -> Bool {
  plan.itineraries.size == other.itineraries.size and every index, canoe in other.itineraries {
    plan.itineraries[index].home == canoe.home and plan.itineraries[index].repairs == canoe.repairs
  }
}

// Whether each canoe has the legs that it had, and perhaps more after them.
pub spec fn builds_on(plan: Plan, other: Plan) -> Bool {
  plan.itineraries.size == other.itineraries.size and every index, canoe in other.itineraries {
    canoe.legs.is_prefix_of(plan.itineraries[index].legs)
  }
}

// Whether a job that leaves by this time only leaves behind canoes that it does in the other plan.
pub spec fn leaves_no_more_behind(time: Moment, plan: Plan, other: Plan) -> Bool {
  plan.itineraries.size == other.itineraries.size and every index, canoe in plan.itineraries {
    every job: Size, start: Stop {
      if start.time <= time and is_left_behind(canoe, job, start) {
        is_left_behind(other.itineraries[index], job, start)
      }
    }
  }
}

// Whether, from the turn of `first` on, a canoe is only saved for later if it is in the other plan.
pub spec fn saves_no_more(time: Moment, first: Int, plan: Plan, other: Plan) -> Bool {
  plan.itineraries.size == other.itineraries.size and every index, canoe in plan.itineraries {
    every job: Size, start: Stop {
      if (time, first) <= (start.time, job) and is_saved_for_later(canoe, job, start) {
        is_saved_for_later(other.itineraries[index], job, start)
      }
    }
  }
}

// If every canoe that goes on a job in one list does in the other, the other has at least as many.
pub proof fn has_no_more(fewer: [Itinerary], more: [Itinerary], job: Int) {
  require fewer.size == more.size
  require every index, canoe in fewer {
    if goes_on(canoe, job) { goes_on(more[index], job) }
  }

  spec gained = more.count(canoe => goes_on(canoe, job)) - fewer.count(canoe => goes_on(canoe, job))
  claim gained >= 0
  claim every index, canoe in more {
    if goes_on(canoe, job) and not goes_on(fewer[index], job) { gained > 0 }
  }

  if fewer.size > 0 {
    has_no_more(fewer[..fewer.size - 1], more[..more.size - 1], job)
  }
}

// Every canoe stays at home.
pub fn Plan.new(take timetable: Timetable, canoes: [Canoe]) -> Plan {
  claim result.timetable == old timetable and is_for(result, canoes)
  claim every canoe in result.itineraries { canoe.legs.is_empty() }

  loads = List.filled(timetable.jobs.size, Size(0))
  Plan { timetable, itineraries: canoes.map(canoe => Itinerary(canoe.home, canoe.repairs)), loads }
}

// Adds the job to the canoe's itinerary, if it's there in time and there's room for it.
pub fn Plan.send(edit self, canoe: Size, job: Size) -> Bool {
  require canoe < @itineraries.size, job < @loads.size
  claim @timetable == old @timetable, has_same_canoes(self, old self), builds_on(self, old self)
  spec wanted = (old self).timetable.jobs[job]
  claim leaves_no_more_behind(wanted.route.from.time, self, old self)
  claim saves_no_more(wanted.route.from.time, job, self, old self)
  claim result
    == (old @loads[job] < wanted.room()
      and (old self).itineraries[canoe].can_start(wanted.route.from))
  claim every index, before in old @itineraries {
    @itineraries[index].legs
      == if result and index == canoe {
        before.legs + [Leg { job, route: wanted.route }]
      } else {
        before.legs
      }
  }

  if @loads[job] == @timetable.jobs[job].room() { return false }
  if not @itineraries[canoe].add(Leg { job, route: @timetable.jobs[job].route }) { return false }
  @loads[job] += 1
  true
}

// Brings a job up to this load, or as near as the canoes at its landing allow. Those that have
// waited longest go first, which leaves the most slack for a late return.
pub fn Plan.fill(edit self, job: Size, load: Size) {
  claim @timetable == old @timetable, has_same_canoes(self, old self), builds_on(self, old self)
  claim leaves_no_more_behind(@timetable.jobs[job].route.from.time, self, old self)
  claim every other, had in old @loads { other == job or @loads[other] == had }

  start = @timetable.jobs[job].route.from
  while @loads[job] < load {
    canoe = @longest_waiting(start) else return
    if not @send(canoe, job) { return }
  }
}

fn Plan.longest_waiting(self, start: Stop) -> Size? {
  var best: (Size, Moment)? = none
  for canoe, itinerary in @itineraries {
    if not itinerary.can_start(start) { continue }
    arrival = itinerary.last_arrival() else return canoe
    if best is not some((_, earliest)) or arrival < earliest { best = (canoe, arrival) }
  }

  best?.0
}

pub fn Plan.canoes(self) -> List<Canoe> {
  @itineraries.map(canoe => Canoe { home: canoe.home, repairs: canoe.repairs })
}

pub fn Plan.canoes_on(self, job: Size) -> List<Size> {
  var canoes = List<Size>()
  for canoe, itinerary in @itineraries {
    if itinerary.legs.any(leg => leg.job == job) { canoes.push(canoe) }
  }

  canoes
}

// How many of a booking's canoes it would have to go without.
pub fn Plan.shortfall(self, job: Size) -> Int {
  require job < @loads.size
  claim result == missing(self, job)

  max(@timetable.jobs[job].need() - @loads[job], 0)
}

spec fn is_running(plan: Plan, job: Int, trailer: Trailer, time: Moment) -> Bool {
  plan.timetable.jobs.get(job) is some(run)
    and run.purpose == :run(trailer)
    and run.route.is_under_way(time)
}

spec fn rides(plan: Plan, canoe: Itinerary, trailer: Trailer, time: Moment) -> Bool {
  any leg in canoe.legs { is_running(plan, leg.job, trailer, time) }
}

// Counting over all of its runs, a trailer never has more canoes on it than it holds.
pub proof fn no_trailer_is_overloaded(plan: Plan, trailer: Trailer, time: Moment) {
  claim plan.itineraries.count(canoe => rides(plan, canoe, trailer, time)) <= trailer.capacity

  // If any canoe is on the trailer, all of them are on the same run as that one.
  rider = plan.itineraries.first_where(canoe => rides(plan, canoe, trailer, time)) else return
  leg = rider.legs.first_where(leg => is_running(plan, leg.job, trailer, time)) else return
  prove every canoe in plan.itineraries {
    every other in canoe.legs {
      if is_running(plan, other.job, trailer, time) { other.job == leg.job }
    }
  } by {
    prove plan.loads[other.job] > 0 and plan.loads[leg.job] > 0
  }

  count_same(
    plan.itineraries,
    canoe => rides(plan, canoe, trailer, time),
    canoe => goes_on(canoe, leg.job),
  )
}
