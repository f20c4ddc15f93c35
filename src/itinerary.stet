// One canoe's summer. An Itinerary can only grow by a leg that the canoe is there to start.
import ./route { Landing, Route, Stop }

// A trip or a trailer run, with its position in the timetable.
pub data Leg { job: Size, route: Route }

// A canoe finishes the leg that it's on when damage is reported, and is mended where it lands.
pub data Repair { reported: Moment, ready: Moment }

pub type Place = at(Landing) | under_way(Leg)

pub type Itinerary {
  pub readonly home: Landing,
  pub readonly repairs: List<Repair>,
  pub readonly legs: List<Leg>,
}
  // The first leg starts at home, and each of the others where the one before it ended.
  claim if @legs.size > 0 { @legs[0].route.from.landing == @home }
  claim every i in 1..@legs.size { @legs[i].route.from.landing == @legs[i - 1].route.to.landing }

  // No leg starts before an earlier one has ended.
  claim every j in 0..@legs.size {
    every i in 0..j { @legs[i].route.to.time <= @legs[j].route.from.time }
  }

  // No leg starts while the canoe is waiting for repair.
  claim every leg in @legs {
    every repair in @repairs { not (repair.reported <= leg.route.from.time < repair.ready) }
  }

pub spec fn is_in_repair(canoe: Itinerary, time: Moment) -> Bool {
  any repair in canoe.repairs { repair.reported <= time < repair.ready }
}

pub fn Itinerary.new(home: Landing, take repairs: List<Repair> = []) -> Itinerary {
  Itinerary { home, repairs, legs: [] }
}

// Where the last leg leaves the canoe.
pub fn Itinerary.last_landing(self) -> Landing { @legs.last()?.route.to.landing else @home }

pub fn Itinerary.last_arrival(self) -> Moment? { @legs.last()?.route.to.time }

pub fn Itinerary.repair_at(self, time: Moment) -> Repair? {
  @repairs.first_where(repair => repair.reported <= time < repair.ready)
}

pub fn Itinerary.can_start(self, start: Stop) -> Bool {
  @last_landing() == start.landing
    and (@last_arrival() else start.time) <= start.time
    and @repair_at(start.time) is none
}

// Whether the leg leaves this job's landing after it does. In the same minute, the job that was
// entered first goes first.
fn Leg.is_after(self, job: Int, start: Stop) -> Bool {
  @route.from.landing == start.landing and (@route.from.time, @job) > (start.time, job)
}

// Whether the canoe is fit to go at this job's start, but waits there for a later one.
pub spec fn is_saved_for_later(canoe: Itinerary, job: Int, start: Stop) -> Bool {
  not is_in_repair(canoe, start.time) and any index, leg in canoe.legs {
    leg.is_after(job, start) and (index == 0 or canoe.legs[index - 1].route.to.time <= start.time)
  }
}

// Whether it's fit to go at this job's start, but stays there, for good or for a later job.
pub spec fn is_left_behind(canoe: Itinerary, job: Int, start: Stop) -> Bool {
  canoe.can_start(start) or is_saved_for_later(canoe, job, start)
}

pub fn Itinerary.stays_behind(self, job: Size, start: Stop) -> Bool {
  claim result == is_left_behind(self, job, start)

  if @repair_at(start.time) is not none { return false }
  for index, leg in @legs {
    has_landed = index == 0 or @legs[index - 1].route.to.time <= start.time
    if has_landed and leg.is_after(job, start) { return true }
  }

  @can_start(start)
}

// Adds the leg if the canoe is there to start it, and says whether it was.
pub fn Itinerary.add(edit self, leg: Leg) -> Bool {
  claim result == (old self).can_start(leg.route.from)
  claim @legs == if result { old @legs + [leg] } else { old @legs }
  claim @home == old @home, @repairs == old @repairs
  claim every job: Size, start: Stop {
    is_saved_for_later(self, job, start)
      == (is_saved_for_later(old self, job, start)
        or (result and leg.is_after(job, start) and (old self).can_start(start)))
  }

  if not @can_start(leg.route.from) { return false }
  @legs.push(leg)
  true
}

// Where and when the canoe is next free, if no damage is reported after `now`.
pub fn Itinerary.next_free(self, now: Moment) -> Stop {
  mended = @repair_at(now)?.ready else now
  Stop { landing: @last_landing(), time: max(@last_arrival() else now, mended) }
}

// How many legs have begun by this time.
fn Itinerary.legs_begun(self, time: Moment) -> Size {
  @legs.find_where(leg => leg.route.from.time > time) else @legs.size
}

pub fn Itinerary.place(self, time: Moment) -> Place {
  // The canoe is on each leg that's under way, so there can't be two, and on no other.
  claim every leg in @legs { leg.route.is_under_way(time) == (result == :under_way(leg)) }

  // Between two legs, it's at the landing that the second starts from.
  claim every i, leg in @legs {
    if time < leg.route.from.time and (i == 0 or @legs[i - 1].route.to.time <= time) {
      result == :at(leg.route.from.landing)
    }
  }

  // After them all, it stays where it was left.
  claim if every leg in @legs { leg.route.to.time <= time } { result == :at(@last_landing()) }

  begun = @legs_begun(time)
  if begun == 0 { return :at(@home) }
  latest = @legs[begun - 1]
  if latest.route.is_under_way(time) { :under_way(latest) } else { :at(latest.route.to.landing) }
}

// The leg that left before this time and lands after it.
pub fn Itinerary.leg_across(self, time: Moment) -> Leg? {
  claim every leg in @legs {
    (leg.route.from.time < time < leg.route.to.time) == (result == leg)
  }

  claim if result is some(leg) { @legs.has(leg) }

  @legs.first_where(leg => leg.route.from.time < time < leg.route.to.time)
}

pub fn Itinerary.last_leg_ended_by(self, time: Moment) -> Leg? {
  @legs.last_where(leg => leg.route.to.time <= time)
}

pub fn Itinerary.first_leg_from(self, time: Moment) -> Leg? {
  @legs.first_where(leg => leg.route.from.time >= time)
}
