// The bookings and trailer runs. Both are jobs: they take canoes from one stop to another. The
// timetable also has the canoes that are to be kept at the landings.
import ./keeps { Keep, Keeps }
import ./route { Route, Stop }

pub type Count = Int where it >= 1

pub data Trailer { name: Text, capacity: Count }
pub type Purpose = trip(canoes: Count) | run(Trailer)

// A canceled job stays in the timetable, so that the others keep their positions.
pub data Job { name: Text, purpose: Purpose, route: Route, is_canceled: Bool = false }

// The most canoes that can go on it.
pub fn Job.room(self) -> Int {
  if @is_canceled { return 0 }
  match @purpose {
    :trip(canoes) => canoes
    :run(trailer) => trailer.capacity
  }
}

// How many canoes a party is waiting for. A trailer is content to run empty.
pub fn Job.need(self) -> Int {
  if @purpose is :trip(_) { @room() } else { 0 }
}

// A job can still be changed in the minute that it leaves.
pub fn Job.has_left(self, now: Moment) -> Bool { @route.from.time < now }

// Whether one trailer couldn't make both runs.
pub fn clash(first: Job, second: Job) -> Bool {
  first.purpose is :run(_)
    and first.purpose == second.purpose
    and not (first.is_canceled or second.is_canceled)
    and not (leads_to(first.route.to, second.route.from)
      or leads_to(second.route.to, first.route.from))
}

// Driving times aren't known, except that getting to another landing takes some time.
fn leads_to(arrival: Stop, departure: Stop) -> Bool {
  arrival.time < departure.time or arrival == departure
}

pub data TrailerBusy { other_run: Text }

pub type Timetable { pub readonly jobs: List<Job>, pub readonly keeps: Keeps }
  // A trailer makes one run at a time.
  claim every j in 0..@jobs.size {
    every i in 0..j { not clash(@jobs[i], @jobs[j]) }
  }

pub fn Timetable.new() -> Timetable { Timetable { jobs: [], keeps: Keeps() } }

pub fn Timetable.find(self, name: Str) -> Size? { @jobs.find_where(job => job.name == name) }

pub fn Timetable.add_trip(edit self, name: Str, canoes: Count, route: Route) {
  claim @jobs == old @jobs + [Job { name, purpose: :trip(canoes), route }]

  @jobs.push(Job { name, purpose: :trip(canoes), route })
}

pub fn Timetable.add_run(edit self, name: Str, trailer: Trailer, route: Route) {
  run = Job { name, purpose: :run(trailer), route }
  if @jobs.first_where(job => clash(job, run)) is some(other) {
    fail TrailerBusy { other_run: other.name }
  }

  @jobs.push(run)
}

// Gives a run to this trailer, which may be the one that it has.
pub fn Timetable.hitch(edit self, run: Size, trailer: Trailer) {
  require run < @jobs.size and @jobs[run].purpose is :run(_)

  hitched = Job { ..@jobs[run], purpose: :run(trailer) }
  for index, other in @jobs {
    if index != run and clash(other, hitched) { fail TrailerBusy { other_run: other.name } }
  }

  @jobs[run] = hitched
}

pub fn Timetable.add_keep(edit self, keep: Keep) { @keeps.add(keep) }

pub fn Timetable.cancel(edit self, job: Size) { @jobs[job].is_canceled = true }

// Changes when and where a party brings its canoes back.
pub fn Timetable.change_return(edit self, trip: Size, to: Stop) {
  require trip < @jobs.size and @jobs[trip].purpose is :trip(_)
  claim @jobs.size == old @jobs.size and @jobs[trip].route.to == to

  @jobs[trip].route = Route { from: @jobs[trip].route.from, to }
}
