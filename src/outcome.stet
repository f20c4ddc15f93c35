// What comes of replaying a season, for the reports to print.
import ./book { Booking }
import ./changes { Flag }
import ./plan { Plan }
import ./season { Entry, Request }
import ./sightings { Sighting }
import ./timetable { Job }

// `counted` is what the old book had free, and `possible` how many could really be there.
// A `check` is for a repair of a canoe that the plan has out on a job. Each job is as it stood at
// that line, since a later one may change it.
pub type Event =
  | only_old(request: Request, counted: Int, possible: Size)
  | only_new(request: Request, counted: Int)
  | flag(Flag, booking: Job)
  | check(canoe: Size, out_on: Job)

pub data Finding { entry: Entry, event: Event, sightings: List<Sighting> }

// `history` has the plan before each entry, and then the plan after the last.
pub data Outcome {
  plan: Plan,
  history: ProofOnly<List<Plan>>,
  bookings: List<Booking> = [],
  findings: List<Finding> = [],
  both_accept: Int = 0,
  both_refuse: List<Text> = [],
}
