// Short ways to write places, times and small plans in tests.
import ./changes { book }
import ./keeps { Keep, Stock }
import ./plan { Canoe, Plan }
import ./route { Landing, Route, Stop }
import ./timetable { Count, Timetable, Trailer }

pub const sawbill = 0
pub const brule = 1
pub const baker = 2

pub fn hour(hours: Int) -> Moment { Moment.epoch() + 1h * hours }

pub fn stop(landing: Landing, hours: Int) -> Stop { Stop { landing, time: hour(hours) } }

pub fn route(from: Landing, start: Int, to: Landing, end: Int) -> Route {
  Route { from: stop(from, start), to: stop(to, end) }
}

pub fn keeping(landing: Landing, canoes: Stock, from: Int, until: Int) -> Keep {
  Keep { landing, canoes, from: hour(from), until: hour(until) }
}

pub fn rack() -> Trailer { Trailer { name: "Rack", capacity: 2 } }

pub fn at_sawbill(canoes: Size) -> Plan {
  Plan(Timetable(), List.filled(canoes, Canoe { home: sawbill }))
}

// Books at hour 0, and expects that to go through with no flags.
pub fn promise(edit plan: Plan, party: Str, canoes: Count, trip: Route) {
  expect book(edit plan, hour(0), party, canoes, trip) == :accepted([])
}
