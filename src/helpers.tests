// Short ways to write places and times in tests.
import ./keeps { Keep, Stock }
import ./route { Landing, Route, Stop }

pub const sawbill = 0
pub const brule = 1
pub const baker = 2

pub fn hour(hours: Int) -> Moment { Moment.epoch() + 1h * hours }

pub fn stop(landing: Landing, hours: Int) -> Stop { Stop { landing, time: hour(hours) } }

pub fn route(from: Landing, start: Int, to: Landing, end: Int) -> Route {
  Route { from: stop(from, start), to: stop(to, end) }
}

pub fn keeping(landing: Landing, canoes: Stock, from: Int, until: Int) -> Keep {
  Keep { landing, canoes, from: hour(from), until: hour(until) }
}
