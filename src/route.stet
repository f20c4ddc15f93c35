// Places and times. Every time is the outfitter's wall clock, held as if it were UTC.

// A position in the outfitter's list of landings.
pub type Landing = Size

pub data Stop { landing: Landing, time: Moment }
pub data Route { from: Stop, to: Stop } where from.time < to.time

// A route is over at the minute that it arrives, so another can leave then.
pub fn Route.is_under_way(self, time: Moment) -> Bool { @from.time <= time < @to.time }
