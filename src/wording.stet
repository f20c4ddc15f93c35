// Puts times, stops and canoes into words, the way that a season file writes them.
import time
import ./route { Stop }
import ./season { Season }

pub fn when(moment: Moment) -> Text {
  clock = time.time_of_day(moment)
  "{time.date(moment)} {clock.hour.zero_pad(2)}:{clock.minute.zero_pad(2)}"
}

pub fn stop(season: Season, at: Stop) -> Text { "{season.landings[at.landing]} {when(at.time)}" }

pub fn canoe_names(season: Season, canoes: [Size]) -> Text {
  canoes.map(canoe => season.boats[canoe].name).join(" ")
}

pub fn canoes(count: Int) -> Text { count.with_noun("canoe", "canoes") }
