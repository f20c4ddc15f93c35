// How many canoes the outfitter would like to have lying at each landing, and when.
import ./route { Landing, Stop }

pub type Stock = Int where it >= 0

pub data Keep { landing: Landing, canoes: Stock, from: Moment, until: Moment } where from < until

pub fn Keep.covers(self, stop: Stop) -> Bool {
  @landing == stop.landing and @from <= stop.time < @until
}

fn Keep.overlaps(self, other: Keep) -> Bool {
  @landing == other.landing and @from < other.until and other.from < @until
}

// `standing` has the parts of each line that no later one has replaced.
pub type Keeps { pub readonly standing: List<Keep> }

pub fn Keeps.new() -> Keeps { Keeps { standing: [] } }

pub fn Keeps.at(self, stop: Stop) -> Stock {
  @standing.first_where(keep => keep.covers(stop))?.canoes else 0
}

pub fn Keeps.add(edit self, later: Keep) {
  var standing: List<Keep> = [later]
  for keep in @standing {
    if not keep.overlaps(later) {
      standing.push(keep)
      continue
    }

    if keep.from < later.from { standing.push(Keep { ..keep, until: later.from }) }
    if later.until < keep.until { standing.push(Keep { ..keep, from: later.until }) }
  }

  @standing = standing
}
