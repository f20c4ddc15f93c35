// How many canoes the outfitter would like to have lying at each landing, and when.
import ./route { Landing, Stop }

pub type Stock = Int where it >= 0

pub data Keep { landing: Landing, canoes: Stock, from: Moment, until: Moment } where from < until

pub fn Keep.covers(self, stop: Stop) -> Bool {
  @landing == stop.landing and @from <= stop.time < @until
}

fn Keep.overlaps(self, other: Keep) -> Bool {
  @landing == other.landing and @from < other.until and other.from < @until
}

// `standing` has the parts of each line that no later one has replaced.
pub type Keeps { pub readonly standing: List<Keep> }
  claim are_apart(@standing)

spec fn are_apart(keeps: [Keep]) -> Bool {
  every j in 0..keeps.size {
    every i in 0..j { not keeps[i].overlaps(keeps[j]) }
  }
}

// Whether the landing keeps this many in the line's minutes, and nothing else has changed.
pub spec fn overrules(line: Keep, before: Keeps, after: Keeps) -> Bool {
  every stop: Stop {
    after.at(stop)
      == if stop.landing == line.landing and line.from <= stop.time < line.until {
        line.canoes
      } else {
        before.at(stop)
      }
  }
}

spec fn is_part_of(part: Keep, keep: Keep) -> Bool {
  part.landing == keep.landing
    and part.canoes == keep.canoes
    and keep.from <= part.from
    and part.until <= keep.until
}

pub fn Keeps.new() -> Keeps {
  claim every stop: Stop { result.at(stop) == 0 }

  Keeps { standing: [] }
}

pub fn Keeps.at(self, stop: Stop) -> Stock {
  @standing.first_where(keep => keep.covers(stop))?.canoes else 0
}

pub fn Keeps.add(edit self, later: Keep) {
  claim overrules(later, old self, self)

  var standing: List<Keep> = [later]
  for count, keep in @standing {
    invariant every index in 1..standing.size {
      any done in 0..count { is_part_of(standing[index], @standing[done]) }
    }

    invariant every done in 0..count {
      every stop: Stop {
        if @standing[done].covers(stop) {
          any part in standing { part.covers(stop) }
        }
      }
    }

    if not keep.overlaps(later) {
      standing.push(keep)
      continue
    }

    if keep.from < later.from { standing.push(Keep { ..keep, until: later.from }) }
    if later.until < keep.until { standing.push(Keep { ..keep, from: later.until }) }
  }

  @standing = standing
}
