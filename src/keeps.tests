import random
import ./helpers { brule, hour, keeping, sawbill, stop }

test "a later line cuts a gap in an earlier one, at its own landing only" {
  var keeps = Keeps()
  keeps.add(keeping(sawbill, 3, 1, 6))
  keeps.add(keeping(brule, 2, 0, 9))
  keeps.add(keeping(sawbill, 0, 2, 4))
  expect List.filled_by(7, hours => keeps.at(stop(sawbill, hours))) == [0, 3, 0, 0, 3, 3, 0]
  expect keeps.at(stop(brule, 3)) == 2
}

test "each hour is covered once, by the last line that named it" (seed: u64) {
  var rng = random.new(seed), keeps = Keeps(), kept = Map<Stop, Int>()
  for _ in 0..12 {
    from = rng.below(10)
    line = keeping(rng.below(2), rng.below(4), from, from + 1 + rng.below(6))
    keeps.add(line)
    for hours in from..16 {
      if hour(hours) < line.until { kept[stop(line.landing, hours)] = line.canoes }
    }

    for landing in 0..2 {
      for hours in 0..16 {
        here = stop(landing, hours)
        expect keeps.at(here) == (kept.get(here) else 0)
        expect keeps.standing.count(keep => keep.covers(here)) == Int(kept.has(here))
      }
    }
  }
}
