import random
import ./helpers { hour }
import ./replay as replays
import ./season as seasons

const changes = 25

// The lines of a valid season file, and the hour at which each job that isn't canceled leaves.
data Diary {
  lines: List<Text>,
  has_keeps: Bool,
  has_hitches: Bool,
  now: Int = 0,
  trailers: Int = 0,
  leaves_at: Map<Text, Int> = Map(),
}

fn random_stop(edit rng: random.Rng, hours: Int) -> Text {
  "Lake{rng.below(2)} {when(hour(hours))}"
}

fn Diary.random_change(edit self, edit rng: random.Rng) -> Text {
  if @has_hitches and rng.below(4) == 0 {
    runs = @leaves_at.keys().filter(name => name.starts_with("Run"))
    if rng.choice(runs) is some(run) {
      kind = if rng.below(2) == 0 { "Cart" } else { "Rack" }
      @trailers += 1
      return "hitch {run} {kind}{@trailers}"
    }
  }

  start = @now + rng.below(8)
  route = "{random_stop(edit rng, start)} to {random_stop(edit rng, start + 1 + rng.below(3))}"
  kind = rng.below(if @has_keeps { 12 } else { 10 })
  if kind >= 10 {
    span = "{when(hour(start))} to {when(hour(start + 1 + rng.below(12)))}"
    return "keep Lake{rng.below(2)} {rng.below(4)} {span}"
  }

  if kind < 4 {
    party = "Party{@lines.size}"
    @leaves_at[party] = start
    return "book {party} {1 + rng.below(2)} {route}"
  }

  if kind == 4 {
    run = "Run{@lines.size}"
    @trailers += 1
    @leaves_at[run] = start
    return "run {run} Rack{@trailers} {route}"
  }

  if kind < 9 and rng.choice(@leaves_at.keys().last_items(4)) is some(name) {
    left = @leaves_at[name]
    if left >= @now or name.starts_with("Run") {
      @leaves_at.retain((job, _) => job != name)
      return "cancel {name}"
    }

    return "return {name} {random_stop(edit rng, left + 1 + rng.below(8))}"
  }

  "repair K{rng.below(4)} until {when(hour(start))}"
}

fn without_totals(lines: [Text]) -> Text {
  summer = seasons.parse(lines.join("\n"))
  report(summer, replays.replay(summer)).cut_text("Both accept: ").0
}

test "what's reported for a line stays the same, whatever valid lines follow it" (seed: u64) {
  var rng = random.new(seed), earlier = ""
  var diary = Diary {
    lines: ["landing Lake0 K0 K1 K2", "landing Lake1 K3"],
    has_keeps: each(false, true),
    has_hitches: each(false, true),
  }

  // Each run and each hitch has a trailer of its own, so that none clash.
  for n in 1..=changes {
    diary.lines.extend(["trailer Rack{n} 2", "trailer Cart{n} 1"])
  }

  for _ in 0..changes {
    diary.now += rng.below(2)
    change = diary.random_change(edit rng)
    diary.lines.extend(["on {when(hour(diary.now))}", change])
    printed = without_totals(diary.lines)
    expect printed.first_bytes(earlier.size) == earlier

    // All that's new is under the new line.
    added = printed.trim_prefix(earlier)
    expect added.is_empty() or added.starts_with("line {diary.lines.size}: {change}\n")
    earlier = printed
  }
}
