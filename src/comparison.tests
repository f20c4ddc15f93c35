import random
import ./command { output, week }
import ./helpers { hour }
import ./replay as replays
import ./season as seasons

test "compare shows each kind of disagreement, and a late return's flag" {
  expect output("compare", [week]) == """
    line 9: book Dahl 1 Sawbill 2027-06-10 08:00 to Sawbill 2027-06-10 18:00
      ONLY THE OLD BOOK accepts Dahl. It counts 1 free at Sawbill, but 0 can be promised.
      On 2027-06-10 08:00:
        K1 K2: out with Berg, due at Sawbill 2027-06-11 16:00
        K3: at Brule, brought by Olson on 2027-06-07 16:00

    line 10: book Lund 1 Brule 2027-06-10 09:00 to Brule 2027-06-12 12:00
      ONLY THE ITINERARIES accept Lund. The old book counts 0 free at Brule, but 1 can be promised.
      On 2027-06-10 09:00:
        K3: at Brule, brought by Olson on 2027-06-07 16:00

    line 13: return Olson Brule 2027-06-08 12:00
      FLAGGED: Berg is short 2 of 2 canoes at Sawbill.
      On 2027-06-09 08:00:
        K1 K2: at Brule, brought by Olson on 2027-06-08 12:00

    Both accept: 2
    Both refuse: 0
    Only the old book accepts: 1 (Dahl)
    Only the itineraries accept: 1 (Lund)
    Still flagged: 1 (Berg)

    """
}

test "compare shows canoes on a trailer, in repair or spoken for, and a flag that's cleared" {
  more = """
    run extra Rack Brule 2027-06-08 13:00 to Sawbill 2027-06-08 14:30
    repair K3 until 2027-06-09 12:00
    return Olson Brule 2027-06-07 17:00
    cancel fetch
    book Aho 1 Sawbill 2027-06-08 14:00 to Sawbill 2027-06-08 18:00
    """
  printed = output("compare", [week, more])
  expect printed.contains("14:30\n  CLEARED: Berg is no longer short.\n\n")
  expect printed.contains("K1 K2: on Rack for run extra, due at Sawbill 2027-06-08 14:30\n")
  expect printed.contains("Olson on 2027-06-07 17:00, in repair until 2027-06-09 12:00\n")
  expect printed.ends_with("Still flagged: 0\n")
}

test "compare says who a canoe at the right landing is needed for" {
  more = """
    return Olson Brule 2027-06-07 17:00
    book Aho 1 Sawbill 2027-06-08 09:00 to Brule 2027-06-08 18:00
    """
  printed = output("compare", [week, more])
  expect printed.contains(
    "K1 K2: at Sawbill, brought by run fetch on 2027-06-08 08:30, needed for Berg on 2027-06-09 08:00\n"
  )
}

test "canoes with different stories each get a line" {
  season = """
    landing Sawbill K1 K2 K3 K4
    landing Brule
    trailer Rack 2
    on 2027-06-01 09:00
    repair K4 until 2027-06-20 12:00
    book Olson 1 Sawbill 2027-06-02 08:00 to Brule 2027-06-03 16:00
    run drop Rack Sawbill 2027-06-08 07:00 to Brule 2027-06-08 08:30
    book Lund 2 Brule 2027-06-09 08:00 to Brule 2027-06-11 16:00
    book Berg 1 Sawbill 2027-06-10 08:00 to Sawbill 2027-06-11 16:00
    on 2027-06-08 07:30
    book Dahl 1 Sawbill 2027-06-08 08:00 to Brule 2027-06-09 16:00
    """
  expect output("compare", [season]) == """
    line 8: book Lund 2 Brule 2027-06-09 08:00 to Brule 2027-06-11 16:00
      ONLY THE ITINERARIES accept Lund. The old book counts 0 free at Brule, but 2 can be promised.
      On 2027-06-09 08:00:
        K1: at Brule, brought by Olson on 2027-06-03 16:00
        K2: at Brule, brought by run drop on 2027-06-08 08:30

    line 11: book Dahl 1 Sawbill 2027-06-08 08:00 to Brule 2027-06-09 16:00
      ONLY THE OLD BOOK accepts Dahl. It counts 3 free at Sawbill, but 0 can be promised.
      On 2027-06-08 08:00:
        K1: at Brule, brought by Olson on 2027-06-03 16:00
        K2: on Rack for run drop, due at Brule 2027-06-08 08:30
        K3: at Sawbill, needed for Berg on 2027-06-10 08:00
        K4: at Sawbill, in repair until 2027-06-20 12:00

    Both accept: 2
    Both refuse: 0
    Only the old book accepts: 1 (Dahl)
    Only the itineraries accept: 1 (Lund)
    Still flagged: 0

    """
}

test "canceling a booking that a late return flagged leaves that flag as it was" {
  season = """
    landing Sawbill K1 K2
    on 2027-06-01 09:00
    book Olson 2 Sawbill 2027-06-02 08:00 to Sawbill 2027-06-03 16:00
    book Berg 2 Sawbill 2027-06-04 08:00 to Sawbill 2027-06-08 12:00
    on 2027-06-03 18:00
    return Olson Sawbill 2027-06-04 12:00
    cancel Berg
    """
  expect output("compare", [season]) == """
    line 6: return Olson Sawbill 2027-06-04 12:00
      FLAGGED: Berg is short 2 of 2 canoes at Sawbill.
      On 2027-06-04 08:00:
        K1 K2: out with Olson, due at Sawbill 2027-06-04 12:00

    Both accept: 2
    Both refuse: 0
    Only the old book accepts: 0
    Only the itineraries accept: 0
    Still flagged: 0

    """
}

test "canceling a booking that a repair flagged leaves that flag as it was" {
  season = """
    landing Sawbill K1
    on 2027-06-01 09:00
    book Berg 1 Sawbill 2027-06-04 08:00 to Sawbill 2027-06-08 12:00
    repair K1 until 2027-06-05 12:00
    cancel Berg
    """
  expect output("compare", [season]) == """
    line 4: repair K1 until 2027-06-05 12:00
      FLAGGED: Berg is short 1 of 1 canoe at Sawbill.
      On 2027-06-04 08:00:
        K1: at Sawbill, in repair until 2027-06-05 12:00

    Both accept: 1
    Both refuse: 0
    Only the old book accepts: 0
    Only the itineraries accept: 0
    Still flagged: 0

    """
}

const two_at_brule = """
  landing Sawbill
  landing Brule K1 K2
  trailer Rack 4
  trailer Cart 1
  on 2027-06-01 09:00
  """

test "the parties that both sides refuse are named, in the file's order" {
  changes = """
    book Berg 1 Brule 2027-06-09 08:00 to Brule 2027-06-11 16:00
    book Dahl 1 Brule 2027-06-09 08:00 to Brule 2027-06-11 16:00
    repair K2 until 2027-07-01 00:00
    cancel Berg
    book Berg2 1 Brule 2027-06-09 08:00 to Brule 2027-06-10 16:00
    book Aho 3 Brule 2027-06-03 08:00 to Brule 2027-06-03 18:00
    """
  expect output("compare", [two_at_brule, changes, each("", "cancel Berg2")]) == """
    line 8: repair K2 until 2027-07-01 00:00
      FLAGGED: Dahl is short 1 of 1 canoe at Brule.
      On 2027-06-09 08:00:
        K2: at Brule, in repair until 2027-07-01 00:00

    line 9: cancel Berg
      CLEARED: Dahl is no longer short.

    Both accept: 2
    Both refuse: 2 (Berg2, Aho)
    Only the old book accepts: 0
    Only the itineraries accept: 0
    Still flagged: 0

    """
}

const olson_then_fetch = """
  landing Sawbill
  landing Brule K1
  trailer Rack 4
  on 2027-06-01 09:00
  book Olson 1 Brule 2027-06-05 10:00 to Brule 2027-06-07 16:00
  run fetch Rack Brule 2027-06-08 07:00 to Sawbill 2027-06-08 08:30
  book Berg 1 Sawbill 2027-06-09 08:00 to Sawbill 2027-06-11 16:00
  """

test "a repair of a canoe that the plan has out gets a CHECK, before any flags" {
  repairs = """
    on 2027-06-05 18:00
    repair K1 until 2027-06-06 12:00
    on 2027-06-07 16:00
    repair K1 until 2027-06-07 18:00
    on 2027-06-08 07:01
    repair K1 until 2027-06-10 12:00
    """
  expect output("compare", [olson_then_fetch, repairs]) == """
    line 7: book Berg 1 Sawbill 2027-06-09 08:00 to Sawbill 2027-06-11 16:00
      ONLY THE ITINERARIES accept Berg. The old book counts 0 free at Sawbill, but 1 can be promised.
      On 2027-06-09 08:00:
        K1: at Sawbill, brought by run fetch on 2027-06-08 08:30

    line 9: repair K1 until 2027-06-06 12:00
      CHECK: K1 is out with Olson, due at Brule 2027-06-07 16:00.

    line 13: repair K1 until 2027-06-10 12:00
      CHECK: K1 is on Rack for run fetch, due at Sawbill 2027-06-08 08:30.
      FLAGGED: Berg is short 1 of 1 canoe at Sawbill.
      On 2027-06-09 08:00:
        K1: at Sawbill, brought by run fetch on 2027-06-08 08:30, in repair until 2027-06-10 12:00

    Both accept: 1
    Both refuse: 0
    Only the old book accepts: 0
    Only the itineraries accept: 1 (Berg)
    Still flagged: 1 (Berg)

    """
}

test "there's no CHECK in the minute that the canoe leaves or lands" {
  (now, checks) = each(("05 10:00", 0), ("05 10:01", 1), ("07 15:59", 1), ("07 16:00", 0))
  repair = "on 2027-06-{now}\nrepair K1 until 2027-06-{each(now, "30 12:00")}"
  expect output("compare", [olson_then_fetch, repair]).count("CHECK") == checks
}

test "naming the canoe that the plan has on the dock flags the party that was promised it" {
  changes = """
    book Berg 1 Brule 2027-06-05 10:00 to Brule 2027-06-09 16:00
    on 2027-06-05 12:00
    book Dahl 1 Brule 2027-06-06 08:00 to Brule 2027-06-06 18:00
    on 2027-06-05 18:00
    """
  missed = output("compare", [two_at_brule, changes, "repair K1 until 2027-06-08 00:00"])
  expect missed.contains("CHECK: K1 is out with Berg") and missed.ends_with("flagged: 0\n")
  mended = output("compare", [two_at_brule, changes, "repair K2 until 2027-06-08 00:00"])
  expect not mended.contains("CHECK") and mended.ends_with("flagged: 1 (Dahl)\n")
}

const diary_size = 25

// The lines of a valid season file, and the hour at which each job that isn't canceled leaves.
data Diary {
  lines: List<Text>,
  has_keeps: Bool,
  has_hitches: Bool,
  now: Int = 0,
  trailers: Int = 0,
  leaves_at: Map<Text, Int> = Map(),
}

fn random_stop(edit rng: random.Rng, hours: Int) -> Text {
  "Lake{rng.below(2)} {when(hour(hours))}"
}

fn Diary.random_change(edit self, edit rng: random.Rng) -> Text {
  if @has_hitches and rng.below(4) == 0 {
    runs = @leaves_at.keys().filter(name => name.starts_with("Run"))
    if rng.choice(runs) is some(run) {
      kind = if rng.below(2) == 0 { "Cart" } else { "Rack" }
      @trailers += 1
      return "hitch {run} {kind}{@trailers}"
    }
  }

  start = @now + rng.below(8)
  route = "{random_stop(edit rng, start)} to {random_stop(edit rng, start + 1 + rng.below(3))}"
  kind = rng.below(if @has_keeps { 12 } else { 10 })
  if kind >= 10 {
    span = "{when(hour(start))} to {when(hour(start + 1 + rng.below(12)))}"
    return "keep Lake{rng.below(2)} {rng.below(4)} {span}"
  }

  if kind < 4 {
    party = "Party{@lines.size}"
    @leaves_at[party] = start
    return "book {party} {1 + rng.below(2)} {route}"
  }

  if kind == 4 {
    run = "Run{@lines.size}"
    @trailers += 1
    @leaves_at[run] = start
    return "run {run} Rack{@trailers} {route}"
  }

  if kind < 9 and rng.choice(@leaves_at.keys().last_items(4)) is some(name) {
    left = @leaves_at[name]
    if left >= @now or name.starts_with("Run") {
      @leaves_at.retain((job, _) => job != name)
      return "cancel {name}"
    }

    return "return {name} {random_stop(edit rng, left + 1 + rng.below(8))}"
  }

  "repair K{rng.below(4)} until {when(hour(start))}"
}

fn without_totals(lines: [Text]) -> Text {
  summer = seasons.parse(lines.join("\n"))
  report(summer, replays.replay(summer)).cut_text("Both accept: ").0
}

test "what's reported for a line stays the same, whatever valid lines follow it" (seed: u64) {
  var rng = random.new(seed), earlier = ""
  var diary = Diary {
    lines: ["landing Lake0 K0 K1 K2", "landing Lake1 K3"],
    has_keeps: each(false, true),
    has_hitches: each(false, true),
  }

  // Each run and each hitch has a trailer of its own, so that none clash.
  for n in 1..=diary_size {
    diary.lines.extend(["trailer Rack{n} 2", "trailer Cart{n} 1"])
  }

  for _ in 0..diary_size {
    diary.now += rng.below(2)
    change = diary.random_change(edit rng)
    diary.lines.extend(["on {when(hour(diary.now))}", change])
    printed = without_totals(diary.lines)
    expect printed.first_bytes(earlier.size) == earlier

    // All that's new is under the new line.
    added = printed.trim_prefix(earlier)
    expect added.is_empty() or added.starts_with("line {diary.lines.size}: {change}\n")
    earlier = printed
  }
}
