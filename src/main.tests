import ./command { mistake, output, run_main }

const week_file: Str = embed "../samples/week.txt"
const week = week_file.trim_end()

test "compare shows each kind of disagreement, and a late return's flag" {
  expect output("compare", [week]) == """
    line 9: book Dahl 1 Sawbill 2027-06-10 08:00 to Sawbill 2027-06-10 18:00
      ONLY THE OLD BOOK accepts Dahl. It counts 1 free at Sawbill, but 0 can be promised.
      On 2027-06-10 08:00:
        K1 K2: out with Berg, due at Sawbill 2027-06-11 16:00
        K3: at Brule, brought by Olson on 2027-06-07 16:00

    line 10: book Lund 1 Brule 2027-06-10 09:00 to Brule 2027-06-12 12:00
      ONLY THE ITINERARIES accept Lund. The old book counts 0 free at Brule, but 1 can be promised.
      On 2027-06-10 09:00:
        K3: at Brule, brought by Olson on 2027-06-07 16:00

    line 13: return Olson Brule 2027-06-08 12:00
      FLAGGED: Berg is short 2 of 2 canoes at Sawbill.
      On 2027-06-09 08:00:
        K1 K2: at Brule, brought by Olson on 2027-06-08 12:00

    Both accept: 2
    Both refuse: 0
    Only the old book accepts: 1 (Dahl)
    Only the itineraries accept: 1 (Lund)
    Still flagged: 1 (Berg)

    """
}

test "compare shows canoes on a trailer, in repair or spoken for, and a flag that's cleared" {
  more = """
    run extra Rack Brule 2027-06-08 13:00 to Sawbill 2027-06-08 14:30
    repair K3 until 2027-06-09 12:00
    return Olson Brule 2027-06-07 17:00
    cancel fetch
    book Aho 1 Sawbill 2027-06-08 14:00 to Sawbill 2027-06-08 18:00
    """
  printed = output("compare", [week, more])
  expect printed.contains("14:30\n  CLEARED: Berg is no longer short.\n\n")
  expect printed.contains("K1 K2: on Rack for run extra, due at Sawbill 2027-06-08 14:30\n")
  expect printed.contains("Olson on 2027-06-07 17:00, in repair until 2027-06-09 12:00\n")
  expect printed.ends_with("Still flagged: 0\n")
}

test "compare says who a canoe at the right landing is needed for" {
  more = """
    return Olson Brule 2027-06-07 17:00
    book Aho 1 Sawbill 2027-06-08 09:00 to Brule 2027-06-08 18:00
    """
  printed = output("compare", [week, more])
  expect printed.contains(
    "K1 K2: at Sawbill, brought by run fetch on 2027-06-08 08:30, needed for Berg on 2027-06-09 08:00\n"
  )
}

test "a mistake in the file gives its line, and no report" {
  expect mistake([week, "run late Rack Brule 2027-06-08 08:00 to Sawbill 2027-06-08 10:00"])
    == "canoes: line 14: Rack can't make both late and fetch"
}

test "a # in a canoe's name is a mistake, and not the start of a comment" {
  expect mistake(["landing Brule K1 # K#2 was sold\nlanding Sawbill Canoe#1 Canoe#2\n"])
    == "canoes: line 2: a name can't contain `#`, and a comment needs a space before it"
}

test "a missing file or an unknown command exits with 2" {
  expect run_main(["paddle", "season"], [week]).code == 2
  expect run_main(["compare", "missing"], [week]).code == 2
}

test "output that's lost exits with 3" {
  exit = run_main(["compare", "season"], [week], loses_output: true)
  expect exit.code == 3
  expect exit.logged is [line] and line.starts_with("canoes: the output is incomplete: ")
}

// Two of Olson's canoes are coming back damaged, and the run that would miss them is replaced.
const mishaps = """
  run extra Rack Brule 2027-06-08 13:00 to Sawbill 2027-06-08 14:30
  repair K1 until 2027-06-09 12:00
  repair K2 until 2027-06-09 12:00
  run early Rack Sawbill 2027-06-07 19:00 to Brule 2027-06-07 20:30
  cancel fetch
  """

test "itineraries lists each canoe's trips, rides and repairs in order" {
  expect output("itineraries", [week, mishaps]) == """
    K1 starts at Sawbill and ends at Brule
      Sawbill 2027-06-05 08:00  to Brule 2027-06-08 12:00  with Olson
      Brule 2027-06-08 12:00    to Brule 2027-06-09 12:00  in repair
      Brule 2027-06-10 09:00    to Brule 2027-06-12 12:00  with Lund
    K2 starts at Sawbill and ends at Brule
      Sawbill 2027-06-05 08:00  to Brule 2027-06-08 12:00  with Olson
      Brule 2027-06-08 12:00    to Brule 2027-06-09 12:00  in repair
    K3 starts at Sawbill and ends at Sawbill
      Sawbill 2027-06-05 08:00  to Brule 2027-06-08 12:00    with Olson
      Brule 2027-06-08 13:00    to Sawbill 2027-06-08 14:30  on Rack for run extra
      Sawbill 2027-06-09 08:00  to Sawbill 2027-06-11 16:00  with Berg

    """
}

test "trailers lists the runs that weren't canceled, in order, with what they pick up" {
  expect output("trailers", [week, mishaps]) == """
    early  Rack  Sawbill 2027-06-07 19:00  to Brule 2027-06-07 20:30    0 of 2
    extra  Rack  Brule 2027-06-08 13:00    to Sawbill 2027-06-08 14:30  1 of 2  K3

    """
}

test "bookings lists what the Python book kept, and marks a party that's short" {
  expect output("bookings", [week, mishaps]) == """
    Olson  Sawbill 2027-06-05 08:00  to Brule 2027-06-08 12:00    3 of 3           K1 K2 K3
    Berg   Sawbill 2027-06-09 08:00  to Sawbill 2027-06-11 16:00  1 of 2, FLAGGED  K3
    Lund   Brule 2027-06-10 09:00    to Brule 2027-06-12 12:00    1 of 1           K1

    """
}

test "a repair starts at once at a landing, and isn't listed if it's over before the canoe lands" {
  season = """
    landing Sawbill K1 K2
    on 2027-06-01 09:00
    book Olson 1 Sawbill 2027-06-02 08:00 to Sawbill 2027-06-03 16:00
    on 2027-06-02 09:00
    repair K1 until 2027-06-03 16:00
    repair K2 until 2027-06-03 16:00
    """
  expect output("itineraries", [season]) == """
    K1 starts at Sawbill and ends at Sawbill
      Sawbill 2027-06-02 08:00  to Sawbill 2027-06-03 16:00  with Olson
    K2 starts at Sawbill and ends at Sawbill
      Sawbill 2027-06-02 09:00  to Sawbill 2027-06-03 16:00  in repair

    """
}

test "canceling a booking that a late return flagged leaves that flag as it was" {
  season = """
    landing Sawbill K1 K2
    on 2027-06-01 09:00
    book Olson 2 Sawbill 2027-06-02 08:00 to Sawbill 2027-06-03 16:00
    book Berg 2 Sawbill 2027-06-04 08:00 to Sawbill 2027-06-08 12:00
    on 2027-06-03 18:00
    return Olson Sawbill 2027-06-04 12:00
    cancel Berg
    """
  expect output("compare", [season]) == """
    line 6: return Olson Sawbill 2027-06-04 12:00
      FLAGGED: Berg is short 2 of 2 canoes at Sawbill.
      On 2027-06-04 08:00:
        K1 K2: out with Olson, due at Sawbill 2027-06-04 12:00

    Both accept: 2
    Both refuse: 0
    Only the old book accepts: 0
    Only the itineraries accept: 0
    Still flagged: 0

    """
}

test "canceling a booking that a repair flagged leaves that flag as it was" {
  season = """
    landing Sawbill K1
    on 2027-06-01 09:00
    book Berg 1 Sawbill 2027-06-04 08:00 to Sawbill 2027-06-08 12:00
    repair K1 until 2027-06-05 12:00
    cancel Berg
    """
  expect output("compare", [season]) == """
    line 4: repair K1 until 2027-06-05 12:00
      FLAGGED: Berg is short 1 of 1 canoe at Sawbill.
      On 2027-06-04 08:00:
        K1: at Sawbill, in repair until 2027-06-05 12:00

    Both accept: 1
    Both refuse: 0
    Only the old book accepts: 0
    Only the itineraries accept: 0
    Still flagged: 0

    """
}

test "a walk-in finds the canoes that a trailer brought home for stock" {
  season = """
    landing Sawbill K1 K2 K3
    landing Brule
    trailer Rack 4
    on 2027-06-01 09:00
    keep Sawbill 2 2027-06-01 09:00 to 2027-06-30 18:00
    book Olson 3 Sawbill 2027-06-05 08:00 to Brule 2027-06-07 16:00
    run fetch Rack Brule 2027-06-08 07:00 to Sawbill 2027-06-08 08:30
    on 2027-06-09 07:30
    book Walker 2 Sawbill 2027-06-09 08:00 to Sawbill 2027-06-09 18:00
    """
  expect output("compare", [season]) == """
    Both accept: 2
    Both refuse: 0
    Only the old book accepts: 0
    Only the itineraries accept: 0
    Still flagged: 0

    """
}

test "stock rides the first run that can still take it, and no more rides than is kept" {
  season = """
    landing Sawbill K1
    landing Brule K2 K3
    landing Baker K4
    trailer Rack 4
    on 2027-06-01 09:00
    run early Rack Brule 2027-06-02 07:00 to Sawbill 2027-06-02 08:30
    run first Rack Brule 2027-06-08 07:00 to Sawbill 2027-06-08 08:30
    run again Rack Brule 2027-06-10 07:00 to Sawbill 2027-06-10 08:30
    run third Rack Baker 2027-06-12 07:00 to Sawbill 2027-06-12 07:30
    on 2027-06-03 09:00
    keep Sawbill 3 2027-06-03 09:00 to 2027-06-30 18:00
    repair K3 until 2027-06-09 12:00
    """
  expect output("trailers", [season]) == """
    early  Rack  Brule 2027-06-02 07:00  to Sawbill 2027-06-02 08:30  0 of 4
    first  Rack  Brule 2027-06-08 07:00  to Sawbill 2027-06-08 08:30  1 of 4  K2
    again  Rack  Brule 2027-06-10 07:00  to Sawbill 2027-06-10 08:30  1 of 4  K3
    third  Rack  Baker 2027-06-12 07:00  to Sawbill 2027-06-12 07:30  0 of 4

    """
}

// Olson's canoe is due in time for the run that takes it to Brule for stock.
const brule_keeps_one = """
  landing Sawbill K1
  landing Brule
  trailer Rack 4
  on 2027-06-01 09:00
  book Olson 1 Sawbill 2027-06-02 08:00 to Sawbill 2027-06-03 16:00
  book Berg 1 Sawbill 2027-06-04 08:00 to Sawbill 2027-06-04 18:00
  run drop Rack Sawbill 2027-06-04 19:00 to Brule 2027-06-04 20:00
  keep Brule 1 2027-06-01 09:00 to 2027-06-30 18:00
  """

test "a booking takes a canoe that was to be hauled for stock, until the run has left" {
  minute = each("19:00", "19:01")
  dahl = "book Dahl 1 Sawbill 2027-06-05 08:00 to Sawbill 2027-06-05 18:00"
  listed = output("bookings", [brule_keeps_one, "on 2027-06-04 {minute}", dahl])
  expect listed.contains("Dahl") == (minute == "19:00")
}

test "stock starts a new line whenever the extras change" {
  season = """
    landing Sawbill K1 K2 K3 K4
    landing Brule
    landing Baker
    trailer Rack 2
    on 2027-06-01 09:00
    book Olson 3 Sawbill 2027-06-05 08:00 to Brule 2027-06-07 16:00
    book Aho 1 Sawbill 2027-06-04 08:00 to Baker 2027-06-07 16:00
    run fetch Rack Brule 2027-06-08 07:00 to Sawbill 2027-06-08 08:30
    keep Sawbill 3 2027-06-01 09:00 to 2027-06-30 18:00
    """
  expect output("stock", [season]) == """
    Sawbill 2027-06-05 08:00 to 2027-06-07 16:00: 0 of 3
    Sawbill 2027-06-07 16:00 to 2027-06-08 07:00: 0 of 3 (extra: 3 at Brule, 1 at Baker)
    Sawbill 2027-06-08 07:00 to 2027-06-08 08:30: 0 of 3 (extra: 1 at Brule, 1 at Baker)
    Sawbill 2027-06-08 08:30 to 2027-06-30 18:00: 2 of 3 (extra: 1 at Brule, 1 at Baker)

    """
}

test "stock lists each landing's lines together, once a booking has taken canoes off the run" {
  season = """
    landing Sawbill
    landing Brule K1 K2 K3
    landing Baker
    trailer Rack 4
    on 2027-06-01 09:00
    keep Sawbill 3 2027-06-08 08:30 to 2027-06-15 18:00
    keep Brule 1 2027-06-09 00:00 to 2027-06-09 12:00
    run fetch Rack Brule 2027-06-08 07:00 to Sawbill 2027-06-08 08:30
    on 2027-06-08 07:00
    book Lund 2 Brule 2027-06-09 09:00 to Baker 2027-06-12 12:00
    """
  expect output("stock", [season]) == """
    Sawbill 2027-06-08 08:30 to 2027-06-09 00:00: 1 of 3 (extra: 2 at Brule)
    Sawbill 2027-06-09 00:00 to 2027-06-09 09:00: 1 of 3 (extra: 1 at Brule)
    Sawbill 2027-06-09 09:00 to 2027-06-12 12:00: 1 of 3
    Sawbill 2027-06-12 12:00 to 2027-06-15 18:00: 1 of 3 (extra: 2 at Baker)
    Brule 2027-06-09 09:00 to 2027-06-09 12:00: 0 of 1

    """
}

test "a later keep stands, and a canoe rides two runs to where it's lacked the most" {
  season = """
    landing Sawbill
    landing Brule K1
    landing Baker K2 K3 K4
    trailer Rack 4
    on 2027-06-01 09:00
    keep Baker 1 2027-06-01 09:00 to 2027-06-30 18:00
    keep Brule 1 2027-06-01 09:00 to 2027-06-30 18:00
    keep Sawbill 3 2027-06-08 12:00 to 2027-06-20 12:00
    run over Rack Baker 2027-06-08 07:00 to Brule 2027-06-08 08:00
    run home Rack Brule 2027-06-08 08:00 to Sawbill 2027-06-08 09:00
    keep Sawbill 0 2027-06-12 00:00 to 2027-06-14 00:00
    keep Brule 2 2027-06-13 08:00 to 2027-06-13 18:00
    keep Sawbill 3 2027-06-19 00:00 to 2027-06-21 12:00
    """
  expect output("stock", [season]) == """
    Sawbill 2027-06-08 12:00 to 2027-06-12 00:00: 2 of 3
    Sawbill 2027-06-14 00:00 to 2027-06-21 12:00: 2 of 3
    Brule 2027-06-13 08:00 to 2027-06-13 18:00: 1 of 2 (extra: 2 at Sawbill)

    """
}

test "stock starts at the last `on` line, and a later run fetches what missed its trailer" {
  season = """
    landing Sawbill K1 K2 K3
    landing Brule
    trailer Rack 4
    on 2027-06-01 09:00
    keep Sawbill 3 2027-06-01 09:00 to 2027-06-30 18:00
    book Olson 2 Sawbill 2027-06-05 08:00 to Brule 2027-06-07 16:00
    book Lund 1 Sawbill 2027-06-05 09:00 to Brule 2027-06-07 15:00
    run fetch Rack Brule 2027-06-08 07:00 to Sawbill 2027-06-08 08:30
    run again Rack Brule 2027-06-10 07:00 to Sawbill 2027-06-10 08:30
    on 2027-06-08 12:00
    return Olson Brule 2027-06-08 10:00
    on 2027-06-09 06:00
    """
  expect output("stock", [season]) == """
    Sawbill 2027-06-09 06:00 to 2027-06-10 07:00: 1 of 3 (extra: 2 at Brule)
    Sawbill 2027-06-10 07:00 to 2027-06-10 08:30: 1 of 3

    """
}

test "a canoe is lying there from the minute that it lands until the one before it leaves" {
  season = """
    landing Sawbill K1 K2
    on 2027-06-01 09:00
    book Olson 2 Sawbill 2027-06-05 08:00 to Sawbill 2027-06-07 16:00
    keep Sawbill 2 2027-06-07 16:00 to 2027-06-09 08:00
    book Berg 2 Sawbill 2027-06-09 08:00 to Sawbill 2027-06-11 16:00
    """
  expect output("stock", [season]) == "No landing runs low.\n"
}

test "a keep that starts in the past is a mistake" {
  season = """
    landing Sawbill K1 K2
    on 2027-06-01 09:00
    keep Sawbill 5 2027-06-01 09:00 to 2027-06-01 09:01
    keep Sawbill 2 2027-06-01 08:59 to 2027-06-30 18:00
    """
  expect mistake([season]) == "canoes: line 4: the keep would start in the past"
}

test "a canoe that's waiting for repair isn't stock, and a keep may be huge and endless" {
  season = """
    landing Sawbill K1
    landing Brule K2
    trailer Rack 4
    on 2027-06-01 09:00
    keep Sawbill 9223372036854775807 2027-06-01 09:00 to 9999-12-31 23:59
    repair K1 until 2027-06-02 09:00
    repair K2 until 2027-06-03 09:00
    run early Rack Brule 2027-06-03 08:59 to Sawbill 2027-06-03 10:00
    run late Rack Brule 9999-12-31 23:00 to Sawbill 9999-12-31 23:58
    """
  expect output("stock", [season]) == """
    Sawbill 2027-06-01 09:00 to 2027-06-02 09:00: 0 of 9223372036854775807
    Sawbill 2027-06-02 09:00 to 2027-06-03 09:00: 1 of 9223372036854775807
    Sawbill 2027-06-03 09:00 to 9999-12-31 23:00: 1 of 9223372036854775807 (extra: 1 at Brule)
    Sawbill 9999-12-31 23:00 to 9999-12-31 23:58: 1 of 9223372036854775807
    Sawbill 9999-12-31 23:58 to 9999-12-31 23:59: 2 of 9223372036854775807

    """
}

test "nothing runs low with no keep, or once every keep is over" {
  booked_out = """
    landing Sawbill K1 K2
    on 2027-06-01 09:00
    book Olson 1 Sawbill 2027-06-05 08:00 to Sawbill 2027-06-06 07:00
    book Lund 1 Sawbill 2027-06-05 09:00 to Sawbill 2027-06-06 07:30
    book Berg 1 Sawbill 2027-06-06 08:00 to Sawbill 2027-06-08 16:00
    book Dahl 1 Sawbill 2027-06-06 12:00 to Sawbill 2027-06-08 16:00
    """
  season = each("", "landing Sawbill", booked_out, "{brule_keeps_one}\non 2027-06-30 18:00")
  expect output("stock", [season]) == "No landing runs low.\n"
}

const two_at_brule = """
  landing Sawbill
  landing Brule K1 K2
  trailer Rack 4
  trailer Cart 1
  on 2027-06-01 09:00
  """

test "the parties that both sides refuse are named, in the file's order" {
  changes = """
    book Berg 1 Brule 2027-06-09 08:00 to Brule 2027-06-11 16:00
    book Dahl 1 Brule 2027-06-09 08:00 to Brule 2027-06-11 16:00
    repair K2 until 2027-07-01 00:00
    cancel Berg
    book Berg2 1 Brule 2027-06-09 08:00 to Brule 2027-06-10 16:00
    book Aho 3 Brule 2027-06-03 08:00 to Brule 2027-06-03 18:00
    """
  expect output("compare", [two_at_brule, changes, each("", "cancel Berg2")]) == """
    line 8: repair K2 until 2027-07-01 00:00
      FLAGGED: Dahl is short 1 of 1 canoe at Brule.
      On 2027-06-09 08:00:
        K2: at Brule, in repair until 2027-07-01 00:00

    line 9: cancel Berg
      CLEARED: Dahl is no longer short.

    Both accept: 2
    Both refuse: 2 (Berg2, Aho)
    Only the old book accepts: 0
    Only the itineraries accept: 0
    Still flagged: 0

    """
}

const olson_then_fetch = """
  landing Sawbill
  landing Brule K1
  trailer Rack 4
  on 2027-06-01 09:00
  book Olson 1 Brule 2027-06-05 10:00 to Brule 2027-06-07 16:00
  run fetch Rack Brule 2027-06-08 07:00 to Sawbill 2027-06-08 08:30
  book Berg 1 Sawbill 2027-06-09 08:00 to Sawbill 2027-06-11 16:00
  """

test "a repair of a canoe that the plan has out gets a CHECK, before any flags" {
  repairs = """
    on 2027-06-05 18:00
    repair K1 until 2027-06-06 12:00
    on 2027-06-07 16:00
    repair K1 until 2027-06-07 18:00
    on 2027-06-08 07:01
    repair K1 until 2027-06-10 12:00
    """
  expect output("compare", [olson_then_fetch, repairs]) == """
    line 7: book Berg 1 Sawbill 2027-06-09 08:00 to Sawbill 2027-06-11 16:00
      ONLY THE ITINERARIES accept Berg. The old book counts 0 free at Sawbill, but 1 can be promised.
      On 2027-06-09 08:00:
        K1: at Sawbill, brought by run fetch on 2027-06-08 08:30

    line 9: repair K1 until 2027-06-06 12:00
      CHECK: K1 is out with Olson, due at Brule 2027-06-07 16:00.

    line 13: repair K1 until 2027-06-10 12:00
      CHECK: K1 is on Rack for run fetch, due at Sawbill 2027-06-08 08:30.
      FLAGGED: Berg is short 1 of 1 canoe at Sawbill.
      On 2027-06-09 08:00:
        K1: at Sawbill, brought by run fetch on 2027-06-08 08:30, in repair until 2027-06-10 12:00

    Both accept: 1
    Both refuse: 0
    Only the old book accepts: 0
    Only the itineraries accept: 1 (Berg)
    Still flagged: 1 (Berg)

    """
}

test "there's no CHECK in the minute that the canoe leaves or lands" {
  (now, checks) = each(("05 10:00", 0), ("05 10:01", 1), ("07 15:59", 1), ("07 16:00", 0))
  repair = "on 2027-06-{now}\nrepair K1 until 2027-06-{each(now, "30 12:00")}"
  expect output("compare", [olson_then_fetch, repair]).count("CHECK") == checks
}

test "naming the canoe that the plan has on the dock flags the party that was promised it" {
  changes = """
    book Berg 1 Brule 2027-06-05 10:00 to Brule 2027-06-09 16:00
    on 2027-06-05 12:00
    book Dahl 1 Brule 2027-06-06 08:00 to Brule 2027-06-06 18:00
    on 2027-06-05 18:00
    """
  missed = output("compare", [two_at_brule, changes, "repair K1 until 2027-06-08 00:00"])
  expect missed.contains("CHECK: K1 is out with Berg") and missed.ends_with("flagged: 0\n")
  mended = output("compare", [two_at_brule, changes, "repair K2 until 2027-06-08 00:00"])
  expect not mended.contains("CHECK") and mended.ends_with("flagged: 1 (Dahl)\n")
}
