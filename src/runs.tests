// What a `hitch` or a `cancel` does to a trailer run, before it leaves and after.
import ./command { mistake, output }

test "a hitched run is loaded for its new trailer, and the old one is free" {
  season = """
    landing Sawbill
    landing Brule K1 K2 K3
    landing Baker K4
    trailer Cart 1
    trailer Rack 4
    on 2027-06-01 09:00
    keep Sawbill 4 2027-06-01 09:00 to 2027-06-30 18:00
    run fetch Cart Brule 2027-06-08 07:00 to Sawbill 2027-06-08 08:30
    on 2027-06-07 18:00
    hitch fetch Rack
    run other Cart Baker 2027-06-08 07:00 to Sawbill 2027-06-08 08:00
    hitch fetch Rack
    """
  expect output("trailers", [season]) == """
    fetch  Rack  Brule 2027-06-08 07:00  to Sawbill 2027-06-08 08:30  3 of 4  K1 K2 K3
    other  Cart  Baker 2027-06-08 07:00  to Sawbill 2027-06-08 08:00  1 of 1  K4

    """
}

// Both of Berg's canoes come on fetch, and one of them gets to it on link.
const relay = """
  landing Sawbill
  landing Brule K1
  landing Baker K2
  trailer Rack 4
  trailer Van 2
  trailer Cart 1
  on 2027-06-01 09:00
  run link Van Baker 2027-06-07 07:00 to Brule 2027-06-07 08:00
  run fetch Rack Brule 2027-06-08 07:00 to Sawbill 2027-06-08 08:30
  book Berg 2 Sawbill 2027-06-09 08:00 to Sawbill 2027-06-11 16:00
  """

test "parties are flagged and cleared under a hitch" {
  expect output("compare", [relay, "on 2027-06-02 09:00", "hitch fetch Cart", "hitch fetch Van"])
    == """
      line 10: book Berg 2 Sawbill 2027-06-09 08:00 to Sawbill 2027-06-11 16:00
        ONLY THE ITINERARIES accept Berg. The old book counts 0 free at Sawbill, but 2 can be promised.
        On 2027-06-09 08:00:
          K1 K2: at Sawbill, brought by run fetch on 2027-06-08 08:30

      line 12: hitch fetch Cart
        FLAGGED: Berg is short 1 of 2 canoes at Sawbill.
        On 2027-06-09 08:00:
          K2: at Baker

      line 13: hitch fetch Van
        CLEARED: Berg is no longer short.

      Both accept: 0
      Both refuse: 0
      Only the old book accepts: 0
      Only the itineraries accept: 1 (Berg)
      Still flagged: 0

      """
}

test "a smaller trailer that still holds the load isn't reported, before the run or after" {
  lines: List<Str> = [relay, each("on 2027-06-02 09:00", "on 2027-06-08 19:00"), "hitch fetch Van"]
  expect output("compare", lines) == output("compare", [relay])
}

test "a run that has left is listed with its new trailer" {
  expect output("itineraries", [relay, "on 2027-06-07 19:00", "hitch link Rack"]) == """
    K1 starts at Brule and ends at Sawbill
      Brule 2027-06-08 07:00    to Sawbill 2027-06-08 08:30  on Rack for run fetch
      Sawbill 2027-06-09 08:00  to Sawbill 2027-06-11 16:00  with Berg
    K2 starts at Baker and ends at Sawbill
      Baker 2027-06-07 07:00    to Brule 2027-06-07 08:00    on Rack for run link
      Brule 2027-06-08 07:00    to Sawbill 2027-06-08 08:30  on Rack for run fetch
      Sawbill 2027-06-09 08:00  to Sawbill 2027-06-11 16:00  with Berg

    """
}

test "a run is loaded afresh in the minute that it leaves, and not after" {
  season = """
    landing Sawbill
    landing Brule K1 K2 K3
    landing Baker K4 K5 K6
    trailer Cart 1
    trailer Dolly 1
    trailer Van 2
    trailer Rack 4
    on 2027-06-01 09:00
    keep Sawbill 6 2027-06-09 08:00 to 2027-06-30 18:00
    run first Cart Brule 2027-06-08 07:00 to Sawbill 2027-06-08 08:30
    run second Dolly Baker 2027-06-08 07:01 to Sawbill 2027-06-08 08:30
    on 2027-06-08 07:01
    hitch first Rack
    hitch second Van
    """
  expect output("stock", [season])
    == "Sawbill 2027-06-09 08:00 to 2027-06-30 18:00: 3 of 6 (extra: 2 at Brule, 1 at Baker)\n"
}

test "a finding names the trailer that a run had at that line" {
  lines: List<Str> = [
    relay,
    "hitch fetch Van",
    "book Aho 1 Brule 2027-06-08 08:00 to Brule 2027-06-08 18:00",
    "hitch fetch Rack",
  ]
  expect output("compare", lines).contains("K1: on Van for run fetch, due at Sawbill")
}

test "a trailer can be hitched to drive straight on, but not to be on two runs" {
  expect mistake([
    relay,
    "on 2027-06-02 09:00",
    "run tour Van Sawbill 2027-06-08 08:30 to Baker 2027-06-08 10:00",
    "hitch tour Rack",
    "run last Cart Baker 2027-06-08 09:00 to Brule 2027-06-08 11:00",
    "hitch last Rack",
  ]) == "canoes: line 15: Rack can't make both last and tour"
}

test "a trailer can't leave another landing in the minute that it arrives" {
  season = """
    landing Sawbill
    landing Brule K1
    landing Baker
    trailer Rack 4
    on 2027-06-01 09:00
    run fetch Rack Brule 2027-06-08 07:00 to Sawbill 2027-06-08 08:30
    run jump Rack Baker 2027-06-08 08:30 to Sawbill 2027-06-08 09:00
    """
  expect mistake([season]) == "canoes: line 7: Rack can't make both jump and fetch"
}

test "two runs that overlap swap trailers by way of a third" {
  season = """
    landing Sawbill
    landing Brule K1 K2
    trailer Rack 4
    trailer Cart 1
    trailer Spare 1
    on 2027-06-01 09:00
    run early Rack Brule 2027-06-08 07:00 to Sawbill 2027-06-08 08:30
    run late Cart Brule 2027-06-08 07:30 to Sawbill 2027-06-08 09:00
    hitch early Spare
    hitch late Rack
    hitch early Cart
    """
  expect output("trailers", [season]) == """
    early  Cart  Brule 2027-06-08 07:00  to Sawbill 2027-06-08 08:30  0 of 1
    late   Rack  Brule 2027-06-08 07:30  to Sawbill 2027-06-08 09:00  0 of 4

    """
}

test "a booking can't be hitched" {
  expect mistake([relay, "on 2027-06-02 09:00", "hitch Berg Van"])
    == "canoes: line 12: Berg is a booking, and not a trailer run"
}

test "a canceled run can't be hitched" {
  expect mistake([relay, "on 2027-06-02 09:00", "cancel link", "hitch link Cart"])
    == "canoes: line 13: link was canceled"
}

test "a run that never went is canceled that evening, and its make-up run takes its canoes" {
  season = """
    landing Sawbill
    landing Brule K1 K2
    trailer Rack 4
    on 2027-06-01 09:00
    run fetch Rack Brule 2027-06-08 07:00 to Sawbill 2027-06-08 08:30
    book Berg 2 Sawbill 2027-06-09 08:00 to Sawbill 2027-06-11 16:00
    on 2027-06-08 18:00
    cancel fetch
    run again Rack Brule 2027-06-08 19:00 to Sawbill 2027-06-08 20:30
    """
  expect output("compare", [season]) == """
    line 6: book Berg 2 Sawbill 2027-06-09 08:00 to Sawbill 2027-06-11 16:00
      ONLY THE ITINERARIES accept Berg. The old book counts 0 free at Sawbill, but 2 can be promised.
      On 2027-06-09 08:00:
        K1 K2: at Sawbill, brought by run fetch on 2027-06-08 08:30

    line 8: cancel fetch
      FLAGGED: Berg is short 2 of 2 canoes at Sawbill.
      On 2027-06-09 08:00:
        K1 K2: at Brule

    line 9: run again Rack Brule 2027-06-08 19:00 to Sawbill 2027-06-08 20:30
      CLEARED: Berg is no longer short.

    Both accept: 0
    Both refuse: 0
    Only the old book accepts: 0
    Only the itineraries accept: 1 (Berg)
    Still flagged: 0

    """
}

test "after a late cancel, parties that have left are served in turn, and none gains a canoe" {
  season = """
    landing Sawbill K1
    landing Brule K2 K3
    trailer Rack 4
    on 2027-06-01 09:00
    run fetch Rack Brule 2027-06-08 07:00 to Sawbill 2027-06-08 08:30
    book Lund 1 Sawbill 2027-06-05 08:00 to Sawbill 2027-06-08 08:45
    book Berg 1 Sawbill 2027-06-08 09:00 to Sawbill 2027-06-11 16:00
    book Dahl 1 Sawbill 2027-06-08 12:00 to Sawbill 2027-06-11 16:00
    book Aho 1 Brule 2027-06-08 10:00 to Brule 2027-06-08 17:00
    repair K3 until 2027-06-20 12:00
    on 2027-06-08 18:00
    cancel fetch
    book Moen 1 Brule 2027-06-09 08:00 to Brule 2027-06-09 18:00
    """
  expect output("bookings", [season]) == """
    Lund  Sawbill 2027-06-05 08:00  to Sawbill 2027-06-08 08:45  1 of 1           K1
    Berg  Sawbill 2027-06-08 09:00  to Sawbill 2027-06-11 16:00  1 of 1           K1
    Aho   Brule 2027-06-08 10:00    to Brule 2027-06-08 17:00    0 of 1, FLAGGED
    Dahl  Sawbill 2027-06-08 12:00  to Sawbill 2027-06-11 16:00  0 of 1, FLAGGED
    Moen  Brule 2027-06-09 08:00    to Brule 2027-06-09 18:00    1 of 1           K2

    """
}

test "a party that has left can't be canceled, even if a late cancel took all its canoes" {
  expect mistake([
    relay,
    "on 2027-06-02 09:00",
    "on 2027-06-09 08:01",
    "cancel fetch",
    "cancel Berg",
  ]) == "canoes: line 14: Berg has already left"
}

test "a run that went with a smaller trailer flags the party that was promised its canoes" {
  season = """
    landing Sawbill
    landing Brule K1 K2
    trailer Rack 4
    trailer Cart 1
    on 2027-06-01 09:00
    run fetch Rack Brule 2027-06-08 07:00 to Sawbill 2027-06-08 08:30
    keep Sawbill 2 2027-06-08 00:00 to 2027-06-30 00:00
    on 2027-06-08 10:00
    book Berg 2 Sawbill 2027-06-09 08:00 to Sawbill 2027-06-11 16:00
    on 2027-06-08 18:00
    hitch fetch Cart
    """
  expect output("compare", [season]) == """
    line 9: book Berg 2 Sawbill 2027-06-09 08:00 to Sawbill 2027-06-11 16:00
      ONLY THE ITINERARIES accept Berg. The old book counts 0 free at Sawbill, but 2 can be promised.
      On 2027-06-09 08:00:
        K1 K2: at Sawbill, brought by run fetch on 2027-06-08 08:30

    line 11: hitch fetch Cart
      FLAGGED: Berg is short 1 of 2 canoes at Sawbill.
      On 2027-06-09 08:00:
        K2: at Brule

    Both accept: 0
    Both refuse: 0
    Only the old book accepts: 0
    Only the itineraries accept: 1 (Berg)
    Still flagged: 1 (Berg)

    """
}

test "a canoe that stayed behind isn't put back by a larger trailer, and a later run fetches it" {
  season = """
    landing Sawbill
    landing Brule K1 K2 K3
    landing Baker
    trailer Rack 4
    trailer Van 2
    on 2027-06-01 09:00
    run fetch Rack Brule 2027-06-08 07:00 to Sawbill 2027-06-08 08:30
    run relay Rack Sawbill 2027-06-08 09:00 to Baker 2027-06-08 10:00
    book Berg 3 Baker 2027-06-09 08:00 to Baker 2027-06-11 16:00
    on 2027-06-08 18:00
    run later Rack Brule 2027-06-08 19:00 to Baker 2027-06-08 20:00
    hitch fetch Van
    hitch fetch Rack
    """
  expect output("trailers", [season]) == """
    fetch  Rack  Brule 2027-06-08 07:00    to Sawbill 2027-06-08 08:30  2 of 4  K1 K2
    relay  Rack  Sawbill 2027-06-08 09:00  to Baker 2027-06-08 10:00    2 of 4  K1 K2
    later  Rack  Brule 2027-06-08 19:00    to Baker 2027-06-08 20:00    1 of 4  K3

    """
}
