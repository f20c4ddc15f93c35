// What the trailers haul for stock, and the report of where it runs low.
import ./command { output }

test "a walk-in finds the canoes that a trailer brought home for stock" {
  season = """
    landing Sawbill K1 K2 K3
    landing Brule
    trailer Rack 4
    on 2027-06-01 09:00
    keep Sawbill 2 2027-06-01 09:00 to 2027-06-30 18:00
    book Olson 3 Sawbill 2027-06-05 08:00 to Brule 2027-06-07 16:00
    run fetch Rack Brule 2027-06-08 07:00 to Sawbill 2027-06-08 08:30
    on 2027-06-09 07:30
    book Walker 2 Sawbill 2027-06-09 08:00 to Sawbill 2027-06-09 18:00
    """
  expect output("compare", [season]) == """
    Both accept: 2
    Both refuse: 0
    Only the old book accepts: 0
    Only the itineraries accept: 0
    Still flagged: 0

    """
}

test "stock rides the first run that can still take it, and no more rides than is kept" {
  season = """
    landing Sawbill K1
    landing Brule K2 K3
    landing Baker K4
    trailer Rack 4
    on 2027-06-01 09:00
    run early Rack Brule 2027-06-02 07:00 to Sawbill 2027-06-02 08:30
    run first Rack Brule 2027-06-08 07:00 to Sawbill 2027-06-08 08:30
    run again Rack Brule 2027-06-10 07:00 to Sawbill 2027-06-10 08:30
    run third Rack Baker 2027-06-12 07:00 to Sawbill 2027-06-12 07:30
    on 2027-06-03 09:00
    keep Sawbill 3 2027-06-03 09:00 to 2027-06-30 18:00
    repair K3 until 2027-06-09 12:00
    """
  expect output("trailers", [season]) == """
    early  Rack  Brule 2027-06-02 07:00  to Sawbill 2027-06-02 08:30  0 of 4
    first  Rack  Brule 2027-06-08 07:00  to Sawbill 2027-06-08 08:30  1 of 4  K2
    again  Rack  Brule 2027-06-10 07:00  to Sawbill 2027-06-10 08:30  1 of 4  K3
    third  Rack  Baker 2027-06-12 07:00  to Sawbill 2027-06-12 07:30  0 of 4

    """
}

// Olson's canoe is due in time for the run that takes it to Brule for stock.
const brule_keeps_one = """
  landing Sawbill K1
  landing Brule
  trailer Rack 4
  on 2027-06-01 09:00
  book Olson 1 Sawbill 2027-06-02 08:00 to Sawbill 2027-06-03 16:00
  book Berg 1 Sawbill 2027-06-04 08:00 to Sawbill 2027-06-04 18:00
  run drop Rack Sawbill 2027-06-04 19:00 to Brule 2027-06-04 20:00
  keep Brule 1 2027-06-01 09:00 to 2027-06-30 18:00
  """

test "a booking takes a canoe that was to be hauled for stock, until the run has left" {
  minute = each("19:00", "19:01")
  dahl = "book Dahl 1 Sawbill 2027-06-05 08:00 to Sawbill 2027-06-05 18:00"
  listed = output("bookings", [brule_keeps_one, "on 2027-06-04 {minute}", dahl])
  expect listed.contains("Dahl") == (minute == "19:00")
}

test "stock starts a new line whenever the extras change" {
  season = """
    landing Sawbill K1 K2 K3 K4
    landing Brule
    landing Baker
    trailer Rack 2
    on 2027-06-01 09:00
    book Olson 3 Sawbill 2027-06-05 08:00 to Brule 2027-06-07 16:00
    book Aho 1 Sawbill 2027-06-04 08:00 to Baker 2027-06-07 16:00
    run fetch Rack Brule 2027-06-08 07:00 to Sawbill 2027-06-08 08:30
    keep Sawbill 3 2027-06-01 09:00 to 2027-06-30 18:00
    """
  expect output("stock", [season]) == """
    Sawbill 2027-06-05 08:00 to 2027-06-07 16:00: 0 of 3
    Sawbill 2027-06-07 16:00 to 2027-06-08 07:00: 0 of 3 (extra: 3 at Brule, 1 at Baker)
    Sawbill 2027-06-08 07:00 to 2027-06-08 08:30: 0 of 3 (extra: 1 at Brule, 1 at Baker)
    Sawbill 2027-06-08 08:30 to 2027-06-30 18:00: 2 of 3 (extra: 1 at Brule, 1 at Baker)

    """
}

test "stock lists each landing's lines together, once a booking has taken canoes off the run" {
  season = """
    landing Sawbill
    landing Brule K1 K2 K3
    landing Baker
    trailer Rack 4
    on 2027-06-01 09:00
    keep Sawbill 3 2027-06-08 08:30 to 2027-06-15 18:00
    keep Brule 1 2027-06-09 00:00 to 2027-06-09 12:00
    run fetch Rack Brule 2027-06-08 07:00 to Sawbill 2027-06-08 08:30
    on 2027-06-08 07:00
    book Lund 2 Brule 2027-06-09 09:00 to Baker 2027-06-12 12:00
    """
  expect output("stock", [season]) == """
    Sawbill 2027-06-08 08:30 to 2027-06-09 00:00: 1 of 3 (extra: 2 at Brule)
    Sawbill 2027-06-09 00:00 to 2027-06-09 09:00: 1 of 3 (extra: 1 at Brule)
    Sawbill 2027-06-09 09:00 to 2027-06-12 12:00: 1 of 3
    Sawbill 2027-06-12 12:00 to 2027-06-15 18:00: 1 of 3 (extra: 2 at Baker)
    Brule 2027-06-09 09:00 to 2027-06-09 12:00: 0 of 1

    """
}

test "a later keep stands, and a canoe rides two runs to where it's lacked the most" {
  season = """
    landing Sawbill
    landing Brule K1
    landing Baker K2 K3 K4
    trailer Rack 4
    on 2027-06-01 09:00
    keep Baker 1 2027-06-01 09:00 to 2027-06-30 18:00
    keep Brule 1 2027-06-01 09:00 to 2027-06-30 18:00
    keep Sawbill 3 2027-06-08 12:00 to 2027-06-20 12:00
    run over Rack Baker 2027-06-08 07:00 to Brule 2027-06-08 08:00
    run home Rack Brule 2027-06-08 08:00 to Sawbill 2027-06-08 09:00
    keep Sawbill 0 2027-06-12 00:00 to 2027-06-14 00:00
    keep Brule 2 2027-06-13 08:00 to 2027-06-13 18:00
    keep Sawbill 3 2027-06-19 00:00 to 2027-06-21 12:00
    """
  expect output("stock", [season]) == """
    Sawbill 2027-06-08 12:00 to 2027-06-12 00:00: 2 of 3
    Sawbill 2027-06-14 00:00 to 2027-06-21 12:00: 2 of 3
    Brule 2027-06-13 08:00 to 2027-06-13 18:00: 1 of 2 (extra: 2 at Sawbill)

    """
}

test "stock starts at the last `on` line, and a later run fetches what missed its trailer" {
  season = """
    landing Sawbill K1 K2 K3
    landing Brule
    trailer Rack 4
    on 2027-06-01 09:00
    keep Sawbill 3 2027-06-01 09:00 to 2027-06-30 18:00
    book Olson 2 Sawbill 2027-06-05 08:00 to Brule 2027-06-07 16:00
    book Lund 1 Sawbill 2027-06-05 09:00 to Brule 2027-06-07 15:00
    run fetch Rack Brule 2027-06-08 07:00 to Sawbill 2027-06-08 08:30
    run again Rack Brule 2027-06-10 07:00 to Sawbill 2027-06-10 08:30
    on 2027-06-08 12:00
    return Olson Brule 2027-06-08 10:00
    on 2027-06-09 06:00
    """
  expect output("stock", [season]) == """
    Sawbill 2027-06-09 06:00 to 2027-06-10 07:00: 1 of 3 (extra: 2 at Brule)
    Sawbill 2027-06-10 07:00 to 2027-06-10 08:30: 1 of 3

    """
}

test "a canoe is lying there from the minute that it lands until the one before it leaves" {
  season = """
    landing Sawbill K1 K2
    on 2027-06-01 09:00
    book Olson 2 Sawbill 2027-06-05 08:00 to Sawbill 2027-06-07 16:00
    keep Sawbill 2 2027-06-07 16:00 to 2027-06-09 08:00
    book Berg 2 Sawbill 2027-06-09 08:00 to Sawbill 2027-06-11 16:00
    """
  expect output("stock", [season]) == "No landing runs low.\n"
}

test "a canoe that's waiting for repair isn't stock, and a keep may be huge and endless" {
  season = """
    landing Sawbill K1
    landing Brule K2
    trailer Rack 4
    on 2027-06-01 09:00
    keep Sawbill 9223372036854775807 2027-06-01 09:00 to 9999-12-31 23:59
    repair K1 until 2027-06-02 09:00
    repair K2 until 2027-06-03 09:00
    run early Rack Brule 2027-06-03 08:59 to Sawbill 2027-06-03 10:00
    run late Rack Brule 9999-12-31 23:00 to Sawbill 9999-12-31 23:58
    """
  expect output("stock", [season]) == """
    Sawbill 2027-06-01 09:00 to 2027-06-02 09:00: 0 of 9223372036854775807
    Sawbill 2027-06-02 09:00 to 2027-06-03 09:00: 1 of 9223372036854775807
    Sawbill 2027-06-03 09:00 to 9999-12-31 23:00: 1 of 9223372036854775807 (extra: 1 at Brule)
    Sawbill 9999-12-31 23:00 to 9999-12-31 23:58: 1 of 9223372036854775807
    Sawbill 9999-12-31 23:58 to 9999-12-31 23:59: 2 of 9223372036854775807

    """
}

test "nothing runs low with no keep, or once every keep is over" {
  booked_out = """
    landing Sawbill K1 K2
    on 2027-06-01 09:00
    book Olson 1 Sawbill 2027-06-05 08:00 to Sawbill 2027-06-06 07:00
    book Lund 1 Sawbill 2027-06-05 09:00 to Sawbill 2027-06-06 07:30
    book Berg 1 Sawbill 2027-06-06 08:00 to Sawbill 2027-06-08 16:00
    book Dahl 1 Sawbill 2027-06-06 12:00 to Sawbill 2027-06-08 16:00
    """
  season = each("", "landing Sawbill", booked_out, "{brule_keeps_one}\non 2027-06-30 18:00")
  expect output("stock", [season]) == "No landing runs low.\n"
}
