import ./command { output, week }

// Two of Olson's canoes are coming back damaged, and the run that would miss them is replaced.
const mishaps = """
  run extra Rack Brule 2027-06-08 13:00 to Sawbill 2027-06-08 14:30
  repair K1 until 2027-06-09 12:00
  repair K2 until 2027-06-09 12:00
  run early Rack Sawbill 2027-06-07 19:00 to Brule 2027-06-07 20:30
  cancel fetch
  """

test "itineraries lists each canoe's trips, rides and repairs in order" {
  expect output("itineraries", [week, mishaps]) == """
    K1 starts at Sawbill and ends at Brule
      Sawbill 2027-06-05 08:00  to Brule 2027-06-08 12:00  with Olson
      Brule 2027-06-08 12:00    to Brule 2027-06-09 12:00  in repair
      Brule 2027-06-10 09:00    to Brule 2027-06-12 12:00  with Lund
    K2 starts at Sawbill and ends at Brule
      Sawbill 2027-06-05 08:00  to Brule 2027-06-08 12:00  with Olson
      Brule 2027-06-08 12:00    to Brule 2027-06-09 12:00  in repair
    K3 starts at Sawbill and ends at Sawbill
      Sawbill 2027-06-05 08:00  to Brule 2027-06-08 12:00    with Olson
      Brule 2027-06-08 13:00    to Sawbill 2027-06-08 14:30  on Rack for run extra
      Sawbill 2027-06-09 08:00  to Sawbill 2027-06-11 16:00  with Berg

    """
}

test "trailers lists the runs that weren't canceled, in order, with what they pick up" {
  expect output("trailers", [week, mishaps]) == """
    early  Rack  Sawbill 2027-06-07 19:00  to Brule 2027-06-07 20:30    0 of 2
    extra  Rack  Brule 2027-06-08 13:00    to Sawbill 2027-06-08 14:30  1 of 2  K3

    """
}

test "bookings lists what the Python book kept, and marks a party that's short" {
  expect output("bookings", [week, mishaps]) == """
    Olson  Sawbill 2027-06-05 08:00  to Brule 2027-06-08 12:00    3 of 3           K1 K2 K3
    Berg   Sawbill 2027-06-09 08:00  to Sawbill 2027-06-11 16:00  1 of 2, FLAGGED  K3
    Lund   Brule 2027-06-10 09:00    to Brule 2027-06-12 12:00    1 of 1           K1

    """
}

test "a repair starts at once at a landing, and isn't listed if it's over before the canoe lands" {
  season = """
    landing Sawbill K1 K2
    on 2027-06-01 09:00
    book Olson 1 Sawbill 2027-06-02 08:00 to Sawbill 2027-06-03 16:00
    on 2027-06-02 09:00
    repair K1 until 2027-06-03 16:00
    repair K2 until 2027-06-03 16:00
    """
  expect output("itineraries", [season]) == """
    K1 starts at Sawbill and ends at Sawbill
      Sawbill 2027-06-02 08:00  to Sawbill 2027-06-03 16:00  with Olson
    K2 starts at Sawbill and ends at Sawbill
      Sawbill 2027-06-02 09:00  to Sawbill 2027-06-03 16:00  in repair

    """
}

test "a repair is listed where the canoe lands, and a second one changes when it ends" {
  season = """
    landing Sawbill K1 K2 K3
    landing Brule
    on 2027-06-01 09:00
    book Olson 2 Sawbill 2027-06-02 08:00 to Brule 2027-06-04 16:00
    on 2027-06-03 09:00
    repair K1 until 2027-06-06 12:00
    repair K2 until 2027-06-04 16:00
    repair K3 until 2027-06-09 12:00
    on 2027-06-05 09:00
    repair K3 until 2027-06-05 10:00
    """
  expect output("itineraries", [season]) == """
    K1 starts at Sawbill and ends at Brule
      Sawbill 2027-06-02 08:00  to Brule 2027-06-04 16:00  with Olson
      Brule 2027-06-04 16:00    to Brule 2027-06-06 12:00  in repair
    K2 starts at Sawbill and ends at Brule
      Sawbill 2027-06-02 08:00  to Brule 2027-06-04 16:00  with Olson
    K3 starts at Sawbill and ends at Sawbill
      Sawbill 2027-06-03 09:00  to Sawbill 2027-06-05 10:00  in repair

    """
}
