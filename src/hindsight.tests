// Serving again after a late return. runs.tests has the late cancels and hitches.
import ./command { output }

// Olson is due in with K1 at 07:00, and Lund with K2 at 07:30. Berg is down for K1 and Dahl for K2.
const changeover = """
  landing Sawbill K1 K2
  on 2027-06-01 09:00
  book Olson 1 Sawbill 2027-06-05 08:00 to Sawbill 2027-06-06 07:00
  book Lund 1 Sawbill 2027-06-05 09:00 to Sawbill 2027-06-06 07:30
  book Berg 1 Sawbill 2027-06-06 08:00 to Sawbill 2027-06-08 16:00
  book Dahl 1 Sawbill 2027-06-06 12:00 to Sawbill 2027-06-08 16:00
  """

const berg_and_dahl_are_accepted = """
  line 5: book Berg 1 Sawbill 2027-06-06 08:00 to Sawbill 2027-06-08 16:00
    ONLY THE ITINERARIES accept Berg. The old book counts 0 free at Sawbill, but 1 can be promised.
    On 2027-06-06 08:00:
      K1: at Sawbill, brought by Olson on 2027-06-06 07:00

  line 6: book Dahl 1 Sawbill 2027-06-06 12:00 to Sawbill 2027-06-08 16:00
    ONLY THE ITINERARIES accept Dahl. The old book counts 0 free at Sawbill, but 1 can be promised.
    On 2027-06-06 12:00:
      K2: at Sawbill, brought by Lund on 2027-06-06 07:30

  """

const after_both_left = "on 2027-06-06 13:00"
const olson_came_at_ten = "return Olson Sawbill 2027-06-06 10:00"

test "parties that have left trade canoes, so the late one isn't promised again" {
  walker = "book Walker 1 Sawbill 2027-06-06 14:00 to Sawbill 2027-06-06 18:00"
  lines: List<Str> = [changeover, after_both_left, olson_came_at_ten, walker]
  expect output("compare", lines) == """
    {berg_and_dahl_are_accepted}
    Both accept: 2
    Both refuse: 1 (Walker)
    Only the old book accepts: 0
    Only the itineraries accept: 2 (Berg, Dahl)
    Still flagged: 0

    """
  expect output("bookings", lines) == """
    Olson  Sawbill 2027-06-05 08:00  to Sawbill 2027-06-06 10:00  1 of 1  K1
    Lund   Sawbill 2027-06-05 09:00  to Sawbill 2027-06-06 07:30  1 of 1  K2
    Berg   Sawbill 2027-06-06 08:00  to Sawbill 2027-06-08 16:00  1 of 1  K2
    Dahl   Sawbill 2027-06-06 12:00  to Sawbill 2027-06-08 16:00  1 of 1  K1

    """
}

test "the flag falls on the party that found the rack empty" {
  lines: List<Str> = [changeover, after_both_left, "return Olson Sawbill 2027-06-06 15:00"]
  expect output("compare", lines) == """
    {berg_and_dahl_are_accepted}
    line 8: return Olson Sawbill 2027-06-06 15:00
      FLAGGED: Dahl is short 1 of 1 canoe at Sawbill.
      On 2027-06-06 12:00:
        K2: out with Berg, due at Sawbill 2027-06-08 16:00

    Both accept: 2
    Both refuse: 0
    Only the old book accepts: 0
    Only the itineraries accept: 2 (Berg, Dahl)
    Still flagged: 1 (Dahl)

    """
}

test "the flag is passed down the line to a party that hasn't left" {
  season = """
    landing Sawbill K1 K2 K3
    on 2027-06-01 09:00
    book Olson 1 Sawbill 2027-06-05 08:00 to Sawbill 2027-06-06 07:00
    book Lund 1 Sawbill 2027-06-05 09:00 to Sawbill 2027-06-06 07:30
    book Moen 1 Sawbill 2027-06-05 10:00 to Sawbill 2027-06-06 11:00
    book Berg 1 Sawbill 2027-06-06 08:00 to Sawbill 2027-06-08 16:00
    book Dahl 1 Sawbill 2027-06-06 12:00 to Sawbill 2027-06-08 16:00
    book Fox 1 Sawbill 2027-06-06 15:00 to Sawbill 2027-06-08 16:00
    on 2027-06-06 13:00
    return Olson Sawbill 2027-06-07 09:00
    """
  expect output("bookings", [season]) == """
    Olson  Sawbill 2027-06-05 08:00  to Sawbill 2027-06-07 09:00  1 of 1           K1
    Lund   Sawbill 2027-06-05 09:00  to Sawbill 2027-06-06 07:30  1 of 1           K2
    Moen   Sawbill 2027-06-05 10:00  to Sawbill 2027-06-06 11:00  1 of 1           K3
    Berg   Sawbill 2027-06-06 08:00  to Sawbill 2027-06-08 16:00  1 of 1           K2
    Dahl   Sawbill 2027-06-06 12:00  to Sawbill 2027-06-08 16:00  1 of 1           K3
    Fox    Sawbill 2027-06-06 15:00  to Sawbill 2027-06-08 16:00  0 of 1, FLAGGED

    """
}

test "a canoe that nothing has left with goes before one that has waited longer" {
  season = """
    landing Sawbill K1 K2 K3
    on 2027-06-01 09:00
    book Olson 1 Sawbill 2027-06-05 08:00 to Sawbill 2027-06-06 07:00
    book Lund 1 Sawbill 2027-06-05 09:00 to Sawbill 2027-06-06 07:30
    book Moen 1 Sawbill 2027-06-05 10:00 to Sawbill 2027-06-06 07:45
    book Berg 1 Sawbill 2027-06-06 08:00 to Sawbill 2027-06-08 16:00
    book Dahl 1 Sawbill 2027-06-06 12:00 to Sawbill 2027-06-08 16:00
    on 2027-06-06 13:00
    return Olson Sawbill 2027-06-06 10:00
    """
  expect output("bookings", [season]) == """
    Olson  Sawbill 2027-06-05 08:00  to Sawbill 2027-06-06 10:00  1 of 1  K1
    Lund   Sawbill 2027-06-05 09:00  to Sawbill 2027-06-06 07:30  1 of 1  K2
    Moen   Sawbill 2027-06-05 10:00  to Sawbill 2027-06-06 07:45  1 of 1  K3
    Berg   Sawbill 2027-06-06 08:00  to Sawbill 2027-06-08 16:00  1 of 1  K3
    Dahl   Sawbill 2027-06-06 12:00  to Sawbill 2027-06-08 16:00  1 of 1  K2

    """
}

test "a party can't trade for a canoe that was waiting for repair" {
  repair = "on 2027-06-06 07:45\nrepair K2 until 2027-06-06 09:00"
  expect output("bookings", [changeover, repair, after_both_left, olson_came_at_ten]) == """
    Olson  Sawbill 2027-06-05 08:00  to Sawbill 2027-06-06 10:00  1 of 1           K1
    Lund   Sawbill 2027-06-05 09:00  to Sawbill 2027-06-06 07:30  1 of 1           K2
    Berg   Sawbill 2027-06-06 08:00  to Sawbill 2027-06-08 16:00  0 of 1, FLAGGED
    Dahl   Sawbill 2027-06-06 12:00  to Sawbill 2027-06-08 16:00  1 of 1           K2

    """
}

test "a trailer that has left took another canoe for the late one, and no more" {
  season = """
    landing Sawbill K1 K2 K3
    landing Brule
    trailer Rack 4
    on 2027-06-01 09:00
    book Olson 1 Sawbill 2027-06-05 08:00 to Sawbill 2027-06-06 07:00
    book Lund 2 Sawbill 2027-06-05 09:00 to Sawbill 2027-06-06 07:30
    run drop Rack Sawbill 2027-06-06 08:00 to Brule 2027-06-06 09:00
    book Berg 1 Brule 2027-06-07 08:00 to Brule 2027-06-08 16:00
    on 2027-06-06 13:00
    return Olson Sawbill 2027-06-06 10:00
    """
  expect output("itineraries", [season]) == """
    K1 starts at Sawbill and ends at Sawbill
      Sawbill 2027-06-05 08:00  to Sawbill 2027-06-06 10:00  with Olson
    K2 starts at Sawbill and ends at Brule
      Sawbill 2027-06-05 09:00  to Sawbill 2027-06-06 07:30  with Lund
      Sawbill 2027-06-06 08:00  to Brule 2027-06-06 09:00    on Rack for run drop
      Brule 2027-06-07 08:00    to Brule 2027-06-08 16:00    with Berg
    K3 starts at Sawbill and ends at Sawbill
      Sawbill 2027-06-05 09:00  to Sawbill 2027-06-06 07:30  with Lund

    """
}
