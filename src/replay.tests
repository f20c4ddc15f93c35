import ./route { Landing }
import ./season as seasons
import ./timetable { Job }

// Olson takes both of Sawbill's canoes to Brule.
const opening = """
  landing Sawbill K1 K2
  landing Brule K3
  trailer Rack 4
  on 2027-06-01 09:00
  book Olson 2 Sawbill 2027-06-05 08:00 to Brule 2027-06-08 16:00
  """

const berg = "book Berg 2 Sawbill 2027-06-10 08:00 to Sawbill 2027-06-11 16:00"
const dahl = "book Dahl 3 Brule 2027-06-09 08:00 to Brule 2027-06-09 16:00"

fn after(lines: [Str]) -> Outcome { replay(seasons.parse("{opening}\n{lines.join("\n")}")) }

fn parties(outcome: Outcome) -> List<Text> { outcome.bookings.map(booking => booking.party) }

// Each canoe that's shown, the landing that it's lying at, and who brought it there.
fn places(finding: Finding) -> List<(Size, Landing, Text?)> {
  finding.sightings.map(seen => {
    :at(landing, brought_by) = seen.whereabouts else panic("the canoe is out")
    (seen.canoe, landing, brought_by?.name)
  })
}

test "only the old book promises canoes that are at the wrong lake" {
  outcome = after([berg])
  expect outcome.findings is [Finding { event: :only_old(_, 2, 0), .. }]
  expect places(outcome.findings[0]) == [(0, 1, "Olson"), (1, 1, "Olson")]
  expect parties(outcome) == ["Olson"]
}

test "only the itineraries know that those canoes can be rented where they are" {
  outcome = after([dahl])
  expect outcome.findings is [Finding { event: :only_new(_, 1), .. }]
  expect places(outcome.findings[0]) == [(0, 1, "Olson"), (1, 1, "Olson"), (2, 1, none)]
  expect parties(outcome) == ["Olson", "Dahl"]
}

test "nothing is reported when they agree" {
  outcome = after([
    "run fetch Rack Brule 2027-06-09 07:00 to Sawbill 2027-06-09 09:00",
    berg,
    "book Dahl 9223372036854775807 Brule 2027-06-09 08:00 to Brule 2027-06-09 16:00",
  ])
  expect outcome.findings == [] and outcome.both_accept == 2 and outcome.both_refuse == ["Dahl"]
}

test "a change goes to whichever side has the booking" {
  lund = "book Lund 2 Sawbill 2027-06-10 08:00 to Sawbill 2027-06-11 16:00"
  outcome = after([berg, dahl, "cancel Berg", "cancel Dahl", lund])
  expect outcome.findings[2].event is :only_old(Request { party: "Lund", .. }, 2, 0)
  expect parties(outcome) == ["Olson"]

  late = after([
    berg,
    dahl,
    "on 2027-06-11 09:00",
    "return Berg Sawbill 2027-06-20 16:00",
    "return Dahl Sawbill 2027-06-12 16:00",
    "book Lund 3 Sawbill 2027-06-15 08:00 to Sawbill 2027-06-15 16:00",
  ])
  expect late.findings[2].event is :only_new(Request { party: "Lund", .. }, 0)
  expect late.bookings[1].take_out == "Sawbill"
}

test "a flag shows the canoes that the party was going to get" {
  outcome = after([dahl, "on 2027-06-08 18:00", "return Olson Sawbill 2027-06-08 20:00"])
  expect outcome.findings[1].event is :flag(Flag { job: 1, missing: 2 }, Job { name: "Dahl", .. })
  expect places(outcome.findings[1]) == [(0, 0, "Olson"), (1, 0, "Olson")]
}

test "both sides hear of a repair" {
  outcome = after([
    "repair K3 until 2027-06-04 08:00",
    "book Lund 1 Brule 2027-06-02 08:00 to Brule 2027-06-02 16:00",
  ])
  expect outcome.findings == [] and outcome.both_refuse == ["Lund"]
}

test "the first and last days of the calendar reach Python and come back" {
  year = each("0001-01-01", "9999-12-31")
  season = seasons.parse("landing A K1\non {year} 00:00\nbook B 1 A {year} 00:00 to A {year} 23:59")
  outcome = replay(season)
  expect outcome.both_accept == 1 and "{outcome.bookings[0].end}" == "{year}T23:59:00.000Z"
}
