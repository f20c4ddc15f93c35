import ./command { output }

const opening = """
  landing Sawbill K1 K2  # the base
  landing Brule
  trailer Rack 4

  on 2027-06-01 09:00
  book Olson 2 Sawbill 2027-06-05 08:00 to Brule 2027-06-08 16:00
  run fetch Rack Brule 2027-06-09 07:00 to Sawbill 2027-06-09 09:00
  book Berg 1 Brule 2027-06-20 08:00 to Brule 2027-06-21 16:00
  cancel Berg
  on 2027-06-06 12:00
  """

fn at(text: Str) -> Moment { time.parse("{text}:00Z") else panic("that's a time") }

test "every kind of line is read" {
  season =
    parse("{opening}\nreturn  Olson Sawbill 2027-06-09 10:30\nrepair K2 until 2027-06-12 08:00")
  expect season.landings == ["Sawbill", "Brule"]
  expect season.boats == [Boat { name: "K1", home: 0 }, Boat { name: "K2", home: 0 }]
  expect season.entries.map(entry => entry.line) == [6, 7, 8, 9, 11, 12]

  from = Stop { landing: 0, time: at("2027-06-05T08:00") }
  route = Route { from, to: Stop { landing: 1, time: at("2027-06-08T16:00") } }
  expect season.entries[0].change == :book(Request { party: "Olson", canoes: 2, route })
  expect season.entries[1].change is :run("fetch", Trailer { name: "Rack", capacity: 4 }, _)
  expect season.entries[3].change == :cancel("Berg")
  expect season.entries[4] == Entry {
    line: 11,
    now: at("2027-06-06T12:00"),
    text: "return Olson Sawbill 2027-06-09 10:30",
    change: :change_return("Olson", Stop { landing: 0, time: at("2027-06-09T10:30") }),
  }

  expect season.entries[5].change == :repair(1, at("2027-06-12T08:00"))
}

test "a file from Windows, or an empty one, is read" {
  expect parse("\u{feff}{opening.replace("\n", "\r\n")}") == parse(opening)
  expect parse("") == Season {}
}

test "the second word of a landing's name is read as a canoe" {
  lines: List<Str> = [
    "# The fleet\r",
    "landing Sawbill K1\u{a0}K2 # K9 was sold\r",
    "\r",
    "landing Baker Lake K3\r",
    "on 2027-06-01 09:00#opening day\r\n",
  ]
  expect output("itineraries", lines) == """
    K1 starts at Sawbill and ends at Sawbill
    K2 starts at Sawbill and ends at Sawbill
    Lake starts at Baker and ends at Baker
    K3 starts at Baker and ends at Baker

    """
}

fn mistake_in(file: [u8]) -> Text {
  _ = parse(file) catch e { return "{e.line}: {e.message}" }
  "none"
}

test mistake_in {
  "\u{c}\nlanding A\r\r\n"     => "none"
  "landing A\nlanding A"       => "2: the name A is already used"
  "landing A K1\nlanding B K1" => "2: the name K1 is already used"
  "trailer T 1\ntrailer T 2"   => "2: the name T is already used"
  "trailer T 0"                => "1: there has to be at least 1 canoe"
  "trailer T many"             => "1: many isn't a number of canoes"
  "landing"                    => "1: expected `landing NAME CANOE...`"
  "landing A K1\nrepair K1 until 2027-06-01 09:00" => "2: a change needs an `on` line above it"
  "landing \u{1b}[2J"          => "1: there's a control character"
  [0xff]                       => "1: this isn't UTF-8 text"
}

test "a file whose lines end with CR alone isn't taken for one long line" {
  file = each("# A summer\rlanding Sawbill K1\r", "landing Sawbill K1\rlanding Brule\r")
  expect mistake_in(file) == "1: a line has to end with LF or CR LF"
}

// The canoes and the changes that a file is read as having, without their line numbers.
fn contents(file: Str) -> (List<Boat>, List<Change>) {
  season = parse(file)
  (season.boats, season.entries.map(entry => entry.change))
}

test "no line is lost or joined to another without a word, however it ends" {
  // These are all of Unicode's line breaks.
  ending = each("\n", "\r\n", "\r", "\u{b}", "\u{c}", "\u{85}", "\u{2028}", "\u{2029}")
  comment = each("", " # a note")
  lines = opening.lines()
  above = each(1..lines.size)
  file = lines[..above].join("\n") + comment + ending + lines[above..].join("\n")
  found = contents(file) catch mistake {
    expect mistake.line == above and not ending.ends_with("\n")
    return
  }

  expect found == contents(opening)
}

fn canoes_in(file: Str) -> List<Text> { parse(file).boats.map(boat => boat.name) }

test "a no-break space parts two canoes, and isn't a canoe itself" {
  expect canoes_in("landing Brule \u{a0}") == []
  expect canoes_in("landing Sawbill K1\u{a0}K2") == ["K1", "K2"]
}

test "a zero-width space isn't a canoe" {
  expect mistake_in("landing Brule \u{200b}") == "1: there's a word that can't be seen"
}

test "a landing has just the canoes that can be seen, whatever blanks are among them" {
  for code in 0..=u32(0x10ffff) {
    blank = Char.of(code) else continue
    if not (blank.is_space() or unicode.is_default_ignorable(blank)) { continue }
    gap = if blank.is_space() { "{blank}" } else { " {blank} " }
    for file in ["landing Sawbill K1{gap}K2", "landing Sawbill K1 K2 {blank}{blank}"] {
      canoes = canoes_in(file) catch _ {
        expect unicode.category(blank).label != "Zs"  // An ordinary space of any width is allowed.
        continue
      }

      expect canoes == ["K1", "K2"]
    }
  }
}

test "a # never cuts a landing's word short, and after any space it starts a comment" {
  space = each(" ", "\t", "\u{a0}", "\u{3000}")
  words: List<Str> = ["landing", "Sawbill", "K1", "Canoe2", "K3"]
  whole = each(0..words.size)
  letters = each(0..=words[whole].size)
  cut_off = (words[..whole] + [words[whole][..letters]]).join(space)
  file = "\n{each("", space)}{cut_off}#{each("", "4 K5", " K#5 # sold")}"
  if 0 < cut_off.size < "landing".size {
    expect mistake_in(file).starts_with("2: a line starts with one of: ")
  } else if letters > 0 {
    expect mistake_in(file).starts_with("2: a name can't contain `#`")
  } else if whole == 1 {
    expect mistake_in(file) == "2: expected `landing NAME CANOE...`"
  } else {
    expect canoes_in(file).join(" ") == words[min(2, whole)..whole].join(" ")
  }
}

test "on any other line, a comment needs no space before it" {
  lines = "{opening}\nreturn Olson Brule 2027-06-09 10:30\nrepair K2 until 2027-06-12 08:00"
  noted = lines.lines()
    .map(line => if line.starts_with("landing") { "{line}" } else { "{line}#landing A#1" })
  expect parse(noted.join("\n")) == parse(lines)
}

fn added(line: Str) -> Text { mistake_in("{opening}\n{line}").trim_prefix("11: ") }

test added {
  "paddle"                              => "a line starts with one of: landing, trailer, on, book, run, cancel, return, repair, keep, hitch"
  "landing Baker"                       => "landings and trailers come before the first `on` line"
  "on 2027-06-06 11:59"                 => "this is earlier than the `on` line before it"
  "on 2027-06-31 12:00"                 => "2027-06-31 12:00 isn't a date and time like 2027-06-05 08:30"
  "on 2027-06-30 24:00"                 => "2027-06-30 24:00 isn't a date and time like 2027-06-05 08:30"
  "on 0000-06-30 12:00"                 => "0000-06-30 12:00 isn't a date and time like 2027-06-05 08:30"
  "book Dahl 1 Brule 2027-06-06 12:00 to Brule 2027-06-06 12:01" => "none"
  "book Dahl 1 Brule 2027-06-06 11:59 to Brule 2027-06-07 12:00" => "Dahl would leave in the past"
  "book Dahl 1 Brule 2027-06-07 12:00 to Brule 2027-06-07 12:00" => "Dahl has to end after it starts"
  "book Dahl 1 Baker 2027-06-07 12:00 to Brule 2027-06-08 12:00" => "there's no landing named Baker"
  "book Berg 1 Brule 2027-06-07 12:00 to Brule 2027-06-08 12:00" => "the name Berg is already used"
  "run up Van Brule 2027-06-07 12:00 to Brule 2027-06-08 12:00" => "there's no trailer named Van"
  "cancel Olson"                        => "Olson has already left"
  "cancel Berg"                         => "Berg was canceled"
  "cancel Dahl"                         => "there's no booking or run named Dahl"
  "return fetch Brule 2027-06-10 12:00" => "fetch is a trailer run, and not a booking"
  "return Olson Brule 2027-06-05 08:00" => "Olson has to end after it starts"
  "return Olson 2027-06-10 12:00"       => "expected `return NAME LANDING DATE TIME`"
  "hitch fetch Van"                     => "there's no trailer named Van"
  "hitch Dahl Rack"                     => "there's no booking or run named Dahl"
  "hitch Olson Rack"                    => "Olson is a booking, and not a trailer run"
  "hitch fetch"                         => "expected `hitch RUN TRAILER`"
  "cancel fetch\nhitch fetch Rack"      => "12: fetch was canceled"
  "repair K9 until 2027-06-10 12:00"    => "there's no canoe named K9"
  "repair K1 until 2027-06-06 11:00"    => "the repair would end in the past"
}

test "a party can't return before it has left" {
  early = opening.replace("on 2027-06-06 12:00", "return Olson Brule 2027-06-09 12:00")
  expect mistake_in(early) == "10: Olson hasn't left yet"
}

test "a keep may start at once, and be for no canoes or for more than the fleet" {
  canoes: Stock = each(0, 3, Int.max_value())
  season = parse("{opening}\nkeep Brule {canoes} 2027-06-06 12:00 to 2027-06-06 12:01")
  (from, until) = (at("2027-06-06T12:00"), at("2027-06-06T12:01"))
  expect season.entries[4].change == :keep(Keep { landing: 1, canoes, from, until })
}

fn mistake_in_keep(words: Str) -> Text { mistake_in("{opening}\nkeep {words}").trim_prefix("11: ") }

test mistake_in_keep {
  "Baker 1 2027-06-07 09:00 to 2027-06-08 09:00"    => "there's no landing named Baker"
  "Brule -1 2027-06-07 09:00 to 2027-06-08 09:00"   => "a landing keeps 0 canoes or more"
  "Brule 1.5 2027-06-07 09:00 to 2027-06-08 09:00"  => "1.5 isn't a number of canoes"
  "Brule 1 2027-06-06 11:59 to 2027-06-08 09:00"    => "the keep would start in the past"
  "Brule 1 2027-06-07 09:00 to 2027-06-07 09:00"    => "the keep has to end after it starts"
  "Brule 1 2027-06-07 09:00 to 2027-06-07 08:59"    => "the keep has to end after it starts"
  "Brule 1 2027-06-07 09:00 to 2027-06-31 09:00"    =>
    "2027-06-31 09:00 isn't a date and time like 2027-06-05 08:30"
  "Brule 1 2027-06-07 09:00 until 2027-06-08 09:00" =>
    "expected `keep LANDING CANOES DATE TIME to DATE TIME`"
}

test "a keep needs an `on` line above it" {
  expect mistake_in("landing A\nkeep A 1 2027-06-07 09:00 to 2027-06-08 09:00")
    == "2: a change needs an `on` line above it"
}

test "a hitch may come before its run leaves, or after" {
  season = parse("{opening}\non 2027-06-{each("07", "10")} 12:00\nhitch fetch Rack")
  expect season.entries[4].change == :hitch("fetch", Trailer { name: "Rack", capacity: 4 })
}
