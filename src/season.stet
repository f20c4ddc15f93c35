// Reads a season file: the outfit, and then its changes in the order that they came in. README.md
// gives the format. The mistakes that it finds don't depend on which bookings get accepted.
import time
import unicode
import ./keeps { Keep, Stock }
import ./route { Landing, Route, Stop }
import ./timetable { Count, Trailer }

pub data Boat { name: Text, home: Landing }
pub data Request { party: Text, canoes: Count, route: Route }

pub type Change =
  | book(Request)
  | run(name: Text, trailer: Trailer, route: Route)
  | hitch(run: Text, trailer: Trailer)
  | cancel(name: Text)
  | change_return(party: Text, to: Stop)
  | repair(canoe: Size, ready: Moment)
  | keep(Keep)

pub data Entry { line: Int, now: Moment, text: Text, change: Change }

// `clock` is the time of the last `on` line, which needn't have a change below it.
pub data Season {
  landings: List<Text> = [],
  boats: List<Boat> = [],
  entries: List<Entry> = [],
  clock: Moment? = none,
}

pub data Mistake { line: Int, message: Text }

table Keyword   | word: Str | form: Str {
  landing       | "landing" | "NAME CANOE..."
  trailer       | "trailer" | "NAME CAPACITY"
  on            | "on"      | "DATE TIME"
  book          | "book"    | "NAME CANOES LANDING DATE TIME to LANDING DATE TIME"
  run           | "run"     | "NAME TRAILER LANDING DATE TIME to LANDING DATE TIME"
  cancel        | "cancel"  | "NAME"
  change_return | "return"  | "NAME LANDING DATE TIME"
  repair        | "repair"  | "CANOE until DATE TIME"
  keep          | "keep"    | "LANDING CANOES DATE TIME to DATE TIME"
  hitch         | "hitch"   | "RUN TRAILER"
}

// What later lines need to know about a booking or a run.
data Named { start: Moment, is_trip: Bool, is_canceled: Bool = false }

type Reader {
  season: Season = Season {},
  trailers: List<Trailer> = [],
  jobs: Map<Text, Named> = Map(),
  line: Int = 0,
}

fn Reader.mistake(self, message: Str) -> Mistake { Mistake { line: @line, message } }

fn Reader.number(self, word: Str) -> Int {
  word.to_int() else fail @mistake("{word} isn't a number of canoes")
}

fn Reader.count(self, word: Str) -> Count {
  Count.of(@number(word)) else fail @mistake("there has to be at least 1 canoe")
}

fn Reader.moment(self, date_word: Str, time_word: Str) -> Moment {
  // Python's calendar has no year 0.
  if time.Date.parse(date_word) is some(date) and date.year > 0 {
    if time_word.size == 5 and time.TimeOfDay.parse(time_word) is some(clock) {
      return date.at(clock)
    }
  }

  fail @mistake("{date_word} {time_word} isn't a date and time like 2027-06-05 08:30")
}

fn Reader.stop(self, name: Str, date: Str, clock: Str) -> Stop {
  landing = @season.landings.find_where(each => each == name)
    else fail @mistake("there's no landing named {name}")
  Stop { landing, time: @moment(date, clock) }
}

fn Reader.trailer(self, name: Str) -> Trailer {
  @trailers.first_where(each => each.name == name)
    else fail @mistake("there's no trailer named {name}")
}

fn Reader.now(self) -> Moment {
  @season.clock else fail @mistake("a change needs an `on` line above it")
}

fn Reader.expect_new(self, name: Str, is_taken: Bool) {
  if is_taken { fail @mistake("the name {name} is already used") }
}

fn Reader.add_landing(edit self, name: Str, canoes: [Str]) {
  @expect_new(name, @season.landings.any(each => each == name))
  for canoe in canoes {
    @expect_new(canoe, @season.boats.any(boat => boat.name == canoe))
    @season.boats.push(Boat { name: canoe, home: @season.landings.size })
  }

  @season.landings.push(name)
}

fn Reader.add_job(edit self, name: Str, is_trip: Bool, from: Stop, to: Stop) -> Route {
  @expect_new(name, @jobs.has(name))
  if from.time < @now() { fail @mistake("{name} would leave in the past") }
  if to.time <= from.time { fail @mistake("{name} has to end after it starts") }
  @jobs[name] = Named { start: from.time, is_trip }
  Route { from, to }
}

fn Reader.job(self, name: Str) -> Named {
  job = @jobs.get(name) else fail @mistake("there's no booking or run named {name}")
  if job.is_canceled { fail @mistake("{name} was canceled") }
  job
}

// Returns none if the words don't fit the keyword's form.
fn Reader.change(edit self, keyword: Keyword, words: [Str]) -> Change? {
  match (keyword, words) {
    (:book, [party, canoes, from, day, hour, "to", to, last_day, last_hour]) => {
      route = @add_job(party, true, @stop(from, day, hour), @stop(to, last_day, last_hour))
      :book(Request { party, canoes: @count(canoes), route })
    }
    (:run, [name, trailer_name, from, day, hour, "to", to, last_day, last_hour]) => {
      route = @add_job(name, false, @stop(from, day, hour), @stop(to, last_day, last_hour))
      :run(name, @trailer(trailer_name), route)
    }
    (:hitch, [run, trailer_name]) => {
      if @job(run).is_trip { fail @mistake("{run} is a booking, and not a trailer run") }
      :hitch(run, @trailer(trailer_name))
    }
    (:cancel, [name]) => {
      job = @job(name)
      if job.is_trip and job.start < @now() { fail @mistake("{name} has already left") }
      @jobs[name].is_canceled = true
      :cancel(name)
    }
    (:change_return, [party, landing, day, hour]) => {
      trip = @job(party)
      to = @stop(landing, day, hour)
      if not trip.is_trip { fail @mistake("{party} is a trailer run, and not a booking") }
      if trip.start >= @now() { fail @mistake("{party} hasn't left yet") }
      if to.time <= trip.start { fail @mistake("{party} has to end after it starts") }
      :change_return(party, to)
    }
    (:repair, [name, "until", day, hour]) => {
      canoe = @season.boats.find_where(boat => boat.name == name)
        else fail @mistake("there's no canoe named {name}")
      ready = @moment(day, hour)
      if ready < @now() { fail @mistake("the repair would end in the past") }
      :repair(canoe, ready)
    }
    (:keep, [landing, number, day, hour, "to", last_day, last_hour]) => {
      start = @stop(landing, day, hour)
      until = @moment(last_day, last_hour)
      canoes = Stock.of(@number(number)) else fail @mistake("a landing keeps 0 canoes or more")
      if start.time < @now() { fail @mistake("the keep would start in the past") }
      if until <= start.time { fail @mistake("the keep has to end after it starts") }
      :keep(Keep { landing: start.landing, canoes, from: start.time, until })
    }
    else => none
  }
}

fn Reader.read(edit self, words: [Str]) {
  text = words.join(" ")
  if text.chars.any(char => char.is_unsafe_to_print()) {
    fail @mistake("there's a control character")
  }

  if words.any(word => word.chars.all(unicode.is_default_ignorable)) {
    fail @mistake("there's a word that can't be seen")
  }

  keyword = Keyword.all.first_where(each => each.word == words[0])
    else fail @mistake("a line starts with one of: {Keyword.all.map(each => each.word).join(", ")}")
  if keyword is :landing | :trailer and @season.clock is not none {
    fail @mistake("landings and trailers come before the first `on` line")
  }

  match (keyword, words[1..]) {
    (:landing, [name, ..]) => @add_landing(name, words[2..])
    (:trailer, [name, capacity]) => {
      @expect_new(name, @trailers.any(trailer => trailer.name == name))
      @trailers.push(Trailer { name, capacity: @count(capacity) })
    }
    (:on, [day, hour]) => {
      now = @moment(day, hour)
      if now < (@season.clock else now) {
        fail @mistake("this is earlier than the `on` line before it")
      }

      @season.clock = now
    }
    else => {
      change =
        @change(keyword, words[1..]) else fail @mistake("expected `{keyword.word} {keyword.form}`")
      @season.entries.push(Entry { line: @line, now: @now(), text, change })
    }
  }
}

// Unicode's line breaks, apart from LF. Editors don't agree on which of them start a new line.
fn is_line_break(char: Char) -> Bool {
  char is '\r' | '\u{b}' | '\u{c}' | '\u{85}' | '\u{2028}' | '\u{2029}'
}

pub fn parse(file: [u8]) -> Season {
  var reader = Reader {}
  for bytes in (file.strip_prefix("\u{feff}") else file).split('\n') {
    reader.line += 1
    if unicode.trim(bytes.utf8_lossy()).chars.any(is_line_break) {
      fail reader.mistake("a line has to end with LF or CR LF")
    }

    (content, comment) = bytes.cut('#')
    line = content.utf8() else fail reader.mistake("this isn't UTF-8 text")
    words = unicode.words(line)

    // A landing takes any number of canoes, so nothing else would show that some were cut off.
    if words is ["landing", ..] and comment is not none and line.ends_with(words[words.size - 1]) {
      fail reader.mistake("a name can't contain `#`, and a comment needs a space before it")
    }

    if not words.is_empty() { reader.read(words) }
  }

  reader.season
}
