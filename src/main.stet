// canoes COMMAND FILE
//
// Replays a season file through the old rental book and the itineraries, and prints one report.
import cli
import io
import system
import ./comparison
import ./listings
import ./replay
import ./season
import ./stock

// Follows an outfitter's canoes through a season of bookings, late returns and trailer runs.
data Options { command: Command }

type Command =
  | compare(file: cli.File)      // show the bookings that only one side accepts, and the flags
  | itineraries(file: cli.File)  // list each canoe's trips, trailer rides and repairs
  | trailers(file: cli.File)     // list the canoes that each trailer run picks up
  | bookings(file: cli.File)     // list the accepted bookings and their canoes
  | stock(file: cli.File)        // list when each landing has fewer canoes than it keeps

Options is cli.Cli { command as "COMMAND" }

fn report(command: Command) -> Text {
  file = match command {
    :compare(named) | :itineraries(named) | :trailers(named) | :bookings(named) | :stock(named) =>
      named
  }

  summer = season.parse(io.read(file.path()))
  outcome = replay.replay(summer)
  match command {
    :compare(_) => comparison.report(summer, outcome)
    :itineraries(_) => listings.itineraries(summer, outcome.plan)
    :trailers(_) => listings.trailer_runs(summer, outcome.plan)
    :bookings(_) => listings.bookings(summer, outcome)
    :stock(_) => stock.report(summer, outcome.plan)
  }
}

pub fn main() -> u8 {
  options = cli.read<Options>("canoes") catch e { return cli.report(e) }
  text = report(options.command) catch e {
    return match e {
      season.Mistake(mistake) =>
        io.report(1, "canoes: line {mistake.line}: {system.unquoted_line(mistake.message)}")
      io.Error(reason) => io.report(2, "canoes: {reason}")
    }
  }

  io.write_stdout(text) catch e { return io.report(3, "canoes: the output is incomplete: {e}") }
  0
}
