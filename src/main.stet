// canoes COMMAND FILE
//
// Replays a season file through the old rental book and the itineraries, and prints one report.
import cli
import io
import system
import ./comparison
import ./replay
import ./season

// Follows an outfitter's canoes through a season of bookings, late returns and trailer runs.
data Options { command: Command }

type Command =
  | compare(file: cli.File)  // show the bookings that only one side accepts, and the flags

Options is cli.Cli { command as "COMMAND" }

fn report(command: Command) -> Text {
  :compare(file) = command
  changes = season.parse(io.read(file.path()))
  comparison.report(changes, replay.replay(changes))
}

fn main() -> u8 {
  options = cli.read<Options>("canoes") catch e { return cli.report(e) }
  text = report(options.command) catch e {
    return match e {
      season.Mistake(mistake) =>
        io.report(1, "canoes: line {mistake.line}: {system.unquoted_line(mistake.message)}")
      io.Error(reason) => io.report(2, "canoes: {reason}")
    }
  }

  io.write_stdout(text) catch e { return io.report(3, "canoes: the output is incomplete: {e}") }
  0
}
