// Runs the real main, and the real Python book, on a fake disk.
import system { FakeDisk, FakeEnv, FakeLog, FakeStdout }
import ./main

const week_file: Str = embed "../samples/week.txt"
pub const week = week_file.trim_end()

pub data Exit { code: u8, printed: Text, logged: List<Text> }

// Runs main with these arguments, and with these lines in a file named "season".
pub fn run_main(arguments: [Str], lines: [Str], loses_output: Bool = false) -> Exit {
  var disk = FakeDisk.new(), log = FakeLog.new(), stdout = FakeStdout { lost: loses_output }
  disk.files["season"] = concat([lines.join("\n")])
  env = FakeEnv { arguments: arguments.map(word => "{word}") }
  code = with Env = env, Fs, Disk = edit disk, Log = edit log, Stdout, Console = edit stdout {
    main.main()
  }

  Exit { code, printed: stdout.out.utf8_lossy(), logged: log.lines }
}

// What a command prints for this season file.
pub fn output(command: Str, lines: [Str]) -> Text {
  exit = run_main([command, "season"], lines)
  expect exit.code == 0
  exit.printed
}

// What every command says of the mistake in this season file, in place of a report.
pub fn mistake(lines: [Str]) -> Text {
  exit =
    run_main([each("compare", "itineraries", "trailers", "bookings", "stock"), "season"], lines)
  expect exit.code == 1 and exit.printed == "" and exit.logged.size == 1
  exit.logged[0]
}
