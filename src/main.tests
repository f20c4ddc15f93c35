// The command's exit codes and messages. What it prints is tested beside each report.
import ./command { mistake, run_main, week }

test "a mistake in the file gives its line, and no report" {
  expect mistake([week, "run late Rack Brule 2027-06-08 08:00 to Sawbill 2027-06-08 10:00"])
    == "canoes: line 14: Rack can't make both late and fetch"
}

test "a # in a canoe's name is a mistake, and not the start of a comment" {
  expect mistake(["landing Brule K1 # K#2 was sold\nlanding Sawbill Canoe#1 Canoe#2\n"])
    == "canoes: line 2: a name can't contain `#`, and a comment needs a space before it"
}

test "a keep that starts in the past is a mistake" {
  season = """
    landing Sawbill K1 K2
    on 2027-06-01 09:00
    keep Sawbill 5 2027-06-01 09:00 to 2027-06-01 09:01
    keep Sawbill 2 2027-06-01 08:59 to 2027-06-30 18:00
    """
  expect mistake([season]) == "canoes: line 4: the keep would start in the past"
}

test "a missing file or an unknown command exits with 2" {
  expect run_main(["paddle", "season"], [week]).code == 2
  expect run_main(["compare", "missing"], [week]).code == 2
}

test "output that's lost exits with 3" {
  exit = run_main(["compare", "season"], [week], loses_output: true)
  expect exit.code == 3
  expect exit.logged is [line] and line.starts_with("canoes: the output is incomplete: ")
}
