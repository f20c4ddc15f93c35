#!/bin/sh
# Runs the built program, $PROGRAM, on the sample summer and on files that it has to refuse.
set -eu
samples=$(dirname "$0")/../samples

# Runs a command, saves what it prints in the files out and err, and checks its exit code.
expect_exit() {
  expected=$1
  shift
  code=0
  "$@" > out 2> err || code=$?
  [ "$code" = "$expected" ] || { echo "$*: exited with $code: $(cat err)"; exit 1; }
}

expect_exit 0 "$PROGRAM" compare "$samples/summer.txt"
tail -n 5 out > summary
diff - summary <<'END'
Both accept: 12
Both refuse: 1 (Peterson)
Only the old book accepts: 3 (Dahl, Vang, Maki)
Only the itineraries accept: 5 (Lund, Aho, Camp-Birch, Koski, Xiong)
Still flagged: 1 (Larson)
END

: > empty
for command in compare itineraries trailers bookings stock; do
  expect_exit 0 "$PROGRAM" "$command" empty
done

printf 'landing Sawbill K1\non 2027-06-01 09:00\ncancel Olson\n' > mistaken
expect_exit 1 "$PROGRAM" compare mistaken
test ! -s out
test "$(cat err)" = "canoes: line 3: there's no booking or run named Olson"

expect_exit 2 "$PROGRAM" compare missing
grep -qF 'no such file or folder' err
