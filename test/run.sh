#!/bin/sh
# Runs the built program, $PROGRAM, on real files and with real signals. It starts in an empty folder.
set -eu
export SOURCE_DATE_EPOCH=1000000000

fail() { echo "$*"; cat err; exit 1; }
is_clamped() { [ "$(stat -c '%.9Y %.9X' "$1")" = '1000000000.000000000 1000000000.000000000' ]; }

# Tries a command until it succeeds, for up to a minute.
eventually() {
  for _ in $(seq 600); do
    if "$@"; then return; fi
    sleep 0.1
  done
  fail "this never held: $*"
}

# Watching by itself. The first file is written until it's noticed, since the tool may start slowly.
mkdir watched
timeout 120 "$PROGRAM" --quiet 50ms watched 2> err &
tool=$!
is_noticed() { echo text > watched/a; sleep 0.3; is_clamped watched/a; }
eventually is_noticed
echo more >> watched/a
eventually is_clamped watched/a
kill -TERM $tool
wait $tool || fail "the watch exited with $?"
grep -q '1 clamped, 0 skipped' err || fail "wrong summary"
