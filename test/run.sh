#!/bin/sh
# Runs the built program, $PROGRAM, on real files and with real signals. It starts in an empty folder.
set -eu
export SOURCE_DATE_EPOCH=1000000000

fail() { echo "$*"; cat err; exit 1; }
is_clamped() { [ "$(stat -c '%.9Y %.9X' "$1")" = '1000000000.000000000 1000000000.000000000' ]; }

# Tries a command until it succeeds, for up to a minute.
eventually() {
  for _ in $(seq 600); do
    if "$@"; then return; fi
    sleep 0.1
  done
  fail "this never held: $*"
}

# Watching by itself. The first file is written until it's noticed, since the tool may start slowly.
mkdir watched
timeout 120 "$PROGRAM" --quiet 50ms watched 2> err &
tool=$!
is_noticed() { echo text > watched/a; sleep 0.3; is_clamped watched/a; }
eventually is_noticed
echo more >> watched/a
eventually is_clamped watched/a
kill -TERM $tool
wait $tool || fail "the watch exited with $?"
grep -q '1 clamped, 0 skipped' err || fail "wrong summary"

# Runs the tool on a new tree `out`, with a shell line as the build, and checks the exit code.
build() {
  rm -rf out && mkdir out
  code=0
  timeout 120 "$PROGRAM" --quiet 50ms out -- sh -c "$2" 2> err || code=$?
  [ "$code" = "$1" ] || fail "$2: expected exit code $1, but got $code"
}

expect_clamped() { for file in "$@"; do is_clamped "$file" || fail "$file isn't clamped"; done; }
expect_late() { [ "$(stat -c %Y "$1")" -gt 1000000000 ] || fail "$1 was clamped"; }

# The build's status, streams and descriptors.
build 7 'echo > out/a; exit 7'
expect_clamped out/a
build 137 'kill -KILL $$'
build 125 'kill -TTIN $$'
grep -q 'ended sh: it needed the terminal' err || fail "a build was ended without a word"
[ "$(echo in | build 0 'cat; echo three >&3' 3>&1)" = "$(printf 'in\nthree')" ] || fail "lost a stream"

# The build gets its words byte for byte. Nor does the runtime, which reads the command line for the
# limits, take one for the report's path, and so read a link in the tree.
rm -r out && mkdir out && ln -s ../away out/link && touch -h -d @5 out/link
set -- --release --report out/link --report=out/link -- --help '' "$(printf 'x\377')"
timeout 120 "$PROGRAM" out printf '%s|' "$@" > words 2> err || fail "the build's words: exit $?"
printf '%s|' "$@" | cmp - words || fail "the build's words were changed"
[ "$(stat -c %X out/link)" = 5 ] || fail "a word of the build's was taken for a path"

# Odd names, an early file, a named pipe, and links that lead out.
mkdir outside
echo > outside/file
build 0 'cd out; mkdir -p a/b; touch a/b/c "$(printf "x\377\ny")"; touch -d @5 early; mkfifo pipe
  ln -s ../outside/file link; ln -s ../outside folder_link; ln -s nowhere dangling'
expect_clamped out/a/b/c out/x* out/link out/folder_link out/dangling
[ "$(stat -c '%Y %X' out/early)" = '5 5' ] || fail "an early file was raised"
expect_late outside/file
expect_late outside
grep -q '5 clamped, 2 skipped (1 already early, 0 unchanged, 1 special)' err || fail "wrong summary"

# A writer outlives the build, and notes the file's time just before it closes it.
build 0 'exec 3> out/slow; echo text >&3; (sleep 1; stat -c %Y out/slow > seen) &'
[ "$(cat seen)" -gt 1000000000 ] || fail "a file was clamped while it was open"
expect_clamped out/slow

# truncate opens each file without waiting, and so fails if the tool is checking it for writers. The
# long interval is for a busy machine.
rm -r out && mkdir out
timeout 120 "$PROGRAM" --quiet 3s out -- \
  sh -c 'cd out; for r in $(seq 40); do truncate -s $r $(seq 300) || exit 1; sleep .05; done' 2> err ||
  fail "a build that rewrites its files exited with $?"
grep -q '300 clamped' err || fail "wrong summary"

# A daemon goes on writing to a named pipe until the tool has ended.
build 0 'mkfifo out/pipe; touch running
  timeout 150 sh -c "while [ -e running ]; do echo; sleep 0.01; done" > out/pipe &
  cat out/pipe > /dev/null &'
rm running

# After its clamp, one file is read and one is written through a name outside. No watch sees those.
build 0 'echo text > out/read; echo > out/linked; ln out/linked alias
  until [ "$(stat -c %Y out/read out/linked | uniq)" = 1000000000 ]; do sleep 0.1; done
  cat out/read > /dev/null; echo >> alias'
expect_clamped out/read out/linked

# A log in the tree stays open for as long as the tool runs, so the tool mustn't wait for it.
code=0
timeout 120 "$PROGRAM" --quiet 50ms out echo text > out/log 2> err || code=$?
[ $code = 125 ] && grep -q "failed: log: this tool's own output" err || fail "its own log: exit $code"

# The summary changes the file that it goes to, even if the build has printed nothing.
code=0
timeout 120 "$PROGRAM" --quiet 50ms out true 2> out/log || code=$?
cp out/log err
[ $code = 125 ] && grep -q "failed: log: this tool's own output" err || fail "its summary: exit $code"

# Nor may it wait for a log that it was given by another descriptor.
code=0
timeout -k 1 60 "$PROGRAM" --quiet 50ms out -- sh -c 'echo text >&3' 3> out/log 2> err || code=$?
[ $code = 125 ] && grep -q "failed: log: this tool's own output" err || fail "descriptor 3: exit $code"

# A clean build makes the tree again. Its file is clamped while it still runs.
build 0 'rm -r out; mkdir out; echo > out/a
  until [ "$(stat -c %Y out/a)" = 1000000000 ]; do sleep 0.1; done'

# A cache is unchanged after it's moved into a new tree, or a copy has stood in for it.
swap='python3 -c "import ctypes; exit(ctypes.CDLL(None).renameat2(-100, b\"twin\", -100, b\"out/cache\", 2))"'
for line in 'mv out prev; mkdir out; sleep 1; mv prev/cache out/' \
  'mv out/cache keep; cp -r keep out/cache; sleep 1; rm -r out/cache; mv keep out/cache' \
  "cp -r out/cache twin; $swap && sleep 1 && $swap"; do
  rm -rf out && mkdir -p out/cache && echo x > out/cache/a
  timeout 120 "$PROGRAM" --quiet 50ms out -- sh -c "$line" 2> err || fail "$line: exit $?"
  grep -qF '0 clamped, 1 skipped (0 already early, 1 unchanged' err || fail "$line: wrong summary"
  expect_late out/cache/a
done

# A link in the tree's place leads out of it.
build 125 'rm -r out; ln -s outside out; sleep 0.3'
expect_late outside/file

# Runs the tool on the tree $2, with the shell line $3 as the build, and checks the exit code.
build_in() {
  code=0
  timeout 120 "$PROGRAM" --quiet 50ms "$2" -- sh -c "$3" 2> err || code=$?
  [ "$code" = "$1" ] || fail "$3: expected exit code $1, but got $code"
}

# So does one in the place of any other name in the tree's path, even if that was missing.
mkdir -p other/out q p/out
touch other/secret other/out/secret
build_in 125 q/. 'rm -r q; ln -s other q; sleep 0.3'
build_in 125 p/out 'rm -r p; ln -s other p; sleep 0.3'
build_in 125 "$PWD/missing/out" 'ln -s other missing; sleep 0.3'
expect_late other/secret
expect_late other/out/secret

# A link that was there at the start is the user's choice, and the working folder may move.
odd=$(printf 'x\377')
mkdir "$odd" work
ln -s "$odd" chosen
build_in 0 chosen/out 'mkdir chosen/out; touch chosen/out/a'
(cd work; build_in 0 out 'mv ../work ../moved; mkdir out; touch out/a')
expect_clamped "$odd/out/a" moved/out/a

# A working folder that the build removes is gone for good, even if another takes its name.
mkdir clean
code=0
(cd clean; timeout 120 "$PROGRAM" . -- sh -c 'cd ..; rm -r clean; mkdir clean; touch clean/a') \
  2> err || code=$?
[ $code = 125 ] && grep -q 'failed: .*no such file' err || fail "a removed working folder: exit $code"
