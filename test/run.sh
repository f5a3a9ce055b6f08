#!/bin/sh
# Runs the built program without --release, on real files and with real signals.
. "$(dirname "$0")/common.sh"
export SOURCE_DATE_EPOCH=1000000000
options='--quiet 50ms'

# Takes the exit code to expect, the tree, and a shell line to run as the build.
build() { expect_exit "$1" "$2" -- sh -c "$3"; }

is_clamped() { [ "$(stat -c '%.9Y %.9X' "$1")" = '1000000000.000000000 1000000000.000000000' ]; }
expect_clamped() { for file in "$@"; do is_clamped "$file" || fail "$file isn't clamped"; done; }
expect_late() { [ "$(stat -c %Y "$1")" -gt 1000000000 ] || fail "$1 was clamped"; }

# Tries a command until it succeeds, for up to a minute.
eventually() {
  for _ in $(seq 600); do
    if "$@"; then return; fi
    sleep 0.1
  done
  fail "this never held: $*"
}

## With no command

# The first file is written until it's noticed, since the tool may start slowly. This doesn't use
# `tool`, since the signal would only reach that function's shell.
start_afresh
timeout 120 "$PROGRAM" $options out 2> "$err" &
watch=$!
is_noticed() { echo text > out/a; sleep 0.3; is_clamped out/a; }
eventually is_noticed
echo more >> out/a
eventually is_clamped out/a
kill -TERM $watch
wait $watch || fail "the watch exited with $?"
expect_message '1 clamped, 0 skipped'

## The build

# Its status, streams and descriptors.
start_afresh
build 7 out 'echo > out/a; exit 7'
expect_clamped out/a
build 137 out 'kill -KILL $$'
build 125 out 'kill -TTIN $$'
expect_message 'ended sh: it needed the terminal'
streams=$(echo in | build 0 out 'cat; echo three >&3' 3>&1)
[ "$streams" = "$(printf 'in\nthree')" ] || fail "lost a stream"

# It gets its words byte for byte. Nor does the runtime, which reads the command line for the limits,
# take one for the report's path, and so read a link in the tree.
start_afresh
ln -s ../away out/link
touch -h -d @5 out/link
set -- --release --report out/link --report=out/link -- --help '' "$(printf 'x\377')"
(options=; expect_exit 0 out printf '%s|' "$@" > words)
printf '%s|' "$@" | cmp - words || fail "the build's words were changed"
[ "$(stat -c %X out/link)" = 5 ] || fail "a word of the build's was taken for a path"

## Which files are clamped

# Odd names, an early file, a named pipe, and links that lead out.
start_afresh
mkdir outside
echo > outside/file
build 0 out 'cd out; mkdir -p a/b; touch a/b/c "$(printf "x\377\ny")"; touch -d @5 early; mkfifo pipe
  ln -s ../outside/file link; ln -s ../outside folder_link; ln -s nowhere dangling'
expect_clamped out/a/b/c out/x* out/link out/folder_link out/dangling
[ "$(stat -c '%Y %X' out/early)" = '5 5' ] || fail "an early file was raised"
expect_late outside/file
expect_late outside
expect_message '5 clamped, 2 skipped (1 already early, 0 unchanged, 1 special)'

# A file that's reopened after its clamp stays late while it's open, and is then clamped again. Each
# of these builds prints what the run before it left.
start_afresh
echo old > out/old
expect_run 7 'late while open' \
  '1 clamped, 1 skipped (0 already early, 1 unchanged, 0 special), 0 still busy, 0 failed' \
  out -- sh -c 'echo one > out/a; until [ $(stat -c %Y out/a) = 1000000000 ]; do sleep .05; done
  exec 3>> out/a; echo two >&3; sleep 1
  test $(stat -c %Y out/a) -gt 1000000000 && echo late while open; exit 7'

# Each time is lowered by itself, even by one nanosecond, and a hard link counts as a name.
expect_run 0 '1000000000 1000000000' \
  '4 clamped, 3 skipped (1 already early, 2 unchanged, 0 special), 0 still busy, 0 failed' \
  out -- sh -c "cd out; stat -c '%Y %X' a; touch -m -d @5 m; touch -a -d @5 r
  touch -d @1000000000.000000001 n; touch -d @1000000000 e; ln m twin"

# A build that's killed still has its files clamped.
expect_run 137 'm 5.000000000 1000000000.000000000\nr 1000000000.000000000 5.000000000
n 1000000000.000000000 1000000000.000000000\ne 1000000000.000000000 1000000000.000000000' \
  '1 clamped, 7 skipped (0 already early, 7 unchanged, 0 special), 0 still busy, 0 failed' \
  out -- sh -c 'cd out; stat -c "%n %.9Y %.9X" m r n e; touch last; kill -KILL $$'

# After its clamp, one file is read and one is written through a name outside. No watch sees those.
start_afresh
build 0 out 'echo text > out/read; echo > out/linked; ln out/linked alias
  until [ "$(stat -c %Y out/read out/linked | uniq)" = 1000000000 ]; do sleep 0.1; done
  cat out/read > /dev/null; echo >> alias'
expect_clamped out/read out/linked

# A cache is unchanged after it's moved into a new tree, or a copy has stood in for it.
swap='python3 -c "import ctypes; exit(ctypes.CDLL(None).renameat2(-100, b\"twin\", -100, b\"out/cache\", 2))"'
for line in 'mv out prev; mkdir out; sleep 1; mv prev/cache out/' \
  'mv out/cache keep; cp -r keep out/cache; sleep 1; rm -r out/cache; mv keep out/cache' \
  "cp -r out/cache twin; $swap && sleep 1 && $swap"; do
  start_afresh
  mkdir out/cache
  echo x > out/cache/a
  build 0 out "$line"
  expect_message '0 clamped, 1 skipped (0 already early, 1 unchanged'
  expect_late out/cache/a
done

## Writers

# One outlives the build, and notes the file's time just before it closes it.
start_afresh
build 0 out 'exec 3> out/slow; echo text >&3; (sleep 1; stat -c %Y out/slow > seen) &'
[ "$(cat seen)" -gt 1000000000 ] || fail "a file was clamped while it was open"
expect_clamped out/slow

# truncate opens each file without waiting, and so fails if the tool is checking it for writers. The
# long interval is for a busy machine.
start_afresh
(options='--quiet 3s'
  build 0 out 'cd out; for r in $(seq 40); do truncate -s $r $(seq 300) || exit 1; sleep .05; done')
expect_message '300 clamped'

# A daemon goes on writing to a named pipe until the tool has ended.
start_afresh
build 0 out 'mkfifo out/pipe; touch running
  timeout 150 sh -c "while [ -e running ]; do echo; sleep 0.01; done" > out/pipe &
  cat out/pipe > /dev/null &'
rm running

# A log in the tree stays open for as long as the tool runs, so the tool mustn't wait for it,
# whichever descriptor it's on.
start_afresh
build 125 out 'echo text' > out/log
expect_message "failed: log: this tool's own output"
build 125 out 'echo text >&3' 3> out/log
expect_message "failed: log: this tool's own output"

# The summary changes the file that it goes to, even if the build has printed nothing.
(err=out/log; build 125 out true; expect_message "failed: log: this tool's own output")

## The tree's path

# A clean build makes the tree again. Its file is clamped while it still runs.
start_afresh
build 0 out 'rm -r out; mkdir out; echo > out/a
  until [ "$(stat -c %Y out/a)" = 1000000000 ]; do sleep 0.1; done'

# A link leads out of the tree if it takes the place of any name in the path, even a missing one.
start_afresh
mkdir -p other/out q p/out
touch other/secret other/out/secret
build 125 out 'rm -r out; ln -s other out; sleep 0.3'
build 125 q/. 'rm -r q; ln -s other q; sleep 0.3'
build 125 p/out 'rm -r p; ln -s other p; sleep 0.3'
build 125 "$PWD/missing/out" 'ln -s other missing; sleep 0.3'
expect_late other/secret
expect_late other/out/secret

# A write behind such a link isn't clamped. The next run finds the link there, and so follows it.
start_afresh
mkdir outside
echo old > out/old
echo f > outside/f
expect_run 125 '' '0 clamped, 0 skipped (0 already early, 0 unchanged, 0 special), 0 still busy, 1 failed' \
  out -- sh -c 'rm -r out; ln -s outside out; echo more >> outside/f; sleep 1'
expect_run 0 late '1 clamped, 1 skipped (0 already early, 1 unchanged, 0 special), 0 still busy, 0 failed' \
  out -- sh -c 'test $(stat -c %Y outside/f) -gt 1000000000 && echo late; touch out/g'

# A link that was there at the start is the user's choice, and the working folder may move.
start_afresh
odd=$(printf 'x\377')
mkdir "$odd" work
ln -s "$odd" chosen
build 0 chosen/out 'mkdir chosen/out; touch chosen/out/a'
(cd work; build 0 out 'mv ../work ../moved; mkdir out; touch out/a')
expect_clamped "$odd/out/a" moved/out/a

# A working folder that the build removes is gone for good, even if another takes its name.
start_afresh
(cd out; options=; build 125 . 'cd ..; rm -r out; mkdir out; touch out/a')
grep -q 'failed: .*no such file' "$err" || fail "a removed working folder wasn't called missing"
