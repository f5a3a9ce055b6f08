#!/bin/sh
# Runs the built program with --release, on real files.
. "$(dirname "$0")/common.sh"

# A shell function for the builds, which names each of its arguments that's late.
late='late() { for n; do test $(stat -c %Y $n) -gt 1000000000 && echo $n late; done; }'

# The example in README.md, with no other options.
start_afresh
rmdir out
(options=
  expect_run 0 '' '2 clamped, 0 skipped (0 already early, 0 unchanged, 0 special), 0 still busy, 0 failed' \
    --release --epoch 1700000000 dist -- sh -c 'mkdir -p dist && date > dist/stamp'
  [ "$(stat -c %Y dist dist/stamp | uniq)" = 1700000000 ] || fail "the example's tree wasn't clamped"
  export SOURCE_DATE_EPOCH=1700000000
  expect_run 0 '' '0 clamped, 2 skipped (2 already early, 0 unchanged, 0 special)' --release dist)

# Nothing is clamped during the build, and everything after it. A second release has nothing to do.
start_afresh
mkdir out/lib src
echo old > out/lib/old.a
echo source > src/main.c
expect_run 0 'out/bin late\nout/bin/app late\nout/lib/old.a late' '7 clamped' --release out -- sh -c "$late
  mkdir out/bin out/empty && echo x > out/bin/app && ln -s ../src out/link && sleep 1 &&
  late out/bin out/bin/app out/lib/old.a"
expect_run 0 'out 1000000000\nout/bin 1000000000\nout/empty 1000000000\nout/lib 1000000000
out/bin/app 1000000000 1000000000\nout/lib/old.a 1000000000 1000000000\nout/link 1000000000 1000000000
. late\nsrc late\nsrc/main.c late' '3 unchanged' out -- sh -c "$late
  stat -c '%n %Y' out out/bin out/empty out/lib &&
  stat -c '%n %Y %X' out/bin/app out/lib/old.a out/link && late . src src/main.c"
expect_run 0 '' '7 already early' --release out

# A failed build is left late, and the next one finishes it.
start_afresh
echo old > out/old.o
expect_run 3 '' 'nothing was clamped' --release out -- sh -c 'echo x > out/new.o; sleep 1; exit 3'
expect_run 0 'out late\nout/new.o late\nout/old.o late' '3 clamped' --release out -- sh -c "$late
  late out out/new.o out/old.o"

# It doesn't even raise a folder's access time, as a listing or a watch would.
mkdir out/lib
touch -a -d @5 out out/lib
before=$(stat -c '%x %y %z' out out/lib)
expect_run 137 '' 'nothing was clamped' --release out -- sh -c 'sleep 0.3; kill -KILL $$'
expect_run 127 '' 'nothing was clamped' --release out -- ./nonesuch
expect_run 143 '' 'nothing was clamped' --release out -- sh -c 'kill -TERM $PPID; exec sleep 100'
[ "$(stat -c '%x %y %z' out out/lib)" = "$before" ] || fail "a failed build's tree was touched"

# A build that can't start and a wrong command line clamp nothing. A -- by itself is no command.
start_afresh
mkdir out/lib
echo x > out/lib/a
expect_run 127 '' 'nothing was clamped' --release out ./nonesuch
(options='--epoch 1000000000 --quiet 0s'; expect_run 2 '' --quiet --release out echo ran)
expect_run 0 '' '3 clamped, 0 skipped (0 already early, 0 unchanged, 0 special), 0 still busy, 0 failed' \
  --release --report /dev/null out --

# A late pipe fails, and an early one is skipped.
start_afresh
expect_run 125 '' '1 clamped, 2 skipped (1 already early, 0 unchanged, 1 special), 0 still busy, 1 failed' \
  --release out -- sh -c 'mkdir -p out/early && mkfifo out/jobs out/early/pipe &&
  touch -d @5 out/early/pipe out/early'
expect_run 0 'out 1000000000\nout/early 5\nout/early/pipe 5\nout/jobs late' '1 clamped, 2 skipped' \
  --release out -- sh -c "$late
  stat -c '%n %Y' out out/early out/early/pipe && late out/jobs && rm out/jobs"

# The summary would make an early pipe late, if it went there.
exits_with 125 --release out 2<> out/early/pipe || fail "a summary to a pipe in the tree: exit $code"

# A busy file doesn't hold up its folders. Its writer stays until the tool has ended.
start_afresh
touch running
expect_run 125 '' '2 clamped, 0 skipped (0 already early, 0 unchanged, 0 special), 1 still busy, 0 failed' \
  --release --max-wait 1500ms out -- sh -c 'mkdir -p out/log && exec 3> out/log/held &&
  { timeout 150 sh -c "while [ -e running ]; do sleep 0.1; done" > /dev/null 2>&1 & }'
rm running

# Two folders change after their clamps, while a writer keeps the last wait going.
start_afresh
expect_run 0 '' '3 clamped' --release out -- sh -c 'mkdir out/lib; exec 3> out/held
  { until [ "$(stat -c %Y out out/lib | uniq)" = 1000000000 ]; do sleep 0.05; done
    touch out/lock out/lib/lock; rm out/lock out/lib/lock; } > /dev/null &'
[ "$(stat -c %Y out out/lib | uniq)" = 1000000000 ] || fail "a folder wasn't clamped again"

# Two clean builds make the same archive, whichever way the tree is named.
build='mkdir -p bin empty; echo app > bin/app; ln bin/app twin; ln -s bin/app link'
start_afresh
expect_run 0 '' '6 clamped' --release "$PWD/out/" -- sh -c "cd out; $build"
tar --sort=name -cf "$top/first.tar" out
start_afresh
(cd out; expect_run 0 '' '6 clamped' --release . -- sh -c "sleep 1; $build")
tar --sort=name -cf "$top/second.tar" out
cmp "$top/first.tar" "$top/second.tar" || fail "two builds made different archives"
