#!/bin/sh
# Runs the built program with --report, on real files.
. "$(dirname "$0")/common.sh"

expect_as_printed() { cmp "$1" "$err" || fail "$1 isn't what was printed"; }

# Each build reads the report of the run before it.
start_afresh
echo old > out/old.a
yes 'the last report' | head -n 10 > report.txt
expect_run 0 10 '3 clamped' --release --report report.txt out -- \
  sh -c 'wc -l < report.txt; echo noise >&2; echo x > out/app'
expect_run 0 'timeclamp: 3 clamped, 0 skipped (0 already early, 0 unchanged, 0 special), 0 still busy, 0 failed' \
  '2 unchanged' --report report.txt out -- cat report.txt
expect_run 3 'timeclamp: 0 clamped, 2 skipped (0 already early, 2 unchanged, 0 special), 0 still busy, 0 failed' \
  'nothing was clamped' --release --report report.txt out -- sh -c 'cat report.txt; exit 3'
(options=; expect_exit 2 --release --epoch soon --report report.txt out)
expect_run 125 'timeclamp: the build failed, so nothing was clamped' '1 failed' \
  --release --report logs/report.txt out -- sh -c 'cat report.txt && mkdir logs && mkfifo out/jobs'
expect_run 0 "timeclamp: failed: jobs: it's late, and a pipe, a socket or a device is never clamped
timeclamp: 1 clamped, 2 skipped (2 already early, 0 unchanged, 0 special), 0 still busy, 1 failed" \
  '2 unchanged' out -- sh -c 'cat logs/report.txt && rm out/jobs'

# The tool makes no folder, and what was clamped stays clamped.
start_afresh
echo x > out/app
expect_run 125 '' "can't write the report" --release --report missing/report.txt out
expect_run 4 'out 1000000000\nout/app 1000000000\nno folder' "can't write the report" \
  --report missing/report.txt out -- \
  sh -c "stat -c '%n %Y' out out/app; test -e missing || echo no folder; exit 4"

# Odd and long names are reported byte for byte as they're printed.
start_afresh
long=out/$(printf '%0250d/' 1 2 3 4 5 6)
mkdir -p "$long"
mkfifo "${long}pipe" "out/$(printf 'x\377\ny\033"')"
expect_run 125 '' '2 failed' --release --report report out
expect_as_printed report

# No report is written in the tree, by whatever path and in either mode.
start_afresh
odd=$(printf 'x\377')
mkdir out/lib away
echo secret > away/file
ln -s ../away out/link
ln -s out/lib "$odd"
ln -s "$odd/new" dangling
ln -s "$PWD/out/link/file" through
for mode in --release ''; do
  # Without --release, a run with no command would wait for a signal.
  command=$([ -n "$mode" ] || echo true)
  for file in out/new "$PWD/out/lib/new" "$odd/../new" dangling out/link/file through; do
    expect_run 125 '' "in the tree" $mode --report "$file" out $command
    [ "$(stat -c %Y out out/lib out/link | uniq)" = 1000000000 ] || fail "$file left the tree late"
    # A look through the link would raise its access time. The runtime takes one at the start (see
    # README.md), which only a release puts right.
    [ -z "$mode" ] || [ "$(stat -c %X out/link)" = 1000000000 ] || fail "$file left the link late"
  done
  (cd out/lib; expect_run 125 '' "in the tree" $mode --report new .. $command)
done
[ "$(ls -A out out/lib away | xargs)" = 'away: file out: lib link out/lib:' ] || fail "a file was added"
[ "$(cat away/file)" = secret ] || fail "a link was followed out of the tree"
(cd out; expect_run 0 '' '0 failed' --release --report ../report .)
expect_as_printed report

# A path that climbs out of a working folder which has moved is checked where it's written.
mkdir work
(cd work; expect_run 125 '' "in the tree" --release --report ../out/new ../out -- mv ../work ../away/work)

# One in the tree could also destroy a log that's still being written.
start_afresh
echo old > out/log
expect_run 125 '' "can't write the report" --report out/log out -- \
  sh -c 'exec 3>> out/log; (sleep 1; echo more >&3; touch done) > /dev/null 2>&1 &'
expect_run 125 'old\nmore' "can't write the report" --report out/new out -- \
  sh -c 'until [ -e done ]; do sleep 0.1; done; cat out/log'
[ ! -e out/new ] || fail "a report was written in the tree"

# A path that leads nowhere leaves the link that it names alone.
start_afresh
expect_run 125 '' "can't write the report" --release --report out/missing/../l out -- \
  sh -c 'mkdir away && ln -s ../away out/l'
expect_run 0 '1000000000 1000000000' '1 unchanged' out -- stat -c '%Y %X' out/l

# Devices and streams.
start_afresh
for stream in /dev/stdout /dev/stderr /dev/fd/3; do
  expect_run 125 noise 'an open stream' --report $stream out echo noise 3> three
done
expect_run 125 '' 'the disk is full' --report /dev/full out true
expect_run 125 '' 'standard error goes there' --report "$err" out true
echo earlier > ci.log
expect_exit 125 --report ci.log out -- echo built >> ci.log
[ "$(xargs < ci.log)" = 'earlier built' ] || fail "standard output's log was replaced"
expect_message "can't write the report: standard output goes there"
tool --report /dev/null out true > /dev/null 2>&1 || fail "/dev/null was refused"
mkfifo unread
expect_run 125 '' "it's a pipe" --report unread out true

# Standard output is a pipe in the tree, which a report would make late.
mkfifo out/pipe
touch -d @5 out/pipe
expect_exit 125 --release --report /dev/stdout out 1<> out/pipe
[ "$(stat -c %Y out/pipe)" = 5 ] || fail "a pipe in the tree was written to"

# Several runs share one report, which ends up as one of theirs, whole.
start_afresh
runs=
for count in 1 2 3 4; do
  mkdir out/$count
  (cd out/$count; touch $(seq $count))
  tool --release --report report out/$count 2> out/$count.err &
  runs="$runs $!"
done
for run in $runs; do wait $run || fail "a run that shared its report exited with $?"; done
cmp -s report out/1.err || cmp -s report out/2.err || cmp -s report out/3.err ||
  cmp -s report out/4.err || fail "the reports were mixed"
[ "$(ls -A | xargs)" = 'out report' ] || fail "a file was left behind"
