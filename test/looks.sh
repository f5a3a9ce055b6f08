#!/bin/sh
# Checks that the built program reads no file and lists no folder outside the tree. Either
# would raise an access time that's this old, unless the disk is mounted with noatime.
. "$(dirname "$0")/common.sh"
options='--epoch 1000000000 --quiet 50ms'

for mode in "" --release "--report work/beside/link" "--release --report work/beside/link"; do
  start_afresh
  mkdir -p work/out work/beside
  for file in work/out/old work/beside/file work/input; do echo text > $file; done
  ln -s ../beside work/out/folder_link
  ln -s ../beside/file work/out/file_link
  # The report replaces a file, which this second name keeps.
  echo text > work/beside/report
  ln work/beside/report work/last_report
  ln -s report work/beside/link
  names=". work work/beside work/beside/file work/input work/out/old work/last_report"
  touch -d @5 $names

  expect_exit 0 $mode work/out -- \
    sh -c 'cd work/out; echo text > new; touch -d @5 new; ln -s .. above; sleep 0.3' < work/input
  for name in $names work/out/new; do
    [ "$(stat -c %X $name)" = 5 ] || fail "$name was read, with '$mode'"
  done
done
