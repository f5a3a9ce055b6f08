# Reviews

## 2027-01-07, at c57a9e7
I ran the built program as root, on ext4 and tmpfs. I tried:
- About 80 cases of `--report`: links and folders that the build makes, moves or removes, odd names,
  hard links, devices, a terminal, a size limit, a failed sync, and a kill during the save.
- Times at the epoch, before 1970 and far ahead. Also signals, `nohup`, closed and full streams, few
  descriptors, no capabilities, what the build inherits, a run inside a run, and three runs on one tree.
- 300 random builds, half in each mode, checking the times, the totals, the report and what's behind links.
- 500,000 files, 60,000 hard links to one file, 40,000 renamed folders, and a path of 100 KB.

I didn't try another user, a second mount or a network disk.

### Bugs, worst first
Each starts in an empty folder, after `mkdir out` and `export SOURCE_DATE_EPOCH=1000000000`.

**1. Without `--release`, the tool makes a good build fail.**

    timeclamp out -- sh -c 'cd out; for r in $(seq 40); do truncate -s $r $(seq 300) || exit 1; sleep .05; done'

- Right: exit code 0, with 300 files clamped. SPEC.md is about files that a build rewrites, and has the
  tool wait so that it doesn't confuse a writer. This build passed 10 times of 10 by itself, and 10 of
  10 with `--release`.
- Seen: `truncate: cannot open '141' for writing: Resource temporarily unavailable`, and exit code 1,
  in 20 runs of 20. The file varies. Neither README.md nor NOTES.md warns of this.
- One rewrite is enough. This build failed in 4 runs of 30, and in none of 30 by itself:
  `cd out; for i in $(seq 5000); do echo x > $i; done; truncate -s 4096 *`

**2. The report replaces a file in the tree that's open for writing, and the writer's data is lost.**

    echo old > out/log
    timeclamp --report out/log out -- sh -c 'exec 3>> out/log; (sleep 1; echo more >&3) &'
    sleep 2; cat out/log

- Right: the file is left alone while it's open, as by a refusal and exit code 125. SPEC.md and rule 3
  of NOTES.md say that no file is changed while it's open for writing, and NOTES.md holds a report in
  the tree to that rule.
- Seen: exit code 0. out/log has only the totals, and `more` is nowhere. It's the same if the writer was
  there before the run, or is the tool's own standard output (`>> out/log`).

**3. A wrong `--report` can stop the whole tree from being clamped.**

    echo x > out/a; mkdir b; ln -s ../out b/dist
    timeclamp --release --report b b/dist

- Right: 2 clamped, then "can't write the report", and 125, as happens when TREE is `out`. The ticket
  says that the totals don't change if the report isn't written.
- Seen: `Limits: denied a write to …` with advice on package.stet, `failed: a: access is denied`, and
  `0 clamped … 2 failed`. The exit code is 125, and the tree stays late. `--report b/` does the same, as
  from `--report "b/$NAME"` with NAME unset.

**4. If TREE goes through a link inside the tree, no file is clamped.**

    ln -s . out/self
    timeclamp out/self -- touch out/b

- Right: b is clamped, and the exit code is 0. NOTES.md says that any name in the tree's path may be a
  link at the start. README.md only warns that such a link can hold up the end.
- Seen: `Limits: denied a write to …`, `failed: b: access is denied`, and exit code 125. With
  `--release`, the files and the tree's own folder are denied too.

**5. A run that goes well can print a false alarm.** This one is harmless otherwise.

    mkdir -p away/s out/d
    timeclamp out -- python3 -c 'import os, time; time.sleep(.2); os.mkdir("out/d/s"); os.rename("out/d", "out/e"); os.symlink("../away", "out/d")'

- Right: just the totals, since a link in the tree is ordinary output.
- Seen: first `A link that points outside its folder was denied …`, which tells the user to edit
  package.stet. The totals and the exit code are right. It also came in 4 of the 300 random builds.

### For the owner to decide
README.md or NOTES.md names these gaps, and each could hurt a user. I saw them all.
- **A link on FILE's path that changes during the save can spoil a release.** While another program kept
  switching `logs` between a folder outside and the tree, 26 of 100 runs of `--release --report logs/r`
  wrote the report into the tree and exited with 0, against rule 8.
- **An old report outlives a run that's refused or killed.** If TREE is a file, the tool exits with 125,
  and FILE still holds the last run's "0 failed". Nothing in a report says which run it's from.
- **Without `--`, the build's options are the tool's.** `timeclamp out echo --report x` writes x. With
  `--help` there, it exits with 0, having run no build and written no report.
- **A release whose build fails can still change a time,** against rule 9. With a link out/l,
  `--release --report out/l/r out -- false` raises that link's access time.
- **A build's background job can outlast a success.** `--release out -- sh -c '(sleep 1; echo x > out/late) &'`
  exited with 0 under `--quiet 100ms`, and the tree was late a second later.

Neither file names these:
- **A report may replace the log that standard output goes to.** `--report ci.log … >> ci.log` exits with
  0, and the build's output and all that the script prints afterwards are lost. So is the log of
  `2>&1 | tee ci.log`. /dev/stdout and standard error's file are refused.
- **An empty command counts as none.** `--release out -- $BUILD`, with BUILD unset, clamps the old tree for
  good and exits with 0.
- **A tree with more folders than the system can watch is slower to release.** 250,000 folders with a file
  each took 96 s, where 500,000 files in one folder took 31 s with their build.
- **A name of over about 1,000 bytes is cut short** in the closing lines, so two failures can read the same.
