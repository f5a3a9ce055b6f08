# Reviews
Faults that have been fixed are taken out, and the others keep their numbers.

## 2027-01-07, at c57a9e7
I ran the built program as root, on ext4 and tmpfs. I tried:
- About 80 cases of `--report`: links and folders that the build makes, moves or removes, odd names,
  hard links, devices, a terminal, a size limit, a failed sync, and a kill during the save.
- Times at the epoch, before 1970 and far ahead. Also signals, `nohup`, closed and full streams, few
  descriptors, no capabilities, what the build inherits, a run inside a run, and three runs on one tree.
- 300 random builds, half in each mode, checking the times, the totals, the report and what's behind links.
- 500,000 files, 60,000 hard links to one file, 40,000 renamed folders, and a path of 100 KB.

I didn't try another user, a second mount or a network disk.

### Bugs, worst first
Each starts in an empty folder, after `mkdir out` and `export SOURCE_DATE_EPOCH=1000000000`.

**3. A wrong `--report` can stop the whole tree from being clamped.**

    echo x > out/a; mkdir b; ln -s ../out b/dist
    timeclamp --release --report b b/dist

- Right: 2 clamped, then "can't write the report", and 125, as happens when TREE is `out`. The ticket
  says that the totals don't change if the report isn't written.
- Seen: `Limits: denied a write to …` with advice on package.stet, `failed: a: access is denied`, and
  `0 clamped … 2 failed`. The exit code is 125, and the tree stays late. `--report b/` does the same, as
  from `--report "b/$NAME"` with NAME unset.

**4. If TREE goes through a link inside the tree, no file is clamped.**

    ln -s . out/self
    timeclamp out/self -- touch out/b

- Right: b is clamped, and the exit code is 0. NOTES.md says that any name in the tree's path may be a
  link at the start. README.md only warns that such a link can hold up the end.
- Seen: `Limits: denied a write to …`, `failed: b: access is denied`, and exit code 125. With
  `--release`, the files and the tree's own folder are denied too.

**5. A run that goes well can print a false alarm.** This one is harmless otherwise.

    mkdir -p away/s out/d
    timeclamp out -- python3 -c 'import os, time; time.sleep(.2); os.mkdir("out/d/s"); os.rename("out/d", "out/e"); os.symlink("../away", "out/d")'

- Right: just the totals, since a link in the tree is ordinary output.
- Seen: first `A link that points outside its folder was denied …`, which tells the user to edit
  package.stet. The totals and the exit code are right. It also came in 4 of the 300 random builds.

### For the owner to decide
README.md or NOTES.md names these gaps, and each could hurt a user. I saw them all.
- **A link on FILE's path that changes during the save can spoil a release.** While another program kept
  switching `logs` between a folder outside and the tree, 26 of 100 runs of `--release --report logs/r`
  wrote the report into the tree and exited with 0, against rule 8.
- **An old report outlives a run that's refused or killed.** If TREE is a file, the tool exits with 125,
  and FILE still holds the last run's "0 failed". Nothing in a report says which run it's from.
- **A release whose build fails can still change a time,** against rule 9. With a link out/l,
  `--release --report out/l/r out -- false` raises that link's access time.
- **A build's background job can outlast a success.** `--release out -- sh -c '(sleep 1; echo x > out/late) &'`
  exited with 0 under `--quiet 100ms`, and the tree was late a second later.

Neither file names these:
- **A report may replace a log that `tee` is writing.** With `--report ci.log … 2>&1 | tee ci.log`, the
  tool exits with 0, and the build's output and all that the script prints afterwards are lost.
- **An empty command counts as none.** `--release out -- $BUILD`, with BUILD unset, clamps the old tree for
  good and exits with 0.
- **A tree with more folders than the system can watch is slower to release.** 250,000 folders with a file
  each took 96 s, where 500,000 files in one folder took 31 s with their build.
- **A name of over about 1,000 bytes is cut short** in the closing lines, so two failures can read the same.

## 2027-01-07, at 979de8f
The code is as it was for the review above, so its bugs stand, and mine are numbered on from them. I
ran the built program as root, on ext4 and tmpfs, and looked where that review didn't. I tried:
- Odd and huge arguments, variables, durations and epochs, and 25 odd names for TREE.
- TREE by `..`, by /proc, and by links or a working folder that the build moves or replaces.
- Old folders that the build moves away, swaps and puts back.
- A shell on a terminal, with Ctrl-C, Ctrl-Z, `bg` and `fg`. Also other signals, memory limits, and a
  slow reader of standard error.
- Builds by make, cargo, go and tar, immutable and leased files, O_TMPFILE, and a watch that fails midway.
- 400,000 files with names of up to 200 bytes, 100,000 folders removed or moved, and a write during the
  last listing.

I didn't try another user, a second mount or a network disk either.

### Bugs, worst first
Each starts in an empty folder, after `mkdir out` and `export SOURCE_DATE_EPOCH=1000000000`.

**8. One Ctrl-C can reach the build twice, and cut its cleanup short.** Type this at a terminal, and
then press Ctrl-C once.

    cat > build.py <<'END'
    import os, time
    try:
        open("out/half", "w")
        while True: pass
    except KeyboardInterrupt:
        time.sleep(.2); os.remove("out/half")
    END
    timeclamp --release out -- python3 build.py < /dev/null > log 2>&1

- Right: the build gets one SIGINT, and removes out/half. NOTES.md says that SIGINT isn't passed on at a
  terminal, which sends Ctrl-C to the build itself.
- Seen: a second KeyboardInterrupt in the log, and out/half is left, in 10 runs of 10. It's left in none
  of 10 without the tool, or without `< /dev/null`.
- The signal also comes twice without `--release`, and with `< /dev/null 2>&1 | cat`. A build that was
  asleep saw only one, and `make` still cleaned up.

**9. If TREE is a link, moving the working folder fails the run.**

    mkdir -p w/real; cd w; ln -s real out
    timeclamp out -- sh -c 'mv ../w ../w2; touch out/a'

- Right: `1 clamped` and exit code 0, as when `out` is a folder. NOTES.md says that a relative path starts
  from the working folder wherever that's moved, and that TREE may be a link. It leads to the same folder.
- Seen: `failed: "out": it's a symbolic link, which isn't followed`, nothing clamped, and exit code 125.
  It's the same with `--release`.

**10. If TREE is named by a descriptor, nothing is clamped.** Few users would meet this one.

    timeclamp --release /dev/fd/7 7< out

- Right: `1 clamped` and exit code 0, since any name in the path may be a link to a folder that exists.
  /proc/self/cwd/out works.
- Seen: `failed: .: access is denied`, and exit code 125. Files are denied too, in both modes.

### For the owner to decide
I saw all of these. Neither README.md nor NOTES.md warns of the first four.
- **Without `--release`, a clamp fails a `tar` that's reading the file.** SPEC.md only waits for writers.
  The build `head -c 100M /dev/urandom > out/app; tar -czf app.tgz out` got `file changed as we read it`
  and exit code 1, in 4 runs of 4. It passes by itself, and with `--release`.
- **Ctrl-C doesn't stop a bash script that runs the tool,** unless the script checks the exit code.
  `bash -c 'timeclamp --release out -- sleep 9; echo next'` prints `next`, and doesn't without the tool.
- **An epoch in the future is a success that clamps nothing.** With one in milliseconds, as from
  `date +%s%3N`, a release counts everything as already early, and exits with 0.
- **SIGQUIT or SIGUSR1 ends the tool with no summary,** even if the build handles the signal and finishes.

They do name these, and the owner has accepted them, but each gives a bad result with exit code 0.
- **Clamping during `make` left a stale program,** when its library was rebuilt 1.5 s before the link step.
- **A file that's hard-linked into the tree is clamped outside it too.** `ln src/a out/a` clamps src/a
  without `--release` as well, though README.md only warns of that for a release.
- **A build that moves the working folder aside and fills a new one** leaves the new one late, when TREE is `.`.
