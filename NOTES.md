# Notes

## Open questions
- **Should a release wait longer, to spare a job that its build left running?** It checks each file for
  writers as soon as it finds it, so that it takes one quiet interval and not two. That one check could
  fail an open by such a job. Once the file has been seen to change, rule 14 covers it.

## Rules that must always hold
With `--release`, rules 1 to 6 are about folders too, except that listing a folder raises its access
time. The rules on times are about the tree, so a report outside it has the time of its writing.
README.md gives the limits of these rules, under "Where the proofs stop". The owner has accepted all
but those about the last listing and the check for writers, which are new.

1. A file's times are only ever lowered to the epoch, and never raised.
2. A file that's already at or before the epoch isn't touched.
3. No file is changed while it's open for writing.
4. No file is changed before the quiet interval has passed since its last change.
5. A file that changes after its clamp is clamped again before the tool reports success. That includes
   a change during the tool's last check of the tree, however many or long the names are.
6. No symbolic link is followed out of the tree.
7. A build that fails is never reported as a success: its status is the tool's.
8. With `--release`, exit code 0 means that nothing in the tree, its own folder included, has a
   modification time after the epoch, and that no file or link has a late access time.
9. With `--release` and a command, no time is changed unless the build has already exited with 0.
10. The tool never reads a file's contents. Outside the tree, it looks only at what it needs to find
    the tree, start the build, know what it was given open, and write the report.
11. With `--report`, exit code 0 means that FILE was given this run's closing lines, whole, and
    nothing else.
12. Apart from its own messages, the report is all that the tool ever writes.
13. The build gets exactly the words that it was given, and none of them changes what the tool does.
14. A build that keeps rewriting a file within the quiet interval is never disturbed.
15. No report is written in the tree, and one that's refused leaves every clamp as it was.

## Other rules
### With `--release`
- The last wait begins when the build exits with 0, or at once if there's no command. The tree isn't
  listed or watched before that, since that would raise its folders' access times.
- If the build fails, is killed or can't start, the tool waits for no file. In place of the summary it
  prints `timeclamp: the build failed, so nothing was clamped`.
- Old files and links are clamped as new ones are, and nothing counts as unchanged.
- Folders are clamped, including empty ones and the tree's own, but none above it or behind a link in
  it. A folder is late only if its modification time is, and then each of its late times is lowered.
- Adding, removing or renaming an entry changes a folder, as does a chmod. A write to a file in it
  doesn't, and nor does a change further down, so all of the folders settle side by side.
- A pipe, a socket or a device is named and counts as failed if its modification time is late. So does
  one that the summary goes to, which would make it late (rule 8).
- Each folder counts once in the summary. One that can't be read counts as failed.
- The tree's own folder is called `.`. A tree that's missing, refused at the start or can't be watched
  is named by its path.

### Without `--release`
- A file from before the run that nothing changes is left alone, and so is every folder. So exit code 0
  doesn't mean that the whole tree is early.
- A file from before the run is still unchanged after its folder was away or unreadable for a while,
  whatever took its place meanwhile, and even in a new tree. It counts as new under any other name, or
  if it couldn't be seen at the start. Once its folder is back, a writer that leaves its ctime alone only
  counts after the tree has been still for about 0.1 s.
- With no command, changes count once the watch is set up, which takes a moment on a large tree.
- A file that failed before the last wait is tried once more during it.
- If a signal ends the build, its files still get to settle.

### In both modes
- A change is a write, the close of a file that was open for writing, a rename, or anything else that
  moves the ctime, such as a chmod.
- A file is first checked for writers once it has been unchanged for the quiet interval, or for about
  0.1 s if that's longer. The interval then counts again, from when it's found closed. A link or a
  folder needs no such check, and so takes one interval, as does a file that a release finds at rest.
- A read that raises a clamped file's access time is put right at the end, after the file's wait again.
- A symbolic link's own times are clamped. Pipes, sockets and devices are never touched or waited for,
  and are skipped as "special" unless `--release` fails them.
- A hard link is the file itself, so a change by one name starts the quiet interval again for all.
- A late file isn't touched, and counts as failed, if the system can't tell whether it has a writer.
  That's so on a network disk, and unless the tool is root, for another user's file or an unreadable one.
- A new or changed file in the tree counts as failed if the tool was given it open for writing, by any
  descriptor. The one that its standard error goes to always does, since the summary changes it.
- The last wait has no limit but `--max-wait` or a signal. What hasn't settled by then is "still busy".
  If nothing is, but the tree changed during the last check in a way that calls for another, the tree
  counts as failed (rule 5).
- A folder that can't be read at the end counts as failed, and so does a tree that's missing then.
- The build may create, remove or replace the tree. The tool never creates it.
- A relative path without `..` starts from the working folder itself, wherever that's moved. If the
  build removes that folder, the tree is missing even if another takes its name. If it moves the
  folder aside and fills a new one of the same name, the run can succeed while the new one stays late.
- Any name in the tree's path may be a link at the start, if it leads to a folder that exists. A link
  that later leads the path anywhere else isn't followed, and counts as failed.
- The folder that the tree's path starts from, which is the working folder or `/`, has to be readable.
- If the tree can't be watched, the tool says so and scans it every second.
- The summary counts the names that are in the tree at the end, each once.
- SIGINT, SIGTERM and SIGHUP are passed to a running build. SIGINT isn't passed on at a terminal, which
  sends Ctrl-C to the build itself. So a `kill -INT` is lost there.
- Signals within about 0.1 s of each other count as one. So may two that are further apart, if the
  tool is busy in between.
- A build that's stopped for using the terminal while the tool isn't, as from a process group of its
  own, is killed. The tool says so, and exits with 125.
- If the last wait lasts 5 s more than the quiet interval, the tool names one file that it's waiting for.
- The build gets the tool's streams, descriptors and variables, except those that begin with `STET_`.
  `--epoch` doesn't set `SOURCE_DATE_EPOCH` for it.
- A `--` with nothing after it is no command. After that one `--`, any word can name the program, even
  another `--`.
- A script with no `#!` line isn't run, though a shell would run it. The exit code is 126.

### With `--report`
- A run that has no closing lines leaves FILE as it was. That's so for `--help`, a wrong command line,
  and a tree that's refused at the start.
- A new file takes FILE's name and its permissions, so the old one's other hard links keep their
  contents, and FILE's folder has to be writable. A write that fails never leaves a part of a report.
- FILE's path is followed at the end of the run. A link outside the tree is followed, and stays a
  link. One in the tree isn't, wherever it leads, and the report is refused (rules 6 and 8).
- The tree's own path counts as in the tree, even if nothing is there. A hard link outside the tree to
  a file in it doesn't, since only that name is replaced.
- FILE may be /dev/null or a terminal. A pipe is refused, since a wait for its reader might never end.
  So are /dev/stdout, /dev/fd/3 and the like, and the files that standard output and standard error go
  to, since the build shares those (rule 11).
- SIGINT, SIGTERM and SIGHUP are ignored while the report is written.
