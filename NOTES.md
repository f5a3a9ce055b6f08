# Notes

## Rules that must always hold
With `--release`, rules 1, 2 and 4 are about folders too, except that listing a folder raises its access
time. The rules on times are about the tree, so a report outside it has the time of its writing.
A rule that has known limits names their heading under "Known limits" in README.md. The owner has
accepted those.

1. A file's times are only ever lowered to the epoch, and never raised. A file that's already at or
   before the epoch isn't touched. Limits: "Races".
2. No file is changed while it's open for writing, or before the quiet interval has passed since its
   last change. Limits: "Races".
3. A build that keeps rewriting a file within the quiet interval is never disturbed. Limits: the
   check for writers, under "In ordinary builds".
4. A file that changes after its clamp is clamped again before the tool reports success. That includes
   a change during the tool's last listing of the tree, however many or long the names are. Limits:
   "Races".
5. With `--release`, exit code 0 means that nothing in the tree, its own folder included, has a
   modification time after the epoch, and that no file or link has a late access time. Limits: a job
   that's left running, under "In ordinary builds", and also "Odd paths" and "Races".
6. No symbolic link is followed out of the tree. Limits: "Races".
7. With `--release` and a command, no time is changed unless the build has already exited with 0.
   Limits: links on FILE's path, under "Odd paths".
8. A build that fails is never reported as a success: its status is the tool's.
9. The build gets exactly the words that it was given, and none of them changes what the tool does.
10. The tool never reads a file's contents. Outside the tree, it looks only at what it needs to find
    the tree, start the build, know what it was given open, and write the report. Limits: Stet's
    runtime, under "Odd paths", and the watch, under "Races".
11. Apart from its own messages, the report is all that the tool ever writes. It's never written in the
    tree, and one that's refused leaves every clamp as it was. Limits: "Reports", "Odd paths" and "Races".
12. With `--report`, exit code 0 means that FILE was given this run's closing lines, whole, and
    nothing else.

## Other rules
### Changes and waits
- A file is changed by a write, the close of a writer, a rename, or anything else that moves its ctime,
  such as a chmod. A change by one of its hard links starts the quiet interval again for all of them.
- A folder is changed by adding, removing or renaming an entry, or by a chmod. A write to a file in it
  doesn't count, and nor does a change further down, so all of the folders settle side by side.
- A file is first checked for writers once it has been unchanged for the quiet interval, or for about
  0.1 s if that's longer. The interval then counts again, from when it's found closed. A link or a
  folder needs no such check, and so takes one interval. So does a file that a release finds at rest,
  since that's checked at once.
- A read that raises a clamped file's access time is put right at the end, after the file's wait again.
- If the last wait lasts 5 s more than the quiet interval, the tool names one file that it's waiting for.

### What's clamped
- A symbolic link's own times are clamped.
- A release clamps empty folders too, but none above the tree or behind a link in it. A folder that's
  late has each of its late times lowered.
- Pipes, sockets and devices are never waited for.
- Without `--release`, a file from before the run is still unchanged after its folder was away or
  unreadable for a while, whatever took its place meanwhile, and even in a new tree. It counts as new
  under any other name, or if it couldn't be seen at the start. Once its folder is back, a writer that
  leaves its ctime alone only counts after the tree has been still for about 0.1 s.
- Without `--release` or a command, changes count once the watch is set up, which takes a moment on a
  large tree.

### The closing lines
- The totals count the names that are in the tree at the end, each once. Folders only count in a release, or
  if they can't be read.
- In a release, the tree's own folder is called `.`. A tree that's missing, refused at the start or
  can't be watched is named by its path.
- These count as failed:
  - A late file, if the system can't tell whether it has a writer. That's so on a network disk, and
    unless the tool is root, for another user's file or an unreadable one. The file isn't touched.
  - A new or changed file that the tool was given open for writing, by any descriptor.
  - The file that standard error goes to, if it's in the tree, since the summary changes it. In a
    release, that goes for a pipe, a socket or a device too (rule 5).
  - A folder that can't be read at the end, and a tree that's missing then.
  - The tree, if the last wait is cut short with nothing still busy, but the tree changed during the
    last listing in a way that calls for another (rule 4).
- A file that failed before the last wait is tried once more during it.

### The tree's path
- The build may create, remove or replace the tree. The tool never creates it.
- A relative path without `..` starts from the working folder itself, wherever that's moved. If the
  build removes that folder, the tree is missing even if another takes its name. Limits: "Odd paths".
- Any name in the path may be a link at the start, if it leads to a folder that exists. A link that
  later leads the path anywhere else isn't followed, and counts as failed. Limits: "Odd paths".
- The folder that the path starts from, which is the working folder or `/`, has to be readable.
- If the tree can't be watched, the tool says so and lists it every second.

### The build
- It gets the tool's streams, descriptors and variables, except those that begin with `STET_`.
  `--epoch` doesn't set `SOURCE_DATE_EPOCH` for it.
- After the `--` that follows TREE, any word can name the program, even another `--`.
- A script with no `#!` line isn't run, though a shell would run it. The exit code is 126.
- A build that's stopped for using the terminal while the tool isn't, as from a process group of its
  own, is killed. The tool says so, and exits with 125.
- If it fails, is killed or can't start, a release waits for no file. Without `--release`, its files
  still get to settle.

### Signals
- SIGINT, SIGTERM and SIGHUP are passed to a running build, and ignored while the report is written.
- SIGINT isn't passed on at a terminal, which sends Ctrl-C to the build itself. So a `kill -INT` is
  lost there. Limits: one Ctrl-C can reach the build twice, under "Ctrl-C and other signals".
- Signals within about 0.1 s of each other count as one. So may two that are further apart, if the
  tool is busy in between.

### The report
- `--help`, a wrong command line and a tree that's refused at the start have no closing lines, and so
  no report.
- A new file takes FILE's name and its permissions, so FILE's folder has to be writable, and the old
  one's other hard links keep their contents. That's why FILE may be a hard link to a file in the tree.
  A write that fails never leaves a part of a report.
- FILE's path is followed at the end of the run. A link outside the tree is followed, and stays a link.
- The tree's own path counts as in the tree, even if nothing is there.
