# Notes

## Open questions
- **Is it enough to check for writers just before the clamp?** Rules 1 to 4 can be broken by a program
  that gets in between the check and the clamp (see README.md). Racing against `--quiet 1ms`, 2 of
  61,000 opens had the file clamped under them, and 2 of 40,000 early times were raised, with exit
  code 0. Closing the gap for writers takes a lease that's held across the clamp, which Stet's library
  doesn't offer, and which would make the build's own opens wait or fail. No lease stops the second.
- **Should a reader be able to hold up the end?** A read raises the access time, and a success needs
  that early. So a program that reads one file every 50 ms keeps a run on 100,000 files going until
  `--max-wait`. The other way is to succeed with a late access time if only a read raised it.
- **Should a file with a hard link outside the tree be clamped?** It is, so a build that links a source
  or a cached file into the tree has that one's times lowered too. It could count as failed instead.
- **Is it a change to open a file for writing, and close it with the same ctime?** It's taken to be
  one, but only the watch shows it. So rule 4 doesn't hold for one that the watch loses or reports late,
  or that's made by a hard link outside the tree.
- **Should a file from before the run be clamped?** SPEC.md says "each new or changed file", so one
  that nothing changes is left alone, and counted as skipped. So after a run that failed, an
  incremental build can leave late files behind, and still exit with 0.
- **Should folders be clamped?** SPEC.md only speaks of files, so a folder's times are left alone.
  An archive that records folders has to fix their times itself.
- **When is a file "still busy", if the tool waits for every file?** It waits without a limit, unless
  it's given `--max-wait` or gets a signal. The files that haven't settled by then are still busy.
- **Is the status the build's even if a file wasn't clamped?** No, if that status is 0, since the
  tool would then report a success that it mustn't. It exits with 125.
- **Should a relative TREE follow the working folder when that's moved?** It does, as the build's own
  relative paths do. So if a build moves `.` aside and fills a new folder of the same name, the run
  succeeds and that folder stays late. The other way is to go by the whole path from the start.
- **Should `kill -INT` reach the build at a terminal?** It doesn't, and is lost, since the tool can't
  tell it from Ctrl-C. Passing it on would give the build every Ctrl-C twice.

## Rules that must always hold
1. A file's times are only ever lowered to the epoch, and never raised.
2. A file that's already at or before the epoch isn't touched.
3. No file is changed while it's open for writing.
4. No file is changed before the quiet interval has passed since its last change.
5. A file that changes after its clamp is clamped again before the tool reports success.
6. No symbolic link is followed out of the tree.
7. A build that fails is never reported as a success: its status is the tool's.

## Other rules
- A change is a write, the close of a file that was open for writing, a rename, or anything else that
  moves the ctime, such as a chmod.
- A file from before the run is still unchanged after its folder was away or unreadable for a while.
  It counts as new under any other name, or if it couldn't be seen at the start.
- With no command, changes count once the watch is set up, which takes a moment on a large tree.
- The quiet interval counts from when the file is first found closed, about 0.1 s after its last change.
- A read that raises a clamped file's access time is put right at the end, after another quiet interval.
- A symbolic link's own times are clamped. Pipes, sockets and devices are skipped, as "special".
- A hard link is the file itself, so a change by one name starts the quiet interval again for all.
- A late file isn't touched, and counts as failed, if the system can't tell whether it has a writer.
  That's so on a network disk, and unless the tool is root, for another user's file or an unreadable one.
- A new or changed file in the tree counts as failed if the tool was given it open for writing, by any
  descriptor. The one that its standard error goes to always does, since the summary changes it.
- A file that failed before the last wait is tried once more during it.
- A folder that can't be read at the end counts as failed, and so does a tree that's missing then.
- The build may create, remove or replace the tree. The tool never creates it.
- A relative path without `..` starts from the working folder itself, wherever that's moved. If the
  build removes that folder, the tree is missing even if another takes its name.
- Any name in the tree's path may be a link at the start, if it leads to a folder that exists. A link
  that later leads the path anywhere else isn't followed, and counts as failed.
- The folder that the tree's path starts from, which is the working folder or `/`, has to be readable.
- If the tree can't be watched, the tool says so and scans it every second.
- The summary counts the names that are in the tree at the end, each once.
- SIGINT, SIGTERM and SIGHUP are passed to a running build, and the files still get to settle after it.
  SIGINT isn't passed on at a terminal, which sends it to the build itself.
- Signals within about 0.1 s of each other count as one. So may two that are further apart, if the
  tool is busy in between.
- A build that's stopped for using the terminal while the tool isn't, as from a process group of its
  own, is killed. The tool says so, and exits with 125.
- If the last wait lasts 5 s more than the quiet interval, the tool names one file that it's waiting for.
- The build gets the tool's streams, descriptors and variables, except those that begin with `STET_`.
  `--epoch` doesn't set `SOURCE_DATE_EPOCH` for it.
- Without `--`, the tool takes the command's options for its own, even `--help`.
- A script with no `#!` line isn't run, though a shell would run it. The exit code is 126.
