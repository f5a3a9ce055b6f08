# timeclamp
Two builds of the same source rarely make the same archive, because each file carries the time at which
it was written. timeclamp is a Linux command that removes that difference. You give it a fixed release
time, the *epoch*, and your build's output folder, the *tree*. It finds the modification and access times
there that are *late*, which means after the epoch, and lowers them to the epoch. That's called
*clamping*. An earlier time is left as it is.

A file is only clamped once it has *settled*: no program has it open for writing, and it has gone
unchanged for the *quiet interval*, which is one second by default. A file that's rewritten after its
clamp is clamped again.

To build the tool, run `stet release -o out/timeclamp`, and put the folder `out` on your PATH.

## Making a release
Run your build through `timeclamp --release`. If the build exits with 0, the tool clamps every file, link
and folder in the tree, old or new, and the tree's own folder. You can try this in an empty folder. The
tree is `dist`, and the build is all that follows `--`.

    $ timeclamp --release --epoch 1700000000 dist -- sh -c 'mkdir -p dist && date > dist/stamp'
    timeclamp: 2 clamped, 0 skipped (0 already early, 0 unchanged, 0 special), 0 still busy, 0 failed
    $ stat -c %Y dist dist/stamp
    1700000000
    1700000000

**This changes everything late in the tree for good,** including any sources that you keep there.

If you give no command, the tool finishes a tree that's already there. The epoch can also come from the
variable `SOURCE_DATE_EPOCH`.

    $ SOURCE_DATE_EPOCH=1700000000 timeclamp --release dist
    timeclamp: 0 clamped, 2 skipped (2 already early, 0 unchanged, 0 special), 0 still busy, 0 failed

Exit code 0 means that nothing in the tree has a late modification time, and that no file or link has a
late access time. A folder's access time can still be late, since reading the folder raises it. A pipe, a
socket or a device is never touched, so one with a late modification time fails the release.

If the build fails, is killed or can't start, the tree is left as it is, so that `make` can resume. In
place of its summary, the tool then prints `timeclamp: the build failed, so nothing was clamped`.

## Clamping as files are written
Without `--release`, the tool clamps each new or changed file while the build runs, about two quiet
intervals after the file's last change. It leaves folders and unchanged files alone, so exit code 0
doesn't mean that the whole tree is early. If you give no command, it runs until Ctrl-C, SIGTERM or SIGHUP.

    timeclamp --epoch 1700000000 dist -- make

This can mislead `make` and `tar`, as [Known limits](#known-limits) explains, so prefer `--release`.

## How a run ends
Once the build is over, the tool waits for every file to settle. This is the *last wait*, and only a
signal or `--max-wait` cuts it short. In CI, set `--max-wait` to several quiet intervals or more.

The tool then prints its *closing lines* on standard error. They name each file that's still busy or has
failed, and end with the totals.

| Total | What it counts |
|-|-|
| clamped | The tool lowered its times. |
| already early | It had no late time. |
| unchanged | It was there before the run, and nothing changed it. A release counts none of these. |
| special | It's a pipe, a socket or a device. |
| still busy | It hadn't settled when the last wait was cut short. |
| failed | It couldn't be looked at or clamped. |

The exit code is the build's status, as a shell reports it. If that's 0 but anything is still busy or has
failed, the code is 125. A wrong command line exits with 2.

## Saving a report
In either mode, `--report FILE` also saves the closing lines to FILE. For a release whose build failed,
that's the one line which says so.

    timeclamp --release --epoch 1700000000 --report verdict.txt dist -- make

FILE is only created or replaced at the end, so the build can read the last report, or make FILE's
folder. The tool makes no folder. A run with no closing lines leaves FILE as it was.

**FILE has to be outside the tree.** The tool also refuses a path through a link in the tree, a pipe, a
stream such as /dev/stdout, and the file that standard output or standard error goes to. It leaves a
refused file alone. /dev/null and a terminal are fine.

If the report isn't written, the tool prints `timeclamp: can't write the report: ` and the reason, and
exits with 125 in place of 0. What was clamped stays clamped.

## Options
    timeclamp [OPTIONS] TREE [--] [COMMAND...]

Options go before TREE. All that follows it, less one `--` straight after it, is the build, word for
word. So in `timeclamp dist cargo build --release`, the `--release` is cargo's. Any other word that
begins with `-` straight after TREE is a wrong command line.

| Option | Meaning | Default |
|-|-|-|
| `--release` | Clamp the whole tree, and only once the build has succeeded | Off |
| `--epoch SECONDS` | The release time, in seconds since 1970 | `$SOURCE_DATE_EPOCH` |
| `--quiet DURATION` | How long a file or a folder has to go unchanged | `1s` |
| `--max-wait DURATION` | How long the last wait may take | No limit |
| `--report FILE` | Where to save the closing lines too | No report |

## How it follows the tree
The rest of this page uses four more terms.
- The *watch* is how Linux tells the tool of changes in the tree as they happen, by inotify.
- A *listing* is a look at every name in the tree. The watch misses some changes, so the tool lists the
  tree before it ends.
- The *check for writers* asks Linux whether any program has a file open for writing.
- A file's *ctime* is a time that Linux moves at every change to it, and that no program can set.

## What's proved
Stet's compiler proves these rules for every run, taking the answers of Linux and of Stet's library as
true. What they say of exit code 0 leaves out `--help`, which runs nothing and writes no report. Some have
gaps that no proof can see, which are under [Known limits](#known-limits).

**Times are only lowered.** Apart from the report, a clamp is the tool's only way to change the disk, and
it only sets times. It lowers each time that it has just found late to the epoch, and keeps an early one.
A file with no late time isn't clamped. A folder is only clamped with `--release`, and only if its
modification time is late. A pipe, a socket or a device never is. Every clamp uses the epoch and the quiet
interval that you gave.

**A clamp waits until the file or folder has settled.**
- It's the same file, with the same ctime, as at least one quiet interval earlier.
- Linux said then that it had no writer, and has just said so again. A symbolic link or a folder needs no
  such check.
- The interval starts again when the tool learns from the watch that the file was written, or closed by
  a writer.
- A folder's interval starts again when the tool learns that an entry was added, removed or renamed.

**The check for writers waits too.** A file is only checked once the quiet interval has passed since the
time that was noted for its last change, and if it's still the same file with the same ctime. Only a
release may check one sooner.

**A release's build goes first.** With `--release` and a command, nothing is clamped, and the tree isn't
listed or watched, until the build has been seen to exit with 0. The command is all that follows TREE,
less one `--` straight after it.

**No link in the tree is followed to a file.** The tree's place is fixed before the build starts. Files
are only listed and clamped below a folder that was found at that place, and no link is followed from
that folder to a file.

**No file is read.** The tool's code makes no call that reads a file's contents. Outside the tree, it only
looks in order to find the tree, start the build, learn from /proc/self/fd which files it was given open,
and write the report.

**The report is saved once.** The tool saves one file at most, and only after it has summed up the run and
found FILE to be outside the tree. With `--report`, exit code 0 means that it handed this run's closing
lines over to be saved as FILE, and that the save succeeded.

**Exit code 0 means all of this.**
- The build, if there's a command, was seen to exit with 0.
- The tool listed the tree after that, and after its last clamp. The listing met no error, except for
  names that had gone.
- Each file in that listing had no late time, or was a pipe, a socket or a device, or was unchanged.
  That means that it was the same file, with the same name and ctime, as before the build started.
- With `--release`, the listing had the folders too, including the tree's own. Nothing at all in it had
  a late modification time, and no file or link had a late access time.

**A failed build fails the run.** If the build exits with a code other than 0, the tool exits with that
code. If a signal kills the build, the code is 128 plus the signal. If the build can't be started, the
code isn't 0.

## What's only tested
- Files and folders do get clamped, unchanged files don't without `--release`, and a run comes to an end.
- A listing has every file and folder, and describes each rightly. After the last one, the tool reads all
  that the watch has queued, and starts again if the watch lost anything.
- A file's changes are noted rightly, and start the interval again for its other hard links. A release
  only checks a file early if it hasn't seen it change. A folder waits for nothing below it.
- Paths are worked out rightly, which all of the proved rules rely on. That covers which places TREE and
  FILE name, whether FILE is in the tree, which folder an entry belongs to, and that the tool's looks stay
  on those two paths.
- The command that runs is the one you gave, and signals are handled as NOTES.md says.
- The closing lines are right, and FILE gets just those lines, or is refused for the reasons above.
- A run fails if its tree is gone, or if its closing lines go to a file in the tree.

`stet prove` checks the proofs, and `stet test --scripts` runs all of the tests. Those in src/ use a fake
disk. The ones in src/runs/ run the whole tool in both modes, compare it with two simple models, and fail
its file calls one at a time. The scripts in test/ use real files and processes. They include a build of
50,000 files, two releases whose tar archives have to match, a build that keeps swapping folders for links,
and a rewrite in the middle of the last listing.

## Known limits
Those that you're likeliest to meet come first.

### In ordinary builds
- **Without `--release`, a clamp can mislead `make`.** A library that's rebuilt and clamped looks no
  newer than the program, so `make` doesn't link that again, and leaves it stale. A clamped file also
  looks older than its sources, so a later `make`, even within the same build, may build it again.
- **Without `--release`, a clamp can fail a `tar` that's reading the file,** with "file changed as we
  read it". The tool only waits for writers.
- **A file that's hard-linked into the tree is clamped under its outside names too,** in both modes.
- **The end can be held up for good, unless you set `--max-wait`.** A daemon or a `tee` that keeps a
  file in the tree open does that. So can a constant reader, since each read makes the file's access
  time late again.
- **An empty command counts as none.** If `$BUILD` is unset, `timeclamp --release dist -- $BUILD` clamps
  the old tree for good, and exits with 0.
- **An epoch in the future clamps nothing,** and the tool exits with 0. One in milliseconds does that.
- **A job that the build leaves running can outlast the tool.** What it writes after the last listing
  stays late, though the exit code was 0.
- **The check for writers can get in the way of an open.** It holds a lease on the file, normally for
  microseconds. An open for writing waits for that, or fails with "Resource temporarily unavailable" if
  it uses O_NONBLOCK, as `truncate` does. A file that keeps being rewritten within the quiet interval
  isn't checked. Any other is, about one and two intervals after its last change, so raise `--quiet` if
  your build comes back to its files then. A release makes its first check as soon as it finds a file,
  which can meet a job that the build left running.

### Ctrl-C and other signals
- **Ctrl-C doesn't stop a bash script that runs the tool,** unless the script tests the exit code.
- **One Ctrl-C can reach the build twice,** and cut its cleanup short. That happens at a terminal if
  standard input and standard error are both redirected, as by `< /dev/null > log 2>&1`.
- **SIGQUIT or SIGUSR1 ends the tool with no summary,** even if the build handles the signal.

### Reports
- **An old report outlives a run that's refused or killed,** and nothing in it says which run it's from.
- **A report can replace a log that `tee` is writing,** since it doesn't wait for FILE's writers. With
  `--report ci.log … | tee ci.log`, the rest of the log is lost, and the exit code is 0.
- **SIGKILL or a power cut can leave a hidden file beside FILE.** The next report removes it.

### Large trees and long names
- **A tree that can't be watched is slower,** as when it has more folders than Linux allows watches.
  The tool then lists it every second. A release of 250,000 folders with a file each took 96 s, where
  500,000 files in one folder took 31 s.
- **A name of over about 1,000 bytes is cut short** in the closing lines, so two failures can read the
  same.
- **A program that overflows the watch during every listing holds up the end.** That takes more changes
  than Linux can queue, usually 16,384.

### Odd paths
These four fail the run, with exit code 125, and leave the tree late:
- **FILE is a folder that TREE's path goes through by a link,** as in `--report b b/dist`, where b/dist
  is a link. The clamps fail with "access is denied".
- **TREE goes through a link that's inside the tree,** as out/self does if it leads to out. The clamps
  fail in the same way. The tool's own reads of that link can also hold up the end.
- **TREE is a link, and the build moves the working folder.** The link is then no longer followed.
- **TREE is named by a descriptor,** such as /dev/fd/7. The clamps fail with "access is denied".

These don't fail it:
- **A build that moves the working folder aside and fills a new one** can leave the new one late, with
  exit code 0. A relative TREE stays with the folder that moved.
- **A run that goes well can print a false alarm,** which begins "A link that points outside its folder
  was denied". It comes when the build swaps a folder for a link that leads out of the tree. Ignore its
  advice on package.stet.
- **Stet's runtime reads any links on FILE's path as the program starts.** If one is in the tree, that
  raises its access time, even in a release whose build goes on to fail. The runtime also reads the
  system's memory limits from /proc and /sys.

### Races
- **The tool's last look at a file and its clamp are separate system calls,** normally microseconds
  apart. A program that opens the file in that gap has it clamped under it, and the file is clamped
  again after it's closed. One that gives the file an earlier time in that gap has that time raised to
  the epoch. In a race against `--quiet 1ms`, that happened to 2 of 61,000 opens and 2 of 40,000 early
  times, with exit code 0.
- **Only the watch shows a program that opens a file for writing and closes it unchanged.** So that
  doesn't delay a clamp if the watch loses it, if the tree can't be watched, if it uses a hard link
  outside the tree, or if it's after the tool last read the watch. That's read before each batch of up
  to 1,000 files.
- **A write during the last listing can be missed if the watch can't see it,** as one by a memory map
  or by a hard link outside the tree. If the tree can't be watched, a second listing stands in, and any
  write during that one can be missed.
- **A link that's swapped into FILE's path during the save is followed.** So the report can land in the
  tree and leave a release late, with exit code 0. After a release's build has failed, the tool also
  can't tell that FILE is in a second mount of the tree.
- **A link that takes the tree's place just as the watch is set up is followed by the watch.** The
  folders behind it are listed, but nothing in them is clamped.
