# timeclamp
Lowers the modification and access times in a build's output tree to the release epoch, on Linux, so
that two clean builds make the same archive. It waits until each file is quiet and no process has it
open for writing, and clamps it again if it's rewritten.

Build it with `stet release -o out/timeclamp`, and put that folder on your PATH.

## Making a release
Use `--release`. It runs the build and then, if that exits with 0, clamps every file, link and folder
in the tree, old or new, and the tree's own folder.

    $ timeclamp --release --epoch 1700000000 dist -- sh -c 'mkdir -p dist && date > dist/stamp'
    timeclamp: 2 clamped, 0 skipped (0 already early, 0 unchanged, 0 special), 0 still busy, 0 failed
    $ stat -c %Y dist dist/stamp
    1700000000
    1700000000

**This changes everything late in the tree for good,** including any sources that you keep there.

With no command, it finishes a tree that's already there:

    $ SOURCE_DATE_EPOCH=1700000000 timeclamp --release dist

Exit code 0 means that nothing in the tree has a modification time after the epoch, and that no file
or link has a late access time. A folder's access time can be late, since listing the folder raises it.
A pipe, a socket or a device is never touched, so one with a late modification time fails the run.

A build that fails is left as it is, so that `make` can resume it. In place of the summary, the tool
prints `timeclamp: the build failed, so nothing was clamped`.

## Clamping as files are written
Without `--release`, it watches the tree and clamps each new or changed file as soon as that settles.
That takes two quiet intervals, one before it's checked for writers and one after. It leaves folders
and unchanged files alone. With no command, it watches until Ctrl-C, SIGTERM or SIGHUP.

    $ timeclamp --epoch 1700000000 dist -- make

That can mislead `make` and `tar`, as [Known limits](#known-limits) explains.

## Keeping the verdict
In either mode, `--report FILE` saves the closing lines, which standard error still gets too. Those are
the "still busy" and "failed" lines and the totals, or the line that says that a release's build failed.

    $ timeclamp --release --epoch 1700000000 --report verdict.txt dist -- make

FILE is only created or replaced at the end, so the build can read the last report, or make FILE's
folder. The tool makes no folder. A run with no closing lines leaves FILE as it was.

**FILE has to be outside the tree,** in both modes. Also refused are a path through a link in the tree,
a pipe, a stream such as /dev/stdout, and the file that standard output or standard error goes to.
/dev/null and a terminal are fine. A file that's refused is left alone.

If the report isn't written, the tool prints `timeclamp: can't write the report: ` and the reason, and
exits with 125 in place of 0. What was clamped stays clamped.

## Options and exit codes
    timeclamp [OPTIONS] TREE [--] [COMMAND...]

Options go before TREE. All that follows it, less one `--` straight after it, is the build, word for
word. So in `timeclamp dist cargo build --release`, the `--release` is cargo's. Any other word that
begins with `-` straight after TREE is a wrong command line.

| Option | Meaning | Default |
|-|-|-|
| `--release` | Clamp the whole tree, and only once the build has succeeded | Off |
| `--epoch SECONDS` | The release time, in seconds since 1970 | `$SOURCE_DATE_EPOCH` |
| `--quiet DURATION` | How long a file or a folder has to go unchanged | `1s` |
| `--max-wait DURATION` | How long to wait at the end for files to settle | No limit |
| `--report FILE` | Where to save the closing lines too | No report |

At the end it waits for every file to settle, and prints its summary on standard error. A signal
ends that wait early. In CI, set `--max-wait` to several quiet intervals or more.

It exits with the build's status, as a shell reports it. If that's 0 but a file is still busy or
couldn't be clamped, it names the file and exits with 125. A wrong command line exits with 2.

## What's proved
The proofs take the answers of the system and of Stet's library as true. What they say of exit code 0
leaves out `--help`, which runs nothing and writes no report.

**The times.** Apart from the report, a clamp is the tool's only way to change the disk, and it only
sets times. It lowers each time that it has just found late to the epoch, and keeps an early one. A file
with no late time isn't clamped. A folder is only clamped with `--release`, and only if its modification
time is late. A pipe, a socket or a device never is. Every clamp uses the epoch and the quiet interval
that you gave.

**The build goes first.** With `--release` and a command, nothing is clamped, and the tree isn't listed
or watched, until the build has been seen to exit with 0. The command is all that follows TREE, less one
`--` straight after it.

**A clamp waits until the file or folder has settled.**
- It has the same inode and ctime as it had at least the quiet interval earlier.
- The system said then that it had no writer, and has just said so again. A symbolic link or a folder
  needs no such check.
- The interval starts again when the tool learns from its watch that the file was written, or closed by
  a writer. That it also starts again for the file's other hard links is only tested.
- A folder's interval starts again when the tool learns that an entry was added, removed or renamed.

**So does the check for writers.** A file is only checked once the quiet interval has passed since the
time that was noted for its last change, and if it still has the inode and ctime that were noted. A
release may check one sooner. That they're noted rightly, and that a release only does so for a file
that it hasn't seen change, is only tested.

**Links.** The tree's place is fixed before the build starts. Files are only listed and clamped below a
folder that was found at that place, and no link is followed from that folder to a file.

**What it looks at.** Its code makes no call that reads a file's contents. Outside the tree, it only
looks in order to find the tree, start the build, learn from /proc/self/fd which files it was given
open, and write the report.

**The report.** The tool saves one file at most, and only once the run has been summed up. With
`--report`, exit code 0 means that it handed this run's closing lines over to be saved as FILE, and
that the save succeeded. That FILE then has all of those lines as they were printed, and nothing else,
is only tested. It only saves after a check has found FILE to be outside the tree.

**Success.** An exit code of 0 means all of this:
- The build, if there's a command, was seen to exit with 0.
- The tool listed the tree after that, and after its last clamp. The listing met no error, except for
  names that had gone.
- Each file in that listing had no late time, or was a pipe, a socket or a device, or was unchanged.
  That means that it had the same name, inode and ctime as before the build started.
- With `--release`, the listing had the folders too, including the tree's own. Nothing at all in it had
  a late modification time, and no file or link had a late access time.

**Failure.** If the build exits with a code other than 0, the tool exits with that code. If a signal
kills the build, the code is 128 plus the signal. If the build can't be started, the code isn't 0.

**Working out paths is only tested,** in all of these rules. That covers which places TREE and FILE
name, whether FILE is in the tree, which folder an entry belongs to, and that the tool's looks stay on
those two paths.

## What's only tested
That files and folders do get clamped, that unchanged files don't without `--release`, that a run ends,
that a listing has every file and folder and describes it rightly, and that the command which runs is
the one you gave. So are the summary, the signals, the reasons for refusing FILE, that a folder
waits for nothing below it, that the tool reads all that the watch has queued after its last listing,
and that a run fails if its tree is gone or its summary goes into the tree.

The tests in src/ use a fake disk, compare the whole tool with a model of files and one of folders and
links, in both modes, and fail file calls one at a time. The scripts in test/ use real processes,
descriptors and working folders, a mapped file, a build of 50,000 files, and one that keeps swapping
folders for links. They also release that large tree, compare two builds' tar archives, and check by
access times that nothing was read. Others save a report of 20,000 lines, aim one at every short path
around the tree, and have four runs share one. One stops the tool in its last listing, and rewrites a
file behind up to 20,000 other changes.

## Known limits
Those that you're likeliest to meet come first. Three things that the tool does come up in them:
- The *watch* is how Linux tells it of changes in the tree as they happen (inotify).
- A *listing* is a look at every name in the tree. The tool makes one before it ends, since the watch
  misses some changes.
- The *check for writers* asks Linux whether any program has a file open for writing.

### In ordinary builds
- **Without `--release`, a clamp can mislead `make`.** A library that's rebuilt and clamped looks no
  newer than the program, so `make` doesn't link that again, and leaves it stale. A clamped file also
  looks older than its sources, so a later `make`, even within the same build, may build it again.
- **Without `--release`, a clamp can fail a `tar` that's reading the file,** with "file changed as we
  read it". The tool only waits for writers.
- **A file that's hard-linked into the tree is clamped under its outside names too,** in both modes.
- **The end can be held up for good, unless you set `--max-wait`.** A daemon or a `tee` that keeps a
  file in the tree open does that. So can a constant reader, since each read makes the file's access
  time late again.
- **An empty command counts as none.** If `$BUILD` is unset, `timeclamp --release dist -- $BUILD` clamps
  the old tree for good, and exits with 0.
- **An epoch in the future clamps nothing,** and the tool exits with 0. One in milliseconds does that.
- **A job that the build leaves running can outlast the tool.** What it writes after the last listing
  stays late, though the exit code was 0.
- **The check for writers can get in the way of an open.** It holds a lease on the file, normally for
  microseconds. An open for writing waits for that, or fails with "Resource temporarily unavailable" if
  it uses O_NONBLOCK, as `truncate` does. A file that keeps being rewritten within the quiet interval
  isn't checked. Any other is, about one and two intervals after its last change, so raise `--quiet` if
  your build comes back to its files then. A release makes its first check as soon as it finds a file,
  which can meet a job that the build left running.

### Ctrl-C and other signals
- **Ctrl-C doesn't stop a bash script that runs the tool,** unless the script tests the exit code.
- **One Ctrl-C can reach the build twice,** and cut its cleanup short. That happens at a terminal if
  standard input and standard error are both redirected, as by `< /dev/null > log 2>&1`.
- **SIGQUIT or SIGUSR1 ends the tool with no summary,** even if the build handles the signal.

### Reports
- **An old report outlives a run that's refused or killed,** and nothing in it says which run it's from.
- **A report can replace a log that `tee` is writing,** since it doesn't wait for FILE's writers. With
  `--report ci.log … | tee ci.log`, the rest of the log is lost, and the exit code is 0.
- **SIGKILL or a power cut can leave a hidden file beside FILE.** The next report removes it.

### Large trees and long names
- **A tree that can't be watched is slower,** as when it has more folders than Linux allows watches.
  The tool then lists it every second. A release of 250,000 folders with a file each took 96 s, where
  500,000 files in one folder took 31 s.
- **A name of over about 1,000 bytes is cut short** in the closing lines, so two failures can read the
  same.
- **A program that overflows the watch during every listing holds up the end.** That takes more changes
  than Linux can queue, usually 16,384.

### Odd paths
These four fail the run, with exit code 125, and leave the tree late:
- **FILE is a folder that TREE's path goes through by a link,** as in `--report b b/dist`, where b/dist
  is a link. The clamps fail with "access is denied".
- **TREE goes through a link that's inside the tree,** as out/self does if it leads to out. The clamps
  fail in the same way. The tool's own reads of that link can also hold up the end.
- **TREE is a link, and the build moves the working folder.** The link is then no longer followed.
- **TREE is named by a descriptor,** such as /dev/fd/7. The clamps fail with "access is denied".

These don't fail it:
- **A build that moves the working folder aside and fills a new one** can leave the new one late, with
  exit code 0. A relative TREE stays with the folder that moved.
- **A run that goes well can print a false alarm,** which begins "A link that points outside its folder
  was denied". It comes when the build swaps a folder for a link that leads out of the tree. Ignore its
  advice on package.stet.
- **Stet's runtime reads any links on FILE's path as the program starts.** If one is in the tree, that
  raises its access time, even in a release whose build goes on to fail. The runtime also reads the
  system's memory limits from /proc and /sys.

### Races
- **The tool's last look at a file and its clamp are separate system calls,** normally microseconds
  apart. A program that opens the file in that gap has it clamped under it, and the file is clamped
  again after it's closed. One that gives the file an earlier time in that gap has that time raised to
  the epoch. In a race against `--quiet 1ms`, that happened to 2 of 61,000 opens and 2 of 40,000 early
  times, with exit code 0.
- **Only the watch shows a program that opens a file for writing and closes it unchanged.** So that
  doesn't delay a clamp if the watch loses it, if the tree can't be watched, if it uses a hard link
  outside the tree, or if it's after the tool last read the watch. That's read before each batch of up
  to 1,000 files.
- **A write during the last listing can be missed if the watch can't see it,** as one by a memory map
  or by a hard link outside the tree. If the tree can't be watched, a second listing stands in, and any
  write during that one can be missed.
- **A link that's swapped into FILE's path during the save is followed.** So the report can land in the
  tree and leave a release late, with exit code 0. After a release's build has failed, the tool also
  can't tell that FILE is in a second mount of the tree.
- **A link that takes the tree's place just as the watch is set up is followed by the watch.** The
  folders behind it are listed, but nothing in them is clamped.
