# timeclamp
Watches a build's output tree on Linux, and lowers the modification and access times of each new or
changed file to the release epoch. It waits until the file is quiet and no process has it open for
writing, and clamps it again if it's rewritten.

Build it with `stet release -o out/timeclamp`, and put that folder on your PATH.

    $ timeclamp --epoch 1700000000 dist -- sh -c 'mkdir -p dist && date > dist/stamp'
    timeclamp: 1 clamped, 0 skipped (0 already early, 0 unchanged, 0 special), 0 still busy, 0 failed
    $ stat -c %Y dist/stamp
    1700000000

With no command, it watches until Ctrl-C, SIGTERM or SIGHUP:

    $ SOURCE_DATE_EPOCH=1700000000 timeclamp dist

| Option | Meaning | Default |
|-|-|-|
| `--epoch SECONDS` | The release time, in seconds since 1970 | `$SOURCE_DATE_EPOCH` |
| `--quiet DURATION` | How long a file has to go unchanged | `1s` |
| `--max-wait DURATION` | How long to wait at the end for files to settle | No limit |

At the end it waits for every file to settle, and prints its summary on standard error. A signal
ends that wait early. In CI, set `--max-wait`, since a daemon or a `tee` that keeps a file in the tree
open would otherwise keep it waiting.

It exits with the build's status, as a shell reports it. If that's 0 but a file is still busy or
couldn't be clamped, it names the file and exits with 125. A wrong command line exits with 2.

A clamped file looks older than its sources, so a later `make`, even within the same build, may
build it again.

## What's proved
The proofs take the answers of the system and of Stet's library as true.

**The times.** A clamp is the tool's only way to change the disk, and it only sets times. Each time
that the last look found after the epoch becomes the epoch, the other keeps its value, and a file with
neither after the epoch isn't touched. The epoch and the quiet interval are those that you gave.

**When a file is clamped.**
- The system has just answered that the file has no writer, unless it's a symbolic link.
- It gave the same answer at least the quiet interval earlier, and the file has the same inode and
  ctime as then.
- A write or a writer's close that the tool has read from the watch starts that interval again, for
  the name that the writer used. That it does so for the file's other hard links is only tested.

**Links.** Files are only listed and clamped below a folder that was found, without following a link,
at a place that was fixed before the build started. From there they're reached by calls that follow
no link. That the place is the one which TREE named is only tested.

**Success.** Apart from `--help`, an exit code of 0 means all of this:
- The build, if there's a command, was seen to exit with 0.
- The tool listed the tree after that, and after its last clamp, and no failure was reported but that
  a name was gone.
- Each file in that listing had neither time after the epoch, or was a pipe, a socket or a device, or
  had the same name, inode and ctime as when the tool first listed the tree.

**Failure.** If the build exits with another code, so does the tool. If a signal kills it, the code
is 128 plus the signal, and if it can't be started, the code isn't 0.

## Where the proofs stop
- **The checks and the clamp are separate system calls,** normally microseconds apart. A program that
  opens the file in that gap has it clamped under it, and the file is clamped again after it's closed.
  One that gives the file an earlier time in that gap has that time raised to the epoch.
- **Only the watch shows a writer that comes and goes without moving the ctime.** So that doesn't
  delay a clamp if the watch loses it, if the tree is being scanned, if it uses a hard link outside
  the tree, or if it's after the tool last read the watch. That's read before each batch of up to
  1,000 files.
- **A listing takes time.** The tool reads the watch once more after its last one, which is only
  tested. A program that goes on writing after that can still leave a file late.

## What's only tested
That new files do get clamped and unchanged ones don't, that a run ends, that a listing has every file
and describes it rightly, and that the command which runs is the one you gave. So are the summary, the
signals, and that a run fails if its tree is gone or its summary goes into the tree.

The tests in src/ use a fake disk, compare the whole tool with a model of files and one of folders and
links, and fail file calls one at a time. The scripts in test/ use real processes, descriptors and
working folders, a mapped file, a build of 50,000 files, and one that keeps swapping folders for links.
