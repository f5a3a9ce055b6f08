# timeclamp
Watches a build's output tree on Linux, and lowers the modification and access times of each new or
changed file to the release epoch. It waits until the file is quiet and no process has it open for
writing, and clamps it again if it's rewritten.

Build it with `stet release -o out/timeclamp`, and put that folder on your PATH.

    $ timeclamp --epoch 1700000000 dist -- sh -c 'mkdir -p dist && date > dist/stamp'
    timeclamp: 1 clamped, 0 skipped (0 already early, 0 unchanged, 0 special), 0 still busy, 0 failed
    $ stat -c %Y dist/stamp
    1700000000

With no command, it watches until Ctrl-C, SIGTERM or SIGHUP:

    $ SOURCE_DATE_EPOCH=1700000000 timeclamp dist

| Option | Meaning | Default |
|-|-|-|
| `--epoch SECONDS` | The release time, in seconds since 1970 | `$SOURCE_DATE_EPOCH` |
| `--quiet DURATION` | How long a file has to go unchanged | `1s` |
| `--max-wait DURATION` | How long to wait at the end for files to settle | No limit |

At the end it waits for every file to settle, and prints its summary on standard error. A signal
ends that wait early. In CI, set `--max-wait`, since a daemon or a `tee` that keeps a file in the tree
open would otherwise keep it waiting.

It exits with the build's status, as a shell reports it. If that's 0 but a file is still busy or
couldn't be clamped, it names the file and exits with 125. A wrong command line exits with 2.

A clamped file looks older than its sources, so a later `make`, even within the same build, may
build it again.

## What's proved
Each attempt on a file keeps these rules, and the tool has no other way to change the disk:
- It only sets times. Each time that the last look found after the epoch becomes the epoch, the
  other keeps its value, and a file with neither after the epoch isn't touched.
- The system has just answered that the file has no writer, unless it's a symbolic link.
- The quiet interval has passed since an earlier attempt found no writer, and the file has the same
  inode and ctime as then.

Also:
- After a listing of the tree, each file in it is waiting or has the same inode and ctime as at its
  verdict. If that verdict is "clamped" or "already early", the listing found neither time late.
- The exit code that's worked out at the end is the build's, unless that's 0. Then it's 0 just if no
  file is waiting, has failed or couldn't be listed.

**The checks and the clamp are separate system calls,** normally microseconds apart. A program that
opens the file in that gap has it clamped under it, and the file is clamped again after it's closed.
One that gives the file an earlier time in that gap has that time raised to the epoch.

## What's only tested
That looks and listings are right, that each attempt is told truly what the one before it found and
when, that files do get clamped, that a run ends with a listing, and that links aren't followed. So
are the summary, the signals and running the build. The tests in src/ use a fake disk, compare the
whole tool with a model, and fail file calls one at a time. The scripts in test/ use real processes,
a mapped file and a build of 50,000 files.
