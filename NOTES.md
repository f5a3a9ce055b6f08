# Notes

## Open questions
- **Should a file from before the run be clamped?** SPEC.md says "each new or changed file", so one
  that nothing changes is left alone, and counted as skipped. So after a run that failed, an
  incremental build can leave late files behind.
- **Should folders be clamped?** SPEC.md only speaks of files, so a folder's times are left alone.
  An archive that records folders has to fix their times itself.
- **When is a file "still busy", if the tool waits for every file?** It waits without a limit, unless
  it's given `--max-wait` or gets a signal. The files that haven't settled by then are still busy.
- **Is the status the build's even if a file wasn't clamped?** No, if that status is 0, since the
  tool would then report a success that it mustn't. It exits with 125.

## Rules that must always hold
1. A file's times are only ever lowered to the epoch, and never raised.
2. A file that's already at or before the epoch isn't touched.
3. No file is changed while it's open for writing.
4. No file is changed before the quiet interval has passed since its last change.
5. A file that changes after its clamp is clamped again before the tool reports success.
6. No symbolic link is followed out of the tree.
7. A build that fails is never reported as a success: its status is the tool's.
