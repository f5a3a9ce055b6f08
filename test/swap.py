#!/usr/bin/env python3
"""Runs the built program while a build keeps swapping a folder for a link out of the tree."""
import os
import sys
import time

from common import EPOCH, run_tool

FILE = "work/out/lib/a"


def build(folder):
    """Leaves the folder in place at the end, with a late file below it."""
    os.symlink(os.path.abspath(f"outside/{folder}"), "link")
    end = time.monotonic() + 1.5
    while time.monotonic() < end:
        os.rename(folder, "aside")
        os.rename("link", folder)
        os.rename(folder, "link")
        os.rename("aside", folder)
    os.remove("link")
    os.utime(FILE)


def check(folder):
    for path in [FILE, f"outside/{FILE}"]:
        os.makedirs(os.path.dirname(path), exist_ok=True)
        open(path, "w").close()
    before = os.stat(f"outside/{FILE}")

    run = run_tool("--max-wait", "1m", "work/out", "--", sys.executable, __file__, folder, quiet="1ms")
    assert os.stat(f"outside/{FILE}").st_ctime_ns == before.st_ctime_ns, f"{folder} was followed"
    assert run.returncode == 0 and os.stat(FILE).st_mtime == EPOCH, run.stderr


match sys.argv[1:]:
    case []:
        for folder in ["work", "work/out", "work/out/lib"]:
            check(folder)
    case [folder]:
        build(folder)
