#!/usr/bin/env python3
"""Aims the built program's report at every short path in and around the tree."""
import itertools
import os
import tempfile
from pathlib import Path

from common import EPOCH, check_each, run_tool

NAMES = ["missing", "file", "link", ".."]
# The build makes the links, since the runtime reads any that are on the path at the start.
BUILD = "ln -s ../away out/link; ln -s out/link link; touch -h -d @5 out/link; touch -d @5 out; exit $0"


def describe_tree(work):
    """This names the entries, since a listing could raise a time."""
    stats = {name: os.lstat(work / name) for name in ["out", "out/file", "out/link"]}
    times = {name: stat.st_mtime for name, stat in stats.items()}
    return times, stats["out/link"].st_atime, (work / "out/file").read_text()


def check(path, options, build_code):
    # No path climbs above the first folder here.
    work = Path(tempfile.mkdtemp(dir="."), "a/b/work")
    for folder in ["out", "away"]:
        (work / folder).mkdir(parents=True)
    for name in ["file", "out/file"]:
        (work / name).write_text("old")
        os.utime(work / name, (EPOCH + 5, EPOCH + 5))

    options = [*options, "--report", path]
    run = run_tool(*options, "out", "sh", "-c", BUILD, str(build_code), quiet="1ms", cwd=work)
    case = f"{options}, with exit {build_code}: {run.stderr}"

    # Whatever became of the report, the tree is as it would be without one.
    file_time = EPOCH if "--release" in options and build_code == 0 else EPOCH + 5
    assert describe_tree(work) == ({"out": 5, "out/file": file_time, "out/link": 5}, 5, "old"), case

    is_refused = "can't write the report" in run.stderr
    assert run.returncode == (build_code or (125 if is_refused else 0)), case
    if is_refused:
        assert (work / "file").read_text() == "old", case
    else:
        assert (work / path).read_text() == run.stderr, case
    return not is_refused


paths = [
    start + "/".join(names)
    for start in ["", "out/"]
    for count in [1, 2, 3]
    for names in itertools.product(NAMES, repeat=count)
] + ["out", "out/", "out/."]
runs = [([], 0), (["--release"], 0), (["--release"], 3)]
written = check_each(check, [(path, *run) for path in paths for run in runs], threads=8)

# Those with no link, no missing folder and no file for a folder, and that end outside the tree.
outside = ["missing", "file"] + [up + name for up in ["../", "../../", "out/../", "out/../../"] for name in NAMES[:3]]
outside.remove("out/../link")
assert sum(written) == 3 * len(outside), sum(written)
