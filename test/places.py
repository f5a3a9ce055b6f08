#!/usr/bin/env python3
"""Runs the built program from each folder around the tree, while a build removes each of them."""
import itertools
import os
import tempfile

from common import EPOCH, check_each, run_tool

LEVELS = ["work", "work/out", "work/out/lib"]
TREE = "work/out"
FILE = "work/out/lib/a"


def leads_to(path, start, folder):
    try:
        return os.path.samestat(os.stat(path, dir_fd=start), os.stat(folder))
    except FileNotFoundError:
        return False


def check(working_folder, is_absolute, removed, is_made_again):
    top = os.path.abspath(tempfile.mkdtemp(dir="."))
    os.makedirs(f"{top}/{LEVELS[-1]}")
    start = os.open(f"{top}/{working_folder}", os.O_RDONLY)
    path = f"{top}/{TREE}" if is_absolute else os.path.relpath(TREE, working_folder)

    build = f'cd "$0"; rm -r {removed}'
    if is_made_again:
        build += f"; mkdir -p {LEVELS[-1]}; touch {FILE}"
    run = run_tool(path, "--", "sh", "-ec", build, top, quiet="10ms", cwd=f"{top}/{working_folder}")

    # It's a success just if the path still leads to the tree, and then the new file is clamped. A
    # path that begins with .. is fixed at the start, so it doesn't need the working folder.
    way = f"{top}/{TREE}" if path.startswith("..") else path
    case = f"{path} from {working_folder}, with `{build}`: {run.stderr}"
    assert run.returncode == (0 if leads_to(way, start, f"{top}/{TREE}") else 125), case
    if run.returncode == 0 and is_made_again:
        assert os.stat(f"{top}/{FILE}").st_mtime == EPOCH, case
    os.close(start)


cases = itertools.product([".", *LEVELS], [False, True], LEVELS, [False, True])
check_each(check, cases)
