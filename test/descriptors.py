#!/usr/bin/env python3
"""Runs the built program with a file in the tree open on each of its descriptors."""
import itertools
import os
import shlex
import subprocess
import tempfile

from common import EPOCH, check_each, tool_command

OLD = EPOCH + 5
DESCRIPTORS = [0, 1, 2, 3, 9]


def check(descriptor, redirection, does_build_write):
    top = tempfile.mkdtemp(dir=".")
    os.mkdir(f"{top}/out")
    path = f"{top}/out/held"
    open(path, "w").close()
    os.utime(path, (OLD, OLD))

    build = "echo text >> out/held" if does_build_write else "true"
    command = tool_command("out", "--", "sh", "-c", build, quiet="10ms")
    line = f"exec {shlex.join(command)} {descriptor}{redirection} out/held"
    run = subprocess.run(["sh", "-c", line], cwd=top, capture_output=True, text=True, timeout=60)

    # A file that anyone wrote to is clamped, unless the tool has it open for writing. Then it fails.
    after = os.stat(path)
    if after.st_size == 0:
        expected = (0, OLD)
    elif redirection == "<":
        expected = (0, EPOCH)
    else:
        assert after.st_mtime > OLD, f"{line} clamped a file that was open"
        expected = (125, after.st_mtime)
    assert (run.returncode, after.st_mtime) == expected, f"{line} exited with {run.returncode}"


cases = itertools.product(DESCRIPTORS, [">>", "<>", "<"], [False, True])
check_each(check, cases)
