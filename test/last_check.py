#!/usr/bin/env python3
"""Stops the built program in the middle of its last listing, and rewrites a file that it has passed."""
import os
import signal
import subprocess
import time
from pathlib import Path

EPOCH = 1_000_000_000
FILE = Path("out/a")
# This is listed last, and its early files only make a listing take longer.
SLOW_FOLDER = Path("out/z").resolve()
SLOW_FILES = 40_000


def is_listing(tool):
    try:
        return any(entry.readlink() == SLOW_FOLDER for entry in Path(f"/proc/{tool.pid}/fd").iterdir())
    except OSError:
        return False


def stop_in_listing(tool):
    """Returns false if the tool ended first."""
    while tool.poll() is None:
        if is_listing(tool):
            os.kill(tool.pid, signal.SIGSTOP)
            os.waitid(os.P_PID, tool.pid, os.WSTOPPED | os.WEXITED | os.WNOWAIT)
            if is_listing(tool):
                return True
            tool.send_signal(signal.SIGCONT)
    return False


def is_clamped(path):
    return path.stat().st_mtime == EPOCH


def run(options, outputs, interruption):
    """Returns the exit code and the messages. A busy machine can miss the listing, so it tries again."""
    for _ in range(10):
        command = [os.environ["PROGRAM"], "--epoch", str(EPOCH), "--quiet", "50ms", *options, "out"]
        build = ["sh", "-c", 'touch "$@"; echo', "sh", *outputs]
        tool = subprocess.Popen([*command, "--", *build], stdout=subprocess.PIPE, stderr=subprocess.PIPE)
        try:
            tool.stdout.readline()
            for path in outputs:
                while not is_clamped(path) and tool.poll() is None:
                    time.sleep(0.001)
            was_stopped = stop_in_listing(tool)
            if was_stopped:
                interruption()
                tool.send_signal(signal.SIGCONT)
            _, messages = tool.communicate(timeout=120)
        finally:
            tool.kill()
        if was_stopped:
            return tool.returncode, messages.decode()
    raise AssertionError("the tool was never caught in its listing")


def rewrite():
    with FILE.open("a") as file:
        file.write("x")


def check_long_names():
    """The watch reports the tool's own clamps, and these take it several reads."""
    names = [Path(f"out/{index:064}") for index in range(5000)]
    code, messages = run(["--release"], [FILE, *names], rewrite)
    assert code == 0 and is_clamped(FILE), messages
    for path in names:
        path.unlink()


SLOW_FOLDER.mkdir(parents=True)
for index in range(SLOW_FILES):
    (SLOW_FOLDER / str(index)).touch()
    os.utime(SLOW_FOLDER / str(index), (5, 5))

check_long_names()
