#!/usr/bin/env python3
"""Stops the built program in the middle of its last listing, and rewrites a file that it has passed."""
import itertools
import os
import signal
import subprocess
import sys
import time
from pathlib import Path

from common import EPOCH, tool_command

FILE = Path("out/a")
# The report of a file's clamp has the tool look at it again. So most builds write this one instead.
OUTPUT = Path("out/b")
# This is listed last, and its early files only make a listing take longer.
SLOW_FOLDER = Path("out/z").resolve()
SLOW_FILES = 40_000
# To touch these gives the watch something to report, and the tool nothing to do. It takes two, since
# the kernel merges the repeats of an event.
PIPES = {length: [f"out/{letter * length}" for letter in "pq"] for length in [1, 255]}


def is_listing(tool):
    try:
        return any(entry.readlink() == SLOW_FOLDER for entry in Path(f"/proc/{tool.pid}/fd").iterdir())
    except OSError:
        return False


def stop_in_listing(tool):
    """Returns false if the tool ended first."""
    while tool.poll() is None:
        if is_listing(tool):
            os.kill(tool.pid, signal.SIGSTOP)
            os.waitid(os.P_PID, tool.pid, os.WSTOPPED | os.WEXITED | os.WNOWAIT)
            if is_listing(tool):
                return True
            tool.send_signal(signal.SIGCONT)
    return False


def interrupt(tool, interruption):
    if not stop_in_listing(tool):
        return False
    interruption()
    tool.send_signal(signal.SIGCONT)
    while is_listing(tool):
        pass
    return True


def is_clamped(path):
    return path.stat().st_mtime == EPOCH


def run(options, outputs, *interruptions):
    """Returns the exit code and the messages. Each interruption comes in a listing of its own. A busy
    machine can miss one, and then this tries again."""
    for _ in range(10):
        FILE.touch()
        os.utime(FILE, (5, 5))
        command = tool_command(*options, "out", quiet="50ms")
        build = ["sh", "-c", '[ $# = 0 ] || touch "$@"; echo', "sh", *outputs]
        tool = subprocess.Popen([*command, "--", *build], stdout=subprocess.PIPE, stderr=subprocess.PIPE)
        try:
            tool.stdout.readline()
            for path in outputs:
                while not is_clamped(path) and tool.poll() is None:
                    time.sleep(0.001)
            was_stopped = all(interrupt(tool, interruption) for interruption in interruptions)
            _, messages = tool.communicate(timeout=120)
        finally:
            tool.kill()
        if was_stopped:
            return tool.returncode, messages.decode()
    raise AssertionError("the tool was never caught in its listing")


def rewrite():
    with FILE.open("a") as file:
        file.write("x")


def touch_pipes(count, length):
    for index in range(count):
        os.utime(PIPES[length][index % 2], (5, 5))


def check_long_names():
    """The watch reports the tool's own clamps, and these take it several reads."""
    names = [Path(f"out/{index:064}") for index in range(5000)]
    code, messages = run(["--release"], [FILE, *names], rewrite)
    assert code == 0 and is_clamped(FILE), messages
    for path in names:
        path.unlink()


def check_backlog(options, count, length):
    """The rewrite comes behind other changes. Linux usually queues 16,384, and loses the rest."""
    code, messages = run(options, [OUTPUT], lambda: (touch_pipes(count, length), rewrite()))
    assert code == 0 and is_clamped(FILE), f"{options}, behind {count} of {length}: {messages}"


def check_next_listing(options):
    """Changes that are lost in one listing call for another, which is no less careful."""
    code, messages = run(options, [OUTPUT], lambda: touch_pipes(20_000, 1), rewrite)
    assert code == 0 and is_clamped(FILE), f"{options}: {messages}"


def check_folder_that_left():
    """The watch has to read past the changes in such a folder, and reports none of them."""

    def interruption():
        os.rename("out/leaving", "left")
        for _ in range(3):
            for index in range(2000):
                Path(f"left/{index % 2:0255}").touch()
            touch_pipes(1, 1)
        rewrite()
        os.rename("left", f"left{time.monotonic_ns()}")
        os.mkdir("out/leaving")

    os.mkdir("out/leaving")
    code, messages = run([], [OUTPUT], interruption)
    assert code == 0 and is_clamped(FILE), messages


def check_daemon():
    """The watch never runs dry while a daemon keeps touching a pipe, and the run still has to end."""
    script = "import os\nwhile True: os.utime('out/p', (5, 5))"
    with subprocess.Popen(["timeout", "150", sys.executable, "-c", script]) as daemon:
        try:
            code, messages = run([], [OUTPUT], rewrite)
        finally:
            daemon.terminate()
    assert code == 0 and is_clamped(FILE), messages


def check_out_of_time(count, message):
    """With no time left to clamp the file, the run has to fail."""
    code, messages = run(["--max-wait", "0s"], [], lambda: (touch_pipes(count, 1), rewrite()))
    assert code == 125 and message in messages, f"behind {count}: {messages}"


SLOW_FOLDER.mkdir(parents=True)
for index in range(SLOW_FILES):
    (SLOW_FOLDER / str(index)).touch()
    os.utime(SLOW_FOLDER / str(index), (5, 5))
for pipe in itertools.chain(*PIPES.values()):
    os.mkfifo(pipe)
    os.utime(pipe, (5, 5))

check_long_names()
for mode in [[], ["--release"]]:
    for count, length in [(0, 1), (5000, 1), (300, 255), (16_000, 255), (20_000, 255)]:
        check_backlog(mode, count, length)
    check_next_listing(mode)
check_folder_that_left()
check_daemon()
check_out_of_time(0, "still busy: a:")
check_out_of_time(20_000, "1 failed")
