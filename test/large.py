#!/usr/bin/env python3
"""Runs the built program on a large build with several writers at once, and on a mapped file.
Then it releases that tree, with a deep one added, and saves a long report."""
import mmap
import os
import subprocess
import sys
import time

from common import EPOCH, run_tool

WRITERS = 4
FILES_EACH = 12_500  # Together they overflow the kernel's usual queue of 16,384 events.

DEPTH = 500
PIPES = 20_000


def write_files(writer):
    for index in range(FILES_EACH):
        folder = f"out/{writer}/{index // 100}"
        os.makedirs(folder, exist_ok=True)
        with open(f"{folder}/{index}.tmp", "w") as file:
            file.write("text")
        os.rename(f"{folder}/{index}.tmp", f"{folder}/{index}.o")
    for index in range(0, FILES_EACH, 10):
        with open(f"out/{writer}/{index // 100}/{index}.o", "a") as file:
            file.write("more")


def write_through_map():
    """The watch reports none of these writes."""
    with open("out/mapped", "w+b") as file:
        file.truncate(4096)
        memory = mmap.mmap(file.fileno(), 4096)
    for _ in range(15):
        memory[0] += 1
        time.sleep(0.1)
        assert os.stat("out/mapped").st_mtime > EPOCH, "a mapped file was clamped"


def build():
    os.mkdir("out")
    jobs = [subprocess.Popen([sys.executable, __file__, str(writer)]) for writer in range(WRITERS)]
    write_through_map()
    assert all(job.wait() == 0 for job in jobs)


def check():
    command = [sys.executable, __file__, "build"]
    run = run_tool("--max-wait", "5m", "out", "--", *command, quiet="200ms", timeout=None)
    assert run.returncode == 0, run.stderr

    stats = [os.stat(f"{folder}/{name}") for folder, _, names in os.walk("out") for name in names]
    assert len(stats) == WRITERS * FILES_EACH + 1
    assert all(stat.st_mtime_ns == stat.st_atime_ns == EPOCH * 10**9 for stat in stats)
    assert f" {len(stats)} clamped, 0 skipped" in run.stderr, run.stderr


def check_release():
    """An earlier epoch makes every file late again. A quiet interval for each level would time out."""
    os.makedirs("out/" + "d/" * DEPTH)
    run = run_tool("--release", "--max-wait", "2m", "out", quiet="1s", epoch=EPOCH - 1, timeout=None)
    assert run.returncode == 0, run.stderr

    walk = list(os.walk("out"))
    folders = [os.stat(folder) for folder, _, _ in walk]
    files = [os.stat(f"{folder}/{name}") for folder, _, names in walk for name in names]
    assert all(stat.st_mtime_ns == (EPOCH - 1) * 10**9 for stat in folders + files)
    assert all(stat.st_atime_ns == (EPOCH - 1) * 10**9 for stat in files)
    assert f" {len(folders + files)} clamped, 0 skipped" in run.stderr, run.stderr


def check_report():
    """Each late pipe has a line of its own."""
    for index in range(PIPES):
        os.makedirs(f"pipes/{index // 100}", exist_ok=True)
        os.mkfifo(f"pipes/{index // 100}/{index}")
    run = run_tool("--release", "--report", "report", "pipes", quiet="200ms", text=False)
    assert run.returncode == 125 and run.stderr.count(b"\n") == PIPES + 1, run.stderr[-500:]
    with open("report", "rb") as report:
        assert report.read() == run.stderr


match sys.argv[1:]:
    case []:
        check()
        check_release()
        check_report()
    case ["build"]:
        build()
    case [writer]:
        write_files(writer)
