"""What the Python scripts share. Each starts in an empty folder, with the built program in $PROGRAM."""
import os
import subprocess
from concurrent.futures import ThreadPoolExecutor

EPOCH = 1_000_000_000


def tool_command(*arguments, quiet, epoch=EPOCH):
    return [os.environ["PROGRAM"], "--epoch", str(epoch), "--quiet", quiet, *arguments]


def run_tool(*arguments, quiet, epoch=EPOCH, cwd=None, text=True, timeout=120):
    command = tool_command(*arguments, quiet=quiet, epoch=epoch)
    return subprocess.run(command, cwd=cwd, capture_output=True, text=text, timeout=timeout)


def check_each(check, cases, threads=4):
    """Passes each tuple to `check` as its arguments, several at a time, and returns the results."""
    with ThreadPoolExecutor(threads) as pool:
        return list(pool.map(lambda case: check(*case), cases))
