#!/usr/bin/env python3
"""Runs the built program's put-tree while a file goes to and fro between two of its folders.

The folders' times are put back after each move, as rsync would, and their names keep coming back.
"""
import os
import subprocess
import threading

STORE = [os.environ["PROGRAM"], "-f", "a", "-f", "p"]


def parity(*words):
    return subprocess.run(STORE + list(words), capture_output=True, text=True, timeout=60)


def move_to_and_fro():
    while not has_ended.is_set():
        for source, target in [("d/a", "d/z"), ("d/z", "d/a")]:
            os.rename(f"{source}/restless", f"{target}/restless")
            for folder in (source, target):
                os.utime(folder, (0, 0))


# These make the listing last longer than a tick of the drive's clock.
for folder in "amz":
    os.makedirs(f"d/{folder}")
for path in ["a/restless"] + [f"m/{number}" for number in range(3000)]:
    open(f"d/{path}", "w").close()
assert parity("init").returncode == 0
assert parity("put-tree", "ds", "d").returncode == 0

has_ended = threading.Event()
mover = threading.Thread(target=move_to_and_fro)
mover.start()
try:
    for _ in range(100):
        run = parity("put-tree", "ds", "d")
        assert run.returncode in (0, 2), run
        assert parity("list").stdout.count("/restless\n") == 1, run
finally:
    has_ended.set()
    mover.join()

assert parity("put-tree", "ds", "d").returncode == 0
