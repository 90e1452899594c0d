#!/usr/bin/env python3
"""Times put-tree on damaged stores with the built program. It counts CPU time, which varies less."""
import os
import random
import resource
import subprocess

STORE = [os.environ["PROGRAM"], "-f", "a", "-f", "b", "-f", "c", "-f", "p"]
rng = random.Random(1)


def cpu_seconds():
    usage = resource.getrusage(resource.RUSAGE_CHILDREN)
    return usage.ru_utime + usage.ru_stime


def timed(*words):
    start = cpu_seconds()
    run = subprocess.run(STORE + list(words), capture_output=True, text=True)
    assert run.returncode == 0, (words, run.returncode, run.stderr[-1000:])
    return cpu_seconds() - start


def scramble(path):
    with open(path, "r+b") as file:
        file.write(rng.randbytes(os.path.getsize(path)))


os.mkdir("d")
for number in range(50_000):
    with open(f"d/{number}", "wb") as file:
        file.write(rng.randbytes(100))

timed("init", "--block-size", "256")
timed("put-tree", "ds", "d")
sound = timed("put-tree", "ds", "d")
scramble("b/blocks")
damaged = timed("put-tree", "ds", "d")
assert damaged < 5 * sound + 1, (sound, damaged)
