#!/usr/bin/env python3
"""Checks that put-tree's time grows in step with the files, whatever damage the store has.

It counts the built program's CPU time, which varies less than the clock's on a busy machine.
"""
import os
import random
import resource
import shutil
import subprocess

FOLDERS = ["a", "b", "c", "p"]
BLOCK_SIZE = 256
FEW, MANY = 6_250, 50_000
rng = random.Random(1)


def cpu_seconds():
    usage = resource.getrusage(resource.RUSAGE_CHILDREN)
    return usage.ru_utime + usage.ru_stime


def timed(store, *words):
    options = [word for folder in FOLDERS for word in ("-f", f"{store}/{folder}")]
    start = cpu_seconds()
    run = subprocess.run([os.environ["PROGRAM"], *options, *words], capture_output=True, text=True)
    assert run.returncode == 0, (words, run.returncode, run.stderr[-1000:])
    return cpu_seconds() - start


def scramble(path, step):
    with open(path, "r+b") as file:
        for at in range(0, os.path.getsize(path), step * BLOCK_SIZE):
            file.seek(at)
            file.write(rng.randbytes(BLOCK_SIZE))


# The files that are damaged, and how many blocks apart.
DAMAGE = [
    ([], 1),
    (["b/blocks"], 1),
    (["a/blocks"], 2),
    (["p/parity"], 1),
    (["a/blocks", "c/blocks"], 1),
]


def times_for(count):
    dataset, store = f"dataset{count}", f"store{count}"
    os.mkdir(dataset)
    for number in range(count):
        with open(f"{dataset}/{number}", "wb") as file:
            file.write(rng.randbytes(100))
    timed(store, "init", "--block-size", str(BLOCK_SIZE))
    timed(store, "put-tree", "ds", dataset)

    times = []
    for paths, step in DAMAGE:
        shutil.copytree(store, "damaged")
        for path in paths:
            scramble(f"damaged/{path}", step)
        times.append(timed("damaged", "put-tree", "ds", dataset))
        shutil.rmtree("damaged")
    return times


few, many = times_for(FEW), times_for(MANY)

# Eight times the files should take eight times as long, and the square would be 64.
slow = [each for each in zip(DAMAGE, few, many) if each[2] > 3 * (MANY / FEW) * each[1]]
assert not slow, slow
assert max(many) < 5 * many[0] + 1, many
