#!/usr/bin/env python3
"""Kills the built program during real updates, takes a folder away, and reads every file back."""
import os
import random
import shutil
import subprocess
import time

FOLDERS = ["a", "b", "c", "p"]
STORE = [os.environ["PROGRAM"]] + [word for folder in FOLDERS for word in ("-f", folder)]
ROUNDS = 100
TREE_ROUNDS = 40


def parity(*words):
    run = subprocess.run(STORE + list(words), capture_output=True)
    assert run.returncode == 0, (words, run.returncode, run.stderr)
    return run.stdout


def read_all():
    names = [line.split(" ", 1)[1] for line in parity("list").decode().splitlines()]
    return {name: parity("get", name) for name in names}


def has_journal():
    return any(os.path.exists(f"{folder}/journal") for folder in FOLDERS)


def write_input(path, stored=None):
    is_unchanged = stored is not None and rng.random() < 0.5
    data = stored if is_unchanged else rng.randbytes(rng.choice([100, 10_000, 150_000]))
    with open(path, "wb") as source:
        source.write(data)
    return data


# Each of these returns a command, and the files that it should leave.
def file_update(files):
    name = rng.choice("wxyz")
    data = write_input("in")
    if name in files and rng.random() < 0.5:
        at = rng.randrange(len(files[name]) + 1)
        patched = files[name][:at] + data + files[name][at + len(data):]
        return ["write", name, str(at), "in"], {**files, name: patched}
    return ["put", name, "in"], {**files, name: data}


def tree_update(files):
    others = {name: data for name, data in files.items() if not name.startswith("ds/")}
    if others != files and rng.random() < 0.3:
        return ["remove-tree", "ds"], others
    shutil.rmtree("ds", ignore_errors=True)
    os.mkdir("ds")
    paths = [f"ds/{name}" for name in rng.sample("wxyz", 3)]
    tree = {path: write_input(path, files.get(path)) for path in paths}
    return ["put-tree", "ds", "ds"], {**others, **tree}


rng = random.Random(1)
parity("init", "--block-size", "4096", "--batch-size", "100000")
files = {}
interrupted = 0
for choose in [file_update] * ROUNDS + [tree_update] * TREE_ROUNDS:
    words, updated = choose(files)
    process = subprocess.Popen(STORE + words, stdout=subprocess.DEVNULL)
    while process.poll() is None and not has_journal():
        pass
    time.sleep(rng.choice([0, 0.001, 0.005]) * rng.random())
    process.kill()
    code = process.wait()
    assert code in (0, -9), code
    interrupted += has_journal()

    lost = rng.choice(FOLDERS)
    shutil.rmtree(lost)
    seen = read_all()
    assert seen == updated or (seen == files and code != 0), (words, lost)

    os.mkdir(lost)
    parity("repair")
    parity("check")
    assert read_all() == seen, (words, lost)
    files = seen

assert interrupted > 0, "no kill came during an update"
print(f"{interrupted} of {ROUNDS + TREE_ROUNDS} kills left a journal")
