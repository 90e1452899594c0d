#!/usr/bin/env python3
"""Stores, updates and fetches a tree of 50,000 files with the built program. Tries odd files."""
import os
import resource
import shutil
import socket
import subprocess

STORE = [os.environ["PROGRAM"], "-f", "a", "-f", "b", "-f", "p"]
resource.setrlimit(resource.RLIMIT_NOFILE, (1024, 1024))


def parity(*words, code=0):
    run = subprocess.run(STORE + list(words), capture_output=True, text=True, timeout=120)
    assert run.returncode == code, (words, run.returncode, run.stderr[-1000:])
    return run


def write(top, files):
    for path, data in files.items():
        os.makedirs(os.path.dirname(f"{top}/{path}"), exist_ok=True)
        with open(f"{top}/{path}", "wb") as file:
            file.write(data)


def read(top):
    files = {}
    for folder, _, names in os.walk(top):
        for name in names:
            with open(f"{folder}/{name}", "rb") as file:
                files[f"{folder}/{name}"[len(top) + 1:]] = file.read()
    return files


parity("init", "--block-size", "256", "--batch-size", "4000000")

# There are more folders than may be open, too.
files = {f"{n % 2000}/{n}": str(n).encode() * (n % 100) for n in range(50_000)}
write("many", files)
size = sum(map(len, files.values()))
line = f"committed ds (files: 50000, bytes: {size}, removed: 0, unchanged: 0)\n"
assert parity("put-tree", "ds", "many").stdout == line
assert parity("list", "ds").stdout.count("\n") == 50_000

stored = [read(folder) for folder in "abp"]
line = f"committed ds (files: 50000, bytes: {size}, removed: 0, unchanged: 50000)\n"
assert parity("put-tree", "ds", "many").stdout == line
assert [read(folder) for folder in "abp"] == stored

# These differ only in their last bytes, and keep their sizes and times.
changed = {path: data[:-1] + b"x" for path, data in list(files.items())[1::100]}
for path, data in changed.items():
    stat = os.stat(f"many/{path}")
    write("many", {path: data})
    os.utime(f"many/{path}", ns=(stat.st_atime_ns, stat.st_mtime_ns))
files.update(changed)
line = f"committed ds (files: 50000, bytes: {size}, removed: 0, unchanged: 49500)\n"
assert parity("put-tree", "ds", "many").stdout == line
assert os.path.getsize("p/parity") <= len(stored[2]["parity"]) + len(changed) // 2 * 256

os.rename("b", "away")
assert parity("get-tree", "ds", "out").stdout == ""
assert read("out") == files
os.rename("away", "b")

few = {"sub/x": b"1"}
write("few", few)
line = "committed ds (files: 1, bytes: 1, removed: 50000, unchanged: 0)\n"
assert parity("put-tree", "ds", "few").stdout == line

# The limits in package.stet have to allow the temporary folder beside each of these.
for out in ["slash/", os.path.abspath("whole"), "o" * 255, "x" + "€" * 84, os.fsdecode(b"\xff")]:
    parity("get-tree", "ds", out)
    assert read(out.rstrip("/")) == few
assert not [name for name in os.listdir() if name.endswith("~")]

for name, make, shown in [
    ("pipe", os.mkfifo, "pipe"),
    ("socket", lambda path: socket.socket(socket.AF_UNIX).bind(path), "socket"),
    (os.fsdecode(b"\xff"), lambda path: open(path, "w").close(), "\\x{ff}"),
]:
    shutil.copytree("few", "odd")
    make(f"odd/sub/{name}")
    assert f"odd/sub/{shown} " in parity("put-tree", "ds", "odd", code=2).stderr
    shutil.rmtree("odd")

assert parity("list").stdout == "1 ds/sub/x\n"
parity("remove-tree", "ds")
parity("check")
assert os.path.getsize("p/parity") == 0
