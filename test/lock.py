#!/usr/bin/env python3
"""Gives each kind of list to a run on a real disk, while an edit holds the archive's lock."""
import fcntl
import os
import subprocess
import time

from scenes import make_scene

HEADER = "name,date,row,column\n"


def start(command):
    """Runs the program with these arguments, which may use bash's pipes and redirections."""
    return subprocess.Popen(
        ["bash", "-c", f'exec "$PROGRAM" {command}'],
        stdout=subprocess.PIPE, stderr=subprocess.PIPE, text=True)


def finish(process):
    try:
        out, err = process.communicate(timeout=30)
    finally:
        process.kill()
    return process.returncode, out, err


make_scene("may", "2024-05-20", ["1"], {"red.tif": 10})
make_scene("jun", "2024-06-20", ["1"], {"red.tif": 20})
with open("list.csv", "w") as out:
    out.write(HEADER)
os.symlink("list.csv", "link.csv")
os.mkfifo("fifo")
os.symlink("fifo", "fifo.csv")

# Nothing writes to the named pipe, so a prune that read it first would hang.
lock = os.open("archive", os.O_RDONLY)
for mode in [fcntl.LOCK_SH, fcntl.LOCK_EX]:
    fcntl.flock(lock, mode)
    for given in ["<(cat list.csv)", "/dev/stdin < <(cat list.csv)", "fifo", "fifo.csv", "/dev/null"]:
        outcome = finish(start(f"prune archive --clearings {given}"))
        assert outcome == (2, "", "clearview: the archive is locked\n"), (given, outcome)

waiting = [start(f"prune archive --clearings {given}")
           for given in ["list.csv", "link.csv", "/dev/stdin < list.csv"]]
waiting += [start(f"plan archive --clearings {given}") for given in ["list.csv", "<(cat list.csv)"]]
for process in waiting:
    assert process.stderr.readline() == "clearview: waiting for the lock on archive\n", process.args
time.sleep(11)  # After 10 s, the library would add a message of its own.
assert all(process.poll() is None for process in waiting)
with open("list.csv", "a") as out:
    out.write("k,2024-07-01,0,0\n")
os.close(lock)

for process in waiting:
    code, _, errors = finish(process)
    assert (code, errors) == (0, ""), (process.args, errors)
assert os.listdir("archive") == ["jun"]  # Without the clearing, may would have replaced it.
