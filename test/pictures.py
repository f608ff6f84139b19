#!/usr/bin/env python3
"""Prunes scenes with large pictures, and checks that each is read once, in little memory.

The size of a picture is the optional argument. They're sparse files, so they take no space.
"""
import hashlib
import os
import resource
import subprocess
import sys

from scenes import make_scene

SIZE = int(sys.argv[1]) if len(sys.argv) > 1 else 500_000_000
COMMAND = [os.environ["PROGRAM"], "prune", "archive", "--clearings", "clearings.csv"]


def checksum(ending):
    """Returns the SHA-256 of SIZE zeros and then the ending."""
    digest, zeros = hashlib.sha256(), bytes(1 << 20)
    for at in range(0, SIZE, len(zeros)):
        digest.update(zeros[:SIZE - at])
    digest.update(ending)
    return digest.hexdigest()


def make_scene_ending_in(name, ending, sums):
    make_scene(name, "2024-06-01", ["1"], {"red.tif": SIZE + len(ending)}, sha256=sums)
    with open(f"archive/{name}/red.tif", "r+b") as out:
        out.seek(SIZE)
        out.write(ending)


def bytes_read():
    """Returns how much this process has read, along with its children that have ended."""
    with open("/proc/self/io") as counts:
        return int(counts.readline().removeprefix("rchar:"))


sums = {"red.tif": checksum(b"end")}
make_scene_ending_in("abandoned", b"\0\0\0", sums)
make_scene_ending_in("good", b"end", sums)
make_scene_ending_in("unchecked", b"long" * 100, {})
with open("clearings.csv", "w") as out:
    out.write("name,date,row,column\n")

before = bytes_read()
printed = subprocess.run(COMMAND, check=True, capture_output=True, text=True).stdout
read = bytes_read() - before
peak = resource.getrusage(resource.RUSAGE_CHILDREN).ru_maxrss * 1024

assert printed.count("red.tif doesn't match its checksum") == 1, printed
assert os.listdir("archive") == ["good"], printed
assert 2 * SIZE < read < 2 * SIZE + 1_000_000, read
assert peak < 100_000_000, peak
