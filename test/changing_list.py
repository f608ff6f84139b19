#!/usr/bin/env python3
"""Changes the list of clearings on a real disk, while a prune is waiting to print its plan."""
import os
import socket
import subprocess

from scenes import make_scene

COMMAND = [os.environ["PROGRAM"], "prune", "archive", "--clearings", "list.csv"]
CHANGES = [
    "echo km 40,2024-07-01,0,0 >> list.csv",
    "echo date,name,row,column 1<> list.csv && touch -r copy.csv list.csv",
    "mv copy.csv target.csv",
    "ln -sf copy.csv list.csv",
    "rm list.csv && mkfifo list.csv",
    "rm target.csv",
]


def prune_after(change):
    """Returns the exit code, the last line of the output, and the errors."""
    subprocess.run(
        "echo name,date,row,column > target.csv && cp -p target.csv copy.csv"
        " && ln -sf target.csv list.csv", shell=True, check=True)

    # A pipe wouldn't hold the prune up, since it makes one large enough for the plan.
    ours, theirs = socket.socketpair()
    theirs.setsockopt(socket.SOL_SOCKET, socket.SO_SNDBUF, 4096)
    with ours, subprocess.Popen(COMMAND, stdout=theirs, stderr=subprocess.PIPE, text=True) as prune:
        theirs.close()
        ours.recv(1)
        subprocess.run(change, shell=True, check=True)
        last_line = ours.makefile().readlines()[-1]
        return prune.wait(), last_line, prune.stderr.read()


make_scene("small", "2024-06-01", ["1"], {"red.tif": 10})
make_scene("large", "2024-06-01", ["1"], {"red.tif": 20})
for number in range(500):  # These are skipped, and make the plan long.
    os.mkdir(f"archive/{number:0250}")

stopped = (1, "Removed 0 scenes (0 B).\n", "clearview: the list of clearings has changed\n")
for change in CHANGES:
    outcome = prune_after(change)
    assert outcome == stopped and os.path.isdir("archive/large"), (change, outcome)

assert prune_after("cat list.csv > /dev/null") == (0, "Removed 1 scene (106 B).\n", "")
