#!/usr/bin/env python3
"""Frees some room in a large, cloudy archive with the built program. Then it prunes the rest, kills
that partway, and checks what's left. Last it prunes another archive, with clearings whose days
aren't known, and dates them afterward.

The number of scenes is the optional argument. The pictures are sparse files, so they take no space.
"""
import collections
import datetime
import os
import random
import shutil
import signal
import subprocess
import sys
import time

from scenes import make_scene

COUNT = int(sys.argv[1]) if len(sys.argv) > 1 else 3000
SIDE, STEP = 32, 28  # Neighboring footprints overlap by four cells.
PER_FOOTPRINT = 300
COMMAND = [os.environ["PROGRAM"], "prune", "archive", "--clearings", "clearings.csv"]
Scene = collections.namedtuple("Scene", "date rows files is_complete")
rng = random.Random(1)


def day(number):
    return datetime.date(2019, 1, 1) + datetime.timedelta(number)


def corner(footprint):
    return footprint // 10 * STEP, footprint % 10 * STEP


def cloudy_grid():
    rows = [(1 << SIDE) - 1] * SIDE
    for _ in range(rng.randrange(1, 30)):
        top, left, size = rng.randrange(-8, SIDE), rng.randrange(SIDE + 8), rng.randrange(4, 16)
        for row in range(max(top, 0), min(top + size, SIDE)):
            rows[row] &= ~(((1 << size) - 1) << left >> 12)
    return rows


def make_cloudy_scene(name, footprint, date):
    """Returns the scene, with a bit mask of the visible columns for each row of the map."""
    top, left = corner(footprint)
    grid = cloudy_grid()
    files = {band: rng.randrange(100_000_000, 300_000_000) for band in ["red.tif", "nir.tif"]}
    marks = [format(row, f"0{SIDE}b")[::-1] for row in grid]
    make_scene(name, date, marks, files, corner=(top, left))
    is_complete = rng.random() > 0.05
    if not is_complete:
        os.remove(f"archive/{name}/nir.tif")
    rows = {top + down: row << left for down, row in enumerate(grid)}
    return Scene(date, rows, sorted(os.listdir(f"archive/{name}")), is_complete)


def coverage(names):
    seen = collections.defaultdict(int)
    for scene in (scenes[name] for name in names if scenes[name].is_complete):
        season = (scene.date.year * 12 + scene.date.month - 5) // 6
        for row, columns in scene.rows.items():
            seen[season, row] |= columns
    return {key: columns for key, columns in seen.items() if columns}


def bracketing_scenes(clearings):
    by_row = collections.defaultdict(list)
    for name, scene in scenes.items():
        for row in scene.rows if scene.is_complete else []:
            by_row[row].append((scene.date, name, scene.rows[row]))

    needed = set()
    for date, row, column in clearings:
        views = [(taken, name) for taken, name, columns in by_row[row] if columns >> column & 1]
        last = max((taken for taken, _ in views if taken < date), default=date)
        first = min((taken for taken, _ in views if taken > date), default=date)
        needed.update(name for taken, name in views if last <= taken <= first)
    return needed


def check_archive():
    left = {name for name in os.listdir("archive") if not name.startswith(".")}
    assert all(sorted(os.listdir(f"archive/{name}")) == scenes[name].files for name in left)
    assert coverage(left) == full_coverage
    assert brackets <= left
    return left


def cloudiness(name):
    scene = scenes[name]
    visible = sum(bin(columns).count("1") for columns in scene.rows.values())
    return visible if scene.is_complete else 0, scene.date, name


def size_of(name):
    return sum(os.path.getsize(f"archive/{name}/{file}") for file in scenes[name].files)


scenes, clearings = {}, []
for number in range(COUNT):
    footprint, visit = divmod(number, PER_FOOTPRINT)
    name = f"tile{footprint}-{day(visit * 5)}"
    scenes[name] = make_cloudy_scene(name, footprint, day(visit * 5))
    if visit % 20 == 0:
        top, left = corner(footprint)
        date = day(rng.randrange(PER_FOOTPRINT * 5))
        row, column = top + rng.randrange(SIDE - 2), left + rng.randrange(SIDE - 2)
        clearings += [(date, row + down, column + across) for down in (0, 1) for across in (0, 1, 2)]

with open("clearings.csv", "w") as out:
    out.write("name,date,row,column\n")
    out.writelines(f"c{at // 6},{d},{r},{c}\n" for at, (d, r, c) in enumerate(clearings))
full_coverage, brackets = coverage(scenes), bracketing_scenes(clearings)

# The largest size is out of reach, so its plan has every scene that can go.
command = [COMMAND[0], "plan", *COMMAND[2:], "--free", "1000000TB"]
full = subprocess.run(command, capture_output=True, text=True)
assert full.returncode == 1 and "can free only" in full.stderr
removable = [line.split()[1] for line in full.stdout.splitlines() if line.startswith("remove")]
gigabytes, freed, cloudiest = COUNT // 15, 0, set()
for name in sorted(removable, key=cloudiness):
    if freed < gigabytes * 10**9:
        freed += size_of(name)
        cloudiest.add(name)

began = time.monotonic()
command = COMMAND + ["--free", f"{gigabytes}GB"]
lines = subprocess.run(command, check=True, capture_output=True, text=True).stdout.splitlines()
print(*lines[-2:], f"That took {time.monotonic() - began:.1f} s.", sep="\n")
assert [line.replace("spare ", "remove") for line in lines[:-2]] == full.stdout.splitlines()[:-1]
assert check_archive() == set(scenes) - cloudiest
assert 0 < len(cloudiest) < len(removable) / 2

with subprocess.Popen(COMMAND, stdout=subprocess.DEVNULL) as process:
    while process.poll() is None and len(os.listdir("archive")) > COUNT - len(cloudiest) - 20:
        time.sleep(0.001)
    process.kill()
assert process.returncode in (-signal.SIGKILL, 0)
check_archive()

began = time.monotonic()
lines = subprocess.run(COMMAND, check=True, capture_output=True, text=True).stdout.splitlines()
print(*lines[-2:], f"That took {time.monotonic() - began:.1f} s.", sep="\n")
staying = {line.split()[1] for line in lines if line.startswith(("keep", "hold"))}
assert check_archive() == staying == set(os.listdir("archive"))
assert len(staying) < COUNT / 2

# The same clearings, each known only to within 90 days, in a list that has reached day 1200.
shutil.rmtree("archive")
for number, (name, scene) in enumerate(scenes.items()):
    scenes[name] = make_cloudy_scene(name, number // PER_FOOTPRINT, scene.date)
with open("clearings.csv", "w") as out:
    out.write("name,date,row,column\n")
    for at, (first, row, column) in enumerate(clearings):
        out.write(f"c{at // 6},{first}..{first + datetime.timedelta(90)},{row},{column}\n")

late = [(d + datetime.timedelta(rng.randrange(91)), r, c) for d, r, c in clearings]
for _ in clearings:
    top, left = corner(rng.randrange(max(COUNT // PER_FOOTPRINT, 1)))
    date = day(rng.choice([1201, rng.randrange(1201, 1600)]))
    late.append((date, top + rng.randrange(SIDE), left + rng.randrange(SIDE)))
full_coverage, brackets = coverage(scenes), bracketing_scenes(late)

began = time.monotonic()
command = COMMAND + ["--listed-through", str(day(1200))]
lines = subprocess.run(command, check=True, capture_output=True, text=True).stdout.splitlines()
print(*lines[-2:], f"That took {time.monotonic() - began:.1f} s.", sep="\n")
staying = {line.split()[1] for line in lines if line.startswith(("keep", "wait", "hold"))}
assert check_archive() == staying == set(os.listdir("archive"))
assert len(staying) < COUNT * 3 / 4
