"""Makes scenes in the folder `archive`, for the scripts here. scenes.sh offers it to the shell's."""
import json
import os
import sys


def make_scene(name, date, grid, files, corner=(0, 0), **fields):
    """`grid` is a list of rows, and `files` gives each picture's size. They're sparse and all zeros.

    Any other fields go into the scene.json as they are.
    """
    for path, size in files.items():
        os.makedirs(os.path.dirname(f"archive/{name}/{path}"), exist_ok=True)
        with open(f"archive/{name}/{path}", "w") as out:
            out.truncate(size)

    place = {"date": str(date), "row": corner[0], "column": corner[1], "grid": grid}
    with open(f"archive/{name}/scene.json", "w") as out:
        json.dump({**place, "files": files, **fields}, out)


if __name__ == "__main__":
    name, date, row, size, picture = sys.argv[1:]
    make_scene(name, date, [row], {picture: int(size)})
