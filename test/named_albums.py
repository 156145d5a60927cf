#!/usr/bin/env python3
# Moves one focal point in a converted library of 41 albums, on a real disk. With --album, the run
# mustn't open the others' originals or focal points, or change anything of theirs.
import ctypes
import os
import select
import subprocess
from pathlib import Path

IN_OPEN = 0x20

edited = Path(os.fsdecode(b"lib/-caf\xe9"))  # This looks like an option, and isn't UTF-8.
others = [Path(f"lib/{n}") for n in range(40)]


def convert(*options):
    command = [os.environ["PROGRAM"], *options, "lib", "--size=s=1x1"]
    return subprocess.run(command, check=True, stdout=subprocess.PIPE).stdout


def times_of_change():
    paths = [path for album in others for path in [album, *album.rglob("*")]]
    return {path: path.lstat().st_ctime_ns for path in paths}


# Returns a descriptor that's readable once any of these albums' sources has been opened.
def watch_sources(albums):
    libc = ctypes.CDLL(None)
    watcher = libc.inotify_init()
    for album in albums:
        for name in ["originals", "focus.txt"]:
            assert libc.inotify_add_watch(watcher, bytes(album / name), IN_OPEN) >= 0
    return watcher


for album in [edited, *others]:
    (album / "originals").mkdir(parents=True)
    (album / "focus.txt").write_text("0 0 p.ppm\n")
    for name in ["p.ppm", "q.ppm"]:
        (album / "originals" / name).write_bytes(b"P6 2 1 255\nrgbRGB")
convert()

(others[0] / "originals/p.ppm").write_bytes(b"JFIF")
(others[1] / ".thumbnails.staged").mkdir()
for album in [edited, others[2]]:
    (album / "focus.txt").write_text("1 0 p.ppm\n")

before = times_of_change()
edited_watcher, others_watcher = watch_sources([edited]), watch_sources(others)
output = convert("--album", edited.name, "--carry-over", "--budget=1M")
opened, _, _ = select.select([edited_watcher, others_watcher], [], [], 0)

assert output.endswith(b": 1 made, 0 reused, 1 carried over\n1 switched, 0 up to date, 0 kept\n")
assert (edited / "thumbnails/s.p.ppm").read_bytes().endswith(b"RGB")
assert opened == [edited_watcher]
assert times_of_change() == before
