#!/usr/bin/env python3
# Kills the built program again and again on a real disk, with a budget that only one order can meet
# at first. After each kill, it checks the rules from outside.
import os
import random
import shutil
import subprocess
import time
from pathlib import Path

rng = random.Random(1)
albums = [f"album{n}" for n in range(12)]


def files_in(folder):
    return {path.name: path.read_bytes() for path in Path(folder).iterdir()}


def space_taken():
    folders = list(Path("lib").glob("*/*thumbnails*"))
    paths = folders + [path for folder in folders for path in folder.iterdir()]
    return sum(path.stat().st_blocks * 512 for path in paths)


def command(library, *more):
    return [os.environ["PROGRAM"], library, "--size", "a=64x64", "--size", "b=96x32", *more]


# The first albums are the largest, so they can't go first.
for n, album in enumerate(albums):
    folder = Path("lib", album)
    (folder / "originals").mkdir(parents=True)
    (folder / "thumbnails").mkdir()
    for i in range(2 * (len(albums) - n)):
        (folder / f"originals/{i}.ppm").write_bytes(b"P6 200 150 255\n" + rng.randbytes(90_000))
        (folder / f"thumbnails/a.{i}.ppm").write_bytes(rng.randbytes(60_000))
    (folder / "focus.txt").write_text(f"{rng.randrange(200)} {rng.randrange(150)} 0.ppm\n")

shutil.copytree("lib", "undisturbed")
subprocess.run(command("undisturbed"), check=True, stdout=subprocess.DEVNULL)
originals = {album: files_in(f"lib/{album}/originals") for album in albums}
old = {album: files_in(f"lib/{album}/thumbnails") for album in albums}
new = {album: files_in(f"undisturbed/{album}/thumbnails") for album in albums}
budget = space_taken() + 100_000

# Each run gets longer than the last, so this ends on a slow machine too.
delay = 0.001
while True:
    run = subprocess.Popen(command("lib", "--budget", str(budget)), stdout=subprocess.DEVNULL)
    time.sleep(delay)
    run.kill()
    exit_code = run.wait()

    assert space_taken() <= budget
    for album in albums:
        assert files_in(f"lib/{album}/thumbnails") in (old[album], new[album]), album
        assert files_in(f"lib/{album}/originals") == originals[album], album
    if exit_code != -9:
        break
    delay *= 1.1

assert exit_code == 0
for album in albums:
    assert files_in(f"lib/{album}/thumbnails") == new[album], album
    assert sorted(os.listdir(f"lib/{album}")) == ["focus.txt", "originals", "thumbnails"], album
