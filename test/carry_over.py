#!/usr/bin/env python3
# Makes small changes to a converted album of 250 pictures, whose thumbnails take 87 MB. With
# --carry-over, each has to fit in 3 MB on a real disk, however often the run is killed.
import os
import random
import shutil
import subprocess
import time
from pathlib import Path

rng = random.Random(1)
album = Path("lib/a")
shown = album / "thumbnails"


def upload(name):
    (album / "originals" / name).write_bytes(b"P6 40 30 255\n" + rng.randbytes(3600))


def command(library, sizes, *more):
    return [os.environ["PROGRAM"], library, *(f"--size={size}" for size in sizes), *more]


def files_in(folder):
    return {path.name: path.read_bytes() for path in Path(folder).iterdir()}


def identities():
    stats = {path.name: path.stat() for path in shown.iterdir()}
    return {(name, stat.st_ino, stat.st_mtime_ns, stat.st_mode) for name, stat in stats.items()}


def space_taken():
    stats = [path.stat() for path in [*album.glob("*thumbnails*"), *album.glob("*thumbnails*/*")]]
    return sum({stat.st_ino: stat.st_blocks * 512 for stat in stats}.values())


def convert(sizes, carried):
    shutil.rmtree("twin", ignore_errors=True)
    shutil.copytree("lib", "twin", ignore=shutil.ignore_patterns("thumbnails"))
    subprocess.run(command("twin", sizes), check=True, stdout=subprocess.DEVNULL)
    old, new, before = files_in(shown), files_in("twin/a/thumbnails"), identities()
    budget = space_taken() + 3_000_000
    tight = command("lib", sizes, f"--budget={budget}")
    assert subprocess.run(tight, stdout=subprocess.DEVNULL).returncode == 1

    # Each run gets longer than the last, so this ends on a slow machine too.
    delay, exit_code = 0.02, -9
    while exit_code == -9:
        run = subprocess.Popen([*tight, "--carry-over"], stdout=subprocess.DEVNULL)
        time.sleep(delay)
        run.kill()
        exit_code = run.wait()
        assert space_taken() <= budget
        assert files_in(shown) in (old, new)
        delay *= 1.5

    assert exit_code == 0 and files_in(shown) == new
    assert len(identities() & before) == carried
    assert not (album / ".thumbnails.staged").exists()


(album / "originals").mkdir(parents=True)
for i in range(250):
    upload(f"{i}.ppm")
sizes = ["large=300x300", "small=160x160"]
subprocess.run(command("lib", sizes), check=True, stdout=subprocess.DEVNULL)
(shown / "large.9.ppm").chmod(0o600)

(album / "focus.txt").write_text("0 0 0.ppm\n")
convert(sizes, carried=498)
upload("new.ppm")
convert(sizes, carried=500)
(album / "originals/1.ppm").unlink()
convert(sizes, carried=500)
convert([*sizes, "tiny=32x32"], carried=500)
convert(sizes[:1], carried=250)
