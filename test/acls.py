#!/usr/bin/env python3
# A switch has to leave every ACL as it was, whether the thumbnails are made or reused, and
# whether or not their label is new.
import errno
import itertools
import os
import shutil
import struct
import subprocess
import sys
from pathlib import Path

ACCESS, DEFAULT = "system.posix_acl_access", "system.posix_acl_default"
shown, staged = Path("lib/a/thumbnails"), Path("lib/a/.thumbnails.staged")


# The mode is 750 with or without it, so only the ACL itself shows who's let in.
def set_acl(path, name, reader):
    entries = [(1, 7, -1), (2, 5, reader), (4, 0, -1), (16, 5, -1), (32, 0, -1)]
    if reader is not None:
        os.setxattr(path, name, b"\2\0\0\0" + b"".join(struct.pack("<HHi", *e) for e in entries))


def access_to(path):
    return path.stat().st_mode, {name: os.getxattr(path, name) for name in os.listxattr(path)}


def fill(folder, name, reader, default_reader):
    for path in (folder, folder / name):
        path.chmod(0o750)
        set_acl(path, ACCESS, reader)
    set_acl(folder, DEFAULT, default_reader)


def start_album():
    shutil.rmtree("lib", ignore_errors=True)
    Path("lib/a/originals").mkdir(parents=True)
    Path("lib/a/originals/p.ppm").write_bytes(b"P6 1 1 255\nrgb")


def convert(exit_code=0):
    command = [os.environ["PROGRAM"], "lib", "--size", "s=1x1"]
    run = subprocess.run(command, capture_output=True, text=True)
    assert run.returncode == exit_code, run
    return run.stdout


Path("probe").touch()
try:
    set_acl("probe", ACCESS, 41)
except OSError as e:
    if e.errno != errno.ENOTSUP:
        raise
    print("skipped, since this disk has no ACLs")
    sys.exit()

old_names = ("s.p.ppm", "other.p.ppm")
for case in itertools.product(old_names, (False, True), (None, 41), (None, 42), (None, 43)):
    old_name, is_reused, earlier_reader, reader, default_reader = case
    start_album()
    if is_reused:
        convert()
        shown.rename(staged)
        fill(staged, "s.p.ppm", earlier_reader, earlier_reader)
    shown.mkdir()
    (shown / old_name).write_text("old")
    fill(shown, old_name, reader, default_reader)
    set_acl("lib/a", DEFAULT, earlier_reader)  # A new staging folder inherits this.

    before = access_to(shown), access_to(shown / old_name)
    assert f"{int(is_reused)} reused" in convert()
    after = access_to(shown), access_to(shown / "s.p.ppm")
    assert after == before, case


def make_file(path, reader, mode):
    path.unlink(missing_ok=True)
    path.write_text("old")
    set_acl(path, ACCESS, reader)
    path.chmod(mode)


# A chmod rewrites part of an ACL, but that's still only a difference in mode.
for case in itertools.product((None, 41), (None, 41, 42), itertools.permutations((0o644, 0o660))):
    first_reader, second_reader, (first_mode, second_mode) = case
    start_album()
    shown.mkdir()
    make_file(shown / "a.p.ppm", first_reader, first_mode)
    make_file(shown / "b.p.ppm", second_reader, second_mode)
    if first_reader == second_reader:
        convert()
        make_file(Path("expected"), first_reader, 0o640)
        assert access_to(shown / "s.p.ppm") == access_to(Path("expected")), case
    else:
        assert "kept a: the old thumbnails of p.ppm have different permissions\n" in convert(1)
