#!/usr/bin/env python3
# A switch has to leave every ACL as it was, whether the thumbnails are made or reused.
import errno
import itertools
import os
import shutil
import struct
import subprocess
import sys
from pathlib import Path

ACCESS, DEFAULT = "system.posix_acl_access", "system.posix_acl_default"
shown, staged = Path("lib/a/thumbnails"), Path("lib/a/.thumbnails.staged")


# The mode is 750 with or without it, so only the ACL itself shows who's let in.
def set_acl(path, name, reader):
    entries = [(1, 7, -1), (2, 5, reader), (4, 0, -1), (16, 5, -1), (32, 0, -1)]
    if reader is not None:
        os.setxattr(path, name, b"\2\0\0\0" + b"".join(struct.pack("<HHi", *e) for e in entries))


def access_to(path):
    return path.stat().st_mode, {name: os.getxattr(path, name) for name in os.listxattr(path)}


def fill(folder, reader, default_reader):
    for path in (folder, folder / "s.p.ppm"):
        path.chmod(0o750)
        set_acl(path, ACCESS, reader)
    set_acl(folder, DEFAULT, default_reader)


def convert():
    command = [os.environ["PROGRAM"], "lib", "--size", "s=1x1"]
    return subprocess.run(command, check=True, capture_output=True, text=True).stdout


Path("probe").touch()
try:
    set_acl("probe", ACCESS, 41)
except OSError as e:
    if e.errno != errno.ENOTSUP:
        raise
    print("skipped, since this disk has no ACLs")
    sys.exit()

choices = itertools.product((False, True), (None, 41), (None, 42), (None, 43))
for is_reused, earlier_reader, reader, default_reader in choices:
    shutil.rmtree("lib", ignore_errors=True)
    Path("lib/a/originals").mkdir(parents=True)
    Path("lib/a/originals/p.ppm").write_bytes(b"P6 1 1 255\nrgb")
    if is_reused:
        convert()
        shown.rename(staged)
        fill(staged, earlier_reader, earlier_reader)
    shown.mkdir()
    (shown / "s.p.ppm").write_text("old")
    fill(shown, reader, default_reader)
    set_acl("lib/a", DEFAULT, earlier_reader)  # A new staging folder inherits this.

    before = access_to(shown), access_to(shown / "s.p.ppm")
    assert f"{int(is_reused)} reused" in convert()
    after = access_to(shown), access_to(shown / "s.p.ppm")
    assert after == before, (is_reused, earlier_reader, reader, default_reader)
