import system { FakeDisk }
import ./samples { gradient }

with Fs, Disk, FileInfo, FileControl = FakeDisk.new()

test "an album whose own disk is full doesn't keep the budget from another" {
  for name in ["a", "b"] { Fs.files["lib/{name}/originals/0.ppm"] = gradient(8, 4) }

  // The library's disk is asked twice, and then a's. The budget has room for one album.
  for free in [1 << 20, 1 << 20, 0] { Disk.free_space.answer_next(:ok(free)) }
  format = Format.read("small=2x2") else panic("it's valid")
  _ = convert(io.Folder.open_to_edit("lib"), [format], 9000)
  expect not io.exists("lib/a/thumbnails") and io.exists("lib/b/thumbnails/small.0.ppm")
}
