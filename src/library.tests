import system { FakeDisk }
import tasks
import ./samples { gradient }

with Fs, Disk, FileInfo, FileControl = FakeDisk.new()

test "an album whose own disk is full doesn't keep the budget from another" {
  for name in ["a", "b"] { Fs.files["lib/{name}/originals/0.ppm"] = gradient(8, 4) }

  // The library's disk is asked twice, and then a's. The budget has room for one album.
  for free in [1 << 20, 1 << 20, 0] { Disk.free_space.answer_next(:ok(free)) }
  format = Format.read("small=2x2") else panic("it's valid")
  _ = convert(io.Folder.open_to_edit("lib"), [format], 9000)
  expect not io.exists("lib/a/thumbnails") and io.exists("lib/b/thumbnails/small.0.ppm")
}

// Uploads to the album a in each of its turns, and has its own disk say that it's full. Returns
// false if that's still going on after 50 turns.
fn upload_until_canceled() -> Bool {
  for turn in 1..=50 {
    // In each round, the library's disk is asked twice, and then a's.
    while Disk.free_space.calls.size < 3 * turn - 1 {
      if tasks.sleep(0s) is not :woke { return true }
    }

    Disk.free_space.answer_next(:ok(0))
    Fs.files["lib/a/originals/{turn}.ppm"] = gradient(8, 4)
  }

  false
}

test "a run ends though an album with a full disk of its own keeps growing" {
  Fs.files["lib/a/originals/0.ppm"] = gradient(8, 4)
  format = Format.read("small=2x2") else panic("it's valid")
  folder = io.Folder.open_to_edit("lib")
  (_, has_ended) = tasks.race(() => convert(folder, [format], none), () => upload_until_canceled())
  expect has_ended and io.exists("lib/a/originals/1.ppm")
}
