import system { FakeDisk }
import tasks
import ./samples { gradient }

with Fs, Disk, FileInfo, FileControl = FakeDisk.new()

test "an album whose own disk is full doesn't keep the budget from another" {
  for name in ["a", "b"] { Fs.files["lib/{name}/originals/0.ppm"] = gradient(8, 4) }

  // The library's disk is asked twice, and then a's. The budget has room for one album.
  for free in [1 << 20, 1 << 20, 0] { Disk.free_space.answer_next(:ok(free)) }
  format = Format.read("small=2x2") else panic("it's valid")
  _ = convert(io.Folder.open_to_edit("lib"), [], [format], 9000, may_carry: false)
  expect not io.exists("lib/a/thumbnails") and io.exists("lib/b/thumbnails/small.0.ppm")
}

type Activity = add_picture | add_and_remove_picture | add_thumbnail | resize_thumbnail

// Changes the album a in each of its turns, and has its own disk say that it's full. Returns false
// if that's still going on after 50 turns.
fn Activity.repeat_until_canceled(self) -> Bool {
  for turn in 1..=50 {
    // In each round, the library's disk is asked twice, and then a's.
    while Disk.free_space.calls.size != 3 * turn - 1 {
      if tasks.sleep(0s) is not :woke { return true }
    }

    Disk.free_space.answer_next(:ok(0))
    match self {
      :add_and_remove_picture if turn % 2 == 0 =>
        _ = Fs.files.swap_remove("lib/a/originals/{turn - 1}.ppm")
      :add_picture | :add_and_remove_picture =>
        Fs.files["lib/a/originals/{turn}.ppm"] = gradient(8, 4)
      :add_thumbnail => Fs.files["lib/a/thumbnails/{turn}.0.ppm"] = []
      :resize_thumbnail => Fs.files["lib/a/thumbnails/s.0.ppm"] = gradient(8, turn % 2 * 400)
    }
  }

  false
}

test "a run ends however busy an album with a full disk of its own is" {
  Fs.files["lib/a/originals/0.ppm"] = gradient(8, 4)
  format = Format.read("small=2x2") else panic("it's valid")
  folder = io.Folder.open_to_edit("lib")
  activity = each(Activity.all)
  (_, has_ended) = tasks.race(
    () => convert(folder, [], [format], none, may_carry: false),
    () => activity.repeat_until_canceled(),
  )
  expect has_ended and not io.exists("lib/a/thumbnails/small.0.ppm")
}

test "a link that fails keeps its album only if the disk is full or faulty" {
  Fs.files["lib/a/originals/0.ppm"] = gradient(8, 4)
  formats = ["s=2x2", "m=1x1"].map(text => Format.read(text) else panic("it's valid"))
  folder = io.Folder.open_to_edit("lib")
  _ = convert(folder, [], formats[..1], none, may_carry: false)

  reason =
    each<system.FsError>(:denied, :unsupported, :cross_device, :invalid, :missing, :full, :other)
  FileControl.link_in.answer_next(:failed(reason))
  _ = convert(folder, [], formats, none, may_carry: true)
  expect io.exists("lib/a/thumbnails/m.0.ppm") == (reason is not :full | :other)
}
