import file_details
import system { FakeDisk }

with Fs, Disk, FileInfo, FileControl = FakeDisk.new()

fn measure_trip() -> Usage { measure(io.Folder.open_to_read("trip")) }

test "a file counts as whole blocks and its name, and only thumbnails count" {
  (size, blocks) = each((0, 0), (1, 1), (4096, 1), (4097, 2))
  Fs.files["trip/originals/a.ppm"] = List.filled(9000, u8(0))
  expect measure_trip() == Usage {}

  Fs.files["trip/thumbnails/abcd"] = List.filled(size, u8(0))
  expect measure_trip() == Usage { shown: 4096 + blocks * 4096 + 40 }
}

test "subfolders count with all that's in them, even if they're hidden" {
  folder = each("thumbnails", ".thumbnails.staged")
  Fs.files["trip/{folder}/a/.b/.c"] = List.filled(10 * 4096, u8(0))

  // There are three folders, and the names are a, a/.b and a/.b/.c.
  bytes = 3 * 4096 + 10 * 4096 + 34 + 40 + 46
  expect measure_trip()
    == if folder == "thumbnails" { Usage { shown: bytes } } else { Usage { staged: bytes } }
}

test "a file's size counts once only if it has the same name in both folders" {
  Fs.files["trip/thumbnails/abcd"] = [1]
  io.make_folders("trip/.thumbnails.staged")
  (path, shown, staged) = each(
    (".thumbnails.staged/abcd", 4136, 40),
    (".thumbnails.staged/efgh", 4136, 4136),
    ("thumbnails/efgh", 2 * 4136, 0),
  )
  file_details.make_hard_link_in(io.Folder.open_to_edit("trip"), "thumbnails/abcd", path)
  expect measure_trip() == Usage { shown: 4096 + shown, staged: 4096 + staged }
}

test "a staged copy counts in full, though it has the same name and bytes" {
  for folder in ["thumbnails", ".thumbnails.staged"] { Fs.files["trip/{folder}/abcd"] = [1] }
  expect measure_trip() == Usage { shown: 4096 + 4136, staged: 4096 + 4136 }
}

test "a subfolder that can't be listed isn't taken to be empty" {
  Fs.files["trip/thumbnails/a/b"] = []
  Fs.denied = [each("trip/thumbnails", "trip/thumbnails/a", "trip/thumbnails/a/b")]
  expect measure_trip() fails io.Error { reason: :denied, .. }
}

test "the budget alone decides if the disk has no way to say what's free" {
  Fs.files["trip/focus.txt"] = []
  folder = io.Folder.open_to_read("trip")
  Disk.free_space.answer_next(:failed(:unsupported))
  expect Ledger(500).room(folder) == 500
  Disk.free_space.answer_next(:failed(:denied))
  expect Ledger(500).room(folder) fails io.Error { reason: :denied, .. }
}
