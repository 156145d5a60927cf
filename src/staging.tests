import file_details
import system { FakeDisk }

with Fs, Disk, FileInfo, FileControl = FakeDisk.new()

test "names that only look like a way out are staged and removed" {
  Fs.files["trip/originals/a.ppm"] = "picture".bytes
  album = io.Folder.open_to_edit("trip")
  name = each("...", "..a", "a..", `..\originals`)
  prepare(album)
  add(album, name, "new", Predecessors { picture: name })
  add(album, "kept", "new", Predecessors { picture: "kept" })
  expect album.read(".thumbnails.staged/{name}") == "new".bytes

  clear(album, Set<Text>.of(["kept"]))
  expect Fs.files.keys().sorted() == ["trip/.thumbnails.staged/kept", "trip/originals/a.ppm"]
}

test "permissions aren't set on a staged file that's also an original" {
  Fs.files["trip/originals/a.ppm"] = "picture".bytes
  Fs.files["trip/thumbnails/s.a.ppm"] = "old".bytes
  file_details.chmod("trip/thumbnails/s.a.ppm", 0o666)
  album = io.Folder.open_to_edit("trip")
  prepare(album)
  file_details.make_hard_link_in(album, "originals/a.ppm", ".thumbnails.staged/s.a.ppm")

  older = Predecessors { picture: "a.ppm", names: ["s.a.ppm"] }
  expect match_thumbnail(album, "s.a.ppm", older, is_reused: true) fails io.Error {
    reason: :link,
    ..,
  }

  expect file_details.metadata_in(album, "originals/a.ppm")?.mode == 0o644
}
