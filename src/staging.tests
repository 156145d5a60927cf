import system { FakeDisk }

with Fs, Disk, FileInfo, FileControl = FakeDisk.new()

test "names that only look like a way out are staged and removed" {
  Fs.files["trip/originals/a.ppm"] = "picture".bytes
  album = io.Folder.open_to_edit("trip")
  name = each("...", "..a", "a..", `..\originals`)
  prepare(album)
  add(album, name, "new")
  add(album, "kept", "new")
  expect album.read(".thumbnails.staged/{name}") == "new".bytes

  clear(album, Set<Text>.of(["kept"]))
  expect Fs.files.keys().sorted() == ["trip/.thumbnails.staged/kept", "trip/originals/a.ppm"]
}
