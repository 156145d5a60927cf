import file_details
import system { FakeDisk }
import ./samples { gradient }

with Fs, Disk, FileInfo, FileControl = FakeDisk.new()

fn open_album() -> io.Folder { io.Folder.open_to_read("trip") }

fn read_album(size: Str = "small=2x2") -> List<Picture> {
  read_all(open_album(), [Format.read(size) else panic("it's valid")])
}

test "each picture is cropped around its own focal point, or else its middle" {
  Fs.files["trip/originals/a.ppm"] = gradient(10, 2, 7)
  Fs.files["trip/originals/b.ppm"] = gradient(10, 2, 8)
  Fs.files["trip/originals/.upload"] = []
  Fs.files["trip/focus.txt"] = "9 0 b.ppm\n".bytes

  [a, b] = read_album() else panic("there are two pictures")
  expect a.make(open_album(), a.recipes)[0].ends_with([4, 0, 7, 5, 0, 7, 4, 1, 7, 5, 1, 7])
  expect b.make(open_album(), b.recipes)[0].ends_with([8, 0, 8, 9, 0, 8, 8, 1, 8, 9, 1, 8])
}

test "a picture that's read in several pieces has each row once" {
  original = gradient(400, 500)
  Fs.files["trip/originals/a.ppm"] = original
  picture = read_album("same=400x500")[0]
  expect picture.make(open_album(), picture.recipes)[0].ends_with(original[picture.header.size..])
  expect picture.fingerprint(open_album()) == sha256.sha256(original)
}

test "one bad picture or focal point fails the album" {
  Fs.files["trip/originals/a.ppm"] = gradient(4, 2)
  Fs.files["trip/focus.txt"] = each("4 0 a.ppm", "0 2 a.ppm").bytes
  expect read_album() fails BadPicture.focus_outside("a.ppm")

  Fs.files["trip/focus.txt"] = []
  Fs.files["trip/originals/b.jpg"] = "JFIF".bytes
  expect read_album() fails BadPicture.damaged("b.jpg", :not_ppm)
}

test "a picture that's replaced after its header was read isn't used" {
  Fs.files["trip/originals/a.ppm"] = gradient(4, 2)
  picture = read_album()[0]
  io.save(
    "trip/originals/a.ppm",
    each(gradient(4, 2, 99), gradient(2, 4), gradient(1, 1), gradient(9, 9)),
  )
  expect picture.make(open_album(), picture.recipes) fails Changed {}
}

test "a focus.txt that can't be read doesn't mean that no point was chosen" {
  Fs.files["trip/originals/a.ppm"] = gradient(4, 2)
  Fs.files["trip/focus.txt"] = concat(["3 1 a.ppm\n", [0xff]])
  expect read_album() fails io.Error { reason: :not_utf8, .. }

  io.remove("trip/focus.txt")
  Fs.files["trip/chosen.txt"] = "3 1 a.ppm\n".bytes
  file_details.make_symlink("chosen.txt", "trip/focus.txt")
  expect read_album() fails io.Error { reason: :link, .. }
}
