// Reads an album's originals and focal points, and makes thumbnails from them in memory.
import file_details
import io
import sha256 { Sha256 }
import system { FileTime }
import ./focus
import ./geometry { Point }
import ./ppm
import ./scale { Scaler }
import ./style { Format }
import ./thumbnail { Fingerprint, Recipe }

const originals = "originals"

// Pixels are read in pieces of about this size, or a row at a time if that's more.
const piece_bytes = 1 << 18

// A program can put a file's time of modification back, but not the time when its inode changed.
pub data Version { stat: io.Stat, changed: FileTime }

fn Version.of(file: io.File) -> Version {
  Version { stat: file.stat(), changed: file_details.metadata_of(file).changed }
}

// An original as it was when its album was read, with a recipe for each of the style's sizes.
pub data Picture { name: Text, version: Version, header: ppm.Header, recipes: List<Recipe> }

// The service changed the album's pictures or focal points while they were in use.
pub data Changed {}

pub Changed is Shown {
  fn text(self) -> LogLine { "it changed while it was being converted" }
}

pub type BadPicture = damaged(name: Text, flaw: ppm.Flaw) | focus_outside(name: Text)

pub BadPicture is Shown {
  fn text(self) -> LogLine {
    match self {
      :damaged(name, flaw) => "can't read {name}: {flaw.message}"
      :focus_outside(name) => "the focal point of {name} is outside the picture"
    }
  }
}

pub spec fn has_every_size(picture: Picture, formats: [Format]) -> Bool {
  opaque
  picture.recipes.size == formats.size
    and every i, format in formats { thumbnail.is_for(picture.recipes[i], picture.name, format) }
}

// Returns all of an album's pictures, or fails. It reads only their headers.
pub fn read_all(album: io.Folder, formats: [Format]) -> List<Picture> {
  claim if succeeds {
    every picture in result { has_every_size(picture, formats) }
  }

  claim if succeeds {
    last io.Folder.list_names(path: "originals") returned listed
      and result.map(picture => picture.name) == listed.filter(name => not name.starts_with("."))
  }

  claim if succeeds {
    last focus.parse returned chosen and every picture in result {
      if chosen.get(picture.name) is some(point) {
        every recipe in picture.recipes { geometry.shows(recipe.crop, point) }
      }
    }
  }

  // The pictures and focus.txt aren't read at one instant, so they may only seem to disagree.
  names = list_pictures(album)
  focus_text = read_focus(album)
  points = focus.parse(focus_text, Set.of(names)) catch e {
    if e.mistake is :no_such_picture and list_pictures(album) != names { fail Changed {} }
    fail e
  }

  names.map(name => read_one(album, name, points.get(name), formats)) catch BadPicture(e) {
    if e is :focus_outside(_) and read_focus(album) != focus_text { fail Changed {} }
    fail e
  }
}

// A hidden file is an upload that isn't finished, or something like .DS_Store.
fn list_pictures(album: io.Folder) -> List<Text> {
  album.list_names(originals).filter(name => not name.starts_with("."))
}

fn read_focus(album: io.Folder) -> Text {
  album.read_text(focus.file_name) catch e {
    match e.reason {
      :missing => ""
      :changed => fail Changed {}
      else => fail e
    }
  }
}

fn open_listed(album: io.Folder, name: Str) -> io.File {
  album.open("{originals}/{name}") catch io.Error { reason: :missing, .. } { fail Changed {} }
}

fn read_one(album: io.Folder, name: Str, chosen: Point?, formats: [Format]) -> Picture {
  claim if succeeds { result.name == name and has_every_size(result, formats) }
  claim if succeeds and chosen is some(wanted) {
    every recipe in result.recipes { geometry.shows(recipe.crop, wanted) }
  }

  file = open_listed(album, name)
  version = Version.of(file)
  size = file.size()
  start = file.read_exact(0, min(size, ppm.max_header_bytes)) else fail Changed {}
  header = ppm.parse_header(start, size) catch flaw {
    if Version.of(file) != version { fail Changed {} }
    fail BadPicture.damaged(name, flaw)
  }

  point = chosen else header.extent.middle()
  recipes = formats.map(format => {
    Recipe.of(name, header.extent, point, format) else fail BadPicture.focus_outside(name)
  })

  Picture { name, version, header, recipes }
}

// Returns the file for each of these recipes, and reads the original just once.
pub fn Picture.make(self, album: io.Folder, recipes: [Recipe]) -> List<List<u8>> {
  claim if succeeds {
    result.size == recipes.size and every i, file in result { file.size == recipes[i].file_size() }
  }

  var scalers = recipes.map(recipe => Scaler(recipe.crop, recipe.extent))
  source = @each_row(album, (y, row) => for edit scaler in scalers { scaler.add_row(y, row) })
  List.filled_by(recipes.size, i => recipes[i].encode(source, scalers[i].pixels))
}

pub fn Picture.fingerprint(self, album: io.Folder) -> Fingerprint {
  @each_row(album, (_, _) => {})
}

// Returns the fingerprint of the very bytes that were passed on. Fails if the file is no longer the
// one whose header was read.
fn Picture.each_row(self, album: io.Folder, handle: fn(Int, [u8])) -> Fingerprint {
  file = open_listed(album, @name)
  var hash = Sha256.new()
  hash.add(file.read_exact(0, @header.size) else fail Changed {})

  height = @header.extent.height
  row_bytes = @header.extent.width * ppm.channels
  rows_in_piece = min(piece_bytes.ceil_div(row_bytes), height)
  var buffer = List.filled(rows_in_piece * row_bytes, u8(0))
  for top in 0..height by rows_in_piece {
    rows = min(rows_in_piece, height - top)
    edit piece = buffer[..rows * row_bytes]
    count = file.read_at(@header.size + top * row_bytes, edit piece)
    if count < piece.size { fail Changed {} }
    hash.add(piece)
    for i in 0..rows { handle(top + i, piece[i * row_bytes..(i + 1) * row_bytes]) }
  }

  if Version.of(file) != @version { fail Changed {} }
  hash.digest()
}
