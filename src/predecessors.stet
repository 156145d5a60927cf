// Finds the old thumbnails that a new one takes its permissions from.
import io
import system
import ./permissions { Permissions }
import ./staging { shown }
import ./style

// The names that a picture had among the shown thumbnails, when they were listed.
pub data Predecessors { picture: Text, names: List<Text> = [] }

pub type Listing { by_picture: Map<Text, List<Text>> }

pub fn list(album: io.Folder) -> Listing {
  var by_picture = Map<Text, List<Text>>()
  names = album.list_names(shown) catch io.Error { reason: :missing, .. } { [] }
  for name in names {
    if style.picture_of(name) is some(picture) { by_picture.get_or_insert(picture, []).push(name) }
  }

  Listing { by_picture }
}

pub fn Listing.for_picture(self, picture: Str) -> Predecessors {
  Predecessors { picture, names: @by_picture.get(picture) else [] }
}

// What a new thumbnail is to get. These are the file's permissions, perhaps with a narrower mode.
pub data Template { file: io.File, permissions: Permissions }

// Returns none unless a regular file is shown under this name.
pub fn named(album: io.Folder, name: Str) -> Template? {
  path = "{shown}/{name}"
  file = album.open(path) catch e {
    if e.reason is :missing or album.stat(path)?.kind != :file { return none }
    fail e
  }

  found = permissions.of(file.handle) catch system.FsError(reason) { fail file.error(reason) }
  Template { file, permissions: found }
}

pub data Disagreement { picture: Text }

pub Disagreement is Shown {
  fn text(self) -> LogLine {
    "the old thumbnails of {@picture} have different permissions"
  }
}

// Returns what all of them allow now, or none if none is a regular file.
pub fn Predecessors.in_common(self, album: io.Folder) -> Template? {
  var common: Template? = none
  for name in @names {
    next = named(album, name) else continue
    if edit common is some(so_far) {
      so_far.permissions = so_far.permissions.shared_with(next.permissions)
        else fail Disagreement { picture: @picture }
    } else {
      common = next
    }
  }

  common
}
