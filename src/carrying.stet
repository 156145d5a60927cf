// A carried thumbnail is one file, with the same name in the shown and the staging folder. The
// service can still change it, so it has to be judged again before the switch.
import file_details
import io
import system { FileTime }
import ./pictures { Changed }
import ./staging { shown, staged }
import ./thumbnail { Fingerprint, Recipe }

// A file that should be the thumbnail of this source. `stat` is from before it was first read.
pub data Found { recipe: Recipe, source: Fingerprint, stat: io.Stat }

pub fn Found.is_finished_in(self, album: io.Folder, folder: Str) -> Bool {
  file = album.read("{folder}/{@recipe.name}") catch e {
    // The service may remove, rewrite or replace a thumbnail at any time.
    if e.reason is :missing | :changed | :link | :is_folder | :not_file { return false }
    fail e
  }

  @recipe.is_finished(@source, file)
}

// Returns the names under which both folders have the same file.
pub fn shared_names(album: io.Folder) -> Set<Text> {
  if [staged, shown].any(folder => album.stat(folder)?.kind != :folder) { return Set() }
  namesakes = Map.of(album.list(shown), entry => (entry.name, entry.stat))
  Set.of(
    album.list(staged)
      .filter(entry => namesakes.get(entry.name)?.is_same_file(entry.stat) == true)
      .map(entry => entry.name)
  )
}

// Any other name could be an original's.
pub fn has_no_other_link(album: io.Folder, name: Str, is_shared: Bool) -> Bool {
  file_details.metadata_in(album, "{shown}/{name}")?.links == if is_shared { 2 } else { 1 }
}

// The disk has no hard links, or won't give this user one to a thumbnail.
pub data CannotShare {}

pub CannotShare is Shown {
  fn text(self) -> LogLine { "its thumbnails can't be given a second name" }
}

// Gives the shown file that was found its name in the staging folder.
pub fn Found.carry(self, album: io.Folder) {
  name = @recipe.name
  staging.share(album, name) catch e {
    if album.stat("{shown}/{name}") != @stat { fail Changed {} }
    match e.reason {
      :denied | :unsupported | :cross_device | :invalid => fail CannotShare {}
      :missing if album.exists(staged) => fail Changed {}  // It was moved away and back.
      else => fail e
    }
  }

  if album.stat("{staged}/{name}") != @stat { fail Changed {} }
}

// Fails unless both folders have the file that was found, and it's still right. Returns when its
// inode last changed, and reads it only if that's not `checked`. That time alone can't settle it,
// since a link or new permissions change it too.
pub fn Found.check(
  self,
  album: io.Folder,
  allows_other_links: Bool,
  checked: FileTime?,
) -> FileTime {
  details = file_details.metadata_in(album, "{staged}/{@recipe.name}") else fail Changed {}
  if details.links > 2 and not allows_other_links { fail Changed {} }
  if details.changed != checked and not @is_finished_in(album, staged) { fail Changed {} }
  for folder in [staged, shown] {
    if album.stat("{folder}/{@recipe.name}") != @stat { fail Changed {} }
  }

  details.changed
}
