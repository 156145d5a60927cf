// Every change to the disk is made here. New thumbnails are gathered in a hidden folder in their
// album, which then trades places with the shown one in a single step.
import file_details
import io

pub const shown = "thumbnails"

// This holds the new thumbnails before a switch, and the old ones after it.
pub const staged = ".thumbnails.staged"

spec fn is_staged(path: Str) -> Bool {
  path == ".thumbnails.staged" or path.starts_with(".thumbnails.staged/")
}

// Makes the staging folder, if there's none. It has the shown one's permissions before anything is
// added, so a private album stays private.
pub fn prepare(album: io.Folder) {
  claim never uses files except [files.read, io.Folder.make_folders, file_details.copy_permissions]
  claim before io.Folder.make_folders(_, path) { is_staged(path) }

  album.make_folders(staged)
  if album.exists(shown) {
    is_copied = file_details.copy_permissions(album.subfolder(shown), album.subfolder(staged))
    if not is_copied { fail album.error(shown, :denied) }
  }
}

// A thumbnail gets its name only once its bytes are on the disk.
pub fn add(album: io.Folder, name: Str, contents: [u8]) {
  claim never uses files except [
    files.read,
    io.Folder.create_new,
    io.File.add,
    io.File.sync,
    io.File.close,
    io.Folder.rename,
  ]
  claim before io.Folder.create_new(_, path) { is_staged(path) }
  claim before io.Folder.rename(_, from, to) {
    is_staged(from) and is_staged(to) and io.File.sync returned _
  }

  draft = "{staged}/.{name}"
  predecessor = "{shown}/{name}"
  has_predecessor = album.stat(predecessor)?.kind == :file
  file = album.create_new(draft, replacing: if has_predecessor { predecessor } else { none })
  file.add(contents)
  file.sync()
  file.close()
  album.rename(draft, "{staged}/{name}", durable: false)
}

// Shows the staged thumbnails. The `clear` that follows makes that durable.
pub fn switch(album: io.Folder) {
  claim never uses files except [files.read, io.Folder.sync, io.Folder.rename, io.Folder.swap]
  claim before io.Folder.rename(_, from, to) {
    is_staged(from) and to == "thumbnails" and io.Folder.sync(path: from) returned _
  }

  claim before io.Folder.swap(_, from, to) {
    is_staged(from) and to == "thumbnails" and io.Folder.sync(path: from) returned _
  }

  album.sync(staged)
  if not album.exists(shown) { return album.rename(staged, shown, durable: false) }

  // Two renames would leave the album with no thumbnails for a moment, so there's no fallback.
  if not album.swap(staged, shown, durable: false) { fail album.error(shown, :unsupported) }
}

// Removes all that's staged but `keep`, and the folder too if that's empty. Any switch is synced
// first, even an earlier run's, or a power cut could bring back an old folder that's half empty.
pub fn clear(album: io.Folder, keep: Set<Text> = Set()) {
  claim never uses files except [files.read, io.Folder.sync, io.Folder.remove_tree]
  claim before io.Folder.remove_tree(_, path) {
    is_staged(path) and io.Folder.sync(path: "") returned _
  }

  album.sync()
  if keep.is_empty() { return album.remove_tree(staged) }
  for name in album.list_names(staged) {
    if not keep.has(name) { album.remove_tree("{staged}/{name}", durable: false) }
  }

  album.sync(staged)
}
