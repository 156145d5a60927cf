// Every change to the disk is made here. New thumbnails are gathered in a hidden folder in their
// album, which then trades places with the shown one in a single step.
import file_details
import io
import system { OpenFile }
import unix { FileControl }
import ./permissions
import ./predecessors { Predecessors, Template }

pub const shown = "thumbnails"

// This holds the new thumbnails before a switch, and the old ones after it.
pub const staged = ".thumbnails.staged"

// The staging folder, or one name that's directly in it. So the path can't climb back out.
spec fn is_staged(path: Str) -> Bool {
  path == ".thumbnails.staged"
    or (path.bytes.strip_prefix(".thumbnails.staged/") is some(name)
      and not name.has('/')
      and name != "".bytes
      and name != ".".bytes
      and name != "..".bytes)
}

// Every name comes from a folder's listing, with at most a dot and a label before it.
fn staged_path(name: Str) -> Text {
  require not name.has('/') and name is not "" | "." | ".."
  claim is_staged(result)

  "{staged}/{name}"
}

// Makes the staging folder, if there's none. It has the shown one's permissions before anything is
// added, so a private album stays private.
pub fn prepare(album: io.Folder) {
  claim never uses files except [files.read, io.Folder.make_folders, match_folder]
  claim before io.Folder.make_folders(folder, path) { identical(folder, album) and is_staged(path) }
  claim before match_folder(folder) { identical(folder, album) }
  claim if succeeds { match_folder returned _ }

  album.make_folders(staged)
  match_folder(album)
}

// Gives the staging folder the permissions that the shown one has now.
fn match_folder(album: io.Folder) {
  claim never uses files except [files.read, copy_permissions]
  claim before copy_permissions(_, to) {
    any io.Folder.subfolder(folder, path) returned opened {
      identical(folder, album) and is_staged(path) and identical(opened.handle, to)
    }
  }

  claim if succeeds { copy_permissions never failed }

  if not album.exists(shown) { return }
  from = album.subfolder(shown)
  to = album.subfolder(staged)
  _ = copy_permissions(from.handle, to.handle) catch reason { fail album.error(shown, reason) }
}

// Gives a staged thumbnail the permissions that the old one with its name has now, or else those
// that its picture's old ones share. They may have changed since it was made, even in an earlier
// run.
pub fn match_thumbnail(album: io.Folder, name: Str, older: Predecessors, is_reused: Bool) {
  claim never uses files except [files.read, copy_permissions, io.File.sync]
  claim before copy_permissions(_, to) {
    any io.Folder.open(folder, path) returned opened {
      identical(folder, album) and is_staged(path) and identical(opened.handle, to)
    }
  }

  claim if succeeds { copy_permissions never failed }

  from = predecessors.named(album, name) else older.in_common(album) else return
  to = album.open(staged_path(name))
  has_changed = apply_template(from, to)

  // A killed run may have set them without syncing them.
  if has_changed or is_reused { to.sync() }
}

// Whoever wrote a carried thumbnail, or set its permissions, may not have synced it.
pub fn sync_carried(album: io.Folder, name: Str) {
  claim never uses files except [io.Folder.sync]

  album.sync(staged_path(name))
}

// Returns whether `to` has changed.
fn apply_template(from: Template, to: io.File) -> Bool {
  copy_permissions(from.file.handle, to.handle, mask: from.permissions.mode) catch reason {
    fail from.file.error(reason)
  }
}

// Returns whether `to` has changed. It gets the bits of the mode that are in `mask`, and the owner
// too, if this user may give it away.
fn copy_permissions(from: OpenFile, to: OpenFile, mask: Int = 0o7777) -> Bool fails system.FsError {
  claim never uses files except [
    files.read,
    file_details.copy_permissions,
    file_details.set_metadata,
    FileControl.set_attribute,
  ]
  claim before file_details.copy_permissions<OpenFile, OpenFile>(_, file) { identical(file, to) }
  claim before file_details.set_metadata<OpenFile>(file, path) {
    identical(file, to) and path == ""
  }

  claim before FileControl.set_attribute(file) { identical(file, to) }
  claim if succeeds { file_details.copy_permissions never returned false }

  {
    var wanted = permissions.of(from)
    wanted.mode &= mask
    had = permissions.of(to)
    if had == wanted { return false }

    // A file's other name could be an original's.
    details = file_details.metadata_of(to)
    if details.kind is :file and details.links > 1 { fail system.FsError.link }

    // The library's call copies no special bits or default ACL, and leaves a set-group-ID bit on.
    if not file_details.copy_permissions(from, to, mask & 0o777) { fail system.FsError.denied }
    if max(wanted.mode, had.mode) > 0o777 { file_details.set_metadata(to, mode: wanted.mode) }
    if had.default_acl != wanted.default_acl {
      outcome = FileControl.set_attribute(to, permissions.default_acl_name, wanted.default_acl)
      if outcome is :failed(reason) { fail reason }
    }

    permissions.of(to) != had
  } catch io.Error(e) {
    fail e.reason
  }
}

// A thumbnail gets its name only once its bytes are on the disk. Until then it's named after its
// picture, which is shorter, so a picture's thumbnails have to be added one at a time.
pub fn add(album: io.Folder, name: Str, contents: [u8], older: Predecessors) {
  claim never uses files except [
    files.read,
    create_draft,
    io.File.add,
    io.File.sync,
    io.File.close,
    io.Folder.rename,
  ]
  claim before io.Folder.create_new(folder, path) { identical(folder, album) and is_staged(path) }
  claim before io.Folder.rename(folder, from, to, _, into) {
    identical(folder, album) and into is none and is_staged(from) and is_staged(to)
  }

  claim before io.File.add(_, bytes) { bytes == contents and io.File.sync never called }
  claim before io.Folder.rename(_) { io.File.add returned _ and io.File.sync returned _ }
  claim if succeeds { io.Folder.rename(to: ".thumbnails.staged/{name}") returned _ }

  draft = staged_path(".{older.picture}")
  file = create_draft(album, draft, name, older)
  file.add(contents)
  file.sync()
  file.close()
  album.rename(draft, staged_path(name), durable: false)
}

// Others can open a staged file, so it's as private as its predecessors before it has any pixels.
fn create_draft(album: io.Folder, draft: Str, name: Str, older: Predecessors) -> io.File {
  claim never uses files except [files.read, io.Folder.create_new, copy_permissions]
  claim before copy_permissions(_, to) {
    any io.Folder.create_new returned created { identical(created.handle, to) }
  }

  claim if succeeds { copy_permissions never failed }

  namesake = "{shown}/{name}"
  if album.stat(namesake)?.kind == :file { return album.create_new(draft, replacing: namesake) }

  // They only have to agree when the staging ends. Until then, nobody else is let in.
  common = older.in_common(album) catch predecessors.Disagreement(_) {
    return album.create_new(draft, replacing: none, mode: 0o600)
  }

  from = common else return album.create_new(draft, replacing: none)
  file = album.create_new(draft, replacing: none, mode: 0o600)
  _ = apply_template(from, file)
  file
}

// Gives a shown thumbnail the same name in the staging folder.
pub fn share(album: io.Folder, name: Str) {
  claim never uses files except [file_details.make_hard_link_in]
  claim before file_details.make_hard_link_in(folder, from, to) {
    identical(folder, album)
      and from == "thumbnails/{name}"
      and to == ".thumbnails.staged/{name}"
      and is_staged(to)
  }

  claim if succeeds { file_details.make_hard_link_in returned _ }

  file_details.make_hard_link_in(album, "{shown}/{name}", staged_path(name))
}

// Shows the staged thumbnails. The `clear` that follows makes that durable.
pub fn switch(album: io.Folder) {
  claim never uses files except [
    files.read,
    match_folder,
    io.Folder.sync,
    io.Folder.rename,
    io.Folder.swap,
  ]
  claim before match_folder(folder) { identical(folder, album) }
  claim before io.Folder.sync(_) { match_folder returned _ }
  claim before io.Folder.rename(folder, from, to, _, into) {
    identical(folder, album)
      and into is none
      and from == ".thumbnails.staged"
      and to == "thumbnails"
      and io.Folder.sync(path: from) returned _
  }

  claim before io.Folder.swap(folder, from, to) {
    identical(folder, album)
      and from == ".thumbnails.staged"
      and to == "thumbnails"
      and io.Folder.sync(path: from) returned _
  }

  claim succeeds == (io.Folder.rename returned _ or io.Folder.swap returned true)

  match_folder(album)
  album.sync(staged)
  if not album.exists(shown) { return album.rename(staged, shown, durable: false) }

  // Two renames would leave the album with no thumbnails for a moment, so there's no fallback.
  if not album.swap(staged, shown, durable: false) { fail album.error(shown, :unsupported) }
}

// Removes all that's staged but `keep`, and the folder too if that's empty. Any switch is synced
// first, even an earlier run's, or a power cut could bring back an old folder that's half empty.
pub fn clear(album: io.Folder, keep: Set<Text> = Set()) {
  claim never uses files except [files.read, io.Folder.sync, io.Folder.remove_tree]
  claim before io.Folder.remove_tree(folder, path) {
    identical(folder, album) and is_staged(path) and io.Folder.sync(path: "") returned _
  }

  claim before io.Folder.remove_tree(_, path) {
    every name in keep {
      path != ".thumbnails.staged" and path != ".thumbnails.staged/{name}"
    }
  }

  album.sync()
  if keep.is_empty() { return album.remove_tree(staged) }
  for name in album.list_names(staged) {
    if not keep.has(name) { album.remove_tree(staged_path(name), durable: false) }
  }

  album.sync(staged)
}
