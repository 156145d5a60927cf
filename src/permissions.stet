// Reads all that decides who may use a file or a folder.
import file_details
import system { OpenFile }
import unix { FileInfo }

// A folder passes this ACL on to the files that are made in it.
pub const default_acl_name = "system.posix_acl_default"
const acl_name = "system.posix_acl_access"

// An ACL is empty if there's none. `acl` leaves out what `mode` says, so it's only for comparing.
pub data Permissions { mode: Int, user: Int, group: Int, acl: List<u8>, default_acl: List<u8> }

pub fn of(file: OpenFile) -> Permissions {
  details = file_details.metadata_of(file)
  Permissions {
    mode: details.mode,
    user: details.user,
    group: details.group,
    acl: without_mode(read_acl(file, acl_name)),
    default_acl: if details.kind is :folder { read_acl(file, default_acl_name) } else { [] },
  }
}

// Returns what both allow, or none if they differ in more than their modes.
pub fn Permissions.shared_with(self, other: Permissions) -> Permissions? {
  claim (result is not none)
    == (@user == other.user
      and @group == other.group
      and @acl == other.acl
      and @default_acl == other.default_acl)
  claim if result is some(both) { both.mode & ~@mode == 0 and both.mode & ~other.mode == 0 }

  is_alike = Permissions { ..self, mode: other.mode } == other
  if is_alike { Permissions { ..self, mode: @mode & other.mode } } else { none }
}

// An ACL has a header of 4 bytes, and then entries of 8 that each begin with a tag. The entries for
// the owner (0x01), the mask (0x10) and everyone else (0x20) repeat the mode.
fn without_mode(acl: [u8]) -> List<u8> {
  if acl.is_empty() { return [] }
  concat(acl[4..].chunks(8).filter(entry => entry[0] is not 0x01 | 0x10 | 0x20))
}

fn read_acl(file: OpenFile, name: Str) -> List<u8> {
  match FileInfo.get_attribute(file, name) {
    :ok(acl) => acl
    :failed(:missing | :unsupported) => []
    :failed(reason) => fail reason
  }
}
