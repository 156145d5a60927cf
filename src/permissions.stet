// Reads all that decides who may use a file or a folder.
import file_details
import system { OpenFile }
import unix { FileInfo }

// A folder passes this ACL on to the files that are made in it.
pub const default_acl_name = "system.posix_acl_default"
const acl_name = "system.posix_acl_access"

// An ACL is empty if there's none.
pub data Permissions { mode: Int, user: Int, group: Int, acl: List<u8>, default_acl: List<u8> }

pub fn of(file: OpenFile) -> Permissions {
  details = file_details.metadata_of(file)
  Permissions {
    mode: details.mode,
    user: details.user,
    group: details.group,
    acl: read_acl(file, acl_name),
    default_acl: if details.kind is :folder { read_acl(file, default_acl_name) } else { [] },
  }
}

fn read_acl(file: OpenFile, name: Str) -> List<u8> {
  match FileInfo.get_attribute(file, name) {
    :ok(acl) => acl
    :failed(:missing | :unsupported) => []
    :failed(reason) => fail reason
  }
}
