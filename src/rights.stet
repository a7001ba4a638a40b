// Who may open a folder. An empty output folder is replaced by a new one, which gets its mode, but
// has whatever group and ACLs the system gives a new folder in that place.
import file_details
import io
import unix { FileInfo, Process }

// Linux keeps each ACL in an extended attribute. A default one is passed on to what's made inside.
const access_acl = "system.posix_acl_access"
const default_acl = "system.posix_acl_default"

type Acls = Map<Text, List<u8>>

pub data Rights { mode: Int, group: Int, acls: Acls }

// Returns none if there's no such folder.
pub fn of(path: Path) -> Rights? {
  folder = io.Folder.open_to_read(path) catch io.Error { reason: :missing, .. } { return none }
  var acls = Acls()
  for name in file_details.attributes(folder).map(bytes => bytes.utf8_lossy()) {
    // This takes in other kinds too, such as system.nfs4_acl.
    if not (name.starts_with("system.") and name.contains("acl")) { continue }
    match FileInfo.get_attribute(folder.handle, name) {
      :ok(value) => acls[name] = value
      :failed(reason) => fail io.error(path, reason)
    }
  }

  details = file_details.metadata_of(folder)
  Rights { mode: details.mode, group: details.group, acls }
}

// Whether a new folder in this one's place would have the same group and ACLs.
pub fn Rights.would_be_kept(self, folder: Path) -> Bool {
  parent = of("{folder}/..") else fail io.error(folder, :missing)
  @group == parent.group_of_child() and @acls == parent.acls_of_child(@mode)
}

const set_group_id = 0o2000

fn Rights.group_of_child(self) -> Int {
  if @mode & set_group_id != 0 or Process.system() == :macos { @group } else { Process.group() }
}

// After an ACL's header, each entry begins with two bytes for its tag and two for its rights.
const header_size = 4
const entry_size = 8

// Where a mode has the bits that limit an entry.
table mode_shift(tag: u8) -> Int? {
  0x01 => 6  // the owner
  0x10 => 3  // the mask
  0x20 => 0  // everyone else
  else => none
}

fn Rights.acls_of_child(self, mode: Int) -> Acls {
  var acls = Acls()
  passed_on = @acls.get(default_acl) else return acls
  acls[default_acl] = passed_on

  // Three entries say no more than a mode, so they aren't stored.
  if passed_on.size == header_size + 3 * entry_size { return acls }
  var access = passed_on
  for at in header_size..access.size by entry_size {
    if mode_shift(access[at]) is some(shift) { access[at + 2] &= u8((mode >> shift) & 0o7) }
  }

  acls[access_acl] = access
  acls
}
