// Who may use an input, and so which mode a new output gets.
import file_details
import io

// Who may use an input. Only a regular file has this, so where it's optional, none is a pipe or the
// like.
pub data Access { mode: Int, group: Int, has_acl: Bool }

// This is for a file that can't be asked, and so may keep anyone out.
const unknown_access = Access { mode: 0o600, group: 0, has_acl: true }

pub fn access_of(file: io.File) -> Access? {
  found = file_details.metadata_of(file)
  if found.kind is not :file { return none }
  names = file_details.attributes(file) catch error {
    if error.reason is not :unsupported { return unknown_access }
    []
  }

  has_acl = names.any(name => name == "system.posix_acl_access".bytes)
  Access { mode: found.mode, group: found.group, has_acl }
}

// The file is opened again by name, since `io.open_stdin` doesn't give one that's partly read or is
// open for writing too, and the limits don't allow asking its handle for attributes.
pub fn access_of_stdin() -> Access? {
  is_file = Stdin.stat_file() is :ok(_) or io.stat("/dev/stdin")?.kind == :file
  if not is_file { return none }
  access_of(io.open("/dev/stdin") catch _ { return unknown_access })
}

// The permissions that a new output asks for. The umask may take more away.
pub type Mode = Int where 0 < it <= 0o777

// The mode for an output that's made from this input. If its group isn't known yet, the mode suits
// any.
pub fn mode_for(input: Access?, group: Int?) -> Mode {
  // Nobody gains a permission that a regular file denies them, whichever groups they're in.
  claim if input is some(file) {
    every in_old: Bool, in_new: Bool {
      if group != file.group or in_old == in_new {
        rights(result, in_new) & ~(if file.has_acl { 0 } else { rights(file.mode, in_old) }) == 0
      }
    }
  }

  // Nothing else is taken away.
  claim result & 0o711 == 0o600 and (input is not none or result == 0o666)
  claim if input is some(file) and not file.has_acl {
    if group == file.group {
      file.mode & 0o066 & ~result == 0
    } else {
      every in_new: Bool {
        rights(file.mode, true) & rights(file.mode, false) & 6 & ~rights(result, in_new) == 0
      }
    }
  }

  file = input else return 0o666
  if file.has_acl { return 0o600 }
  if group == file.group { return 0o600 | (file.mode & 0o066) }
  both = (file.mode >> 3) & file.mode & 0o006
  0o600 | (both << 3) | both
}

// What a mode gives to someone who doesn't own the file.
spec fn rights(mode: Int, is_in_group: Bool) -> Int {
  if is_in_group { (mode >> 3) & 7 } else { mode & 7 }
}
