// Who may read what's released. Everything is made private, and only this module changes a mode.
import error
import file_details { Opened }
import io
import tasks

pub type Readers = owner | group

const group_may_list = 0o040
const group_may_enter = 0o010
const group_may_write = 0o020
const shared_folder_mode = 0o750
const all_rights = 0o777

// These cover others too, which is what the group counts as where a file has another group.
const non_owners_may_enter = 0o011
const non_owners_may_write = 0o022

// Lets the group through `data` and into its released folder, and takes no right away.
pub fn open_data(data: Path) {
  claim if succeeds {
    add_rights(data, 0o010) returned _ and open_released(data) returned _
  }

  open_released(data)
  add_rights(data, group_may_enter)
}

// A release does this too, since it makes that folder again if someone has moved it away.
pub fn open_released(data: Path) {
  add_rights("{data}/released", group_may_list | group_may_enter)
}

// It leaves what's in the folder as it is.
pub fn open_checksum_folder(path: Path) {
  claim before share_folder(folder) { check_before_opening(folder: folder) returned _ }
  claim before io.Folder.sync(folder, _) { share_folder(folder) returned _ }
  claim if succeeds { io.Folder.sync returned _ }

  folder = io.Folder.open_to_edit(path)
  check_before_opening(folder, shared_folder_mode)
  share_folder(folder)
  folder.sync()
}

// These two are for what's staged, and the caller syncs it.
pub fn share_file(file: io.File, may_run: Bool) {
  claim before set_mode(_, _, mode) { is_for_group_to_read(mode) }
  claim if succeeds { set_mode returned _ }

  set_mode(file, file.name, if may_run { 0o750 } else { 0o640 })
}

pub fn share_folder(folder: io.Folder) {
  claim before set_mode(_, _, mode) { is_for_group_to_read(mode) and (mode & 0o010) != 0 }
  claim if succeeds { set_mode returned _ }

  set_mode(folder, folder.name, shared_folder_mode)
}

// The group may read but not write, others may do nothing, and there's no special bit.
spec fn is_for_group_to_read(mode: Int) -> Bool { (mode & 0o7067) == 0o040 }

fn add_rights(path: Path, rights: Int) {
  proved require rights is 0o010 | 0o050

  // It keeps every bit, and adds none but the group's rights to list and to enter.
  claim before set_mode(_, _, new_mode) {
    any file_details.metadata_of(_) returned found {
      (new_mode & found.mode) == found.mode and (new_mode & ~found.mode & ~0o050) == 0
    }
  }

  claim before set_mode(_, _, new_mode) {
    (new_mode & rights) == rights and check_before_opening(new_mode: new_mode) returned _
  }

  folder = io.Folder.open_to_edit(path)
  mode = file_details.metadata_of(folder).mode
  if (mode & rights) != rights {
    check_before_opening(folder, mode | rights)
    set_mode(folder, folder.name, mode | rights)
  }

  folder.sync()
}

// A right to write does nothing behind a closed folder, so opening one could give that right.
fn check_before_opening(folder: io.Folder, new_mode: Int) {
  if (file_details.metadata_of(folder).mode & group_may_enter) != 0 { return }
  if (new_mode & group_may_write) != 0 { fail could_change(folder.name) }
  for entry in folder.walk(enter: name => has_any_right(folder, name, non_owners_may_enter)) {
    if has_any_right(folder, entry.name, non_owners_may_write) {
      fail could_change(folder.name_of(entry.name))
    }
  }
}

// A link's own mode means nothing.
fn has_any_right(folder: io.Folder, name: Str, rights: Int) -> Bool {
  if not tasks.yield_now() { fail folder.error(name, :canceled) }
  found = file_details.metadata_in(folder, name) else return false
  found.kind != :link and (found.mode & rights) != 0
}

fn could_change(name: Str) -> error.Error {
  error.other("the group could then change {name}, so run `chmod go-w` on that first")
}

fn set_mode(file: any Opened, name: Str, mode: Int) {
  claim before file_details.set_metadata(_, _, new_mode, _, _, user, group) {
    new_mode == mode and user is none and group is none
  }

  claim if succeeds { file_details.set_metadata returned _ }

  // With an ACL, the group's bits aren't its rights, but a limit on all whom the ACL names.
  attributes = file_details.attributes(file) catch io.Error { reason: :unsupported, .. } { [] }
  if attributes.any(attribute => attribute == "system.posix_acl_access".bytes) {
    fail error.other("{name} has an ACL, so a new mode could give rights to other users")
  }

  // Some disks take a new mode without complaint, and then ignore it.
  file_details.set_metadata(file, mode: mode)
  if (file_details.metadata_of(file).mode & all_rights) != (mode & all_rights) {
    fail error.other("the disk didn't keep the mode of {name}")
  }
}
