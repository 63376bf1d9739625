// Who may read what's released. Everything is made private, and only this module changes a mode.
//
// "The group" is the one that a newly released file gets. To share something is to give it a fixed
// mode by which the group can read it. To let the group into a folder that's already there takes
// more care, since that may have another group, or hide something that the group shouldn't reach.
import error
import file_details { Opened }
import io
import tasks
import unix { Metadata, Process }
import ./paths

pub type Readers = owner | group

const group_may_list = 0o040
const group_may_enter = 0o010
const group_may_write = 0o020
const shared_folder_mode = 0o750
const passes_group_on = 0o2000
const all_rights = 0o777
const root = 0

// These cover others too, which is what the group counts as where a file has another group.
const non_owners_may_enter = 0o011
const non_owners_may_write = 0o022

// ## Which group it is

// The start has no file to look at, so it works out what one in the staging folder would get.
fn group_of_new_files(data: Path) -> Int {
  // If there's no staging folder yet, it will take after `data`.
  parent =
    file_details.metadata(paths.staging_folder(data), true) else file_details.metadata(data, true)
  if parent is some(found) and (found.mode & passes_group_on) != 0 { return found.group }
  Process.group()
}

pub fn group_of(staged: Path) -> Int {
  file_details.metadata(staged, false)?.group else fail io.error(staged, :missing)
}

// ## Letting the group in

// This comes before anything is made, so that `data` can still be told to pass its group on.
pub fn check_group_of_data(data: Path) {
  claim never uses files except [files.read]

  found = file_details.metadata(data, true) else return
  check_group_or_everyone(data.display(), found, group_may_enter, group_of_new_files(data))
}

// Lets the group through `data` and into its released folder, and takes no right away.
pub fn let_group_into_data(data: Path) {
  claim if succeeds {
    any group_of_new_files(_) returned group {
      add_rights(data, 0o010, group) returned _ and let_group_into_released(data, group) returned _
    }
  }

  group = group_of_new_files(data)
  let_group_into_released(data, group)
  add_rights(data, group_may_enter, group)
}

// A release does this too, since it makes that folder again if someone has moved it away.
pub fn let_group_into_released(data: Path, group: Int) {
  add_rights(paths.released_folder(data), group_may_list | group_may_enter, group)
}

// It leaves what's in the folder as it is. Unlike the two above, this folder has to have the group
// even if everyone may read it now, because its mode is replaced with 750. With another group, that
// would give rights to the wrong users, and shut out the readers, who'd count among the others.
pub fn let_group_into_checksum_folder(path: Path, group: Int) {
  claim before share_folder(folder) { was_found_with_group(folder, group) }
  claim before share_folder(folder) { check_what_group_would_reach(folder: folder) returned _ }
  claim before io.Folder.sync(folder, _) { share_folder(folder) returned _ }
  claim if succeeds { io.Folder.sync returned _ }

  folder = io.Folder.open_to_edit(path)
  found = file_details.metadata_of(folder)
  if found.group != group { fail other_group_error(folder.name, found, group) }
  check_what_group_would_reach(folder, shared_folder_mode)
  share_folder(folder)
  folder.sync()
}

// It leaves a folder that has those rights as it is.
fn add_rights(path: Path, rights: Int, group: Int) {
  proved require rights is 0o010 | 0o050

  claim before set_mode<io.Folder>(folder, _, _) { was_found_with_group(folder, group) }

  // It keeps every bit, and adds none but the group's rights to list and to enter.
  claim before set_mode(_, _, new_mode) {
    any file_details.metadata_of(_) returned found {
      (new_mode & found.mode) == found.mode and (new_mode & ~found.mode & ~0o050) == 0
    }
  }

  claim before set_mode(_, _, new_mode) {
    (new_mode & rights) == rights and check_what_group_would_reach(new_mode: new_mode) returned _
  }

  folder = io.Folder.open_to_edit(path)
  found = file_details.metadata_of(folder)
  check_group_or_everyone(folder.name, found, rights, group)
  if (found.mode & rights) != rights {
    check_what_group_would_reach(folder, found.mode | rights)
    set_mode(folder, folder.name, found.mode | rights)
  }

  folder.sync()
}

spec fn was_found_with_group(folder: io.Folder, group: Int) -> Bool {
  any file_details.metadata_of<io.Folder>(asked) returned found {
    asked.name == folder.name and found.group == group
  }
}

// ## Checks, which fail if it isn't safe

// A folder of another group is never changed, so every reader has to have `rights` there already.
// A reader who is also in that group goes by its bits, and any other reader by the others' bits.
fn check_group_or_everyone(name: Str, found: Metadata, rights: Int, group: Int) {
  same_for_others = rights >> 3  // In a mode, the others' three bits are just below the group's.
  for_everyone = rights | same_for_others
  if found.group != group and (found.mode & for_everyone) != for_everyone {
    fail other_group_error(name, found, group)
  }
}

// Behind a folder that the group can't enter, it does no harm that something is writable or belongs
// to another user. Once the group is let in, either could let a member change it. So this fails if
// it finds either, in the folder itself or in anything below it that the group would then reach.
fn check_what_group_would_reach(folder: io.Folder, new_mode: Int) {
  top = file_details.metadata_of(folder)
  if (top.mode & group_may_enter) != 0 { return }  // It would reach nothing new.
  if (new_mode & group_may_write) != 0 { fail writable_error(folder.name) }
  check_owner(folder.name, top)

  entries = folder.walk(enter: name => {
    look_up(folder, name) is some(found) and has_any_right(found, non_owners_may_enter)
  })

  for entry in entries {
    found = look_up(folder, entry.name) else continue
    if has_any_right(found, non_owners_may_write) {
      fail writable_error(folder.name_of(entry.name))
    }

    check_owner(folder.name_of(entry.name), found)
  }
}

// An owner can give itself the right to write, and may be in the group.
fn check_owner(name: Str, found: Metadata) {
  if found.user != root and found.user != Process.user() {
    fail error.other("user {found.user} could then change {name}, so run `chown` on that first")
  }
}

fn look_up(folder: io.Folder, name: Str) -> Metadata? {
  if not tasks.yield_now() { fail folder.error(name, :canceled) }
  file_details.metadata_in(folder, name)
}

// A link's own mode means nothing.
fn has_any_right(found: Metadata, rights: Int) -> Bool {
  found.kind != :link and (found.mode & rights) != 0
}

fn other_group_error(name: Str, found: Metadata, group: Int) -> error.Error {
  error.other("the folder {name} has group {found.group}, but released files get group {group}")
}

fn writable_error(name: Str) -> error.Error {
  error.other("the group could then change {name}, so run `chmod go-w` on that first")
}

// ## Setting modes

// These two check neither the group nor what it would reach, and the caller has to sync.
pub fn share_file(file: io.File, may_run: Bool) {
  claim before set_mode(_, _, mode) { is_for_group_to_read(mode) }
  claim if succeeds { set_mode returned _ }

  set_mode(file, file.name, if may_run { 0o750 } else { 0o640 })
}

pub fn share_folder(folder: io.Folder) {
  claim before set_mode(_, _, mode) { is_for_group_to_read(mode) and (mode & 0o010) != 0 }
  claim if succeeds { set_mode returned _ }

  set_mode(folder, folder.name, shared_folder_mode)
}

// The group may read but not write, others may do nothing, and there's no special bit.
spec fn is_for_group_to_read(mode: Int) -> Bool { (mode & 0o7067) == 0o040 }

fn set_mode(file: any Opened, name: Str, mode: Int) {
  claim before file_details.set_metadata(_, _, new_mode, _, _, user, group) {
    new_mode == mode and user is none and group is none
  }

  claim if succeeds { file_details.set_metadata returned _ }

  // With an ACL, the group's bits aren't its rights, but a limit on all whom the ACL names.
  attributes = file_details.attributes(file) catch io.Error { reason: :unsupported, .. } { [] }
  if attributes.any(attribute => attribute == "system.posix_acl_access".bytes) {
    fail error.other("{name} has an ACL, so a new mode could give rights to other users")
  }

  // Some disks take a new mode without complaint, and then ignore it.
  file_details.set_metadata(file, mode: mode)
  if (file_details.metadata_of(file).mode & all_rights) != (mode & all_rights) {
    fail error.other("the disk didn't keep the mode of {name}")
  }
}
