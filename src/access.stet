// Who may read what's released. Everything is made private, and only this module changes a mode.
import error
import file_details { Opened }
import io

pub type Readers = owner | group

const group_may_list = 0o040
const group_may_enter = 0o010
const all_rights = 0o777

// Lets the group through `data` and into its released folder, and takes no right away.
pub fn open_data(data: Path) {
  open_released(data)
  add_rights(data, group_may_enter)
}

// A release does this too, since it makes that folder again if someone has moved it away.
pub fn open_released(data: Path) {
  add_rights("{data}/released", group_may_list | group_may_enter)
}

// It leaves what's in the folder as it is.
pub fn open_checksum_folder(path: Path) {
  folder = io.Folder.open_to_edit(path)
  share_folder(folder)
  folder.sync()
}

// These two are for what's staged, and the caller syncs it.
pub fn share_file(file: io.File, may_run: Bool) {
  set_mode(file, file.name, if may_run { 0o750 } else { 0o640 })
}

pub fn share_folder(folder: io.Folder) { set_mode(folder, folder.name, 0o750) }

fn add_rights(path: Path, rights: Int) {
  folder = io.Folder.open_to_edit(path)
  mode = file_details.metadata_of(folder).mode
  if (mode & rights) != rights { set_mode(folder, folder.name, mode | rights) }
  folder.sync()
}

// Some disks take a new mode without complaint, and then ignore it.
fn set_mode(file: any Opened, name: Str, mode: Int) {
  file_details.set_metadata(file, mode: mode)
  if (file_details.metadata_of(file).mode & all_rights) != (mode & all_rights) {
    fail error.other("the disk didn't keep the mode of {name}")
  }
}
