// Who may read what's released. Everything is made private, and only this module changes a mode.
import error
import file_details { Opened }
import io

pub type Readers = owner | group

const group_may_list = 0o040
const group_may_enter = 0o010
const all_rights = 0o777

// Lets the group through `data` and into its released folder, and takes no right away.
pub fn open_data(data: Path) {
  add_rights("{data}/released", group_may_list | group_may_enter)
  add_rights(data, group_may_enter)
}

fn add_rights(path: Path, rights: Int) {
  folder = io.Folder.open_to_edit(path)
  mode = file_details.metadata_of(folder).mode
  if (mode & rights) != rights { set_mode(folder, folder.name, mode | rights) }
  folder.sync()
}

// Some disks take a new mode without complaint, and then ignore it.
fn set_mode(file: any Opened, name: Str, mode: Int) {
  file_details.set_metadata(file, mode: mode)
  if (file_details.metadata_of(file).mode & all_rights) != (mode & all_rights) {
    fail error.other("the disk didn't keep the mode of {name}")
  }
}
