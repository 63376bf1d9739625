// These tests leave out main, so that the server can run as a user other than root.
import system { FakeDisk }
import unix { FakeProcess }

with Fs, Disk, FileInfo, FileControl = FakeDisk.new(), Process = FakeProcess.new()

table Owner | user: Int {
  server    | 1000
  root      | 0
  member    | 4242
}

table Bits | mode: Int {
  closed   | 0o700
  open     | 0o750
  writable | 0o770
}

// Each is given with the position of its parent. The last is a file.
const layout: List<(Text, Int?)> = [
  ("data", none),
  ("data/spool", 0),
  ("data/released", 0),
  ("data/released/sum", 2),
  ("data/released/sum/kit", 3),
  ("data/released/sum/kit/notes", 4),
]

fn metadata_at(at: Int) -> Metadata {
  file_details.metadata_in(io.Folder.open_to_edit("."), layout[at].0) else panic("it was made")
}

// An owner can give itself any right.
fn member_may(right: Int, at: Int) -> Bool {
  found = metadata_at(at)
  (found.user == Owner.member.user or (found.mode & right) != 0)
    and (layout[at].1 is not some(parent) or member_may(0o010, parent))
}

fn what_a_member_may_change() -> List<Bool> {
  List.filled_by(layout.size, at => member_may(0o020, at))
}

// All is the server's and closed, but for these.
type Place = Int where 0 <= it < 6
type Exceptions = List<(Place, Owner, Bits)> where it.size <= 5

test "whoever owns what, letting the group in lets no member change anything more" (
  exceptions: Exceptions,
) {
  var setups = List.filled(layout.size, (Owner.server, Bits.closed))
  for (at, owner, bits) in exceptions { setups[at] = (owner, bits) }

  io.make_folders("data/spool")
  io.make_folders("data/released/sum/kit")
  io.save("data/released/sum/kit/notes", "")
  here = io.Folder.open_to_edit(".")
  for at, (owner, bits) in setups {
    file_details.set_metadata(here, layout[at].0, mode: bits.mode, user: owner.user)
  }

  Process.own_user = Owner.server.user
  before = what_a_member_may_change()
  was_let_in = {
    let_group_into_data("data")
    let_group_into_checksum_folder("data/released/sum", 0)
    true
  } catch _ {
    false
  }

  for at, may_change in what_a_member_may_change() { expect before[at] or not may_change }
  if setups.all(((owner, bits)) => owner != :member and bits != :writable) {
    expect was_let_in and member_may(0o040, 3)
  }
}
