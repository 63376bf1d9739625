// --group-read gives nothing to another group, and lets nobody change anything.
import file_details
import io
import server/scenarios { send_sigterm, wait }
import /share/scene_disk { on_disk }
import ./helpers/disk { make_folder_with, metadata_at, mode_at, top_modes }
import ./helpers/sample { copy_txt, kit, numbers_txt, one_grid }
import ./helpers/server { failure_to_share, start_private, start_shared, with_stopped_server }

with scenarios

const stranger = 4242

fn group_at(path: Path) -> Int { metadata_at(path).group }

fn give_group(path: Path, group: Int, mode: Int) {
  on_disk(() => {
    io.make_folders(path)
    file_details.chown(path, none, group)
    file_details.chmod(path, mode)
  })
}

fn give_owner(path: Path, user: Int) { on_disk(() => file_details.chown(path, user, none)) }

// The log puts some paths in quotes.
fn names_both_groups(line: Str, path: Str) -> Bool {
  line.replace("\"", "").contains("{path} has group {stranger}") and line.contains("group 0")
}

table Bits   | mode: Int {
  closed     | 0o700
  for_group  | 0o750
  for_others | 0o705
  passable   | 0o711
  open       | 0o755
}

data Setup { is_strangers: Bool, bits: Bits, passes_group_on: Bool }

fn Setup.apply(self, path: Path) {
  group = if @is_strangers { stranger } else { 0 }
  give_group(path, group, @bits.mode | if @passes_group_on { 0o2000 } else { 0 })
}

// The disk is asked, and not the server's code.
fn group_given_in(folder: Path) -> Int {
  on_disk(() => io.save("{folder}/probe", ""))
  group = group_at("{folder}/probe")
  on_disk(() => io.remove("{folder}/probe"))
  group
}

// Whether all of the group's members have these rights, whatever other groups they're in.
fn members_may(rights: Int, path: Path, group: Int) -> Bool {
  found = metadata_at(path)
  ((found.mode >> 3) & rights) == rights
    and (found.group == group or (found.mode & rights) == rights)
}

// ## Rights to write

test "the server won't start if letting the group in would let it write" {
  (path, mode): (Path, Int) = each(
    ("data", 0o760),
    ("data/released", 0o720),
    ("data/released", 0o770),
    ("data/released/by-hand", 0o777),
    ("data/spool", 0o730),
    ("data/staging", 0o703),
  )
  with_stopped_server(() => {
    start_private()
    send_sigterm()
    make_folder_with(path, mode)
    expect failure_to_share().contains("could then change {path.display()}, so")
    expect (mode_at("data") & 0o010) == 0 and mode_at(path) == mode
  })
}

test "a link, or a right to write that stays out of reach, doesn't stop the start" {
  with_stopped_server(() => {
    start_private()
    make_folder_with("data/closed/open", 0o777)
    make_folder_with("data/closed", 0o744)
    on_disk(() => file_details.make_symlink("data/closed", "data/link"))
    start_shared()
    expect top_modes() == "710 750"
  })
}

test "a checksum's folder stays closed for as long as the group could change something in it" {
  (earlier, later) = (kit("twin/"), kit(each("kit/", "form")))
  notes: Path = "{earlier.place()}/notes"
  with_stopped_server(() => {
    start_private()
    earlier.resend([0])
    make_folder_with(earlier.place(), 0o755)
    on_disk(() => file_details.chmod(notes, 0o664))
    start_shared()
    later.resend([0])
    expect later.log_lines().any(line => line.contains("could then change"))
    expect later.status().starts_with("checking") and earlier.modes() == "700 755"

    on_disk(() => file_details.chmod(notes, 0o644))
    wait(1m)
    expect later.status().starts_with("released") and earlier.modes() == "750 755"
  })
}

test "a checksum's folder that anyone could change is closed to all but the group's reading" {
  file = one_grid()
  with_stopped_server(() => {
    start_shared()
    make_folder_with(file.checksum_folder(), 0o777)
    file.send_all_but([])
    expect file.modes() == "750 640"
  })
}

// ## Other groups

test "a data folder of another group is refused, unless everyone may enter it" {
  mode = each(0o700, 0o750, 0o705)
  with_stopped_server(() => {
    give_group("data", stranger, mode)
    expect names_both_groups(failure_to_share(), "data") and mode_at("data") == mode
  })
}

// This disk, unlike Linux, gives a new folder no set-group-ID bit. So test/group_read.py has the
// data folder that passes its group on.
test "a data folder of another group is left as it is if it's open to all" {
  file = numbers_txt()
  with_stopped_server(() => {
    give_group("data", stranger, 0o755)
    start_shared()
    file.send_all_but([])
    expect top_modes() == "755 750" and file.modes() == "750 640" and group_at(file.place()) == 0
  })
}

test "a data folder that's in use gets a new group once all that's in it has" {
  copied = copy_txt()
  with_stopped_server(() => {
    start_private()
    numbers_txt().send_all_but([])
    send_sigterm()
    give_group("data", stranger, 0o2700)
    give_group("data/released", stranger, 0o2700)
    expect names_both_groups(failure_to_share(), "data") and top_modes() == "2700 2700"

    on_disk(
      () => for entry in io.walk("data", _ => true) {
        file_details.chown(entry.path, none, stranger)
        if entry.stat.kind == :folder { file_details.chmod(entry.path, 0o2700) }
      }
    )

    start_shared()
    copied.send_all_but([])
    expect copied.modes() == "750 640" and group_at(copied.place()) == stranger
  })
}

test "nothing is put in a checksum's folder for as long as it has another group" {
  (earlier, later) = each((numbers_txt(), copy_txt()), (kit("twin/"), kit()))
  folder = earlier.checksum_folder()
  with_stopped_server(() => {
    start_private()
    earlier.send_all_but([])
    give_group(folder, stranger, 0o700)
    start_shared()
    later.send_all_but([])
    expect later.status().starts_with("checking") and mode_at(folder) == 0o700
    expect later.log_lines().any(line => names_both_groups(line, folder.display()))

    give_group(folder, 0, 0o700)
    wait(1m)
    expect later.modes() == if later.manifest.is_folder() { "750 750" } else { "750 640" }
  })
}

test "whichever groups the folders have, that of the files can read them, and no other gains" (
  top: Setup,
  released: Setup,
  staging: Setup,
  checksum: Setup?,
) {
  // On this disk, the set-group-ID bit wouldn't reach the inside of a staged folder.
  sent = kit(
    if staging.is_strangers and staging.passes_group_on { "form" } else { each("kit/", "form") }
  )
  folder = sent.checksum_folder()
  with_stopped_server(() => {
    var setups: List<(Path, Setup)> = [
      ("data", top),
      ("data/released", released),
      ("data/staging", staging),
    ]
    if checksum is some(setup) { setups.push((folder, setup)) }
    for (path, setup) in setups { setup.apply(path) }
    before = setups.map(((path, _)) => (path, metadata_at(path)))

    group = group_given_in("data/staging")
    may_start = (group_at("data") == group or members_may(0o1, "data", group))
      and (group_at("data/released") == group or members_may(0o5, "data/released", group))

    if may_start {
      start_shared()
      sent.resend([0])
      expect sent.status().starts_with("released") == (group_at(folder) == group)
      if group_at(folder) == group {
        expect members_may(0o1, "data", group) and members_may(0o5, "data/released", group)
        expect members_may(0o5, folder, group) and members_may(0o4, sent.place(), group)
        expect group_at(sent.place()) == group
      }
    } else {
      _ = failure_to_share()
    }

    for (path, was) in before {
      expect group_at(path) == was.group
      expect mode_at(path) == was.mode or (may_start and was.group == group)
    }
  })
}

// ## Other owners

test "the server won't start if the group would then reach another user's folder" {
  path: Path = each(numbers_txt().checksum_folder(), "data/spool")
  with_stopped_server(() => {
    start_private()
    numbers_txt().send_all_but([])
    send_sigterm()
    give_owner(path, stranger)
    expect failure_to_share().contains(path.display()) and mode_at("data") == 0o700
  })
}

test "a checksum's folder stays closed for as long as another user owns it, or what's in it" {
  (earlier, later) = (kit("twin/"), kit(each("kit/", "form")))
  path = each(earlier.checksum_folder(), earlier.place())
  with_stopped_server(() => {
    start_private()
    earlier.resend([0])
    start_shared()
    give_owner(path, stranger)
    later.resend([0])
    expect later.log_lines().any(line => line.contains(path.display()))
    expect later.status().starts_with("checking") and earlier.modes() == "700 700"

    give_owner(path, 0)
    wait(1m)
    expect later.status().starts_with("released") and earlier.modes() == "750 700"
  })
}
