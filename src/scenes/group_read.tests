// The modes that --group-read gives. For what it refuses, see group_refusals.tests.
import file_details
import io
import tasks
import server/scenarios { main_host, power_loss, run_command, udp_connect_to, wait }
import /share/scene_disk { on_disk }
import ./helpers/disk { make_folder_with, modes, names_in, top_modes }
import ./helpers/sample { Sample, copy_txt, in_default_layout, kit, numbers_txt, one_grid }
import ./helpers/server {
  addresses, ask, failure_to_share, send_datagram, start_private, start_shared, with_stopped_server,
}

with scenarios

// Those of the checksum's folder, the top, bin, bin/run, empty and notes.
fn Sample.kit_modes(self) -> Text {
  top = @place()
  "{@modes()} {modes(["{top}/bin", "{top}/bin/run", "{top}/empty", "{top}/notes"])}"
}

const private_kit = "700 700 700 700 700 600"
const shared_kit = "750 750 750 750 750 640"

// ## The start

test "the group is let into the released folder and no other, for good" {
  with_stopped_server(() => {
    start_private()
    expect top_modes() == "700 700"
    start_shared()
    expect top_modes() == "710 750"
    power_loss()
    start_private()
    expect top_modes() == "710 750"
    expect modes(["data/store", "data/spool", "data/staging"]) == "700 700 700"
  })
}

test "the data folder and the released folder lose no right" {
  (data, released, expected) = each(
    (0o755, none, "755 750"),
    (0o701, some(0o705), "711 755"),
    (0o770, some(0o770), "770 770"),
    (0o2700, some(0o3710), "2710 3750"),
  )
  with_stopped_server(() => {
    make_folder_with("data", data)
    if released is some(mode) { make_folder_with("data/released", mode) }
    start_shared()
    expect top_modes() == expected
  })
}

test "the data folder may be a link" {
  with_stopped_server(() => {
    make_folder_with("elsewhere", 0o700)
    on_disk(() => file_details.make_symlink("elsewhere", "data"))
    start_shared()
    expect modes(["elsewhere", "elsewhere/released"]) == "710 750"
  })
}

test "a server that can't let the group in says why" {
  with_stopped_server(() => {
    main_host().edit_disk(disk => disk.fixed_mode = 0o700)
    expect failure_to_share().contains("didn't keep the mode of")
  })
}

test "a server that finds the data in use changes no mode" {
  with_stopped_server(() => {
    start_private()
    expect run_command("{addresses.join(" ")} --group-read").exit_code == 3
    expect top_modes() == "700 700"
  })
}

// ## Files

test "a file is released for the group to read" {
  file = numbers_txt()
  with_stopped_server(() => {
    start_shared()
    expect top_modes() == "710 750"
    file.send_all_but([])
    expect file.released() == file.contents and file.modes() == "750 640"
  })
}

test "an earlier file stays private beside a new one, until it's sent again" {
  (file, copied) = (numbers_txt(), copy_txt())
  with_stopped_server(() => {
    start_private()
    file.send_all_but([])
    start_shared()
    expect top_modes() == "710 750" and file.modes() == "700 600"
    copied.send_all_but([])
    expect copied.modes() == "750 640" and file.modes() == "750 600"
    expect ask("forget 89507a20b27d04fb") == "ok"
    file.send_all_but([])
    expect file.released() == file.contents and file.modes() == "750 640"
  })
}

test "a private release takes nothing back from its checksum's folder" {
  with_stopped_server(() => {
    start_shared()
    numbers_txt().send_all_but([])
    start_private()
    copy_txt().send_all_but([])
    expect copy_txt().modes() == "750 600" and numbers_txt().modes() == "750 640"
  })
}

test "a file that can't be put in its place leaves its checksum's folder closed" {
  file = one_grid()
  with_stopped_server(() => {
    start_shared()
    make_folder_with(file.place(), 0o700)
    make_folder_with(file.checksum_folder(), 0o700)
    file.send_all_but([])
    expect file.log_lines().any(line => line.contains("it's a folder"))
    expect file.modes() == "700 700"
  })
}

test "a released folder that has been moved away is made again for the group" {
  file = one_grid()
  with_stopped_server(() => {
    start_shared()
    on_disk(() => io.rename("data/released", "archive"))
    file.send_all_but([])
    expect top_modes() == "710 750" and file.modes() == "750 640"
  })
}

test "whatever fails, the group can read a file from the moment that it's there" {
  file = in_default_layout("abc", "tool.tar")
  with_stopped_server(() => {
    start_shared()
    simulate(() => file.resend([0]))
    expect file.released() is none or file.modes() == "750 640"

    wait(1m)
    file.resend([0])
    power_loss()
    expect file.released() == file.contents and file.modes() == "750 640"
  })
}

// ## Folders

test "a folder is released for the group to read, whatever the umask" {
  (umask, empty) = (each(0o000, 0o022, 0o077), in_default_layout("", "none/"))
  with_stopped_server(() => {
    main_host().edit_disk(disk => disk.default_umask = umask)
    start_shared()
    for folder in [kit(), empty] { folder.send_all_but([]) }
    expect top_modes() == "710 750"
    expect kit().kit_modes() == shared_kit and empty.modes() == "750 750"
  })
}

test "a folder that's already in its place stays private, until it's moved and sent again" {
  (file, folder) = (numbers_txt(), kit())
  with_stopped_server(() => {
    start_private()
    file.send_all_but([])
    folder.send_all_but([])
    expect top_modes() == "700 700" and file.modes() == "700 600"
    expect folder.kit_modes() == private_kit

    start_shared()
    expect folder.kit_modes() == private_kit and ask("forget {folder.id()}") == "ok"
    folder.release_and_forget()
    expect folder.kit_modes() == private_kit

    on_disk(() => io.rename(folder.place(), "away"))
    folder.release_and_forget()
    expect folder.kit_modes() == shared_kit
  })
}

test "what counts is the option at the release, and nothing is taken back without it" {
  file = numbers_txt()
  with_stopped_server(() => {
    start_private()
    file.resend([0, 1, 2, 4] + List.filled_by(11, at => 9 + at))
    start_shared()
    file.resend([3, 5, 6, 7, 8])
    expect file.released() == file.contents and file.modes() == "750 640"

    start_private()
    kit().send_all_but([])
    expect kit().kit_modes() == private_kit
    expect top_modes() == "710 750" and file.modes() == "750 640"
  })
}

test "folders and a file with one checksum are all shared, even at once" {
  (first, second, file) = (kit(), kit("twin/"), kit("form"))
  with_stopped_server(() => {
    start_shared()
    simulate(only: [], () => {
      tasks.each_index(3, task => {
        udp_connect_to("sender-{task}", 7000)
        send_datagram([first, second, file][task].datagrams()[0], "sender-{task}")
      })

      wait(5s)
    })

    wait(5s)  // The simulation may have held a task back until its end.
    expect first.kit_modes() == shared_kit and second.kit_modes() == shared_kit
    expect file.modes() == "750 640"
  })
}

test "whatever fails, the group can read a folder that goes beside a private one" {
  (folder, earlier) = (kit(), kit("twin/"))
  with_stopped_server(() => {
    start_private()
    earlier.resend([0])
    start_shared()
    simulate(() => folder.resend([0]))
    expect names_in(folder.checksum_folder()) == ["twin"] or folder.kit_modes() == shared_kit

    wait(1m)
    folder.resend([0])
    power_loss()
    expect folder.kit_modes() == shared_kit and earlier.kit_modes() == "750 700 700 700 700 600"
  })
}
