// Releasing a file, and what follows a try that fails.
import server/scenarios {
  becomes_true, main_host, power_loss, remove_file, send_sigterm, set_disk_fault, start, wait,
  write_file,
}
import /src/sweep { sweep_interval }
import ./helpers/disk { files_in }
import ./helpers/sample { Obstacle, Sample, laid_out, large_sample, numbers_txt, one_grid, sample }
import ./helpers/server { Interlude, ask, pass, send_datagram, with_server }

with scenarios

// Sends all but the last piece, and checks that nothing of an earlier sending plays a part.
fn Sample.begins_afresh(self) {
  last = @manifest.piece_count() - 1
  @resend(List.filled_by(last, piece => piece))
  wait(sweep_interval)
  expect files_in("data/spool").size == 1 and files_in("data/staging").is_empty()
  wait(30s)
  expect @status() == "receiving pieces={last}/{last + 1} rebuilt=0 rejected=0"
  expect @released() is none
  @resend([last])
  expect @status() == "released pieces={last + 1}/{last + 1} rebuilt=0 rejected=0"
  expect @released() == @contents
}

type Interludes = List<Interlude> where it.size <= 4

// ## The checksum

test "a file with the wrong checksum isn't released, and can then be sent again" {
  file = one_grid()
  forgery = Sample { ..file, contents: "abcdefghijklmnoXq" }
  with_server(() => {
    forgery.send_all_but([9, 10, 11, 12, 13, 14])
    expect file.status() == "receiving pieces=0/9 rebuilt=0 rejected=1"
    expect file.released() is none

    file.send_all_but([7])
    expect file.status() == "released pieces=9/9 rebuilt=1 rejected=1"
    expect file.released() == file.contents
  })
}

// ## The file's place

test "a released file isn't changed by later packets, or by another file with its name" {
  (file, next_version) = (one_grid(), sample("version two"))
  with_server(() => {
    file.send_all_but([])
    Sample { ..file, contents: "ABCDEFGHIJKLMNOPQ" }.send_all_but([])
    next_version.send_all_but([])
    expect file.released() == file.contents and next_version.released() == next_version.contents
  })
}

test "a released file that's removed comes back only as another transfer" {
  file = numbers_txt()
  relaid = laid_out(file.contents, "numbers.txt", 1200, 8, 16)
  with_server(() => {
    file.send_all_but([])
    remove_file(file.place().display())
    file.send_all_but([])
    expect file.status().starts_with("released") and file.released() is none

    relaid.send_all_but([])
    expect file.released() == file.contents
    for id in ["89507a20b27d04fb", "1ce817175572d9e3"] {
      expect ask("list").contains("{id} numbers.txt released")
    }
  })
}

// ## Failed tries

test "a release that has failed is logged, and can be forgotten" {
  file = numbers_txt()
  with_server(() => {
    file.send_into(:file_for_folder)
    expect ask("forget 89507a20b27d04fb") == "ok" and ask("list") == "ok 0"
    file.clear(:file_for_folder)
    wait(1m)
    for folder in ["released", "spool", "staging"] { expect files_in("data/{folder}").is_empty() }

    // It was tried at once, and a second later.
    expect file.log_lines().count(line => line.contains("it isn't a folder")) == 2
  })
}

test "a release that has failed can be forgotten after a restart, and then begins afresh" {
  file = numbers_txt()
  with_server(() => {
    file.send_into(:file_for_folder)
    start([])
    wait(2s)
    expect ask("forget 89507a20b27d04fb") == "ok"
    file.clear(:file_for_folder)
    file.resend(List.filled_by(19, piece => piece))
    wait(1m)
    expect file.status() == "receiving pieces=19/20 rebuilt=0 rejected=0"
    expect ask("missing 89507a20b27d04fb") == "19\nok 1" and file.released() is none
    file.resend([19])
    expect file.released() == file.contents
  })
}

test "a release that has failed is tried again, if nobody forgets it" {
  file = numbers_txt()
  with_server(() => {
    file.send_into(:file_for_folder)
    file.clear(:file_for_folder)
    wait(1m)
    expect file.status() == "released pieces=20/20 rebuilt=0 rejected=0"
    expect file.released() == file.contents
  })
}

test "whatever stops a release, and whatever follows, it's logged and can be forgotten" (
  interludes: Interludes,
) {
  // The store may free its reserve of 1.3 MB, and that mustn't be room enough for the file.
  obstacle = each(Obstacle.all)
  file = if obstacle == :full_disk { large_sample(170) } else { one_grid() }
  with_server(() => {
    file.send_into(obstacle)
    expect file.log_lines().any(line => line.contains(obstacle.reason))
    for interlude in interludes { pass(interlude) }

    staged = files_in("data/spool")[0].replace("spool", "staging")

    // A try may be running, but none takes this long.
    expect becomes_true(200ms, () => ask("forget {file.id()}") == "ok")
    file.clear(obstacle)
    write_file(staged, "abc")  // A crash in the middle of a try leaves this.
    expect file.status() == "unknown" and file.released() is none
    file.begins_afresh()
  })
}

test "whatever fails during a forget, one that has answered `ok` lasts" {
  file = one_grid()
  with_server(() => {
    file.send_into(:file_for_folder)
    reply = simulate(() => ask("forget {file.id()}"))
    power_loss()
    file.clear(:file_for_folder)
    start([])
    wait(1m)
    if reply == "ok" { expect file.status() == "unknown" }
    expect (file.released() is none) == (file.status() == "unknown")
  })
}

test "a try that a shutdown cuts short hasn't failed" {
  file = one_grid()
  with_server(() => {
    file.resend([0, 1, 2, 3, 4, 5, 6, 7])
    set_disk_fault(:slow(2s))
    send_datagram(file.datagrams()[8])
    expect becomes_true(30s, () => not files_in("data/staging").is_empty())
    send_sigterm()
    expect file.released() is none and file.log_lines().is_empty()
  })
}

// ## A full disk

test "a file that has no room to be released leaves what room there is to the others" {
  (large, small) = (large_sample(8), one_grid())
  with_server(() => {
    large.resend([0, 1, 2, 3, 4, 5, 6])
    main_host().edit_disk(disk => disk.free_bytes = 50_000)
    large.resend([7])
    wait(10s)
    small.send_all_but([])
    expect small.released() == small.contents and large.status().starts_with("checking")

    main_host().edit_disk(disk => disk.free_bytes = 1_000_000)
    wait(1m)
    expect large.released() == large.contents
  })
}

test "a release that takes the last of the disk's room is recorded, and gives its spool back" {
  file = large_sample(3)
  with_server(() => {
    set_disk_fault(:stalled("data/staging"))
    file.resend([0, 1, 2])
    main_host().edit_disk(disk => disk.free_bytes = file.contents.size)
    set_disk_fault(:ok)
    wait(sweep_interval * 2)
    expect file.released() == file.contents
    expect file.status().starts_with("released") and files_in("data/spool").is_empty()
  })
}
