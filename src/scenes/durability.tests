// A piece that's reported as here stays here, through crashes, power cuts and failed syncs.
// `simulate` runs a test many times, with one of those at each step.
import server/scenarios {
  count_files_containing, main_host, power_loss, send_sigterm, set_disk_fault, start, wait,
}
import /share/samples { seq }
import ./helpers/disk { files_in }
import ./helpers/sample { Sample, in_default_layout, large_sample, one_grid, sample }
import ./helpers/server { ask, with_server }

with scenarios

fn big_txt() -> Sample { in_default_layout(seq(100_000), "big.txt") }

// A crash during a sync leaves the spool a byte too long, so the next packet has it copied.
fn restart_as_if_sync_was_cut_short() {
  send_sigterm()
  spooled = files_in("data/spool")[0]
  main_host().edit_disk(disk => disk.files[spooled].push(0))
  start([])
}

test "whatever fails, nothing wrong is released, and the list still finishes the file" {
  file = one_grid()
  with_server(() => {
    file.send_all_but([0, 1, 2, 3, 4, 5])
    simulate(() => file.resend([1, 2]))
    expect file.released() is none or file.released() == file.contents

    wait(1m)
    file.resend(file.missing())
    power_loss()
    start([])
    expect file.released() == file.contents
    expect file.status().starts_with("released") and file.status().ends_with("rejected=0")
  })
}

test "whatever fails as a transfer begins, the pieces that it reports are really there" {
  file = sample("abcdef")
  with_server(() => {
    simulate(() => file.resend([0]))
    file.resend([1])
    listed = file.missing()
    power_loss()
    start([])
    file.resend(listed)
    expect file.status() == "released pieces=3/3 rebuilt=0 rejected=0"
    expect file.released() == file.contents
  })
}

test "a piece that's resent after its sync failed survives a power cut" {
  file = large_sample(3)
  with_server(() => {
    file.resend([0])
    set_disk_fault(:error_after(1))  // The spool's folder is synced first.
    file.resend([1])
    set_disk_fault(:ok)
    file.resend([1])
    expect file.missing() == [2]

    power_loss()
    start([])
    file.resend([2])
    expect file.status() == "released pieces=3/3 rebuilt=0 rejected=0"
  })
}

test "whatever fails later on, the pieces that it reports are really there" {
  file = large_sample(3)
  restarts = each(false, true)
  with_server(() => {
    file.resend([0])
    simulate(() => file.resend([1]))
    if restarts { start([]) }
    file.resend([1])
    expect file.missing() == [2]

    power_loss()
    start([])
    file.resend([2])
    expect file.status() == "released pieces=3/3 rebuilt=0 rejected=0"
    expect file.released() == file.contents
  })
}

test "whatever fails as a spool is replaced, its pieces stay, and no draft is left" {
  file = large_sample(3)
  with_server(() => {
    file.resend([0])
    set_disk_fault(:error_after(1))
    file.resend([1])
    set_disk_fault(:ok)
    simulate(() => file.resend([1]))
    file.resend([1])
    expect file.missing() == [2] and count_files_containing("ABCDEFGH") == 1

    power_loss()
    start([])
    file.resend([2])
    expect file.status() == "released pieces=3/3 rebuilt=0 rejected=0"
  })
}

test "a spool that's copied keeps its pieces, wherever they are" {
  file = big_txt()
  with_server(() => {
    file.resend(List.filled_by(491, piece => piece).filter(piece => piece is not (3 | 400)))
    restart_as_if_sync_was_cut_short()
    expect ask("missing 4a792be5054a03ab") == "3\n400\nok 2"
    file.resend([3, 400])
    expect file.status() == "released pieces=491/491 rebuilt=0 rejected=0"
    expect file.released() == file.contents
  })
}

test "a spool that's copied keeps its parity" {
  file = big_txt()
  with_server(() => {
    // A square is lost from each grid. The second one's pieces follow 32 packets of parity.
    file.send_all_but([0, 1, 16, 17, 288, 289, 304, 305])
    restart_as_if_sync_was_cut_short()
    file.resend(file.missing())
    expect file.status() == "released pieces=491/491 rebuilt=6 rejected=0"
    expect file.released() == file.contents
  })
}
