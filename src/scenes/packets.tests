// Which packets are kept, and which are ignored or dropped.
import server/scenarios { power_loss, server_log, set_disk_fault, start, wait }
import ./helpers/sample { Sample, one_grid, sample }
import ./helpers/server { ask, send_datagram, with_server }

with scenarios

// A birthday search found these names in a few minutes, so a sender could too.
fn two_with_one_id() -> (Sample, Sample) {
  (sample("mnopqrstuvwxyzabc", "u5DFe1qDcM"), sample("efghijklmnopqrstu", "8ZmwtNGlgB"))
}

fn count_clashes_logged() -> Int {
  (first, second) = two_with_one_id()
  first.log_lines().count(line => line.contains(second.manifest.name))
}

type Holder = receiving | rejected | checking | released
type Noise = quiet | damaged_datagram | unsaved_packet | failing_disk

// ## Damaged, repeated and unsaved packets

test "a datagram that's damaged, or isn't a packet, is ignored, with one warning" {
  var damaged = one_grid().datagrams()[0]
  damaged[damaged.size - 5] ^= 1
  with_server(() => {
    for datagram in [damaged, concat(["list\n"]), List.filled(20_000, u8(0))] {
      send_datagram(datagram)
    }

    expect ask("list") == "ok 0"
    expect server_log(0).count(line => line.contains("ignored a datagram")) == 1
  })
}

test "a packet counts once, however often it comes, and survives a power cut" {
  file = one_grid()
  with_server(() => {
    for _ in 0..2 { file.send_all_but([0, 1, 3, 4]) }
    expect file.status() == "receiving pieces=5/9 rebuilt=0 rejected=0"
    power_loss()
    start([])
    expect file.status() == "receiving pieces=5/9 rebuilt=0 rejected=0"
  })
}

test "the first copy of a piece or of parity is kept, even through a restart" {
  file = one_grid()
  forgery = Sample { ..file, contents: "ABCDEFGHIJKLMNOPq" }
  restarts = each(false, true)
  with_server(() => {
    // Pieces 0, 1, 3 and 4 can only be finished from the parity that comes now.
    file.send_all_but([0, 1, 3, 4])
    if restarts { start([]) }
    forgery.send_all_but([0, 1, 3, 4])
    file.resend([4])
    expect file.status() == "released pieces=9/9 rebuilt=3 rejected=0"
    expect file.released() == file.contents
  })
}

test "a piece that was rebuilt isn't replaced by a late copy" {
  file = one_grid()
  with_server(() => {
    file.send_all_but([0, 1, 3, 4, 8])
    Sample { ..file, contents: "abcdefghijklmnopX" }.resend([8])
    file.resend([4])
    expect file.status() == "released pieces=9/9 rebuilt=4 rejected=0"
  })
}

test "a packet that can't be saved counts as lost" {
  file = one_grid()
  with_server(() => {
    send_datagram(file.datagrams()[0])
    set_disk_fault(each(:full, :error))
    send_datagram(file.datagrams()[1])
    expect file.status() == "receiving pieces=1/9 rebuilt=0 rejected=0"
    set_disk_fault(:ok)
    send_datagram(file.datagrams()[1])
    expect file.status() == "receiving pieces=2/9 rebuilt=0 rejected=0"
  })
}

// ## Two files with one id

test "a file whose id is taken by another is ignored, until that one is forgotten" {
  (first, second) = two_with_one_id()
  expect first.id() == second.id()
  with_server(() => {
    first.resend([0])
    second.send_all_but([])
    expect first.status() == "receiving pieces=1/9 rebuilt=0 rejected=0"
    expect second.status() == "unknown"

    first.resend(first.missing())
    second.send_all_but([])
    expect first.released() == first.contents and second.released() is none

    expect ask("forget {first.id()}") == "ok"
    second.send_all_but([])
    expect second.released() == second.contents
  })
}

test "a file whose id is taken is logged once, with both names" {
  (first, second) = two_with_one_id()
  with_server(() => {
    first.resend([0])
    send_datagram("damaged")
    for _ in 0..2 { second.send_all_but([]) }
    expect first.status() == "receiving pieces=1/9 rebuilt=0 rejected=0"
    expect ask("list").ends_with("ok 1") and count_clashes_logged() == 1
  })
}

test "a clash is logged each minute, whatever holds the id and whatever else is wrong" {
  (first, second) = two_with_one_id()
  (holder, noise) = (each(Holder.all), each(Noise.all))
  with_server(() => {
    match holder {
      :receiving => first.resend([0])
      :rejected => Sample { ..first, contents: second.contents }.send_all_but([])
      :checking => first.send_into(:file_for_folder)
      :released => first.send_all_but([])
    }

    before = first.status()
    if noise is :unsaved_packet | :failing_disk {
      set_disk_fault(:error)
      one_grid().resend([0])
      if noise == :unsaved_packet { set_disk_fault(:ok) }
    }

    if noise == :damaged_datagram { send_datagram("damaged") }
    for (pause, logged) in [(0s, 1), (50s, 1), (10s, 2)] {
      wait(pause)
      second.resend([0, 1])
      expect count_clashes_logged() == logged
    }

    expect first.status() == before and second.status() == "unknown"
  })
}

test "a clash doesn't silence the other warnings" {
  (first, second) = two_with_one_id()
  with_server(() => {
    for file in [first, second] { file.resend([0]) }
    send_datagram("damaged")
    set_disk_fault(:full)
    first.resend([1])
    for warning in ["ignored a datagram", "dropped packets"] {
      expect server_log(0).any(line => line.contains(warning))
    }
  })
}
