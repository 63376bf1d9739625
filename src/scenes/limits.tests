// The limit on unfinished transfers, which whole deliveries don't count toward. For the limits of
// 10,000, see state.tests.
import tasks
import server/scenarios { becomes_true, server_log, wait }
import /src/state { max_unfinished }
import ./helpers/sample { Sample, in_default_layout, sample }
import ./helpers/server { Interlude, ask, pass, send_datagram, with_server }

with scenarios

// Its file fN holds its own number and N.
fn pkg(number: Int) -> Sample {
  files = List.filled_by(20, at => ("f{at + 1}", "{number} {at + 1}\n")).sorted()
  form = files.map(((name, contents)) => "f {contents.size} {name}\n{contents}").join("")
  in_default_layout(form, "pkg{number}/")
}

// Unlike `send_datagram`, this leaves no time for a release between one and the next.
fn send_in_a_row(samples: [Sample]) {
  :ok(socket) = Udp.connect("127.0.0.1", 7000) else panic("the server has that address")
  for sample in samples {
    for datagram in sample.datagrams() { expect Udp.write(socket, datagram) is :sent }
    _ = tasks.yield_now()
  }
}

fn names_listed(phase: Str) -> List<Text> {
  listing = ask("list")
  listing.lines()
    .map(line => line.words().list())
    .filter(words => words.get(2) == phase)
    .map(words => "{words[1]}")
}

fn has_logged_a_drop() -> Bool { server_log(0).any(line => line.contains("dropped packets")) }

type Burst = Int where 0 <= it <= 20
type Bursts = List<(Burst, Interlude)> where 1 <= it.size <= 2

test "a full server refuses new transfers, and still finishes the old ones" {
  files = List.filled_by(max_unfinished + 1, number => sample("abcd", "file-{number}"))
  with_server(() => {
    for file in files { send_datagram(file.datagrams()[0]) }
    wait(10s)
    expect files[max_unfinished].status() == "unknown"
    files[0].resend([1])
    files[max_unfinished].resend([0, 1])
    expect files[0].released() == "abcd" and files[max_unfinished].released() == "abcd"
  })
}

// test/in_a_row.py sends 500, which take too long here.
test "folders that are sent in a row are all released" {
  set_time_limit(120s)
  folders = List.filled_by(150, at => pkg(at + 1))
  with_server(() => {
    send_in_a_row(folders)
    wait(1m)
    expect names_listed("released").size == 150 and not has_logged_a_drop()
    expect folders[149].released_form() == folders[149].contents
  })
}

test "whatever follows a row of whole deliveries, each is listed and then released" (
  bursts: Bursts,
) {
  set_time_limit(120s)
  with_server(() => {
    // These leave just one place among the 100.
    for number in 0..99 {
      send_datagram(sample("abcd", "stray-{number}").datagrams()[0])
    }

    var files = List<Sample>()
    for (count, interlude) in bursts {
      burst = List.filled_by(count, at => in_default_layout("x", "file-{files.size + at}"))
      send_in_a_row(burst)
      files.append(burst)
      expect becomes_true(1m, () => ask("list").ends_with("ok {99 + files.size}"))
      pass(interlude)
    }

    wait(1m)
    expect files.all(file => file.released() == file.contents) and not has_logged_a_drop()
  })
}
