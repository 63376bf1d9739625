// The inside port: who may use it, its commands, and `forget`. For `missing`, see repair.tests.
import tasks
import server/scenarios {
  checkpoint, count_files_containing, count_writes_containing, send_sigterm, udp_connect_to, wait,
  write_bytes,
}
import /src/sweep { sweep_interval }
import ./helpers/sample { Sample, one_grid, sample }
import ./helpers/server { ask, send_datagram, token, with_server }

with scenarios

fn Sample.forget_as_it_ends(self, delay: Duration) {
  _ = tasks.all(
    () => @resend([6, 7, 8]),
    () => {
      _ = tasks.sleep(delay)
      ask("forget {@id()}")
    },
  )
}

fn Sample.finish_if_forgotten(self) {
  if @released() is none {
    @resend([0])
    @resend(@missing())
    expect @status() == "released pieces=9/9 rebuilt=0 rejected=0"
  }

  expect @released() == @contents
}

// ## Connections

test "a new server has no transfers" {
  with_server(() => { expect ask("list") == "ok 0" })
}

test "a client without a token learns nothing" {
  first_line = each("list", "auth", "auth ", "auth fedcba9876543210")
  with_server(() => {
    reply = write_bytes("stranger", "{first_line}\nlist\n", 5s)
    expect reply.bytes() == "error denied\n" and reply.is_closed()
  })
}

test "a client without a token can't forget a transfer, and no token is logged or saved" {
  file = one_grid()
  wrong = "fedcba9876543210"
  with_server(() => {
    since = checkpoint()
    file.resend([0])
    reply = write_bytes("stranger", "auth {wrong}\nforget {file.id()}\n", 5s)
    expect reply.bytes() == "error denied\n"
    expect ask("forget {file.id()}") == "ok" and since.was_logged(file.id())
    for secret in [token, wrong] {
      expect since.places_reached(secret).is_empty() and count_writes_containing(secret) == 0
    }
  })
}

test "a line that isn't a command closes the connection" {
  with_server(() => {
    expect ask("hello\nlist") == "error bad-command"
    expect ask("x".repeat(2000)) == "error bad-command"
  })
}

test "a command may end with a carriage return, and a reply never does" {
  commands = ["auth {token}", "missing 00", "forget 00", "list", "missing", "list"]
  with_server(() => {
    reply = write_bytes("operator", commands.map(command => "{command}\r\n").join(""), 5s)
    expect reply.bytes()
      == "ok\nerror no-such-transfer\nerror no-such-transfer\nok 0\nerror bad-command\n"
    expect reply.is_closed()
  })
}

test "a shutdown doesn't wait for an idle operator" {
  with_server(() => {
    expect write_bytes("idle", "auth {token}\n", 1s).bytes() == "ok\n"
    since = checkpoint()
    send_sigterm()
    expect since.exit_codes() == [0] and checkpoint().at - since.at < 1000
  })
}

test "two senders and an operator can act at once" {
  files = [one_grid(), sample("ABCDEFGHIJKLMNOPQ")]
  with_server(() => {
    simulate(only: [], () => tasks.each_index(3, task => {
      if task == 2 {
        expect ask("list").contains("ok ")
        return
      }

      udp_connect_to("sender-{task}", 7000)
      for datagram in files[task].datagrams()[3..] { send_datagram(datagram, "sender-{task}") }
    }))

    wait(5s)
    for file in files { expect file.released() == file.contents }
  })
}

// ## Forgetting

test "forgetting a transfer erases its pieces, and leaves a released file alone" {
  (unfinished, finished) = (one_grid(), sample("finished"))
  with_server(() => {
    unfinished.send_all_but([5, 7, 8, 4])
    finished.send_all_but([])
    expect count_files_containing("abcdefgh") == 1
    for file in [unfinished, finished] { expect ask("forget {file.id()}") == "ok" }
    wait(sweep_interval)
    expect count_files_containing("abcdefgh") == 0
    expect finished.released() == finished.contents
    expect ask("forget {finished.id()}") == "error no-such-transfer"

    unfinished.resend([8])
    expect unfinished.missing() == [0, 1, 2, 3, 4, 5, 6, 7]
  })
}

// intake.tests tries this race in many more orders, and with the sweep.
test "a transfer that's forgotten as its packets arrive can still be finished" {
  file = one_grid()
  with_server(() => {
    file.resend([0, 1, 2, 3, 4, 5])
    simulate(only: [], () => file.forget_as_it_ends(0s))
    file.finish_if_forgotten()
  })
}

test "a forget at any time during the last packets leaves no copy but the released one" {
  file = one_grid()
  delay = 5ms * each(0..8)
  with_server(() => {
    file.resend([0, 1, 2, 3, 4, 5])
    file.forget_as_it_ends(delay)
    file.finish_if_forgotten()
    wait(sweep_interval)
    expect count_files_containing("mnopq") == 1
  })
}
