// These tests run the real main on a simulated network, disk and clock.
import sha256
import server/scenarios {
  checkpoint, close, power_loss, send_sigterm, set_disk_fault, start, udp_connect_to, write_bytes,
}
import /share/cutting
import /share/manifest { Manifest }

with scenarios

const token = "0123456789abcdef"

fn with_server(scenario: fn()) {
  settings = ["--outside", "127.0.0.1:7000", "--inside", "127.0.0.1:8090", "TOKENS=ann:{token}"]
  scenarios.run(main, settings: settings.map(setting => setting[..]), () => {
    udp_connect_to("sender", 7000)
    scenario()
  })
}

// A file as its sender sees it. Its grids have three rows and three columns of two-byte pieces.
data Sample { contents: Text, manifest: Manifest }

fn sample(contents: Str, name: Str = "tool.tar") -> Sample {
  checksum = sha256.sha256(contents)
  manifest = Manifest { checksum, size: contents.size, piece_size: 2, rows: 3, columns: 3, name }
  Sample { contents, manifest }
}

fn one_grid() -> Sample { sample("abcdefghijklmnopq") }

fn Sample.id(self) -> Text { @manifest.id() }

// Each grid's pieces are followed by its rows' parity and its columns'. So a full grid is:
//      0  1  2 |  9
//      3  4  5 | 10
//      6  7  8 | 11
//     12 13 14
fn Sample.datagrams(self) -> List<List<u8>> {
  var datagrams = List<List<u8>>()
  for grid in 0..@manifest.grid_count() {
    bytes = @contents.bytes[grid * 18..].first_items(18)
    datagrams.append(cutting.grid_packets(@manifest, grid, bytes).map(packet => packet.encode()))
  }

  datagrams
}

// Every test sends through here, and so checks that nothing comes back.
fn send_datagram(datagram: [u8], sender: Str = "sender") {
  expect write_bytes(sender, datagram, 10ms).end is :gave_up
}

fn Sample.send_all_but(self, lost: [Int]) {
  for at, datagram in @datagrams() {
    if not lost.has(at) { send_datagram(datagram) }
  }
}

// Returns the file's line in the operator's list, without its id and name.
fn Sample.status(self) -> Text {
  prefix = "{@id()} {@manifest.name} "
  listing = ask("list")
  line = listing.lines().first_where(line => line.starts_with(prefix)) else return "unknown"
  line.trim_prefix(prefix)
}

// Signs in on a new connection, and returns the reply to one command.
fn ask(command: Str, connection: Str = "operator") -> Text {
  reply = write_bytes(connection, "auth {token}\n{command}\n", 5s).bytes().utf8_lossy()
  close(connection)
  reply.trim_prefix("ok\n").trim_end()
}

test "a new server has no transfers" {
  with_server(() => { expect ask("list") == "ok 0" })
}

test "a client without a token learns nothing" {
  first_line = each("list", "auth", "auth ", "auth fedcba9876543210")
  with_server(() => {
    reply = write_bytes("stranger", "{first_line}\nlist\n", 5s)
    expect reply.bytes() == "error denied\n" and reply.is_closed()
  })
}

test "a line that isn't a command closes the connection" {
  with_server(() => {
    expect ask("hello\nlist") == "error bad-command"
    expect ask("x".repeat(2000)) == "error bad-command"
  })
}

test "a shutdown doesn't wait for an idle operator" {
  with_server(() => {
    expect write_bytes("idle", "auth {token}\n", 1s).bytes() == "ok\n"
    since = checkpoint()
    send_sigterm()
    expect since.exit_codes() == [0] and checkpoint().at - since.at < 1000
  })
}

test "losses are rebuilt as far as the parity allows" {
  file = one_grid()
  with_server(() => {
    file.send_all_but([0, 1, 3, 4, 8])
    expect ask("list") == "{file.id()} tool.tar pieces=5/9 rebuilt=1\nok 1"
  })
}

test "a datagram that's damaged, or isn't a packet, is ignored" {
  var damaged = one_grid().datagrams()[0]
  damaged[damaged.size - 5] ^= 1
  with_server(() => {
    for datagram in [damaged, concat(["list\n"]), List.filled(20_000, u8(0))] {
      send_datagram(datagram)
    }

    expect ask("list") == "ok 0"
  })
}

test "a packet counts once, however often it comes, and survives a power cut" {
  file = one_grid()
  with_server(() => {
    for _ in 0..2 { file.send_all_but([0, 1, 3, 4]) }
    expect file.status() == "pieces=5/9 rebuilt=0"
    power_loss()
    start([])
    expect file.status() == "pieces=5/9 rebuilt=0"
  })
}

test "a packet that can't be saved counts as lost" {
  file = one_grid()
  with_server(() => {
    send_datagram(file.datagrams()[0])
    set_disk_fault(each(:full, :error))
    send_datagram(file.datagrams()[1])
    expect file.status() == "pieces=1/9 rebuilt=0"
    set_disk_fault(:ok)
    send_datagram(file.datagrams()[1])
    expect file.status() == "pieces=2/9 rebuilt=0"
  })
}
