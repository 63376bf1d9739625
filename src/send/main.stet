// send FILE|FOLDER --to HOST:PORT [--only "3 17-20" | --only-from LIST] [--id ID]
//
// The outside end of the link. It sends a file or a folder, or just the pieces on an operator's
// list, and expects no reply.

import cli
import error
import io
import net
import settings
import sha256
import tasks
import /share/cutting
import /share/grid { Part }
import /share/manifest {
  FileSize, GridNumber, Manifest, PieceSize, Side, fits_in_max_grids, is_name,
}
import /share/packet { Packet }
import /share/payloads { is_payload }
import /share/ranges
import /share/tree { Tree }

const max_tries = 100  // for one packet

type Rate = Int where 1 <= it <= 100_000

type Id = Text
  where it.size == 16 and it.bytes.all(c => c is '0'..='9' | 'a'..='f'),
    "has to be 16 lowercase hex digits"

data Options {
  file: cli.File,                // a file, or a folder to deliver whole
  to: settings.Peer,             // the server's outside port
  only: Text?,                   // the pieces to resend, with the same layout as the first time
  only_from: cli.File?,          // a file that has such a list, of any length
  id: Id?,                       // send nothing unless the transfer has this id
  piece_size: PieceSize = 1200,  // the bytes of the file in each packet
  rows: Side = 16,               // the rows in each grid
  columns: Side = 16,            // the columns in each grid
  rate: Rate = 100,              // the most megabits to send each second
}

Options is cli.Cli { file as "FILE" }

fn main() -> u8 {
  options = cli.read<Options>("send", reject_repeats: true) catch e { return cli.report(e) }
  if options.only is not none and options.only_from is not none {
    return cli.report(cli.invalid("send", "give --only or --only-from, but not both"))
  }

  send(options) catch e { return io.report(1, "send: {e}") }
  0
}

fn send(options: Options) {
  // The list is the whole of the file that was named, or else what --only gave.
  claim before send_packets(_, _, _, only) {
    if options.only_from is some(named) {
      any io.read_text(path, _) returned list { path == named.path() and only == list }
    } else {
      only == options.only
    }
  }

  // With --id, nothing is sent of any other transfer.
  claim before Link.send(_, packet) { options.id is not some(id) or packet.manifest.id() == id }

  only = if options.only_from is some(named) { io.read_text(named.path()) } else { options.only }
  source = Source.open(options.file.path())
  manifest = describe(source, options)
  if options.id is some(id) and manifest.id() != id {
    fail error.other("its id is {manifest.id()}, not {id}, so its contents, name or layout differ")
  }

  :ok(socket) =
    Udp.connect(options.to.host, options.to.port) else fail error.other("can't reach that address")
  var link = Link { socket, rate: options.rate, next_turn: Clock.monotonic() }
  send_packets(edit link, source, manifest, only)
  if source is :folder(tree) { tree.check_sizes() }
  Console.print("{manifest.id()} {link.sent} packets")
}

// What's sent of a folder is its packed form.
type Source = file(io.File) | folder(Tree)

fn Source.open(path: Path) -> Source {
  if io.stat(path)?.kind == :folder { :folder(Tree.open(path)) } else { :file(io.open(path)) }
}

// Whether all that has been read of it agrees with `contents`.
spec fn Source.holds(self, contents: [u8]) -> Bool {
  match self {
    :file(file) => io.holds(file.name, contents)
    :folder(tree) => tree.holds(contents)
  }
}

// Returns the bytes from `from` up to `to`, of the `size` that were hashed.
fn Source.read(self, from: Size, to: Size, size: Size) -> List<u8> {
  match self {
    :file(file) => {
      bytes = file.read_exact(from, to - from)
        else fail error.other("the file changed as it was being sent")

      // The server would release just the start, since that's all that the checksum covers.
      if file.read_exact(size, 1) is not none {
        fail error.other("the file is still growing, or isn't an ordinary file")
      }

      bytes
    }

    :folder(tree) => {
      // Likewise, the last grid is held back if a file in an earlier one has changed.
      if to == size { tree.check_sizes() }
      tree.read(from, to)
    }
  }
}

// With no list, that's every piece and all the parity.
spec fn is_asked_for(only: Text?, manifest: Manifest, grid: GridNumber, part: Part) -> Bool {
  only is not some(list)
    or (part is :piece(cell) and ranges.names(list, manifest.piece_number(grid, cell)))
}

fn send_packets(edit link: Link, source: Source, manifest: Manifest, only: Text?) {
  // It sends the packets that were asked for, and no others.
  claim before Link.send(_, packet) {
    packet.manifest == manifest and is_asked_for(only, manifest, packet.grid, packet.part)
  }

  claim every grid: GridNumber {
    every part: Part {
      if succeeds and manifest.has(grid, part) and is_asked_for(only, manifest, grid, part) {
        was_sent(grid, part)
      }
    }
  }

  // It sends nothing if any word of the list is bad.
  claim before Link.send(_, _) {
    only is not some(list) or ranges.is_list(list, manifest.piece_count())
  }

  // Each has the file's bytes, or their parity, if nothing changes the file meanwhile.
  claim never uses files except [files.read]
  claim before Link.send(_, packet) {
    every contents: List<u8> {
      if source.holds(contents) and contents.size == manifest.size {
        is_payload(manifest, contents, packet.grid, packet.part, packet.payload)
      }
    }
  }

  // The start of a longer file is never passed off as the whole.
  claim before Link.send(_, _) {
    every contents: List<u8> {
      if source is :file(_) and source.holds(contents) { contents.size <= manifest.size }
    }
  }

  var wanted: List<Bool>? = none
  if only is some(list) {
    count = manifest.piece_count()
    listed = ranges.parse(list, count)
      else fail error.other("--only takes pieces from 0 to {count - 1}, as does --only-from")
    wanted = ranges.mark(listed, count)
  }

  grid_size = manifest.rows * manifest.columns * manifest.piece_size
  for grid in 0..manifest.grid_count() {
    start = grid * grid_size
    bytes = source.read(start, min(start + grid_size, manifest.size), manifest.size)

    // What was read is this grid's part of the file, so the packets that are cut from it are right.
    prove every contents: List<u8> {
      if source.holds(contents) and contents.size == manifest.size {
        cutting.is_cut_from(manifest, contents, grid, bytes)
      }
    }

    packets = cutting.grid_packets(manifest, grid, bytes)
    for at, packet in packets {
      invariant every earlier in packets[..at] {
        if is_asked_for(only, manifest, grid, earlier.part) { was_sent(grid, earlier.part) }
      }

      if wanted is not some(marks) or is_listed(packet, marks) { link.send(packet) }
    }
  }
}

spec fn was_sent(grid: GridNumber, part: Part) -> Bool {
  any Link.send(_, packet) returned _ { packet.grid == grid and packet.part == part }
}

fn describe(source: Source, options: Options) -> Manifest {
  Options { piece_size, rows, columns, .. } = options
  last_part = options.file.text().trim_suffix("/").split('/').last() else ""
  (name, length) = match source {
    :file(file) => ("{last_part}", file.size())
    :folder(tree) => ("{last_part}/", tree.outline.size)
  }

  if not is_name(name) {
    fail error.other(
      "a name is up to 200 letters, digits and ._+~- (a folder's 199), and can't begin with . or -"
    )
  }

  size = FileSize.of(length) else fail error.other("{name} is over 4 GiB")
  if not fits_in_max_grids(size, piece_size, rows, columns) {
    fail error.other("a file of this size needs larger pieces or grids")
  }

  Manifest { checksum: source.checksum(size), size, piece_size, rows, columns, name }
}

fn Source.checksum(self, size: Size) -> [u8; 32] {
  match self {
    :file(file) => {
      var hash = sha256.Sha256.new()
      file.read_with(max_bytes: size, chunk => hash.add(chunk))
      hash.digest()
    }

    :folder(tree) => tree.checksum()
  }
}

fn is_listed(packet: Packet, marks: [Bool]) -> Bool {
  :piece(cell) = packet.part else return false
  marks[packet.manifest.piece_number(packet.grid, cell)]
}

// The server can't ask a sender to slow down, so the sender keeps its own pace.
type Link { socket: net.Socket, rate: Rate, next_turn: MonotonicTime, sent: Int = 0 }

fn Link.send(edit self, packet: Packet) {
  claim if succeeds {
    any Udp.write(_, bytes) returned :sent { bytes == packet.encode() }
  }

  datagram = packet.encode()
  now = Clock.monotonic()
  if @next_turn - now >= 1ms { _ = tasks.sleep(@next_turn - now) }

  // After a stall, it catches up by only a short burst.
  @next_turn = max(@next_turn, now - 2ms) + 1us * (datagram.size * 8).ceil_div(@rate)

  // A refused write sends nothing. If the refusal was about an earlier packet, the next try works.
  for _ in 0..max_tries {
    match Udp.write(@socket, datagram) {
      :sent => {
        @sent += 1
        return
      }
      :refused => {}
      else => break
    }
  }

  fail error.other("a packet couldn't be sent")
}
