// The outside port. One task only receives, so that the socket is emptied while the disk is busy.
// Another takes all that has arrived as a batch, writes it, repairs what it can, and saves that.
import error
import io
import net
import queue
import sockets { Datagrams }
import tasks
import server/rules
import server/saved_state
import /share/grid { Cell, Part }
import /share/manifest { GridNumber, Manifest }
import /share/packet { Packet }
import /share/payloads { is_payload }
import ./arrivals { Arrivals }
import ./spool { Spool, reads_are_from }
import ./state { database, Progress, Transfer }

const max_unsaved_packets = 16_384
const socket_buffer_size = 32 << 20

// Keeps a flood of bad packets from flooding the log too.
type Warnings { last: MonotonicTime? = none }

fn Warnings.log(edit self, line: LogLine) {
  now = Clock.monotonic()
  if @last is some(last) and now - last < 1m { return }
  @last = now
  Log.line("{line} (logged at most once a minute)")
}

// Returns when it's canceled, or if the socket fails.
pub fn run(socket: net.Socket, data: Path) {
  // Nothing can slow the sender down, so a burst has to wait here. The system may allow less.
  if Datagrams.set_option(socket, :receive_buffer, :number(socket_buffer_size)) is :failed(_) {
    Log.line("couldn't enlarge the outside socket's buffer, so more packets may be lost")
  }

  queue.Queue<Packet>.new(max_unsaved_packets).with_handle(unsaved => {
    tasks.cancel_when(
      () => {
        var warnings = Warnings {}
        while next_packet(socket, edit warnings) is some(packet) and queue.put(unsaved, packet) {}
      },
      () => {
        var drops = Warnings {}, clashes = Warnings {}
        while queue.pop_many(unsaved, max_unsaved_packets) is :ok(batch) {
          save_batch(data, batch, edit drops, edit clashes)
        }
      },
    )
  })
}

fn next_packet(socket: net.Socket, edit warnings: Warnings) -> Packet? {
  loop {
    var datagram = List<u8>()
    match Udp.receive(socket, edit datagram, packet.max_datagram_size) {
      :ok(_, _) => {
        if packet.decode(datagram) is some(decoded) { return decoded }
        warnings.log("ignored a datagram that's damaged, or isn't a packet")
      }
      :refused | :timed_out => {}
      :closed | :canceled | :malformed => return none
    }
  }
}

// An id is short, so a sender could find two manifests that share one.
data IdTaken { holder: Text }

// Packets that can't be saved are as good as lost on the link. If their transfer has begun, its
// list makes up for them. If it couldn't begin, as when there's no room or its id is taken, it has
// no list, and only the log can tell an operator to send it again.
fn save_batch(data: Path, batch: [Packet], edit drops: Warnings, edit clashes: Warnings) {
  for manifest, packets in batch.group_by(packet => packet.manifest) {
    tasks.isolated(() => save_packets(data, manifest, packets)) catch e {
      id = manifest.id()
      match e {
        IdTaken(taken) =>
          clashes.log("ignored {manifest.name}, since {taken.holder} has its id {id}")
        else => drops.log("dropped packets of {id} {manifest.name}: {e}")
      }
    }

    if not tasks.yield_now() { return }
  }
}

fn save_packets(data: Path, manifest: Manifest, packets: [Packet]) {
  require packets.all(packet => packet.manifest == manifest)

  // Packets go only into their own transfer's spool, and only while that's receiving.
  claim before spool.open(_, name, layout) {
    last find_or_begin returned found
      and found.manifest == manifest
      and found.phase == :receiving
      and name == found.spool_name
      and layout == manifest
  }

  // Nothing is recorded as here until all that was written has been synced.
  claim before saved_state.Database.change(_, _, _) {
    io.File.write_at never failed and after io.File.write_at returned _ { io.File.sync returned _ }
  }

  id = manifest.id()
  transfer = find_or_begin(manifest)
  if transfer.manifest != manifest { fail IdTaken { holder: transfer.manifest.name } }
  if transfer.phase != :receiving { return }

  file = spool.open(data, transfer.spool_name, manifest)
  var progress = Progress {}
  for grid, grid_packets in packets.group_by(packet => packet.grid) {
    prove every packet in grid_packets { packets.has(packet) and packet.grid == grid }
    before = database.state().arrivals(id, grid)
    var arrivals = before
    write_new(file, grid, grid_packets, edit arrivals)
    if arrivals != before {
      progress.rebuilt += repair(file, grid, edit arrivals)
      progress.grids[grid] = arrivals
    }

    if not tasks.yield_now() { return }
  }

  if progress.grids.is_empty() { return }

  // The bytes have to be durable before the state says that they're here.
  file.sync()
  database.change(rules.no_caller(), (state, tx) => state.record(edit tx, id, progress))
}

fn find_or_begin(manifest: Manifest) -> Transfer {
  saved = database.state()
  id = manifest.id()
  if saved.transfers.get(id) is some(transfer) {
    if transfer.manifest != manifest or not saved.needs_spool(id) { return transfer }
  }

  database.change(rules.no_caller(), (state, tx) => state.begin(edit tx, manifest))
    else fail error.other("too many transfers are unfinished, or are waiting for release")
}

// The first copy of a packet is the one that's kept.
fn write_new(spool: Spool, grid: GridNumber, packets: [Packet], edit arrivals: Arrivals) {
  proved require every packet in packets {
    packet.manifest == spool.manifest and packet.grid == grid
  }

  // Nothing that's here is written again, whether it came in this batch or an earlier one.
  claim before Spool.write(_, _, part, _) {
    not (old arrivals).has(part) and Spool.write(part: part) never called
  }

  // What's written is a packet's payload, in that packet's place.
  claim before Spool.write(_, in_grid, part, bytes) {
    any packet in packets {
      packet.grid == in_grid and packet.part == part and packet.payload == bytes
    }
  }

  // A part counts as here just if it was already, or has now been written. No packet is skipped.
  claim every part: Part {
    arrivals.has(part) == ((old arrivals).has(part) or Spool.write(part: part) returned _)
  }

  claim if succeeds {
    io.File.write_at never failed and every packet in packets { arrivals.has(packet.part) }
  }

  for packet in packets {
    if not arrivals.has(packet.part) {
      spool.write(grid, packet.part, packet.payload)
      arrivals.add(packet.part)
    }
  }
}

// Returns how many pieces were rebuilt.
fn repair(spool: Spool, grid: GridNumber, edit arrivals: Arrivals) -> Size {
  // It reads only what's here or already rebuilt, and writes over nothing that's here.
  claim before Spool.read(_, in_grid, part) {
    in_grid == grid and ((old arrivals).has(part) or Spool.write(part: part) returned _)
  }

  claim before Spool.write(_, in_grid, part, _) { in_grid == grid and not (old arrivals).has(part) }
  claim every part: Part {
    arrivals.has(part) == ((old arrivals).has(part) or Spool.write(part: part) returned _)
  }

  // What it writes is what was sent, if what it has read is.
  claim before Spool.write(_, _, part, bytes) {
    every file: List<u8> {
      if reads_are_from(spool.manifest, file) {
        is_payload(spool.manifest, file, grid, part, bytes)
      }
    }
  }

  claim if succeeds { io.File.write_at never failed }

  // Afterward, no row or column can restore anything more.
  claim if succeeds { arrivals.is_past_repair(spool.manifest, grid) }

  var losses = arrivals.losses(spool.manifest, grid)
  repairs = losses.repair()
  for done, each_repair in repairs {
    invariant every part: Part {
      arrivals.has(part) == ((old arrivals).has(part) or Spool.write(part: part) returned _)
    }

    invariant every part: Part {
      arrivals.has(part)
        == ((old arrivals).has(part) or any at in 0..done { part == :piece(repairs[at].cell) })
    }

    piece = Part.piece(each_repair.cell)
    spool.write(grid, piece, spool.rebuild(grid, each_repair))
    arrivals.add(piece)
  }

  prove every cell: Cell {
    arrivals.lacks(spool.manifest, grid, cell) == losses.lost.keys().has(cell)
  }

  repairs.size
}
