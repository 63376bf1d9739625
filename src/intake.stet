// The outside port. One task only receives, so that the socket is emptied while the disk is busy.
// Another takes all that has arrived as a batch, writes it, repairs what it can, and saves that.
import error
import net
import queue
import tasks
import server/rules
import /share/manifest { GridNumber, Manifest }
import /share/packet { Packet }
import ./arrivals { Arrivals }
import ./spool { Spool }
import ./state { database, Progress, Transfer }

const max_waiting_packets = 16_384

// Returns when it's canceled, or if the socket fails.
pub fn run(socket: net.Socket, data: Path) {
  queue.Queue<Packet>.new(max_waiting_packets).with_handle(waiting => {
    tasks.cancel_when(
      () => while next_packet(socket) is some(packet) and queue.put(waiting, packet) {},
      () => while queue.pop_many(waiting, max_waiting_packets) is :ok(batch) {
        save_batch(data, batch)
      },
    )
  })
}

fn next_packet(socket: net.Socket) -> Packet? {
  loop {
    var datagram = List<u8>()
    match Udp.receive(socket, edit datagram, packet.max_datagram_size) {
      :ok(_, _) => if packet.decode(datagram) is some(decoded) { return decoded }
      :refused | :timed_out => {}
      :closed | :canceled | :malformed => return none
    }
  }
}

// Packets that can't be saved are as good as lost on the link, and will be on the operator's list.
fn save_batch(data: Path, batch: [Packet]) {
  for manifest, packets in batch.group_by(packet => packet.manifest) {
    save_packets(data, manifest, packets) catch e {
      Log.line("dropped {packets.size} packets of {manifest.id()}: {e}")
    }
  }
}

fn save_packets(data: Path, manifest: Manifest, packets: [Packet]) {
  id = manifest.id()
  transfer = find_or_begin(manifest)

  // An id is short, so a sender could find two manifests that share one.
  if transfer.manifest != manifest { return }
  if transfer.phase != :receiving { return }

  file = spool.open(data, transfer.spool_name, manifest)
  var progress = Progress {}
  for grid, grid_packets in packets.group_by(packet => packet.grid) {
    before = database.state().arrivals(id, grid)
    var arrivals = before
    write_new(file, grid_packets, edit arrivals)
    if arrivals != before {
      progress.rebuilt += repair(file, manifest, grid, edit arrivals)
      progress.grids[grid] = arrivals
    }

    if not tasks.yield_now() { return }
  }

  if progress.grids.is_empty() { return }

  // The bytes have to be durable before the state says that they're here.
  file.sync()
  database.change(rules.no_caller(), (state, tx) => state.record(edit tx, id, progress))
}

fn find_or_begin(manifest: Manifest) -> Transfer {
  saved = database.state()
  id = manifest.id()
  if not saved.needs_spool(id) and saved.transfers.get(id) is some(transfer) { return transfer }
  database.change(rules.no_caller(), (state, tx) => state.begin(edit tx, manifest))
    else fail error.other("too many transfers are unfinished")
}

// The first copy of a packet is the one that's kept.
fn write_new(spool: Spool, packets: [Packet], edit arrivals: Arrivals) {
  for packet in packets {
    if not arrivals.has(packet.part) {
      spool.write(packet.grid, packet.part, packet.payload)
      arrivals.add(packet.part)
    }
  }
}

// Returns how many pieces were rebuilt.
fn repair(spool: Spool, manifest: Manifest, grid: GridNumber, edit arrivals: Arrivals) -> Size {
  var losses = arrivals.losses(manifest, grid)
  repairs = losses.repair()
  for each_repair in repairs {
    spool.rebuild(grid, each_repair)
    arrivals.add(:piece(each_repair.cell))
  }

  repairs.size
}
