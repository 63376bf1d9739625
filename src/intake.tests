// These tests leave out the network and main, so that a simulation can try far more orders.
import sha256
import system { FakeDisk, FakeEnv, FakeLog }
import /share/cutting
import ./paths
import ./state { Forgetting }
import ./sweep { sweep_spools }

with Fs, Disk, FileInfo, FileControl = FakeDisk.new(), Env = FakeEnv {}, Log = FakeLog {}

// Three grids, each of two one-byte pieces.
const contents = "abcdef"

fn sample() -> Manifest {
  checksum = sha256.sha256(contents)
  Manifest { checksum, size: contents.size, piece_size: 1, rows: 1, columns: 2, name: "a" }
}

fn save_pieces(numbers: [Int]) {
  packets = numbers.map(number => {
    grid = number / 2
    copy cutting.grid_packets(sample(), grid, contents.bytes[2 * grid..][..2])[number % 2]
  })

  save_packets("data", sample(), packets)
}

fn forget() -> Forgetting {
  database.change(rules.no_caller(), (state, tx) => state.forget(edit tx, sample().id()))
}

// Returns the pieces that are saved as here, having checked them against the spool and the count.
fn held_pieces() -> List<Int> {
  state = database.state()
  id = sample().id()
  var held = List<Int>()
  for number in 0..contents.size {
    piece = Part.piece(Cell { row: 0, column: number % 2 })
    if state.arrivals(id, number / 2).has(piece) or state.transfers.get(id)?.phase == :checking {
      held.push(number)
    }
  }

  expect held.size == (state.transfers.get(id)?.held else 0)
  if state.transfers.get(id) is some(transfer) {
    spooled = io.read(paths.spool("data", transfer.spool_name))
    expect held.all(number => spooled[number] == contents[number])
  }

  held
}

test "a forget falls before, within or after a batch, and leaves no part of what it dropped" {
  batch: List<Int> = each([1, 2, 4], [1, 2, 3, 4, 5])
  delay = each(0s, 1ms)
  with saved_state.Store = database.open_in("data/store") {
    io.make_folders(paths.spool_folder("data"))
    save_pieces([0])
    (_, outcome) = simulate(
      only: [],
      () => tasks.all(() => {
        _ = tasks.sleep(delay)
        save_pieces(batch)
      }, forget),
    )

    // Piece 0 is gone, and the batch either began the transfer again or was dropped with it. If the
    // batch had completed the file, it was too late to forget.
    held = held_pieces()
    match outcome {
      :forgotten => expect held == batch or not database.state().transfers.has(sample().id())
      :busy => expect held.size == contents.size
      :unknown => expect false
    }

    save_pieces([0, 1, 2, 3, 4, 5])
    expect held_pieces().size == contents.size
    sweep_spools("data")
    expect io.list_names(paths.spool_folder("data")).size == 1
  }
}

test "a sweep never takes the spool of a transfer that's beginning" {
  with saved_state.Store = database.open_in("data/store") {
    io.make_folders(paths.spool_folder("data"))
    _ = simulate(only: [], () => tasks.all(() => save_pieces([0, 3]), () => sweep_spools("data")))
    expect held_pieces() == [0, 3]
  }
}

test "a sweep takes nothing from a spool that's being replaced" {
  with saved_state.Store = database.open_in("data/store") {
    io.make_folders(paths.spool_folder("data"))
    save_pieces([0])

    // This leaves it too long, as a sync that fails does.
    spooled = io.open_to_write(paths.spool("data", database.state().spool_names().keys()[0]))
    spooled.resize(spooled.size() + 1)
    spooled.close()

    _ = simulate(only: [], () => tasks.all(() => save_pieces([3]), () => sweep_spools("data")))
    expect held_pieces() == [0, 3] and io.list_names(paths.spool_folder("data")).size == 1
  }
}
