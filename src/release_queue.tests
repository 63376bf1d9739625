import codec
import file_details
import io
import sha256
import system { FakeDisk, FakeEnv, FakeLog }
import server/saved_state
import /share/grid { Cell }
import /share/manifest { Manifest }
import ./arrivals { Arrivals }
import ./paths
import ./state { Progress }
import ./sweep { sweep_staged_copies }

with Fs, Disk, FileInfo, FileControl = FakeDisk.new(), Env = FakeEnv {}, Log = FakeLog {}

fn one_piece() -> Manifest {
  checksum = sha256.sha256("abc")
  Manifest { checksum, size: 3, piece_size: 1000, rows: 4, columns: 4, name: "a.iso" }
}

fn folder_of_one_piece() -> Path { "data/released/{codec.hex(one_piece().checksum)}" }

fn is_released() -> Bool { Fs.files.has("{folder_of_one_piece().display()}/a.iso") }

// Does what the intake would, so that the transfer is `checking`.
fn receive_one_piece() {
  transfer = database.change(rules.no_caller(), (state, tx) => state.begin(edit tx, one_piece()))
    else panic("there's room")
  Fs.files["data/spool/{transfer.spool_name}"] = copy "abc".bytes
  var arrivals = Arrivals()
  arrivals.add(:piece(Cell { row: 0, column: 0 }))
  progress = Progress { grids: Map.of_pairs([(0, arrivals)]) }
  database.change(
    rules.no_caller(),
    (state, tx) => state.record(edit tx, one_piece().id(), progress),
  )
}

fn run_briefly() { _ = tasks.within(500ms, () => run("data", :owner)) }

fn begin_blocked_release() {
  for folder in paths.folders_to_make("data") { io.make_folders(folder) }
  io.save(folder_of_one_piece(), "in the way")
  receive_one_piece()
}

test "a transfer can't be forgotten until a try has failed" {
  with saved_state.Store = database.open_in("data/store") {
    begin_blocked_release()
    expect forget(one_piece().id()) == :busy
    run_briefly()
    expect forget(one_piece().id()) == :forgotten
    expect database.jobs().count(Releases {}) == 0
  }
}

test "a try that failed under an older build counts too" {
  with saved_state.Store = database.open_in("data/store") {
    begin_blocked_release()
    _ = tasks.within(500ms, () => {
      Releases {}.run_calls(database, :exact, _ => { fail error.other("no room") }, job_options)
    })

    // The next try isn't due yet.
    _ = tasks.within(100ms, () => run("data", :owner))
    expect not Log.lines.any(line => line.contains("couldn't release"))
    expect forget(one_piece().id()) == :forgotten
  }
}

test "a forget at any point in a try is refused, or else nothing is released after it" {
  delay = each(0ms, 1ms, 3ms, 10ms, 30ms, 100ms)
  with saved_state.Store = database.open_in("data/store") {
    begin_blocked_release()
    run_briefly()
    io.remove(folder_of_one_piece())
    _ = tasks.sleep(1s)

    (_, (outcome, was_released)) = simulate(only: [], () => tasks.all(run_briefly, () => {
      _ = tasks.sleep(delay)
      (forget(one_piece().id()), is_released())
    }))

    run_briefly()
    expect is_released() == (was_released or outcome == :busy)
    expect database.state().transfers.has(one_piece().id()) == (outcome == :busy)
  }
}

test "two forgets at once don't take each other for a try" {
  with saved_state.Store = database.open_in("data/store") {
    begin_blocked_release()
    run_briefly()
    outcomes = simulate(only: [], () => tasks.map_index(2, _ => forget(one_piece().id())))
    expect outcomes.has(:forgotten) and outcomes.has(:unknown)
  }
}

test "a sweep takes the stray copies that it can, and not one that's in use" {
  with saved_state.Store = database.open_in("data/store") {
    begin_blocked_release()
    in_use = database.state().spool_names().keys()[0]
    for name in [".snapshot/hourly", "stray", "tree/a/b", "{in_use}/a"] {
      Fs.files["data/staging/{name}"] = []
    }

    file_details.chmod("data/staging/.snapshot", 0o500)
    sweep_staged_copies("data")
    expect io.list_names("data/staging") == [".snapshot", in_use]
  }
}
