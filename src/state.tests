import /share/grid { Cell, Part }

test "the oldest released transfers are forgotten, and never an unfinished one" {
  manifest = Manifest { checksum: [0; 32], size: 1, piece_size: 1, rows: 1, columns: 1, name: "a" }
  var state = State {}
  phases: List<(Text, Phase)> = [
    ("e", :receiving),
    ("d", :checking),
    ("c", :released),
    ("b", :released),
    ("a", :released),
  ]
  for second, (id, phase) in phases {
    began = Moment.from_seconds(second)
    state.transfers.put(id, Transfer { manifest, spool_name: id, began, phase })
  }

  state.keep_newest_ended(3)
  expect state.transfers.size() == 5
  state.keep_newest_ended(2)
  expect state.transfers.all().keys() == ["a", "b", "d", "e"]
  var tx = saved_state.fake_tx("", Moment.from_seconds(5))
  expect state.forget(edit tx, "d") == :busy
}

fn one_piece(name: Str) -> Manifest {
  Manifest { checksum: [0; 32], size: 1, piece_size: 1, rows: 1, columns: 1, name }
}

fn State.put_transfer(edit self, id: Str, began_second: Int, phase: Phase) {
  began = Moment.from_seconds(began_second)
  @transfers.put(id, Transfer { manifest: one_piece("a"), spool_name: id, began, phase, held: 1 })
}

fn State.release(edit self, id: Str, began_second: Int) {
  var tx = saved_state.fake_tx("", Moment.from_seconds(20_000))
  @put_transfer(id, began_second, :checking)
  @settle(edit tx, id, :released)
}

// Each id is the second at which its transfer began. The number is NOTES.md's, and not the code's.
fn with_10_000_released() -> State {
  var state = State {}
  for second in 1..10_000 { state.put_transfer("{second}", second, :released) }
  state.release("10000", 10_000)
  state
}

test "10,000 released transfers are remembered, and the next one displaces the oldest" {
  var state = with_10_000_released()
  expect state.transfers.size() == 10_000
  state.release("10001", 10_001)
  expect state.transfers.size() == 10_000 and not state.transfers.has("1")
  expect state.transfers.get(each("2", "10001"))?.phase == :released
}

test "a transfer that began before all of those displaces none, and is remembered until the next" {
  var state = with_10_000_released()
  state.release("0", 0)
  expect state.transfers.has("0") and state.transfers.has("1")
  state.release("10001", 10_001)
  expect state.transfers.size() == 10_000 and state.transfers.has("2")
}

fn State.refuse(edit self, id: Str, began_second: Int) {
  var tx = saved_state.fake_tx("", Moment.from_seconds(20_000))
  @put_transfer(id, began_second, :checking)
  @settle(edit tx, id, :refused(:bad_line(0)))
}

test "a refused transfer is among the 10,000, and is displaced in its turn" {
  var state = with_10_000_released()
  state.refuse("bad", 1)
  expect state.transfers.size() == 10_001 and state.transfers.get("bad")?.phase == :refused
  state.refuse("10001", 10_001)
  expect state.transfers.size() == 10_000 and not state.transfers.has("bad")
  expect not state.transfers.has("1") and state.transfers.has("2")
}

test "100 transfers may be unfinished, however many are released or waiting" {
  var state = State {}, tx = saved_state.fake_tx("", Moment.from_seconds(1))
  state.release("done", 0)
  state.refuse("bad", 0)
  state.put_transfer("waiting", 0, :checking)
  state.put_transfer("failed", 0, :checking)
  state.note_failed_try(edit tx, "failed")
  for number in 2..=100 {
    expect state.begin(edit tx, one_piece("{number}")) is not none
  }

  expect state.begin(edit tx, one_piece("101")) is none
  expect state.begin(edit tx, one_piece("100")) is not none
}

test "a failed try counts only for the check that it was part of" {
  var state = State {}, tx = saved_state.fake_tx("", Moment.from_seconds(1))
  state.put_transfer("a", 0, :checking)
  state.note_failed_try(edit tx, "a")
  state.settle(edit tx, "a", :rejected)
  state.note_failed_try(edit tx, "a")

  var arrivals = Arrivals()
  arrivals.add(first_cell)
  state.record(edit tx, "a", Progress { grids: Map.of_pairs([(0, arrivals)]) })
  expect state.forget(edit tx, "a") == :busy
}

const first_cell = Part.piece(Cell { row: 0, column: 0 })

// Returns the rule that a change breaks, if it's made to a transfer with one of its two pieces.
fn broken_by(phase: Phase, change: fn(edit State, edit Transfer)) -> Text {
  var transfer = Transfer {
    manifest: Manifest { ..one_piece("a"), size: 2, columns: 2 },
    spool_name: "one",
    began: Moment.from_seconds(0),
    phase,
    held: if phase == :receiving { 1 } else { 2 },
  }

  var before = State {}, arrivals = Arrivals()
  arrivals.add(first_cell)
  before.transfers.put("a", transfer)
  if phase == :receiving { before.grids.put(("a", 0), arrivals) }

  var after = copy before, tx = saved_state.fake_tx("", Moment.from_seconds(1))
  change(edit after, edit transfer)
  if after.transfers.has("a") { after.transfers.put("a", transfer) }
  saved_state.run_rules(before, after, edit tx)
  tx.broken_rule?.text() else "none"
}

test "the store refuses a change that breaks a rule" {
  expect broken_by(:receiving, (_, row) => row.rebuilt = 1) == "none"
  expect broken_by(:receiving, (_, row) => row.held = 2).contains("lacks a piece")
  expect broken_by(:receiving, (_, row) => row.manifest.checksum[0] = 1).contains("manifest")
  expect broken_by(:receiving, (_, row) => row.spool_name = "two").contains("spool")
  expect broken_by(:checking, (_, row) => row.spool_name = "two").contains("spool")
  expect broken_by(:released, (_, row) => row.phase = :checking).contains("is checked")
  expect broken_by(:refused, (_, row) => row.phase = :released).contains("is checked")
  expect broken_by(:released, (_, row) => row.phase = :refused).contains("is checked")
  expect broken_by(:checking, (state, _) => _ = state.transfers.remove("a")).contains("has failed")
  expect broken_by(:receiving, (_, row) => row = Transfer { ..row, phase: :released, held: 2 })
    .contains("is checked")

  expect broken_by(:receiving, (state, _) => _ = state.grids.put(("a", 0), Arrivals()))
    .contains("packet stays")
  expect broken_by(:receiving, (state, _) => _ = state.grids.remove(("a", 0)))
    .contains("packet stays")
}

type Standing = unknown | partial | waiting | failed | ended
type Event = first_packet | last_packet | failed_try | wrong_checksum | release | forget
type Slot = Int where 0 <= it < 4
type Events = List<(Slot, Event)> where it.size <= 40

// The numbers are README.md's, and not the code's.
test "whatever has happened, a transfer may begin just if 100 aren't unfinished, nor 10,000 waiting" (
  events: Events,
) {
  set_time_limit(120s)
  others_waiting = each(0, 9_998)
  var state = State {}, tx = saved_state.fake_tx("", Moment.from_seconds(1))
  for number in 0..98 { state.put_transfer("partial {number}", 0, :receiving) }
  for number in 0..others_waiting { state.put_transfer("waiting {number}", 0, :checking) }

  var standings = List.filled(4, Standing.unknown), whole = Arrivals()
  whole.add(first_cell)
  for (slot, event) in events {
    manifest = one_piece("{slot}")
    id = manifest.id()
    has_room = 98 + standings.count(it => it is :partial | :failed) < 100
      and others_waiting + standings.count(it => it == :waiting) < 10_000

    match (standings[slot], event) {
      (:unknown, :first_packet | :last_packet) => {
        expect (state.begin(edit tx, manifest) is not none) == has_room
        if has_room { standings[slot] = :partial }
      }
      (_, :first_packet) => expect state.begin(edit tx, manifest) is not none
      (:waiting | :failed, :failed_try) => {
        state.note_failed_try(edit tx, id)
        standings[slot] = :failed
      }
      (:waiting | :failed, :wrong_checksum) => {
        state.settle(edit tx, id, :rejected)
        standings[slot] = :partial
      }
      (:waiting | :failed, :release) => {
        state.settle(edit tx, id, :released)
        standings[slot] = :ended
      }
      (:partial | :failed | :ended, :forget) => {
        expect state.forget(edit tx, id) == :forgotten
        standings[slot] = :unknown
      }
      else => {}
    }

    if standings[slot] == :partial and event == :last_packet {
      state.record(edit tx, id, Progress { grids: Map.of_pairs([(0, whole)]) })
      standings[slot] = :waiting
    }
  }

  // The sweep takes the spool of none that has yet to be released.
  expect state.spool_names().size
    == 98 + others_waiting + standings.count(it => it is :partial | :waiting | :failed)
}
