// What the server has saved about each transfer, and the ways in which that changes.
import server/jobs
import server/saved_state { Tx }
import server/store
import /share/manifest { GridNumber, Manifest }
import /share/packing { Flaw }
import ./arrivals { Arrivals }

// These count transfers, in the three kinds that `TransferIndexes` gives.
pub const max_unfinished = 100
const max_waiting = 10_000
const max_ended = 10_000

// A transfer is `checking` from when it has every piece until its checksum has been compared.
// A folder is `refused` if that matched, but its form breaks the rules.
pub type Phase = receiving | checking | released | refused
pub type Verdict = released | rejected | refused(Flaw)

pub data Transfer {
  manifest: Manifest,
  spool_name: Text,
  began: Moment,
  phase: Phase = :receiving,
  held: Size = 0,            // how many of the file's pieces are here
  rebuilt: Size = 0,         // how many of those came from parity
  rejections: Size = 0,      // how often it had every piece, and then failed its check
  has_failed: Bool = false,  // whether a try to release it has failed, since it began `checking`
}

// Each has a limit of its own. Their names are part of the saved layout.
pub data TransferIndexes {
  unfinished: store.Index<Moment>,  // those that may need an operator
  waiting: store.Index<Moment>,     // those that need only their turn to be released
  released: store.Index<Moment>,    // those that have ended, whether released or refused
}

pub TransferIndexes is store.Indexes<Text, Transfer> {
  fn add_keys(edit self, _id: Text, transfer: Transfer) {
    match transfer.phase {
      :checking if not transfer.has_failed => @waiting.add(transfer.began)
      :receiving | :checking => @unfinished.add(transfer.began)
      :released | :refused => @released.add(transfer.began)
    }
  }
}

// What one batch of packets did for a transfer.
pub data Progress { grids: Map<GridNumber, Arrivals> = Map(), rebuilt: Size = 0 }

pub type State {
  pub readonly transfers: store.Table<Text, Transfer, store.InMemory, TransferIndexes> =
    store.Table(),
  grids: store.Table<(Text, Int), Arrivals> = store.Table(),  // A grid has no row until it's used.
}

pub State is store.Tables

pub const database = saved_state.Database<State>.new()

pub State is saved_state.Stored {
  keeps_jobs = true

  fn rules(before: State, after: State, edit tx: Tx) {
    counts_match = after.transfers.all_changes(before.transfers, (_, _, transfer) => {
      transfer is not some(row)
        or (row.phase == :receiving) == (row.held < row.manifest.piece_count())
    })

    tx.guard_rule("a transfer is receiving for just as long as it lacks a piece", counts_match)

    is_same_file = after.transfers.all_changes(before.transfers, (_, was, now) => {
      was is not some(old_row) or now is not some(row) or row.manifest == old_row.manifest
    })

    kept_same_file = tx.keeps_rule("a transfer's manifest never changes", is_same_file)
    proved require kept_same_file

    is_in_order = after.transfers.all_changes(before.transfers, (_, was, now) => {
      may_follow(was?.phase, now?.phase)
    })

    kept_in_order = tx.keeps_rule("a transfer is checked before it's released", is_in_order)
    proved require kept_in_order

    waits_for_a_try = after.transfers.all_changes(before.transfers, (_, was, now) => {
      was is not some(old_row)
        or old_row.phase != :checking
        or old_row.has_failed
        or now is not none
    })

    kept_waiting = tx.keeps_rule("a check isn't dropped until a try has failed", waits_for_a_try)
    proved require kept_waiting

    has_same_spool = after.transfers.all_changes(before.transfers, (id, was, now) => {
      was is not some(old_row)
        or now is not some(row)
        or row.spool_name == old_row.spool_name
        or (old_row.phase == :receiving and before.grids.count_under(id) == 0)
    })

    kept_same_spool = tx.keeps_rule("a spool with saved packets isn't replaced", has_same_spool)
    proved require kept_same_spool

    loses_nothing = after.grids.all_changes(before.grids, (key, was, now) => match (was, now) {
      (none, _) => true
      (some(earlier), some(arrivals)) => arrivals.has_all(earlier)
      (some(_), none) => after.transfers.get(key.0)?.phase != :receiving
    })

    tx.guard_rule("a saved packet stays for as long as its transfer is receiving", loses_nothing)
  }
}

// A transfer that isn't known has no phase.
fn may_follow(was: Phase?, now: Phase?) -> Bool {
  match (was, now) {
    (none, some(:receiving)) => true
    (some(:receiving), some(:checking) | none) => true
    (some(:checking), some(:released | :refused | :receiving) | none) => true
    (some(:released | :refused), none) => true
    else => was == now
  }
}

// Each job holds the id of a transfer that's `checking`.
pub data Releases {}
pub Releases is jobs.Queue { name = "releases" }

pub fn State.arrivals(self, id: Str, grid: GridNumber) -> Arrivals {
  @grids.get((id, grid)) else Arrivals()
}

// A disk may never save what's written to a file whose first sync failed. So until some of a
// transfer's packets have been saved, each batch starts a new spool.
pub fn State.needs_spool(self, id: Str) -> Bool {
  transfer = @transfers.get(id) else return true
  transfer.phase == :receiving and @grids.count_under(id) == 0
}

// Adds the transfer if it's new, and returns none if there's no room for it. Nothing is dropped to
// make room, since a stranger's packets could then wipe out real work.
pub fn State.begin(edit self, edit tx: Tx, manifest: Manifest) -> Transfer? {
  id = manifest.id()
  if not @transfers.has(id) {
    if @transfers.all_by(it => it.unfinished).count() >= max_unfinished { return none }
    if @transfers.all_by(it => it.waiting).count() >= max_waiting { return none }
    @transfers.insert(id, Transfer { manifest, spool_name: tx.new_id(), began: tx.now })
  } else if @needs_spool(id) {
    _ = @transfers.update(id, transfer => { transfer.spool_name = tx.new_id() })
  }

  @transfers.get(id)
}

pub fn State.record(edit self, edit tx: Tx, id: Str, progress: Progress) {
  // An operator may have forgotten the transfer since the batch began.
  var transfer = @transfers.get(id) else return
  if transfer.phase != :receiving { panic("only the intake ends a transfer's receiving") }

  for grid, arrivals in progress.grids {
    transfer.held += arrivals.piece_count() - @arrivals(id, grid).piece_count()
    @grids.put((id, grid), arrivals)
  }

  transfer.rebuilt += progress.rebuilt
  if transfer.held == transfer.manifest.piece_count() {
    transfer.phase = :checking
    _ = @grids.remove_range(:under(id))
    Releases {}.add(edit tx, id, id)
  }

  @transfers.put(id, transfer)
}

pub fn State.settle(edit self, edit tx: Tx, id: Str, verdict: Verdict) {
  var transfer = @transfers.get(id) else panic("a transfer is kept while it's being checked")
  if transfer.phase != :checking { panic("a transfer is settled once for each check") }
  transfer.has_failed = false

  match verdict {
    :released => {
      @make_room_to_remember(transfer.began)
      transfer.phase = :released
      tx.log_after_commit("released {id} {transfer.manifest.name}")
    }

    :refused(flaw) => {
      @make_room_to_remember(transfer.began)
      transfer.phase = :refused
      tx.log_after_commit("refused {id} {transfer.manifest.name}: {flaw}")
    }

    // Nothing shows which piece is wrong, so all of them have to be sent again.
    :rejected => {
      transfer = Transfer {
        ..transfer,
        phase: :receiving,
        held: 0,
        rebuilt: 0,
        rejections: transfer.rejections + 1,
      }

      tx.log_after_commit(
        "{id} {transfer.manifest.name} failed its check, and has to be sent again"
      )
    }
  }

  @transfers.put(id, transfer)
}

// The queue counts failed tries too, but can't save that on a full disk.
pub fn State.note_failed_try(edit self, edit tx: Tx, id: Str) {
  tx.allow_when_full()
  if @transfers.get(id) is some(transfer) and transfer.phase == :checking {
    @transfers.put(id, Transfer { ..transfer, has_failed: true })
  }
}

// One that's too old for a place is kept as an extra, since its late packets may yet come.
fn State.make_room_to_remember(edit self, began: Moment) {
  newer = @transfers.all_by(it => it.released).from(began).count()
  @keep_newest_ended(if newer < max_ended { max_ended - 1 } else { max_ended })
}

// A transfer that has ended is remembered so that its late packets don't begin it again.
fn State.keep_newest_ended(edit self, count: Size) {
  excess = max(@transfers.all_by(it => it.released).count() - count, 0)
  for id in @transfers.all_by(it => it.released).limit(excess).keys() { @transfers.remove(id) }
}

pub type Forgetting = forgotten | unknown | busy

pub fn State.forget(edit self, edit tx: Tx, id: Str) -> Forgetting {
  claim result == match (old @transfers).row(id) {
    none => :unknown
    some(row) => if row.phase == :checking and not row.has_failed { :busy } else { :forgotten }
  }

  claim if result == :forgotten { @transfers.row(id) is none }

  transfer = @transfers.get(id) else return :unknown
  if transfer.phase == :checking {
    if not transfer.has_failed { return :busy }
    Releases {}.remove_for(edit tx, id)
  }

  tx.allow_when_full()
  @transfers.remove(id)
  _ = @grids.remove_range(:under(id))
  :forgotten
}

// A sweep looks up every spool in this.
pub fn State.spool_names(self) -> Set<Text> {
  unfinished = @transfers.all_by(it => it.unfinished).map(row => row.value().spool_name)
  waiting = @transfers.all_by(it => it.waiting).map(row => row.value().spool_name)
  Set.of(unfinished + waiting)
}
