// What the server has saved about each transfer, and the ways in which that changes.
import server/jobs
import server/saved_state { Tx }
import server/store
import /share/manifest { GridNumber, Manifest }
import ./arrivals { Arrivals }

pub const max_unfinished = 100
const max_released = 10_000

// A transfer is `checking` from when it has every piece until its checksum has been compared.
pub type Phase = receiving | checking | released
pub type Verdict = released | rejected

pub data Transfer {
  manifest: Manifest,
  spool_name: Text,
  began: Moment,
  phase: Phase = :receiving,
  held: Size = 0,        // how many of the file's pieces are here
  rebuilt: Size = 0,     // how many of those came from parity
  rejections: Size = 0,  // how often it had every piece, and then failed its check
}

pub data TransferIndexes { unfinished: store.Index<Moment>, released: store.Index<Moment> }

pub TransferIndexes is store.Indexes<Text, Transfer> {
  fn add_keys(edit self, _id: Text, transfer: Transfer) {
    match transfer.phase {
      :receiving | :checking => @unfinished.add(transfer.began)
      :released => @released.add(transfer.began)
    }
  }
}

// What one batch of packets did for a transfer.
pub data Progress { grids: Map<GridNumber, Arrivals> = Map(), rebuilt: Size = 0 }

pub type State {
  pub readonly transfers: store.Table<Text, Transfer, store.InMemory, TransferIndexes> =
    store.Table(),
  grids: store.Table<(Text, Int), Arrivals> = store.Table(),  // A grid has no row until it's used.
}

pub State is store.Tables

pub const database = saved_state.Database<State>.new()

pub State is saved_state.Stored {
  keeps_jobs = true

  fn rules(before: State, after: State, edit tx: Tx) {
    counts_match = after.transfers.all_changes(before.transfers, (_, _, transfer) => {
      transfer is not some(row)
        or (row.phase == :receiving) == (row.held < row.manifest.piece_count())
    })

    tx.guard_rule("a transfer is receiving for just as long as it lacks a piece", counts_match)
  }
}

// Each job holds the id of a transfer that's `checking`.
pub data Releases {}
pub Releases is jobs.Queue { name = "releases" }

pub fn State.arrivals(self, id: Str, grid: GridNumber) -> Arrivals {
  @grids.get((id, grid)) else Arrivals()
}

// Returns the numbers of the pieces to resend for one grid, in rising order.
pub fn State.resend_list(self, id: Str, manifest: Manifest, grid: GridNumber) -> List<Int> {
  cells = @arrivals(id, grid).losses(manifest, grid).resend_list()
  cells.map(cell => manifest.piece_number(grid, cell))
}

// A disk may never save what's written to a file whose first sync failed. So until some of a
// transfer's packets have been saved, each batch starts a new spool.
pub fn State.needs_spool(self, id: Str) -> Bool {
  transfer = @transfers.get(id) else return true
  transfer.phase == :receiving and @grids.count_under(id) == 0
}

// Adds the transfer if it's new, and returns none if there's no room for it. Nothing is dropped to
// make room, since a stranger's packets could then wipe out real work.
pub fn State.begin(edit self, edit tx: Tx, manifest: Manifest) -> Transfer? {
  id = manifest.id()
  if not @transfers.has(id) {
    if @transfers.all_by(it => it.unfinished).count() >= max_unfinished { return none }
    @transfers.insert(id, Transfer { manifest, spool_name: tx.new_id(), began: tx.now })
  } else if @needs_spool(id) {
    _ = @transfers.update(id, transfer => { transfer.spool_name = tx.new_id() })
  }

  @transfers.get(id)
}

pub fn State.record(edit self, edit tx: Tx, id: Str, progress: Progress) {
  // An operator may have forgotten the transfer since the batch began.
  var transfer = @transfers.get(id) else return
  for grid, arrivals in progress.grids {
    transfer.held += arrivals.piece_count() - @arrivals(id, grid).piece_count()
    @grids.put((id, grid), arrivals)
  }

  transfer.rebuilt += progress.rebuilt
  if transfer.held == transfer.manifest.piece_count() {
    transfer.phase = :checking
    _ = @grids.remove_range(:under(id))
    Releases {}.add(edit tx, id, id)
  }

  @transfers.put(id, transfer)
}

pub fn State.settle(edit self, edit tx: Tx, id: Str, verdict: Verdict) {
  var transfer = @transfers.get(id) else panic("a transfer is kept while it's being checked")
  match verdict {
    :released => {
      // It competes with the others for a place. If it's the one to lose, it's put back below,
      // since its own late packets are the likeliest to come.
      transfer.phase = :released
      @transfers.put(id, transfer)
      @keep_newest_released(max_released)
      tx.log_after_commit("released {id} {transfer.manifest.name}")
    }

    // Nothing shows which piece is wrong, so all of them have to be sent again.
    :rejected => {
      transfer = Transfer {
        ..transfer,
        phase: :receiving,
        held: 0,
        rebuilt: 0,
        rejections: transfer.rejections + 1,
      }

      tx.log_after_commit(
        "{id} {transfer.manifest.name} failed its check, and has to be sent again"
      )
    }
  }

  @transfers.put(id, transfer)
}

// A released transfer is remembered so that its late packets don't begin it again.
fn State.keep_newest_released(edit self, count: Size) {
  excess = max(@transfers.all_by(it => it.released).count() - count, 0)
  _ = @transfers.remove_range_by(it => it.released, :all, excess)
}

pub type Forgetting = forgotten | unknown | busy

pub fn State.forget(edit self, id: Str) -> Forgetting {
  transfer = @transfers.get(id) else return :unknown
  if transfer.phase == :checking { return :busy }
  @transfers.remove(id)
  _ = @grids.remove_range(:under(id))
  :forgotten
}

pub fn State.spool_names(self) -> List<Text> {
  @transfers.all_by(it => it.unfinished).map(row => row.value().spool_name)
}
