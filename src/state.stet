// What the server has saved about each transfer, and the ways in which that changes.
import server/saved_state
import server/store
import /share/manifest { GridNumber, Manifest }
import ./arrivals { Arrivals }

pub data Transfer {
  manifest: Manifest,
  spool_name: Text,
  held: Size = 0,     // how many of the file's pieces are here
  rebuilt: Size = 0,  // how many of those came from parity
}

// What one batch of packets did for a transfer.
pub data Progress { grids: Map<GridNumber, Arrivals> = Map(), rebuilt: Size = 0 }

pub type State {
  pub readonly transfers: store.Table<Text, Transfer> = store.Table(),
  grids: store.Table<(Text, Int), Arrivals> = store.Table(),  // A grid has no row until it's used.
}

pub State is store.Tables

pub const database = saved_state.Database<State>.new()

pub State is saved_state.Stored {
  fn rules(_before: State, _after: State, edit _tx: saved_state.Tx) {}
}

pub fn State.arrivals(self, id: Str, grid: GridNumber) -> Arrivals {
  @grids.get((id, grid)) else Arrivals()
}

pub fn State.begin(edit self, manifest: Manifest, spool_name: Str) -> Transfer {
  transfer = Transfer { manifest, spool_name }
  @transfers.insert(manifest.id(), transfer)
  transfer
}

pub fn State.record(edit self, id: Str, progress: Progress) {
  var transfer = @transfers.get(id) else panic("a transfer begins before it makes progress")
  for grid, arrivals in progress.grids {
    transfer.held += arrivals.piece_count() - @arrivals(id, grid).piece_count()
    @grids.put((id, grid), arrivals)
  }

  transfer.rebuilt += progress.rebuilt
  @transfers.put(id, transfer)
}
