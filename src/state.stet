// What the server has saved about each transfer, and the ways in which that changes.
import server/saved_state
import server/store
import /share/manifest { Manifest }

pub data Transfer {
  manifest: Manifest,
  held: Size = 0,  // how many of the file's pieces are here
}

pub type State { pub readonly transfers: store.Table<Text, Transfer> = store.Table() }

pub State is store.Tables

pub const database = saved_state.Database<State>.new()

pub State is saved_state.Stored {
  fn rules(_before: State, _after: State, edit _tx: saved_state.Tx) {}
}
