// The stored data, and the rules that every change to it has to follow.
import time
import server/saved_state
import server/store
import ./values { Name, Pieces, Rate }

// Workers are listed so that a mistyped name is refused, and not paid.
pub data Worker {}

pub data Bundle { style: Name, size: Pieces }

// The tables that grow with every day's work are on disk.
pub type State {
  pub workers: store.Table<Name, Worker> = store.Table(),
  pub bundles: store.Table<Name, Bundle, store.OnDisk> = store.Table(),

  // By style, operation and the first day that the rate applies to.
  pub rates: store.Table<(Name, Name, time.Date), Rate> = store.Table(),
}

pub State is store.Tables

pub const database = saved_state.Database<State>.new()

pub State is saved_state.Stored {
  fn rules(_before: State, _after: State, edit _tx: saved_state.Tx) {}
}
