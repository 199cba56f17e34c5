// The stored data, and the rules that every change to it has to follow.
import server/saved_state
import server/store
import ./board { Board }

// The board is saved whole, and not as tables, since it's only one day's and a repair reads all of
// it anyway.
pub type State { pub board: Board = Board() }

pub State is store.Tables

pub const database = saved_state.Database<State>.new()

pub State is saved_state.Stored {
  fn rules(_before: State, _after: State, edit _tx: saved_state.Tx) {}
}
