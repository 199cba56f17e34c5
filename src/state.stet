// The stored data, and the rules that every change to it has to follow.
import server/saved_state
import server/store
import ./board { Board }

// The board is saved whole, and not as tables, since it's only one day's and a repair reads all of
// it anyway.
pub type State {
  pub board: Board = Board(),
  pub readonly revision: Int = 0,  // How many changes there have been.
}

pub State is store.Tables

pub const database = saved_state.Database<State>.new()

pub State is saved_state.Stored {
  fn add_to_change(before: State, edit after: State, edit _tx: saved_state.Tx) {
    after.revision = before.revision + 1
  }

  // This runs after every change, and nothing is saved if a rule is broken.
  fn rules(before: State, after: State, edit tx: saved_state.Tx) {
    tx.guard_rule(
      "a boarded passenger is never reassigned",
      keeps_boarded(before.board, after.board),
    )
    tx.guard_rule(
      "a delegate keeps their van, or has a transfer that awaits both drivers",
      marks_transfers(before.board, after.board),
    )

    // Most of the board's claims are about a sound one, so no change may save any other kind.
    if not tx.skips_proof {
      proved require if before.board.is_sound() { after.board.is_sound() }
      proved require if before.board.is_sound() and before.board.respects_time_off() {
        after.board.respects_time_off()
      }
    }
  }
}

fn keeps_boarded(before: Board, after: Board) -> Bool {
  before.roster.delegates.all((name, was) => {
    not was.has_boarded
      or (after.roster.delegates.get(name) is some(now) and now.has_boarded and now.run == was.run)
  })
}

fn marks_transfers(before: Board, after: Board) -> Bool {
  after.roster.delegates.all((name, delegate) => {
    from = before.roster.delegates.get(name)?.run?.van else return true
    to = delegate.run?.van else return false
    from == to or (after.transfers.awaits(name, from) and after.transfers.awaits(name, to))
  })
}
