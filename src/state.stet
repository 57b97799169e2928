// The stored data, and the changes that can be made to it.
import server/saved_state
import server/store
import ./pitch { Position }

// Each change makes a board with the next number. The number is saved, so it's never used twice.
pub data Board { number: Int, position: Position }

pub type State {
  pub readonly board: Frozen<Board> = Frozen.of(Board { number: 1, position: pitch.kickoff() }),
}

pub State is store.Tables

pub const database = saved_state.Database<State>.new()

pub State is saved_state.Stored {
  fn rules(_before: State, _after: State, edit _tx: saved_state.Tx) {}
}
