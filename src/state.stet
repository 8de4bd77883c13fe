// The saved data.
import server/saved_state
import server/store
import ./names { Name }
import ./rejection { Rejection }
import ./scoring { Scale, Settings }

pub data Circuit { settings: Settings }

// Players are registered, so that a misspelled name is refused and doesn't earn points.
pub data Player {}

// Each key begins with a circuit's name.
pub type State {
  pub circuits: store.Table<Name, Circuit> = store.Table(),
  pub grades: store.Table<(Name, Name), Scale> = store.Table(),
  pub players: store.Table<(Name, Name), Player> = store.Table(),
}

pub State is store.Tables

pub const database = saved_state.Database<State>.new()

pub fn State.new() -> State { State {} }

pub State is saved_state.Stored {
  fn rules(_before: State, _after: State, edit _tx: saved_state.Tx) {}
}

pub fn State.circuit(self, name: Name) -> Circuit {
  @circuits.get(name) else fail Rejection.no_circuit
}
