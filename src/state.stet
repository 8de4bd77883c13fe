// The saved data.
import server/saved_state
import server/store
import ./names { Name }
import ./rejection { Rejection }
import ./scoring { Settings }

pub data Circuit { settings: Settings }

pub type State { pub circuits: store.Table<Name, Circuit> = store.Table() }

pub State is store.Tables

pub const database = saved_state.Database<State>.new()

pub fn State.new() -> State { State {} }

pub State is saved_state.Stored {
  fn rules(_before: State, _after: State, edit _tx: saved_state.Tx) {}
}

pub fn State.circuit(self, name: Name) -> Circuit {
  @circuits.get(name) else fail Rejection.no_circuit
}
