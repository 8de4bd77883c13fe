// The changes that an official can make in a transaction.
import ./names { Name }
import ./rejection { Rejection }
import ./scoring { Scale, Settings }
import ./state { Circuit, Player, State }

// Each circuit's quotas.
const max_grades = 1_000
const max_players = 50_000

pub type Update =
  | set_settings(Settings)
  | add_grade(name: Name, scale: Scale)
  | add_players(List<Name>)

// If this fails, discard the state, since part of the update may have been made.
pub fn apply(edit state: State, circuit: Name, update: Update) {
  if update is not :set_settings(_) { _ = state.circuit(circuit) }

  match update {
    :set_settings(settings) => state.circuits.put(circuit, Circuit { settings })
    :add_grade(name, scale) => {
      if state.grades.has((circuit, name)) { fail Rejection.exists }
      if state.grades.count_under(circuit) >= max_grades { fail Rejection.full }
      state.grades.insert((circuit, name), scale)
    }
    :add_players(players) => for player in players {
      if state.players.has((circuit, player)) { fail Rejection.exists }
      if state.players.count_under(circuit) >= max_players { fail Rejection.full }
      state.players.insert((circuit, player), Player {})
    }
  }
}
