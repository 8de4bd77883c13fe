// The changes that an official can make in a transaction.
import ./names { Name }
import ./rejection { Rejection }
import ./roster { Finish, Pair, Roster }
import ./scoring { Scale, Settings }
import ./state { Circuit, Details, Player, State, Tournament }

// Each circuit's quotas.
const max_grades = 1_000
const max_players = 50_000
const max_tournaments = 5_000

pub type Update =
  | set_settings(Settings)
  | add_grade(name: Name, scale: Scale)
  | add_players(List<Name>)
  | add_tournament(name: Name, details: Details)
  | at_tournament(name: Name, update: TournamentUpdate)

pub type TournamentUpdate =
  | enter(Pair)
  | withdraw(Pair)
  | finish(Finish)
  | correct(Finish)
  | void(Pair)
  | amend(Details)

// Whether it can change what a result that's already recorded is worth.
pub fn Update.is_correction(self) -> Bool {
  match self {
    :set_settings(_) | :at_tournament(_, :correct(_) | :void(_) | :amend(_)) => true
    :add_grade(_, _) | :add_players(_) | :add_tournament(_, _) => false
    :at_tournament(_, :enter(_) | :withdraw(_) | :finish(_)) => false
  }
}

// If this fails, discard the state.
pub fn apply_all(edit state: State, circuit: Name, all: [Update]) {
  // No transaction publishes, reissues or alters a list.
  claim identical(state.issues, old state.issues)

  for update in all { apply(edit state, circuit, update) }
  _ = state.circuits.update(circuit, row => { row.revision += 1 })
}

// If this fails, discard the state, since part of the update may have been made.
pub fn apply(edit state: State, circuit: Name, update: Update) {
  claim identical(state.issues, old state.issues)

  if update is not :set_settings(_) { _ = state.circuit(circuit) }

  match update {
    :set_settings(settings) =>
      state.circuits.put(circuit, Circuit { settings, revision: state.revision(circuit) })
    :add_grade(name, scale) => {
      if state.grades.has((circuit, name)) { fail Rejection.exists }
      if state.grades.count_under(circuit) >= max_grades { fail Rejection.full }
      state.grades.insert((circuit, name), scale)
    }
    :add_players(players) => for player in players {
      if state.players.has((circuit, player)) { fail Rejection.exists }
      if state.players.count_under(circuit) >= max_players { fail Rejection.full }
      state.players.insert((circuit, player), Player {})
    }
    :add_tournament(name, details) => {
      if state.tournaments.has((circuit, name)) { fail Rejection.exists }
      if state.tournaments.count_under(circuit) >= max_tournaments { fail Rejection.full }
      _ = state.scale(circuit, details.grade)
      state.tournaments.insert((circuit, name), Tournament { details, roster: Roster() })
    }
    :at_tournament(name, change) =>
      state.tournaments.put((circuit, name), updated(state, circuit, name, change))
  }
}

fn updated(state: State, circuit: Name, name: Name, update: TournamentUpdate) -> Tournament {
  var tournament = state.tournament(circuit, name)
  match update {
    :enter(pair) => {
      state.check_pair(circuit, pair)
      tournament.roster.enter(pair)
    }
    :withdraw(pair) => tournament.roster.withdraw(pair)
    :finish(finish) => {
      state.check_pair(circuit, finish.pair)
      tournament.roster.record(finish)
    }
    :correct(finish) => tournament.roster.correct(finish)
    :void(pair) => tournament.roster.void(pair)
    :amend(details) => {
      _ = state.scale(circuit, details.grade)
      tournament.details = details
    }
  }

  tournament
}
