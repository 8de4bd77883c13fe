// The saved data.
import time { Date }
import server/saved_state
import server/store
import ./entry_list { Draw }
import ./issues { Issues }
import ./names { Name }
import ./rejection { Rejection }
import ./roster { Pair, Roster }
import ./scoring { Scale, Settings }

// The revision goes up with each transaction that's saved, and each list that's issued.
pub data Circuit { settings: Settings, revision: Int }

// Players are registered, so that a misspelled name is refused and doesn't earn points.
pub data Player {}

// The deadline comes first, so a tournament's results never count toward its own entry list.
pub data Details { grade: Name, deadline: Date, last_day: Date, draw: Draw }
  where deadline < last_day

pub data Tournament { details: Details, roster: Roster } where details.draw.can_hold(roster.held)

// Finds a player's finishes by date. A key is (circuit, player, last day, position in `finishes`).
pub data TournamentIndexes { finisher: store.Index<(Name, Name, Date, Int)> }

pub TournamentIndexes is store.Indexes<(Name, Name), Tournament> {
  fn add_keys(edit self, key: (Name, Name), tournament: Tournament) {
    // Each finish can be found under both of its players, and no other key is added.
    claim every found: (Name, Name, Date, Int) {
      @finisher.has(found)
        == (old @finisher.has(found)
          or (found.0 == key.0
            and found.2 == tournament.details.last_day
            and tournament.roster.finishes.get(found.3) is some(finish)
            and finish.pair.has(found.1)))
    }

    (circuit, date) = (key.0, tournament.details.last_day)
    for at, finish in tournament.roster.finishes {
      @finisher.add((circuit, finish.pair.first, date, at))
      @finisher.add((circuit, finish.pair.second, date, at))
    }
  }
}

// Each key begins with a circuit's name.
pub type State {
  pub circuits: store.Table<Name, Circuit> = store.Table(),
  pub grades: store.Table<(Name, Name), Scale> = store.Table(),
  pub players: store.Table<(Name, Name), Player> = store.Table(),
  pub tournaments: store.Table<(Name, Name), Tournament, store.InMemory, TournamentIndexes> =
    store.Table(),
  pub issues: Issues = Issues.new(),
}

pub State is store.Tables

pub const database = saved_state.Database<State>.new()

pub fn State.new() -> State { State {} }

pub State is saved_state.Stored {
  // This runs after every change, and nothing is saved if a rule is broken.
  fn rules(before: State, after: State, edit tx: saved_state.Tx) {
    issues_are_fixed = after.issues.keeps_all_of(before.issues)
    kept_issues = tx.keeps_rule("a published issue is never changed or removed", issues_are_fixed)
    proved require kept_issues

    // A commit goes by the revision to tell that the data is still what its preview was made from.
    // This pattern has to name every table, so that a new one can't be left out.
    State { circuits, grades, players, tournaments, issues: issued } = after
    is_counted = circuits.all_changes(
      before.circuits,
      (name, _, _) => after.revision(name) > before.revision(name),
    )
      and grades.all_changes(
        before.grades,
        (key, _, _) => after.revision(key.0) > before.revision(key.0),
      )
      and players.all_changes(
        before.players,
        (key, _, _) => after.revision(key.0) > before.revision(key.0),
      )
      and tournaments.all_changes(
        before.tournaments,
        (key, _, _) => after.revision(key.0) > before.revision(key.0),
      )
      and issued.all_changed_circuits(
        before.issues,
        name => after.revision(name) > before.revision(name),
      )
    kept_revision = tx.keeps_rule("any change to a circuit's data raises its revision", is_counted)
    proved require kept_revision
  }
}

// Whether every other circuit's rows, and all the issues, are as they were.
pub spec fn State.differs_only_in(self, before: State, circuit: Name) -> Bool {
  identical(@issues, before.issues)
    and every other: Name {
      other == circuit or @circuits.row(other) == before.circuits.row(other)
    }
    and every key: (Name, Name) {
      key.0 == circuit
        or (@grades.row(key) == before.grades.row(key)
          and @players.row(key) == before.players.row(key)
          and @tournaments.row(key) == before.tournaments.row(key))
    }
}

// Whether the settings, and each tournament's details and holds, are still as in `saved` wherever
// those differ from `begun`.
pub spec fn State.keeps_changes(self, begun: State, saved: State, circuit: Name) -> Bool {
  settings = saved.circuits.row(circuit)?.settings
  (begun.circuits.row(circuit)?.settings == settings
      or @circuits.row(circuit)?.settings == settings)
    and every name: Name {
      if saved.tournaments.row((circuit, name)) is some(was) {
        (first, now) = (begun.tournaments.row((circuit, name)), @tournaments.row((circuit, name)))
        (first?.details == was.details or now?.details == was.details)
          and (first?.roster.held == was.roster.held or now?.roster.held == was.roster.held)
      }
    }
}

pub fn State.circuit(self, name: Name) -> Circuit {
  @circuits.get(name) else fail Rejection.no_circuit
}

// This is 0 before a circuit's first transaction.
pub fn State.revision(self, circuit: Name) -> Int { @circuits.get(circuit)?.revision else 0 }

pub inline fn State.raise_revision(edit self, circuit: Name) {
  _ = @circuits.update(circuit, row => { row.revision += 1 })
}

pub fn State.scale(self, circuit: Name, grade: Name) -> Scale {
  @grades.get((circuit, grade)) else fail Rejection.no_grade
}

pub fn State.tournament(self, circuit: Name, name: Name) -> Tournament {
  @tournaments.get((circuit, name)) else fail Rejection.no_tournament
}

pub fn State.check_player(self, circuit: Name, player: Name) {
  if not @players.has((circuit, player)) { fail Rejection.no_player }
}

pub fn State.check_pair(self, circuit: Name, pair: Pair) {
  @check_player(circuit, pair.first)
  @check_player(circuit, pair.second)
}
