// A session's private copy of a tournament's entries, ranked on a snapshot of its deadline.
import ./entry_list { EntryList }
import ./names { Name }
import ./snapshot { Snapshot }
import ./state { State }

pub type Trial { pub snapshot: Snapshot, pub readonly list: EntryList }

pub fn open(state: Frozen<State>, circuit: Name, name: Name) -> Trial {
  tournament = state.tournament(circuit, name)
  snapshot = Snapshot(state, circuit, tournament.details.deadline)
  Trial { list: snapshot.rank(tournament.roster, tournament.details.draw), snapshot }
}
