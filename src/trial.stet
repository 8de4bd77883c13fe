// A session's private copy of a tournament's entries, ranked on a snapshot of its deadline.
import ./entry_list { Crossing, EntryList }
import ./names { Name }
import ./roster { Pair, Roster }
import ./snapshot { Snapshot }
import ./state { State }

pub type Trial {
  pub snapshot: Snapshot,
  saved: Roster,
  tried: Roster,
  pub readonly list: EntryList,
}

pub type Experiment = try_pair(Pair) | drop_pair(Pair) | reset

pub fn open(state: Frozen<State>, circuit: Name, name: Name) -> Trial {
  tournament = state.tournament(circuit, name)
  snapshot = Snapshot(state, circuit, tournament.details.deadline)

  // A trial goes back to the deadline, so it doesn't matter who went on to play with whom.
  entries = tournament.roster.without_finishes()
  list = snapshot.rank(entries, tournament.details.draw)
  Trial { snapshot, saved: entries, tried: entries, list }
}

// Returns the pairs that this moves to another section. If it fails, the trial is unchanged.
pub fn Trial.run(edit self, experiment: Experiment) -> List<Crossing> {
  var tried = copy @tried
  match experiment {
    :try_pair(pair) => {
      @snapshot.check_pair(pair)
      tried.enter_in_place_of_others(pair)
    }
    :drop_pair(pair) => tried.withdraw(pair)
    :reset => tried = @saved
  }

  list = @snapshot.rank(tried, @list.draw)
  crossings = entry_list.crossings(@list, list)
  @tried = tried
  @list = list
  crossings
}
