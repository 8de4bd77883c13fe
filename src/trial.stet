// A session's private copy of a tournament's entries, ranked on a snapshot of its deadline.
import ./entry_list { Crossing, EntryList }
import ./names { Name }
import ./rankings
import ./roster { Pair, Roster }
import ./snapshot { Snapshot }
import ./state { State }

pub type Trial {
  pub snapshot: Snapshot,
  saved: Roster,
  tried: Roster,
  pub readonly list: EntryList,
}

pub type Experiment = try_pair(Pair) | drop_pair(Pair) | reset

pub fn open(state: Frozen<State>, circuit: Name, name: Name) -> Trial {
  // It starts with the tournament's saved entries, cutoffs, holds and cards, on a snapshot of its
  // deadline.
  claim if succeeds {
    state.tournaments.row((circuit, name)) is some(tournament)
      and identical(result.snapshot.state, state)
      and result.snapshot.circuit == circuit
      and result.snapshot.date == tournament.details.deadline
      and result.saved.entries == tournament.roster.entries
      and result.saved.held == tournament.roster.held
      and result.saved.cards == tournament.roster.cards
      and result.tried == result.saved
      and result.list == rankings.on(state, circuit, tournament.details.deadline)
        .rank(result.tried, tournament.details.draw)
  }

  tournament = state.tournament(circuit, name)
  snapshot = Snapshot(state, circuit, tournament.details.deadline)

  // A trial goes back to the deadline, so it doesn't matter who went on to play with whom.
  entries = tournament.roster.without_finishes()
  list = snapshot.rank(entries, tournament.details.draw)
  Trial { snapshot, saved: entries, tried: entries, list }
}

// Returns the pairs that this moves to another section.
pub fn Trial.run(edit self, experiment: Experiment) -> List<Crossing> {
  claim if fails { identical(self, old self) }
  claim identical(@snapshot, old @snapshot)
    and @saved == old @saved
    and @list.draw == old @list.draw

  // The list is the tried pairs, with the points that the snapshot explains.
  claim if succeeds {
    @list == rankings.on(@snapshot.state, @snapshot.circuit, @snapshot.date)
      .rank(@tried, old @list.draw)
  }

  claim if succeeds { result == entry_list.crossings(old @list, @list) }
  claim if succeeds {
    match experiment {
      :try_pair(pair) => @tried.entries.has(pair)
      :drop_pair(pair) => not @tried.entries.has(pair)
      :reset => @tried == @saved
    }
  }

  var tried = copy @tried
  match experiment {
    :try_pair(pair) => {
      @snapshot.check_pair(pair)
      tried.enter_in_place_of_others(pair)
    }
    :drop_pair(pair) => tried.withdraw(pair)
    :reset => tried = @saved
  }

  list = @snapshot.rank(tried, @list.draw)
  crossings = entry_list.crossings(@list, list)
  @tried = tried
  @list = list
  crossings
}
