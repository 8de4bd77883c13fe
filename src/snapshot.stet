// A circuit's rankings on one day, as they were saved when a session opened them. Later commits
// don't show, so pages and explanations always agree with each other.
import time { Date }
import ./entry_list { Draw, EntryList }
import ./long_work
import ./names { Name }
import ./rankings { Ranked }
import ./roster { Pair, Roster }
import ./scoring { Standing }
import ./state { State }

pub type Snapshot {
  pub readonly state: Frozen<State>,
  pub readonly circuit: Name,
  pub readonly date: Date,

  // This is worked out for the first page that's asked for. If it were Frozen, it would count as
  // the store's data, and could get writes refused.
  ranked: List<Ranked>? = none,
}
  // It never moves on to other data, or to another day.
  claim every method {
    identical(@state, old @state) and @circuit == old @circuit and @date == old @date
  }

pub fn Snapshot.new(state: Frozen<State>, circuit: Name, date: Date) -> Snapshot {
  _ = state.circuit(circuit)
  Snapshot { state, circuit, date }
}

pub fn Snapshot.check_pair(self, pair: Pair) { @state.check_pair(@circuit, pair) }

pub fn Snapshot.standing(self, player: Name) -> Standing {
  claim if succeeds {
    result == rankings.on(@state, @circuit, @date).standing(player)
  }

  @state.check_player(@circuit, player)
  rankings.on(@state, @circuit, @date).standing(player)
}

pub fn Snapshot.is_unranked(self) -> Bool { @ranked is none }

pub fn Snapshot.read_rankings(edit self, reply: fn([Ranked]) -> Text) -> Text {
  if @ranked is none {
    @ranked = long_work.run(() => rankings.on(@state, @circuit, @date).all_players())
  }

  reply(@ranked else panic("they've just been ranked"))
}

pub fn Snapshot.rank(self, roster: Roster, draw: Draw) -> EntryList {
  claim if succeeds {
    result == rankings.on(@state, @circuit, @date).rank(roster, draw)
  }

  long_work.run(() => rankings.on(@state, @circuit, @date).rank(roster, draw))
}
