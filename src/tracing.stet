// Traces an entry back through its replacements, so that a preview can compare a pair that has a
// substitute with the pair that it was.
import ./names { Name }
import ./roster { Pair }
import ./state { State }
import ./transition { Transition }
import ./updates { TournamentUpdate }

// The pair that an entry had before the change, given the one that it has after it. It's none if
// the change made the entry.
pub fn first_pair(change: Transition, tournament: Name, last_pair: Pair) -> Pair? {
  var pair = last_pair
  for made in reverse change.made {
    if made is :at_tournament(name, update) and name == tournament {
      pair = try pair_before(update, pair)
    }
  }

  pair
}

fn pair_before(update: TournamentUpdate, pair: Pair) -> Pair? {
  match update {
    :enter(entered) if entered == pair => none
    :replace(leaving, joining) if pair.partner_of(joining) is some(staying) => {
      // This fails only if the player who left is the one who stayed, and no replacement does that.
      Pair(staying, leaving) catch _ { return none }
    }
    else => pair
  }
}

// Each entry is traced back through a replacement to the pair that had its place in line.
pub proof fn traces_one_replacement(
  state: State,
  circuit: Name,
  name: Name,
  update: TournamentUpdate,
) {
  require update is :replace(_, _)
  claim if updates.updated(state, circuit, name, update) succeeds {
    state.tournaments.row((circuit, name)) is some(was)
      and every at, pair in updates.updated(state, circuit, name, update).roster.entries {
        pair_before(update, pair) == was.roster.entries[at]
      }
  }
}
