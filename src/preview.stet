// Finds every pair that a transaction would take across a cutoff, at any of a circuit's
// tournaments.
part preview_terms

import ./entry_list { Crossing, Section }
import ./names { Name }
import ./rankings
import ./reach { has_same_inputs, Scope }
import ./roster { Pair }
import ./state { State }
import ./tracing
import ./transition { Transition }

// Where the tournament's published list has the pair, whatever the transaction does.
pub type Published = no_list | listed(Section?)

pub data Move { tournament: Name, crossing: Crossing, published: Published }

// The moves are in order of tournament, and then of the new list. A pair that wasn't listed before
// is compared with the one that its entry had then. So a pair that only enters or withdraws isn't a
// move, though those that it shifts are.
pub fn moves(change: Transition, scope: Scope) -> List<Move> {
  // Each move is a real one.
  claim if succeeds {
    every move in result {
      is_true(move, change) and scope.covers(change, move.tournament)
    }
  }

  // None is left out, at any tournament whose list is drawn up from something that has changed.
  claim if succeeds and change.is_explained() {
    every name: Name {
      not scope.covers(change, name)
        or has_same_inputs(change, name)
        or has_all_at(result, change, name)
    }
  }

  moves_at_each(change, reach.changed_lists(change, scope))
}

// The same as `moves` at all tournaments, but it ranks only the lists that `latest`, the last part
// of the change, could affect. `shown` has the moves of the part before that.
pub fn revised_moves(change: Transition, shown: [Move], latest: Transition) -> List<Move> {
  claim if succeeds and latest.is_explained() { is_revision(result, change, shown, latest) }

  changed = reach.changed_lists(latest, :all)
  kept = shown.filter(move => not changed.has(move.tournament))
  fresh = moves_at_each(change, changed)
  found = (kept + fresh).sorted_by(move => move.tournament[..])
  prove every name in changed { has_all_at(found, change, name) }
  found
}

// A tournament that isn't in `before` had no list, so it has no moves.
fn moves_at_each(change: Transition, names: Set<Name>) -> List<Move> {
  claim if succeeds {
    every move in result { names.has(move.tournament) and is_true(move, change) }
  }

  claim if succeeds {
    every name in names { has_all_at(result, change, name) }
  }

  var found = List<Move>()
  for name in names {
    if change.before.tournaments.has((change.circuit, name)) {
      found.append(moves_at(change, name))
    }
  }

  found
}

// The moves at one tournament, in the order of its new list.
fn moves_at(change: Transition, name: Name) -> List<Move> {
  claim if succeeds {
    every move in result { move.tournament == name and is_true(move, change) }
  }

  claim if succeeds { has_all_at(result, change, name) }

  Transition { before, after, circuit, .. } = change
  was = rankings.list_for(before, circuit, before.tournament(circuit, name))
  now = rankings.list_for(after, circuit, after.tournament(circuit, name))
  issue = after.issues.in_force(circuit, name)
  var found = List<Move>()
  for position, entrant in now.entrants {
    invariant every done in now.entrants[..position] {
      has_move_for(found, change, name, done.pair)
    }

    pair = entrant.pair
    from = was.section_of(pair)
      else was.section_of(tracing.first_pair(change, name, pair) else continue)
      else continue
    to = now.section_at(position)
    if from == to { continue }

    published: Published = match issue {
      some(in_force) => :listed(in_force.list.section_of(pair))
      none => :no_list
    }

    crossing = Crossing { pair, before: from, after: to }
    found.push(Move { tournament: name, crossing, published })
  }

  found
}
