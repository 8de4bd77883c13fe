// The terms that the claims about a preview use. None of this runs.
part of preview

// Whether a move gives the pair's sections on the two derived lists, and on the published one.
spec fn is_true(move: Move, change: Transition) -> Bool {
  Crossing { pair, before: from, after: to } = move.crossing
  from is not none
    and to is not none
    and from != to
    and from == section_before(change, move.tournament, pair)
    and to == section_in(change.after, change.circuit, move.tournament, pair)
    and match change.after.issues.latest(change.circuit, move.tournament) {
      some(issue) => move.published is :listed(section) and section == issue.list.section_of(pair)
      none => move.published is :no_list
    }
}

// Whether the moves include every pair on a tournament's new list that was in another section, or
// is new to the list and has an entry that was.
pub spec fn has_all_at(found: [Move], change: Transition, name: Name) -> Bool {
  every pair: Pair { has_move_for(found, change, name, pair) }
}

spec fn has_move_for(found: [Move], change: Transition, name: Name, pair: Pair) -> Bool {
  from = section_before(change, name, pair) else return true
  to = section_in(change.after, change.circuit, name, pair) else return true
  from == to or found.any(move => move.tournament == name and move.crossing.pair == pair)
}

// Whether the moves have all the crossings at each tournament with a published list, unless nothing
// that its list is drawn up from has changed.
pub spec fn has_all_published(found: [Move], change: Transition) -> Bool {
  every name: Name {
    change.after.issues.latest_number(change.circuit, name) == 0
      or has_same_inputs(change, name)
      or has_all_at(found, change, name)
  }
}

// Whether each list has just its real moves, or else keeps those that were `shown` before `latest`,
// and is drawn up from the same things as it was then.
pub spec fn is_revision(
  found: [Move],
  change: Transition,
  shown: [Move],
  latest: Transition,
) -> Bool {
  every move in found {
    is_true(move, change) or (shown.has(move) and has_same_inputs(latest, move.tournament))
  }
    and every name: Name {
      has_all_at(found, change, name)
        or (has_same_inputs(latest, name)
          and every move in shown { move.tournament != name or found.has(move) })
    }
}

// A pair's own section if it was listed, and otherwise that of the pair that its entry had.
fn section_before(change: Transition, name: Name, pair: Pair) -> Section? {
  Transition { before, circuit, .. } = change
  section_in(before, circuit, name, pair)
    else section_in(before, circuit, name, try tracing.first_pair(change, name, pair))
}

fn section_in(state: State, circuit: Name, name: Name, pair: Pair) -> Section? {
  list = rankings.list_for(state, circuit, try state.tournaments.get((circuit, name))) catch _ {
    return none
  }

  list.section_of(pair)
}
