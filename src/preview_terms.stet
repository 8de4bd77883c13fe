// The terms that the claims about a preview use. None of this runs.
part of preview

pub spec fn Scope.covers(self, change: Transition, name: Name) -> Bool {
  self is :all or change.after.issues.latest_number(change.circuit, name) > 0
}

// Whether a move gives the pair's sections on the two derived lists, and on the published one.
spec fn is_true(move: Move, change: Transition) -> Bool {
  Crossing { pair, before: from, after: to } = move.crossing
  from is not none
    and to is not none
    and from != to
    and from == section_before(change, move.tournament, pair)
    and to == section_in(change.after, change.circuit, move.tournament, pair)
    and match change.after.issues.latest(change.circuit, move.tournament) {
      some(issue) => move.published is :listed(section) and section == issue.list.section_of(pair)
      none => move.published is :no_list
    }
}

// Whether the moves include every pair on a tournament's new list that was in another section, or
// is new to the list and has an entry that was.
pub spec fn has_all_at(found: [Move], change: Transition, name: Name) -> Bool {
  every pair: Pair { has_move_for(found, change, name, pair) }
}

spec fn has_move_for(found: [Move], change: Transition, name: Name, pair: Pair) -> Bool {
  from = section_before(change, name, pair) else return true
  to = section_in(change.after, change.circuit, name, pair) else return true
  from == to or found.any(move => move.tournament == name and move.crossing.pair == pair)
}

// Whether the moves have all the crossings at each tournament with a published list, unless nothing
// that its list is drawn up from has changed.
pub spec fn has_all_published(found: [Move], change: Transition) -> Bool {
  every name: Name {
    change.after.issues.latest_number(change.circuit, name) == 0
      or has_same_inputs(change, name)
      or has_all_at(found, change, name)
  }
}

// Whether each list has just its real moves, or else keeps those that were `shown` before `latest`,
// and is drawn up from the same things as it was then.
pub spec fn is_revision(
  found: [Move],
  change: Transition,
  shown: [Move],
  latest: Transition,
) -> Bool {
  every move in found {
    is_true(move, change) or (shown.has(move) and has_same_inputs(latest, move.tournament))
  }
    and every name: Name {
      has_all_at(found, change, name)
        or (has_same_inputs(latest, name)
          and every move in shown { move.tournament != name or found.has(move) })
    }
}

// Whether a tournament is as it was, along with the settings and every finish that could count for
// one of its entered players. That's also true of one that's new, since it had no list to change.
pub spec fn has_same_inputs(change: Transition, name: Name) -> Bool {
  Transition { before, after, circuit, .. } = change
  tournament = before.tournaments.row((circuit, name)) else return true
  settings = after.circuits.row(circuit)?.settings else return false
  before.circuits.row(circuit)?.settings == settings
    and after.tournaments.row((circuit, name)) == tournament
    and every other: Name {
      keeps_results_for(
        tournament,
        settings,
        before.tournaments.row((circuit, other)),
        after.tournaments.row((circuit, other)),
      )
        and keeps_results_for(
          tournament,
          settings,
          after.tournaments.row((circuit, other)),
          before.tournaments.row((circuit, other)),
        )
    }
}

// Whether each finish in one version of a tournament that could count for `listed` is in the other.
spec fn keeps_results_for(
  listed: Tournament,
  settings: Settings,
  version: Tournament?,
  other: Tournament?,
) -> Bool {
  played = version else return true
  not (0 <= time.days_between(played.details.last_day, listed.details.deadline) < settings.days)
    or every finish in played.roster.finishes {
      is_kept(finish, played, other)
        or every entry in listed.roster.entries { are_four_players(entry, finish.pair) }
    }
}

spec fn is_kept(finish: Finish, version: Tournament, other: Tournament?) -> Bool {
  other is some(twin) and twin.details == version.details and twin.roster.finishes.has(finish)
}

// A pair's own section if it was listed, and otherwise that of the pair that its entry had.
fn section_before(change: Transition, name: Name, pair: Pair) -> Section? {
  Transition { before, circuit, made, .. } = change
  section_in(before, circuit, name, pair)
    else section_in(before, circuit, name, try updates.first_pair(made, name, pair))
}

fn section_in(state: State, circuit: Name, name: Name, pair: Pair) -> Section? {
  list = rankings.list_for(state, circuit, try state.tournaments.get((circuit, name))) catch _ {
    return none
  }

  list.section_of(pair)
}
