// The terms that the claims about a preview use. None of this runs.
part of preview

pub spec fn Scope.covers(self, state: State, circuit: Name, name: Name) -> Bool {
  self is :all or state.issues.latest_number(circuit, name) > 0
}

// Whether a move gives the pair's sections on the two derived lists, and on the published one.
spec fn is_true(move: Move, before: State, after: State, circuit: Name) -> Bool {
  Crossing { pair, before: from, after: to } = move.crossing
  from is not none
    and to is not none
    and from != to
    and from == section_in(before, circuit, move.tournament, pair)
    and to == section_in(after, circuit, move.tournament, pair)
    and match after.issues.latest(circuit, move.tournament) {
      some(issue) => move.published is :listed(section) and section == issue.list.section_of(pair)
      none => move.published is :no_list
    }
}

// Whether the moves include every pair that's on both of a tournament's lists, in different
// sections.
pub spec fn has_all_at(
  found: [Move],
  before: State,
  after: State,
  circuit: Name,
  name: Name,
) -> Bool {
  every pair: Pair {
    if section_in(before, circuit, name, pair) is some(from)
        and section_in(after, circuit, name, pair) is some(to)
        and from != to {
      found.any(move => move.tournament == name and move.crossing.pair == pair)
    }
  }
}

// Whether the moves have all the crossings at each tournament with a published list, unless nothing
// that its list is drawn up from has changed.
pub spec fn has_all_published(found: [Move], before: State, after: State, circuit: Name) -> Bool {
  every name: Name {
    after.issues.latest_number(circuit, name) == 0
      or has_same_inputs(before, after, circuit, name)
      or has_all_at(found, before, after, circuit, name)
  }
}

// Whether a tournament is as it was, along with the settings and every finish that could count for
// one of its entered players. That's also true of one that's new, since it had no list to change.
pub spec fn has_same_inputs(before: State, after: State, circuit: Name, name: Name) -> Bool {
  tournament = before.tournaments.row((circuit, name)) else return true
  settings = after.circuits.row(circuit)?.settings else return false
  before.circuits.row(circuit)?.settings == settings
    and after.tournaments.row((circuit, name)) == tournament
    and every other: Name {
      keeps_results_for(
        tournament,
        settings,
        before.tournaments.row((circuit, other)),
        after.tournaments.row((circuit, other)),
      )
        and keeps_results_for(
          tournament,
          settings,
          after.tournaments.row((circuit, other)),
          before.tournaments.row((circuit, other)),
        )
    }
}

// Whether each finish in one version of a tournament that could count for `listed` is in the other.
spec fn keeps_results_for(
  listed: Tournament,
  settings: Settings,
  version: Tournament?,
  other: Tournament?,
) -> Bool {
  played = version else return true
  not (0 <= time.days_between(played.details.last_day, listed.details.deadline) < settings.days)
    or every finish in played.roster.finishes {
      is_kept(finish, played, other)
        or every entry in listed.roster.entries { are_four_players(entry, finish.pair) }
    }
}

spec fn is_kept(finish: Finish, version: Tournament, other: Tournament?) -> Bool {
  other is some(twin) and twin.details == version.details and twin.roster.finishes.has(finish)
}

fn section_in(state: State, circuit: Name, name: Name, pair: Pair) -> Section? {
  list = rankings.list_for(state, circuit, try state.tournaments.get((circuit, name))) catch _ {
    return none
  }

  list.section_of(pair)
}
