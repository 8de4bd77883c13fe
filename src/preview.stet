// Finds every pair that a transaction would take across a cutoff, at any of a circuit's
// tournaments.
part preview_terms

import time { Date }
import ./entry_list { Crossing, Section }
import ./names { Name }
import ./rankings
import ./roster { are_four_players, Finish, Pair }
import ./scoring { Settings }
import ./state { State, Tournament }
import ./updates { Update }

// Where the tournament's published list has the pair, whatever the transaction does.
pub type Published = no_list | listed(Section?)

pub data Move { tournament: Name, crossing: Crossing, published: Published }

// Which tournaments to look at.
pub type Scope = all | published

// `after` is `before` with `made` applied. The moves are in order of tournament, and then of the
// new list. A pair that wasn't listed before is compared with the one that its entry had then. So a
// pair that only enters or withdraws isn't a move, though those that it shifts are.
pub fn moves(
  before: State,
  after: State,
  circuit: Name,
  made: [Update],
  scope: Scope,
) -> List<Move> {
  // Each move is a real one.
  claim if succeeds {
    every move in result {
      is_true(move, before, after, circuit, made) and scope.covers(after, circuit, move.tournament)
    }
  }

  // None is left out, at any tournament whose list is drawn up from something that has changed.
  spec is_explained = updates.account_for(before, after, circuit, made)
  claim if succeeds and is_explained {
    every name: Name {
      not scope.covers(after, circuit, name)
        or has_same_inputs(before, after, circuit, name)
        or has_all_at(result, before, after, circuit, made, name)
    }
  }

  moves_at_each(before, after, circuit, made, changed_lists(before, after, circuit, made, scope))
}

// The same as `moves` at all tournaments, but it ranks only the lists that the `latest` of the
// updates could change. `shown` has the moves from `before` to `previewed`, which lacks just those.
pub fn revised_moves(
  before: State,
  after: State,
  circuit: Name,
  made: [Update],
  shown: [Move],
  previewed: State,
  latest: [Update],
) -> List<Move> {
  claim if succeeds and updates.account_for(previewed, after, circuit, latest) {
    is_revision(result, before, after, circuit, made, shown, previewed)
  }

  changed = changed_lists(previewed, after, circuit, latest, :all)
  kept = shown.filter(move => not changed.has(move.tournament))
  fresh = moves_at_each(before, after, circuit, made, changed)
  found = (kept + fresh).sorted_by(move => move.tournament[..])
  prove every name in changed { has_all_at(found, before, after, circuit, made, name) }
  found
}

// A tournament that isn't in `before` had no list, so it has no moves.
fn moves_at_each(
  before: State,
  after: State,
  circuit: Name,
  made: [Update],
  names: Set<Name>,
) -> List<Move> {
  claim if succeeds {
    every move in result {
      names.has(move.tournament) and is_true(move, before, after, circuit, made)
    }
  }

  claim if succeeds {
    every name in names { has_all_at(result, before, after, circuit, made, name) }
  }

  var found = List<Move>()
  for name in names {
    if before.tournaments.has((circuit, name)) {
      found.append(moves_at(before, after, circuit, made, name))
    }
  }

  found
}

// The tournaments in `before` whose lists may be different in `after`, in order of name.
fn changed_lists(
  before: State,
  after: State,
  circuit: Name,
  made: [Update],
  scope: Scope,
) -> Set<Name> {
  claim if succeeds {
    every name in result { scope.covers(after, circuit, name) }
  }

  spec is_explained = updates.account_for(before, after, circuit, made)
  claim if succeeds and is_explained {
    every name: Name {
      not scope.covers(after, circuit, name)
        or has_same_inputs(before, after, circuit, name)
        or result.has(name)
    }
  }

  reach = Reach(before, after, circuit, made)

  // The reach covers the changed results of every tournament, and not just of those it names.
  prove if is_explained {
    every name: Name { reach.has_changes_at(before, after, (circuit, name)) }
  }

  var changed = Set<Name>()
  for row in before.tournaments.all().under(circuit) {
    invariant every name: Name {
      not is_explained
        or _rest.rows_left().get((circuit, name)) is not none
        or not scope.covers(after, circuit, name)
        or has_same_inputs(before, after, circuit, name)
        or changed.has(name)
    }

    name = row.key().1
    if scope is :published and after.issues.count(circuit, name) == 0 { continue }

    prove before.tournaments.row((circuit, name)) == row.value()
    if not row.read(tournament => reach.may_change_list(name, tournament)) {
      prove if is_explained { has_same_inputs(before, after, circuit, name) }
      continue
    }

    changed.add(name)
  }

  changed
}

// The moves at one tournament, in the order of its new list.
fn moves_at(before: State, after: State, circuit: Name, made: [Update], name: Name) -> List<Move> {
  claim if succeeds {
    every move in result {
      move.tournament == name and is_true(move, before, after, circuit, made)
    }
  }

  claim if succeeds { has_all_at(result, before, after, circuit, made, name) }

  was = rankings.list_for(before, circuit, before.tournament(circuit, name))
  now = rankings.list_for(after, circuit, after.tournament(circuit, name))
  issue = after.issues.in_force(circuit, name)
  var found = List<Move>()
  for position, entrant in now.entrants {
    invariant every done in now.entrants[..position] {
      has_move_for(found, before, after, circuit, made, name, done.pair)
    }

    pair = entrant.pair
    from = was.section_of(pair)
      else was.section_of(updates.first_pair(made, name, pair) else continue)
      else continue
    to = now.section_at(position)
    if from == to { continue }

    published: Published = match issue {
      some(in_force) => :listed(in_force.list.section_of(pair))
      none => :no_list
    }

    crossing = Crossing { pair, before: from, after: to }
    found.push(Move { tournament: name, crossing, published })
  }

  found
}

// What a transaction touches. It saves ranking every tournament in the circuit's history twice.
type Reach {
  settings: Settings,
  has_new_settings: Bool,
  tournaments: Set<Name> = Set(),
  result_dates: Map<Name, Set<Date>> = Map(),  // the dates of each player's changed results
}

fn Reach.new(before: State, after: State, circuit: Name, made: [Update]) -> Reach {
  claim if succeeds {
    after.circuits.row(circuit)?.settings == result.settings
      and result.has_new_settings == (before.circuits.row(circuit)?.settings != result.settings)
  }

  claim if succeeds {
    every update in made {
      if update is :at_tournament(name, _) { result.tournaments.has(name) }
    }
  }

  claim if succeeds {
    every name in result.tournaments { result.has_changes_at(before, after, (circuit, name)) }
  }

  settings = after.circuit(circuit).settings
  var reach = Reach {
    settings,
    has_new_settings: before.circuits.get(circuit)?.settings != settings,
  }

  for update in made {
    // The other updates only add what no earlier tournament can refer to, or change the settings.
    if update is :at_tournament(name, _) { reach.tournaments.add(name) }
  }

  names = reach.tournaments.keys()
  for at, name in names {
    invariant every done in names[..at] { reach.has_changes_at(before, after, (circuit, done)) }

    (was, now) = (before.tournaments.get((circuit, name)), after.tournament(circuit, name))
    reach.add_results_of(now, was)
    if was is some(earlier) { reach.add_results_of(earlier, now) }
  }

  reach
}

spec fn Reach.has_date(self, player: Name, date: Date) -> Bool {
  @result_dates.get(player) is some(dates) and dates.has(date)
}

spec fn Reach.has_results_of(self, version: Tournament?, other: Tournament?) -> Bool {
  played = version else return true
  every finish in played.roster.finishes {
    is_kept(finish, played, other)
      or (@has_date(finish.pair.first, played.details.last_day)
        and @has_date(finish.pair.second, played.details.last_day))
  }
}

spec fn Reach.has_changes_at(self, before: State, after: State, key: (Name, Name)) -> Bool {
  (was, now) = (before.tournaments.row(key), after.tournaments.row(key))
  @has_results_of(was, now) and @has_results_of(now, was)
}

// Adds the results in one version of a tournament that aren't the same in the other.
fn Reach.add_results_of(edit self, version: Tournament, other: Tournament?) {
  claim @has_results_of(version, other)
  claim every player: Name {
    every date: Date {
      if old @has_date(player, date) { @has_date(player, date) }
    }
  }

  claim identical(self, Reach { ..old self, result_dates: @result_dates })

  for at, finish in version.roster.finishes {
    invariant every done in version.roster.finishes[..at] {
      is_kept(done, version, other)
        or (@has_date(done.pair.first, version.details.last_day)
          and @has_date(done.pair.second, version.details.last_day))
    }

    is_same =
      other is some(twin) and twin.details == version.details and twin.roster.finishes.has(finish)
    if is_same { continue }

    @add_date(finish.pair.first, version.details.last_day)
    @add_date(finish.pair.second, version.details.last_day)
  }
}

fn Reach.add_date(edit self, player: Name, date: Date) {
  claim every anyone: Name {
    every day: Date {
      @has_date(anyone, day) == (old @has_date(anyone, day) or (anyone == player and day == date))
    }
  }

  @result_dates.get_or_insert(player, Set()).add(date)
}

fn Reach.may_change_list(self, name: Name, tournament: Tournament) -> Bool {
  claim result or not (@has_new_settings or @tournaments.has(name))
  claim result or every version: Tournament? {
    every other: Tournament? {
      if @has_results_of(version, other) {
        keeps_results_for(tournament, @settings, version, other)
      }
    }
  }

  deadline = tournament.details.deadline
  @has_new_settings or @tournaments.has(name) or tournament.roster.entries.any(pair => {
    @may_change_points(pair.first, deadline) or @may_change_points(pair.second, deadline)
  })
}

fn Reach.may_change_points(self, player: Name, deadline: Date) -> Bool {
  claim result or every date: Date {
    not (@has_date(player, date) and 0 <= time.days_between(date, deadline) < @settings.days)
  }

  dates = @result_dates.get(player) else return false
  dates.any(date => @settings.is_in_period(date, deadline))
}
