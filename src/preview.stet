// Finds every pair that a transaction would take across a cutoff, at any of a circuit's
// tournaments.
part preview_terms

import time { Date }
import ./entry_list { Crossing, Section }
import ./names { Name }
import ./rankings
import ./roster { are_four_players, Finish, Pair }
import ./scoring { Settings }
import ./state { State, Tournament }
import ./transition { Transition }
import ./updates

// Where the tournament's published list has the pair, whatever the transaction does.
pub type Published = no_list | listed(Section?)

pub data Move { tournament: Name, crossing: Crossing, published: Published }

// Which tournaments to look at.
pub type Scope = all | published

// The moves are in order of tournament, and then of the new list. A pair that wasn't listed before
// is compared with the one that its entry had then. So a pair that only enters or withdraws isn't a
// move, though those that it shifts are.
pub fn moves(change: Transition, scope: Scope) -> List<Move> {
  // Each move is a real one.
  claim if succeeds {
    every move in result {
      is_true(move, change) and scope.covers(change, move.tournament)
    }
  }

  // None is left out, at any tournament whose list is drawn up from something that has changed.
  claim if succeeds and change.is_explained() {
    every name: Name {
      not scope.covers(change, name)
        or has_same_inputs(change, name)
        or has_all_at(result, change, name)
    }
  }

  moves_at_each(change, changed_lists(change, scope))
}

// The same as `moves` at all tournaments, but it ranks only the lists that `latest`, the last part
// of the change, could affect. `shown` has the moves of the part before that.
pub fn revised_moves(change: Transition, shown: [Move], latest: Transition) -> List<Move> {
  claim if succeeds and latest.is_explained() { is_revision(result, change, shown, latest) }

  changed = changed_lists(latest, :all)
  kept = shown.filter(move => not changed.has(move.tournament))
  fresh = moves_at_each(change, changed)
  found = (kept + fresh).sorted_by(move => move.tournament[..])
  prove every name in changed { has_all_at(found, change, name) }
  found
}

// A tournament that isn't in `before` had no list, so it has no moves.
fn moves_at_each(change: Transition, names: Set<Name>) -> List<Move> {
  claim if succeeds {
    every move in result { names.has(move.tournament) and is_true(move, change) }
  }

  claim if succeeds {
    every name in names { has_all_at(result, change, name) }
  }

  var found = List<Move>()
  for name in names {
    if change.before.tournaments.has((change.circuit, name)) {
      found.append(moves_at(change, name))
    }
  }

  found
}

// The tournaments in `before` whose lists may be different in `after`, in order of name.
fn changed_lists(change: Transition, scope: Scope) -> Set<Name> {
  claim if succeeds {
    every name in result { scope.covers(change, name) }
  }

  claim if succeeds and change.is_explained() {
    every name: Name {
      not scope.covers(change, name) or has_same_inputs(change, name) or result.has(name)
    }
  }

  Transition { before, after, circuit, .. } = change
  reach = Reach(change)

  // The reach covers the changed results of every tournament, and not just of those it names.
  prove if change.is_explained() {
    every name: Name { reach.has_changes_at(change, name) }
  }

  var changed = Set<Name>()
  for row in before.tournaments.all().under(circuit) {
    invariant every name: Name {
      not change.is_explained()
        or _rest.rows_left().get((circuit, name)) is not none
        or not scope.covers(change, name)
        or has_same_inputs(change, name)
        or changed.has(name)
    }

    name = row.key().1
    if scope is :published and after.issues.count(circuit, name) == 0 { continue }

    prove before.tournaments.row((circuit, name)) == row.value()
    if not row.read(tournament => reach.may_change_list(name, tournament)) {
      prove if change.is_explained() { has_same_inputs(change, name) }
      continue
    }

    changed.add(name)
  }

  changed
}

// The moves at one tournament, in the order of its new list.
fn moves_at(change: Transition, name: Name) -> List<Move> {
  claim if succeeds {
    every move in result { move.tournament == name and is_true(move, change) }
  }

  claim if succeeds { has_all_at(result, change, name) }

  Transition { before, after, circuit, made } = change
  was = rankings.list_for(before, circuit, before.tournament(circuit, name))
  now = rankings.list_for(after, circuit, after.tournament(circuit, name))
  issue = after.issues.in_force(circuit, name)
  var found = List<Move>()
  for position, entrant in now.entrants {
    invariant every done in now.entrants[..position] {
      has_move_for(found, change, name, done.pair)
    }

    pair = entrant.pair
    from = was.section_of(pair)
      else was.section_of(updates.first_pair(made, name, pair) else continue)
      else continue
    to = now.section_at(position)
    if from == to { continue }

    published: Published = match issue {
      some(in_force) => :listed(in_force.list.section_of(pair))
      none => :no_list
    }

    crossing = Crossing { pair, before: from, after: to }
    found.push(Move { tournament: name, crossing, published })
  }

  found
}

// What a transaction touches. It saves ranking every tournament in the circuit's history twice.
type Reach {
  settings: Settings,
  has_new_settings: Bool,
  tournaments: Set<Name> = Set(),
  result_dates: Map<Name, Set<Date>> = Map(),  // the dates of each player's changed results
}

fn Reach.new(change: Transition) -> Reach {
  claim if succeeds {
    change.after.circuits.row(change.circuit)?.settings == result.settings
      and result.has_new_settings
        == (change.before.circuits.row(change.circuit)?.settings != result.settings)
  }

  claim if succeeds {
    every update in change.made {
      if update is :at_tournament(name, _) { result.tournaments.has(name) }
    }
  }

  claim if succeeds {
    every name in result.tournaments { result.has_changes_at(change, name) }
  }

  Transition { before, after, circuit, made } = change
  settings = after.circuit(circuit).settings
  var reach = Reach {
    settings,
    has_new_settings: before.circuits.get(circuit)?.settings != settings,
  }

  for update in made {
    // The other updates only add what no earlier tournament can refer to, or change the settings.
    if update is :at_tournament(name, _) { reach.tournaments.add(name) }
  }

  names = reach.tournaments.keys()
  for at, name in names {
    invariant every done in names[..at] { reach.has_changes_at(change, done) }

    (was, now) = (before.tournaments.get((circuit, name)), after.tournament(circuit, name))
    reach.add_results_of(now, was)
    if was is some(earlier) { reach.add_results_of(earlier, now) }
  }

  reach
}

spec fn Reach.has_date(self, player: Name, date: Date) -> Bool {
  @result_dates.get(player) is some(dates) and dates.has(date)
}

spec fn Reach.has_results_of(self, version: Tournament?, other: Tournament?) -> Bool {
  played = version else return true
  every finish in played.roster.finishes {
    is_kept(finish, played, other)
      or (@has_date(finish.pair.first, played.details.last_day)
        and @has_date(finish.pair.second, played.details.last_day))
  }
}

spec fn Reach.has_changes_at(self, change: Transition, name: Name) -> Bool {
  key = (change.circuit, name)
  (was, now) = (change.before.tournaments.row(key), change.after.tournaments.row(key))
  @has_results_of(was, now) and @has_results_of(now, was)
}

// Adds the results in one version of a tournament that aren't the same in the other.
fn Reach.add_results_of(edit self, version: Tournament, other: Tournament?) {
  claim @has_results_of(version, other)
  claim every player: Name {
    every date: Date {
      if old @has_date(player, date) { @has_date(player, date) }
    }
  }

  claim identical(self, Reach { ..old self, result_dates: @result_dates })

  for at, finish in version.roster.finishes {
    invariant every done in version.roster.finishes[..at] {
      is_kept(done, version, other)
        or (@has_date(done.pair.first, version.details.last_day)
          and @has_date(done.pair.second, version.details.last_day))
    }

    is_same =
      other is some(twin) and twin.details == version.details and twin.roster.finishes.has(finish)
    if is_same { continue }

    @add_date(finish.pair.first, version.details.last_day)
    @add_date(finish.pair.second, version.details.last_day)
  }
}

fn Reach.add_date(edit self, player: Name, date: Date) {
  claim every anyone: Name {
    every day: Date {
      @has_date(anyone, day) == (old @has_date(anyone, day) or (anyone == player and day == date))
    }
  }

  @result_dates.get_or_insert(player, Set()).add(date)
}

fn Reach.may_change_list(self, name: Name, tournament: Tournament) -> Bool {
  claim result or not (@has_new_settings or @tournaments.has(name))
  claim result or every version: Tournament? {
    every other: Tournament? {
      if @has_results_of(version, other) {
        keeps_results_for(tournament, @settings, version, other)
      }
    }
  }

  deadline = tournament.details.deadline
  @has_new_settings or @tournaments.has(name) or tournament.roster.entries.any(pair => {
    @may_change_points(pair.first, deadline) or @may_change_points(pair.second, deadline)
  })
}

fn Reach.may_change_points(self, player: Name, deadline: Date) -> Bool {
  claim result or every date: Date {
    not (@has_date(player, date) and 0 <= time.days_between(date, deadline) < @settings.days)
  }

  dates = @result_dates.get(player) else return false
  dates.any(date => @settings.is_in_period(date, deadline))
}
