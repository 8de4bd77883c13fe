// Works out which lists a change could affect, so that a preview needn't rank every tournament in
// the circuit's history twice.
import time { Date }
import ./names { Name }
import ./roster { are_four_players, Finish }
import ./scoring { Settings }
import ./state { Tournament }
import ./transition { Transition }

// Which tournaments to look at.
pub type Scope = all | published

// The tournaments in `before` whose lists may be different in `after`, in order of name.
pub fn changed_lists(change: Transition, scope: Scope) -> Set<Name> {
  claim if succeeds {
    every name in result { scope.covers(change, name) }
  }

  claim if succeeds and change.is_explained() {
    every name: Name {
      not scope.covers(change, name) or has_same_inputs(change, name) or result.has(name)
    }
  }

  Transition { before, after, circuit, .. } = change
  reach = Reach(change)

  // The reach covers the changed results of every tournament, and not just of those it names.
  prove if change.is_explained() {
    every name: Name { reach.has_changes_at(change, name) }
  }

  var changed = Set<Name>()
  for row in before.tournaments.all().under(circuit) {
    invariant every name: Name {
      not change.is_explained()
        or _rest.rows_left().get((circuit, name)) is not none
        or not scope.covers(change, name)
        or has_same_inputs(change, name)
        or changed.has(name)
    }

    name = row.key().1
    if scope is :published and after.issues.count(circuit, name) == 0 { continue }

    prove before.tournaments.row((circuit, name)) == row.value()
    if not row.read(tournament => reach.may_change_list(name, tournament)) {
      prove if change.is_explained() { has_same_inputs(change, name) }
      continue
    }

    changed.add(name)
  }

  changed
}

// What a change touches.
type Reach {
  settings: Settings,
  has_new_settings: Bool,
  tournaments: Set<Name> = Set(),
  result_dates: Map<Name, Set<Date>> = Map(),  // the dates of each player's changed results
}

fn Reach.new(change: Transition) -> Reach {
  claim if succeeds {
    change.after.circuits.row(change.circuit)?.settings == result.settings
      and result.has_new_settings
        == (change.before.circuits.row(change.circuit)?.settings != result.settings)
  }

  claim if succeeds {
    every update in change.made {
      if update is :at_tournament(name, _) { result.tournaments.has(name) }
    }
  }

  claim if succeeds {
    every name in result.tournaments { result.has_changes_at(change, name) }
  }

  Transition { before, after, circuit, made } = change
  settings = after.circuit(circuit).settings
  var reach = Reach {
    settings,
    has_new_settings: before.circuits.get(circuit)?.settings != settings,
  }

  for update in made {
    // The other updates only add what no earlier tournament can refer to, or change the settings.
    if update is :at_tournament(name, _) { reach.tournaments.add(name) }
  }

  names = reach.tournaments.keys()
  for at, name in names {
    invariant every done in names[..at] { reach.has_changes_at(change, done) }

    (was, now) = (before.tournaments.get((circuit, name)), after.tournament(circuit, name))
    reach.add_results_of(now, was)
    if was is some(earlier) { reach.add_results_of(earlier, now) }
  }

  reach
}

spec fn Reach.has_date(self, player: Name, date: Date) -> Bool {
  @result_dates.get(player) is some(dates) and dates.has(date)
}

spec fn Reach.has_results_of(self, version: Tournament?, other: Tournament?) -> Bool {
  played = version else return true
  every finish in played.roster.finishes {
    is_kept(finish, played, other)
      or (@has_date(finish.pair.first, played.details.last_day)
        and @has_date(finish.pair.second, played.details.last_day))
  }
}

spec fn Reach.has_changes_at(self, change: Transition, name: Name) -> Bool {
  key = (change.circuit, name)
  (was, now) = (change.before.tournaments.row(key), change.after.tournaments.row(key))
  @has_results_of(was, now) and @has_results_of(now, was)
}

// Adds the results in one version of a tournament that aren't the same in the other.
fn Reach.add_results_of(edit self, version: Tournament, other: Tournament?) {
  claim @has_results_of(version, other)
  claim every player: Name {
    every date: Date {
      if old @has_date(player, date) { @has_date(player, date) }
    }
  }

  claim identical(self, Reach { ..old self, result_dates: @result_dates })

  for at, finish in version.roster.finishes {
    invariant every done in version.roster.finishes[..at] {
      is_kept(done, version, other)
        or (@has_date(done.pair.first, version.details.last_day)
          and @has_date(done.pair.second, version.details.last_day))
    }

    is_same =
      other is some(twin) and twin.details == version.details and twin.roster.finishes.has(finish)
    if is_same { continue }

    @add_date(finish.pair.first, version.details.last_day)
    @add_date(finish.pair.second, version.details.last_day)
  }
}

fn Reach.add_date(edit self, player: Name, date: Date) {
  claim every anyone: Name {
    every day: Date {
      @has_date(anyone, day) == (old @has_date(anyone, day) or (anyone == player and day == date))
    }
  }

  @result_dates.get_or_insert(player, Set()).add(date)
}

fn Reach.may_change_list(self, name: Name, tournament: Tournament) -> Bool {
  claim result or not (@has_new_settings or @tournaments.has(name))
  claim result or every version: Tournament? {
    every other: Tournament? {
      if @has_results_of(version, other) {
        keeps_results_for(tournament, @settings, version, other)
      }
    }
  }

  deadline = tournament.details.deadline
  @has_new_settings or @tournaments.has(name) or tournament.roster.entries.any(pair => {
    @may_change_points(pair.first, deadline) or @may_change_points(pair.second, deadline)
  })
}

fn Reach.may_change_points(self, player: Name, deadline: Date) -> Bool {
  claim result or every date: Date {
    not (@has_date(player, date) and 0 <= time.days_between(date, deadline) < @settings.days)
  }

  dates = @result_dates.get(player) else return false
  dates.any(date => @settings.is_in_period(date, deadline))
}

// ## Terms for the claims

pub spec fn Scope.covers(self, change: Transition, name: Name) -> Bool {
  self is :all or change.after.issues.latest_number(change.circuit, name) > 0
}

// Whether a tournament is as it was, along with the settings and every finish that could count for
// one of its entered players. That's also true of one that's new, since it had no list to change.
pub spec fn has_same_inputs(change: Transition, name: Name) -> Bool {
  Transition { before, after, circuit, .. } = change
  tournament = before.tournaments.row((circuit, name)) else return true
  settings = after.circuits.row(circuit)?.settings else return false
  before.circuits.row(circuit)?.settings == settings
    and after.tournaments.row((circuit, name)) == tournament
    and every other: Name {
      keeps_results_for(
        tournament,
        settings,
        before.tournaments.row((circuit, other)),
        after.tournaments.row((circuit, other)),
      )
        and keeps_results_for(
          tournament,
          settings,
          after.tournaments.row((circuit, other)),
          before.tournaments.row((circuit, other)),
        )
    }
}

// Whether each finish in one version of a tournament that could count for `listed` is in the other.
spec fn keeps_results_for(
  listed: Tournament,
  settings: Settings,
  version: Tournament?,
  other: Tournament?,
) -> Bool {
  played = version else return true
  not (0 <= time.days_between(played.details.last_day, listed.details.deadline) < settings.days)
    or every finish in played.roster.finishes {
      is_kept(finish, played, other)
        or every entry in listed.roster.entries { are_four_players(entry, finish.pair) }
    }
}

spec fn is_kept(finish: Finish, version: Tournament, other: Tournament?) -> Bool {
  other is some(twin) and twin.details == version.details and twin.roster.finishes.has(finish)
}
