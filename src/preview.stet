// Finds every pair that a transaction would take across a cutoff, at any of a circuit's
// tournaments.
import time { Date }
import ./entry_list { Crossing, Section }
import ./names { Name }
import ./rankings
import ./roster { Pair }
import ./scoring { Settings }
import ./state { State, Tournament }
import ./updates { Update }

// Where the tournament's published list has the pair, whatever the transaction does.
pub type Published = no_list | listed(Section?)

pub data Move { tournament: Name, crossing: Crossing, published: Published }

// `after` is `before` with `made` applied. The moves are in order of tournament, and then of the
// new list. A pair that's being entered or withdrawn isn't one, though those that it shifts are.
pub fn moves(before: State, after: State, circuit: Name, made: [Update]) -> List<Move> {
  // Each move is a real one.
  claim if succeeds {
    every move in result { is_true(move, before, after, circuit) }
  }

  reach = Reach(before, after, circuit, made)
  var found = List<Move>()
  for row in before.tournaments.all().under(circuit) {
    invariant every move in found { is_true(move, before, after, circuit) }

    name = row.key().1
    prove before.tournaments.row((circuit, name)) == row.value()
    if not row.read(tournament => reach.may_change_list(name, tournament)) { continue }

    crossings = entry_list.crossings(
      rankings.list_for(before, circuit, row.value()),
      rankings.list_for(after, circuit, after.tournament(circuit, name)),
    )
    issue = after.issues.in_force(circuit, name)
    for crossing in crossings {
      invariant every move in found { is_true(move, before, after, circuit) }

      if crossing.before is none or crossing.after is none { continue }
      published: Published = match issue {
        some(in_force) => :listed(in_force.list.section_of(crossing.pair))
        none => :no_list
      }

      found.push(Move { tournament: name, crossing, published })
    }
  }

  found
}

// Whether a move gives the pair's sections on the two derived lists, and on the published one.
spec fn is_true(move: Move, before: State, after: State, circuit: Name) -> Bool {
  Crossing { pair, before: from, after: to } = move.crossing
  from is not none
    and to is not none
    and from != to
    and from == section_in(before, circuit, move.tournament, pair)
    and to == section_in(after, circuit, move.tournament, pair)
    and match after.issues.latest(circuit, move.tournament) {
      some(issue) => move.published is :listed(section) and section == issue.list.section_of(pair)
      none => move.published is :no_list
    }
}

fn section_in(state: State, circuit: Name, name: Name, pair: Pair) -> Section? {
  list = rankings.list_for(state, circuit, try state.tournaments.get((circuit, name))) catch _ {
    return none
  }

  list.section_of(pair)
}

// What a transaction touches. It saves ranking every tournament in the circuit's history twice.
type Reach {
  settings: Settings,
  has_new_settings: Bool,
  tournaments: Set<Name> = Set(),
  result_dates: Map<Name, Set<Date>> = Map(),  // the dates of each player's changed results
}

fn Reach.new(before: State, after: State, circuit: Name, made: [Update]) -> Reach {
  settings = after.circuit(circuit).settings
  var reach = Reach {
    settings,
    has_new_settings: before.circuits.get(circuit)?.settings != settings,
  }

  for update in made {
    // The other updates only add what no earlier tournament can refer to, or change the settings.
    if update is :at_tournament(name, _) { reach.tournaments.add(name) }
  }

  for name in reach.tournaments.keys() {
    (was, now) = (before.tournaments.get((circuit, name)), after.tournament(circuit, name))
    reach.add_results_of(now, was)
    if was is some(earlier) { reach.add_results_of(earlier, now) }
  }

  reach
}

// Adds the results in one version of a tournament that aren't the same in the other.
fn Reach.add_results_of(edit self, version: Tournament, other: Tournament?) {
  for finish in version.roster.finishes {
    is_same =
      other is some(twin) and twin.details == version.details and twin.roster.finishes.has(finish)
    if is_same { continue }

    for player in [finish.pair.first, finish.pair.second] {
      @result_dates.get_or_insert(player, Set()).add(version.details.last_day)
    }
  }
}

fn Reach.may_change_list(self, name: Name, tournament: Tournament) -> Bool {
  deadline = tournament.details.deadline
  @has_new_settings or @tournaments.has(name) or tournament.roster.entries.any(pair => {
    @may_change_points(pair.first, deadline) or @may_change_points(pair.second, deadline)
  })
}

fn Reach.may_change_points(self, player: Name, deadline: Date) -> Bool {
  dates = @result_dates.get(player) else return false
  dates.any(date => @settings.is_in_period(date, deadline))
}
