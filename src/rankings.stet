// Derives standings from the saved finishes. No points are saved, so none can be out of date.
import time { Date }
import ./entry_list { Draw, Entrant, EntryList }
import ./names { Name }
import ./roster { Finish, Roster }
import ./scoring { Result, Settings, Standing }
import ./state { State, Tournament }

// One circuit's rankings on one day.
pub type Rankings { state: read State, circuit: Name, settings: Settings, today: Date }

pub fn on(state: State, circuit: Name, today: Date) -> Rankings {
  claim succeeds == (state.circuits.row(circuit) is not none)
  claim if succeeds {
    identical(result.state, state)
      and result.circuit == circuit
      and result.today == today
      and state.circuits.row(circuit)?.settings == result.settings
  }

  Rankings { state, circuit, settings: state.circuit(circuit).settings, today }
}

pub fn Rankings.standing(self, player: Name) -> Standing {
  // The counted results are the best of all those that were found.
  claim result.player == player
  claim result.counted == scoring.count_best(@recent_results(player), @settings, @today)
  claim is_within_rules(@state, @circuit, @settings, @today, result)

  Standing { player, counted: scoring.count_best(@recent_results(player), @settings, @today) }
}

// Whether a player has no more results than are allowed, and earned each within the period.
pub spec fn is_within_rules(
  state: State,
  circuit: Name,
  settings: Settings,
  today: Date,
  standing: Standing,
) -> Bool {
  standing.counted.size <= settings.best and every counted in standing.counted {
    is_earned(state, circuit, standing.player, counted)
      and 0 <= time.days_between(counted.date, today) < settings.days
  }
}

// Whether a result is one of the player's saved finishes at this circuit, dated by its tournament's
// last day, and worth what that tournament's grade gives for its place.
pub spec fn is_earned(state: State, circuit: Name, player: Name, earned: Result) -> Bool {
  state.tournaments.row((circuit, earned.tournament)) is some(tournament)
    and tournament.details.last_day == earned.date
    and state.grades.row((circuit, tournament.details.grade)) is some(scale)
    and scale.points_for(earned.place) == earned.points
    and any finish in tournament.roster.finishes {
      finish.place == earned.place
        and ((finish.pair.first == player and finish.pair.second == earned.partner)
          or (finish.pair.second == player and finish.pair.first == earned.partner))
    }
}

// A proof can't see which keys a walk of this index reaches, so it's only tested that this finds
// each result once.
fn Rankings.recent_results(self, player: Name) -> List<Result> {
  claim every found in result { is_earned(@state, @circuit, player, found) }

  var results = List<Result>()
  latest_first = @state.tournaments
    .all_by(it => it.finisher)
    .under((@circuit, player))
    .through((@circuit, player, @today))
    .reversed()
  for row in latest_first {
    (_, _, date, at) = row.walk_key()
    if not @settings.is_in_period(date, @today) { break }

    (circuit, name) = row.key()
    if circuit != @circuit { panic("the index keeps each circuit's finishes apart") }
    prove @state.tournaments.row(row.key()) == row.value()
    earned = row.read(tournament => @result_at(name, tournament, at, player))
    prove is_earned(@state, @circuit, player, earned)
    results.push(earned)
  }

  results
}

fn Rankings.result_at(self, name: Name, tournament: Tournament, at: Int, player: Name) -> Result {
  claim if @state.tournaments.row((@circuit, name)) == tournament {
    is_earned(@state, @circuit, player, result)
  }

  Finish { pair, place } = tournament.roster.finishes[at]
  partner = pair.partner_of(player) else panic("the index finds a player's own finishes")
  points = @state.grades.read(
    (@circuit, tournament.details.grade),
    scale => scale.points_for(place),
  ) else panic("a tournament's grade exists")
  Result { tournament: name, date: tournament.details.last_day, partner, place, points }
}

pub fn Rankings.rank(self, roster: Roster, draw: Draw) -> EntryList {
  claim result.draw == draw
    and result.empty == roster.ungranted()
    and result.honors_cards_of(roster)
  claim every entrant in result.entrants {
    entrant.first == @standing(entrant.pair.first)
      and entrant.second == @standing(entrant.pair.second)
  }

  claim every entrant in result.entrants {
    is_within_rules(@state, @circuit, @settings, @today, entrant.first)
      and is_within_rules(@state, @circuit, @settings, @today, entrant.second)
  }

  var entered = List<Entrant>()
  for done, pair in roster.entries {
    invariant entered.size == done
      and every at in 0..done { entered[at].pair == roster.entries[at] }
    invariant every entrant in entered {
      entrant.first == @standing(entrant.pair.first)
        and entrant.second == @standing(entrant.pair.second)
    }

    invariant every entrant in entered {
      is_within_rules(@state, @circuit, @settings, @today, entrant.first)
        and is_within_rules(@state, @circuit, @settings, @today, entrant.second)
    }

    entered.push(Entrant(pair, player => @standing(player)))
  }

  EntryList(roster, draw, entered)
}

// The list that a tournament would have if it were published now.
pub fn list_for(state: State, circuit: Name, tournament: Tournament) -> EntryList {
  spec deadline = tournament.details.deadline
  claim succeeds == (state.circuits.row(circuit) is not none)

  // It has the tournament's own entries and cutoffs.
  claim if succeeds {
    result.draw == tournament.details.draw
      and result.empty == tournament.roster.ungranted()
      and result.entrants.size == tournament.roster.entries.size
      and every pair in tournament.roster.entries {
        result.entrants.any(entrant => entrant.pair == pair)
      }
  }

  // It's placed by the tournament's own holds and cards.
  claim if succeeds {
    result == on(state, circuit, deadline).rank(tournament.roster, tournament.details.draw)
  }

  // Each player has their standing at the deadline, under the circuit's own settings.
  claim if succeeds {
    every entrant in result.entrants {
      entrant.first == on(state, circuit, deadline).standing(entrant.pair.first)
        and entrant.second == on(state, circuit, deadline).standing(entrant.pair.second)
    }
  }

  claim if succeeds and state.circuits.row(circuit) is some(saved) {
    every entrant in result.entrants {
      is_within_rules(state, circuit, saved.settings, deadline, entrant.first)
        and is_within_rules(state, circuit, saved.settings, deadline, entrant.second)
    }
  }

  // Nobody gets into a tournament on a result from that tournament, or from one that ends later.
  claim if succeeds {
    every entrant in result.entrants {
      every counted in entrant.first.counted + entrant.second.counted {
        counted.date < tournament.details.last_day
      }
    }
  }

  on(state, circuit, tournament.details.deadline).rank(tournament.roster, tournament.details.draw)
}

// Players with the same points share a rank.
pub data Ranked { rank: Int, player: Name, points: Int }

// Every registered player, by points and then by name.
pub fn Rankings.all_players(self) -> List<Ranked> {
  // A player is ranked on the same points that their pairs are, and never below one with fewer.
  claim every row in result { row.points == @standing(row.player).points() }
  claim every lower in 1..result.size { result[lower - 1].points >= result[lower].points }

  var totals = List<(Name, Int)>()
  for row in @state.players.all().under(@circuit) {
    invariant every total in totals { total.1 == @standing(total.0).points() }
    invariant every total in totals { total.1 >= 0 }

    player = row.key().1
    totals.push((player, @standing(player).points()))
  }

  totals.sort_by_int(((_, points)) => -points)

  var ranked = List<Ranked>()
  for position, (player, points) in totals {
    invariant ranked.size == position
      and every at in 0..position { (ranked[at].player, ranked[at].points) == totals[at] }

    rank = if ranked.last() is some(above) and above.points == points {
      above.rank
    } else {
      position + 1
    }

    ranked.push(Ranked { rank, player, points })
  }

  ranked
}
