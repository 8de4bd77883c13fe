// Derives standings from the saved finishes. No points are saved, so none can be out of date.
import time { Date }
import ./entry_list { Draw, EntryList }
import ./names { Name }
import ./roster { Roster }
import ./scoring { Result, Settings, Standing }
import ./state { State, Tournament }

// One circuit's rankings on one day.
pub type Rankings { state: read State, circuit: Name, settings: Settings, today: Date }

pub fn on(state: State, circuit: Name, today: Date) -> Rankings {
  Rankings { state, circuit, settings: state.circuit(circuit).settings, today }
}

pub fn Rankings.standing(self, player: Name) -> Standing {
  Standing { player, counted: scoring.count_best(@recent_results(player), @settings, @today) }
}

fn Rankings.recent_results(self, player: Name) -> List<Result> {
  var results = List<Result>()
  latest_first = @state.tournaments
    .all_by(it => it.finisher)
    .under((@circuit, player))
    .through((@circuit, player, @today))
    .reversed()
  for row in latest_first {
    (_, _, date, place, partner) = row.walk_key()
    if not @settings.is_in_period(date, @today) { break }

    grade = row.read(tournament => tournament.details.grade)
    points = @state.grades.read((@circuit, grade), scale => scale.points_for(place))
      else panic("a tournament's grade exists")
    results.push(Result { tournament: row.key().1, date, partner, place, points })
  }

  results
}

pub fn Rankings.rank(self, roster: Roster, draw: Draw) -> EntryList {
  EntryList(roster, draw, player => @standing(player))
}

// The list that a tournament would have if it were published now.
pub fn list_for(state: State, circuit: Name, tournament: Tournament) -> EntryList {
  on(state, circuit, tournament.details.deadline).rank(tournament.roster, tournament.details.draw)
}

// Players with the same points share a rank.
pub data Ranked { rank: Int, player: Name, points: Int }

// Every registered player, by points and then by name.
pub fn Rankings.all_players(self) -> List<Ranked> {
  var totals = List<(Name, Int)>()
  for row in @state.players.all().under(@circuit) {
    player = row.key().1
    totals.push((player, @standing(player).points()))
  }

  totals.sort_by_int(((_, points)) => -points)

  var ranked = List<Ranked>()
  for position, (player, points) in totals {
    rank = if ranked.last() is some(above) and above.points == points {
      above.rank
    } else {
      position + 1
    }

    ranked.push(Ranked { rank, player, points })
  }

  ranked
}
