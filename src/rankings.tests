// Compares the results that the index finds with a plain search of every saved finish.
import ./roster { Pair }
import ./scoring { Scale, Step }
import ./state { Circuit, Details }

// Some names begin with others, and the dates cross a year, a leap day and the start of 1970.
const circuits: List<Name> = ["tour", "tour-b"]
const players: List<Name> = ["an", "an-a", "ana", "bea"]

const last_days: List<Text> = [
  "0000-01-02", "1969-12-31", "1970-01-01", "2027-12-31", "2028-02-29", "2028-03-01", "9999-12-31",
]

const periods: List<scoring.PeriodDays> = [1, 2, 61, 62, 3660]

type OneOfTwo = Int where 0 <= it < 2
type OneOfThree = Int where 0 <= it < 3
type OneOfSeven = Int where 0 <= it < 7

// All four players take part, in one of the three ways that they can pair up.
data Event { circuit: OneOfTwo, day: OneOfSeven, pairing: OneOfThree, places: [OneOfThree; 2] }
type Events = List<Event> where it.size <= 8

fn day(text: Str) -> Date { Date.parse(text) else panic("not a date") }

fn state_with(events: [Event], settings: Settings) -> State {
  var state = State.new()
  for n, circuit in circuits {
    state.circuits.put(circuit, Circuit { settings, revision: 1 })
    steps: List<Step> = [Step { place: 1, points: 50 + n }, Step { place: 2, points: 20 + n }]
    state.grades.put((circuit, "open"), Scale { steps })
  }

  for n, event in events {
    var others = copy players[1..], played = Roster()
    partner = others.remove(event.pairing)
    played.record(Finish { pair: Pair(others[0], others[1]), place: 1 + event.places[0] })
    played.record(Finish { pair: Pair(players[0], partner), place: 1 + event.places[1] })
    details = Details {
      grade: "open",
      deadline: day("0000-01-01"),
      last_day: day(last_days[event.day]),
      draw: Draw { main: 1, qualifying: 0 },
    }

    state.tournaments.put((circuits[event.circuit], "t{n}"), Tournament { details, roster: played })
  }

  state
}

// All of a player's results in the period, in the order that they count.
fn search(state: State, circuit: Name, player: Name, today: Date, days: Int) -> List<Result> {
  var found = List<Result>()
  for ((owner, tournament), saved) in state.tournaments.all().to_list() {
    date = saved.details.last_day
    if owner != circuit or not (0 <= time.days_between(date, today) < days) { continue }

    for Finish { pair, place } in saved.roster.finishes {
      points = (if place == 1 { 50 } else { 20 }) + if circuit == "tour" { 0 } else { 1 }
      for (one, partner) in [(pair.first, pair.second), (pair.second, pair.first)] {
        if one == player {
          found.push(Result { tournament, date, partner, place, points })
        }
      }
    }
  }

  found
    .sorted_by(it => (it.points, it.date, it.place, it.partner[..], it.tournament[..]))
    .reversed()
}

test "a player's counted results are the best of all that a plain search finds" (
  events: Events,
  best: OneOfThree,
) {
  for days in periods {
    state = state_with(events, Settings { best: 1 + 2 * best, days })
    for circuit in circuits {
      for today in last_days.map(text => day(text)) {
        for player in players {
          expect on(state, circuit, today).standing(player).counted
            == search(state, circuit, player, today, days).first_items(1 + 2 * best)
        }
      }
    }
  }
}
