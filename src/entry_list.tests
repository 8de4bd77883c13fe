import time { Date }
import ./scoring { Points, Result }

// Pair n is players "a{n}" and "b{n}", who have one result each, worth points[n].
fn list_of(points: [Points], draw: Draw) -> EntryList {
  var roster = Roster()
  for n in 0..points.size { roster.enter(pair(n)) }
  entered = roster.entries.map(each => Entrant(each, player => {
    n = player[1..].to_int() else panic("not one of these players")
    date = Date { year: 2026, month: 1, day: 1 }
    earned = Result { tournament: "rio", date, partner: "zoe", place: 1, points: points[n] }
    Standing { player, counted: [earned] }
  }))

  EntryList(roster, draw, entered)
}

fn pair(n: Int) -> Pair { Pair("a{n}", "b{n}") }

test "pairs go in order of points, and then of entry" {
  list = list_of([10, 30, 10, 20, 10], Draw { main: 1, qualifying: 2 })
  expect list.entrants.map(entrant => entrant.pair) == [1, 3, 0, 2, 4].map(n => pair(n))
  expect list.entrants.map(entrant => entrant.points()) == [60, 40, 20, 20, 20]
  expect list.entrants.map(entrant => list.section_of(entrant.pair)?.name else "none")
    == ["main", "qualifying", "qualifying", "reserve", "reserve"]
  expect list.section_of(pair(5)) is none
}

test "without a qualifying round, the reserves follow the main draw" {
  expect Draw { main: 2, qualifying: 0 }.section_at(1) == :main
  expect Draw { main: 2, qualifying: 0 }.section_at(2) == :reserve
}

test "one pair's rise pushes another over each cutoff, and a move within a section isn't a crossing" {
  draw = Draw { main: 2, qualifying: 1 }
  expect crossings(list_of([40, 30, 20, 10], draw), list_of([40, 30, 20, 50], draw)) == [
    Crossing { pair: pair(3), before: :reserve, after: :main },
    Crossing { pair: pair(1), before: :main, after: :qualifying },
    Crossing { pair: pair(2), before: :qualifying, after: :reserve },
  ]
}

test "joining and leaving the list are crossings" {
  draw = Draw { main: 1, qualifying: 0 }
  (empty, single) = (list_of([], draw), list_of([5], draw))
  expect crossings(empty, single) == [Crossing { pair: pair(0), before: none, after: :main }]
  expect crossings(single, empty) == [Crossing { pair: pair(0), before: :main, after: none }]
}
