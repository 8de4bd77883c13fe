fn day(text: Str) -> Date { Date.parse(text) else panic("not a date") }

fn earned(tournament: Name, date: Str, points: Points) -> Result {
  Result { tournament, date: day(date), partner: "bea", place: 1, points }
}

fn counted(results: [Result], best: BestCount, days: PeriodDays, today: Str) -> Text {
  count_best(results, Settings { best, days }, day(today)).map(each => each.tournament).join(" ")
}

fn steps(pairs: [(Place, Points)]) -> List<Step> {
  pairs.map(((place, points)) => Step { place, points })
}

test "a place earns the points of the last step that it has reached" {
  scale = Scale { steps: steps([(1, 600), (2, 500), (5, 300), (9, 0)]) }
  places: List<Place> = [1, 2, 4, 5, 8, 9, 1000]
  expect places.map(place => scale.points_for(place)) == [600, 500, 500, 300, 300, 0, 0]
}

test "a scale starts at first place, and never rises" {
  expect is_scale(steps([(1, 5), (2, 5)]))
  expect not is_scale([])
  expect not is_scale(steps([(2, 5)]))
  expect not is_scale(steps([(1, 5), (1, 4)]))
  expect not is_scale(steps([(1, 5), (3, 4), (2, 3)]))
  expect not is_scale(steps([(1, 5), (2, 6)]))
}

test "only the best results count, and the later of two equal ones" {
  results = [
    earned("a", "2026-01-01", 50),
    earned("b", "2026-03-01", 90),
    earned("c", "2026-02-01", 50),
    earned("d", "2026-04-01", 10),
  ]
  expect counted(results, 2, 365, "2026-06-01") == "b c"
  expect counted(results, 30, 365, "2026-06-01") == "b c a d"
  expect counted([], 2, 365, "2026-06-01") == ""
}

test "a result counts from its own day, for exactly the period's number of days" {
  results = [earned("a", "2027-06-01", 50)]
  expect counted(results, 1, 365, "2027-05-31") == ""
  expect counted(results, 1, 365, "2027-06-01") == "a"
  expect counted(results, 1, 365, "2028-05-30") == "a"  // 2028 is a leap year.
  expect counted(results, 1, 365, "2028-05-31") == ""
}

test "the calendar's ends are ordinary days" {
  results = [earned("first", "0000-01-01", 5), earned("last", "9999-12-31", 5)]
  expect counted(results, 2, 3660, "0000-01-01") == "first"
  expect counted(results, 2, 3660, "9999-12-31") == "last"
}
