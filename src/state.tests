import ./entry_list { EntryList }
import ./issues { Issue }
import ./scoring

fn empty_issue(main: entry_list.DrawSize) -> Issue {
  list = EntryList(Roster(), Draw { main, qualifying: 0 }, [])
  deadline = Date { year: 2026, month: 6, day: 10 }
  Issue { deadline, list, issued_at: Moment.epoch(), reason: none }
}

// Returns whether the rules allow an edit to a State in which one list has been published.
fn is_allowed(make_edit: fn(edit State) fails Rejection) -> Bool {
  var before = State.new()
  before.issues.publish("tour", "rome", empty_issue(16))

  var after = copy before, tx = saved_state.fake_tx("", Moment.epoch())
  make_edit(edit after)
  saved_state.run_rules(before, after, edit tx)
  tx.broken_rule is none
}

fn revise(edit state: State, circuit: Name) {
  state.circuits.put(circuit, Circuit { settings: Settings { best: 1, days: 1 }, revision: 1 })
}

test "an issue can be followed by another, but not removed or replaced" {
  expect is_allowed(state => {
    revise(edit state, "tour")
    state.issues.reissue("tour", "rome", 1, empty_issue(24))
  })

  expect not is_allowed(state => {
    revise(edit state, "tour")
    state.issues = Issues.new()
  })

  expect not is_allowed(state => {
    revise(edit state, "tour")
    state.issues = Issues.new()
    state.issues.publish("tour", "rome", empty_issue(24))
  })
}

test "a tournament has room for 1,000 issues" {
  var issues = Issues.new()
  issues.publish("tour", "rome", empty_issue(16))
  for replaced in 1..1000 { issues.reissue("tour", "rome", replaced, empty_issue(24)) }
  expect issues.reissue("tour", "rome", 1000, empty_issue(32)) fails :full
  expect issues.in_force("tour", "rome") == empty_issue(24)
  expect issues.get("tour", "rome", 1) == empty_issue(16)
}

test "a circuit's data can't change unless its revision goes up" {
  settings = Settings { best: 1, days: 1 }
  (deadline, last_day) =
    (Date { year: 2026, month: 6, day: 10 }, Date { year: 2026, month: 7, day: 1 })
  details = Details { grade: "open", deadline, last_day, draw: Draw { main: 1, qualifying: 0 } }
  (table_name, revised) =
    (each("circuits", "grades", "players", "issues", "tournaments"), each("tour", "league"))
  expect (revised == "tour") == is_allowed(state => {
    match table_name {
      "circuits" => state.circuits.put("tour", Circuit { settings, revision: 0 })
      "grades" =>
        state.grades.put(("tour", "open"), Scale { steps: [scoring.Step { place: 1, points: 1 }] })
      "players" => state.players.put(("tour", "ana"), Player {})
      "issues" => state.issues.publish("tour", "lima", empty_issue(16))
      else => state.tournaments.put(("tour", "rome"), Tournament { details, roster: Roster() })
    }

    revise(edit state, Name.of(revised) else panic("not a name"))
  })
}
