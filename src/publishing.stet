// Publishes a tournament's list. It's derived in the same change that saves it, so it's never from
// a session's snapshot or trial.
import server/rules
import server/saved_state
import ./access { Official }
import ./issues { Issue, IssueNumber, Reason }
import ./names { Name }
import ./rankings
import ./state { database, State }

pub fn publish(official: Official, name: Name) {
  claim if succeeds { saved_state.Database.change returned _ }

  database.change(rules.no_caller(), (state, tx) => {
    // Any tournament's list can be published once. It's then in force, and nothing else changes.
    claim succeeds
      == (is_known(old state, official.circuit, name)
        and (old state).issues.latest_number(official.circuit, name) == 0)
    claim if succeeds {
      state.issues.follows(
        old state.issues,
        official.circuit,
        name,
        draw_up(old state, official.circuit, name, old tx.now, none),
      )
    }

    claim keeps_all_but_issues(state, old state, official.circuit)

    issue = draw_up(state, official.circuit, name, tx.now, none)
    state.issues.publish(official.circuit, name, issue)
    state.raise_revision(official.circuit)
  })
}

pub fn reissue(official: Official, name: Name, replaced: IssueNumber, reason: Reason) {
  claim if succeeds { saved_state.Database.change returned _ }

  database.change(rules.no_caller(), (state, tx) => {
    // The latest issue can always be followed while there's room, and nothing else changes.
    claim succeeds
      == (is_known(old state, official.circuit, name)
        and (old state).issues.latest_number(official.circuit, name) == replaced
        and replaced < 1_000)
    claim if succeeds {
      state.issues.follows(
        old state.issues,
        official.circuit,
        name,
        draw_up(old state, official.circuit, name, old tx.now, reason),
      )
    }

    claim keeps_all_but_issues(state, old state, official.circuit)

    issue = draw_up(state, official.circuit, name, tx.now, reason)
    state.issues.reissue(official.circuit, name, replaced, issue)
    state.raise_revision(official.circuit)
  })
}

// Whether only the issues and this circuit's revision may have changed.
spec fn keeps_all_but_issues(state: State, before: State, circuit: Name) -> Bool {
  identical(state, State { ..before, issues: state.issues, circuits: state.circuits })
    and state.circuits.row(circuit)?.settings == before.circuits.row(circuit)?.settings
    and every other: Name {
      other == circuit or state.circuits.row(other) == before.circuits.row(other)
    }
}

spec fn is_known(state: State, circuit: Name, name: Name) -> Bool {
  state.circuits.row(circuit) is not none and state.tournaments.row((circuit, name)) is not none
}

fn draw_up(state: State, circuit: Name, name: Name, now: Moment, reason: Reason?) -> Issue {
  claim succeeds == is_known(state, circuit, name)
  claim if succeeds {
    state.tournaments.row((circuit, name)) is some(saved)
      and result.list == rankings.list_for(state, circuit, saved)
      and result.deadline == saved.details.deadline
      and result.reason == reason
  }

  tournament = state.tournament(circuit, name)
  list = rankings.list_for(state, circuit, tournament)
  Issue { deadline: tournament.details.deadline, list, issued_at: now, reason }
}
