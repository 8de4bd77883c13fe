// Publishes a tournament's list. It's derived in the same change that saves it, so it's never from
// a session's snapshot or trial.
import server/rules
import ./access { Official }
import ./issues { Issue, IssueNumber, Reason }
import ./names { Name }
import ./rankings
import ./state { database, State }

pub fn publish(official: Official, name: Name) {
  database.change(rules.no_caller(), (state, tx) => {
    issue = draw_up(state, official.circuit, name, tx.now, none)
    state.issues.publish(official.circuit, name, issue)
  })
}

pub fn reissue(official: Official, name: Name, replaced: IssueNumber, reason: Reason) {
  database.change(rules.no_caller(), (state, tx) => {
    issue = draw_up(state, official.circuit, name, tx.now, reason)
    state.issues.reissue(official.circuit, name, replaced, issue)
  })
}

fn draw_up(state: State, circuit: Name, name: Name, now: Moment, reason: Reason?) -> Issue {
  tournament = state.tournament(circuit, name)
  list = rankings.list_for(state, circuit, tournament)
  Issue { deadline: tournament.details.deadline, list, issued_at: now, reason }
}
