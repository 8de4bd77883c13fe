// One client's work on one circuit. Nothing in a Session is shared with another connection.
import ./access { Official }
import ./long_work
import ./names { Name }
import ./protocol { Command }
import ./publishing
import ./rejection { Rejection }
import ./replies
import ./snapshot { Snapshot }
import ./state { database }
import ./transaction { Transaction }
import ./trial
import ./view { View }

pub type Session {
  circuit: Name,
  official: Official?,
  pending: Transaction? = none,
  view: View? = none,
}

pub fn for_visitor(circuit: Name) -> Session {
  _ = database.state().circuit(circuit)
  Session { circuit, official: none }
}

pub fn for_official(official: Official) -> Session {
  Session { circuit: official.circuit, official }
}

pub fn Session.check_no_transaction(self) {
  if @pending is not none { fail Rejection.in_transaction }
}

pub fn Session.abort_transaction(edit self) {
  if edit @pending is some(pending) { pending.abort() }
}

// Returns the reply.
pub fn Session.run(edit self, command: Command) -> Text {
  match command {
    :query(query) => {
      saved = database.state()
      long_work.run(() => replies.to_query(saved, @circuit, query))
    }
    :open_date(date) => {
      @view = none
      @view = :date(Snapshot(database.state(), @circuit, date))
      "OK date={date}"
    }
    :open_tournament(name) => {
      @view = none
      opened = trial.open(database.state(), @circuit, name)
      reply = "OK date={opened.snapshot.date} {replies.section_sizes(opened.list)}"
      @view = :tournament(opened)
      reply
    }
    :open_issue(name, asked) => {
      @view = none
      saved = database.state()
      number = asked else saved.issues.count(@circuit, name)
      issue = saved.issues.get(@circuit, name, number) else fail Rejection.no_issue
      @view = :published(issue.list)
      replies.issue_heading(number, issue)
    }
    :ask(question) => {
      edit open = @view else fail Rejection.no_view
      open.answer(question)
    }
    :experiment(experiment) => {
      edit open = @view else fail Rejection.no_view
      open.run(experiment)
    }
    :begin => {
      @pending = transaction.begin(@idle_official())
      "OK"
    }
    :update(update) => {
      edit pending = @pending else fail Rejection.no_transaction
      if pending.add(update) is some(moves) { replies.moves(moves) } else { "OK" }
    }
    :preview => {
      edit pending = @pending else fail Rejection.no_transaction
      replies.moves(pending.preview())
    }
    :commit => {
      pending = @pending.take() else fail Rejection.no_transaction
      pending.commit() catch Rejection(:stale) {
        @pending = pending  // It stays open, for the official to look again.
        fail Rejection.stale
      }

      "OK"
    }
    :rollback => {
      _ = @pending.take() else fail Rejection.no_transaction
      "OK"
    }
    :publish(name) => {
      publishing.publish(@idle_official(), name)
      "OK issue=1"
    }
    :reissue(name, replaced, reason) => {
      publishing.reissue(@idle_official(), name, replaced, reason)
      "OK issue={replaced + 1}"
    }
  }
}

// Fails unless this is an official who has no transaction open.
fn Session.idle_official(self) -> Official {
  @check_no_transaction()
  @official else fail Rejection.not_official
}
