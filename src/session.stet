// One client's work on one circuit. Nothing in a Session is shared with another connection.
import ./access { Official }
import ./names { Name }
import ./protocol { Command }
import ./rejection { Rejection }
import ./replies
import ./snapshot { Snapshot }
import ./state { database }
import ./transaction { Transaction }
import ./trial
import ./view { View }

pub type Session {
  circuit: Name,
  official: Official?,
  pending: Transaction? = none,
  view: View? = none,
}

pub fn for_visitor(circuit: Name) -> Session {
  _ = database.state().circuit(circuit)
  Session { circuit, official: none }
}

pub fn for_official(official: Official) -> Session {
  Session { circuit: official.circuit, official }
}

pub fn Session.check_no_transaction(self) {
  if @pending is not none { fail Rejection.in_transaction }
}

pub fn Session.abort_transaction(edit self) {
  if edit @pending is some(pending) { pending.abort() }
}

// Returns the reply.
pub fn Session.run(edit self, command: Command) -> Text {
  match command {
    :query(query) => replies.to_query(database.state(), @circuit, query)
    :open_date(date) => {
      @view = none
      @view = :date(Snapshot(database.state(), @circuit, date))
      "OK date={date}"
    }
    :open_tournament(name) => {
      @view = none
      opened = trial.open(database.state(), @circuit, name)
      reply = "OK date={opened.snapshot.date} {replies.section_sizes(opened.list)}"
      @view = :tournament(opened)
      reply
    }
    :ask(question) => {
      edit open = @view else fail Rejection.no_view
      open.answer(question)
    }
    :experiment(experiment) => {
      edit open = @view else fail Rejection.no_view
      open.run(experiment)
    }
    :begin => {
      @check_no_transaction()
      @pending = transaction.begin(@official else fail Rejection.not_official)
      "OK"
    }
    :update(update) => {
      edit pending = @pending else fail Rejection.no_transaction
      pending.add(update)
      "OK"
    }
    :commit => {
      pending = @pending.take() else fail Rejection.no_transaction
      pending.commit()
      "OK"
    }
    :rollback => {
      _ = @pending.take() else fail Rejection.no_transaction
      "OK"
    }
  }
}
