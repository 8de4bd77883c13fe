// One client's work on one circuit. Nothing in a Session is shared with another connection.
import ./access { Official }
import ./long_work
import ./names { Name }
import ./protocol { Command }
import ./publishing
import ./rejection { Rejection }
import ./replies
import ./state { database }
import ./transaction { Transaction }
import ./view { View }

// A snapshot keeps an old version of the data in memory, so nobody may hold one for good.
const view_lifetime = 4h

type OpenView { view: View, opened_at: MonotonicTime }

pub type Session {
  circuit: Name,
  official: Official?,
  pending: Transaction? = none,
  opened: OpenView? = none,
}

pub fn for_visitor(circuit: Name) -> Session {
  _ = database.state().circuit(circuit)
  Session { circuit, official: none }
}

pub fn for_official(official: Official) -> Session {
  Session { circuit: official.circuit, official }
}

pub fn Session.abort_transaction(edit self) {
  if edit @pending is some(pending) { pending.abort() }
}

// Returns the reply.
pub fn Session.run(edit self, command: Command) -> Text {
  if @opened is some(open) and Clock.monotonic() - open.opened_at >= view_lifetime {
    @opened = none
  }

  match command {
    :query(query) => {
      saved = database.state()
      long_work.run(() => replies.to_query(saved, @circuit, query))
    }
    :open(target) => {
      @opened = none  // If this is refused, later questions mustn't be answered from the old one.
      (opened, reply) = view.open(database.state(), @circuit, target)
      @opened = OpenView { view: opened, opened_at: Clock.monotonic() }
      reply
    }
    :ask(question) => {
      edit open = @opened else fail Rejection.no_view
      open.view.answer(question)
    }
    :experiment(experiment) => {
      edit open = @opened else fail Rejection.no_view
      open.view.run(experiment)
    }
    :begin => {
      @pending = transaction.begin(@idle_official())
      "OK"
    }
    :update(update) => {
      edit pending = @pending else fail Rejection.no_transaction
      if pending.add(update) is some(moves) { replies.moves(moves) } else { "OK" }
    }
    :preview => {
      edit pending = @pending else fail Rejection.no_transaction
      replies.moves(pending.preview())
    }
    :commit => {
      pending = @pending.take() else fail Rejection.no_transaction
      pending.commit() catch Rejection(:stale) {
        @pending = pending  // It stays open, for the official to look again.
        fail Rejection.stale
      }

      "OK"
    }
    :rollback => {
      _ = @pending.take() else fail Rejection.no_transaction
      "OK"
    }
    :publish(name) => {
      publishing.publish(@idle_official(), name)
      "OK issue=1"
    }
    :reissue(name, replaced, reason) => {
      publishing.reissue(@idle_official(), name, replaced, reason)
      "OK issue={replaced + 1}"
    }
  }
}

// Fails unless this is an official who has no transaction open.
fn Session.idle_official(self) -> Official {
  if @pending is not none { fail Rejection.in_transaction }
  @official else fail Rejection.not_official
}
