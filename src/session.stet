// One client's work on one circuit. Nothing in a Session is shared with another connection.
import tasks
import server/saved_state
import ./access { Official }
import ./headroom { Demand }
import ./long_work
import ./names { Name }
import ./protocol { Command, Intent }
import ./publishing
import ./rejection { Rejection }
import ./replies
import ./state { database }
import ./transaction { Transaction }
import ./view { View }

// A snapshot keeps an old version of the data in memory, so nobody may hold one for good.
const view_lifetime = 4h

type OpenView { view: View, opened_at: MonotonicTime }

pub type Session {
  circuit: Name,
  official: Official?,
  pending: Transaction? = none,
  opened: OpenView? = none,
  pub readonly has_failed_commit: Bool = false,  // USE lifts this, by starting a new session.
}
  // Only an official of this circuit has a transaction, and it's for this circuit.
  claim if @official is some(official) { official.circuit == @circuit }
  claim if @pending is some(pending) {
    @official is not none and pending.official.circuit == @circuit
  }
  claim every method {
    @circuit == old @circuit and identical(@official, old @official)
  }
  claim every method except [note_refusal] { @has_failed_commit == old @has_failed_commit }

pub fn Session.is_official(self) -> Bool { @official is not none }

// Whether it has no transaction that could be committed.
pub spec fn Session.is_aborted(self) -> Bool { @pending?.is_aborted else true }

pub fn for_visitor(circuit: Name) -> Session {
  claim if succeeds { not result.is_official() }

  _ = database.state().circuit(circuit)
  Session { circuit, official: none }
}

pub fn for_official(official: Official) -> Session {
  Session { circuit: official.circuit, official }
}

pub fn Session.has_view(self) -> Bool { @opened is not none }

// Call this before every line. A request to open something closes the old view first, so that its
// memory is free, and later questions aren't answered from it if the request is refused.
pub fn Session.prepare_for(edit self, intent: Intent) {
  has_expired = @opened is some(open) and Clock.monotonic() - open.opened_at >= view_lifetime
  if has_expired or intent is :open { @opened = none }
}

// A client that doesn't wait for replies mustn't go on to save or publish the rest of its work.
pub fn Session.note_refusal(edit self, intent: Intent) {
  claim @is_aborted()

  if edit @pending is some(pending) { pending.abort() }
  if intent is :commit { @has_failed_commit = true }
}

// Returns none for a command that takes little memory, or that only an official can run.
pub fn Session.demand(self, command: Command) -> Demand? {
  match command {
    :query(_) | :open(:tournament(_) | :issue(_, _)) | :experiment(_) => :other
    :ask(:rankings(_)) => if @opened?.view.is_unranked() else false { :rankings } else { none }
    :open(:date(_)) | :ask(:list(_, _) | :points(_) | :pair(_)) => none
    :begin | :update(_) | :preview | :commit | :rollback | :publish(_) | :reissue(_, _, _) => none
  }
}

// Returns the reply. The store is its only way to pass anything to another connection.
pub fn Session.run(edit self, command: Command) -> Text
    uses tasks, Clock, Log, Random, saved_state.Store {
  // Each way to save takes an official of this circuit and its own command, and is given nothing
  // from a trial.
  claim before Transaction.commit(pending) {
    command is :commit and old @is_official() and identical(old @pending, some(pending))
  }

  claim before publishing.publish(official, name) {
    command is :publish(asked) and asked == name and identical(old @official, some(official))
  }

  claim before publishing.reissue(official, name, replaced, reason) {
    command == Command.reissue(name, replaced, reason) and identical(old @official, some(official))
  }

  // Nothing is published once a commit has failed.
  claim if old @has_failed_commit {
    publishing.publish never called and publishing.reissue never called
  }

  // A commit or a publication is confirmed only once it has been made.
  claim if succeeds {
    match command {
      :commit => Transaction.commit returned _
      :publish(_) => publishing.publish returned _
      :reissue(_, _, _) => publishing.reissue returned _
      else => true
    }
  }

  // A transaction holds just the updates that were sent for it, so never a trial's pairings.
  claim if succeeds and @pending is some(pending) {
    pending.draft.updates == match command {
      :begin => []
      :update(update) => (old @pending?.draft.updates else []) + [update]
      else => old @pending?.draft.updates else []
    }
  }

  // A preview counts as shown only if it's this command's reply.
  claim if @pending is some(pending)
      and pending.draft.shown() != (old @pending?.draft.shown() else []) {
    succeeds and result == replies.moves(pending.draft.shown())
  }

  match command {
    :query(query) => {
      saved = database.state()
      long_work.run(() => replies.to_query(saved, @circuit, query))
    }
    :open(target) => {
      (opened, reply) = view.open(database.state(), @circuit, target)
      @opened = OpenView { view: opened, opened_at: Clock.monotonic() }
      reply
    }
    :ask(question) => {
      edit open = @opened else fail Rejection.no_view
      open.view.answer(question)
    }
    :experiment(experiment) => {
      edit open = @opened else fail Rejection.no_view
      open.view.run(experiment)
    }
    :begin => {
      @pending = transaction.begin(@idle_official())
      "OK"
    }
    :update(update) => {
      edit pending = @pending else fail Rejection.no_transaction
      if pending.add(update) is some(moves) { replies.moves(moves) } else { "OK" }
    }
    :preview => {
      edit pending = @pending else fail Rejection.no_transaction
      replies.moves(pending.preview())
    }
    :commit => {
      @commit()
      "OK"
    }
    :rollback => {
      _ = @pending.take() else fail Rejection.no_transaction
      "OK"
    }
    :publish(name) => {
      publishing.publish(@publisher(), name)
      "OK issue=1"
    }
    :reissue(name, replaced, reason) => {
      publishing.reissue(@publisher(), name, replaced, reason)
      "OK issue={replaced + 1}"
    }
  }
}

fn Session.commit(edit self) {
  pending = @pending.take() else fail Rejection.no_transaction
  pending.commit() catch Rejection(:stale) {
    @pending = pending  // It stays open, for the official to look again.
    fail Rejection.stale
  }
}

// A script that doesn't wait for replies mustn't publish a list that lacks its updates.
fn Session.publisher(self) -> Official {
  official = @idle_official()
  if @has_failed_commit { fail Rejection.commit_failed }
  official
}

// Fails unless this is an official who has no transaction open.
fn Session.idle_official(self) -> Official {
  if @pending is not none { fail Rejection.in_transaction }
  @official else fail Rejection.not_official
}
