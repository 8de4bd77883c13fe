// An official's unsaved updates. Each is tried on a private draft as it comes, so that a mistake is
// reported at its own line. A transaction holds no lock, so the commit checks them all again.
import server/rules
import server/saved_state
import ./access { Official }
import ./long_work
import ./preview { Move }
import ./rejection { Rejection }
import ./state { database, State }
import ./updates { Update }

const max_updates = 10_000

pub type Transaction {
  pub readonly official: Official,
  base: Frozen<State>,  // what was saved when it began, or at its last `preview`
  draft: State,         // the base, with the updates applied
  pub readonly updates: List<Update> = [],
  pub readonly shown: List<Move> = [],  // the last preview that the official was sent
  pub readonly is_aborted: Bool = false,
}
  claim every method {
    @official.circuit == old @official.circuit and (@is_aborted or not old @is_aborted)
  }
  claim every method except [add] { @updates == old @updates }
  claim every method except [add, preview] { @shown == old @shown }

pub fn begin(official: Official) -> Transaction {
  claim result.official.circuit == official.circuit
    and result.updates.is_empty()
    and result.shown.is_empty()
    and not result.is_aborted

  base = database.state()
  Transaction { official, draft: copy base.value, base }
}

// A client that sends its lines without waiting for replies mustn't save all but the bad one.
pub fn Transaction.abort(edit self) {
  claim @is_aborted

  @is_aborted = true
}

fn Transaction.check_not_aborted(self) {
  if @is_aborted { fail Rejection.aborted }
}

// Returns a preview of the whole transaction if the update is a correction.
pub fn Transaction.add(edit self, update: Update) -> List<Move>? {
  claim if succeeds {
    @updates == old @updates + [update] and (result is not none) == update.is_correction()
  }

  claim if succeeds and result is some(moves) {
    moves == preview.moves(@base, @draft, @official.circuit, @updates)
  }

  // A preview counts as shown only if it's returned.
  claim @shown == if succeeds { result else old @shown } else { old @shown }

  @check_not_aborted()
  if @updates.size >= max_updates { fail Rejection.full }
  updates.apply(edit @draft, @official.circuit, update)
  @updates.push(update)
  if not update.is_correction() { return none }

  @shown = @moves_between(@base, @draft)
  @shown
}

// Returns what committing now would do, given all that others have saved since it began.
pub fn Transaction.preview(edit self) -> List<Move> {
  claim @shown == if succeeds { result } else { old @shown }
  claim if succeeds {
    last Transaction.applied_to(_, saved) returned draft
      and result == preview.moves(saved, draft, @official.circuit, @updates)
  }

  @check_not_aborted()
  saved = database.state()
  @draft = @applied_to(saved)
  @base = saved
  @shown = @moves_between(@base, @draft)
  @shown
}

// Returns once the updates are on disk. A correction is saved only if it moves just the pairs that
// were last shown. Otherwise this fails with `:stale`.
pub fn Transaction.commit(self) {
  // It's saved in one change, unless a request was refused.
  claim Transaction.save.calls.size <= 1
  claim if succeeds { Transaction.save returned _ }
  claim before Transaction.save(_, _) { not @is_aborted }

  // A correction is saved only at a revision of the data whose preview is the one that was shown.
  claim before Transaction.save(_, revision) {
    if @updates.any(update => update.is_correction()) {
      last Transaction.applied_to(_, saved) returned draft
        and revision == saved.revision(@official.circuit)
        and preview.moves(saved, draft, @official.circuit, @updates) == @shown
    }
  }

  @check_not_aborted()
  if not @updates.any(update => update.is_correction()) { return @save(none) }

  // The preview may be long, so it's made outside the change, where it holds up no other writer.
  saved = database.state()
  if @moves_between(saved, @applied_to(saved)) != @shown { fail Rejection.stale }
  @save(saved.revision(@official.circuit))
}

fn Transaction.save(self, previewed_revision: Int?) {
  claim saved_state.Database.change.calls.size <= 1
  claim if succeeds { saved_state.Database.change returned _ }

  database.change(rules.no_caller(), (state, _) => {
    claim if succeeds and previewed_revision is some(revision) {
      (old state).revision(@official.circuit) == revision
    }

    claim if succeeds {
      updates.apply_all(circuit: @official.circuit, all: @updates) returned _
    }

    claim state.differs_only_in(old state, @official.circuit)

    if previewed_revision is some(revision) and revision != state.revision(@official.circuit) {
      fail Rejection.stale
    }

    updates.apply_all(edit state, @official.circuit, @updates)
  })
}

fn Transaction.applied_to(self, saved: State) -> State {
  claim if succeeds {
    updates.account_for(saved, result, @official.circuit, @updates)
  }

  claim if succeeds {
    updates.apply_all(circuit: @official.circuit, all: @updates) returned _
  }

  long_work.run(() => {
    var draft = copy saved
    updates.apply_all(edit draft, @official.circuit, @updates)
    draft
  })
}

fn Transaction.moves_between(self, before: State, after: State) -> List<Move> {
  claim if succeeds {
    result == preview.moves(before, after, @official.circuit, @updates)
  }

  long_work.run(() => preview.moves(before, after, @official.circuit, @updates))
}
