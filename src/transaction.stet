// An official's unsaved updates. Each is tried on a private draft as it comes, so that a mistake is
// reported at its own line. A transaction holds no lock, so the commit checks them all again.
import server/rules
import server/saved_state
import ./access { Official }
import ./draft { Draft }
import ./long_work
import ./preview { Move }
import ./rejection { Rejection }
import ./state { database, State }
import ./transition { Transition }
import ./updates { Update }

const max_updates = 10_000

pub type Transaction {
  pub readonly official: Official,
  begun: Frozen<State>,  // what was saved when it began, to find conflicts by
  pub readonly draft: Draft,
  pub readonly is_aborted: Bool = false,
}
  claim @draft.circuit == @official.circuit
  claim every method {
    @official.circuit == old @official.circuit and (@is_aborted or not old @is_aborted)
  }
  claim every method { identical(@begun, old @begun) }
  claim every method except [add] { @draft.updates == old @draft.updates }
  claim every method except [add, preview] { @draft.shown() == old @draft.shown() }

pub fn begin(official: Official) -> Transaction {
  claim result.official.circuit == official.circuit
    and result.draft.updates.is_empty()
    and result.draft.shown().is_empty()
    and not result.is_aborted

  begun = database.state()
  Transaction { official, draft: Draft(begun, official.circuit), begun }
}

// A client that sends its lines without waiting for replies mustn't save all but the bad one.
pub fn Transaction.abort(edit self) {
  claim @is_aborted

  @is_aborted = true
}

fn Transaction.check_not_aborted(self) {
  if @is_aborted { fail Rejection.aborted }
}

// Returns a preview of the whole transaction if the update is a correction.
pub fn Transaction.add(edit self, update: Update) -> List<Move>? {
  claim if succeeds {
    @draft.updates == old @draft.updates + [update]
      and (result is not none) == update.is_correction()
  }

  claim if succeeds and result is some(moves) {
    last Draft.preview(_) returned previewed and moves == previewed
  }

  // A preview counts as shown only if it's returned.
  claim @draft.shown()
    == if succeeds and result is some(moves) { moves } else { old @draft.shown() }

  @check_not_aborted()
  if @draft.updates.size >= max_updates { fail Rejection.full }
  @draft.add(update)
  if update.is_correction() { @draft.preview() } else { none }
}

// Returns what committing now would do, given all that others have saved since it began.
pub fn Transaction.preview(edit self) -> List<Move> {
  claim @draft.shown() == if succeeds { result } else { old @draft.shown() }
  claim if succeeds {
    last Draft.preview_on(_, _) returned moves and result == moves
  }

  @check_not_aborted()
  @draft.preview_on(database.state())
}

// ## Committing

// A preview may be long, so a commit that could need one is rehearsed on a copy of the data, where
// it holds up no other writer. A rehearsal only counts for the revision that it passed at.
type Rehearsal = not_done | passed_at(revision: Int)

// Returns once the updates are on disk. `apply_checked` says when they're refused.
pub fn Transaction.commit(self) {
  // It's saved in one change, unless a request was refused.
  claim Transaction.save.calls.size <= 1
  claim if succeeds { Transaction.save returned _ }
  claim before Transaction.save(_, _) { not @is_aborted }

  // A correction is saved only at a revision of the data whose preview is the one that was shown.
  claim before Transaction.save(_, rehearsal) {
    if @draft.updates.any(update => update.is_correction()) {
      last Transaction.rehearse(_, saved) returned after
        and rehearsal == Rehearsal.passed_at(saved.revision(@official.circuit))
        and preview.moves(@draft.between(saved, after), :all) == @draft.shown()
    }
  }

  // A rehearsal passes only if the official has been shown every pair that would then cross a
  // cutoff at a tournament with a published list.
  claim before Transaction.save(_, rehearsal) {
    if rehearsal is :passed_at(revision) {
      last Transaction.rehearse(_, saved) returned after
        and revision == saved.revision(@official.circuit)
        and preview.has_all_published(@draft.shown(), @draft.between(saved, after))
    }
  }

  @check_not_aborted()
  saved = database.state()
  if not @may_need_preview(saved) { return @save(:not_done) }

  _ = @rehearse(saved)
  @save(:passed_at(saved.revision(@official.circuit)))
}

// Returns the data that a commit would save. Only the claims look at it.
fn Transaction.rehearse(self, saved: State) -> State {
  claim if succeeds {
    updates.apply_all(circuit: @official.circuit, all: @draft.updates) returned _
  }

  claim if succeeds and @has_correction() {
    preview.moves(@draft.between(saved, result), :all) == @draft.shown()
  }

  claim if succeeds and @may_need_preview(saved) {
    preview.has_all_published(@draft.shown(), @draft.between(saved, result))
  }

  long_work.run(() => {
    var after = copy saved
    @apply_checked(edit after, :not_done)
    after
  })
}

fn Transaction.save(self, rehearsal: Rehearsal) {
  claim saved_state.Database.change.calls.size <= 1
  claim if succeeds { saved_state.Database.change returned _ }

  database.change(rules.no_caller(), (state, _) => {
    // A correction, which `commit` always rehearses, is saved only at that rehearsal's revision.
    claim if succeeds
        and @draft.updates.any(update => update.is_correction())
        and rehearsal is :passed_at(revision) {
      revision == (old state).revision(@official.circuit)
    }

    claim if succeeds {
      updates.apply_all(circuit: @official.circuit, all: @draft.updates) returned _
    }

    claim state.differs_only_in(old state, @official.circuit)

    // Whatever its updates are, it undoes nothing of these that has changed since it began.
    claim if succeeds { state.keeps_changes(@begun, old state, @official.circuit) }

    // At any other revision, no finish is saved that takes a pair across a cutoff at a tournament
    // with a published list, unless its official has been shown that pair.
    claim if succeeds
        and rehearsal != Rehearsal.passed_at((old state).revision(@official.circuit))
        and any update in @draft.updates { update is :at_tournament(_, :finish(_)) } {
      preview.has_all_published(@draft.shown(), @draft.between(old state, state))
    }

    @apply_checked(edit state, rehearsal)
  })
}

// Decides a commit, both in its rehearsal and as it's saved. It fails with the first update's
// refusal, or else with `:conflict` if they'd overwrite another official's change, or else with
// `:stale` if they need a preview and don't move just the pairs that were last shown.
fn Transaction.apply_checked(self, edit state: State, rehearsal: Rehearsal) {
  // `rehearse` repeats these two, since the proof of `commit` can't see into its long work.
  claim if succeeds and rehearsal is :not_done and @has_correction() {
    preview.moves(@draft.between(old state, state), :all) == @draft.shown()
  }

  claim if succeeds and rehearsal is :not_done and @may_need_preview(old state) {
    preview.has_all_published(@draft.shown(), @draft.between(old state, state))
  }

  before = copy state
  has_conflict = @has_conflict(before)
  is_rehearsed = rehearsal == Rehearsal.passed_at(before.revision(@official.circuit))

  // If another change has got in since the rehearsal, a finish is checked again below. A correction
  // isn't, since other writers would have to wait for its whole preview.
  is_overtaken = rehearsal is :passed_at(_) and not is_rehearsed
  if is_overtaken and @has_correction() and not has_conflict { fail Rejection.stale }

  updates.apply_all(edit state, @official.circuit, @draft.updates)
  if has_conflict { fail Rejection.conflict }
  if not is_rehearsed and not @has_shown_enough(@draft.between(before, state)) {
    fail Rejection.stale
  }
}

fn Transaction.has_correction(self) -> Bool { @draft.updates.any(update => update.is_correction()) }

fn Transaction.has_conflict(self, saved: State) -> Bool {
  @draft.updates.any(update => update.overwrites_change(@begun, saved, @official.circuit))
}

// This is quick, so that loading past seasons costs no preview until something is published.
fn Transaction.may_need_preview(self, saved: State) -> Bool {
  @has_correction()
    or (saved.issues.has_any(@official.circuit)
      and @draft.updates.any(update => update.is_finish()))
}

// Whether the last preview is still right, or none is needed. A correction always needs one, and a
// finish does if any pair crosses a cutoff at a tournament with a published list.
fn Transaction.has_shown_enough(self, change: Transition) -> Bool {
  if not @may_need_preview(change.before) { return true }

  needs_preview = @has_correction() or not preview.moves(change, :published).is_empty()
  not needs_preview or preview.moves(change, :all) == @draft.shown()
}
