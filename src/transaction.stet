// An official's unsaved updates. Each is tried on a private draft as it comes, so that a mistake is
// reported at its own line. A transaction holds no lock, so the commit checks them all again.
import server/rules
import server/saved_state
import ./access { Official }
import ./long_work
import ./preview { Move }
import ./rejection { Rejection }
import ./state { database, State }
import ./updates { Update }

const max_updates = 10_000

pub type Transaction {
  pub readonly official: Official,
  begun: Frozen<State>,  // what was saved when it began
  base: Frozen<State>,   // the same, or what was saved at its last `preview`
  draft: State,          // the base, with the updates applied
  pub readonly updates: List<Update> = [],
  pub readonly shown: List<Move> = [],  // the last preview that the official was sent
  previewed: State,                     // the draft as it was then
  unpreviewed: List<Update> = [],       // the updates since then
  pub readonly is_aborted: Bool = false,
}
  claim every method {
    @official.circuit == old @official.circuit and (@is_aborted or not old @is_aborted)
  }
  claim updates.account_for(@previewed, @draft, @official.circuit, @unpreviewed)
  claim every method { identical(@begun, old @begun) }
  claim every method except [add] { @updates == old @updates }
  claim every method except [add, preview] { @shown == old @shown }

pub fn begin(official: Official) -> Transaction {
  claim result.official.circuit == official.circuit
    and result.updates.is_empty()
    and result.shown.is_empty()
    and not result.is_aborted

  base = database.state()
  Transaction { official, begun: base, draft: copy base.value, previewed: copy base.value, base }
}

// A client that sends its lines without waiting for replies mustn't save all but the bad one.
pub fn Transaction.abort(edit self) {
  claim @is_aborted

  @is_aborted = true
}

fn Transaction.check_not_aborted(self) {
  if @is_aborted { fail Rejection.aborted }
}

// Returns a preview of the whole transaction if the update is a correction.
pub fn Transaction.add(edit self, update: Update) -> List<Move>? {
  claim if succeeds {
    @updates == old @updates + [update] and (result is not none) == update.is_correction()
  }

  claim if succeeds and result is some(moves) {
    preview.is_revision(
      moves,
      @base,
      @draft,
      @official.circuit,
      @updates,
      old @shown,
      old @previewed,
    )
  }

  // It isn't proved that a list stays the same when all that it's drawn up from does.
  tested claim if succeeds and result is some(moves) {
    moves == preview.moves(@base, @draft, @official.circuit, @updates, :all)
  }

  // A preview counts as shown only if it's returned.
  claim @shown == if succeeds { result else old @shown } else { old @shown }

  @check_not_aborted()
  if @updates.size >= max_updates { fail Rejection.full }
  @unpreviewed.push(update)
  updates.apply(edit @draft, @official.circuit, update)
  @updates.push(update)
  if not update.is_correction() { return none }

  @shown = long_work.run(() => {
    preview.revised_moves(
      @base, @draft, @official.circuit, @updates, @shown, @previewed, @unpreviewed,
    )
  })

  (@previewed, @unpreviewed) = (copy @draft, [])
  @shown
}

// Returns what committing now would do, given all that others have saved since it began.
pub fn Transaction.preview(edit self) -> List<Move> {
  claim @shown == if succeeds { result } else { old @shown }
  claim if succeeds {
    last Transaction.applied_to(_, saved) returned draft
      and result == preview.moves(saved, draft, @official.circuit, @updates, :all)
  }

  @check_not_aborted()
  saved = database.state()
  draft = @applied_to(saved)
  @shown = long_work.run(() => preview.moves(saved, draft, @official.circuit, @updates, :all))
  (@base, @draft, @previewed, @unpreviewed) = (saved, copy draft, copy draft, [])
  @shown
}

fn Transaction.applied_to(self, saved: State) -> State {
  claim if succeeds {
    updates.account_for(saved, result, @official.circuit, @updates)
  }

  claim if succeeds {
    updates.apply_all(circuit: @official.circuit, all: @updates) returned _
  }

  long_work.run(() => {
    var draft = copy saved
    updates.apply_all(edit draft, @official.circuit, @updates)
    draft
  })
}

// ## Committing

// A preview may be long, so a commit that could need one is rehearsed on a copy of the data, where
// it holds up no other writer. A rehearsal only counts for the revision that it passed at.
type Rehearsal = not_held | passed_at(revision: Int)

// Returns once the updates are on disk. `apply_checked` says when they're refused.
pub fn Transaction.commit(self) {
  // It's saved in one change, unless a request was refused.
  claim Transaction.save.calls.size <= 1
  claim if succeeds { Transaction.save returned _ }
  claim before Transaction.save(_, _) { not @is_aborted }

  // A correction is saved only at a revision of the data whose preview is the one that was shown.
  claim before Transaction.save(_, rehearsal) {
    if @updates.any(update => update.is_correction()) {
      last Transaction.rehearse(_, saved) returned draft
        and rehearsal == Rehearsal.passed_at(saved.revision(@official.circuit))
        and preview.moves(saved, draft, @official.circuit, @updates, :all) == @shown
    }
  }

  // A rehearsal passes only if the official has been shown every pair that would then cross a
  // cutoff at a tournament with a published list.
  claim before Transaction.save(_, rehearsal) {
    if rehearsal is :passed_at(revision) {
      last Transaction.rehearse(_, saved) returned draft
        and revision == saved.revision(@official.circuit)
        and preview.has_all_published(@shown, saved, draft, @official.circuit, @updates)
    }
  }

  @check_not_aborted()
  saved = database.state()
  if not @may_need_preview(saved) { return @save(:not_held) }

  _ = @rehearse(saved)
  @save(:passed_at(saved.revision(@official.circuit)))
}

// Returns the data that a commit would save. Only the claims look at it.
fn Transaction.rehearse(self, saved: State) -> State {
  claim if succeeds {
    updates.apply_all(circuit: @official.circuit, all: @updates) returned _
  }

  long_work.run(() => {
    var draft = copy saved
    @apply_checked(edit draft, :not_held)
    draft
  })
}

fn Transaction.save(self, rehearsal: Rehearsal) {
  claim saved_state.Database.change.calls.size <= 1
  claim if succeeds { saved_state.Database.change returned _ }

  database.change(rules.no_caller(), (state, _) => {
    // A correction, which `commit` always rehearses, is saved only at that rehearsal's revision.
    claim if succeeds
        and @updates.any(update => update.is_correction())
        and rehearsal is :passed_at(revision) {
      revision == (old state).revision(@official.circuit)
    }

    claim if succeeds {
      updates.apply_all(circuit: @official.circuit, all: @updates) returned _
    }

    claim state.differs_only_in(old state, @official.circuit)

    // Whatever its updates are, it undoes nothing of these that has changed since it began.
    claim if succeeds { state.keeps_changes(@begun, old state, @official.circuit) }

    // At any other revision, no finish is saved that takes a pair across a cutoff at a tournament
    // with a published list, unless its official has been shown that pair.
    claim if succeeds
        and rehearsal != Rehearsal.passed_at((old state).revision(@official.circuit))
        and any update in @updates { update is :at_tournament(_, :finish(_)) } {
      preview.has_all_published(@shown, old state, state, @official.circuit, @updates)
    }

    @apply_checked(edit state, rehearsal)
  })
}

// Decides a commit, both in its rehearsal and as it's saved. It fails with the first update's
// refusal, or else with `:conflict` if they'd overwrite another official's change, or else with
// `:stale` if they need a preview and don't move just the pairs that were last shown.
fn Transaction.apply_checked(self, edit state: State, rehearsal: Rehearsal) {
  before = copy state
  has_conflict = @has_conflict(before)
  is_rehearsed = rehearsal == Rehearsal.passed_at(before.revision(@official.circuit))

  // If another change has got in since the rehearsal, a finish is checked again below. A correction
  // isn't, since other writers would have to wait for its whole preview.
  is_overtaken = rehearsal is :passed_at(_) and not is_rehearsed
  if is_overtaken and @has_correction() and not has_conflict { fail Rejection.stale }

  updates.apply_all(edit state, @official.circuit, @updates)
  if has_conflict { fail Rejection.conflict }
  if not is_rehearsed and not @has_shown_enough(before, state) { fail Rejection.stale }
}

fn Transaction.has_correction(self) -> Bool { @updates.any(update => update.is_correction()) }

fn Transaction.has_conflict(self, saved: State) -> Bool {
  @updates.any(update => update.overwrites_change(@begun, saved, @official.circuit))
}

// This is quick, so that loading past seasons costs no preview until something is published.
fn Transaction.may_need_preview(self, saved: State) -> Bool {
  @has_correction()
    or (saved.issues.has_any(@official.circuit) and @updates.any(update => update.is_finish()))
}

// Whether the last preview is still right, or none is needed. A correction always needs one, and a
// finish does if any pair crosses a cutoff at a tournament with a published list.
fn Transaction.has_shown_enough(self, before: State, after: State) -> Bool {
  if not @may_need_preview(before) { return true }

  needs_preview = @has_correction()
    or not preview.moves(before, after, @official.circuit, @updates, :published).is_empty()
  not needs_preview or preview.moves(before, after, @official.circuit, @updates, :all) == @shown
}
