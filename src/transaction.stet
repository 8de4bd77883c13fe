// An official's unsaved updates. Each is tried on a private draft as it comes, so that a mistake is
// reported at its own line. A transaction holds no lock, so the commit checks them all again.
import server/rules
import server/saved_state
import ./access { Official }
import ./long_work
import ./preview { Move, Scope }
import ./rejection { Rejection }
import ./state { database, State }
import ./updates { Update }

const max_updates = 10_000

pub type Transaction {
  pub readonly official: Official,
  begun: Frozen<State>,  // what was saved when it began
  base: Frozen<State>,   // the same, or what was saved at its last `preview`
  draft: State,          // the base, with the updates applied
  pub readonly updates: List<Update> = [],
  pub readonly shown: List<Move> = [],  // the last preview that the official was sent
  previewed: State,                     // the draft as it was then
  unpreviewed: List<Update> = [],       // the updates since then
  pub readonly is_aborted: Bool = false,
}
  claim every method {
    @official.circuit == old @official.circuit and (@is_aborted or not old @is_aborted)
  }
  claim updates.account_for(@previewed, @draft, @official.circuit, @unpreviewed)
  claim every method { identical(@begun, old @begun) }
  claim every method except [add] { @updates == old @updates }
  claim every method except [add, preview] { @shown == old @shown }

pub fn begin(official: Official) -> Transaction {
  claim result.official.circuit == official.circuit
    and result.updates.is_empty()
    and result.shown.is_empty()
    and not result.is_aborted

  base = database.state()
  Transaction { official, begun: base, draft: copy base.value, previewed: copy base.value, base }
}

// A client that sends its lines without waiting for replies mustn't save all but the bad one.
pub fn Transaction.abort(edit self) {
  claim @is_aborted

  @is_aborted = true
}

fn Transaction.check_not_aborted(self) {
  if @is_aborted { fail Rejection.aborted }
}

// Returns a preview of the whole transaction if the update is a correction.
pub fn Transaction.add(edit self, update: Update) -> List<Move>? {
  claim if succeeds {
    @updates == old @updates + [update] and (result is not none) == update.is_correction()
  }

  claim if succeeds and result is some(moves) {
    preview.is_revision(
      moves,
      @base,
      @draft,
      @official.circuit,
      @updates,
      old @shown,
      old @previewed,
    )
  }

  // It isn't proved that a list stays the same when all that it's drawn up from does.
  tested claim if succeeds and result is some(moves) {
    moves == preview.moves(@base, @draft, @official.circuit, @updates, :all)
  }

  // A preview counts as shown only if it's returned.
  claim @shown == if succeeds { result else old @shown } else { old @shown }

  @check_not_aborted()
  if @updates.size >= max_updates { fail Rejection.full }
  @unpreviewed.push(update)
  updates.apply(edit @draft, @official.circuit, update)
  @updates.push(update)
  if not update.is_correction() { return none }

  @shown = long_work.run(() => {
    preview.revised_moves(
      @base, @draft, @official.circuit, @updates, @shown, @previewed, @unpreviewed,
    )
  })

  (@previewed, @unpreviewed) = (copy @draft, [])
  @shown
}

// Returns what committing now would do, given all that others have saved since it began.
pub fn Transaction.preview(edit self) -> List<Move> {
  claim @shown == if succeeds { result } else { old @shown }
  claim if succeeds {
    last Transaction.applied_to(_, saved) returned draft
      and result == preview.moves(saved, draft, @official.circuit, @updates, :all)
  }

  @check_not_aborted()
  saved = database.state()
  draft = @applied_to(saved)
  @shown = @moves_between(saved, draft, :all)
  (@base, @draft, @previewed, @unpreviewed) = (saved, copy draft, copy draft, [])
  @shown
}

// Returns once the updates are on disk. It fails with the first update's refusal, or else with
// `:conflict` if they'd overwrite another official's change, or else with `:stale` if they need a
// preview and don't move just the pairs that were last shown.
pub fn Transaction.commit(self) {
  // It's saved in one change, unless a request was refused.
  claim Transaction.save.calls.size <= 1
  claim if succeeds { Transaction.save returned _ }
  claim before Transaction.save(_, _) { not @is_aborted }

  // A correction is saved only at a revision of the data whose preview is the one that was shown.
  claim before Transaction.save(_, revision) {
    if @updates.any(update => update.is_correction()) {
      last Transaction.applied_to(_, saved) returned draft
        and revision == saved.revision(@official.circuit)
        and preview.moves(saved, draft, @official.circuit, @updates, :all) == @shown
    }
  }

  // A revision is given to `save` only if the official has been shown every pair that would then
  // cross a cutoff at a tournament with a published list.
  claim before Transaction.save(_, revision) {
    if revision is not none {
      last Transaction.applied_to(_, saved) returned draft
        and revision == saved.revision(@official.circuit)
        and preview.has_all_published(@shown, saved, draft, @official.circuit, @updates)
    }
  }

  @check_not_aborted()
  saved = database.state()
  if not @has_correction() and not @may_have_late_finish(saved) { return @save(none) }

  // The preview may be long, so it's made outside the change, where it holds up no other writer.
  draft = @applied_to(saved)
  if @has_conflict(saved) { fail Rejection.conflict }
  if not @has_shown_enough(scope => @moves_between(saved, draft, scope)) { fail Rejection.stale }
  @save(saved.revision(@official.circuit))
}

fn Transaction.has_correction(self) -> Bool { @updates.any(update => update.is_correction()) }

fn Transaction.has_conflict(self, saved: State) -> Bool {
  @updates.any(update => update.overwrites_change(@begun, saved, @official.circuit))
}

// This is quick, so that loading past seasons costs no preview until something is published.
fn Transaction.may_have_late_finish(self, saved: State) -> Bool {
  saved.issues.has_any(@official.circuit) and @updates.any(update => update.is_finish())
}

// Whether the last preview is still right, or none is needed. A correction always needs one, and a
// finish does if any pair crosses a cutoff at a tournament with a published list.
inline fn Transaction.has_shown_enough(
  self,
  moves: fn(Scope) -> List<Move> fails Rejection,
) -> Bool {
  needs_preview = @has_correction() or not moves(:published).is_empty()
  not needs_preview or moves(:all) == @shown
}

fn Transaction.save(self, previewed_revision: Int?) {
  claim saved_state.Database.change.calls.size <= 1
  claim if succeeds { saved_state.Database.change returned _ }

  database.change(rules.no_caller(), (state, _) => {
    claim if succeeds and @updates.any(update => update.is_correction()) {
      previewed_revision == (old state).revision(@official.circuit)
    }

    claim if succeeds {
      updates.apply_all(circuit: @official.circuit, all: @updates) returned _
    }

    claim state.differs_only_in(old state, @official.circuit)

    // Whatever its updates are, it undoes nothing of these that has changed since it began.
    claim if succeeds { state.keeps_changes(@begun, old state, @official.circuit) }

    // At any other revision, no finish is saved that takes a pair across a cutoff at a tournament
    // with a published list, unless its official has been shown that pair.
    claim if succeeds
        and previewed_revision != (old state).revision(@official.circuit)
        and any update in @updates { update is :at_tournament(_, :finish(_)) } {
      preview.has_all_published(@shown, old state, state, @official.circuit, @updates)
    }

    is_checked = previewed_revision == state.revision(@official.circuit)
    if @has_conflict(state) {
      updates.apply_all(edit state, @official.circuit, @updates)  // Their own refusals come first.
      fail Rejection.conflict
    }

    if not is_checked and @has_correction() { fail Rejection.stale }

    // A finish isn't refused just because another change got in first, so it's checked again here.
    unchecked: State? = if not is_checked and @may_have_late_finish(state) {
      copy state
    } else {
      none
    }

    updates.apply_all(edit state, @official.circuit, @updates)
    if unchecked is some(before)
        and not @has_shown_enough(
          scope => preview.moves(before, state, @official.circuit, @updates, scope)
        ) {
      fail Rejection.stale
    }
  })
}

fn Transaction.applied_to(self, saved: State) -> State {
  claim if succeeds {
    updates.account_for(saved, result, @official.circuit, @updates)
  }

  claim if succeeds {
    updates.apply_all(circuit: @official.circuit, all: @updates) returned _
  }

  long_work.run(() => {
    var draft = copy saved
    updates.apply_all(edit draft, @official.circuit, @updates)
    draft
  })
}

fn Transaction.moves_between(self, before: State, after: State, scope: Scope) -> List<Move> {
  claim if succeeds {
    result == preview.moves(before, after, @official.circuit, @updates, scope)
  }

  claim if succeeds and updates.account_for(before, after, @official.circuit, @updates) {
    preview.has_all_published(result, before, after, @official.circuit, @updates)
  }

  long_work.run(() => preview.moves(before, after, @official.circuit, @updates, scope))
}
