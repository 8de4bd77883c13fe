// An official's unsaved updates. Each is tried on a private draft as it comes, so that a mistake is
// reported at its own line. A transaction holds no lock, so the commit checks them all again.
import server/rules
import ./access { Official }
import ./long_work
import ./preview { Move }
import ./rejection { Rejection }
import ./state { database, State }
import ./updates { Update }

const max_updates = 10_000

pub type Transaction {
  official: Official,
  base: Frozen<State>,  // what was saved when it began, or at its last `preview`
  draft: State,         // the base, with the updates applied
  updates: List<Update> = [],
  shown: List<Move> = [],  // the last preview that the official was sent
  is_aborted: Bool = false,
}

pub fn begin(official: Official) -> Transaction {
  base = database.state()
  Transaction { official, draft: copy base.value, base }
}

// A client that sends its lines without waiting for replies mustn't save all but the bad one.
pub fn Transaction.abort(edit self) { @is_aborted = true }

fn Transaction.check_not_aborted(self) {
  if @is_aborted { fail Rejection.aborted }
}

// Returns a preview of the whole transaction if the update is a correction.
pub fn Transaction.add(edit self, update: Update) -> List<Move>? {
  @check_not_aborted()
  if @updates.size >= max_updates { fail Rejection.full }
  updates.apply(edit @draft, @official.circuit, update)
  @updates.push(update)
  if not update.is_correction() { return none }

  @shown = @moves_between(@base, @draft)
  @shown
}

// Returns what committing now would do, given all that others have saved since it began.
pub fn Transaction.preview(edit self) -> List<Move> {
  @check_not_aborted()
  saved = database.state()
  @draft = @applied_to(saved)
  @base = saved
  @shown = @moves_between(@base, @draft)
  @shown
}

// Returns once the updates are on disk. A correction is saved only if it moves just the pairs that
// were last shown. Otherwise this fails with `:stale`.
pub fn Transaction.commit(self) {
  @check_not_aborted()
  if not @updates.any(update => update.is_correction()) { return @save(none) }

  // The preview may be long, so it's made outside the change, where it holds up no other writer.
  saved = database.state()
  if @moves_between(saved, @applied_to(saved)) != @shown { fail Rejection.stale }
  @save(saved.revision(@official.circuit))
}

fn Transaction.save(self, previewed_revision: Int?) {
  database.change(rules.no_caller(), (state, _) => {
    if previewed_revision is some(revision) and revision != state.revision(@official.circuit) {
      fail Rejection.stale
    }

    updates.apply_all(edit state, @official.circuit, @updates)
  })
}

fn Transaction.applied_to(self, saved: State) -> State {
  long_work.run(() => {
    var draft = copy saved
    updates.apply_all(edit draft, @official.circuit, @updates)
    draft
  })
}

fn Transaction.moves_between(self, before: State, after: State) -> List<Move> {
  long_work.run(() => preview.moves(before, after, @official.circuit, @updates))
}
