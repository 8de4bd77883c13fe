// An official's unsaved updates. Each is tried on a private draft as it comes, so that a mistake is
// reported at its own line. A transaction holds no lock, so the commit checks them all again.
import server/rules
import ./access { Official }
import ./long_work
import ./preview { Move }
import ./rejection { Rejection }
import ./state { database, State }
import ./updates { Update }

const max_updates = 10_000

pub type Transaction {
  official: Official,
  draft: State,
  updates: List<Update> = [],
  is_aborted: Bool = false,
}

pub fn begin(official: Official) -> Transaction {
  Transaction { official, draft: copy database.state().value }
}

// A client that sends its lines without waiting for replies mustn't save all but the bad one.
pub fn Transaction.abort(edit self) { @is_aborted = true }

fn Transaction.check_not_aborted(self) {
  if @is_aborted { fail Rejection.aborted }
}

pub fn Transaction.add(edit self, take update: Update) {
  @check_not_aborted()
  if @updates.size >= max_updates { fail Rejection.full }
  updates.apply(edit @draft, @official.circuit, update)
  @updates.push(update)
}

// Returns what committing now would do, given all that others have saved since it began.
pub fn Transaction.preview(self) -> List<Move> {
  @check_not_aborted()
  saved = database.state()
  long_work.run(() => {
    var draft = copy saved.value

    // allow(lost-edit): A preview is a dry run.
    updates.apply_all(edit draft, @official.circuit, @updates)
    preview.moves(saved, draft, @official.circuit, @updates)
  })
}

// Returns once the updates are on disk.
pub fn Transaction.commit(self) {
  @check_not_aborted()
  database.change(
    rules.no_caller(),
    (state, _) => updates.apply_all(edit state, @official.circuit, @updates),
  )
}
