// A transaction's updates, made on a private copy of the data, and the last preview of them.
import ./long_work
import ./names { Name }
import ./preview { Move }
import ./state { State }
import ./transition { Transition }
import ./updates { Update }

// A preview, with what it was made from, so that the next one need only rank the lists that later
// updates could change.
type LastPreview {
  moves: List<Move>,
  state: State,        // the draft's state when it was made
  update_count: Size,  // how many updates that had
}

pub type Draft {
  pub readonly circuit: Name,
  pub readonly updates: List<Update>,
  base: Frozen<State>,  // the saved data that it was copied from
  state: State,         // the base, with the updates applied
  last: LastPreview,
} where last.update_count <= updates.size
  claim updates.account_for(@last.state, @state, @circuit, @updates[@last.update_count..])
  claim every method { @circuit == old @circuit }

pub fn Draft.new(saved: Frozen<State>, circuit: Name) -> Draft {
  last = LastPreview { moves: [], state: copy saved.value, update_count: 0 }
  Draft { circuit, updates: [], state: copy saved.value, base: saved, last }
}

// The moves that `preview` or `preview_on` last returned.
pub fn Draft.shown(self) -> [Move] { @last.moves }

// The change that the updates make to other data, given what they turn that into.
pub fn Draft.between(self, before: State, after: State) -> Transition {
  claim identical(result.before, before) and identical(result.after, after)
  claim result.circuit == @circuit and result.made == @updates

  Transition { before, after, circuit: @circuit, made: @updates }
}

// If this fails, the draft mustn't be saved, since part of the update may have been made.
pub fn Draft.add(edit self, update: Update) {
  claim @updates == old @updates + [update] and @shown() == old @shown()

  // It's listed first, so that the list accounts for every change to the state even then.
  @updates.push(update)
  updates.apply(edit @state, @circuit, update)
}

// Returns what the updates would do to the base.
pub fn Draft.preview(edit self) -> List<Move> {
  claim if succeeds {
    preview.is_revision(result, @between(@base, @state), old @shown(), old @since_preview())
  }

  // It isn't proved that a list stays the same when all that it's drawn up from does.
  tested claim if succeeds { result == preview.moves(@between(@base, @state), :all) }

  claim @shown() == if succeeds { result } else { old @shown() }
  claim @updates == old @updates and identical(@state, old @state)

  moves = long_work.run(
    () => preview.revised_moves(@between(@base, @state), @last.moves, @since_preview())
  )

  @last = LastPreview.of(moves, @state, @updates)
  moves
}

// Makes `saved` the base, and returns what the updates would do to that.
pub fn Draft.preview_on(edit self, saved: Frozen<State>) -> List<Move> {
  claim if succeeds {
    last Draft.applied_to(_, base) returned state
      and identical(base, saved.value)
      and result == preview.moves(@between(base, state), :all)
  }

  claim @shown() == if succeeds { result } else { old @shown() }
  claim @updates == old @updates

  state = @applied_to(saved)
  moves = all_moves(@between(saved, state))
  (@base, @last, @state) = (saved, LastPreview.of(moves, state, @updates), state)
  moves
}

fn Draft.since_preview(self) -> Transition {
  claim identical(result.before, @last.state) and identical(result.after, @state)
  claim result.circuit == @circuit

  made = @updates[@last.update_count..]
  Transition { before: @last.state, after: @state, circuit: @circuit, made }
}

fn Draft.applied_to(self, saved: State) -> State {
  claim if succeeds { updates.account_for(saved, result, @circuit, @updates) }
  claim if succeeds {
    updates.apply_all(circuit: @circuit, all: @updates) returned _
  }

  long_work.run(() => {
    var state = copy saved
    updates.apply_all(edit state, @circuit, @updates)
    state
  })
}

fn all_moves(change: Transition) -> List<Move> {
  claim if succeeds { result == preview.moves(change, :all) }

  long_work.run(() => preview.moves(change, :all))
}

fn LastPreview.of(moves: [Move], state: State, made: [Update]) -> LastPreview {
  LastPreview { moves: copy moves, state: copy state, update_count: made.size }
}
