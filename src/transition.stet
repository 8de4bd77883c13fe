// What some updates do to one circuit. A preview compares the two sides of this.
import ./names { Name }
import ./state { State }
import ./updates { Update }

// `after` is `before` with `made` applied.
pub data Transition { before: read State, after: read State, circuit: Name, made: [Update] }

// Whether the updates account for all that differs between the two sides.
pub spec fn Transition.is_explained(self) -> Bool {
  updates.account_for(@before, @after, @circuit, @made)
}
