// The pairs at one tournament. Other modules can't write a Roster's fields, so its claims hold for
// saved tournaments and for trials alike.
import server/store
import ./names { Name }
import ./rejection { Rejection }
import ./scoring { Place }

pub const max_pairs = 256

// The players are in alphabetical order, so a pair is the same whichever of them is named first.
pub data Pair { first: Name, second: Name } where first < second

pub fn Pair.new(one: Name, other: Name) -> Pair {
  if one == other { fail Rejection.same_player }
  if one < other { Pair { first: one, second: other } } else { Pair { first: other, second: one } }
}

pub fn Pair.has(self, player: Name) -> Bool { @first == player or @second == player }

pub fn Pair.overlaps(self, other: Pair) -> Bool { @has(other.first) or @has(other.second) }

// The claims use this in place of `overlaps`, so that a slip in either one fails their proofs.
pub fn are_four_players(a: Pair, b: Pair) -> Bool {
  a.first != b.first and a.first != b.second and a.second != b.first and a.second != b.second
}

pub data Finish { pair: Pair, place: Place }

// The entries are in the order that they came. A pair can have a finish and no entry, as a wild
// card does, or any pair at a tournament from before the circuit used this server.
pub type Roster { pub readonly entries: List<Pair> = [], pub readonly finishes: List<Finish> = [] }
  where entries.size <= max_pairs and finishes.size <= max_pairs
  // Nobody is entered twice, finishes twice, or is entered with one partner and finishes with
  // another.
  claim every i in 0..@entries.size {
    every j in 0..i { are_four_players(@entries[i], @entries[j]) }
  }
  claim every i in 0..@finishes.size {
    every j in 0..i { are_four_players(@finishes[i].pair, @finishes[j].pair) }
  }
  claim every pair in @entries {
    every finish in @finishes { pair == finish.pair or are_four_players(pair, finish.pair) }
  }

pub Roster is store.Row

pub fn Roster.new() -> Roster { Roster {} }

// Whether neither player has another partner here.
spec fn Roster.allows(self, pair: Pair) -> Bool {
  every entry in @entries { entry == pair or are_four_players(entry, pair) }
    and every finish in @finishes { finish.pair == pair or are_four_players(finish.pair, pair) }
}

fn Roster.check_no_other_partner(self, pair: Pair) {
  if @entries.any(entry => entry != pair and entry.overlaps(pair))
      or @finishes.any(finish => finish.pair != pair and finish.pair.overlaps(pair)) {
    fail Rejection.taken
  }
}

// ## Entries

pub fn Roster.enter(edit self, pair: Pair) {
  // Two free players can always enter while there's room, and they join the end of the line.
  claim succeeds
    == (old @allows(pair) and not (old @entries).has(pair) and old @entries.size < max_pairs)
  claim @entries == if succeeds { old @entries + [pair] } else { old @entries }

  if @entries.has(pair) { fail Rejection.exists }
  @check_no_other_partner(pair)
  if @entries.size >= max_pairs { fail Rejection.full }
  @entries.push(pair)
}

pub fn Roster.withdraw(edit self, pair: Pair) {
  at = @entries.find(pair) else fail Rejection.no_entry
  _ = @entries.remove(at)
}

// Enters a pair, and withdraws any others that its players were in.
pub fn Roster.enter_in_place_of_others(edit self, pair: Pair) {
  claim if succeeds { @entries.has(pair) }
  claim every other in old @entries {
    if are_four_players(other, pair) { @entries.has(other) }
  }

  if @entries.has(pair) { return }
  @entries.retain(entry => not entry.overlaps(pair))
  @enter(pair)
}

// ## Finishes

pub fn Roster.without_finishes(self) -> Roster { Roster { entries: @entries } }

pub fn Roster.record(edit self, finish: Finish) {
  if @finishes.any(each => each.pair == finish.pair) { fail Rejection.exists }
  @check_no_other_partner(finish.pair)
  if @finishes.size >= max_pairs { fail Rejection.full }
  @finishes.push(finish)
}

pub fn Roster.correct(edit self, finish: Finish) {
  at = @finishes.find_where(each => each.pair == finish.pair) else fail Rejection.no_finish
  @finishes[at].place = finish.place
}

pub fn Roster.void(edit self, pair: Pair) {
  at = @finishes.find_where(each => each.pair == pair) else fail Rejection.no_finish
  _ = @finishes.remove(at)
}
