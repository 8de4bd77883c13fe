// The pairs at one tournament. Other modules can't write a Roster's fields, so its claims hold for
// saved tournaments and for trials alike.
import server/store
import ./names { Name }
import ./rejection { Rejection }
import ./scoring { Place }

pub const max_pairs = 256

// The players are in alphabetical order, so a pair is the same whichever of them is named first.
pub data Pair { first: Name, second: Name } where first < second

pub fn Pair.new(one: Name, other: Name) -> Pair {
  claim succeeds == (one != other)
  claim if succeeds { result.has(one) and result.has(other) }

  if one == other { fail Rejection.same_player }
  if one < other { Pair { first: one, second: other } } else { Pair { first: other, second: one } }
}

pub fn Pair.has(self, player: Name) -> Bool { @first == player or @second == player }

pub fn Pair.partner_of(self, player: Name) -> Name? {
  if @first == player { @second } else if @second == player { @first } else { none }
}

pub fn Pair.overlaps(self, other: Pair) -> Bool { @has(other.first) or @has(other.second) }

// The claims use this in place of `overlaps`, so that a slip in either one fails their proofs.
pub fn are_four_players(a: Pair, b: Pair) -> Bool {
  a.first != b.first and a.first != b.second and a.second != b.first and a.second != b.second
}

pub data Finish { pair: Pair, place: Place }

pub type HeldCount = Int where 0 <= it <= max_pairs

// Numbers of places that are for wild cards.
pub data Held { main: HeldCount, qualifying: HeldCount }

pub const nothing_held = Held { main: 0, qualifying: 0 }

pub type CardSection = main | qualifying

// A wild card, which gives an entered pair one of a section's held places.
pub data Card { pair: Pair, section: CardSection }

// The entries are in the order that they came. A pair can have a finish and no entry, as at a
// tournament from before the circuit used this server.
pub type Roster {
  pub readonly entries: List<Pair> = [],
  pub readonly finishes: List<Finish> = [],
  pub readonly held: Held = nothing_held,
  pub readonly cards: List<Card> = [],
} where entries.size <= max_pairs and finishes.size <= max_pairs and cards.size <= max_pairs
  // Nobody is entered twice, finishes twice, or is entered with one partner and finishes with
  // another.
  claim every i in 0..@entries.size {
    every j in 0..i { are_four_players(@entries[i], @entries[j]) }
  }
  claim every i in 0..@finishes.size {
    every j in 0..i { are_four_players(@finishes[i].pair, @finishes[j].pair) }
  }
  claim every pair in @entries {
    every finish in @finishes { pair == finish.pair or are_four_players(pair, finish.pair) }
  }
  // Each card belongs to an entry that has no other, and takes a place that's held.
  claim every card in @cards { @entries.has(card.pair) }
  claim every i in 0..@cards.size {
    every j in 0..i { @cards[i].pair != @cards[j].pair }
  }
  claim @cards.count(card => card.section is :main) <= @held.main
  claim @cards.count(card => card.section is :qualifying) <= @held.qualifying

pub Roster is store.Row

pub fn Roster.new() -> Roster { Roster {} }

// Whether neither player has another partner here.
spec fn Roster.allows(self, pair: Pair) -> Bool {
  every entry in @entries { entry == pair or are_four_players(entry, pair) }
    and every finish in @finishes { finish.pair == pair or are_four_players(finish.pair, pair) }
}

fn Roster.check_no_other_partner(self, pair: Pair) {
  if @entries.any(entry => entry != pair and entry.overlaps(pair))
      or @finishes.any(finish => finish.pair != pair and finish.pair.overlaps(pair)) {
    fail Rejection.taken
  }
}

// ## Entries

pub fn Roster.enter(edit self, pair: Pair) {
  // Two free players can always enter while there's room, and they join the end of the line.
  claim succeeds
    == (old @allows(pair) and not (old @entries).has(pair) and old @entries.size < max_pairs)
  claim @entries == if succeeds { old @entries + [pair] } else { old @entries }
  claim @finishes == old @finishes and @held == old @held and @cards == old @cards

  if @entries.has(pair) { fail Rejection.exists }
  @check_no_other_partner(pair)
  if @entries.size >= max_pairs { fail Rejection.full }
  @entries.push(pair)
}

pub fn Roster.withdraw(edit self, pair: Pair) {
  // Any entered pair can leave, and the others keep their order.
  claim succeeds == (old @entries).has(pair)
  claim @entries == (old @entries).filter(entry => entry != pair)
  claim @finishes == old @finishes

  // It loses its card, whose place stays held.
  claim @cards == (old @cards).filter(card => card.pair != pair) and @held == old @held

  at = @entries.find(pair) else fail Rejection.no_entry
  _ = @entries.remove(at)
  @cards.retain(card => card.pair != pair)
}

// Changes one player of an entry, which keeps its place in line and its card.
pub fn Roster.replace(edit self, leaving: Name, joining: Name) {
  // An entered player with no finish here can always give way to a free one, even if it's full.
  claim succeeds
    == ((old @entries).any(entry => entry.has(leaving))
      and (old @entries).all(entry => not entry.has(joining))
      and (old @finishes).all(each => not each.pair.has(leaving) and not each.pair.has(joining)))
  claim if succeeds {
    @has_entries_of(old self, leaving, joining) and @has_cards_of(old self)
  }

  claim if fails { identical(self, old self) }
  claim @finishes == old @finishes and @held == old @held

  // The player who left is in no pair here, so nothing keeps them from entering again.
  claim if succeeds {
    @entries.all(entry => not entry.has(leaving))
      and @finishes.all(each => not each.pair.has(leaving))
  }

  at = @entries.find_where(entry => entry.has(leaving)) else fail Rejection.no_entry
  was = @entries[at]
  pair = Pair(if was.first == leaving { was.second } else { was.first }, joining)

  // If the old pair has a finish here, the player who stays would be in two pairs.
  if @entries.any(entry => entry.has(joining))
      or @finishes.any(finish => finish.pair.overlaps(pair)) {
    fail Rejection.taken
  }

  if @cards.find_where(card => card.pair == was) is some(held) { @cards[held].pair = pair }
  @entries[at] = pair
}

// Whether each place in line has the same pair as before, but with `joining` instead of `leaving`.
pub spec fn Roster.has_entries_of(self, before: Roster, leaving: Name, joining: Name) -> Bool {
  @entries.size == before.entries.size and every at, was in before.entries {
    match was.partner_of(leaving) {
      some(staying) => @entries[at].partner_of(joining) == staying
      none => @entries[at] == was
    }
  }
}

// Whether each place in line has the same card as before, or still has none.
pub spec fn Roster.has_cards_of(self, before: Roster) -> Bool {
  @entries.size == before.entries.size
    and every at, was in before.entries { @card_of(@entries[at]) == before.card_of(was) }
}

// Enters a pair, and withdraws any others that its players were in.
pub fn Roster.enter_in_place_of_others(edit self, pair: Pair) {
  claim if succeeds { @entries.has(pair) }
  claim every other in old @entries {
    if are_four_players(other, pair) { @entries.has(other) }
  }

  // The others keep their order, and a new pair goes behind them. Without finishes, as in a trial,
  // it's refused only for lack of room.
  spec others = (old @entries).filter(entry => are_four_players(entry, pair))
  claim if succeeds {
    @entries == if (old @entries).has(pair) { old @entries } else { others + [pair] }
  }

  claim if old @finishes.is_empty() and others.size < max_pairs { succeeds }
  claim @finishes == old @finishes

  // Just the pairs that are still entered keep their cards.
  claim @held == old @held and every card: Card {
    @cards.has(card) == ((old @cards).has(card) and @entries.has(card.pair))
  }

  if @entries.has(pair) { return }
  @entries.retain(entry => not entry.overlaps(pair))
  @cards.retain(card => not card.pair.overlaps(pair))
  @enter(pair)
}

// ## Wild cards

pub fn Roster.card_of(self, pair: Pair) -> CardSection? {
  claim every section: CardSection { (result == section) == @cards.has(Card { pair, section }) }

  @cards.first_where(card => card.pair == pair)?.section
}

fn Roster.granted(self, section: CardSection) -> Int {
  @cards.count(card => card.section == section)
}

// The held places that no card has taken.
pub fn Roster.ungranted(self) -> Held {
  claim result.main + @cards.count(card => card.section is :main) == @held.main
  claim result.qualifying + @cards.count(card => card.section is :qualifying) == @held.qualifying

  Held { main: @held.main - @granted(:main), qualifying: @held.qualifying - @granted(:qualifying) }
}

pub fn Roster.hold(edit self, held: Held) {
  // Any numbers will do that leave each card its place.
  claim succeeds
    == (held.main >= (old @cards).count(card => card.section is :main)
      and held.qualifying >= (old @cards).count(card => card.section is :qualifying))
  claim @held == if succeeds { held } else { old @held }
  claim @entries == old @entries and @finishes == old @finishes and @cards == old @cards

  if held.main < @granted(:main) or held.qualifying < @granted(:qualifying) {
    fail Rejection.bad_hold
  }

  @held = held
}

pub fn Roster.grant(edit self, card: Card) {
  // An entered pair without a card can always have an ungranted place.
  spec free = (old self).ungranted()
  claim succeeds
    == ((old @entries).has(card.pair)
      and (old @cards).all(other => other.pair != card.pair)
      and (if card.section is :main { free.main } else { free.qualifying }) > 0)
  claim @cards == if succeeds { old @cards + [card] } else { old @cards }
  claim @entries == old @entries and @finishes == old @finishes and @held == old @held

  if not @entries.has(card.pair) { fail Rejection.no_entry }
  if @card_of(card.pair) is not none { fail Rejection.exists }
  places = if card.section is :main { @held.main } else { @held.qualifying }
  if @granted(card.section) >= places { fail Rejection.full }
  @cards.push(card)
}

pub fn Roster.revoke(edit self, pair: Pair) {
  // Any card can be taken back, and its pair keeps its place in line.
  claim succeeds == (old @cards).any(card => card.pair == pair)
  claim @cards == (old @cards).filter(card => card.pair != pair)
  claim @entries == old @entries and @finishes == old @finishes and @held == old @held

  if @card_of(pair) is none { fail Rejection.no_card }
  @cards.retain(card => card.pair != pair)
}

// ## Finishes

pub fn Roster.without_finishes(self) -> Roster {
  claim result.entries == @entries and result.finishes.is_empty()
  claim result.held == @held and result.cards == @cards

  Roster { ..self, finishes: [] }
}

spec fn Roster.has_finish_for(self, pair: Pair) -> Bool {
  any finish in @finishes { finish.pair == pair }
}

pub fn Roster.record(edit self, finish: Finish) {
  // A first finish is always recorded while there's room, and never replaces another.
  spec is_first = not old @has_finish_for(finish.pair)
  claim succeeds == (is_first and old @allows(finish.pair) and old @finishes.size < max_pairs)
  claim @finishes == if succeeds { old @finishes + [finish] } else { old @finishes }
  claim @entries == old @entries

  if @finishes.any(each => each.pair == finish.pair) { fail Rejection.exists }
  @check_no_other_partner(finish.pair)
  if @finishes.size >= max_pairs { fail Rejection.full }
  @finishes.push(finish)
}

pub fn Roster.correct(edit self, finish: Finish) {
  // Any finish can be corrected, and only that one changes.
  claim succeeds == old @has_finish_for(finish.pair)
  claim @finishes
    == (old @finishes).map(each => if each.pair == finish.pair { finish } else { each })
  claim @entries == old @entries

  at = @finishes.find_where(each => each.pair == finish.pair) else fail Rejection.no_finish
  @finishes[at].place = finish.place
}

pub fn Roster.void(edit self, pair: Pair) {
  // Any finish can be voided, and the others stay as they were.
  claim succeeds == old @has_finish_for(pair)
  claim @finishes == (old @finishes).filter(each => each.pair != pair)
  claim @entries == old @entries

  at = @finishes.find_where(each => each.pair == pair) else fail Rejection.no_finish
  _ = @finishes.remove(at)
}
