// How the entered pairs get their places: they're ranked by points, and then put into sections.
part of entry_list

fn by_points(take entered: List<Entrant>) -> List<Entrant> {
  var ranked = entered
  ranked.sort_by(entrant => -entrant.points())
  ranked
}

// Whether these are the entered pairs, each once, in order of points and then of entry.
spec fn is_ranking_of(ranked: [Entrant], roster: Roster) -> Bool {
  ranked.size == roster.entries.size
    and every pair in roster.entries { ranked.any(entrant => entrant.pair == pair) }
    and every lower in 0..ranked.size {
      every higher in 0..lower {
        are_four_players(ranked[lower].pair, ranked[higher].pair)
          and is_ahead(ranked[higher], ranked[lower], roster)
      }
    }
}

spec fn is_ahead(one: Entrant, other: Entrant, roster: Roster) -> Bool {
  one.points() > other.points()
    or (one.points() == other.points() and appears_before(roster.entries, one.pair, other.pair))
}

// The section for a pair with this card, given the cards of the pairs that are ranked ahead of it,
// and the places that aren't held.
spec fn section_for(card: CardSection?, ahead: [CardSection?], open: Draw) -> Section {
  if card is some(:main) or ahead.count(other => other is not some(:main)) < open.main {
    :main
  } else if card is not none or ahead.count(other => other is none) < open.main + open.qualifying {
    :qualifying
  } else {
    :reserve
  }
}

// Returns each pair's section, given their cards in order of rank, and the places that aren't held.
//
// The main draw has its card holders, and its open places go to the best of the others. One of
// those may have a qualifying card, whose place then goes to the next pair. So the pairs without a
// card always get as many places, in the two sections together, as are open.
fn sections_for(cards: [CardSection?], open: Draw) -> List<Section> {
  claim result.size == cards.size
  claim every at in 0..cards.size { result[at] == section_for(cards[at], cards[..at], open) }

  // Only its own card takes a pair past one that's ranked ahead of it.
  claim every lower in 0..cards.size {
    every higher in 0..lower {
      Int(result[higher]) <= Int(result[lower]) or is_card_for(cards[lower], result[lower])
    }
  }

  // Every open or granted place is filled while there are pairs left.
  claim result.count(section => section is :main)
    == min(open.main + cards.count(card => card is some(:main)), cards.size)
  claim result.count(section => section is not :reserve)
    == min(open.main + open.qualifying + cards.count(card => card is not none), cards.size)

  var sections = List<Section>(), without_main_card = 0, without_card = 0
  for done, card in cards {
    invariant sections.size == done and 0 <= without_card <= without_main_card <= done
    invariant without_main_card == cards[..done].count(other => other is not some(:main))
    invariant without_card == cards[..done].count(other => other is none)
    invariant every section in sections {
      (section is :main or without_main_card >= open.main)
        and (section is not :reserve or without_card >= open.main + open.qualifying)
    }

    invariant sections.count(section => section is :main)
      == min(open.main, without_main_card) + done - without_main_card
    invariant sections.count(section => section is not :reserve)
      == min(open.main + open.qualifying, without_card) + done - without_card

    sections.push(
      if card is some(:main) or without_main_card < open.main {
        :main
      } else if card is some(:qualifying) or without_card < open.main + open.qualifying {
        :qualifying
      } else {
        :reserve
      }
    )

    if card is not some(:main) { without_main_card += 1 }
    if card is none { without_card += 1 }
  }

  sections
}

data Placed { section: Section, entrant: Entrant }

fn is_card_for(card: CardSection?, section: Section) -> Bool {
  (card is some(:main) and section is :main)
    or (card is some(:qualifying) and section is :qualifying)
}

// Gives each ranked pair its section, and marks the wild ones.
fn place(take ranked: List<Entrant>, roster: Roster, draw: Draw) -> List<Placed> {
  proved require is_ranking_of(ranked, roster)
  require draw.can_hold(roster.held)
  spec given = old ranked
  spec held_cards = given.map(entrant => roster.card_of(entrant.pair))
  spec cutoffs = draw.without(roster.ungranted())

  claim result.size == given.size
  claim every at in 0..given.size {
    result[at].section == section_for(held_cards[at], held_cards[..at], draw.without(roster.held))
      and result[at].entrant
        == Entrant { ..given[at], is_wild: is_card_for(held_cards[at], result[at].section) }
  }

  claim every lower in 0..given.size {
    every higher in 0..lower {
      are_four_players(result[lower].entrant.pair, result[higher].entrant.pair)
        and is_ahead(result[higher].entrant, result[lower].entrant, roster)
        and (Int(result[higher].section) <= Int(result[lower].section)
          or result[lower].entrant.is_wild)
    }
  }

  claim result.count(each => each.section is :main) == min(cutoffs.main, result.size)
  claim result.count(each => each.section is not :reserve)
    == min(cutoffs.main + cutoffs.qualifying, result.size)

  cards = ranked.map(entrant => roster.card_of(entrant.pair))
  sections = sections_for(cards, draw.without(roster.held))
  proof every_card_is_counted(ranked, roster)

  var placed = List<Placed>()
  for done, entrant in take ranked {
    invariant placed.size == done and every at in 0..done {
      placed[at].section == sections[at]
        and placed[at].entrant
          == Entrant { ..given[at], is_wild: is_card_for(cards[at], sections[at]) }
    }

    is_wild = is_card_for(cards[done], sections[done])
    placed.push(Placed { section: sections[done], entrant: Entrant { ..entrant, is_wild } })
  }

  prove placed.map(each => each.section) == sections
  placed
}

// Lists the ranked pairs by section. The sort is stable, so each section stays in order of rank.
fn in_sections(take ranked: List<Entrant>, roster: Roster, draw: Draw) -> EntryList {
  proved require is_ranking_of(ranked, roster)
  require draw.can_hold(roster.held)
  spec given = old ranked
  spec cards = given.map(entrant => roster.card_of(entrant.pair))

  claim result.draw == draw and result.empty == roster.ungranted()
  claim result.entrants.size == given.size
  claim every at in 0..given.size {
    any position in 0..given.size {
      result.entrants[position].pair == given[at].pair
        and result.section_at(position)
          == section_for(cards[at], cards[..at], draw.without(roster.held))
    }
  }

  claim every at in 0..given.size {
    result.section_of(given[at].pair)
      == section_for(cards[at], cards[..at], draw.without(roster.held))
  }

  claim every entrant in result.entrants { given.any(same => entrant.has_standings_of(same)) }

  claim every position, entrant in result.entrants {
    entrant.is_wild == is_card_for(roster.card_of(entrant.pair), result.section_at(position))
  }

  claim every lower in 0..result.entrants.size {
    every higher in 0..lower {
      is_ahead(result.entrants[higher], result.entrants[lower], roster)
        or result.is_wild_above(higher, lower)
    }
  }

  var placed = place(ranked, roster, draw)
  spec unsorted = placed
  placed.sort_by(each => Int(each.section))
  prove every lower in 0..placed.size {
    every higher in 0..lower {
      are_four_players(placed[lower].entrant.pair, placed[higher].entrant.pair)
    }
  }

  prove every lower in 0..placed.size {
    every higher in 0..lower {
      is_ahead(placed[higher].entrant, placed[lower].entrant, roster)
        or (placed[higher].entrant.is_wild
          and Int(placed[higher].section) < Int(placed[lower].section))
    }
  }

  prove every each in placed { unsorted.has(each) }
  prove every each in unsorted { placed.has(each) }
  proof sorted_sections_are_cut(placed, draw.without(roster.ungranted()))

  spec sorted = placed
  var entrants = List<Entrant>()
  for done, each in take placed {
    invariant entrants.size == done and every at in 0..done { entrants[at] == sorted[at].entrant }

    entrants.push(each.entrant)
  }

  EntryList { draw, entrants, empty: roster.ungranted() }
}

// Granting a card never moves any pair to a worse section. The rosters differ as `grant` leaves
// them.
pub proof fn a_card_moves_nobody_down(
  before: Roster,
  after: Roster,
  card: Card,
  draw: Draw,
  entered: List<Entrant>,
) {
  require after.entries == before.entries
    and after.held == before.held
    and after.cards == before.cards + [card]
  require draw.can_hold(before.held) and are_entries_of(entered, before)
  require by_points(entered) returns _  // as it must, for either list to be drawn up

  spec was = EntryList(before, draw, entered)
  spec now = EntryList(after, draw, entered)
  claim every pair in before.entries {
    was.section_of(pair) is some(from) and now.section_of(pair) is some(to) and Int(to) <= Int(from)
  }

  spec ranked = by_points(entered)
  prove is_ranking_of(ranked, before)
  prove is_ranking_of(ranked, after)
  spec cards = ranked.map(entrant => before.card_of(entrant.pair))
  spec more = ranked.map(entrant => after.card_of(entrant.pair))
  prove every at in 0..ranked.size {
    Int(section_for(more[at], more[..at], draw.without(before.held)))
      <= Int(section_for(cards[at], cards[..at], draw.without(before.held)))
  } by {
    more_cards_leave_fewer_without(cards[..at], more[..at])
  }

  prove every at in 0..ranked.size {
    was.section_of(ranked[at].pair)
      == section_for(cards[at], cards[..at], draw.without(before.held))
  }

  prove every at in 0..ranked.size {
    now.section_of(ranked[at].pair) == section_for(more[at], more[..at], draw.without(before.held))
  }
}

// ## Lemmas

proof fn every_card_is_counted(ranked: [Entrant], roster: Roster) {
  require is_ranking_of(ranked, roster)

  spec cards = ranked.map(entrant => roster.card_of(entrant.pair))
  claim cards.count(card => card is some(:main))
    == roster.cards.count(card => card.section is :main)
  claim cards.count(card => card is not none)
    == roster.cards.count(card => card.section is :main)
      + roster.cards.count(card => card.section is :qualifying)

  holders_are_counted(ranked, roster.cards, :main)
  holders_are_counted(ranked, roster.cards, :qualifying)
}

proof fn holders_are_counted(ranked: [Entrant], cards: [Card], section: CardSection) {
  require ranked.all_distinct(entrant => entrant.pair), cards.all_distinct(card => card.pair)
  require every card in cards { ranked.any(entrant => entrant.pair == card.pair) }
  decreases cards.size
  claim ranked.count(entrant => cards.has(Card { pair: entrant.pair, section }))
    == cards.count(card => card.section == section)

  if cards.last() is some(last) {
    rest = cards[..cards.size - 1]
    holders_are_counted(ranked, rest, section)
  }
}

proof fn sorted_sections_are_cut(placed: [Placed], cutoffs: Draw) {
  require placed.size <= max_pairs
  require every j in 0..placed.size {
    every i in 0..j { Int(placed[i].section) <= Int(placed[j].section) }
  }

  require placed.count(each => each.section is :main) == min(cutoffs.main, placed.size)
  require placed.count(each => each.section is not :reserve)
    == min(cutoffs.main + cutoffs.qualifying, placed.size)
  claim every position, each in placed { each.section == cutoffs.section_at(position) }

  // Each cutoff falls after the pairs that were counted for it.
  counted_come_first(placed, each => each.section is :main)
  counted_come_first(placed, each => each.section is not :reserve)
}

proof fn counted_come_first(placed: [Placed], counts: fn(Placed) -> Bool) {
  require every j in 0..placed.size {
    every i in 0..j { counts(placed[i]) or not counts(placed[j]) }
  }

  decreases placed.size
  claim every at, each in placed { counts(each) == (at < placed.count(counts)) }

  if placed.size > 0 { counted_come_first(placed[..placed.size - 1], counts) }
}

proof fn more_cards_leave_fewer_without(cards: [CardSection?], more: [CardSection?]) {
  require more.size == cards.size
  require every at in 0..cards.size { cards[at] is none or more[at] == cards[at] }
  decreases cards.size
  claim more.count(card => card is not some(:main)) <= cards.count(card => card is not some(:main))
  claim more.count(card => card is none) <= cards.count(card => card is none)

  if cards.size > 0 {
    more_cards_leave_fewer_without(cards[..cards.size - 1], more[..cards.size - 1])
  }
}
