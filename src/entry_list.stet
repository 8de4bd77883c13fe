// An entry list: a tournament's pairs by section and points, with the results behind those points.
part placing

import server/store
import ./names { Name }
import ./paging { Page, PageSize }
import ./roster { are_four_players, Card, CardSection, Held, max_pairs, nothing_held, Pair, Roster }
import ./scoring { Standing }

pub type DrawSize = Int where 0 <= it <= max_pairs

// How many pairs go straight to the main draw, and how many to the qualifying round.
pub data Draw { main: DrawSize, qualifying: DrawSize }

pub fn Draw.can_hold(self, held: Held) -> Bool {
  held.main <= @main and held.qualifying <= @qualifying
}

// The places that are left once some have been set aside.
pub fn Draw.without(self, held: Held) -> Draw {
  require @can_hold(held)

  Draw { main: @main - held.main, qualifying: @qualifying - held.qualifying }
}

pub type Section = main | qualifying | reserve

// Positions count from 0.
pub fn Draw.section_at(self, position: Size) -> Section {
  if position < @main {
    :main
  } else if position < @main + @qualifying {
    :qualifying
  } else {
    :reserve
  }
}

// A higher position never has a worse section, and each section holds just its number of pairs.
pub proof fn cutoffs_are_fair(draw: Draw, higher: Size, lower: Size) {
  require higher <= lower
  claim Int(draw.section_at(higher)) <= Int(draw.section_at(lower))
  claim (draw.section_at(lower) is :main) == (lower < draw.main)
  claim (draw.section_at(lower) is :reserve) == (lower >= draw.main + draw.qualifying)
}

// A pair is wild if it holds a card for the section that it's in.
pub data Entrant { pair: Pair, first: Standing, second: Standing, is_wild: Bool = false }
  where first.player == pair.first and second.player == pair.second

pub fn Entrant.points(self) -> Int {
  claim result == (@first.counted + @second.counted).sum(counted => counted.points)

  @first.points() + @second.points()
}

pub fn Entrant.new(pair: Pair, standing_of: fn(Name) -> Standing) -> Entrant {
  Entrant { pair, first: standing_of(pair.first), second: standing_of(pair.second) }
}

spec fn Entrant.has_standings_of(self, other: Entrant) -> Bool {
  @pair == other.pair and @first == other.first and @second == other.second
}

pub type EntryList {
  pub readonly draw: Draw,
  pub readonly entrants: List<Entrant>,
  pub readonly empty: Held = nothing_held,  // the held places that haven't been granted
} where entrants.size <= max_pairs and draw.can_hold(empty)
  // Nobody is listed twice.
  claim every i in 0..@entrants.size {
    every j in 0..i { are_four_players(@entrants[i].pair, @entrants[j].pair) }
  }

pub EntryList is store.Row

// `entered` has the roster's pairs, in its order.
pub fn EntryList.new(roster: Roster, draw: Draw, take entered: List<Entrant>) -> EntryList {
  proved require are_entries_of(entered, roster)
  require draw.can_hold(roster.held)

  // It has the entered pairs and no others, and none is below a pair with fewer points, unless that
  // pair is wild and in a better section.
  claim result.entrants.size == roster.entries.size
  claim every pair in roster.entries { result.entrants.any(entrant => entrant.pair == pair) }
  claim every lower in 0..result.entrants.size {
    every higher in 0..lower {
      result.entrants[higher].points() >= result.entrants[lower].points()
        or result.is_wild_above(higher, lower)
    }
  }

  // Pairs with the same points stay in the order that they entered, with the same exception.
  claim every lower in 0..result.entrants.size {
    every higher in 0..lower {
      if result.entrants[higher].points() == result.entrants[lower].points() {
        appears_before(roster.entries, result.entrants[higher].pair, result.entrants[lower].pair)
          or result.is_wild_above(higher, lower)
      }
    }
  }

  // Each pair has its own two players' standings, and the cutoffs are those that were given.
  claim every entrant in result.entrants {
    (old entered).any(same => entrant.has_standings_of(same))
  }

  claim result.draw == draw and result.empty == roster.ungranted()
  claim result.honors_cards_of(roster)

  in_sections(by_points(entered), roster, draw)
}

// Whether each pair with a card is in that section or a better one, and is wild just if it's in
// that one.
pub spec fn EntryList.honors_cards_of(self, roster: Roster) -> Bool {
  every position, entrant in @entrants {
    section = @section_at(position)
    has_main = roster.cards.has(Card { pair: entrant.pair, section: :main })
    has_qualifying = roster.cards.has(Card { pair: entrant.pair, section: :qualifying })
    (section is :main or not has_main)
      and (section is not :reserve or not has_qualifying)
      and entrant.is_wild == (has_main or (has_qualifying and section is :qualifying))
  }
}

spec fn are_entries_of(entered: [Entrant], roster: Roster) -> Bool {
  entered.size == roster.entries.size
    and every at, entrant in entered { entrant.pair == roster.entries[at] }
}

spec fn EntryList.is_wild_above(self, higher: Size, lower: Size) -> Bool {
  @entrants[higher].is_wild and Int(@section_at(higher)) < Int(@section_at(lower))
}

// An empty place has no position.
pub fn EntryList.section_at(self, position: Size) -> Section {
  @draw.without(@empty).section_at(position)
}

// Returns the positions of the pairs in one section.
pub fn EntryList.positions_in(self, section: Section) -> List<Size> {
  spec first_cutoff = min(@draw.main - @empty.main, @entrants.size)
  spec second_cutoff = min(first_cutoff + @draw.qualifying - @empty.qualifying, @entrants.size)

  // No section has more pairs than places, even counting its empty ones.
  claim section is not :main or result.size + @empty.main <= @draw.main
  claim section is not :qualifying or result.size + @empty.qualifying <= @draw.qualifying

  claim result == match section {
    :main => range_list(0, first_cutoff)
    :qualifying => range_list(first_cutoff, second_cutoff)
    :reserve => range_list(second_cutoff, @entrants.size)
  }

  var positions = List<Size>()
  for position in 0..@entrants.size {
    if @section_at(position) == section { positions.push(position) }
  }

  positions
}

// Paging through the three sections reaches each position once, from the top.
pub proof fn pages_show_each_pair_once(list: EntryList, size: PageSize) {
  spec first = Page { skip: 0, size }
  claim first.and_the_rest(list.positions_in(:main))
      + first.and_the_rest(list.positions_in(:qualifying))
      + first.and_the_rest(list.positions_in(:reserve))
    == range_list(0, list.entrants.size)
}

pub fn EntryList.position_of(self, pair: Pair) -> Size? {
  claim every at in 0..@entrants.size { (result == at) == (@entrants[at].pair == pair) }
  claim if result is some(at) { at < @entrants.size }

  @entrants.find_where(entrant => entrant.pair == pair)
}

// Returns none if the pair isn't on the list.
pub fn EntryList.section_of(self, pair: Pair) -> Section? {
  claim (result is none) == @entrants.all(entrant => entrant.pair != pair)
  claim every at in 0..@entrants.size {
    if @entrants[at].pair == pair { result == @section_at(at) }
  }

  @section_at(try @position_of(pair))
}

pub fn EntryList.standing(self, player: Name) -> Standing? {
  // The results that are listed for a player are the ones behind their pair's points.
  claim every entrant in @entrants {
    if entrant.pair.first == player { result == entrant.first }
  }

  claim every entrant in @entrants {
    if entrant.pair.second == player { result == entrant.second }
  }

  claim (result is none) == @entrants.all(entrant => not entrant.pair.has(player))

  entrant = try @entrants.first_where(each => each.pair.has(player))
  if entrant.pair.first == player { entrant.first } else { entrant.second }
}

// A pair that's in another section after a change. A section is none where it isn't listed.
pub data Crossing { pair: Pair, before: Section?, after: Section? }

// Those on the new list come first, in its order.
pub fn crossings(before: EntryList, after: EntryList) -> List<Crossing> {
  // It has every pair whose section differs, and says truly where each was and will be.
  claim every entrant in before.entrants + after.entrants {
    if before.section_of(entrant.pair) != after.section_of(entrant.pair) {
      result.any(crossing => crossing.pair == entrant.pair)
    }
  }

  claim every crossing in result {
    crossing.before == before.section_of(crossing.pair)
      and crossing.after == after.section_of(crossing.pair)
      and crossing.before != crossing.after
  }

  staying = after.entrants.map(entrant => entrant.pair)
  leaving = before.entrants.map(entrant => entrant.pair).filter(pair => not staying.has(pair))
  (staying + leaving)
    .map(pair => Crossing { pair, before: before.section_of(pair), after: after.section_of(pair) })
    .filter(crossing => crossing.before != crossing.after)
}
