// A plain model of one circuit, for tests to compare the server with. It uses numbers for players
// and days, ranks every tournament afresh, and calls none of the server's code.
import random

const player_count = 10
pub const event_count = 5

pub data Team { low: Int, high: Int }

pub data Event {
  is_gold: Bool,
  deadline: Int,
  last_day: Int,
  main: Int,
  qualifying: Int,
  entries: List<Team> = [],
  numbers: List<Int> = [],  // Each entry gets a new one, and keeps it whoever is replaced.
  next_number: Int = 0,
  places: List<(Team, Int)> = [],
  held_main: Int = 0,
  held_qualifying: Int = 0,
  cards: Map<Team, Text> = Map(),  // each holder's section
}

// A pair, its points, its section and whether it's wild.
pub type Row = (Text, Int, Text, Bool)

pub data Model { best: Int, days: Int, events: List<Event>, published: Map<Int, List<Row>> = Map() }

// ## Lists and previews

fn Model.points(self, player: Int, today: Int) -> Int {
  var earned = List<Int>()
  for event in @events {
    if event.last_day > today or event.last_day <= today - @days { continue }
    for (team, place) in event.places {
      by_place = if event.is_gold { [90, 50, 50, 20] } else { [50, 30, 10, 10] }
      if player == team.low or player == team.high { earned.push(by_place[place - 1]) }
    }
  }

  earned.sorted().last_items(@best).sum()
}

pub fn Model.list(self, event: Event) -> List<Row> {
  var waiting = event.entries.map(team => {
    (team, @points(team.low, event.deadline) + @points(team.high, event.deadline))
  })

  var rows = List<Row>()
  for (section, size) in [("main", event.main), ("qualifying", event.qualifying), ("reserve", 99)] {
    // Its card holders go in first, and then the best of those who remain.
    var placed = waiting.filter(((team, _)) => event.has_card(team, section))
    waiting.retain(((team, _)) => not event.has_card(team, section))
    while placed.size < size - event.ungranted(section) and not waiting.is_empty() {
      var top = 0
      for at, (_, points) in waiting {
        if points > waiting[top].1 { top = at }
      }

      placed.push(waiting.remove(top))
    }

    placed.sort_by(((team, points)) => (-points, event.entries.find(team) else panic("entered")))
    for (team, points) in placed {
      rows.push((team.text(), points, section, event.has_card(team, section)))
    }
  }

  rows
}

pub fn Event.ungranted(self, section: Str) -> Int {
  held = match section {
    "main" => @held_main
    "qualifying" => @held_qualifying
    else => 0
  }

  held - @cards.count((_, granted) => granted == section)
}

// The reply to WILDCARDS.
pub fn Event.wild_cards(self) -> Text {
  var reply = ""
  for team in @entries {
    if @cards.get(team) is some(section) { reply.add("* {team.text()} {section}\n") }
  }

  reply + "OK total={@cards.size} main={@held_main} qualifying={@held_qualifying}"
}

fn Event.has_card(self, team: Team, section: Str) -> Bool {
  @cards.get(team) is some(granted) and granted == section
}

pub fn Model.publish(edit self, n: Int) { @published[n] = @list(@events[n]) }

fn Model.published_section(self, n: Int, pair: Str) -> Text {
  rows = @published.get(n) else return "unpublished"
  rows.first_where(row => row.0 == pair)?.2 else "out"
}

// The reply to a preview of the changes that lead to `after`.
pub fn Model.preview(self, after: Model) -> Text {
  var reply = "", total = 0
  for n in 0..event_count {
    for (pair, _, section, _) in after.list(after.events[n]) {
      earlier = @events[n].compared_with(pair, after.events[n]) else continue
      for (same, _, was, _) in @list(@events[n]) {
        if same != earlier or was == section { continue }
        reply.add("* t{n} {pair} {was} {section} {@published_section(n, pair)}\n")
        total += 1
      }
    }
  }

  reply + "OK total={total}"
}

// A later pair is compared with itself if it's entered here, or else with the pair that its entry
// has here.
fn Event.compared_with(self, pair: Str, later: Event) -> Text? {
  if @entries.any(team => team.text() == pair) { return pair }
  number = later.numbers[try later.entries.find_where(team => team.text() == pair)]
  @entries[try @numbers.find(number)].text()
}

// Whether these changes can be saved only once their preview has been sent.
pub fn needs_preview(changes: [Change], preview: Str) -> Bool {
  has_published_row =
    preview.lines().any(line => line.starts_with("* ") and not line.ends_with(" unpublished"))
  changes.any(
    change => change.is_correction() or (change is :finish(_, _, _) and has_published_row)
  )
}

fn Team.players(self) -> List<Int> { [@low, @high] }

fn Team.text(self) -> Text { "p{@low} p{@high}" }

fn Event.text(self) -> Text {
  dates = "2026-01-{@deadline.zero_pad(2)} 2026-01-{@last_day.zero_pad(2)}"
  "{if @is_gold { "gold" } else { "open" }} {dates} {@main} {@qualifying}"
}

fn Event.has_two_pairs_with_one_player(self) -> Bool {
  teams = Set.of(@entries + @places.map(((team, _)) => team)).keys()
  Set.of(teams.map(team => team.low) + teams.map(team => team.high)).size < 2 * teams.size
}

fn Event.has_bad_hold(self) -> Bool {
  not (0 <= @ungranted("main") and @held_main <= @main)
    or not (0 <= @ungranted("qualifying") and @held_qualifying <= @qualifying)
}

// ## Changes

// All but the first name an event by its number.
pub type Change =
  | settings(best: Int, days: Int)
  | amend(Int, Event)
  | enter(Int, Team)
  | withdraw(Int, Team)
  | replace(Int, leaving: Int, joining: Int)
  | finish(Int, Team, place: Int)
  | correct(Int, Team, place: Int)
  | void(Int, Team)
  | hold(Int, main: Int, qualifying: Int)
  | grant(Int, Team, section: Text)
  | revoke(Int, Team)

pub fn Change.line(self) -> Text {
  match self {
    :settings(best, days) => "SETTINGS {best} {days}"
    :amend(n, event) => "AMEND t{n} {event.text()}"
    :enter(n, team) => "ENTER t{n} {team.text()}"
    :withdraw(n, team) => "WITHDRAW t{n} {team.text()}"
    :replace(n, leaving, joining) => "REPLACE t{n} p{leaving} p{joining}"
    :finish(n, team, place) => "FINISH t{n} {team.text()} {place}"
    :correct(n, team, place) => "CORRECT t{n} {team.text()} {place}"
    :void(n, team) => "VOID t{n} {team.text()}"
    :hold(n, main, qualifying) => "HOLD t{n} {main} {qualifying}"
    :grant(n, team, section) => "GRANT t{n} {team.text()} {section}"
    :revoke(n, team) => "REVOKE t{n} {team.text()}"
  }
}

pub fn Change.is_correction(self) -> Bool {
  self is :settings(_, _) | :amend(_, _) | :correct(_, _, _) | :void(_, _)
    or self is :hold(_, _, _) | :grant(_, _, _) | :revoke(_, _)
}

// Whether it writes any value that isn't the same in the two models.
pub fn Change.overwrites(self, begun: Model, saved: Model) -> Bool {
  match self {
    :settings(_, _) => begun.best != saved.best or begun.days != saved.days
    :amend(n, _) => begun.events[n].text() != saved.events[n].text()
    :hold(n, _, _) => begun.events[n].held_main != saved.events[n].held_main
      or begun.events[n].held_qualifying != saved.events[n].held_qualifying
    else => false
  }
}

pub fn Model.after_all(self, changes: [Change]) -> Model? {
  var next = copy self
  for change in changes { next = try next.after(change) }
  next
}

// Returns none if the server has to refuse the change.
pub fn Model.after(self, change: Change) -> Model? {
  var next = copy self
  match change {
    :settings(best, days) => (next.best, next.days) = (best, days)
    :amend(n, event) => next.events[n] = Event {
      ..event,
      entries: @events[n].entries,
      numbers: @events[n].numbers,
      next_number: @events[n].next_number,
      places: @events[n].places,
      held_main: @events[n].held_main,
      held_qualifying: @events[n].held_qualifying,
      cards: @events[n].cards,
    }
    :enter(n, team) => {
      if @events[n].entries.has(team) { return none }
      next.events[n].entries.push(team)
      next.events[n].numbers.push(@events[n].next_number)
      next.events[n].next_number += 1
    }
    :withdraw(n, team) => {
      at = try @events[n].entries.find(team)
      _ = next.events[n].entries.remove(at)
      _ = next.events[n].numbers.remove(at)
      _ = next.events[n].cards.swap_remove(team)
    }
    :replace(n, leaving, joining) => {
      was = try @events[n].entries.first_where(team => team.players().has(leaving))
      players =
        was.players().map(player => if player == leaving { joining } else { player }).sorted()
      now = Team { low: players[0], high: players[1] }
      next.events[n].entries = @events[n].entries.map(team => if team == was { now } else { team })
      if next.events[n].cards.swap_remove(was) is some(section) {
        next.events[n].cards[now] = section
      }
    }
    :finish(n, team, place) => {
      if @events[n].find_finish(team) is not none { return none }
      next.events[n].places.push((team, place))
    }
    :correct(n, team, place) =>
      next.events[n].places[try @events[n].find_finish(team)] = (team, place)
    :void(n, team) => _ = next.events[n].places.remove(try @events[n].find_finish(team))
    :hold(n, main, qualifying) =>
      (next.events[n].held_main, next.events[n].held_qualifying) = (main, qualifying)
    :grant(n, team, section) => {
      if not @events[n].entries.has(team) or @events[n].cards.has(team) { return none }
      next.events[n].cards[team] = section
    }
    :revoke(n, team) => _ = try next.events[n].cards.swap_remove(team)
  }

  is_wrong = next.events.any(event => event.has_two_pairs_with_one_player() or event.has_bad_hold())
  if is_wrong { none } else { next }
}

fn Event.find_finish(self, team: Team) -> Size? { @places.find_where(((each, _)) => each == team) }

// ## Random seasons

pub fn Model.new(edit rng: random.Rng) -> Model {
  Model { best: 2, days: 5, events: List.filled_by(event_count, _ => random_event(edit rng)) }
}

// The updates that give a circuit the settings, grades, players and events of a new model.
pub fn Model.setup(self) -> List<Text> {
  var lines: List<Text> = ["SETTINGS 2 5", "GRADE gold 1:90 2:50 4:20", "GRADE open 1:50 2:30 3:10"]
  for player in 0..player_count { lines.push("PLAYER p{player}") }
  for n, event in @events { lines.push("TOURNAMENT t{n} {event.text()}") }
  lines
}

fn random_event(edit rng: random.Rng) -> Event {
  deadline = 1 + rng.below(8)
  Event {
    is_gold: rng.below(2) == 0,
    deadline,
    last_day: deadline + 1 + rng.below(2),
    main: rng.below(3),
    qualifying: rng.below(3),
  }
}

pub fn Event.with_one_new_detail(self, edit rng: random.Rng) -> Event {
  match rng.below(5) {
    0 => Event { ..self, is_gold: not @is_gold }
    1 => Event { ..self, deadline: 1 + rng.below(@last_day - 1) }
    2 => Event { ..self, last_day: @deadline + 1 + rng.below(2) }
    3 => Event { ..self, main: rng.below(3) }
    else => Event { ..self, qualifying: rng.below(3) }
  }
}

// It often names a pair that's there already, and may or may not be valid.
pub fn Model.random_change(self, edit rng: random.Rng) -> Change {
  if rng.below(20) == 0 { return :settings(1 + rng.below(3), 1 + rng.below(8)) }

  n = rng.below(event_count)
  low = rng.below(player_count - 1)
  var team = Team { low, high: low + 1 + rng.below(player_count - 1 - low) }
  known = @events[n].entries + @events[n].places.map(((each, _)) => each)
  if rng.below(2) == 0 and rng.choice(known) is some(chosen) { team = chosen }

  place = 1 + rng.below(4)
  match rng.below(24) {
    0 => :amend(n, random_event(edit rng))
    1 => :withdraw(n, team)
    2 => :void(n, team)
    3..=5 => :correct(n, team, place)
    6..=9 => :finish(n, team, place)
    10..=13 => :enter(n, team)
    14..=17 => :grant(n, team, if rng.below(2) == 0 { "main" } else { "qualifying" })
    18 => :revoke(n, team)
    19..=21 => random_replacement(n, team, edit rng)
    else => :hold(n, rng.below(@events[n].main + 2), rng.below(@events[n].qualifying + 2))
  }
}

// Any other player may be named as the substitute, even the partner.
pub fn random_replacement(n: Int, team: Team, edit rng: random.Rng) -> Change {
  leaving = team.players()[rng.below(2)]
  :replace(n, leaving, (leaving + 1 + rng.below(player_count - 1)) % player_count)
}
