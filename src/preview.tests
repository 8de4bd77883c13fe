// Compares lists and previews with a plain model, over random seasons. The model uses numbers for
// players and days, ranks every tournament afresh, and calls none of the server's code.
import random
import ./protocol

const player_count = 10
const event_count = 5

data Team { low: Int, high: Int }

data Event {
  is_gold: Bool,
  deadline: Int,
  last_day: Int,
  main: Int,
  qualifying: Int,
  entries: List<Team> = [],
  places: List<(Team, Int)> = [],
}

data Model { best: Int, days: Int, events: List<Event> }

// ## The model

fn Model.points(self, player: Int, today: Int) -> Int {
  var earned = List<Int>()
  for event in @events {
    if event.last_day > today or event.last_day <= today - @days { continue }
    for (team, place) in event.places {
      by_place = if event.is_gold { [90, 50, 50, 20] } else { [50, 30, 10, 10] }
      if player == team.low or player == team.high { earned.push(by_place[place - 1]) }
    }
  }

  earned.sorted().last_items(@best).sum()
}

// Returns each pair with its points and its section, from the top.
fn Model.list(self, event: Event) -> List<(Text, Int, Text)> {
  var waiting = event.entries.map(team => {
    (team.text(), @points(team.low, event.deadline) + @points(team.high, event.deadline))
  })

  var rows = List<(Text, Int, Text)>()
  for (section, room) in [("main", event.main), ("qualifying", event.qualifying), ("reserve", 99)] {
    for _ in 0..min(room, waiting.size) {
      var top = 0
      for at, (_, points) in waiting {
        if points > waiting[top].1 { top = at }
      }

      (pair, points) = waiting.remove(top)
      rows.push((pair, points, section))
    }
  }

  rows
}

fn model_moves(before: Model, after: Model) -> List<Text> {
  var found = List<Text>()
  for n in 0..event_count {
    for (pair, _, section) in after.list(after.events[n]) {
      for (same, _, was) in before.list(before.events[n]) {
        if same == pair and was != section { found.push("t{n} {pair} {was} {section}") }
      }
    }
  }

  found
}

fn Team.text(self) -> Text { "p{@low} p{@high}" }

fn Event.text(self) -> Text {
  dates = "2026-01-{@deadline.zero_pad(2)} 2026-01-{@last_day.zero_pad(2)}"
  "{if @is_gold { "gold" } else { "open" }} {dates} {@main} {@qualifying}"
}

fn Event.has_two_pairs_with_one_player(self) -> Bool {
  teams = Set.of(@entries + @places.map(((team, _)) => team)).keys()
  Set.of(teams.map(team => team.low) + teams.map(team => team.high)).size < 2 * teams.size
}

// ## Random updates

fn random_event(edit rng: random.Rng) -> Event {
  deadline = 1 + rng.below(8)
  Event {
    is_gold: rng.below(2) == 0,
    deadline,
    last_day: deadline + 1 + rng.below(2),
    main: rng.below(3),
    qualifying: rng.below(3),
  }
}

// Makes one update to the model. Returns its line, and whether the server has to accept it.
fn Model.random_update(edit self, edit rng: random.Rng) -> (Text, Bool) {
  if rng.below(20) == 0 {
    @best = 1 + rng.below(3)
    @days = 1 + rng.below(8)
    return ("SETTINGS {@best} {@days}", true)
  }

  n = rng.below(event_count)
  var event = copy @events[n]
  low = rng.below(player_count - 1)
  var team = Team { low, high: low + 1 + rng.below(player_count - 1 - low) }
  known = event.entries + event.places.map(((each, _)) => each)
  if rng.below(2) == 0 and rng.choice(known) is some(chosen) { team = chosen }

  (at, place) = ("t{n} {team.text()}", 1 + rng.below(4))
  was_entered = event.entries.has(team)
  had_finished = event.places.any(((each, _)) => each == team)
  (line, applies) = match rng.below(14) {
    0 => {
      event = Event { ..random_event(edit rng), entries: event.entries, places: event.places }
      ("AMEND t{n} {event.text()}", true)
    }
    1 => {
      event.entries.retain(each => each != team)
      ("WITHDRAW {at}", was_entered)
    }
    2 => {
      event.places.retain(((each, _)) => each != team)
      ("VOID {at}", had_finished)
    }
    3..=5 => {
      event.places.retain(((each, _)) => each != team)
      event.places.push((team, place))
      ("CORRECT {at} {place}", had_finished)
    }
    6..=9 => {
      event.places.push((team, place))
      ("FINISH {at} {place}", not had_finished)
    }
    else => {
      event.entries.push(team)
      ("ENTER {at}", not was_entered)
    }
  }

  is_valid = applies and not event.has_two_pairs_with_one_player()
  if is_valid { @events[n] = event }
  (line, is_valid)
}

// ## The comparison

fn parsed(line: Str) -> Update {
  :command(:update(update)) = protocol.parse(line) else panic("{line} isn't an update")
  update
}

fn after_line(state: State, line: Str) -> State? {
  var next = copy state
  update = parsed(line)
  updates.apply(edit next, "tour", update) catch _ { return none }
  next
}

fn real_list(state: State, n: Int) -> List<(Text, Int, Text)> {
  list = rankings.list_for(state, "tour", state.tournament("tour", "t{n}"))
  list.entrants.map(entrant => {
    section: Text = list.section_of(entrant.pair)?.name else "out"
    ("{entrant.pair.first} {entrant.pair.second}", entrant.points(), section)
  })
}

fn real_moves(before: State, after: State, made: [Update]) -> List<Text> {
  moves(before, after, "tour", made).map(move => {
    Crossing { pair, before: was, after: section } = move.crossing
    "{move.tournament} {pair.first} {pair.second} {was?.name else "out"} {section?.name else "out"}"
  })
}

test "lists and previews agree with a plain model" (seed: u64) {
  set_time_limit(120s)
  var rng = random.new(seed), saved = State.new()
  var model = Model {
    best: 2,
    days: 5,
    events: List.filled_by(event_count, _ => random_event(edit rng)),
  }

  var setup: List<Text> = ["SETTINGS 2 5", "GRADE gold 1:90 2:50 4:20", "GRADE open 1:50 2:30 3:10"]
  for player in 0..player_count { setup.push("PLAYER p{player}") }
  for n, event in model.events { setup.push("TOURNAMENT t{n} {event.text()}") }
  updates.apply_all(edit saved, "tour", setup.map(parsed))

  for _ in 0..60 {
    var draft = copy saved, next = copy model, made = List<Update>()
    for _ in 0..=rng.below(4) {
      (line, is_valid) = next.random_update(edit rng)
      outcome = after_line(draft, line)
      expect (outcome is not none) == is_valid
      draft = take outcome else continue
      made.push(parsed(line))
    }

    expect real_moves(saved, draft, made) == model_moves(model, next)
    saved = draft
    model = next
    for n, event in model.events { expect real_list(saved, n) == model.list(event) }
  }
}
