// Compares lists and previews with a plain model, over random seasons.
import random
import ./issues { Issue, IssueNumber }
import ./protocol
import ./replies
import ./season_model { event_count, Model }
import ./updates { Update }

fn parsed(line: Str) -> Update {
  :command(:update(update)) = protocol.parse(line) else panic("{line} isn't an update")
  update
}

fn after_line(state: State, line: Str) -> State? {
  var next = copy state
  update = parsed(line)
  updates.apply(edit next, "tour", update) catch _ { return none }
  next
}

fn real_list(state: State, n: Int) -> List<season_model.Row> {
  list = rankings.list_for(state, "tour", state.tournament("tour", "t{n}"))
  list.entrants.map(entrant => {
    section: Text = list.section_of(entrant.pair)?.name else "out"
    ("{entrant.pair.first} {entrant.pair.second}", entrant.points(), section, entrant.is_wild)
  })
}

fn publish_or_reissue(edit state: State, n: Int) {
  name: Name = "t{n}"
  tournament = state.tournament("tour", name)
  list = rankings.list_for(state, "tour", tournament)
  issue = Issue {
    deadline: tournament.details.deadline,
    list,
    issued_at: Moment.epoch(),
    reason: none,
  }

  match IssueNumber.of(state.issues.count("tour", name)) {
    some(latest) => state.issues.reissue("tour", name, latest, issue)
    none => state.issues.publish("tour", name, issue)
  }
}

// Random seasons have few pairs and fewer cards, so this crowds one tournament with them.
test "a list with many wild cards agrees with a plain model" (seed: u64) {
  var rng = random.new(seed), saved = State.new()
  var model = Model(edit rng)
  model.events[0] = season_model.Event {
    is_gold: true,
    deadline: 9,
    last_day: 10,
    main: rng.below(4),
    qualifying: rng.below(4),
  }

  updates.apply_all(edit saved, "tour", model.setup().map(parsed))
  for step in 0..120 {
    low = 2 * rng.below(5)
    team = season_model.Team { low, high: low + 1 }

    // Replacements mix up the five pairs, so they wait until the cards have been handed out.
    change: season_model.Change = match rng.below(if step < 80 { 12 } else { 36 }) {
      0 => :withdraw(0, team)
      1 => :revoke(0, team)
      2 => :hold(0, rng.below(4), rng.below(4))
      3 | 4 => :finish(1 + rng.below(event_count - 1), team, 1 + rng.below(4))
      5 | 6 => :grant(0, team, "main")
      7 | 8 => :grant(0, team, "qualifying")
      9..=11 => :enter(0, team)
      else => season_model.random_replacement(0, team, edit rng)
    }

    (outcome, expected) = (after_line(saved, change.line()), model.after(change))
    expect (outcome is none) == (expected is none)
    saved = take outcome else continue
    model = take expected else continue
    expect real_list(saved, 0) == model.list(model.events[0])
    expect replies.to_query(saved, "tour", :wild_cards("t0")) == model.events[0].wild_cards()
  }
}

test "lists and previews agree with a plain model" (seed: u64) {
  set_time_limit(120s)
  var rng = random.new(seed), saved = State.new()
  var model = Model(edit rng)
  updates.apply_all(edit saved, "tour", model.setup().map(parsed))

  for _ in 0..60 {
    var draft = copy saved, next = copy model, made = List<Update>()
    for _ in 0..=rng.below(4) {
      change = next.random_change(edit rng)
      (outcome, expected) = (after_line(draft, change.line()), next.after(change))
      expect (outcome is none) == (expected is none)
      draft = take outcome else continue
      next = take expected else continue
      made.push(parsed(change.line()))
    }

    expect replies.moves(
      moves(Transition { before: saved, after: draft, circuit: "tour", made }, :all)
    ) == model.preview(next)
    saved = draft
    model = next
    for n, event in model.events { expect real_list(saved, n) == model.list(event) }

    if rng.below(6) == 0 {
      n = rng.below(event_count)
      publish_or_reissue(edit saved, n)
      model.publish(n)
    }
  }
}

// Above, few transactions change one entry twice. These keep to the entries of one tournament, so
// players come back, swap partners and make up pairs that have left.
test "a preview follows each entry through any replacements, as a plain model does" (seed: u64) {
  set_time_limit(120s)
  var rng = random.new(seed), saved = State.new()
  var model = Model(edit rng)
  model.events[0] = season_model.Event {
    is_gold: true,
    deadline: 9,
    last_day: 10,
    main: 1,
    qualifying: 1,
  }

  updates.apply_all(edit saved, "tour", model.setup().map(parsed))

  for _ in 0..6 {
    var draft = copy saved, next = copy model, made = List<Update>()
    for _ in 0..30 {
      low = rng.below(6)
      team = season_model.Team { low, high: low + 1 + rng.below(6 - low) }
      change: season_model.Change = match rng.below(8) {
        0 => :finish(1 + rng.below(event_count - 1), team, 1 + rng.below(4))
        1 => :withdraw(0, team)
        2 | 3 => :enter(0, team)
        4 | 5 => :replace(0, team.low, team.high)
        else => :replace(0, team.high, team.low)
      }

      next = next.after(change) else continue
      draft = after_line(draft, change.line()) else panic("the model allows it")
      made.push(parsed(change.line()))
      expect replies.moves(
        moves(Transition { before: saved, after: draft, circuit: "tour", made }, :all)
      ) == model.preview(next)
    }

    saved = draft
    model = next
  }
}
