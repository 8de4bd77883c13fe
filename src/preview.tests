// Compares lists and previews with a plain model, over random seasons.
import random
import ./issues { Issue, IssueNumber }
import ./protocol
import ./replies
import ./season_model { Change, Event, event_count, Model, Team }
import ./updates { Update }

// The real data and the model, which are given the same changes.
type Season { state: State, model: Model }

// If it's given a draw, tournament t0 has that, and a deadline later than the others'.
fn Season.new(edit rng: random.Rng, draw: (Int, Int)? = none) -> Season {
  var model = Model(edit rng), state = State.new()
  if draw is some((main, qualifying)) {
    model.events[0] = Event { is_gold: true, deadline: 9, last_day: 10, main, qualifying }
  }

  updates.apply_all(edit state, "tour", model.setup().map(parsed))
  Season { state, model }
}

// Returns whether the change was made, which the real data and the model have to agree on.
fn Season.apply(edit self, change: Change) -> Bool {
  (state, model) = (after_line(@state, change.line()), @model.after(change))
  expect (state is none) == (model is none)
  @state = take state else return false
  @model = take model else return false
  true
}

fn Season.publish(edit self, n: Int) {
  name: Name = "t{n}"
  tournament = @state.tournament("tour", name)
  list = rankings.list_for(@state, "tour", tournament)
  issue = Issue {
    deadline: tournament.details.deadline,
    list,
    issued_at: Moment.epoch(),
    reason: none,
  }

  match IssueNumber.of(@state.issues.count("tour", name)) {
    some(latest) => @state.issues.reissue("tour", name, latest, issue)
    none => @state.issues.publish("tour", name, issue)
  }

  @model.publish(n)
}

fn Season.expect_same_list(self, n: Int) {
  list = rankings.list_for(@state, "tour", @state.tournament("tour", "t{n}"))
  rows: List<season_model.Row> = list.entrants.map(entrant => {
    section: Text = list.section_of(entrant.pair)?.name else "out"
    ("{entrant.pair.first} {entrant.pair.second}", entrant.points(), section, entrant.is_wild)
  })

  expect rows == @model.list(@model.events[n])
}

// `draft` is this season with the changes made.
fn Season.expect_same_preview(self, draft: Season, changes: [Change]) {
  made = changes.map(change => parsed(change.line()))
  found = moves(Transition { before: @state, after: draft.state, circuit: "tour", made }, :all)
  expect replies.moves(found) == @model.preview(draft.model)
}

fn parsed(line: Str) -> Update {
  :command(:update(update)) = protocol.parse(line) else panic("{line} isn't an update")
  update
}

fn after_line(state: State, line: Str) -> State? {
  var next = copy state
  update = parsed(line)
  updates.apply(edit next, "tour", update) catch _ { return none }
  next
}

// Random seasons have few pairs and fewer cards, so this crowds one tournament with them.
test "a list with many wild cards agrees with a plain model" (seed: u64) {
  var rng = random.new(seed)
  draw = (rng.below(4), rng.below(4))
  var saved = Season(edit rng, draw)
  for step in 0..120 {
    low = 2 * rng.below(5)
    team = Team { low, high: low + 1 }

    // Replacements mix up the five pairs, so they wait until the cards have been handed out.
    change: Change = match rng.below(if step < 80 { 12 } else { 36 }) {
      0 => :withdraw(0, team)
      1 => :revoke(0, team)
      2 => :hold(0, rng.below(4), rng.below(4))
      3 | 4 => :finish(1 + rng.below(event_count - 1), team, 1 + rng.below(4))
      5 | 6 => :grant(0, team, "main")
      7 | 8 => :grant(0, team, "qualifying")
      9..=11 => :enter(0, team)
      else => season_model.random_replacement(0, team, edit rng)
    }

    if not saved.apply(change) { continue }

    saved.expect_same_list(0)
    expect replies.to_query(saved.state, "tour", :wild_cards("t0"))
      == saved.model.events[0].wild_cards()
  }
}

test "lists and previews agree with a plain model" (seed: u64) {
  set_time_limit(120s)
  var rng = random.new(seed)
  var saved = Season(edit rng)
  for _ in 0..60 {
    var draft = copy saved, changes = List<Change>()
    for _ in 0..=rng.below(4) {
      change = draft.model.random_change(edit rng)
      if draft.apply(change) { changes.push(change) }
    }

    saved.expect_same_preview(draft, changes)
    saved = draft
    for n in 0..event_count { saved.expect_same_list(n) }
    if rng.below(6) == 0 { saved.publish(rng.below(event_count)) }
  }
}

// Few random transactions change one entry twice. These keep to the entries of one tournament, so
// players come back, swap partners and make up pairs that have left.
test "a preview follows each entry through any replacements, as a plain model does" (seed: u64) {
  set_time_limit(120s)
  var rng = random.new(seed)
  var saved = Season(edit rng, (1, 1))
  for _ in 0..6 {
    var draft = copy saved, changes = List<Change>()
    for _ in 0..30 {
      low = rng.below(6)
      team = Team { low, high: low + 1 + rng.below(6 - low) }
      change: Change = match rng.below(8) {
        0 => :finish(1 + rng.below(event_count - 1), team, 1 + rng.below(4))
        1 => :withdraw(0, team)
        2 | 3 => :enter(0, team)
        4 | 5 => :replace(0, team.low, team.high)
        else => :replace(0, team.high, team.low)
      }

      if not draft.apply(change) { continue }

      changes.push(change)
      saved.expect_same_preview(draft, changes)
    }

    saved = draft
  }
}
