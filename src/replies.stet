// The text of replies. Each has any number of rows that start with "* ", and then a status line.
import time { Date }
import ./entry_list { Crossing, Entrant, EntryList, Section }
import ./issues { Issue }
import ./names { Name }
import ./paging { Page }
import ./preview { Move }
import ./protocol { Query }
import ./rankings { Ranked }
import ./roster { Pair }
import ./scoring { Standing }
import ./state { State }
import ./rejection { Rejection }

fn listing(rows: [Text], summary: Str) -> Text {
  var reply = ""
  for row in rows { reply.add("* {row}\n") }
  reply + "OK {summary}"
}

// Lists one page of the items. If there are more, it says how many to skip for the next page.
fn paged<T>(items: [T], page: Page, row_for: fn(T) -> Text) -> Text {
  var summary = "total={items.size}"
  if page.next(items.size) is some(skip) { summary.add(" next={skip}") }
  listing(page.of(items).map(row_for), summary)
}

fn both(pair: Pair) -> Text { "{pair.first} {pair.second}" }

// ## Saved data

pub fn to_query(state: State, circuit: Name, query: Query) -> Text {
  match query {
    :info => info(state, circuit)
    :tournaments => tournaments(state, circuit)
    :finishes(tournament) => finishes(state, circuit, tournament)
    :wild_cards(tournament) => wild_cards(state, circuit, tournament)
    :changes(tournament) => changes(state, circuit, tournament)
  }
}

fn info(state: State, circuit: Name) -> Text {
  settings = state.circuit(circuit).settings
  rows = state.grades.all().under(circuit).map(row => {
    steps = row.value().steps.map(step => "{step.place}:{step.points}")
    "{row.key().1} {steps.join(" ")}"
  })

  players = state.players.count_under(circuit)
  listing(rows, "best={settings.best} days={settings.days} players={players}")
}

fn tournaments(state: State, circuit: Name) -> Text {
  rows = state.tournaments.all().under(circuit).map(row => {
    (name, details) = (row.key().1, row.read(tournament => tournament.details))
    dates = "{details.deadline} {details.last_day}"
    draw = "{details.draw.main} {details.draw.qualifying}"
    "{name} {details.grade} {dates} {draw} {state.issues.count(circuit, name)}"
  })

  listing(rows, "total={rows.size}")
}

fn finishes(state: State, circuit: Name, name: Name) -> Text {
  tournament = state.tournament(circuit, name)
  scale = state.scale(circuit, tournament.details.grade)
  rows = tournament.roster.finishes
    .sorted_by(finish => finish.place)
    .map(finish => "{finish.place} {both(finish.pair)} {scale.points_for(finish.place)}")
  listing(rows, "total={rows.size}")
}

// Lists the cards in the order that their pairs entered.
fn wild_cards(state: State, circuit: Name, name: Name) -> Text {
  entered = state.tournament(circuit, name).roster
  rows = entered.entries.filter_map(pair => {
    section = try entered.card_of(pair)
    "{both(pair)} {section.name}"
  })

  listing(rows, "total={rows.size} main={entered.held.main} qualifying={entered.held.qualifying}")
}

// Lists the pairs that a reissue would move to another section.
fn changes(state: State, circuit: Name, name: Name) -> Text {
  tournament = state.tournament(circuit, name)
  current = rankings.list_for(state, circuit, tournament)
  issue = state.issues.in_force(circuit, name) else fail Rejection.no_issue
  rows = entry_list.crossings(issue.list, current).map(crossing_row)
  is_same = issue.list == current and issue.deadline == tournament.details.deadline
  differs = if is_same { "no" } else { "yes" }
  listing(rows, "total={rows.size} issue={state.issues.count(circuit, name)} differs={differs}")
}

// ## Rankings

pub fn rankings_page(ranked: [Ranked], page: Page) -> Text {
  paged(ranked, page, row => "{row.rank} {row.player} {row.points}")
}

pub fn player_points(standing: Standing) -> Text {
  listing(result_rows(standing), "points={standing.points()}")
}

fn result_rows(standing: Standing) -> List<Text> {
  standing.counted.map(counted => {
    finish = "{counted.tournament} {counted.date} {counted.partner} {counted.place}"
    "{standing.player} {finish} {counted.points}"
  })
}

// ## Entry lists

pub fn list_heading(deadline: Date, list: EntryList) -> Text {
  sizes = Section.all.map(section => "{section.name}={list.positions_in(section).size}")
  heading = "OK date={deadline} {sizes.join(" ")}"
  empty = list.empty.main + list.empty.qualifying
  if empty > 0 { "{heading} held={empty}" } else { heading }
}

pub fn issue_heading(number: Int, issue: Issue) -> Text {
  heading = "{list_heading(issue.deadline, issue.list)} issue={number} at={issue.issued_at}"
  if issue.reason is some(reason) { "{heading} reason={reason}" } else { heading }
}

pub fn list_page(list: EntryList, section: Section, page: Page) -> Text {
  paged(list.positions_in(section), page, position => {
    entrant = list.entrants[position]
    row = "{position + 1} {both(entrant.pair)} {entrant.points()}"
    if entrant.is_wild { "{row} wild" } else { row }
  })
}

pub fn pair_points(entrant: Entrant, list: read EntryList?) -> Text {
  var summary = "points={entrant.points()}"
  if list is some(open) and open.position_of(entrant.pair) is some(position) {
    summary.add(" position={position + 1} section={open.section_at(position).name}")
    if open.entrants[position].is_wild { summary.add(" wild=yes") }
  }

  listing(result_rows(entrant.first) + result_rows(entrant.second), summary)
}

pub fn crossings(all: [Crossing]) -> Text { listing(all.map(crossing_row), "total={all.size}") }

pub fn moves(all: [Move]) -> Text {
  rows = all.map(move => {
    published = match move.published {
      :listed(section) => section_name(section)
      :no_list => "unpublished"
    }

    "{move.tournament} {crossing_row(move.crossing)} {published}"
  })

  listing(rows, "total={all.size}")
}

fn crossing_row(crossing: Crossing) -> Text {
  "{both(crossing.pair)} {section_name(crossing.before)} {section_name(crossing.after)}"
}

fn section_name(section: Section?) -> Text { section?.name else "out" }
