// The text of replies. Each has any number of rows that start with "* ", and then a status line.
import ./names { Name }
import ./protocol { Query }
import ./roster { Pair }
import ./state { State }

fn listing(rows: [Text], summary: Str) -> Text {
  var reply = ""
  for row in rows { reply.add("* {row}\n") }
  reply + "OK {summary}"
}

fn both(pair: Pair) -> Text { "{pair.first} {pair.second}" }

// ## Saved data

pub fn to_query(state: State, circuit: Name, query: Query) -> Text {
  match query {
    :info => info(state, circuit)
    :tournaments => tournaments(state, circuit)
    :finishes(tournament) => finishes(state, circuit, tournament)
  }
}

fn info(state: State, circuit: Name) -> Text {
  settings = state.circuit(circuit).settings
  rows = state.grades.all().under(circuit).map(row => {
    steps = row.value().steps.map(step => "{step.place}:{step.points}")
    "{row.key().1} {steps.join(" ")}"
  })

  players = state.players.count_under(circuit)
  listing(rows, "best={settings.best} days={settings.days} players={players}")
}

fn tournaments(state: State, circuit: Name) -> Text {
  rows = state.tournaments.all().under(circuit).map(row => {
    details = row.value().details
    dates = "{details.deadline} {details.last_day}"
    "{row.key().1} {details.grade} {dates} {details.draw.main} {details.draw.qualifying}"
  })

  listing(rows, "total={rows.size}")
}

fn finishes(state: State, circuit: Name, name: Name) -> Text {
  tournament = state.tournament(circuit, name)
  scale = state.scale(circuit, tournament.details.grade)
  rows = tournament.roster.finishes
    .sorted_by(finish => finish.place)
    .map(finish => "{finish.place} {both(finish.pair)} {scale.points_for(finish.place)}")
  listing(rows, "total={rows.size}")
}
