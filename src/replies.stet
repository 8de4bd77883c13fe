// The text of replies. Each has any number of rows that start with "* ", and then a status line.
import ./names { Name }
import ./state { State }

fn listing(rows: [Text], summary: Str) -> Text {
  var reply = ""
  for row in rows { reply.add("* {row}\n") }
  reply + "OK {summary}"
}

pub fn info(state: State, circuit: Name) -> Text {
  settings = state.circuit(circuit).settings
  rows = state.grades.all().under(circuit).map(row => {
    steps = row.value().steps.map(step => "{step.place}:{step.points}")
    "{row.key().1} {steps.join(" ")}"
  })

  players = state.players.count_under(circuit)
  listing(rows, "best={settings.best} days={settings.days} players={players}")
}
