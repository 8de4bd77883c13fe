// These look inside a session, at what no reply shows.
import tasks
import server/rules
import server/saved_state
import server/scenarios
import ./scoring { Settings }
import ./state { database }
import ./updates

with scenarios

// Returns whether a visitor's snapshot is still in memory after they wait, and then send the line.
fn keeps_view(pause: Duration, line: Str) -> Bool {
  :ok(socket) = Net.listen("127.0.0.1", 8090) else panic("the port is free")
  with saved_state.Store = database.open_in("data") {
    database.change(rules.no_caller(), (state, _) => {
      updates.apply_all(edit state, "tour", [:set_settings(Settings { best: 1, days: 1 })])
    })

    var current: Session? = session.for_visitor("tour")
    _ = respond(edit current, socket, config.empty_tokens(), "DATE 2026-06-10")
    _ = tasks.sleep(pause)
    _ = respond(edit current, socket, config.empty_tokens(), line)
    current?.has_view() else panic("the session is still open")
  }
}

test "a malformed request doesn't keep a snapshot for more than four hours" {
  expect not keeps_view(4h, "LIST wild")
}

test "whatever a client sends, a snapshot is kept for just four hours" {
  line = each("", " \t", "INFO", "RANKINGS", "RANKINGS x", "POINTS Ana", "TRY ana bea", "BEGIN")
  pause = each(4h - 1s, 4h)
  expect keeps_view(pause, line) == (pause < 4h)
}
