// Signing in, hanging up, and the connections that are kept for officials.
import random
import tasks
import server/scenarios { close, power_loss, start, wait, write_bytes }
import ../main { league_token, tour_token, with_max_connections, with_server }
import ./client { commit, outcome, player_count, send, without_message }
import ./seasons { five_pairs, with_five_pairs, with_tour }

with scenarios

// Starts a server where this many connections fit, with two circuits and nobody connected.
fn with_places(places: Int, scenario: fn()) {
  with_max_connections(places, () => {
    expect send("official", "USE tour {tour_token}") == "OK"
    commit("official", five_pairs)
    expect send("official", "USE league {league_token}") == "OK"
    commit("official", "SETTINGS 1 7")
    leave("official")
    scenario()
  })
}

fn leave(connection: Str) {
  close(connection)
  wait(100ms)
}

// One who's lost has sent a line, but has no circuit.
type Role = newcomer | lost | visitor | official

// The outcome of a line where there's room, and the client's role once it has been sent.
fn with_room(role: Role, line: Str) -> (Text, Role) {
  same: Role = if role is :newcomer { :lost } else { role }
  match line {
    "" => ("", same)
    "RESET" => (if same is :lost { "ERR no_session" } else { "ERR no_view" }, same)
    "QUIT" => ("OK closed", same)
    "HELLO" => ("ERR unknown closed", same)
    "USE" => ("ERR bad_use closed", same)
    "USE tour" | "USE league" => ("OK", :visitor)
    "USE nowhere" => ("ERR no_circuit", :lost)
    else => if line.ends_with(tour_token) { ("OK", :official) } else { ("ERR denied closed", role) }
  }
}

// ## Connections

test "a circuit exists once it has settings" {
  with_server(() => {
    expect send("fan", "INFO\nUSE tour") == "ERR no_session\nERR no_circuit"
    expect send("official", "USE tour {tour_token}\nBEGIN\nPLAYER ana\nROLLBACK")
      == "OK\nOK\nERR no_circuit\nOK"
  })
}

test "anyone can read a circuit's settings, and they survive a power failure" {
  with_tour(() => {
    power_loss()
    start([])
    expect send("later", "use tour\r\n\ninfo")
      == "OK\n* open 1:100 2:80 3:60 5:40 9:0\nOK best=2 days=365 players=8"
  })
}

test "only a circuit's own officials can change it" {
  with_tour(() => {
    updates = "BEGIN\nPLAYER ivy\nCOMMIT"
    expect send("fan", updates) == "ERR not_official\nERR no_transaction\nERR no_transaction"
    expect send("rival", "USE tour {league_token}\n{updates}") == "ERR denied"
    expect send("guesser", "USE tour guess\n{updates}") == "ERR denied"
    expect send("official", "USE league\nBEGIN") == "ERR no_circuit\nERR no_session"
    expect send("colleague", "USE tour\nBEGIN") == "OK\nERR not_official"

    expect send("neighbor", "USE league {league_token}") == "OK"
    commit("neighbor", "SETTINGS 1 7\nPLAYER ana ivy")
    expect send("neighbor", "INFO") == "OK best=1 days=7 players=2"
    expect player_count() == 8
  })
}

test "some lines close the connection, and those after them aren't run" {
  (line, expected) = each(
    ("HELLO", "ERR unknown"),
    ("QUIT", "OK"),
    ("USE League {league_token}", "ERR bad_use"),
    ("USE tour guess", "ERR denied"),
    ("USE {"x".repeat(5000)}", "ERR too_long"),
  )
  with_server(() => {
    reply = write_bytes("client", "{line}\nINFO\n", 10s)
    expect reply.bytes().utf8_lossy().lines().map(without_message) == [expected]
    expect reply.is_closed()
  })
}

test "a line that's unfinished after 30 s ends the connection and its transaction, with no message" {
  with_five_pairs(() => {
    expect send("official", "BEGIN\nPLAYER ivy") == "OK\nOK"
    early = write_bytes("official", "COMMIT", 29s)
    expect early.bytes().is_empty() and not early.is_closed()
    late = write_bytes("official", "", 2s)
    expect late.bytes().is_empty() and late.is_closed()
    expect send("fan", "INFO").ends_with("\nOK best=4 days=365 players=13")
  })
}

// ## Room for officials

test "whoever comes and goes, visitors get just their places, and officials the rest" (seed: u64) {
  set_time_limit(120s)
  var rng = random.new(seed)
  sizes = [(1, 1), (2, 1), (5, 3), (15, 8), (16, 8), (17, 9), (19, 11)]
  (places, for_visitors) = sizes[rng.below(sizes.size)]
  lines: List<Text> = [
    "",
    "RESET",
    "QUIT",
    "HELLO",
    "USE",
    "USE tour",
    "USE league",
    "USE nowhere",
    "USE tour {tour_token}",
    "USE tour {league_token}",
  ]
  with_places(places, () => {
    var roles = List.filled(places, Role.newcomer)
    for _ in 0..120 {
      n = rng.below(places)
      line = lines[rng.below(lines.size)]
      (reply, role) = with_room(roles[n], line)
      roles[n] = role
      is_too_many = roles.count(other => other is :lost | :visitor) > for_visitors
      expected: Text = if is_too_many { "ERR busy closed" } else { reply }
      expect outcome("client-{n}", line) == expected
      if expected.ends_with(" closed") or rng.below(12) == 0 {
        leave("client-{n}")
        roles[n] = :newcomer
      }
    }
  })
}

test "of visitors who arrive at once, just as many get in as there are places for" {
  with_places(5, () => {
    replies = simulate(only: [], () => tasks.map_index(5, n => send("fan-{n}", "USE tour")))
    expect replies.sorted() == ["ERR busy", "ERR busy", "OK", "OK", "OK"]
    for n in 0..2 { expect send("official-{n}", "USE tour {tour_token}") == "OK" }
  })
}

test "a visitor's place is free again when the server ends their connection" {
  (unfinished_bytes, pause) = each((0, 16m), (3, 1m), (5000, 1s))
  with_places(2, () => {
    expect outcome("fan", "USE tour") == "OK"
    expect outcome("early", "USE tour") == "ERR busy closed"
    _ = write_bytes("fan", "x".repeat(unfinished_bytes), 1s)
    wait(pause)
    expect outcome("later", "USE tour") == "OK"
  })
}

test "connections with no first line give way to officials, and those admitted don't" {
  with_places(5, () => {
    expect send("official", "USE tour {tour_token}\nBEGIN\nPLAYER ivy") == "OK\nOK\nOK"
    _ = send("fan", "USE tour\nOPEN rome\nTRY ana cat")
    _ = write_bytes("silent", "", 100ms)
    _ = write_bytes("slow", "USE to", 100ms)
    expect outcome("blank", "") == ""
    wait(6s)
    for n in 0..2 {
      expect outcome("official-{n}", "USE tour {tour_token}") == "OK"
    }

    wait(6s)
    expect send("sixth", "USE tour {tour_token}") == "ERR busy"
    expect send("fan", "LIST main") == "* 1 ana cat 160\n* 2 eva fay 120\nOK total=2"
    expect send("blank", "USE tour") == "OK"
    expect send("official", "COMMIT") == "OK"
  })
}
