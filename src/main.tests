// These tests run the real main on a simulated network, disk and clock.
import server/scenarios { checkpoint, power_loss, send_sigterm, start, write_bytes }

with scenarios

const tour_token = "first-token-for-the-tour"
const second_token = "second-token-for-the-tour"
const league_token = "only-token-for-the-league"

fn with_server(scenario: fn()) {
  tokens = "TOKENS=tour:{tour_token},tour:{second_token},league:{league_token}"
  scenarios.run(main, settings: [tokens, "--listen", "127.0.0.1:8090"], scenario)
}

// Sends lines on the named connection, which stays open, and returns the replies. An error is cut
// down to its code.
fn send(connection: Str, lines: Str) -> Text {
  replies = write_bytes(connection, "{lines}\n", 10s).bytes().utf8_lossy()
  replies.lines().map(without_message).join("\n")
}

fn without_message(line: Str) -> Text {
  if line.words().list() is ["ERR", code, ..] { "ERR {code}" } else { line }
}

// ## Connections

test "anyone can read a circuit's settings, and they survive a power failure" {
  with_server(() => {
    expect send("fan", "INFO\nUSE tour") == "ERR no_session\nERR no_circuit"
    expect send("official", "USE tour {tour_token}\nSETTINGS 2 365") == "OK\nOK"
    power_loss()
    start([])
    expect send("later", "use tour\r\n\ninfo") == "OK\nOK best=2 days=365"
  })
}

test "only a circuit's own officials can change it" {
  with_server(() => {
    expect send("official", "USE tour {second_token}\nSETTINGS 2 365") == "OK\nOK"
    expect send("fan", "USE tour\nSETTINGS 1 1") == "OK\nERR not_official"
    expect send("rival", "USE tour {league_token}\nSETTINGS 1 1") == "ERR denied"
    expect send("guesser", "USE tour guess\nSETTINGS 1 1") == "ERR denied"
    expect send("official", "USE league\nSETTINGS 1 1") == "ERR no_circuit\nERR no_session"
    expect send("fan", "INFO") == "OK best=2 days=365"
  })
}

test "some lines close the connection, and those after them aren't run" {
  (line, expected) = each(
    ("HELLO", "ERR unknown"),
    ("QUIT", "OK"),
    ("USE tour guess", "ERR denied"),
    ("USE {"x".repeat(5000)}", "ERR too_long"),
  )
  with_server(() => {
    reply = write_bytes("client", "{line}\nINFO\n", 10s)
    expect reply.bytes().utf8_lossy().lines().map(without_message) == [expected]
    expect reply.is_closed()
  })
}

test "a shutdown doesn't wait for an idle client" {
  with_server(() => {
    expect send("official", "USE tour {tour_token}") == "OK"
    since = checkpoint()
    send_sigterm()
    expect since.exit_codes() == [0]
    expect checkpoint().at - since.at < 1000
  })
}
