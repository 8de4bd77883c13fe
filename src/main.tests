// Starts and stops the real main, on a simulated network, disk and clock. The tests of what it does
// in between are in scenes/.
import server/scenarios { checkpoint, send_sigterm, start }
import ./scenes/client { outcome, send }

with scenarios

pub const tour_token = "first-token-for-the-tour"
pub const second_token = "second-token-for-the-tour"
pub const league_token = "only-token-for-the-league"

const all_tokens: Text = "tour:{tour_token},tour:{second_token},league:{league_token}"

fn settings_with(tokens: Str) -> List<Text> { ["TOKENS={tokens}", "--listen", "127.0.0.1:8090"] }

pub fn with_server(scenario: fn()) {
  scenarios.run(main, settings: settings_with(all_tokens), scenario)
}

pub fn with_max_connections(max_connections: Int, scenario: fn()) {
  scenarios.run(
    () => {
      run_server(listener.Options { ..talk.options, max_connections }) catch _ { return 1 }
      0
    },
    settings: settings_with(all_tokens),
    scenario,
  )
}

test "the server starts with a token that has spaces, but nobody can sign in with it" {
  token = "a long secret pass phrase"
  scenarios.run(main, settings: settings_with("tour:{token}"), () => {
    expect outcome("official", "USE tour {token}") == "ERR bad_use closed"
  })
}

test "the server doesn't start if a token's circuit has a bad name" {
  tokens = "Tour:a-token-for-the-tour-0123"
  scenarios.run(main, autostart: false, settings: settings_with(tokens), () => {
    since = checkpoint()
    start([])
    expect since.exit_codes() == [2] and not since.output().contains("listening")
    expect since.was_logged("a circuit's name in TOKENS has 1 to 40 of a-z, 0-9 and -")
  })
}

test "a shutdown doesn't wait for an idle client" {
  with_server(() => {
    expect send("official", "USE tour {tour_token}") == "OK"
    since = checkpoint()
    send_sigterm()
    expect since.exit_codes() == [0]
    expect checkpoint().at - since.at < 1000
  })
}
