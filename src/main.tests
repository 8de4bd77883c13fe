// These tests run the real main on a simulated network, disk and clock.
import random
import sim
import tasks
import server/scenarios {
  checkpoint, close, kill, power_loss, send_sigterm, set_disk_fault, start, wait, write_bytes,
  write_bytes_until,
}
import ./season_model { Change, event_count, Model }

with scenarios

const tour_token = "first-token-for-the-tour"
const second_token = "second-token-for-the-tour"
const league_token = "only-token-for-the-league"

const all_tokens: Text = "TOKENS=tour:{tour_token},tour:{second_token},league:{league_token}"

fn with_server(scenario: fn()) {
  scenarios.run(main, settings: [all_tokens, "--listen", "127.0.0.1:8090"], scenario)
}

// Sends lines on the named connection, which stays open, and returns the replies. An error is cut
// down to its code.
fn send(connection: Str, lines: Str) -> Text {
  requests = lines.lines().count(line => not line.is_blank())
  replies = write_bytes_until(
    connection,
    "{lines}\n",
    10s,
    so_far => reply_count(so_far.bytes()) >= requests,
  )
  replies.bytes().utf8_lossy().lines().map(without_message).join("\n")
}

// Counts the status lines that have arrived whole.
fn reply_count(received: [u8]) -> Int {
  whole_lines = received[..(received.find_last('\n') else 0)].utf8_lossy()
  whole_lines.lines().count(line => not line.starts_with("* "))
}

fn without_message(line: Str) -> Text {
  if line.words().list() is ["ERR", code, ..] { "ERR {code}" } else { line }
}

// Sends lines, and expects none of them to be refused.
fn send_valid(connection: Str, lines: Str) { expect not send(connection, lines).contains("ERR") }

// Has the two officials commit at once, in any order, and returns their replies.
fn commit_both() -> List<Text> {
  simulate(only: [], () => tasks.map(["official", "colleague"], who => send(who, "COMMIT")))
}

// Saves the updates in one transaction.
fn commit(connection: Str, updates: Str) {
  replies = send(connection, "BEGIN\n{updates}\nCOMMIT")
  expect replies.lines().count(line => line.starts_with("OK")) == updates.lines().size + 2
}

// Starts the server, and saves these updates at the circuit "tour". The connections "official" and
// "colleague" are signed in to it, and "fan" is a visitor.
fn with_circuit(updates: Str, scenario: fn()) {
  with_server(() => {
    expect send("official", "USE tour {tour_token}") == "OK"
    expect send("colleague", "USE tour {second_token}") == "OK"
    commit("official", updates)
    expect send("fan", "USE tour") == "OK"
    scenario()
  })
}

const eight_players = """
  SETTINGS 2 365
  GRADE open 1:100 2:80 3:60 5:40 9:0
  PLAYER ana bea cat dee eva fay gia hal
  """

// A circuit with no tournaments, whose best two results of a year count.
fn with_tour(scenario: fn()) { with_circuit(eight_players, scenario) }

// Adds two tournaments that have been played, and "rome", whose list is then:
//
//     main        ana bea 360
//     main        cat dee 300
//     qualifying  eva fay 220
//     reserve     gia hal 80
fn with_season(scenario: fn()) {
  with_tour(() => {
    commit(
      "official",
      """
        TOURNAMENT doha open 2026-02-10 2026-03-01 2 1
        FINISH doha ana bea 1
        FINISH doha cat eva 2
        FINISH doha dee fay 3
        FINISH doha gia hal 5
        TOURNAMENT oslo open 2026-04-10 2026-05-01 2 1
        FINISH oslo eva fay 5
        FINISH oslo dee ana 1
        FINISH oslo bea cat 3
        TOURNAMENT rome open 2026-06-10 2026-07-01 2 1
        ENTER rome hal gia
        ENTER rome eva fay
        ENTER rome cat dee
        ENTER rome ana bea
        """,
    )
    scenario()
  })
}

// Five pairs are entered at "rome", which has two places in each section, and two of them are tied.
// Kim and lou have 60 points each and zoe has none, and those three aren't entered.
//
//     main        ana bea 200
//     main        cat dee 120
//     qualifying  eva fay 120
//     qualifying  gia hal 80
//     reserve     ida joy 0
const five_pairs = """
  SETTINGS 4 365
  GRADE open 1:100 2:80 3:60 5:40
  PLAYER ana bea cat dee eva fay gia hal ida joy kim lou zoe
  TOURNAMENT doha open 2026-02-10 2026-03-01 16 8
  FINISH doha ana bea 1
  FINISH doha cat dee 3
  FINISH doha eva fay 3
  FINISH doha kim lou 3
  FINISH doha gia hal 5
  TOURNAMENT rome open 2026-06-10 2026-07-01 2 2
  ENTER rome ana bea
  ENTER rome cat dee
  ENTER rome eva fay
  ENTER rome gia hal
  ENTER rome ida joy
  """

fn with_five_pairs(scenario: fn()) { with_circuit(five_pairs, scenario) }

fn player_count() -> Int {
  reply = send("counter", "USE tour\nINFO")
  (reply.cut_text("players=").1 else "").to_int() else panic("no count in {reply}")
}

// ## Connections

test "a circuit exists once it has settings" {
  with_server(() => {
    expect send("fan", "INFO\nUSE tour") == "ERR no_session\nERR no_circuit"
    expect send("official", "USE tour {tour_token}\nBEGIN\nPLAYER ana\nROLLBACK")
      == "OK\nOK\nERR no_circuit\nOK"
  })
}

test "anyone can read a circuit's settings, and they survive a power failure" {
  with_tour(() => {
    power_loss()
    start([])
    expect send("later", "use tour\r\n\ninfo")
      == "OK\n* open 1:100 2:80 3:60 5:40 9:0\nOK best=2 days=365 players=8"
  })
}

test "only a circuit's own officials can change it" {
  with_tour(() => {
    updates = "BEGIN\nPLAYER ivy\nCOMMIT"
    expect send("fan", updates) == "ERR not_official\nERR no_transaction\nERR no_transaction"
    expect send("rival", "USE tour {league_token}\n{updates}") == "ERR denied"
    expect send("guesser", "USE tour guess\n{updates}") == "ERR denied"
    expect send("official", "USE league\nBEGIN") == "ERR no_circuit\nERR no_session"
    expect send("colleague", "USE tour\nBEGIN") == "OK\nERR not_official"

    expect send("neighbor", "USE league {league_token}") == "OK"
    commit("neighbor", "SETTINGS 1 7\nPLAYER ana ivy")
    expect send("neighbor", "INFO") == "OK best=1 days=7 players=2"
    expect player_count() == 8
  })
}

test "some lines close the connection, and those after them aren't run" {
  (line, expected) = each(
    ("HELLO", "ERR unknown"),
    ("QUIT", "OK"),
    ("USE League {league_token}", "ERR bad_use"),
    ("USE tour guess", "ERR denied"),
    ("USE {"x".repeat(5000)}", "ERR too_long"),
  )
  with_server(() => {
    reply = write_bytes("client", "{line}\nINFO\n", 10s)
    expect reply.bytes().utf8_lossy().lines().map(without_message) == [expected]
    expect reply.is_closed()
  })
}

test "a line that's unfinished after 30 s ends the connection and its transaction, with no message" {
  with_five_pairs(() => {
    expect send("official", "BEGIN\nPLAYER ivy") == "OK\nOK"
    early = write_bytes("official", "COMMIT", 29s)
    expect early.bytes().is_empty() and not early.is_closed()
    late = write_bytes("official", "", 2s)
    expect late.bytes().is_empty() and late.is_closed()
    expect send("fan", "INFO").ends_with("\nOK best=4 days=365 players=13")
  })
}

test "the server starts with a token that has spaces, but nobody can sign in with it" {
  token = "a long secret pass phrase"
  scenarios.run(main, settings: ["TOKENS=tour:{token}", "--listen", "127.0.0.1:8090"], () => {
    expect outcome("official", "USE tour {token}") == "ERR bad_use closed"
  })
}

test "the server doesn't start if a token's circuit has a bad name" {
  settings = ["TOKENS=Tour:a-token-for-the-tour-0123", "--listen", "127.0.0.1:8090"]
  scenarios.run(main, autostart: false, settings: settings, () => {
    since = checkpoint()
    start([])
    expect since.exit_codes() == [2] and not since.output().contains("listening")
    expect since.was_logged("a circuit's name in TOKENS has 1 to 40 of a-z, 0-9 and -")
  })
}

test "a shutdown doesn't wait for an idle client" {
  with_server(() => {
    expect send("official", "USE tour {tour_token}") == "OK"
    since = checkpoint()
    send_sigterm()
    expect since.exit_codes() == [0]
    expect checkpoint().at - since.at < 1000
  })
}

// ## Room for officials

// Starts a server where this many connections fit, with two circuits and nobody connected.
fn with_places(places: Int, scenario: fn()) {
  scenarios.run(
    () => {
      run_server(listener.Options { ..talk.options, max_connections: places }) catch _ { return 1 }
      0
    },
    settings: [all_tokens, "--listen", "127.0.0.1:8090"],
    () => {
      expect send("official", "USE tour {tour_token}") == "OK"
      commit("official", five_pairs)
      expect send("official", "USE league {league_token}") == "OK"
      commit("official", "SETTINGS 1 7")
      leave("official")
      scenario()
    },
  )
}

fn leave(connection: Str) {
  close(connection)
  wait(100ms)
}

// Returns the reply to one line, followed by " closed" if the server hung up.
fn outcome(connection: Str, line: Str) -> Text {
  reply = write_bytes(connection, "{line}\n", 200ms)
  status = without_message(reply.bytes().utf8_lossy().trim())
  if reply.is_closed() { "{status} closed" } else { status }
}

// One who's lost has sent a line, but has no circuit.
type Role = newcomer | lost | visitor | official

// The outcome of a line where there's room, and the client's role once it has been sent.
fn with_room(role: Role, line: Str) -> (Text, Role) {
  same: Role = if role is :newcomer { :lost } else { role }
  match line {
    "" => ("", same)
    "RESET" => (if same is :lost { "ERR no_session" } else { "ERR no_view" }, same)
    "QUIT" => ("OK closed", same)
    "HELLO" => ("ERR unknown closed", same)
    "USE" => ("ERR bad_use closed", same)
    "USE tour" | "USE league" => ("OK", :visitor)
    "USE nowhere" => ("ERR no_circuit", :lost)
    else => if line.ends_with(tour_token) { ("OK", :official) } else { ("ERR denied closed", role) }
  }
}

test "whoever comes and goes, visitors get just their places, and officials the rest" (seed: u64) {
  set_time_limit(120s)
  var rng = random.new(seed)
  sizes = [(1, 1), (2, 1), (5, 3), (15, 8), (16, 8), (17, 9), (19, 11)]
  (places, for_visitors) = sizes[rng.below(sizes.size)]
  lines: List<Text> = [
    "",
    "RESET",
    "QUIT",
    "HELLO",
    "USE",
    "USE tour",
    "USE league",
    "USE nowhere",
    "USE tour {tour_token}",
    "USE tour {league_token}",
  ]
  with_places(places, () => {
    var roles = List.filled(places, Role.newcomer)
    for _ in 0..120 {
      n = rng.below(places)
      line = lines[rng.below(lines.size)]
      (reply, role) = with_room(roles[n], line)
      roles[n] = role
      is_too_many = roles.count(other => other is :lost | :visitor) > for_visitors
      expected: Text = if is_too_many { "ERR busy closed" } else { reply }
      expect outcome("client-{n}", line) == expected
      if expected.ends_with(" closed") or rng.below(12) == 0 {
        leave("client-{n}")
        roles[n] = :newcomer
      }
    }
  })
}

test "of visitors who arrive at once, just as many get in as there are places for" {
  with_places(5, () => {
    replies = simulate(only: [], () => tasks.map_index(5, n => send("fan-{n}", "USE tour")))
    expect replies.sorted() == ["ERR busy", "ERR busy", "OK", "OK", "OK"]
    for n in 0..2 { expect send("official-{n}", "USE tour {tour_token}") == "OK" }
  })
}

test "a visitor's place is free again when the server ends their connection" {
  (unfinished_bytes, pause) = each((0, 16m), (3, 1m), (5000, 1s))
  with_places(2, () => {
    expect outcome("fan", "USE tour") == "OK"
    expect outcome("early", "USE tour") == "ERR busy closed"
    _ = write_bytes("fan", "x".repeat(unfinished_bytes), 1s)
    wait(pause)
    expect outcome("later", "USE tour") == "OK"
  })
}

test "connections with no first line give way to officials, and those admitted don't" {
  with_places(5, () => {
    expect send("official", "USE tour {tour_token}\nBEGIN\nPLAYER ivy") == "OK\nOK\nOK"
    _ = send("fan", "USE tour\nOPEN rome\nTRY ana cat")
    _ = write_bytes("silent", "", 100ms)
    _ = write_bytes("slow", "USE to", 100ms)
    expect outcome("blank", "") == ""
    wait(6s)
    for n in 0..2 {
      expect outcome("official-{n}", "USE tour {tour_token}") == "OK"
    }

    wait(6s)
    expect send("sixth", "USE tour {tour_token}") == "ERR busy"
    expect send("fan", "LIST main") == "* 1 ana cat 160\n* 2 eva fay 120\nOK total=2"
    expect send("blank", "USE tour") == "OK"
    expect send("official", "COMMIT") == "OK"
  })
}

// ## Transactions

test "nobody sees a transaction until it's committed" {
  with_tour(() => {
    expect send("official", "BEGIN\nPLAYER ivy\nROLLBACK") == "OK\nOK\nOK"
    expect send("colleague", "BEGIN\nPLAYER joy") == "OK\nOK"
    close("colleague")
    expect send("official", "BEGIN\nPLAYER ivy joy") == "OK\nOK"
    expect player_count() == 8
    expect send("official", "COMMIT") == "OK"
    expect player_count() == 10
  })
}

test "one refused line aborts the whole transaction" {
  (line, code) = each(
    ("PLAYER joy ana", "exists"),
    ("PLAYER Joy", "bad_name"),
    ("SETTINGS 0 365", "bad_number"),
    ("GRADE gold 1:5 2:6", "bad_scale"),
    ("GRADE gold", "arguments"),
    ("BEGIN", "in_transaction"),
  )
  with_tour(() => {
    expect send("official", "BEGIN\nPLAYER ivy\n{line}\nPLAYER kim\nCOMMIT")
      == "OK\nOK\nERR {code}\nERR aborted\nERR aborted"
    expect player_count() == 8
    commit("official", "PLAYER ivy")
  })
}

test "USE drops an open transaction, so later updates never go to the previous circuit" {
  with_tour(() => {
    expect send("official", "BEGIN\nPLAYER ivy\nUSE league\nCOMMIT\nBEGIN")
      == "OK\nOK\nERR no_circuit\nERR no_session\nERR no_session"
    expect player_count() == 8
  })
}

test "a commit that clashes with an earlier one saves nothing" {
  with_tour(() => {
    expect send("official", "BEGIN\nPLAYER ivy\nPLAYER joy") == "OK\nOK\nOK"
    commit("colleague", "PLAYER joy")
    expect send("official", "COMMIT\nCOMMIT") == "ERR exists\nERR no_transaction"
    expect player_count() == 9
  })
}

test "whatever fails, a transaction is saved whole or not at all, and a confirmed one is kept" {
  with_tour(() => {
    expect send("official", "BEGIN\nPLAYER ivy\nPLAYER joy") == "OK\nOK\nOK"
    reply = simulate(() => send("official", "COMMIT"))
    count = player_count()
    if reply == "OK" { expect count == 10 }
    if reply == "ERR not_saved" { expect count == 8 }
    expect count is 8 | 10
  })
}

// ## Tournaments

test "tournaments and their finishes can be listed" {
  with_season(() => {
    expect send("fan", "TOURNAMENTS\nFINISHES oslo\nFINISHES lima") == """
      * doha open 2026-02-10 2026-03-01 2 1 0
      * oslo open 2026-04-10 2026-05-01 2 1 0
      * rome open 2026-06-10 2026-07-01 2 1 0
      OK total=3
      * 1 ana dee 100
      * 3 bea cat 60
      * 5 eva fay 40
      OK total=3
      ERR no_tournament
      """
  })
}

test "updates that make no sense are refused" {
  with_season(() => {
    refusals: List<(Text, Text)> = [
      ("GRADE open 1:5", "exists"),
      ("GRADE gold 1:1000001", "bad_number"),
      ("TOURNAMENT rome open 2027-01-01 2027-01-02 2 1", "exists"),
      ("TOURNAMENT lima gold 2027-01-01 2027-01-02 2 1", "no_grade"),
      ("TOURNAMENT lima open 2027-01-01 2027-01-01 2 1", "bad_deadline"),
      ("TOURNAMENT lima open 2027-01-01 2027-02-29 2 1", "bad_date"),
      ("TOURNAMENT lima open 2027-01-01 2027-01-02 257 1", "bad_number"),
      ("ENTER lima ana bea", "no_tournament"),
      ("ENTER oslo gia zoe", "no_player"),
      ("ENTER oslo gia gia", "same_player"),
      ("ENTER rome ana cat", "taken"),
      ("WITHDRAW rome ana cat", "no_entry"),
      ("FINISH oslo abe gia 9", "no_player"),
      ("FINISH oslo ana gia 9", "taken"),
      ("FINISH oslo ana dee 2", "exists"),
      ("CORRECT oslo gia hal 1", "no_finish"),
      ("VOID oslo gia hal", "no_finish"),
      ("AMEND oslo gold 2026-04-10 2026-05-01 2 1", "no_grade"),
      ("FINISH oslo gia hal 0", "bad_number"),
      ("FINISH oslo gia hal 99999999999999999999", "bad_number"),
    ]
    for (update, code) in refusals {
      expect send("official", "BEGIN\n{update}\nCOMMIT") == "OK\nERR {code}\nERR aborted"
    }
  })
}

test "when two officials enter one player with different partners at once, only one succeeds" {
  with_season(() => {
    expect send("official", "BEGIN\nENTER oslo gia hal") == "OK\nOK"
    expect send("colleague", "BEGIN\nPLAYER ivy\nENTER oslo gia ivy") == "OK\nOK\nOK"
    replies = commit_both()
    expect replies.sorted() == ["ERR taken", "OK"]
  })
}

// ## Snapshots

test "the rankings come in pages, and players with the same points share a rank" {
  with_season(() => {
    expect send(
      "fan",
      "RANKINGS\nDATE 2026-03-01\nRANKINGS 0 3\nRANKINGS 3 2\nRANKINGS 7\nRANKINGS 99",
    ) == """
      ERR no_view
      OK date=2026-03-01
      * 1 ana 100
      * 1 bea 100
      * 3 cat 80
      OK total=8 next=3
      * 3 eva 80
      * 5 dee 60
      OK total=8 next=5
      * 7 hal 40
      OK total=8
      OK total=8
      """
  })
}

test "a player's points are listed result by result, and roll off after the period" {
  with_season(() => {
    expect send("fan", "DATE 2027-02-28\nPOINTS dee\nDATE 2027-03-01\nPOINTS dee\nPOINTS zoe")
      == """
        OK date=2027-02-28
        * dee oslo 2026-05-01 ana 1 100
        * dee doha 2026-03-01 fay 3 60
        OK points=160
        OK date=2027-03-01
        * dee oslo 2026-05-01 ana 1 100
        OK points=100
        ERR no_player
        """
  })
}

test "a snapshot doesn't change until it's opened again" {
  with_season(() => {
    expect send("fan", "DATE 2026-06-01") == "OK date=2026-06-01"
    commit("official", "FINISH oslo gia hal 2")
    expect send("fan", "RANKINGS 7") == "* 7 hal 40\nOK total=8"
    expect send("fan", "POINTS hal").ends_with("OK points=40")
    expect send("fan", "DATE 2026-06-01\nPOINTS hal").ends_with("OK points=120")
  })
}

test "a snapshot is closed after four hours, however busy its session is" {
  with_season(() => {
    _ = send("fan", "DATE 2026-06-01")
    for _ in 0..17 {
      wait(14m, jumps: 1)
      expect send("fan", "RANKINGS 8") == "OK total=8"
    }

    wait(2m, jumps: 1)
    expect send("fan", "RANKINGS 8") == "ERR no_view"
  })
}

test "results at one circuit don't count at another" {
  with_season(() => {
    expect send("neighbor", "USE league {league_token}") == "OK"
    commit("neighbor", "SETTINGS 5 365\nPLAYER ana")
    expect send("neighbor", "DATE 2026-06-01\nRANKINGS")
      == "OK date=2026-06-01\n* 1 ana 0\nOK total=1"
  })
}

// ## Entry lists

const whole_list = "LIST main\nLIST qualifying\nLIST reserve"

const rome_list = """
  * 1 ana bea 360
  * 2 cat dee 300
  OK total=2
  * 3 eva fay 220
  OK total=1
  * 4 gia hal 80
  OK total=1
  """

test "an entry list is ranked at its deadline, and each section comes in pages" {
  with_season(() => {
    commit(
      "official",
      """
        TOURNAMENT late open 2026-06-01 2026-06-11 2 1
        FINISH late gia hal 1
        FINISH rome gia hal 1
        """,
    )
    expect send("fan", "OPEN rome") == "OK date=2026-06-10 main=2 qualifying=1 reserve=1"
    expect send("fan", whole_list) == rome_list
    expect send("fan", "LIST main 0 1\nLIST main 1 1\nLIST main 0 0\nLIST wild") == """
      * 1 ana bea 360
      OK total=2 next=1
      * 2 cat dee 300
      OK total=2
      ERR bad_number
      ERR arguments
      """
  })
}

test "any pair's points can be listed, whether or not it's entered" {
  with_season(() => {
    expect send("fan", "OPEN rome\nPAIR fay eva\nPAIR gia hal").ends_with("""
      * eva doha 2026-03-01 cat 2 80
      * eva oslo 2026-05-01 fay 5 40
      * fay doha 2026-03-01 dee 3 60
      * fay oslo 2026-05-01 eva 5 40
      OK points=220 position=3 section=qualifying
      * gia doha 2026-03-01 hal 5 40
      * hal doha 2026-03-01 gia 5 40
      OK points=80 position=4 section=reserve
      """)
    expect send("fan", "PAIR ana gia").ends_with("\nOK points=240")
  })
}

test "if a tournament can't be opened, the previous one isn't listed in its place" {
  with_season(() => {
    expect send("fan", "DATE 2026-06-10\nLIST main") == "OK date=2026-06-10\nERR no_list"
    expect send("fan", "OPEN rome\nOPEN lima\nLIST main")
      .ends_with("ERR no_tournament\nERR no_view")
  })
}

test "if a request for an issue is mistyped, a trial isn't listed in its place" {
  with_season(() => {
    expect send("official", "PUBLISH rome") == "OK issue=1"
    _ = send("fan", "OPEN rome\nTRY ana cat")
    expect send("fan", "ISSUE Rome\nLIST main") == "ERR bad_name\nERR no_view"
  })
}

// Each verb with up to two arguments, which may be valid, unknown, malformed or of the wrong kind.
fn lines_starting_with(verbs: [Str]) -> List<Text> {
  words = ["", "rome", "lima", "Rome", "ana", "1", "0", "2026-06-10", "2026-02-30"]
  verbs.flat_map(verb => words.flat_map(first => words.map(second => "{verb} {first} {second}")))
}

const questions = "LIST main\nRANKINGS 0 1\nPOINTS ana"

test "after any request to open something, the answers don't depend on what was open before" {
  with_season(() => {
    expect send("official", "PUBLISH rome") == "OK issue=1"
    for line in lines_starting_with(["DATE", "OPEN", "issue"]) {
      _ = send("fan", "OPEN rome\nTRY ana cat")
      expect "OK\n{send("fan", "{line}\n{questions}")}"
        == send("newcomer", "USE tour\n{line}\n{questions}")
    }
  })
}

test "no other mistake closes what's open" {
  with_season(() => {
    _ = send("fan", "OPEN rome\nTRY ana cat")
    answers = send("fan", questions)
    for line in lines_starting_with(["TRY", "DROP", "LIST", "PAIR", "CHANGES", "PUBLISH"]) {
      expect send("fan", "{line}\n{questions}").ends_with(answers)
    }
  })
}

// ## Trials

test "a trial pair takes the place of its players' pairs, and trials build on each other" {
  with_season(() => {
    _ = send("fan", "OPEN rome")
    expect send("fan", "TRY cat ana\nTRY bea hal\nDROP ana cat\nLIST main") == """
      * ana cat out main
      * eva fay qualifying main
      * gia hal reserve qualifying
      * ana bea main out
      * cat dee main out
      OK total=5
      * bea hal out qualifying
      * gia hal qualifying out
      OK total=2
      * bea hal qualifying main
      * ana cat main out
      OK total=2
      * 1 eva fay 220
      * 2 bea hal 200
      OK total=2
      """
    expect send("fan", "RESET\n{whole_list}").ends_with(rome_list)
  })
}

test "a trial that's refused, or is already entered, changes nothing" {
  with_season(() => {
    expect send("fan", "TRY ana cat\nDATE 2026-06-10\nTRY ana cat")
      == "ERR no_view\nOK date=2026-06-10\nERR no_trial"
    _ = send("fan", "OPEN rome")
    expect send("fan", "TRY ana zoe\nDROP ana cat\nTRY ana bea\n{whole_list}")
      == "ERR no_player\nERR no_entry\nOK total=0\n{rome_list}"
  })
}

test "trials are private, even an official's in a transaction that's committed" {
  with_season(() => {
    pairings = [("official", "ana cat"), ("fan", "ana dee")]
    lists = simulate(only: [], () => tasks.map(pairings, ((who, pair)) => {
      _ = send(who, "OPEN rome\nTRY {pair}")
      send(who, "LIST main 0 1")
    }))

    expect lists == ["* 1 ana cat 340\nOK total=2 next=1", "* 1 ana dee 360\nOK total=2 next=1"]

    expect send("official", "BEGIN\nTRY bea dee\nPLAYER ivy\nCOMMIT").ends_with("OK\nOK")
    expect send("colleague", "OPEN rome\n{whole_list}").ends_with(rome_list)
  })
}

test "a trial isn't bound by who played together, or by later commits" {
  with_season(() => {
    _ = send("fan", "OPEN oslo")
    commit("official", "PLAYER ivy joy\nENTER oslo ivy joy")
    expect send("fan", "TRY ana bea\nTRY ivy cat\nLIST main")
      == "* ana bea out main\nOK total=1\nERR no_player\n* 1 ana bea 200\nOK total=1"
  })
}

// ## Publishing

test "a published list and its results stay as they were until it's reissued" {
  with_season(() => {
    expect send("official", "OPEN rome\nTRY ana cat\nPUBLISH rome").ends_with("\nOK issue=1")
    expect send("fan", "CHANGES rome") == "OK total=0 issue=1 differs=no"
    commit("official", "WITHDRAW rome cat dee\nFINISH oslo gia hal 2\nPREVIEW")
    expect send("official", "PUBLISH rome") == "ERR published"
    expect send("fan", "ISSUE rome")
      .starts_with("OK date=2026-06-10 main=2 qualifying=1 reserve=1 issue=1 at=")
    expect send("fan", whole_list) == rome_list
    expect send("fan", "POINTS hal") == "* hal doha 2026-03-01 gia 5 40\nOK points=40"
    expect send("fan", "CHANGES rome") == """
      * gia hal reserve main
      * cat dee main out
      OK total=2 issue=1 differs=yes
      """

    expect send("official", "REISSUE rome 1 Dée is injured") == "OK issue=2"
    power_loss()
    start([])
    expect send("later", "USE tour\nISSUE rome").ends_with(" reason=Dée is injured")
    expect send("later", "LIST main") == "* 1 ana bea 360\n* 2 gia hal 240\nOK total=2"
    expect send("later", "POINTS cat") == "ERR not_listed"
    expect send("later", "ISSUE rome 1\n{whole_list}").ends_with(rome_list)
    expect send("later", "TOURNAMENTS").contains("* rome open 2026-06-10 2026-07-01 2 1 2\n")
  })
}

test "a new deadline is a change that a reissue would make, even if no points change" {
  with_season(() => {
    expect send("official", "PUBLISH rome") == "OK issue=1"
    commit("official", "AMEND rome open 2026-06-11 2026-07-01 2 1")
    expect send("fan", "CHANGES rome") == "OK total=0 issue=1 differs=yes"
    expect send("official", "REISSUE rome 1 A day later") == "OK issue=2"
    expect send("fan", "ISSUE rome").starts_with("OK date=2026-06-11 ")
    expect send("fan", "CHANGES rome") == "OK total=0 issue=2 differs=no"
  })
}

test "publishing takes an official outside a transaction, and a reissue names what it replaces" {
  with_season(() => {
    expect send("fan", "PUBLISH rome\nISSUE rome\nCHANGES rome")
      == "ERR not_official\nERR no_issue\nERR no_issue"
    expect send("official", "BEGIN\nPUBLISH rome\nROLLBACK") == "OK\nERR in_transaction\nOK"
    expect send("official", "REISSUE rome 1 why\nPUBLISH lima\nPUBLISH rome")
      == "ERR no_issue\nERR no_tournament\nOK issue=1"
    expect send("fan", "REISSUE rome 1 why") == "ERR not_official"
    expect send("official", "REISSUE rome 1\nREISSUE rome 2 why\nREISSUE rome 1 \u{1b}[2J")
      == "ERR arguments\nERR not_latest\nERR bad_reason"
    expect send("fan", "ISSUE rome\nTRY ana cat\nRANKINGS")
      .ends_with("ERR no_trial\nERR no_snapshot")
  })
}

test "a reissue goes by the saved data, even if that has changed since its official looked" {
  with_five_pairs(() => {
    expect send("official", "PUBLISH rome\nCHANGES rome")
      == "OK issue=1\nOK total=0 issue=1 differs=no"
    commit("colleague", "WITHDRAW rome ana bea")
    expect send("official", "REISSUE rome 1 Typo") == "OK issue=2"
    expect send("official", "ISSUE rome\nLIST main")
      .ends_with("\n* 1 cat dee 120\n* 2 eva fay 120\nOK total=2")
  })
}

test "whatever fails, a reissue is made once or not at all, and the first issue is kept" {
  with_season(() => {
    expect send("official", "PUBLISH rome") == "OK issue=1"
    commit("official", "WITHDRAW rome cat dee")
    reply = simulate(() => send("official", "REISSUE rome 1 why"))
    retry = send("later", "USE tour {tour_token}\nREISSUE rome 1 why")
    if reply == "OK issue=2" { expect retry == "OK\nERR not_latest" }
    if reply == "ERR not_saved" { expect retry == "OK\nOK issue=2" }
    expect send("later", "CHANGES rome") == "OK total=0 issue=2 differs=no"
    expect send("later", "ISSUE rome 1\n{whole_list}").ends_with(rome_list)
  })
}

test "when two officials publish or reissue at once, only one does" {
  with_season(() => {
    officials = ["official", "colleague"]
    simulate(only: [], () => {
      expect tasks.map(officials, who => send(who, "PUBLISH rome")).sorted()
        == ["ERR published", "OK issue=1"]
      expect tasks.map(officials, who => send(who, "REISSUE rome 1 why")).sorted()
        == ["ERR not_latest", "OK issue=2"]
    })
  })
}

// ## Previews and corrections

test "a preview lists the pairs that would cross a cutoff, and where each is published" {
  with_season(() => {
    commit(
      "official",
      """
        TOURNAMENT lima open 2026-07-10 2026-08-01 1 0
        ENTER lima gia hal
        ENTER lima eva fay
        TOURNAMENT year-on open 2027-05-01 2027-06-01 1 0
        ENTER year-on eva fay
        ENTER year-on gia hal
        """,
    )
    expect send("official", "PUBLISH rome") == "OK issue=1"
    expect send("official", "BEGIN\nPREVIEW\nFINISH oslo gia hal 2\nPREVIEW\nROLLBACK") == """
      OK
      OK total=0
      OK
      * lima gia hal reserve main unpublished
      * lima eva fay main reserve unpublished
      * rome gia hal reserve qualifying reserve
      * rome eva fay qualifying reserve qualifying
      OK total=4
      OK
      """
    expect send("fan", "OPEN rome\n{whole_list}").ends_with(rome_list)
  })
}

test "a preview of a withdrawal lists those who move up" {
  with_season(() => {
    expect send("official", "BEGIN\nWITHDRAW rome eva fay\nPREVIEW")
      == "OK\nOK\n* rome gia hal reserve qualifying unpublished\nOK total=1"
  })
}

test "each kind of correction previews its crossings, and leaves the published list alone" {
  swapped =
    "* rome eva fay qualifying main qualifying\n* rome cat dee main qualifying main\nOK total=2"
  (correction, expected) = each(
    ("CORRECT doha gia hal 3", "OK total=0"),
    ("CORRECT oslo eva fay 1", swapped),
    ("VOID oslo ana dee", swapped),
    (
      "SETTINGS 1 30",
      "* rome gia hal reserve main reserve\n* rome eva fay qualifying main qualifying\n"
        + "* rome cat dee main qualifying main\n* rome ana bea main reserve main\nOK total=4",
    ),
    ("AMEND oslo open 2026-04-10 2026-06-11 2 1", swapped),
  )
  with_season(() => {
    expect send("official", "PUBLISH rome\nBEGIN") == "OK issue=1\nOK"
    expect send("official", correction) == expected
    expect send("official", "COMMIT") == "OK"
    expect send("fan", "ISSUE rome\n{whole_list}").ends_with(rome_list)
    expect send("fan", "CHANGES rome").ends_with("differs=yes")
  })
}

test "a correction isn't saved if it would now move other pairs than were shown" {
  with_season(() => {
    expect send("official", "BEGIN\nCORRECT doha gia hal 1") == "OK\nOK total=0"
    commit("colleague", "FINISH oslo gia hal 5")
    expect send("official", "COMMIT\nCOMMIT") == "ERR stale\nERR stale"
    expect send("fan", "FINISHES doha").contains("* 5 gia hal 40")
    expect send("official", "PREVIEW\nCOMMIT") == """
      * rome gia hal reserve qualifying unpublished
      * rome eva fay qualifying reserve unpublished
      OK total=2
      OK
      """
    expect send("fan", "FINISHES doha").contains("* 1 gia hal 100")
  })
}

test "later updates make a preview stale only if they change who crosses" {
  with_season(() => {
    expect send("official", "BEGIN\nCORRECT doha gia hal 1\nPLAYER ivy") == "OK\nOK total=0\nOK"
    commit("colleague", "PLAYER joy")
    expect send("official", "COMMIT") == "OK"
    expect send("official", "BEGIN\nCORRECT doha gia hal 2\nFINISH oslo gia hal 1\nCOMMIT")
      == "OK\nOK total=0\nOK\nERR stale"
  })
}

test "of two corrections that only move a pair together, the second has to be previewed again" {
  with_season(() => {
    commit("official", "FINISH oslo gia hal 9")
    expect send("official", "BEGIN\nCORRECT doha gia hal 1") == "OK\nOK total=0"
    expect send("colleague", "BEGIN\nCORRECT oslo gia hal 3") == "OK\nOK total=0"
    replies = commit_both()
    expect replies.sorted() == ["ERR stale", "OK"]
  })
}

test "a correction isn't saved if a list that it showed is being published or reissued" {
  is_reissue = each(false, true)
  with_season(() => {
    if is_reissue {
      commit("colleague", "WITHDRAW rome eva fay")
      expect send("colleague", "PUBLISH rome") == "OK issue=1"
      commit("colleague", "ENTER rome eva fay")
    }

    expect send("official", "BEGIN\nCORRECT oslo eva fay 1")
      .contains("* rome eva fay qualifying main {if is_reissue { "out" } else { "unpublished" }}\n")

    (issued, committed) =
      commit_during(if is_reissue { "REISSUE rome 1 why" } else { "PUBLISH rome" })
    expect issued.starts_with("OK issue=") and committed == "ERR stale"
    expect send("official", "PREVIEW").contains("* rome eva fay qualifying main qualifying\n")
    expect send("official", "COMMIT") == "OK"
  })
}

test "a correction's preview is sent before it's saved, even if COMMIT has already arrived" {
  with_season(() => {
    set_disk_fault(:slow(2s))
    reply = write_bytes("official", "BEGIN\nCORRECT oslo eva fay 1\nCOMMIT\n", 1s)
    kill()
    set_disk_fault(:ok)
    start([])
    expect send("later", "USE tour\nFINISHES oslo").contains("* 1 eva fay 100\n")
    expect reply.bytes().utf8_lossy().contains("* rome eva fay qualifying main unpublished\n")
  })
}

// ## Late finishes

// Ida and joy's result at doha was left out. A win takes them into rome's main draw, and fifth
// place only ties them with a pair that entered earlier.
const late_win = "BEGIN\nFINISH doha ida joy 1"

const late_win_preview = """
  * rome ida joy reserve main reserve
  * rome cat dee main qualifying main
  * rome gia hal qualifying reserve qualifying
  OK total=3
  """

test "a finish that upsets a published list isn't saved until it has been previewed" {
  behind_first = "* 3 cat dee 60\n* 3 eva fay 60\n* 3 kim lou 60\n* 5 gia hal 40"
  with_five_pairs(() => {
    expect send("official", "PUBLISH rome") == "OK issue=1"
    expect send("official", "{late_win}\nCOMMIT\nCOMMIT") == "OK\nOK\nERR stale\nERR stale"
    expect send("official", "FINISHES doha") == "* 1 ana bea 100\n{behind_first}\nOK total=5"
    expect send("official", "PREVIEW\nCOMMIT") == "{late_win_preview}\nOK"
    expect send("official", "FINISHES doha")
      == "* 1 ana bea 100\n* 1 ida joy 100\n{behind_first}\nOK total=6"
    expect send("official", "ISSUE rome\nLIST main")
      .ends_with("\n* 1 ana bea 200\n* 2 cat dee 120\nOK total=2")
  })
}

test "a finish that moves nobody needs no preview, and nor does a withdrawal" {
  with_five_pairs(() => {
    expect send("official", "PUBLISH rome") == "OK issue=1"
    expect send("official", "BEGIN\nFINISH doha ida joy 5\nCOMMIT") == "OK\nOK\nOK"
    expect send("official", "BEGIN\nWITHDRAW rome cat dee\nCOMMIT") == "OK\nOK\nOK"
  })
}

test "a finish that only moves pairs on an unpublished list needs no preview" {
  has_other_list = each(false, true)
  with_five_pairs(() => {
    if has_other_list { expect send("official", "PUBLISH doha") == "OK issue=1" }
    expect send("official", "{late_win}\nCOMMIT") == "OK\nOK\nOK"
  })
}

test "a finish has to be previewed again if the list has been published since" {
  with_five_pairs(() => {
    expect send("official", "{late_win}\nPREVIEW").count(" unpublished\n") == 3
    expect send("colleague", "PUBLISH rome") == "OK issue=1"
    expect send("official", "COMMIT\nPREVIEW\nCOMMIT") == "ERR stale\n{late_win_preview}\nOK"
  })
}

// Has "official" commit while the colleague's request is still on its way to the disk, and returns
// the two replies.
fn commit_during(request: Str) -> (Text, Text) {
  set_disk_fault(:slow(2s))
  tasks.all(
    () => send("colleague", request),
    () => {
      wait(1s)
      send("official", "COMMIT")
    },
  )
}

test "a finish is checked against a list that's published during its commit" {
  has_other_list = each(false, true)
  (place, expected) = each((1, "ERR stale"), (5, "OK"))
  with_five_pairs(() => {
    if has_other_list { expect send("colleague", "PUBLISH doha") == "OK issue=1" }
    expect send("official", "BEGIN\nFINISH doha ida joy {place}") == "OK\nOK"
    expect commit_during("PUBLISH rome") == ("OK issue=1", expected)
    expect send("colleague", "FINISHES doha").contains("ida joy") == (expected == "OK")
    if expected != "OK" {
      expect send("official", "PREVIEW\nCOMMIT") == "{late_win_preview}\nOK"
    }
  })
}

test "another commit at the same moment makes a finish stale only if it then needs a new preview" {
  (mine, theirs, expected) = each(
    ("FINISH doha ida joy 5", "PLAYER ivy", "OK"),
    ("FINISH doha ida joy 5", "CORRECT doha gia hal 3", "OK"),
    ("FINISH doha ida joy 5", "VOID doha gia hal", "ERR stale"),
    ("FINISH doha ida joy 1\nPREVIEW", "PLAYER ivy", "OK"),
    ("FINISH doha ida joy 1\nPREVIEW", "WITHDRAW rome ida joy", "OK"),
    ("FINISH doha ida joy 1\nPREVIEW", "AMEND rome open 2026-06-10 2026-07-01 2 1", "ERR stale"),
  )
  with_five_pairs(() => {
    send_valid("official", "PUBLISH rome\nBEGIN\n{mine}")
    send_valid("colleague", "BEGIN\n{theirs}")
    expect commit_during("COMMIT") == ("OK", expected)
  })
}

test "with a finish, it's the whole transaction's preview that has to have been sent" {
  with_five_pairs(() => {
    expect send("official", "PUBLISH rome") == "OK issue=1"
    expect send("official", "BEGIN\nFINISH doha ida joy 5\nWITHDRAW rome cat dee\nCOMMIT\nROLLBACK")
      == "OK\nOK\nOK\nERR stale\nOK"

    // The preview gains rows at a list that isn't published.
    expect send("official", "{late_win}\nPREVIEW") == "OK\nOK\n{late_win_preview}"
    commit(
      "colleague",
      "TOURNAMENT lima open 2026-07-10 2026-08-01 1 1\nENTER lima ida joy\nENTER lima cat dee",
    )
    expect send("official", "COMMIT") == "ERR stale"
    expect send("official", "PREVIEW\nCOMMIT").ends_with("\nOK total=5\nOK")
  })
}

// ## Wild cards

test "a held place stays empty until it's released" {
  with_five_pairs(() => {
    expect send("official", "BEGIN\nHOLD rome 1 0\nCOMMIT") == """
      OK
      * rome cat dee main qualifying unpublished
      * rome gia hal qualifying reserve unpublished
      OK total=2
      OK
      """
    expect send("fan", "OPEN rome\nLIST qualifying") == """
      OK date=2026-06-10 main=1 qualifying=2 reserve=2 held=1
      * 2 cat dee 120
      * 3 eva fay 120
      OK total=2
      """
    expect send("fan", "PAIR cat dee").ends_with("\nOK points=120 position=2 section=qualifying")
    commit("official", "HOLD rome 0 0")
    expect send("fan", "OPEN rome") == "OK date=2026-06-10 main=2 qualifying=2 reserve=1"
  })
}

test "an issue keeps its empty places, and a change to them alone is one that a reissue would make" {
  with_five_pairs(() => {
    commit("official", "HOLD rome 1 0\nAMEND rome open 2026-06-10 2026-07-01 8 8")
    expect send("official", "PUBLISH rome\nCHANGES rome")
      == "OK issue=1\nOK total=0 issue=1 differs=no"
    for held in ["0 0", "2 0", "0 1"] {
      commit("official", "HOLD rome {held}")
      expect send("fan", "CHANGES rome") == "OK total=0 issue=1 differs=yes"
      expect send("fan", "ISSUE rome")
        .starts_with("OK date=2026-06-10 main=5 qualifying=0 reserve=0 held=1 issue=1 at=")
    }
  })
}

test "a qualifying card doesn't keep a pair out of the main draw, and catches it if it falls" {
  with_five_pairs(() => {
    commit("official", "HOLD rome 0 1")
    expect send("official", "BEGIN\nGRANT rome cat dee qualifying\nCOMMIT")
      == "OK\n* rome gia hal reserve qualifying unpublished\nOK total=1\nOK"
    expect send("fan", "OPEN rome\nLIST main").ends_with("\n* 2 cat dee 120\nOK total=2")
    expect send("fan", "PAIR cat dee").ends_with("\nOK points=120 position=2 section=main")
    expect_refusals([("GRANT rome ida joy qualifying", "full"), ("HOLD rome 0 0", "bad_hold")])
    expect send("official", "BEGIN\nVOID doha cat dee\nCOMMIT") == """
      OK
      * rome eva fay qualifying main unpublished
      * rome cat dee main qualifying unpublished
      OK total=2
      OK
      """
    expect send("fan", "OPEN rome\nLIST qualifying")
      .ends_with("\n* 3 gia hal 80\n* 4 cat dee 0 wild\nOK total=2")
  })
}

test "a card that isn't needed still marks its pair, though not on the list that's published" {
  with_five_pairs(() => {
    expect send("official", "PUBLISH rome\nBEGIN") == "OK issue=1\nOK"
    expect send("official", "HOLD rome 1 0").ends_with("\nOK total=2")
    expect send("official", "GRANT rome ana bea main\nCOMMIT") == "OK total=0\nOK"
    expect send("fan", "CHANGES rome") == "OK total=0 issue=1 differs=yes"
    expect send("fan", "OPEN rome\nLIST main").contains("\n* 1 ana bea 200 wild\n")
    expect send("fan", "ISSUE rome\nLIST main").contains("\n* 1 ana bea 200\n")
  })
}

// Sends each update in a transaction of its own, which is rolled back.
fn expect_refusals(refusals: [(Str, Str)]) {
  for (update, code) in refusals {
    expect send("official", "BEGIN\n{update}\nROLLBACK") == "OK\nERR {code}\nOK"
  }
}

test "a section can't hold more places than it has, with or without a card" {
  held = each("HOLD rome 1 2", "HOLD rome 1 2\nGRANT rome ida joy main")
  with_five_pairs(() => {
    commit("official", held)
    expect_refusals([
      ("HOLD rome 3 0", "bad_hold"),
      ("HOLD rome 0 3", "bad_hold"),
      ("HOLD rome 256 256", "bad_hold"),
      ("AMEND rome open 2026-06-10 2026-07-01 0 2", "bad_hold"),
      ("AMEND rome open 2026-06-10 2026-07-01 2 1", "bad_hold"),
      ("HOLD rome 257 0", "bad_number"),
      ("HOLD rome 0 -1", "bad_number"),
      ("HOLD rome 1", "arguments"),
      ("HOLD lima 0 0", "no_tournament"),
    ])
  })
}

test "a card takes an entry and a held place, and can be taken back" {
  with_five_pairs(() => {
    commit("official", "HOLD rome 1 0\nGRANT rome ida joy MAIN")
    expect_refusals([
      ("HOLD rome 0 0", "bad_hold"),
      ("GRANT rome gia hal reserve", "arguments"),
      ("GRANT rome gia hal", "arguments"),
      ("GRANT rome ana cat main", "no_entry"),
      ("GRANT rome ana zoe main", "no_entry"),
      ("GRANT rome ida joy qualifying", "exists"),
      ("GRANT rome gia hal main", "full"),
      ("GRANT rome gia hal qualifying", "full"),
      ("REVOKE rome ana bea", "no_card"),
      ("REVOKE rome ana zoe", "no_card"),
    ])
    expect send("official", "BEGIN\nREVOKE rome ida joy\nROLLBACK")
      == "OK\n* rome ida joy main reserve unpublished\nOK total=1\nOK"
  })
}

test "anyone can list the saved cards, in order of entry, and an amendment keeps them" {
  with_five_pairs(() => {
    commit(
      "official",
      """
        HOLD rome 2 1
        GRANT rome ida joy main
        GRANT rome cat dee qualifying
        AMEND rome open 2026-06-11 2026-07-01 3 1
        """,
    )
    expect send("official", "BEGIN\nGRANT rome ana bea main\nWILDCARDS rome")
      .ends_with("\n* cat dee qualifying\n* ida joy main\nOK total=2 main=2 qualifying=1")
    expect send("fan", "WILDCARDS doha\nWILDCARDS lima\nWILDCARDS")
      == "OK total=0 main=0 qualifying=0\nERR no_tournament\nERR arguments"
  })
}

test "a card that's granted after publication is on the reissue, and survives a restart" {
  with_five_pairs(() => {
    commit("official", "HOLD rome 1 0")
    expect send("official", "PUBLISH rome\nBEGIN") == "OK issue=1\nOK"
    expect send("official", "GRANT rome joy ida main")
      == "* rome ida joy reserve main reserve\nOK total=1"
    expect send("official", "COMMIT\nREISSUE rome 1 A wild card") == "OK\nOK issue=2"
    power_loss()
    start([])
    expect send("later", "USE tour\nWILDCARDS rome")
      == "OK\n* ida joy main\nOK total=1 main=1 qualifying=0"
    expect send("later", "ISSUE rome")
      .starts_with("OK date=2026-06-10 main=2 qualifying=2 reserve=1 issue=2 ")
    expect send("later", "LIST main\nPAIR ida joy") == """
      * 1 ana bea 200
      * 2 ida joy 0 wild
      OK total=2
      OK points=0 position=2 section=main wild=yes
      """
    expect send("later", "ISSUE rome 1")
      .starts_with("OK date=2026-06-10 main=1 qualifying=2 reserve=2 held=1 issue=1 ")
  })
}

const last_pair_is_wild = "HOLD rome 1 0\nGRANT rome ida joy main"

test "a card belongs to one entry, in a trial and in the saved data" {
  with_five_pairs(() => {
    commit("official", last_pair_is_wild)
    _ = send("fan", "OPEN rome")
    expect send("fan", "TRY ida joy\nTRY hal ida\nTRY ida joy\nRESET") == """
      OK total=0
      * hal ida out reserve
      * ida joy main out
      * gia hal reserve out
      OK total=3
      * ida joy out reserve
      * hal ida reserve out
      OK total=2
      * ida joy reserve main
      * gia hal out reserve
      OK total=2
      """
    expect send("fan", "DROP ida joy\nTRY ida joy\nWILDCARDS rome") == """
      * ida joy main out
      OK total=1
      * ida joy out reserve
      OK total=1
      * ida joy main
      OK total=1 main=1 qualifying=0
      """
    commit("official", "WITHDRAW rome ida joy\nENTER rome ida joy")
    expect send("fan", "WILDCARDS rome\nOPEN rome")
      == "OK total=0 main=1 qualifying=0\nOK date=2026-06-10 main=1 qualifying=2 reserve=2 held=1"
  })
}

test "a late finish needs a preview just when it upsets the list with its wild cards" {
  with_five_pairs(() => {
    commit("official", last_pair_is_wild)
    expect send("official", "PUBLISH rome") == "OK issue=1"
    commit("official", "FINISH doha ida joy 1")
    expect send(
      "official",
      "BEGIN\nTOURNAMENT baku open 2026-04-10 2026-05-01 16 8\nFINISH baku cat dee 3\nCOMMIT",
    ) == "OK\nOK\nOK\nERR stale"
    expect send("official", "PREVIEW\nCOMMIT") == """
      * rome cat dee qualifying main qualifying
      * rome ana bea main qualifying main
      OK total=2
      OK
      """
  })
}

test "a reissue would change nothing for a card that leaves no mark and no empty place" {
  with_five_pairs(() => {
    expect send("official", "PUBLISH rome") == "OK issue=1"
    commit("official", "HOLD rome 0 1\nGRANT rome cat dee qualifying")
    expect send("fan", "CHANGES rome") == "OK total=0 issue=1 differs=no"
  })
}

test "when two officials want one held place at once, only one gets it" {
  theirs = each("GRANT rome gia hal main", "HOLD rome 0 0")
  with_five_pairs(() => {
    commit("official", "HOLD rome 1 0")
    send_valid("official", "BEGIN\nGRANT rome ida joy main")
    send_valid("colleague", "BEGIN\n{theirs}")
    replies = commit_both()
    expect replies.count(reply => reply == "OK") == 1
    expect send("fan", "WILDCARDS rome")
      == if replies[0] == "OK" {
        "* ida joy main\nOK total=1 main=1 qualifying=0"
      } else if theirs == "HOLD rome 0 0" {
        "OK total=0 main=0 qualifying=0"
      } else {
        "* gia hal main\nOK total=1 main=1 qualifying=0"
      }
  })
}

// ## Replacements

// Expects the list of `with_five_pairs`, with this pair in the place of cat and dee.
fn expect_in_second_place(pair: Str) {
  expect send("fan", "OPEN rome\n{whole_list}") == """
    OK date=2026-06-10 main=2 qualifying=2 reserve=1
    * 1 ana bea 200
    * 2 {pair} 120
    OK total=2
    * 3 eva fay 120
    * 4 gia hal 80
    OK total=2
    * 5 ida joy 0
    OK total=1
    """
}

test "a pair with a substitute stays ahead of those it's tied with, and results don't move" {
  with_five_pairs(() => {
    expect send("official", "BEGIN\nREPLACE rome cat kim\nCOMMIT") == "OK\nOK\nOK"
    expect_in_second_place("dee kim")
    expect send("fan", "PAIR kim dee\nPOINTS cat") == """
      * dee doha 2026-03-01 cat 3 60
      * kim doha 2026-03-01 lou 3 60
      OK points=120 position=2 section=main
      * cat doha 2026-03-01 dee 3 60
      OK points=60
      """
  })
}

test "a replacement after publication needs no preview, and leaves the published list alone" {
  with_five_pairs(() => {
    expect send("official", "PUBLISH rome\nBEGIN\nREPLACE rome ana zoe\nCOMMIT")
      == "OK issue=1\nOK\nOK\nOK"
    expect send("fan", "CHANGES rome") == """
      * eva fay qualifying main
      * bea zoe out qualifying
      * ana bea main out
      OK total=3 issue=1 differs=yes
      """
    expect send("fan", "OPEN rome\nLIST qualifying")
      .ends_with("\n* 3 bea zoe 100\n* 4 gia hal 80\nOK total=2")
    expect send("fan", "ISSUE rome\nLIST main")
      .ends_with("\n* 1 ana bea 200\n* 2 cat dee 120\nOK total=2")
  })
}

test "a card goes with its entry to the new pair, and survives a restart" {
  with_five_pairs(() => {
    commit("official", last_pair_is_wild)
    commit("official", "REPLACE rome ida zoe")
    power_loss()
    start([])
    expect send("later", "USE tour {tour_token}\nWILDCARDS rome")
      == "OK\n* joy zoe main\nOK total=1 main=1 qualifying=0"
    expect send("later", "OPEN rome\nLIST main")
      .ends_with("\n* 1 ana bea 200\n* 2 joy zoe 0 wild\nOK total=2")
    expect send("later", "BEGIN\nREVOKE rome ida joy") == "OK\nERR no_card"
  })
}

test "both players can be replaced, and are then free to enter again" {
  with_five_pairs(() => {
    commit("official", "REPLACE rome cat kim\nREPLACE rome dee lou\nENTER rome cat dee")
    expect send("fan", "OPEN rome\nLIST main\nLIST qualifying").ends_with("""
      * 1 ana bea 200
      * 2 kim lou 120
      OK total=2
      * 3 eva fay 120
      * 4 cat dee 120
      OK total=2
      """)
  })
}

test "a preview follows an entry through its replacements, but not through a withdrawal" {
  shifted = "* rome eva fay qualifying main unpublished"
  (updates, expected) = each(
    ("REPLACE rome ana zoe", "{shifted}\n* rome bea zoe main qualifying unpublished\nOK total=2"),
    (
      "REPLACE rome cat kim\nREPLACE rome dee zoe",
      "{shifted}\n* rome kim zoe main qualifying unpublished\nOK total=2",
    ),
    ("REPLACE rome cat kim\nWITHDRAW rome dee kim\nENTER rome dee kim", "{shifted}\nOK total=1"),
  )
  with_five_pairs(() => {
    send_valid("official", "BEGIN\n{updates}")
    expect send("official", "PREVIEW\nROLLBACK") == "{expected}\nOK"
    expect_in_second_place("cat dee")
  })
}

test "a pair that withdraws and enters again has a row, unless it then takes a substitute" {
  shifted = "* rome eva fay qualifying main qualifying"
  with_five_pairs(() => {
    expect send("official", "PUBLISH rome\nBEGIN\nWITHDRAW rome cat dee\nENTER rome cat dee")
      == "OK issue=1\nOK\nOK\nOK"
    expect send("official", "PREVIEW")
      == "{shifted}\n* rome cat dee main qualifying main\nOK total=2"
    expect send("official", "REPLACE rome cat kim\nPREVIEW") == "OK\n{shifted}\nOK total=1"
  })
}

test "a correction shows a pair with a substitute that it takes out of the main draw" {
  with_five_pairs(() => {
    expect send("official", "PUBLISH rome\nBEGIN\nREPLACE rome cat kim") == "OK issue=1\nOK\nOK"
    expect send("official", "HOLD rome 1 0") == """
      * rome dee kim main qualifying out
      * rome gia hal qualifying reserve qualifying
      OK total=2
      """
  })
}

test "a late finish that only moves pairs with substitutes has to be previewed" {
  with_five_pairs(() => {
    expect send(
      "official",
      """
        PUBLISH rome
        BEGIN
        REPLACE rome cat kim
        REPLACE rome eva lou
        TOURNAMENT baku open 2026-04-10 2026-05-01 16 8
        FINISH baku fay lou 5
        COMMIT
        """,
    ) == "OK issue=1\nOK\nOK\nOK\nOK\nOK\nERR stale"
    expect send("official", "PREVIEW\nCOMMIT") == """
      * rome fay lou qualifying main out
      * rome dee kim main qualifying out
      OK total=2
      OK
      """
  })
}

test "a replacement takes a transaction, and two registered players of whom the first is entered" {
  with_five_pairs(() => {
    expect send("official", "REPLACE rome cat kim") == "ERR no_transaction"
    expect_refusals([
      ("REPLACE rome cat", "arguments"),
      ("REPLACE rome cat kim lou", "arguments"),
      ("REPLACE rome cat Kim", "bad_name"),
      ("REPLACE rome kim kim", "same_player"),
      ("REPLACE oslo nobody nobody", "same_player"),
      ("REPLACE oslo cat kim", "no_tournament"),
      ("REPLACE oslo cat nobody", "no_tournament"),
      ("REPLACE rome cat nobody", "no_player"),
      ("REPLACE rome nobody kim", "no_player"),
      ("REPLACE rome kim nobody", "no_player"),
      ("REPLACE rome kim lou", "no_entry"),
      ("REPLACE rome kim ana", "no_entry"),
      ("REPLACE doha cat zoe", "no_entry"),
    ])
  })
}

test "a replacement puts nobody in two pairs, or twice in one" {
  with_five_pairs(() => {
    commit("official", "FINISH rome ana bea 1\nFINISH rome kim lou 2")
    expect_refusals([
      ("REPLACE rome cat dee", "same_player"),
      ("REPLACE rome cat eva", "taken"),  // Eva is entered with fay.
      ("REPLACE rome cat kim", "taken"),  // Kim finished with lou.
      ("REPLACE rome ana zoe", "taken"),  // Bea finished with ana.
    ])
    commit("official", "VOID rome ana bea")
    commit("official", "REPLACE rome ana zoe\nFINISH rome bea zoe 1")
  })
}

test "a player can be replaced at a full tournament" {
  with_five_pairs(() => {
    entries = List.filled_by(256, n => "PLAYER a{n + 1} b{n + 1}\nENTER oslo a{n + 1} b{n + 1}")
    commit("official", "TOURNAMENT oslo open 2026-06-10 2026-07-01 32 32\n{entries.join("\n")}")
    commit("official", "REPLACE oslo a1 zoe")
    expect send("fan", "OPEN oslo\nLIST main 0 1")
      == "OK date=2026-06-10 main=32 qualifying=32 reserve=192\n* 1 b1 zoe 0\nOK total=32 next=1"
  })
}

const with_kim = "REPLACE rome cat kim"

// Has the two officials each begin a transaction with one update.
fn begin_both(mine: Str, theirs: Str) {
  expect send("official", "BEGIN\n{mine}") == "OK\nOK"
  expect send("colleague", "BEGIN\n{theirs}") == "OK\nOK"
}

test "of two officials who replace the same player, the second is refused at the commit" {
  with_five_pairs(() => {
    begin_both(with_kim, "REPLACE rome cat lou")
    expect send("official", "COMMIT") == "OK"
    expect send("colleague", "COMMIT") == "ERR no_entry"
    expect_in_second_place("dee kim")
  })
}

test "a replacement goes by the pair that the leaving player is in at the commit" {
  with_five_pairs(() => {
    expect send("official", "BEGIN\n{with_kim}") == "OK\nOK"
    commit("colleague", "WITHDRAW rome cat dee\nENTER rome cat zoe")
    expect send("official", "COMMIT") == "OK"
    expect send("fan", "OPEN rome\nLIST qualifying")
      .ends_with("\n* 3 gia hal 80\n* 4 kim zoe 60\nOK total=2")
  })
}

test "two officials can each replace one of a pair's players at once" {
  with_five_pairs(() => {
    begin_both(with_kim, "REPLACE rome dee lou")
    replies = commit_both()
    expect replies == ["OK", "OK"]
    expect_in_second_place("kim lou")
  })
}

test "when two officials want one substitute at once, only one gets them" {
  (theirs, refusal) = each(
    ("REPLACE rome eva kim", "ERR taken"),
    ("ENTER rome kim lou", "ERR taken"),
    ("REPLACE rome dee kim", "ERR same_player"),
  )
  with_five_pairs(() => {
    begin_both(with_kim, theirs)
    replies = commit_both()
    expect replies.sorted() == [refusal, "OK"]
    expect send("fan", "OPEN rome\n{whole_list}").count("kim") == 1
  })
}

test "beside a correction or a late finish, the pairs that a replacement shifts have to be shown" {
  other = each("CORRECT doha gia hal 6", "FINISH doha ida joy 5")
  with_five_pairs(() => {
    send_valid("official", "PUBLISH rome\nBEGIN\n{other}")
    expect send("official", "REPLACE rome ana zoe\nCOMMIT\nPREVIEW\nCOMMIT") == """
      OK
      ERR stale
      * rome eva fay qualifying main qualifying
      * rome bea zoe main qualifying out
      OK total=2
      OK
      """
  })
}

// ## Failed commits

test "a script publishes nothing after its commit was refused, until it sends USE again" {
  with_five_pairs(() => {
    expect send(
      "official",
      "BEGIN\nWITHDRAW rome ana bea\nENTER rome kim luo\nCOMMIT\nPUBLISH rome\nISSUE rome",
    ) == "OK\nOK\nERR no_player\nERR aborted\nERR commit_failed\nERR no_issue"
    commit("official", "WITHDRAW rome ana bea")
    expect outcome("official", "PUBLISH rome") == "ERR commit_failed"
    expect send("colleague", "PUBLISH rome") == "OK issue=1"

    refusal = write_bytes("official", "REISSUE rome 1 Typo\n", 1s).bytes().utf8_lossy()
    expect refusal.starts_with("ERR commit_failed ") and refusal.contains("send USE again")
    expect send("official", "USE tour {tour_token}\nREISSUE rome 1 Typo") == "OK\nOK issue=2"
  })
}

// This goes only by the replies that the client has seen, whatever made a commit fail.
test "whatever a client sends, it can publish just if no commit has failed since its USE" (
  seed: u64,
) {
  set_time_limit(120s)
  var rng = random.new(seed)
  lines: List<Text> = [
    "USE tour",
    "USE tour {tour_token}",
    "USE tour {tour_token}",
    "BEGIN",
    "BEGIN",
    "BEGIN\nHOLD rome 0 1\nWITHDRAW rome ana bea",
    "BEGIN\nENTER rome kim lou",
    "PLAYER ana",
    "PREVIEW",
    "ROLLBACK",
    "COMMIT",
    "commit",
    "COMMIT now",
  ]
  with_five_pairs(() => {
    expect send("colleague", "PUBLISH rome") == "OK issue=1"
    var is_official = true, is_open = false, has_failed = false, issue = 1
    for _ in 0..40 {
      if rng.below(8) == 0 { _ = send("colleague", "BEGIN\nENTER rome kim lou\nCOMMIT") }
      for line in lines[rng.below(lines.size)].lines() {
        reply = send("official", line)
        match line.upper_ascii().cut(' ').0 {
          "USE" => (is_official, is_open, has_failed) = (line != "USE tour", false, false)
          "BEGIN" => if reply == "OK" { is_open = true }
          "ROLLBACK" => is_open = false
          "COMMIT" => {
            if reply is not "OK" | "ERR stale" { has_failed = true }
            if reply is not "ERR stale" | "ERR arguments" { is_open = false }
          }
          else => {}
        }
      }

      // Trying to publish aborts an open transaction, so most of those are left alone.
      if is_open and rng.below(4) > 0 { continue }

      replies =
        send("official", "PUBLISH rome\nREISSUE rome {issue} why").lines().map(it => copy it)
      if is_open {
        expect replies == ["ERR in_transaction", "ERR in_transaction"]
      } else if not is_official {
        expect replies == ["ERR not_official", "ERR not_official"]
      } else if has_failed {
        expect replies == ["ERR commit_failed", "ERR commit_failed"]
      } else {
        issue += 1
        expect replies == ["ERR published", "OK issue={issue}"]
      }
    }
  })
}

test "whatever fails, a script's list is published only with its updates" {
  with_five_pairs(() => {
    expect send("official", "BEGIN\nWITHDRAW rome ana bea") == "OK\nOK"
    _ = simulate(() => send("official", "COMMIT\nPUBLISH rome"))
    expect not send("later", "USE tour\nISSUE rome\nLIST main").contains("ana bea")
  })
}

test "a commit that the disk has no room for stops a script's publication too" {
  with_five_pairs(() => {
    set_disk_fault(:full)
    expect send("official", "BEGIN\nWITHDRAW rome ana bea\nCOMMIT") == "OK\nOK\nERR not_saved"
    set_disk_fault(:ok)
    expect send("official", "PUBLISH rome") == "ERR commit_failed"
  })
}

// ## Conflicts

const cut_qualifying = "AMEND rome open 2026-06-10 2026-07-01 2 1"
const put_off_deadline = "AMEND rome open 2026-06-17 2026-07-01 2 2"

test "an amendment doesn't undo another official's, even after a preview" {
  with_five_pairs(() => {
    send_valid("official", "BEGIN\n{cut_qualifying}")
    commit("colleague", put_off_deadline)
    expect send("official", "PREVIEW\nCOMMIT\nROLLBACK\nPUBLISH rome") == """
      * rome gia hal qualifying reserve unpublished
      OK total=1
      ERR conflict
      ERR no_transaction
      ERR commit_failed
      """
    expect send("fan", "TOURNAMENTS").contains("* rome open 2026-06-17 2026-07-01 2 2 0\n")
  })
}

test "holds and settings don't undo another official's either" {
  (mine, theirs, query, saved) = each(
    ("HOLD rome 1 0", "HOLD rome 0 1", "WILDCARDS rome", " main=0 qualifying=1"),
    ("SETTINGS 5 365", "SETTINGS 4 400", "INFO", " best=4 days=400 players=13"),
  )
  previews_again = each(true, false)
  with_five_pairs(() => {
    send_valid("official", "BEGIN\n{mine}")
    commit("colleague", theirs)
    if previews_again { send_valid("official", "PREVIEW") }
    expect send("official", "COMMIT") == "ERR conflict"
    expect send("fan", query).ends_with(saved)
  })
}

test "it's a conflict to write the very value that another official has saved since BEGIN" {
  with_five_pairs(() => {
    send_valid("official", "BEGIN\nHOLD rome 1 0")
    commit("colleague", "HOLD rome 1 0")
    expect send("official", "COMMIT\nWILDCARDS rome")
      == "ERR conflict\nOK total=0 main=1 qualifying=0"
  })
}

test "a value that was changed and then changed back is no conflict" {
  with_five_pairs(() => {
    send_valid("official", "BEGIN\nHOLD rome 1 0")
    commit("colleague", "HOLD rome 0 1")
    commit("colleague", "HOLD rome 0 0")
    expect send("official", "COMMIT\nWILDCARDS rome") == "OK\nOK total=0 main=1 qualifying=0"
  })
}

test "changes to values that an amendment doesn't write are no conflict" {
  with_five_pairs(() => {
    expect send("official", "BEGIN\n{put_off_deadline}") == "OK\nOK total=0"
    commit(
      "colleague",
      """
        ENTER rome kim lou
        HOLD rome 0 1
        SETTINGS 5 365
        AMEND doha open 2026-02-11 2026-03-01 16 8
        """,
    )
    expect send("official", "COMMIT") == "OK"
  })
}

test "what didn't exist at BEGIN has changed, unless the transaction adds it itself" {
  with_five_pairs(() => {
    lima = "lima open 2026-08-10 2026-09-01 2"
    expect send("official", "BEGIN") == "OK"
    commit("colleague", "TOURNAMENT {lima} 2\nAMEND {lima} 1\nHOLD lima 1 0")
    expect send("official", "PREVIEW\nAMEND {lima} 0\nCOMMIT")
      == "OK total=0\nOK total=0\nERR conflict"

    for who in ["official", "colleague"] {
      expect send(who, "USE league {league_token}\nBEGIN\nSETTINGS 1 7") == "OK\nOK\nOK total=0"
    }

    expect send("colleague", "COMMIT") == "OK"
    expect send("official", "COMMIT") == "ERR conflict"
  })
}

test "a change that's saved during a commit is a conflict too, after the updates' own refusals" {
  (mine, theirs, expected) = each(
    (cut_qualifying, put_off_deadline, "ERR conflict"),
    ("HOLD rome 1 0", "HOLD rome 0 1", "ERR conflict"),
    ("SETTINGS 5 365", "SETTINGS 4 400", "ERR conflict"),
    ("SETTINGS 5 365\nPLAYER ivy", "SETTINGS 4 400\nPLAYER ivy", "ERR exists"),
    (cut_qualifying, "SETTINGS 4 400", "ERR stale"),
  )
  with_five_pairs(() => {
    send_valid("official", "BEGIN\n{mine}")
    send_valid("colleague", "BEGIN\n{theirs}")
    expect commit_during("COMMIT") == ("OK", expected)
  })
}

test "without a conflict, a change during a correction's commit makes it stale, even if they clash" {
  with_five_pairs(() => {
    send_valid("official", "BEGIN\n{cut_qualifying}\nPLAYER ivy")
    expect send("colleague", "BEGIN\nPLAYER ivy") == "OK\nOK"
    expect commit_during("COMMIT") == ("OK", "ERR stale")
    expect send("official", "COMMIT") == "ERR exists"
  })
}

// ## The cost of a correction

// Sends the updates in a transaction, and then corrects a finish that no list of theirs counts.
// Returns the rows of that reply, and the bytes allocated for it, which stand in for its time.
fn cost_after(updates: [Text], correction: Str) -> (Int, Int) {
  // The first correction also previews any updates before it that had no preview of their own.
  send_valid("official", "BEGIN\n{updates.join("\n")}\nCORRECT doha gia hal 6")
  var reply = ""
  bytes = sim.bytes_allocated(() => reply = send("official", correction))
  expect not reply.contains("ERR") and send("official", "ROLLBACK") == "OK"
  (reply.count("* "), bytes)
}

test "a correction costs no more for the lists that only earlier updates affect, but for their rows" {
  earlier = each(
    "SETTINGS 1 365",
    "AMEND old open 2020-01-01 2020-01-03 8 8",
    "CORRECT old a0 b0 5",
    "VOID old a0 b0",
    "FINISH old a9 b9 5",
    "HOLD t# 0 1",
    "WITHDRAW t# a9 b9",
    "REPLACE t# a9 zoe",
  )
  with_five_pairs(() => {
    var season: List<Text> = ["TOURNAMENT old open 2020-01-01 2020-01-02 8 8"]
    for k in 0..10 { season.push("PLAYER a{k} b{k}") }
    for k in 0..9 { season.push("FINISH old a{k} b{k} 5") }
    for n in 0..20 {
      season.push("TOURNAMENT t{n} open 2020-02-01 2020-02-02 9 8")
      for k in 0..10 { season.push("ENTER t{n} a{k} b{k}") }
    }

    commit("official", season.join("\n"))
    updates =
      List.filled_by(if earlier.contains("#") { 20 } else { 1 }, n => earlier.replace("#", "{n}"))
    for correction in [
      "CORRECT doha ana bea 5",
      "VOID doha cat dee",
      "HOLD rome 1 0",
      cut_qualifying,
    ] {
      ((_, alone), (rows, bytes)) = (cost_after([], correction), cost_after(updates, correction))
      expect bytes <= 2 * alone + 1000 * rows
    }
  })
}

test "a correction keeps earlier rows in order, and has none for a tournament that's new" {
  with_five_pairs(() => {
    lists = ["rome-b", "rom", "rome0", "new"].map(name => """
      TOURNAMENT {name} open 2026-06-10 2026-07-01 1 0
      ENTER {name} ana bea
      """)
    commit("official", lists[..3].join("\n"))
    holds = ["rome0", "new", "rom", "rome-b"].map(name => "HOLD {name} 1 0").join("\n")
    send_valid("official", "BEGIN\n{lists[3]}\n{holds}")
    expect send("official", "HOLD rome 0 1\nCOMMIT") == """
      * rom ana bea main reserve unpublished
      * rome gia hal qualifying reserve unpublished
      * rome-b ana bea main reserve unpublished
      * rome0 ana bea main reserve unpublished
      OK total=4
      OK
      """
  })
}

// ## Against a model

// Starts the server with a random season, in which enough has happened for pairs to cross cutoffs.
fn with_random_season(seed: u64, scenario: fn(edit Model, edit random.Rng)) {
  var rng = random.new(seed)
  var model = Model(edit rng)
  var lines = model.setup()
  for _ in 0..100 {
    change = model.random_change(edit rng)
    model = model.after(change) else continue
    lines.push(change.line())
  }

  with_circuit(lines.join("\n"), () => scenario(edit model, edit rng))
}

// What an official's open transaction should hold.
type Pending {
  who: Text,
  begun: Model,
  base: Model,
  changes: List<Change> = [],
  shown: Text = "OK total=0",
}

fn begin(who: Str, saved: Model) -> Pending {
  expect send(who, "BEGIN") == "OK"
  Pending { who, begun: saved, base: saved }
}

fn Pending.draft(self) -> Model {
  @base.after_all(@changes) else panic("each change was valid")
}

fn Pending.add(edit self, change: Change) {
  next = @draft().after(change) else return
  @changes.push(change)
  if change.is_correction() { @shown = @base.preview(next) }
  expect send(@who, change.line()) == if change.is_correction() { @shown } else { "OK" }
}

fn is_clash(reply: Str) -> Bool {
  reply is "ERR exists" | "ERR taken" | "ERR no_entry" | "ERR no_finish"
    or reply is "ERR bad_hold" | "ERR full" | "ERR no_card" | "ERR same_player"
}

fn Pending.preview(edit self, saved: Model) {
  reply = send(@who, "PREVIEW")
  next = saved.after_all(@changes) else {
    expect is_clash(reply) and send(@who, "COMMIT") == "ERR aborted"
    self = begin(@who, saved)
    return
  }

  expect reply == saved.preview(next)
  (@base, @shown) = (saved, reply)
}

fn Pending.commit(edit self, edit saved: Model) {
  reply = send(@who, "COMMIT")
  match saved.after_all(@changes) {
    none => expect is_clash(reply)
    some(_) if @changes.any(change => change.overwrites(@begun, saved)) =>
      expect reply == "ERR conflict"
    some(next) => {
      preview = saved.preview(next)
      if season_model.needs_preview(@changes, preview) and preview != @shown {
        expect reply == "ERR stale"
        return
      }

      expect reply == "OK"
      saved = next
    }
  }

  self = begin(@who, saved)
}

fn expect_list(opening: Str, rows: [season_model.Row]) {
  listed =
    send("fan", "{opening}\n{whole_list}").lines().filter(line => line.starts_with("* ")).join("\n")
  expect listed
    == List
      .filled_by(rows.size, at => {
        (pair, points, _, is_wild) = rows[at]
        "* {at + 1} {pair} {points}{if is_wild { " wild" } else { "" }}"
      })
      .join("\n")
}

test "however two officials take turns, a commit is stale just when it needs a new preview" (
  seed: u64,
) {
  set_time_limit(120s)
  with_random_season(seed, (edit saved, edit rng) => {
    expect send("publisher", "USE tour {tour_token}") == "OK"
    var issued = List.filled(event_count, 0)
    var officials = [begin("official", saved), begin("colleague", saved)]
    for _ in 0..120 {
      edit pending = officials[rng.below(2)]
      match rng.below(12) {
        0 => {
          n = rng.below(event_count)
          line = if issued[n] == 0 { "PUBLISH t{n}" } else { "REISSUE t{n} {issued[n]} why" }
          issued[n] += 1
          expect send("publisher", line) == "OK issue={issued[n]}"
          saved.publish(n)
        }
        1 => pending.preview(saved)
        2 | 3 => pending.commit(edit saved)
        else => pending.add(pending.draft().random_change(edit rng))
      }
    }

    for n, event in saved.events { expect_list("OPEN t{n}", saved.list(event)) }
    for n, event in saved.events { expect send("fan", "WILDCARDS t{n}") == event.wild_cards() }
    for n, rows in saved.published { expect_list("ISSUE t{n}", rows) }
  })
}

// Officials who take turns have short transactions. Here each preview is worked out from a long
// line of earlier ones.
test "however long a transaction is, each correction replies with its whole preview" (seed: u64) {
  set_time_limit(120s)
  with_random_season(seed, (edit saved, edit rng) => {
    var pending = begin("official", saved)
    for _ in 0..80 { pending.add(pending.draft().random_change(edit rng)) }
    pending.commit(edit saved)
  })
}

// Random changes seldom write the same value, so here the two officials do little else.
test "however two officials take turns, neither overwrites a value that has changed since BEGIN" (
  seed: u64,
) {
  set_time_limit(120s)
  with_random_season(seed, (edit saved, edit rng) => {
    var officials = [begin("official", saved), begin("colleague", saved)]
    for _ in 0..100 {
      edit pending = officials[rng.below(2)]
      n = rng.below(2)
      match rng.below(10) {
        0 => pending.preview(saved)
        1..=4 => pending.commit(edit saved)
        5 => pending.add(:settings(1 + rng.below(2), 5 + rng.below(2)))
        6 | 7 => pending.add(:hold(n, rng.below(2), rng.below(2)))
        else => pending.add(:amend(n, saved.events[n].with_one_new_detail(edit rng)))
      }
    }

    for n, event in saved.events { expect_list("OPEN t{n}", saved.list(event)) }
    for n, event in saved.events { expect send("fan", "WILDCARDS t{n}") == event.wild_cards() }
  })
}

// Most random transactions with a finish need a preview for a correction anyway, so these have
// none.
test "without a correction, a commit is stale just when a finish would upset a published list unseen" (
  seed: u64,
) {
  set_time_limit(120s)
  with_random_season(seed, (edit saved, edit rng) => {
    // Some lists are published before any result has been recorded.
    for n in 0..event_count {
      for (team, _) in copy saved.events[n].places {
        void: Change = :void(n, team)
        commit("official", void.line())
        saved = saved.after(void) else panic("it has that finish")
      }
    }

    for n in 0..event_count {
      if rng.below(3) == 0 { continue }
      expect send("official", "PUBLISH t{n}") == "OK issue=1"
      saved.publish(n)
    }

    var officials = [begin("official", saved), begin("colleague", saved)]
    for _ in 0..200 {
      edit pending = officials[rng.below(2)]
      match rng.below(12) {
        0 => pending.preview(saved)
        1 | 2 => pending.commit(edit saved)
        else => {
          change = pending.draft().random_change(edit rng)
          if not change.is_correction() { pending.add(change) }
        }
      }
    }

    for n, event in saved.events { expect_list("OPEN t{n}", saved.list(event)) }
  })
}

// ## Privacy

// Has an official try pairings among their commits and publications, and returns all that two other
// clients are told. Only `secret` chooses the pairings, and without one the official tries none.
fn seen_by_others(seed: u64, secret: u64?) -> List<Text> {
  var seen = List<Text>(), secret_rng = random.new(secret else 0)
  with_random_season(seed, (edit saved, edit rng) => {
    for n in 0..event_count {
      seen.push(send("fan", "OPEN t{n}"))
      _ = send("official", "OPEN t{n}\nBEGIN")
      for _ in 0..3 {
        pair = "p{secret_rng.below(5)} p{5 + secret_rng.below(5)}"
        trial = if secret_rng.below(3) == 0 { "TRY {pair}\nDROP {pair}" } else { "TRY {pair}" }
        send_valid("official", if secret is none { "LIST main" } else { trial })

        change = saved.random_change(edit rng)
        saved = saved.after(change) else continue
        _ = send("official", change.line())
      }

      expect send("official", "PREVIEW\nCOMMIT\nPUBLISH t{n}").ends_with("\nOK\nOK issue=1")
      seen.push(send("fan", "{whole_list}\n{every_pair}\nTRY p0 p5\nDROP p1 p6\nRESET"))
      seen.push(send("colleague", "BEGIN\nENTER t{n} p{n} p9\nPREVIEW\nROLLBACK"))
      seen.push(send("colleague", "OPEN t{n}\n{whole_list}\nRANKINGS\nFINISHES t{n}\nCHANGES t{n}"))
    }

    power_loss()
    start([])
    seen.push(send("later", "USE tour\nINFO\nTOURNAMENTS"))
    for n in 0..event_count {
      seen.push(send("later", "OPEN t{n}\n{whole_list}\nISSUE t{n}\n{whole_list}"))
    }
  })

  // An issue's time only says when the official sent PUBLISH, which longer requests put off.
  seen.flat_map(replies => replies.lines().map(line => copy line.cut_text(" at=").0))
}

// Asks about each pair that `seen_by_others` may try.
const every_pair: Text = List.filled_by(25, n => "PAIR p{n / 5} p{5 + n % 5}").join("\n")

test "nobody else can tell whether an official has tried pairings" (seed: u64, secret: u64) {
  set_time_limit(120s)
  expect seen_by_others(seed, secret) == seen_by_others(seed, none)
}
