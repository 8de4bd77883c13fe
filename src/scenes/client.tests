// What the scenes' clients do. A connection opens when its name is first used.
import tasks
import server/scenarios { set_disk_fault, wait, write_bytes, write_bytes_until }

pub const whole_list = "LIST main\nLIST qualifying\nLIST reserve"

// Sends lines on the named connection, which stays open, and returns the replies. An error is cut
// down to its code.
pub fn send(connection: Str, lines: Str) -> Text {
  requests = lines.lines().count(line => not line.is_blank())
  replies = write_bytes_until(
    connection,
    "{lines}\n",
    10s,
    so_far => reply_count(so_far.bytes()) >= requests,
  )
  replies.bytes().utf8_lossy().lines().map(without_message).join("\n")
}

// Counts the status lines that have arrived whole.
fn reply_count(received: [u8]) -> Int {
  whole_lines = received[..(received.find_last('\n') else 0)].utf8_lossy()
  whole_lines.lines().count(line => not line.starts_with("* "))
}

pub fn without_message(line: Str) -> Text {
  if line.words().list() is ["ERR", code, ..] { "ERR {code}" } else { line }
}

// Sends lines, and expects none of them to be refused.
pub fn send_valid(connection: Str, lines: Str) {
  expect not send(connection, lines).contains("ERR")
}

// Returns the reply to one line, followed by " closed" if the server hung up.
pub fn outcome(connection: Str, line: Str) -> Text {
  reply = write_bytes(connection, "{line}\n", 200ms)
  status = without_message(reply.bytes().utf8_lossy().trim())
  if reply.is_closed() { "{status} closed" } else { status }
}

// Saves the updates in one transaction.
pub fn commit(connection: Str, updates: Str) {
  replies = send(connection, "BEGIN\n{updates}\nCOMMIT")
  expect replies.lines().count(line => line.starts_with("OK")) == updates.lines().size + 2
}

// Sends each update in a transaction of its own, which is rolled back.
pub fn expect_refusals(refusals: [(Str, Str)]) {
  for (update, code) in refusals {
    expect send("official", "BEGIN\n{update}\nROLLBACK") == "OK\nERR {code}\nOK"
  }
}

// Has the two officials commit at once, in any order, and returns their replies.
pub fn commit_both() -> List<Text> {
  simulate(only: [], () => tasks.map(["official", "colleague"], who => send(who, "COMMIT")))
}

// Has "official" commit while the colleague's request is still on its way to the disk, and returns
// the two replies.
pub fn commit_during(request: Str) -> (Text, Text) {
  set_disk_fault(:slow(2s))
  tasks.all(
    () => send("colleague", request),
    () => {
      wait(1s)
      send("official", "COMMIT")
    },
  )
}

pub fn player_count() -> Int {
  reply = send("counter", "USE tour\nINFO")
  (reply.cut_text("players=").1 else "").to_int() else panic("no count in {reply}")
}
