// Handles one connection: it reads each line, parses it, and sends the reply.
import error
import net
import server/config
import server/listener
import ./access
import ./headroom
import ./protocol { Command, Request }
import ./rejection { Rejection }
import ./session { Session }
import ./visitors { Pass, Visitors }

const max_line_size = 4096

pub const options: listener.Options = listener.Options {
  idle_timeout: 15m,
  request_read_timeout: 30s,
  shutdown_timeout: 4s,
  files_per_connection: 0,
  memory_per_connection: 4 << 20,  // At a circuit's quotas it can be more (see README.md).
}

// `deny` hangs up after a wrong token, which is reported even if there's no room for a visitor.
type Next = carry_on | hang_up | deny

pub fn handle_connection(edit connection: listener.Connection, tokens: config.Tokens) {
  // Each reply has been sent off before the next request is run, so a preview is ahead of its
  // commit.
  claim before respond(_, _, _, _) {
    after respond(_, _, _, _) returned _ {
      listener.Connection.send returned _
        and after listener.Connection.send(_, _) returned _ { listener.Connection.flush returned _ }
    }
  }

  // No connection gets to wait for another line until it has been counted for the last one.
  claim before listener.Connection.read_line(_, _) {
    after respond(_, _, _, _) returned _ { update_pass returned _ }
  }

  var current: Session? = none, pass: Pass? = none
  loop {
    connection.mark_idle()  // A shutdown doesn't wait for a connection that is between requests.
    line = connection.read_line(max_line_size)

    // allow(lost-edit): A transaction's draft is a copy of the state, and is never saved.
    (reply, next) = respond(edit current, connection.socket, tokens, line)
    if next is not :deny { update_pass(edit pass, current) }
    connection.send(if reply.is_empty() { "" } else { "{reply}\n" })
    connection.flush()  // Otherwise it's held back while more requests are waiting.
    if next is not :carry_on { return }
  }
}

// Fails with `:full` if this would be one visitor too many. That can wait until the line has been
// run, since one that makes a new visitor is a first line or a USE, and neither saves anything.
fn update_pass(edit pass: Pass?, current: Session?) {
  claim if succeeds {
    (pass is none) == (current is some(open) and open.is_official())
  }

  // Nobody who has been admitted is turned away.
  claim if fails {
    old (pass is none) and not (current is some(open) and open.is_official())
  }

  if current is some(open) and open.is_official() {
    pass = none
  } else if pass is none {
    pass = some(Visitors.admit() else fail listener.EndReason.full)
  }
}

// The reply to a blank line is empty.
fn respond(
  edit current: Session?,
  socket: net.Conn,
  tokens: config.Tokens,
  line: [u8],
) -> (Text, Next) {
  // After any refusal but a stale commit, nothing of the open transaction can be saved.
  claim if run_request failed _
      and not (run_request failed Rejection(:stale))
      and current is some(open) {
    open.is_aborted()
  }

  // Only USE lets a connection publish again, after any refusal of a COMMIT but `:stale`.
  claim if current is some(open) and not (protocol.parse returned :use(_, _)) {
    open.has_failed_commit
      == ((old current?.has_failed_commit else false)
        or (protocol.parse returned :command(:commit) | :malformed(:commit, _)
          and run_request failed _
          and not (run_request failed Rejection(:stale))))
  }

  request = protocol.parse(line)
  if edit current is some(open) { open.prepare_for(request.intent()) }
  run_request(edit current, socket, tokens, request) catch e {
    // A stale commit only asks its official to look again, so it leaves the session as it was.
    if e is not Rejection(:stale) and edit current is some(open) {
      open.note_refusal(request.intent())
    }

    match e {
      Rejection(reason) => refuse(reason)
      error.Error(failure) => report_unsaved(failure)
    }
  }
}

fn run_request(
  edit current: Session?,
  socket: net.Conn,
  tokens: config.Tokens,
  request: Request,
) -> (Text, Next) {
  match request {
    :blank => ("", :carry_on)
    :quit => ("OK", :hang_up)
    :use(circuit, token) => {
      // If this is refused, the commands after it mustn't run on the previous circuit.
      current = none
      current = match token {
        some(secret) => session.for_official(access.sign_in(socket, tokens, circuit, secret))
        none => session.for_visitor(circuit)
      }

      ("OK", :carry_on)
    }
    :command(command) => {
      edit open = current else fail Rejection.no_session
      (run_command(edit open, command), :carry_on)
    }
    :malformed(_, reason) => fail reason
  }
}

// A visitor's request waits for memory, or is refused, so that there's enough for officials.
fn run_command(edit open: Session, command: Command) -> Text {
  if open.is_official() { return open.run(command) }

  demand = open.demand(command) else return open.run(command)
  headroom.run(demand, () => open.run(command))
}

// A client that's guessing tokens, or speaking another protocol, doesn't get to send more. Nor does
// one whose USE is malformed, since its next updates would go to the previous circuit.
fn refuse(reason: Rejection) -> (Text, Next) {
  (
    "ERR {reason.name} {reason.message}",
    match reason {
      :denied => :deny
      :unknown | :bad_use => :hang_up
      else => :carry_on
    },
  )
}

fn report_unsaved(failure: error.Error) -> (Text, Next) {
  Log.line("can't save a change: {failure}")
  if failure.had_no_effect() {
    return ("ERR not_saved the server couldn't save that", :carry_on)
  }

  ("ERR unconfirmed that may or may not have been saved", :hang_up)
}

// The listener calls this whenever a connection ends, unless handle_connection returned normally.
pub fn send_goodbye(socket: net.Conn, reason: listener.EndReason) {
  match reason {
    :full => _ = Net.write(socket, "ERR busy the server is full\n")
    :too_long => _ = Net.write(socket, "ERR too_long a line may have {max_line_size} bytes\n")
    :draining | :idle | :stopped(_) | :closed | :aborted => {}
  }
}
