// TOKENS=circuit:token,… rankings --listen HOST:PORT
//
// A server for beach volleyball rankings and entry lists. README.md describes its protocol.
import cli
import net
import system
import tasks
import server/config
import server/listener
import server/saved_state
import ./issues
import ./names { Name }
import ./publishing
import ./state { database }
import ./talk
import ./transaction
import ./visitors { Crowd, Visitors }

// Only the code behind PUBLISH and REISSUE can add an issue.
claim never uses issues.Issues.publish except [publishing.publish]
claim never uses issues.Issues.reissue except [publishing.reissue]

// Nothing else saves data, and a transaction is saved only after the checks in `commit`.
claim never uses saved_state.Database.change except [
  transaction.Transaction.save,
  publishing.publish,
  publishing.reissue,
]

claim never uses transaction.Transaction.save except [transaction.Transaction.commit]

data Options is cli.Cli {
  listen: net.Address,  // where clients connect
}

fn run_listener(address: net.Address, limits: listener.Options, tokens: config.Tokens) {
  has_listened = listener.serve(
    address.host,
    address.port,
    limits,
    port => Console.line("listening on {address.line_with_port(port)}"),
    connection => talk.handle_connection(edit connection, tokens),
    talk.send_goodbye,
  )
  if not has_listened { tasks.quit(1) }
}

// The exit code is 2 for a bad setting, 3 if the data is in use, 4 if it's damaged, and 1 for any
// other failure.
fn main() { run_server(talk.options) }

fn run_server(limits: listener.Options) {
  system.private_file_modes()  // so that this machine's other users can't read what it saves
  options = cli.read<Options>("rankings")
  tokens = config.tokens_from_env("TOKENS")
  if tokens.names().any(circuit => Name.of(circuit) is none) {
    fail config.exit_error(2, "a circuit's name in TOKENS has 1 to 40 of a-z, 0-9 and -")
  }

  with saved_state.Store = database.open(), Visitors = Crowd(limits.effective_max_connections()) {
    database.upkeep().run(() => run_listener(options.listen, limits, tokens))
  }
}
