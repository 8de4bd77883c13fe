// One client's work on one circuit. Nothing in a Session is shared with another connection.
import server/rules
import ./access { Official }
import ./names { Name }
import ./protocol { Command }
import ./rejection { Rejection }
import ./state { Circuit, database }

pub type Session { circuit: Name, official: Official? }

pub fn for_visitor(circuit: Name) -> Session {
  _ = database.state().circuit(circuit)
  Session { circuit, official: none }
}

pub fn for_official(official: Official) -> Session {
  Session { circuit: official.circuit, official }
}

// Returns the reply.
pub fn Session.run(self, command: Command) -> Text {
  match command {
    :settings(settings) => {
      official = @official else fail Rejection.not_official
      database.change(rules.no_caller(), (state, _) => {
        state.circuits.put(official.circuit, Circuit { settings })
      })

      "OK"
    }
    :info => {
      settings = database.state().circuit(@circuit).settings
      "OK best={settings.best} days={settings.days}"
    }
  }
}
