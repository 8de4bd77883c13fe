// Who may change a circuit. The operator gives each official a token, under the circuit's name.
import net
import server/auth_throttle
import server/config
import ./names { Name }
import ./rejection { Rejection }

// Only `sign_in` makes one, and every write takes its circuit from one.
pub type Official { pub readonly circuit: Name }

pub fn sign_in(socket: net.Conn, tokens: config.Tokens, circuit: Name, token: Str) -> Official {
  claim if succeeds {
    result.circuit == circuit
      and any auth_throttle.verify_token_text(_, given, known) returned :valid(name) {
        given == token and identical(known, tokens) and name == circuit
      }
  }

  match auth_throttle.verify_token_text(socket, token, tokens) {
    :valid(name) if name == circuit => Official { circuit }
    :valid(_) | :invalid => fail Rejection.denied
    :try_later => fail Rejection.try_later
  }
}
