// Parses a line into a request. README.md lists the commands.
import ./names { Name }
import ./rejection { Rejection }
import ./scoring { BestCount, PeriodDays, Settings }

pub type Request = use(circuit: Name, token: Text?) | quit | command(Command)

// What a session can do once it has chosen a circuit.
pub type Command = settings(Settings) | info

pub fn parse(line: [u8]) -> Request {
  text = line.utf8() else fail Rejection.unknown
  words = text.words().list()
  verb = words.first() else fail Rejection.unknown
  arguments = words[1..]
  match verb.upper_ascii() {
    "USE" => match arguments {
      [circuit] => :use(name(circuit), none)
      [circuit, token] => :use(name(circuit), token)
      else => fail Rejection.arguments
    }
    "QUIT" => without_arguments(arguments, Request.quit)
    other => :command(parse_command(other, arguments))
  }
}

fn parse_command(verb: Str, arguments: [Str]) -> Command {
  match verb {
    "SETTINGS" => {
      [best, days] = arguments else fail Rejection.arguments
      :settings(Settings {
        best: BestCount.of(number(best)) else fail Rejection.bad_number,
        days: PeriodDays.of(number(days)) else fail Rejection.bad_number,
      })
    }
    "INFO" => without_arguments(arguments, Command.info)
    else => fail Rejection.unknown
  }
}

fn without_arguments<T: Copy>(arguments: [Str], take parsed: T) -> T {
  if not arguments.is_empty() { fail Rejection.arguments }
  parsed
}

fn name(word: Str) -> Name { Name.of(word) else fail Rejection.bad_name }

fn number(word: Str) -> Int { word.parse_digits(10) else fail Rejection.bad_number }
