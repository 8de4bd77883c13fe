// Parses a line into a request. README.md lists the commands.
import ./names { Name }
import ./rejection { Rejection }
import ./scoring { BestCount, PeriodDays, Place, Points, Scale, Settings, Step }
import ./updates { Update }

pub type Request = use(circuit: Name, token: Text?) | quit | command(Command)

// What a session can do once it has chosen a circuit.
pub type Command = info | begin | update(Update) | commit | rollback

pub fn parse(line: [u8]) -> Request {
  text = line.utf8() else fail Rejection.unknown
  words = text.words().list()
  verb = words.first() else fail Rejection.unknown
  arguments = words[1..]
  match verb.upper_ascii() {
    "USE" => match arguments {
      [circuit] => :use(name(circuit), none)
      [circuit, token] => :use(name(circuit), token)
      else => fail Rejection.arguments
    }
    "QUIT" => without_arguments(arguments, Request.quit)
    other => :command(parse_command(other, arguments))
  }
}

fn parse_command(verb: Str, arguments: [Str]) -> Command {
  match verb {
    "INFO" => without_arguments(arguments, Command.info)
    "BEGIN" => without_arguments(arguments, Command.begin)
    "COMMIT" => without_arguments(arguments, Command.commit)
    "ROLLBACK" => without_arguments(arguments, Command.rollback)
    else => :update(parse_update(verb, arguments))
  }
}

fn parse_update(verb: Str, arguments: [Str]) -> Update {
  match verb {
    "SETTINGS" => {
      [best, days] = arguments else fail Rejection.arguments
      :set_settings(Settings {
        best: BestCount.of(number(best)) else fail Rejection.bad_number,
        days: PeriodDays.of(number(days)) else fail Rejection.bad_number,
      })
    }
    "GRADE" => {
      [grade, _, ..] = arguments else fail Rejection.arguments
      :add_grade(name(grade), scale(arguments[1..]))
    }
    "PLAYER" => {
      if arguments.is_empty() { fail Rejection.arguments }
      :add_players(arguments.map(player => name(player)))
    }
    else => fail Rejection.unknown
  }
}

// ## Arguments

fn without_arguments<T: Copy>(arguments: [Str], take parsed: T) -> T {
  if not arguments.is_empty() { fail Rejection.arguments }
  parsed
}

fn name(word: Str) -> Name { Name.of(word) else fail Rejection.bad_name }

fn number(word: Str) -> Int { word.parse_digits(10) else fail Rejection.bad_number }

fn place(word: Str) -> Place { Place.of(number(word)) else fail Rejection.bad_number }

// Each word is place:points.
fn scale(words: [Str]) -> Scale {
  steps = words.map(word => {
    (first_place, rest) = word.cut(':')
    points = Points.of(number(rest else fail Rejection.bad_scale)) else fail Rejection.bad_number
    Step { place: place(first_place), points }
  })

  if not scoring.is_scale(steps) { fail Rejection.bad_scale }
  Scale { steps }
}
