// Parses a line into a request. README.md lists the commands.
import time { Date }
import ./entry_list { Draw, DrawSize, Section }
import ./issues { IssueNumber, Reason }
import ./names { Name }
import ./paging { Page, PageSize }
import ./rejection { Rejection }
import ./roster { Card, CardSection, Finish, Held, HeldCount, Pair }
import ./scoring { BestCount, PeriodDays, Place, Points, Scale, Settings, Step }
import ./state { Details }
import ./trial { Experiment }
import ./updates { TournamentUpdate, Update }

pub type Request =
  | blank
  | use(circuit: Name, token: Text?)
  | quit
  | command(Command)
  | malformed(Intent, Rejection)

// What a line set out to do, whether or not it's well formed. The session acts on this even if the
// line is refused.
pub type Intent = open | commit | other

pub fn Request.intent(self) -> Intent {
  match self {
    :command(:open(_)) => :open
    :command(:commit) => :commit
    :malformed(intent, _) => intent
    :blank | :use(_, _) | :quit | :command(_) => :other
  }
}

// What a session can do once it has chosen a circuit.
pub type Command =
  | query(Query)
  | open(Target)
  | ask(Question)
  | experiment(Experiment)
  | begin
  | update(Update)
  | preview
  | commit
  | rollback
  | publish(tournament: Name)
  | reissue(tournament: Name, replaced: IssueNumber, reason: Reason)

// These read what has been saved.
pub type Query =
  | info
  | tournaments
  | finishes(tournament: Name)
  | wild_cards(tournament: Name)
  | changes(tournament: Name)

pub type Target = date(Date) | tournament(Name) | issue(tournament: Name, number: IssueNumber?)

// These read what the session has open.
pub type Question =
  | rankings(Page)
  | list(section: Section, page: Page)
  | points(player: Name)
  | pair(Pair)

pub fn parse(line: [u8]) -> Request {
  if line.trim().is_empty() { return :blank }

  text = line.utf8() else return :malformed(:other, :unknown)
  words = text.words().list()
  first_word = words.first() else return :malformed(:other, :unknown)
  verb = first_word.upper_ascii()
  parse_request(verb, words[1..]) catch Rejection(reason) { :malformed(intent_of(verb), reason) }
}

table intent_of(verb: Str) -> Intent {
  "DATE" or "OPEN" or "ISSUE" => :open
  "COMMIT"                    => :commit
  else                        => :other
}

fn parse_request(verb: Str, arguments: [Str]) -> Request {
  match verb {
    "USE" => match arguments {
      [circuit] if Name.of(circuit) is some(valid) => :use(valid, none)
      [circuit, token] if Name.of(circuit) is some(valid) => :use(valid, token)
      else => fail Rejection.bad_use
    }
    "QUIT" => without_arguments(arguments, Request.quit)
    else => :command(parse_command(verb, arguments))
  }
}

fn parse_command(verb: Str, arguments: [Str]) -> Command {
  match verb {
    "INFO" => without_arguments(arguments, Command.query(:info))
    "TOURNAMENTS" => without_arguments(arguments, Command.query(:tournaments))
    "FINISHES" => :query(:finishes(only_name(arguments)))
    "WILDCARDS" => :query(:wild_cards(only_name(arguments)))
    "CHANGES" => :query(:changes(only_name(arguments)))
    "DATE" => :open(:date(only_date(arguments)))
    "OPEN" => :open(:tournament(only_name(arguments)))
    "ISSUE" => match arguments {
      [tournament] => :open(:issue(name(tournament), none))
      [tournament, issue] => :open(:issue(name(tournament), issue_number(issue)))
      else => fail Rejection.arguments
    }
    "RANKINGS" => :ask(:rankings(page(arguments)))
    "LIST" => {
      word = arguments.first() else fail Rejection.arguments
      section = Section.from_name(word.lower_ascii()) else fail Rejection.arguments
      :ask(:list(section, page(arguments[1..])))
    }
    "POINTS" => :ask(:points(only_name(arguments)))
    "PAIR" => :ask(:pair(pair(arguments)))
    "TRY" => :experiment(:try_pair(pair(arguments)))
    "DROP" => :experiment(:drop_pair(pair(arguments)))
    "RESET" => without_arguments(arguments, Command.experiment(:reset))
    "BEGIN" => without_arguments(arguments, Command.begin)
    "PREVIEW" => without_arguments(arguments, Command.preview)
    "COMMIT" => without_arguments(arguments, Command.commit)
    "ROLLBACK" => without_arguments(arguments, Command.rollback)
    "PUBLISH" => :publish(only_name(arguments))
    "REISSUE" => {
      [tournament, replaced, _, ..] = arguments else fail Rejection.arguments
      reason = Reason.of(arguments[2..].join(" ")) else fail Rejection.bad_reason
      :reissue(name(tournament), issue_number(replaced), reason)
    }
    else => :update(parse_update(verb, arguments))
  }
}

fn parse_update(verb: Str, arguments: [Str]) -> Update {
  match verb {
    "SETTINGS" => {
      [best, days] = arguments else fail Rejection.arguments
      :set_settings(Settings {
        best: BestCount.of(number(best)) else fail Rejection.bad_number,
        days: PeriodDays.of(number(days)) else fail Rejection.bad_number,
      })
    }
    "GRADE" => {
      [grade, _, ..] = arguments else fail Rejection.arguments
      :add_grade(name(grade), scale(arguments[1..]))
    }
    "PLAYER" => {
      if arguments.is_empty() { fail Rejection.arguments }
      :add_players(arguments.map(player => name(player)))
    }
    "TOURNAMENT" => {
      [tournament, ..] = arguments else fail Rejection.arguments
      :add_tournament(name(tournament), details(arguments[1..]))
    }
    "ENTER" => at_tournament(arguments, rest => :enter(pair(rest)))
    "WITHDRAW" => at_tournament(arguments, rest => :withdraw(pair(rest)))
    "REPLACE" => at_tournament(arguments, replacement)
    "FINISH" => at_tournament(arguments, rest => :finish(finish(rest)))
    "CORRECT" => at_tournament(arguments, rest => :correct(finish(rest)))
    "VOID" => at_tournament(arguments, rest => :void(pair(rest)))
    "AMEND" => at_tournament(arguments, rest => :amend(details(rest)))
    "HOLD" => at_tournament(arguments, rest => :hold(held(rest)))
    "GRANT" => at_tournament(arguments, rest => :grant(card(rest)))
    "REVOKE" => at_tournament(arguments, rest => :revoke(pair(rest)))
    else => fail Rejection.unknown
  }
}

fn at_tournament(
  arguments: [Str],
  parse_rest: fn([Str]) -> TournamentUpdate fails Rejection,
) -> Update {
  tournament = arguments.first() else fail Rejection.arguments
  :at_tournament(name(tournament), parse_rest(arguments[1..]))
}

// ## Arguments

fn without_arguments<T: Copy>(arguments: [Str], take parsed: T) -> T {
  if not arguments.is_empty() { fail Rejection.arguments }
  parsed
}

fn name(word: Str) -> Name { Name.of(word) else fail Rejection.bad_name }

fn number(word: Str) -> Int { word.parse_digits(10) else fail Rejection.bad_number }

fn issue_number(word: Str) -> IssueNumber {
  IssueNumber.of(number(word)) else fail Rejection.bad_number
}

fn place(word: Str) -> Place { Place.of(number(word)) else fail Rejection.bad_number }

// Each word is place:points.
fn scale(words: [Str]) -> Scale {
  steps = words.map(word => {
    (first_place, rest) = word.cut(':')
    points = Points.of(number(rest else fail Rejection.bad_scale)) else fail Rejection.bad_number
    Step { place: place(first_place), points }
  })

  if not scoring.is_scale(steps) { fail Rejection.bad_scale }
  Scale { steps }
}

fn date(word: Str) -> Date { Date.parse(word) else fail Rejection.bad_date }

fn only_date(words: [Str]) -> Date {
  [word] = words else fail Rejection.arguments
  date(word)
}

fn only_name(words: [Str]) -> Name {
  [word] = words else fail Rejection.arguments
  name(word)
}

fn pair(words: [Str]) -> Pair {
  [one, other] = words else fail Rejection.arguments
  Pair(name(one), name(other))
}

fn replacement(words: [Str]) -> TournamentUpdate {
  [one, other] = words else fail Rejection.arguments
  (leaving, joining) = (name(one), name(other))
  if leaving == joining { fail Rejection.same_player }
  :replace(leaving, joining)
}

fn finish(words: [Str]) -> Finish {
  [_, _, finished] = words else fail Rejection.arguments
  Finish { pair: pair(words[..2]), place: place(finished) }
}

fn details(words: [Str]) -> Details {
  [grade, closes, ends, main, qualifying] = words else fail Rejection.arguments
  (deadline, last_day) = (date(closes), date(ends))
  if deadline >= last_day { fail Rejection.bad_deadline }
  draw = Draw {
    main: DrawSize.of(number(main)) else fail Rejection.bad_number,
    qualifying: DrawSize.of(number(qualifying)) else fail Rejection.bad_number,
  }

  Details { grade: name(grade), deadline, last_day, draw }
}

fn held(words: [Str]) -> Held {
  [main, qualifying] = words else fail Rejection.arguments
  Held {
    main: HeldCount.of(number(main)) else fail Rejection.bad_number,
    qualifying: HeldCount.of(number(qualifying)) else fail Rejection.bad_number,
  }
}

fn card(words: [Str]) -> Card {
  [_, _, word] = words else fail Rejection.arguments
  section = CardSection.from_name(word.lower_ascii()) else fail Rejection.arguments
  Card { pair: pair(words[..2]), section }
}

fn page(words: [Str]) -> Page {
  if words.size > 2 { fail Rejection.arguments }
  var asked = Page {}
  if words.get(0) is some(skip) {
    asked.skip = Size.of(number(skip)) else fail Rejection.bad_number
  }

  if words.get(1) is some(size) {
    asked.size = PageSize.of(number(size)) else fail Rejection.bad_number
  }

  asked
}
