// The changes that an official can make in a transaction.
import ./names { Name }
import ./rankings
import ./rejection { Rejection }
import ./roster { Card, Finish, Held, Pair, Roster }
import ./scoring { Result, Scale, Settings }
import ./state { Circuit, Details, Player, State, Tournament }

// Each circuit's quotas.
const max_grades = 1_000
const max_players = 50_000
const max_tournaments = 5_000

pub type Update =
  | set_settings(Settings)
  | add_grade(name: Name, scale: Scale)
  | add_players(List<Name>)
  | add_tournament(name: Name, details: Details)
  | at_tournament(name: Name, update: TournamentUpdate)

pub type TournamentUpdate =
  | enter(Pair)
  | withdraw(Pair)
  | replace(leaving: Name, joining: Name)
  | finish(Finish)
  | correct(Finish)
  | void(Pair)
  | amend(Details)
  | hold(Held)
  | grant(Card)
  | revoke(Pair)

// Whether it can change what a result that's already recorded is worth, or how places are given.
pub fn Update.is_correction(self) -> Bool {
  match self {
    :set_settings(_) | :at_tournament(_, :correct(_) | :void(_) | :amend(_)) => true
    :at_tournament(_, :hold(_) | :grant(_) | :revoke(_)) => true
    :add_grade(_, _) | :add_players(_) | :add_tournament(_, _) => false
    :at_tournament(_, :enter(_) | :withdraw(_) | :replace(_, _) | :finish(_)) => false
  }
}

pub fn Update.is_finish(self) -> Bool { self is :at_tournament(_, :finish(_)) }

// Whether it writes over a value that's saved now, but wasn't when its transaction began.
pub fn Update.overwrites_change(self, begun: State, saved: State, circuit: Name) -> Bool {
  match self {
    :set_settings(_) =>
      begun.circuits.get(circuit)?.settings != saved.circuits.get(circuit)?.settings
    :at_tournament(name, :amend(_)) => begun.tournaments.read((circuit, name), it => it.details)
      != saved.tournaments.read((circuit, name), it => it.details)
    :at_tournament(name, :hold(_)) => begun.tournaments.read((circuit, name), it => it.roster.held)
      != saved.tournaments.read((circuit, name), it => it.roster.held)
    else => false
  }
}

// Whether no grade's scale has changed, and each tournament that no update names is as it was, or
// is new and has no finishes. A preview relies on that.
pub spec fn account_for(before: State, after: State, circuit: Name, made: [Update]) -> Bool {
  every name: Name {
    (before.grades.row((circuit, name)) is none
        or after.grades.row((circuit, name)) == before.grades.row((circuit, name)))
      and (any update in made { update is :at_tournament(named, _) and named == name }
        or match before.tournaments.row((circuit, name)) {
          some(was) => after.tournaments.row((circuit, name)) == was
          none => (after.tournaments.row((circuit, name))?.roster.finishes.size else 0) == 0
        })
  }
}

// Whether the settings, and each tournament's details and holds, are as they were, apart from those
// that a SETTINGS, an AMEND or a HOLD is for.
spec fn keep_other_values(before: State, after: State, circuit: Name, made: [Update]) -> Bool {
  (any update in made { update is :set_settings(_) }
      or after.circuits.row(circuit)?.settings == before.circuits.row(circuit)?.settings)
    and every name: Name {
      if before.tournaments.row((circuit, name)) is some(was) {
        after.tournaments.row((circuit, name)) is some(now)
          and (now.details == was.details
            or any update in made { update is :at_tournament(named, :amend(_)) and named == name })
          and (now.roster.held == was.roster.held
            or any update in made { update is :at_tournament(named, :hold(_)) and named == name })
      }
    }
}

// If this fails, discard the state.
pub fn apply_all(edit state: State, circuit: Name, all: [Update]) {
  // No transaction publishes, reissues or alters a list.
  claim identical(state.issues, old state.issues)
  claim state.differs_only_in(old state, circuit)

  claim if succeeds {
    state.revision(circuit) == (old state).revision(circuit) + 1 or identical(state, old state)
  }

  claim account_for(old state, state, circuit, all)
  claim keep_other_values(old state, state, circuit, all)

  // It makes every update, and doesn't carry on past one that's refused.
  claim if succeeds { apply.calls.size == all.size and apply never failed }
  claim before apply(_, at, update) { at == circuit and all.get(apply.calls.size) == update }

  for update in all {
    invariant state.circuits.row(circuit) is not none or identical(state, old state)

    apply(edit state, circuit, update)
  }

  state.raise_revision(circuit)
}

// If this fails, discard the state, since part of the update may have been made.
pub fn apply(edit state: State, circuit: Name, update: Update) {
  claim identical(state.issues, old state.issues)
  claim state.differs_only_in(old state, circuit)

  claim state.revision(circuit) == (old state).revision(circuit)
  claim if succeeds { state.circuits.row(circuit) is not none }

  claim account_for(old state, state, circuit, [update])
  claim keep_other_values(old state, state, circuit, [update])

  // An update at a tournament is saved there, and nowhere else.
  claim if succeeds and update is :at_tournament(name, change) {
    state.tournaments.row((circuit, name)) == updated(old state, circuit, name, change)
      and state.tournaments.differs_only_at(old state.tournaments, (circuit, name))
      and identical(state, State { ..old state, tournaments: state.tournaments })
  }

  claim if update is :set_settings(settings) {
    succeeds and state.circuits.row(circuit)?.settings == settings
  }

  // What's added is saved as it was given.
  claim if succeeds {
    match update {
      :add_grade(name, scale) => state.grades.row((circuit, name)) == scale
      :add_players(players) => every player in players {
        state.players.row((circuit, player)) is not none
      }
      :add_tournament(name, details) => state.tournaments.row((circuit, name)) is some(added)
        and added.details == details
        and added.roster.entries.is_empty()
        and added.roster.finishes.is_empty()
        and added.roster.held == roster.nothing_held
      :set_settings(_) | :at_tournament(_, _) => true
    }
  }

  // Only a correction can take away a result, or change what it's worth or how results are counted.
  claim if not update.is_correction() {
    identical(state.circuits, old state.circuits) and every player: Name {
      every earned: Result {
        if rankings.is_earned(old state, circuit, player, earned) {
          rankings.is_earned(state, circuit, player, earned)
        }
      }
    }
  }

  // A replacement gives nobody a result either, so a substitute never inherits one.
  claim if update is :at_tournament(_, :replace(_, _)) {
    every player: Name {
      every earned: Result {
        rankings.is_earned(state, circuit, player, earned)
          == rankings.is_earned(old state, circuit, player, earned)
      }
    }
  }

  if update is not :set_settings(_) { _ = state.circuit(circuit) }

  match update {
    :set_settings(settings) =>
      state.circuits.put(circuit, Circuit { settings, revision: state.revision(circuit) })
    :add_grade(name, scale) => {
      if state.grades.has((circuit, name)) { fail Rejection.exists }
      if state.grades.count_under(circuit) >= max_grades { fail Rejection.full }
      state.grades.insert((circuit, name), scale)
    }
    :add_players(players) => for player in players {
      if state.players.has((circuit, player)) { fail Rejection.exists }
      if state.players.count_under(circuit) >= max_players { fail Rejection.full }
      state.players.insert((circuit, player), Player {})
    }
    :add_tournament(name, details) => {
      if state.tournaments.has((circuit, name)) { fail Rejection.exists }
      if state.tournaments.count_under(circuit) >= max_tournaments { fail Rejection.full }
      _ = state.scale(circuit, details.grade)
      state.tournaments.insert((circuit, name), Tournament { details, roster: Roster() })
    }
    :at_tournament(name, change) =>
      state.tournaments.put((circuit, name), updated(state, circuit, name, change))
  }
}

pub fn updated(state: State, circuit: Name, name: Name, update: TournamentUpdate) -> Tournament {
  claim if succeeds {
    state.tournaments.row((circuit, name)) is some(was)
      and result.details == if update is :amend(details) { details } else { was.details }
      and match update {
        :enter(pair) => result.roster.entries == was.roster.entries + [pair]
        :withdraw(pair) =>
          result.roster.entries == was.roster.entries.filter(entry => entry != pair)
        :replace(leaving, joining) => result.roster.has_entries_of(was.roster, leaving, joining)
        else => result.roster.entries == was.roster.entries
      }
      and result.roster.finishes == match update {
        :finish(finish) => was.roster.finishes + [finish]
        :correct(finish) =>
          was.roster.finishes.map(each => if each.pair == finish.pair { finish } else { each })
        :void(pair) => was.roster.finishes.filter(each => each.pair != pair)
        else => was.roster.finishes
      }
  }

  // Only these updates change the holds and the cards, so an amendment keeps both.
  claim if succeeds and state.tournaments.row((circuit, name)) is some(was) {
    result.roster.held == if update is :hold(held) { held } else { was.roster.held }
      and match update {
        :grant(card) => result.roster.cards == was.roster.cards + [card]
        :revoke(pair) | :withdraw(pair) =>
          result.roster.cards == was.roster.cards.filter(card => card.pair != pair)
        :replace(_, _) => result.roster.has_cards_of(was.roster)
        else => result.roster.cards == was.roster.cards
      }
  }

  var tournament = state.tournament(circuit, name)
  match update {
    :enter(pair) => {
      state.check_pair(circuit, pair)
      tournament.roster.enter(pair)
    }
    :withdraw(pair) => tournament.roster.withdraw(pair)
    :replace(leaving, joining) => {
      state.check_player(circuit, leaving)
      state.check_player(circuit, joining)
      tournament.roster.replace(leaving, joining)
    }
    :finish(finish) => {
      state.check_pair(circuit, finish.pair)
      tournament.roster.record(finish)
    }
    :correct(finish) => tournament.roster.correct(finish)
    :void(pair) => tournament.roster.void(pair)
    :amend(details) => {
      _ = state.scale(circuit, details.grade)
      if not details.draw.can_hold(tournament.roster.held) { fail Rejection.bad_hold }
      tournament.details = details
    }
    :hold(held) => {
      if not tournament.details.draw.can_hold(held) { fail Rejection.bad_hold }
      tournament.roster.hold(held)
    }
    :grant(card) => tournament.roster.grant(card)
    :revoke(pair) => tournament.roster.revoke(pair)
  }

  tournament
}
