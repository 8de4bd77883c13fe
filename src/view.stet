// What a session has open, and the questions that it can ask about that. These functions use no
// port but `tasks`, so a view can't see later commits, and a trial can't be saved or shared.
import tasks
import ./entry_list { Entrant, EntryList }
import ./names { Name }
import ./protocol { Question, Target }
import ./rejection { Rejection }
import ./replies
import ./scoring { Standing }
import ./snapshot { Snapshot }
import ./state { State }
import ./trial { Experiment, Trial }

pub type View = date(Snapshot) | tournament(Trial) | published(EntryList)

// Returns the view and the reply.
pub fn open(saved: Frozen<State>, circuit: Name, target: Target) -> (View, Text) uses tasks {
  // Unless it names an earlier issue, a client gets the published list that's in force.
  claim if succeeds and target is :issue(name, none) {
    result.0 is :published(list) and saved.issues.latest(circuit, name)?.list == list
  }

  match target {
    :date(date) => (:date(Snapshot(saved, circuit, date)), "OK date={date}")
    :tournament(name) => {
      opened = trial.open(saved, circuit, name)
      reply = replies.list_heading(opened.snapshot.date, opened.list)
      (:tournament(opened), reply)
    }
    :issue(name, asked) => {
      number = asked else saved.issues.count(circuit, name)
      issue = saved.issues.get(circuit, name, number) else fail Rejection.no_issue
      (:published(issue.list), replies.issue_heading(number, issue))
    }
  }
}

// Returns the reply.
pub fn View.answer(edit self, question: Question) -> Text uses tasks {
  match question {
    :rankings(page) => {
      edit snapshot = @snapshot() else fail Rejection.no_snapshot
      snapshot.read_rankings(ranked => replies.rankings_page(ranked, page))
    }
    :list(section, page) => replies.list_page(@list() else fail Rejection.no_list, section, page)
    :points(player) => replies.player_points(@standing(player))
    :pair(pair) => {
      entrant = Entrant { pair, first: @standing(pair.first), second: @standing(pair.second) }
      replies.pair_points(entrant, @list())
    }
  }
}

// Returns the reply.
pub fn View.run(edit self, experiment: Experiment) -> Text uses tasks {
  match edit self {
    :date(_) | :published(_) => fail Rejection.no_trial
    :tournament(trial) => replies.crossings(trial.run(experiment))
  }
}

// Whether RANKINGS would have to rank every player, and keep the result.
pub fn View.is_unranked(self) -> Bool { @snapshot()?.is_unranked() else false }

fn View.snapshot(self) -> edit Snapshot? {
  match edit self {
    :date(snapshot) => snapshot
    :tournament(trial) => trial.snapshot
    :published(_) => none
  }
}

fn View.list(self) -> read EntryList? {
  match self {
    :date(_) => none
    :tournament(trial) => trial.list
    :published(list) => list
  }
}

fn View.standing(self, player: Name) -> Standing {
  if @snapshot() is some(snapshot) { return snapshot.standing(player) }
  @list()?.standing(player) else fail Rejection.not_listed
}
