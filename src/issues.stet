// The published entry lists. Each issue is kept for good, with the results that were counted for
// it. The table is private, so only `publish` and `reissue` can change which issue is in force.
import time { Date }
import server/store
import ./entry_list { EntryList }
import ./names { Name }
import ./rejection { Rejection }

const max_issues_per_tournament = 1_000

pub type Reason = Text where 1 <= it.size <= 200 and not it.chars.any(c => c.is_unsafe_to_print())

// A tournament's issues are numbered from 1.
pub type IssueNumber = Int where 1 <= it <= max_issues_per_tournament

// The first issue has no reason.
pub data Issue { deadline: Date, list: EntryList, issued_at: Moment, reason: Reason? }

// A key is (circuit, tournament, number).
pub type Issues { rows: store.Table<(Name, Name, Int), Issue> = store.Table() }

pub Issues is store.Tables

pub fn Issues.new() -> Issues { Issues {} }

// Claims use these two in place of `count` and `in_force`.
pub spec fn Issues.latest_number(self, circuit: Name, tournament: Name) -> Int {
  @rows.count_in(:under((circuit, tournament)))
}

pub spec fn Issues.latest(self, circuit: Name, tournament: Name) -> Issue? {
  number = @latest_number(circuit, tournament)
  if number <= Int.max_value() { @rows.row((circuit, tournament, number)) } else { none }
}

// This is also the number of the issue that's in force, if there is one.
pub fn Issues.count(self, circuit: Name, tournament: Name) -> Int {
  claim result == @latest_number(circuit, tournament)

  @rows.count_under((circuit, tournament))
}

pub fn Issues.get(self, circuit: Name, tournament: Name, number: Int) -> Issue? {
  @rows.get((circuit, tournament, number))
}

pub fn Issues.in_force(self, circuit: Name, tournament: Name) -> Issue? {
  claim result == @latest(circuit, tournament)

  @get(circuit, tournament, @count(circuit, tournament))
}

// Whether the circuit has published any list.
pub fn Issues.has_any(self, circuit: Name) -> Bool {
  claim result or every tournament: Name { @latest_number(circuit, tournament) == 0 }

  @rows.count_under(circuit) > 0
}

// Whether this issue is now in force, under the next number, and no other tournament's has changed.
pub spec fn Issues.follows(
  self,
  before: Issues,
  circuit: Name,
  tournament: Name,
  issue: Issue,
) -> Bool {
  @latest(circuit, tournament) == issue
    and @latest_number(circuit, tournament) == before.latest_number(circuit, tournament) + 1
    and @rows.differs_only_at(
      before.rows,
      (circuit, tournament, @latest_number(circuit, tournament)),
    )
    and every other: (Name, Name) {
      if other != (circuit, tournament) {
        @latest(other.0, other.1) == before.latest(other.0, other.1)
      }
    }
}

pub fn Issues.publish(edit self, circuit: Name, tournament: Name, take issue: Issue) {
  // Publishing again can't replace a list.
  claim succeeds == (old @latest_number(circuit, tournament) == 0)
  claim if succeeds { @follows(old self, circuit, tournament, old issue) }
  claim if fails { identical(self, old self) }

  if @count(circuit, tournament) > 0 { fail Rejection.published }
  @rows.insert((circuit, tournament, 1), issue)
}

// The caller names the issue to replace, so a repeated request doesn't reissue twice.
pub fn Issues.reissue(
  edit self,
  circuit: Name,
  tournament: Name,
  replaced: IssueNumber,
  take issue: Issue,
) {
  claim succeeds
    == (old @latest_number(circuit, tournament) == replaced
      and replaced < max_issues_per_tournament)
  claim if succeeds { @follows(old self, circuit, tournament, old issue) }
  claim if fails { identical(self, old self) }

  latest = @count(circuit, tournament)
  if latest == 0 { fail Rejection.no_issue }
  if latest != replaced { fail Rejection.not_latest }
  if latest == max_issues_per_tournament { fail Rejection.full }
  @rows.insert((circuit, tournament, latest + 1), issue)
}

// Whether every issue in `before` is still here, as it was.
pub fn Issues.keeps_all_of(self, before: Issues) -> Bool {
  @rows.all_old_rows(before.rows, _ => false)
}

// Whether `rule` is true of each circuit whose issues aren't as they were in `before`.
pub inline fn Issues.all_changed_circuits(self, before: Issues, rule: fn(Name) -> Bool) -> Bool {
  @rows.all_changes(before.rows, (key, _, _) => rule(key.0))
}
