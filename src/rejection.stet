// Why a request was refused. The client gets "ERR", the case's name and its message. talk.stet
// words the four refusals that come from the store and the listener, and README.md lists them all.
pub table Rejection | message: Str {
  unknown           | "that isn't a command"
  arguments         | "that command takes other arguments"
  bad_name          | "a name has 1 to 40 of a-z, 0-9 and -"
  bad_number        | "a number is malformed or out of range"
  denied            | "that token isn't for this circuit"
  try_later         | "nothing was done, so try again later"
  no_session        | "choose a circuit with USE first"
  not_official      | "only this circuit's officials may do that"
  no_circuit        | "that circuit has no settings yet"
  no_entry          | "that pair isn't entered"
  no_finish         | "that pair has no finish there"
  same_player       | "a pair is two different players"
  taken             | "one of them has another partner at that tournament"
  exists            | "that has been recorded already"
  full              | "there's no room for another"
  bad_scale         | "a scale starts at place 1, and a later place never earns more"
  no_transaction    | "that needs a transaction, so BEGIN one"
  in_transaction    | "COMMIT or ROLLBACK first"
  aborted           | "an earlier request was refused, so this transaction saves nothing"
  bad_date          | "a date is written as 2027-01-31"
  bad_deadline      | "the deadline has to be before the last day"
  no_grade          | "there's no such grade"
  no_player         | "there's no such player"
  no_tournament     | "there's no such tournament"
  no_view           | "OPEN a tournament, a DATE or an ISSUE first"
  no_list           | "that needs an entry list, so OPEN a tournament"
  no_trial          | "that needs a trial, so OPEN a tournament"
  bad_reason        | "a reason is 1 to 200 bytes of printable text"
  no_issue          | "no such list has been published"
  not_listed        | "that player isn't on this list"
  published         | "that list is published, so only REISSUE can change it"
  not_latest        | "that isn't the latest issue"
  no_snapshot       | "a published list has no rankings, so OPEN a tournament or a DATE"
  stale             | "the last preview is out of date, so PREVIEW and then COMMIT again"
  bad_use           | "USE takes a circuit's name, and an official's token"
  bad_hold          | "a section can't hold more places than it has, or fewer than its cards"
  no_card           | "that pair has no wild card there"
  commit_failed     | "a COMMIT was refused, so check what's saved and send USE again"
  conflict          | "it would overwrite a change that was saved since BEGIN, so nothing was saved"
}
