# Beach Pair Entry Rankings

This is a TCP server that decides which pairs get into a beach volleyball tournament. Players change
partners, so each carries their own ranking points, and pairs are listed by the sum of the two. Officials
record results and publish the lists, and see who would gain or lose a place before they correct an old
result. Anyone can read the rankings and the lists, and try out new partnerships in private.

## The sport's terms
- A **circuit** is a series of tournaments with its own players, rules and rankings. Its **officials** sign in
  with a token, and can change it. Everyone else is a **visitor**.
- A **finish** is the place that a pair took at a tournament. The tournament's **grade** has a **scale** of
  points for each place, and both players earn those points as a **result**, dated by the tournament's last day.
- A player's **counted results** are their best few within a rolling period, such as the best four of the last
  365 days. A pair's points are the sum of its two players' counted results.
- An **entry** is a pair's request to play. A tournament's **entry list** ranks its entries by their points on
  the day of its **deadline**, and a tie goes to the earlier entry.
- The list has three **sections**. The best pairs go straight into the **main draw**, the next play a
  **qualifying** round for a way in, and the rest are **reserves**. A **cutoff** is the line between two sections.
- A **wild card** gives a pair a place in a section whatever its points. Officials **hold** places for these.
- An **issue** is a published copy of a list. It never changes, but a **reissue** can follow it with a new one.

## Running it
Build the server, and start it with a token for an official of the circuit `tour`:

    stet build
    TOKENS=tour:change-this-secret-token tmp/main --listen 127.0.0.1:7300

Then connect with any line-based client, such as `nc 127.0.0.1 7300`, and type the lines that are marked `>`,
without the mark. This session records a tournament at Doha, and publishes the list for one at Rome. It then tries
a new partnership, corrects a result, and reissues the list.

    > USE tour change-this-secret-token
    OK
    > BEGIN
    OK
    > SETTINGS 4 365
    OK total=0
    > GRADE open 1:100 2:80 3:60 5:40
    OK
    > PLAYER ana bea cat dee
    OK
    > TOURNAMENT doha open 2026-02-10 2026-03-01 16 8
    OK
    > FINISH doha ana bea 1
    OK
    > FINISH doha cat dee 2
    OK
    > TOURNAMENT rome open 2026-06-10 2026-07-01 1 1
    OK
    > ENTER rome ana bea
    OK
    > ENTER rome cat dee
    OK
    > COMMIT
    OK
    > PUBLISH rome
    OK issue=1
    > OPEN rome
    OK date=2026-06-10 main=1 qualifying=1 reserve=0
    > LIST main
    * 1 ana bea 200
    OK total=1
    > TRY ana cat
    * ana cat out main
    * ana bea main out
    * cat dee qualifying out
    OK total=3
    > PAIR ana cat
    * ana doha 2026-03-01 bea 1 100
    * cat doha 2026-03-01 dee 2 80
    OK points=180 position=1 section=main
    > BEGIN
    OK
    > CORRECT doha ana bea 3
    * rome cat dee qualifying main qualifying
    * rome ana bea main qualifying main
    OK total=2
    > COMMIT
    OK
    > REISSUE rome 1 Doha's result was corrected
    OK issue=2

`TOKENS` is a comma-separated list of `circuit:token`, with one for each official. Use random tokens. A token
can't have a space: the server starts with one, but signing in with it gets `ERR bad_use`. If a circuit's name
there isn't valid, the server exits with code 2. The protocol isn't encrypted, so tunnel it over any network
that you don't trust.

The data is kept in the folder that `DATA` names, or in ./data. Data from earlier builds still opens, but a build
from before wild cards won't start on data that uses them.

## The protocol
A request is one line of words. A reply is any number of rows that start with `* `, and then either
`OK …` or `ERR code message`. A name has 1 to 40 of `a-z`, `0-9` and `-`. A pair is two players'
names, in either order. A section is `main`, `qualifying` or `reserve`, or `out` for a pair that isn't listed.
Dates are only data, and no clock closes entries. So an official can record a late entry or withdrawal,
load past seasons, and publish before the deadline.

Begin with `USE circuit`, or as an official with `USE circuit token`. It drops whatever the session
had open, including a transaction. `QUIT` closes the connection.

### Reading, for anyone
| Request | Each row |
|-|-|
| `INFO` | a grade and its scale. The settings follow `OK` |
| `TOURNAMENTS` | name, grade, deadline, last day, sizes of the main draw and of qualifying, issues so far |
| `FINISHES tournament` | place, pair, each player's points |
| `WILDCARDS tournament` | a pair with a card, in order of entry, and the card's section. The places held follow `OK` |
| `CHANGES tournament` | a pair that a reissue would move, from, to. `differs=yes` means that a reissue would change something, if only points, a `wild` mark or `held=` |

The other questions are about the one thing that the session has open. Later commits don't change it.
If a request to open another is refused, nothing is left open.

| Request | Opens |
|-|-|
| `DATE yyyy-mm-dd` | a snapshot of the rankings on that day |
| `OPEN tournament` | a snapshot at its deadline, with a private copy of its entries |
| `ISSUE tournament [number]` | its published list, or an earlier issue, with the results that were counted for it |

| Request | Each row |
|-|-|
| `RANKINGS [skip [count]]` | rank, player, points |
| `LIST section [skip [count]]` | position, pair, points, and `wild` for a wild pair |
| `POINTS player`, `PAIR pair` | a counted result: player, tournament, date, partner, place, points |
| `TRY pair`, `DROP pair`, `RESET` | a pair that this moves, from, to |

A page has 50 rows unless you ask for up to 1,000, and `next=` says how many to skip for the next one.
`TRY` enters a pair in the private copy, in place of any that its players were in. `DROP` takes one
out, and `RESET` undoes them all.

### Updates, for officials
These go between `BEGIN` and `COMMIT` or `ROLLBACK`. Any refused request aborts the transaction, so
that a script can't save all but its bad line. A commit is confirmed once it's on disk.

| Request | Meaning |
|-|-|
| `SETTINGS best days` † | Count each player's `best` results of the last `days` days. This applies to every date, though published lists keep what they had. A new circuit starts with it |
| `GRADE name place:points…` | Each player earns these points for that place, and for those after it up to the next step |
| `PLAYER name…` | Register players |
| `TOURNAMENT name grade deadline last-day main qualifying` | Add a tournament, with its numbers of pairs |
| `AMEND name grade deadline last-day main qualifying` † | Change one |
| `ENTER tournament pair`, `WITHDRAW tournament pair` | Change its entries |
| `REPLACE tournament leaving joining` | Put a substitute in place of one player of an entered pair |
| `FINISH tournament pair place` | Record a finish |
| `CORRECT tournament pair place` †, `VOID tournament pair` † | Change or remove one |
| `HOLD tournament main qualifying` † | Set how many of each section's places are for wild cards. Both start at 0 |
| `GRANT tournament pair section` †, `REVOKE tournament pair` † | Give an entered pair a card for `main` or `qualifying`, or take it back |
| `PREVIEW` | List every pair that the transaction would take across a cutoff, at any tournament |

### Previews and commits
The updates marked † are corrections, and reply with a preview. A preview compares every tournament's list,
even one that has been played, as it would be derived without the transaction and with it. Each row gives a
tournament, a pair, the sections that it moves from and to, and its section on the published list, or `unpublished`.

If a transaction with a correction would no longer do what was last shown, `COMMIT` replies `ERR stale` and leaves
it open. Send `PREVIEW`, and commit again. The same happens if the circuit changes, or one of its lists is published
or reissued, while the commit is being checked. A preview needn't be acknowledged, so a script can commit without
reading it.

`FINISH` replies just `OK`, but its transaction needs a preview too if, at the commit, the whole
transaction's preview has a row at a tournament with a published list. Unless that preview is the last
one that it was sent, `COMMIT` replies `ERR stale` in the same way. If the circuit changes while a commit with
no correction is being checked, it's checked again on the new data.

`COMMIT` replies `ERR conflict` if an `AMEND`, `HOLD` or `SETTINGS` would overwrite any saved value that differs
from what it was at `BEGIN`, even with that very value. Each of them writes all the values on its line. A conflict
saves nothing, and ends the transaction. `PREVIEW` neither reports nor clears it. It comes after the updates' own
refusals, and before `stale`.

### Publishing
Outside a transaction, `PUBLISH tournament` saves its list as issue 1, and `REISSUE tournament number reason…`
follows that issue with the next. Both go by the saved data as it is then, whatever the official last looked at.

Once a `COMMIT` gets any `ERR` but `stale`, even for being malformed or having no transaction, those two get
`ERR commit_failed` on that connection. Only `USE` lifts this, and a later good commit doesn't. A malformed
request, `in_transaction` and `not_official` are reported first.

### Replacements
After `REPLACE`, the new pair is the same entry. It keeps the old one's order of entry and its card, but has
its own two players' points, so it may land in another section. It works at a full tournament, and after
publication, though the published list waits for a reissue. Either player can be replaced, any number of times,
and whoever left may enter again. It goes by the pair that the leaving player is in at the commit, even if another
official has changed their partner since it was sent.

A preview follows the entry. If its final pair wasn't listed before the transaction, that's compared with the
pair that the entry had then. The row names the final pair, and ends with that pair's own published section.
`REPLACE` alone needs no preview. `CHANGES` treats it as one pair leaving and another joining.
A pair that withdraws, enters again and then takes a substitute has no row, since it's a new entry.

It's refused with `same_player` for the same name twice, then `no_tournament`, `no_player`, and `no_entry` if
the leaving player isn't entered there. After those it gets `same_player` if the substitute is that player's
partner, and `taken` if the substitute has another entry or a finish there, or the old pair has a finish there.
To change a pair that has finished, void its finish first.

### Wild cards
A held place stays empty until it's granted, or released by `HOLD`. The other places are filled in the
main draw and then in qualifying: first with that section's card holders who aren't yet placed, and then
with the best remaining pairs. So a pair with a qualifying card can reach the main draw on points. It
keeps the card, and its qualifying place goes to the next pair. Each section is in order of points and
then of entry, and an empty place has no row or position.

A pair is wild if it holds a card for the section that it's in, needed or not. Its `PAIR` reply then ends
in `wild=yes`. While held places are ungranted, `OPEN` and `ISSUE` give their number as `held=N`. An issue
keeps the marks and empty places that it was published with.

`GRANT` is refused with `no_entry`, then `exists` if the pair has a card there, and then `full` if the
section has no ungranted held place. `REVOKE` is refused with `no_card`. `AMEND` keeps holds and cards, and
it or `HOLD` gets `ERR bad_hold` if a section would hold more places than it has, or fewer than its cards.

A card belongs to one entry. A pair that withdraws loses it for good, and its place is ungranted again. A
trial starts with the saved holds and cards, and a pair that it takes out loses its card until `RESET`.

## Refusals
A refusal has one of these codes, and then a message that explains it.

| What went wrong | Codes |
|-|-|
| The line is malformed. | `unknown`, `too_long`, `arguments`, `bad_use`, `bad_name`, `bad_number`, `bad_date`, `bad_deadline`, `bad_scale`, `bad_reason` |
| The client hasn't chosen a circuit, or isn't its official. | `no_session`, `denied`, `not_official` |
| The session hasn't opened what the request needs. | `no_view`, `no_list`, `no_trial`, `no_snapshot` |
| The request names something that isn't there. | `no_circuit`, `no_grade`, `no_player`, `no_tournament`, `no_entry`, `no_finish`, `no_card`, `no_issue`, `not_listed` |
| The change would break a rule or a quota. | `exists`, `taken`, `same_player`, `bad_hold`, `full`, `published`, `not_latest` |
| A transaction is missing, is in the way or can't be saved. | `no_transaction`, `in_transaction`, `aborted`, `stale`, `conflict`, `commit_failed` |
| The server has no room just now. | `busy`, `try_later` |
| A write failed. | `not_saved`, `unconfirmed` |

After `ERR not_saved` nothing was saved. After `ERR unconfirmed` or no reply, a write may have been, so look before
you repeat it. The server hangs up after `unconfirmed`, `unknown`, `denied`, `bad_use`, `too_long` and `busy`.

## Limits
### Quotas
A circuit may have 50,000 players, 5,000 tournaments and 1,000 grades, and count up to 30 results over
3,660 days. A tournament may have 256 entries, 256 finishes and 1,000 issues. Places go up to 1,000
and points to 1,000,000. A line may have 4,096 bytes.

A transaction may have 10,000 updates, as long as the tournaments that it changes come to under 64 MB,
or about 1,000 full ones (900 if every pair has a card). A larger one may get `ERR not_saved`, so split it.

### Timeouts
A line that's unfinished after 30 s ends the connection and its transaction, with no message. So do 15 silent
minutes between lines. A snapshot or an issue stays open for four hours.

### Connections
As many connections fit as half of the memory limit (`STET_MEMORY`) holds at 4 MB each, if there are file
descriptors for them. At a circuit's quotas a client can hold 8 MB, or 13 MB with a reply unread.

Of the connections that fit, visitors may hold all but eight, counting all circuits together. Where fewer
than sixteen fit, they may hold half, rounded up. Officials may use any free place. A connection is a
visitor from its first line until it ends, except while it's signed in as an official. A line that would
make one visitor too many gets `ERR busy`, though a wrong token still gets `ERR denied`. On a full server,
connections that haven't finished a first line give way to newcomers within five seconds, and no others do.
A crowd can still slow everyone's answers.

An official who shares a public address with a crowd may still get `ERR busy`, since the server also limits each
address before it knows who is calling. Once three quarters of the places are taken, a public address may hold
only half of them, and the last eighth are for addresses that hold fewer than eight.

### Memory
So that officials can still save, a visitor's request gets `ERR try_later` once three fifths of the memory limit is in
use, and waits its turn as that comes near. A first `RANKINGS` of a snapshot is refused a little sooner. This never
applies to officials, or to `DATE`, `LIST`, `POINTS`, `PAIR` and later pages of rankings. If the data alone takes over
55% of the limit, visitors still share a quarter of what's left below 75%, and never less than 1/128 of the limit. With
about 190 MB of data in 512 MB, some 27 visitors at a time can hold the rankings of 48,000 players. These limits remain:
- Writes that add data get `ERR not_saved` once the data takes 75% of the limit, and a large request may be reset
  from about 70%. Keep it under half.
- The data includes old rows that an open snapshot still shows, and a snapshot isn't closed to make room. So visitors
  who open one between each of many large commits can still get writes refused, until they leave or four hours pass.
- Visitors keep what they already hold. A full crowd leaves officials about 15% of the limit, for their work and for
  new data. That was enough to change 1,000 tournaments at once in 512 MB. A write that needs more may be reset or refused.

Officials are trusted with the server's memory. Their quotas don't keep one circuit from filling it, since
an issue can take 3 MB, and an open transaction keeps up to two old versions of the data.

### Speed
Saving the largest transaction, or publishing a list whose players each have thousands of results, holds up other
writes for a few seconds. Committing a finish ranks each published list that it could count for. If the circuit
changes meanwhile, that's done again while other writes wait, which takes 13 s for 20 full lists whose players each
have 700 results.

A correction ranks, twice each, the lists that it could change, and keeps the last preview's rows for the others.
Those are its own tournament's, and any whose players' results it changes within the period, or all for a new `SETTINGS`.
It also pays, once, for any updates since the last preview that weren't corrections, and it looks through every
tournament's entries to find those lists. On ten seasons of 100 tournaments with 80 pairs each, a `HOLD` takes 6 ms,
a `CORRECT` 25 ms, an `AMEND` of a grade 40 ms and `SETTINGS` 2 s. So amending 300 tournaments takes 12 s, since a list
is ranked again for each amendment that reaches it, and the replies come to two million rows. `PREVIEW` and `COMMIT`
each rank every list that the whole transaction could change.

## What's proved
`stet prove` shows that these hold for every input. The numbers are those of the rules in NOTES.md.
- A pair's points are the sum of its players' counted results, and each of those is a real, recent finish (1, 2).
- Nobody is in two pairs at one tournament (3).
- A list has every entered pair, in order of points apart from wild cards, and a card always gets its section (4, 9).
- An issue is never changed or removed, and only `PUBLISH` and `REISSUE` add one (5).
- A correction is saved only if the preview that its official was last sent equals a fresh one (6).
- Only a circuit's officials change its data, and a trial is never saved or shared (7).
- A commit never overwrites settings, details or holds that differ from those that its transaction began with (12).

The proofs trust the store and the other libraries, and are about requests that finish without a panic. They don't
cover reading a request, choosing its refusal, or putting its reply together. The rest of this section says exactly
what they show, and "What's only tested" says where each one stops.

- **Counting (1).** Each counted result is one of that player's saved finishes at that circuit, is within the
  period, and is worth what its grade gives for its place. A better finish at one grade never earns less. Of the
  results that were found, the best count, as many as the circuit allows, and the later of two equal ones goes first.
- **Points (2).** A pair's points are the sum of its two players' counted results. A list, a trial and an
  issue count those at the deadline, under the circuit's settings, so no tournament counts toward its own
  list. The results that a snapshot or an issue gives for a player are the ones behind those points.
- **One pair each (3).** Nobody is in two pairs among a tournament's entries and finishes, in a trial or on
  a list. The rule always allows two players with no pair there to enter while there's room, and any entry or
  finish to be taken back. `ENTER`, `WITHDRAW`, `FINISH`, `CORRECT` and `VOID` leave the other pairs as they
  were, in order.
- **Order (4).** A list has all the entered pairs and no others, by points and then in order of entry, except
  that a wild pair may be above those in a worse section. Its cutoffs are the tournament's own, less the
  held places that are still empty. Paging through the three sections, at any one page size, reaches each
  position once.
- **Published lists (5).** No change alters or removes an issue, and only `PUBLISH` and `REISSUE` add one.
  The rule always allows a first publication, and a reissue that names the latest issue while there's room.
  The new issue is the list derived from the saved data, and publishing it changes no entry, result or setting.
  Unless it's given a number, `ISSUE` opens the latest issue.
- **Previews (6).** Each row of a fresh preview is a real crossing, with the pair's section on the published list.
  It has every pair that's listed both before and after the transaction, in different sections, and every new pair
  whose entry is traced back to a pair in another section. An entry is traced rightly through one replacement.
  A preview may skip a tournament only if it's new, or if it, the settings and its players' finishes in the period
  are all unchanged. A correction's reply is the same, except that it keeps a list's rows from the last preview if
  none of those things has changed since.
- **Corrections (6).** A transaction with a correction is saved only if the last preview that it replied with equals
  a fresh one. Any update that takes a result away, or changes its worth or the settings, counts as a correction.
  Each reply is sent off before the next request is run, though nothing shows that it was read.
- **Late finishes (6).** A transaction with a finish is saved only if its official has been sent every crossing
  that its preview should have at tournaments with a published list. That goes by the data that it's saved on.
- **Who may write (7).** Signing in takes a token of that circuit. Only its officials save anything, and
  they change no other circuit's data. A transaction makes just the updates that were sent for it, in order
  and all at once, and saves nothing after a refusal has aborted it.
- **Trials and snapshots (7).** A trial can't save anything or reach another connection, and no command that
  saves is given anything from one. It starts with the tournament's saved entries, holds and cards, and never
  changes its snapshot. A refused `TRY` or `DROP` leaves the trial as it was.
- **Room for officials (8).** The count of visitors never passes its limit, and below it another is always let
  in. After its first line, a connection is read only while it's signed in or has a visitor's place.
- **Wild cards (9).** A pair with a card is listed in that section or a better one, and is marked wild just
  if it's in the card's own section. No section has more pairs than places, even counting its empty ones.
  Granting a card moves no pair to a worse section. Each card belongs to an entered pair, no pair has two, and
  no section has more cards than held places. Only `HOLD` changes a tournament's holds, and only `GRANT`,
  `REVOKE`, `WITHDRAW` and `REPLACE` change its cards. A pair that withdraws loses its card.
- **Replacements (10).** The new pair has the old one's place in the order of entry, and its card if it had
  one. Every other entry keeps its pair, its place in that order and its card. No other tournament changes, and
  nobody gains or loses a result. The player who left is in no pair there. The rule always allows a replacement,
  even at a full tournament, if the leaving player is entered, the substitute isn't, and neither has a finish there.
- **Failed commits (11).** Once a `COMMIT` has been refused for anything but `stale`, that connection publishes and
  reissues nothing until it sends `USE`. No other request has that effect.
- **Conflicts (12).** A transaction keeps the data that it began with. If the settings, a tournament's details or its
  holds differ from that in the data that it's saved on, its commit leaves them as they are.

## What's checked as it runs
- The store checks each change against two of the proved rules: that issues stay as they are, and that any change
  to a circuit raises its revision. That's the count by which a commit tells whether its preview is still right.
- Each result that the index finds is checked to be that player's, at that circuit. The proof of counting
  relies on this. If it isn't, the connection ends and nothing is saved.
- No tournament holds more places than it has. `HOLD` and `AMEND` refuse that, and its type checks it again.

## What's only tested
`stet test --scripts` tries these on examples and on random input, and nothing proves them. Lists, previews and
commits are compared with a plain model on random seasons, with two officials taking turns on the real server.
Fixed cases have them act at once, including a publication during a commit.
- **Requests.** Parsing, the text of replies and their sending are only tested, including what `WILDCARDS` and
  `CHANGES` say. So is that a request gets `OK` wherever a proved rule allows it, and which refusal comes first.
- **Counting (1).** Tests compare a player's results with a plain search, to show that each is found just once.
  They also show that the rankings have every player, with shared ranks.
- **Previews (6).** Tests show that an entry is traced rightly through a whole transaction, and that a list which a
  preview skips does stay the same. They show that a correction's reply equals a fresh preview, that `HOLD`, `GRANT`
  and `REVOKE` count as corrections, and that a commit is stale only when it should be.
- **Crashes (7).** Simulated crashes and disk faults show that transactions and reissues are saved whole, and kept.
- **Trials and snapshots (7).** Tests show that an accepted `TRY` or `DROP` keeps the other pairs and their cards,
  and that a lost card stays lost until `RESET`. Other clients get the same replies whether or not an official has
  tried pairings, though timing isn't compared. A view closes after four hours, or when a request to open another
  is refused.
- **Room for officials (8).** Tests show that a visitor keeps its place until it ends and no longer, and that just
  the right lines get `ERR busy`. test/crowd.py shows that the limit goes by how many connections really fit, and
  test/memory.py that a full crowd leaves officials enough memory. The limit on one address isn't tested.
- **Conflicts (12).** Tests show that a transaction begins with what's saved at `BEGIN`, and that nothing else
  is a conflict.
- **Size and speed.** test/largest.py runs the built server at its quotas. test/corrections.py shows that a
  correction costs no more for lists that only earlier updates affect.
- **Old data.** test/old_data.py opens data from before there were wild cards, and finds its issues intact.

## The code
- **The rules** do no input or output. They're in scoring, roster, entry_list with its part placing, and paging.
- **The saved data** is in the tables of state and issues. updates changes it, and rankings derives lists from it.
- **A preview** looks at a transition, which is the data before and after some updates. reach finds the lists that
  could change, preview compares them, and tracing follows an entry through its replacements.
- **A session** runs one client's commands. Officials use access, publishing and transaction, which keeps its
  updates in a draft. Anyone uses view, snapshot and trial.
- **A connection** is run by talk. protocol parses its lines, and replies and rejection word the answers. visitors
  counts the connections that aren't signed in, and headroom keeps them from taking officials' memory.
- **The claims** sit on the functions that they're about, and preview_terms defines those of a preview.
- **The tests** in src/scenes/ run the whole server on a simulated network and disk, and season_model.tests is the
  plain model. The scripts in test/ and slow/ run the built server, and test/readme.py runs the example above.
