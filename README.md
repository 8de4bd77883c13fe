# Beach Pair Entry Rankings

A TCP server that derives beach volleyball entry lists from players' best recent results. Officials
enter finishes in transactions, and see who would cross a cutoff before they correct one. Anyone can
open the rankings at a deadline, try new partnerships in private, and page through the lists.

## Running it

    stet build
    TOKENS=tour:change-this-secret-token tmp/main --listen 127.0.0.1:7300

`TOKENS` is a comma-separated list of `circuit:token`, with one for each official. Use random ones.
The protocol isn't encrypted, so tunnel it over any network that you don't trust. The data is kept in
the folder that `DATA` names, or in ./data.

Connect with any line-based client, such as `nc 127.0.0.1 7300`. The lines that you send are marked `>`.

    > USE tour change-this-secret-token
    OK
    > BEGIN
    OK
    > SETTINGS 4 365
    OK total=0
    > GRADE open 1:100 2:80 3:60 5:40
    OK
    > PLAYER ana bea cat dee
    OK
    > TOURNAMENT doha open 2026-02-10 2026-03-01 16 8
    OK
    > FINISH doha ana bea 1
    OK
    > FINISH doha cat dee 2
    OK
    > TOURNAMENT rome open 2026-06-10 2026-07-01 1 1
    OK
    > ENTER rome ana bea
    OK
    > ENTER rome cat dee
    OK
    > COMMIT
    OK
    > PUBLISH rome
    OK issue=1
    > OPEN rome
    OK date=2026-06-10 main=1 qualifying=1 reserve=0
    > LIST main
    * 1 ana bea 200
    OK total=1
    > TRY ana cat
    * ana cat out main
    * ana bea main out
    * cat dee qualifying out
    OK total=3
    > PAIR ana cat
    * ana doha 2026-03-01 bea 1 100
    * cat doha 2026-03-01 dee 2 80
    OK points=180 position=1 section=main
    > BEGIN
    OK
    > CORRECT doha ana bea 3
    * rome cat dee qualifying main qualifying
    * rome ana bea main qualifying main
    OK total=2
    > COMMIT
    OK
    > REISSUE rome 1 Doha's result was corrected
    OK issue=2

## The protocol
A request is one line of words. A reply is any number of rows that start with `* `, and then either
`OK …` or `ERR code message`. A name has 1 to 40 of `a-z`, `0-9` and `-`. A pair is two players'
names, in either order. A section is `main`, `qualifying` or `reserve`, or `out` for a pair that isn't listed.

Begin with `USE circuit`, or as an official with `USE circuit token`. It drops whatever the session
had open, including a transaction. `QUIT` closes the connection.

### Reading, for anyone
| Request | Each row |
|-|-|
| `INFO` | a grade and its scale. The settings follow `OK` |
| `TOURNAMENTS` | name, grade, deadline, last day, sizes of the main draw and of qualifying, issues so far |
| `FINISHES tournament` | place, pair, each player's points |
| `WILDCARDS tournament` | a pair with a card, in order of entry, and the card's section. The places held follow `OK` |
| `CHANGES tournament` | a pair that a reissue would move, from, to. `differs=yes` means that a reissue would change something, if only points, a `wild` mark or `held=` |

The other questions are about the one thing that the session has open. Later commits don't change it.
If a request to open another is refused, nothing is left open.

| Request | Opens |
|-|-|
| `DATE yyyy-mm-dd` | a snapshot of the rankings on that day |
| `OPEN tournament` | a snapshot at its deadline, with a private copy of its entries |
| `ISSUE tournament [number]` | its published list, or an earlier issue, with the results that were counted for it |

| Request | Each row |
|-|-|
| `RANKINGS [skip [count]]` | rank, player, points |
| `LIST section [skip [count]]` | position, pair, points, and `wild` for a wild pair |
| `POINTS player`, `PAIR pair` | a counted result: player, tournament, date, partner, place, points |
| `TRY pair`, `DROP pair`, `RESET` | a pair that this moves, from, to |

A page has 50 rows unless you ask for up to 1,000, and `next=` says how many to skip for the next one.
`TRY` enters a pair in the private copy, in place of any that its players were in. `DROP` takes one
out, and `RESET` undoes them all.

### Updates, for officials
These go between `BEGIN` and `COMMIT` or `ROLLBACK`. Any refused request aborts the transaction, so
that a script can't save all but its bad line. A commit is confirmed once it's on disk.

| Request | Meaning |
|-|-|
| `SETTINGS best days` † | Count each player's `best` results of the last `days` days. A new circuit starts with this |
| `GRADE name place:points…` | Each player earns these points for that place, and for those after it up to the next step |
| `PLAYER name…` | Register players |
| `TOURNAMENT name grade deadline last-day main qualifying` | Add a tournament, with its numbers of pairs |
| `AMEND name grade deadline last-day main qualifying` † | Change one |
| `ENTER tournament pair`, `WITHDRAW tournament pair` | Change its entries |
| `REPLACE tournament leaving joining` | Put a substitute in place of one player of an entered pair |
| `FINISH tournament pair place` | Record a finish |
| `CORRECT tournament pair place` †, `VOID tournament pair` † | Change or remove one |
| `HOLD tournament main qualifying` † | Set how many of each section's places are for wild cards. Both start at 0 |
| `GRANT tournament pair section` †, `REVOKE tournament pair` † | Give an entered pair a card for `main` or `qualifying`, or take it back |
| `PREVIEW` | List every pair that the transaction would take across a cutoff, at any tournament |

† These are corrections, and reply with a preview. Its rows are: tournament, pair, from, to, and the
pair's section on the published list, or `unpublished`. If a transaction with a correction would no
longer do what was last shown, `COMMIT` replies `ERR stale` and leaves it open. Send `PREVIEW`, and commit again.

`FINISH` replies just `OK`, but its transaction needs a preview too if, at the commit, the whole
transaction's preview has a row at a tournament with a published list. Unless that preview is the last
one that it was sent, `COMMIT` replies `ERR stale` in the same way.

`COMMIT` replies `ERR conflict` if an `AMEND`, `HOLD` or `SETTINGS` would overwrite any saved value that differs
from what it was at `BEGIN`. Each of them writes all the values on its line. That saves nothing, and ends the
transaction. `PREVIEW` neither reports nor clears it. It comes after the updates' own refusals, and before `stale`.

Outside a transaction, `PUBLISH tournament` saves its list as issue 1, and
`REISSUE tournament number reason…` follows that issue with the next.

Once a `COMMIT` gets any `ERR` but `stale`, even for being malformed or having no transaction, those two get
`ERR commit_failed` on that connection. Only `USE` lifts this, and a later good commit doesn't. A malformed
request, `in_transaction` and `not_official` are reported first.

### Replacements
After `REPLACE`, the new pair is the same entry. It keeps the old one's order of entry and its card, but has
its own two players' points, so it may land in another section. It works at a full tournament, and after
publication, though the published list waits for a reissue. Either player can be replaced, any number of times,
and whoever left may enter again.

A preview follows the entry. If its final pair wasn't listed before the transaction, that's compared with the
pair that the entry had then. The row names the final pair, and ends with that pair's own published section.
`REPLACE` alone needs no preview. `CHANGES` treats it as one pair leaving and another joining.

It's refused with `same_player` for the same name twice, then `no_tournament`, `no_player`, and `no_entry` if
the leaving player isn't entered there. After those it gets `same_player` if the substitute is that player's
partner, and `taken` if the substitute has another entry or a finish there, or the old pair has a finish there.

### Wild cards
A held place stays empty until it's granted, or released by `HOLD`. The other places are filled in the
main draw and then in qualifying: first with that section's card holders who aren't yet placed, and then
with the best remaining pairs. So a pair with a qualifying card can reach the main draw on points. It
keeps the card, and its qualifying place goes to the next pair. Each section is in order of points and
then of entry, and an empty place has no row or position.

A pair is wild if it holds a card for the section that it's in, needed or not. Its `PAIR` reply then ends
in `wild=yes`. While held places are ungranted, `OPEN` and `ISSUE` give their number as `held=N`. An issue
keeps the marks and empty places that it was published with.

`GRANT` is refused with `no_entry`, then `exists` if the pair has a card there, and then `full` if the
section has no ungranted held place. `REVOKE` is refused with `no_card`. `AMEND` keeps holds and cards, and
it or `HOLD` gets `ERR bad_hold` if a section would hold more places than it has, or fewer than its cards.

A card belongs to one entry. A pair that withdraws loses it for good, and its place is ungranted again. A
trial starts with the saved holds and cards, and a pair that it takes out loses its card until `RESET`.

### Errors and limits
src/rejection.stet lists the refusals. After `ERR not_saved` nothing was saved. After `ERR unconfirmed`
or no reply, a write may have been, so look before you repeat it. The server hangs up after
`unconfirmed`, `unknown`, `denied`, `bad_use`, `too_long` and `busy`, and after 15 silent minutes.

As many connections fit as half of the memory limit (`STET_MEMORY`) holds at 4 MB each, if there are file
descriptors for them. At a circuit's quotas a client can hold 8 MB, or 13 MB with a reply unread.

So that officials can still save, a visitor's request gets `ERR try_later` once three fifths of the memory limit is in
use, and waits its turn as that comes near. A first `RANKINGS` of a snapshot is refused a little sooner. This never
applies to officials, or to `DATE`, `LIST`, `POINTS`, `PAIR` and later pages of rankings. If the data alone takes over
55% of the limit, visitors still share a quarter of what's left below 75%, and never less than 1/128 of the limit. With
about 190 MB of data in 512 MB, some 27 visitors at a time can hold the rankings of 48,000 players. These limits remain:
- Writes that add data get `ERR not_saved` once the data takes 75% of the limit, and a large request may be reset
  from about 70%. Keep it under half.
- The data includes old rows that an open snapshot still shows, and a snapshot isn't closed to make room. So visitors
  who open one between each of many large commits can still get writes refused, until they leave or four hours pass.
- Visitors keep what they already hold. A full crowd leaves officials about 15% of the limit, for their work and for
  new data. That was enough to change 1,000 tournaments at once in 512 MB. A write that needs more may be reset or refused.

Of the connections that fit, visitors may hold all but eight, counting all circuits together. Where fewer
than sixteen fit, they may hold half, rounded up. Officials may use any free place. A connection is a
visitor from its first line until it ends, except while it's signed in as an official. A line that would
make one visitor too many gets `ERR busy`, though a wrong token still gets `ERR denied`. On a full server,
connections that haven't finished a first line give way to newcomers within five seconds, and no others do.
A crowd can still slow everyone's answers.

A circuit may have 50,000 players, 5,000 tournaments and 1,000 grades, and count up to 30 results over
3,660 days. A tournament may have 256 entries, 256 finishes and 1,000 issues. Places go up to 1,000
and points to 1,000,000. A line may have 4,096 bytes. A snapshot or an issue stays open for four hours.

A transaction may have 10,000 updates, as long as the tournaments that it changes come to under 64 MB,
or about 1,000 full ones (900 if every pair has a card). A larger one may get `ERR not_saved`, so split it.
Saving that much, or publishing a list whose players each have thousands of results, holds up other writes
for a few seconds.
Committing a finish ranks each published list that it could count for. If the circuit changes meanwhile,
that's done again while other writes wait: 13 s for 20 full lists whose players each have 700 results.

A correction ranks, twice each, the lists that it could change, and keeps the last preview's rows for the others.
Those are its own tournament's, and any whose players' results it changes within the period, or all for a new `SETTINGS`.
It also pays, once, for any updates since the last preview that weren't corrections, and it looks through every
tournament's entries to find those lists. On ten seasons of 100 tournaments with 80 pairs each, a `HOLD` takes 6 ms,
a `CORRECT` 25 ms, an `AMEND` of a grade 40 ms and `SETTINGS` 2 s. So amending 300 tournaments takes 12 s, since a list
is ranked again for each amendment that reaches it, and the replies come to two million rows. `PREVIEW` and `COMMIT`
each rank every list that the whole transaction could change.

Officials are trusted with the server's memory. Their quotas don't keep one circuit from filling it, since
an issue can take 3 MB, and an open transaction keeps up to two old versions of the data.

## What's proved
The numbers are those of the rules in NOTES.md. The proofs trust the store and the other libraries, and are
about requests that finish without a panic. They don't cover reading a request, choosing its refusal, or putting
its reply together. Where a rule below always allows something, that the whole request then gets `OK` is only tested.

- **Counting (1).** Each counted result is one of that player's saved finishes at that circuit, is within the
  period, and is worth what its grade gives for its place. A better finish at one grade never earns less. Of the
  results that were found, the best count, as many as the circuit allows, and the later of two equal ones goes
  first. That each of a player's results is found, and just once, is only tested.
- **Points (2).** A pair's points are the sum of its two players' counted results. A list, a trial and an
  issue count those at the deadline, under the circuit's settings, so no tournament counts toward its own
  list. The results that a snapshot or an issue gives for a player are the ones behind those points.
- **One pair each (3).** Nobody is in two pairs among a tournament's entries and finishes, in a trial or on
  a list. The rule always allows two players with no pair there to enter while there's room, and any entry or
  finish to be taken back. `ENTER`, `WITHDRAW`, `FINISH`, `CORRECT` and `VOID` leave the other pairs as they
  were, in order.
- **Order (4).** A list has all the entered pairs and no others, by points and then in order of entry, except
  that a wild pair may be above those in a worse section. Its cutoffs are the tournament's own, less the
  held places that are still empty. Paging through the three sections, at any one page size, reaches each
  position once.
- **Wild cards (9).** A pair with a card is listed in that section or a better one, and is marked wild just
  if it's in the card's own section. No section has more pairs than places, even counting its empty ones.
  Granting a card moves no pair to a worse section. Each card belongs to an entered pair, no pair has two, and
  no section has more cards than held places. Only `HOLD` changes a tournament's holds, and only `GRANT`,
  `REVOKE`, `WITHDRAW` and `REPLACE` change its cards. A pair that withdraws loses its card. What `WILDCARDS`
  and `CHANGES` say is only tested.
- **Replacements (10).** The new pair has the old one's place in the order of entry, and its card if it had
  one. Every other entry keeps its pair, its place in that order and its card. No other tournament changes, and
  nobody gains or loses a result. The player who left is in no pair there. The rule always allows a replacement,
  even at a full tournament, if the leaving player is entered, the substitute isn't, and neither has a finish there.
- **Published lists (5).** No change alters or removes an issue, and only `PUBLISH` and `REISSUE` add one.
  The rule always allows a first publication, and a reissue that names the latest issue while there's room.
  The new issue is the list derived from the saved data, and publishing it changes no entry, result or setting.
  Unless it's given a number, `ISSUE` opens the latest issue.
- **Previews (6).** Each row is a real crossing, with the pair's section on the published list. A preview has
  every pair that's listed both before and after the transaction, in different sections, and every new pair whose
  entry is traced back to a pair in another section. An entry is traced rightly through one replacement. That it is
  through a whole transaction is only tested. A preview may skip a tournament if that, the settings and its players'
  finishes in the period are all unchanged. That such a list stays the same is only tested.
  A correction's reply is the same, except that it keeps a list's rows from the last preview if none of those things has
  changed since. That it then equals a fresh preview is only tested, but a commit makes a fresh one to compare it with.
- **Corrections (6).** A transaction with a correction is saved only if the last preview that it replied with is
  still exactly right. Any update that takes a result away, or changes its worth or the settings, counts as a
  correction. That `HOLD`, `GRANT` and `REVOKE` count too is only tested. Each reply is sent off before the next
  request is run, though nothing shows that it was read.
- **Late finishes (6).** A transaction with a finish is saved only if its official has been sent every crossing
  that its preview should have at tournaments with a published list. That goes by the data that it's saved on.
- **Conflicts (12).** A transaction keeps the data that it began with. If the settings, a tournament's details or its
  holds differ from that in the data that it's saved on, its commit leaves them as they are. That it begins with what's
  saved at `BEGIN`, that nothing else is a conflict, and which refusal comes first, are only tested.
- **Failed commits (11).** Once a `COMMIT` has been refused for anything but `stale`, that connection publishes and
  reissues nothing until it sends `USE`. No other request has that effect.
- **Who may write (7).** Signing in takes a token of that circuit. Only its officials save anything, and
  they change no other circuit's data. A transaction makes just the updates that were sent for it, in order
  and all at once, and saves nothing after a refusal has aborted it.
- **Trials and snapshots (7).** A trial can't save anything or reach another connection, and no command that
  saves is given anything from one. It starts with the tournament's saved entries, holds and cards, and never
  changes its snapshot. A refused `TRY` or `DROP` leaves the trial as it was. That an accepted one keeps the other
  pairs and their cards, and that a lost card stays lost until `RESET`, is only tested.
- **Room for officials (8).** The count of visitors never passes its limit, and below it another is always let
  in. After its first line, a connection is read only while it's signed in or has a visitor's place. That it keeps
  the place until it ends, and no longer, is only tested. So is that the limit goes by how many connections really fit.

## What's checked as it runs
- The store checks each change against two of the proved rules: that issues stay as they are, and that any change
  to a circuit raises its revision. That's the count by which a commit tells whether its preview is still right.
- Each result that the index finds is checked to be that player's, at that circuit. The proof of counting
  relies on this. If it isn't, the connection ends and nothing is saved.
- No tournament holds more places than it has. `HOLD` and `AMEND` refuse that, and its type checks it again.

## What's only tested
- That each of a player's results is found once, against a plain search of the saved finishes. Whole lists
  and previews are also compared with a plain model, on random seasons.
- That valid updates and commits are accepted, and that a commit is stale only when it should be. Two
  officials take random turns on the real server, against the same model. Fixed cases have them act at once,
  including a publication during a commit.
- That a correction costs no more for lists that only earlier updates affect. test/corrections.py times that on
  ten seasons.
- That just the right lines get `ERR busy`, as clients come, sign in and go at random. test/crowd.py fills
  the built server with visitors, and then signs officials in.
- That visitors leave officials enough memory (8). test/memory.py has a full crowd send each kind of large request.
- That transactions and reissues are whole, and survive crashes and disk faults.
- That other clients get the same replies whether or not an official has tried pairings. Timing isn't compared.
- That the rankings have every player, with shared ranks, and that a view closes after four hours, or when
  a request to open another is refused.
- That data from before there were wild cards opens with its issues intact, by test/old_data.py.
- Parsing, and the text of replies and their sending. test/largest.py runs the built server at its quotas.

## The code
- **The rules,** which do no input or output: scoring, roster, entry_list with its part placing, and paging.
- **Saved data:** state and issues are the tables, updates changes them, and rankings and preview derive from them.
- **A session:** transaction, publishing and access for officials, and view, snapshot and trial for anyone.
- **The wire:** talk runs a connection, protocol parses its lines, and replies words the answers.
  visitors counts the connections that aren't signed in, and headroom keeps them from taking officials' memory.
- **Checks:** claims sit on the functions that they're about, and preview_terms defines those of a preview.
  season_model.tests is the plain model.
