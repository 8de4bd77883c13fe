# Reviews

## 2027-01-07, at c7b6ef6
No wrong list, wrong points, lost data or panic was found. There's one bug of speed, and one small mismatch with NOTES.md.

### What was tried, on the built server
- Three officials at two circuits took 84,000 random turns, with 120 kills and restarts, against a model written
  for this review. It compared lists, rankings, trials, issues, previews, refusals and stale commits. The seasons
  had many ties, cards and replacements, names that begin alike, and dates in the years 1, 1969, 2028 and 9999.
- Strangers, another circuit's token, a repeated reissue, a full server, odd bytes and reasons, the longest line,
  huge page numbers, and a client that closes its side early.
- SIGKILL and SIGTERM while four officials committed, and a second server on the same data. A changed or missing
  log is refused. One that's cut short opens with what's left, and the store logs that.
- 4,990 full tournaments that all count (publishing took 4 s), and one transaction over 1,500 full ones.

### Bugs
**1. A transaction with many corrections takes minutes.**
- Input: ten seasons of 100 tournaments. Commit `SETTINGS 8 365`, `GRADE open 1:800 5:480 9:400 17:320 33:160`,
  `GRADE low 1:400 9:100`, and players `aK bK` for K from 0 to 599. For N from 0 to 999, add `tN`, of grade `open`,
  with its deadline N × 365 / 100 days (rounded down) after 2017-01-01, its last day 25 days later, and a draw of
  `24 32`. For i from 0 to 79, enter the pair with K = (7N + 13i) mod 600. The first 56 finish in place i + 1.
  Then, in one transaction, send `SETTINGS 6 365`, and `CORRECT` each finish at t900 to place 56 - i.
- Right answer: the replies within seconds. The same 57 updates with `SETTINGS` last take 8 s, and end in a
  preview of as many rows (715).
- What it did: it took 191 s, over 3 s for each `CORRECT`.
- It doesn't take a `SETTINGS`. On the same data, `AMEND` the last 100 tournaments to grade `low`, which is how
  NOTES.md says to change a scale. That took 38 s in one transaction, and the last 300 took 240 s, though a
  `PREVIEW` of all 300 takes 1 s. README.md allows 10,000 updates, and doesn't warn of this.

**2. A preview lists a pair that its transaction withdraws and enters again.** This is minor.
- Input: the starting data in TICKET.md (the one for `REPLACE`), with rome published. Send `BEGIN`,
  `WITHDRAW rome cat dee`, `ENTER rome cat dee` and `PREVIEW`.
- Right answer, by NOTES.md: only the row for eva fay, since "a preview leaves out a pair that the transaction
  itself enters or withdraws".
- What it did: it also gave `* rome cat dee main qualifying main`. That row is true, so the owner may prefer it.

### For the owner to decide
These gaps are named in README.md or NOTES.md, and each could hurt someone. The first three use the same
starting data, with rome published.
- **Should a preview show an entry that crosses a cutoff, if the same transaction replaces one of its players?**
  `REPLACE rome cat kim` and then `HOLD rome 1 0` show only gia hal, though the hold also takes dee kim out of the
  main draw. A late finish can go wholly unseen. `REPLACE rome cat kim`, `REPLACE rome eva lou`,
  `TOURNAMENT baku open 2026-04-10 2026-05-01 16 8` and `FINISH baku fay lou 5` have an empty preview and commit,
  though the finish gives dee kim's place in the main draw to fay lou. That's as the ticket asks, but rules 6
  and 8 make no exception.
- **Should `REPLACE` commit if the leaving player has moved to another entry?** One official sends
  `REPLACE rome cat kim`, to give dee a partner. Another commits `WITHDRAW rome cat dee` and `ENTER rome cat zoe`.
  The first one's `COMMIT` gets `OK`, and the list has kim zoe, a pair that nobody asked for.
- **Should a pair that has finished be replaceable?** This is the open question in NOTES.md. After
  `FINISH rome ana bea 1`, `REPLACE rome ana zoe` gets `ERR taken`, whose message, "one of them has another
  partner", doesn't point to the finish.
- **Should unrelated commits be able to keep a correction from being saved?** On the data of bug 1, while another
  official registered a player every 2 s, `SETTINGS 6 365` got `ERR stale` at all three tries, though each
  `PREVIEW` had the same number of rows. It committed once the other official stopped.
- **May one circuit's late finish hold up every circuit's writes?** With 40 full published lists whose players
  each have 700 results, and another commit meanwhile, it took 60 s. A commit at another circuit waited 32 s.

## 2027-01-07, a second review, at 2601a5e
This looked where the first didn't. No wrong list or wrong points were found. Visitors can stop officials from
publishing, and one figure in README.md is too low. The code is unchanged since the first review, whose bugs remain.

### What was tried, on the built server
- Failing writes, by a limit on file size that came and went while four officials sent 4,500 commits, with 50 kills.
  Each confirmed commit was kept whole, each `not_saved` one was absent, and nothing that a reader saw was lost.
- Twelve random circuits with 741 issues, saved by e67defb, before wild cards. Every reply was the same under this
  build, and they then took cards and reissues. The old build refuses the new data, and leaves it intact.
- The data folder linked, copied, moved, removed and replaced while in use. Commits are refused once it's gone, but
  those in the first 10 ms after a swap can get `OK` and go to the old folder.
- Memory filled with issues or finishes, and a restart at that limit. SIGTERM during a long preview or commit.
- 3,004 visitors, 500 that never stop asking, clients that linger after `QUIT` or `ERR busy`, and 64 to 4,096 file
  descriptors. Officials always signed in. 56 snapshots of different ages stayed as they were.
- The timeouts on the real clock, odd dates and `TOKENS`, scales of up to 500 steps, and README.md's example.
- Not tried: clients at public addresses, which the listener limits by address. By `stet doc
  listener.Options.max_per_address`, a nearly full server may refuse an official who shares one with eight visitors.

### Bugs
**1. Visitors who only read the rankings can stop every circuit from publishing.**
- Input: set `STET_MEMORY=512M`. Load the ten seasons of the first review's bug 1, publish all 1,000 lists, and
  register more players, with names of 20 characters, up to 48,000. The log says at a restart that this takes 187 MB.
  Then 56 visitors, which is as many as it admits, each send `USE tour`, `DATE 2026-06-10` and `RANKINGS`, read the
  replies, and stay connected. An official signs in, and sends `REISSUE t999 1 Late withdrawal`.
- Right answer: `OK issue=2`. The data is well under half of the limit, and each visitor holds less than their 4 MB.
  Places are kept for officials so that a crowd can't keep them from publishing (the ticket in 7bd2f66). README.md
  warns only that a crowd may see resets and slow the answers.
- What it did: `ERR not_saved`, and the same a minute later. So did `PUBLISH`, commits that add a player or a
  tournament, and one at another circuit. A lone `ENTER`, `WITHDRAW`, `FINISH` or `CORRECT` was still saved. The
  writes worked again once the visitors left, but a snapshot lasts four hours and can be opened again.
- It takes a large circuit and a nearly full crowd. It didn't happen with 30,000 players, or with 54 visitors.

**2. An issue can take half as much again as README.md says.** This is minor.
- Input: with `SETTINGS 30 3660` and names of 40 characters, publish a list of 256 pairs that each have 30 results.
  Reissue it 100 times, and restart.
- Right answer: about 200 MB more memory, since "an issue can take 2 MB".
- What it did: it took 305 MB more.

### For the owner to decide
The first three use the starting data in TICKET.md (the one for `REPLACE`).
- **Should a script go on to publish after its transaction was refused?** Send `BEGIN`, `WITHDRAW rome ana bea`,
  the misspelled `ENTER rome kim luo`, `COMMIT` and `PUBLISH rome` together. The commit gets `ERR aborted`, but issue 1
  is published for good, with ana bea at its top. README.md protects a script only as far as its `COMMIT`.
- **Should one official's `AMEND` undo another's unseen?** One sends `AMEND rome open 2026-06-10 2026-07-01 2 1`, to
  cut qualifying. Another commits `AMEND rome open 2026-06-17 2026-07-01 2 2`, to put off the deadline. The first one's
  `COMMIT` gets `OK`, since its preview is the same, and the deadline is 2026-06-10 again.
- **Should a reissue go out if the list has changed since its official looked?** With rome published, `CHANGES rome`
  says `differs=no`. Another official commits `WITHDRAW rome ana bea`. `REISSUE rome 1 Typo` then publishes a new main
  draw under that reason, and replies just `OK issue=2`. NOTES.md allows it, though a correction would be stale.
- **Should a token with a space be refused at the start?** With `TOKENS="tour:a long secret pass phrase"` the server
  runs, but that official always gets `ERR bad_use`.
- **Should README.md give the time allowed for a line?** One that's unfinished after 30 s ends the connection and its
  transaction, with no message. README.md mentions only the 15 silent minutes.
