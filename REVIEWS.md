# Reviews

## 2027-01-07, at c7b6ef6
No wrong list, wrong points, lost data or panic was found. There's one bug of speed, and one small mismatch with NOTES.md.

### What was tried, on the built server
- Three officials at two circuits took 84,000 random turns, with 120 kills and restarts, against a model written
  for this review. It compared lists, rankings, trials, issues, previews, refusals and stale commits. The seasons
  had many ties, cards and replacements, names that begin alike, and dates in the years 1, 1969, 2028 and 9999.
- Strangers, another circuit's token, a repeated reissue, a full server, odd bytes and reasons, the longest line,
  huge page numbers, and a client that closes its side early.
- SIGKILL and SIGTERM while four officials committed, and a second server on the same data. A changed or missing
  log is refused. One that's cut short opens with what's left, and the store logs that.
- 4,990 full tournaments that all count (publishing took 4 s), and one transaction over 1,500 full ones.

### Bugs
**1. A transaction with many corrections takes minutes.**
- Input: ten seasons of 100 tournaments. Commit `SETTINGS 8 365`, `GRADE open 1:800 5:480 9:400 17:320 33:160`,
  `GRADE low 1:400 9:100`, and players `aK bK` for K from 0 to 599. For N from 0 to 999, add `tN`, of grade `open`,
  with its deadline N × 365 / 100 days (rounded down) after 2017-01-01, its last day 25 days later, and a draw of
  `24 32`. For i from 0 to 79, enter the pair with K = (7N + 13i) mod 600. The first 56 finish in place i + 1.
  Then, in one transaction, send `SETTINGS 6 365`, and `CORRECT` each finish at t900 to place 56 - i.
- Right answer: the replies within seconds. The same 57 updates with `SETTINGS` last take 8 s, and end in a
  preview of as many rows (715).
- What it did: it took 191 s, over 3 s for each `CORRECT`.
- It doesn't take a `SETTINGS`. On the same data, `AMEND` the last 100 tournaments to grade `low`, which is how
  NOTES.md says to change a scale. That took 38 s in one transaction, and the last 300 took 240 s, though a
  `PREVIEW` of all 300 takes 1 s. README.md allows 10,000 updates, and doesn't warn of this.

**2. A preview lists a pair that its transaction withdraws and enters again.** This is minor.
- Input: the starting data in TICKET.md (the one for `REPLACE`), with rome published. Send `BEGIN`,
  `WITHDRAW rome cat dee`, `ENTER rome cat dee` and `PREVIEW`.
- Right answer, by NOTES.md: only the row for eva fay, since "a preview leaves out a pair that the transaction
  itself enters or withdraws".
- What it did: it also gave `* rome cat dee main qualifying main`. That row is true, so the owner may prefer it.

### For the owner to decide
These gaps are named in README.md or NOTES.md, and each could hurt someone. The first three use the same
starting data, with rome published.
- **Should a preview show an entry that crosses a cutoff, if the same transaction replaces one of its players?**
  `REPLACE rome cat kim` and then `HOLD rome 1 0` show only gia hal, though the hold also takes dee kim out of the
  main draw. A late finish can go wholly unseen. `REPLACE rome cat kim`, `REPLACE rome eva lou`,
  `TOURNAMENT baku open 2026-04-10 2026-05-01 16 8` and `FINISH baku fay lou 5` have an empty preview and commit,
  though the finish gives dee kim's place in the main draw to fay lou. That's as the ticket asks, but rules 6
  and 8 make no exception.
- **Should `REPLACE` commit if the leaving player has moved to another entry?** One official sends
  `REPLACE rome cat kim`, to give dee a partner. Another commits `WITHDRAW rome cat dee` and `ENTER rome cat zoe`.
  The first one's `COMMIT` gets `OK`, and the list has kim zoe, a pair that nobody asked for.
- **Should a pair that has finished be replaceable?** This is the open question in NOTES.md. After
  `FINISH rome ana bea 1`, `REPLACE rome ana zoe` gets `ERR taken`, whose message, "one of them has another
  partner", doesn't point to the finish.
- **Should unrelated commits be able to keep a correction from being saved?** On the data of bug 1, while another
  official registered a player every 2 s, `SETTINGS 6 365` got `ERR stale` at all three tries, though each
  `PREVIEW` had the same number of rows. It committed once the other official stopped.
- **May one circuit's late finish hold up every circuit's writes?** With 40 full published lists whose players
  each have 700 results, and another commit meanwhile, it took 60 s. A commit at another circuit waited 32 s.
