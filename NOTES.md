# Notes

## Rules that must always hold
1. A player's counted results are their best ones within the circuit's rolling period, and no more of them than the circuit allows.
2. A pair's points are exactly the sum of its two players' counted results, each of which can be listed.
3. Nobody appears in two pairs at one tournament.
4. No entered pair is left off the list, and none is listed below a pair with fewer points, unless that pair is wild and in a better section.
5. A published entry list changes only through an explicit reissue.
6. A correction isn't saved until its official has been shown every pair that it takes across a cutoff. Nor is a finish, until they've been shown every such pair at a tournament with a published list. A replacement never hides a crossing from them.
7. Only a circuit's officials change its data. Their transactions are saved whole or not at all, and nobody's trial pairings are saved or seen by anyone else.
8. Visitors never hold the connections that are kept for officials. If memory is too short for both a visitor's request and officials' writes, the visitor is refused, within the limits that README.md gives.
9. A pair with a card is listed in that section or a better one, no section has more pairs than places, and granting a card never moves any pair to a worse section.
10. A replacement keeps the entry's place in the order of entry, and its wild card. It changes no other entry, and nobody's results.
11. After a failed commit, a connection publishes nothing until it sends `USE`.
12. No `AMEND`, `HOLD` or `SETTINGS` overwrites a value that has changed since its `BEGIN`.

## Other rules
- A result counts on its tournament's last day and the `days` - 1 after it. So one that ends on an entry deadline counts for that list.
- A deadline is before its tournament's last day, so a tournament never counts toward its own list.
- Of a player's results with equal points, the later one counts first. On one day it's the lower finish, and then the partner and the tournament whose names sort last.
- Players with equal points share a rank. The rankings include registered players who have none.
- A pair that withdraws and enters again goes behind those it's tied with, and so does a trial pair.
- A pair can finish without having entered, and pairs can share a place. To finish with another partner than the one entered, a player has to withdraw first, or have that partner replaced.
- `GRANT` and `REVOKE` don't ask whether the players are registered, so a misspelled name gets `ERR no_entry` or `ERR no_card`. The section may be in either case.
- A qualifying card that its pair doesn't need still counts as granted, so `GRANT` can't give its place to another pair, and `HOLD` can't release it.
- `CHANGES` compares the marks, and each section's size and empty places. So it says `differs=yes` if an empty place has gone to the other section, even where no row or `held=` would change. Holds and cards that leave all of those as they were make no difference.
- A preview leaves out a pair that the transaction only enters or only withdraws, but lists those that it shifts. A pair that's listed both before and after is compared with itself, even if it withdrew and entered again, or is now in another entry.
- A preview is out of date if any of its columns would now differ, even just the published section.
- A value that was changed and then changed back since `BEGIN` is no conflict. One that didn't exist at `BEGIN` and has been saved since is, such as a new circuit's settings or a new tournament's holds.
- Reads don't see the session's own open transaction.
- A grade's scale can't be changed. Add a new grade, and amend tournaments to use it.
- Players, grades and tournaments can't be renamed or removed.
- Commands may be in either case. A blank line gets no reply, unless it makes one visitor too many.
- With the visitors' places full, `ERR busy` also replaces the reply to a first `QUIT`, a malformed `USE`, or a short token that wasn't checked because of too many wrong ones. A line that's too long still gets `ERR too_long`.
