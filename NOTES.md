# Notes

## Open questions
SPEC.md is a brief, so these were decided here. The owner may want them otherwise.
- **How is a tie between pairs broken?** The pair that entered first goes first.
- **Does the server's clock close entries?** No. Dates are only data, so an official can record a late entry or withdrawal, load past seasons, and publish before the deadline.
- **Do new settings reach back?** Yes. They apply to every date, so changing them is previewed as a correction is. Published lists keep what they had.
- **What does a preview compare?** Each list as it would be derived without the transaction, and with it. That covers every tournament, even one that has been played.

## Rules that must always hold
1. A player's counted results are their best ones within the circuit's rolling period, and no more of them than the circuit allows.
2. A pair's points are exactly the sum of its two players' counted results, each of which can be listed.
3. Nobody appears in two pairs at one tournament.
4. No pair is listed below a pair with fewer points, and no entered pair is left off the list.
5. A published entry list changes only through an explicit reissue.
6. A correction isn't saved until its official has been shown every pair that it takes across a cutoff.
7. Only a circuit's officials change its data. Their transactions are saved whole or not at all, and nobody's trial pairings are saved or seen by anyone else.
