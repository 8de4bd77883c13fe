# Beach Pair Entry Rankings

A server that derives beach volleyball entry lists from players' best recent results.
