// Putting a substitute in place of one of a pair's players.
import server/scenarios { power_loss, start }
import ../main { tour_token }
import ./client { commit, commit_both, expect_refusals, send, send_valid, whole_list }
import ./seasons { last_pair_is_wild, with_five_pairs }

with scenarios

// Expects the list of `with_five_pairs`, with this pair in the place of cat and dee.
fn expect_in_second_place(pair: Str) {
  expect send("fan", "OPEN rome\n{whole_list}") == """
    OK date=2026-06-10 main=2 qualifying=2 reserve=1
    * 1 ana bea 200
    * 2 {pair} 120
    OK total=2
    * 3 eva fay 120
    * 4 gia hal 80
    OK total=2
    * 5 ida joy 0
    OK total=1
    """
}

const with_kim = "REPLACE rome cat kim"

// Has the two officials each begin a transaction with one update.
fn begin_both(mine: Str, theirs: Str) {
  expect send("official", "BEGIN\n{mine}") == "OK\nOK"
  expect send("colleague", "BEGIN\n{theirs}") == "OK\nOK"
}

test "a pair with a substitute stays ahead of those it's tied with, and results don't move" {
  with_five_pairs(() => {
    expect send("official", "BEGIN\nREPLACE rome cat kim\nCOMMIT") == "OK\nOK\nOK"
    expect_in_second_place("dee kim")
    expect send("fan", "PAIR kim dee\nPOINTS cat") == """
      * dee doha 2026-03-01 cat 3 60
      * kim doha 2026-03-01 lou 3 60
      OK points=120 position=2 section=main
      * cat doha 2026-03-01 dee 3 60
      OK points=60
      """
  })
}

test "a replacement after publication needs no preview, and leaves the published list alone" {
  with_five_pairs(() => {
    expect send("official", "PUBLISH rome\nBEGIN\nREPLACE rome ana zoe\nCOMMIT")
      == "OK issue=1\nOK\nOK\nOK"
    expect send("fan", "CHANGES rome") == """
      * eva fay qualifying main
      * bea zoe out qualifying
      * ana bea main out
      OK total=3 issue=1 differs=yes
      """
    expect send("fan", "OPEN rome\nLIST qualifying")
      .ends_with("\n* 3 bea zoe 100\n* 4 gia hal 80\nOK total=2")
    expect send("fan", "ISSUE rome\nLIST main")
      .ends_with("\n* 1 ana bea 200\n* 2 cat dee 120\nOK total=2")
  })
}

test "a card goes with its entry to the new pair, and survives a restart" {
  with_five_pairs(() => {
    commit("official", last_pair_is_wild)
    commit("official", "REPLACE rome ida zoe")
    power_loss()
    start([])
    expect send("later", "USE tour {tour_token}\nWILDCARDS rome")
      == "OK\n* joy zoe main\nOK total=1 main=1 qualifying=0"
    expect send("later", "OPEN rome\nLIST main")
      .ends_with("\n* 1 ana bea 200\n* 2 joy zoe 0 wild\nOK total=2")
    expect send("later", "BEGIN\nREVOKE rome ida joy") == "OK\nERR no_card"
  })
}

test "both players can be replaced, and are then free to enter again" {
  with_five_pairs(() => {
    commit("official", "REPLACE rome cat kim\nREPLACE rome dee lou\nENTER rome cat dee")
    expect send("fan", "OPEN rome\nLIST main\nLIST qualifying").ends_with("""
      * 1 ana bea 200
      * 2 kim lou 120
      OK total=2
      * 3 eva fay 120
      * 4 cat dee 120
      OK total=2
      """)
  })
}

test "a preview follows an entry through its replacements, but not through a withdrawal" {
  shifted = "* rome eva fay qualifying main unpublished"
  (updates, expected) = each(
    ("REPLACE rome ana zoe", "{shifted}\n* rome bea zoe main qualifying unpublished\nOK total=2"),
    (
      "REPLACE rome cat kim\nREPLACE rome dee zoe",
      "{shifted}\n* rome kim zoe main qualifying unpublished\nOK total=2",
    ),
    ("REPLACE rome cat kim\nWITHDRAW rome dee kim\nENTER rome dee kim", "{shifted}\nOK total=1"),
  )
  with_five_pairs(() => {
    send_valid("official", "BEGIN\n{updates}")
    expect send("official", "PREVIEW\nROLLBACK") == "{expected}\nOK"
    expect_in_second_place("cat dee")
  })
}

test "a pair that withdraws and enters again has a row, unless it then takes a substitute" {
  shifted = "* rome eva fay qualifying main qualifying"
  with_five_pairs(() => {
    expect send("official", "PUBLISH rome\nBEGIN\nWITHDRAW rome cat dee\nENTER rome cat dee")
      == "OK issue=1\nOK\nOK\nOK"
    expect send("official", "PREVIEW")
      == "{shifted}\n* rome cat dee main qualifying main\nOK total=2"
    expect send("official", "REPLACE rome cat kim\nPREVIEW") == "OK\n{shifted}\nOK total=1"
  })
}

test "a correction shows a pair with a substitute that it takes out of the main draw" {
  with_five_pairs(() => {
    expect send("official", "PUBLISH rome\nBEGIN\nREPLACE rome cat kim") == "OK issue=1\nOK\nOK"
    expect send("official", "HOLD rome 1 0") == """
      * rome dee kim main qualifying out
      * rome gia hal qualifying reserve qualifying
      OK total=2
      """
  })
}

test "a late finish that only moves pairs with substitutes has to be previewed" {
  with_five_pairs(() => {
    expect send(
      "official",
      """
        PUBLISH rome
        BEGIN
        REPLACE rome cat kim
        REPLACE rome eva lou
        TOURNAMENT baku open 2026-04-10 2026-05-01 16 8
        FINISH baku fay lou 5
        COMMIT
        """,
    ) == "OK issue=1\nOK\nOK\nOK\nOK\nOK\nERR stale"
    expect send("official", "PREVIEW\nCOMMIT") == """
      * rome fay lou qualifying main out
      * rome dee kim main qualifying out
      OK total=2
      OK
      """
  })
}

test "a replacement takes a transaction, and two registered players of whom the first is entered" {
  with_five_pairs(() => {
    expect send("official", "REPLACE rome cat kim") == "ERR no_transaction"
    expect_refusals([
      ("REPLACE rome cat", "arguments"),
      ("REPLACE rome cat kim lou", "arguments"),
      ("REPLACE rome cat Kim", "bad_name"),
      ("REPLACE rome kim kim", "same_player"),
      ("REPLACE oslo nobody nobody", "same_player"),
      ("REPLACE oslo cat kim", "no_tournament"),
      ("REPLACE oslo cat nobody", "no_tournament"),
      ("REPLACE rome cat nobody", "no_player"),
      ("REPLACE rome nobody kim", "no_player"),
      ("REPLACE rome kim nobody", "no_player"),
      ("REPLACE rome kim lou", "no_entry"),
      ("REPLACE rome kim ana", "no_entry"),
      ("REPLACE doha cat zoe", "no_entry"),
    ])
  })
}

test "a replacement puts nobody in two pairs, or twice in one" {
  with_five_pairs(() => {
    commit("official", "FINISH rome ana bea 1\nFINISH rome kim lou 2")
    expect_refusals([
      ("REPLACE rome cat dee", "same_player"),
      ("REPLACE rome cat eva", "taken"),  // Eva is entered with fay.
      ("REPLACE rome cat kim", "taken"),  // Kim finished with lou.
      ("REPLACE rome ana zoe", "taken"),  // Bea finished with ana.
    ])
    commit("official", "VOID rome ana bea")
    commit("official", "REPLACE rome ana zoe\nFINISH rome bea zoe 1")
  })
}

test "a player can be replaced at a full tournament" {
  with_five_pairs(() => {
    entries = List.filled_by(256, n => "PLAYER a{n + 1} b{n + 1}\nENTER oslo a{n + 1} b{n + 1}")
    commit("official", "TOURNAMENT oslo open 2026-06-10 2026-07-01 32 32\n{entries.join("\n")}")
    commit("official", "REPLACE oslo a1 zoe")
    expect send("fan", "OPEN oslo\nLIST main 0 1")
      == "OK date=2026-06-10 main=32 qualifying=32 reserve=192\n* 1 b1 zoe 0\nOK total=32 next=1"
  })
}

test "of two officials who replace the same player, the second is refused at the commit" {
  with_five_pairs(() => {
    begin_both(with_kim, "REPLACE rome cat lou")
    expect send("official", "COMMIT") == "OK"
    expect send("colleague", "COMMIT") == "ERR no_entry"
    expect_in_second_place("dee kim")
  })
}

test "a replacement goes by the pair that the leaving player is in at the commit" {
  with_five_pairs(() => {
    expect send("official", "BEGIN\n{with_kim}") == "OK\nOK"
    commit("colleague", "WITHDRAW rome cat dee\nENTER rome cat zoe")
    expect send("official", "COMMIT") == "OK"
    expect send("fan", "OPEN rome\nLIST qualifying")
      .ends_with("\n* 3 gia hal 80\n* 4 kim zoe 60\nOK total=2")
  })
}

test "two officials can each replace one of a pair's players at once" {
  with_five_pairs(() => {
    begin_both(with_kim, "REPLACE rome dee lou")
    replies = commit_both()
    expect replies == ["OK", "OK"]
    expect_in_second_place("kim lou")
  })
}

test "when two officials want one substitute at once, only one gets them" {
  (theirs, refusal) = each(
    ("REPLACE rome eva kim", "ERR taken"),
    ("ENTER rome kim lou", "ERR taken"),
    ("REPLACE rome dee kim", "ERR same_player"),
  )
  with_five_pairs(() => {
    begin_both(with_kim, theirs)
    replies = commit_both()
    expect replies.sorted() == [refusal, "OK"]
    expect send("fan", "OPEN rome\n{whole_list}").count("kim") == 1
  })
}

test "beside a correction or a late finish, the pairs that a replacement shifts have to be shown" {
  other = each("CORRECT doha gia hal 6", "FINISH doha ida joy 5")
  with_five_pairs(() => {
    send_valid("official", "PUBLISH rome\nBEGIN\n{other}")
    expect send("official", "REPLACE rome ana zoe\nCOMMIT\nPREVIEW\nCOMMIT") == """
      OK
      ERR stale
      * rome eva fay qualifying main qualifying
      * rome bea zoe main qualifying out
      OK total=2
      OK
      """
  })
}
