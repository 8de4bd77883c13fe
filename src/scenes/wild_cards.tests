// Wild cards, and the places that are held for them.
import server/scenarios { power_loss, start }
import ./client { commit, commit_both, expect_refusals, send, send_valid }
import ./seasons { last_pair_is_wild, with_five_pairs }

with scenarios

test "a held place stays empty until it's released" {
  with_five_pairs(() => {
    expect send("official", "BEGIN\nHOLD rome 1 0\nCOMMIT") == """
      OK
      * rome cat dee main qualifying unpublished
      * rome gia hal qualifying reserve unpublished
      OK total=2
      OK
      """
    expect send("fan", "OPEN rome\nLIST qualifying") == """
      OK date=2026-06-10 main=1 qualifying=2 reserve=2 held=1
      * 2 cat dee 120
      * 3 eva fay 120
      OK total=2
      """
    expect send("fan", "PAIR cat dee").ends_with("\nOK points=120 position=2 section=qualifying")
    commit("official", "HOLD rome 0 0")
    expect send("fan", "OPEN rome") == "OK date=2026-06-10 main=2 qualifying=2 reserve=1"
  })
}

test "an issue keeps its empty places, and a change to them alone is one that a reissue would make" {
  with_five_pairs(() => {
    commit("official", "HOLD rome 1 0\nAMEND rome open 2026-06-10 2026-07-01 8 8")
    expect send("official", "PUBLISH rome\nCHANGES rome")
      == "OK issue=1\nOK total=0 issue=1 differs=no"
    for held in ["0 0", "2 0", "0 1"] {
      commit("official", "HOLD rome {held}")
      expect send("fan", "CHANGES rome") == "OK total=0 issue=1 differs=yes"
      expect send("fan", "ISSUE rome")
        .starts_with("OK date=2026-06-10 main=5 qualifying=0 reserve=0 held=1 issue=1 at=")
    }
  })
}

test "a qualifying card doesn't keep a pair out of the main draw, and catches it if it falls" {
  with_five_pairs(() => {
    commit("official", "HOLD rome 0 1")
    expect send("official", "BEGIN\nGRANT rome cat dee qualifying\nCOMMIT")
      == "OK\n* rome gia hal reserve qualifying unpublished\nOK total=1\nOK"
    expect send("fan", "OPEN rome\nLIST main").ends_with("\n* 2 cat dee 120\nOK total=2")
    expect send("fan", "PAIR cat dee").ends_with("\nOK points=120 position=2 section=main")
    expect_refusals([("GRANT rome ida joy qualifying", "full"), ("HOLD rome 0 0", "bad_hold")])
    expect send("official", "BEGIN\nVOID doha cat dee\nCOMMIT") == """
      OK
      * rome eva fay qualifying main unpublished
      * rome cat dee main qualifying unpublished
      OK total=2
      OK
      """
    expect send("fan", "OPEN rome\nLIST qualifying")
      .ends_with("\n* 3 gia hal 80\n* 4 cat dee 0 wild\nOK total=2")
  })
}

test "a card that isn't needed still marks its pair, though not on the list that's published" {
  with_five_pairs(() => {
    expect send("official", "PUBLISH rome\nBEGIN") == "OK issue=1\nOK"
    expect send("official", "HOLD rome 1 0").ends_with("\nOK total=2")
    expect send("official", "GRANT rome ana bea main\nCOMMIT") == "OK total=0\nOK"
    expect send("fan", "CHANGES rome") == "OK total=0 issue=1 differs=yes"
    expect send("fan", "OPEN rome\nLIST main").contains("\n* 1 ana bea 200 wild\n")
    expect send("fan", "ISSUE rome\nLIST main").contains("\n* 1 ana bea 200\n")
  })
}

test "a section can't hold more places than it has, with or without a card" {
  held = each("HOLD rome 1 2", "HOLD rome 1 2\nGRANT rome ida joy main")
  with_five_pairs(() => {
    commit("official", held)
    expect_refusals([
      ("HOLD rome 3 0", "bad_hold"),
      ("HOLD rome 0 3", "bad_hold"),
      ("HOLD rome 256 256", "bad_hold"),
      ("AMEND rome open 2026-06-10 2026-07-01 0 2", "bad_hold"),
      ("AMEND rome open 2026-06-10 2026-07-01 2 1", "bad_hold"),
      ("HOLD rome 257 0", "bad_number"),
      ("HOLD rome 0 -1", "bad_number"),
      ("HOLD rome 1", "arguments"),
      ("HOLD lima 0 0", "no_tournament"),
    ])
  })
}

test "a card takes an entry and a held place, and can be taken back" {
  with_five_pairs(() => {
    commit("official", "HOLD rome 1 0\nGRANT rome ida joy MAIN")
    expect_refusals([
      ("HOLD rome 0 0", "bad_hold"),
      ("GRANT rome gia hal reserve", "arguments"),
      ("GRANT rome gia hal", "arguments"),
      ("GRANT rome ana cat main", "no_entry"),
      ("GRANT rome ana zoe main", "no_entry"),
      ("GRANT rome ida joy qualifying", "exists"),
      ("GRANT rome gia hal main", "full"),
      ("GRANT rome gia hal qualifying", "full"),
      ("REVOKE rome ana bea", "no_card"),
      ("REVOKE rome ana zoe", "no_card"),
    ])
    expect send("official", "BEGIN\nREVOKE rome ida joy\nROLLBACK")
      == "OK\n* rome ida joy main reserve unpublished\nOK total=1\nOK"
  })
}

test "anyone can list the saved cards, in order of entry, and an amendment keeps them" {
  with_five_pairs(() => {
    commit(
      "official",
      """
        HOLD rome 2 1
        GRANT rome ida joy main
        GRANT rome cat dee qualifying
        AMEND rome open 2026-06-11 2026-07-01 3 1
        """,
    )
    expect send("official", "BEGIN\nGRANT rome ana bea main\nWILDCARDS rome")
      .ends_with("\n* cat dee qualifying\n* ida joy main\nOK total=2 main=2 qualifying=1")
    expect send("fan", "WILDCARDS doha\nWILDCARDS lima\nWILDCARDS")
      == "OK total=0 main=0 qualifying=0\nERR no_tournament\nERR arguments"
  })
}

test "a card that's granted after publication is on the reissue, and survives a restart" {
  with_five_pairs(() => {
    commit("official", "HOLD rome 1 0")
    expect send("official", "PUBLISH rome\nBEGIN") == "OK issue=1\nOK"
    expect send("official", "GRANT rome joy ida main")
      == "* rome ida joy reserve main reserve\nOK total=1"
    expect send("official", "COMMIT\nREISSUE rome 1 A wild card") == "OK\nOK issue=2"
    power_loss()
    start([])
    expect send("later", "USE tour\nWILDCARDS rome")
      == "OK\n* ida joy main\nOK total=1 main=1 qualifying=0"
    expect send("later", "ISSUE rome")
      .starts_with("OK date=2026-06-10 main=2 qualifying=2 reserve=1 issue=2 ")
    expect send("later", "LIST main\nPAIR ida joy") == """
      * 1 ana bea 200
      * 2 ida joy 0 wild
      OK total=2
      OK points=0 position=2 section=main wild=yes
      """
    expect send("later", "ISSUE rome 1")
      .starts_with("OK date=2026-06-10 main=1 qualifying=2 reserve=2 held=1 issue=1 ")
  })
}

test "a card belongs to one entry, in a trial and in the saved data" {
  with_five_pairs(() => {
    commit("official", last_pair_is_wild)
    _ = send("fan", "OPEN rome")
    expect send("fan", "TRY ida joy\nTRY hal ida\nTRY ida joy\nRESET") == """
      OK total=0
      * hal ida out reserve
      * ida joy main out
      * gia hal reserve out
      OK total=3
      * ida joy out reserve
      * hal ida reserve out
      OK total=2
      * ida joy reserve main
      * gia hal out reserve
      OK total=2
      """
    expect send("fan", "DROP ida joy\nTRY ida joy\nWILDCARDS rome") == """
      * ida joy main out
      OK total=1
      * ida joy out reserve
      OK total=1
      * ida joy main
      OK total=1 main=1 qualifying=0
      """
    commit("official", "WITHDRAW rome ida joy\nENTER rome ida joy")
    expect send("fan", "WILDCARDS rome\nOPEN rome")
      == "OK total=0 main=1 qualifying=0\nOK date=2026-06-10 main=1 qualifying=2 reserve=2 held=1"
  })
}

test "a late finish needs a preview just when it upsets the list with its wild cards" {
  with_five_pairs(() => {
    commit("official", last_pair_is_wild)
    expect send("official", "PUBLISH rome") == "OK issue=1"
    commit("official", "FINISH doha ida joy 1")
    expect send(
      "official",
      "BEGIN\nTOURNAMENT baku open 2026-04-10 2026-05-01 16 8\nFINISH baku cat dee 3\nCOMMIT",
    ) == "OK\nOK\nOK\nERR stale"
    expect send("official", "PREVIEW\nCOMMIT") == """
      * rome cat dee qualifying main qualifying
      * rome ana bea main qualifying main
      OK total=2
      OK
      """
  })
}

test "a reissue would change nothing for a card that leaves no mark and no empty place" {
  with_five_pairs(() => {
    expect send("official", "PUBLISH rome") == "OK issue=1"
    commit("official", "HOLD rome 0 1\nGRANT rome cat dee qualifying")
    expect send("fan", "CHANGES rome") == "OK total=0 issue=1 differs=no"
  })
}

test "when two officials want one held place at once, only one gets it" {
  theirs = each("GRANT rome gia hal main", "HOLD rome 0 0")
  with_five_pairs(() => {
    commit("official", "HOLD rome 1 0")
    send_valid("official", "BEGIN\nGRANT rome ida joy main")
    send_valid("colleague", "BEGIN\n{theirs}")
    replies = commit_both()
    expect replies.count(reply => reply == "OK") == 1
    expect send("fan", "WILDCARDS rome")
      == if replies[0] == "OK" {
        "* ida joy main\nOK total=1 main=1 qualifying=0"
      } else if theirs == "HOLD rome 0 0" {
        "OK total=0 main=0 qualifying=0"
      } else {
        "* gia hal main\nOK total=1 main=1 qualifying=0"
      }
  })
}
