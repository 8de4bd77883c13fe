// Publishing and reissuing entry lists.
import tasks
import server/scenarios { power_loss, start }
import ../main { tour_token }
import ./client { commit, send, whole_list }
import ./seasons { rome_list, with_five_pairs, with_season }

with scenarios

test "a published list and its results stay as they were until it's reissued" {
  with_season(() => {
    expect send("official", "OPEN rome\nTRY ana cat\nPUBLISH rome").ends_with("\nOK issue=1")
    expect send("fan", "CHANGES rome") == "OK total=0 issue=1 differs=no"
    commit("official", "WITHDRAW rome cat dee\nFINISH oslo gia hal 2\nPREVIEW")
    expect send("official", "PUBLISH rome") == "ERR published"
    expect send("fan", "ISSUE rome")
      .starts_with("OK date=2026-06-10 main=2 qualifying=1 reserve=1 issue=1 at=")
    expect send("fan", whole_list) == rome_list
    expect send("fan", "POINTS hal") == "* hal doha 2026-03-01 gia 5 40\nOK points=40"
    expect send("fan", "CHANGES rome") == """
      * gia hal reserve main
      * cat dee main out
      OK total=2 issue=1 differs=yes
      """

    expect send("official", "REISSUE rome 1 Dée is injured") == "OK issue=2"
    power_loss()
    start([])
    expect send("later", "USE tour\nISSUE rome").ends_with(" reason=Dée is injured")
    expect send("later", "LIST main") == "* 1 ana bea 360\n* 2 gia hal 240\nOK total=2"
    expect send("later", "POINTS cat") == "ERR not_listed"
    expect send("later", "ISSUE rome 1\n{whole_list}").ends_with(rome_list)
    expect send("later", "TOURNAMENTS").contains("* rome open 2026-06-10 2026-07-01 2 1 2\n")
  })
}

test "a new deadline is a change that a reissue would make, even if no points change" {
  with_season(() => {
    expect send("official", "PUBLISH rome") == "OK issue=1"
    commit("official", "AMEND rome open 2026-06-11 2026-07-01 2 1")
    expect send("fan", "CHANGES rome") == "OK total=0 issue=1 differs=yes"
    expect send("official", "REISSUE rome 1 A day later") == "OK issue=2"
    expect send("fan", "ISSUE rome").starts_with("OK date=2026-06-11 ")
    expect send("fan", "CHANGES rome") == "OK total=0 issue=2 differs=no"
  })
}

test "publishing takes an official outside a transaction, and a reissue names what it replaces" {
  with_season(() => {
    expect send("fan", "PUBLISH rome\nISSUE rome\nCHANGES rome")
      == "ERR not_official\nERR no_issue\nERR no_issue"
    expect send("official", "BEGIN\nPUBLISH rome\nROLLBACK") == "OK\nERR in_transaction\nOK"
    expect send("official", "REISSUE rome 1 why\nPUBLISH lima\nPUBLISH rome")
      == "ERR no_issue\nERR no_tournament\nOK issue=1"
    expect send("fan", "REISSUE rome 1 why") == "ERR not_official"
    expect send("official", "REISSUE rome 1\nREISSUE rome 2 why\nREISSUE rome 1 \u{1b}[2J")
      == "ERR arguments\nERR not_latest\nERR bad_reason"
    expect send("fan", "ISSUE rome\nTRY ana cat\nRANKINGS")
      .ends_with("ERR no_trial\nERR no_snapshot")
  })
}

test "a reissue goes by the saved data, even if that has changed since its official looked" {
  with_five_pairs(() => {
    expect send("official", "PUBLISH rome\nCHANGES rome")
      == "OK issue=1\nOK total=0 issue=1 differs=no"
    commit("colleague", "WITHDRAW rome ana bea")
    expect send("official", "REISSUE rome 1 Typo") == "OK issue=2"
    expect send("official", "ISSUE rome\nLIST main")
      .ends_with("\n* 1 cat dee 120\n* 2 eva fay 120\nOK total=2")
  })
}

test "whatever fails, a reissue is made once or not at all, and the first issue is kept" {
  with_season(() => {
    expect send("official", "PUBLISH rome") == "OK issue=1"
    commit("official", "WITHDRAW rome cat dee")
    reply = simulate(() => send("official", "REISSUE rome 1 why"))
    retry = send("later", "USE tour {tour_token}\nREISSUE rome 1 why")
    if reply == "OK issue=2" { expect retry == "OK\nERR not_latest" }
    if reply == "ERR not_saved" { expect retry == "OK\nOK issue=2" }
    expect send("later", "CHANGES rome") == "OK total=0 issue=2 differs=no"
    expect send("later", "ISSUE rome 1\n{whole_list}").ends_with(rome_list)
  })
}

test "when two officials publish or reissue at once, only one does" {
  with_season(() => {
    officials = ["official", "colleague"]
    simulate(only: [], () => {
      expect tasks.map(officials, who => send(who, "PUBLISH rome")).sorted()
        == ["ERR published", "OK issue=1"]
      expect tasks.map(officials, who => send(who, "REISSUE rome 1 why")).sorted()
        == ["ERR not_latest", "OK issue=2"]
    })
  })
}
