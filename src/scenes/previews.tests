// What an official is shown before a correction or a late finish is saved.
import sim
import server/scenarios { kill, set_disk_fault, start, write_bytes }
import ./client { commit, commit_both, commit_during, send, send_valid, whole_list }
import ./seasons { cut_qualifying, rome_list, with_five_pairs, with_season }

with scenarios

// Ida and joy's result at doha was left out. A win takes them into rome's main draw, and fifth
// place only ties them with a pair that entered earlier.
const late_win = "BEGIN\nFINISH doha ida joy 1"

const late_win_preview = """
  * rome ida joy reserve main reserve
  * rome cat dee main qualifying main
  * rome gia hal qualifying reserve qualifying
  OK total=3
  """

// Sends the updates in a transaction, and then corrects a finish that no list of theirs counts.
// Returns the rows of that reply, and the bytes allocated for it, which stand in for its time.
fn cost_after(updates: [Text], correction: Str) -> (Int, Int) {
  // The first correction also previews any updates before it that had no preview of their own.
  send_valid("official", "BEGIN\n{updates.join("\n")}\nCORRECT doha gia hal 6")
  var reply = ""
  bytes = sim.bytes_allocated(() => reply = send("official", correction))
  expect not reply.contains("ERR") and send("official", "ROLLBACK") == "OK"
  (reply.count("* "), bytes)
}

// ## Previews and corrections

test "a preview lists the pairs that would cross a cutoff, and where each is published" {
  with_season(() => {
    commit(
      "official",
      """
        TOURNAMENT lima open 2026-07-10 2026-08-01 1 0
        ENTER lima gia hal
        ENTER lima eva fay
        TOURNAMENT year-on open 2027-05-01 2027-06-01 1 0
        ENTER year-on eva fay
        ENTER year-on gia hal
        """,
    )
    expect send("official", "PUBLISH rome") == "OK issue=1"
    expect send("official", "BEGIN\nPREVIEW\nFINISH oslo gia hal 2\nPREVIEW\nROLLBACK") == """
      OK
      OK total=0
      OK
      * lima gia hal reserve main unpublished
      * lima eva fay main reserve unpublished
      * rome gia hal reserve qualifying reserve
      * rome eva fay qualifying reserve qualifying
      OK total=4
      OK
      """
    expect send("fan", "OPEN rome\n{whole_list}").ends_with(rome_list)
  })
}

test "a preview of a withdrawal lists those who move up" {
  with_season(() => {
    expect send("official", "BEGIN\nWITHDRAW rome eva fay\nPREVIEW")
      == "OK\nOK\n* rome gia hal reserve qualifying unpublished\nOK total=1"
  })
}

test "each kind of correction previews its crossings, and leaves the published list alone" {
  swapped =
    "* rome eva fay qualifying main qualifying\n* rome cat dee main qualifying main\nOK total=2"
  (correction, expected) = each(
    ("CORRECT doha gia hal 3", "OK total=0"),
    ("CORRECT oslo eva fay 1", swapped),
    ("VOID oslo ana dee", swapped),
    (
      "SETTINGS 1 30",
      "* rome gia hal reserve main reserve\n* rome eva fay qualifying main qualifying\n"
        + "* rome cat dee main qualifying main\n* rome ana bea main reserve main\nOK total=4",
    ),
    ("AMEND oslo open 2026-04-10 2026-06-11 2 1", swapped),
  )
  with_season(() => {
    expect send("official", "PUBLISH rome\nBEGIN") == "OK issue=1\nOK"
    expect send("official", correction) == expected
    expect send("official", "COMMIT") == "OK"
    expect send("fan", "ISSUE rome\n{whole_list}").ends_with(rome_list)
    expect send("fan", "CHANGES rome").ends_with("differs=yes")
  })
}

test "a correction isn't saved if it would now move other pairs than were shown" {
  with_season(() => {
    expect send("official", "BEGIN\nCORRECT doha gia hal 1") == "OK\nOK total=0"
    commit("colleague", "FINISH oslo gia hal 5")
    expect send("official", "COMMIT\nCOMMIT") == "ERR stale\nERR stale"
    expect send("fan", "FINISHES doha").contains("* 5 gia hal 40")
    expect send("official", "PREVIEW\nCOMMIT") == """
      * rome gia hal reserve qualifying unpublished
      * rome eva fay qualifying reserve unpublished
      OK total=2
      OK
      """
    expect send("fan", "FINISHES doha").contains("* 1 gia hal 100")
  })
}

test "later updates make a preview stale only if they change who crosses" {
  with_season(() => {
    expect send("official", "BEGIN\nCORRECT doha gia hal 1\nPLAYER ivy") == "OK\nOK total=0\nOK"
    commit("colleague", "PLAYER joy")
    expect send("official", "COMMIT") == "OK"
    expect send("official", "BEGIN\nCORRECT doha gia hal 2\nFINISH oslo gia hal 1\nCOMMIT")
      == "OK\nOK total=0\nOK\nERR stale"
  })
}

test "of two corrections that only move a pair together, the second has to be previewed again" {
  with_season(() => {
    commit("official", "FINISH oslo gia hal 9")
    expect send("official", "BEGIN\nCORRECT doha gia hal 1") == "OK\nOK total=0"
    expect send("colleague", "BEGIN\nCORRECT oslo gia hal 3") == "OK\nOK total=0"
    replies = commit_both()
    expect replies.sorted() == ["ERR stale", "OK"]
  })
}

test "a correction isn't saved if a list that it showed is being published or reissued" {
  is_reissue = each(false, true)
  with_season(() => {
    if is_reissue {
      commit("colleague", "WITHDRAW rome eva fay")
      expect send("colleague", "PUBLISH rome") == "OK issue=1"
      commit("colleague", "ENTER rome eva fay")
    }

    expect send("official", "BEGIN\nCORRECT oslo eva fay 1")
      .contains("* rome eva fay qualifying main {if is_reissue { "out" } else { "unpublished" }}\n")

    (issued, committed) =
      commit_during(if is_reissue { "REISSUE rome 1 why" } else { "PUBLISH rome" })
    expect issued.starts_with("OK issue=") and committed == "ERR stale"
    expect send("official", "PREVIEW").contains("* rome eva fay qualifying main qualifying\n")
    expect send("official", "COMMIT") == "OK"
  })
}

test "a correction's preview is sent before it's saved, even if COMMIT has already arrived" {
  with_season(() => {
    set_disk_fault(:slow(2s))
    reply = write_bytes("official", "BEGIN\nCORRECT oslo eva fay 1\nCOMMIT\n", 1s)
    kill()
    set_disk_fault(:ok)
    start([])
    expect send("later", "USE tour\nFINISHES oslo").contains("* 1 eva fay 100\n")
    expect reply.bytes().utf8_lossy().contains("* rome eva fay qualifying main unpublished\n")
  })
}

// ## Late finishes

test "a finish that upsets a published list isn't saved until it has been previewed" {
  behind_first = "* 3 cat dee 60\n* 3 eva fay 60\n* 3 kim lou 60\n* 5 gia hal 40"
  with_five_pairs(() => {
    expect send("official", "PUBLISH rome") == "OK issue=1"
    expect send("official", "{late_win}\nCOMMIT\nCOMMIT") == "OK\nOK\nERR stale\nERR stale"
    expect send("official", "FINISHES doha") == "* 1 ana bea 100\n{behind_first}\nOK total=5"
    expect send("official", "PREVIEW\nCOMMIT") == "{late_win_preview}\nOK"
    expect send("official", "FINISHES doha")
      == "* 1 ana bea 100\n* 1 ida joy 100\n{behind_first}\nOK total=6"
    expect send("official", "ISSUE rome\nLIST main")
      .ends_with("\n* 1 ana bea 200\n* 2 cat dee 120\nOK total=2")
  })
}

test "a finish that moves nobody needs no preview, and nor does a withdrawal" {
  with_five_pairs(() => {
    expect send("official", "PUBLISH rome") == "OK issue=1"
    expect send("official", "BEGIN\nFINISH doha ida joy 5\nCOMMIT") == "OK\nOK\nOK"
    expect send("official", "BEGIN\nWITHDRAW rome cat dee\nCOMMIT") == "OK\nOK\nOK"
  })
}

test "a finish that only moves pairs on an unpublished list needs no preview" {
  has_other_list = each(false, true)
  with_five_pairs(() => {
    if has_other_list { expect send("official", "PUBLISH doha") == "OK issue=1" }
    expect send("official", "{late_win}\nCOMMIT") == "OK\nOK\nOK"
  })
}

test "a finish has to be previewed again if the list has been published since" {
  with_five_pairs(() => {
    expect send("official", "{late_win}\nPREVIEW").count(" unpublished\n") == 3
    expect send("colleague", "PUBLISH rome") == "OK issue=1"
    expect send("official", "COMMIT\nPREVIEW\nCOMMIT") == "ERR stale\n{late_win_preview}\nOK"
  })
}

test "a finish is checked against a list that's published during its commit" {
  has_other_list = each(false, true)
  (place, expected) = each((1, "ERR stale"), (5, "OK"))
  with_five_pairs(() => {
    if has_other_list { expect send("colleague", "PUBLISH doha") == "OK issue=1" }
    expect send("official", "BEGIN\nFINISH doha ida joy {place}") == "OK\nOK"
    expect commit_during("PUBLISH rome") == ("OK issue=1", expected)
    expect send("colleague", "FINISHES doha").contains("ida joy") == (expected == "OK")
    if expected != "OK" {
      expect send("official", "PREVIEW\nCOMMIT") == "{late_win_preview}\nOK"
    }
  })
}

test "another commit at the same moment makes a finish stale only if it then needs a new preview" {
  (mine, theirs, expected) = each(
    ("FINISH doha ida joy 5", "PLAYER ivy", "OK"),
    ("FINISH doha ida joy 5", "CORRECT doha gia hal 3", "OK"),
    ("FINISH doha ida joy 5", "VOID doha gia hal", "ERR stale"),
    ("FINISH doha ida joy 1\nPREVIEW", "PLAYER ivy", "OK"),
    ("FINISH doha ida joy 1\nPREVIEW", "WITHDRAW rome ida joy", "OK"),
    ("FINISH doha ida joy 1\nPREVIEW", "AMEND rome open 2026-06-10 2026-07-01 2 1", "ERR stale"),
  )
  with_five_pairs(() => {
    send_valid("official", "PUBLISH rome\nBEGIN\n{mine}")
    send_valid("colleague", "BEGIN\n{theirs}")
    expect commit_during("COMMIT") == ("OK", expected)
  })
}

test "with a finish, it's the whole transaction's preview that has to have been sent" {
  with_five_pairs(() => {
    expect send("official", "PUBLISH rome") == "OK issue=1"
    expect send("official", "BEGIN\nFINISH doha ida joy 5\nWITHDRAW rome cat dee\nCOMMIT\nROLLBACK")
      == "OK\nOK\nOK\nERR stale\nOK"

    // The preview gains rows at a list that isn't published.
    expect send("official", "{late_win}\nPREVIEW") == "OK\nOK\n{late_win_preview}"
    commit(
      "colleague",
      "TOURNAMENT lima open 2026-07-10 2026-08-01 1 1\nENTER lima ida joy\nENTER lima cat dee",
    )
    expect send("official", "COMMIT") == "ERR stale"
    expect send("official", "PREVIEW\nCOMMIT").ends_with("\nOK total=5\nOK")
  })
}

// ## The cost of a correction

test "a correction costs no more for the lists that only earlier updates affect, but for their rows" {
  earlier = each(
    "SETTINGS 1 365",
    "AMEND old open 2020-01-01 2020-01-03 8 8",
    "CORRECT old a0 b0 5",
    "VOID old a0 b0",
    "FINISH old a9 b9 5",
    "HOLD t# 0 1",
    "WITHDRAW t# a9 b9",
    "REPLACE t# a9 zoe",
  )
  with_five_pairs(() => {
    var season: List<Text> = ["TOURNAMENT old open 2020-01-01 2020-01-02 8 8"]
    for k in 0..10 { season.push("PLAYER a{k} b{k}") }
    for k in 0..9 { season.push("FINISH old a{k} b{k} 5") }
    for n in 0..20 {
      season.push("TOURNAMENT t{n} open 2020-02-01 2020-02-02 9 8")
      for k in 0..10 { season.push("ENTER t{n} a{k} b{k}") }
    }

    commit("official", season.join("\n"))
    updates =
      List.filled_by(if earlier.contains("#") { 20 } else { 1 }, n => earlier.replace("#", "{n}"))
    for correction in [
      "CORRECT doha ana bea 5",
      "VOID doha cat dee",
      "HOLD rome 1 0",
      cut_qualifying,
    ] {
      ((_, alone), (rows, bytes)) = (cost_after([], correction), cost_after(updates, correction))
      expect bytes <= 2 * alone + 1000 * rows
    }
  })
}

test "a correction keeps earlier rows in order, and has none for a tournament that's new" {
  with_five_pairs(() => {
    lists = ["rome-b", "rom", "rome0", "new"].map(name => """
      TOURNAMENT {name} open 2026-06-10 2026-07-01 1 0
      ENTER {name} ana bea
      """)
    commit("official", lists[..3].join("\n"))
    holds = ["rome0", "new", "rom", "rome-b"].map(name => "HOLD {name} 1 0").join("\n")
    send_valid("official", "BEGIN\n{lists[3]}\n{holds}")
    expect send("official", "HOLD rome 0 1\nCOMMIT") == """
      * rom ana bea main reserve unpublished
      * rome gia hal qualifying reserve unpublished
      * rome-b ana bea main reserve unpublished
      * rome0 ana bea main reserve unpublished
      OK total=4
      OK
      """
  })
}
