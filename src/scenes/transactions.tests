// Transactions are saved whole or not at all, and never undo another official's change.
import random
import server/scenarios { close, set_disk_fault, write_bytes }
import ../main { league_token, tour_token }
import ./client { commit, commit_both, commit_during, outcome, player_count, send, send_valid }
import ./seasons { cut_qualifying, with_five_pairs, with_season, with_tour }

with scenarios

const put_off_deadline = "AMEND rome open 2026-06-17 2026-07-01 2 2"

// ## Transactions

test "nobody sees a transaction until it's committed" {
  with_tour(() => {
    expect send("official", "BEGIN\nPLAYER ivy\nROLLBACK") == "OK\nOK\nOK"
    expect send("colleague", "BEGIN\nPLAYER joy") == "OK\nOK"
    close("colleague")
    expect send("official", "BEGIN\nPLAYER ivy joy") == "OK\nOK"
    expect player_count() == 8
    expect send("official", "COMMIT") == "OK"
    expect player_count() == 10
  })
}

test "one refused line aborts the whole transaction" {
  (line, code) = each(
    ("PLAYER joy ana", "exists"),
    ("PLAYER Joy", "bad_name"),
    ("SETTINGS 0 365", "bad_number"),
    ("GRADE gold 1:5 2:6", "bad_scale"),
    ("GRADE gold", "arguments"),
    ("BEGIN", "in_transaction"),
  )
  with_tour(() => {
    expect send("official", "BEGIN\nPLAYER ivy\n{line}\nPLAYER kim\nCOMMIT")
      == "OK\nOK\nERR {code}\nERR aborted\nERR aborted"
    expect player_count() == 8
    commit("official", "PLAYER ivy")
  })
}

test "USE drops an open transaction, so later updates never go to the previous circuit" {
  with_tour(() => {
    expect send("official", "BEGIN\nPLAYER ivy\nUSE league\nCOMMIT\nBEGIN")
      == "OK\nOK\nERR no_circuit\nERR no_session\nERR no_session"
    expect player_count() == 8
  })
}

test "a commit that clashes with an earlier one saves nothing" {
  with_tour(() => {
    expect send("official", "BEGIN\nPLAYER ivy\nPLAYER joy") == "OK\nOK\nOK"
    commit("colleague", "PLAYER joy")
    expect send("official", "COMMIT\nCOMMIT") == "ERR exists\nERR no_transaction"
    expect player_count() == 9
  })
}

test "whatever fails, a transaction is saved whole or not at all, and a confirmed one is kept" {
  with_tour(() => {
    expect send("official", "BEGIN\nPLAYER ivy\nPLAYER joy") == "OK\nOK\nOK"
    reply = simulate(() => send("official", "COMMIT"))
    count = player_count()
    if reply == "OK" { expect count == 10 }
    if reply == "ERR not_saved" { expect count == 8 }
    expect count is 8 | 10
  })
}

// ## Tournaments

test "tournaments and their finishes can be listed" {
  with_season(() => {
    expect send("fan", "TOURNAMENTS\nFINISHES oslo\nFINISHES lima") == """
      * doha open 2026-02-10 2026-03-01 2 1 0
      * oslo open 2026-04-10 2026-05-01 2 1 0
      * rome open 2026-06-10 2026-07-01 2 1 0
      OK total=3
      * 1 ana dee 100
      * 3 bea cat 60
      * 5 eva fay 40
      OK total=3
      ERR no_tournament
      """
  })
}

test "updates that make no sense are refused" {
  with_season(() => {
    refusals: List<(Text, Text)> = [
      ("GRADE open 1:5", "exists"),
      ("GRADE gold 1:1000001", "bad_number"),
      ("TOURNAMENT rome open 2027-01-01 2027-01-02 2 1", "exists"),
      ("TOURNAMENT lima gold 2027-01-01 2027-01-02 2 1", "no_grade"),
      ("TOURNAMENT lima open 2027-01-01 2027-01-01 2 1", "bad_deadline"),
      ("TOURNAMENT lima open 2027-01-01 2027-02-29 2 1", "bad_date"),
      ("TOURNAMENT lima open 2027-01-01 2027-01-02 257 1", "bad_number"),
      ("ENTER lima ana bea", "no_tournament"),
      ("ENTER oslo gia zoe", "no_player"),
      ("ENTER oslo gia gia", "same_player"),
      ("ENTER rome ana cat", "taken"),
      ("WITHDRAW rome ana cat", "no_entry"),
      ("FINISH oslo abe gia 9", "no_player"),
      ("FINISH oslo ana gia 9", "taken"),
      ("FINISH oslo ana dee 2", "exists"),
      ("CORRECT oslo gia hal 1", "no_finish"),
      ("VOID oslo gia hal", "no_finish"),
      ("AMEND oslo gold 2026-04-10 2026-05-01 2 1", "no_grade"),
      ("FINISH oslo gia hal 0", "bad_number"),
      ("FINISH oslo gia hal 99999999999999999999", "bad_number"),
    ]
    for (update, code) in refusals {
      expect send("official", "BEGIN\n{update}\nCOMMIT") == "OK\nERR {code}\nERR aborted"
    }
  })
}

test "when two officials enter one player with different partners at once, only one succeeds" {
  with_season(() => {
    expect send("official", "BEGIN\nENTER oslo gia hal") == "OK\nOK"
    expect send("colleague", "BEGIN\nPLAYER ivy\nENTER oslo gia ivy") == "OK\nOK\nOK"
    replies = commit_both()
    expect replies.sorted() == ["ERR taken", "OK"]
  })
}

// ## Failed commits

test "a script publishes nothing after its commit was refused, until it sends USE again" {
  with_five_pairs(() => {
    expect send(
      "official",
      "BEGIN\nWITHDRAW rome ana bea\nENTER rome kim luo\nCOMMIT\nPUBLISH rome\nISSUE rome",
    ) == "OK\nOK\nERR no_player\nERR aborted\nERR commit_failed\nERR no_issue"
    commit("official", "WITHDRAW rome ana bea")
    expect outcome("official", "PUBLISH rome") == "ERR commit_failed"
    expect send("colleague", "PUBLISH rome") == "OK issue=1"

    refusal = write_bytes("official", "REISSUE rome 1 Typo\n", 1s).bytes().utf8_lossy()
    expect refusal.starts_with("ERR commit_failed ") and refusal.contains("send USE again")
    expect send("official", "USE tour {tour_token}\nREISSUE rome 1 Typo") == "OK\nOK issue=2"
  })
}

// This goes only by the replies that the client has seen, whatever made a commit fail.
test "whatever a client sends, it can publish just if no commit has failed since its USE" (
  seed: u64,
) {
  set_time_limit(120s)
  var rng = random.new(seed)
  lines: List<Text> = [
    "USE tour",
    "USE tour {tour_token}",
    "USE tour {tour_token}",
    "BEGIN",
    "BEGIN",
    "BEGIN\nHOLD rome 0 1\nWITHDRAW rome ana bea",
    "BEGIN\nENTER rome kim lou",
    "PLAYER ana",
    "PREVIEW",
    "ROLLBACK",
    "COMMIT",
    "commit",
    "COMMIT now",
  ]
  with_five_pairs(() => {
    expect send("colleague", "PUBLISH rome") == "OK issue=1"
    var is_official = true, is_open = false, has_failed = false, issue = 1
    for _ in 0..40 {
      if rng.below(8) == 0 { _ = send("colleague", "BEGIN\nENTER rome kim lou\nCOMMIT") }
      for line in lines[rng.below(lines.size)].lines() {
        reply = send("official", line)
        match line.upper_ascii().cut(' ').0 {
          "USE" => (is_official, is_open, has_failed) = (line != "USE tour", false, false)
          "BEGIN" => if reply == "OK" { is_open = true }
          "ROLLBACK" => is_open = false
          "COMMIT" => {
            if reply is not "OK" | "ERR stale" { has_failed = true }
            if reply is not "ERR stale" | "ERR arguments" { is_open = false }
          }
          else => {}
        }
      }

      // Trying to publish aborts an open transaction, so most of those are left alone.
      if is_open and rng.below(4) > 0 { continue }

      replies =
        send("official", "PUBLISH rome\nREISSUE rome {issue} why").lines().map(it => copy it)
      if is_open {
        expect replies == ["ERR in_transaction", "ERR in_transaction"]
      } else if not is_official {
        expect replies == ["ERR not_official", "ERR not_official"]
      } else if has_failed {
        expect replies == ["ERR commit_failed", "ERR commit_failed"]
      } else {
        issue += 1
        expect replies == ["ERR published", "OK issue={issue}"]
      }
    }
  })
}

test "whatever fails, a script's list is published only with its updates" {
  with_five_pairs(() => {
    expect send("official", "BEGIN\nWITHDRAW rome ana bea") == "OK\nOK"
    _ = simulate(() => send("official", "COMMIT\nPUBLISH rome"))
    expect not send("later", "USE tour\nISSUE rome\nLIST main").contains("ana bea")
  })
}

test "a commit that the disk has no room for stops a script's publication too" {
  with_five_pairs(() => {
    set_disk_fault(:full)
    expect send("official", "BEGIN\nWITHDRAW rome ana bea\nCOMMIT") == "OK\nOK\nERR not_saved"
    set_disk_fault(:ok)
    expect send("official", "PUBLISH rome") == "ERR commit_failed"
  })
}

// ## Conflicts

test "an amendment doesn't undo another official's, even after a preview" {
  with_five_pairs(() => {
    send_valid("official", "BEGIN\n{cut_qualifying}")
    commit("colleague", put_off_deadline)
    expect send("official", "PREVIEW\nCOMMIT\nROLLBACK\nPUBLISH rome") == """
      * rome gia hal qualifying reserve unpublished
      OK total=1
      ERR conflict
      ERR no_transaction
      ERR commit_failed
      """
    expect send("fan", "TOURNAMENTS").contains("* rome open 2026-06-17 2026-07-01 2 2 0\n")
  })
}

test "holds and settings don't undo another official's either" {
  (mine, theirs, query, saved) = each(
    ("HOLD rome 1 0", "HOLD rome 0 1", "WILDCARDS rome", " main=0 qualifying=1"),
    ("SETTINGS 5 365", "SETTINGS 4 400", "INFO", " best=4 days=400 players=13"),
  )
  previews_again = each(true, false)
  with_five_pairs(() => {
    send_valid("official", "BEGIN\n{mine}")
    commit("colleague", theirs)
    if previews_again { send_valid("official", "PREVIEW") }
    expect send("official", "COMMIT") == "ERR conflict"
    expect send("fan", query).ends_with(saved)
  })
}

test "it's a conflict to write the very value that another official has saved since BEGIN" {
  with_five_pairs(() => {
    send_valid("official", "BEGIN\nHOLD rome 1 0")
    commit("colleague", "HOLD rome 1 0")
    expect send("official", "COMMIT\nWILDCARDS rome")
      == "ERR conflict\nOK total=0 main=1 qualifying=0"
  })
}

test "a value that was changed and then changed back is no conflict" {
  with_five_pairs(() => {
    send_valid("official", "BEGIN\nHOLD rome 1 0")
    commit("colleague", "HOLD rome 0 1")
    commit("colleague", "HOLD rome 0 0")
    expect send("official", "COMMIT\nWILDCARDS rome") == "OK\nOK total=0 main=1 qualifying=0"
  })
}

test "changes to values that an amendment doesn't write are no conflict" {
  with_five_pairs(() => {
    expect send("official", "BEGIN\n{put_off_deadline}") == "OK\nOK total=0"
    commit(
      "colleague",
      """
        ENTER rome kim lou
        HOLD rome 0 1
        SETTINGS 5 365
        AMEND doha open 2026-02-11 2026-03-01 16 8
        """,
    )
    expect send("official", "COMMIT") == "OK"
  })
}

test "what didn't exist at BEGIN has changed, unless the transaction adds it itself" {
  with_five_pairs(() => {
    lima = "lima open 2026-08-10 2026-09-01 2"
    expect send("official", "BEGIN") == "OK"
    commit("colleague", "TOURNAMENT {lima} 2\nAMEND {lima} 1\nHOLD lima 1 0")
    expect send("official", "PREVIEW\nAMEND {lima} 0\nCOMMIT")
      == "OK total=0\nOK total=0\nERR conflict"

    for who in ["official", "colleague"] {
      expect send(who, "USE league {league_token}\nBEGIN\nSETTINGS 1 7") == "OK\nOK\nOK total=0"
    }

    expect send("colleague", "COMMIT") == "OK"
    expect send("official", "COMMIT") == "ERR conflict"
  })
}

test "a change that's saved during a commit is a conflict too, after the updates' own refusals" {
  (mine, theirs, expected) = each(
    (cut_qualifying, put_off_deadline, "ERR conflict"),
    ("HOLD rome 1 0", "HOLD rome 0 1", "ERR conflict"),
    ("SETTINGS 5 365", "SETTINGS 4 400", "ERR conflict"),
    ("SETTINGS 5 365\nPLAYER ivy", "SETTINGS 4 400\nPLAYER ivy", "ERR exists"),
    (cut_qualifying, "SETTINGS 4 400", "ERR stale"),
  )
  with_five_pairs(() => {
    send_valid("official", "BEGIN\n{mine}")
    send_valid("colleague", "BEGIN\n{theirs}")
    expect commit_during("COMMIT") == ("OK", expected)
  })
}

test "without a conflict, a change during a correction's commit makes it stale, even if they clash" {
  with_five_pairs(() => {
    send_valid("official", "BEGIN\n{cut_qualifying}\nPLAYER ivy")
    expect send("colleague", "BEGIN\nPLAYER ivy") == "OK\nOK"
    expect commit_during("COMMIT") == ("OK", "ERR stale")
    expect send("official", "COMMIT") == "ERR exists"
  })
}
