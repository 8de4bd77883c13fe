// What anyone can open and ask about.
import tasks
import server/scenarios { wait }
import ../main { league_token }
import ./client { commit, send, whole_list }
import ./seasons { rome_list, with_season }

with scenarios

// Each verb with up to two arguments, which may be valid, unknown, malformed or of the wrong kind.
fn lines_starting_with(verbs: [Str]) -> List<Text> {
  words = ["", "rome", "lima", "Rome", "ana", "1", "0", "2026-06-10", "2026-02-30"]
  verbs.flat_map(verb => words.flat_map(first => words.map(second => "{verb} {first} {second}")))
}

const questions = "LIST main\nRANKINGS 0 1\nPOINTS ana"

// ## Snapshots

test "the rankings come in pages, and players with the same points share a rank" {
  with_season(() => {
    expect send(
      "fan",
      "RANKINGS\nDATE 2026-03-01\nRANKINGS 0 3\nRANKINGS 3 2\nRANKINGS 7\nRANKINGS 99",
    ) == """
      ERR no_view
      OK date=2026-03-01
      * 1 ana 100
      * 1 bea 100
      * 3 cat 80
      OK total=8 next=3
      * 3 eva 80
      * 5 dee 60
      OK total=8 next=5
      * 7 hal 40
      OK total=8
      OK total=8
      """
  })
}

test "a player's points are listed result by result, and roll off after the period" {
  with_season(() => {
    expect send("fan", "DATE 2027-02-28\nPOINTS dee\nDATE 2027-03-01\nPOINTS dee\nPOINTS zoe")
      == """
        OK date=2027-02-28
        * dee oslo 2026-05-01 ana 1 100
        * dee doha 2026-03-01 fay 3 60
        OK points=160
        OK date=2027-03-01
        * dee oslo 2026-05-01 ana 1 100
        OK points=100
        ERR no_player
        """
  })
}

test "a snapshot doesn't change until it's opened again" {
  with_season(() => {
    expect send("fan", "DATE 2026-06-01") == "OK date=2026-06-01"
    commit("official", "FINISH oslo gia hal 2")
    expect send("fan", "RANKINGS 7") == "* 7 hal 40\nOK total=8"
    expect send("fan", "POINTS hal").ends_with("OK points=40")
    expect send("fan", "DATE 2026-06-01\nPOINTS hal").ends_with("OK points=120")
  })
}

test "a snapshot is closed after four hours, however busy its session is" {
  with_season(() => {
    _ = send("fan", "DATE 2026-06-01")
    for _ in 0..17 {
      wait(14m, jumps: 1)
      expect send("fan", "RANKINGS 8") == "OK total=8"
    }

    wait(2m, jumps: 1)
    expect send("fan", "RANKINGS 8") == "ERR no_view"
  })
}

test "results at one circuit don't count at another" {
  with_season(() => {
    expect send("neighbor", "USE league {league_token}") == "OK"
    commit("neighbor", "SETTINGS 5 365\nPLAYER ana")
    expect send("neighbor", "DATE 2026-06-01\nRANKINGS")
      == "OK date=2026-06-01\n* 1 ana 0\nOK total=1"
  })
}

// ## Entry lists

test "an entry list is ranked at its deadline, and each section comes in pages" {
  with_season(() => {
    commit(
      "official",
      """
        TOURNAMENT late open 2026-06-01 2026-06-11 2 1
        FINISH late gia hal 1
        FINISH rome gia hal 1
        """,
    )
    expect send("fan", "OPEN rome") == "OK date=2026-06-10 main=2 qualifying=1 reserve=1"
    expect send("fan", whole_list) == rome_list
    expect send("fan", "LIST main 0 1\nLIST main 1 1\nLIST main 0 0\nLIST wild") == """
      * 1 ana bea 360
      OK total=2 next=1
      * 2 cat dee 300
      OK total=2
      ERR bad_number
      ERR arguments
      """
  })
}

test "any pair's points can be listed, whether or not it's entered" {
  with_season(() => {
    expect send("fan", "OPEN rome\nPAIR fay eva\nPAIR gia hal").ends_with("""
      * eva doha 2026-03-01 cat 2 80
      * eva oslo 2026-05-01 fay 5 40
      * fay doha 2026-03-01 dee 3 60
      * fay oslo 2026-05-01 eva 5 40
      OK points=220 position=3 section=qualifying
      * gia doha 2026-03-01 hal 5 40
      * hal doha 2026-03-01 gia 5 40
      OK points=80 position=4 section=reserve
      """)
    expect send("fan", "PAIR ana gia").ends_with("\nOK points=240")
  })
}

test "if a tournament can't be opened, the previous one isn't listed in its place" {
  with_season(() => {
    expect send("fan", "DATE 2026-06-10\nLIST main") == "OK date=2026-06-10\nERR no_list"
    expect send("fan", "OPEN rome\nOPEN lima\nLIST main")
      .ends_with("ERR no_tournament\nERR no_view")
  })
}

test "if a request for an issue is mistyped, a trial isn't listed in its place" {
  with_season(() => {
    expect send("official", "PUBLISH rome") == "OK issue=1"
    _ = send("fan", "OPEN rome\nTRY ana cat")
    expect send("fan", "ISSUE Rome\nLIST main") == "ERR bad_name\nERR no_view"
  })
}

test "after any request to open something, the answers don't depend on what was open before" {
  with_season(() => {
    expect send("official", "PUBLISH rome") == "OK issue=1"
    for line in lines_starting_with(["DATE", "OPEN", "issue"]) {
      _ = send("fan", "OPEN rome\nTRY ana cat")
      expect "OK\n{send("fan", "{line}\n{questions}")}"
        == send("newcomer", "USE tour\n{line}\n{questions}")
    }
  })
}

test "no other mistake closes what's open" {
  with_season(() => {
    _ = send("fan", "OPEN rome\nTRY ana cat")
    answers = send("fan", questions)
    for line in lines_starting_with(["TRY", "DROP", "LIST", "PAIR", "CHANGES", "PUBLISH"]) {
      expect send("fan", "{line}\n{questions}").ends_with(answers)
    }
  })
}

// ## Trials

test "a trial pair takes the place of its players' pairs, and trials build on each other" {
  with_season(() => {
    _ = send("fan", "OPEN rome")
    expect send("fan", "TRY cat ana\nTRY bea hal\nDROP ana cat\nLIST main") == """
      * ana cat out main
      * eva fay qualifying main
      * gia hal reserve qualifying
      * ana bea main out
      * cat dee main out
      OK total=5
      * bea hal out qualifying
      * gia hal qualifying out
      OK total=2
      * bea hal qualifying main
      * ana cat main out
      OK total=2
      * 1 eva fay 220
      * 2 bea hal 200
      OK total=2
      """
    expect send("fan", "RESET\n{whole_list}").ends_with(rome_list)
  })
}

test "a trial that's refused, or is already entered, changes nothing" {
  with_season(() => {
    expect send("fan", "TRY ana cat\nDATE 2026-06-10\nTRY ana cat")
      == "ERR no_view\nOK date=2026-06-10\nERR no_trial"
    _ = send("fan", "OPEN rome")
    expect send("fan", "TRY ana zoe\nDROP ana cat\nTRY ana bea\n{whole_list}")
      == "ERR no_player\nERR no_entry\nOK total=0\n{rome_list}"
  })
}

test "trials are private, even an official's in a transaction that's committed" {
  with_season(() => {
    pairings = [("official", "ana cat"), ("fan", "ana dee")]
    lists = simulate(only: [], () => tasks.map(pairings, ((who, pair)) => {
      _ = send(who, "OPEN rome\nTRY {pair}")
      send(who, "LIST main 0 1")
    }))

    expect lists == ["* 1 ana cat 340\nOK total=2 next=1", "* 1 ana dee 360\nOK total=2 next=1"]

    expect send("official", "BEGIN\nTRY bea dee\nPLAYER ivy\nCOMMIT").ends_with("OK\nOK")
    expect send("colleague", "OPEN rome\n{whole_list}").ends_with(rome_list)
  })
}

test "a trial isn't bound by who played together, or by later commits" {
  with_season(() => {
    _ = send("fan", "OPEN oslo")
    commit("official", "PLAYER ivy joy\nENTER oslo ivy joy")
    expect send("fan", "TRY ana bea\nTRY ivy cat\nLIST main")
      == "* ana bea out main\nOK total=1\nERR no_player\n* 1 ana bea 200\nOK total=1"
  })
}
