test "a pair is two different players, in either order" {
  expect Pair("bea", "ana") == Pair("ana", "bea")
  expect Pair("ana", "ana") fails :same_player
}

test "a player has to withdraw before entering with someone else, and loses their place in line" {
  var roster = Roster()
  roster.enter(Pair("ana", "bea"))
  roster.enter(Pair("cat", "dee"))
  expect roster.enter(Pair("bea", "ana")) fails :exists
  expect roster.enter(Pair("bea", "eve")) fails :taken
  expect roster.withdraw(Pair("bea", "eve")) fails :no_entry

  roster.withdraw(Pair("ana", "bea"))
  roster.enter(Pair("bea", "eve"))
  expect roster.entries == [Pair("cat", "dee"), Pair("bea", "eve")]
}

test "entries and finishes have to agree on who played with whom" {
  var roster = Roster()
  roster.enter(Pair("ana", "bea"))
  expect roster.record(Finish { pair: Pair("ana", "cat"), place: 1 }) fails :taken
  roster.record(Finish { pair: Pair("ana", "bea"), place: 1 })
  roster.record(Finish { pair: Pair("cat", "dee"), place: 2 })
  expect roster.enter(Pair("dee", "eve")) fails :taken
  roster.enter(Pair("cat", "dee"))
}

test "a finish is recorded once, and then corrected or voided" {
  var roster = Roster()
  pair = Pair("ana", "bea")
  expect roster.correct(Finish { pair, place: 2 }) fails :no_finish
  roster.record(Finish { pair, place: 1 })
  expect roster.record(Finish { pair, place: 2 }) fails :exists
  roster.correct(Finish { pair, place: 2 })
  expect roster.finishes == [Finish { pair, place: 2 }]
  roster.void(pair)
  expect roster.void(pair) fails :no_finish
}

test "a tournament has room for 256 entries and 256 finishes" {
  var roster = Roster()
  for n in 0..256 {
    roster.enter(Pair("a{n}", "b{n}"))
    roster.record(Finish { pair: Pair("a{n}", "b{n}"), place: 1 })
  }

  expect roster.enter(Pair("c", "d")) fails :full
  expect roster.record(Finish { pair: Pair("c", "d"), place: 1 }) fails :full
}
