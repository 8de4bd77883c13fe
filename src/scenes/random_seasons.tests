// Officials take random turns, and the server is compared with a plain model or with itself.
import random
import server/scenarios { power_loss, start }
import ../main { tour_token }
import ../season_model { Change, event_count, Model }
import ./client { commit, send, send_valid, whole_list }
import ./seasons { with_circuit }

with scenarios

// Starts the server with a random season, in which enough has happened for pairs to cross cutoffs.
fn with_random_season(seed: u64, scenario: fn(edit Model, edit random.Rng)) {
  var rng = random.new(seed)
  var model = Model(edit rng)
  var lines = model.setup()
  for _ in 0..100 {
    change = model.random_change(edit rng)
    model = model.after(change) else continue
    lines.push(change.line())
  }

  with_circuit(lines.join("\n"), () => scenario(edit model, edit rng))
}

// What an official's open transaction should hold.
type Pending {
  who: Text,
  begun: Model,
  base: Model,
  changes: List<Change> = [],
  shown: Text = "OK total=0",
}

fn begin(who: Str, saved: Model) -> Pending {
  expect send(who, "BEGIN") == "OK"
  Pending { who, begun: saved, base: saved }
}

fn Pending.draft(self) -> Model {
  @base.after_all(@changes) else panic("each change was valid")
}

fn Pending.add(edit self, change: Change) {
  next = @draft().after(change) else return
  @changes.push(change)
  if change.is_correction() { @shown = @base.preview(next) }
  expect send(@who, change.line()) == if change.is_correction() { @shown } else { "OK" }
}

fn is_clash(reply: Str) -> Bool {
  reply is "ERR exists" | "ERR taken" | "ERR no_entry" | "ERR no_finish"
    or reply is "ERR bad_hold" | "ERR full" | "ERR no_card" | "ERR same_player"
}

fn Pending.preview(edit self, saved: Model) {
  reply = send(@who, "PREVIEW")
  next = saved.after_all(@changes) else {
    expect is_clash(reply) and send(@who, "COMMIT") == "ERR aborted"
    self = begin(@who, saved)
    return
  }

  expect reply == saved.preview(next)
  (@base, @shown) = (saved, reply)
}

fn Pending.commit(edit self, edit saved: Model) {
  reply = send(@who, "COMMIT")
  match saved.after_all(@changes) {
    none => expect is_clash(reply)
    some(_) if @changes.any(change => change.overwrites(@begun, saved)) =>
      expect reply == "ERR conflict"
    some(next) => {
      preview = saved.preview(next)
      if season_model.needs_preview(@changes, preview) and preview != @shown {
        expect reply == "ERR stale"
        return
      }

      expect reply == "OK"
      saved = next
    }
  }

  self = begin(@who, saved)
}

fn expect_list(opening: Str, rows: [season_model.Row]) {
  listed =
    send("fan", "{opening}\n{whole_list}").lines().filter(line => line.starts_with("* ")).join("\n")
  expect listed
    == List
      .filled_by(rows.size, at => {
        (pair, points, _, is_wild) = rows[at]
        "* {at + 1} {pair} {points}{if is_wild { " wild" } else { "" }}"
      })
      .join("\n")
}

// Has an official try pairings among their commits and publications, and returns all that two other
// clients are told. Only `secret` chooses the pairings, and without one the official tries none.
fn seen_by_others(seed: u64, secret: u64?) -> List<Text> {
  var seen = List<Text>(), secret_rng = random.new(secret else 0)
  with_random_season(seed, (edit saved, edit rng) => {
    for n in 0..event_count {
      seen.push(send("fan", "OPEN t{n}"))
      _ = send("official", "OPEN t{n}\nBEGIN")
      for _ in 0..3 {
        pair = "p{secret_rng.below(5)} p{5 + secret_rng.below(5)}"
        trial = if secret_rng.below(3) == 0 { "TRY {pair}\nDROP {pair}" } else { "TRY {pair}" }
        send_valid("official", if secret is none { "LIST main" } else { trial })

        change = saved.random_change(edit rng)
        saved = saved.after(change) else continue
        _ = send("official", change.line())
      }

      expect send("official", "PREVIEW\nCOMMIT\nPUBLISH t{n}").ends_with("\nOK\nOK issue=1")
      seen.push(send("fan", "{whole_list}\n{every_pair}\nTRY p0 p5\nDROP p1 p6\nRESET"))
      seen.push(send("colleague", "BEGIN\nENTER t{n} p{n} p9\nPREVIEW\nROLLBACK"))
      seen.push(send("colleague", "OPEN t{n}\n{whole_list}\nRANKINGS\nFINISHES t{n}\nCHANGES t{n}"))
    }

    power_loss()
    start([])
    seen.push(send("later", "USE tour\nINFO\nTOURNAMENTS"))
    for n in 0..event_count {
      seen.push(send("later", "OPEN t{n}\n{whole_list}\nISSUE t{n}\n{whole_list}"))
    }
  })

  // An issue's time only says when the official sent PUBLISH, which longer requests put off.
  seen.flat_map(replies => replies.lines().map(line => copy line.cut_text(" at=").0))
}

// Asks about each pair that `seen_by_others` may try.
const every_pair: Text = List.filled_by(25, n => "PAIR p{n / 5} p{5 + n % 5}").join("\n")

// ## Against a model

test "however two officials take turns, a commit is stale just when it needs a new preview" (
  seed: u64,
) {
  set_time_limit(120s)
  with_random_season(seed, (edit saved, edit rng) => {
    expect send("publisher", "USE tour {tour_token}") == "OK"
    var issued = List.filled(event_count, 0)
    var officials = [begin("official", saved), begin("colleague", saved)]
    for _ in 0..120 {
      edit pending = officials[rng.below(2)]
      match rng.below(12) {
        0 => {
          n = rng.below(event_count)
          line = if issued[n] == 0 { "PUBLISH t{n}" } else { "REISSUE t{n} {issued[n]} why" }
          issued[n] += 1
          expect send("publisher", line) == "OK issue={issued[n]}"
          saved.publish(n)
        }
        1 => pending.preview(saved)
        2 | 3 => pending.commit(edit saved)
        else => pending.add(pending.draft().random_change(edit rng))
      }
    }

    for n, event in saved.events { expect_list("OPEN t{n}", saved.list(event)) }
    for n, event in saved.events { expect send("fan", "WILDCARDS t{n}") == event.wild_cards() }
    for n, rows in saved.published { expect_list("ISSUE t{n}", rows) }
  })
}

// Officials who take turns have short transactions. Here each preview is worked out from a long
// line of earlier ones.
test "however long a transaction is, each correction replies with its whole preview" (seed: u64) {
  set_time_limit(120s)
  with_random_season(seed, (edit saved, edit rng) => {
    var pending = begin("official", saved)
    for _ in 0..80 { pending.add(pending.draft().random_change(edit rng)) }
    pending.commit(edit saved)
  })
}

// Random changes seldom write the same value, so here the two officials do little else.
test "however two officials take turns, neither overwrites a value that has changed since BEGIN" (
  seed: u64,
) {
  set_time_limit(120s)
  with_random_season(seed, (edit saved, edit rng) => {
    var officials = [begin("official", saved), begin("colleague", saved)]
    for _ in 0..100 {
      edit pending = officials[rng.below(2)]
      n = rng.below(2)
      match rng.below(10) {
        0 => pending.preview(saved)
        1..=4 => pending.commit(edit saved)
        5 => pending.add(:settings(1 + rng.below(2), 5 + rng.below(2)))
        6 | 7 => pending.add(:hold(n, rng.below(2), rng.below(2)))
        else => pending.add(:amend(n, saved.events[n].with_one_new_detail(edit rng)))
      }
    }

    for n, event in saved.events { expect_list("OPEN t{n}", saved.list(event)) }
    for n, event in saved.events { expect send("fan", "WILDCARDS t{n}") == event.wild_cards() }
  })
}

// Most random transactions with a finish need a preview for a correction anyway, so these have
// none.
test "without a correction, a commit is stale just when a finish would upset a published list unseen" (
  seed: u64,
) {
  set_time_limit(120s)
  with_random_season(seed, (edit saved, edit rng) => {
    // Some lists are published before any result has been recorded.
    for n in 0..event_count {
      for (team, _) in copy saved.events[n].places {
        void: Change = :void(n, team)
        commit("official", void.line())
        saved = saved.after(void) else panic("it has that finish")
      }
    }

    for n in 0..event_count {
      if rng.below(3) == 0 { continue }
      expect send("official", "PUBLISH t{n}") == "OK issue=1"
      saved.publish(n)
    }

    var officials = [begin("official", saved), begin("colleague", saved)]
    for _ in 0..200 {
      edit pending = officials[rng.below(2)]
      match rng.below(12) {
        0 => pending.preview(saved)
        1 | 2 => pending.commit(edit saved)
        else => {
          change = pending.draft().random_change(edit rng)
          if not change.is_correction() { pending.add(change) }
        }
      }
    }

    for n, event in saved.events { expect_list("OPEN t{n}", saved.list(event)) }
  })
}

// ## Privacy

test "nobody else can tell whether an official has tried pairings" (seed: u64, secret: u64) {
  set_time_limit(120s)
  expect seen_by_others(seed, secret) == seen_by_others(seed, none)
}
