// How a finish earns points, and which of a player's results count.
import time { Date }
import ./names { Name }

pub type BestCount = Int where 1 <= it <= 30
pub type PeriodDays = Int where 1 <= it <= 3660
pub type Place = Int where 1 <= it <= 1000
pub type Points = Int where 0 <= it <= 1_000_000

// A player's `best` results of the last `days` days count.
pub data Settings { best: BestCount, days: PeriodDays }

// ## Scales

// Each player earns `points` for this place, and for those after it up to the next step.
pub data Step { place: Place, points: Points }

// The points for each place at one grade of tournament.
pub data Scale { steps: List<Step> } where is_scale(steps)

pub fn is_scale(steps: [Step]) -> Bool {
  steps.size > 0 and steps[0].place == 1 and every later in 0..steps.size {
    every earlier in 0..later {
      steps[earlier].place < steps[later].place and steps[earlier].points >= steps[later].points
    }
  }
}

pub fn Scale.points_for(self, place: Place) -> Points {
  claim every at, step in @steps {
    if step.place <= place and (at + 1 == @steps.size or place < @steps[at + 1].place) {
      result == step.points
    }
  }

  step = @steps.last_where(step => step.place <= place) else panic("a scale starts at first place")
  step.points
}

pub proof fn a_better_finish_never_earns_less(scale: Scale, better: Place, worse: Place) {
  require better <= worse
  claim scale.points_for(better) >= scale.points_for(worse)
}

// ## Counting

// One player's finish at one tournament. It's dated by the tournament's last day.
pub data Result { tournament: Name, date: Date, partner: Name, place: Place, points: Points }

// The period ends with `today`, and has exactly `days` days.
pub fn Settings.is_in_period(self, date: Date, today: Date) -> Bool {
  claim result == (0 <= time.days_between(date, today) < @days)

  0 <= today.day_number() - date.day_number() < @days
}

// Of two results with the same points, the later one goes first. The other tests are only there so
// that the order never depends on how the two were found.
fn Result.counts_before(self, other: Result) -> Bool {
  if @points != other.points { return @points > other.points }
  if @date != other.date { return @date.day_number() > other.date.day_number() }
  (@place, @partner[..], @tournament[..]) > (other.place, other.partner[..], other.tournament[..])
}

// Returns the results that count on a day, best first.
pub fn count_best(take results: List<Result>, settings: Settings, today: Date) -> List<Result> {
  spec recent = (old results).filter(each => settings.is_in_period(each.date, today))

  // As many count as the circuit allows, and all are the player's own, from within the period.
  claim result.size == min(recent.size, settings.best)
  claim every counted in result {
    (old results).has(counted) and 0 <= time.days_between(counted.date, today) < settings.days
  }

  // None counts twice.
  claim every counted in result { result.count_of(counted) <= recent.count_of(counted) }

  // No result is left out in favor of a worse one.
  claim every other in recent {
    result.has(other) or every counted in result { counted.points >= other.points }
  }

  // Nor is one left out in favor of an earlier one with the same points.
  claim every other in recent {
    result.has(other) or every counted in result {
      counted.points > other.points or time.days_between(other.date, counted.date) >= 0
    }
  }

  var best = results
  best.retain(each => settings.is_in_period(each.date, today))
  best.sort_with((a, b) => a.counts_before(b))
  best.truncate(settings.best)
  best
}

// A player's counted results on one day. Their points aren't kept, so the two can't disagree.
pub data Standing { player: Name, counted: List<Result> }

pub fn Standing.points(self) -> Int { @counted.sum(counted => counted.points) }
