// Keeps visitors from taking the memory that officials need in order to save.
import runtime
import server/slots
import ./rejection { Rejection }

// About the most that one request takes at a circuit's quotas, with its reply.
const request_size = 13 << 20

type Fraction { numerator: Int, denominator: Int } where 0 < numerator <= denominator

fn Fraction.of(self, bytes: Int) -> Int { bytes / @denominator * @numerator }

// Visitors are refused well before so much of the memory limit is in use that a write may be
// stopped.
const visitors_stop_at = Fraction { numerator: 3, denominator: 5 }
const writes_may_stop_at = Fraction { numerator: 3, denominator: 4 }

// However much data there is, a little is left for reading it. That's a part of what's spare before
// writes may stop, and never less than a small part of the limit.
const reading_part_of_spare = Fraction { numerator: 1, denominator: 4 }
const least_for_reading = Fraction { numerator: 1, denominator: 128 }

// Rankings are refused sooner than the rest, so that a crowd who keep them leave lists readable.
const rankings_part_of_share = Fraction { numerator: 7, denominator: 8 }

pub type Demand = rankings | other

// Runs a visitor's request once there's memory for it, beside those that are already running.
pub fn run<E>(demand: Demand, request: fn() -> Text fails E) -> Text {
  slots.run_when_free("visitors", () => requests_that_fit(demand), forever, request)
    else fail Rejection.try_later
}

// Returns none if memory is too short for any.
fn requests_that_fit(demand: Demand) -> Int? {
  limit = runtime.read(:memory_limit) else return Int.max_value()
  used = runtime.read(:memory) else return Int.max_value()
  data = runtime.read(:memory_long_lived) else return Int.max_value()
  room = share(demand, limit, data) - (used - data)
  if room > 0 { max(room / request_size, 1) } else { none }
}

// How much all the connections may hold before a visitor is refused.
fn share(demand: Demand, limit: Int, data: Int) -> Int {
  spare = writes_may_stop_at.of(limit) - data
  for_reading = max(reading_part_of_spare.of(spare), least_for_reading.of(limit))
  whole = max(visitors_stop_at.of(limit) - data, for_reading)
  if demand is :rankings { rankings_part_of_share.of(whole) } else { whole }
}
