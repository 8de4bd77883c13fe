// Keeps visitors from taking the memory that officials need in order to save.
import runtime
import server/slots
import ./rejection { Rejection }

// About the most that one request takes at a circuit's quotas, with its reply.
const request_size = 13 << 20

// Rankings are refused sooner than the rest, so that a crowd who keep them leave lists readable.
pub type Demand = rankings | other

// Runs a visitor's request once there's memory for it, beside those that are already running.
pub fn run<E>(demand: Demand, request: fn() -> Text fails E) -> Text {
  slots.run_when_free("visitors", () => requests_that_fit(demand), forever, request)
    else fail Rejection.try_later
}

// Returns none if memory is too short for any.
fn requests_that_fit(demand: Demand) -> Int? {
  limit = runtime.read(:memory_limit) else return Int.max_value()
  used = runtime.read(:memory) else return Int.max_value()
  data = runtime.read(:memory_long_lived) else return Int.max_value()
  room = share(demand, limit, data) - (used - data)
  if room > 0 { max(room / request_size, 1) } else { none }
}

// How much all the connections may hold before a visitor is refused. Once three quarters of the
// limit is in use a write may be stopped, so this ends well short of that. But however much data
// there is, a little is left for reading it.
fn share(demand: Demand, limit: Int, data: Int) -> Int {
  for_reading = max((limit / 4 * 3 - data) / 4, limit / 128)
  whole = max(limit / 5 * 3 - data, for_reading)
  if demand is :rankings { whole / 8 * 7 } else { whole }
}
