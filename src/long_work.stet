import cores
import tasks
import ./rejection { Rejection }

// Runs work that grows with a circuit's size, and lets other clients be served meanwhile.
pub fn run<R: Copy + Owned>(work: pure fn() -> R fails Rejection allowing tasks.Pauses) -> R {
  cores.compute(work) else fail Rejection.try_later
}
