// How a circuit counts results.

pub type BestCount = Int where 1 <= it <= 30
pub type PeriodDays = Int where 1 <= it <= 3660

// A player's `best` results of the last `days` days count.
pub data Settings { best: BestCount, days: PeriodDays }
