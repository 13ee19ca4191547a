// Rice that's handed out before a season's shares are final.
import time { Date }

pub type Tenths = Decimal(1)

// The kilograms that may be advanced for each day lost.
pub type AdvanceRate = Tenths
  where 0 <= it <= 100, "Enter kilograms from 0 to 100, with one decimal at most."

// No two of a fisher's advances in a season have the same number, even if one has been undone.
pub data Advance { key number: Int, day: Date, kg: Int } where kg >= 1
