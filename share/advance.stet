// Rice that's handed out before a season's shares are final.

pub type Tenths = Decimal(1)

// The kilograms that may be advanced for each day lost.
pub type AdvanceRate = Tenths
  where 0 <= it <= 100, "Enter kilograms from 0 to 100, with one decimal at most."
