// Rice that's handed out before a season's shares are final.
import time { Date }

pub type Tenths = Decimal(1)

// The kilograms that may be advanced for each day lost.
pub type AdvanceRate = Tenths
  where 0 <= it <= 100, "Enter kilograms from 0 to 100, with one decimal at most."

// No two of a fisher's advances in a season have the same number, even if one has been undone.
pub data Advance { key number: Int, day: Date, kg: Int } where kg >= 1

// What a fisher may be advanced today, if the shares aren't final.
pub fn may_have_now(
  rate: AdvanceRate,
  lost_days: [Date],
  today: Date,
  advanced_kg: Int,
  balance_kg: Int,
) -> Int {
  earned_kg = rate.units * lost_days.count(day => day <= today) / 10
  max(0, min(earned_kg - advanced_kg, balance_kg))
}
