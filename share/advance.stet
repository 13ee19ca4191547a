// Rice that's handed out before a season's shares are final.
import time { Date }

pub type Tenths = Decimal(1)

// The kilograms that may be advanced for each day lost.
pub type AdvanceRate = Tenths
  where 0 <= it <= 100, "Enter kilograms from 0 to 100, with one decimal at most."

// `day` is when the rice was handed over, which may be before it was entered.
// No two of a fisher's advances in a season have the same number, even if one has been undone.
pub data Advance { key number: Int, day: Date, kg: Int } where kg >= 1

// What the days lost up to and including `day` have earned, in tenths of a kilogram.
pub spec fn earned_tenths(rate: AdvanceRate, lost_days: [Date], day: Date) -> Int {
  rate.units * lost_days.count(lost => lost <= day)
}

pub fn earned_kg(rate: AdvanceRate, days_lost: Int) -> Int { rate.units * days_lost / 10 }

fn earned_by(rate: AdvanceRate, lost_days: [Date], day: Date) -> Int {
  earned_kg(rate, lost_days.count(lost => lost <= day))
}

// What a fisher may be advanced today, if the shares aren't final.
pub fn may_have_now(
  rate: AdvanceRate,
  lost_days: [Date],
  today: Date,
  advanced_kg: Int,
  balance_kg: Int,
) -> Int {
  spec earned = earned_tenths(rate, lost_days, today)
  claim 0 <= result <= max(0, balance_kg)

  // It never takes their advances past what the days so far have earned, and a kilogram more would,
  // or would be more than their balance.
  claim result == 0 or (advanced_kg + result) * 10 <= earned
  claim result >= balance_kg or (advanced_kg + result + 1) * 10 > earned

  max(0, min(earned_by(rate, lost_days, today) - advanced_kg, balance_kg))
}

pub spec fn had_by(given: [Advance], day: Date) -> Int {
  given.sum(advance => if advance.day <= day { advance.kg } else { 0 })
}

// What may be entered as an advance for `day`, if the fisher may have `now_kg` today.
pub fn may_have_for(
  rate: AdvanceRate,
  lost_days: [Date],
  day: Date,
  given: [Advance],
  now_kg: Int,
) -> Int {
  spec earned = earned_tenths(rate, lost_days, day)
  spec had = had_by(given, day)
  claim 0 <= result <= max(0, now_kg)
  claim result == 0 or (had + result) * 10 <= earned
  claim result >= now_kg or (had + result + 1) * 10 > earned

  // What they'd earned by then and not yet had may be more than they may have now, since it leaves
  // out their balance and their later advances.
  had_kg = given.filter(advance => advance.day <= day).sum(advance => advance.kg)
  max(0, min(earned_by(rate, lost_days, day) - had_kg, now_kg))
}
