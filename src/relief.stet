// Counts the days that each fisher lost, and divides the rice in proportion.
import time { Date }
import server/store
import ../share/calendar { Period, is_ascending }
import ../share/closing { Closure, closed_on, is_closed }
import ../share/river { River }
import ../share/waters { Permit, is_permitted, outlook }
import ./balances
import ./rounding

pub type Kilograms = Int
  where 0 <= it <= 1_000_000_000, "Enter whole kilograms, from 0 to a billion."

pub data Claimant { fisher_id: Text, permits: List<Permit>, advanced_kg: Int = 0 }

// `kg` is the share itself, which advances don't move. The balance is what's left for the fisher.
pub data Share {
  fisher_id: Text,
  lost_days: List<Date>,
  kg: Int,
  advanced_kg: Int,
  balance_kg: Int,
}

pub Share is store.Row {
  version = 2
  fn upgrade(take old: ShareV1) -> Share {
    ShareV1 { fisher_id, lost_days, kg } = take old
    Share { fisher_id, lost_days, kg, advanced_kg: 0, balance_kg: kg }
  }
}

// A final share, as it was saved before there were advances.
data ShareV1 { fisher_id: Text, lost_days: List<Date>, kg: Int }
pub ShareV1 is store.Row

// The fisher had some waters that day, and closures covered all of them.
pub spec fn is_lost(river: River, closures: [Closure], permits: [Permit], day: Date) -> Bool {
  (any id: Text { is_permitted(permits, day, id) })
    and (every id: Text {
      if is_permitted(permits, day, id) { is_closed(river, closures, day, id) }
    })
}

pub spec fn are_in_proportion(shares: [Share], stock_kg: Int) -> Bool {
  all_lost = shares.sum(share => share.lost_days.size)

  // Each share is within a kilogram of its exact proportion, and together they're the whole stock.
  is_whole_stock = shares.sum(share => share.kg) == if all_lost > 0 { stock_kg } else { 0 }
  are_near = every share in shares {
    if all_lost > 0 {
      (share.kg - 1) * all_lost < stock_kg * share.lost_days.size < (share.kg + 1) * all_lost
    }
  }

  // Nobody owes rice, and none goes to someone who lost nothing.
  are_earned = every share in shares {
    share.kg >= 0 and if share.lost_days.is_empty() { share.kg == 0 }
  }

  // Someone who lost more days never gets less rice.
  are_in_order = every a in shares {
    every b in shares {
      if a.lost_days.size > b.lost_days.size { a.kg >= b.kg }
    }
  }

  is_whole_stock and are_near and are_earned and are_in_order
}

pub spec fn are_balanced(shares: [Share], stock_kg: Int) -> Bool {
  // Nobody owes rice, and someone who lost no day has none to come.
  are_earned = every share in shares {
    share.advanced_kg >= 0
      and share.balance_kg >= 0
      and if share.lost_days.is_empty() { share.balance_kg == 0 }
  }

  // No more is promised than there is, and if anyone lost a day, none is left over.
  total = shares.sum(share => share.advanced_kg) + shares.sum(share => share.balance_kg)
  are_earned
    and total <= stock_kg
    and if shares.sum(share => share.lost_days.size) > 0 { total == stock_kg }
}

// Whoever has had more than their share gets no more. If nobody has, nobody is short.
pub spec fn keep_to_the_shares(shares: [Share]) -> Bool {
  (every share in shares {
    if share.advanced_kg > share.kg { share.balance_kg == 0 }
  })
    and if shares.all(share => share.advanced_kg <= share.kg) {
      shares.all(share => share.advanced_kg + share.balance_kg == share.kg)
    }
}

// A spare kilogram goes to whoever lost most by the rounding, or in a tie to the earlier.
pub spec fn are_rounded_in_turn(shares: [Share], stock_kg: Int) -> Bool {
  all_lost = shares.sum(share => share.lost_days.size)
  every i, a in shares {
    every j, b in shares {
      (exact_a, exact_b) = (stock_kg * a.lost_days.size, stock_kg * b.lost_days.size)
      if all_lost > 0 and a.kg > exact_a / all_lost and b.kg == exact_b / all_lost {
        rounding.comes_first(exact_a % all_lost, i, exact_b % all_lost, j)
      }
    }
  }
}

// Gives each claimant a share, in the same order. Ties for a spare kilogram go to the earlier one.
pub fn divide(
  river: River,
  closures: [Closure],
  season: Period,
  stock_kg: Kilograms,
  claimants: [Claimant],
) -> List<Share> {
  claim result.size == claimants.size
  claim every i, share in result { share.fisher_id == claimants[i].fisher_id }

  // A share lists just the season's days that its fisher lost, and each of them once.
  claim every i, share in result {
    every day: Date {
      share.lost_days.has(day)
        == (season.first <= day <= season.last
          and is_lost(river, closures, claimants[i].permits, day))
    }
  }

  claim every share in result { is_ascending(share.lost_days) }

  claim are_in_proportion(result, stock_kg), are_rounded_in_turn(result, stock_kg)
  claim every i, share in result { share.advanced_kg == claimants[i].advanced_kg }
  claim are_balanced(result, stock_kg), keep_to_the_shares(result)

  // What's closed is worked out once for each day, and not again for each fisher.
  days = season.days()
  closed = days.map(day => closed_on(river, closures, day))
  losses = claimants.map(claimant => lost_days(days, closed, claimant.permits))
  (days_lost, advanced) = (losses.map(lost => Int(lost.size)), claimants.map(it => it.advanced_kg))
  kilograms = rounding.split(stock_kg, days_lost)
  left = balances.settle(stock_kg, days_lost, advanced)
  List.filled_by(claimants.size, i => Share {
    fisher_id: claimants[i].fisher_id,
    lost_days: losses[i],
    kg: kilograms[i],
    advanced_kg: advanced[i],
    balance_kg: left[i],
  })
}

// `closed` has the stretches that are closed on each of the days.
fn lost_days(days: [Date], closed: [Set<Text>], permits: [Permit]) -> List<Date> {
  require closed.size == days.size
  claim if is_ascending(days) { is_ascending(result) }
  claim every day: Date {
    result.has(day)
      == any i in 0..days.size { days[i] == day and outlook(permits, closed[i], day) is :lost }
  }

  var lost = List<Date>()
  for i, day in days {
    if outlook(permits, closed[i], day) is :lost { lost.push(day) }
  }

  lost
}
