// Counts the days that each fisher lost, and divides the rice in proportion.
import time { Date }
import ../share/calendar { Period, is_ascending }
import ../share/closing { Closure, closed_on, is_closed }
import ../share/river { River }
import ../share/waters { Permit, is_permitted, outlook }
import ./rounding

pub type Kilograms = Int
  where 0 <= it <= 1_000_000_000, "Enter whole kilograms, from 0 to a billion."

pub data Claimant { fisher_id: Text, permits: List<Permit> }
pub data Share { fisher_id: Text, lost_days: List<Date>, kg: Int }

// The fisher had some waters that day, and closures covered all of them.
pub spec fn is_lost(river: River, closures: [Closure], permits: [Permit], day: Date) -> Bool {
  (any id: Text { is_permitted(permits, day, id) })
    and (every id: Text {
      if is_permitted(permits, day, id) { is_closed(river, closures, day, id) }
    })
}

// Gives each claimant a share, in the same order. Ties for a spare kilogram go to the earlier one.
pub fn divide(
  river: River,
  closures: [Closure],
  season: Period,
  stock_kg: Kilograms,
  claimants: [Claimant],
) -> List<Share> {
  claim result.size == claimants.size
  claim every i, share in result { share.fisher_id == claimants[i].fisher_id }

  // A share lists just the season's days that its fisher lost, and each of them once.
  claim every i, share in result {
    every day: Date {
      share.lost_days.has(day)
        == (season.first <= day <= season.last
          and is_lost(river, closures, claimants[i].permits, day))
    }
  }

  claim every share in result { is_ascending(share.lost_days) }

  // Each share is within a kilogram of its exact proportion, and together they're the whole stock.
  spec all_lost = result.sum(share => share.lost_days.size)
  claim if all_lost > 0 { result.sum(share => share.kg) == stock_kg }
  claim every share in result {
    if all_lost > 0 {
      (share.kg - 1) * all_lost < stock_kg * share.lost_days.size < (share.kg + 1) * all_lost
    }
  }

  // Nobody owes rice, and none goes to someone who lost nothing.
  claim every share in result {
    share.kg >= 0 and if share.lost_days.is_empty() { share.kg == 0 }
  }

  // Someone who lost more days never gets less rice.
  claim every a in result {
    every b in result {
      if a.lost_days.size > b.lost_days.size { a.kg >= b.kg }
    }
  }

  // A spare kilogram goes to whoever lost most by the rounding, or in a tie to the earlier.
  claim every i, a in result {
    every j, b in result {
      if all_lost > 0
          and a.kg > stock_kg * a.lost_days.size / all_lost
          and b.kg == stock_kg * b.lost_days.size / all_lost {
        rounding.comes_first(
          stock_kg * a.lost_days.size % all_lost,
          i,
          stock_kg * b.lost_days.size % all_lost,
          j,
        )
      }
    }
  }

  // What's closed is worked out once for each day, and not again for each fisher.
  days = season.days()
  closed = days.map(day => closed_on(river, closures, day))
  losses = claimants.map(claimant => lost_days(days, closed, claimant.permits))
  kilograms = rounding.split(stock_kg, losses.map(lost => Int(lost.size)))
  List.filled_by(claimants.size, i => Share {
    fisher_id: claimants[i].fisher_id,
    lost_days: losses[i],
    kg: kilograms[i],
  })
}

// `closed` has the stretches that are closed on each of the days.
fn lost_days(days: [Date], closed: [Set<Text>], permits: [Permit]) -> List<Date> {
  require closed.size == days.size
  claim if is_ascending(days) { is_ascending(result) }
  claim every day: Date {
    result.has(day)
      == any i in 0..days.size { days[i] == day and outlook(permits, closed[i], day) is :lost }
  }

  var lost = List<Date>()
  for i, day in days {
    if outlook(permits, closed[i], day) is :lost { lost.push(day) }
  }

  lost
}
