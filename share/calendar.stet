// Days and runs of days.
import time
import time { Date }

// It includes both its first day and its last.
pub data Period { first: Date, last: Date }
  where first <= last, "The last day can't be before the first.",
    // A slip in the year would otherwise close a river for centuries.
    2000 <= first.year and last.year <= 2099, "Check the years. They can be from 2000 to 2099."

pub fn Period.has(self, day: Date) -> Bool { @first <= day <= @last }

pub fn Period.overlaps(self, other: Period) -> Bool {
  claim result == any day: Date { @first <= day <= @last and other.first <= day <= other.last }

  @first <= other.last and other.first <= @last
}

pub fn Period.day_count(self) -> Int { time.days_between(@first, @last) + 1 }

pub fn Period.fits_in_a_year(self) -> Bool { @day_count() <= 366 }

pub fn Period.days(self) -> List<Date> {
  claim every day: Date { result.has(day) == (@first <= day <= @last) }
  claim is_ascending(result)

  @first.through(@last)
}

pub spec fn is_ascending(days: [Date]) -> Bool {
  every i in 0..days.size {
    every j in i + 1..days.size { days[i] < days[j] }
  }
}

pub fn Period.is_over(self, today: Date) -> Bool { @last < today }

pub type Timing = current | coming | past

pub fn Period.timing(self, today: Date) -> Timing {
  if today < @first { :coming } else if today <= @last { :current } else { :past }
}

// Bangladesh is six hours ahead of UTC all year.
pub fn day_in_bangladesh(now: Moment) -> Date { time.date(now + 6h) }

// A run of days is over from midnight in Bangladesh after its last day, which is 18:00 UTC on it.
pub proof fn ends_at_midnight(days: Period, now: Moment) {
  claim days.is_over(day_in_bangladesh(now)) == (now >= days.last.start_of_day() + 18h)
}
