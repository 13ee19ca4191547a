// Scenes begin on March 1, 2027.
pub fn day_of_2027(month: Int, day: Int) -> Date {
  Date.of(2027, month, day) else panic("2027 has no such day")
}

pub fn march(day: Int) -> Date { day_of_2027(3, day) }
pub fn april(day: Int) -> Date { day_of_2027(4, day) }

pub fn in_march(first: Int, last: Int) -> Period {
  Period { first: march(first), last: march(last) }
}

test "a period includes its first day and its last" {
  days = in_march(5, 7)
  expect [4, 5, 7, 8].map(day => days.has(march(day))) == [false, true, true, false]
  expect [4, 5, 7, 8].map(day => days.timing(march(day))) == [:coming, :current, :current, :past]
  expect days.day_count() == 3 and days.days() == [march(5), march(6), march(7)]
}

test "periods overlap if they share even one day" {
  expect in_march(5, 7)
    .overlaps(each(in_march(7, 9), in_march(1, 5), in_march(6, 6), in_march(1, 9)))
  expect not in_march(5, 7).overlaps(each(in_march(8, 9), in_march(1, 4)))
}

test "the day changes at midnight in Bangladesh" {
  expect day_in_bangladesh(march(1).start_of_day() + 18h - 1s) == march(1)
  expect day_in_bangladesh(march(1).start_of_day() + 18h) == march(2)
}
