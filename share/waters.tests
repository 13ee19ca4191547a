import ./calendar { in_march, march }

pub fn permit(take stretch_ids: StretchIds, first: Int, last: Int) -> Permit {
  Permit { stretch_ids, days: in_march(first, last) }
}

fn closed(ids: List<Text>) -> Set<Text> { Set.of(ids) }

test "a day is lost only when every stretch of every permit is closed" {
  permits = [permit(["east", "west"], 1, 9), permit(["brook"], 5, 9)]
  expect outlook(permits, closed(["mouth"]), march(5)) is :all_open
  expect outlook(permits, closed(["east"]), march(4)) is :partly_closed
  expect outlook(permits, closed(["east", "west"]), march(4)) is :lost
  expect outlook(permits, closed(["east", "west"]), march(5)) is :partly_closed
  expect outlook(permits, closed(["east", "west", "brook"]), march(5)) is :lost
}

test "a day with no permit isn't lost" {
  expect outlook([], closed(["east"]), march(1)) is :no_permit
  expect outlook([permit(["east"], 2, 3)], closed(["east"]), march(each(1, 4))) is :no_permit
}

test "a stretch is open to a fisher only within their permit" {
  permits = [permit(["east", "west"], 2, 3)]
  expect standing(permits, closed(["west"]), march(3), "east") is :open
  expect standing(permits, closed(["west"]), march(3), "west") is :closed
  expect standing(permits, closed(["west"]), march(3), "mouth") is :no_permit
  expect standing(permits, closed(["west"]), march(4), each("east", "west")) is :no_permit
}
