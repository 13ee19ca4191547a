import ./calendar { in_march, march }
import ./closing { closure }
import ./river { forked_river }

pub fn permit(take stretch_ids: StretchIds, first: Int, last: Int) -> Permit {
  Permit { stretch_ids, days: in_march(first, last) }
}

fn closed(ids: List<Text>) -> Set<Text> { Set.of(ids) }

test "a day is lost only when every stretch of every permit is closed" {
  permits = [permit(["east", "west"], 1, 9), permit(["brook"], 5, 9)]
  expect outlook(permits, closed(["mouth"]), march(5)) is :all_open
  expect outlook(permits, closed(["east"]), march(4)) is :partly_closed
  expect outlook(permits, closed(["east", "west"]), march(4)) is :lost
  expect outlook(permits, closed(["east", "west"]), march(5)) is :partly_closed
  expect outlook(permits, closed(["east", "west", "brook"]), march(5)) is :lost
}

test "a day with no permit isn't lost" {
  expect outlook([], closed(["east"]), march(1)) is :no_permit
  expect outlook([permit(["east"], 2, 3)], closed(["east"]), march(each(1, 4))) is :no_permit
}

test "a stretch is open to a fisher only within their permit" {
  permits = [permit(["east", "west"], 2, 3)]
  expect standing(permits, closed(["west"]), march(3), "east") is :open
  expect standing(permits, closed(["west"]), march(3), "west") is :closed
  expect standing(permits, closed(["west"]), march(3), "mouth") is :no_permit
  expect standing(permits, closed(["west"]), march(4), each("east", "west")) is :no_permit
}

test "the next day to fish passes over closed days and a gap between permits" {
  permits = [permit(["brook"], 8, 9), permit(["spring", "west"], 1, 5)]
  closures = [
    closure("mouth", :upstream, 2, 3), closure("west", :one_stretch, 4, 5),
    closure("east", :upstream, 3, 8),
  ]
  next_days = [1, 2, 9, 10].map(day => {
    next_day_to_fish(forked_river(), closures, permits, march(day), march(31))
  })

  expect next_days == [some(march(1)), some(march(9)), some(march(9)), none]
  expect next_day_to_fish(forked_river(), closures, permits, march(2), march(8)) is none
}
