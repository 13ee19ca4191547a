// A fisher's waters on a day: what their permits give them, less what's closed.
import time { Date }
import ./calendar { Period }
import ./closing { Closure, closed_on, is_closed }
import ./river { River }

pub type StretchIds = List<Text> where it.size > 0, "Choose at least one stretch."

pub data Permit { stretch_ids: StretchIds, days: Period }

pub spec fn is_permitted(permits: [Permit], day: Date, stretch_id: Text) -> Bool {
  any permit in permits {
    permit.days.first <= day <= permit.days.last and permit.stretch_ids.has(stretch_id)
  }
}

pub type Standing = open | closed | no_permit

// Whether the fisher may fish this stretch. `closed` has the stretches that are closed that day.
pub fn standing(permits: [Permit], closed: Set<Text>, day: Date, stretch_id: Text) -> Standing {
  claim (result is :open) == (is_permitted(permits, day, stretch_id) and not closed.has(stretch_id))
  claim (result is :no_permit) == not is_permitted(permits, day, stretch_id)

  if not permits.any(permit => permit.days.has(day) and permit.stretch_ids.has(stretch_id)) {
    return :no_permit
  }

  if closed.has(stretch_id) { :closed } else { :open }
}

pub type Outlook = all_open | partly_closed | lost | no_permit

// How the day is for the fisher, over all their stretches.
pub fn outlook(permits: [Permit], closed: Set<Text>, day: Date) -> Outlook {
  // A day is lost when the fisher has some waters, and all of them are closed.
  spec has_waters = any id: Text { is_permitted(permits, day, id) }
  claim (result is :lost)
    == (has_waters and every id: Text {
      if is_permitted(permits, day, id) { closed.has(id) }
    })

  // Any day that's none of these three is `partly_closed`.
  claim (result is :no_permit) == not has_waters
  claim (result is :all_open)
    == (has_waters and every id: Text {
      if is_permitted(permits, day, id) { not closed.has(id) }
    })

  // Nobody is given rice for a day on which their diagram shows somewhere to fish.
  claim if result is :lost {
    every id: Text { standing(permits, closed, day, id) is not :open }
  }

  // Nobody is sent out when their diagram shows nowhere to fish, or told that all is open when it
  // shows a closed stretch.
  claim (result is :all_open | :partly_closed)
    == any id: Text { standing(permits, closed, day, id) is :open }
  claim if result is :all_open {
    every id: Text { standing(permits, closed, day, id) is not :closed }
  }

  has_open = permits.any(it => it.days.has(day) and it.stretch_ids.any(id => not closed.has(id)))
  has_closed = permits.any(it => it.days.has(day) and it.stretch_ids.any(id => closed.has(id)))
  outlook_for(has_open, has_closed)
}

table outlook_for(has_open: Bool, has_closed: Bool) -> Outlook {
  true  | false => :all_open
  true  | true  => :partly_closed
  false | true  => :lost
  false | false => :no_permit
}

pub spec fn may_fish_somewhere(
  river: River,
  closures: [Closure],
  permits: [Permit],
  day: Date,
) -> Bool {
  any id: Text {
    is_permitted(permits, day, id) and not is_closed(river, closures, day, id)
  }
}

// The first day from `first` to `last` on which the fisher has somewhere to fish.
pub fn next_day_to_fish(
  river: River,
  closures: [Closure],
  permits: [Permit],
  first: Date,
  last: Date,
) -> Date? {
  claim if result is some(day) {
    first <= day <= last and may_fish_somewhere(river, closures, permits, day)
  }

  // No earlier day is passed over.
  claim every day: Date {
    if first <= day <= last and may_fish_somewhere(river, closures, permits, day) {
      result is some(found) and found <= day
    }
  }

  first.through(last).first_where(day => {
    outlook(permits, closed_on(river, closures, day), day) is :all_open | :partly_closed
  })
}
