// A made-up cooperative on the Meghna, for an admin who wants to try the app. It's entered through
// the mutations that officers use, with dates that are counted from today.
import calls
import time { Date }
import server/backend { Staff, Tx }
import ../share/calendar { Period, day_in_bangladesh }
import ../share/closing { Closure, Reach, Reason }
import ../share/waters { Permit }
import ./closures
import ./fishers
import ./fishers { FisherDetails }
import ./permits
import ./roles
import ./seasons
import ./seasons { SeasonDetails }
import ./state { State, StretchName, UserName, Village }
import ./stretches
import ./stretches { StretchDetails }

// Each comes after the one that it flows into.
const river: List<(StretchName, Text)> = [
  ("Lower Meghna", ""),
  ("Padma Mouth", "Lower Meghna"),
  ("Middle Meghna", "Lower Meghna"),
  ("Dakatia", "Lower Meghna"),
  ("Naria Reach", "Padma Mouth"),
  ("Upper Meghna", "Middle Meghna"),
  ("Gomti", "Middle Meghna"),
  ("Hajiganj Khal", "Dakatia"),
  ("Kalni", "Upper Meghna"),
  ("Titas", "Upper Meghna"),
]

const roll: List<(UserName, Village, List<Text>)> = [
  ("Abdul Karim", "Harina", ["Lower Meghna", "Dakatia"]),
  ("Anwara Begum", "Gazaria", ["Middle Meghna", "Upper Meghna", "Gomti"]),
  ("Nitai Barman", "Gokarna Ghat", ["Titas"]),
  ("Shefali Das", "Gokarna Ghat", ["Titas", "Kalni"]),
  ("Jamal Bepari", "Naria", ["Padma Mouth", "Naria Reach"]),
  ("Rahima Khatun", "Hajiganj", ["Hajiganj Khal"]),
  ("Subal Rajbangshi", "Gazaria", ["Upper Meghna", "Kalni"]),
  ("Nurul Majhi", "Harina", ["Lower Meghna"]),
  ("Mala Jaladas", "Daudkandi", ["Gomti"]),
  ("Habib Sardar", "Naria", ["Lower Meghna", "Padma Mouth", "Middle Meghna"]),
  ("Parul Akter", "Hajiganj", ["Dakatia", "Hajiganj Khal"]),
  ("Gopal Malo", "Daudkandi", ["Middle Meghna", "Gomti"]),
]

// The numbers are each one's first and last days, counted from today.
const bans: List<(Text, Reach, Int, Int, Reason)> = [
  ("Lower Meghna", :upstream, -100, -79, "Mother hilsa spawning ban"),
  ("Padma Mouth", :upstream, -78, -65, "Sanctuary survey"),
  ("Lower Meghna", :one_stretch, -24, -11, "Protecting young hilsa"),
  ("Upper Meghna", :upstream, -6, 9, "Carp breeding in the haors"),
  ("Dakatia", :one_stretch, -2, 4, "Dredging at Chandpur"),
  ("Middle Meghna", :upstream, 5, 11, "Catfish spawning"),
]

export mutation load(staff: Staff, edit db: State, edit tx: Tx) {
  roles.check_at_least(staff.role, :admin)
  if db.stretches.size() + db.fishers.size() + db.seasons.size() > 0 {
    fail calls.invalid(
      "The sample can only be loaded while there are no stretches, fishers or seasons."
    )
  }

  spec earlier_entries = db.record.size()
  today = day_in_bangladesh(tx.now)
  var ids = Map<Text, Text>()
  for (name, next) in river {
    invariant db.record.size() >= earlier_entries

    ids[name] =
      stretches.add(staff, edit db, edit tx, StretchDetails { name, flows_into: ids.get(next) })
  }

  for (name, village, waters) in roll {
    invariant db.record.size() >= earlier_entries

    id = fishers.add(staff, edit db, edit tx, FisherDetails { name, village, account_id: none })
    permit = Permit {
      stretch_ids: waters.map(stretch => id_of(ids, stretch)),
      days: around(today, -150, 214),
    }

    permits.issue(staff, edit db, edit tx, id, permit)
  }

  for (stretch, reach, first, last, reason) in bans {
    invariant db.record.size() >= earlier_entries

    closure = Closure {
      stretch_id: id_of(ids, stretch),
      reach,
      days: around(today, first, last),
      reason,
    }

    closures.declare(staff, edit db, edit tx, closure)
  }

  past = SeasonDetails { name: "Hilsa season", days: around(today, -120, -46), stock_kg: 300 }
  current = SeasonDetails {
    name: "Breeding season",
    days: around(today, -45, 44),
    stock_kg: 480,
    advance_rate: 2,
  }

  _ = seasons.add(staff, edit db, edit tx, past)
  _ = seasons.add(staff, edit db, edit tx, current)
}

fn id_of(ids: Map<Text, Text>, name: Str) -> Text {
  ids.get(name) else panic("the sample has no {name}")
}

fn around(today: Date, first: Int, last: Int) -> Period {
  Period { first: today.plus_days(first) else today, last: today.plus_days(last) else today }
}
