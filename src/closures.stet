// The closures that officers declare. Every member may see them.
import calls { Edit, Seen }
import time { Date }
import server/backend { Now, Staff, Tx, User }
import ../share/calendar { day_in_bangladesh }
import ../share/closing { Closure }
import ./record
import ./state { SavedClosure, State }
import ./stretches

pub data Notice { key id: Text, closure: Closure }

// They're in the order that they begin.
export query list(_user: User, db: State) -> List<Notice> {
  // A fisher's diagram is drawn from these, so one that was left out would show as open water.
  claim succeeds and every notice: Notice {
    result.has(notice) == (db.closures.row(notice.id)?.closure == notice.closure)
  }

  notices = db.closures.all().to_list().map(((id, saved)) => Notice { id, closure: saved.closure })
  notices.sorted_by(notice => notice.closure.days.first)
}

// A page asks for this, since a phone's own date may be wrong.
export query today(_user: User, now: Now) -> Date { day_in_bangladesh(now) }

export query for_editing(_: Staff, db: State, id: Text) -> Closure { find(db, id) }

export mutation declare(_: Staff, edit db: State, edit tx: Tx, closure: Closure) {
  save(edit db, tx.new_id(), closure)
  record.write(edit db, edit tx, "Declared a closure", is_now: describe(db, closure))
}

export mutation update(
  _: Staff,
  edit db: State,
  edit tx: Tx,
  id: Text,
  change: Edit<Closure>,
) -> Closure {
  was = find(db, id)
  closure = change.over(was)
  save(edit db, id, closure)
  record.write(edit db, edit tx, "Changed a closure", describe(db, was), describe(db, closure))
  closure
}

// Removes it as if it had never been declared. To end one early, change its last day.
export mutation withdraw(_: Staff, edit db: State, edit tx: Tx, seen: Seen<Notice>) {
  id = seen.value.id
  saved = db.closures.get(id) else return
  seen.check_unchanged(Notice { id, closure: saved.closure })
  db.closures.remove(id)
  record.write(edit db, edit tx, "Withdrew a closure", was: describe(db, saved.closure))
}

fn find(db: State, id: Str) -> Closure {
  db.closures.get(id)?.closure else fail calls.not_found("That closure has been withdrawn.")
}

fn save(edit db: State, id: Str, closure: Closure) {
  stretches.check_exists(db, closure.stretch_id)
  db.closures.put(id, SavedClosure { closure })
}

fn describe(db: State, closure: Closure) -> Text {
  reach = if closure.reach is :upstream { "and everything upstream" } else { "only" }
  "{stretches.name_of(db, closure.stretch_id)} {reach}, {record.days_text(closure.days)}: {closure.reason}"
}
