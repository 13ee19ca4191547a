// The closures that officers declare. Every member may see them.
import calls { Edit, Seen }
import time { Date }
import server/backend { Now, Staff, Tx, User }
import ../share/calendar { day_in_bangladesh }
import ../share/closing { Closure }
import ./state { SavedClosure, State }
import ./stretches

pub data Notice { key id: Text, closure: Closure }

// They're in the order that they begin.
export query list(_user: User, db: State) -> List<Notice> {
  notices = db.closures.all().to_list().map(((id, saved)) => Notice { id, closure: saved.closure })
  notices.sorted_by(notice => notice.closure.days.first)
}

// A page asks for this, since a phone's own date may be wrong.
export query today(_user: User, now: Now) -> Date { day_in_bangladesh(now) }

export query for_editing(_: Staff, db: State, id: Text) -> Closure { find(db, id) }

export mutation declare(_: Staff, edit db: State, edit tx: Tx, closure: Closure) {
  save(edit db, tx.new_id(), closure)
}

export mutation update(_: Staff, edit db: State, id: Text, change: Edit<Closure>) -> Closure {
  closure = change.over(find(db, id))
  save(edit db, id, closure)
  closure
}

// Removes it as if it had never been declared. To end one early, change its last day.
export mutation withdraw(_: Staff, edit db: State, seen: Seen<Notice>) {
  id = seen.value.id
  saved = db.closures.get(id) else return
  seen.check_unchanged(Notice { id, closure: saved.closure })
  db.closures.remove(id)
}

fn find(db: State, id: Str) -> Closure {
  db.closures.get(id)?.closure else fail calls.not_found("That closure has been withdrawn.")
}

fn save(edit db: State, id: Str, closure: Closure) {
  stretches.check_exists(db, closure.stretch_id)
  db.closures.put(id, SavedClosure { closure })
}
