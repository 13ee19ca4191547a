// The named stretches that make up the river. Every member may see them.
import calls { Edit, Seen }
import unicode
import server/backend { Staff, Tx, User }
import ../share/river { River, Stretch }
import ./record
import ./state { SavedStretch, State }

pub data StretchDetails { name: state.StretchName, flows_into: Text? }

export query whole_river(_user: User, db: State) -> River {
  claim succeeds and result == db.river()

  db.river()
}

// The same, for a screen that should turn away anyone who can't change it.
export query for_editing(_: Staff, db: State) -> River { db.river() }

export mutation add(_: Staff, edit db: State, edit tx: Tx, details: StretchDetails) -> Text {
  id = tx.new_id()
  save(edit db, id, details)
  record.write(edit db, edit tx, "Added a stretch", is_now: describe(db, details))
  id
}

export mutation update(
  _: Staff,
  edit db: State,
  edit tx: Tx,
  id: Text,
  change: Edit<StretchDetails>,
) -> StretchDetails {
  SavedStretch { name, flows_into } = db.stretches.get(id) else fail removed()
  was = StretchDetails { name, flows_into }
  details = change.over(was)
  save(edit db, id, details)
  record.write(edit db, edit tx, "Changed a stretch", describe(db, was), describe(db, details))
  details
}

export mutation remove(_: Staff, edit db: State, edit tx: Tx, seen: Seen<Stretch>) {
  (id, whole) = (seen.value.id, db.river())
  stretch = whole.find(id) else return
  seen.check_unchanged(stretch)
  if whole.tributaries_of(id).first() is some(tributary) {
    fail calls.invalid("{tributary.name} flows into {stretch.name}. Move or remove that first.")
  }

  if db.closures.count_by(it => it.stretch, id) > 0 {
    fail calls.invalid("A closure names {stretch.name}, so it can't be removed.")
  }

  if db.permits.count_by(it => it.stretch, id) > 0 {
    fail calls.invalid("A permit names {stretch.name}, so it can't be removed.")
  }

  db.stretches.remove(id)
  record.write(edit db, edit tx, "Removed a stretch", was: stretch.name)
}

pub fn check_exists(db: State, id: Str) {
  if not db.stretches.has(id) { fail removed() }
}

fn save(edit db: State, id: Str, details: StretchDetails) {
  StretchDetails { name, flows_into } = details
  (whole, name_key) = (db.river(), unicode.name_key(name))
  if whole.stretches.any(other => other.id != id and unicode.name_key(other.name) == name_key) {
    fail calls.invalid("Another stretch has that name.", field: "name")
  }

  if flows_into is some(next) {
    check_exists(db, next)
    if whole.upstream_from(id).has(next) {
      fail calls.invalid("The water would flow in a circle. Choose a stretch that isn't upstream.")
    }
  }

  db.stretches.put(id, SavedStretch { name, flows_into })
}

fn describe(db: State, details: StretchDetails) -> Text {
  next = details.flows_into else return details.name
  "{details.name}, flowing into {name_of(db, next)}"
}

pub fn name_of(db: State, id: Str) -> Text { db.stretches.get(id)?.name else fail removed() }

fn removed() -> calls.CallError { calls.not_found("That stretch has been removed.") }
