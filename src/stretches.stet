// The named stretches that make up the river.
import server/backend { Staff, Tx, User }
import ./state { State, Stretch }

pub type StretchName = state.StretchName

export query list(_user: User, db: State) -> List<Text> {
  db.stretches.all().map(row => Text(row.value().name))
}

export mutation add(_: Staff, edit db: State, edit tx: Tx, name: StretchName) {
  db.stretches.insert(tx.new_id(), Stretch { name })
}
