// The roll of fishers. A fisher needs no account to be on it, since many have no email address.
import calls { Edit, Seen }
import server/backend { Staff, Tx }
import ./access
import ./account
import ./roles { Role }
import ./record
import ./state { database, SavedFisher, State, UserName, Village }

pub data FisherDetails { name: UserName, village: Village, account_id: Text? }
pub data Fisher { key id: Text, number: Int, details: FisherDetails }

// An account that a fisher could be given. `fisher_id` is whose it is now.
pub data Account { id: Text, label: Text, is_officer: Bool, fisher_id: Text? }

fn shown(id: Str, saved: SavedFisher) -> Fisher {
  SavedFisher { number, name, village, account_id } = saved
  Fisher { id, number, details: FisherDetails { name, village, account_id } }
}

export query list(staff: Staff, db: State) -> List<Fisher> {
  access.roll(db, staff).map(((id, saved)) => shown(id, saved))
}

export query one(staff: Staff, db: State, id: Text) -> Fisher {
  shown(id, access.fisher(db, staff, id))
}

export query accounts(_: Staff) -> List<Account> {
  db = database.state()
  database.members().list().items.map(member => Account {
    id: member.id,
    label: account.label_of(db, member),
    is_officer: member.role >= Role.officer.rank(),
    fisher_id: db.fishers.find(it => it.account, member.id)?.0,
  })
}

export mutation add(_: Staff, edit db: State, edit tx: Tx, details: FisherDetails) -> Text {
  id = tx.new_id()
  db.last_roll_number += 1
  number = db.last_roll_number
  save(edit db, id, number, details)
  record.write(edit db, edit tx, "Added a fisher", is_now: describe(tx, number, details))
  id
}

export mutation update(
  staff: Staff,
  edit db: State,
  edit tx: Tx,
  id: Text,
  change: Edit<FisherDetails>,
) -> FisherDetails {
  fisher = shown(id, access.fisher(db, staff, id))
  details = change.over(fisher.details)
  save(edit db, id, fisher.number, details)
  record.write(
    edit db,
    edit tx,
    "Changed a fisher",
    describe(tx, fisher.number, fisher.details),
    describe(tx, fisher.number, details),
  )
  details
}

export mutation remove(staff: Staff, edit db: State, edit tx: Tx, seen: Seen<Fisher>) {
  id = seen.value.id
  if not db.fishers.has(id) { return }
  seen.check_unchanged(shown(id, access.fisher(db, staff, id)))
  name = seen.value.details.name
  if db.permits.count_under(id) > 0 {
    fail calls.invalid("{name} has a permit, so they have to stay on the roll.")
  }

  if access.has_final_share(db, staff, id) {
    fail calls.invalid("{name} has a final share of rice, so they have to stay on the roll.")
  }

  if access.has_advance(db, staff, id) {
    fail calls.invalid("{name} has had an advance of rice, so they have to stay on the roll.")
  }

  db.fishers.remove(id)
  record.write(
    edit db,
    edit tx,
    "Removed a fisher",
    was: describe(tx, seen.value.number, seen.value.details),
  )
}

fn save(edit db: State, id: Str, number: Int, details: FisherDetails) {
  FisherDetails { name, village, account_id } = details
  if account_id is some(wanted) {
    if not db.names.has(wanted) { fail calls.invalid("That account has been deleted.") }
    if db.fishers.find(it => it.account, wanted) is some((other_id, other)) and other_id != id {
      fail calls.invalid("That account already belongs to {other.name}.")
    }
  }

  db.fishers.put(id, SavedFisher { number, name, village, account_id })
}

// For an account that's being deleted. Its fisher stays on the roll.
pub fn unlink(edit db: State, edit tx: Tx, account_id: Str) {
  (id, fisher) = db.fishers.find(it => it.account, account_id) else return
  db.fishers.put(id, SavedFisher { ..fisher, account_id: none })
  record.write(
    edit db,
    edit tx,
    "Withdrew the invitation of {record.fisher_text(fisher.name, fisher.number)}",
  )
}

fn describe(tx: Tx, number: Int, details: FisherDetails) -> Text {
  email = if details.account_id is some(id) { tx.members.get(id)?.name } else { none }
  parts: List<Text> = [
    record.fisher_text(details.name, number),
    details.village,
    email else "no account",
  ]
  parts.filter(part => not part.is_blank()).join(", ")
}
