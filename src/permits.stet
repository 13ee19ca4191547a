// The permits that officers give to fishers.
import calls { Edit, Seen }
import time { Date }
import server/backend { Staff, Tx, User }
import server/private_rows { Private }
import ../share/closing { closed_on }
import ../share/waters { Permit, outlook }
import ./access
import ./entitlement { are_permits_of, is_linked }
import ./record
import ./state { SavedPermit, State }
import ./stretches

pub data IssuedPermit { key id: Text, fisher_id: Text, permit: Permit }

pub data StrandedFisher { key id: Text, name: Text }

// It's none for someone who isn't on the roll.
export query mine(user: User, db: State) -> List<Permit>? {
  claim succeeds and (result is none) == every id: Text { not is_linked(db, user.id, id) }
  claim every id: Text {
    if is_linked(db, user.id, id) {
      succeeds and result is some(permits) and are_permits_of(db, id, permits)
    }
  }

  access.own_permits(db, user)
}

// The fishers who have nowhere left to fish on that day.
export query stranded(staff: Staff, db: State, day: Date) -> List<StrandedFisher> {
  closed = closed_on(db.river(), db.all_closures(), day)
  access.roll(db, staff).filter_map(((id, fisher)) => {
    permits = access.permits_of(db, staff, id).map(((_, permit)) => permit)
    if outlook(permits, closed, day) is :lost {
      StrandedFisher { id, name: fisher.name }
    } else {
      none
    }
  })
}

export query of_fisher(staff: Staff, db: State, fisher_id: Text) -> List<IssuedPermit> {
  access.permits_of(db, staff, fisher_id)
    .map(((id, permit)) => IssuedPermit { id, fisher_id, permit })
}

export mutation issue(staff: Staff, edit db: State, edit tx: Tx, fisher_id: Text, permit: Permit) {
  holder = holder_text(db, staff, fisher_id)
  save(edit db, fisher_id, tx.new_id(), permit)
  record.write(edit db, edit tx, "Issued a permit to {holder}", is_now: describe(db, permit))
}

export mutation update(
  staff: Staff,
  edit db: State,
  edit tx: Tx,
  fisher_id: Text,
  id: Text,
  change: Edit<Permit>,
) -> Permit {
  saved = access.permit(db, staff, fisher_id, id)
    else fail calls.not_found("That permit has been withdrawn.")
  permit = change.over(saved)
  holder = holder_text(db, staff, fisher_id)
  save(edit db, fisher_id, id, permit)
  record.write(
    edit db,
    edit tx,
    "Changed a permit of {holder}",
    describe(db, saved),
    describe(db, permit),
  )
  permit
}

// Removes it as if it had never been issued. To end one early, change its last day.
export mutation withdraw(staff: Staff, edit db: State, edit tx: Tx, seen: Seen<IssuedPermit>) {
  IssuedPermit { id, fisher_id, .. } = seen.value
  permit = access.permit(db, staff, fisher_id, id) else return
  seen.check_unchanged(IssuedPermit { id, fisher_id, permit })
  holder = holder_text(db, staff, fisher_id)
  db.permits.remove((fisher_id, id))
  record.write(edit db, edit tx, "Withdrew a permit of {holder}", was: describe(db, permit))
}

fn save(edit db: State, fisher_id: Str, id: Str, permit: Permit) {
  for stretch_id in permit.stretch_ids { stretches.check_exists(db, stretch_id) }
  db.permits.put((fisher_id, id), Private(fisher_id, SavedPermit { permit }))
}

fn holder_text(db: State, staff: Staff, fisher_id: Str) -> Text {
  fisher = access.fisher(db, staff, fisher_id)
  record.fisher_text(fisher.name, fisher.number)
}

fn describe(db: State, permit: Permit) -> Text {
  names = permit.stretch_ids.map(id => stretches.name_of(db, id))
  "{names.join(", ")}, {record.days_text(permit.days)}"
}
