// The record of what officers have done. A closure or a permit moves rice from some fishers to
// others, so every change is written down, and officers can check on one another.
import time { Date }
import zone
import server/backend { Staff, Tx }
import server/private_rows { Private }
import ../share/calendar { Period }
import ./access
import ./account
import ./state { database, Entry, State }

pub data Line {
  key id: Text,
  at: Moment,
  officer: Text,
  officer_label: Text,
  what: Text,
  was: Text,
  is_now: Text,
}

// `next` is what to pass as `before` for the following page, if there is one.
pub data RecordPage { lines: List<Line>, next: Text? }

const page_size = 50

// The newest comes first.
export query page(staff: Staff, before: Text?) -> RecordPage {
  db = database.state()
  found = db.record.all().reversed().page(before else "", page_size, (id, stored) => {
    Entry { at, officer_id, what, was, is_now } = access.open_for_officer(staff, stored)
    member = database.members().get(officer_id) else panic("an account that's been used stays")
    (officer, officer_label) = (account.name_of(db, officer_id), account.label_of(db, member))
    Line { id, at, officer, officer_label, what, was, is_now }
  })

  RecordPage { lines: found.items, next: found.next }
}

// `was` and `is_now` describe the thing before and after, and are "" where it didn't exist.
pub fn write(edit db: State, edit tx: Tx, what: Str, was: Str = "", is_now: Str = "") {
  entry = Entry { at: tx.now, officer_id: tx.user_id, what, was, is_now }
  db.record.insert(tx.new_id(), Private(state.office, entry))
}

// Two fishers may have the same name, and so may two seasons. An entry names them by these.
pub fn fisher_text(name: Str, number: Int) -> Text { "{name} (roll no. {number})" }
pub fn season_text(name: Str, days: Period) -> Text { "{name}, {days_text(days)}" }

pub fn days_text(days: Period) -> Text { "{day_text(days.first)} to {day_text(days.last)}" }

pub fn day_text(day: Date) -> Text { zone.format("%-d %b %Y", day.start_of_day()) }
