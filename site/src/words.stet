// The words on the screens that fishers use, which site/catalogs/bn.json has in Bangla.
import locale
import messages
import ../../share/calendar { Period }
import ../../share/river { River }

pub table Say                        | text: Literal? {
  river                              | `River`
  closures                           | `Closures`
  sign_out                           | `Sign out`
  your_account                       | `Your account`
  map                                | `Diagram of the river`
  no_river                           | `The officers haven't drawn the river yet.`
  the_river                          | `The river`
  day                                | `Day`
  today                              | `Today`
  day_before                         | `The day before`
  day_after                          | `The day after`
  open                               | `Open`
  closed                             | `Closed`
  all_open                           | `The whole river is open`
  some_closed(closed: Int, all: Int) | `{closed, number} of {all, number} stretches closed`
  closures_that_day                  | `Closures on this day`
  one_stretch(name: Text)            | `{name} only`
  upstream(name: Text)               | `{name} and everything upstream`
  day_count(days: Int)               | `{days, plural, one {# day} other {# days}}`
  closures_intro                     | `Nobody may fish a stretch while it's closed.`
  no_closures                        | `No closures have been declared.`
  current                            | `In force today`
  coming                             | `Coming`
  past                               | `Ended`
  your_waters                        | `Your waters`
  your_permits                       | `Your permits`
  not_on_roll                        | `To see your own waters and rice, ask an officer to link your account to your name on the roll.`
  no_permit                          | `No permit`
  waters_open                        | `All waters open`
  waters_partly_closed               | `Some waters closed`
  waters_closed                      | `Nowhere to fish`
  no_permit_that_day                 | `No permit for this day`
  open_stretches(names: Text)        | `Open: {names}`
  closed_stretches(names: Text)      | `Closed: {names}`
  next_open_day(day: Text)           | `Next day to fish: {day}`
  next_two_weeks                     | `Two weeks from this day`
  kg(kg: Int)                        | `{kg, number} kg`
  your_rice                          | `Your rice`
  rice_intro                         | `Relief rice is shared by the days on which all of a fisher's stretches were closed.`
  no_seasons                         | `The officers haven't announced any relief rice yet.`
  days_lost(days: Int)               | `{days, plural, =0 {No days lost} one {# day lost} other {# days lost}}`
  days_to_come(days: Int)            | `{days, number} of them still to come`
  estimate                           | `An estimate, until the officers make it final`
  ready                              | `Ready to collect`
  collected(day: Text)               | `Collected on {day}`
  share                              | `Share`
  advance_on(day: Text)              | `Advance on {day}`
  balance                            | `Balance`
  may_have_now                       | `May have now`
  short(kg: Int)                     | `The advances and balance come to {kg, number} kg less than the share. Others were advanced more than their shares turned out to be, and rice is never asked back.`
  welcome_title                      | `Know your waters`
  welcome_text                       | `See where you may fish on any day, and the relief rice that's due for the days you lost.`
  email                              | `Email`
  password                           | `Password`
  name                               | `Name`
  code                               | `Code`
  sign_in                            | `Sign in`
  forgot_password                    | `Forgot your password?`
  back                               | `Back`
  create_account                     | `Create an account`
  code_sent                          | `We've emailed you a code.`
  join                               | `Join`
  sign_in_again                      | `Sign in again`
  session_ended                      | `Your session has ended.`
  continue_as_visitor                | `Continue as a visitor`
  current_password                   | `Current password`
  new_password                       | `New password`
  change_password                    | `Change password`
  password_changed                   | `Your password has been changed.`
  send_link                          | `Send a link`
  link_sent                          | `If that address has an account, a link is on its way. We send at most one every ten minutes. If your invitation has expired, ask to be invited again.`
  choose_password                    | `Choose a password`
  password_set                       | `Your password has been set.`
  sign_in_with_it                    | `Sign in with it`
  set_password                       | `Set password`
  new_link                           | `Get a new link`
  app_name                           | `River Permits`
  go_to_river                        | `Go to the river`
}

pub Say is translated

pub fn period_text(days: Period) -> Text {
  if days.first == days.last { return locale.date(days.first) }
  style: messages.DateStyle = if days.first.year == days.last.year {
    :month_and_day
  } else {
    :medium
  }

  "{locale.date(days.first, style)} – {locale.date(days.last)}"
}

// Names these stretches, from the mouth up.
pub fn stretch_names(river: River, ids: Set<Text>) -> Text {
  locale.list(river.stretches.filter(it => ids.has(it.id)).map(it => it.name))
}
