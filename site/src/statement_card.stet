// One fisher's rice for one season, with a calendar of the days that earned it.
import locale
import time { Date, YearMonth }
import ../../share/advance { may_have_now }
import ../../src/statements { Statement }
import ./words { period_text, say }

pub view StatementCard(statement: Statement, today: Date) {
  live days_to_come = statement.lost_days.count(day => day > today)
  live months = Set.of(statement.lost_days.map(day => day.year_month()))

  <article class="card statement">
    <div class="stack">
      <hgroup><h2>{statement.season_name}</h2><p>{period_text(statement.season_days)}</p></hgroup>
      <div><p class="muted">{say(:share)}</p><p class="figure">{say(:kg(statement.kg))}</p></div>
      <p class="days-lost">
        <strong>{say(:days_lost(statement.lost_days.size))}</strong>
        if @days_to_come > 0 { " ({say(:days_to_come(@days_to_come))})" }
      </p>
      <Advances statement={statement} today={today}/>
      if statement.collected_on is some(day) {
        <p class="status">{say(:collected(locale.date(day)))}</p>
      } else if not statement.is_final {
        <p class="status warning">{say(:estimate)}</p>
      } else if statement.balance_kg > 0 {
        <p class="status success">{say(:ready)}</p>
      }
    </div>
    <div class="months">
      for month in @months key month {
        <MonthGrid month={month} lost_days={statement.lost_days} today={today}/>
      }
    </div>
  </article>
}

// What the fisher has had, and what's left for them.
view Advances(statement: Statement, today: Date) {
  live advanced_kg = statement.advances.sum(advance => advance.kg)
  live short_kg = statement.kg - @advanced_kg - statement.balance_kg
  live may_have_kg = may_have_now(
    statement.advance_rate, statement.lost_days, today, @advanced_kg, statement.balance_kg,
  )

  <dl class="amounts">
    for advance in statement.advances {
      <div>
        <dt>{say(:advance_on(locale.date(advance.day)))}</dt><dd>{say(:kg(advance.kg))}</dd>
      </div>
    }
    if statement.collected_on is none {
      <div class="due"><dt>{say(:balance)}</dt><dd>{say(:kg(statement.balance_kg))}</dd></div>
    }
    if not statement.is_final {
      <div class="due"><dt>{say(:may_have_now)}</dt><dd>{say(:kg(@may_have_kg))}</dd></div>
    }
  </dl>
  if @short_kg > 0 { <p class="alert short">{say(:short(@short_kg))}</p> }
}

view MonthGrid(month: YearMonth, lost_days: List<Date>, today: Date) {
  live first_weekday = locale.first_weekday()
  live blanks = (month.first_day().weekday() - @first_weekday).floor_mod(7)

  <div>
    <h3>{locale.date(month.first_day(), :month_and_year)}</h3>
    <div class="month">
      for i in 0..7 key i {
        <small aria-hidden="true">
          {locale.weekday_name((@first_weekday - 1 + i) % 7 + 1, short: true)}
        </small>
      }
      for i in 0..@blanks key i { <span></span> }
      for day in month.first_day().through(month.last_day()) key day {
        if lost_days.has(day) {
          <mark class.to-come={day > today} title={say(:waters_closed)}>
            {locale.number(day.day)}
          </mark>
        } else {
          <span aria-hidden="true">{locale.number(day.day)}</span>
        }
      }
    </div>
  </div>
}
