// Where one fisher may fish on a day, and how the days after it look.
import icons { Icon }
import locale
import time { Date }
import ../../share/closing { Closure, closed_on }
import ../../share/river { River }
import ../../share/waters { Outlook, Permit, Standing, next_day_to_fish, outlook, standing }
import ./river_map { RiverMap, Tone }
import ./words { Say, say, stretch_names }

const days_ahead = 14

// `children` goes below the verdict, at the diagram's side.
pub view FisherWaters(
  river: River,
  closures: List<Closure>,
  permits: List<Permit>,
  day: Date,
  on.pick_day: Date,
  children: view(),
) {
  live closed = closed_on(river, closures, day)
  live tones =
    Map.of(river.stretches, it => (it.id, tone_of(standing(permits, @closed, day, it.id))))

  fn outlook_on(other_day: Date) -> Outlook {
    outlook(permits, closed_on(river, closures, other_day), other_day)
  }

  live verdict = outlook(permits, @closed, day)
  live next_open_day =
    next_day_to_fish(river, closures, permits, first: day, last: day.plus_days(365) else day)

  <div class="waters">
    <div class="verdict-card" data-outlook={@verdict.name} role="status">
      <OutlookIcon outlook={@verdict}/>
      <div>
        <p class="verdict">{say(headline(@verdict))}</p>
        (open, shut) = (ids_in(@tones, :open), ids_in(@tones, :closed))
        if not open.is_empty() { <p>{say(:open_stretches(stretch_names(river, open)))}</p> }
        if not shut.is_empty() {
          <p>{say(:closed_stretches(stretch_names(river, shut)))}</p>
        }
        if @next_open_day is some(next) and next != day {
          <p><strong>{say(:next_open_day(locale.date(next, :full)))}</strong></p>
        }
      </div>
    </div>
    <figure>
      <RiverMap river={river} tones={@tones}/>
      <figcaption class="row legend">
        <span data-key="open">{say(:open)}</span>
        <span data-key="closed">{say(:closed)}</span>
        <span data-key="faint">{say(:no_permit)}</span>
      </figcaption>
    </figure>
    <div class="stack">
      <h2>{say(:next_two_weeks)}</h2>
      <div class="fortnight">
        for other in days_from(day, days_ahead) key other {
          <DayButton day={other} outlook={outlook_on(other)} on.click={on.pick_day(other)}/>
        }
      </div>
      children()
    </div>
  </div>
}

view DayButton(day: Date, outlook: Outlook, ...button) {
  <button
    class="plain"
    data-outlook={outlook.name}
    aria-label="{locale.date(day)}: {say(headline(outlook))}"
    ...
  >
    <small>{locale.date(day, :short_weekday)}</small>
    <strong>{locale.number(day.day)}</strong>
    <OutlookIcon outlook={outlook}/>
  </button>
}

view OutlookIcon(outlook: Outlook) {
  match outlook {
    :all_open => <Icon name={icons.circle_check}/>
    :partly_closed => <Icon name={icons.triangle_alert}/>
    :lost => <Icon name={icons.ban}/>
    :no_permit => <Icon name={icons.minus}/>
  }
}

fn days_from(first: Date, count: Int) -> List<Date> {
  first.through(first.plus_days(count - 1) else first)
}

fn ids_in(tones: Map<Text, Tone>, tone: Tone) -> Set<Text> {
  Set.of(tones.keys().filter(id => tones.get(id) == tone))
}

table tone_of(standing: Standing) -> Tone {
  :open      => :open
  :closed    => :closed
  :no_permit => :faint
}

table headline(outlook: Outlook) -> Say {
  :all_open      => :waters_open
  :partly_closed => :waters_partly_closed
  :lost          => :waters_closed
  :no_permit     => :no_permit_that_day
}
