// The first screen, which shows the river on any day.
import locale
import time { Date }
import ../../share/closing { Closure, closed_on }
import ../../share/river { River }
import ../../src/account
import ../../src/closures
import ../../src/stretches
import ./closures_screen { ClosureText }
import ./day_picker { DayPicker }
import ./layout { Shell }
import ./river_map { RiverMap, highlight }
import ./words { say }

view BoardScreen(edit day: Date? = none) at "/" in Shell {
  live river = await Server.stretches.whole_river()
  live notices = await Server.closures.list()
  live today = await Server.closures.today()
  live is_officer = await Server.account.is_officer()
  live closures = @notices.map(notice => notice.closure)
  live shown_day = @day else @today

  <header>
    <hgroup><h1>{say(:the_river)}</h1><p>{locale.date(@shown_day, :full)}</p></hgroup>
    <DayPicker chosen={edit @day} today={@today}/>
  </header>
  if @river.stretches.is_empty() {
    <div class="empty">
      <p>{say(:no_river)}</p>
      if @is_officer {
        <a class="button primary" href="/stretches">"Draw the river"</a>
      }
    </div>
  } else {
    <WholeRiver river={@river} closures={@closures} day={@shown_day}/>
  }
}

view WholeRiver(river: River, closures: List<Closure>, day: Date) {
  live closed = closed_on(river, closures, day)

  <div class="with-map">
    <RiverMap river={river} tones={highlight(river, @closed, :closed, others: :open)}/>
    <div class="stack">
      <p class="verdict" role="status">
        if @closed.is_empty() {
          {say(:all_open)}
        } else {
          {say(:some_closed(@closed.size, river.stretches.size))}
        }
      </p>
      <ClosuresInForce river={river} closures={closures.filter(it => it.days.has(day))}/>
    </div>
  </div>
}

view ClosuresInForce(river: River, closures: List<Closure>) {
  if not closures.is_empty() {
    <h2>{say(:closures_that_day)}</h2>
    <ul class="list">
      for i, closure in closures key i { <li><ClosureText river={river} closure={closure}/></li> }
    </ul>
  }
}
