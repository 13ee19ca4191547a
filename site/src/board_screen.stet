// The first screen, which shows the river on any day.
import locale
import time { Date }
import widgets/dialog
import ../../share/closing { Closure, closed_on }
import ../../share/river { River }
import ../../share/waters { Permit }
import ../../src/account
import ../../src/closures
import ../../src/permits
import ../../src/sample
import ../../src/stretches
import ./closures_screen { ClosureText }
import ./day_picker { DayPicker }
import ./fisher_waters { FisherWaters }
import ./layout { Shell }
import ./permit_list { PermitText }
import ./river_map { RiverMap, highlight }
import ./words { say }

view BoardScreen(edit day: Date? = none) at "/" in Shell {
  live river = await Server.stretches.whole_river()
  live notices = await Server.closures.list()
  live today = await Server.closures.today()
  live is_officer = await Server.account.is_officer()
  live own_permits = await Server.permits.mine()
  live closures = @notices.map(notice => notice.closure)
  live shown_day = @day else @today

  // An officer who fishes still needs the whole river, and has their own waters on the roll.
  live permits = if @is_officer { none } else { @own_permits }

  <header>
    <hgroup>
      <h1>
        {say(if @permits is none { :the_river } else { :your_waters })}
      </h1>
      <p>{locale.date(@shown_day, :full)}</p>
    </hgroup>
    <DayPicker chosen={edit @day} today={@today}/>
  </header>
  if @own_permits is none and not @is_officer { <p class="alert">{say(:not_on_roll)}</p> }
  if @river.stretches.is_empty() {
    <div class="empty">
      <p>{say(:no_river)}</p>
      if @is_officer {
        <FirstSteps/>
      }
    </div>
  } else if @permits is some(permits) {
    <FisherWaters
      river={@river}
      closures={@closures}
      permits={permits}
      day={@shown_day}
      on.pick_day={@day = value}
    >
      <ClosuresInForce river={@river} closures={@closures} day={@shown_day}/>
      <OwnPermits river={@river} permits={permits.filter(it => it.days.last >= @shown_day)}/>
    </FisherWaters>
  } else {
    <WholeRiver river={@river} closures={@closures} day={@shown_day}>
      <ClosuresInForce river={@river} closures={@closures} day={@shown_day}/>
      if @is_officer { <Stranded day={@shown_day}/> }
    </WholeRiver>
  }
}

view FirstSteps() {
  live is_admin = Server.account.is_admin()

  action load_sample() {
    skip if running

    detail = "It adds a made-up river, fishers, closures and seasons, which can only be removed one at a time. Load it only if this server is for trying the app."
    if await dialog.confirm("Load the sample?", detail, accept: "Load it") {
      await Server.sample.load()
    }
  }

  <div class="row">
    <a class="button primary" href="/stretches">"Draw the river"</a>
    if @is_admin == true {
      <button on.click={load_sample()}>"Load a sample cooperative"</button>
    }
  </div>
}

view WholeRiver(river: River, closures: List<Closure>, day: Date, children: view()) {
  live closed = closed_on(river, closures, day)

  <div class="with-map">
    <RiverMap river={river} tones={highlight(river, @closed, :closed, others: :open)}/>
    <div class="stack">
      <p class="verdict" role="status">
        if @closed.is_empty() {
          {say(:all_open)}
        } else {
          {say(:some_closed(@closed.size, river.stretches.size))}
        }
      </p>
      children()
    </div>
  </div>
}

view ClosuresInForce(river: River, closures: List<Closure>, day: Date) {
  live in_force = closures.filter(closure => closure.days.has(day))

  if not @in_force.is_empty() {
    <h2>{say(:closures_that_day)}</h2>
    <ul class="list">
      for i, closure in @in_force key i { <li><ClosureText river={river} closure={closure}/></li> }
    </ul>
  }
}

view OwnPermits(river: River, permits: List<Permit>) {
  if not permits.is_empty() {
    <h2>{say(:your_permits)}</h2>
    <ul class="list permits">
      for i, permit in permits key i { <li><PermitText river={river} permit={permit}/></li> }
    </ul>
  }
}

view Stranded(day: Date) {
  live stranded = Server.permits.stranded(day)

  if @stranded is some(fishers) and not fishers.is_empty() {
    <h2>"{fishers.size.with_noun("fisher has", "fishers have")} nowhere to fish"</h2>
    <div class="row stranded">
      for fisher in fishers {
        <a class="badge" href="/fishers/{fisher.id}?day={day}">{fisher.name}</a>
      }
    </div>
  }
}
