// The list of closures, which every member may read.
import calls
import icons { Icon }
import widgets/dialog
import ../../share/calendar { Timing }
import ../../share/closing { Closure }
import ../../share/river { River }
import ../../src/account
import ../../src/closures { Notice }
import ../../src/stretches
import ./layout { Shell }
import ./river_map { RiverSketch, highlight }
import ./words { Say, period_text, say, stretch_names }

view ClosuresScreen() at "/closures" in Shell {
  live river = await Server.stretches.whole_river()
  live notices = await Server.closures.list()
  live today = await Server.closures.today()
  live is_officer = await Server.account.is_officer()

  <title>{say(:closures)}</title>
  <header>
    <hgroup><h1>{say(:closures)}</h1><p>{say(:closures_intro)}</p></hgroup>
    if @is_officer {
      <a class="button primary" href="/closures/new">
        <Icon name={icons.plus}/>"Declare a closure"
      </a>
    }
  </header>
  if @notices.is_empty() { <p class="empty">{say(:no_closures)}</p> }
  for timing in Timing.all key timing {
    group = @notices.filter(notice => notice.closure.days.timing(@today) == timing)
    if group.is_empty() { continue }
    <section data-timing={timing.name}>
      <h2>{say(heading(timing))}</h2>
      <ul class="notices" tabindex="-1">
        for notice in if timing is :past { group.reversed() } else { group } {
          covered = notice.closure.stretches(@river)
          <li class="card">
            <RiverSketch
              river={@river}
              tones={highlight(@river, covered, :closed, others: :faint)}
            />
            <div class="stack">
              <ClosureText river={@river} closure={notice.closure} lists_stretches={true}/>
              if @is_officer { <ClosureButtons notice={notice}/> }
            </div>
          </li>
        }
      </ul>
    </section>
  }
}

table heading(timing: Timing) -> Say {
  :current => :current
  :coming  => :coming
  :past    => :past
}

pub view ClosureText(river: River, closure: Closure, lists_stretches: Bool = false) {
  live name = river.name_of(closure.stretch_id)
  live covered = closure.stretches(river)

  <div class="closure">
    <strong>
      match closure.reach {
        :one_stretch => "{say(:one_stretch(@name))}"
        :upstream => "{say(:upstream(@name))}"
      }
    </strong>
    <span>{closure.reason}</span>
    <small>"{period_text(closure.days)} · {say(:day_count(closure.days.day_count()))}"</small>
    if lists_stretches and @covered.size > 1 {
      <small>{stretch_names(river, @covered)}</small>
    }
  </div>
}

view ClosureButtons(notice: Notice) {
  live decision = calls.deciding_on(notice)
  live reason = notice.closure.reason

  action withdraw() {
    skip if running

    detail = "It will be as if it had never been declared, so its days will no longer earn rice. To end it early, change its last day instead."
    if await dialog.confirm(
      "Withdraw “{@reason}”?",
      detail,
      accept: "Withdraw it",
      is_destructive: true,
    ) {
      await Server.closures.withdraw(@decision.seen)
    }
  }

  <div class="row">
    <a class="button small" href="/closures/{notice.id}/edit" aria-label="Change {@reason}">
      "Change"
    </a>
    <button class="ghost small danger" aria-label="Withdraw {@reason}" on.click={withdraw()}>
      "Withdraw"
    </button>
  </div>
}
