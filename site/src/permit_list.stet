// A fisher's permits, with the officer's buttons and form for them.
import calls
import editing { Draft }
import icons { Icon }
import widgets/dialog
import ../../share/river { River }
import ../../share/waters { Permit }
import ../../src/permits { IssuedPermit }
import ./layout { FormButtons, PeriodFields }
import ./river_map { RiverMap, highlight }
import ./words { period_text, stretch_names }

pub view PermitList(river: River, fisher_id: Text, permits: List<IssuedPermit>) {
  var is_issuing = false

  <section>
    <header>
      <h2>"Permits"</h2>
      <button class="primary" on.click={@is_issuing = true}>
        <Icon name={icons.plus}/>"Issue a permit"
      </button>
    </header>
    if permits.is_empty() {
      <p class="empty">"No permit yet, so they may not fish, and can lose no days."</p>
    }
    <ul class="list permits" tabindex="-1">
      for issued in permits { <PermitRow river={river} issued={issued}/> }
    </ul>
  </section>
  if @is_issuing {
    <NewPermitDialog river={river} fisher_id={fisher_id} on.close={@is_issuing = false}/>
  }
}

pub view PermitText(river: River, permit: Permit) {
  <div>
    <strong>{stretch_names(river, Set.of(permit.stretch_ids))}</strong>
    <small>{period_text(permit.days)}</small>
  </div>
}

view PermitRow(river: River, issued: IssuedPermit) {
  var is_editing = false
  live decision = calls.deciding_on(issued)
  live name = "the permit for {stretch_names(river, Set.of(issued.permit.stretch_ids))}"

  action withdraw() {
    skip if running

    detail = "It will be as if it had never been issued, which can change the days that they've lost. To end it early, change its last day instead."
    if await dialog.confirm(
      "Withdraw {@name}?",
      detail,
      accept: "Withdraw it",
      is_destructive: true,
    ) {
      await Server.permits.withdraw(@decision.seen)
    }
  }

  <li>
    <PermitText river={river} permit={issued.permit}/>
    <button class="small" aria-label="Change {@name}" on.click={@is_editing = true}>
      "Change"
    </button>
    <button class="ghost small danger" aria-label="Withdraw {@name}" on.click={withdraw()}>
      "Withdraw"
    </button>
    if @is_editing {
      <EditPermitDialog
        key={issued.id}
        river={river}
        issued={issued}
        on.close={@is_editing = false}
      />
    }
  </li>
}

view NewPermitDialog(river: River, fisher_id: Text, on.close) {
  var draft = Draft<Permit>.blank()

  <dialog.Dialog aria-label="Issue a permit" class="roomy" on.close={on.close()}>
    <form
      edits={edit @draft}
      key={fisher_id}
      on.submit={
        await Server.permits.issue(fisher_id, form)
        on.close()
      }
    >
      <h2>"Issue a permit"</h2>
      <PermitFields river={river} draft={edit @draft}/>
      <FormButtons label="Issue" on.cancel={on.close()}/>
    </form>
  </dialog.Dialog>
}

view EditPermitDialog(river: River, issued: IssuedPermit, on.close) {
  var draft = Draft.of(issued.permit)

  <dialog.Dialog aria-label="Change a permit" class="roomy" on.close={on.close()}>
    <form
      edits={edit @draft}
      key={issued.id}
      on.submit={
        await Server.permits.update(issued.fisher_id, issued.id, form)
        on.close()
      }
    >
      <h2>"Change a permit"</h2>
      <PermitFields river={river} draft={edit @draft}/>
      <p class="muted">
        "This applies to the days that have passed too. To move a fisher from now on, end this permit and issue another."
      </p>
      <FormButtons label="Save" on.cancel={on.close()}/>
    </form>
  </dialog.Dialog>
}

view PermitFields(river: River, edit draft: Draft<Permit>) {
  live chosen = Set.of(@draft.stretch_ids.map(id => Text(id.text())))

  fn toggle(id: Text) {
    if @chosen.has(id) {
      @draft.stretch_ids.retain(other => other.text() != id)
    } else {
      @draft.stretch_ids.add().set(id)
    }
  }

  <div class="with-map">
    <RiverMap
      river={river}
      tones={highlight(river, @chosen, :chosen, others: :faint)}
      is_pickable={true}
      on.pick={toggle(value)}
    />
    <div class="stack">
      <fieldset class="ticks">
        <legend>"Stretches"</legend>
        for stretch in river.stretches {
          <label>
            <input type="checkbox" value={stretch.id} checked={edit @draft.stretch_ids}/>
            {stretch.name}
          </label>
        }
      </fieldset>
      <PeriodFields days={edit @draft.days}/>
    </div>
  </div>
}
