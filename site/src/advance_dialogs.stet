// The dialogs on a season's sheet that give a fisher an advance, and list and undo their others.
import calls
import locale
import time { Date }
import widgets/dialog
import ../../src/advances { History, Tally }
import ../../src/rice { Sheet, SheetRow }
import ../../src/seasons { Season }
import ./layout { Field }
import ./words { say }

// Each case has the fisher's id.
pub type OpenDialog = advance_to(Text) | history_of(Text)

pub view SheetDialog(opened: OpenDialog, sheet: Sheet, today: Date, on.close) {
  :advance_to(fisher_id) | :history_of(fisher_id) = opened
  row = sheet.rows.first_where(it => it.fisher_id == fisher_id) else return
  season = sheet.figures.season

  match opened {
    :advance_to(_) => <AdvanceDialog
      key={fisher_id}
      season={season}
      row={row}
      today={today}
      on.close={on.close()}
    />
    :history_of(_) => <HistoryDialog
      key={fisher_id}
      season={season}
      row={row}
      on.close={on.close()}
    />
  }
}

view AdvanceDialog(season: Season, row: SheetRow, today: Date, on.close) {
  // The field mustn't move by itself while the rice is being weighed.
  var offered_kg = row.may_have_kg
  var is_day_chosen = false
  live decision = calls.deciding_on(Tally {
    season_id: season.id,
    fisher_id: row.fisher_id,
    changes: row.advance_changes,
  })

  fn give(typed_kg: Text, day: Date) {
    await Server.advances.give(
      @decision.seen,
      typed_kg,
      if @is_day_chosen { :chosen(day) } else { :today },
    )
  }

  <dialog.Dialog aria-label="Give an advance" on.close={on.close()}>
    // allow(unchecked-edit): it adds an advance, and only suggests the kilograms and today.
    <form
      class="advance-form"
      data-never-store=""
      on.submit={
        await give(form)
        on.close()
      }
    >
      <FisherHeading title="Advance to {row.name}" row={row}/>
      <p>
        "May have "
        <strong>{say(:kg(row.may_have_kg))}</strong>
        " now, and has had {say(:kg(row.advanced_kg))}."
      </p>
      <Field
        label="Kilograms"
        name="typed_kg"
        inputmode="numeric"
        autocomplete="off"
        value="{@offered_kg}"
      />
      <Field
        label="Day"
        name="day"
        type="date"
        value={today}
        max={today}
        required
        on.input={@is_day_chosen = true}
      />
      <footer>
        <button type="button" on.click={on.close()}>"Cancel"</button>
        // With the focus in the field, a phone's keyboard would cover this.
        <button class="primary" autofocus>"Hand over"</button>
      </footer>
    </form>
  </dialog.Dialog>
}

view HistoryDialog(season: Season, row: SheetRow, on.close) {
  live found = Server.advances.history(season.id, row.fisher_id)

  <dialog.Dialog aria-label="Advances" on.close={on.close()}>
    <div class="stack">
      <FisherHeading title="{row.name}'s advances" row={row}/>
      if @found is some(history) {
        <AdvanceList history={history} name={row.name} may_undo={not season.is_final}/>
      } else {
        <p class="muted">"Loading…"</p>
      }
      <button autofocus on.click={on.close()}>"Close"</button>
    </div>
  </dialog.Dialog>
}

view AdvanceList(history: History, name: Text, may_undo: Bool) {
  live decision = calls.deciding_on(history.tally)

  action undo(number: Int, which: Text) {
    skip if running

    detail = "Do this only if it was entered by mistake."
    if await dialog.confirm("Undo {name}'s advance of {which}?", detail, accept: "Undo it") {
      await Server.advances.undo(@decision.seen, number)
    }
  }

  if history.given.is_empty() { <p class="empty">"There are none."</p> }
  <ul class="list">
    for advance in history.given {
      which = "{say(:kg(advance.kg))} on {locale.date(advance.day)}"
      <li>
        <div>{which}</div>
        if may_undo {
          <button
            class="ghost small"
            aria-label="Undo {which}"
            on.click={undo(advance.number, which)}
          >
            "Undo"
          </button>
        }
      </li>
    }
  </ul>
}

// Two fishers may have the same name.
view FisherHeading(title: Str, row: SheetRow) {
  <hgroup>
    <h2>{title}</h2>
    <p>
      "Roll no. {row.number}" if not row.village.is_blank() { " · {row.village}" }
    </p>
  </hgroup>
}
