// One season's rice, as an officer sees it.
import calls
import locale
import router
import time { Date }
import widgets/dialog
import ../../src/closures
import ../../src/rice { Figures, Sheet }
import ../../src/seasons { Season }
import ./layout { Shell }
import ./seasons_screen { EditSeasonDialog }
import ./share_table { ShareTable }
import ./sheet_figures { collected_kg, handed_out_kg }
import ./words { period_text, say }

view SeasonScreen(id: Text) at "/rice/{id}" in Shell {
  live sheet = await Server.rice.sheet(id)
  live today = await Server.closures.today()
  live details = @sheet.figures.season.details

  <title>{@details.name}</title>
  <header>
    <hgroup>
      <h1>{@details.name}</h1>
      <p>
        {period_text(@details.days)} if @details.advance_rate > 0 {
          " · Advances of {@details.advance_rate} kg for each day lost"
        }
      </p>
    </hgroup>
    if not @sheet.figures.season.is_final { <SeasonButtons season={@sheet.figures.season}/> }
  </header>
  if @sheet.figures.season.is_final {
    <FinalNotice sheet={@sheet}/>
  } else {
    <EstimateNotice figures={@sheet.figures} today={@today}/>
  }
  <Totals sheet={@sheet}/>
  <ShareTable sheet={@sheet} today={@today}/>
  <p class="muted">
    "Each share is rounded down. The spare kilograms go to those who lost most by the rounding, and in a tie to the lower roll number. A balance is the share less the advances. Rice is never asked back, so what anyone has had over their share comes out of the others' balances."
  </p>
}

view EstimateNotice(figures: Figures, today: Date) {
  live decision = calls.deciding_on(figures)

  action make_final() {
    skip if running

    detail = "Later changes to closures and permits won't move them, and no advance can be given or undone. You can reopen them until someone collects their balance."
    if await dialog.confirm("Make these shares final?", detail, accept: "Make them final") {
      await Server.rice.make_final(@decision.seen)
    }
  }

  <div class="alert warning stage">
    if figures.season.details.days.is_over(today) {
      <p>
        "The season is over. Check the shares, and make them final to start handing out the balances."
      </p>
      <button class="primary" on.click={make_final()}>"Make final"</button>
    } else {
      <p>
        "These shares are estimates, which count the closures still to come. You can make them final once the season is over."
      </p>
    }
  </div>
}

view FinalNotice(sheet: Sheet) {
  live decision = calls.deciding_on(sheet.figures)
  live due_kg = sheet.rows.sum(row => row.balance_kg)
  live gone_kg = sheet.rows.sum(collected_kg)

  action reopen() {
    skip if running

    detail = "They'll be worked out again from the closures and permits as they are now."
    if await dialog.confirm("Reopen these shares?", detail, accept: "Reopen them") {
      await Server.rice.reopen(@decision.seen)
    }
  }

  <div class="alert success stage">
    <p>"These shares are final. {locale.number(@gone_kg)} of {say(:kg(@due_kg))} collected."</p>
    if @gone_kg == 0 {
      <button on.click={reopen()}>"Reopen"</button>
    } else {
      <progress aria-label="Collected" max={@due_kg} value={@gone_kg}></progress>
    }
  </div>
}

view Totals(sheet: Sheet) {
  live days_lost = sheet.rows.sum(row => row.days_lost)
  live stock_kg = sheet.figures.season.details.stock_kg
  live gone_kg = sheet.rows.sum(handed_out_kg)

  <dl class="stats">
    <div><dt>"Rice in stock"</dt><dd>{say(:kg(@stock_kg))}</dd></div>
    <div><dt>"Handed out"</dt><dd>{say(:kg(@gone_kg))}</dd></div>
    <div><dt>"Still in store"</dt><dd>{say(:kg(@stock_kg - @gone_kg))}</dd></div>
    <div>
      <dt>"Fishers who lost days"</dt>
      <dd>"{sheet.rows.count(row => row.days_lost > 0)} of {sheet.rows.size}"</dd>
    </div>
    <div><dt>"Days lost in all"</dt><dd>{locale.number(@days_lost)}</dd></div>
    if @days_lost > 0 {
      <div>
        <dt>"For each day lost"</dt>
        <dd>"{locale.number(F64(@stock_kg) / F64(@days_lost), max_decimals: 2)} kg"</dd>
      </div>
    }
  </dl>
  if @days_lost == 0 {
    <p class="alert">"Nobody has lost a day in this season, so no rice is shared out."</p>
  }
}

view SeasonButtons(season: Season) {
  var is_editing = false
  live decision = calls.deciding_on(season)

  action delete() {
    skip if running

    if await dialog.confirm(
      "Delete {season.details.name}?",
      "Its closures and permits stay.",
      accept: "Delete it",
      is_destructive: true,
    ) {
      await Server.seasons.delete(@decision.seen)
      router.push("/rice")
    }
  }

  <button class="ghost danger" on.click={delete()}>"Delete"</button>
  <button on.click={@is_editing = true}>"Edit"</button>
  if @is_editing {
    <EditSeasonDialog key={season.id} season={season} on.close={@is_editing = false}/>
  }
}
