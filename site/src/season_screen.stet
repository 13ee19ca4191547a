// One season's rice, as an officer sees it.
import calls
import locale
import router
import widgets/dialog
import ../../src/rice { Sheet }
import ../../src/seasons { Season }
import ./layout { Shell }
import ./seasons_screen { EditSeasonDialog }
import ./share_table { ShareTable }
import ./words { period_text, say }

view SeasonScreen(id: Text) at "/rice/{id}" in Shell {
  live sheet = await Server.rice.sheet(id)
  live details = @sheet.figures.season.details

  <title>{@details.name}</title>
  <header>
    <hgroup><h1>{@details.name}</h1><p>{period_text(@details.days)}</p></hgroup>
    <SeasonButtons season={@sheet.figures.season}/>
  </header>
  <Totals sheet={@sheet}/>
  <ShareTable sheet={@sheet}/>
}

view Totals(sheet: Sheet) {
  live days_lost = sheet.rows.sum(row => row.days_lost)
  live stock_kg = sheet.figures.season.details.stock_kg

  <dl class="stats">
    <div><dt>"Rice in stock"</dt><dd>{say(:kg(@stock_kg))}</dd></div>
    <div>
      <dt>"Fishers who lost days"</dt>
      <dd>"{sheet.rows.count(row => row.days_lost > 0)} of {sheet.rows.size}"</dd>
    </div>
    <div><dt>"Days lost in all"</dt><dd>{locale.number(@days_lost)}</dd></div>
    if @days_lost > 0 {
      <div>
        <dt>"For each day lost"</dt>
        <dd>"{locale.number(F64(@stock_kg) / F64(@days_lost), max_decimals: 2)} kg"</dd>
      </div>
    }
  </dl>
  if @days_lost == 0 {
    <p class="alert">"Nobody has lost a day in this season, so no rice is shared out."</p>
  }
}

view SeasonButtons(season: Season) {
  var is_editing = false
  live decision = calls.deciding_on(season)

  action delete() {
    skip if running

    if await dialog.confirm(
      "Delete {season.details.name}?",
      "Its closures and permits stay.",
      accept: "Delete it",
      is_destructive: true,
    ) {
      await Server.seasons.delete(@decision.seen)
      router.push("/rice")
    }
  }

  <button class="ghost danger" on.click={delete()}>"Delete"</button>
  <button on.click={@is_editing = true}>"Edit"</button>
  if @is_editing {
    <EditSeasonDialog key={season.id} season={season} on.close={@is_editing = false}/>
  }
}
