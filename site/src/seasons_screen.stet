// The officers' list of seasons, and the dialogs that add and edit one.
import editing { Draft }
import icons { Icon }
import router
import widgets/dialog
import ../../src/closures
import ../../src/seasons { Season, SeasonDetails }
import ./layout { Field, FormButtons, PeriodFields, Shell }
import ./words { period_text, say }

view SeasonsScreen() at "/rice" in Shell {
  live seasons = await Server.seasons.list()
  live today = await Server.closures.today()
  var is_adding = false

  <title>"Relief rice"</title>
  <header>
    <hgroup>
      <h1>"Relief rice"</h1>
      <p>"Each season's rice is divided by the days on which a fisher had nowhere to fish."</p>
    </hgroup>
    <button class="primary" on.click={@is_adding = true}>
      <Icon name={icons.plus}/>"Add a season"
    </button>
  </header>
  if @seasons.is_empty() { <p class="empty">"There are no seasons yet."</p> }
  <div class="tiles">
    for season in @seasons {
      <a class="card stack tile" href="/rice/{season.id}" aria-label={season.details.name}>
        <hgroup><h2>{season.details.name}</h2><p>{period_text(season.details.days)}</p></hgroup>
        <div class="row">
          <p class="figure">{say(:kg(season.details.stock_kg))}</p>
          if season.is_final {
            <span class="badge success end">"Final"</span>
          } else {
            match season.details.days.timing(@today) {
              :coming => <span class="badge end">"Not begun"</span>
              :current => <span class="badge primary end">"Under way"</span>
              :past => <span class="badge warning end">"To be made final"</span>
            }
          }
        </div>
      </a>
    }
  </div>
  if @is_adding { <NewSeasonDialog on.close={@is_adding = false}/> }
}

view NewSeasonDialog(on.close) {
  var draft = Draft<SeasonDetails>.blank()

  <dialog.Dialog aria-label="Add a season" on.close={on.close()}>
    <form
      edits={edit @draft}
      key={1}
      on.submit={
        id = await Server.seasons.add(form)
        router.push("/rice/{id}")
      }
    >
      <h2>"Add a season"</h2>
      <SeasonFields draft={edit @draft}/>
      <FormButtons label="Add" on.cancel={on.close()}/>
    </form>
  </dialog.Dialog>
}

pub view EditSeasonDialog(season: Season, on.close) {
  var draft = Draft.of(season.details)

  <dialog.Dialog aria-label="Edit the season" on.close={on.close()}>
    <form
      edits={edit @draft}
      key={season.id}
      on.submit={
        await Server.seasons.update(season.id, form)
        on.close()
      }
    >
      <h2>"Edit the season"</h2>
      <SeasonFields draft={edit @draft}/>
      <FormButtons label="Save" on.cancel={on.close()}/>
    </form>
  </dialog.Dialog>
}

view SeasonFields(edit draft: Draft<SeasonDetails>) {
  <Field label="Name" value={edit @draft.name} required placeholder="Jatka season 2027"/>
  <PeriodFields days={edit @draft.days}/>
  <Field label="Rice in stock (kg)" inputmode="numeric" value={edit @draft.stock_kg} required/>
  <Field
    label="Advance rate (kg for each day lost)"
    inputmode="decimal"
    value={edit @draft.advance_rate}
    required
  />
  <small class="muted">"A rate of 0 means no advances."</small>
}
