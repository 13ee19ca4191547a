// The screens where an officer declares a closure or changes one, beside a picture of what it
// closes.
import editing { Draft }
import router
import ../../share/closing { Closure }
import ../../share/river { River }
import ../../src/closures
import ../../src/stretches
import ./layout { Field, FormButtons, PeriodFields, Shell }
import ./river_map { RiverMap, highlight }

view NewClosureScreen() at "/closures/new" in Shell {
  live river = await Server.stretches.for_editing()
  var draft = Draft<Closure>.blank().preset((edit new) => new.reach.set(:one_stretch))

  <title>"Declare a closure"</title>
  <h1>"Declare a closure"</h1>
  <div class="with-map">
    <Preview river={@river} draft={edit @draft}/>
    <form
      class="card"
      edits={edit @draft}
      key={1}
      on.submit={
        await Server.closures.declare(form)
        router.push("/closures")
      }
    >
      <ClosureFields river={@river} draft={edit @draft}/>
      <FormButtons label="Declare" on.cancel={router.push("/closures")}/>
    </form>
  </div>
}

view EditClosureScreen(id: Text) at "/closures/{id}/edit" in Shell {
  live river = await Server.stretches.for_editing()
  live closure = await Server.closures.for_editing(id)
  var draft = Draft.of(@closure)

  <title>"Change a closure"</title>
  <h1>"Change a closure"</h1>
  <div class="with-map">
    <Preview river={@river} draft={edit @draft}/>
    <form
      class="card"
      edits={edit @draft}
      key={id}
      on.submit={
        await Server.closures.update(id, form)
        router.push("/closures")
      }
    >
      <ClosureFields river={@river} draft={edit @draft}/>
      <FormButtons label="Save" on.cancel={router.push("/closures")}/>
    </form>
  </div>
}

view Preview(river: River, edit draft: Draft<Closure>) {
  live reach = @draft.reach.value() else :one_stretch
  live covered = @reach.stretches_from(river, @draft.stretch_id.text())

  <RiverMap
    river={river}
    tones={highlight(river, @covered, :closed, others: :plain)}
    is_pickable={true}
    on.pick={@draft.stretch_id.set(value)}
  />
}

view ClosureFields(river: River, edit draft: Draft<Closure>) {
  <label>
    "Stretch"
    <select value={edit @draft.stretch_id} required>
      <option value="">"Choose here, or on the diagram"</option>
      for stretch in river.stretches { <option value={stretch.id}>{stretch.name}</option> }
    </select>
  </label>
  <fieldset>
    <legend>"What closes"</legend>
    <label>
      <input type="radio" value="one_stretch" checked={edit @draft.reach}/>"This stretch only"
    </label>
    <label>
      <input type="radio" value="upstream" checked={edit @draft.reach}/>
      "This stretch and everything upstream"
    </label>
  </fieldset>
  <PeriodFields days={edit @draft.days}/>
  <Field label="Reason" value={edit @draft.reason} required placeholder="Hilsa spawning ban"/>
}
