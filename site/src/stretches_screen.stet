// Where officers describe the river.
import calls
import editing { Draft }
import icons { Icon }
import extra/tree_view
import extra/viewers/trees
import widgets/dialog
import widgets/toasts
import ../../share/river { River, Stretch }
import ../../src/stretches { StretchDetails }
import ./layout { Field, FormButtons, Shell }
import ./river_map { RiverMap, highlight }

view StretchesScreen() at "/stretches" in Shell {
  live river = await Server.stretches.for_editing()
  var chosen_id = ""
  var is_adding = false
  live chosen = @river.find(@chosen_id)

  <title>"Stretches"</title>
  <header>
    <hgroup>
      <h1>"Stretches"</h1>
      <p>"Start at the mouth of your waters, and add each stretch that flows into it."</p>
    </hgroup>
    <button class="primary" on.click={@is_adding = true}>
      <Icon name={icons.plus}/>"Add a stretch"
    </button>
  </header>
  if @river.stretches.is_empty() {
    <p class="empty">"The river has no stretches yet."</p>
  } else {
    <div class="with-map">
      <RiverMap
        river={@river}
        tones={highlight(@river, Set.of([@chosen_id]), :chosen, others: :plain)}
        is_pickable={true}
        on.pick={@chosen_id = value}
      />
      <div class="stack">
        if @chosen is some(stretch) {
          <StretchCard key={stretch.id} river={@river} stretch={stretch}/>
        } else {
          <p class="muted">"Choose a stretch to rename it, move it or remove it."</p>
        }
        <Outline river={@river} chosen_id={edit @chosen_id}/>
      </div>
    </div>
  }
  if @is_adding {
    <NewStretchDialog river={@river} flows_into={@chosen?.id} on.close={@is_adding = false}/>
  }
}

view Outline(river: River, edit chosen_id: Text) {
  live outline = trees.from_records(
    river.stretches,
    stretch => trees.Item { id: stretch.id, label: stretch.name, starts_open: true },
    stretch => stretch.flows_into,
  )
  live tree = tree_view.tree(
    @outline,
    selected: @chosen_id,
    selects_branches: true,
    on.select: @chosen_id = value,
  )

  <tree_view.Rows tree={@tree} label="Stretches, from the mouth up" class="outline"/>
}

view StretchCard(river: River, stretch: Stretch) {
  var draft = Draft.of(StretchDetails { name: stretch.name, flows_into: stretch.flows_into })
  live upstream = river.upstream_from(stretch.id)
  live decision = calls.deciding_on(stretch)

  <form
    class="card"
    edits={edit @draft}
    key={stretch.id}
    on.submit={
      await Server.stretches.update(stretch.id, form)
      toasts.show("The stretch has been saved.", kind: :success)
    }
  >
    <h2>{stretch.name}</h2>
    <StretchFields
      draft={edit @draft}
      choices={river.stretches.filter(it => not @upstream.has(it.id))}
    />
    <footer>
      <button
        type="button"
        class="ghost danger"
        on.click={
          if await dialog.confirm(
            "Remove {stretch.name}?",
            accept: "Remove it",
            is_destructive: true,
          ) {
            await Server.stretches.remove(@decision.seen)
          }
        }
      >
        "Remove"
      </button>
      <button>"Save"</button>
    </footer>
  </form>
}

view NewStretchDialog(river: River, flows_into: Text?, on.close) {
  var draft = Draft<StretchDetails>.blank().preset((edit new) => {
    new.flows_into.set(flows_into else river.stretches.first()?.id)
  })

  <dialog.Dialog aria-label="Add a stretch" on.close={on.close()}>
    <form
      edits={edit @draft}
      key={1}
      on.submit={
        _ = await Server.stretches.add(form)
        on.close()
      }
    >
      <h2>"Add a stretch"</h2>
      <StretchFields draft={edit @draft} choices={river.stretches}/>
      <FormButtons label="Add" on.cancel={on.close()}/>
    </form>
  </dialog.Dialog>
}

view StretchFields(edit draft: Draft<StretchDetails>, choices: List<Stretch>) {
  <Field label="Name" value={edit @draft.name} required autocomplete="off"/>
  <label>
    "Flows into"
    <select value={edit @draft.flows_into}>
      <option value="">"Nothing: it leaves our waters"</option>
      for choice in choices { <option value={choice.id}>{choice.name}</option> }
    </select>
  </label>
}
