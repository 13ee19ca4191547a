// Where officers describe the river.
import ../../src/stretches
import ./layout { Field, Shell }

view StretchesScreen() at "/" in Shell {
  live river = await Server.stretches.whole_river()

  <h1>"Stretches"</h1>
  <ul class="list">
    for stretch in @river.stretches { <li>{stretch.name}</li> }
  </ul>
  <form
    on.submit={
      _ = await Server.stretches.add(form)
      form.reset()
    }
  >
    <Field label="Name" name="name" required/>
    <label>
      "Flows into"
      <select name="flows_into">
        <option value="">"Nothing"</option>
        for stretch in @river.stretches { <option value={stretch.id}>{stretch.name}</option> }
      </select>
    </label>
    <button class="primary">"Add stretch"</button>
  </form>
}
