// Where officers describe the river.
import ../../src/stretches
import ./layout { Field, Shell }

view StretchesScreen() at "/" in Shell {
  live names = await Server.stretches.list()

  <h1>"Stretches"</h1>
  <ul class="list">
    for i, name in @names key i { <li>{name}</li> }
  </ul>
  <form
    on.submit={
      await Server.stretches.add(form)
      form.reset()
    }
  >
    <Field label="Name" name="name" required/>
    <button class="primary">"Add stretch"</button>
  </form>
}
