// One fisher, as an officer sees them.
import calls
import router
import time { Date }
import widgets/dialog
import ../../src/closures
import ../../src/fishers { Fisher }
import ../../src/permits
import ../../src/statements
import ../../src/stretches
import ./day_picker { DayPicker }
import ./fisher_forms { EditFisherDialog }
import ./fisher_waters { FisherWaters }
import ./layout { Shell }
import ./permit_list { PermitList }
import ./statement_card { StatementCard }

view FisherScreen(id: Text, edit day: Date? = none) at "/fishers/{id}" in Shell {
  live fisher = await Server.fishers.one(id)
  live accounts = await Server.fishers.accounts()
  live permits = await Server.permits.of_fisher(id)
  live river = await Server.stretches.whole_river()
  live notices = await Server.closures.list()
  live today = await Server.closures.today()
  live statements = await Server.statements.of_fisher(id)
  var is_editing = false
  live account = @accounts.first_where(it => it.fisher_id == id)
  live facts = [
    "Roll no. {@fisher.number}",
    @fisher.details.village,
    @account?.label else "No account",
  ]

  <title>{@fisher.details.name}</title>
  <header>
    <hgroup>
      <h1>{@fisher.details.name}</h1>
      <p>{@facts.filter(fact => not fact.is_blank()).join(" · ")}</p>
    </hgroup>
    if @permits.is_empty() { <RemoveButton fisher={@fisher}/> }
    <button on.click={@is_editing = true}>"Edit details"</button>
  </header>
  <PermitList river={@river} fisher_id={id} permits={@permits}/>
  <section>
    <header><h2>"Their waters"</h2><DayPicker chosen={edit @day} today={@today}/></header>
    <FisherWaters
      river={@river}
      closures={@notices.map(notice => notice.closure)}
      permits={@permits.map(issued => issued.permit)}
      day={@day else @today}
      on.pick_day={@day = value}
    />
  </section>
  if not @statements.is_empty() {
    <section>
      <h2>"Their rice"</h2>
      for statement in @statements { <StatementCard statement={statement} today={@today}/> }
    </section>
  }
  if @is_editing {
    <EditFisherDialog
      key={id}
      fisher={@fisher}
      accounts={@accounts}
      on.close={@is_editing = false}
    />
  }
}

view RemoveButton(fisher: Fisher) {
  live decision = calls.deciding_on(fisher)

  <button
    class="ghost danger"
    on.click={
      question = "Take {fisher.details.name} off the roll?"
      if await dialog.confirm(question, accept: "Take them off", is_destructive: true) {
        await Server.fishers.remove(@decision.seen)
        router.push("/fishers")
      }
    }
  >
    "Remove"
  </button>
}
