// The officers' list of fishers.
import fields
import icons { Icon }
import extra/data_table
import ../../src/fishers { Fisher }
import ./fisher_forms { NewFisherDialog }
import ./fisher_table { FisherTable }
import ./layout { Shell }

data RollRow { id: Text, number: Int, name: Text, village: Text, has_account: Bool }

RollRow is fields.Fields

fn RollRow.new(fisher: Fisher) -> RollRow {
  RollRow {
    id: fisher.id,
    number: fisher.number,
    name: fisher.details.name,
    village: fisher.details.village,
    has_account: fisher.details.account_id is not none,
  }
}

view RollScreen() at "/fishers" in Shell {
  live roll = await Server.fishers.list()
  live accounts = await Server.fishers.accounts()
  var is_adding = false
  live waiting = @accounts.count(it => it.fisher_id is none and not it.is_officer)
  live rows = @roll.map(fisher => RollRow(fisher))
  live columns = [data_table.column("has_account", "Account")].list()

  <title>"Fishers"</title>
  <header>
    <hgroup>
      <h1>"Fishers"</h1><p>"{@roll.size.with_noun("fisher", "fishers")} on the roll"</p>
    </hgroup>
    <a class="button ghost" href="/people">"Accounts"</a>
    <button class="primary" on.click={@is_adding = true}>
      <Icon name={icons.plus}/>"Add a fisher"
    </button>
  </header>
  if @waiting > 0 {
    <p class="alert">
      "{@waiting.with_noun("account isn't", "accounts aren't")} linked to a fisher yet. To link one, open the fisher and edit their details."
    </p>
  }
  <FisherTable
    rows={@rows}
    id_of={row => row.id}
    name_of={row => row.name}
    village_of={row => row.village}
    is_shown={_ => true}
    columns={@columns}
    label="Fishers"
    empty="Nobody is on the roll yet."
    is_row_a_link
  >
    view cell(row, _field, _text) {
      if row.has_account { "Linked" } else { <span class="muted">"None"</span> }
    }
  </FisherTable>
  if @is_adding {
    <NewFisherDialog accounts={@accounts} on.close={@is_adding = false}/>
  }
}
