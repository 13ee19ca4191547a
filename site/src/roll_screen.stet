// The officers' list of fishers.
import fields
import icons { Icon }
import extra/data_table { DataTable, Query }
import ../../src/fishers { Fisher }
import ./fisher_forms { NewFisherDialog }
import ./layout { Shell }
import ./lookup { Keys, name_column, unusual_words, village_column }

data RollRow { id: Text, number: Int, name: Text, village: Text, has_account: Bool, keys: Keys }

RollRow is fields.Fields

fn RollRow.new(fisher: Fisher, unusual: [Text]) -> RollRow {
  RollRow {
    id: fisher.id,
    number: fisher.number,
    name: fisher.details.name,
    village: fisher.details.village,
    has_account: fisher.details.account_id is not none,
    keys: Keys(fisher.details.name, fisher.details.village, unusual),
  }
}

view RollScreen() at "/fishers" in Shell {
  live roll = await Server.fishers.list()
  live accounts = await Server.fishers.accounts()
  var is_adding = false
  var query = Query {}
  live waiting = @accounts.count(it => it.fisher_id is none and not it.is_officer)
  live unusual = unusual_words(@query.search)
  live rows = @roll.map(fisher => RollRow(fisher, @unusual))
  live columns = [
    name_column("name"),
    data_table.column("number", "Roll no."),
    village_column(@rows.map(row => row.village)),
    data_table.column("has_account", "Account"),
  ]
  live table = data_table.table(
    @rows,
    row => row.id,
    @columns,
    @query,
    default_sort: "number",
    on.query: @query = value,
  )

  <title>"Fishers"</title>
  <header>
    <hgroup>
      <h1>"Fishers"</h1><p>"{@roll.size.with_noun("fisher", "fishers")} on the roll"</p>
    </hgroup>
    <a class="button ghost" href="/people">"Accounts"</a>
    <button class="primary" on.click={@is_adding = true}>
      <Icon name={icons.plus}/>"Add a fisher"
    </button>
  </header>
  if @waiting > 0 {
    <p class="alert">
      "{@waiting.with_noun("account isn't", "accounts aren't")} linked to a fisher yet. To link one, open the fisher and edit their details."
    </p>
  }
  <DataTable table={@table} label="Fishers" empty="Nobody is on the roll yet.">
    view cell(row, field) {
      match field {
        "name" => <a class="row-link" href="/fishers/{row.id}">{row.name}</a>
        "keys.village" => "{row.village}"
        "has_account" => if row.has_account { "Linked" } else { <span class="muted">"None"</span> }
        else => "{@table.cell_text(row, field)}"
      }
    }
  </DataTable>
  if @is_adding {
    <NewFisherDialog accounts={@accounts} on.close={@is_adding = false}/>
  }
}
