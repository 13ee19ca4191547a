// The dialogs that put a fisher on the roll, and change their details.
import editing { Draft }
import router
import widgets/combobox
import widgets/dialog
import ../../src/fishers { Account, Fisher, FisherDetails }
import ./layout { Field, FormButtons }
import ./lookup { matches_search }

pub view NewFisherDialog(accounts: List<Account>, on.close) {
  var draft = Draft<FisherDetails>.blank()

  <dialog.Dialog aria-label="Add a fisher" on.close={on.close()}>
    <form
      edits={edit @draft}
      key={1}
      on.submit={
        id = await Server.fishers.add(form)
        router.push("/fishers/{id}")
      }
    >
      <h2>"Add a fisher"</h2>
      <FisherFields draft={edit @draft} accounts={accounts} fisher_id={none}/>
      <FormButtons label="Add" on.cancel={on.close()}/>
    </form>
  </dialog.Dialog>
}

pub view EditFisherDialog(fisher: Fisher, accounts: List<Account>, on.close) {
  var draft = Draft.of(fisher.details)

  <dialog.Dialog aria-label="Edit details" on.close={on.close()}>
    <form
      edits={edit @draft}
      key={fisher.id}
      on.submit={
        await Server.fishers.update(fisher.id, form)
        on.close()
      }
    >
      <h2>"Edit details"</h2>
      <FisherFields draft={edit @draft} accounts={accounts} fisher_id={fisher.id}/>
      <FormButtons label="Save" on.cancel={on.close()}/>
    </form>
  </dialog.Dialog>
}

const most_suggestions = 50

view FisherFields(edit draft: Draft<FisherDetails>, accounts: List<Account>, fisher_id: Text?) {
  var search = ""
  live own = accounts.first_where(it => it.fisher_id is not none and it.fisher_id == fisher_id)
  live matches = accounts
    .filter(it => it.fisher_id is none or it.fisher_id == fisher_id)
    .filter(it => matches_search(it.label, @search))

  <Field label="Name" value={edit @draft.name} required autocomplete="off"/>
  <Field label="Village" value={edit @draft.village}/>
  <div>
    <label>
      "Account"
      <combobox.SelectField
        aria-label="Account"
        placeholder="None"
        style.width="100%"
        value={edit @draft.account_id}
        options={@matches[..min(@matches.size, most_suggestions)].map(as_option)}
        saved={@own.map(as_option)}
        on.search={@search = value}
      />
      <small>
        "Whoever has this account will see this fisher's permits and rice, so check the address with them."
      </small>
    </label>
  </div>
}

fn as_option(account: Account) -> combobox.Option {
  combobox.Option { value: account.id, label: account.label }
}
