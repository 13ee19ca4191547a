// A fisher's figures on a season's sheet, and the buttons among them.
import calls
import locale
import widgets/dialog
import ../../src/rice { SheetRow }
import ./advance_dialogs { OpenDialog }
import ./sheet_figures { Figure, handed_out_kg }
import ./words { say }

// `text` is the figure as the table writes it.
pub view ShareCell(
  season_id: Text,
  row: SheetRow,
  figure: Figure,
  text: Text,
  on.open: OpenDialog,
) {
  match figure {
    :kg => {
      over_kg = handed_out_kg(row) - row.kg
      if over_kg > 0 {
        <span class="badge warning over">"{say(:kg(over_kg))} over"</span>
      }
      "{text}"
    }
    :advanced_kg if row.advanced_kg > 0 => {
      <button
        class="link"
        aria-label="{row.name}'s advances, {say(:kg(row.advanced_kg))}"
        on.click={on.open(:history_of(row.fisher_id))}
      >
        {text}
      </button>
    }
    :may_have_kg if row.may_have_kg > 0 => {
      <button
        class="small advance"
        aria-label="Advance {say(:kg(row.may_have_kg))} to {row.name}"
        on.click={on.open(:advance_to(row.fisher_id))}
      >
        "Advance {say(:kg(row.may_have_kg))}"
      </button>
    }
    :balance_kg => <strong>{text}</strong>
    :collected_on => <CollectionCell key={row.fisher_id} season_id={season_id} row={row}/>
    :days_lost | :advanced_kg | :may_have_kg => "{text}"
  }
}

view CollectionCell(season_id: Text, row: SheetRow) {
  live decision = calls.deciding_on(row)

  if row.collected_on is some(day) {
    <span class="status success">{locale.date(day)}</span>
    <button
      class="ghost small undo"
      aria-label="Undo {row.name}'s collection"
      on.click={
        if await dialog.confirm(
          "Mark {row.name}'s rice as not collected?",
          accept: "Not collected",
        ) {
          await Server.rice.unmark_collected(season_id, @decision.seen)
        }
      }
    >
      "Undo"
    </button>
  } else if row.balance_kg > 0 {
    <button
      class="small collect"
      aria-label="Hand over {say(:kg(row.balance_kg))} to {row.name}"
      on.click={await Server.rice.mark_collected(season_id, @decision.seen)}
    >
      "Hand over"
    </button>
  }
}
