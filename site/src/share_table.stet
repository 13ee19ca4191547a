// The table of every fisher's share in a season, where officers mark the rice that they hand out.
import calls
import fields
import icons { Icon }
import locale
import time { Date }
import extra/data_table { DataTable, Query }
import widgets/dialog
import ../../src/rice { Sheet, SheetRow }
import ./advance_dialogs { AdvanceDialog, HistoryDialog }
import ./lookup { Keys, name_column, unusual_words, village_column }
import ./sheet_download { download }
import ./sheet_figures { figures_shown, handed_out_kg }
import ./words { say }

// The row stays as the server sent it, since a handover sends it back to be compared.
data Line { row: SheetRow, keys: Keys }

Line is fields.Fields

pub view ShareTable(sheet: Sheet, today: Date) {
  var shows_only_waiting = false
  var query = Query {}

  // The fishers whose dialogs are open. A dialog stays if a change takes its row out of the table.
  var advancing_id: Text? = none
  var reviewing_id: Text? = none
  live season = sheet.figures.season
  live unusual = unusual_words(@query.search)
  live all_lines = sheet.rows.map(row => Line { row, keys: Keys(row.name, row.village, @unusual) })

  fn is_shown(line: Line) -> Bool {
    not @shows_only_waiting or is_waiting(line.row, @season.is_final)
  }

  live lines = @all_lines.filter(line => is_shown(line))

  // A village that's ticked keeps its spelling once all of its fishers have collected.
  live ticked = @query.filter_values("keys.village")
  live villages = @all_lines
    .filter(line => is_shown(line) or @ticked.has(line.keys.village))
    .map(line => line.row.village)
  live columns = columns_for(@season.is_final, @villages)
  live table = data_table.table(
    @lines,
    line => line.row.fisher_id,
    @columns,
    @query,
    default_sort: "row.number",
    on.query: @query = value,
  )

  <DataTable
    table={@table}
    label="Shares"
    class="shares"
    empty={
      if sheet.rows.is_empty() {
        "Nobody is on the roll yet."
      } else if @season.is_final {
        "Everyone has collected their rice."
      } else {
        "Nobody may have an advance now."
      }
    }
  >
    view filters() {
      <label><input type="checkbox" checked={edit @shows_only_waiting}/>"Still to collect"</label>
    }
    view buttons() {
      <button on.click={download(sheet)}><Icon name={icons.download}/>"Download"</button>
    }
    view cell(line, field) {
      row = line.row
      match field {
        "row.name" => <a href="/fishers/{row.fisher_id}">{row.name}</a>
        "keys.village" => "{row.village}"
        "row.kg" => {
          over_kg = handed_out_kg(row) - row.kg
          if over_kg > 0 {
            <span class="badge warning over">"{say(:kg(over_kg))} over"</span>
          }
          "{@table.cell_text(line, field)}"
        }
        "row.advanced_kg" => {
          if row.advanced_kg > 0 {
            <button
              class="link"
              aria-label="{row.name}'s advances, {say(:kg(row.advanced_kg))}"
              on.click={@reviewing_id = row.fisher_id}
            >
              {@table.cell_text(line, field)}
            </button>
          } else {
            "{@table.cell_text(line, field)}"
          }
        }
        "row.may_have_kg" => if row.may_have_kg > 0 {
          <button
            class="small advance"
            aria-label="Advance {say(:kg(row.may_have_kg))} to {row.name}"
            on.click={@advancing_id = row.fisher_id}
          >
            "Advance {say(:kg(row.may_have_kg))}"
          </button>
        } else {
          "{@table.cell_text(line, field)}"
        }
        "row.balance_kg" => <strong>{@table.cell_text(line, field)}</strong>
        "row.collected_on" => <CollectionCell key={row.fisher_id} season_id={@season.id} row={row}/>
        else => "{@table.cell_text(line, field)}"
      }
    }
  </DataTable>
  if sheet.rows.first_where(it => it.fisher_id == @advancing_id) is some(row) {
    <AdvanceDialog
      key={row.fisher_id}
      season={@season}
      row={row}
      today={today}
      on.close={@advancing_id = none}
    />
  }
  if sheet.rows.first_where(it => it.fisher_id == @reviewing_id) is some(row) {
    <HistoryDialog key={row.fisher_id} season={@season} row={row} on.close={@reviewing_id = none}/>
  }
}

fn is_waiting(row: SheetRow, is_final: Bool) -> Bool {
  if is_final { row.balance_kg > 0 and row.collected_on is none } else { row.may_have_kg > 0 }
}

fn columns_for(is_final: Bool, villages: [Text]) -> List<data_table.Column> {
  [name_column("row.name"), data_table.column("row.number", "Roll no."), village_column(villages)]
    + figures_shown(is_final)
      .map(figure => data_table.column("row.{figure.name}", figure.heading, searchable: false))
}

view CollectionCell(season_id: Text, row: SheetRow) {
  live decision = calls.deciding_on(row)

  if row.collected_on is some(day) {
    <span class="status success">{locale.date(day)}</span>
    <button
      class="ghost small undo"
      aria-label="Undo {row.name}'s collection"
      on.click={
        if await dialog.confirm(
          "Mark {row.name}'s rice as not collected?",
          accept: "Not collected",
        ) {
          await Server.rice.unmark_collected(season_id, @decision.seen)
        }
      }
    >
      "Undo"
    </button>
  } else if row.balance_kg > 0 {
    <button
      class="small collect"
      aria-label="Hand over {say(:kg(row.balance_kg))} to {row.name}"
      on.click={await Server.rice.mark_collected(season_id, @decision.seen)}
    >
      "Hand over"
    </button>
  }
}
