// The table of every fisher's share in a season, where officers mark the rice that they hand out.
import icons { Icon }
import time { Date }
import extra/data_table
import ../../src/rice { Sheet, SheetRow }
import ./advance_dialogs { OpenDialog, SheetDialog }
import ./fisher_table { FisherTable }
import ./share_cells { ShareCell }
import ./sheet_download { download }
import ./sheet_figures { Figure, figures_shown }

pub view ShareTable(sheet: Sheet, today: Date) {
  var shows_only_waiting = false

  // It's kept here and not in a cell, so that a dialog stays if its row leaves the table.
  var opened: OpenDialog? = none
  live season = sheet.figures.season
  live columns = figures_shown(@season.is_final)
    .map(figure => data_table.column(figure.name, figure.heading, searchable: false))

  <FisherTable
    rows={sheet.rows}
    id_of={row => row.fisher_id}
    name_of={row => row.name}
    village_of={row => row.village}
    is_shown={row => not @shows_only_waiting or is_waiting(row, @season.is_final)}
    columns={@columns}
    label="Shares"
    class="shares"
    empty={why_empty(sheet)}
  >
    view filters() {
      <label><input type="checkbox" checked={edit @shows_only_waiting}/>"Still to collect"</label>
    }
    view buttons() {
      <button on.click={download(sheet)}><Icon name={icons.download}/>"Download"</button>
    }
    view cell(row, field, text) {
      figure = Figure.from_name(field) else panic("each column is a figure")
      <ShareCell
        season_id={@season.id}
        row={row}
        figure={figure}
        text={text}
        on.open={@opened = value}
      />
    }
  </FisherTable>
  if @opened is some(opened) {
    <SheetDialog opened={opened} sheet={sheet} today={today} on.close={@opened = none}/>
  }
}

fn is_waiting(row: SheetRow, is_final: Bool) -> Bool {
  if is_final { row.balance_kg > 0 and row.collected_on is none } else { row.may_have_kg > 0 }
}

fn why_empty(sheet: Sheet) -> Text {
  if sheet.rows.is_empty() {
    "Nobody is on the roll yet."
  } else if sheet.figures.season.is_final {
    "Everyone has collected their rice."
  } else {
    "Nobody may have an advance now."
  }
}
