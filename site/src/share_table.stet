// The table of every fisher's share in a season.
import extra/data_table { DataTable }
import ../../src/rice { Sheet }

pub view ShareTable(sheet: Sheet) {
  live columns = [
    data_table.column("name", "Name"),
    data_table.column("number", "Roll no."),
    data_table.column("village", "Village", filter: true),
    data_table.column("days_lost", "Days lost", searchable: false),
    data_table.column("kg", "Rice (kg)", searchable: false),
  ]
  live table = data_table.table(sheet.rows, row => row.fisher_id, @columns, default_sort: "number")

  <DataTable table={@table} label="Shares" empty="Nobody is on the roll yet.">
    view cell(row, field) {
      match field {
        "name" => <a href="/fishers/{row.fisher_id}">{row.name}</a>
        "kg" => <strong>{@table.cell_text(row, field)}</strong>
        else => "{@table.cell_text(row, field)}"
      }
    }
  </DataTable>
}
