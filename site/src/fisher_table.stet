// The table of fishers on the roll and on a season's sheet. Its search and its Village filter find
// a fisher however their name and village were typed.
import fields
import locale
import unicode
import extra/data_table { Column, DataTable, FilterOption, Query }
import ./lookup { forms_of, key_of, unusual_words }

pub const name_heading = "Name"
pub const number_heading = "Roll no."
pub const village_heading = "Village"

// A screen's row, and what the table finds it by. It repeats nothing from the row, since each field
// adds to the time that a search or a sort takes.
data Line<T> { row: T, village_key: Text, name_forms: Text, village_forms: Text }

Line<T: fields.Fields> is fields.Fields

// Each row needs the fields `name` and `number`, which are shown first, with its village. `columns`
// follow, and name other fields. `cell` draws those, from the row, the field and its plain text.
pub view FisherTable<T: fields.Fields + Owned + Copy>(
  rows: List<T>,
  id_of: fn(T) -> Text,
  name_of: fn(T) -> Text,
  village_of: fn(T) -> Text,
  is_shown: fn(T) -> Bool,
  columns: List<Column>,
  label: Str,
  empty: Str,
  is_row_a_link: Bool = false,
  cell: view(T, Text, Text),
  filters: view(),
  buttons: view(),
  ...DataTable,
) {
  var query = Query {}
  live unusual = unusual_words(@query.search)
  live all_lines = rows.map(row => Line {
    row,
    village_key: key_of(village_of(row)),
    name_forms: forms_of(name_of(row), @unusual),
    village_forms: forms_of(village_of(row), @unusual),
  })
  live lines = @all_lines.filter(line => is_shown(line.row))

  // A village that's ticked keeps its spelling once none of its fishers is shown.
  live ticked = @query.filter_values("village_key")
  live villages = @all_lines
    .filter(line => is_shown(line.row) or @ticked.has(line.village_key))
    .map(line => village_of(line.row))
  live all_columns = first_columns(@villages)
    + columns.map(column => Column { ..column, field: "row.{column.field}" })
  live table = data_table.table(
    @lines,
    line => id_of(line.row),
    @all_columns,
    @query,
    default_sort: "row.number",
    on.query: @query = value,
  )

  <DataTable table={@table} label={label} empty={empty} filters={filters} buttons={buttons} ...>
    view cell(line, field) {
      row = line.row
      match field {
        "row.name" => <a class.row-link={is_row_a_link} href="/fishers/{id_of(row)}">
          {name_of(row)}
        </a>
        "row.number" => "{@table.cell_text(line, field)}"
        "village_key" => "{village_of(row)}"
        else => cell(row, field.replace("row.", ""), @table.cell_text(line, field))
      }
    }
  </DataTable>
}

fn first_columns(villages: [Text]) -> List<Column> {
  options = village_options(villages)
  village = data_table.column("village_key", village_heading, options: options, also_shows: [
    "village_forms",
  ])
  [
    data_table.column("row.name", name_heading, also_shows: ["name_forms"]),
    data_table.column("row.number", number_heading),
    village,
  ]
}

// It has each of these villages once, under the first of its spellings.
fn village_options(villages: [Text]) -> List<FilterOption> {
  var spellings = Map<Text, Text>()
  for village in Set.of(villages) {
    _ = spellings.get_or_insert(key_of(village), unicode.trim(village))
  }

  var options = spellings.map((value, label) => FilterOption { value, label })
  options.retain(option => not option.value.is_empty())
  locale.sort_by(edit options, option => option.label)
  options
}
