// A season's sheet as a file for a spreadsheet. It has everyone, whatever the screen is showing.
import csv
import ../../src/rice { Sheet, SheetRow }
import ./fisher_table { name_heading, number_heading, village_heading }
import ./sheet_figures { Figure, figures_shown }

pub fn download(sheet: Sheet) {
  season = sheet.figures.season
  shown = figures_shown(season.is_final)
  var writer = csv.Writer.for_people(',', [:general, :words, :words])
  first_headings: List<Text> = [number_heading, name_heading, village_heading]
  writer.write_row(first_headings + shown.map(figure => Text(figure.heading)))
  for row in sheet.rows {
    fisher: List<Text> = ["{row.number}", row.name, row.village]
    writer.write_row(fisher + shown.map(figure => text_of(row, figure)))
  }

  // Without the byte-order mark, Excel garbles names that are in Bangla.
  name = "{season.details.name} ({if season.is_final { "final" } else { "estimate" }}).csv"
  Files.download(Files.from_bytes(name, "text/csv", "\u{feff}{writer.take_text()}"))
}

fn text_of(row: SheetRow, figure: Figure) -> Text {
  match figure {
    :days_lost => "{row.days_lost}"
    :kg => "{row.kg}"
    :advanced_kg => "{row.advanced_kg}"
    :balance_kg => "{row.balance_kg}"
    :may_have_kg => "{row.may_have_kg}"
    :collected_on => if row.collected_on is some(day) { "{day}" } else { "" }
  }
}
