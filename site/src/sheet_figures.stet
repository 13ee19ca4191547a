// The figures that a season's sheet gives for each fisher, on the screen and in the download.
import ../../src/rice { SheetRow }

// Each is named after its field of a SheetRow.
pub table Figure | heading: Str {
  days_lost      | "Days lost"
  kg             | "Rice (kg)"
  advanced_kg    | "Advances (kg)"
  balance_kg     | "Balance (kg)"
  may_have_kg    | "May have now (kg)"
  collected_on   | "Collected"
}

pub fn figures_shown(is_final: Bool) -> List<Figure> {
  [:days_lost, :kg, :advanced_kg, :balance_kg, if is_final { :collected_on } else { :may_have_kg }]
}

pub fn collected_kg(row: SheetRow) -> Int {
  if row.collected_on is none { 0 } else { row.balance_kg }
}

pub fn handed_out_kg(row: SheetRow) -> Int { row.advanced_kg + collected_kg(row) }
