// The calls that an officer can make from a season's sheet. Each quotes the sheet that it's given,
// so a test can send it later, as a screen that's behind would.
import calls { ExportCall, Seen }
import server/scenarios { TestClient }
import ./rice { Sheet }

pub fn sheet_of(officer: TestClient, season_id: Str) -> Sheet {
  officer.send(Server.rice.sheet(season_id))
}

pub fn making_final(sheet: Sheet) -> ExportCall<()> {
  Server.rice.make_final(Seen.of(sheet.figures))
}

pub fn reopening(sheet: Sheet) -> ExportCall<()> { Server.rice.reopen(Seen.of(sheet.figures)) }
