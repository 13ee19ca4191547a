// The small cooperatives that scenes begin with, and what their officer sees and sends.
import calls { Edit, ExportCall, Seen }
import test_tabs { BrowserTab }
import time { Date }
import server/scenarios { TestClient, wait }
import ../share/advance { AdvanceRate }
import ../share/calendar { Period, day_of_2027, in_march }
import ../share/closing { closure }
import ../share/waters { Permit, permit }
import ./account { signed_in }
import ./advances { AdvanceDay, History }
import ./closures
import ./fishers { add_fisher, enrolled }
import ./permits
import ./record
import ./relief { Kilograms }
import ./rice { Sheet, SheetRow }
import ./seasons { SeasonDetails, add_season }
import ./sheet_calls { making_final, sheet_of }
import ./stretches { RiverIds, add_river, add_stretch, officer }

pub table Who | title: Str {
  ann         | "Ann"
  bo          | "Bo"
  chitra      | "Chitra"
  dipa        | "Dipa"
  karim       | "Karim"
  mala        | "Mala"
  nuru        | "Nuru"
}

// It has one season. Rina is its officer, and Ann is the only fisher who has an account.
pub data Cooperative {
  rina: TestClient,
  ann: TestClient,
  fisher_ids: Map<Who, Text>,
  stretch_ids: Map<Text, Text>,  // by name
  season_id: Text,
}

pub fn Cooperative.id_of(self, who: Who) -> Text {
  @fisher_ids.get(who) else panic("{who.title} isn't on this roll")
}

pub fn Cooperative.stretch_id(self, name: Str) -> Text {
  @stretch_ids.get(name) else panic("this river has no {name}")
}

// ## A short season on a river that's shared

// A season from March 1 to 10, with 100 kg. Ann loses March 1 to 6, Karim 4 to 6, Mala 4 to 8, and
// Nuru nothing. That's 14 days, so the exact shares are 42.86, 21.43 and 35.71 kg.
pub fn spring() -> Cooperative {
  rina = officer()
  RiverIds { meghna, titas, gomti, khal } = add_river(rina)
  (ann, ann_id) = enrolled(rina, "ann")
  roll: List<(Who, List<Text>)> = [
    (:ann, [khal]),
    (:karim, [titas, gomti]),
    (:mala, [gomti]),
    (:nuru, [meghna, khal]),
  ]
  var fisher_ids = Map<Who, Text>()
  for (who, waters) in roll {
    id = if who is :ann { ann_id } else { add_fisher(rina, who.title) }
    rina.send(Server.permits.issue(id, permit(waters, 1, 31)))
    fisher_ids[who] = id
  }

  rina.send(Server.closures.declare(closure(titas, :upstream, 1, 6)))
  rina.send(Server.closures.declare(closure(khal, :one_stretch, 2, 3)))
  rina.send(Server.closures.declare(closure(gomti, :one_stretch, 4, 8)))
  season_id = add_season(rina, 1, 10, 100)
  Cooperative { rina, ann, fisher_ids, stretch_ids: stretches_by_name(rina), season_id }
}

fn stretches_by_name(rina: TestClient) -> Map<Text, Text> {
  Map.of(rina.send(Server.stretches.whole_river()).stretches, it => (it.name, it.id))
}

// Waits until that season is over, and makes its shares final.
pub fn Cooperative.settle(self) {
  wait_past_march_10()
  @make_final()
}

// ## A ban that's under way

// Each fisher has a stretch to themselves, which has their name. The season is all of March, and
// today is March 5.
pub fn before_any_closure(rate: AdvanceRate, stock_kg: Kilograms, others: [Who]) -> Cooperative {
  rina = officer()
  (ann, ann_id) = enrolled(rina, "Ann")
  year = Period { first: day_of_2027(1, 1), last: day_of_2027(12, 31) }
  var fisher_ids = Map<Who, Text>()
  for who in [Who.ann] + others {
    id = if who is :ann { ann_id } else { add_fisher(rina, who.title) }
    stretch_id = add_stretch(rina, who.title, none)
    rina.send(Server.permits.issue(id, Permit { stretch_ids: [stretch_id], days: year }))
    fisher_ids[who] = id
  }

  season = SeasonDetails { name: "March", days: in_march(1, 31), stock_kg, advance_rate: rate }
  season_id = rina.send(Server.seasons.add(season))
  wait_days(4)
  Cooperative { rina, ann, fisher_ids, stretch_ids: stretches_by_name(rina), season_id }
}

// Closes the stretch that's theirs alone, for those days of March.
pub fn Cooperative.close(self, who: Who, first: Int, last: Int) {
  @rina.send(Server.closures.declare(closure(@stretch_id(who.title), :one_stretch, first, last)))
}

// Ann loses March 1 to 10, Bo 1 to 20, and Chitra nothing. So 100 kg divide as 33, 67 and 0.
pub fn ban(rate: AdvanceRate) -> Cooperative {
  it = before_any_closure(rate, 100, [:bo, :chitra])
  it.close(:ann, 1, 10)
  it.close(:bo, 1, 20)
  it
}

// Ann, Bo and Chitra may have 15, 18 and 0 kg.
pub fn twelfth_of_march() -> Cooperative {
  it = ban(1.5)
  wait_days(7)
  it
}

// Ann has had all of her share when Chitra's closure is entered.
pub fn late_closure(bo_takes: Int) -> Cooperative {
  it = ban(10)
  expect it.may_have() == [33, 50, 0]
  it.give(:ann, 33)
  it.give(:bo, bo_takes)
  it.close(:chitra, 2, 31)
  it
}

// The shares are 11, 9, 0 and 8, and Dipa has had 11.
pub fn favoured_by_rounding() -> Cooperative {
  it = before_any_closure(10, 28, [:bo, :chitra, :dipa])
  it.close(:dipa, 1, 14)
  it.give(:dipa, 11)
  for (who, last) in [(Who.ann, 20), (:bo, 16), (:chitra, 1)] { it.close(who, 1, last) }
  it
}

// ## Letting time pass

pub fn wait_days(days: Int) { wait(24h * days) }

// Scenes begin on March 1, so a season that ends by March 10 is over after this.
pub fn wait_past_march_10() { wait_days(10) }

// A session lasts 30 days, and so has ended by April.
pub fn Cooperative.wait_until_april(edit self) {
  while @rina.send(Server.closures.today()).day < 28 { wait_days(1) }
  (@rina, @ann) = (signed_in("rina"), signed_in("Ann"))
  wait_days(4)
}

// ## What Rina sees

pub fn Cooperative.sheet(self) -> Sheet { sheet_of(@rina, @season_id) }

pub fn Cooperative.open_sheet(self) -> BrowserTab { @rina.open_tab("/rice/{@season_id}") }

pub fn Cooperative.open_page_of(self, who: Who) -> BrowserTab {
  @rina.open_tab("/fishers/{@id_of(who)}")
}

pub fn Cooperative.row(self, who: Who) -> SheetRow {
  @sheet().rows.first_where(row => row.fisher_id == @id_of(who)) else panic("they've been removed")
}

// These are in roll order.
pub fn Cooperative.shares(self) -> List<Int> { @sheet().rows.map(row => row.kg) }
pub fn Cooperative.advanced(self) -> List<Int> { @sheet().rows.map(row => row.advanced_kg) }
pub fn Cooperative.balances(self) -> List<Int> { @sheet().rows.map(row => row.balance_kg) }
pub fn Cooperative.may_have(self) -> List<Int> { @sheet().rows.map(row => row.may_have_kg) }

pub fn Cooperative.history(self, who: Who) -> History {
  @rina.send(Server.advances.history(@season_id, @id_of(who)))
}

// Each advance's kilograms, and its day of the month.
pub fn Cooperative.listed(self, who: Who) -> List<(Int, Int)> {
  @history(who).given.map(given => (given.kg, Int(given.day.day)))
}

// Oldest first.
pub fn Cooperative.last_entries(self, count: Int) -> List<Text> {
  @rina.send(Server.record.page(none)).lines[..count].map(line => line.what).reversed()
}

// ## Calls that a test can send later, or as someone else

pub fn Cooperative.giving(
  self,
  who: Who,
  typed_kg: Str,
  day: AdvanceDay = :today,
) -> ExportCall<()> {
  Server.advances.give(Seen.of(@history(who).tally), typed_kg, day)
}

// `position` is its place among their advances, from 0.
pub fn Cooperative.undoing_advance(self, who: Who, position: Int) -> ExportCall<()> {
  History { tally, given } = @history(who)
  Server.advances.undo(Seen.of(tally), given[position].number)
}

pub fn Cooperative.collecting(self, who: Who) -> ExportCall<()> {
  Server.rice.mark_collected(@season_id, Seen.of(@row(who)))
}

pub fn Cooperative.undoing_collection(self, who: Who) -> ExportCall<()> {
  Server.rice.unmark_collected(@season_id, Seen.of(@row(who)))
}

pub fn Cooperative.changing(
  self,
  rate: AdvanceRate,
  stock_kg: Kilograms = 100,
  days: Period? = none,
) -> ExportCall<SeasonDetails> {
  was = @sheet().figures.season.details
  Server.seasons.update(@season_id, Edit.of(was, SeasonDetails {
    ..was,
    days: days else was.days,
    stock_kg,
    advance_rate: rate,
  }))
}

// ## What Rina does

pub fn Cooperative.withdraw_closures_and_anns_permit(self) {
  for notice in @rina.send(Server.closures.list()) {
    @rina.send(Server.closures.withdraw(Seen.of(notice)))
  }

  issued = copy @rina.send(Server.permits.of_fisher(@id_of(:ann)))[0]
  @rina.send(Server.permits.withdraw(Seen.of(issued)))
}

pub fn Cooperative.give(self, who: Who, kg: Int) { @rina.send(@giving(who, "{kg}")) }

pub fn Cooperative.make_final(self) { @rina.send(making_final(@sheet())) }

pub fn Cooperative.enter(self, who: Who, kg: Int, day: Date) {
  @rina.send(@giving(who, "{kg}", :chosen(day)))
}

// Tries to enter an advance, and returns why it was refused.
pub fn Cooperative.refusal(self, who: Who, typed_kg: Str, day: Date) -> Text {
  before = @sheet()
  @rina.send(@giving(who, typed_kg, :chosen(day))) catch refusal {
    expect refusal.kind is :invalid and @sheet() == before
    return refusal.message
  }

  "It was accepted."
}
