// The small cooperatives that scenes begin with, and what their officer sees and sends.
import calls { Edit, ExportCall, Seen }
import tasks
import test_tabs { BrowserTab }
import time { Date }
import server/scenarios { TestClient, wait }
import ../share/advance { AdvanceRate }
import ../share/calendar { Period, day_of_2027, in_march }
import ../share/closing { closure }
import ../share/waters { Permit }
import ./account { signed_in }
import ./advances { HandoverDay, History }
import ./closures
import ./fishers { add_fisher, enrolled }
import ./permits
import ./record
import ./relief { Kilograms }
import ./rice { Sheet }
import ./seasons { SeasonDetails }
import ./sheet_calls { making_final, sheet_of }
import ./stretches { add_stretch, officer }

pub type Who = ann | bo | chitra | dipa

// The lists are in roll order.
pub data Ban {
  rina: TestClient,
  ann: TestClient,
  fisher_ids: List<Text>,
  stretch_ids: List<Text>,
  season_id: Text,
}

// ## Setting one up

// Each fisher has a stretch to themselves. The season is all of March, and today is March 5.
pub fn before_any_closure(rate: AdvanceRate, stock_kg: Kilograms, others: [Text]) -> Ban {
  rina = officer()
  (ann, ann_id) = enrolled(rina, "Ann")
  fisher_ids = [ann_id] + others.map(name => add_fisher(rina, name))
  stretch_ids = List.filled_by(fisher_ids.size, i => add_stretch(rina, "Stretch {i + 1}", none))
  year = Period { first: day_of_2027(1, 1), last: day_of_2027(12, 31) }
  for i, id in fisher_ids {
    rina.send(Server.permits.issue(id, Permit { stretch_ids: [stretch_ids[i]], days: year }))
  }

  season = SeasonDetails { name: "March", days: in_march(1, 31), stock_kg, advance_rate: rate }
  season_id = rina.send(Server.seasons.add(season))
  wait_days(4)
  Ban { rina, ann, fisher_ids, stretch_ids, season_id }
}

// Ann loses March 1 to 10, Bo 1 to 20, and Chitra nothing. So 100 kg divide as 33, 67 and 0.
pub fn ban(rate: AdvanceRate) -> Ban {
  it = before_any_closure(rate, 100, ["Bo", "Chitra"])
  it.close(:ann, 1, 10)
  it.close(:bo, 1, 20)
  it
}

// Ann, Bo and Chitra may have 15, 18 and 0 kg.
pub fn twelfth_of_march() -> Ban {
  it = ban(1.5)
  wait_days(7)
  it
}

// Ann has had all of her share when Chitra's closure is entered.
pub fn late_closure(bo_takes: Int) -> Ban {
  it = ban(10)
  expect it.may_have() == [33, 50, 0]
  it.give(:ann, 33)
  it.give(:bo, bo_takes)
  it.close(:chitra, 2, 31)
  it
}

// The shares are 11, 9, 0 and 8, and Dipa has had 11.
pub fn favoured_by_rounding() -> Ban {
  it = before_any_closure(10, 28, ["Bo", "Chitra", "Dipa"])
  it.close(:dipa, 1, 14)
  it.give(:dipa, 11)
  for (who, last) in [(Who.ann, 20), (:bo, 16), (:chitra, 1)] { it.close(who, 1, last) }
  it
}

// ## Letting time pass

pub fn wait_days(days: Int) { wait(24h * days) }

// Scenes begin on March 1, so a season that ends by March 10 is over after this.
pub fn wait_past_march_10() { wait_days(10) }

// A session lasts 30 days, and so has ended by April.
pub fn Ban.wait_until_april(edit self) {
  while @rina.send(Server.closures.today()).day < 28 { wait_days(1) }
  (@rina, @ann) = (signed_in("rina"), signed_in("Ann"))
  wait_days(4)
}

// ## What Rina sees

pub fn Ban.sheet(self) -> Sheet { sheet_of(@rina, @season_id) }

pub fn Ban.open_sheet(self) -> BrowserTab { @rina.open_tab("/rice/{@season_id}") }

pub fn Ban.shares(self) -> List<Int> { @sheet().rows.map(row => row.kg) }

pub fn Ban.advanced(self) -> List<Int> { @sheet().rows.map(row => row.advanced_kg) }

pub fn Ban.balances(self) -> List<Int> { @sheet().rows.map(row => row.balance_kg) }

pub fn Ban.may_have(self) -> List<Int> { @sheet().rows.map(row => row.may_have_kg) }

pub fn Ban.history(self, who: Who) -> History {
  @rina.send(Server.advances.history(@season_id, @fisher_ids[Int(who)]))
}

// Each advance's kilograms, and its day of the month.
pub fn Ban.listed(self, who: Who) -> List<(Int, Int)> {
  @history(who).given.map(given => (given.kg, Int(given.day.day)))
}

// Oldest first.
pub fn Ban.last_entries(self, count: Int) -> List<Text> {
  @rina.send(Server.record.page(none)).lines[..count].map(line => line.what).reversed()
}

// ## Calls that a test can send later, or as someone else

pub fn Ban.giving(self, who: Who, typed_kg: Str, day: HandoverDay = :today) -> ExportCall<()> {
  Server.advances.give(Seen.of(@history(who).tally), typed_kg, day)
}

pub fn Ban.undoing(self, who: Who, position: Int) -> ExportCall<()> {
  History { tally, given } = @history(who)
  Server.advances.undo(Seen.of(tally), given[position].number)
}

pub fn Ban.collecting(self, who: Who) -> ExportCall<()> {
  Server.rice.mark_collected(@season_id, Seen.of(@sheet().rows[Int(who)]))
}

pub fn Ban.changing(
  self,
  rate: AdvanceRate,
  stock_kg: Kilograms = 100,
  days: Period? = none,
) -> ExportCall<SeasonDetails> {
  was = @sheet().figures.season.details
  Server.seasons.update(@season_id, Edit.of(was, SeasonDetails {
    ..was,
    days: days else was.days,
    stock_kg,
    advance_rate: rate,
  }))
}

// ## What Rina does

pub fn Ban.close(self, who: Who, first: Int, last: Int) {
  @rina.send(Server.closures.declare(closure(@stretch_ids[Int(who)], :one_stretch, first, last)))
}

pub fn Ban.withdraw_closures_and_anns_permit(self) {
  for notice in @rina.send(Server.closures.list()) {
    @rina.send(Server.closures.withdraw(Seen.of(notice)))
  }

  issued = copy @rina.send(Server.permits.of_fisher(@fisher_ids[0]))[0]
  @rina.send(Server.permits.withdraw(Seen.of(issued)))
}

pub fn Ban.give(self, who: Who, kg: Int) { @rina.send(@giving(who, "{kg}")) }

pub fn Ban.make_final(self) { @rina.send(making_final(@sheet())) }

pub fn Ban.enter(self, who: Who, kg: Int, day: Date) {
  @rina.send(@giving(who, "{kg}", :chosen(day)))
}

pub fn Ban.refusal(self, who: Who, typed_kg: Str, day: Date) -> Text {
  before = @sheet()
  @rina.send(@giving(who, typed_kg, :chosen(day))) catch refusal {
    expect refusal.kind is :invalid and @sheet() == before
    return refusal.message
  }

  "It was accepted."
}

// Rina makes one call as the admin makes the other, and just one of them gets through.
pub fn Ban.race<T: Owned>(self, one: ExportCall<()>, other: ExportCall<T>, check: fn(Bool)) {
  admin = signed_in("admin")
  simulate(only: [], () => {
    statuses = tasks.map_index(2, i => {
      if i == 0 { @rina.post_call(one).status() } else { admin.post_call(other).status() }
    })

    expect statuses.count(status => status == 200) == 1 and statuses.all(status => status < 500)
    check(statuses[0] == 200)
  })
}
