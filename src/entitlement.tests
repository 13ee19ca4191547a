// Runs generated work on the real server and on a plain model of NOTES.md, and compares them after
// each step. The proofs would allow a server that refused everything, and this doesn't.
import calls { Edit, Seen }
import server/scenarios { TestClient, kill, start }
import ../share/advance { Tenths }
import ../share/calendar { in_march, march }
import ../share/closing { closure }
import ../share/waters { permit }
import ./advances
import ./balances { Holder, plain_balances }
import ./closures
import ./cooperative { wait_past_march_10 }
import ./fishers { add_fisher, enrolled }
import ./main { play }
import ./permits
import ./rice
import ./seasons { SeasonDetails }
import ./sheet_calls { making_final, reopening, sheet_of }
import ./statements
import ./stretches { StretchDetails, add_river, officer }

with scenarios

type Water = meghna | titas | gomti | khal
type Who = ann | karim | mala
type Day = Int where 1 <= it <= 7
type AnyDay = Int where 1 <= it <= 12
type Handful = Int where 0 <= it <= 4
type Stock = Int where 0 <= it <= 12
type RateInTenths = Int where 0 <= it <= 30

data Span { water: Water, one_end: Day, other_end: Day }

fn Span.first(self) -> Int { min(@one_end, @other_end) }
fn Span.last(self) -> Int { max(@one_end, @other_end) }
fn Span.has(self, day: Int) -> Bool { @first() <= day <= @last() }

// A season's days and its rate.
data Terms { one_end: Day, other_end: Day, tenths: RateInTenths = 15 }

fn Terms.first(self) -> Int { min(@one_end, @other_end) }
fn Terms.last(self) -> Int { max(@one_end, @other_end) }

type Step =
  | issue(Who, Span)
  | withdraw_permit(Who)
  | declare(Span, Bool)
  | withdraw_closure
  | move_the_khal
  | remove(Who)
  | make_final
  | reopen
  | collect(Who)
  | undo(Who)
  | advance(Who, Handful)
  | advance_for(Who, Handful, AnyDay)
  | undo_advance(Who)
  | set_stock(Stock)
  | set_terms(Terms)
  | restart

type Steps = List<Step> where it.size <= 20

// At first, the season is from March 2 to 6, and has a rate of 1.5.
const first_stock = 10
const today = 11

data Given { who: Who, kg: Int, day: Int }

data Due { who: Who, days: List<Int>, kg: Int, balance: Int = 0 }

data Model {
  roll: List<Who> = [:ann, :karim, :mala],
  grants: List<(Who, Span)> = [],
  bans: List<(Span, Bool)> = [],  // The Bool says whether it reaches upstream.
  khal_joins: Water = :titas,
  settled: List<Due>? = none,
  collected: List<Who> = [],
  stock: Int = first_stock,
  terms: Terms = Terms { one_end: 2, other_end: 6 },
  advances: List<Given> = [],  // in the order entered
}

// Goes through the calendar, a day at a time.
fn Model.listed(self, who: Who) -> List<Given> {
  var found = List<Given>()
  for day in 1..=today {
    found.extend(@advances.filter(it => it.who == who and it.day == day))
  }

  found
}

fn Model.advances_to(self, who: Who) -> List<Int> { @listed(who).map(it => it.kg) }

fn Model.is_shut(self, water: Water, day: Int) -> Bool {
  downstream = [Water.meghna, if water is :khal { @khal_joins } else { water }]
  @bans.any(
    ((ban, is_upstream)) => ban.has(day)
      and (ban.water == water or (is_upstream and downstream.has(ban.water)))
  )
}

fn Model.lost_by(self, who: Who) -> List<Int> {
  [1, 2, 3, 4, 5, 6, 7].filter(day => {
    if day < @terms.first() or day > @terms.last() { return false }
    held = @grants.filter(((holder, span)) => holder == who and span.has(day))
    not held.is_empty() and held.all(((_, span)) => @is_shut(span.water, day))
  })
}

// Hands out a kilogram at a time, to whoever is furthest short of their exact share.
fn Model.estimate(self) -> List<Due> {
  var dues = @roll.map(who => Due { who, days: @lost_by(who), kg: 0 })
  all_lost = dues.sum(due => Int(due.days.size))
  if all_lost == 0 { return dues }
  for _ in 0..@stock {
    shortfalls = dues.map(due => @stock * due.days.size - due.kg * all_lost)
    dues[shortfalls.find(shortfalls.max() else 0) else 0].kg += 1
  }

  holders =
    dues.map(due => Holder { days: due.days.size, advanced_kg: @advances_to(due.who).sum() })
  for i, balance in plain_balances(@stock, holders) { dues[i].balance = balance }
  dues
}

fn Model.due(self, who: Who) -> Due {
  (@settled else @estimate()).first_where(due => due.who == who) else Due { who, days: [], kg: 0 }
}

// The season is over, so all of their days count.
fn Model.may_have(self, who: Who) -> Int {
  if @settled is not none { return 0 }
  (@due(who).days.size * @terms.tenths / 10 - @advances_to(who).sum()).clamp(0, @due(who).balance)
}

// Returns whether the server should accept the step.
fn Model.apply(edit self, step: Step) -> Bool {
  match step {
    :issue(who, span) => {
      if not @roll.has(who) { return false }
      @grants.push((who, span))
    }
    :withdraw_permit(who) => if @grants.find_where(grant => grant.0 == who) is some(at) {
      @grants.remove(at)
    }
    :declare(span, is_upstream) => @bans.push((span, is_upstream))
    :withdraw_closure => if @bans.find_min_by(ban => ban.0.first()) is some(at) { @bans.remove(at) }
    :move_the_khal => @khal_joins = if @khal_joins is :titas { :gomti } else { :titas }
    :remove(who) => {
      if @grants.any(grant => grant.0 == who) or not @due(who).days.is_empty() { return false }
      if not @advances_to(who).is_empty() { return false }
      @roll.retain(other => other != who)
    }
    :make_final => {
      if @settled is not none { return false }
      @settled = @estimate()
    }
    :reopen => {
      if not @collected.is_empty() { return false }
      @settled = none
    }
    :collect(who) => {
      if @settled is none or @due(who).balance == 0 or @collected.has(who) { return false }
      @collected.push(who)
    }
    :undo(who) => {
      if @settled is none { return false }
      @collected.retain(other => other != who)
    }
    :advance(who, kg) => {
      if kg < 1 or kg > @may_have(who) { return false }
      @advances.push(Given { who, kg, day: today })
    }
    :advance_for(who, kg, day) => {
      earned = @due(who).days.count(lost => lost <= day) * @terms.tenths / 10
      had = @listed(who).sum(it => if it.day <= day { it.kg } else { 0 })
      if day > today or kg < 1 or kg > earned - had or kg > @may_have(who) { return false }
      @advances.push(Given { who, kg, day })
    }
    :undo_advance(who) => if @listed(who).first() is some(first) {
      if @settled is not none { return false }
      @advances.remove(@advances.find(first) else panic("it was listed"))
    }
    :set_stock(kg) => {
      if @settled is not none or kg < @advances.sum(it => it.kg) { return false }
      @stock = kg
    }
    :set_terms(terms) => {
      if @settled is not none { return false }
      changed = Model { ..self, terms }
      for who in @roll {
        left = Int(changed.lost_by(who).size)
        if left < @lost_by(who).size and @advances_to(who).sum() > left * terms.tenths / 10 {
          return false
        }
      }

      @terms = terms
    }
    :restart => {}
  }

  true
}

data Office {
  rina: TestClient,
  ann: TestClient,
  waters: List<Text>,
  fishers: List<Text>,
  season_id: Text,
}

fn open_office() -> Office {
  rina = officer()
  (river, (ann, ann_id)) = (add_river(rina), enrolled(rina, "ann"))
  fisher_ids: List<Text> = [ann_id, add_fisher(rina, "Karim"), add_fisher(rina, "Mala")]
  season = SeasonDetails {
    name: "Spring",
    days: in_march(2, 6),
    stock_kg: first_stock,
    advance_rate: 1.5,
  }

  season_id = rina.send(Server.seasons.add(season))
  wait_past_march_10()
  Office {
    rina,
    ann,
    waters: [river.meghna, river.titas, river.gomti, river.khal],
    fishers: fisher_ids,
    season_id,
  }
}

// Fails if the server refuses the step. An officer has no button for a row that's gone.
fn Office.apply(self, step: Step) {
  sheet = sheet_of(@rina, @season_id)
  match step {
    :issue(who, span) => {
      given = permit([@waters[Int(span.water)]], span.first(), span.last())
      @rina.send(Server.permits.issue(@fishers[Int(who)], given))
    }
    :withdraw_permit(who) => {
      issued = @rina.send(Server.permits.of_fisher(@fishers[Int(who)])).first() else return
      @rina.send(Server.permits.withdraw(Seen.of(issued)))
    }
    :declare(span, is_upstream) => {
      ban = closure(
        @waters[Int(span.water)],
        if is_upstream { :upstream } else { :one_stretch },
        span.first(),
        span.last(),
      )
      @rina.send(Server.closures.declare(ban))
    }
    :withdraw_closure => {
      notice = @rina.send(Server.closures.list()).first() else return
      @rina.send(Server.closures.withdraw(Seen.of(notice)))
    }
    :move_the_khal => {
      [_, titas, gomti, khal] = @waters else panic("there are four")
      was = StretchDetails {
        name: "Khal",
        flows_into: @rina.send(Server.stretches.whole_river()).find(khal)?.flows_into,
      }

      moved = StretchDetails {
        ..was,
        flows_into: if was.flows_into == titas { gomti } else { titas },
      }

      _ = @rina.send(Server.stretches.update(khal, Edit.of(was, moved)))
    }
    :remove(who) => {
      fisher =
        @rina.send(Server.fishers.list()).first_where(it => it.id == @fishers[Int(who)]) else return
      @rina.send(Server.fishers.remove(Seen.of(fisher)))
    }
    :make_final => @rina.send(making_final(sheet))
    :reopen => @rina.send(reopening(sheet))
    :collect(who) | :undo(who) => {
      row = sheet.rows.first_where(it => it.fisher_id == @fishers[Int(who)]) else return
      if step is :collect(_) {
        @rina.send(Server.rice.mark_collected(@season_id, Seen.of(row)))
      } else {
        @rina.send(Server.rice.unmark_collected(@season_id, Seen.of(row)))
      }
    }
    :advance(who, kg) => {
      history = @rina.send(Server.advances.history(@season_id, @fishers[Int(who)]))
      @rina.send(Server.advances.give(Seen.of(history.tally), "{kg}", :today))
    }
    :advance_for(who, kg, day) => {
      history = @rina.send(Server.advances.history(@season_id, @fishers[Int(who)]))
      @rina.send(Server.advances.give(Seen.of(history.tally), "{kg}", :chosen(march(day))))
    }
    :undo_advance(who) => {
      history = @rina.send(Server.advances.history(@season_id, @fishers[Int(who)]))
      oldest = history.given.first() else return
      @rina.send(Server.advances.undo(Seen.of(history.tally), oldest.number))
    }
    :set_stock(stock_kg) => {
      was = sheet.figures.season.details
      _ = @rina.send(Server.seasons.update(@season_id, Edit.of(was, SeasonDetails {
        ..was,
        stock_kg,
      })))
    }
    :set_terms(terms) => {
      was = sheet.figures.season.details
      _ = @rina.send(Server.seasons.update(@season_id, Edit.of(was, SeasonDetails {
        ..was,
        days: in_march(terms.first(), terms.last()),
        advance_rate: Tenths.units(terms.tenths),
      })))
    }
    :restart => {
      kill()
      start([])
    }
  }
}

fn Office.accepts(self, step: Step) -> Bool {
  @apply(step) catch refusal {
    expect refusal.kind is :invalid | :not_found
    return false
  }

  true
}

fn Office.expect_to_match(self, model: Model) {
  rows = sheet_of(@rina, @season_id).rows
  expect rows.map(row => (row.fisher_id, row.days_lost, row.kg, row.collected_on is not none))
    == model.roll.map(
      who => (
        @fishers[Int(who)],
        Int(model.due(who).days.size),
        model.due(who).kg,
        model.collected.has(who),
      )
    )

  expect rows.map(row => (row.advanced_kg, row.balance_kg, row.may_have_kg)) == model.roll.map(
    who => (model.advances_to(who).sum(), model.due(who).balance, model.may_have(who))
  )

  own = @ann.send(Server.statements.mine())
  if not model.roll.has(:ann) {
    expect own.is_empty()
    return
  }

  expect own.map(
    it => (it.advances.map(advance => (advance.kg, Int(advance.day.day))), it.balance_kg)
  ) == [(model.listed(:ann).map(it => (it.kg, it.day)), model.due(:ann).balance)]
  expect own.map(
    it => (it.lost_days.map(day => Int(day.day)), it.kg, it.is_final, it.collected_on is not none)
  )
    == [
      (
        model.due(:ann).days,
        model.due(:ann).kg,
        model.settled is not none,
        model.collected.has(:ann),
      ),
    ]
}

fn run_on_both(steps: [Step]) {
  play(() => {
    at_work = open_office()
    var model = Model {}
    for step in steps {
      if step is :collect(who) | :undo(who) and not model.roll.has(who) { continue }
      expect at_work.accepts(step) == model.apply(step)
      at_work.expect_to_match(model)
    }
  })
}

fn all_week(water: Water) -> Span { Span { water, one_end: 1, other_end: 7 } }

// With this start, two fishers have rice, so the generated steps often get as far as collecting it.
fn first_steps() -> List<Step> {
  [
    :issue(:ann, all_week(:khal)),
    :issue(:karim, Span { water: :titas, one_end: 3, other_end: 7 }),
    :declare(Span { water: :titas, one_end: 1, other_end: 5 }, true),
  ]
}

test "the server agrees with a plain model of the cooperative" (steps: Steps) {
  set_time_limit(5m)
  run_on_both(first_steps() + steps)
}

test "the server agrees with the model through every kind of step" {
  later: List<Step> = [
    :collect(:ann), :make_final, :remove(:mala), :issue(:mala, all_week(:gomti)), :move_the_khal,
    :withdraw_permit(:karim), :remove(:karim), :collect(:karim), :restart, :collect(:karim),
    :reopen, :undo(:karim), :reopen, :remove(:karim), :move_the_khal, :withdraw_closure,
    :make_final, :collect(:ann),
  ]

  run_on_both(first_steps() + later)
}

// Ann then has all of her share, so most changes to the days or the stock leave her over it.
fn first_advances() -> List<Step> { [:advance(:ann, 4), :advance(:ann, 2), :advance(:karim, 1)] }

test "the server agrees with the model after advances have been given" (steps: Steps) {
  set_time_limit(5m)
  run_on_both(first_steps() + first_advances() + steps)
}

test "the server agrees with the model through every step that an advance bears on" {
  later: List<Step> = [
    :advance(:ann, 1), :advance(:mala, 1), :issue(:mala, all_week(:titas)), :set_stock(6),
    :set_stock(9), :advance(:mala, 1), :withdraw_permit(:mala), :remove(:mala), :restart,
    :make_final, :advance(:karim, 1), :undo_advance(:ann), :collect(:ann), :collect(:karim),
    :reopen, :undo(:karim), :reopen, :undo_advance(:mala), :remove(:mala), :undo_advance(:ann),
    :withdraw_closure, :make_final, :collect(:ann),
  ]

  run_on_both(first_steps() + first_advances() + later)
}

type LateEntries = List<(Handful, AnyDay)> where it.size <= 8

// Ann earns 6 kg at the rate. Her share of 12 kg is 7, and of 7 kg only 4.
test "the server agrees with the model on advances for any days, in any order" (
  entries: LateEntries,
  has_plenty: Bool,
) {
  set_time_limit(5m)
  more_rice: List<Step> = if has_plenty { [:set_stock(12)] } else { [:set_stock(7)] }
  run_on_both(
    first_steps() + more_rice + entries.map(((kg, day)) => Step.advance_for(:ann, kg, day))
  )
}

type TermChanges = List<Terms> where it.size <= 8

test "the server agrees with the model on any change of dates and rate after advances" (
  changes: TermChanges,
) {
  set_time_limit(5m)
  run_on_both(first_steps() + first_advances() + changes.map(terms => Step.set_terms(terms)))
}
