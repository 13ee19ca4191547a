import ../share/calendar { in_march, march }
import ../share/closing { closure }
import ../share/river { drawn_river, forked_river, water_reaches }
import ../share/waters { permit }

fn fishing(stretch_ids: List<Text>) -> Claimant {
  Claimant { fisher_id: "", permits: [permit(stretch_ids, 1, 31)] }
}

fn days_of(share: Share) -> List<Int> { share.lost_days.map(day => Int(day.day)) }

test "a day is lost once, however many closures and permits cover it" {
  closures = [
    closure("mouth", :upstream, 3, 5), closure("east", :upstream, 4, 6),
    closure("spring", :one_stretch, 5, 5),
  ]
  twice_permitted = Claimant {
    fisher_id: "",
    permits: [permit(["spring"], 1, 31), permit(["spring", "spring"], 4, 9)],
  }

  shares = divide(forked_river(), closures, in_march(1, 31), 70, [
    twice_permitted,
    fishing(["spring", "west"]),
  ])
  expect shares.map(days_of) == [[3, 4, 5, 6], [3, 4, 5]] and shares.map(it => it.kg) == [40, 30]
}

test "only days within the season and the permit count" {
  late_starter = Claimant { fisher_id: "", permits: [permit(["west"], 12, 31)] }
  unlicensed = Claimant { fisher_id: "", permits: [] }
  shares = divide(forked_river(), [closure("mouth", :upstream, 1, 31)], in_march(10, 13), 100, [
    fishing(["west"]),
    late_starter,
    unlicensed,
  ])
  expect shares.map(days_of) == [[10, 11, 12, 13], [12, 13], []]
    and shares.map(it => it.kg) == [67, 33, 0]
}

fn kilograms_for(stock_kg: Kilograms, days_lost: [Int]) -> List<Int> {
  claimants =
    days_lost.map(days => Claimant { fisher_id: "", permits: [permit(["west"], 1, 1 + days)] })
  divide(
    forked_river(),
    [closure("west", :one_stretch, 2, 31)],
    in_march(1, 31),
    stock_kg,
    claimants,
  ).map(share => share.kg)
}

test "a spare kilogram goes to whoever lost most by rounding, and then to the earlier" {
  expect kilograms_for(10, [1, 2, 4]) == [1, 3, 6]
  expect kilograms_for(100, [0, 5, 5, 5]) == [0, 34, 33, 33]
  expect kilograms_for(1, [1, 2, 2]) == [0, 1, 0]
  expect kilograms_for(1_000_000_000, [30, 30, 30]) == [333_333_334, 333_333_333, 333_333_333]
}

test "no rice is given if nobody lost a day, or there's none" {
  expect kilograms_for(100, [0, 0]) == [0, 0] and kilograms_for(0, [1, 2]) == [0, 0]
  expect kilograms_for(100, []).is_empty()
}

type DaysLost = Int where 0 <= it <= 30

test "someone who lost more days never gets less rice" (stock_kg: u16, drawn: List<DaysLost>) {
  days_lost = drawn.map(days => Int(days))
  kilograms = kilograms_for(stock_kg, days_lost)
  for i, days in days_lost {
    for j, fewer in days_lost {
      if days > fewer { expect kilograms[i] >= kilograms[j] }
    }
  }
}

// ## Against a plain model

type Choice = Int where 0 <= it <= 5

data Drawn {
  stretch: Choice,
  other_stretch: Choice,
  is_upstream: Bool,
  first: Choice,
  length: Choice,
}

test "lost days match a count that follows the water down from each stretch" (
  shape: [u8; 6],
  bans: List<Drawn>,
  grants: List<Drawn>,
) {
  whole = drawn_river(shape)
  closures = bans.map(
    it => closure(
      "{it.stretch}",
      if it.is_upstream { :upstream } else { :one_stretch },
      it.first + 1,
      it.first + 1 + it.length,
    )
  )
  permits = grants.map(
    it => permit(["{it.stretch}", "{it.other_stretch}"], it.first + 1, it.first + 1 + it.length)
  )

  var expected = List<Int>()
  for day in 2..=10 {
    waters = permits.filter(it => it.days.days().has(march(day))).flat_map(it => it.stretch_ids)
    in_force = closures.filter(it => it.days.days().has(march(day)))
    shut = waters.count(
      id => in_force.any(
        ban => id == ban.stretch_id
          or (ban.reach is :upstream and water_reaches(whole, id, ban.stretch_id))
      )
    )
    if shut > 0 and shut == waters.size { expected.push(day) }
  }

  shares = divide(whole, closures, in_march(2, 10), 9, [Claimant { fisher_id: "", permits }])
  expect days_of(shares[0]) == expected
}
