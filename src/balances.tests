test settle {
  // Nobody is over, so each has their share less their advances.
  100, [10, 20, 0], [15, 18, 0]      => [18, 49, 0]

  // The first is 16 kg over, and the other 67 divide as 27 and 40.
  100, [10, 20, 30], [33, 20, 0]     => [0, 7, 40]
  100, [10, 20, 30], [33, 20, 40]    => [0, 7, 0]

  // The second is within their share of 33, but above their second part of 27.
  100, [10, 20, 30], [33, 30, 0]     => [0, 0, 37]

  // The third has a share of 0, and the second rounding gives them a kilogram.
  28, [20, 16, 1, 14], [0, 0, 0, 11] => [9, 7, 1, 0]

  // In a tie, the earlier gets the spare kilogram of what remains.
  10, [0, 1, 1], [3, 0, 0]           => [0, 4, 3]
  33, [10, 20, 0], [33, 0, 0]        => [0, 0, 0]
  100, [0, 0, 0], [33, 0, 0]         => [0, 0, 0]
  100, [], []                        => []
}

// ## Against a plain model

pub data Holder { days: Int, advanced_kg: Int }

// Hands out a kilogram at a time, to whoever is furthest short of their exact part.
fn plain_parts(stock_kg: Int, days_lost: [Int]) -> List<Int> {
  var parts = List.filled(days_lost.size, 0)
  if days_lost.sum() == 0 { return parts }
  for _ in 0..stock_kg {
    shortfalls =
      List.filled_by(parts.size, i => stock_kg * days_lost[i] - parts[i] * days_lost.sum())
    parts[shortfalls.find(shortfalls.max() else 0) else 0] += 1
  }

  parts
}

// The four steps in NOTES.md. Those who are set aside leave the list.
pub fn plain_balances(stock_kg: Int, holders: [Holder]) -> List<Int> {
  parts = plain_parts(stock_kg, holders.map(it => it.days))
  everyone = List.filled_by(holders.size, i => Int(i))
  others = everyone.filter(i => holders[i].advanced_kg <= parts[i])
  if others == everyone { return everyone.map(i => parts[i] - holders[i].advanced_kg) }

  gone_kg = everyone.filter(i => not others.has(i)).sum(i => holders[i].advanced_kg)
  theirs = plain_balances(stock_kg - gone_kg, others.map(i => holders[i]))
  everyone.map(i => if others.find(i) is some(at) { theirs[at] } else { 0 })
}

type Few = Int where 0 <= it <= 12
type Drawn = List<(Few, Few)> where it.size <= 8

test "balances match a plain model, and favour nobody by more than a kilogram" (
  drawn: Drawn,
  in_store: Few,
) {
  holders = drawn.map(((days, advanced_kg)) => Holder { days, advanced_kg })
  (days_lost, advanced) = (holders.map(it => it.days), holders.map(it => it.advanced_kg))
  stock_kg = advanced.sum() + in_store
  found = settle(stock_kg, days_lost, advanced)
  expect found == plain_balances(stock_kg, holders)
  for i, share_kg in plain_parts(stock_kg, days_lost) {
    if found[i] > 0 { expect advanced[i] + found[i] <= share_kg + 1 }
    if advanced[i] > share_kg { expect found[i] == 0 }
  }
}
