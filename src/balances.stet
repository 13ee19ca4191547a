// Works out what's left for each fisher after their advances. Rice is never asked back, so what
// one has had beyond their part comes out of the others'.
import ./rounding

// The lists have an item for each fisher, in the order that settles a tie.
pub fn settle(stock_kg: Int, days_lost: [Int], advanced: [Int]) -> List<Int> {
  proved require days_lost.size == advanced.size, days_lost.all(days => days >= 0)
  require advanced.all(kg => kg >= 0), advanced.sum() <= stock_kg

  claim result.size == advanced.size
  claim every i, balance in result {
    balance >= 0 and if days_lost[i] == 0 { balance == 0 }
  }

  claim if days_lost.sum() > 0 { advanced.sum() + result.sum() == stock_kg }
  claim terminates

  // Whoever has had more than their share gets no more. If nobody has, nobody is short.
  spec shares = rounding.split(stock_kg, days_lost)
  claim every i, balance in result {
    if advanced[i] > shares[i] { balance == 0 }
  }

  claim if (every i, kg in advanced { kg <= shares[i] }) {
    every i, balance in result { balance == shares[i] - advanced[i] }
  }

  // A fisher is set aside by taking their days and their advances out of these lists, and their
  // advances off the stock. Their part is then 0.
  var stock_left = stock_kg, weights = days_lost.list(), counted = advanced.list()
  loop {
    invariant weights.size == advanced.size and counted.size == advanced.size
    invariant every i in 0..advanced.size {
      (weights[i] == days_lost[i] and counted[i] == advanced[i])
        or (weights[i] == 0 and counted[i] == 0)
    }

    invariant stock_left - counted.sum() == stock_kg - advanced.sum()
    invariant if days_lost.sum() > 0 { weights.sum() > 0 }
    invariant (stock_left == stock_kg and weights == days_lost and counted == advanced)
      or ((any i in 0..advanced.size { advanced[i] > shares[i] }) and every i, kg in advanced {
        if kg > shares[i] { weights[i] == 0 and counted[i] == 0 }
      })

    decreases counted.sum()

    parts = rounding.split(stock_left, weights)
    left = differences(parts, counted)
    if left.all(kg => kg >= 0) { return left }

    still_counted = without_those_over(counted, left)
    spec weights_before = weights
    weights = without_those_over(weights, left)
    spec over = left.find_where(kg => kg < 0) else 0
    proof sum_is_less(still_counted, counted, over)

    // The parts cover the advances, so someone who lost a day isn't over.
    prove if weights_before.sum() > 0 { weights.sum() > 0 } by {
      if weights.sum() <= 0 { sum_is_less(parts, counted, over) }
    }

    stock_left -= counted.sum() - still_counted.sum()
    counted = still_counted
  }
}

fn differences(parts: [Int], advanced: [Int]) -> List<Int> {
  proved require parts.size == advanced.size
  claim result.size == parts.size and every i, kg in result { kg == parts[i] - advanced[i] }
  claim result.sum() == parts.sum() - advanced.sum()

  List.filled_by(parts.size, i => parts[i] - advanced[i])
}

fn without_those_over(amounts: [Int], left: [Int]) -> List<Int> {
  List.filled_by(amounts.size, i => if left[i] < 0 { 0 } else { amounts[i] })
}

proof fn sum_is_less(lower: [Int], higher: [Int], at: Int) {
  require lower.size == higher.size, every i, it in lower { it <= higher[i] }
  require 0 <= at < lower.size, lower[at] < higher[at]
  claim lower.sum() < higher.sum()
}
