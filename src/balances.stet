// Works out what's left for each fisher after their advances. Rice is never asked back, so what
// one has had beyond their part comes out of the others'.
import ./rounding

// The lists have an item for each fisher, in the order that settles a tie.
pub fn settle(stock_kg: Int, days_lost: [Int], advanced: [Int]) -> List<Int> {
  proved require days_lost.size == advanced.size, days_lost.all(days => days >= 0)
  require advanced.all(kg => kg >= 0), advanced.sum() <= stock_kg

  claim result.size == advanced.size
  claim every i, balance in result {
    balance >= 0 and if days_lost[i] == 0 { balance == 0 }
  }

  claim if days_lost.sum() > 0 { advanced.sum() + result.sum() == stock_kg }

  // A fisher is set aside by taking their days and their advances out of these, and their advances
  // off the stock. Their part is then 0.
  var stock_left = stock_kg, weights = days_lost.list(), counted = advanced.list()
  loop {
    parts = rounding.split(stock_left, weights)
    var is_settled = true
    for i, part_kg in parts {
      if counted[i] <= part_kg { continue }
      stock_left -= counted[i]
      weights[i] = 0
      counted[i] = 0
      is_settled = false
    }

    if is_settled {
      return List.filled_by(parts.size, i => parts[i] - counted[i])
    }
  }
}
