// Splits a stock in proportion, in whole kilograms.
//
// `decimal.split_by_weights` gives the same answers, but its claims don't say who gets a spare
// kilogram, so they can't show that a larger weight never gets less.

// Each share is rounded down, and what's left goes to those that lost most by that, or in a tie to
// the earlier. If all the weights are 0, so are the shares.
pub fn split(total: Int, weights: [Int]) -> List<Int> {
  proved require total >= 0, weights.all(weight => weight >= 0)

  spec all = weights.sum()
  claim result.size == weights.size
  claim result.sum() == if all > 0 { total } else { 0 }
  claim every i, share in result {
    share >= 0 and if weights[i] == 0 { share == 0 }
  }

  claim every i, share in result {
    if all > 0 { (share - 1) * all < total * weights[i] < (share + 1) * all }
  }

  // A larger weight never gets less.
  claim every i, share in result {
    every j, other in result {
      if weights[i] > weights[j] { share >= other }
    }
  }

  // A share is never rounded up ahead of one that comes first.
  claim every i, share in result {
    every j, other in result {
      if all > 0 and share > total * weights[i] / all and other == total * weights[j] / all {
        comes_first(total * weights[i] % all, i, total * weights[j] % all, j)
      }
    }
  }

  whole = weights.sum()
  if whole == 0 { return List.filled(weights.size, 0) }

  var rounded_down = List<Int>(), remainders = List<Int>()
  for at, weight in weights {
    invariant every i in 0..at {
      rounded_down[i] == total * weights[i] / whole and remainders[i] == total * weights[i] % whole
    }

    invariant rounded_down.sum() * whole + remainders.sum() == total * weights[..at].sum()

    rounded_down.push(total * weight / whole)
    remainders.push(total * weight % whole)
  }

  round_up_largest(rounded_down, remainders, whole, spare: total - rounded_down.sum())
}

// The order in which spare kilograms are given.
pub spec fn comes_first(
  remainder: Int,
  position: Int,
  other_remainder: Int,
  other_position: Int,
) -> Bool {
  remainder > other_remainder or (remainder == other_remainder and position < other_position)
}

// Each remainder is what its share lost by being rounded down, in parts of which `whole` make 1 kg.
fn round_up_largest(rounded_down: [Int], remainders: [Int], whole: Int, spare: Int) -> List<Int> {
  proved require rounded_down.size == remainders.size, whole > 0
  proved require remainders.all(it => 0 <= it < whole), remainders.sum() == spare * whole

  claim result.size == rounded_down.size and result.sum() == rounded_down.sum() + spare
  claim every i, share in result {
    share == rounded_down[i] or (share == rounded_down[i] + 1 and remainders[i] > 0)
  }

  claim every i, share in result {
    every j, other in result {
      if share > rounded_down[i] and other == rounded_down[j] {
        comes_first(remainders[i], i, remainders[j], j)
      }
    }
  }

  order = List.filled_by(remainders.size, i => Int(i)).sorted_by(i => -remainders[i])
  prove every a in 0..order.size {
    every b in 0..a {
      comes_first(remainders[order[b]], order[b], remainders[order[a]], order[a])
    }
  }

  proof sum_bounds(remainders, it => it, 0, whole)

  // A share that came out exact is never rounded up.
  spec falling = order.map(i => remainders[i])
  prove every at in 0..spare { remainders[order[at]] > 0 } by {
    sum_ends_at_zero(falling, whole, at)
  }

  var shares = rounded_down.list()
  for at in 0..spare {
    invariant every k, i in order {
      shares[i] == rounded_down[i] + if k < at { 1 } else { 0 }
    }

    shares[order[at]] += 1
  }

  shares
}

// This is why there are never more spare kilograms than shares that lost something by the rounding.
proof fn sum_ends_at_zero(falling: [Int], most: Int, at: Int) {
  require 0 <= at < falling.size, every it in falling { 0 <= it <= most }
  require every later in at..falling.size { falling[later] <= falling[at] }
  claim if falling[at] == 0 { falling.sum() <= at * most }

  sum_bounds(falling[..at], it => it, 0, most)
}
