import decimal

type Weight = Int where 0 <= it <= 366

// Shares that were estimated or made final by an earlier release used std's split.
test "it splits as the standard library does" (total: u32, drawn: List<Weight>) {
  weights = drawn.map(weight => Int(weight))
  expect split(total, weights)
    == (decimal.split_by_weights(total, weights) else List.filled(weights.size, 0))
}

test "with few kilograms and many ties, it still does" {
  for total in 0..12 {
    for choice in 0..256 {
      weights = [choice % 4, choice / 4 % 4, choice / 16 % 4, choice / 64]
      expect split(total, weights) == (decimal.split_by_weights(total, weights) else [0, 0, 0, 0])
    }
  }
}
