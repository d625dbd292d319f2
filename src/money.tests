fn divided(amount: Amount, weights: [u64]) -> List<Money>? {
  divide(amount, weights.map(weight => Nat.from_u64(weight)))
}

expect divided(1.00, [1, 1, 1]) == [0.33, 0.34, 0.33]
expect divided(0.01, [0, 1, 1, 0]) == [0.00, 0.01, 0.00, 0.00]
expect divided(1.00, [0, 0]) is none
expect divided(1.00, []) is none

test "any run of parts is within a cent of exact" (cents: u32, weights: List<u32>) {
  parts = divided(Money.units(cents), weights.map(weight => u64(weight))) else return
  whole = i128(weights.sum(weight => Int(weight)))
  for end in 0..=parts.size {
    for start in 0..end {
      charged = parts[start..end].sum(part => part.units)
      used = weights[start..end].sum(weight => Int(weight))
      expect (whole * charged - i128(cents) * used).abs() < whole
    }
  }
}

test "the largest amount can be divided by the largest weights" {
  largest = Money.units(Int.max_value())
  expect divided(largest, [u64.max_value(), 0]) == [largest, 0.00]
}
