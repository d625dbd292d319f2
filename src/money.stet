import big { Nat }

pub type Money = Decimal(2)
pub type Amount = Money where it >= 0, "can't be negative"

pub fn cash(amount: Money) -> Text { amount.text().with_commas() }

pub spec fn total_weight(weights: [Nat]) -> Int { weights.sum(weight => weight.value()) }

pub spec fn is_within_a_cent(cents: Int, numerator: Int, denominator: Int) -> Bool {
  -denominator < cents * denominator - numerator < denominator
}

pub spec fn are_runs_fair(amount: Amount, weights: [Nat], parts: [Money]) -> Bool {
  parts.size == weights.size and every end in 0..=parts.size {
    every start in 0..=end {
      is_within_a_cent(
        parts[start..end].sum(part => part.units),
        amount.units * total_weight(weights[start..end]),
        total_weight(weights),
      )
    }
  }
}

// Divides an amount in proportion to the weights. It rounds the running total and not each part, so
// that any run of neighboring parts, such as one grant's lines, is also within a cent of exact.
pub fn divide(amount: Amount, weights: [Nat]) -> List<Money>? {
  spec exact_whole = total_weight(weights)
  claim (result is none) == (exact_whole == 0)
  claim if result is some(parts) {
    parts.size == weights.size and parts.sum(part => part.units) == amount.units
  }

  // Nobody is paid for using storage, or charged for using none.
  claim if result is some(parts) {
    every i in 0..parts.size { parts[i] >= 0 and (weights[i].value() > 0 or parts[i] == 0) }
  }

  // Each run of parts, even of just one, is less than a cent from exact.
  claim if result is some(parts) { are_runs_fair(amount, weights, parts) }

  var whole = Nat.zero()
  for weight in weights { whole = whole.add(weight) }
  if whole.is_zero() { return none }

  var parts = List<Money>(), weight_so_far = Nat.zero(), cents_so_far = 0
  for at, weight in weights {
    invariant weight_so_far.value() == total_weight(weights[..at])
    invariant parts.size == at and parts.sum(part => part.units) == cents_so_far
    invariant is_nearest(cents_so_far, amount.units * weight_so_far.value(), exact_whole)

    // Each earlier running total was rounded to the nearest cent too.
    invariant are_totals_nearest(amount, weights, parts)

    weight_so_far = weight_so_far.add(weight)
    cents = nearest_cents(amount, weight_so_far, whole)
    parts.push(Money.units(cents - cents_so_far))
    cents_so_far = cents
  }

  proof runs_are_fair(amount, weights, parts)
  parts
}

spec fn are_totals_nearest(amount: Amount, weights: [Nat], parts: [Money]) -> Bool {
  parts.size <= weights.size and every end in 0..=parts.size {
    is_nearest(
      parts[..end].sum(part => part.units),
      amount.units * total_weight(weights[..end]),
      total_weight(weights),
    )
  }
}

// A run is the difference between two running totals, which are each within half a cent.
proof fn runs_are_fair(amount: Amount, weights: [Nat], parts: [Money]) {
  require parts.size == weights.size, are_totals_nearest(amount, weights, parts)
  claim are_runs_fair(amount, weights, parts)

  prove every end in 0..=parts.size {
    every start in 0..=end {
      is_within_a_cent(
        parts[start..end].sum(part => part.units),
        amount.units * total_weight(weights[start..end]),
        total_weight(weights),
      )
    }
  } by {
    prove parts[start..end].sum(part => part.units)
      == parts[..end].sum(part => part.units) - parts[..start].sum(part => part.units)
    prove total_weight(weights[start..end])
      == total_weight(weights[..end]) - total_weight(weights[..start])
  }
}

spec fn is_nearest(rounded: Int, numerator: Int, denominator: Int) -> Bool {
  -denominator < 2 * (rounded * denominator - numerator) <= denominator
}

fn nearest_cents(amount: Amount, part: Nat, whole: Nat) -> Int {
  claim is_nearest(result, amount.units * part.value(), whole.value())

  exact = Nat.from_u64(u64(amount.units)).mul(part).div_rem(whole) else panic("the whole isn't 0")
  cents = Int(exact.quotient.to_u64() else panic("a part is at most the whole"))
  if exact.remainder.add(exact.remainder).compare(whole) >= 0 { cents + 1 } else { cents }
}
