// Carries what `money.divide` says of weights and parts over to a bill's lines.
part of bills

proof fn multiple_divides(number: Int, factor: Int, divisor: Int) {
  require number > 0, factor > 0, divisor > 0, number % divisor == 0
  claim (number * factor) % divisor == 0

  prove number * factor == (number / divisor * factor) * divisor
}

proof fn only_use_has_weight(uses: [Use], weights: [Nat], scale: Scale) {
  require scale.value > 0, weights.size == uses.size
  require every use in uses { scale.value % use.share.sharers == 0 }
  require every at, use in uses {
    weights[at].value() == use.byte_days * (scale.value / use.share.sharers)
  }

  claim (money.total_weight(weights) != 0) == any use in uses { use.byte_days > 0 }

  prove every at, use in uses { weights[at].value() >= use.byte_days }
}

proof fn lines_are_fair(
  lines: [Line],
  charges: [Money],
  weights: [Nat],
  amount: Amount,
  scale: Scale,
) {
  require charges.size == lines.size, weights.size == lines.size
  require every line in lines { scale.value % line.use.share.sharers == 0 }
  require every at, line in lines {
    line.charge == charges[at]
      and weights[at].value() == line.use.byte_days * (scale.value / line.use.share.sharers)
  }

  require money.are_runs_fair(amount, weights, charges)
  claim is_fair(lines, amount, scale)

  prove scale.weigh(lines) == money.total_weight(weights)
  prove every end in 0..=lines.size {
    every start in 0..=end {
      scale.weigh(lines[start..end]) == money.total_weight(weights[start..end])
        and lines[start..end].sum(line => line.charge.units)
          == charges[start..end].sum(part => part.units)
    }
  }
}
