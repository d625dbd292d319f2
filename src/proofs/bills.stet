// Carries what `money.divide` says of weights and parts over to a bill's lines.
part of bills

proof fn lines_are_fair(
  lines: [Line],
  charges: [Money],
  weights: [Nat],
  amount: Amount,
  scale: Scale,
) {
  require charges.size == lines.size, weights.size == lines.size
  require every line in lines { scale.value % line.use.share.sharers == 0 }
  require every at, line in lines {
    line.charge == charges[at]
      and weights[at].value() == line.use.byte_days * (scale.value / line.use.share.sharers)
  }

  require money.are_runs_fair(amount, weights, charges)
  claim is_fair(lines, amount, scale)

  prove every end in 0..=lines.size {
    every start in 0..=end {
      scale.weigh(lines[start..end]) == money.total_weight(weights[start..end])
        and lines[start..end].sum(line => line.charge.units)
          == charges[start..end].sum(part => part.units)
    }
  }
}
