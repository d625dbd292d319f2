// Adds up a month's usage, and divides the bill in proportion to it.
part proofs/bills

import big { Integer, Nat }
import time { Date }
import ./markers { Grant }
import ./money { Amount, Money }
import ./timeline { Timeline }
import ./usage { Share }

// One share's use in a month. `byte_days` is for the whole holding, before it's divided.
pub data Use { share: Share, days: List<Date>, byte_days: i128 }
  where byte_days >= 0 and days.size >= 1

pub spec fn Use.is_within_dates(self, timeline: Timeline) -> Bool {
  every day in @days { timeline.may_charge(@share, day) }
}

pub data Line { use: Use, charge: Money }

pub type Bill {
  pub readonly amount: Amount,
  pub readonly lines: List<Line>,  // each payer's are together, and the unclaimed ones are last
  pub readonly unused: Money,      // the whole amount if nothing was stored, and otherwise 0
}
  // The charges and the unclaimed share add up to the bill.
  claim @lines.sum(line => line.charge.units) + @unused.units == @amount.units

// A number that each line's count of sharers divides, so that claims needn't use fractions.
pub spec data Scale { value: Int }

pub spec fn Scale.weigh(self, lines: [Line]) -> Int {
  lines.sum(line => line.use.byte_days * (@value / line.use.share.sharers))
}

// Whether each line, and each run of lines, is less than a cent from its exact part of the bill.
pub spec fn is_fair(lines: [Line], amount: Amount, scale: Scale) -> Bool {
  (every line in lines { scale.value % line.use.share.sharers == 0 })
    and every end in 0..=lines.size {
      every start in 0..=end {
        money.is_within_a_cent(
          lines[start..end].sum(line => line.charge.units),
          amount.units * scale.weigh(lines[start..end]),
          scale.weigh(lines),
        )
      }
    }
}

pub spec fn stays_in_run(first: Share, between: Share, last: Share) -> Bool {
  if first.payer is :grant(_) and first.payer == last.payer {
    between.payer == first.payer
  } else {
    true
  }
}

pub fn Bill.new(amount: Amount, timeline: Timeline) -> Bill {
  claim result.amount == amount
  claim every line in result.lines { line.charge >= 0 }
  claim if any line in result.lines { line.use.byte_days > 0 } {
    any scale: Scale { is_fair(result.lines, amount, scale) }
  } else {
    result.unused == amount
  }

  // No line has a day outside its grant's dates.
  claim every line in result.lines { line.use.is_within_dates(timeline) }

  // A grant's lines make one run, so its total is within a cent too.
  claim every last in 0..result.lines.size {
    every at in 0..last {
      every first in 0..at {
        stays_in_run(
          result.lines[first].use.share,
          result.lines[at].use.share,
          result.lines[last].use.share,
        )
      }
    }
  }

  uses = in_order(uses_in(timeline))
  scale = common_scale(uses)
  weights = uses.map(use => use.weight(scale))
  spec exact = Scale { value: scale.value() }
  charges = money.divide(amount, weights)
    else return Bill { amount, lines: uses.map(use => Line { use, charge: 0.00 }), unused: amount }

  var lines = List<Line>()
  for at, charge in charges { lines.push(Line { use: uses[at], charge }) }
  proof lines_are_fair(lines, charges, weights, amount, exact)
  Bill { amount, lines, unused: 0.00 }
}

pub fn Bill.grants(self) -> List<Grant> {
  Set.of(@lines.filter_map(line => line.use.share.payer.grant_name())).keys()
}

// With no grant, this returns the unclaimed lines.
pub fn Bill.lines_of(self, grant: Grant?) -> List<Line> {
  @lines.filter(line => line.use.share.payer.grant_name() == grant)
}

fn uses_in(timeline: Timeline) -> List<Use> {
  claim every use in result { use.is_within_dates(timeline) }

  var uses = Map<Share, Use>()
  for day in timeline.days() {
    invariant every share, use in uses { use.share == share and use.is_within_dates(timeline) }

    for held in timeline.usage_on(day) {
      invariant every share, use in uses { use.share == share and use.is_within_dates(timeline) }

      edit use = uses.get_or_insert_by(held.share, () => {
        Use { share: held.share, days: [day], byte_days: 0 }
      })

      // Two holdings in one place can give a project the same share of each.
      if use.days.last() != day { use.days.push(day) }
      use.byte_days += held.bytes
    }
  }

  uses.values()
}

fn in_order(uses: [Use]) -> List<Use> {
  claim every last in 0..result.size {
    every at in 0..last {
      every first in 0..at {
        stays_in_run(result[first].share, result[at].share, result[last].share)
      }
    }
  }

  uses.sorted_by(use => order(use.share))
}

// Lines that are together have a total that depends only on what they used, and not on how it's
// itemized (see `money.divide`). That matters for a grant, a project and a project's estimates.
fn order(share: Share) -> (Bool, Str, Str, Int, Str, Int) {
  (is_unclaimed, grant) = match share.payer {
    :grant(name) => (false, name[..])
    :unclaimed(_) => (true, "")
  }

  (is_unclaimed, grant, share.project else "", Int(share.basis), share.place, share.sharers)
}

// Byte-days are multiplied by this, so that dividing them among sharers needs no rounding.
fn common_scale(uses: [Use]) -> Nat {
  claim result.value() > 0
  claim every use in uses { result.value() % use.share.sharers == 0 }

  var scale = natural(1)
  counts = Set.of(uses.map(use => use.share.sharers)).keys()
  for at, sharers in counts {
    invariant every count in counts[..at] { scale.value() % count == 0 }

    scale = scale.mul(natural(sharers))
  }

  scale
}

fn Use.weight(self, scale: Nat) -> Nat {
  claim result.value() == @byte_days * (scale.value() / @share.sharers)

  part = scale.div_rem(natural(@share.sharers)) else panic("a holding has a sharer")
  natural(@byte_days).mul(part.quotient)
}

fn natural(number: i128) -> Nat {
  require number >= 0
  claim result.value() == number

  Integer.from_i128(number).magnitude
}
