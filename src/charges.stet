// What a month's bill comes to for each payer, and the days that each grant pays for.
import json { Json }
import time { Date }
import ./bills { Bill, Line }
import ./markers { Grant }
import ./money { Amount }
import ./timeline { Timeline }

pub type Charges {
  pub readonly amount: Amount,
  pub readonly fallback: Grant?,  // like the amount, a draft needs this to be compared with these
  pub readonly by_payer: Map<Grant?, Amount>,  // the unclaimed share is under none
  pub readonly days: Map<Grant, Set<Date>>,
}
  claim @by_payer.values().sum(charge => charge.units) == @amount.units

pub Charges is Json

pub spec fn cents_in(lines: [Line], payer: Grant?) -> Int {
  lines.sum(line => if line.use.share.payer.grant_name() == payer { line.charge.units } else { 0 })
}

pub fn Charges.new(bill: Bill, timeline: Timeline) -> Charges {
  claim result.amount == bill.amount and result.fallback == timeline.fallback
  claim every payer: Grant? {
    result.of(payer).units
      == cents_in(bill.lines, payer) + if payer is none { bill.unused.units } else { 0 }
  }

  var by_payer = Map<Grant?, Amount>()
  by_payer[none] = bill.unused
  for at, line in bill.lines {
    invariant by_payer.values().sum(charge => charge.units)
      == bill.lines[..at].sum(done => done.charge.units) + bill.unused.units
    invariant every payer: Grant? {
      (by_payer.get(payer) else 0.00).units
        == cents_in(bill.lines[..at], payer) + if payer is none { bill.unused.units } else { 0 }
    }

    by_payer.get_or_insert(line.use.share.payer.grant_name(), 0.00) += line.charge
  }

  Charges {
    amount: bill.amount,
    fallback: timeline.fallback,
    by_payer,
    days: days_by_grant(timeline),
  }
}

fn days_by_grant(timeline: Timeline) -> Map<Grant, Set<Date>> {
  var days = Map<Grant, Set<Date>>()
  for day in timeline.days() {
    for held in timeline.usage_on(day) {
      if held.share.payer is :grant(grant) { _ = days.get_or_insert(grant, Set()).add(day) }
    }
  }

  days
}

pub fn Charges.of(self, payer: Grant?) -> Amount { @by_payer.get(payer) else 0.00 }

// Whether a draft with these charges makes a closed month out of date.
pub fn Charges.differ_from(self, other: Charges) -> Bool {
  claim if not result {
    @days == other.days and every payer: Grant? { @of(payer) == other.of(payer) }
  }

  claim if result {
    @days != other.days or any payer: Grant? { @of(payer) != other.of(payer) }
  }

  @days != other.days
    or @by_payer.any((payer, charge) => other.of(payer) != charge)
    or other.by_payer.any((payer, charge) => @of(payer) != charge)
}

// Returns the grants of any of these, in a bill's order.
pub fn grants_in(all: [Charges]) -> List<Grant> {
  Set.of(all.flat_map(charges => charges.by_payer.filter_map((payer, _) => payer))).keys().sorted()
}
