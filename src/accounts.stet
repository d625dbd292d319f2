// What each payer was charged over several closed months, and which revisions changed that.
import time { YearMonth }
import ./charges { Charges }
import ./markers { Grant }
import ./money { Money }
import ./revisions { Reason, Revision }

// A revision without its printout, so that an account can hold many at once.
pub data Entry { number: Int, reason: Reason, charges: Charges }

pub fn Entry.new(take revision: Revision) -> Entry {
  Entry { number: revision.number, reason: revision.reason, charges: revision.charges }
}

// It has an entry for each revision, oldest first.
pub data ClosedMonth { month: YearMonth, entries: List<Entry> } where entries.size > 0

pub fn ClosedMonth.latest(self) -> read Charges { @entries[@entries.size - 1].charges }

pub data Row { month: YearMonth, number: Int, change: Money, reason: Reason }

// As in `Charges`, a payer of none is Unclaimed. Totals are in cents, since they may outgrow Money.
pub type Account { pub readonly months: List<ClosedMonth>, pub readonly totals: Map<Grant?, i128> }
  // The payers add up to the latest amounts, and each has the sum of its latest charges.
  claim @totals.values().sum() == latest_amounts(@months)
  claim every payer: Grant? {
    (@totals.get(payer) else 0) == latest_charges(@months, payer)
  }

pub spec fn latest_amounts(months: [ClosedMonth]) -> Int {
  months.sum(closed => closed.entries[closed.entries.size - 1].charges.amount.units)
}

pub spec fn latest_charges(months: [ClosedMonth], payer: Grant?) -> Int {
  months.sum(closed => closed.entries[closed.entries.size - 1].charges.of(payer).units)
}

pub fn Account.new(months: [ClosedMonth]) -> Account {
  claim identical(result.months, months)

  var totals = Map<Grant?, i128>()
  for closed in months { add(edit totals, closed.latest()) }

  Account { months, totals }
}

fn add(edit totals: Map<Grant?, i128>, latest: Charges) {
  claim totals.values().sum() == (old totals).values().sum() + latest.amount.units
  claim every payer: Grant? {
    (totals.get(payer) else 0) == ((old totals).get(payer) else 0) + latest.of(payer).units
  }

  spec var done = 0
  for payer, charge in latest.by_payer {
    invariant done == latest.by_payer.size - _rest.size()
    invariant totals.values().sum()
      == (old totals).values().sum() + latest.by_payer.values()[..done].sum(added => added.units)
    invariant every other: Grant? {
      (totals.get(other) else 0)
        == ((old totals).get(other) else 0)
          + if _rest.has(other) { 0 } else { latest.of(other).units }
    }

    totals.get_or_insert(payer, 0) += charge.units
    spec done += 1
  }
}

pub fn Account.total(self) -> i128 {
  claim result == latest_amounts(@months)

  @totals.values().sum()
}

pub fn Account.total_of(self, payer: Grant?) -> i128 {
  claim result == latest_charges(@months, payer)

  @totals.get(payer) else 0
}

pub fn Account.rows_of(self, payer: Grant?) -> List<Row> {
  // The rows explain the whole total, and each is a change.
  claim result.sum(row => row.change.units) == latest_charges(@months, payer)
  claim every row in result { row.change != 0 }

  var rows = List<Row>()
  for at, closed in @months {
    invariant rows.sum(row => row.change.units) == latest_charges(@months[..at], payer)

    var was: Money = 0.00
    for done, entry in closed.entries {
      invariant rows.sum(row => row.change.units)
        == latest_charges(@months[..at], payer) + was.units
      invariant if done > 0 { was == closed.entries[done - 1].charges.of(payer) }

      now = entry.charges.of(payer)
      if now != was {
        rows.push(Row {
          month: closed.month,
          number: entry.number,
          change: now - was,
          reason: entry.reason,
        })
      }

      was = now
    }
  }

  rows
}

// Returns the grants that have rows, in a bill's order.
pub fn Account.grants(self) -> List<Grant> {
  all = @months.flat_map(closed => closed.entries.map(entry => entry.charges))
  charges.grants_in(all).filter(grant => not @rows_of(grant).is_empty())
}
