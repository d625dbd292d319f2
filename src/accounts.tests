import ./bills { Bill }
import ./money { Amount }
import ./support/helpers { january, survey_of }

// In each revision, one grant pays the whole amount.
fn closed_month(month: Str, revisions: [(Str, Amount)]) -> ClosedMonth {
  var entries = List<Entry>()
  for at, (grant, amount) in revisions {
    timeline = january([survey_of("2026-01-31", [("p", "{grant} 2026-01-01 2026-12-31", 1)])])
    entries.push(Entry(Revision(at + 1, "why", Bill(amount, timeline), timeline)))
  }

  ClosedMonth { month: YearMonth.parse(month) else panic("a test's month is valid"), entries }
}

fn Account.changes(self, payer: Grant?) -> List<Text> {
  @rows_of(payer).map(row => "{row.month} {row.number} {row.change}")
}

test "a payer has a row for each revision that changed its charge" {
  account = Account([
    closed_month("2026-01", [("B", 5.00), ("B", 5.00), ("A", 5.00), ("B", 7.00)]),
    closed_month("2026-03", [("C", 0.00), ("B", 7.00)]),
  ])
  expect account.changes("B")
    == ["2026-01 1 5.00", "2026-01 3 -5.00", "2026-01 4 7.00", "2026-03 2 7.00"]
  expect account.changes("A") == ["2026-01 3 5.00", "2026-01 4 -5.00"]
  expect account.changes(none).is_empty()
  expect account.grants() == ["A", "B"]
  expect (account.total_of("A"), account.total_of("B"), account.total()) == (0, 1400, 1400)
}

test "totals can be more than the largest amount" {
  most = Money.units(Int.max_value())
  account = Account(["2026-01", "2026-02"].map(month => closed_month(month, [("A", most)])))
  expect account.total() == 2 * i128(most.units) and account.total_of("A") == account.total()
}
