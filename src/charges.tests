import ./support/helpers { date, january, survey_of }

fn charges_for(amount: Amount, projects: [(Str, Str, Int)]) -> Charges {
  timeline = january([survey_of("2026-01-31", projects)])
  Charges(Bill(amount, timeline), timeline)
}

const all_year = "A 2026-01-01 2026-12-31"

test "each payer has the total of its lines, and each grant has its days" {
  charges = charges_for(62.00, [
    ("p", "A 2026-01-02 2026-01-02\nA 2026-01-09 2026-01-09", 5),
    ("q", "B 2026-01-31 2026-12-31", 5),
  ])
  expect (charges.of("A"), charges.of("B"), charges.of("C")) == (2.00, 1.00, 0.00)
  expect charges.of(none) == 59.00
  expect charges.days["A"] == Set.of([date("2026-01-02"), date("2026-01-09")])
}

test "if nothing is stored, the whole amount is unclaimed" {
  expect charges_for(5.00, [("p", all_year, 0)]).of(none) == 5.00
}

test "charges differ if a cent moves" {
  even = charges_for(1.00, [("p", all_year, 50), ("q", "", 50)])
  expect even.differ_from(charges_for(1.00, [("p", all_year, 51), ("q", "", 49)]))
}

test "charges differ if a grant's days do, even with the same first, last and count" {
  amount: Amount = each(31.00, 0.00)
  bytes = each(1, 0)
  ends = "A 2026-01-01 2026-01-01\nA 2026-01-31 2026-01-31"
  before = charges_for(amount, [("p", "{ends}\nA 2026-01-10 2026-01-10", bytes)])
  after = charges_for(amount, [("p", "{ends}\nA 2026-01-11 2026-01-11", bytes)])
  expect before.by_payer == after.by_payer and before.differ_from(after)
}

test "charges differ if a grant comes or goes, even one that pays 0.00" {
  (without, with_grant) =
    (charges_for(0.00, [("p", "", 1)]), charges_for(0.00, [("p", all_year, 1)]))
  expect without.differ_from(with_grant) and with_grant.differ_from(without)
}

test "other sizes, paths and dates outside the month make no difference" {
  before = charges_for(1.00, [("p", all_year, 50), ("q", "", 50)])
  after = charges_for(1.00, [("r", "A 2025-01-01 2026-01-31", 70), ("s", "bad", 70)])
  expect not before.differ_from(after)
}

test "charges that were saved before there were fallbacks have none" {
  saved = `{"amount":1.00,"by_payer":[[null,1.00]],"days":{}}`
  charges = json.decode<Charges>(saved)
  expect charges.fallback is none and json.encode(charges) == saved
}
