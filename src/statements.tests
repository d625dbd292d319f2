import ./helpers { january, survey_of }

test "sizes are printed in the largest unit that a line fills" {
  (bytes, unit, mean, month) = each(
    (999_999, "kB", "999.999", "30,999.969"),
    (1_000_000, "MB", "1.000", "31.000"),
    (999_999_499, "MB", "999.999", "30,999.984"),
    (1_000_000_000, "GB", "1.000", "31.000"),
    (2_500_000_500_000, "GB", "2,500.001", "77,500.016"),
  )
  days = january([survey_of("2025-12-31", [("p", "A 2026-01-01 2026-12-31", bytes)])])
  lines = one_grant(Bill(1.00, days), days, "A").lines().map(line => line.words().list().join(" "))
  expect lines[0] == "Storage bill for 2026-01: 1.00 for {month} {unit}-days"
  expect lines.has("Jan 1-31 2025-12-31 /lab {mean}")
  expect lines.last_items(2) == [
    "Project Data Dates Days Mean {unit} Share {unit}-days Charge Basis",
    "p p Jan 1-31 31 {mean} all {month} 1.00 estimated: no survey",
  ]
}
