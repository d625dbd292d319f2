import ./helpers { january, survey_of }

fn squeezed_lines(text: Str) -> List<Text> {
  text.lines().map(line => line.words().list().join(" "))
}

test "sizes are printed in the largest unit that a line fills" {
  (bytes, unit, mean, month) = each(
    (999_999, "kB", "999.999", "30,999.969"),
    (1_000_000, "MB", "1.000", "31.000"),
    (999_999_499, "MB", "999.999", "30,999.984"),
    (1_000_000_000, "GB", "1.000", "31.000"),
    (2_500_000_500_000, "GB", "2,500.001", "77,500.016"),
  )
  days = january([survey_of("2025-12-31", [("p", "A 2026-01-01 2026-12-31", bytes)])])
  lines = squeezed_lines(one_grant(Bill(1.00, days), days, "A"))
  expect lines[0] == "Storage bill for 2026-01: 1.00 for {month} {unit}-days"
  expect lines.has("Jan 1-31 2025-12-31 /lab {mean}")
  expect lines.last_items(2) == [
    "Project Data Dates Days Mean {unit} Share {unit}-days Charge Basis",
    "p p Jan 1-31 31 {mean} all {month} 1.00 estimated: no survey",
  ]
}

test "the heading counts the measured days, and has each survey's days and size" {
  days = january([
    survey_of("2026-01-01", [("p", "", 1000)]),
    survey_of("2026-01-02", [("p", "", 2000)]),
    survey_of("2026-02-08", [("p", "", 3000)]),
  ])
  expect squeezed_lines(whole_bill(Bill(1.00, days), days)).first_items(7) == [
    "Storage bill for 2026-01: 1.00 for 72.000 kB-days",
    "Days measured: 2. Days estimated from the nearest survey: 29.",
    "",
    "Days Nearest survey Folder kB",
    "Jan 1 2026-01-01 /lab 1.000",
    "Jan 2-20 2026-01-02 /lab 2.000",
    "Jan 21-31 2026-02-08 /lab 3.000",
  ]
}

test "the summary adds up to the bill even if nothing is stored" {
  days = january([survey_of("2026-01-01", [("p", "A 2026-01-01 2026-12-31", 0)])])
  lines = squeezed_lines(whole_bill(Bill(5.00, days), days))
  expect lines.has("Grant A 0.00 0.00 0.00 0.00")
  expect lines.has("Unclaimed 0.00 0.00 0.00 5.00")
  expect lines.has("Total 0.00 0.00 0.00 5.00")
}
