import ./support/helpers { january, set_size, survey_of }
import ./surveys { LinkedFile }

fn Bill.summary(self) -> Text {
  @lines.map(line => "{line.use.share.payer} {line.use.days.size} {line.charge}").join(", ")
}

test "a bill is divided by space and time" {
  projects = [("a", "A 2026-01-01 2026-01-10", 100), ("b", "B 2026-01-01 2026-12-31", 300)]
  expect Bill(124.00, january([survey_of("2026-01-31", projects)])).summary()
    == `grant("A") 10 10.00, grant("B") 1 3.00, grant("B") 30 90.00, `
      + `unclaimed(outside_dates) 1 1.00, unclaimed(outside_dates) 20 20.00`
}

test "even a single byte is shared equally" {
  var survey = survey_of("2025-12-31", [
    ("a", "A 2026-01-01 2026-12-31", 1),
    ("b", "B 2026-01-01 2026-12-31", 0),
    ("c", "C 2025-01-01 2025-12-31", 0),
  ])
  survey.links = Map.of_pairs([("b/x", "a"), ("c/x", "a")])
  expect Bill(9.00, january([survey])).lines.map(line => line.charge)
    == [3.00, 3.00, 0.00, 3.00, 0.00]
}

test "two holdings on one line count each day once" {
  var survey =
    survey_of("2025-12-31", [("a", "A 2026-01-01 2026-12-31", 0), ("b", "", 0), ("c", "", 0)])
  survey.linked_files = [
    LinkedFile { inode: 1, names: ["a/f", "b/f", "data/f"], bytes: 10 },
    LinkedFile { inode: 2, names: ["a/g", "c/g", "data/g"], bytes: 20 },
  ]
  lines = Bill(1.00, january([survey])).lines_of("A").filter(line => line.use.share.place == "data")
  expect lines.map(line => "{line.use.days.size} {line.use.byte_days} {line.charge}")
    == ["31 930 0.50"]
}

test "nobody is charged for empty storage" {
  bill = Bill(5.00, january([survey_of("2025-12-31", [("a", "A 2026-01-01 2026-12-31", 0)])]))
  expect bill.summary() == `grant("A") 31 0.00`
  expect bill.unused == 5.00
}

test "the largest sizes don't overflow" {
  projects = [("a", "A 2026-01-01 2026-12-31", Int.max_value()), ("b", "", Int.max_value())]
  expect Bill(5.00, january([survey_of("2025-12-31", projects)])).lines.map(line => line.charge)
    == [2.50, 2.50]
}

test "rounding many small lines doesn't move money from the estimates to the measured day" {
  var survey = survey_of("2026-01-31", [("a", "A 2026-01-01 2026-12-31", 0)])
  for dataset in 0..31 {
    set_size(edit survey, "data/{dataset}", 1)
    survey.links["a/{dataset}"] = "data/{dataset}"
  }

  measured = Bill(6.20, january([survey])).lines.filter(line => line.use.share.basis is :measured)
  expect measured.sum(line => line.charge) == 0.20
}
