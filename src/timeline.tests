import ./support/helpers { date, january, set_size, survey_of }

const all_year = "A 2026-01-01 2026-12-31"

fn Timeline.only_usage(self, day: Str) -> Usage {
  [only] = @usage_on(date(day)) else panic("expected one share")
  only
}

test "a day has the sizes of the nearest survey, or the earlier of two" {
  timeline = january([
    survey_of("2026-02-10", [("p", all_year, 3)]),
    survey_of("2025-06-01", [("p", all_year, 9)]),
    survey_of("2025-12-31", [("p", all_year, 1)]),
    survey_of("2026-01-10", [("p", all_year, 2)]),
  ])
  for (day, bytes) in [
    ("01", 1),
    ("05", 1),
    ("06", 2),
    ("10", 2),
    ("25", 2),
    ("26", 3),
    ("31", 3),
  ] {
    held = timeline.only_usage("2026-01-{day}")
    expect held.bytes == bytes
    expect held.share.basis == if day == "10" { :measured } else { :no_survey }
  }
}

test "a grant that's cut short doesn't pay beyond its end, though a survey only learns it later" {
  timeline = january([
    survey_of("2026-01-01", [("p", all_year, 1)]),
    survey_of("2026-02-01", [("p", all_year, 1)]),
    survey_of("2026-06-01", [("p", "A 2026-01-01 2026-01-05", 1)]),
  ])
  expect timeline.only_usage("2026-01-05").share.payer == :grant("A")
  expect timeline.only_usage("2026-01-06").share.payer == :unclaimed(:outside_dates)
}

test "a correction counts however many surveys come before it" {
  surveys = List.filled_by(12, at => {
    marker = if at == 11 { "A 2026-01-01 2026-01-05" } else { all_year }
    survey_of("2026-{(at + 1).zero_pad(2)}-01", [("p", marker, 1)])
  })

  expect january(surveys).only_usage("2026-01-06").share.payer == :unclaimed(:outside_dates)
}

test "a finished grant pays for its last days, though the nearest survey no longer has it" {
  timeline = january([
    survey_of("2026-01-01", [("p", "A 2025-01-01 2026-01-25", 1)]),
    survey_of("2026-01-31", [("p", "B 2026-01-26 2026-12-31", 1)]),
  ])
  expect timeline.only_usage("2026-01-25").share.payer == :grant("A")
  expect timeline.only_usage("2026-01-26").share.payer == :grant("B")
}

test "a new marker takes its branch in an earlier survey only if its dates go back that far" {
  (start, grant) = each(("2026-01-01", "B"), ("2026-03-01", "A"))
  var before = survey_of("2026-01-15", [("p/new", "", 1)])
  before.projects = survey_of("2026-01-15", [("p", all_year, 0)]).projects
  after = survey_of("2026-03-01", [("p/new", "B {start} 2026-12-31", 1)])
  expect january([before, after]).only_usage("2026-01-02").share.payer == :grant(grant)
}

test "a grant that starts between two surveys pays from its first day" {
  after = survey_of("2026-01-31", [("p", all_year, 1)])
  before = Survey { ..after, date: date("2025-12-31"), projects: Map() }
  expect january([before, after]).only_usage("2026-01-01").share.payer == :grant("A")
}

test "a faulty marker's branch is unclaimed" {
  timeline = january([survey_of("2026-01-01", [("p", "A", 1)])])
  expect timeline.only_usage("2026-01-01").share.payer == :unclaimed(:faulty_marker)
}

fn with_scratch(day: Str, projects: [(Str, Str, Int)]) -> Survey {
  var survey = survey_of(day, projects)
  set_size(edit survey, "scratch", 1)
  survey
}

// Returns the days of January on which A, as the fallback, pays for the scratch space.
fn fallback_days(surveys: [Survey]) -> List<Int> {
  timeline = january(surveys, fallback: "A")
  timeline.days()
    .filter(day => timeline.usage_on(day).any(held => {
      held.share.place == "scratch" and held.share.payer == :grant("A")
    }))
    .map(day => Int(day.day))
}

test "the fallback takes only the space that no project uses" {
  survey = with_scratch("2026-01-01", [("p", all_year, 1), ("ended", "", 1), ("faulty", "A", 1)])
  held = january([survey], fallback: "A").usage_on(date("2026-01-01"))
  expect held.map(part => "{part.share.place} {part.share.payer}") == [
    `p grant("A")`,
    "ended unclaimed(outside_dates)",
    "faulty unclaimed(faulty_marker)",
    `scratch grant("A")`,
  ]
}

test "the fallback pays on just the days that some marker gives it" {
  survey = with_scratch("2026-01-15", [
    ("p", "A 2026-01-02 2026-01-03\nB 2026-01-04 2026-01-20\nA 2026-01-31 2099-12-31", 1),
    ("q", "A 2026-01-03 2026-01-04", 1),
  ])
  expect fallback_days([survey]) == [2, 3, 4, 31]
}

test "the fallback's dates follow a later correction, and lose the days that a newer line takes" {
  later = each("A 2026-01-01 2026-01-02", "B 2026-01-03 2026-12-31")
  expect fallback_days([
    with_scratch("2026-01-31", [("p", all_year, 1)]),
    with_scratch("2026-06-01", [("p", later, 1)]),
  ]) == [1, 2]
}

fn days_until(last: Size) -> List<Int> { List.filled_by(last, at => at + 1) }

test "the fallback pays within its dates, even on days when its project holds nothing" {
  (first, last) = ("2025-12-31", "2026-01-31")
  marked = [("p", all_year, 1)]
  expect fallback_days([with_scratch(first, []), with_scratch(last, marked)]) == days_until(31)

  // A deleted marker's dates only last until the first survey without it.
  expect fallback_days([with_scratch(first, marked), with_scratch(last, [])]) == days_until(30)
}
