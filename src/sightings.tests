import ./bills { Bill }
import ./estimates { fill_gaps }
import ./statements
import ./support/example_lab { charges, lab_on, nih_until }
import ./support/helpers { date, january, locked_branch, survey_of }
import ./surveys { Gap, Identity }

fn reading(day: Str, grant: Str) -> Survey {
  survey_of("2026-01-{day}", [("p", "{grant} 2026-01-01 2026-12-31", 1)])
}

fn estimate(day: Str, from: Survey) -> Survey {
  var survey = survey_of("2026-01-{day}", [])
  survey.gaps["p"] = locked_branch
  fill_gaps(edit survey, from)
  survey
}

// Returns the project's grant in the last of these surveys.
fn last_grant(surveys: [Survey]) -> Text? {
  dates = surveys.map(survey => survey.date)
  last = dates[dates.size - 1]
  readings = load_readings(dates, each(0, dates.size - 1), day => {
    surveys.first_where(survey => survey.date == day) else panic("that date was listed")
  })

  readings[readings.size - 1].markers.get("p")?.grant_on(last)
}

test "a copy, even of a copy, gives way to a newer reading" {
  first = reading("01", "A")
  stale = estimate("04", estimate("03", first))
  expect last_grant([first, stale]) == "A"
  expect last_grant([first, reading("02", "B"), stale]) == "B"
  expect last_grant([reading("01", "Replaced"), stale]) == "Replaced"
  expect last_grant([first, survey_of("2026-01-02", []), stale]) is none
}

test "a copy gives way to a newer reading of its project at another path" {
  var first = reading("01", "A")
  first.projects["p"].identity = Identity { inode: 1 }
  var moved =
    survey_of("2026-01-02", [("q", "A 2026-01-01 2026-01-02\nB 2026-01-03 2026-12-31", 1)])
  moved.projects["q"].identity = Identity { inode: 1 }
  expect last_grant([first, moved, estimate("03", first)]) == "B"
}

test "a copy doesn't give way to an older reading, though its own survey is gone" {
  expect last_grant([reading("01", "A"), estimate("03", reading(each("02", "03", "04"), "B"))])
    == "B"
}

test "a copy from a later survey hides no reading" {
  (early, between) = (estimate("01", reading(each("03", "09"), "C")), reading("02", "B"))
  expect last_grant([early, between]) == "B"
  expect last_grant([early, between, estimate("03", between)]) == "B"
}

test "in a survey that doesn't date its markers, only those in locked folders are copies" {
  (reason, grant) = each(("access is denied", "A"), ("it's busy", "B"))
  var undated = reading("02", "B")
  undated.gaps["p"] = Gap { is_whole_branch: false, reason }
  expect last_grant([reading("01", "A"), undated]) == grant

  undated.projects["p"].read_on = undated.date
  expect last_grant([reading("01", "A"), undated]) == "B"
}

test "a survey that's older than every copy isn't loaded" {
  source = reading("02", "A")
  var loaded = List<Int>()
  dates = date("2026-01-01").through(date("2026-01-03"))
  _ = load_readings(dates, 2, day => {
    loaded.push(day.day)
    if day == source.date { source } else { estimate("03", source) }
  })

  expect loaded == [3, 2]
}

test "a marker that's copied from a later survey doesn't hide one that was read in between" {
  last = lab_on("2026-01-31", "DOE 2026-01-26 2026-12-31")
  var first = Survey { ..last, date: date("2025-12-31") }
  first.projects["flies"].read_on = first.date
  first.gaps["mice"] = locked_branch
  surveys = [first, lab_on("2026-01-10", nih_until("01-25")), last]
  expect charges(surveys)
    == "Grant DOE: 300.00; Grant NIH: 1,250.00; Grant NSF: 1,550.00; Unclaimed: 0.00"
  timeline = january(surveys)
  expect statements.one_grant(Bill(3100.00, timeline), timeline, "NIH").lines().last_items(3) == [
    "mice     data/genome  Jan 1-9,11-25    24    8.000    1/2   96.000  960.00  estimated: no survey",
    "mice     mice         Jan 6-9,11-25    19    1.000    all   19.000  190.00  estimated: no survey",
    "mice     mice         Jan 1-5           5    1.000    all    5.000   50.00  estimated: unreadable",
  ]
}
