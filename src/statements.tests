import ./daily
import ./support/example_lab { lab_on, nih_until }
import ./support/helpers { january, locked_branch, set_size, squeezed_lines, survey_of }
import ./surveys { LinkedFile, Survey }

test "sizes are printed in the largest unit that a line fills" {
  (bytes, unit, mean, month) = each(
    (999_999, "kB", "999.999", "30,999.969"),
    (1_000_000, "MB", "1.000", "31.000"),
    (999_999_499, "MB", "999.999", "30,999.984"),
    (1_000_000_000, "GB", "1.000", "31.000"),
    (2_500_000_500_000, "GB", "2,500.001", "77,500.016"),
  )
  timeline = january([survey_of("2025-12-31", [("p", "A 2026-01-01 2026-12-31", bytes)])])
  lines = squeezed_lines(one_grant(Bill(1.00, timeline), timeline, "A"))
  expect lines[0] == "Storage bill for 2026-01: 1.00 for {month} {unit}-days"
  expect lines.has("Jan 1-31 2025-12-31 /lab {mean}")
  expect lines.last_items(2) == [
    "Project Data Dates Days Mean {unit} Share {unit}-days Charge Basis",
    "p p Jan 1-31 31 {mean} all {month} 1.00 estimated: no survey",
  ]
}

test "the heading counts the measured days, and has each survey's days and size" {
  timeline = january([
    survey_of("2026-01-01", [("p", "", 1000)]),
    survey_of("2026-01-02", [("p", "", 2000)]),
    survey_of("2026-02-08", [("p", "", 3000)]),
  ])
  expect squeezed_lines(whole_bill(Bill(1.00, timeline), timeline)).first_items(7) == [
    "Storage bill for 2026-01: 1.00 for 72.000 kB-days",
    "Days measured: 2. Days estimated from the nearest survey: 29.",
    "",
    "Days Nearest survey Folder kB",
    "Jan 1 2026-01-01 /lab 1.000",
    "Jan 2-20 2026-01-02 /lab 2.000",
    "Jan 21-31 2026-02-08 /lab 3.000",
  ]
}

test "the summary adds up to the bill even if nothing is stored" {
  timeline = january([survey_of("2026-01-01", [("p", "A 2026-01-01 2026-12-31", 0)])])
  lines = squeezed_lines(whole_bill(Bill(5.00, timeline), timeline))
  expect lines.has("Grant A 0.00 0.00 0.00 0.00")
  expect lines.has("Unclaimed 0.00 0.00 0.00 5.00")
  expect lines.has("Total 0.00 0.00 0.00 5.00")
}

fn survey_with_gaps(day: Str, places: [Str]) -> Survey {
  var survey = survey_of(day, [])
  for place in places { survey.gaps[place] = locked_branch }
  survey
}

fn unknown_count(surveys: [Survey]) -> Int? {
  timeline = january(surveys)
  line = whole_bill(Bill(1.00, timeline), timeline).lines()[2]
  (count, _) = (try line.strip_prefix("Unreadable folders of unknown size: ")).cut('.')
  count.to_int()
}

test "a folder of unknown size counts once, if it's in a survey that a day goes by" {
  var last = survey_with_gaps("2026-01-30", ["a", "b", "c"])
  set_size(edit last, "a", 1)
  expect unknown_count([
    survey_with_gaps("2025-11-01", ["too-early"]),
    survey_with_gaps("2026-01-02", ["a", "b"]),
    last,
    survey_with_gaps("2026-03-01", ["too-late"]),
  ]) == 3
}

test "a folder's size is known if any of what it hides has bytes" {
  bytes = each(0, 1)
  var survey = survey_with_gaps("2026-01-15", ["outer", "outer/inner", "a", "b"])
  set_size(edit survey, "outer/inner/deep", bytes)
  survey.linked_files = [LinkedFile { inode: 1, names: ["a/f", "b/f"], bytes }]
  expect unknown_count([survey]) == if bytes == 0 { 4 } else { none }

  survey.gaps["outer"].is_whole_branch = false
  expect unknown_count([survey]) == if bytes == 0 { 4 } else { 1 }
}

test "a grant's own statement says that it bears space of unknown size" {
  var after = lab_on("2026-01-31", "").without(Set.of(["mice"]))
  after.gaps["mice-old"] = locked_branch
  timeline = january([lab_on("2025-12-31", nih_until("12-31")), after])
  lines = one_grant(Bill(2940.00, timeline), timeline, "NSF").lines()
  expect lines.has("Grant NSF: 2,190.00")
  expect lines.first_items(4) == [
    "Storage bill for 2026-01: 2,940.00 for 294.000 MB-days",
    "Days measured: 1. Days estimated from the nearest survey: 30.",
    "Unreadable folders of unknown size: 1. Their cost is spread over the known space.",
    "",
  ]
}

test "a locked folder that has an estimate adds nothing to the heading" {
  var after = lab_on("2026-01-31", nih_until("12-31"))
  after.gaps["data"] = locked_branch
  timeline = january([lab_on("2025-12-31", nih_until("12-31")), after])
  lines = one_grant(Bill(3100.00, timeline), timeline, "NSF").lines()
  expect lines.has("Grant NSF: 1,550.00") and lines[2] == ""
}

test "a line's dates leave out the days when its grant had lapsed" {
  marker = "{nih_until("01-10")}\nNIH 2026-01-21 2026-12-31"
  timeline = january([lab_on("2026-01-01", marker), lab_on("2026-01-31", marker)])
  expect one_grant(Bill(3100.00, timeline), timeline, "NIH").lines().last_items(6) == [
    "Grant NIH: 1,050.00",
    "Project  Data         Dates           Days  Mean MB  Share  MB-days  Charge  Basis",
    "mice     data/genome  Jan 1,31           2    8.000    1/2    8.000   80.00  measured",
    "mice     mice         Jan 1,31           2    1.000    all    2.000   20.00  measured",
    "mice     data/genome  Jan 2-10,21-30    19    8.000    1/2   76.000  760.00  estimated: no survey",
    "mice     mice         Jan 2-10,21-30    19    1.000    all   19.000  190.00  estimated: no survey",
  ]
}

test "a folder whose size is estimated gets no empty line for space that no project uses" {
  var after = lab_on("2026-01-31", nih_until("12-31"))
  for folder in ["data", "home"] { after.gaps[folder] = locked_branch }
  (fallback, why): (markers.Grant?, Str) = each((none, " no project uses it"), ("NSF", ""))
  timeline = january([lab_on("2025-12-31", nih_until("12-31")), after], fallback)
  lines = squeezed_lines(whole_bill(Bill(3100.00, timeline), timeline))
  expect lines[2].starts_with("Unreadable folders of unknown size: 1.")
  expect lines.has("Grant NIH: 1,550.00") and lines.has("Grant NSF: 1,550.00")
  expect lines.filter(line => line.starts_with("- "))
    == ["- home Jan 16-31 16 unknown all 0.000 0.00 estimated: unreadable{why}"]
  expect not daily.text(timeline).contains(",,data,")
}
