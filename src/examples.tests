// The owner's examples. mice (1 MB) and flies (NSF, 1 MB) both link to data/genome (8 MB).
import ./bills { Bill }
import ./daily
import ./support/example_lab { lab_on, nih_until }
import ./support/helpers { add_marker, date, january, locked_branch, remove_marker, squeezed_lines }
import ./markers
import ./money { Amount }
import ./statements
import ./surveys { Survey }

// Returns the title of each statement in a bill.
fn charges(surveys: [Survey], amount: Amount = 3100.00) -> Text {
  days = january(surveys)
  parts = statements.whole_bill(Bill(amount, days), days)
  parts.split_text("\n\n").list()[3..].map(part => part.lines()[0]).join("; ")
}

test "a marker that's copied from a later survey doesn't hide one that was read in between" {
  last = lab_on("2026-01-31", "DOE 2026-01-26 2026-12-31")
  var first = Survey { ..last, date: date("2025-12-31") }
  first.read_on["flies"] = first.date
  first.gaps["mice"] = locked_branch
  surveys = [first, lab_on("2026-01-10", nih_until("01-25")), last]
  expect charges(surveys)
    == "Grant DOE: 300.00; Grant NIH: 1,250.00; Grant NSF: 1,550.00; Unclaimed: 0.00"
  days = january(surveys)
  expect statements.one_grant(Bill(3100.00, days), days, "NIH").lines().last_items(3) == [
    "mice     data/genome  Jan 1-9,11-25    24    8.000    1/2   96.000  960.00  estimated: no survey",
    "mice     mice         Jan 6-9,11-25    19    1.000    all   19.000  190.00  estimated: no survey",
    "mice     mice         Jan 1-5           5    1.000    all    5.000   50.00  estimated: unreadable",
  ]
}

test "a grant's own statement says that it bears space of unknown size" {
  var after = lab_on("2026-01-31", "").without(Set.of(["mice"]))
  after.gaps["mice-old"] = locked_branch
  days = january([lab_on("2025-12-31", nih_until("12-31")), after])
  lines = statements.one_grant(Bill(2940.00, days), days, "NSF").lines()
  expect lines.has("Grant NSF: 2,190.00")
  expect lines.first_items(4) == [
    "Storage bill for 2026-01: 2,940.00 for 294.000 MB-days",
    "Days measured: 1. Days estimated from the nearest survey: 30.",
    "Unreadable folders of unknown size: 1. Their cost is spread over the known space.",
    "",
  ]
}

test "a locked folder that has an estimate adds nothing to the heading" {
  var after = lab_on("2026-01-31", nih_until("12-31"))
  after.gaps["data"] = locked_branch
  days = january([lab_on("2025-12-31", nih_until("12-31")), after])
  lines = statements.one_grant(Bill(3100.00, days), days, "NSF").lines()
  expect lines.has("Grant NSF: 1,550.00") and lines[2] == ""
}

test "a finished grant pays to its last day, though its marker is then deleted" {
  var after = lab_on("2026-01-31", "")
  remove_marker(edit after, "mice")
  expect charges([lab_on("2025-12-31", nih_until("01-25")), after])
    == "Grant NIH: 1,250.00; Grant NSF: 1,790.00; Unclaimed: 60.00"
}

test "under an outer marker, a deleted one keeps just its own days before the survey" {
  (last, expected) = each(
    ("01-25", "Grant DOE: 300.00; Grant NIH: 1,250.00; Grant NSF: 1,550.00; Unclaimed: 0.00"),
    ("12-31", "Grant DOE: 50.00; Grant NIH: 1,500.00; Grant NSF: 1,550.00; Unclaimed: 0.00"),
  )
  var surveys = ["2025-12-31", "2026-01-31"].map(day => lab_on(day, nih_until(last), "zoo/mice"))
  for edit survey in surveys {
    survey.markers["zoo"] = markers.parse("DOE 2025-07-01 2026-12-31")
  }

  remove_marker(edit surveys[1], "zoo/mice")
  expect charges(surveys) == expected
}

test "a link that takes a deleted project's name doesn't keep that project going" {
  var after = lab_on("2026-01-31", "").without(Set.of(["mice"]))
  after.links["mice"] = "flies"
  expect charges([lab_on("2025-12-31", nih_until("01-25")), after])
    == "Grant NIH: 790.82; Grant NSF: 2,309.18; Unclaimed: 0.00"
}

test "a grant that's cut short stops paying, though its project was moved" {
  before = lab_on("2025-12-31", nih_until("12-31"))
  expect charges([before, lab_on("2026-01-31", nih_until("01-05"), "done/mice")])
    == "Grant NIH: 250.00; Grant NSF: 1,550.00; Unclaimed: 1,300.00"
}

test "a renewal follows a project through two moves, and its lines have each survey's path" {
  surveys = [
    lab_on("2025-12-31", nih_until("01-05")),
    lab_on("2026-01-31", nih_until("01-05"), "mice2"),
    lab_on("2026-02-28", nih_until("12-31"), "mice3"),
  ]
  expect charges(surveys) == "Grant NIH: 1,550.00; Grant NSF: 1,550.00; Unclaimed: 0.00"
  uses = Bill(3100.00, january(surveys)).lines_of("NIH").map(line => line.use)
  expect Set.of(
    uses.map(
      use => "{use.share.project else ""} {use.days[0].day}-{use.days[use.days.size - 1].day}"
    )
  ).keys() == ["mice 1-15", "mice2 31-31", "mice2 16-30"]
}

test "a new project that has a deleted one's inode and grant doesn't change that one's dates" {
  before = lab_on("2025-12-31", nih_until("12-31"))
  expect charges([before, lab_on("2026-01-31", "NIH 2026-01-21 2026-12-31", "rats")])
    == "Grant NIH: 1,300.00; Grant NSF: 1,550.00; Unclaimed: 250.00"
}

test "a new project doesn't pay for what a link of its name once led to" {
  var surveys = ["2026-01-31", "2026-06-30"].map(day => lab_on(day, nih_until("12-31")))
  surveys[0].links["rats"] = "mice"
  add_marker(edit surveys[1], "rats", "DOE 2026-01-01 2026-12-31", 50)
  expect charges(surveys) == "Grant NIH: 1,550.00; Grant NSF: 1,550.00; Unclaimed: 0.00"
}

test "replacing a link by a copy of its marked target doesn't change an earlier month" {
  var surveys = ["2026-01-31", "2026-06-30"].map(day => lab_on(day, nih_until("12-31")))
  for edit survey in surveys {
    add_marker(edit survey, "data/genome", "DOE 2026-01-01 2026-12-31", 30)
  }

  _ = surveys[1].links.swap_remove("mice/genome")
  add_marker(edit surveys[1], "mice/genome", "DOE 2026-01-01 2026-12-31", 60)
  expect charges(surveys, 9300.00)
    == "Grant DOE: 2,480.00; Grant NIH: 3,410.00; Grant NSF: 3,410.00; Unclaimed: 0.00"
}

test "a project is followed when it's moved to a link's place, or into a new project there" {
  mice = each("rats", "rats/mice")
  var before = lab_on("2026-01-31", nih_until("01-05"))
  before.links["rats"] = "flies"
  before.folders["mice/pilot"] = 10_000_000
  var after = lab_on("2026-06-30", nih_until("12-31"), mice)
  if mice != "rats" {
    add_marker(edit after, "rats", "NEW 2026-01-01 2026-12-31", 50)
  }

  add_marker(edit after, "{mice}/pilot", "DOE 2026-01-01 2026-12-31", 60)
  expect charges([before, after])
    == "Grant DOE: 1,550.00; Grant NIH: 775.00; Grant NSF: 775.00; Unclaimed: 0.00"
}

// mice/work has 1 MB and a link of its own. NIH's marker is in each of the `marked` folders.
fn lab_with_work(day: Str, marked: [Str]) -> Survey {
  var survey = lab_on(day, "")
  remove_marker(edit survey, "mice")
  survey.folders["mice/work"] = 1_000_000
  survey.links["mice/work/genome"] = "data/genome"
  for (folder, inode) in [("mice", 10), ("mice/work", 70)] {
    if marked.has(folder) { add_marker(edit survey, folder, nih_until("12-31"), inode) }
    survey.project_inodes[folder] = inode
    survey.project_births[folder] = inode
  }

  survey
}

test "moving a marker down or up doesn't cost a second share" {
  (first, last) = each(("2026-01-31", "2026-06-30"), ("2025-12-31", "2026-01-31"))
  (from, to) = each(("mice", "mice/work"), ("mice/work", "mice"))
  expect charges([lab_with_work(first, [from]), lab_with_work(last, [to])], 3410.00)
    == if last == "2026-01-31" and to == "mice/work" {
      "Grant NIH: 1,850.00; Grant NSF: 1,550.00; Unclaimed: 10.00"
    } else {
      "Grant NIH: 1,860.00; Grant NSF: 1,550.00; Unclaimed: 0.00"
    }
}

test "a second marker for the same grant is a second project, once a survey has both" {
  after = lab_with_work("2026-06-30", ["mice", "mice/work"])
  expect charges([lab_with_work("2026-01-31", ["mice"]), after], 10230.00)
    == "Grant NIH: 6,820.00; Grant NSF: 3,410.00; Unclaimed: 0.00"
}

test "a line's dates leave out the days when its grant had lapsed" {
  marker = "{nih_until("01-10")}\nNIH 2026-01-21 2026-12-31"
  days = january([lab_on("2026-01-01", marker), lab_on("2026-01-31", marker)])
  expect statements.one_grant(Bill(3100.00, days), days, "NIH").lines().last_items(6) == [
    "Grant NIH: 1,050.00",
    "Project  Data         Dates           Days  Mean MB  Share  MB-days  Charge  Basis",
    "mice     data/genome  Jan 1,31           2    8.000    1/2    8.000   80.00  measured",
    "mice     mice         Jan 1,31           2    1.000    all    2.000   20.00  measured",
    "mice     data/genome  Jan 2-10,21-30    19    8.000    1/2   76.000  760.00  estimated: no survey",
    "mice     mice         Jan 2-10,21-30    19    1.000    all   19.000  190.00  estimated: no survey",
  ]
}

test "a folder whose size is estimated gets no empty line for space that no project uses" {
  var after = lab_on("2026-01-31", nih_until("12-31"))
  for folder in ["data", "home"] { after.gaps[folder] = locked_branch }
  (fallback, why): (markers.Grant?, Str) = each((none, " no project uses it"), ("NSF", ""))
  days = january([lab_on("2025-12-31", nih_until("12-31")), after], fallback)
  lines = squeezed_lines(statements.whole_bill(Bill(3100.00, days), days))
  expect lines[2].starts_with("Unreadable folders of unknown size: 1.")
  expect lines.has("Grant NIH: 1,550.00") and lines.has("Grant NSF: 1,550.00")
  expect lines.filter(line => line.starts_with("- "))
    == ["- home Jan 16-31 16 unknown all 0.000 0.00 estimated: unreadable{why}"]
  expect not daily.text(days).contains(",,data,")
}

test "both folders count on a day that only the outer one's removed line pays for" {
  var surveys = [lab_with_work("2026-01-31", ["mice"]), lab_with_work("2026-06-30", ["mice/work"])]
  kept = "NIH 2026-01-04 2026-12-31"
  surveys[0].markers["mice"] = markers.parse("DOE 2025-07-01 2026-01-03\n{kept}")
  surveys[1].markers["mice/work"] = markers.parse(kept)
  expect charges(surveys, 3410.00)
    == "Grant DOE: 110.00; Grant NIH: 1,680.00; Grant NSF: 1,510.00; Unclaimed: 110.00"
}

test "a deleted project's marker doesn't apply to a link in its place, though its grant goes on" {
  var after = lab_on("2026-01-31", "").without(Set.of(["mice"]))
  after.links["mice"] = "flies"
  expect charges([lab_on("2025-12-31", nih_until("12-31")), after], 2940.00)
    == "Grant NIH: 750.00; Grant NSF: 2,190.00; Unclaimed: 0.00"
}
