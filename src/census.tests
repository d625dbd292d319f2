import ./support/example_lab { charges, lab_on, nih_until }
import ./support/helpers { add_project, remove_marker, set_marker, set_size }

test "a finished grant pays to its last day, though its marker is then deleted" {
  var after = lab_on("2026-01-31", "")
  remove_marker(edit after, "mice")
  expect charges([lab_on("2025-12-31", nih_until("01-25")), after])
    == "Grant NIH: 1,250.00; Grant NSF: 1,790.00; Unclaimed: 60.00"
}

test "under an outer marker, a deleted one keeps just its own days before the survey" {
  (last, expected) = each(
    ("01-25", "Grant DOE: 300.00; Grant NIH: 1,250.00; Grant NSF: 1,550.00; Unclaimed: 0.00"),
    ("12-31", "Grant DOE: 50.00; Grant NIH: 1,500.00; Grant NSF: 1,550.00; Unclaimed: 0.00"),
  )
  var surveys = ["2025-12-31", "2026-01-31"].map(day => lab_on(day, nih_until(last), "zoo/mice"))
  for edit survey in surveys { set_marker(edit survey, "zoo", "DOE 2025-07-01 2026-12-31") }

  remove_marker(edit surveys[1], "zoo/mice")
  expect charges(surveys) == expected
}

test "a link that takes a deleted project's name doesn't keep that project going" {
  var after = lab_on("2026-01-31", "").without(Set.of(["mice"]))
  after.links["mice"] = "flies"
  expect charges([lab_on("2025-12-31", nih_until("01-25")), after])
    == "Grant NIH: 790.82; Grant NSF: 2,309.18; Unclaimed: 0.00"
}

test "a new project doesn't pay for what a link of its name once led to" {
  var surveys = ["2026-01-31", "2026-06-30"].map(day => lab_on(day, nih_until("12-31")))
  surveys[0].links["rats"] = "mice"
  add_project(edit surveys[1], "rats", "DOE 2026-01-01 2026-12-31", 50)
  expect charges(surveys) == "Grant NIH: 1,550.00; Grant NSF: 1,550.00; Unclaimed: 0.00"
}

test "replacing a link by a copy of its marked target doesn't change an earlier month" {
  var surveys = ["2026-01-31", "2026-06-30"].map(day => lab_on(day, nih_until("12-31")))
  for edit survey in surveys {
    add_project(edit survey, "data/genome", "DOE 2026-01-01 2026-12-31", 30)
  }

  _ = surveys[1].links.swap_remove("mice/genome")
  add_project(edit surveys[1], "mice/genome", "DOE 2026-01-01 2026-12-31", 60)
  expect charges(surveys, 9300.00)
    == "Grant DOE: 2,480.00; Grant NIH: 3,410.00; Grant NSF: 3,410.00; Unclaimed: 0.00"
}

// mice/work has 1 MB and a link of its own. NIH's marker is in each of the `marked` folders.
fn lab_with_work(day: Str, marked: [Str]) -> Survey {
  var survey = lab_on(day, "")
  remove_marker(edit survey, "mice")
  set_size(edit survey, "mice/work", 1_000_000)
  survey.links["mice/work/genome"] = "data/genome"
  for (folder, inode) in [("mice", 10), ("mice/work", 70)] {
    add_project(edit survey, folder, nih_until("12-31"), inode, birth: inode)
    if not marked.has(folder) { remove_marker(edit survey, folder) }
  }

  survey
}

test "moving a marker down or up doesn't cost a second share" {
  (first, last) = each(("2026-01-31", "2026-06-30"), ("2025-12-31", "2026-01-31"))
  (from, to) = each(("mice", "mice/work"), ("mice/work", "mice"))
  expect charges([lab_with_work(first, [from]), lab_with_work(last, [to])], 3410.00)
    == if last == "2026-01-31" and to == "mice/work" {
      "Grant NIH: 1,850.00; Grant NSF: 1,550.00; Unclaimed: 10.00"
    } else {
      "Grant NIH: 1,860.00; Grant NSF: 1,550.00; Unclaimed: 0.00"
    }
}

test "a second marker for the same grant is a second project, once a survey has both" {
  after = lab_with_work("2026-06-30", ["mice", "mice/work"])
  expect charges([lab_with_work("2026-01-31", ["mice"]), after], 10230.00)
    == "Grant NIH: 6,820.00; Grant NSF: 3,410.00; Unclaimed: 0.00"
}

test "both folders count on a day that only the outer one's removed line pays for" {
  var surveys = [lab_with_work("2026-01-31", ["mice"]), lab_with_work("2026-06-30", ["mice/work"])]
  kept = "NIH 2026-01-04 2026-12-31"
  set_marker(edit surveys[0], "mice", "DOE 2025-07-01 2026-01-03\n{kept}")
  set_marker(edit surveys[1], "mice/work", kept)
  expect charges(surveys, 3410.00)
    == "Grant DOE: 110.00; Grant NIH: 1,680.00; Grant NSF: 1,510.00; Unclaimed: 110.00"
}

test "a deleted project's marker doesn't apply to a link in its place, though its grant goes on" {
  var after = lab_on("2026-01-31", "").without(Set.of(["mice"]))
  after.links["mice"] = "flies"
  expect charges([lab_on("2025-12-31", nih_until("12-31")), after], 2940.00)
    == "Grant NIH: 750.00; Grant NSF: 2,190.00; Unclaimed: 0.00"
}
