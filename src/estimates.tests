// Estimates gaps in surveys that are made by hand. matching.tests has the files that may have been
// counted already, estimates_on_disk.tests has real surveys, and estimates_in_labs.tests has
// generated ones.
import ./markers
import ./support/dataset_lab { lab, listing }
import ./support/helpers { folders_of, locked_branch, locked_files, remove_marker, set_marker }

test "a gap keeps its last known size, and stays an estimate from survey to survey" {
  var earlier = lab([("a/x", "data/set")])
  for _ in 0..2 {
    var survey = Survey { ..earlier, folders: folders_of([("data/set", 90)]) }
    survey.gaps["data/set/part"] = locked_branch
    fill_gaps(edit survey, earlier)
    expect listing(survey) == "data/set 90 [a], data/set/part ~20 [a]"
    earlier = survey
  }
}

test "unreadable files don't make the folders beside them estimates" {
  var survey = Survey { ..lab([]), folders: folders_of([("data/set", 5), ("data/set/part", 3)]) }
  survey.gaps["data/set"] = locked_files
  fill_gaps(edit survey, lab([]))
  expect listing(survey) == "data/set ~100 [], data/set/part 3 []"
}

test "a marker that was just read isn't replaced, though files beside it are estimated" {
  var earlier = lab([]), survey = lab([])
  set_marker(edit earlier, "a", "A 2026-01-01 2026-12-31")
  just_read = each("A 2026-01-01 2026-01-05", "")
  set_marker(edit survey, "a", just_read)
  survey.gaps["a"] = each(locked_files, locked_branch)
  fill_gaps(edit survey, earlier)
  expect survey.projects["a"].marker == markers.parse(just_read)
}

test "a marker with a mistake stays faulty, though files beside it are estimated" {
  var earlier = lab([]), survey = lab([])
  set_marker(edit earlier, "a", "A 2026-01-01 2026-12-31")
  set_marker(edit survey, "a", "A 2026-01-01 2026-01-5")
  survey.gaps["a"] = locked_files
  fill_gaps(edit survey, earlier)
  expect survey.projects["a"].marker.fault is not none
}

test "a locked project keeps its marker and links, and its hard links aren't counted again" {
  var earlier = lab([("a/x", "data/set")])
  earlier.linked_files = [
    LinkedFile { inode: 1, names: ["a/f", "b/f"], bytes: 7 },
    LinkedFile { inode: 2, names: ["a/g", "b/since-removed"], bytes: 4 },
  ]
  var survey = lab([])
  remove_marker(edit survey, "a")
  (name, bytes) = each(("b/renamed", 7), ("b/f", 8))
  survey.linked_files = [LinkedFile { inode: 1, names: [name], bytes, link_count: 2 }]
  survey.gaps["a"] = locked_branch
  fill_gaps(edit survey, earlier)
  expect listing(survey) == "data/set 120 [a], a ~{bytes} [a b], a ~4 [a]"
}

test "an estimate brings back no link or file in the place of a project that was just read" {
  var earlier = lab([("a", "data/set")]), survey = lab([])
  earlier.projects.clear()
  earlier.linked_files = [LinkedFile { inode: 1, names: ["b"], bytes: 8 }]
  survey.gaps["."] = locked_files
  fill_gaps(edit survey, earlier)
  expect survey.links.is_empty() and survey.linked_files.is_empty()
}
