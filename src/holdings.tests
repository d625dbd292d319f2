import ./support/helpers { date, locked_branch, locked_files }
import ./markers { Marker }

// Two projects, and a dataset with a folder inside it.
fn lab(links: [(Text, Text)]) -> Survey {
  Survey {
    date: date("2026-01-01"),
    root: "/lab",
    markers: Map.of_pairs([("a", Marker {}), ("b", Marker {})]),
    links: Map.of_pairs(links),
    folders: Map.of_pairs([("data/set", 100), ("data/set/part", 20)]),
  }
}

// A ~ marks a size that's estimated.
fn listing(survey: Survey) -> Text {
  of(survey)
    .map(held => {
      mark = if held.is_unreadable { "~" } else { "" }
      "{held.place} {mark}{held.bytes} [{held.users.keys().sorted().join(" ")}]"
    })
    .join(", ")
}

test "data that nobody links to has no users" { expect listing(lab([])) == "data/set 120 []" }

test "a link to part of a dataset shares only that part" {
  expect listing(lab([("a/x", "data/set"), ("b/x", "data/set/part")]))
    == "data/set 100 [a], data/set/part 20 [a b]"
}

test "more links to a dataset, or into it, change nothing" {
  links: List<(Text, Text)> = [("a/x", "data/set"), ("b/x", "data/set")]
  expect listing(lab(links)) == "data/set 120 [a b]"
  expect listing(lab(links + [("a/deep/y", each("data/set", "data/set/part"))]))
    == "data/set 120 [a b]"
}

test "links are followed through a folder of links, even in a circle" {
  expect listing(lab([("a/x", "index"), ("index/y", "data/set"), ("data/set/z", "index")]))
    == "data/set 120 [a]"
}

test "a shortcut to a folder above claims nothing" {
  expect listing(lab([("a/up", ".")])) == "data/set 120 []"
}

test "the nearest marker decides whose branch it is, and others may link to it" {
  var survey = lab([("b/x", "a")])
  survey.markers["."] = Marker {}
  survey.markers["a/inner"] = Marker {}
  survey.folders["a"] = 1
  survey.folders["a/inner/raw"] = 2
  expect listing(survey) == "data/set 120 [.], a 1 [a b], a/inner/raw 2 [a/inner]"
}

test "a file with several names counts once, for each project that reaches one" {
  var survey = lab([("b/x", "data/set/f")])
  survey.linked_files.push(LinkedFile { inode: 1, names: ["a/f", "a/g", "data/set/f"], bytes: 7 })
  expect listing(survey) == "data/set 120 [], data/set 7 [a b]"
}

test "a gap that was never read is listed for whoever links into it" {
  var survey = Survey { ..lab([("a/x", "data/set/part")]), folders: Map() }
  survey.gaps["data/set"] = locked_branch
  expect listing(survey) == "data/set ~0 [], data/set ~0 [a]"
}

test "a gap keeps its last known size, and stays an estimate from survey to survey" {
  var earlier = lab([("a/x", "data/set")])
  for _ in 0..2 {
    var survey = Survey { ..earlier, folders: Map.of_pairs([("data/set", 90)]) }
    survey.gaps["data/set/part"] = locked_branch
    survey.fill_gaps(earlier)
    expect listing(survey) == "data/set 90 [a], data/set/part ~20 [a]"
    earlier = survey
  }
}

test "unreadable files don't make the folders beside them estimates" {
  var survey = Survey { ..lab([]), folders: Map.of_pairs([("data/set", 5), ("data/set/part", 3)]) }
  survey.gaps["data/set"] = locked_files
  survey.fill_gaps(lab([]))
  expect listing(survey) == "data/set ~100 [], data/set/part 3 []"
}

test "a marker that was just read isn't replaced, though files beside it are estimated" {
  var earlier = lab([]), survey = lab([])
  earlier.markers["a"] = markers.parse("A 2026-01-01 2026-12-31")
  just_read = markers.parse(each("A 2026-01-01 2026-01-05", ""))
  survey.markers["a"] = just_read
  survey.gaps["a"] = each(locked_files, locked_branch)
  survey.fill_gaps(earlier)
  expect survey.markers["a"] == just_read
}

test "a marker with a mistake stays faulty, though files beside it are estimated" {
  var earlier = lab([]), survey = lab([])
  earlier.markers["a"] = markers.parse("A 2026-01-01 2026-12-31")
  survey.markers["a"] = markers.parse("A 2026-01-01 2026-01-5")
  survey.gaps["a"] = locked_files
  survey.fill_gaps(earlier)
  expect survey.markers["a"].fault is not none
}

test "a locked project keeps its marker and links, and its hard links aren't counted again" {
  var earlier = lab([("a/x", "data/set")])
  earlier.linked_files = [
    LinkedFile { inode: 1, names: ["a/f", "b/f"], bytes: 7 },
    LinkedFile { inode: 2, names: ["a/g", "b/since-removed"], bytes: 4 },
  ]
  var survey = lab([])
  _ = survey.markers.swap_remove("a")
  (name, bytes) = each(("b/renamed", 7), ("b/f", 8))
  survey.linked_files = [LinkedFile { inode: 1, names: [name], bytes, link_count: 2 }]
  survey.gaps["a"] = locked_branch
  survey.fill_gaps(earlier)
  expect listing(survey) == "data/set 120 [a], a ~{bytes} [a b], a ~4 [a]"
}

test "a file whose names were all seen isn't taken for a hidden one that had its inode" {
  earlier = Survey { ..lab([]), inodes: Map.of_pairs([("data/set", [1])]) }
  var survey = Survey { ..lab([]), folders: Map() }
  survey.linked_files = [LinkedFile { inode: 1, names: ["a/f", "a/g"], bytes: 8, link_count: 2 }]
  survey.gaps["data"] = locked_branch
  survey.fill_gaps(earlier)
  expect listing(survey) == "data ~120 [], a 8 [a]"
}

test "a file that was read despite a gap isn't estimated too, though it has since lost a name" {
  var earlier = Survey { ..lab([]), folders: Map() }, survey = copy earlier
  earlier.linked_files = [LinkedFile { inode: 1, names: ["a/f", "data/f"], bytes: 8 }]
  earlier.folders["data"] = 3
  survey.add_file("data", 1, 8)
  survey.gaps["data"] = each(locked_files, locked_branch)
  survey.fill_gaps(earlier)
  expect listing(survey) == "data ~11 []"
}

test "an estimate brings back no link or file in the place of a project that was just read" {
  var earlier = lab([("a", "data/set")]), survey = lab([])
  earlier.markers.clear()
  earlier.linked_files = [LinkedFile { inode: 1, names: ["b"], bytes: 8 }]
  survey.gaps["."] = locked_files
  survey.fill_gaps(earlier)
  expect survey.links.is_empty() and survey.linked_files.is_empty()
}
