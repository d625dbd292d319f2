import ./support/dataset_lab { lab, listing }
import ./support/helpers { locked_branch, set_marker, set_size }

test "data that nobody links to has no users" { expect listing(lab([])) == "data/set 120 []" }

test "a link to part of a dataset shares only that part" {
  expect listing(lab([("a/x", "data/set"), ("b/x", "data/set/part")]))
    == "data/set 100 [a], data/set/part 20 [a b]"
}

test "more links to a dataset, or into it, change nothing" {
  links: List<(Text, Text)> = [("a/x", "data/set"), ("b/x", "data/set")]
  expect listing(lab(links)) == "data/set 120 [a b]"
  expect listing(lab(links + [("a/deep/y", each("data/set", "data/set/part"))]))
    == "data/set 120 [a b]"
}

test "links are followed through a folder of links, even in a circle" {
  expect listing(lab([("a/x", "index"), ("index/y", "data/set"), ("data/set/z", "index")]))
    == "data/set 120 [a]"
}

test "a shortcut to a folder above claims nothing" {
  expect listing(lab([("a/up", ".")])) == "data/set 120 []"
}

test "the nearest marker decides whose branch it is, and others may link to it" {
  var survey = lab([("b/x", "a")])
  set_marker(edit survey, ".", "")
  set_marker(edit survey, "a/inner", "")
  set_size(edit survey, "a", 1)
  set_size(edit survey, "a/inner/raw", 2)
  expect listing(survey) == "data/set 120 [.], a 1 [a b], a/inner/raw 2 [a/inner]"
}

test "a file with several names counts once, for each project that reaches one" {
  var survey = lab([("b/x", "data/set/f")])
  survey.linked_files.push(LinkedFile { inode: 1, names: ["a/f", "a/g", "data/set/f"], bytes: 7 })
  expect listing(survey) == "data/set 120 [], data/set 7 [a b]"
}

test "a gap that was never read is listed for whoever links into it" {
  var survey = Survey { ..lab([("a/x", "data/set/part")]), folders: Map() }
  survey.gaps["data/set"] = locked_branch
  expect listing(survey) == "data/set ~0 [], data/set ~0 [a]"
}
