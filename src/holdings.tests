import ./helpers { date }
import ./markers { Marker }

// Two projects, and a dataset with a folder inside it.
fn lab(links: [(Text, Text)]) -> Survey {
  Survey {
    date: date("2026-01-01"),
    root: "/lab",
    markers: Map.of_pairs([("a", Marker {}), ("b", Marker {})]),
    links: Map.of_pairs(links),
    folders: Map.of_pairs([("data/set", 100), ("data/set/part", 20)]),
  }
}

fn listing(survey: Survey) -> Text {
  of(survey)
    .map(held => "{held.place} {held.bytes} [{held.users.keys().sorted().join(" ")}]")
    .join(", ")
}

test "data that nobody links to has no users" { expect listing(lab([])) == "data/set 120 []" }

test "a link to part of a dataset shares only that part" {
  expect listing(lab([("a/x", "data/set"), ("b/x", "data/set/part")]))
    == "data/set 100 [a], data/set/part 20 [a b]"
}

test "more links to a dataset, or into it, change nothing" {
  links: List<(Text, Text)> = [("a/x", "data/set"), ("b/x", "data/set")]
  expect listing(lab(links)) == "data/set 120 [a b]"
  expect listing(lab(links + [("a/deep/y", each("data/set", "data/set/part"))]))
    == "data/set 120 [a b]"
}

test "links are followed through a folder of links, even in a circle" {
  expect listing(lab([("a/x", "index"), ("index/y", "data/set"), ("data/set/z", "index")]))
    == "data/set 120 [a]"
}

test "a shortcut to a folder above claims nothing" {
  expect listing(lab([("a/up", ".")])) == "data/set 120 []"
}

test "the nearest marker decides whose branch it is, and others may link to it" {
  var survey = lab([("b/x", "a")])
  survey.markers["."] = Marker {}
  survey.markers["a/inner"] = Marker {}
  survey.folders["a"] = 1
  survey.folders["a/inner/raw"] = 2
  expect listing(survey) == "data/set 120 [.], a 1 [a b], a/inner/raw 2 [a/inner]"
}

test "a file with several names counts once, for each project that reaches one" {
  var survey = lab([("b/x", "data/set/f")])
  survey.linked_files.push(LinkedFile { inode: 1, names: ["a/f", "a/g", "data/set/f"], bytes: 7 })
  expect listing(survey) == "data/set 120 [], data/set 7 [a b]"
}
