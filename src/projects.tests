import ./bills { Bill }
import ./support/example_lab { charges, lab_on, nih_until }
import ./support/helpers { add_project, january, set_size, survey_of }

const nih = "NIH 2025-07-01 2026-12-31"
const doe = "DOE 2027-01-01 2027-12-31"

// Each folder is given as its place, its marker and its inode.
fn seen(day: Int, folders: [(Str, Str, Int)]) -> Survey {
  var survey = survey_of("2026-01-{day.zero_pad(2)}", folders)
  for (place, _, inode) in folders { survey.projects[place].identity = surveys.Identity { inode } }
  survey
}

// Returns the places of each project, in the order of the surveys.
fn paths(surveys: [Survey]) -> Text {
  var found = Map<ProjectId, List<Text>>()
  for roster in identify(surveys) {
    for place, project in roster.ids { found.get_or_insert(project, []).push(place) }
  }

  found.values().map(visited => visited.join(" ")).join(", ")
}

test "a move keeps the inode, and a line's grant and first day" {
  (marker, inode, expected) = each(
    ("NIH 2025-07-01 2026-01-05", 1, "a b"),
    ("NIH 2025-07-01 2026-12-31", 2, "a, b"),
    ("NIH 2025-07-02 2026-12-31", 1, "a, b"),
    ("NSF 2025-07-01 2026-12-31", 1, "a, b"),
  )
  expect paths([seen(1, [("a", nih, 1)]), seen(2, [("b", marker, inode)])]) == expected
}

test "the line has to be in the last sound marker" {
  (first, last) = (seen(1, [("a", nih, 1)]), seen(3, [("b", nih, 1)]))
  expect paths([first, seen(2, [("a", doe, 1)]), last]) == "a a, b"
  expect paths([first, seen(2, [("a", "faulty", 1)]), last]) == "a a b"
  expect paths([first, seen(2, [("b", "faulty", 1)]), last]) == "a b b"
  expect paths([first, seen(2, []), last]) == "a b"
}

test "a move stays on its file system, whatever number that has after a restart" {
  cases: List<(List<(Text, Int)>, List<(Text, Int)>, Text)> = [
    ([(".", 1)], [(".", 2)], "a b"),
    ([(".", 1)], [(".", 1), ("b", 2)], "a, b"),
    ([(".", 1), ("b", 2)], [(".", 2), ("b", 1)], "a, b"),
    ([(".", 1), ("a", 2)], [(".", 1), ("b", 2)], "a b"),
    ([(".", 1), ("a", 2)], [(".", 1), ("b", 3)], "a, b"),
  ]
  for (before, after, expected) in cases {
    expect paths([
      Survey { ..seen(1, [("a", nih, 1)]), devices: Map.of_pairs(before) },
      Survey { ..seen(2, [("b", nih, 1)]), devices: Map.of_pairs(after) },
    ]) == expected
  }
}

test "a snapshot with other inodes has the same projects, even between two moves" {
  snapshot = seen(2, [(each("a", "b"), nih, 9)])
  expect not paths([seen(1, [("a", nih, 1)]), snapshot, seen(3, [("b", nih, 1)])]).contains(",")
}

test "a path that a move frees or takes doesn't make two projects one" {
  first = seen(1, [("a", nih, 1)])
  expect paths([first, seen(2, [("a", nih, 2), ("b", nih, 1)])]) == "a b, a"
  expect paths([first, seen(2, [("b", nih, 1)]), seen(3, [("a", nih, 2)])]) == "a b, a"
  expect paths([first, seen(2, [("b", nih, 2)]), seen(3, [("a", nih, 2)])]) == "a, b a"
}

fn born(take survey: Survey, birth: Int) -> Survey {
  for _, edit project in survey.projects {
    if edit project.identity is some(identity) { identity.birth = birth }
  }

  survey
}

test "if both surveys know when a folder was made, its marker doesn't matter" {
  (first, second) = (seen(1, [("a", nih, 1)]), seen(2, [("b", each(nih, doe, "faulty"), 1)]))
  expect paths([born(first, 7), born(second, 7)]) == "a b"
  expect paths([born(first, 7), born(second, 8)]) == "a, b"
  expect paths([first, born(second, 8)]) == paths([first, second])
}

test "an older survey doesn't overrule two that can tell" {
  (first, second) = (seen(1, [("a", nih, 1)]), born(seen(2, [("a", nih, 1)]), 7))
  expect paths([first, second, born(seen(3, [("b", nih, 1)]), 8)]) == "a a, b"
}

test "a grant that's cut short stops paying, though its project was moved" {
  before = lab_on("2025-12-31", nih_until("12-31"))
  expect charges([before, lab_on("2026-01-31", nih_until("01-05"), "done/mice")])
    == "Grant NIH: 250.00; Grant NSF: 1,550.00; Unclaimed: 1,300.00"
}

test "a renewal follows a project through two moves, and its lines have each survey's path" {
  surveys = [
    lab_on("2025-12-31", nih_until("01-05")),
    lab_on("2026-01-31", nih_until("01-05"), "mice2"),
    lab_on("2026-02-28", nih_until("12-31"), "mice3"),
  ]
  expect charges(surveys) == "Grant NIH: 1,550.00; Grant NSF: 1,550.00; Unclaimed: 0.00"
  uses = Bill(3100.00, january(surveys)).lines_of("NIH").map(line => line.use)
  expect Set.of(
    uses.map(
      use => "{use.share.project else ""} {use.days[0].day}-{use.days[use.days.size - 1].day}"
    )
  ).keys() == ["mice 1-15", "mice2 31-31", "mice2 16-30"]
}

test "a new project that has a deleted one's inode and grant doesn't change that one's dates" {
  before = lab_on("2025-12-31", nih_until("12-31"))
  expect charges([before, lab_on("2026-01-31", "NIH 2026-01-21 2026-12-31", "rats")])
    == "Grant NIH: 1,300.00; Grant NSF: 1,550.00; Unclaimed: 250.00"
}

test "a project is followed when it's moved to a link's place, or into a new project there" {
  mice = each("rats", "rats/mice")
  var before = lab_on("2026-01-31", nih_until("01-05"))
  before.links["rats"] = "flies"
  set_size(edit before, "mice/pilot", 10_000_000)
  var after = lab_on("2026-06-30", nih_until("12-31"), mice)
  if mice != "rats" {
    add_project(edit after, "rats", "NEW 2026-01-01 2026-12-31", 50)
  }

  add_project(edit after, "{mice}/pilot", "DOE 2026-01-01 2026-12-31", 60)
  expect charges([before, after])
    == "Grant DOE: 1,550.00; Grant NIH: 775.00; Grant NSF: 775.00; Unclaimed: 0.00"
}
