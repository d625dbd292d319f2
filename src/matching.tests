import ./estimates { fill_gaps }
import ./places
import ./support/dataset_lab { lab, listing }
import ./support/helpers { locked_branch, locked_files, set_size, survey_of }

fn with_data_locked() -> Survey {
  var survey = survey_of("2026-01-01", [])
  survey.gaps["data"] = locked_branch
  survey
}

// Adds a file that has two names, whether or not both were found.
fn Survey.add_linked(edit self, inode: Int, names: List<Text>, bytes: ByteCount) {
  @linked_files.push(LinkedFile { inode, names, bytes, link_count: 2 })
}

// What a readable file has in common with one in the estimate. A plain file's name wasn't saved.
data Likeness { has_inode: Bool, has_size: Bool, name: OldName }
type OldName = same | other | unsaved

test "a file with a hidden name is one of the estimate's just when two of three things match" (
  files: List<Likeness>,
) {
  var known = survey_of("2025-12-01", []), survey = with_data_locked()
  for at, file in files {
    (inode, bytes) = (2 * at, 2 * at + 1)
    match file.name {
      :same => known.add_linked(inode, ["a/{at}", "data/{at}/f"], bytes)
      :other => known.add_linked(inode, ["b/{at}", "data/{at}/f"], bytes)
      :unsaved => known.add_file("data/{at}", inode, bytes)
    }

    survey.add_linked(
      if file.has_inode { inode } else { inode + 1 },
      ["a/{at}"],
      if file.has_size { bytes } else { bytes + 1 },
    )
  }

  var total = survey.total_bytes()
  fill_gaps(edit survey, known)
  for at, file in files {
    is_same = [file.has_inode, file.has_size, file.name is :same].count(matches => matches) >= 2
    folders = survey.linked_files[at].names.map(name => places.parent(name)).join(" ")
    expect folders == if is_same { "a data/{at}" } else { "a" }
    if not is_same { total += 2 * at + 1 }
  }

  expect survey.total_bytes() == total
}

type Number = Int where 0 <= it <= 5

test "files of one size keep their hidden names, though they take each other's inodes or names" (
  drawn: List<Number>,
  is_copy: Bool,
) {
  var known = survey_of("2025-12-01", []), survey = with_data_locked()
  if is_copy { known.root = "/snapshot" }
  numbers = Set.of(drawn).keys()
  for at, number in numbers {
    known.add_linked(at, ["a/{at}", "data/{at}"], 8)
    if is_copy {
      survey.add_linked(number, ["a/{at}"], 8)
    } else {
      survey.add_linked(at, ["a/{number}"], 8)
    }
  }

  fill_gaps(edit survey, known)
  expect survey.linked_files.map(file => file.names[1..].join(" "))
    == List.filled_by(numbers.size, at => "data/{at}")
}

test "a new file that's read despite a gap doesn't take the estimate of one that had its inode" {
  var known = survey_of("2025-12-01", []), survey = with_data_locked()
  known.add_linked(1, ["data/set/f"], 800)
  survey.add_file("data", 1, 8)
  fill_gaps(edit survey, known)
  expect survey.total_bytes() == 808
}

test "a file whose names were all seen isn't taken for a hidden one that had its inode" {
  var earlier = lab([])
  earlier.folders["data/set"].files = [surveys.PlainFile { inode: 1, bytes: none }]
  var survey = Survey { ..lab([]), folders: Map() }
  survey.linked_files = [LinkedFile { inode: 1, names: ["a/f", "a/g"], bytes: 8, link_count: 2 }]
  survey.gaps["data"] = locked_branch
  fill_gaps(edit survey, earlier)
  expect listing(survey) == "data ~120 [], a 8 [a]"
}

test "a file that was read despite a gap isn't estimated too, though it has since lost a name" {
  var earlier = Survey { ..lab([]), folders: Map() }, survey = copy earlier
  earlier.linked_files = [LinkedFile { inode: 1, names: ["a/f", "data/f"], bytes: 8 }]
  set_size(edit earlier, "data", 3)
  survey.add_file("data", 1, 8)
  survey.gaps["data"] = each(locked_files, locked_branch)
  fill_gaps(edit survey, earlier)
  expect listing(survey) == "data ~11 []"
}
