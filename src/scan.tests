import ./support/disks { lab_disk, survey_lab }
import ./support/helpers { date }
import ./support/labs { Change, Lab }

with Fs, Disk, FileInfo, FileControl = lab_disk()

test "a survey has each marker, and the space in each folder" {
  survey = survey_lab()
  expect survey.root == "/here/lab"
  expect survey.projects.keys() == ["a"]
  expect survey.projects["a"].marker == markers.parse("A 2026-01-01 2026-12-31")
  expect survey.projects["a"].read_on == survey.date
  expect survey.folders.get("data/set")?.bytes == 12288
  expect survey.gaps.is_empty()
}

test "a link is followed however it's spelled, even out of the storage and back" {
  file_details.make_symlink("lab/data", "shortcut")
  target = each("../data/set", "/here/lab/data//set/", "./../../shortcut/../data/set")
  file_details.make_symlink(system.any_path(target), "lab/a/x")
  expect survey_lab().links == Map.of_pairs([("a/x", "data/set")])
}

test "a link to nothing, to itself or out of the storage is left out" {
  file_details.make_symlink(system.any_path(each("gone", "x", "/tmp", ".grant/x")), "lab/a/x")
  expect survey_lab().links.is_empty() and survey_lab().gaps.is_empty()
}

test "a link that treats a file as a folder is left out" {
  target = each("../data/set/one/", "../data/set/one/.", "../data/set/one/..")
  file_details.make_symlink(system.any_path(target), "lab/a/x")
  expect survey_lab().links.is_empty()
}

table Part | text: Str {
  up       | ".."
  here     | "."
  empty    | ""
  folder   | "set"
  file     | "one"
  link     | "x"
}

type Parts = List<Part> where 1 <= it.size <= 4

test "a link ends just where the system says that it does" (targets: List<Parts>) {
  file_details.make_symlink("set/one", "lab/data/x")
  file_details.make_symlink("/here/lab/data", "lab/data/set/x")
  for at, parts in targets {
    target = "../data/set/{parts.map(part => part.text).join("/")}"
    file_details.make_symlink(system.any_path(target), "lab/a/{at}")
  }

  links = survey_lab().links
  for at in 0..targets.size {
    end = io.real_path(system.any_path("lab/a/{at}")) catch io.Error {
      reason: :missing | :not_folder,
      ..,
    } {
      "/nowhere"
    }

    expect links.get("a/{at}") == places.below("/here/lab", end)
  }
}

test "linked files are listed apart from their folders, once each" {
  file_details.make_symlink("../data/set/one", "lab/a/x")
  file_details.make_hard_link("lab/data/set/two", "lab/a/y")
  survey = survey_lab()
  expect not survey.folders.has("data/set")
  expect survey.linked_files.map(file => "{file.names.join(" ")} {file.bytes}")
    == ["a/y data/set/two 4096", "data/set/one 8192"]
}

test "a marker that can't be read, is too large or isn't a file is faulty" {
  file_details.chmod("lab/a/.grant", 0)
  file_details.make_symlink("../a/.grant", "lab/data/.grant")
  io.save("lab/.grant", "\n".repeat(max_marker_bytes + 1))
  survey = survey_lab()
  expect survey.projects.size == 3
    and survey.projects.all((_, project) => project.marker.fault is not none)
}

test "another file system is only entered on request" {
  Fs.folders["lab/scratch"] = true
  Fs.mount("lab/scratch")
  io.save("lab/scratch/file", "x")
  crosses_mounts = each(false, true)
  scan = run(Storage { root: "lab", crosses_mounts }, date("2026-01-01"), none)
  expect scan.survey.folders.has("scratch") == crosses_mounts
  expect scan.skipped_mounts.has("scratch") != crosses_mounts
}

test "a folder that's met twice is a link to where it was first met" {
  var scan = Scan { survey: Survey { date: date("2026-01-01"), root: "/lab" }, only_device: 1 }
  scan.survey.links["b/x"] = "data/set/part"
  expect scan.meet_folder("a/mounted", FileId { device: 1, inode: 7 }) is :enter
  expect scan.meet_folder("data/set", FileId { device: 1, inode: 7 }) is :skip
  scan.link_aliases()
  expect scan.survey.links == Map.of_pairs([("b/x", "a/mounted/part"), ("data/set", "a/mounted")])
}

test "a link through a bind mount of the whole storage ends at its dataset" {
  var scan = Scan { survey: Survey { date: date("2026-01-01"), root: "/lab" }, only_device: 1 }
  scan.survey.links["b/x"] = "b/lab/data/set"
  for place in [".", "b/lab"] { _ = scan.meet_folder(place, FileId { device: 1, inode: 2 }) }
  scan.link_aliases()
  expect scan.survey.links["b/x"] == "data/set"
}

type Name = c | d
type Names = List<Name> where it.size <= 3

fn place_with(names: [Name]) -> Text {
  if names.is_empty() { "." } else { names.map(name => name.name).join("/") }
}

test "a place is spelled one way, whichever mount a link reaches it by" (
  mounted: Names,
  rest: Names,
) {
  var scan = Scan { survey: Survey { date: date("2026-01-01"), root: "/lab" }, only_device: 1 }
  scan.aliases["mount"] = place_with(mounted)
  scan.survey.links["x"] = "mount" + rest.map(name => "/{name.name}").join("")
  scan.link_aliases()
  expect scan.survey.links["x"] == place_with(mounted + rest)
}

test "a removed entry leaves no gap, and one bad file doesn't narrow a branch's gap" {
  var scan = Scan { survey: Survey { date: date("2026-01-01"), root: "/lab" }, only_device: none }
  scan.add_gap("gone", :missing, is_whole_branch: true)
  for is_whole_branch in each([true, false], [false, true]) {
    scan.add_gap("data", :denied, is_whole_branch)
  }

  expect scan.survey.gaps.keys() == ["data"]
  expect scan.survey.gap_over("data/set") == "data"
}

test "files on two file systems aren't taken for one that has two names" {
  var scan = Scan { survey: Survey { date: date("2026-01-01"), root: "/lab" }, only_device: none }
  file = file_details.metadata_of(io.Folder.open_to_read("lab"))
  scan.add_linked_file("a/f", file, 1)
  scan.add_linked_file("scratch/f", Metadata { ..file, device: file.device + 1 }, 2)
  expect scan.survey.total_bytes() == 3
}

fn survey_during(change: fn()) -> Survey {
  var scan = Scan {
    survey: Survey { date: date("2026-01-01"), root: "/here/lab" },
    only_device: none,
  }

  scan.walk("lab", (edit state, entry, place) => state.explore(entry, place, none))
  change()
  scan.walk("lab", (edit state, entry, place) => state.measure(entry, place, Set()))
  scan.survey
}

test "a project that's renamed during a survey keeps its data" {
  survey = survey_during(() => io.rename("lab/a", "lab/b"))
  expect survey.folders.has("b") and survey.projects.has("b")
  expect survey.identities()["b"] == survey.identities()["a"]
}

test "whatever changes during a survey, it has the marker of each project that it measures" (
  projects: List<labs.Project>,
  changes: List<Change>,
) {
  var lab = Lab(projects)
  survey = survey_during(() => for change in changes { lab.change(change) })
  expect lab.markers.all((folder, _) => survey.projects.has(folder.trim_prefix("/here/lab/")))
}

test "whatever a failing disk hides is in a gap" {
  file_details.make_symlink("../data/set", "lab/a/x")
  whole = survey_lab()
  simulate(() => {
    survey = survey_lab() catch _ { return }  // The top couldn't be opened, so nothing is saved.
    for place, folder in whole.folders {
      expect survey.folders.get(place) == folder or survey.gap_over(place) is not none
    }

    expect survey.links == whole.links or survey.hides_file("a/x")
  })
}
