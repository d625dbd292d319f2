// Surveys a small lab on a fake disk, locks a part of it, and surveys it again.
import file_details
import io
import system
import ./scan { Storage }
import ./support/disks { answer_birth, lab_disk, survey_lab }
import ./support/helpers { date }
import ./support/labs { Folder, Lab, Step }
import ./surveys { ByteCount, Survey }

with Fs, Disk, FileInfo, FileControl = lab_disk()

fn Survey.births(self) -> Map<Text, Int> {
  Map.of_pairs(@identities().filter_map((place, identity) => (place, try identity.birth)))
}

test "a survey has the birth of a project's folder if the disk does, and an estimate keeps it" {
  created: Int? = each(none, 0, 1_767_225_600_123_456_789)
  answer_birth(created)
  survey = survey_lab()
  expect survey.births().get("a") == if created == 0 { none } else { created }
  file_details.chmod("lab/a", each(0o000, 0o400))
  expect survey_lab(survey).births() == survey.births()
}

test "a project is known by its birth, though it has lost its marker and left a locked folder" {
  io.rename("lab/a", "lab/data/a")
  answer_birth(7)
  before = survey_lab()
  io.rename("lab/data/a", "lab/b")
  io.remove("lab/b/.grant")
  file_details.chmod("lab/data", 0)
  birth = each(7, 8)
  answer_birth(birth)
  after = survey_lab(before)
  expect after.births().keys() == [if birth == 7 { "b" } else { "data/a" }]
  expect after.projects.has("data/a") == (birth != 7)
}

test "a folder that can't be listed or searched is a gap, and a link into it still counts" {
  file_details.make_symlink("../data/set/one", "lab/a/x")
  before = survey_lab()
  file_details.chmod("lab/data/set", each(0o000, 0o100, 0o400))
  after = survey_lab(before)
  expect after.gaps.keys() == ["data/set"]
  expect Survey { ..after, gaps: Map() } == before
  expect survey_lab().links == before.links
}

test "a link that passes through another, in a locked folder, still ends where it did" {
  file_details.make_symlink("set", "lab/data/latest")
  target = each("../data/latest", "../data/latest/one")
  file_details.make_symlink(system.any_path(target), "lab/a/x")
  before = Survey { ..survey_lab(), root: each("/here/lab", "/a/snapshot") }
  file_details.chmod("lab/data", each(0o000, 0o100, 0o400))
  after = survey_lab(before)
  expect after.links == before.links
  expect survey_lab(after).links == before.links
}

test "a link through a home folder outside the storage still counts once that's locked" {
  io.make_folders("home")
  file_details.make_symlink("../lab", "home/lab")
  file_details.make_symlink("/here/home/lab/data/set", "lab/a/x")
  before = survey_lab()
  file_details.chmod("home", 0)
  expect survey_lab(before).links == Map.of_pairs([("a/x", "data/set")])
}

table Stop | path: Str {
  home     | "/here/home"
  desk     | "/here/home/desk"
  project  | "/here/lab/a"
  datasets | "/here/lab/data"
}

data Hop { stop: Stop, is_relative: Bool }
type Hops = List<Hop> where 1 <= it.size <= 5

test "locking any folder on a link's way doesn't change where it ends" (hops: Hops, locked: Stop) {
  io.make_folders("home/desk")
  var target = "/here/lab/data/set"
  for at, hop in hops + [Hop { stop: :project, is_relative: false }] {
    way_up = if hop.is_relative { "../".repeat(hop.stop.path.count("/")) } else { "" }
    link = "{hop.stop.path}/{at}"
    file_details.make_symlink(system.any_path(way_up + target), system.any_path(link))
    target = link
  }

  before = survey_lab()
  file_details.chmod(system.any_path(locked.path), 0)
  expect survey_lab(survey_lab(before)).links == before.links
}

test "a locked project keeps its link to a single file" {
  file_details.make_symlink("../data/set/one", "lab/a/x")
  before = survey_lab()
  file_details.chmod("lab/a", each(0o000, 0o400))
  expect Survey { ..survey_lab(before), gaps: Map() } == before
}

fn Survey.folder_sizes(self) -> Map<Text, ByteCount> {
  Map.of_pairs(@folders.map((place, folder) => (place, folder.bytes)))
}

test "a file that's moved out of a folder before it's locked counts once" {
  before = survey_lab()
  io.rename("lab/data/set/one", "lab/a/one")
  file_details.chmod("lab/data", 0)
  expect survey_lab(before).folder_sizes() == Map.of_pairs([("a", 512 + 8192), ("data/set", 4096)])
}

test "a file that's linked to and grows takes nothing from the locked files beside it" {
  var before = survey_lab()
  file_details.make_hard_link("lab/data/set/one", "lab/a/one")
  was_link_seen = each(false, true)
  if was_link_seen { before = survey_lab() }
  file_details.append("lab/a/one", "x".repeat(8192), 0o600)
  file_details.chmod("lab/data", 0)

  // With only its inode in common, it's taken for another file, and the old one's estimate stays.
  extra = if was_link_seen { 0 } else { 8192 }
  after = survey_lab(before)
  expect after.folders.get("data/set")?.bytes == 4096 + extra
  expect after.total_bytes() == 512 + 4096 + 16384 + extra
}

test "a locked project isn't taken to have moved just because another has its inode" {
  io.save("lab/data/.grant", "B 2026-01-01 2026-12-31")
  var before = survey_lab()
  before.projects["a"].identity = before.projects["data"].identity
  file_details.chmod("lab/a", 0)
  expect Survey { ..survey_lab(before), gaps: Map() } == before
}

test "a hidden file isn't taken for one with the same inode on another file system" {
  Fs.mount("lab/data/set")
  io.save("lab/a/f", "x")
  file_details.make_hard_link("lab/a/f", "backup")
  var before = survey_lab(crosses_mounts: true)

  // The fake disk never repeats an inode.
  before.folders["data/set"].files[0].inode = before.linked_files[0].inode
  file_details.chmod(each("lab/data", "lab/data/set"), 0)
  expect Survey { ..survey_lab(before, crosses_mounts: true), gaps: Map() } == before
}

data Sample { is_large: Bool, is_backed_up: Bool }

// Returns the new file's inode.
fn Sample.write(self, file: Path) -> Int {
  io.save(file, "x".repeat(if @is_large { 1024 } else { 512 }))
  inode = file_details.metadata_of(io.open(file)).inode
  if @is_backed_up { file_details.make_hard_link(file, "{file}.bak") }
  inode
}

test "an estimate is the same whatever inode numbers another file system uses" (
  twins: List<(Sample, Sample)>,
) {
  Fs.mount("lab/data")
  clashes = Map.of_pairs(List.filled_by(twins.size, at => {
    (hidden, readable) = twins[at]
    inode = readable.write("lab/a/{at}")
    if readable.is_backed_up { io.rename("lab/a/{at}.bak", "./{at}") }
    (hidden.write("lab/data/set/{at}"), inode)
  }))

  var before = survey_lab(crosses_mounts: true)
  before.renumber(inode => clashes.get(inode) else inode)
  file_details.chmod("lab/data", 0)
  expect Survey { ..survey_lab(before, crosses_mounts: true), gaps: Map() } == before
}

test "whatever a failing disk hides, an earlier survey makes up for it exactly" {
  file_details.make_symlink("../data/set/one", "lab/a/x")
  file_details.make_hard_link("lab/data/set/two", "lab/data/set/spare")
  io.save("lab/data/set/three", "x")
  whole = survey_lab()
  if each(false, true) { io.remove("lab/data/set/spare") }
  simulate(() => {
    survey = survey_lab(whole) catch _ { return }
    expect survey.total_bytes() == whole.total_bytes()
    expect survey.links == whole.links
  })
}

// The fake disk never uses an inode again, so a test changes those in the other survey.
fn Survey.renumber(edit self, new_inode: fn(Int) -> Int) {
  for edit file in @linked_files { file.inode = new_inode(file.inode) }
  for _, edit folder in @folders {
    for edit file in folder.files { file.inode = new_inode(file.inode) }
  }
}

fn inode_of(file: Path) -> Int { file_details.metadata_of(io.open(file)).inode }

test "a new file that gets a locked file's inode neither joins its estimate nor wipes it out" {
  if each(false, true) {
    file_details.make_hard_link("lab/data/set/one", "lab/data/spare")
  }

  var survey = survey_lab()
  bytes = each(512, 16384)
  io.save("lab/a/new", "x".repeat(bytes))
  file_details.make_hard_link("lab/a/new", "backup")
  (freed, reused) = (inode_of("lab/data/set/one"), inode_of("lab/a/new"))
  survey.renumber(inode => if inode == freed { reused } else { inode })
  file_details.chmod("lab/data", 0)
  for _ in 0..2 {
    survey = survey_lab(survey)
    expect survey.linked_files[0].names == ["a/new"]
    expect survey.total_bytes() == 512 + 12288 + bytes
  }
}

test "a hard-linked file counts once, whichever survey is of a copy" {
  io.make_folders("copy/a")
  io.make_folders("copy/data/set")
  io.copy_file("lab/a/.grant", "copy/a/.grant")
  for name in ["one", "two"] { io.copy_file("lab/data/set/{name}", "copy/data/set/{name}") }
  (first, second) = each(("copy", "lab"), ("lab", "copy"))
  for root in [first, second] {
    file_details.make_hard_link("./{root}/data/set/one", "./{root}/a/one")
  }

  var storage = Storage { root: system.any_path(first), snapshot_of: "lab" }
  var survey = scan.run(storage, date("2025-12-01"), none).survey
  storage.root = system.any_path(second)
  file_details.chmod("./{second}/data", 0)
  for _ in 0..2 {
    survey = scan.run(storage, date("2026-01-01"), survey).survey
    expect survey.total_bytes() == 512 + 12288
    expect survey.linked_files.map(file => file.names.join(" ")) == ["a/one data/set/one"]
  }
}

fn Survey.linked_sizes(self) -> Map<List<Text>, ByteCount> {
  Map.of(@linked_files, file => (file.names.sorted(), file.bytes))
}

test "an unchanged lab is estimated exactly, though other files have the inodes that it had" (
  steps: List<Step>,
  locked: Folder,
) {
  set_time_limit(120s)
  var lab = Lab([])
  for step in steps { lab.apply(step) }
  actual = survey_lab()
  var sizes = Map.of(actual.linked_files, file => (file.inode, ByteCount.of(file.bytes)))
  for _, folder in actual.folders {
    for file in folder.files { sizes[file.inode] = file.bytes }
  }

  file_details.chmod(system.any_path(locked.path), 0)
  for shift in [-2, -1, 1, 2] {
    // A file with the same size as well would be taken for the same file.
    var survey = copy actual
    survey.renumber(inode => if sizes.get(inode + shift) == sizes.get(inode) {
      -inode
    } else {
      inode + shift
    })

    for _ in 0..2 {
      survey = survey_lab(survey)
      expect survey.total_bytes() == actual.total_bytes()
      expect survey.folder_sizes() == actual.folder_sizes()
      expect survey.linked_sizes() == actual.linked_sizes()
    }
  }
}

test "a locked project's link follows a link that's left at a renamed folder's old name" {
  file_details.make_symlink("../data/set", "lab/a/x")
  before = survey_lab()
  io.rename("lab/data", "lab/datasets")
  file_details.make_symlink("datasets", "lab/data")
  file_details.chmod("lab/a", 0)
  expect survey_lab(before).links["a/x"] == "datasets/set"
}

table Piece | path: Str {
  datasets  | "/here/lab/data"
  dataset   | "/here/lab/data/set"
  file      | "/here/lab/data/set/one"
}

// A piece is moved, and a link to it is put either where it last was or at its first path.
data Relocation { piece: Piece, links_first_path: Bool, goes_outside: Bool }
type Relocations = List<Relocation> where 1 <= it.size <= 5

fn Relocation.carry_out(self, number: Int) {
  from = io.real_path(system.any_path(@piece.path))
  var to = system.any_path("/here/lab/moved-{number}")
  io.rename(system.any_path(from), to)
  if @goes_outside {
    file_details.make_symlink(to, "/here/detour-{number}")
    to = system.any_path("/here/detour-{number}")
  }

  link = system.any_path(if @links_first_path { @piece.path } else { from })
  io.remove(link)
  file_details.make_symlink(to, link)
}

test "however a dataset is rearranged behind links, a locked project's link ends where it really does" (
  target: Piece,
  relocations: Relocations,
  is_listable: Bool,
) {
  file_details.make_symlink(system.any_path(target.path), "lab/a/x")
  file_details.make_symlink("a/x", "lab/shortcut")
  var survey = survey_lab()
  for number, relocation in relocations {
    relocation.carry_out(number)
    actual = survey_lab()
    file_details.chmod("lab/a", if is_listable { 0o400 } else { 0 })
    survey = survey_lab(survey)
    file_details.chmod("lab/a", 0o700)
    expect survey.links == actual.links
    expect survey.folders == actual.folders and survey.linked_files == actual.linked_files
  }
}
