// What a survey found on one day. Who uses the data is worked out later, from these facts.
import system { FsError }
import time { Date }
import ./markers { Marker }
import ./places

pub type ByteCount = Int where it >= 0

pub data FileId { device: Int, inode: Int }

// A file that's counted in its folder's size. Early versions didn't save its own.
pub data PlainFile { inode: Int, bytes: ByteCount? }

// The plain files directly in a folder. Early versions only saved their total.
pub data Folder { bytes: ByteCount, files: List<PlainFile> = [] }

// A file that has hard links, or that a symbolic link leads to, and so may have other users than
// the rest of its folder.
pub data LinkedFile {
  inode: Int,
  names: List<Text>,
  bytes: ByteCount,
  link_count: Int = 1,  // how many names it has, including any that weren't seen
} where names.size > 0

// What a folder is known by after it's moved. `birth` is when it was made, in ns, if the disk says.
pub data Identity { inode: Int, birth: Int? = none }

// A folder with a marker. Early versions only saved the marker.
pub data Project {
  marker: Marker,
  read_on: Date? = none,  // when this survey or another read the marker, if any could
  identity: Identity? = none,
}

// A folder that couldn't be read: either its whole branch, or just some of the files directly in
// it.
pub data Gap { is_whole_branch: Bool, reason: Text }

// The names of files, the keys of the maps and the targets of links are places.
pub data Survey {
  date: Date,
  root: Text,  // the full path of the folder that was surveyed
  projects: Map<Text, Project> = Map(),
  former_projects: Map<Text, Identity> = Map(),  // found by their births, with no marker
  links: Map<Text, Text> = Map(),                // where each symbolic link ends up
  folders: Map<Text, Folder> = Map(),
  linked_files: List<LinkedFile> = [],
  gaps: Map<Text, Gap> = Map(),
  devices: Map<Text, Int> = Map(),  // by the folder where each file system starts
  // The text of each link outside the storage that one inside has led to, by full path.
  outside_links: Map<Text, Text> = Map(),
  // Where an estimated link ended when it was last read, if that now leads somewhere else.
  old_targets: Map<Text, Text> = Map(),
}

pub spec fn Survey.all_bytes(self) -> Int {
  @folders.values().sum(folder => folder.bytes) + @linked_files.sum(file => file.bytes)
}

pub fn Survey.total_bytes(self) -> i128 {
  claim result == @all_bytes()

  var total = i128(0)
  for _, folder in @folders { total += folder.bytes }
  for file in @linked_files { total += file.bytes }
  total
}

// A folder's files couldn't be read if it's a gap itself, or is in a branch that's one.
pub spec fn Survey.is_in_gap(self, folder: Str) -> Bool {
  places.first_match(
    folder,
    at => @gaps.get(at) is some(gap) and (gap.is_whole_branch or at == folder),
  ) is not none
}

// Returns the place of the gap that hides this folder's files, if one does.
pub fn Survey.gap_over(self, folder: Str) -> Str? {
  claim (result is not none) == @is_in_gap(folder)

  nearest_gap(@gaps, folder)
}

fn nearest_gap(gaps: Map<Text, Gap>, folder: Str) -> Str? {
  places.nearest(folder, at => gaps.get(at) is some(gap) and (gap.is_whole_branch or at == folder))
}

pub fn Survey.hides_file(self, name: Str) -> Bool { @gap_over(places.parent(name)) is not none }

// Returns the gaps in which `other` has any data.
pub fn Survey.gaps_known_to(self, other: Survey) -> Set<Text> {
  names = other.linked_files.flat_map(file => file.names)
  folders = other.folders.keys() + names.map(name => copy places.parent(name))
  Set.of(folders.filter_map(folder => copy try @gap_over(folder)))
}

// Returns the gaps in which no bytes were measured or estimated.
pub fn Survey.gaps_of_unknown_size(self) -> List<Text> {
  var unknown = @gaps
  for place, folder in @folders {
    if folder.bytes > 0 { remove_gaps_over(edit unknown, place) }
  }

  for file in @linked_files {
    if file.bytes == 0 { continue }
    for name in file.names { remove_gaps_over(edit unknown, places.parent(name)) }
  }

  unknown.keys()
}

fn remove_gaps_over(edit gaps: Map<Text, Gap>, folder: Str) {
  while not gaps.is_empty() and nearest_gap(gaps, folder) is some(place) {
    _ = gaps.swap_remove(copy place)
  }
}

// An estimated link is always followed from here, since the links on its way may change again.
pub fn Survey.target_as_read(self, link: Str) -> Text? {
  @old_targets.get(link) else @links.get(link)
}

// Returns the candidates that are folders which were read, and have anything in them.
pub fn Survey.readable_folders_among(self, candidates: [Text]) -> Set<Text> {
  if candidates.is_empty() { return Set() }
  names = @links.keys() + @linked_files.flat_map(file => file.names)
  var found = Set<Text>()
  for folder in @folders.keys() + @gaps.keys() + names.map(name => copy places.parent(name)) {
    var at = folder[..]
    while found.add(at) { at = places.parent(at) }
  }

  Set.of(candidates.filter(place => found.has(place) and @gap_over(place) is none))
}

// Returns the candidates that are symbolic links, or names of files that are listed one by one.
pub fn Survey.non_folders_among(self, candidates: Set<Text>) -> Set<Text> {
  var found = Set.of(candidates.keys().filter(place => @links.has(place)))
  for file in @linked_files {
    found.extend(file.names.filter(name => candidates.has(name)))
  }

  found
}

pub fn Survey.add_file(edit self, place: Str, inode: Int, bytes: ByteCount) {
  edit folder = @folders.get_or_insert(place, Folder { bytes: 0 })
  folder.bytes += bytes
  folder.files.push(PlainFile { inode, bytes })
}

// Returns the names of each file that's the marker of several folders.
pub fn Survey.shared_markers(self) -> List<List<Text>> {
  @linked_files.filter_map(file => {
    names = file.names.filter(name => name.split('/').last() == markers.file_name)
    if names.size > 1 { names.sorted() } else { none }
  })
}

// A survey that lists no devices is all on one.
pub fn Survey.device_of(self, folder: Str) -> Int {
  places.nearest(folder, at => @devices.has(at)).map(start => @devices[start]) else 0
}

// This is for another survey's files too, since device numbers can change when the machine
// restarts.
pub fn Survey.file_id(self, folder: Str, inode: Int) -> FileId {
  FileId { device: @device_of(folder), inode }
}

pub fn Survey.linked_id(self, file: LinkedFile) -> FileId {
  @file_id(places.parent(file.names[0]), file.inode)
}

// Device numbers can change when the machine restarts, so a file system is known by the folder
// where it starts. Its number only counts if that folder has been moved.
pub fn Survey.is_same_file_system(self, folder: Str, other: Survey, other_folder: Str) -> Bool {
  start = places.nearest(folder, at => @devices.has(at)) else places.top
  other_start = places.nearest(other_folder, at => other.devices.has(at)) else places.top
  if start == other_start { return true }
  is_moved = not @devices.has(other_start) and not other.devices.has(start)
  is_moved and @device_of(folder) == other.device_of(other_folder)
}

// If `project` has no identity, its folder keeps the one that it had.
pub fn Survey.set_project(edit self, place: Str, take project: Project) {
  if project.identity is none { project.identity = @identity_of(place) }
  _ = @former_projects.swap_remove(place)
  @projects[place] = project
}

pub fn Survey.identity_of(self, place: Str) -> Identity? {
  @projects.get(place)?.identity else @former_projects.get(place)
}

// Returns the identities of the folders that have markers, or once had.
pub fn Survey.identities(self) -> Map<Text, Identity> {
  var all = @former_projects
  for place, project in @projects {
    if project.identity is some(identity) { all[place] = identity }
  }

  all
}

pub fn Survey.births_by_inode(self) -> Map<Int, List<Int>> {
  var births = Map<Int, List<Int>>()
  for _, identity in @identities() {
    if identity.birth is some(birth) { births.get_or_insert(identity.inode, []).push(birth) }
  }

  births
}

// This tells a moved folder from a new one with the same inode. It's none if a survey doesn't know.
pub fn Survey.has_same_birth(self, folder: Str, other: Survey, other_folder: Str) -> Bool? {
  (try @identity_of(folder)?.birth) == (try other.identity_of(other_folder)?.birth)
}

// Returns the day on which a marker was read. Early versions didn't save that, and their markers in
// locked folders are copies of unknown age.
pub fn Survey.marker_date(self, project: Str) -> Date {
  if @projects.get(project)?.read_on is some(date) { return date }
  is_locked = @gap_over(project) is some(place) and @gaps[place].reason == "{FsError.denied}"
  if is_locked { Date { year: 0, month: 1, day: 1 } } else { @date }
}

// Whether a project's marker is this survey's own reading, and not a copy from another.
pub fn Survey.has_read(self, project: Str) -> Bool {
  claim if @projects.get(project)?.read_on is some(date) {
    result == (date == @date)
  } else {
    result or @is_in_gap(project)
  }

  @marker_date(project) == @date
}

// Leaves out the projects, links and files in these branches. The gaps and devices stay, since they
// describe the disk and not what's on it.
pub fn Survey.without(take self, branches: Set<Text>) -> Survey {
  if branches.is_empty() { return self }
  @projects.retain((folder, _) => is_outside(folder, branches))
  @former_projects.retain((folder, _) => is_outside(folder, branches))
  @links.retain((link, _) => is_outside(link, branches))
  @old_targets.retain((link, _) => is_outside(link, branches))
  @folders.retain((folder, _) => is_outside(folder, branches))
  @linked_files = @linked_files.filter_map(file => {
    names = file.names.filter(name => is_outside(name, branches))
    if names.is_empty() { none } else { LinkedFile { ..file, names } }
  })

  self
}

fn is_outside(place: Str, branches: Set<Text>) -> Bool {
  places.nearest(place, at => branches.has(at)) is none
}

// Leaves out the files and links, so that a bill can hold many surveys at once.
pub fn Survey.outline(take self) -> Survey {
  claim result.date == old @date and identical(result.projects, old @projects)
  claim identical(result.gaps, old @gaps)

  Survey {
    ..self,
    links: Map(),
    folders: Map(),
    linked_files: [],
    outside_links: Map(),
    old_targets: Map(),
  }
}
