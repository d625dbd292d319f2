// What a survey found on one day. Who uses the data is worked out later, from these facts.
import json { Json }
import system { FsError }
import time { Date }
import ./markers { Marker }
import ./places

pub type ByteCount = Int where it >= 0

pub data FileId { device: Int, inode: Int }

// A file that's counted in its folder's size. Early versions didn't save its own.
pub data PlainFile { inode: Int, bytes: ByteCount? }

// A file that has hard links, or that a symbolic link leads to, and so may have other users than
// the rest of its folder.
pub data LinkedFile {
  inode: Int,
  names: List<Text>,
  bytes: ByteCount,
  link_count: Int = 1,  // how many names it has, including any that weren't seen
} where names.size > 0

// A folder that couldn't be read: either its whole branch, or just some of the files directly in
// it.
pub data Gap { is_whole_branch: Bool, reason: Text }

// The names of files, the keys of the maps and the targets of links are all places.
pub data Survey {
  date: Date,
  root: Text,                                  // the full path of the folder that was surveyed
  markers: Map<Text, Marker> = Map(),          // by the folder that each is in
  read_on: Map<Text, Date> = Map(),            // when this survey or another read each marker
  links: Map<Text, Text> = Map(),              // where each symbolic link ends up
  folders: Map<Text, ByteCount> = Map(),       // the plain files directly in each
  inodes: Map<Text, List<Int>> = Map(),        // those same files, in case they turn up elsewhere
  sizes: Map<Text, List<ByteCount?>> = Map(),  // in the same order as `inodes`
  linked_files: List<LinkedFile> = [],
  gaps: Map<Text, Gap> = Map(),
  devices: Map<Text, Int> = Map(),         // by the folder where each file system starts
  project_inodes: Map<Text, Int> = Map(),  // of the folders that have markers
  // The text of each link outside the storage that one inside has led to, by its full path.
  outside_links: Map<Text, Text> = Map(),
}

pub Survey is Json { is_saved = true }

pub spec fn Survey.all_bytes(self) -> Int {
  @folders.values().sum() + @linked_files.sum(file => file.bytes)
}

pub fn Survey.total_bytes(self) -> i128 {
  claim result == @all_bytes()

  var total = i128(0)
  for _, bytes in @folders { total += bytes }
  for file in @linked_files { total += file.bytes }
  total
}

// A folder's files couldn't be read if it's a gap itself, or is in a branch that's one.
pub spec fn Survey.is_in_gap(self, folder: Str) -> Bool {
  places.first_match(
    folder,
    at => @gaps.get(at) is some(gap) and (gap.is_whole_branch or at == folder),
  ) is not none
}

// Returns the place of the gap that hides this folder's files, if one does.
pub fn Survey.gap_over(self, folder: Str) -> Str? {
  claim (result is not none) == @is_in_gap(folder)

  places.nearest(folder, at => @gaps.get(at) is some(gap) and (gap.is_whole_branch or at == folder))
}

pub fn Survey.hides_file(self, name: Str) -> Bool { @gap_over(places.parent(name)) is not none }

pub fn Survey.add_file(edit self, folder: Str, inode: Int, bytes: ByteCount) {
  @folders.get_or_insert(folder, 0) += bytes
  @inodes.get_or_insert(folder, []).push(inode)
  @sizes.get_or_insert(folder, []).push(bytes)
}

fn Survey.files_in(self, folder: Str) -> List<PlainFile> {
  inodes = @inodes.get(folder) else return []
  sizes = @sizes.get(folder) else []
  List.filled_by(inodes.size, at => PlainFile { inode: inodes[at], bytes: sizes.get(at) else none })
}

// A survey that lists no devices is all on one.
pub fn Survey.device_of(self, folder: Str) -> Int {
  places.nearest(folder, at => @devices.has(at)).map(start => @devices[start]) else 0
}

// This is for another survey's files too, since device numbers can change when the machine
// restarts.
fn Survey.file_id(self, folder: Str, inode: Int) -> FileId {
  FileId { device: @device_of(folder), inode }
}

fn Survey.linked_id(self, file: LinkedFile) -> FileId {
  @file_id(places.parent(file.names[0]), file.inode)
}

// Early versions saved no `read_on`. There, a marker in a locked folder is a copy of unknown age.
pub fn Survey.marker_date(self, project: Str) -> Date {
  if @read_on.get(project) is some(date) { return date }
  is_locked = @gap_over(project) is some(place) and @gaps[place].reason == "{FsError.denied}"
  if is_locked { Date { year: 0, month: 1, day: 1 } } else { @date }
}

// Returns the gaps in which `other` has any data.
pub fn Survey.gaps_known_to(self, other: Survey) -> Set<Text> {
  names = other.linked_files.flat_map(file => file.names)
  folders = other.folders.keys() + names.map(name => copy places.parent(name))
  Set.of(folders.filter_map(folder => copy try @gap_over(folder)))
}

// Returns the projects that `other` has in a gap, and whose folders were found elsewhere. An inode
// can be used again, so the two markers have to name a grant in common.
pub fn Survey.projects_moved_since(self, other: Survey) -> Set<Text> {
  found = Map.of_pairs(@project_inodes.map((folder, inode) => (@file_id(folder, inode), folder)))
  Set.of(other.markers.filter_map((project, marker) => {
    now_at = try found.get(@file_id(project, try other.project_inodes.get(project)))
    is_hidden = now_at != project and @gap_over(project) is not none
    if is_hidden and marker.grants().has_any(@markers[now_at].grants()) { project } else { none }
  }))
}

// Leaves nothing in these branches for a gap to be estimated from.
pub fn Survey.forget(edit self, branches: Set<Text>) {
  if branches.is_empty() { return }
  @markers.retain((folder, _) => is_outside(folder, branches))
  @links.retain((link, _) => is_outside(link, branches))
  @folders.retain((folder, _) => is_outside(folder, branches))
  @linked_files = @linked_files.filter_map(file => {
    names = file.names.filter(name => is_outside(name, branches))
    if names.is_empty() { none } else { LinkedFile { ..file, names } }
  })
}

fn is_outside(place: Str, branches: Set<Text>) -> Bool {
  places.nearest(place, at => branches.has(at)) is none
}

// Estimates what's in the gaps, by assuming that it's what another survey has there.
pub fn Survey.fill_gaps(edit self, other: Survey) {
  // Estimating a gap never passes it off as read.
  claim identical(@gaps, old @gaps)

  // An estimate never replaces a marker or a link that was read, or adds one outside a gap.
  claim every folder: Str {
    if not @is_in_gap(folder) or ((old @markers).get(folder) is some(found) and found.was_read()) {
      @markers.get(folder) == (old @markers).get(folder)
    }
  }

  claim every link: Str {
    if not @is_in_gap(places.parent(link)) or (old @links).has(link) {
      @links.get(link) == (old @links).get(link)
    }
  }

  // A folder that isn't labeled as estimated keeps the size that was measured.
  claim every folder: Str {
    @is_in_gap(folder) or @folders.get(folder) == (old @folders).get(folder)
  }

  for folder, marker in other.markers {
    was_read = @markers.get(folder) is some(found) and found.was_read()
    if @gap_over(folder) is none or was_read { continue }
    @markers[folder] = marker
    @read_on[folder] = other.marker_date(folder)
    if other.project_inodes.get(folder) is some(inode) { @project_inodes[folder] = inode }
  }

  for link, target in other.links {
    if @hides_file(link) and not @links.has(link) { @links[link] = target }
  }

  for folder, device in other.devices {
    if @gap_over(folder) is not none and not @devices.has(folder) { @devices[folder] = device }
  }

  counted = @partly_hidden_files()
  unlinked = @unlinked_since(other)
  moved = @moved_since(other)
  @restore_hidden_folders(other, counted, unlinked, moved)
  for file in other.linked_files {
    id = @linked_id(file)
    if counted.has(id) or not (unlinked.has(id) or moved.get(id) == file.bytes) {
      @restore_hidden_names(file, counted)
    }
  }
}

// Returns the sizes of files outside the gaps, including all that `other` has inside one. A file
// has only moved if its size is the same too, since a copy of the storage has other inodes.
fn Survey.moved_since(self, other: Survey) -> Map<FileId, ByteCount> {
  var hidden = Set.of(other.linked_files.map(file => file.inode))
  for folder, inodes in other.inodes {
    if @gap_over(folder) is not none { hidden.extend(inodes) }
  }

  var moved = Map.of(@linked_files, file => (@linked_id(file), file.bytes))
  for folder, _ in @inodes {
    if @gap_over(folder) is not none { continue }
    for file in @files_in(folder) {
      if hidden.has(file.inode) and file.bytes is some(bytes) {
        moved[@file_id(folder, file.inode)] = bytes
      }
    }
  }

  moved
}

// After a passing disk error, some of a gap's files are in their folders' sizes already. This
// returns the old sizes of those that `other` lists apart.
fn Survey.unlinked_since(self, other: Survey) -> Map<FileId, ByteCount> {
  var measured = Set<FileId>()
  for folder, inodes in @inodes {
    if @gap_over(folder) is not none {
      measured.extend(inodes.map(inode => @file_id(folder, inode)))
    }
  }

  files = other.linked_files.filter(file => measured.has(@linked_id(file)))
  Map.of(files, file => (@linked_id(file), file.bytes))
}

// Returns the position of each file that has been counted but may have a name in a gap.
fn Survey.partly_hidden_files(self) -> Map<FileId, Size> {
  var positions = Map<FileId, Size>()
  for at, file in @linked_files {
    if file.link_count > file.names.size or file.names.any(name => @hides_file(name)) {
      positions[@linked_id(file)] = at
    }
  }

  positions
}

fn Survey.restore_hidden_folders(
  edit self,
  other: Survey,
  counted: Map<FileId, Size>,
  unlinked: Map<FileId, ByteCount>,
  moved: Map<FileId, ByteCount>,
) {
  claim every folder: Str {
    @is_in_gap(folder) or @folders.get(folder) == (old @folders).get(folder)
  }

  for folder, known_bytes in other.folders {
    if @gap_over(folder) is none { continue }
    var bytes: Int = known_bytes, files = List<PlainFile>()
    for file in other.files_in(folder) {
      id = @file_id(folder, file.inode)
      if counted.get(id) is some(at) {
        // It has been linked to since. Its name here wasn't saved, but only the folder matters.
        @linked_files[at].names.push("{folder}/?")
        bytes -= file.bytes else @linked_files[at].bytes
      } else if moved.get(id) is some(size) and file.bytes == size {
        bytes -= size
      } else {
        files.push(file)
      }
    }

    for file in @files_in(folder) {
      size = unlinked.get(@file_id(folder, file.inode)) else continue
      bytes += size
      files.push(PlainFile { ..file, bytes: size })
    }

    if bytes > (@folders.get(folder) else 0) {
      @folders[folder] = bytes
      @inodes[folder] = files.map(file => file.inode)
      @sizes[folder] = files.map(file => file.bytes)
    }
  }
}

fn Survey.restore_hidden_names(edit self, file: LinkedFile, counted: Map<FileId, Size>) {
  hidden = file.names.filter(name => @hides_file(name))
  if hidden.is_empty() { return }
  if counted.get(@linked_id(file)) is some(at) {
    for name in hidden { _ = @linked_files[at].names.push_unique(name) }
  } else {
    @linked_files.push(LinkedFile { ..file, names: hidden })
  }
}
