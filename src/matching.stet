// Says whether a survey has already counted a file that the source of its estimates has in a gap.
// An inode can't settle that: a new file may get a deleted one's, and a copy of the storage has
// others.
import ./surveys { ByteCount, FileId, LinkedFile, Survey }

// A file that the source has in a gap, by its position in its folder or in `linked_files`.
pub type HiddenFile = plain(folder: Text, at: Size) | linked(at: Size)

pub type Status =
  | paired(at: Size)     // it's in the survey's `linked_files`, but without its hidden names
  | measured(ByteCount)  // the survey has all there is of it
  | uncounted

pub type Matches {
  pairs: Map<HiddenFile, Size>,
  possible_moves: Map<FileId, ByteCount>,
  pub readonly read_despite_errors: Map<FileId, ByteCount>,
}

// `survey` mustn't have any estimated files yet.
pub fn Matches.new(survey: Survey, source: Survey) -> Matches {
  pairs = pair_files(survey, source)
  Matches {
    possible_moves: possible_moves(survey, source, pairs.values()),
    read_despite_errors: read_despite_errors(survey, source),
    pairs,
  }
}

pub fn Matches.status_of(self, file: HiddenFile, id: FileId, bytes: ByteCount?) -> Status {
  if @pairs.get(file) is some(at) { return :paired(at) }
  size = bytes else return :uncounted
  has_moved = @possible_moves.get(id) == size
  was_read = file is :linked(_) and @read_despite_errors.get(id) == size
  if has_moved or was_read { :measured(size) } else { :uncounted }
}

// What a hidden file has in common with the one at `counted` in the survey's `linked_files`.
data Candidate {
  hidden: HiddenFile,
  counted: Size,
  same_inode: Bool,
  same_size: Bool,
  shares_name: Bool,
}

fn Candidate.is_match(self) -> Bool {
  [@same_inode, @same_size, @shares_name].count(agrees => agrees) >= 2
}

// Pairs hidden files with the survey's linked files that may have a name in a gap.
fn pair_files(survey: Survey, source: Survey) -> Map<HiddenFile, Size> {
  if survey.gaps.is_empty() { return Map() }
  matches = find_candidates(survey, source).filter(candidate => candidate.is_match())

  // Among files of one size, a file can have one's inode and another's name. Whichever accounts for
  // more files is trusted. If that's a tie, it's the names for a snapshot, and otherwise the
  // inodes.
  by_inode = pair_off(matches.sorted_by(pair => (not pair.same_inode, not pair.shares_name)))
  by_name = pair_off(matches.sorted_by(pair => (not pair.shares_name, not pair.same_inode)))
  trusts_names =
    by_name.size > by_inode.size or (by_name.size == by_inode.size and survey.root != source.root)
  if trusts_names { by_name } else { by_inode }
}

// Takes each match in turn, unless one of its two files is already paired.
fn pair_off(matches: [Candidate]) -> Map<HiddenFile, Size> {
  var pairs = Map<HiddenFile, Size>(), paired = Set<Size>()
  for pair in matches {
    if not pairs.has(pair.hidden) and paired.add(pair.counted) { pairs[pair.hidden] = pair.counted }
  }

  pairs
}

// Compares each file that may have a name in a gap with the hidden ones that share its inode or a
// name.
fn find_candidates(survey: Survey, source: Survey) -> List<Candidate> {
  var by_id = Map<FileId, Size>(), by_name = Map<Text, Size>()
  for at, file in survey.linked_files {
    if file.link_count > file.names.size or hides_name_of(survey, file) {
      by_id[survey.linked_id(file)] = at
      for name in file.names { by_name[name] = at }
    }
  }

  var candidates = List<Candidate>()
  for at, file in source.linked_files {
    if not hides_name_of(survey, file) { continue }
    with_inode = by_id.get(survey.linked_id(file))
    with_name = Set.of(file.names.filter_map(name => by_name.get(name)))
    var positions = copy with_name
    if with_inode is some(position) { _ = positions.add(position) }
    for counted in positions {
      candidates.push(Candidate {
        hidden: :linked(at),
        counted,
        same_inode: with_inode == counted,
        same_size: file.bytes == survey.linked_files[counted].bytes,
        shares_name: with_name.has(counted),
      })
    }
  }

  for place, folder in source.folders {
    if survey.gap_over(place) is none { continue }
    for at, file in folder.files {
      counted = by_id.get(survey.file_id(place, file.inode)) else continue
      candidates.push(Candidate {
        hidden: :plain(place, at),
        counted,
        same_inode: true,
        same_size: file.bytes == survey.linked_files[counted].bytes,
        shares_name: false,  // A plain file's name isn't saved.
      })
    }
  }

  candidates
}

fn hides_name_of(survey: Survey, file: LinkedFile) -> Bool {
  file.names.any(name => survey.hides_file(name))
}

// Returns the sizes of the files that a hidden one may have become, by moving out of its gap.
fn possible_moves(survey: Survey, source: Survey, paired: [Size]) -> Map<FileId, ByteCount> {
  // Most plain files have none of these inodes, and would only take up memory.
  var sought = Set.of(source.linked_files.map(file => file.inode))
  for place, folder in source.folders {
    if survey.gap_over(place) is not none { sought.extend(folder.files.map(file => file.inode)) }
  }

  var sizes = Map.of(survey.linked_files, file => (survey.linked_id(file), file.bytes))
  for place, folder in survey.folders {
    if survey.gap_over(place) is not none { continue }
    for file in folder.files {
      if sought.has(file.inode) and file.bytes is some(bytes) {
        sizes[survey.file_id(place, file.inode)] = bytes
      }
    }
  }

  // A file that's been paired with one hidden file isn't another of them as well.
  for at in paired {
    _ = sizes.swap_remove(survey.linked_id(survey.linked_files[at]))
  }

  sizes
}

// After a passing disk error, some of a gap's files are in their folders' sizes already. This
// returns the sizes of those that the source lists apart, with the same inode and size.
fn read_despite_errors(survey: Survey, source: Survey) -> Map<FileId, ByteCount> {
  var measured = Map<FileId, ByteCount>()
  for place, folder in survey.folders {
    if survey.gap_over(place) is none { continue }
    for file in folder.files {
      if file.bytes is some(bytes) { measured[survey.file_id(place, file.inode)] = bytes }
    }
  }

  files = source.linked_files.filter(file => measured.get(survey.linked_id(file)) == file.bytes)
  Map.of(files, file => (survey.linked_id(file), file.bytes))
}
