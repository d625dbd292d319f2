// Finds which of an estimate's files a survey has already counted, under a name that it could read.
// An inode can't settle that: a new file may get a deleted one's, and a copy of the storage has
// others.
part of surveys

// A file that the other survey has in a gap, by its position in its folder or in `linked_files`.
type HiddenFile = plain(folder: Text, at: Size) | linked(at: Size)

// What a hidden file has in common with the one at `counted` in this survey's `linked_files`.
data Candidate {
  hidden: HiddenFile,
  counted: Size,
  same_inode: Bool,
  same_size: Bool,
  shares_name: Bool,
}

fn Candidate.is_match(self) -> Bool {
  [@same_inode, @same_size, @shares_name].count(agrees => agrees) >= 2
}

// Returns where each hidden file that has been counted is in `linked_files`.
fn Survey.match_files(self, other: Survey) -> Map<HiddenFile, Size> {
  if @gaps.is_empty() { return Map() }
  matches = @candidates_in(other).filter(candidate => candidate.is_match())

  // Among files of one size, a file can have one's inode and another's name. Whichever accounts for
  // more files is trusted. If that's a tie, it's the names for a snapshot, and otherwise the
  // inodes.
  by_inode = pair_off(matches.sorted_by(pair => (not pair.same_inode, not pair.shares_name)))
  by_name = pair_off(matches.sorted_by(pair => (not pair.shares_name, not pair.same_inode)))
  trusts_names =
    by_name.size > by_inode.size or (by_name.size == by_inode.size and @root != other.root)
  if trusts_names { by_name } else { by_inode }
}

// Takes each match in turn, unless one of its two files is already paired.
fn pair_off(matches: [Candidate]) -> Map<HiddenFile, Size> {
  var pairs = Map<HiddenFile, Size>(), paired = Set<Size>()
  for pair in matches {
    if not pairs.has(pair.hidden) and paired.add(pair.counted) { pairs[pair.hidden] = pair.counted }
  }

  pairs
}

// Compares each file that may have a name in a gap with the hidden ones that share its inode or a
// name.
fn Survey.candidates_in(self, other: Survey) -> List<Candidate> {
  var by_id = Map<FileId, Size>(), by_name = Map<Text, Size>()
  for at, file in @linked_files {
    if file.link_count > file.names.size or @hides_name_of(file) {
      by_id[@linked_id(file)] = at
      for name in file.names { by_name[name] = at }
    }
  }

  var candidates = List<Candidate>()
  for at, file in other.linked_files {
    if not @hides_name_of(file) { continue }
    with_inode = by_id.get(@linked_id(file))
    with_name = Set.of(file.names.filter_map(name => by_name.get(name)))
    var positions = copy with_name
    if with_inode is some(position) { _ = positions.add(position) }
    for counted in positions {
      candidates.push(Candidate {
        hidden: :linked(at),
        counted,
        same_inode: with_inode == counted,
        same_size: file.bytes == @linked_files[counted].bytes,
        shares_name: with_name.has(counted),
      })
    }
  }

  for folder, _ in other.folders {
    if @gap_over(folder) is none { continue }
    for at, file in other.files_in(folder) {
      counted = by_id.get(@file_id(folder, file.inode)) else continue
      candidates.push(Candidate {
        hidden: :plain(folder, at),
        counted,
        same_inode: true,
        same_size: file.bytes == @linked_files[counted].bytes,
        shares_name: false,  // A plain file's name isn't saved.
      })
    }
  }

  candidates
}

fn Survey.hides_name_of(self, file: LinkedFile) -> Bool {
  file.names.any(name => @hides_file(name))
}
