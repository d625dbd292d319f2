// Fills a survey's gaps from another survey, without counting again what has turned up elsewhere.
part of surveys

// Returns the gaps in which `other` has any data.
pub fn Survey.gaps_known_to(self, other: Survey) -> Set<Text> {
  names = other.linked_files.flat_map(file => file.names)
  folders = other.folders.keys() + names.map(name => copy places.parent(name))
  Set.of(folders.filter_map(folder => copy try @gap_over(folder)))
}

// Returns the gaps in which no bytes were measured or estimated.
pub fn Survey.gaps_of_unknown_size(self) -> List<Text> {
  var unknown = @gaps
  for folder, bytes in @folders {
    if bytes > 0 { remove_gaps_over(edit unknown, folder) }
  }

  for file in @linked_files {
    if file.bytes == 0 { continue }
    for name in file.names { remove_gaps_over(edit unknown, places.parent(name)) }
  }

  unknown.keys()
}

fn remove_gaps_over(edit gaps: Map<Text, Gap>, folder: Str) {
  while not gaps.is_empty() and nearest_gap(gaps, folder) is some(place) {
    _ = gaps.swap_remove(copy place)
  }
}

// Returns the projects that `other` has in a gap, and whose folders were found elsewhere. An inode
// can be used again, so the two have to have been made at one time, or name a grant in common.
pub fn Survey.projects_moved_since(self, other: Survey) -> Set<Text> {
  found = Map.of_pairs(@project_inodes.map((folder, inode) => (@file_id(folder, inode), folder)))
  Set.of(other.markers.filter_map((project, marker) => {
    now_at = try found.get(@file_id(project, try other.project_inodes.get(project)))
    is_hidden = now_at != project and @gap_over(project) is not none
    is_same = @has_same_birth(now_at, other, project) == true
      or (@markers.get(now_at) is some(now) and marker.grants().has_any(now.grants()))
    if is_hidden and is_same { project } else { none }
  }))
}

// Leaves nothing in these branches for a gap to be estimated from.
pub fn Survey.forget(edit self, branches: Set<Text>) {
  if branches.is_empty() { return }
  @markers.retain((folder, _) => is_outside(folder, branches))
  @links.retain((link, _) => is_outside(link, branches))
  @folders.retain((folder, _) => is_outside(folder, branches))
  @linked_files = @linked_files.filter_map(file => {
    names = file.names.filter(name => is_outside(name, branches))
    if names.is_empty() { none } else { LinkedFile { ..file, names } }
  })
}

fn is_outside(place: Str, branches: Set<Text>) -> Bool {
  places.nearest(place, at => branches.has(at)) is none
}

// An estimated link is always followed from here, since the links on its way may change again.
pub fn Survey.target_as_read(self, link: Str) -> Text? {
  @old_targets.get(link) else @links.get(link)
}

pub fn Survey.redirect(edit self, link: Str, end: Str) {
  target = @target_as_read(link) else panic("only a link that the survey has is redirected")
  if end == target { _ = @old_targets.swap_remove(link) } else { @old_targets[link] = target }
  @links[link] = end
}

// Whether another survey's link or file may be in a gap. It isn't if a project has taken its name.
fn Survey.may_still_have(self, name: Str) -> Bool { @hides_file(name) and not @markers.has(name) }

// Estimates what's in the gaps, by assuming that it's what another survey has there.
pub fn Survey.fill_gaps(edit self, other: Survey) {
  // Estimating a gap never passes it off as read.
  claim identical(@gaps, old @gaps)

  // An estimate never replaces a marker or a link that was read, or adds one outside a gap.
  claim every folder: Str {
    if not @is_in_gap(folder) or ((old @markers).get(folder) is some(found) and found.was_read()) {
      @markers.get(folder) == (old @markers).get(folder)
    }
  }

  claim every link: Str {
    if not @is_in_gap(places.parent(link)) or (old @links).has(link) {
      @links.get(link) == (old @links).get(link)
    }
  }

  // A folder that isn't labeled as estimated keeps the size that was measured.
  claim every folder: Str {
    @is_in_gap(folder) or @folders.get(folder) == (old @folders).get(folder)
  }

  for folder, marker in other.markers {
    was_read = @markers.get(folder) is some(found) and found.was_read()
    if @gap_over(folder) is none or was_read { continue }
    @markers[folder] = marker
    @read_on[folder] = other.marker_date(folder)
    inode = other.project_inodes.get(folder) else continue
    @project_inodes[folder] = inode
    _ = @project_births.swap_remove(folder)
    if other.project_births.get(folder) is some(birth) { @project_births[folder] = birth }
  }

  for link, target in other.links {
    if not @may_still_have(link) or @links.has(link) { continue }
    @links[link] = target
    if other.old_targets.get(link) is some(as_read) { @old_targets[link] = as_read }
  }

  for folder, device in other.devices {
    if @gap_over(folder) is not none and not @devices.has(folder) { @devices[folder] = device }
  }

  matches = Matches(self, other)
  @restore_hidden_folders(other, matches)
  @restore_linked_files(other, matches)
}

fn Survey.restore_hidden_folders(edit self, other: Survey, matches: Matches) {
  claim every folder: Str {
    @is_in_gap(folder) or @folders.get(folder) == (old @folders).get(folder)
  }

  for folder, known_bytes in other.folders {
    if @gap_over(folder) is none { continue }
    var bytes: Int = known_bytes, files = List<PlainFile>()
    for position, file in other.files_in(folder) {
      match matches.status_of(:plain(folder, position), @file_id(folder, file.inode), file.bytes) {
        :paired(at) => {
          // It has been linked to since. Its name here wasn't saved, but only the folder matters.
          @linked_files[at].names.push("{folder}/?")
          bytes -= @linked_files[at].bytes
        }
        :measured(size) => bytes -= size
        :uncounted => files.push(file)
      }
    }

    // The estimate replaces what was read of this folder, so it takes in the files that it would
    // otherwise lose.
    for file in @files_in(folder) {
      size = matches.read_despite_errors.get(@file_id(folder, file.inode)) else continue
      bytes += size
      files.push(PlainFile { ..file, bytes: size })
    }

    if bytes > (@folders.get(folder) else 0) {
      @folders[folder] = bytes
      @inodes[folder] = files.map(file => file.inode)
      @sizes[folder] = files.map(file => file.bytes)
    }
  }
}

fn Survey.restore_linked_files(edit self, other: Survey, matches: Matches) {
  for position, file in other.linked_files {
    hidden = file.names.filter(name => @may_still_have(name))
    if hidden.is_empty() { continue }
    match matches.status_of(:linked(position), @linked_id(file), file.bytes) {
      :paired(at) => for name in hidden { _ = @linked_files[at].names.push_unique(name) }
      :measured(_) => {}
      :uncounted => @linked_files.push(LinkedFile { ..file, names: hidden })
    }
  }
}
