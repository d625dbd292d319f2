// Estimates what's in a survey's gaps, by assuming that it's what another survey, the source, has
// there. `fill_gaps` has all the steps.
import ./matching { Matches }
import ./places
import ./surveys { FileId, Folder, LinkedFile, PlainFile, Project, Survey }

// `new_ends` says where the source's hidden links end now, for those that have changed. Finding
// that takes the disk, so it's the scan's job.
pub fn fill_gaps(edit survey: Survey, take source: Survey, new_ends: Map<Text, Text> = Map()) {
  // Estimating a gap never passes it off as read.
  claim identical(survey.gaps, old survey.gaps)

  // An estimate never replaces a marker or a link that was read, or adds one outside a gap.
  claim every folder: Str {
    if not survey.is_in_gap(folder)
        or ((old survey.projects).get(folder) is some(found) and found.marker.was_read()) {
      survey.projects.get(folder) == (old survey.projects).get(folder)
    }
  }

  claim every link: Str {
    if not survey.is_in_gap(places.parent(link)) or (old survey.links).has(link) {
      survey.links.get(link) == (old survey.links).get(link)
    }
  }

  // A folder that isn't labeled as estimated keeps the size that was measured.
  claim every folder: Str {
    survey.is_in_gap(folder) or survey.folders.get(folder) == (old survey.folders).get(folder)
  }

  moved = moved_projects(survey, source)
  remaining = source.without(moved)
  restore_projects(edit survey, remaining)
  restore_links(edit survey, remaining, new_ends)

  // Files are matched by device and inode, so the devices come first.
  restore_devices(edit survey, remaining)
  matches = Matches(survey, remaining)
  restore_folders(edit survey, remaining, matches)
  restore_linked_files(edit survey, remaining, matches)
}

// Returns the projects that the source has in a gap, and whose folders were found elsewhere. An
// inode can be used again, so the two have to have been made at one time, or name a grant in
// common.
fn moved_projects(survey: Survey, source: Survey) -> Set<Text> {
  found = Map.of_pairs(
    survey.identities().map((place, identity) => (survey.file_id(place, identity.inode), place))
  )
  Set.of(source.projects.filter_map((place, project) => {
    now_at = try found.get(survey.file_id(place, try project.identity?.inode))
    if now_at == place or survey.gap_over(place) is none { return none }
    shares_grant = survey.projects.get(now_at) is some(now)
      and project.marker.grants().has_any(now.marker.grants())
    is_same = shares_grant or survey.has_same_birth(now_at, source, place) == true
    if is_same { place } else { none }
  }))
}

fn restore_projects(edit survey: Survey, source: Survey) {
  for place, project in source.projects {
    was_read = survey.projects.get(place) is some(found) and found.marker.was_read()
    if survey.gap_over(place) is none or was_read { continue }
    survey.set_project(place, Project { ..project, read_on: source.marker_date(place) })
  }
}

fn restore_links(edit survey: Survey, source: Survey, new_ends: Map<Text, Text>) {
  for link, target in source.links {
    if not may_still_have(survey, link) or survey.links.has(link) { continue }
    end = new_ends.get(link) else target
    as_read = source.old_targets.get(link) else target
    survey.links[link] = end
    if end != as_read { survey.old_targets[link] = as_read }
  }
}

fn restore_devices(edit survey: Survey, source: Survey) {
  for folder, device in source.devices {
    if survey.gap_over(folder) is not none and not survey.devices.has(folder) {
      survey.devices[folder] = device
    }
  }
}

fn restore_folders(edit survey: Survey, source: Survey, matches: Matches) {
  claim every folder: Str {
    survey.is_in_gap(folder) or survey.folders.get(folder) == (old survey.folders).get(folder)
  }

  for place, known in source.folders {
    if survey.gap_over(place) is none { continue }
    device = survey.device_of(place)
    var bytes: Int = known.bytes, files = List<PlainFile>()
    for position, file in known.files {
      id = FileId { device, inode: file.inode }
      match matches.status_of(:plain(place, position), id, file.bytes) {
        :paired(at) => {
          // It has been linked to since. Its name here wasn't saved, but only the folder matters.
          survey.linked_files[at].names.push("{place}/?")
          bytes -= survey.linked_files[at].bytes
        }
        :measured(size) => bytes -= size
        :uncounted => files.push(file)
      }
    }

    // The estimate replaces what was read of this folder, so it takes in the files that it would
    // otherwise lose.
    measured = survey.folders.get(place) else Folder { bytes: 0 }
    for file in measured.files {
      size = matches.read_despite_errors.get(FileId { device, inode: file.inode }) else continue
      bytes += size
      files.push(PlainFile { ..file, bytes: size })
    }

    if bytes > measured.bytes { survey.folders[place] = Folder { bytes, files } }
  }
}

fn restore_linked_files(edit survey: Survey, source: Survey, matches: Matches) {
  for position, file in source.linked_files {
    hidden = file.names.filter(name => may_still_have(survey, name))
    if hidden.is_empty() { continue }
    match matches.status_of(:linked(position), survey.linked_id(file), file.bytes) {
      :paired(at) => for name in hidden { _ = survey.linked_files[at].names.push_unique(name) }
      :measured(_) => {}
      :uncounted => survey.linked_files.push(LinkedFile { ..file, names: hidden })
    }
  }
}

// Whether the source's link or file may be in a gap. It isn't if a project has taken its name.
fn may_still_have(survey: Survey, name: Str) -> Bool {
  survey.hides_file(name) and not survey.projects.has(name)
}
