// Surveys the storage. It takes two walks, so that it needn't keep the name of every file:
// the first finds the markers and links, and the second then knows which files to list one by one.
import file_details
import file_trees { WalkAction, WalkEntry }
import io
import system { FsError, OpenFile }
import time { Date }
import unix { FileInfo, Metadata }
import ./estimates
import ./markers { Marker }
import ./places
import ./surveys { ByteCount, FileId, Gap, Identity, LinkedFile, Project, Survey }
import ./symlinks { Found }

const block_bytes = 512
const max_marker_bytes = 1 << 20  // Anyone may write a marker, so one mustn't exhaust memory.

// What to survey. If `root` is a snapshot, `snapshot_of` is the live folder that its links may
// name.
pub data Storage { root: Path, crosses_mounts: Bool = false, snapshot_of: Path? = none }

pub type Scan {
  pub readonly survey: Survey,
  pub readonly skipped_mounts: Set<Text> = Set(),
  pub readonly stray_links: List<Text> = [],  // with full paths that lead to nothing in the storage
  snapshot_of: Text? = none,
  only_device: Int?,
  known_births: Map<Int, List<Int>> = Map(),  // of the source's projects, by inode
  folder_places: Map<FileId, Text> = Map(),
  aliases: Map<Text, Text> = Map(),           // folders that were met before, through a bind mount
  file_positions: Map<FileId, Size> = Map(),  // in `survey.linked_files`
}

// What can't be read is estimated from `source`. This only fails if the root itself can't be
// opened, or the live folder can't be found.
pub fn run(storage: Storage, date: Date, take source: Survey?) -> Scan {
  claim if succeeds { result.survey.date == date }

  Storage { root, crosses_mounts, snapshot_of } = storage
  top: Path = "{root}/."  // This lets `root` be a link.
  device = file_details.metadata_of(io.Folder.open_to_read(root)).device
  var scan = Scan {
    survey: Survey {
      date,
      root: io.real_path(root),
      outside_links: source?.outside_links else Map(),
    },
    snapshot_of: snapshot_of.map(folder => io.real_path(folder)),
    only_device: if crosses_mounts { none } else { device },
    known_births: source?.births_by_inode() else Map(),
  }

  scan.walk(top, (edit state, entry, place) => state.explore(entry, place, source))
  scan.link_aliases()
  new_ends = scan.follow_hidden_links(source)
  targets = scan.link_targets(source, new_ends)
  scan.walk(top, (edit state, entry, place) => state.measure(entry, place, targets))
  if take source is some(known) { estimates.fill_gaps(edit scan.survey, known, new_ends) }
  scan
}

// Any failure at an entry becomes a gap, unless the entry has just been removed.
fn Scan.walk(
  edit self,
  top: Path,
  visit: fn(edit Scan, WalkEntry, Str) -> WalkAction fails io.Error,
) {
  file_trees.walk(top, entry => {
    place = place_of(entry)
    if entry.event is :failed(reason) {
      @add_gap(place, reason, is_whole_branch: true)
      return :skip
    }

    visit(edit self, entry, place) catch e {
      is_folder = entry.event is :found(:folder)
      @add_gap(if is_folder { place } else { places.parent(place) }, e.reason, is_folder)
      :skip
    }
  })
}

fn place_of(entry: WalkEntry) -> Text {
  if entry.relative_path.is_empty() {
    places.top
  } else {
    system.decode_file_name(entry.relative_path)
  }
}

fn Scan.add_gap(edit self, folder: Str, reason: FsError, is_whole_branch: Bool) {
  if reason is :missing { return }
  if is_whole_branch or not @survey.gaps.has(folder) {
    @survey.gaps[folder] = Gap { is_whole_branch, reason: "{reason}" }
  }
}

fn Scan.explore(edit self, entry: WalkEntry, place: Str, source: Survey?) -> WalkAction {
  :found(kind) = entry.event else return :enter
  @add_marker(entry, place)
  if kind is :link { @add_link(place, file_trees.link_target_of(entry), source) }
  if kind is not :folder { return :skip }
  found = file_trees.metadata_of(entry) else return :skip
  action = @meet_folder(place, FileId { device: found.device, inode: found.inode })
  if action is :enter and place != places.top { @recognize_project(entry, place, found.inode) }
  action
}

// A bill has to know where a project went, even if its marker was deleted too. If it wasn't,
// `add_marker` then makes it a project again.
fn Scan.recognize_project(edit self, entry: WalkEntry, place: Str, inode: Int) {
  births = @known_births.get(inode) else return
  folder = file_trees.open_entry(entry) else return
  if birth_of(folder.handle) is some(birth) and births.has(birth) {
    @survey.former_projects[place] = Identity { inode, birth }
  }
}

// Both walks call this, since a project may be made or renamed between them.
fn Scan.add_marker(edit self, entry: WalkEntry, place: Str) {
  if entry.name != markers.file_name.bytes { return }
  folder = places.parent(place)
  if @survey.projects.has(folder) { return }
  marker = read_marker(entry) else return
  inode = match FileInfo.stat_of(entry.folder) {
    :ok(found) => found.inode
    :failed(reason) => fail file_trees.error_at(entry, reason)
  }

  birth = birth_of(entry.folder) else @survey.identity_of(folder)?.birth
  @survey.set_project(folder, Project {
    read_on: if marker.was_read() { @survey.date } else { none },
    marker,
    identity: Identity { inode, birth },
  })
}

// Not every file system keeps this, and some give 0 for a folder that came from a disk image.
fn birth_of(folder: OpenFile) -> Int? {
  :ok(identity) = FileInfo.id_of(folder) else return none
  if identity.created == 0 { none } else { identity.created }
}

fn read_marker(entry: WalkEntry) -> Marker? {
  if entry.event is not :found(:file) { return Marker { fault: "it isn't a regular file" } }
  {
    file = try file_trees.open_entry(entry)
    markers.parse(file.read_all(max_marker_bytes))
  } catch e {
    markers.unreadable("{e.reason}")
  }
}

// A snapshot's links are followed as if it were mounted in the place of the live storage.
fn Scan.live_root(self) -> Str { @snapshot_of else @survey.root }

// Returns the place where a link in this folder ends up, or none if that isn't in the storage.
fn Scan.end_of(edit self, folder: Str, text: Str, source: Survey?) -> Text? {
  end = try symlinks.resolve("{@live_root()}/{folder}", text, path => @look_up(path, source))
  places.below(@live_root(), end)
}

fn Scan.add_link(edit self, place: Str, text: [u8], source: Survey?) {
  if @end_of(places.parent(place), system.decode_file_name(text), source) is some(target) {
    @survey.links[place] = target
  } else if text.starts_with("/") {
    @stray_links.push(place)
  }
}

// Returns the new end of each link that `source` has in a gap, if the links on its way have
// changed. One that leads to nothing in the storage keeps its target, in case that comes back.
fn Scan.follow_hidden_links(edit self, source: Survey?) -> Map<Text, Text> {
  known = source else return Map()
  var changed = Map<Text, Text>()
  for link, was in known.links {
    if not @survey.hides_file(link) { continue }
    target = known.target_as_read(link) else was

    // After a disk error, the estimate stays as it was.
    found = @end_of(places.top, target, source) catch _ { continue }
    var end = found else target
    follow_aliases(edit end, @aliases)
    if end != was { changed[link] = end }
  }

  changed
}

// Links that are hidden now may be estimated, and then their targets' sizes are needed too.
fn Scan.link_targets(self, source: Survey?, new_ends: Map<Text, Text>) -> Set<Text> {
  var targets = Set.of(@survey.links.values())
  if source is some(known) {
    for link, target in known.links { _ = targets.add(new_ends.get(link) else target) }
  }

  targets
}

// A locked folder is taken to have the links that it had before.
fn Scan.look_up(edit self, path: Str, source: Survey?) -> Found {
  place = places.below(@live_root(), path) else return @look_up_outside(path)
  found = symlinks.look_up("{@survey.root}/{place}")
  if found is :unknown and source?.target_as_read(place) is some(target) {
    return :link("{@live_root()}/{target}")
  }

  found
}

fn Scan.look_up_outside(edit self, path: Str) -> Found {
  found = symlinks.look_up(path)
  match found {
    :unknown => if @survey.outside_links.get(path) is some(text) { return :link(text) }
    :link(text) => @survey.outside_links[path] = text
    :nothing | :file | :folder => _ = @survey.outside_links.swap_remove(path)
  }

  found
}

fn Scan.meet_folder(edit self, place: Str, id: FileId) -> WalkAction {
  if @only_device is some(device) and device != id.device {
    _ = @skipped_mounts.add(place)
    :skip
  } else if @folder_places.get(id) is some(first) {
    @aliases[place] = first
    :skip
  } else {
    @folder_places[id] = place
    if @survey.device_of(place) != id.device { @survey.devices[place] = id.device }
    :enter
  }
}

// Treats each alias as a link to the place where its folder was first met.
fn Scan.link_aliases(edit self) {
  for _, edit target in @survey.links { follow_aliases(edit target, @aliases) }
  for alias, first in @aliases { @survey.links[alias] = first }
}

fn follow_aliases(edit target: Text, aliases: Map<Text, Text>) {
  while places.nearest(target, at => aliases.has(at)) is some(alias) {
    target = (aliases[alias] + target[alias.size..]).trim_prefix("./")
  }
}

// Only regular files count. If a folder or a symbolic link did, adding a link could raise a share.
fn Scan.measure(edit self, entry: WalkEntry, place: Str, link_targets: Set<Text>) -> WalkAction {
  if @skipped_mounts.has(place) or @aliases.has(place) { return :skip }
  if entry.event is not :found(:file) { return :enter }
  @add_marker(entry, place)
  found = file_trees.metadata_of(entry) else return :skip
  bytes = size_of(found.blocks) else fail file_trees.error_at(entry, :too_large)
  if found.links > 1 or link_targets.has(place) {
    @add_linked_file(place, found, bytes)
  } else if bytes > 0 {
    @survey.add_file(places.parent(place), found.inode, bytes)
  }

  :skip
}

fn size_of(blocks: Int) -> ByteCount? { ByteCount.of(try blocks.checked_mul(block_bytes)) }

fn Scan.add_linked_file(edit self, name: Str, file: Metadata, bytes: ByteCount) {
  id = FileId { device: file.device, inode: file.inode }
  if @file_positions.get(id) is some(at) {
    @survey.linked_files[at].names.push(name)
  } else {
    @file_positions[id] = @survey.linked_files.size
    @survey.linked_files.push(LinkedFile {
      inode: id.inode,
      names: [name],
      bytes,
      link_count: file.links,
    })
  }
}
