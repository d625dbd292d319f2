// The form that a survey is saved in. Each version added maps beside the older ones, and may find
// any of the later ones missing.
import json { Json }
import time { Date }
import ./markers { Marker }
import ./surveys { ByteCount, Folder, Gap, Identity, LinkedFile, PlainFile, Project, Survey }

data SavedSurvey {
  date: Date,
  root: Text,
  markers: Map<Text, Marker> = Map(),
  read_on: Map<Text, Date> = Map(),
  links: Map<Text, Text> = Map(),
  folders: Map<Text, ByteCount> = Map(),
  inodes: Map<Text, List<Int>> = Map(),
  sizes: Map<Text, List<ByteCount?>> = Map(),  // in the same order as `inodes`
  linked_files: List<LinkedFile> = [],
  gaps: Map<Text, Gap> = Map(),
  devices: Map<Text, Int> = Map(),
  project_inodes: Map<Text, Int> = Map(),
  project_births: Map<Text, Int> = Map(),
  outside_links: Map<Text, Text> = Map(),
  old_targets: Map<Text, Text> = Map(),
}

SavedSurvey is Json { is_saved = true }

pub fn encode(survey: Survey) -> Text {
  var saved = SavedSurvey {
    date: survey.date,
    root: survey.root,
    links: survey.links,
    linked_files: survey.linked_files,
    gaps: survey.gaps,
    devices: survey.devices,
    outside_links: survey.outside_links,
    old_targets: survey.old_targets,
  }

  for place, folder in survey.folders { saved.add_folder(place, folder) }
  for place, project in survey.projects { saved.add_project(place, project) }
  for place, identity in survey.former_projects { saved.add_identity(place, identity) }
  json.encode(saved)
}

pub fn decode(contents: [u8], with_plain_files: Bool = true) -> Survey {
  var saved = json.decode_saved<SavedSurvey>(contents)
  if not with_plain_files {
    saved.inodes = Map()
    saved.sizes = Map()
  }

  former_projects = saved.former_projects()
  Survey {
    folders: saved.take_folders(),
    projects: saved.take_projects(),
    former_projects,
    date: saved.date,
    root: saved.root,
    links: saved.links,
    linked_files: saved.linked_files,
    gaps: saved.gaps,
    devices: saved.devices,
    outside_links: saved.outside_links,
    old_targets: saved.old_targets,
  }
}

fn SavedSurvey.add_folder(edit self, place: Str, folder: Folder) {
  @folders[place] = folder.bytes
  @inodes[place] = folder.files.map(file => file.inode)
  @sizes[place] = folder.files.map(file => file.bytes)
}

fn SavedSurvey.add_project(edit self, place: Str, project: Project) {
  @markers[place] = project.marker
  if project.read_on is some(date) { @read_on[place] = date }
  if project.identity is some(identity) { @add_identity(place, identity) }
}

fn SavedSurvey.add_identity(edit self, place: Str, identity: Identity) {
  @project_inodes[place] = identity.inode
  if identity.birth is some(birth) { @project_births[place] = birth }
}

fn SavedSurvey.take_folders(edit self) -> Map<Text, Folder> {
  var folders = Map<Text, Folder>()
  folders.reserve(@folders.size)
  for (place, bytes) in take replace(edit @folders, Map()).into_list() {
    files = @files_in(place)
    folders.put(place, Folder { bytes, files })
  }

  folders
}

fn SavedSurvey.files_in(self, place: Str) -> List<PlainFile> {
  inodes = @inodes.get(place) else return []
  sizes = @sizes.get(place) else []
  List.filled_by(inodes.size, at => PlainFile { inode: inodes[at], bytes: sizes.get(at) else none })
}

fn SavedSurvey.take_projects(edit self) -> Map<Text, Project> {
  var projects = Map<Text, Project>()
  projects.reserve(@markers.size)
  for (place, marker) in take replace(edit @markers, Map()).into_list() {
    project = Project { marker, read_on: @read_on.get(place), identity: @identity_of(place) }
    projects.put(place, project)
  }

  projects
}

fn SavedSurvey.former_projects(self) -> Map<Text, Identity> {
  Map.of_pairs(@project_births.filter_map((place, _) => {
    if @markers.has(place) { none } else { (place, try @identity_of(place)) }
  }))
}

fn SavedSurvey.identity_of(self, place: Str) -> Identity? {
  Identity { inode: try @project_inodes.get(place), birth: @project_births.get(place) }
}
