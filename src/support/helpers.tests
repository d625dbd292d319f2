import time { Date }
import ../markers { Grant, Marker }
import ../surveys { Folder, Gap, Identity, Project, Survey }
import ../timeline { Timeline }

pub const locked_branch = Gap { is_whole_branch: true, reason: "access is denied" }
pub const locked_files = Gap { ..locked_branch, is_whole_branch: false }

pub fn date(text: Str) -> Date { Date.parse(text) else panic("a test's date is valid") }

// A survey of projects that each hold only their own data, given as a folder, a marker and a size.
pub fn survey_of(day: Str, projects: [(Str, Str, Int)]) -> Survey {
  var survey = Survey { date: date(day), root: "/lab" }
  for (folder, marker, bytes) in projects {
    set_marker(edit survey, folder, marker)
    set_size(edit survey, folder, bytes)
  }

  survey
}

pub fn january(surveys: [Survey], fallback: Grant? = none) -> Timeline {
  Timeline(date("2026-01-01").year_month(), surveys.map(survey => survey.date), fallback, day => {
    surveys.first_where(survey => survey.date == day) else panic("that date was listed")
  })
}

// Returns the lines of a table without the padding between its columns.
pub fn squeezed_lines(text: Str) -> List<Text> {
  text.lines().map(line => line.words().list().join(" "))
}

pub fn set_size(edit survey: Survey, place: Str, bytes: Int) {
  survey.folders[place] = Folder { bytes }
}

pub fn folders_of(sizes: [(Str, Int)]) -> Map<Text, Folder> {
  Map.of(sizes, ((place, bytes)) => (copy place, Folder { bytes }))
}

// Writes a marker as early versions saved it, with no date or inode. A folder keeps any that it
// has.
pub fn set_marker(edit survey: Survey, place: Str, marker: Str) {
  survey.projects.get_or_insert(place, Project { marker: Marker {} }).marker = markers.parse(marker)
}

pub fn add_project(edit survey: Survey, place: Str, marker: Str, inode: Int, birth: Int? = none) {
  identity = Identity { inode, birth }
  survey.set_project(place, Project {
    marker: markers.parse(marker),
    read_on: survey.date,
    identity,
  })
}

// As in a scan, the folder is still found if its time of birth is known.
pub fn remove_marker(edit survey: Survey, place: Str) {
  project = survey.projects.swap_remove(place) else panic("that folder has a marker")
  if project.identity is some(identity) and identity.birth is not none {
    survey.former_projects[place] = identity
  }
}
