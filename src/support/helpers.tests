import time { Date }
import ../markers { Grant }
import ../surveys { Folder, Gap, Survey }
import ../timeline { Timeline }

pub const locked_branch = Gap { is_whole_branch: true, reason: "access is denied" }
pub const locked_files = Gap { ..locked_branch, is_whole_branch: false }

pub fn date(text: Str) -> Date { Date.parse(text) else panic("a test's date is valid") }

// A survey of projects that each hold only their own data, given as a folder, a marker and a size.
pub fn survey_of(day: Str, projects: [(Str, Str, Int)]) -> Survey {
  var survey = Survey { date: date(day), root: "/lab" }
  for (folder, marker, bytes) in projects {
    survey.markers[folder] = markers.parse(marker)
    set_size(edit survey, folder, bytes)
  }

  survey
}

pub fn january(surveys: [Survey], fallback: Grant? = none) -> Timeline {
  Timeline(date("2026-01-01").year_month(), surveys.map(survey => survey.date), fallback, day => {
    surveys.first_where(survey => survey.date == day) else panic("that date was listed")
  })
}

// Returns the lines of a table without the padding between its columns.
pub fn squeezed_lines(text: Str) -> List<Text> {
  text.lines().map(line => line.words().list().join(" "))
}

pub fn add_marker(edit survey: Survey, project: Str, marker: Str, inode: Int) {
  survey.markers[project] = markers.parse(marker)
  survey.read_on[project] = survey.date
  survey.project_inodes[project] = inode
}

pub fn remove_marker(edit survey: Survey, project: Str) {
  _ = survey.markers.swap_remove(project)
  _ = survey.read_on.swap_remove(project)
  _ = survey.project_inodes.swap_remove(project)
}

pub fn set_size(edit survey: Survey, place: Str, bytes: Int) {
  survey.folders[place] = Folder { bytes }
}

pub fn folders_of(sizes: [(Str, Int)]) -> Map<Text, Folder> {
  Map.of(sizes, ((place, bytes)) => (copy place, Folder { bytes }))
}
