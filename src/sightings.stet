// A survey copies the markers that it can't read from another survey. If a snapshot from between
// the two is added later, those copies are out of date, and so a bill doesn't take them on trust.
import time { Date }
import ./markers { Marker }
import ./projects { ProjectId, Roster }
import ./surveys { Survey }

// A survey's markers as they were last read by its date, before any later survey's correction.
pub data Reading { date: Date, markers: Map<Text, Marker>, roster: Roster }

// What a project's folder had when it was read.
data Sighting { date: Date, place: Text, marker: Marker? }

// Returns a reading for each survey from `since` on. `dates` is in order. An earlier survey is only
// loaded if a copy is as old.
pub fn markers_by_survey<E>(
  dates: [Date],
  since: Date,
  load: fn(Date) -> Survey fails E,
) -> Map<Date, Reading> {
  var outlines = List<Survey>(), oldest = since
  for date in reverse dates {
    if date < oldest { break }
    Survey { root, markers, read_on, gaps, devices, project_inodes, project_births, .. } =
      load(date)
    outline = Survey { date, root, markers, read_on, gaps, devices, project_inodes, project_births }
    for project, _ in markers { oldest = min(oldest, outline.marker_date(project)) }
    outlines.push(outline)
  }

  outlines.reverse()
  var newest = Map<ProjectId, Sighting>(), by_survey = Map<Date, Reading>()
  for at, roster in projects.identify(outlines) {
    survey = outlines[at]
    add_sightings(edit newest, survey, roster)
    markers = Map.of_pairs(
      survey.markers.filter_map((place, _) => (place, try newest[roster.ids[place]].marker))
    )
    by_survey[survey.date] = Reading { date: survey.date, markers, roster }
  }

  by_survey
}

fn add_sightings(edit newest: Map<ProjectId, Sighting>, survey: Survey, roster: Roster) {
  marked = Set.of(survey.markers.map((project, _) => roster.ids[project]))
  for id, edit sighting in newest {
    if not marked.has(id) and survey.gap_over(sighting.place) is none {
      sighting = Sighting { ..sighting, date: survey.date, marker: none }
    }
  }

  for project, marker in survey.markers {
    // A copy from a later survey mustn't hide the readings in between.
    date = min(survey.marker_date(project), survey.date)
    id = roster.ids[project]
    if newest.get(id) is some(known) and known.date >= date { continue }
    newest[id] = Sighting { date, place: project, marker }
  }
}
