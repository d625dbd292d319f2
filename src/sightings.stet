// A survey copies the markers that it can't read from another survey. If a snapshot from between
// the two is added later, those copies are out of date, and so a bill doesn't take them on trust.
import time { Date }
import ./markers { Marker }
import ./surveys { Survey }

// What a project's folder had when it was read.
data Sighting { date: Date, marker: Marker? }

// Returns the markers of each survey from `since` on, as they were last read by its date. `dates`
// is in order. An earlier survey is only loaded if a copy is as old.
pub fn markers_by_survey<E>(
  dates: [Date],
  since: Date,
  load: fn(Date) -> Survey fails E,
) -> Map<Date, Map<Text, Marker>> {
  var outlines = List<Survey>(), oldest = since
  for date in reverse dates {
    if date < oldest { break }
    Survey { root, markers, read_on, gaps, .. } = load(date)
    outline = Survey { date, root, markers, read_on, gaps }
    for project, _ in markers { oldest = min(oldest, outline.marker_date(project)) }
    outlines.push(outline)
  }

  var newest = Map<Text, Sighting>(), by_survey = Map<Date, Map<Text, Marker>>()
  for survey in reverse outlines {
    add_sightings(edit newest, survey)
    by_survey[survey.date] =
      Map.of_pairs(survey.markers.filter_map((project, _) => (project, try newest[project].marker)))
  }

  by_survey
}

fn add_sightings(edit newest: Map<Text, Sighting>, survey: Survey) {
  for project, edit sighting in newest {
    if not survey.markers.has(project) and survey.gap_over(project) is none {
      sighting = Sighting { date: survey.date, marker: none }
    }
  }

  for project, marker in survey.markers {
    // A copy from a later survey mustn't hide the readings in between.
    date = min(survey.marker_date(project), survey.date)
    if newest.get(project) is some(known) and known.date >= date { continue }
    newest[project] = Sighting { date, marker }
  }
}
