// A survey copies the markers that it can't read from another survey. If a snapshot from between
// the two is added later, those copies are out of date, and so a bill doesn't take them on trust.
import time { Date }
import ./markers { Marker }
import ./projects { ProjectId, Roster }
import ./surveys { Survey }

// A survey's markers as they were last read by its date, before any later survey's correction.
pub type Reading {
  pub readonly survey: Survey,  // its outline, with the markers as they were saved
  pub readonly markers: Map<Text, Marker>,
  pub readonly roster: Roster,
}
  // A marker that the survey read itself is never hidden or changed, and no project is added.
  claim every place, saved in @survey.markers {
    if @survey.has_read(place) { @markers.get(place) == saved }
  }

  claim every place, _ in @markers { @survey.markers.has(place) }

// The roster may also have projects whose markers are gone.
pub fn Reading.marked_projects(self) -> Set<ProjectId> {
  Set.of(@markers.map((place, _) => @roster.ids[place]))
}

// What a project's folder had when it was read.
data Sighting { date: Date, place: Text, marker: Marker? }

// Returns a reading for each survey from `since` on. `dates` is in order. An earlier survey is only
// loaded if a copy is as old.
pub fn markers_by_survey<E>(
  dates: [Date],
  since: Date,
  load: fn(Date) -> Survey fails E,
) -> Map<Date, Reading> {
  claim if succeeds {
    every date, reading in result { reading.survey.date == date }
  }

  var outlines = List<Survey>(), oldest = since
  for date in reverse dates {
    if date < oldest { break }
    outline = load(date).outline()
    for project, _ in outline.markers { oldest = min(oldest, outline.marker_date(project)) }
    outlines.push(outline)
  }

  outlines.reverse()
  var newest = Map<ProjectId, Sighting>(), by_survey = Map<Date, Reading>()
  rosters = projects.identify(outlines)
  for at, survey in take outlines {
    add_sightings(edit newest, survey, rosters[at])
    date = survey.date
    by_survey[date] = Reading(survey, rosters[at], newest)
  }

  by_survey
}

fn Reading.new(take survey: Survey, roster: Roster, newest: Map<ProjectId, Sighting>) -> Reading {
  var markers = Map<Text, Marker>()
  for place, saved in survey.markers {
    if survey.has_read(place) {
      markers[place] = saved
    } else if newest[roster.ids[place]].marker is some(marker) {
      markers[place] = marker
    }
  }

  Reading { survey, markers, roster }
}

fn add_sightings(edit newest: Map<ProjectId, Sighting>, survey: Survey, roster: Roster) {
  marked = Set.of(survey.markers.map((project, _) => roster.ids[project]))
  for id, edit sighting in newest {
    if not marked.has(id) and survey.gap_over(sighting.place) is none {
      sighting = Sighting { ..sighting, date: survey.date, marker: none }
    }
  }

  for project, marker in survey.markers {
    // A copy from a later survey mustn't hide the readings in between.
    date = min(survey.marker_date(project), survey.date)
    id = roster.ids[project]
    if newest.get(id) is some(known) and known.date >= date { continue }
    newest[id] = Sighting { date, place: project, marker }
  }
}
