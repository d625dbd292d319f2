// A survey copies the markers that it can't read from another survey. If a snapshot from between
// the two is added later, those copies are out of date, and so a bill doesn't take them on trust.
import time { Date }
import ./markers { Marker }
import ./projects { ProjectId, Roster }
import ./surveys { Survey }

// A survey's markers as they were last read by its date, before any later survey's correction.
pub type Reading {
  pub readonly survey: Survey,  // its outline, with the markers as they were saved
  pub readonly markers: Map<Text, Marker>,
  pub readonly roster: Roster,
}
  // A marker that the survey read itself is never hidden or changed, and no project is added.
  claim every place, saved in @survey.projects {
    if @survey.has_read(place) { @markers.get(place) == saved.marker }
  }

  claim every place, _ in @markers { @survey.projects.has(place) }

// The roster may also have projects whose markers are gone.
pub fn Reading.has_marker_of(self, project: ProjectId) -> Bool {
  @roster.places.get(project) is some(folders) and folders.any(place => @markers.has(place))
}

// What a project's folder had when it was read.
data Sighting { date: Date, place: Text, marker: Marker? }

// Returns a reading for each survey from `dates[first]` on. `dates` is in order. An earlier survey
// is only loaded if a copy is as old.
pub fn load_readings<E>(
  dates: [Date],
  first: Size,
  load: fn(Date) -> Survey fails E,
) -> List<Reading> {
  claim if succeeds {
    result.size == dates.size - first
      and every at, reading in result { reading.survey.date == dates[first + at] }
  }

  var outlines = List<Survey>(), oldest = dates[first]
  for at, date in reverse dates {
    invariant outlines.size == dates.size - at
    invariant every age, loaded in outlines { loaded.date == dates[dates.size - 1 - age] }

    if date < oldest { break }
    outline = load(date).outline()
    for project, _ in outline.projects { oldest = min(oldest, outline.marker_date(project)) }
    outlines.push(outline)
  }

  outlines.reverse()
  var readings = read_in_turn(outlines)
  wanted = dates.size - first
  readings.split_off(readings.size - wanted)
}

fn read_in_turn(take outlines: List<Survey>) -> List<Reading> {
  claim result.size == old outlines.size
  claim every at, reading in result { reading.survey.date == (old outlines)[at].date }

  var newest = Map<ProjectId, Sighting>(), readings = List<Reading>()
  rosters = projects.identify(outlines)
  for at, survey in take outlines {
    invariant readings.size == at

    add_sightings(edit newest, survey, rosters[at])
    readings.push(Reading(survey, rosters[at], newest))
  }

  readings
}

fn Reading.new(take survey: Survey, roster: Roster, newest: Map<ProjectId, Sighting>) -> Reading {
  var markers = Map<Text, Marker>()
  for place, saved in survey.projects {
    if survey.has_read(place) {
      markers[place] = saved.marker
    } else if newest[roster.ids[place]].marker is some(marker) {
      markers[place] = marker
    }
  }

  Reading { survey, markers, roster }
}

fn add_sightings(edit newest: Map<ProjectId, Sighting>, survey: Survey, roster: Roster) {
  marked = Set.of(survey.projects.map((project, _) => roster.ids[project]))
  for id, edit sighting in newest {
    if not marked.has(id) and survey.gap_over(sighting.place) is none {
      sighting = Sighting { ..sighting, date: survey.date, marker: none }
    }
  }

  for project, saved in survey.projects {
    // A copy from a later survey mustn't hide the readings in between.
    date = min(survey.marker_date(project), survey.date)
    id = roster.ids[project]
    if newest.get(id) is some(known) and known.date >= date { continue }
    newest[id] = Sighting { date, place: project, marker: saved.marker }
  }
}
