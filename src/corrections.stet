// Applies each survey's markers to the earlier surveys, so that mending a marker mends the past.
part proofs/corrections

import time { Date }
import ./markers { Grant, Marker, Term }
import ./projects { ProjectId }
import ./sightings { Reading }

pub spec fn has_term(reading: Reading, project: ProjectId, term: Term) -> Bool {
  any place, marker in reading.markers {
    reading.roster.ids.get(place) == project and marker.terms.has(term)
  }
}

pub spec fn names(reading: Reading, project: ProjectId, grant: Grant) -> Bool {
  any term: Term { term.grant == grant and has_term(reading, project, term) }
}

// Whether a term is in the newest reading that names its grant for this project, at any path.
pub spec fn is_current(readings: [Reading], project: ProjectId, term: Term) -> Bool {
  any at in 0..readings.size {
    has_term(readings[at], project, term)
      and every newer in at + 1..readings.size { not names(readings[newer], project, term.grant) }
  }
}

pub spec fn has_day(readings: [Reading], project: ProjectId, grant: Grant, day: Date) -> Bool {
  any term: Term {
    is_current(readings, project, term) and term.grant == grant and term.first <= day <= term.last
  }
}

pub spec fn are_current(readings: [Reading], markers: Map<ProjectId, Marker>) -> Bool {
  every project, marker in markers {
    every term in marker.terms { is_current(readings, project, term) }
  }
}

pub type Corrections {
  pub readonly readings: List<Reading>,        // oldest first
  markers: Map<Date, Map<ProjectId, Marker>>,  // each survey's, merged with those of all later ones
} where readings.size > 0
  // No dates are kept that a later survey has corrected.
  claim every _, kept in @markers { are_current(@readings, kept) }

// It only keeps the markers for days up to `last_day`.
pub fn Corrections.new(take readings: List<Reading>, last_day: Date) -> Corrections {
  claim identical(result.readings, old readings)

  var markers = Map<Date, Map<ProjectId, Marker>>(), merged = Map<ProjectId, Marker>()
  for at, reading in reverse readings {
    // `merged` forgets no grant, so an older survey can't bring back dates that were corrected.
    invariant are_current(readings[at..], merged) and has_every_grant(readings[at..], merged)
    invariant every _, kept in markers { are_current(readings[at..], kept) }

    spec later = merged
    add_earlier_markers(edit merged, reading)
    proof older_reading_keeps_terms(readings[at + 1..], reading)
    proof merging_keeps_current(readings[at + 1..], reading, later, merged)
    if reading.survey.date <= last_day { markers[reading.survey.date] = merged }
  }

  Corrections { readings, markers }
}

fn add_earlier_markers(edit markers: Map<ProjectId, Marker>, earlier: Reading) {
  claim every project: ProjectId { is_merged(earlier, old markers, markers, project) }

  for place, marker in earlier.markers {
    invariant every id: ProjectId { is_partly_merged(earlier, old markers, markers, id) }
    invariant every done, merged in earlier.markers {
      _rest.has(done)
        or (earlier.roster.ids.get(done) is some(id)
          and every term in merged.terms { keeps_grant(markers, id, term.grant) })
    }

    project = earlier.roster.ids[place]
    markers[project] = if markers.get(project) is some(later) {
      marker.revised_by(later)
    } else {
      marker
    }
  }
}

// Returns the readings that have a say on a day. They go back to the survey before the day even if
// the one after is nearer, since by then a grant that has ended may have been taken out.
pub fn Corrections.readings_on(self, day: Date) -> [Reading] {
  start = @readings.find_last_where(reading => reading.survey.date <= day) else 0
  @readings[start..]
}

pub fn Corrections.markers_on(self, day: Date) -> read Map<ProjectId, Marker> {
  claim are_current(@readings, result)

  @markers[@readings_on(day)[0].survey.date]
}
