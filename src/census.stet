// Decides which of a survey's folders are projects on a day that goes by it. They needn't be those
// that it found markers in, since a marker can be written late, deleted or moved.
import time { Date }
import ./corrections { Corrections }
import ./places
import ./projects { Roster }
import ./surveys { Survey }

pub type Census {
  pub readonly roster: Roster,  // including the projects that only other surveys have markers for
  surveyed: Date,
  marked: Set<Text>,       // the folders that this survey has markers for
  non_folders: Set<Text>,  // the places in the roster where this survey has a link or a file
  corrections: read Corrections,
}

pub fn Census.new(survey: Survey, corrections: Corrections) -> Census {
  readings = corrections.readings_on(survey.date)
  previous = corrections.readings.last_where(reading => reading.survey.date < survey.date)
  var roster = readings[0].roster, later = List<read Roster>()
  if previous is some(reading) { roster.add_earlier(reading.roster, survey) }
  for reading in readings[1..] { later.push(reading.roster) }
  roster.add_later(later)

  Census {
    surveyed: survey.date,
    marked: Set.of(readings[0].markers.keys()),
    non_folders: survey.non_folders_among(Set.of(roster.ids.keys())),
    roster,
    corrections,
  }
}

pub fn Census.projects_on(self, day: Date) -> Set<Text> {
  var claimed = Set.of(@roster.ids.keys())
  claimed.retain(place => @is_claimed(place, day))
  repeats = claimed.filter(place => @gives_way(place, claimed, day))
  for place in repeats { _ = claimed.swap_remove(place) }
  claimed
}

// A marker that was written after the survey still claims its branch there: on the days that it has
// a grant for, and on all of them if it has one for the survey's own date. One that was deleted
// since the previous survey claims it on the earlier days that it has a grant for. No marker claims
// a link or a file that the survey has in its folder's place.
fn Census.is_claimed(self, place: Str, day: Date) -> Bool {
  if @non_folders.has(place) { return false }
  @marked.has(place) or @has_grant(place, day) or @has_grant(place, @surveyed)
}

// A marker that's moved up or down is a deleted one in one folder, and a new one in another. Both
// can claim a day, so the inner one gives way, or its grant would pay for two shares.
fn Census.gives_way(self, place: Str, claimed: Set<Text>, day: Date) -> Bool {
  around = places.nearest(place, at => at != place and claimed.has(at)) else return false
  (inner, outer) = (@roster.ids[place], @roster.ids[around])
  were_seen_together = @corrections.readings_on(day)
    .any(reading => reading.has_marker_of(inner) and reading.has_marker_of(outer))
  if were_seen_together { return false }

  markers = @corrections.markers_on(day)
  markers[inner].agrees_with(markers[outer], day)
}

fn Census.has_grant(self, place: Str, day: Date) -> Bool {
  @corrections.markers_on(day).get(@roster.ids[place])?.grant_on(day) is not none
}
