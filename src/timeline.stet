// Turns occasional surveys into the bytes that were held on each day of a month.
part proofs/timeline

import time { Date, YearMonth }
import ./holdings { Holding }
import ./markers { Grant, Marker, Term }
import ./places
import ./projects { ProjectId, Roster }
import ./sightings { Reading }
import ./surveys { Survey }
import ./usage { Share }

// What a bill needs of one survey. `markers` includes the corrections of every later survey.
pub data Snapshot {
  date: Date,
  root: Text,
  total_bytes: i128,
  gaps_of_unknown_size: List<Text>,
  holdings: Map<Date, Frozen<List<Holding>>>,  // for each day that goes by this survey
  roster: Roster,  // including the projects that only other surveys have markers for
  markers: Map<ProjectId, Marker>,
}

pub spec fn has_term(reading: Reading, project: ProjectId, term: Term) -> Bool {
  any place, marker in reading.markers {
    reading.roster.ids.get(place) == project and marker.terms.has(term)
  }
}

pub spec fn names(reading: Reading, project: ProjectId, grant: Grant) -> Bool {
  any term: Term { term.grant == grant and has_term(reading, project, term) }
}

// Whether a term is in the newest reading that names its grant for this project, at any path.
pub spec fn is_current(readings: [Reading], project: ProjectId, term: Term) -> Bool {
  any at in 0..readings.size {
    has_term(readings[at], project, term)
      and every newer in 0..at { not names(readings[newer], project, term.grant) }
  }
}

pub spec fn has_day(readings: [Reading], project: ProjectId, grant: Grant, day: Date) -> Bool {
  any term: Term {
    is_current(readings, project, term) and term.grant == grant and term.first <= day <= term.last
  }
}

pub spec fn are_current(readings: [Reading], markers: Map<ProjectId, Marker>) -> Bool {
  every project, marker in markers {
    every term in marker.terms { is_current(readings, project, term) }
  }
}

pub type Timeline {
  pub readonly month: YearMonth,
  pub readonly fallback: Grant?,                    // pays for the space that no project uses
  snapshots: List<Snapshot>,                        // oldest first
  pub readonly readings: ProofOnly<List<Reading>>,  // newest first
} where snapshots.size > 0
  // No dates are kept that a later survey has corrected.
  claim every snapshot in @snapshots { are_current(@readings, snapshot.markers) }

// `bytes` is the size of the whole holding, of which this is one share.
pub data Usage { share: Share, bytes: i128 } where bytes >= 0

// Returns the date that's nearest to `day`, or the earlier of two.
pub fn nearest_date(dates: [Date], day: Date) -> Date? {
  dates.min_by(date => (time.days_between(date, day).abs(), date))
}

// `load` is called for one survey at a time, since each may be large.
pub fn Timeline.new<E>(
  month: YearMonth,
  survey_dates: [Date],
  fallback: Grant?,
  load: fn(Date) -> Survey fails E,
) -> Timeline {
  require not survey_dates.is_empty()
  claim if succeeds { result.month == month and result.fallback == fallback }

  // It starts at the newest survey and skips none, so it misses no correction.
  claim if succeeds {
    result.readings.size <= survey_dates.size and every age, reading in result.readings {
      reading.survey.date == survey_dates.sorted()[survey_dates.size - 1 - age]
    }
  }

  dates = survey_dates.sorted()
  first = dates.find_last_where(date => date <= month.first_day()) else 0
  last = dates.find_where(date => date >= month.last_day()) else (dates.size - 1)
  by_survey = sightings.markers_by_survey(dates, dates[first], load)
  var corrected = Map<Date, Map<ProjectId, Marker>>(), markers = Map<ProjectId, Marker>()
  spec var readings: List<Reading> = []
  for at in reverse first..dates.size {
    invariant readings.size == dates.size - at

    // `markers` forgets no grant, so an older survey can't bring back dates that were corrected.
    invariant are_current(readings, markers) and has_every_grant(readings, markers)
    invariant every _, kept in corrected { are_current(readings, kept) }

    reading = by_survey[dates[at]]
    spec later = markers
    add_earlier_markers(edit markers, reading)
    proof older_reading_keeps_terms(readings, reading)
    proof merging_keeps_current(readings, reading, later, markers)
    spec readings += [reading]
    if at <= last { corrected[dates[at]] = markers }
  }

  rosters = dates[first..].map(date => by_survey[date].roster)
  marked = dates[first..].map(date => by_survey[date].marked_projects())
  var snapshots = List<Snapshot>()
  for at in first..=last {
    survey = Survey { ..load(dates[at]), markers: by_survey[dates[at]].markers }
    before = max(at - 1, first)
    previous = MarkersSince { markers: corrected[dates[before]], marked: marked[before - first..] }
    current = MarkersSince { markers: corrected[dates[at]], marked: marked[at - first..] }
    var roster = rosters[at - first]
    roster.add_earlier(rosters[before - first], survey)
    roster.add_later(rosters[at - first + 1..])
    days = days_of(month).filter(day => nearest_date(dates, day) == survey.date)
    snapshots.push(Snapshot {
      date: survey.date,
      root: survey.root,
      total_bytes: survey.total_bytes(),
      gaps_of_unknown_size: survey.gaps_of_unknown_size(),
      holdings: holdings_by_day(survey, roster, previous, current, days),
      roster,
      markers: corrected[dates[at]],
    })
  }

  Timeline { month, fallback, snapshots, readings: proof_only(readings) }
}

fn add_earlier_markers(edit markers: Map<ProjectId, Marker>, earlier: Reading) {
  claim every project: ProjectId { is_merged(earlier, old markers, markers, project) }

  for place, marker in earlier.markers {
    invariant every id: ProjectId { is_partly_merged(earlier, old markers, markers, id) }
    invariant every done, merged in earlier.markers {
      _rest.has(done)
        or (earlier.roster.ids.get(done) is some(id)
          and every term in merged.terms { keeps_grant(markers, id, term.grant) })
    }

    project = earlier.roster.ids[place]
    markers[project] = if markers.get(project) is some(later) {
      marker.revised_by(later)
    } else {
      marker
    }
  }
}

// What one survey and all the later ones have.
data MarkersSince {
  markers: Map<ProjectId, Marker>,
  marked: [Set<ProjectId>],  // the projects that each of those surveys has a marker for
}

// A marker that's moved up or down is a deleted one in one folder, and a new one in another. Both
// can claim a day, so the inner one is left out, or its grant would pay for two shares.
fn MarkersSince.remove_repeats(self, edit claimed: Map<Text, Marker>, roster: Roster, day: Date) {
  repeats = Set.of(claimed.keys().filter(place => {
    around = places.nearest(place, at => at != place and claimed.has(at)) else return false
    (inner, outer) = (roster.ids[place], roster.ids[around])
    not @marked.any(found => found.has(inner) and found.has(outer))
      and claimed[place].agrees_with(claimed[around], day)
  }))

  claimed.retain((place, _) => not repeats.has(place))
}

// A marker that was written after a survey still claims its branch there: on the days that it has a
// grant for, and on all of them if it has one for the survey's own date. One that was deleted since
// the `previous` survey claims it on the earlier days that it has a grant for. No marker claims a
// link or a file that the survey has in its folder's place.
fn holdings_by_day(
  survey: Survey,
  roster: Roster,
  previous: MarkersSince,
  current: MarkersSince,
  days: [Date],
) -> Map<Date, Frozen<List<Holding>>> {
  surveyed = Set.of(survey.markers.keys())
  non_folders = survey.non_folders_among(Set.of(roster.ids.keys()))
  var by_day = Map<Date, Frozen<List<Holding>>>(), held = Frozen.of(List<Holding>())
  var projects = Set<Text>()
  for day in days {
    since = if day < survey.date { previous } else { current }
    var claimed = by_place(since.markers, roster)
    claimed.retain((place, _) => not non_folders.has(place))
    claimed.retain((place, marker) => {
      surveyed.has(place)
        or marker.grant_on(day) is not none
        or current.markers.get(roster.ids[place])?.grant_on(survey.date) is not none
    })

    since.remove_repeats(edit claimed, roster, day)
    if by_day.is_empty() or Set.of(claimed.keys()) != projects {
      projects = Set.of(claimed.keys())
      held = Frozen.of(holdings.of(survey, projects))
    }

    by_day[day] = held
  }

  by_day
}

fn by_place(markers: Map<ProjectId, Marker>, roster: Roster) -> Map<Text, Marker> {
  Map.of_pairs(roster.ids.filter_map((place, project) => (place, try markers.get(project))))
}

fn days_of(month: YearMonth) -> List<Date> { month.first_day().through(month.last_day()) }

pub fn Timeline.days(self) -> List<Date> { days_of(@month) }

// Returns the snapshot that a day's sizes come from.
pub fn Timeline.source_of(self, day: Date) -> read Snapshot {
  date = nearest_date(@snapshots.map(snapshot => snapshot.date), day)
  @snapshots.first_where(snapshot => snapshot.date == date) else panic("there is a snapshot")
}

// The markers go back to the survey before the day even if the one after is nearer, since by then
// a grant that has ended may have been taken out.
fn Timeline.markers_on(self, day: Date) -> read Map<ProjectId, Marker> {
  at = @snapshots.find_last_where(snapshot => snapshot.date <= day) else 0
  @snapshots[at].markers
}

// The fallback has no marker of its own, so its dates are those that any project's marker gives it.
fn Timeline.fallback_on(self, day: Date) -> Grant? {
  grant = try @fallback
  if @markers_on(day).any((_, marker) => marker.grant_on(day) == grant) { grant } else { none }
}

// Whether a day is within the dates of a share's grant, as the newest survey that names it has
// them.
pub spec fn Timeline.may_charge(self, share: Share, day: Date) -> Bool {
  :grant(grant) = share.payer else return true
  if share.project is some(place) {
    @source_of(day).roster.ids.get(place) is some(project)
      and has_day(@readings, project, grant, day)
  } else {
    @fallback == grant and any project: ProjectId { has_day(@readings, project, grant, day) }
  }
}

pub fn Timeline.usage_on(self, day: Date) -> List<Usage> {
  require day.year_month() == @month

  // No grant pays for a day outside its dates.
  claim every held in result { @may_charge(held.share, day) }

  source = @source_of(day)
  markers = by_place(@markers_on(day), source.roster)
  usage_of(source.holdings[day], source.date, markers, day, @fallback_on(day))
}

// Whether a grant is in the month's bill even with no fallback.
pub fn Timeline.has_project_of(self, grant: Grant) -> Bool {
  @days().any(day => @usage_on(day).any(held => {
    held.share.project is not none and held.share.payer.grant_name() == grant
  }))
}

fn usage_of(
  all: [Holding],
  surveyed: Date,
  markers: Map<Text, Marker>,
  day: Date,
  fallback: Grant?,
) -> List<Usage> {
  claim every held in result { is_within_dates(held.share, markers, day, fallback) }

  all.flat_map(holding => {
    usage.shares(holding, surveyed, markers, day, fallback)
      .map(share => Usage { share, bytes: holding.bytes })
  })
}

spec fn is_within_dates(
  share: Share,
  markers: Map<Text, Marker>,
  day: Date,
  fallback: Grant?,
) -> Bool {
  :grant(grant) = share.payer else return true
  project = share.project else return fallback == grant
  markers.get(project) is some(marker)
    and any term in marker.terms { term.grant == grant and term.first <= day <= term.last }
}
