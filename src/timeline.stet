// Turns occasional surveys into the bytes that were held on each day of a month.
import time { Date, YearMonth }
import ./census { Census }
import ./corrections { Corrections, has_day }
import ./holdings { Holding }
import ./markers { Grant, Marker }
import ./projects { ProjectId, Roster }
import ./sightings
import ./surveys { Survey }
import ./usage { Share }

// What a bill needs of one survey.
pub data Digest {
  date: Date,
  root: Text,
  total_bytes: i128,
  gaps_of_unknown_size: List<Text>,
  holdings: Map<Date, Frozen<List<Holding>>>,  // for each day that goes by this survey
  roster: Roster,  // including the projects that only other surveys have markers for
}

pub type Timeline {
  pub readonly month: YearMonth,
  pub readonly fallback: Grant?,  // pays for the space that no project uses
  pub readonly corrections: Corrections,
  digests: List<Digest>,  // oldest first
} where digests.size > 0

// `bytes` is the size of the whole holding, of which this is one share.
pub data Usage { share: Share, bytes: i128 } where bytes >= 0

// Returns the date that's nearest to `day`, or the earlier of two.
pub fn nearest_date(dates: [Date], day: Date) -> Date? {
  dates.min_by(date => (time.days_between(date, day).abs(), date))
}

// `load` is called for one survey at a time, since each may be large.
pub fn Timeline.new<E>(
  month: YearMonth,
  survey_dates: [Date],
  fallback: Grant?,
  load: fn(Date) -> Survey fails E,
) -> Timeline {
  require not survey_dates.is_empty()
  claim if succeeds { result.month == month and result.fallback == fallback }

  // It starts at the newest survey and skips none, so it misses no correction.
  claim if succeeds {
    readings = result.corrections.readings
    readings.size <= survey_dates.size and every at, reading in readings {
      reading.survey.date == survey_dates.sorted()[survey_dates.size - readings.size + at]
    }
  }

  dates = survey_dates.sorted()
  first = dates.find_last_where(date => date <= month.first_day()) else 0
  last = dates.find_where(date => date >= month.last_day()) else (dates.size - 1)
  corrections = Corrections(sightings.load_readings(dates, first, load), dates[last])
  var digests = List<Digest>()
  for date in dates[first..last + 1] {
    days = days_of(month).filter(day => nearest_date(dates, day) == date)
    digests.push(Digest(load(date), corrections, days))
  }

  Timeline { month, fallback, corrections, digests }
}

fn Digest.new(survey: Survey, corrections: Corrections, days: [Date]) -> Digest {
  census = Census(survey, corrections)
  Digest {
    date: survey.date,
    root: survey.root,
    total_bytes: survey.total_bytes(),
    gaps_of_unknown_size: survey.gaps_of_unknown_size(),
    holdings: holdings_by_day(survey, census, days),
    roster: census.roster,
  }
}

// Holdings are slow to work out, so days in a row with the same projects share theirs.
fn holdings_by_day(
  survey: Survey,
  census: Census,
  days: [Date],
) -> Map<Date, Frozen<List<Holding>>> {
  var by_day = Map<Date, Frozen<List<Holding>>>(), held = Frozen.of(List<Holding>())
  var day_before: Set<Text>? = none
  for day in days {
    projects = census.projects_on(day)
    if projects != day_before { held = Frozen.of(holdings.of(survey, projects)) }
    by_day[day] = held
    day_before = projects
  }

  by_day
}

fn by_place(markers: Map<ProjectId, Marker>, roster: Roster) -> Map<Text, Marker> {
  Map.of_pairs(roster.ids.filter_map((place, project) => (place, try markers.get(project))))
}

fn days_of(month: YearMonth) -> List<Date> { month.first_day().through(month.last_day()) }

pub fn Timeline.days(self) -> List<Date> { days_of(@month) }

// Returns the digest of the survey that a day's sizes come from.
pub fn Timeline.source_of(self, day: Date) -> read Digest {
  date = nearest_date(@digests.map(digest => digest.date), day)
  @digests.first_where(digest => digest.date == date) else panic("there is a digest")
}

// The fallback has no marker of its own, so its dates are those that any project's marker gives it.
fn Timeline.fallback_on(self, day: Date) -> Grant? {
  grant = try @fallback
  if @corrections.markers_on(day).any((_, marker) => marker.grant_on(day) == grant) {
    grant
  } else {
    none
  }
}

// Whether a day is within the dates of a share's grant, as the newest survey that names it has
// them.
pub spec fn Timeline.may_charge(self, share: Share, day: Date) -> Bool {
  :grant(grant) = share.payer else return true
  if share.project is some(place) {
    @source_of(day).roster.ids.get(place) is some(project)
      and has_day(@corrections.readings, project, grant, day)
  } else {
    @fallback == grant
      and any project: ProjectId { has_day(@corrections.readings, project, grant, day) }
  }
}

pub fn Timeline.usage_on(self, day: Date) -> List<Usage> {
  require day.year_month() == @month

  // No grant pays for a day outside its dates.
  claim every held in result { @may_charge(held.share, day) }

  source = @source_of(day)
  markers = by_place(@corrections.markers_on(day), source.roster)
  usage_of(source.holdings[day], source.date, markers, day, @fallback_on(day))
}

// Whether a grant is in the month's bill even with no fallback.
pub fn Timeline.has_project_of(self, grant: Grant) -> Bool {
  @days().any(day => @usage_on(day).any(held => {
    held.share.project is not none and held.share.payer.grant_name() == grant
  }))
}

fn usage_of(
  all: [Holding],
  surveyed: Date,
  markers: Map<Text, Marker>,
  day: Date,
  fallback: Grant?,
) -> List<Usage> {
  claim every held in result { markers_allow(held.share, markers, day, fallback) }

  all.flat_map(holding => {
    usage.shares(holding, surveyed, markers, day, fallback)
      .map(share => Usage { share, bytes: holding.bytes })
  })
}

spec fn markers_allow(
  share: Share,
  markers: Map<Text, Marker>,
  day: Date,
  fallback: Grant?,
) -> Bool {
  :grant(grant) = share.payer else return true
  project = share.project else return fallback == grant
  markers.get(project) is some(marker)
    and any term in marker.terms { term.grant == grant and term.first <= day <= term.last }
}
