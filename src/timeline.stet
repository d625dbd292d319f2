// Turns occasional surveys into the bytes that were held on each day of a month.
import time { Date, YearMonth }
import ./holdings { Holding }
import ./markers { Marker }
import ./surveys { Survey }
import ./usage { Share }

// What a bill needs of one survey. `markers` includes the corrections of every later survey.
pub data Snapshot {
  date: Date,
  root: Text,
  total_bytes: i128,
  holdings: List<Holding>,
  markers: Map<Text, Marker>,
}

// The snapshots are in the order of their dates.
pub data Timeline { month: YearMonth, snapshots: List<Snapshot> } where snapshots.size > 0

// `bytes` is the size of the whole holding, of which this is one share.
pub data Usage { share: Share, bytes: i128 } where bytes >= 0

// Returns the date that's nearest to `day`, or the earlier of two.
pub fn nearest_date(dates: [Date], day: Date) -> Date? {
  dates.min_by(date => (time.days_between(date, day).abs(), date))
}

// `load` is called for one survey at a time, since each may be large.
pub fn Timeline.new<E>(
  month: YearMonth,
  survey_dates: [Date],
  load: fn(Date) -> Survey fails E,
) -> Timeline {
  require not survey_dates.is_empty()

  dates = survey_dates.sorted()
  first = dates.find_last_where(date => date <= month.first_day()) else 0
  last = dates.find_where(date => date >= month.last_day()) else (dates.size - 1)
  var snapshots = List<Snapshot>(), markers = Map<Text, Marker>()
  for at in reverse first..dates.size {
    var survey = load(dates[at])
    add_earlier_markers(edit markers, survey)
    if at > last { continue }
    add_backdated_projects(edit survey, markers)
    snapshots.push(Snapshot {
      date: survey.date,
      root: survey.root,
      total_bytes: survey.total_bytes(),
      holdings: holdings.of(survey),
      markers,
    })
  }

  snapshots.reverse()
  Timeline { month, snapshots }
}

fn add_earlier_markers(edit markers: Map<Text, Marker>, earlier: Survey) {
  for project, marker in earlier.markers {
    markers[project] = if markers.get(project) is some(later) {
      marker.revised_by(later)
    } else {
      marker
    }
  }
}

// A marker that was written after a survey still claims its branch there, if its dates go back
// that far.
fn add_backdated_projects(edit survey: Survey, markers: Map<Text, Marker>) {
  for project, marker in markers {
    if marker.grant_on(survey.date) is not none { survey.markers[project] = marker }
  }
}

pub fn Timeline.days(self) -> List<Date> { @month.first_day().through(@month.last_day()) }

// Returns the snapshot that a day's sizes come from.
pub fn Timeline.source_of(self, day: Date) -> read Snapshot {
  date = nearest_date(@snapshots.map(snapshot => snapshot.date), day)
  @snapshots.first_where(snapshot => snapshot.date == date) else panic("there is a snapshot")
}

// The markers go back to the survey before the day even if the one after is nearer, since by then
// a grant that has ended may have been taken out.
fn Timeline.markers_on(self, day: Date) -> read Map<Text, Marker> {
  at = @snapshots.find_last_where(snapshot => snapshot.date <= day) else 0
  @snapshots[at].markers
}

pub fn Timeline.usage_on(self, day: Date) -> List<Usage> {
  source = @source_of(day)
  markers = @markers_on(day)
  source.holdings.flat_map(holding => {
    usage.shares(holding, source.date, markers, day)
      .map(share => Usage { share, bytes: holding.bytes })
  })
}
