// Loads the timeline that a month's draft is worked out from.
import time { Date, YearMonth }
import ./history { History }
import ./markers { Grant }
import ./refusals { Refusal }
import ./timeline { Timeline }

// Surveys after `as_of` are left out.
pub data Draft { month: YearMonth, as_of: Date? = none, fallback: Grant? }

pub fn Draft.timeline(self, history: History) -> Timeline {
  dates = @survey_dates(history)
  if dates.is_empty() { fail Refusal.no_surveys }
  @timeline_from(history, dates)
}

// A bill is only kept once a survey has seen how the month ended.
pub fn Draft.finished_timeline(self, history: History) -> Timeline {
  dates = @survey_dates(history)
  if not dates.any(date => date >= @month.last_day()) { fail Refusal.unsurveyed_end }
  @timeline_from(history, dates)
}

fn Draft.survey_dates(self, history: History) -> List<Date> {
  var dates = history.dates()
  if @as_of is some(last) { dates.retain(date => date <= last) }
  dates
}

fn Draft.timeline_from(self, history: History, dates: [Date]) -> Timeline {
  timeline = Timeline(@month, dates, @fallback, date => history.load(date, with_plain_files: false))
  if @fallback is some(grant) and not timeline.has_project_of(grant) {
    fail Refusal.grant_not_billed
  }

  timeline
}
