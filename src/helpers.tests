import time { Date }
import ./markers { Grant }
import ./surveys { Survey }
import ./timeline { Timeline }

pub fn date(text: Str) -> Date { Date.parse(text) else panic("a test's date is valid") }

// A survey of projects that each hold only their own data, given as a folder, a marker and a size.
pub fn survey_of(day: Str, projects: [(Str, Str, Int)]) -> Survey {
  var survey = Survey { date: date(day), root: "/lab" }
  for (folder, marker, bytes) in projects {
    survey.markers[folder] = markers.parse(marker)
    survey.folders[folder] = bytes
  }

  survey
}

pub fn january(surveys: [Survey], fallback: Grant? = none) -> Timeline {
  Timeline(date("2026-01-01").year_month(), surveys.map(survey => survey.date), fallback, day => {
    surveys.first_where(survey => survey.date == day) else panic("that date was listed")
  })
}
