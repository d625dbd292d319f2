// The lab in the owner's examples. mice (1 MB) and flies (NSF, 1 MB) both link to data/genome (8
// MB).
import ../bills { Bill }
import ../money { Amount }
import ../statements
import ../surveys { Survey }
import ./helpers { add_project, january, set_size, survey_of }

pub fn nih_until(last: Str) -> Text { "NIH 2025-07-01 2026-{last}" }

// `marker` is that of mice, and `mice` is where its folder is.
pub fn lab_on(day: Str, marker: Str, mice: Str = "mice") -> Survey {
  var survey = survey_of(day, [])
  set_size(edit survey, "data/genome", 8_000_000)
  survey.devices["."] = 1
  for (project, text, inode) in [("flies", "NSF 2025-07-01 2026-12-31", 20), (mice, marker, 10)] {
    add_project(edit survey, project, text, inode)
    set_size(edit survey, project, 1_000_000)
    survey.links["{project}/genome"] = "data/genome"
  }

  survey
}

// Returns the title of each statement in a bill.
pub fn charges(surveys: [Survey], amount: Amount = 3100.00) -> Text {
  timeline = january(surveys)
  parts = statements.whole_bill(Bill(amount, timeline), timeline)
  parts.split_text("\n\n").list()[3..].map(part => part.lines()[0]).join("; ")
}
