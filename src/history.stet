// The folder of saved surveys, which has one file for each date, such as 2026-01-31.json.
import io
import json
import time { Date }
import ./surveys { Survey }

pub data History { folder: Path }

pub data DamagedSurvey { file: Text, detail: Text }

pub DamagedSurvey is Shown {
  fn text(self) -> LogLine { "the survey {@file} is damaged: {@detail}" }
}

fn History.file(self, date: Date) -> Path { "{@folder}/{date}.json" }

pub fn History.dates(self) -> List<Date> {
  io.list_names(@folder).filter_map(name => Date.parse(try name.strip_suffix(".json")))
}

pub fn History.load(self, date: Date) -> Survey {
  path = @file(date)
  contents = io.read(path)
  survey = json.decode_saved<Survey>(contents) catch e {
    fail DamagedSurvey { file: path.display(), detail: "{e}" }
  }

  if survey.date != date {
    fail DamagedSurvey { file: path.display(), detail: "it's dated {survey.date}" }
  }

  survey
}

// Waits for any other survey to finish. A new folder is private, since a survey has the names of
// folders that others may not be allowed to see.
pub fn History.lock(self) -> io.Lock {
  io.make_private_folders(@folder)
  io.lock("{@folder}/")
}

pub fn History.save(self, survey: Survey) { io.save(@file(survey.date), json.encode(survey)) }
