// The folder of saved surveys, which has one file for each date, such as 2026-01-31.json.
// It also has one for each revision of a closed month, such as 2026-01.revision-1.json.
import crc
import io
import json { Json, RawJson }
import time { Date, YearMonth }
import ./revisions { Revision }
import ./saved_surveys
import ./surveys { Survey }

pub data History { folder: Path }

pub data DamagedSurvey { file: Text, detail: Text }

pub DamagedSurvey is Shown {
  fn text(self) -> LogLine { "the survey {@file} is damaged: {@detail}" }
}

fn History.file(self, date: Date) -> Path { "{@folder}/{date}.json" }

pub fn History.dates(self) -> List<Date> {
  io.list_names(@folder).filter_map(name => Date.parse(try name.strip_suffix(".json")))
}

// Only an estimate needs a folder's plain files. A bill goes by their total.
pub fn History.load(self, date: Date, with_plain_files: Bool = true) -> Survey {
  path = @file(date)
  contents = io.read(path)
  survey = saved_surveys.decode(contents, with_plain_files) catch e {
    fail DamagedSurvey { file: path.display(), detail: "{e}" }
  }

  if survey.date != date {
    fail DamagedSurvey { file: path.display(), detail: "it's dated {survey.date}" }
  }

  survey
}

// Waits for any other survey or revision to be saved.
pub fn History.lock_existing(self) -> io.Lock { io.lock("{@folder}/") }

// A new folder is private, since a survey has the names of folders that others may not be
// allowed to see.
pub fn History.lock(self) -> io.Lock {
  io.make_private_folders(@folder)
  @lock_existing()
}

pub fn History.save(self, survey: Survey) {
  io.save(@file(survey.date), saved_surveys.encode(survey))
}

pub data DamagedRevision { file: Text, detail: Text }

pub DamagedRevision is Shown {
  fn text(self) -> LogLine { "the revision {@file} is damaged: {@detail}" }
}

// Most of a revision is text, where damage would otherwise be printed as part of a bill.
data RevisionFile { crc32: u32, revision: RawJson }

RevisionFile is Json { is_saved = true }

fn revision_name(month: YearMonth, number: Int) -> Text { "{month}.revision-{number}.json" }

fn parse_revision_name(name: Str) -> (YearMonth, Int)? {
  (start, end) = name.trim_suffix(".json").cut_text(".revision-")
  (month, number) = (try YearMonth.parse(start), try (try end).to_int())
  if number >= 1 and name == revision_name(month, number) { (month, number) } else { none }
}

// Returns the number of each closed month's latest revision.
pub fn History.closed_months(self) -> Map<YearMonth, Int> {
  var latest = Map<YearMonth, Int>()
  for (month, number) in io.list_names(@folder).filter_map(name => parse_revision_name(name)) {
    latest[month] = max(number, latest.get(month) else number)
  }

  latest
}

pub fn History.load_revision(self, month: YearMonth, number: Int) -> Revision {
  claim if succeeds { result.month == month and result.number == number }

  path: Path = "{@folder}/{revision_name(month, number)}"
  contents = io.read(path)
  file = path.display()
  {
    saved = json.decode_saved<RevisionFile>(contents)
    if crc.crc32(0, saved.revision.text()) != saved.crc32 {
      fail DamagedRevision { file, detail: "its checksum is wrong" }
    }

    revision = json.decode_saved<Revision>(saved.revision.text())
    if revision.month != month or revision.number != number {
      fail DamagedRevision { file, detail: "it's revision {revision.number} of {revision.month}" }
    }

    revision
  } catch json.Error(e) {
    fail DamagedRevision { file, detail: "{e}" }
  }
}

pub fn History.add_revision(self, revision: Revision) {
  // It fails rather than replace a file.
  claim never uses files except [io.save_new]

  encoded = json.encode_raw(revision)
  io.save_new(
    "{@folder}/{revision_name(revision.month, revision.number)}",
    json.encode(RevisionFile { crc32: crc.crc32(0, encoded.text()), revision: encoded }),
  )
}
