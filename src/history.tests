import file_details
import system { FakeDisk }
import server/scenarios { check_all_or_nothing, write_file }
import ./helpers { date, survey_of }

fn save_a_survey() -> u8 {
  history = History { folder: "saved" }
  {
    _lock = history.lock()
    history.save(survey_of("2026-01-15", [("p", "", 1)]))
  } catch _ {
    return 1
  }

  0
}

test "whatever fails, a survey is saved whole or not at all" with scenarios {
  scenarios.run(save_a_survey, autostart: false, () => {
    if each(false, true) { write_file("saved/2026-01-15.json", "an older survey") }
    check_all_or_nothing("--surveys saved")
  })
}

test "a survey reads back as it was saved" (survey: Survey)
    with Fs, Disk, FileInfo, FileControl = FakeDisk.new() {
  history = History { folder: "." }
  io.save("notes.json", "")
  history.save(survey)
  expect history.dates() == [survey.date]
  expect history.load(survey.date) == survey
}

test "a survey that's cut short, impossible or misnamed is refused"
    with Fs, Disk, FileInfo, FileControl = FakeDisk.new() {
  whole = json.encode(survey_of("2026-01-15", [("p", "", 77)]))
  io.save(
    "2026-01-15.json",
    each(copy whole[..30], whole.replace("77", "-1"), whole.replace("-15", "-16")),
  )
  expect History { folder: "." }.load(date("2026-01-15")) fails DamagedSurvey { .. }
}

test "a new folder of surveys is private" with Fs, Disk, FileInfo, FileControl = FakeDisk.new() {
  _lock = History { folder: "saved" }.lock()
  expect (file_details.metadata_of(io.Folder.open_to_read("saved")).mode & 0o777) == 0o700
}
