import file_details
import system { FakeDisk }
import server/scenarios { check_all_or_nothing, write_file }
import ./bills { Bill }
import ./money
import ./support/helpers { date, january, survey_of }

fn save_a_survey() -> u8 {
  history = History { folder: "saved" }
  {
    _lock = history.lock()
    history.save(survey_of("2026-01-15", [("p", "", 1)]))
  } catch _ {
    return 1
  }

  0
}

test "whatever fails, a survey is saved whole or not at all" with scenarios {
  scenarios.run(save_a_survey, autostart: false, () => {
    if each(false, true) { write_file("saved/2026-01-15.json", "an older survey") }
    check_all_or_nothing("--surveys saved")
  })
}

test "a survey reads back as it was saved" (drawn: Survey)
    with Fs, Disk, FileInfo, FileControl = FakeDisk.new() {
  // A former project has a time of birth and no marker. No scan or saved file gives another kind.
  var survey = drawn
  survey.former_projects.retain(
    (place, found) => found.birth is not none and not drawn.projects.has(place)
  )
  history = History { folder: "." }
  io.save("notes.json", "")
  history.save(survey)
  expect history.dates() == [survey.date]
  expect history.load(survey.date) == survey
}

test "a survey that's cut short, impossible or misnamed is refused"
    with Fs, Disk, FileInfo, FileControl = FakeDisk.new() {
  whole = saved_surveys.encode(survey_of("2026-01-15", [("p", "", 77)]))
  io.save(
    "2026-01-15.json",
    each(copy whole[..30], whole.replace("77", "-1"), whole.replace("-15", "-16")),
  )
  expect History { folder: "." }.load(date("2026-01-15")) fails DamagedSurvey { .. }
}

test "a new folder of surveys is private" with Fs, Disk, FileInfo, FileControl = FakeDisk.new() {
  _lock = History { folder: "saved" }.lock()
  expect (file_details.metadata_of(io.Folder.open_to_read("saved")).mode & 0o777) == 0o700
}

fn revision_for(number: Int, amount: Int = 31) -> Revision {
  timeline = january([survey_of("2026-01-31", [("p", "A 2026-01-01 2026-01-10", 1)])])
  Revision(number, "late", Bill(money.Money.units(amount * 100), timeline), timeline)
}

test "revisions read back as they were saved, and are never replaced"
    with Fs, Disk, FileInfo, FileControl = FakeDisk.new() {
  history = History { folder: "." }
  for number in 1..=10 { history.add_revision(revision_for(number)) }
  expect history.add_revision(revision_for(2, amount: 62)) fails io.Error { reason: :exists, .. }
  month = date("2026-01-01").year_month()
  expect history.closed_months() == Map.of_pairs([(month, 10)]) and history.dates().is_empty()
  for number in 1..=10 {
    expect history.load_revision(month, number) == revision_for(number)
  }
}

test "other files aren't taken for revisions" {
  for end in ["1", "1.json.bak", "01.json", "+1.json", "0.json", "-1.json", ".json"] {
    expect parse_revision_name("2026-01.revision-{end}") is none
  }

  expect parse_revision_name("2026-01-31.json") is none
}

test "a revision that's cut short, altered or misnamed is refused"
    with Fs, Disk, FileInfo, FileControl = FakeDisk.new() {
  history = History { folder: "." }
  history.add_revision(revision_for(1))
  history.add_revision(revision_for(2))
  whole = io.read_text("2026-01.revision-1.json")
  (name, contents) = each(
    ("2026-01.revision-1.json", copy whole[..whole.size - 1]),
    ("2026-01.revision-1.json", whole.replace("Grant A: 10.00", "Grant A: 11.00")),
    ("2026-01.revision-1.json", whole.replace("late", "lame")),
    ("2026-01.revision-2.json", copy whole),
    ("2026-02.revision-1.json", copy whole),
  )
  io.save("./{name}", contents)
  (month, number) = parse_revision_name(name) else panic("that's a revision's name")
  expect history.load_revision(month, number) fails DamagedRevision { .. }
}
