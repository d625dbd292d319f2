// Builds generated labs on a fake disk, surveys them twice, and compares their bills with a model
// that works file by file and day by day. The model calls none of the program's code.
import file_details
import system { FakeDisk }
import ./bills { Bill }
import ./daily
import ./support/helpers { date, january }
import ./support/labs { Folder, Funder, Lab, Project, Step, date_of, parts_of_block }
import ./markers
import ./money { Money }
import ./scan
import ./surveys { Survey }

with Fs, Disk, FileInfo, FileControl = FakeDisk.new()

fn add_usage(lab: Lab, first_day: Int, last_day: Int, edit usage: Map<Text, Int>) {
  for file in lab.files {
    users = lab.users_of(file.names)
    for day in first_day..=last_day {
      if users.is_empty() { usage["unclaimed"] += file.blocks * parts_of_block }
      for user in users {
        term = lab.markers[user][0]
        payer = if term.first <= day <= term.last { term.funder.name } else { "unclaimed" }
        usage[payer] += file.blocks * parts_of_block / users.size
      }
    }
  }
}

fn survey_on(day: Str, other: Survey? = none) -> Survey {
  scan.run("lab", date(day), false, other).survey
}

test "every charge is within a cent of the model's" (
  projects: List<Project>,
  before: List<Step>,
  after: List<Step>,
  cents: u32,
) {
  var lab = Lab(projects)
  var usage = Map.of(Funder.all, funder => (copy funder.name, 0))
  usage["unclaimed"] = 0
  for step in before { lab.apply(step) }
  first = survey_on("2026-01-03")
  add_usage(lab, 1, 11, edit usage)
  for step in after { lab.apply(step) }
  second = survey_on("2026-01-19")
  add_usage(lab, 12, 31, edit usage)

  whole = usage.values().sum()
  for amount in [Int(cents), 100_000_000] {
    bill = Bill(Money.units(amount), january([first, second]))
    for payer, used in usage {
      lines = bill.lines_of(if payer == "unclaimed" { none } else { payer })
      expect (lines.sum(line => line.charge.units) * whole - amount * used).abs() < whole
    }
  }
}

type SurveyDay = Int where -20 <= it <= 40

test "a grant pays for the same days and data, however late its marker was written" (
  others: List<Project>,
  late: Project,
  steps: List<Step>,
  first_day: SurveyDay,
) {
  var lab = Lab(others + [late])
  for step in steps { lab.apply(step) }
  project = late.folder.path.trim_prefix("/here/lab/")
  (first, second) = (survey_on("{date_of(first_day)}"), survey_on("2026-02-15"))
  var unmarked = copy first
  _ = unmarked.markers.swap_remove(project)
  expect paid_by(project, [unmarked, second]) == paid_by(project, [first, second])
}

test "a grant pays for the same days and data, whether its marker or its line is deleted" (
  others: List<Project>,
  finished: Project,
  steps: List<Step>,
  second_day: SurveyDay,
) {
  var lab = Lab(others + [finished])
  first = survey_on("2025-12-10")
  for step in steps { lab.apply(step) }
  project = finished.folder.path.trim_prefix("/here/lab/")
  var emptied = survey_on("{date_of(second_day)}")
  emptied.markers[project].terms.clear()
  var unmarked = copy emptied
  _ = unmarked.markers.swap_remove(project)
  expect paid_by(project, [first, unmarked]) == paid_by(project, [first, emptied])
}

// What a project's grants pay for on each day, in sixtieths of a byte.
fn paid_by(project: Str, surveys: [Survey]) -> List<i128> {
  timeline = january(surveys)
  timeline.days().map(day => {
    timeline.usage_on(day)
      .filter(held => held.share.project == project and held.share.payer is :grant(_))
      .sum(held => held.bytes * parts_of_block / held.share.sharers)
  })
}

fn charges_by_project(cents: u32) -> Map<Text, Int> {
  var charges = Map<Text, Int>()
  for line in Bill(Money.units(cents), january([survey_on("2026-01-15")])).lines {
    share = line.use.share
    charges.get_or_insert("{share.payer} {share.project else ""}", 0) += line.charge.units
  }

  charges
}

test "linking to a dataset again, in any way, doesn't move a cent" (
  others: List<Project>,
  steps: List<Step>,
  cents: u32,
) {
  var lab = Lab(others + [Project { folder: :flies, funder: :nsf, one_end: 1, other_end: 20 }])
  genome_file = u8(lab.files.size - 1)
  for step in steps { lab.apply(step) }
  lab.apply(:folder_link(:flies, :genome))
  charges = charges_by_project(cents)
  for again in [
    Step.folder_link(:flies, :genome),
    :file_link(:flies, genome_file),
    :hard_link(:flies, genome_file),
  ] {
    lab.apply(again)
    expect charges_by_project(cents) == charges
  }
}

type FewSteps = List<Step> where 1 <= it.size <= 3

// Returns the folder that a step makes one link in, and the names of what it links to.
fn ends_of(step: Step, lab: Lab) -> (Folder, List<Text>)? {
  match step {
    :folder_link(folder, target) => (folder, [target.path])
    :file_link(folder, choice) | :hard_link(folder, choice) =>
      (folder, lab.files[Int(choice) % lab.files.size].names)
    :file(_, _) | :indirect_link(_, _, _) => none
  }
}

// In sixtieths of a byte, so that nothing is rounded.
fn shares_by_project(survey: Survey) -> Map<Text, i128> {
  var shares = Map.of(Folder.all, folder => (copy folder.path, i128(0)))
  for held in january([survey]).usage_on(survey.date) {
    project = held.share.project else continue
    shares["/here/lab/{project}"] += held.bytes * parts_of_block / held.share.sharers
  }

  shares
}

test "no link, from anywhere, raises the share of a project that already uses its target" (
  projects: List<Project>,
  steps: List<Step>,
  links: FewSteps,
) {
  set_time_limit(120s)
  var lab = Lab(projects)
  for step in steps { lab.apply(step) }
  var before = shares_by_project(survey_on("2026-01-15"))
  for step in links + links {
    (folder, target) = ends_of(step, lab) else continue
    users = lab.users_of(target)
    is_repeat = lab.users_of([folder.path]).all(project => users.has(project))
    lab.apply(step)
    after = shares_by_project(survey_on("2026-01-15"))
    for project in users { expect after[project] <= before[project] }
    if is_repeat { expect after == before }
    before = after
  }
}

test "a locked folder's files count once, whatever links to them were made since it was read" (
  steps: List<Step>,
  since: List<Step>,
  locked: Folder,
  is_listable: Bool,
) {
  set_time_limit(120s)
  var lab = Lab([])
  for step in steps { lab.apply(step) }
  var survey = survey_on("2026-01-01")
  for step in since.filter(step => step is not :file(_, _)) { lab.apply(step) }
  file_details.chmod(system.any_path(locked.path), if is_listable { 0o400 } else { 0 })
  for day in ["2026-01-02", "2026-01-03"] {
    survey = survey_on(day, survey)
    expect survey.total_bytes() == 512 * lab.files.sum(file => file.blocks)
  }
}

test "a locked folder's files count once, unless they grew and have only new names outside it" (
  steps: List<Step>,
  since: List<(Step, u8, Folder)>,
  locked: Folder,
  is_listable: Bool,
) {
  set_time_limit(120s)
  var lab = Lab([])
  for step in [Step.file(locked, 3)] + steps { lab.apply(step) }
  var survey = survey_on("2026-01-01")
  old_files = lab.files
  for (link, choice, to) in since {
    // No survey could know of a file that's new to the locked folder.
    if link is not :file(_, _) { lab.apply(link) }
    if not labs.is_under(to.path, locked.path) { lab.change(:move(choice, to)) }
  }

  lab.grow_files_across(locked)
  var blocks = lab.files.sum(file => file.blocks)
  for at, was in old_files {
    file = lab.files[at]
    keeps_name =
      file.names.any(name => was.names.has(name) and not labs.is_under(name, locked.path))
    if was.has_name_in(locked) and file.blocks != was.blocks and not keeps_name {
      blocks += was.blocks
    }
  }

  file_details.chmod(system.any_path(locked.path), if is_listable { 0o400 } else { 0 })
  for day in ["2026-01-02", "2026-01-03"] {
    survey = survey_on(day, survey)
    expect survey.total_bytes() == 512 * blocks
  }
}

test "a project that has left a locked folder leaves nothing behind in the estimate" (
  others: List<Project>,
  steps: List<Step>,
  was_estimated: Bool,
) {
  set_time_limit(120s)
  (folder, locked) = each((Folder.pilot, Folder.mice), (Folder.genome, Folder.datasets))
  var lab = Lab(others + [Project { folder, funder: :nih, one_end: 1, other_end: 31 }])
  for step in steps { lab.apply(step) }
  var known = survey_on("2026-01-01")
  if was_estimated { known = survey_while_locked(locked, known) }
  lab.move(folder.path, "/here/lab/moved")

  (actual, estimate) = (survey_on("2026-01-02"), survey_while_locked(locked, known))
  expect estimate.markers == actual.markers
  expect estimate.total_bytes() == actual.total_bytes()
  expect estimate.links.all((link, _) => not labs.is_under("/here/lab/{link}", folder.path))
}

fn survey_while_locked(folder: Folder, other: Survey) -> Survey {
  file_details.chmod(system.any_path(folder.path), 0)
  survey = survey_on("2026-01-02", other)
  file_details.chmod(system.any_path(folder.path), 0o700)
  survey
}

test "locking a folder changes no charge, and labels exactly its files as estimated" (
  projects: List<Project>,
  steps: List<Step>,
  locked: Folder,
  is_listable: Bool,
) {
  var lab = Lab(projects)
  for step in steps { lab.apply(step) }
  price_of_block = 31 * parts_of_block  // This leaves nothing to round.
  amount = Money.units(price_of_block * lab.files.sum(file => file.blocks))
  readable = survey_on("2026-01-01")
  file_details.chmod(system.any_path(locked.path), if is_listable { 0o400 } else { 0 })

  expected = Bill(amount, january([readable]))
  bill = Bill(amount, january([survey_on("2026-01-02", readable)]))
  for funder in Funder.all {
    expect bill.lines_of(funder.name).sum(line => line.charge)
      == expected.lines_of(funder.name).sum(line => line.charge)
  }

  hidden = lab.files.filter(file => file.has_name_in(locked))
  labeled = bill.lines.filter(line => line.use.share.basis is :unreadable)
  expect labeled.sum(line => line.charge.units) == price_of_block * hidden.sum(file => file.blocks)
}

test "a second link doesn't raise a share, even if the dataset is locked before the next survey" {
  var lab = Lab([
    Project { folder: :mice, funder: :nih, one_end: 1, other_end: 31 },
    Project { folder: :flies, funder: :nsf, one_end: 1, other_end: 31 },
  ])
  genome_file = u8(lab.files.size - 1)
  for step in [Step.folder_link(:mice, :genome), :folder_link(:flies, :genome), :file(:genome, 3)] {
    lab.apply(step)
  }

  var survey = survey_on("2026-01-01")
  lab.apply(:hard_link(:mice, genome_file))
  file_details.chmod("lab/data", 0)
  for day in ["2026-01-02", "2026-01-03"] {
    survey = survey_on(day, survey)
    expect survey.total_bytes() == 12 * 512
    expect Bill(100.00, january([survey])).lines_of("nih").sum(line => line.charge) == 50.00
  }
}

test "a new project changes no earlier day, whichever link or file had its name" (
  projects: List<Project>,
  steps: List<Step>,
  funder: Funder,
) {
  set_time_limit(120s)
  var lab = Lab(projects)
  for step in steps { lab.apply(step) }
  (first, later) = (survey_on("2026-01-31"), survey_on("2026-06-30"))
  expected = daily.text(january([first, later]))
  var replaced = copy later
  for name in lab.links.map(link => link.name) + lab.files.flat_map(file => file.names) {
    place = name.trim_prefix("/here/lab/")
    replaced.forget(Set.of([copy place]))
    replaced.markers[place] = markers.parse("{funder.name} 2026-01-01 2026-12-31")
  }

  expect daily.text(january([first, replaced])) == expected
}
