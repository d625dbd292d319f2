// Builds generated labs on a fake disk, surveys them twice, and compares their bills with a model
// that works file by file and day by day. The model calls none of the program's code.
import system { FakeDisk }
import ./bills { Bill }
import ./daily
import ./money { Money }
import ./support/disks { survey_on }
import ./support/helpers { january, remove_marker, set_marker }
import ./support/labs { Folder, Funder, Lab, Project, Step, date_of, parts_of_block }
import ./surveys { Survey }

with Fs, Disk, FileInfo, FileControl = FakeDisk.new()

fn add_usage(lab: Lab, first_day: Int, last_day: Int, edit usage: Map<Text, Int>) {
  for file in lab.files {
    users = lab.users_of(file.names)
    for day in first_day..=last_day {
      if users.is_empty() { usage["unclaimed"] += file.blocks * parts_of_block }
      for user in users {
        term = lab.markers[user][0]
        payer = if term.first <= day <= term.last { term.funder.name } else { "unclaimed" }
        usage[payer] += file.blocks * parts_of_block / users.size
      }
    }
  }
}

test "every charge is within a cent of the model's" (
  projects: List<Project>,
  before: List<Step>,
  after: List<Step>,
  cents: u32,
) {
  var lab = Lab(projects)
  var usage = Map.of(Funder.all, funder => (copy funder.name, 0))
  usage["unclaimed"] = 0
  for step in before { lab.apply(step) }
  first = survey_on("2026-01-03")
  add_usage(lab, 1, 11, edit usage)
  for step in after { lab.apply(step) }
  second = survey_on("2026-01-19")
  add_usage(lab, 12, 31, edit usage)

  whole = usage.values().sum()
  for amount in [Int(cents), 100_000_000] {
    bill = Bill(Money.units(amount), january([first, second]))
    for payer, used in usage {
      lines = bill.lines_of(if payer == "unclaimed" { none } else { payer })
      expect (lines.sum(line => line.charge.units) * whole - amount * used).abs() < whole
    }
  }
}

type SurveyDay = Int where -20 <= it <= 40

test "a grant pays for the same days and data, however late its marker was written" (
  others: List<Project>,
  late: Project,
  steps: List<Step>,
  first_day: SurveyDay,
) {
  var lab = Lab(others + [late])
  for step in steps { lab.apply(step) }
  project = late.folder.path.trim_prefix("/here/lab/")
  (first, second) = (survey_on("{date_of(first_day)}"), survey_on("2026-02-15"))
  var unmarked = copy first
  remove_marker(edit unmarked, project)
  expect paid_by(project, [unmarked, second]) == paid_by(project, [first, second])
}

test "a grant pays for the same days and data, whether its marker or its line is deleted" (
  others: List<Project>,
  finished: Project,
  steps: List<Step>,
  second_day: SurveyDay,
) {
  var lab = Lab(others + [finished])
  first = survey_on("2025-12-10")
  for step in steps { lab.apply(step) }
  project = finished.folder.path.trim_prefix("/here/lab/")
  var emptied = survey_on("{date_of(second_day)}")
  emptied.projects[project].marker.terms.clear()
  var unmarked = copy emptied
  remove_marker(edit unmarked, project)
  expect paid_by(project, [first, unmarked]) == paid_by(project, [first, emptied])
}

// What a project's grants pay for on each day, in sixtieths of a byte.
fn paid_by(project: Str, surveys: [Survey]) -> List<i128> {
  timeline = january(surveys)
  timeline.days().map(day => {
    timeline.usage_on(day)
      .filter(held => held.share.project == project and held.share.payer is :grant(_))
      .sum(held => held.bytes * parts_of_block / held.share.sharers)
  })
}

fn charges_by_project(cents: u32) -> Map<Text, Int> {
  var charges = Map<Text, Int>()
  for line in Bill(Money.units(cents), january([survey_on("2026-01-15")])).lines {
    share = line.use.share
    charges.get_or_insert("{share.payer} {share.project else ""}", 0) += line.charge.units
  }

  charges
}

test "linking to a dataset again, in any way, doesn't move a cent" (
  others: List<Project>,
  steps: List<Step>,
  cents: u32,
) {
  var lab = Lab(others + [Project { folder: :flies, funder: :nsf, one_end: 1, other_end: 20 }])
  genome_file = u8(lab.files.size - 1)
  for step in steps { lab.apply(step) }
  lab.apply(:folder_link(:flies, :genome))
  charges = charges_by_project(cents)
  for again in [
    Step.folder_link(:flies, :genome),
    :file_link(:flies, genome_file),
    :hard_link(:flies, genome_file),
  ] {
    lab.apply(again)
    expect charges_by_project(cents) == charges
  }
}

type FewSteps = List<Step> where 1 <= it.size <= 3

// Returns the folder that a step makes one link in, and the names of what it links to.
fn ends_of(step: Step, lab: Lab) -> (Folder, List<Text>)? {
  match step {
    :folder_link(folder, target) => (folder, [target.path])
    :file_link(folder, choice) | :hard_link(folder, choice) =>
      (folder, lab.files[Int(choice) % lab.files.size].names)
    :file(_, _) | :indirect_link(_, _, _) => none
  }
}

// In sixtieths of a byte, so that nothing is rounded.
fn shares_by_project(survey: Survey) -> Map<Text, i128> {
  var shares = Map.of(Folder.all, folder => (copy folder.path, i128(0)))
  for held in january([survey]).usage_on(survey.date) {
    project = held.share.project else continue
    shares["/here/lab/{project}"] += held.bytes * parts_of_block / held.share.sharers
  }

  shares
}

test "no link, from anywhere, raises the share of a project that already uses its target" (
  projects: List<Project>,
  steps: List<Step>,
  links: FewSteps,
) {
  set_time_limit(120s)
  var lab = Lab(projects)
  for step in steps { lab.apply(step) }
  var before = shares_by_project(survey_on("2026-01-15"))
  for step in links + links {
    (folder, target) = ends_of(step, lab) else continue
    users = lab.users_of(target)
    is_repeat = lab.users_of([folder.path]).all(project => users.has(project))
    lab.apply(step)
    after = shares_by_project(survey_on("2026-01-15"))
    for project in users { expect after[project] <= before[project] }
    if is_repeat { expect after == before }
    before = after
  }
}

test "a new project changes no earlier day, whichever link or file had its name" (
  projects: List<Project>,
  steps: List<Step>,
  funder: Funder,
) {
  set_time_limit(120s)
  var lab = Lab(projects)
  for step in steps { lab.apply(step) }
  (first, later) = (survey_on("2026-01-31"), survey_on("2026-06-30"))
  expected = daily.text(january([first, later]))
  var replaced = copy later
  for name in lab.links.map(link => link.name) + lab.files.flat_map(file => file.names) {
    place = name.trim_prefix("/here/lab/")
    replaced = replaced.without(Set.of([copy place]))
    set_marker(edit replaced, place, "{funder.name} 2026-01-01 2026-12-31")
  }

  expect daily.text(january([first, replaced])) == expected
}
