// Locks a folder of a generated lab, and compares its estimate with what the lab really holds.
import file_details
import system { FakeDisk }
import ./bills { Bill }
import ./markers { Marker }
import ./money { Money }
import ./support/disks { survey_on }
import ./support/helpers { january }
import ./support/labs { Folder, Funder, Lab, Project, Step, parts_of_block }
import ./surveys { Survey }

with Fs, Disk, FileInfo, FileControl = FakeDisk.new()

test "a locked folder's files count once, whatever links to them were made since it was read" (
  steps: List<Step>,
  since: List<Step>,
  locked: Folder,
  is_listable: Bool,
) {
  set_time_limit(120s)
  var lab = Lab([])
  for step in steps { lab.apply(step) }
  var survey = survey_on("2026-01-01")
  for step in since.filter(step => step is not :file(_, _)) { lab.apply(step) }
  file_details.chmod(system.any_path(locked.path), if is_listable { 0o400 } else { 0 })
  for day in ["2026-01-02", "2026-01-03"] {
    survey = survey_on(day, survey)
    expect survey.total_bytes() == 512 * lab.files.sum(file => file.blocks)
  }
}

test "a locked folder's files count once, unless they grew and have only new names outside it" (
  steps: List<Step>,
  since: List<(Step, u8, Folder)>,
  locked: Folder,
  is_listable: Bool,
) {
  set_time_limit(120s)
  var lab = Lab([])
  for step in [Step.file(locked, 3)] + steps { lab.apply(step) }
  var survey = survey_on("2026-01-01")
  old_files = lab.files
  for (link, choice, to) in since {
    // No survey could know of a file that's new to the locked folder.
    if link is not :file(_, _) { lab.apply(link) }
    if not labs.is_under(to.path, locked.path) { lab.change(:move(choice, to)) }
  }

  lab.grow_files_across(locked)
  var blocks = lab.files.sum(file => file.blocks)
  for at, was in old_files {
    file = lab.files[at]
    keeps_name =
      file.names.any(name => was.names.has(name) and not labs.is_under(name, locked.path))
    if was.has_name_in(locked) and file.blocks != was.blocks and not keeps_name {
      blocks += was.blocks
    }
  }

  file_details.chmod(system.any_path(locked.path), if is_listable { 0o400 } else { 0 })
  for day in ["2026-01-02", "2026-01-03"] {
    survey = survey_on(day, survey)
    expect survey.total_bytes() == 512 * blocks
  }
}

test "a project that has left a locked folder leaves nothing behind in the estimate" (
  others: List<Project>,
  steps: List<Step>,
  was_estimated: Bool,
) {
  set_time_limit(120s)
  (folder, locked) = each((Folder.pilot, Folder.mice), (Folder.genome, Folder.datasets))
  var lab = Lab(others + [Project { folder, funder: :nih, one_end: 1, other_end: 31 }])
  for step in steps { lab.apply(step) }
  var known = survey_on("2026-01-01")
  if was_estimated { known = survey_while_locked(locked, known) }
  lab.move(folder.path, "/here/lab/moved")

  (actual, estimate) = (survey_on("2026-01-02"), survey_while_locked(locked, known))
  expect markers_in(estimate) == markers_in(actual)
  expect estimate.total_bytes() == actual.total_bytes()
  expect estimate.links.all((link, _) => not labs.is_under("/here/lab/{link}", folder.path))
}

fn markers_in(survey: Survey) -> Map<Text, Marker> {
  Map.of_pairs(survey.projects.map((place, project) => (place, project.marker)))
}

fn survey_while_locked(folder: Folder, other: Survey) -> Survey {
  file_details.chmod(system.any_path(folder.path), 0)
  survey = survey_on("2026-01-02", other)
  file_details.chmod(system.any_path(folder.path), 0o700)
  survey
}

test "locking a folder changes no charge, and labels exactly its files as estimated" (
  projects: List<Project>,
  steps: List<Step>,
  locked: Folder,
  is_listable: Bool,
) {
  var lab = Lab(projects)
  for step in steps { lab.apply(step) }
  price_of_block = 31 * parts_of_block  // This leaves nothing to round.
  amount = Money.units(price_of_block * lab.files.sum(file => file.blocks))
  readable = survey_on("2026-01-01")
  file_details.chmod(system.any_path(locked.path), if is_listable { 0o400 } else { 0 })

  expected = Bill(amount, january([readable]))
  bill = Bill(amount, january([survey_on("2026-01-02", readable)]))
  for funder in Funder.all {
    expect bill.lines_of(funder.name).sum(line => line.charge)
      == expected.lines_of(funder.name).sum(line => line.charge)
  }

  hidden = lab.files.filter(file => file.has_name_in(locked))
  labeled = bill.lines.filter(line => line.use.share.basis is :unreadable)
  expect labeled.sum(line => line.charge.units) == price_of_block * hidden.sum(file => file.blocks)
}

test "a second link doesn't raise a share, even if the dataset is locked before the next survey" {
  var lab = Lab([
    Project { folder: :mice, funder: :nih, one_end: 1, other_end: 31 },
    Project { folder: :flies, funder: :nsf, one_end: 1, other_end: 31 },
  ])
  genome_file = u8(lab.files.size - 1)
  for step in [Step.folder_link(:mice, :genome), :folder_link(:flies, :genome), :file(:genome, 3)] {
    lab.apply(step)
  }

  var survey = survey_on("2026-01-01")
  lab.apply(:hard_link(:mice, genome_file))
  file_details.chmod("lab/data", 0)
  for day in ["2026-01-02", "2026-01-03"] {
    survey = survey_on(day, survey)
    expect survey.total_bytes() == 12 * 512
    expect Bill(100.00, january([survey])).lines_of("nih").sum(line => line.charge) == 50.00
  }
}
