// Changes a generated lab between surveys, runs the real commands on it, and compares the daily
// figures for January with a model of the rules in NOTES.md, and the bill with those figures.
import file_details
import io
import system
import server/scenarios { CommandResult, main_host, run_command }
import ./main
import ./support/audit { DailyRow }
import ./support/labs { Change, Folder, Lab, Line, Project, date_of, parts_of_block }
import ./support/lineage { Names }

// The lab changes and is surveyed. With `then_locked`, it's also surveyed on the next day, while
// that folder can't be read.
data Round { changes: Changes, days_later: Pause, then_locked: Folder? }
type Changes = List<Change> where 2 <= it.size <= 6
type Pause = Int where 1 <= it <= 25
type Rounds = List<Round> where 1 <= it.size <= 7
type Projects = List<Project> where it.size <= 4

data Seen { day: Int, lab: Lab, locked: Folder? = none, names: Names = Map() }

fn survey_through(projects: [Project], rounds: [Round]) -> List<Seen> {
  var lab = main_host().run_function(() => Lab(projects)), history = List<Seen>(), day = -10
  for round in rounds {
    main_host().run_function(() => for change in round.changes { lab.change(change) })
    day += round.days_later
    expect survey_on(day) is 0 | 3
    history.push(Seen { day, lab })

    locked = round.then_locked else continue
    day += 1
    set_mode(locked, 0)
    expect survey_on(day) == 3
    set_mode(locked, 0o700)
    history.push(Seen { day, lab, locked })
  }

  for at, names in lineage.name_projects(history.map(seen => seen.lab)) {
    history[at].names = names
  }

  history
}

fn survey_on(day: Int, into: Str = "saved") -> Int {
  run_command("survey lab -s {into} --date {date_of(day)}").exit_code
}

fn set_mode(folder: Folder, mode: Int) {
  main_host().run_function(() => file_details.chmod(system.any_path(folder.path), mode))
}

// Returns the grant that these surveys give a project for a day, or "" for none. A grant has the
// dates in the newest marker that names it, and the newer of two lines takes a day.
fn grant_for(project: Str, day: Int, surveys: [Seen]) -> Text {
  var named_later = List<labs.Funder>()
  for seen in reverse surveys {
    path = seen.names.get(project) else continue
    terms = seen.lab.markers[path]
    for term in terms {
      if term.first <= day <= term.last and not named_later.has(term.funder) {
        return term.funder.name
      }
    }

    named_later.append(terms.map(term => term.funder))
  }

  ""
}

// Returns the lab as survey `at` saw it, with the projects that later surveys backdate, and those
// whose markers were deleted after survey `since` but still cover the day.
fn with_unmarked_projects(history: [Seen], since: Int, at: Int, day: Int, names: Names) -> Lab {
  var lab = history[at].lab
  for project, path in names {
    if grant_for(project, history[at].day, history[at..]) != ""
        or grant_for(project, day, history[since..]) != "" {
      lab.markers[path] = []
    }
  }

  lab
}

// Whether only the nearest project around this one counts on a day. `surveys` starts at the latest
// one by that day.
fn gives_way(path: Str, lab: Lab, names: Names, day: Int, surveys: [Seen]) -> Bool {
  around = lab.markers.keys().filter(other => other != path and labs.is_under(path, other))
  nearest = around.max_by(other => other.size) else return false
  (some(inner), some(outer)) = (lineage.name_at(names, path), lineage.name_at(names, nearest))
    else panic("each project has a name")
  funders_of(inner, surveys).has_any(funders_of(outer, surveys))
    and grant_for(inner, day, surveys) == grant_for(outer, day, surveys)
    and not surveys.any(seen => seen.names.has(inner) and seen.names.has(outer))
}

fn funders_of(project: Str, surveys: [Seen]) -> Set<labs.Funder> {
  versions = surveys.filter_map(seen => seen.lab.markers[try seen.names.get(project)])
  Set.of(versions.flat_map(terms => terms.map(term => term.funder)))
}

// The weight of each day, grant, project and basis, in sixtieths of a byte.
fn expected_weights(history: [Seen]) -> Map<Text, Int> {
  marked = history.map(seen => seen.names)
  names = List.filled_by(history.size, at => lineage.locate_all(marked, at, history[at].lab))
  var weights = Map<Text, Int>()
  for day in 1..=31 {
    at = history.find_min_by(other => (other.day - day).abs()) else panic("there is a survey")
    since = history.find_last_where(other => other.day <= day) else 0
    seen = history[at]
    claimed = with_unmarked_projects(history, since, at, day, names[at])
    var lab = copy claimed
    lab.markers.retain((path, _) => not gives_way(path, claimed, names[at], day, history[since..]))
    for file in lab.files.filter(file => file.blocks > 0) {
      var users = lab.users_of(file.names)
      if users.is_empty() { users.push("") }
      for user in users {
        grant = grant_for(lineage.name_at(names[at], user) else "", day, history[since..])
        project = user.trim_prefix("/here/lab/")
        key = "{date_of(day)} {grant} {project} {seen.basis(file, day)} {date_of(seen.day)}"
        weights.get_or_insert(key, 0) += file.blocks * 512 * parts_of_block / users.size
      }
    }
  }

  weights
}

fn Seen.basis(self, file: labs.File, day: Int) -> Str {
  if @locked is some(folder) and file.has_name_in(folder) { return "estimated: unreadable" }
  if day == @day { "measured" } else { "estimated: no survey" }
}

// Returns the folder of unknown size in the survey that a day goes by.
fn unknown_on(day: Int, history: [Seen]) -> Folder? {
  seen = history.min_by(other => (other.day - day).abs()) else panic("there is a survey")
  folder = try seen.locked
  if seen.lab.files.any(file => file.blocks > 0 and file.has_name_in(folder)) {
    none
  } else {
    folder
  }
}

// The lines that a bill's heading has after its first two.
fn expected_warnings(history: [Seen]) -> List<Text> {
  var unknown = Set<Folder>()
  for day in 1..=31 {
    if unknown_on(day, history) is some(folder) { _ = unknown.add(folder) }
  }

  if unknown.is_empty() { return [] }
  ["Unreadable folders of unknown size: {unknown.size}. Their cost is spread over the known space."]
}

fn printed_daily() -> List<DailyRow> {
  audit.read_daily(run_command("daily 2026-01 -s saved").stdout)
}

fn printed_weights() -> Map<Text, Int> {
  var weights = Map<Text, Int>()
  for row in printed_daily().filter(row => row.bytes > 0) {
    key = "{row.day} {row.grant} {row.project} {row.basis} {row.survey}"
    weights.get_or_insert(key, 0) += row.weight()
  }

  weights
}

test "whatever happens to a lab, each day is charged as the model says" (
  projects: Projects,
  rounds: Rounds,
) with scenarios {
  set_time_limit(120s)
  scenarios.run(main.main, autostart: false, () => {
    history = survey_through(projects, rounds)
    expect printed_weights() == expected_weights(history)
  })
}

test "a locked folder always has a row, but an empty one with no project only if its size is unknown" (
  projects: Projects,
  changes: Changes,
  locked: Folder,
) with scenarios {
  set_time_limit(120s)
  scenarios.run(main.main, autostart: false, () => {
    history = survey_through(projects, [Round { changes, days_later: 20, then_locked: locked }])
    rows = printed_daily().filter(row => row.basis == "estimated: unreadable")
    for day in 11..=31 {
      of_day = rows.filter(row => row.day == "{date_of(day)}")
      expect not of_day.is_empty()
      if unknown_on(day, history) is none {
        expect of_day.all(row => row.project != "" or row.bytes > 0)
      }
    }
  })
}

// The markers of a folder and of one inside it, in one survey. With no lines, there's no marker.
data Nesting { outer: Periods, inner: Periods, days_later: Pause, then_locked: Folder? }
type Periods = List<Period> where it.size <= 2
type Nestings = List<Nesting> where 2 <= it.size <= 4

// There are few, so that two markers often agree.
table Period | line: Line {
  early      | Line { funder: :nih, start: -5, length: 20 }
  whole      | Line { funder: :nih, start: -5, length: 60 }
  late       | Line { funder: :nsf, start: 21, length: 60 }
}

fn replace_marker(folder: Folder, periods: [Period]) -> List<Change> {
  [Change.remove_marker(folder)] + periods.map(period => Change.add_line(folder, period.line))
}

test "however two nested markers come and go, each day is charged as the model says" (
  nestings: Nestings,
) with scenarios {
  set_time_limit(120s)
  rounds = nestings.map(nesting => {
    Nesting { outer, inner, days_later, then_locked } = nesting
    Round {
      changes: replace_marker(:datasets, outer) + replace_marker(:genome, inner),
      days_later,
      then_locked,
    }
  })

  scenarios.run(main.main, autostart: false, () => {
    history = survey_through([], rounds)
    expect printed_weights() == expected_weights(history)
  })
}

// The lab's one marker is rewritten and surveyed, or is surveyed while it's locked away. A
// snapshot's survey only joins the others at the end.
type Visit = live(Line) | snapshot(Line) | locked
type Visits = List<(Pause, Visit)> where 2 <= it.size <= 6

test "a grant has the dates that were last read, in whatever order the surveys were saved" (
  first: Line,
  visits: Visits,
) with scenarios {
  set_time_limit(120s)
  scenarios.run(main.main, autostart: false, () => {
    var lab = main_host().run_function(() => Lab([])), readings = List<Seen>(), day = -30
    main_host().run_function(() => io.make_private_folders("late"))
    for (pause, visit) in [(1, Visit.live(first))] + visits {
      day += pause
      (:live(line) | :snapshot(line)) = visit else {
        set_mode(:mice, 0)
        expect survey_on(day) == 3
        set_mode(:mice, 0o700)
        continue
      }

      main_host().run_function(() => lab.change(:rewrite_marker(:mice, line)))
      expect survey_on(day, into: if visit is :live(_) { "saved" } else { "late" }) == 0
      readings.push(Seen { day, lab, names: Map.of_pairs([("mice", Folder.mice.path)]) })
    }

    main_host().run_function(
      () => for name in io.list_names("late") { io.rename("late/{name}", "saved/{name}") }
    )

    expect printed_daily().filter(row => row.project == "mice").map(row => row.grant)
      == List.filled_by(31, index => {
        since = readings.find_last_where(seen => seen.day <= index + 1) else 0
        grant_for("mice", index + 1, readings[since..])
      })
  })
}

test "a snapshot is charged just as the storage itself would have been" (
  projects: Projects,
  changes: Changes,
  locked: Folder?,
) with scenarios {
  set_time_limit(120s)
  snapshot = each("snapshot", "lab/.snapshots/1")
  scenarios.run(main.main, autostart: false, () => {
    history = survey_through(projects, [Round { changes, days_later: 20, then_locked: locked }])
    if locked is some(folder) { set_mode(folder, 0) }
    options = "-s saved --date {date_of(history[history.size - 1].day)} --replace"
    live = run_command("survey lab {options}")
    expected = printed_daily()
    main_host().run_function(() => {
      io.rename("lab", "moving")
      io.make_folders("lab/.snapshots")
      io.rename("moving", system.any_path(snapshot))
    })

    older = run_command("survey {snapshot} {options} --snapshot-of lab")
    expect (older.exit_code, older.stdout) == (live.exit_code, live.stdout)
    expect printed_daily() == expected
  })
}

test "a printed bill adds up to the cent, and follows from the daily figures" (
  projects: Projects,
  rounds: Rounds,
  cents: u32,
) with scenarios {
  set_time_limit(120s)
  scenarios.run(main.main, autostart: false, () => {
    history = survey_through(projects, rounds)
    rows = printed_daily()
    for amount in [Int(cents), 123_456_789] {
      command = "bill 2026-01 {amount / 100}.{(amount % 100).zero_pad(2)} -s saved"
      bill = run_command(command).stdout
      audit.check_bill(bill, amount, rows)

      parts = bill.split_text("\n\n").list()
      expect parts[0].lines()[2..].map(line => copy line) == expected_warnings(history)
      for statement in parts[3..parts.size - 1] {
        (title, _) = statement.cut(':')
        expect run_command("{command} --grant {title.trim_prefix("Grant ")}").stdout
          == "{parts[0]}\n\n{parts[1]}\n\n{statement}\n"
      }
    }
  })
}

test "closing a month changes nothing that's printed but the bill's first line" (
  projects: Projects,
  rounds: Rounds,
  has_fallback: Bool,
) with scenarios {
  set_time_limit(120s)
  scenarios.run(main.main, autostart: false, () => {
    _ = survey_through(projects, rounds)
    expect run_command("survey lab -s saved").exit_code is 0 | 3
    billed = printed_daily().first_where(row => row.grant != "")
    fallback = if has_fallback and billed is some(row) { "--fallback {row.grant}" } else { "" }
    options = ["", "--grant nih", "--grant nsf", "--grant doe"]
    bills = options.map(option => "bill 2026-01 1234.56 -s saved {option}")
    drafts = bills.map(bill => run_command("{bill} {fallback}"))
    daily = run_command("daily 2026-01 -s saved {fallback}")

    expect run_command("close 2026-01 1234.56 -s saved {fallback}").exit_code == 0
    expect run_command("daily 2026-01 -s saved") == daily
    for at, draft in drafts {
      title = if draft.exit_code == 0 { "Closed, revision 1.\n" } else { "" }
      expect run_command(bills[at]) == CommandResult { ..draft, stdout: title + draft.stdout }
    }
  })
}

// Whether any project's marker gives this grant the day.
fn any_marker_gives(grant: Str, day: Int, history: [Seen]) -> Bool {
  since = history.find_last_where(seen => seen.day <= day) else 0
  history[since..].any(
    seen => seen.names.any((project, _) => grant_for(project, day, history[since..]) == grant)
  )
}

test "a fallback takes what no project uses, within its dates, and moves no other grant's charge" (
  projects: Projects,
  rounds: Rounds,
  cents: u32,
) with scenarios {
  set_time_limit(120s)
  scenarios.run(main.main, autostart: false, () => {
    history = survey_through(projects, rounds)
    plain_rows = printed_daily()
    command = "bill 2026-01 {cents / 100}.{(cents % 100).zero_pad(2)} -s saved"
    plain_charges = audit.read_charges(run_command(command).stdout)
    for grant in labs.Funder.all.map(funder => funder.name) {
      bill = run_command("{command} --fallback {grant}")
      expect bill.exit_code == if plain_charges.has(grant) { 0 } else { 1 }
      if bill.exit_code != 0 { continue }

      days = List
        .filled_by(31, at => at + 1)
        .filter(day => any_marker_gives(grant, day, history))
        .map(day => "{date_of(day)}")
      rows = audit.read_daily(run_command("daily 2026-01 -s saved --fallback {grant}").stdout)
      expect rows == plain_rows.map(row => {
        if row.project == "" and days.has(row.day) { DailyRow { ..row, grant } } else { row }
      })

      audit.check_bill(bill.stdout, Int(cents), rows)
      charges = audit.read_charges(bill.stdout)
      expect charges.keys() == plain_charges.keys()
      for other, charge in charges {
        if other != grant and other != "" { expect (charge - plain_charges[other]).abs() <= 1 }
      }
    }
  })
}
