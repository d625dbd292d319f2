import cli
import io
import system
import time { Date, YearMonth }
import zone
import ./account_statements { Heading }
import ./accounts { Account, ClosedMonth, Entry }
import ./bills { Bill }
import ./charges { Charges }
import ./daily
import ./drafts { Draft }
import ./history { History }
import ./markers { Grant }
import ./money { Amount, cash }
import ./refusals { OtherAmount, Refusal }
import ./revisions { Reason, Revision }
import ./scan { Scan }
import ./sources
import ./statements
import ./timeline { Timeline }

// Divides a storage bill among grants, by the space and time that their projects used.
//
// A project is a folder with a file named .grant, whose lines are like this one:
//   NIH-R01-4471 2026-07-01 2027-06-30
type Command =
  | survey(root: cli.File, SurveyOptions)  // measure the storage, and save the survey
  | bill(month: YearMonth, amount: Amount, BillOptions)  // print a statement for each grant
  | daily(month: YearMonth, DailyOptions)  // print the bytes held on each day, as CSV
  | close(month: YearMonth, amount: Amount, CloseOptions)  // keep a month's bill as revision 1
  | amend(month: YearMonth, amount: Amount, AmendOptions)  // keep today's draft as a new revision
  | account(AccountOptions)  // print each payer's total over closed months

data SurveyOptions {
  surveys: cli.File,       // the folder that surveys are kept in
  date: Date?,             // the day to save it under, if ROOT is an older snapshot
  snapshot_of: cli.File?,  // the folder that ROOT is a snapshot of, which its links may name
  replace: Bool,           // replace that day's survey, if there is one
  cross_mounts: Bool,      // include other file systems that are mounted below ROOT
}

data BillOptions {
  surveys: cli.File,  // the folder that surveys are kept in
  as_of: Date?,       // leave out later surveys, to print a bill as it was then
  grant: Grant?,      // print only this grant's statement
  fallback: Grant?,   // the grant that pays for the space that no project uses
  draft: Bool,        // work from the surveys, even if the month is closed
  revision: Int?,     // print this revision of a closed month
}
  where revision is none or not (draft or as_of is not none),
    "--revision can't go with --draft or --as-of",
    revision is none or fallback is none, "--revision can't go with --fallback"

fn BillOptions.is_draft(self) -> Bool { @draft or @as_of is not none or @fallback is not none }

data DailyOptions {
  surveys: cli.File,  // the folder that surveys are kept in
  as_of: Date?,       // leave out later surveys
  fallback: Grant?,   // the grant that pays for the space that no project uses
  draft: Bool,        // work from the surveys, even if the month is closed
  revision: Int?,     // print this revision of a closed month
}
  where revision is none or not (draft or as_of is not none),
    "--revision can't go with --draft or --as-of",
    revision is none or fallback is none, "--revision can't go with --fallback"

fn DailyOptions.is_draft(self) -> Bool { @draft or @as_of is not none or @fallback is not none }

data CloseOptions {
  surveys: cli.File,  // the folder that surveys are kept in
  as_of: Date?,       // leave out later surveys
  fallback: Grant?,   // the grant that pays for the space that no project uses
}

data AmendOptions {
  surveys: cli.File,  // the folder that surveys are kept in
  reason: Reason,     // why the bill changed, for the accounts
  fallback: Grant?,   // the grant that pays for the space that no project uses
}

data AccountOptions {
  first: YearMonth,
  last: YearMonth,
  surveys: cli.File,  // the folder that surveys are kept in
  grant: Grant?,      // print only this grant's account
} where first <= last, "the last month is before the first"

Command is cli.Cli

SurveyOptions is cli.Cli {
  surveys as "-s --surveys FOLDER",
  date as "--date YYYY-MM-DD",
  snapshot_of as "--snapshot-of FOLDER"
}

BillOptions is cli.Cli {
  surveys as "-s --surveys FOLDER",
  as_of as "--as-of YYYY-MM-DD",
  grant as "--grant NAME",
  fallback as "--fallback GRANT",
  revision as "--revision N"
}

DailyOptions is cli.Cli {
  surveys as "-s --surveys FOLDER",
  as_of as "--as-of YYYY-MM-DD",
  fallback as "--fallback GRANT",
  revision as "--revision N"
}

CloseOptions is cli.Cli {
  surveys as "-s --surveys FOLDER", as_of as "--as-of YYYY-MM-DD", fallback as "--fallback GRANT"
}

AmendOptions is cli.Cli {
  surveys as "-s --surveys FOLDER", reason as "--reason TEXT", fallback as "--fallback GRANT"
}

AccountOptions is cli.Cli {
  first as "FIRST-MONTH",
  last as "LAST-MONTH",
  surveys as "-s --surveys FOLDER",
  grant as "--grant NAME"
}

const exit_failed = 1
const exit_needs_attention = 3

fn take_survey(root: Path, options: SurveyOptions) -> u8 {
  // A survey is only replaced on request, going by a listing that was made after taking the lock.
  claim before History.dates(_) { History.lock returned _ }
  claim before History.save(_, survey) {
    last History.dates returned saved and (options.replace or not saved.has(survey.date))
  }

  today = zone.local(system.time_zone()).to_local(Clock.now()).date
  date = options.date else today
  if date > today { fail Refusal.future_date }

  history = History { folder: options.surveys.path() }
  _lock = history.lock()
  dates = history.dates()
  if dates.has(date) and not options.replace { fail Refusal.already_surveyed }
  found = sources.scan_with_best(history, dates, date, (take source) => {
    scan.run(root, date, options.cross_mounts, source, options.snapshot_of?.path())
  })

  history.save(found.survey)
  report_scan(found, options)
}

fn report_scan(found: Scan, options: SurveyOptions) -> u8 {
  survey = found.survey
  projects = survey.markers.size.with_noun("project", "projects")
  size = survey.total_bytes().text().with_commas()
  Console.print("Saved the survey for {survey.date}: {size} bytes, {projects}.")

  var exit_code: u8 = 0
  for place in found.skipped_mounts {
    Log.line("grantbill: left out {place}, which is another file system")
  }

  if options.date is not none and options.snapshot_of is none and found.stray_links is [link, ..] {
    count = found.stray_links.size.with_noun("link", "links")
    Log.line(
      "grantbill: left out {system.unquoted_line(count)} with a full path, such as {link}. If this is a snapshot, redo it with --snapshot-of"
    )
  }

  for place, gap in survey.gaps {
    Log.line("grantbill: {place} is estimated: {system.unquoted_line(gap.reason)}")
    exit_code = exit_needs_attention
  }

  for project, marker in survey.markers {
    fault = marker.fault else continue
    file = "{project}/{markers.file_name}"
    Log.line("grantbill: {file} is faulty: {system.unquoted_line(fault)}")
    exit_code = exit_needs_attention
  }

  // One line for all the names could be too long for the log.
  for names in survey.shared_markers() {
    for name in names[1..] {
      Log.line("grantbill: {names[0]} and {name} are hard links to one marker")
    }

    exit_code = exit_needs_attention
  }

  exit_code
}

// Returns the revision with this number, or else the latest. It's none if the month is open.
fn load_closed(history: History, month: YearMonth, number: Int?) -> Revision? {
  latest = history.closed_months().get(month)
  chosen = try (number else latest)
  if chosen < 1 or chosen > (latest else 0) { fail Refusal.no_such_revision }
  history.load_revision(month, chosen)
}

type Freshness = up_to_date | out_of_date | unchecked

// Compares a closed month's charges with a draft. If there can't be one, it logs why.
fn check_freshness(history: History, month: YearMonth, closed: Charges) -> Freshness {
  timeline = Draft { month, fallback: closed.fallback }.timeline(history) catch e {
    // The fallback had a project in the closed bill, and has none now.
    if e is Refusal(:grant_not_billed) { return :out_of_date }
    Log.line("grantbill: couldn't check whether {month} is out of date: {e}")
    return :unchecked
  }

  if Charges(Bill(closed.amount, timeline), timeline).differ_from(closed) {
    :out_of_date
  } else {
    :up_to_date
  }
}

// Returns the exit code for having printed a month's latest revision.
fn report_freshness(history: History, latest: Revision) -> u8 {
  match check_freshness(history, latest.month, latest.charges) {
    :up_to_date => 0
    :out_of_date =>
      io.report(exit_needs_attention, "grantbill: {latest.month} is out of date, and needs amend")
    :unchecked => exit_needs_attention
  }
}

fn print_bill(month: YearMonth, amount: Amount, options: BillOptions) -> u8 {
  claim never uses files except [files.read]

  history = History { folder: options.surveys.path() }
  if not options.is_draft() and load_closed(history, month, options.revision) is some(revision) {
    io.write_stdout(closed_bill(revision, amount, options.grant))
    return if options.revision is none { report_freshness(history, revision) } else { 0 }
  }

  timeline = Draft { month, as_of: options.as_of, fallback: options.fallback }.timeline(history)
  io.write_stdout(draft_bill(timeline, amount, options.grant))
  0
}

fn draft_bill(timeline: Timeline, amount: Amount, grant: Grant?) -> Text {
  bill = Bill(amount, timeline)
  name = grant else return statements.whole_bill(bill, timeline)
  if not bill.grants().has(name) { fail Refusal.grant_not_billed }
  statements.one_grant(bill, timeline, name)
}

fn closed_bill(revision: Revision, amount: Amount, grant: Grant?) -> Text {
  if amount != revision.charges.amount { fail OtherAmount { closed_for: revision.charges.amount } }
  title = "Closed, revision {revision.number}.\n"
  name = grant else return title + revision.printout.bill
  title + (revision.printout.by_grant.get(name) else fail Refusal.grant_not_billed)
}

fn print_daily(month: YearMonth, options: DailyOptions) -> u8 {
  claim never uses files except [files.read]

  history = History { folder: options.surveys.path() }
  if not options.is_draft() and load_closed(history, month, options.revision) is some(revision) {
    io.write_stdout(revision.printout.daily)
    return if options.revision is none { report_freshness(history, revision) } else { 0 }
  }

  timeline = Draft { month, as_of: options.as_of, fallback: options.fallback }.timeline(history)
  io.with_stdout(add => daily.write(timeline, rows => add(rows)))
  0
}

fn close_month(month: YearMonth, amount: Amount, options: CloseOptions) {
  // A month is only closed once, going by a listing that was made after taking the lock.
  claim before History.closed_months(_) { History.lock_existing returned _ }
  claim before History.add_revision(_, revision) {
    last History.closed_months returned closed
      and not closed.has(revision.month)
      and revision.number == 1
  }

  history = History { folder: options.surveys.path() }
  _lock = history.lock_existing()
  if history.closed_months().has(month) { fail Refusal.already_closed }
  timeline =
    Draft { month, as_of: options.as_of, fallback: options.fallback }.finished_timeline(history)
  history.add_revision(Revision(1, "closed", Bill(amount, timeline), timeline))
  Console.print("Closed {month}: {cash(amount)}, revision 1.")
}

fn amend_month(month: YearMonth, amount: Amount, options: AmendOptions) {
  // The new revision follows the latest one in a listing that was made after taking the lock.
  claim before History.closed_months(_) { History.lock_existing returned _ }
  claim before History.add_revision(_, revision) {
    last History.closed_months returned closed and closed.get(revision.month) == revision.number - 1
  }

  history = History { folder: options.surveys.path() }
  _lock = history.lock_existing()
  latest = history.closed_months().get(month) else fail Refusal.not_closed
  was = history.load_revision(month, latest).charges
  timeline = Draft { month, fallback: options.fallback }.finished_timeline(history)
  next = Revision(latest + 1, options.reason, Bill(amount, timeline), timeline)
  if amount == was.amount and not next.charges.differ_from(was) { fail Refusal.nothing_to_amend }
  history.add_revision(next)
  Console.print("Amended {month}: {cash(amount)}, revision {next.number}.")
  for line in statements.changes(was, next.charges).lines() { Console.print(line) }
}

fn load_account(history: History, months: [YearMonth]) -> Account {
  latest_numbers = history.closed_months()
  var closed = List<ClosedMonth>()
  for month in months {
    latest = latest_numbers.get(month) else continue
    var entries = List<Entry>()
    for number in 1..=latest { entries.push(Entry(history.load_revision(month, number))) }
    closed.push(ClosedMonth { month, entries })
  }

  Account(closed)
}

fn print_account(options: AccountOptions) -> u8 {
  claim never uses files except [files.read]

  history = History { folder: options.surveys.path() }
  months = options.first.through(options.last)
  account = load_account(history, months)
  if options.grant is some(grant) and account.rows_of(grant).is_empty() {
    fail Refusal.grant_has_no_rows
  }

  var heading = Heading {
    first: options.first,
    last: options.last,
    not_closed: months,
    out_of_date: [],
  }

  for closed in account.months {
    heading.not_closed.retain(month => month != closed.month)
    if check_freshness(history, closed.month, closed.latest()) is not :up_to_date {
      heading.out_of_date.push(closed.month)
    }
  }

  io.write_stdout(match options.grant {
    some(grant) => account_statements.one_grant(account, heading, grant)
    none => account_statements.whole_account(account, heading)
  })

  if heading.out_of_date.is_empty() { 0 } else { exit_needs_attention }
}

fn run(command: Command) -> u8 {
  // Files are only read, apart from the folder of surveys.
  claim never uses files except [
    files.read,
    History.lock,
    History.lock_existing,
    History.save,
    History.add_revision,
  ]

  match command {
    :survey(root, options) => return take_survey(root.path(), options)
    :bill(month, amount, options) => return print_bill(month, amount, options)
    :daily(month, options) => return print_daily(month, options)
    :close(month, amount, options) => close_month(month, amount, options)
    :amend(month, amount, options) => amend_month(month, amount, options)
    :account(options) => return print_account(options)
  }

  0
}

fn main() -> u8 {
  command = cli.read<Command>("grantbill") catch e { return cli.report(e) }
  run(command) catch e { io.report(exit_failed, "grantbill: {e}") }
}
