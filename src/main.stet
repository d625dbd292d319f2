import cli
import io
import system
import time { Date, YearMonth }
import zone
import ./account_statements { Heading }
import ./bills { Bill }
import ./closing { Amendment }
import ./daily
import ./drafts { Draft }
import ./editions { Edition }
import ./history { History }
import ./markers { Grant }
import ./money { Amount, cash }
import ./refusals { OtherAmount, Refusal }
import ./revisions { Reason, Revision }
import ./scan { Scan, Storage }
import ./sources
import ./statements
import ./timeline { Timeline }

// Divides a storage bill among grants, by the space and time that their projects used.
//
// A project is a folder with a file named .grant, whose lines are like this one:
//   NIH-R01-4471 2026-07-01 2027-06-30
type Command =
  | survey(root: cli.File, SurveyOptions)  // measure the storage, and save the survey
  | bill(month: YearMonth, amount: Amount, BillOptions)  // print a statement for each grant
  | daily(month: YearMonth, DailyOptions)  // print the bytes held on each day, as CSV
  | close(month: YearMonth, amount: Amount, CloseOptions)  // keep a month's bill as revision 1
  | amend(month: YearMonth, amount: Amount, AmendOptions)  // keep today's draft as a new revision
  | account(AccountOptions)  // print each payer's total over closed months

data SurveyOptions {
  surveys: cli.File,       // the folder that surveys are kept in
  date: Date?,             // the day to save it under, if ROOT is an older snapshot
  snapshot_of: cli.File?,  // the folder that ROOT is a snapshot of, which its links may name
  replace: Bool,           // replace that day's survey, if there is one
  cross_mounts: Bool,      // include other file systems that are mounted below ROOT
}

data BillOptions {
  surveys: cli.File,  // the folder that surveys are kept in
  as_of: Date?,       // leave out later surveys, to print a bill as it was then
  grant: Grant?,      // print only this grant's statement
  fallback: Grant?,   // the grant that pays for the space that no project uses
  draft: Bool,        // work from the surveys, even if the month is closed
  revision: Int?,     // print this revision of a closed month
}

data DailyOptions {
  surveys: cli.File,  // the folder that surveys are kept in
  as_of: Date?,       // leave out later surveys
  fallback: Grant?,   // the grant that pays for the space that no project uses
  draft: Bool,        // work from the surveys, even if the month is closed
  revision: Int?,     // print this revision of a closed month
}

data CloseOptions {
  surveys: cli.File,  // the folder that surveys are kept in
  as_of: Date?,       // leave out later surveys
  fallback: Grant?,   // the grant that pays for the space that no project uses
}

data AmendOptions {
  surveys: cli.File,  // the folder that surveys are kept in
  reason: Reason,     // why the bill changed, for the accounts
  fallback: Grant?,   // the grant that pays for the space that no project uses
}

data AccountOptions {
  first: YearMonth,
  last: YearMonth,
  surveys: cli.File,  // the folder that surveys are kept in
  grant: Grant?,      // print only this grant's account
} where first <= last, "the last month is before the first"

Command is cli.Cli

SurveyOptions is cli.Cli {
  surveys as "-s --surveys FOLDER",
  date as "--date YYYY-MM-DD",
  snapshot_of as "--snapshot-of FOLDER"
}

BillOptions is cli.Cli {
  surveys as "-s --surveys FOLDER",
  as_of as "--as-of YYYY-MM-DD",
  grant as "--grant NAME",
  fallback as "--fallback GRANT",
  revision as "--revision N"
}

DailyOptions is cli.Cli {
  surveys as "-s --surveys FOLDER",
  as_of as "--as-of YYYY-MM-DD",
  fallback as "--fallback GRANT",
  revision as "--revision N"
}

CloseOptions is cli.Cli {
  surveys as "-s --surveys FOLDER", as_of as "--as-of YYYY-MM-DD", fallback as "--fallback GRANT"
}

AmendOptions is cli.Cli {
  surveys as "-s --surveys FOLDER", reason as "--reason TEXT", fallback as "--fallback GRANT"
}

AccountOptions is cli.Cli {
  first as "FIRST-MONTH",
  last as "LAST-MONTH",
  surveys as "-s --surveys FOLDER",
  grant as "--grant NAME"
}

const exit_failed = 1
const exit_needs_attention = 3

fn take_survey(root: Path, options: SurveyOptions) -> u8 {
  // A survey is only replaced on request, going by a listing that was made after taking the lock.
  claim before History.dates(_) { History.lock returned _ }
  claim before History.save(_, survey) {
    last History.dates returned saved and (options.replace or not saved.has(survey.date))
  }

  today = zone.local(system.time_zone()).to_local(Clock.now()).date
  date = options.date else today
  if date > today { fail Refusal.future_date }

  live = options.snapshot_of?.path()
  storage = Storage { root, crosses_mounts: options.cross_mounts, snapshot_of: live }
  history = History { folder: options.surveys.path() }
  _lock = history.lock()
  dates = history.dates()
  if dates.has(date) and not options.replace { fail Refusal.already_surveyed }
  found = sources.scan_with_best(storage, date, history, dates)
  history.save(found.survey)
  report_scan(found, options)
}

fn report_scan(found: Scan, options: SurveyOptions) -> u8 {
  survey = found.survey
  projects = survey.projects.size.with_noun("project", "projects")
  size = survey.total_bytes().text().with_commas()
  Console.print("Saved the survey for {survey.date}: {size} bytes, {projects}.")

  var exit_code: u8 = 0
  for place in found.skipped_mounts {
    Log.line("grantbill: left out {place}, which is another file system")
  }

  if options.date is not none and options.snapshot_of is none and found.stray_links is [link, ..] {
    count = found.stray_links.size.with_noun("link", "links")
    Log.line(
      "grantbill: left out {system.unquoted_line(count)} with a full path, such as {link}. If this is a snapshot, redo it with --snapshot-of"
    )
  }

  for place, gap in survey.gaps {
    Log.line("grantbill: {place} is estimated: {system.unquoted_line(gap.reason)}")
    exit_code = exit_needs_attention
  }

  for place, project in survey.projects {
    fault = project.marker.fault else continue
    file = "{place}/{markers.file_name}"
    Log.line("grantbill: {file} is faulty: {system.unquoted_line(fault)}")
    exit_code = exit_needs_attention
  }

  // One line for all the names could be too long for the log.
  for names in survey.shared_markers() {
    for name in names[1..] {
      Log.line("grantbill: {names[0]} and {name} are hard links to one marker")
    }

    exit_code = exit_needs_attention
  }

  exit_code
}

// Returns the exit code for having printed an edition.
fn report_freshness(history: History, edition: Edition) -> u8 {
  :latest(latest) = edition else return 0
  match closing.check_freshness(history, latest.month, latest.charges) {
    :up_to_date => 0
    :out_of_date =>
      io.report(exit_needs_attention, "grantbill: {latest.month} is out of date, and needs amend")
    :unchecked => exit_needs_attention
  }
}

fn print_bill(month: YearMonth, amount: Amount, options: BillOptions) -> u8 {
  claim never uses files except [files.read]

  history = History { folder: options.surveys.path() }
  draft = Draft { month, as_of: options.as_of, fallback: options.fallback }
  edition = editions.load(history, draft, options.draft, options.revision)
  io.write_stdout(match edition {
    :draft(timeline) => draft_bill(timeline, amount, options.grant)
    :latest(revision) | :numbered(revision) => closed_bill(revision, amount, options.grant)
  })

  report_freshness(history, edition)
}

fn draft_bill(timeline: Timeline, amount: Amount, grant: Grant?) -> Text {
  bill = Bill(amount, timeline)
  name = grant else return statements.whole_bill(bill, timeline)
  if not bill.grants().has(name) { fail Refusal.grant_not_billed }
  statements.one_grant(bill, timeline, name)
}

fn closed_bill(revision: Revision, amount: Amount, grant: Grant?) -> Text {
  if amount != revision.charges.amount { fail OtherAmount { closed_for: revision.charges.amount } }
  title = "Closed, revision {revision.number}.\n"
  name = grant else return title + revision.printout.bill
  title + (revision.printout.by_grant.get(name) else fail Refusal.grant_not_billed)
}

fn print_daily(month: YearMonth, options: DailyOptions) -> u8 {
  claim never uses files except [files.read]

  history = History { folder: options.surveys.path() }
  draft = Draft { month, as_of: options.as_of, fallback: options.fallback }
  edition = editions.load(history, draft, options.draft, options.revision)
  match edition {
    :draft(timeline) => io.with_stdout(add => daily.write(timeline, rows => add(rows)))
    :latest(revision) | :numbered(revision) => io.write_stdout(revision.printout.daily)
  }

  report_freshness(history, edition)
}

fn close_month(month: YearMonth, amount: Amount, options: CloseOptions) {
  history = History { folder: options.surveys.path() }
  closing.close(history, Draft { month, as_of: options.as_of, fallback: options.fallback }, amount)
  Console.print("Closed {month}: {cash(amount)}, revision 1.")
}

fn amend_month(month: YearMonth, amount: Amount, options: AmendOptions) {
  history = History { folder: options.surveys.path() }
  draft = Draft { month, fallback: options.fallback }
  Amendment { was, now } = closing.amend(history, draft, amount, options.reason)
  Console.print("Amended {month}: {cash(amount)}, revision {now.number}.")
  for line in statements.changes(was, now.charges).lines() { Console.print(line) }
}

fn print_account(options: AccountOptions) -> u8 {
  claim never uses files except [files.read]

  history = History { folder: options.surveys.path() }
  months = options.first.through(options.last)
  account = closing.load_account(history, months)
  if options.grant is some(grant) and account.rows_of(grant).is_empty() {
    fail Refusal.grant_has_no_rows
  }

  var heading = Heading {
    first: options.first,
    last: options.last,
    not_closed: months,
    out_of_date: [],
  }

  for closed in account.months {
    heading.not_closed.retain(month => month != closed.month)
    if closing.check_freshness(history, closed.month, closed.latest()) is not :up_to_date {
      heading.out_of_date.push(closed.month)
    }
  }

  io.write_stdout(match options.grant {
    some(grant) => account_statements.one_grant(account, heading, grant)
    none => account_statements.whole_account(account, heading)
  })

  if heading.out_of_date.is_empty() { 0 } else { exit_needs_attention }
}

fn run(command: Command) -> u8 {
  // Files are only read, apart from the folder of surveys.
  claim never uses files except [
    files.read,
    History.lock,
    History.lock_existing,
    History.save,
    History.add_revision,
  ]

  match command {
    :survey(root, options) => return take_survey(root.path(), options)
    :bill(month, amount, options) => return print_bill(month, amount, options)
    :daily(month, options) => return print_daily(month, options)
    :close(month, amount, options) => close_month(month, amount, options)
    :amend(month, amount, options) => amend_month(month, amount, options)
    :account(options) => return print_account(options)
  }

  0
}

fn main() -> u8 {
  run(cli.read<Command>("grantbill")) catch e {
    if e is cli.Error(wrong) { cli.report(wrong) } else { io.report(exit_failed, "grantbill: {e}") }
  }
}
