// Lays a bill out for people: a summary, a statement for each grant, and the unclaimed space.
import time { Date }
import unicode
import ./bills { Bill, Line, Use }
import ./charges { Charges }
import ./markers { Grant }
import ./money { Money, cash }
import ./timeline { Timeline }
import ./usage { Basis }

pub fn whole_bill(bill: Bill, timeline: Timeline) -> Text {
  unit = unit_for(bill)
  var parts: List<Text> = [heading(bill, timeline, unit), summary(bill)]
  for grant in bill.grants() { parts.push(grant_statement(bill, grant, unit)) }
  parts.push(unclaimed_statement(bill, unit))
  parts.join("\n")
}

// This names no other grant, so it can be sent to the funder.
pub fn one_grant(bill: Bill, timeline: Timeline, grant: Grant) -> Text {
  unit = unit_for(bill)
  "{heading(bill, timeline, unit)}\n{grant_statement(bill, grant, unit)}"
}

// Returns `one_grant` for them all, without going through the whole bill again for each heading.
pub fn each_grant(bill: Bill, timeline: Timeline) -> Map<Grant, Text> {
  unit = unit_for(bill)
  top = heading(bill, timeline, unit)
  Map.of(bill.grants(), grant => (grant, "{top}\n{grant_statement(bill, grant, unit)}"))
}

// Shows what an amendment does to each payer.
pub fn changes(was: Charges, now: Charges) -> Text {
  var rows: List<List<Text>> = [["Payer", "Was", "Now", "Change"]]
  for grant in charges.grants_in([was, now]) {
    rows.push(change_row("Grant {grant}", was.of(grant), now.of(grant)))
  }

  rows.push(change_row("Unclaimed", was.of(none), now.of(none)))
  rows.push(change_row("Total", was.amount, now.amount))
  unicode.format_table(rows, [:left, :right, :right, :right])
}

fn change_row(payer: Str, was: Money, now: Money) -> List<Text> {
  [payer, cash(was), cash(now), cash(now - was)]
}

fn heading(bill: Bill, timeline: Timeline, unit: Unit) -> Text {
  days = timeline.days()
  measured = days.count(day => timeline.source_of(day).date == day)
  var rows: List<List<Text>> = [["Days", "Nearest survey", "Folder", unit.label]], held = i128(0)
  for run in days.chunks_by(day => timeline.source_of(day).date) {
    source = timeline.source_of(run[0])
    held += source.total_bytes * run.size
    rows.push([list_days(run), "{source.date}", source.root, unit.format(source.total_bytes)])
  }

  "Storage bill for {timeline.month}: {cash(bill.amount)} for {unit.format(held)} {unit.label}-days\n"
    + "Days measured: {measured}. Days estimated from the nearest survey: {days.size - measured}.\n"
    + "{unknown_space_line(timeline)}\n"
    + unicode.format_table(rows, [:left, :left, :left, :right])
}

fn unknown_space_line(timeline: Timeline) -> Text {
  unknown = Set.of(timeline.days().flat_map(day => timeline.source_of(day).gaps_of_unknown_size))
  if unknown.is_empty() { return "" }
  "Unreadable folders of unknown size: {unknown.size}. Their cost is spread over the known space.\n"
}

fn summary(bill: Bill) -> Text {
  var rows: List<List<Text>> = [
    ["Payer", "Measured", "Estimated: no survey", "Estimated: unreadable", "Charge"],
  ]
  for grant in bill.grants() {
    rows.push(summary_row("Grant {grant}", bill.lines_of(grant)))
  }

  rows.push(summary_row("Unclaimed", bill.lines_of(none), bill.unused))
  rows.push(summary_row("Total", bill.lines, bill.unused))
  unicode.format_table(rows, [:left, :right, :right, :right, :right])
}

fn summary_row(payer: Str, lines: [Line], unused: Money = 0.00) -> List<Text> {
  var row: List<Text> = [payer]
  for basis in Basis.all {
    row.push(cash(total(lines.filter(line => line.use.share.basis == basis))))
  }

  row + [cash(total(lines) + unused)]
}

fn grant_statement(bill: Bill, grant: Grant, unit: Unit) -> Text {
  lines = bill.lines_of(grant)
  "Grant {grant}: {cash(total(lines))}\n{itemized(lines, unit)}"
}

fn unclaimed_statement(bill: Bill, unit: Unit) -> Text {
  lines = bill.lines_of(none)
  var text = "Unclaimed: {cash(total(lines) + bill.unused)}\n"
  if bill.unused > 0 {
    text.add("No data was found, so the whole bill is unclaimed.\n")
  }

  if not lines.is_empty() { text.add(itemized(lines, unit, last_heading: "Why")) }
  text
}

fn itemized(lines: [Line], unit: Unit, last_heading: Str? = none) -> Text {
  var headings: List<Text> = [
    "Project",
    "Data",
    "Dates",
    "Days",
    "Mean {unit.label}",
    "Share",
    "{unit.label}-days",
    "Charge",
    "Basis",
  ]
  if last_heading is some(last) { headings.push(last) }
  var rows: List<List<Text>> = [headings]
  for line in lines { rows.push(item_row(line, unit)) }
  unicode.format_table(rows, [:left, :left, :left, :right, :right, :right, :right, :right])
}

fn item_row(line: Line, unit: Unit) -> List<Text> {
  Use { share, days, byte_days } = line.use
  is_unknown = share.basis is :unreadable and byte_days == 0
  var row: List<Text> = [
    share.project else "-",
    share.place,
    list_days(days),
    "{days.size}",
    if is_unknown { "unknown" } else { unit.format(byte_days, divided_by: days.size) },
    if share.sharers == 1 { "all" } else { "1/{share.sharers}" },
    unit.format(byte_days, divided_by: share.sharers),
    cash(line.charge),
    share.basis.label,
  ]
  if share.payer is :unclaimed(reason) { row.push(reason.label) }
  row
}

fn total(lines: [Line]) -> Money { lines.sum(line => line.charge) }

// Writes days of one month, which are in order, as in Jan 2-10,21.
fn list_days(days: [Date]) -> Text {
  var runs = List<(Int, Int)>()
  for date in days {
    if edit runs.last() is some(run) and run.1 + 1 == date.day {
      run.1 = date.day
    } else {
      runs.push((date.day, date.day))
    }
  }

  listed = runs.map(((first, last)) => if first == last { "{first}" } else { "{first}-{last}" })
  "{time.month_names[days[0].month - 1][..3]} {listed.join(",")}"
}

table Unit | label: Str | bytes: Int {
  gigabyte | "GB"       | 1_000_000_000
  megabyte | "MB"       | 1_000_000
  kilobyte | "kB"       | 1_000
}

// A bill has one unit throughout, so that a reader can add up its columns.
fn unit_for(bill: Bill) -> Unit {
  Unit.all.first_where(
    unit => bill.lines.any(line => line.use.byte_days / line.use.days.size >= unit.bytes)
  ) else :kilobyte
}

fn Unit.format(self, bytes: i128, divided_by: Int = 1) -> Text {
  thousandths = (bytes * 1000).div_round(i128(@bytes) * divided_by, :half_up)
    else panic("days and sharers are never 0")
  "{(thousandths / 1000).text().with_commas()}.{Int(thousandths % 1000).zero_pad(3)}"
}
