// Checks a printed bill against the printed daily figures, as an auditor would. It calls none of
// the program's code, and only reads bills that are in kB.
import csv
import ./labs { parts_of_block }

pub data DailyRow {
  day: Text,
  grant: Text,
  project: Text,
  place: Text,
  bytes: Int,
  sharers: Int,
  basis: Text,
  survey: Text,
}

pub fn read_daily(daily: Str) -> List<DailyRow> {
  csv.rows(daily, ',')[1..].map(row => {
    [day, grant, project, place, bytes, sharers, basis, survey] = row else panic("expected 8 cells")
    DailyRow {
      day,
      grant,
      project,
      place,
      bytes: number(bytes),
      sharers: number(sharers),
      basis,
      survey,
    }
  })
}

// In sixtieths of a byte.
pub fn DailyRow.weight(self) -> Int { @bytes * parts_of_block / @sharers }

// Reads money as cents, and kB as bytes.
fn number(text: Str) -> Int {
  text.replace(",", "").replace(".", "").to_int() else panic("expected a number")
}

fn cells(line: Str) -> List<Text> {
  line.split_text("  ").filter(cell => not cell.is_blank()).map(cell => copy cell.trim())
}

// What a line of a statement is for.
data Item { project: Text, place: Text, share: Text, basis: Text }

fn DailyRow.item(self) -> Item {
  project = if @project == "" { "-" } else { @project[..] }
  share = if @sharers == 1 { "all" } else { "1/{@sharers}" }
  Item { project, place: @place, share, basis: @basis }
}

data Line { item: Item, dates: List<Int>, days: Int, mean: Int?, byte_days: Int, cents: Int }

// Returns each day that a cell such as "Jan 2-10,21" shows. Its runs are in order and don't touch.
fn read_dates(text: Str) -> List<Int> {
  runs = text.strip_prefix("Jan ") else panic("expected January")
  var days = List<Int>()
  for run in runs.split(',') {
    (first, last) = run.cut('-')
    if days.last() is some(before) { expect number(first) > before + 1 }
    if last is some(end) { expect number(end) > number(first) }
    for day in number(first)..=number(last else first) { days.push(day) }
  }

  days
}

fn read_line(text: Str) -> Line {
  [project, place, dates, days, mean, share, byte_days, charge, basis, ..] =
    cells(text) else panic("expected 9 cells")
  Line {
    item: Item { project, place, share, basis },
    dates: read_dates(dates),
    days: number(days),
    mean: if mean == "unknown" { none } else { number(mean) },
    byte_days: number(byte_days),
    cents: number(charge),
  }
}

// The unclaimed space has "" as its grant, as in the daily figures.
data Statement { title: Text, grant: Text, cents: Int, lines: List<Line> }

fn read_statement(text: Str) -> Statement {
  lines = text.lines().filter(line => not line.starts_with("No data was found"))
  (title, some(total)) = lines[0].cut_text(": ") else panic("expected a total")
  Statement {
    title,
    grant: title.strip_prefix("Grant ") else "",
    cents: number(total),
    lines: lines[min(2, lines.size)..].map(line => read_line(line)),
  }
}

// Returns each statement's total in cents, by its grant.
pub fn read_charges(bill: Str) -> Map<Text, Int> {
  statements = bill.split_text("\n\n").list()[3..].map(part => read_statement(part))
  Map.of(statements, statement => (statement.grant, statement.cents))
}

data Price { cents: Int, weight: Int }

fn Price.expect_within_a_cent(self, lines: [Line], rows: [DailyRow]) {
  charged = lines.sum(line => line.cents)
  used = rows.sum(row => row.weight())
  if used == 0 {
    expect charged == 0
  } else {
    expect (i128(charged) * @weight - i128(@cents) * used).abs() < @weight
  }
}

pub fn check_bill(bill: Str, cents: Int, rows: [DailyRow]) {
  parts = bill.split_text("\n\n").list()
  statements = parts[3..].map(part => read_statement(part))
  expect statements.sum(statement => statement.cents) == cents
  expect rows.all(row => statements.count(statement => statement.grant == row.grant) == 1)

  price = Price { cents, weight: rows.sum(row => row.weight()) }
  [_, _, _, _, amount, _, held, "kB-days", ..] = parts[0].words().list() else panic("expected kB")
  expect number(amount) == cents and number(held) * parts_of_block == price.weight

  for statement in statements {
    unused = if price.weight == 0 and statement.grant == "" { cents } else { 0 }
    expect statement.lines.sum(line => line.cents) + unused == statement.cents
    check_lines(statement.lines, rows.filter(row => row.grant == statement.grant), price)
  }

  lines = statements.flat_map(statement => statement.lines)
  total = Statement { title: "Total", grant: "", cents, lines }
  summary = parts[2].lines()[1..].map(line => cells(line))
  expect summary.map(row => (row[0], row[1..].map(cell => number(cell))))
    == (statements + [total]).map(statement => (statement.title, statement.summary()))
}

const bases: List<Text> = ["measured", "estimated: no survey", "estimated: unreadable"]

fn Statement.summary(self) -> List<Int> {
  bases.map(basis => @lines.filter(line => line.item.basis == basis).sum(line => line.cents))
    + [@cents]
}

fn check_lines(lines: [Line], rows: [DailyRow], price: Price) {
  price.expect_within_a_cent(lines, rows)
  for project, its_rows in rows.group_by(row => row.item().project) {
    price.expect_within_a_cent(lines.filter(line => line.item.project == project), its_rows)
  }

  expect Set.of(lines.map(line => line.item)) == Set.of(rows.map(row => row.item()))
  for item, its_rows in rows.group_by(row => row.item()) {
    its_lines = lines.filter(line => line.item == item)
    price.expect_within_a_cent(its_lines, its_rows)
    check_item(its_lines, its_rows)
  }
}

fn check_item(lines: [Line], rows: [DailyRow]) {
  days = Set.of(rows.map(row => number(row.day[8..]))).keys()
  expect lines.flat_map(line => line.dates).sorted() == days
  expect lines.all(line => line.days == line.dates.size)

  // The daily figures don't say why space is unclaimed, and a project can have two reasons.
  [line] = lines else {
    expect lines.size == 2 and rows[0].grant == "" and rows[0].project != ""
    return
  }

  byte_days = rows.sum(row => row.bytes)
  is_unknown = byte_days == 0 and line.item.basis == "estimated: unreadable"
  expect line.mean == if is_unknown { none } else { byte_days.mul_div(1, days.size, :half_up) }
  expect line.byte_days == byte_days.mul_div(1, rows[0].sharers, :half_up)
}
