// Lays an account out for people: a heading, and each payer's total with the changes behind it.
import time { YearMonth }
import unicode
import ./accounts { Account }
import ./markers { Grant }
import ./money { cash }

pub data Heading {
  first: YearMonth,
  last: YearMonth,
  not_closed: List<YearMonth>,
  out_of_date: List<YearMonth>,
}

pub fn whole_account(account: Account, heading: Heading) -> Text {
  var parts: List<Text> = [heading.text()]
  for grant in account.grants() { parts.push(statement(account, grant)) }
  parts.push(statement(account, none))
  parts.push("Total: {cash_total(account.total())}\n")
  parts.join("\n")
}

pub fn one_grant(account: Account, heading: Heading, grant: Grant) -> Text {
  "{heading.text()}\n{statement(account, grant)}"
}

fn Heading.text(self) -> Text {
  "Account for {@first} to {@last}\n"
    + months_line("Not closed", @not_closed)
    + months_line("Out of date", @out_of_date)
}

fn months_line(label: Str, months: [YearMonth]) -> Text {
  if months.is_empty() { "" } else { "{label}: {months.map(month => "{month}").join(", ")}\n" }
}

fn statement(account: Account, payer: Grant?) -> Text {
  name = if payer is some(grant) { "Grant {grant}" } else { "Unclaimed" }
  title = "{name}: {cash_total(account.total_of(payer))}\n"
  rows = account.rows_of(payer)
  if rows.is_empty() { return title }

  var cells: List<List<Text>> = [["Month", "Revision", "Charge", "Reason"]]
  for row in rows {
    cells.push(["{row.month}", "{row.number}", cash(row.change), row.reason])
  }

  title + unicode.format_table(cells, [:left, :right, :right, :left])
}

fn cash_total(cents: i128) -> Text {
  require cents >= 0

  "{(cents / 100).text().with_commas()}.{Int(cents % 100).zero_pad(2)}"
}
