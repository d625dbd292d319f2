// Surveys, closes and amends in a generated order, and compares the commands with a model that only
// remembers what the drafts printed. The model calls none of the program's code.
import io
import json
import server/scenarios { CommandResult, main_host, run_command, write_file }
import ./audit
import ./helpers { survey_of }
import ./labs { Line, date_of }
import ./main

table Month | label: Str | last_day: Int {
  december  | "2025-12"  | 0
  january   | "2026-01"  | 31
}

table SurveyDay | day: Int {
  early         | -10
  middle        | 15
  last          | 31
  late          | 50
}

table Price | label: Str | cents: Int {
  free      | "0"        | 0
  tiny      | "0.02"     | 2
  usual     | "3100"     | 310_000
}

type Step =
  | survey(SurveyDay, mice: Line, flies: Line, bytes: u8)
  | remove_survey(SurveyDay)
  | close(Month, Price)
  | amend(Month, Price)

type Steps = List<Step> where 4 <= it.size <= 14

data Draft { price: Price, bill: Text, daily: Text }

fn run(command: Str) -> CommandResult { run_command("{command} -s s") }

fn draft_of(month: Month, price: Price) -> Draft? {
  bill = run("bill {month.label} {price.label} --draft")
  if bill.exit_code != 0 { return none }
  Draft { price, bill: bill.stdout, daily: run("daily {month.label} --draft").stdout }
}

fn cents(text: Str) -> Int {
  text.replace(",", "").replace(".", "").to_int() else panic("expected money")
}

const payers: List<Text> = ["Grant doe", "Grant nih", "Grant nsf", "Unclaimed"]

fn Draft.charge(self, payer: Str) -> Int {
  title = @bill.lines().first_where(line => line.starts_with("{payer}: ")) else return 0
  cents(title[payer.size + 2..])
}

fn Draft.grant_days(self) -> Set<Text> {
  Set.of(audit.read_daily(@daily).filter(row => row.grant != "").map(row => row.grant + row.day))
}

data Model { survey_days: Set<Int> = Set(), kept: Map<Month, List<Draft>> = Map() }

fn Model.latest(self, month: Month) -> Draft? { try (try @kept.get(month)).last() }

fn Model.is_out_of_date(self, month: Month) -> Bool {
  latest = @latest(month) else return false
  now = draft_of(month, latest.price) else return true
  payers.any(payer => now.charge(payer) != latest.charge(payer))
    or now.grant_days() != latest.grant_days()
}

fn marker(line: Line) -> Text {
  "{line.funder.name} {date_of(line.start)} {date_of(line.start + line.length)}"
}

fn Model.apply(edit self, step: Step) {
  match step {
    :survey(when, mice, flies, bytes) => {
      date = "{date_of(when.day)}"
      survey = survey_of(date, [("mice", marker(mice), Int(bytes)), ("flies", marker(flies), 100)])
      write_file("s/{date}.json", json.encode(survey))
      _ = @survey_days.add(when.day)
    }
    :remove_survey(when) => {
      main_host().run_function(() => io.remove("s/{date_of(when.day)}.json"))
      _ = @survey_days.swap_remove(when.day)
    }
    :close(month, price) => @keep("close", month, price, not @kept.has(month))
    :amend(month, price) => {
      is_due = @latest(month) is some(latest) and (latest.price != price or @is_out_of_date(month))
      @keep("amend --reason why", month, price, is_due)
    }
  }
}

fn Model.keep(edit self, command: Str, month: Month, price: Price, is_due: Bool) {
  is_allowed = is_due and @survey_days.any(day => day >= month.last_day)
  expect run("{command} {month.label} {price.label}").exit_code == if is_allowed { 0 } else { 1 }
  if is_allowed {
    @kept.get_or_insert(month, []).push(draft_of(month, price) else panic("there is a survey"))
  }
}

fn expect_printed(month: Month, number: Int, draft: Draft, option: Str, exit_code: Int) {
  bill = run("bill {month.label} {draft.price.label} {option}")
  expect bill.stdout == "Closed, revision {number}.\n{draft.bill}" and bill.exit_code == exit_code
  daily = run("daily {month.label} {option}")
  expect daily.stdout == draft.daily and daily.exit_code == exit_code
}

fn cash(amount: Int) -> Text {
  sign = if amount < 0 { "-" } else { "" }
  "{sign}{(amount.abs() / 100).with_commas()}.{(amount.abs() % 100).zero_pad(2)}"
}

fn Model.account_lines(self, stale: [Month]) -> List<Text> {
  var lines: List<Text> = ["Account for 2025-12 to 2026-01"]
  open = Month.all.filter(month => not @kept.has(month))
  if not open.is_empty() {
    lines.push("Not closed: {open.map(month => month.label).join(", ")}")
  }

  if not stale.is_empty() {
    lines.push("Out of date: {stale.map(month => month.label).join(", ")}")
  }

  latest = Month.all.filter_map(month => @latest(month))
  for payer in payers {
    rows = Month.all.flat_map(month => @rows(month, payer))
    if rows.is_empty() and payer != "Unclaimed" { continue }
    lines.append(["", "{payer}: {cash(latest.sum(draft => draft.charge(payer)))}"])
    if not rows.is_empty() { lines.push("Month Revision Charge Reason") }
    lines.append(rows)
  }

  lines + ["", "Total: {cash(latest.sum(draft => draft.price.cents))}"]
}

fn Model.rows(self, month: Month, payer: Str) -> List<Text> {
  drafts = @kept.get(month) else return []
  var rows = List<Text>()
  for at, draft in drafts {
    change = draft.charge(payer) - if at == 0 { 0 } else { drafts[at - 1].charge(payer) }
    reason = if at == 0 { "closed" } else { "why" }
    if change != 0 { rows.push("{month.label} {at + 1} {cash(change)} {reason}") }
  }

  rows
}

test "whatever is surveyed, closed and amended, each revision stays and the account adds up" (
  mice: Line,
  flies: Line,
  price: Price,
  steps: Steps,
) with scenarios {
  set_time_limit(120s)
  scenarios.run(main.main, autostart: false, () => {
    var model = Model {}
    for step in [Step.survey(:last, mice, flies, 100), :close(:january, price)] + steps {
      model.apply(step)
    }

    stale = Month.all.filter(month => model.is_out_of_date(month))
    for month, drafts in model.kept {
      for at, draft in drafts {
        expect_printed(month, at + 1, draft, "--revision {at + 1}", 0)
      }

      expect_printed(
        month,
        drafts.size,
        drafts[drafts.size - 1],
        "",
        if stale.has(month) { 3 } else { 0 },
      )
    }

    account = run("account 2025-12 2026-01")
    expect account.exit_code == if stale.is_empty() { 0 } else { 3 }
    expect account.stdout.lines().map(line => line.words().list().join(" "))
      == model.account_lines(stale)
  })
}
