// Surveys, closes and amends in a generated order, and compares the commands with a model that only
// remembers what the drafts printed. The model calls none of the program's code.
import io
import server/scenarios { main_host }
import ./main
import ./support/audit
import ./support/commands { run, save }
import ./support/helpers { set_size, squeezed_lines, survey_of }
import ./support/labs { Funder, Line, date_of }

table Month | label: Str | last_day: Int {
  december  | "2025-12"  | 0
  january   | "2026-01"  | 31
}

table SurveyDay | day: Int {
  early         | -10
  middle        | 15
  last          | 31
  late          | 50
}

table Price | label: Str | cents: Int {
  free      | "0"        | 0
  tiny      | "0.02"     | 2
  usual     | "3100"     | 310_000
}

type Step =
  | survey(SurveyDay, mice: Line, flies: Line, bytes: u8, scratch: u8)
  | remove_survey(SurveyDay)
  | close(Month, Price, fallback: Funder?)
  | amend(Month, Price, fallback: Funder?)

type Steps = List<Step> where 4 <= it.size <= 14

data Draft { price: Price, fallback: Funder?, bill: Text, daily: Text }

fn option_for(fallback: Funder?) -> Text {
  if fallback is some(funder) { "--fallback {funder.name}" } else { "" }
}

fn draft_of(month: Month, price: Price, fallback: Funder?) -> Draft? {
  options = "--draft {option_for(fallback)}"
  bill = run("bill {month.label} {price.label} {options}")
  if bill.exit_code != 0 { return none }
  Draft { price, fallback, bill: bill.stdout, daily: run("daily {month.label} {options}").stdout }
}

fn cents(text: Str) -> Int {
  text.replace(",", "").replace(".", "").to_int() else panic("expected money")
}

const payers: List<Text> = ["Grant doe", "Grant nih", "Grant nsf", "Unclaimed"]

fn Draft.charge(self, payer: Str) -> Int {
  title = @bill.lines().first_where(line => line.starts_with("{payer}: ")) else return 0
  cents(title[payer.size + 2..])
}

fn Draft.grant_days(self) -> Set<Text> {
  Set.of(audit.read_daily(@daily).filter(row => row.grant != "").map(row => row.grant + row.day))
}

fn Draft.differs_from(self, other: Draft) -> Bool {
  payers.any(payer => @charge(payer) != other.charge(payer)) or @grant_days() != other.grant_days()
}

data Model { survey_days: Set<Int> = Set(), kept: Map<Month, List<Draft>> = Map() }

fn Model.latest(self, month: Month) -> Draft? { try (try @kept.get(month)).last() }

fn Model.is_out_of_date(self, month: Month) -> Bool {
  latest = @latest(month) else return false
  now = draft_of(month, latest.price, latest.fallback) else return true
  now.differs_from(latest)
}

fn marker(line: Line) -> Text {
  "{line.funder.name} {date_of(line.start)} {date_of(line.start + line.length)}"
}

fn Model.apply(edit self, step: Step) {
  match step {
    :survey(when, mice, flies, bytes, scratch) => {
      date = "{date_of(when.day)}"
      var survey =
        survey_of(date, [("mice", marker(mice), Int(bytes)), ("flies", marker(flies), 100)])
      if scratch > 0 { set_size(edit survey, "scratch", Int(scratch)) }
      save(survey)
      _ = @survey_days.add(when.day)
    }
    :remove_survey(when) => {
      main_host().run_function(() => io.remove("s/{date_of(when.day)}.json"))
      _ = @survey_days.swap_remove(when.day)
    }
    :close(month, price, fallback) => @keep("close", month, price, fallback, not @kept.has(month))
    :amend(month, price, fallback) => {
      is_due = @latest(month) is some(latest)
        and draft_of(month, price, fallback) is some(now)
        and (latest.price != price or now.differs_from(latest))
      @keep("amend --reason why", month, price, fallback, is_due)
    }
  }
}

fn is_sound_fallback(month: Month, fallback: Funder?) -> Bool {
  funder = fallback else return true
  draft_of(month, :usual, none) is some(plain) and plain.bill.contains("Grant {funder.name}: ")
}

fn Model.keep(
  edit self,
  command: Str,
  month: Month,
  price: Price,
  fallback: Funder?,
  is_due: Bool,
) {
  is_allowed =
    is_due and is_sound_fallback(month, fallback) and @survey_days.any(day => day >= month.last_day)
  ended = run("{command} {month.label} {price.label} {option_for(fallback)}")
  expect ended.exit_code == if is_allowed { 0 } else { 1 }
  if is_allowed {
    draft = draft_of(month, price, fallback) else panic("there is a survey")
    @kept.get_or_insert(month, []).push(draft)
  }
}

fn expect_printed(month: Month, number: Int, draft: Draft, option: Str, exit_code: Int) {
  bill = run("bill {month.label} {draft.price.label} {option}")
  expect bill.stdout == "Closed, revision {number}.\n{draft.bill}" and bill.exit_code == exit_code
  daily = run("daily {month.label} {option}")
  expect daily.stdout == draft.daily and daily.exit_code == exit_code
}

fn cash(amount: Int) -> Text {
  sign = if amount < 0 { "-" } else { "" }
  "{sign}{(amount.abs() / 100).with_commas()}.{(amount.abs() % 100).zero_pad(2)}"
}

fn Model.account_lines(self, stale: [Month]) -> List<Text> {
  var lines: List<Text> = ["Account for 2025-12 to 2026-01"]
  open = Month.all.filter(month => not @kept.has(month))
  if not open.is_empty() {
    lines.push("Not closed: {open.map(month => month.label).join(", ")}")
  }

  if not stale.is_empty() {
    lines.push("Out of date: {stale.map(month => month.label).join(", ")}")
  }

  latest = Month.all.filter_map(month => @latest(month))
  for payer in payers {
    rows = Month.all.flat_map(month => @rows(month, payer))
    if rows.is_empty() and payer != "Unclaimed" { continue }
    lines.append(["", "{payer}: {cash(latest.sum(draft => draft.charge(payer)))}"])
    if not rows.is_empty() { lines.push("Month Revision Charge Reason") }
    lines.append(rows)
  }

  lines + ["", "Total: {cash(latest.sum(draft => draft.price.cents))}"]
}

fn Model.rows(self, month: Month, payer: Str) -> List<Text> {
  drafts = @kept.get(month) else return []
  var rows = List<Text>()
  for at, draft in drafts {
    change = draft.charge(payer) - if at == 0 { 0 } else { drafts[at - 1].charge(payer) }
    reason = if at == 0 { "closed" } else { "why" }
    if change != 0 { rows.push("{month.label} {at + 1} {cash(change)} {reason}") }
  }

  rows
}

test "whatever is surveyed, closed and amended, each revision stays and the account adds up" (
  mice: Line,
  flies: Line,
  scratch: u8,
  price: Price,
  has_fallback: Bool,
  steps: Steps,
) with scenarios {
  set_time_limit(120s)
  scenarios.run(main.main, autostart: false, () => {
    var model = Model {}
    model.apply(:survey(:last, mice, flies, 100, scratch))
    if has_fallback { model.apply(:close(:january, price, mice.funder)) }
    for step in [Step.close(:january, price, none)] + steps { model.apply(step) }

    stale = Month.all.filter(month => model.is_out_of_date(month))
    for month, drafts in model.kept {
      for at, draft in drafts {
        expect_printed(month, at + 1, draft, "--revision {at + 1}", 0)
      }

      expect_printed(
        month,
        drafts.size,
        drafts[drafts.size - 1],
        "",
        if stale.has(month) { 3 } else { 0 },
      )
    }

    account = run("account 2025-12 2026-01")
    expect account.exit_code == if stale.is_empty() { 0 } else { 3 }
    expect squeezed_lines(account.stdout) == model.account_lines(stale)
  })
}
