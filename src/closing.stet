// Closes and amends months, and reads back what was kept for them.
import time { YearMonth }
import ./accounts { Account, ClosedMonth, Entry }
import ./bills { Bill }
import ./charges { Charges }
import ./drafts { Draft }
import ./history { History }
import ./money { Amount }
import ./refusals { Refusal }
import ./revisions { Reason, Revision }

pub fn close(history: History, draft: Draft, amount: Amount) {
  // A month is only closed once, going by a listing that was made after taking the lock.
  claim before History.closed_months(_) { History.lock_existing returned _ }
  claim before History.add_revision(_, revision) {
    last History.closed_months returned closed
      and not closed.has(revision.month)
      and revision.number == 1
  }

  _lock = history.lock_existing()
  if history.closed_months().has(draft.month) { fail Refusal.already_closed }
  timeline = draft.finished_timeline(history)
  history.add_revision(Revision(1, "closed", Bill(amount, timeline), timeline))
}

pub data Amendment { was: Charges, now: Revision }

pub fn amend(history: History, draft: Draft, amount: Amount, reason: Reason) -> Amendment {
  // The new revision follows the latest one in a listing that was made after taking the lock.
  claim before History.closed_months(_) { History.lock_existing returned _ }
  claim before History.add_revision(_, revision) {
    last History.closed_months returned closed and closed.get(revision.month) == revision.number - 1
  }

  _lock = history.lock_existing()
  latest = history.closed_months().get(draft.month) else fail Refusal.not_closed
  was = history.load_revision(draft.month, latest).charges
  timeline = draft.finished_timeline(history)
  now = Revision(latest + 1, reason, Bill(amount, timeline), timeline)
  if amount == was.amount and not now.charges.differ_from(was) { fail Refusal.nothing_to_amend }
  history.add_revision(now)
  Amendment { was, now }
}

// Returns the revision with this number, or else the latest. It's none if the month is open.
pub fn find_revision(history: History, month: YearMonth, number: Int?) -> Revision? {
  latest = history.closed_months().get(month)
  chosen = try (number else latest)
  if chosen < 1 or chosen > (latest else 0) { fail Refusal.no_such_revision }
  history.load_revision(month, chosen)
}

pub type Freshness = up_to_date | out_of_date | unchecked

// Compares a closed month's charges with a draft. If there can't be one, it logs why.
pub fn check_freshness(history: History, month: YearMonth, closed: Charges) -> Freshness {
  timeline = Draft { month, fallback: closed.fallback }.timeline(history) catch e {
    // The fallback had a project in the closed bill, and has none now.
    if e is Refusal(:grant_not_billed) { return :out_of_date }
    Log.line("grantbill: couldn't check whether {month} is out of date: {e}")
    return :unchecked
  }

  if Charges(Bill(closed.amount, timeline), timeline).differ_from(closed) {
    :out_of_date
  } else {
    :up_to_date
  }
}

pub fn load_account(history: History, months: [YearMonth]) -> Account {
  latest_numbers = history.closed_months()
  var closed = List<ClosedMonth>()
  for month in months {
    latest = latest_numbers.get(month) else continue
    var entries = List<Entry>()
    for number in 1..=latest { entries.push(Entry(history.load_revision(month, number))) }
    closed.push(ClosedMonth { month, entries })
  }

  Account(closed)
}
