// A month's bill as it was closed or amended.
import json { Json }
import time { YearMonth }
import unicode
import ./bills { Bill }
import ./charges { Charges }
import ./daily
import ./markers { Grant }
import ./statements
import ./timeline { Timeline }

pub type Reason = Text where is_reason(it), "must be one printable line that isn't blank"

fn is_reason(text: Str) -> Bool {
  not unicode.trim(text).is_empty() and text.chars.all(c => not c.is_unsafe_to_print())
}

// The text itself is kept, so that neither the surveys nor a later version's layout can change it.
pub data Printout { bill: Text, by_grant: Map<Grant, Text>, daily: Text }

pub data Revision {
  month: YearMonth,
  number: Int,
  reason: Reason,
  charges: Charges,
  printout: Printout,
}

pub Revision is Json { is_saved = true }

pub fn Revision.new(number: Int, reason: Reason, bill: Bill, timeline: Timeline) -> Revision {
  claim result.charges.amount == bill.amount and result.charges.fallback == timeline.fallback

  Revision {
    month: timeline.month,
    number,
    reason,
    charges: Charges(bill, timeline),
    printout: Printout {
      bill: statements.whole_bill(bill, timeline),
      by_grant: statements.each_grant(bill, timeline),
      daily: daily.text(timeline),
    },
  }
}
