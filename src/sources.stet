// Chooses the saved survey that a new one's gaps are estimated from.
import time { Date }
import ./history { History }
import ./scan { Scan, Storage }
import ./surveys { Survey }
import ./timeline

// `dates` are those of the saved surveys. If one of them is being replaced, the storage may be
// scanned twice, since the choice depends on its gaps.
pub fn scan_with_best(storage: Storage, date: Date, history: History, dates: [Date]) -> Scan {
  claim if succeeds { result.survey.date == date }

  found = scan.run(storage, date, load_nearest(history, dates, date))
  if not dates.has(date) or found.survey.gaps.is_empty() { return found }

  // The survey that's being replaced may have been of the wrong folder, or have missed a disk.
  next = load_nearest(history, dates.filter(other => other != date), date) else return found
  (filled, known) = (found.survey.gaps_known_to(found.survey), found.survey.gaps_known_to(next))
  knows_more = known.has_all(filled) and known.size > filled.size
  if knows_more { scan.run(storage, date, next) } else { found }
}

fn load_nearest(history: History, dates: [Date], date: Date) -> Survey? {
  history.load(try timeline.nearest_date(dates, date))
}
