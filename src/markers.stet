// A marker is a file that says which grant pays for its folder's branch, and between which dates.
import time { Date }

pub const file_name = ".grant"

pub type Grant = Text where is_grant_name(it), "must be one printable word"

fn is_grant_name(name: Str) -> Bool {
  not name.is_empty() and name.chars.all(c => not c.is_space() and not c.is_unsafe_to_print())
}

// One line of a marker. The grant pays for both `first` and `last`.
pub data Term { grant: Grant, first: Date, last: Date }

// A faulty marker still makes its folder a project, so that a typing mistake can't move the
// branch's cost to the grant of a folder above it.
pub data Marker { terms: List<Term> = [], fault: Text? = none }

const unreadable_prefix = "it can't be read: "

pub fn unreadable(reason: Str) -> Marker { Marker { fault: unreadable_prefix + reason } }

pub fn Marker.was_read(self) -> Bool {
  not (@fault is some(fault) and fault.starts_with(unreadable_prefix))
}

pub fn Marker.grants(self) -> Set<Grant> { Set.of(@terms.map(term => term.grant)) }

// A line is still the same one after its last day is changed.
pub fn Marker.shares_line_with(self, other: Marker) -> Bool {
  @terms.any(term => other.terms.any(same => same.grant == term.grant and same.first == term.first))
}

pub fn Term.covers(self, day: Date) -> Bool { @first <= day <= @last }

fn Term.conflicts_with(self, other: Term) -> Bool {
  @grant != other.grant and @first <= other.last and other.first <= @last
}

// Terms only overlap after `revised_by`, which puts the newer ones first.
pub fn Marker.grant_on(self, day: Date) -> Grant? {
  claim if result is some(grant) {
    any term in @terms { term.grant == grant and term.first <= day <= term.last }
  }

  claim if result is none {
    every term in @terms { day < term.first or term.last < day }
  }

  term = try @terms.first_where(term => term.covers(day))
  term.grant
}

// Whether two markers have a grant in common, and give this day to the same grant or to none.
pub fn Marker.agrees_with(self, other: Marker, day: Date) -> Bool {
  @grant_on(day) == other.grant_on(day) and @grants().has_any(other.grants())
}

// Applies what a later survey found in the same marker. A grant that it names has just the dates
// that it gives. One that it has dropped keeps its old dates, since people remove finished grants.
pub fn Marker.revised_by(self, later: Marker) -> Marker {
  claim every term in later.terms { result.terms.has(term) }
  claim every term in result.terms {
    later.terms.has(term)
      or (@terms.has(term) and every newer in later.terms { newer.grant != term.grant })
  }

  claim every term in @terms {
    any kept in result.terms { kept.grant == term.grant }
  }

  kept = @terms.filter(term => later.terms.all(newer => newer.grant != term.grant))
  Marker { terms: later.terms + kept, fault: if later.fault is none { none } else { @fault } }
}

table Mistake    | message: Str {
  wrong_shape    | "expected GRANT FIRST-DAY LAST-DAY"
  bad_name       | "the grant's name can't be printed"
  bad_date       | "expected a real date, written as YYYY-MM-DD"
  ends_too_early | "the last day is before the first"
  overlap        | "another grant already pays for some of these days"
}

fn parse_term(line: Str) -> Term {
  [name, first_day, last_day] = line.words().list() else fail Mistake.wrong_shape
  grant = Grant.of(name) else fail Mistake.bad_name
  first = Date.parse(first_day) else fail Mistake.bad_date
  last = Date.parse(last_day) else fail Mistake.bad_date
  if last < first { fail Mistake.ends_too_early }
  Term { grant, first, last }
}

// One bad line spoils the whole marker, since it may have been meant to limit the others.
pub fn parse(contents: [u8]) -> Marker {
  claim result.fault is none or result.terms.is_empty()

  // Two grants never pay for one day.
  claim every one in result.terms {
    every other in result.terms {
      one.grant == other.grant or one.last < other.first or other.last < one.first
    }
  }

  text = contents.utf8() else return Marker { fault: "it isn't UTF-8 text" }
  var terms = List<Term>()
  for index, line in text.trim_prefix("\u{feff}").lines() {
    if line.is_blank() or line.trim().starts_with("#") { continue }
    {
      term = parse_term(line)
      if terms.any(other => other.conflicts_with(term)) { fail Mistake.overlap }
      terms.push(term)
    } catch mistake {
      return Marker { fault: "line {index + 1}: {mistake.message}" }
    }
  }

  Marker { terms }
}
