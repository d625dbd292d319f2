// Decides who pays for a holding on one day, and whether that's measured or estimated.
import time { Date }
import ./holdings { Holding }
import ./markers { Grant, Marker }

pub type Payer = grant(Grant) | unclaimed(WhyUnclaimed)

pub fn Payer.grant_name(self) -> Grant? {
  if self is :grant(name) { name } else { none }
}

pub table WhyUnclaimed | label: Str {
  no_project           | "no project uses it"
  outside_dates        | "no grant for these days"
  faulty_marker        | "the marker is faulty"
}

pub table Basis | label: Str {
  measured      | "measured"
  no_survey     | "estimated: no survey"
  unreadable    | "estimated: unreadable"
}

pub type Sharers = Int where it >= 1

// One of a holding's equal parts, and who pays for it.
pub data Share { payer: Payer, project: Text?, place: Text, sharers: Sharers, basis: Basis }

fn payer_for(project: Str, markers: Map<Text, Marker>, day: Date) -> Payer {
  marker = markers.get(project) else panic("a project is a folder with a marker")
  if marker.grant_on(day) is some(grant) { return :grant(grant) }
  :unclaimed(if marker.fault is none { :outside_dates } else { :faulty_marker })
}

fn basis_for(holding: Holding, surveyed: Date, day: Date) -> Basis {
  if holding.is_unreadable { :unreadable } else if day == surveyed { :measured } else { :no_survey }
}

// Divides a holding that was found on `surveyed`, as it's charged for `day`. If no project uses it,
// it goes to `fallback`, whose dates the caller has checked.
pub fn shares(
  holding: Holding,
  surveyed: Date,
  markers: Map<Text, Marker>,
  day: Date,
  fallback: Grant?,
) -> List<Share> {
  // The parts make up the whole, and each user has exactly one.
  claim result.size == max(holding.users.size, 1)
  claim every share in result { share.sharers == result.size }
  claim every user in holding.users {
    any share in result { share.project == user }
  }

  claim every i in 0..result.size {
    every j in 0..i { result[i].project != result[j].project }
  }

  // The fallback pays for what no project uses, and nobody else does.
  claim every share in result {
    (share.project is none) == holding.users.is_empty()
      and if share.project is none { share.payer.grant_name() == fallback }
  }

  // No grant pays for a project on a day outside its dates.
  claim every share in result {
    if share.payer is :grant(grant) and share.project is some(project) {
      markers.get(project) is some(marker)
        and any term in marker.terms { term.grant == grant and term.first <= day <= term.last }
    }
  }

  // A project's part is only unclaimed if none of its grants has that day.
  claim every share in result {
    if share.payer is :unclaimed(_) and share.project is some(project) {
      markers.get(project) is some(marker)
        and every term in marker.terms { day < term.first or term.last < day }
    }
  }

  // Nothing is called measured unless it was read, on that very day.
  claim every share in result {
    (share.basis is :unreadable) == holding.is_unreadable
      and (share.basis is :measured) == (day == surveyed and not holding.is_unreadable)
  }

  place = holding.place
  basis = basis_for(holding, surveyed, day)
  if holding.users.is_empty() {
    payer: Payer = if fallback is some(grant) { :grant(grant) } else { :unclaimed(:no_project) }
    return [Share { payer, project: none, place, sharers: 1, basis }]
  }

  sharers = holding.users.size
  holding.users.keys().map(project => {
    Share { payer: payer_for(project, markers, day), project, place, sharers, basis }
  })
}

// Naming a fallback changes nothing about the data that any project uses.
pub proof fn fallback_leaves_projects_alone(
  holding: Holding,
  surveyed: Date,
  markers: Map<Text, Marker>,
  day: Date,
  fallback: Grant,
) {
  require not holding.users.is_empty()

  claim shares(holding, surveyed, markers, day, fallback)
    == shares(holding, surveyed, markers, day, none)
}
