// Shows that merging markers, from the newest survey back, keeps only terms that are current.
part of timeline

spec fn has_every_grant(readings: [Reading], markers: Map<Text, Marker>) -> Bool {
  every reading in readings {
    every project: Str {
      every grant: Grant {
        if names(reading.markers, project, grant) { names(markers, project, grant) }
      }
    }
  }
}

spec fn is_merged(
  earlier: Map<Text, Marker>,
  later: Map<Text, Marker>,
  merged: Map<Text, Marker>,
  project: Str,
) -> Bool {
  (every grant: Grant {
    if names(earlier, project, grant) or names(later, project, grant) {
      names(merged, project, grant)
    }
  })
    and every term: Term {
      if has_term(merged, project, term) {
        has_term(later, project, term)
          or (has_term(earlier, project, term) and not names(later, project, term.grant))
      }
    }
}

proof fn older_reading_keeps_terms(readings: [Reading], older: Reading) {
  claim every project: Str {
    every term: Term {
      if is_current(readings, project, term) { is_current(readings + [older], project, term) }
    }
  }
}

proof fn merging_keeps_current(
  readings: [Reading],
  older: Reading,
  later: Map<Text, Marker>,
  merged: Map<Text, Marker>,
) {
  require are_current(readings, later), has_every_grant(readings, later)
  require every project: Str { is_merged(older.markers, later, merged, project) }
  claim are_current(readings + [older], merged)
  claim has_every_grant(readings + [older], merged)
}
