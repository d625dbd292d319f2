// Shows that merging markers, from the newest survey back, keeps only terms that are current.
part of corrections

spec fn keeps_term(markers: Map<ProjectId, Marker>, project: ProjectId, term: Term) -> Bool {
  markers.get(project) is some(marker) and marker.terms.has(term)
}

spec fn keeps_grant(markers: Map<ProjectId, Marker>, project: ProjectId, grant: Grant) -> Bool {
  markers.get(project) is some(marker) and any term in marker.terms { term.grant == grant }
}

spec fn has_every_grant(readings: [Reading], markers: Map<ProjectId, Marker>) -> Bool {
  every reading in readings {
    every project: ProjectId {
      every grant: Grant {
        if names(reading, project, grant) { keeps_grant(markers, project, grant) }
      }
    }
  }
}

spec fn is_merged(
  earlier: Reading,
  later: Map<ProjectId, Marker>,
  merged: Map<ProjectId, Marker>,
  project: ProjectId,
) -> Bool {
  is_partly_merged(earlier, later, merged, project) and every grant: Grant {
    if names(earlier, project, grant) { keeps_grant(merged, project, grant) }
  }
}

spec fn is_partly_merged(
  earlier: Reading,
  later: Map<ProjectId, Marker>,
  merged: Map<ProjectId, Marker>,
  project: ProjectId,
) -> Bool {
  (every grant: Grant {
    if keeps_grant(later, project, grant) { keeps_grant(merged, project, grant) }
  })
    and every term: Term {
      if keeps_term(merged, project, term) {
        keeps_term(later, project, term)
          or (has_term(earlier, project, term) and not keeps_grant(later, project, term.grant))
      }
    }
}

proof fn older_reading_keeps_terms(readings: [Reading], older: Reading) {
  claim every project: ProjectId {
    every term: Term {
      if is_current(readings, project, term) { is_current([older] + readings, project, term) }
    }
  }
}

proof fn merging_keeps_current(
  readings: [Reading],
  older: Reading,
  later: Map<ProjectId, Marker>,
  merged: Map<ProjectId, Marker>,
) {
  require are_current(readings, later), has_every_grant(readings, later)
  require every project: ProjectId { is_merged(older, later, merged, project) }
  claim are_current([older] + readings, merged)
  claim has_every_grant([older] + readings, merged)
}
