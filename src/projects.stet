// Follows each project from survey to survey, wherever its folder is moved.
import ./places
import ./surveys { Survey }

// These are only comparable among the rosters of one call of `identify`.
pub data ProjectId { number: Int }

// Where the projects are in one survey. One that was renamed during the survey has two places.
pub type Roster {
  pub readonly ids: Map<Text, ProjectId> = Map(),
  pub readonly places: Map<ProjectId, List<Text>> = Map(),
}

fn Roster.add(edit self, place: Str, project: ProjectId) {
  @ids[place] = project
  @places.get_or_insert(project, []).push(place)
}

// A project's folder, in the survey at this position.
data Visit { at: Size, place: Text }

// Returns a roster for each survey. They're in order, oldest first.
pub fn identify(surveys: [Survey]) -> List<Roster> {
  var rosters = identify_by_folder(surveys), positions = Map<ProjectId, List<Size>>()
  for at, roster in rosters {
    for project, _ in roster.places { positions.get_or_insert(project, []).push(at) }
  }

  // A snapshot or a restored backup has other inodes, so two folders that have one path in turn are
  // one project, unless that's because of a move.
  var last_seen = Map<Text, Size>()
  for at in 0..rosters.size {
    for place in rosters[at].ids.keys() {
      since = replace(edit last_seen.get_or_insert(place, at), at)
      (earlier, later) = (rosters[since].ids[place], rosters[at].ids[place])
      if earlier == later { continue }
      if [since, at].any(end => rosters[end].is_moved_in(place, rosters[since..at + 1])) {
        continue
      }

      join(edit rosters, edit positions, earlier, later)
    }
  }

  rosters
}

fn identify_by_folder(surveys: [Survey]) -> List<Roster> {
  var rosters = List<Roster>(), by_inode = Map<Int, List<Visit>>(), count = 0
  for at, survey in surveys {
    rosters.push(Roster {})
    for place in survey.projects.keys() + survey.former_projects.keys() {
      count += 1
      var project = ProjectId { number: count }
      if survey.identity_of(place)?.inode is some(inode) {
        visit = Visit { at, place }
        edit earlier = by_inode.get_or_insert(inode, [])
        if same_folder(surveys, earlier, visit) is some(same) {
          project = rosters[same.at].ids[same.place]
        }

        earlier.push(visit)
      }

      rosters[at].add(place, project)
    }
  }

  rosters
}

// The `earlier` visits have the same inode, but a new folder can get a deleted one's. Where their
// births can't settle that, the marker has to have kept a line since it was last read with no
// fault.
fn same_folder(surveys: [Survey], earlier: [Visit], visit: Visit) -> Visit? {
  survey = surveys[visit.at]
  var may_go_by_marker = true
  for known in reverse earlier {
    other = surveys[known.at]
    if not survey.is_same_file_system(visit.place, other, known.place) { continue }
    if survey.has_same_birth(visit.place, other, known.place) is some(is_same) {
      if is_same { return known }
      may_go_by_marker = false
    }

    if not may_go_by_marker { continue }
    was = other.projects.get(known.place) else continue
    if survey.projects.get(visit.place) is some(now) and now.marker.shares_line_with(was.marker) {
      return known
    }

    is_sound = was.marker.fault is none and other.has_read(known.place)
    if is_sound and other.date <= survey.marker_date(visit.place) { may_go_by_marker = false }
  }

  none
}

// Makes two projects one, unless a survey has both. `positions` lists the rosters that each is in.
fn join(
  edit rosters: List<Roster>,
  edit positions: Map<ProjectId, List<Size>>,
  earlier: ProjectId,
  later: ProjectId,
) {
  if positions[later].any(at => rosters[at].places.has(earlier)) { return }
  for at in replace(edit positions[later], []) {
    edit roster = rosters[at]
    folders = roster.places.swap_remove(later) else panic("the roster was listed as having it")
    for place in folders { roster.add(place, earlier) }
    positions[earlier].push(at)
  }
}

// Whether a project at or above this place is somewhere else in any of the others.
fn Roster.is_moved_in(self, place: Str, others: [Roster]) -> Bool {
  places.nearest(place, folder => {
    project = @ids.get(folder) else return false
    others.any(other => other.places.has(project) and other.ids.get(folder) != project)
  }) is not none
}

// Returns where a place is in the other survey, if it goes along with the project around it.
fn Roster.carry(self, place: Str, to: Roster) -> Text {
  outer = places.nearest(place, at => @ids.get(at) is some(project) and to.places.has(project))
    else return place
  places.moved(place, outer, to.places[@ids[outer]].last() else panic("a project has a place"))
}

// Returns the folder here that is `place` in the other survey, unless it's another project or has
// been moved away with one.
fn Roster.free_place_for(self, place: Str, other: Roster) -> Text? {
  here = other.carry(place, self)
  if @ids.has(here) or @carry(here, other) != place { none } else { here }
}

// Adds the projects of the previous survey whose folders are still there, but with no marker.
pub fn Roster.add_earlier(edit self, previous: Roster, survey: Survey) {
  missing = Map.of_pairs(previous.ids.filter_map((place, project) => {
    if @places.has(project) { none } else { (try @free_place_for(place, previous), project) }
  }))

  for place in survey.readable_folders_among(missing.keys()) { @add(place, missing[place]) }
}

// Adds the projects that are marked in later surveys, each going by the first that has it.
pub fn Roster.add_later(edit self, rosters: [read Roster]) {
  var absent = Set<ProjectId>()
  for later in rosters {
    for place in later.ids.keys().filter(place => not @places.has(later.ids[place])).sorted() {
      outer = places.nearest(place, at => later.ids.get(at) is some(id) and absent.has(id))
      if outer is none and @free_place_for(place, later) is some(here) {
        @add(here, later.ids[place])
      } else {
        _ = absent.add(later.ids[place])
      }
    }
  }
}
