// Tells a lab's history twice, with and without its moves, and expects the same payers.
import ./support/helpers { add_project, january, remove_marker, set_marker, set_size, survey_of }
import ./support/labs { Line, date_of }
import ./surveys { Identity, Survey }

type Spot = Int where 0 <= it <= 3
type LastDay = Int where -5 <= it <= 45

// A project in one survey. Its marker only has a `rewrite` if the surveys have times of birth.
data State { spot: Spot, last_day: LastDay, inner_last_day: LastDay?, rewrite: Rewrite? }
type Rewrite = other_line(Line) | faulty | deleted

type Pause = Int where 1 <= it <= 25
data Round { days_later: Pause, states: [State; 3] }
type Rounds = List<Round> where 2 <= it.size <= 5

// Project 1 is new in the second round, and project 2 is deleted after it.
fn exists_in(project: Int, round: Int) -> Bool {
  not (project == 1 and round < 1) and not (project == 2 and round > 1)
}

fn surveys_of(rounds: [Round], has_births: Bool, has_moves: Bool) -> List<Survey> {
  var surveys = List<Survey>(), day = -10
  for at, round in rounds {
    day += round.days_later
    var survey = survey_of("{date_of(day)}", [])
    set_size(edit survey, "data", 1000)
    var free: List<Text> = ["a", "b", "done/a", "done/b"]
    for project, state in round.states {
      if not exists_in(project, at) { continue }
      place = if has_moves { free.remove(state.spot % free.size) } else { "{project}" }
      survey.add_folder(place, 10 + project, state.last_day)
      survey.add_folder("{place}/inner", 20 + project, state.inner_last_day)
      if not has_births { continue }
      survey.projects[place].identity = Identity { inode: 10 + project, birth: 30 + project }
      if state.rewrite is some(rewrite) { survey.rewrite_marker(place, rewrite) }
    }

    surveys.push(survey)
  }

  surveys
}

// A folder's size is its inode, so that its shares can be told apart wherever it is.
fn Survey.add_folder(edit self, place: Str, inode: Int, last_day: LastDay?) {
  set_size(edit self, place, inode)
  @links["{place}/data"] = "data"
  last = last_day else return
  add_project(edit self, place, "nih 2025-07-01 {date_of(last)}", inode)
}

fn Survey.rewrite_marker(edit self, place: Str, rewrite: Rewrite) {
  match rewrite {
    :other_line(line) => set_marker(edit self, place, marker_of([line]))
    :faulty => set_marker(edit self, place, "nih")
    :deleted => remove_marker(edit self, place)
  }
}

// Space that no project uses is listed by its top folder, so only its total is compared.
fn payers(surveys: [Survey]) -> List<Text> {
  timeline = january(surveys)
  timeline.days().map(day => {
    all = timeline.usage_on(day)
    unused = all.filter(held => held.share.project is none).sum(held => held.bytes)
    shares = all
      .filter(held => held.share.project is not none)
      .map(held => "{held.share.payer} {held.bytes}/{held.share.sharers}")
    "{day}: {shares.sorted().join(", ")}, unused {unused}"
  })
}

test "however projects are moved, each day has the payers that it would have with no move" (
  rounds: Rounds,
  has_births: Bool,
) {
  expect payers(surveys_of(rounds, has_births, has_moves: true))
    == payers(surveys_of(rounds, has_births, has_moves: false))
}

table Level | place: Str {
  upper     | "zoo/a"
  middle    | "zoo/a/b"
  lower     | "zoo/a/b/c"
}

// A marker that moves among the levels passes none of these.
table Neighbor | place: Str {
  around       | "zoo"
  beside       | "other"
  within       | "zoo/a/d"
  below        | "zoo/a/b/c/d"
}

type Lines = List<Line> where 1 <= it.size <= 3
type Stops = List<(Pause, Level)> where 2 <= it.size <= 5

fn marker_of(lines: [Line]) -> Text {
  lines
    .map(line => "{line.funder.name} {date_of(line.start)} {date_of(line.start + line.length)}")
    .join("\n")
}

// Returns who pays for each part of a dataset that every folder links to, day by day.
fn dataset_payers(
  lines: [Line],
  stops: [(Pause, Level)],
  neighbors: [(Neighbor, Line?)],
) -> List<Text> {
  var surveys = List<Survey>(), day = -10
  for (pause, level) in stops {
    day += pause
    var survey = survey_of("{date_of(day)}", [])
    set_size(edit survey, "data", 1000)
    set_marker(edit survey, level.place, marker_of(lines))
    for folder in Level.all { survey.links["{folder.place}/data"] = "data" }
    for (neighbor, own_line) in neighbors {
      survey.links["{neighbor.place}/data"] = "data"
      marker = if own_line is some(line) { marker_of([line]) } else { marker_of(lines) }
      set_marker(edit survey, neighbor.place, marker)
    }

    surveys.push(survey)
  }

  payers(surveys)
}

test "however a marker is moved up and down, a dataset has the payers that it would have had" (
  lines: Lines,
  stops: Stops,
  neighbors: List<(Neighbor, Line?)>,
) {
  unmoved = stops.map(((pause, _)) => (pause, stops[0].1))
  expect dataset_payers(lines, stops, neighbors) == dataset_payers(lines, unmoved, neighbors)
}
