// A plain model of the rules in NOTES.md for which project is which, on a disk that doesn't say
// when a folder was made. It calls none of the program's code.
import ./labs { Lab, is_under }

// The path of each project in one survey, by a name that it has in all of them.
pub type Names = Map<Text, Text>

pub fn name_at(names: Names, path: Str) -> Text? {
  names.keys().first_where(name => names[name] == path)
}

pub fn name_projects(history: [Lab]) -> List<Names> {
  var all = List<Names>()
  for at, lab in history {
    all.push(Map.of_pairs(lab.markers.map((path, _) => {
      (earlier_name(history[..at], all, lab, path) else "{path} in {at}", path)
    })))
  }

  for at, lab in history {
    for path in lab.markers.keys().sorted() {
      since = history[..at].find_last_where(other => other.markers.has(path)) else continue
      (some(first), some(second)) =
        (name_at(all[since], path), name_at(all[at], path)) else panic("each marker has a name")
      has_moved = [since, at].any(end => all[end].any((name, outer) => {
        is_under(path, outer)
          and all[since..at + 1].any(names => (names.get(name) else outer) != outer)
      }))

      if has_moved or all.any(names => names.has(first) and names.has(second)) { continue }
      for edit names in all {
        if names.swap_remove(second) is some(folder) { names[first] = folder }
      }
    }
  }

  all
}

// A folder keeps its project's name if it has kept a line of its last sound marker.
fn earlier_name(history: [Lab], all: [Names], lab: Lab, path: Str) -> Text? {
  number = lab.folder_numbers[path]
  for at, other in reverse history {
    was = other.markers.keys().first_where(folder => other.folder_numbers[folder] == number)
      else continue
    if other.faulty.has(number) { continue }
    starts = other.markers[was].map(term => (term.funder, term.first))
    is_kept = lab.markers[path].any(term => starts.has((term.funder, term.first)))
    return if is_kept { name_at(all[at], was) } else { none }
  }

  none
}

// Returns the projects of survey `at`, with the folders of those that it has no marker for.
pub fn locate_all(all: [Names], at: Int, lab: Lab) -> Names {
  var names = all[at]
  contents = lab.files
      .filter(file => file.blocks > 0 or file.names.size > 1)
      .flat_map(file => file.names)
    + lab.links.map(link => link.name)
  previous = all[max(at - 1, 0)]
  for name, path in previous {
    here = locate(path, previous, all[at]) else continue
    if contents.any(entry => is_under(entry, here)) { names[name] = here }
  }

  var tried = Set<Text>()
  for later in all[at + 1..] {
    for name in later.keys()
        .filter(name => not names.has(name))
        .sorted_by(name => later[name].size) {
      if later.all(
        (outer, path) => names.has(outer) or not (tried.has(outer) and is_under(later[name], path))
      ) and locate(later[name], later, names) is some(here) {
        names[name] = here
      }

      _ = tried.add(name)
    }
  }

  names
}

fn locate(path: Str, from: Names, to: Names) -> Text? {
  there = taken_along(path, from, to)
  if name_at(to, there) is none and taken_along(there, to, from) == path { there } else { none }
}

fn taken_along(path: Str, from: Names, to: Names) -> Text {
  around = from.keys().filter(name => to.has(name) and is_under(path, from[name]))
  outer = around.max_by(name => from[name].size) else return path
  labs.moved(path, from[outer], to[outer])
}
