// Groups a survey's space by the projects that use it.
import ./places
import ./reach { Regions }
import ./surveys { LinkedFile, Survey }

// Data that the same projects use, and the smallest branch that has all of it. `users` is a set,
// so a project counts once, however many ways it has to get there.
pub data Holding { place: Text, bytes: i128, users: Set<Text> } where bytes >= 0

// Data is listed as one holding if all of this is the same.
data Group { area: Text, users: List<Text> }

pub fn of(survey: Survey) -> List<Holding> {
  regions = Regions(survey)
  var groups = Map<Group, Holding>()
  for place, bytes in survey.folders {
    add(edit groups, regions, Holding { place, bytes, users: regions.users_of(place) })
  }

  for file in survey.linked_files {
    var users = Set<Text>()
    for name in file.names { users.add_all(regions.users_of(name)) }
    place = places.parent(main_name(file, survey))
    add(edit groups, regions, Holding { place, bytes: file.bytes, users })
  }

  groups.values()
}

fn add(edit groups: Map<Group, Holding>, regions: Regions, take part: Holding) {
  group = Group { area: area_of(part.place, regions), users: part.users.keys().sorted() }
  if edit groups.get(group) is some(holding) {
    holding.place = places.common_branch(holding.place, part.place)
    holding.bytes += part.bytes
  } else {
    groups[group] = part
  }
}

// Returns the project or dataset that a folder is part of: the highest branch with the same users.
// It stops below the top, so that unclaimed space is listed in parts that someone can look into.
fn area_of(folder: Str, regions: Regions) -> Text {
  users = regions.users_of(folder)
  places.nearest(folder, branch => {
    above = places.parent(branch)
    above == places.top or regions.users_of(above) != users
  }) else panic("every place is below the top")
}

// Hard links are all alike, but a name outside every project is likely to be the dataset's own.
fn main_name(file: LinkedFile, survey: Survey) -> Str {
  file.names.first_where(name => places.nearest(name, at => survey.markers.has(at)) is none)
    else file.names[0]
}
