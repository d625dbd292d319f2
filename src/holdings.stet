// Groups a survey's space by the projects that use it.
import ./places
import ./reach { Regions }
import ./surveys { ByteCount, LinkedFile, Survey }

// Data that the same projects use.
pub data Holding {
  place: Text,  // the smallest branch that has all of it, or the folder that couldn't be read
  bytes: i128,
  users: Set<Text>,  // a set, so that a project counts once however many links it has
  is_unreadable: Bool,
} where bytes >= 0

// Data is listed as one holding if all of this is the same.
data Group { area: Text, users: List<Text>, is_unreadable: Bool }

pub fn of(survey: Survey) -> List<Holding> {
  regions = Regions(survey)
  var groups = Map<Group, Holding>()
  for folder, bytes in survey.folders {
    add(edit groups, regions, held_in(survey, folder, bytes, regions.users_of(folder)))
  }

  for file in survey.linked_files {
    var users = Set<Text>()
    for name in file.names { users.add_all(regions.users_of(name)) }
    folder = places.parent(main_name(file, survey))
    add(edit groups, regions, held_in(survey, folder, file.bytes, users))
  }

  // Each project that reaches into a gap is told of it, even if nothing is known of its size.
  for place in survey.gaps.keys() + survey.links.values() {
    if survey.gap_over(place) is none { continue }
    add(edit groups, regions, held_in(survey, place, 0, regions.users_of(place)))
  }

  groups.values()
}

fn held_in(survey: Survey, folder: Str, bytes: ByteCount, users: Set<Text>) -> Holding {
  gap = survey.gap_over(folder)
  Holding { place: gap else folder, bytes, users, is_unreadable: gap is not none }
}

fn add(edit groups: Map<Group, Holding>, regions: Regions, take part: Holding) {
  area = if part.is_unreadable { part.place } else { area_of(part.place, regions) }
  group = Group { area, users: part.users.keys().sorted(), is_unreadable: part.is_unreadable }
  if edit groups.get(group) is some(holding) {
    holding.place = places.common_branch(holding.place, part.place)
    holding.bytes += part.bytes
  } else {
    groups[group] = part
  }
}

// Returns the project or dataset that a folder is part of: the highest branch with the same users.
// It stops below the top, so that unclaimed space is listed in parts that someone can look into.
fn area_of(folder: Str, regions: Regions) -> Text {
  users = regions.users_of(folder)
  var area = folder
  loop {
    above = places.parent(area)
    if above == places.top or regions.users_of(above) != users { return area }
    area = above
  }
}

// Chooses the name that a file is listed under. A hidden name comes first, as the file is then an
// estimate. After that, a name outside every project is likely to be the dataset's own.
fn main_name(file: LinkedFile, survey: Survey) -> Str {
  file.names.first_where(name => survey.hides_file(name))
    else file.names.first_where(name => places.nearest(name, at => survey.markers.has(at)) is none)
    else file.names[0]
}
