// Groups a survey's space by the projects that use it.
part proofs/holdings

import ./places
import ./reach { Layout, Regions, is_user }
import ./surveys { ByteCount, Folder, LinkedFile, Survey }

// Data that the same projects use.
pub data Holding {
  place: Text,  // the smallest branch that has all of it, or the folder that couldn't be read
  bytes: i128,
  users: Set<Text>,  // a set, so that a project counts once however many links it has
  is_unreadable: Bool,
} where bytes >= 0

// Data is listed as one holding if all of this is the same.
data Group { area: Text, users: List<Text>, is_unreadable: Bool }

// All that decides how data is charged and labeled.
pub spec data Kind { users: Set<Text>, is_unreadable: Bool }

pub spec fn Kind.fits(self, holding: Holding) -> Bool {
  @is_unreadable == holding.is_unreadable
    and every project: Str { @users.has(project) == holding.users.has(project) }
}

pub spec fn Kind.fits_folder(self, survey: Survey, layout: Layout, folder: Str) -> Bool {
  @is_unreadable == survey.is_in_gap(folder)
    and every project: Str { @users.has(project) == is_user(layout, project, folder) }
}

pub spec fn Kind.fits_file(self, survey: Survey, layout: Layout, file: LinkedFile) -> Bool {
  @is_unreadable == (any name in file.names { survey.is_in_gap(places.parent(name)) })
    and every project: Str {
      @users.has(project) == any name in file.names { is_user(layout, project, name) }
    }
}

pub spec fn Kind.bytes_of(self, holding: Holding) -> Int {
  if @fits(holding) { holding.bytes } else { 0 }
}

pub spec fn Kind.bytes_held(self, holdings: [Holding]) -> Int {
  holdings.sum(holding => @bytes_of(holding))
}

pub spec fn Kind.bytes_in_folders(
  self,
  survey: Survey,
  layout: Layout,
  folders: [MapEntry<Text, Folder>],
) -> Int {
  folders.sum(folder => {
    if @fits_folder(survey, layout, folder.key) { folder.value.bytes } else { 0 }
  })
}

pub spec fn Kind.bytes_in_files(self, survey: Survey, layout: Layout, files: [LinkedFile]) -> Int {
  files.sum(file => if @fits_file(survey, layout, file) { file.bytes } else { 0 })
}

// `projects` are those of one day, which needn't be the folders that the survey found markers in.
pub fn of(survey: Survey, projects: Set<Text>) -> List<Holding> {
  spec given = Layout { projects, links: survey.links }

  // Every byte is held once, by just the projects that use it, and is marked if it's in a gap.
  claim result.sum(holding => holding.bytes) == survey.all_bytes()
  claim every kind: Kind {
    kind.bytes_held(result)
      == kind.bytes_in_folders(survey, given, survey.folders.entry_list())
        + kind.bytes_in_files(survey, given, survey.linked_files)
  }

  // Space that nobody uses is only listed with an unknown size if its whole gap has one.
  claim every holding in result {
    if holding.is_unreadable and holding.bytes == 0 and holding.users.is_empty() {
      survey.gaps_of_unknown_size().has(holding.place)
    }
  }

  layout = Layout { projects, links: survey.links }
  regions = Regions(layout)
  spec folders = survey.folders.entry_list()
  spec var done = 0
  var groups = Map<Group, Holding>()
  for place, folder in survey.folders {
    invariant done == folders.size - _rest.size()  // A loop over a Map has no position of its own.
    invariant groups.values().sum(holding => holding.bytes)
      == survey.folders.values()[..done].sum(known => known.bytes)

    // Each kind of data has the bytes of the folders so far. The next loop adds the files to that.
    invariant every kind: Kind {
      kind.bytes_held(groups.values()) == kind.bytes_in_folders(survey, layout, folders[..done])
    }

    add(edit groups, regions, folder_holding(survey, layout, regions, place, folder.bytes))
    spec done += 1
  }

  for at, file in survey.linked_files {
    invariant groups.values().sum(holding => holding.bytes)
      == survey.folders.values().sum(known => known.bytes)
        + survey.linked_files[..at].sum(file => file.bytes)
    invariant every kind: Kind {
      kind.bytes_held(groups.values())
        == kind.bytes_in_folders(survey, layout, folders)
          + kind.bytes_in_files(survey, layout, survey.linked_files[..at])
    }

    add(edit groups, regions, file_holding(survey, layout, regions, file))
  }

  // Each project that reaches into a gap is told of it, even if nothing is known of its size.
  spec sized = groups.values()
  for place in survey.gaps.keys() + survey.links.values() {
    invariant groups.values().sum(holding => holding.bytes) == survey.all_bytes()
    invariant every kind: Kind { kind.bytes_held(groups.values()) == kind.bytes_held(sized) }

    if survey.gap_over(place) is none { continue }
    add(edit groups, regions, folder_holding(survey, layout, regions, place, 0))
  }

  unknown = Set.of(survey.gaps_of_unknown_size())
  groups.values().filter(holding => not holding.is_blank() or unknown.has(holding.place))
}

// Whether this says no more than that a folder couldn't be read.
fn Holding.is_blank(self) -> Bool { @is_unreadable and @bytes == 0 and @users.is_empty() }

fn folder_holding(
  survey: Survey,
  layout: Layout,
  regions: Regions,
  folder: Str,
  bytes: ByteCount,
) -> Holding {
  proved require regions.are_of(layout)
  claim result.bytes == bytes
  claim every kind: Kind {
    kind.fits(result) == kind.fits_folder(survey, layout, folder)
  }

  held_in(survey, folder, bytes, regions.users_of(folder))
}

fn file_holding(survey: Survey, layout: Layout, regions: Regions, file: LinkedFile) -> Holding {
  proved require regions.are_of(layout)
  claim result.bytes == file.bytes
  claim every kind: Kind { kind.fits(result) == kind.fits_file(survey, layout, file) }

  var users = Set<Text>()
  for at, name in file.names {
    invariant every project: Str {
      users.has(project) == any seen in file.names[..at] { is_user(layout, project, seen) }
    }

    users.add_all(regions.users_of(name))
  }

  held_in(survey, places.parent(main_name(file, survey, layout.projects)), file.bytes, users)
}

fn held_in(survey: Survey, folder: Str, bytes: ByteCount, users: Set<Text>) -> Holding {
  gap = survey.gap_over(folder)
  Holding { place: gap else folder, bytes, users, is_unreadable: gap is not none }
}

fn add(edit groups: Map<Group, Holding>, regions: Regions, take part: Holding) {
  proved require are_grouped(groups)
  claim are_grouped(groups)
  claim groups.values().sum(holding => holding.bytes)
    == (old groups).values().sum(holding => holding.bytes) + old part.bytes
  claim every kind: Kind {
    kind.bytes_held(groups.values())
      == kind.bytes_held((old groups).values()) + kind.bytes_of(old part)
  }

  area = if part.is_unreadable { part.place } else { area_of(part.place, regions) }
  group = Group { area, users: part.users.keys().sorted(), is_unreadable: part.is_unreadable }
  if edit groups.get(group) is some(holding) {
    holding.place = places.common_branch(holding.place, part.place)
    holding.bytes += part.bytes
  } else {
    groups[group] = part
  }

  prove every kind: Kind {
    kind.bytes_held(groups.values())
      == kind.bytes_held((old groups).values()) + kind.bytes_of(old part)
  } by {
    if (old groups).position(group) is some(at) {
      merging_adds(kind, (old groups).values(), groups.values(), at, old part)
    } else {
      prove identical(groups.values(), (old groups).values() + [old part])
    }
  }
}

// Returns the project or dataset that a folder is part of: the highest branch with the same users.
// It stops below the top, so that unclaimed space is listed in parts that someone can look into.
fn area_of(folder: Str, regions: Regions) -> Text {
  users = regions.users_of(folder)
  var area = folder
  loop {
    above = places.parent(area)
    if above == places.top or regions.users_of(above) != users { return area }
    area = above
  }
}

// Chooses the name that a file is listed under. A hidden name comes first, as the file is then an
// estimate. After that, a name outside every project is likely to be the dataset's own.
fn main_name(file: LinkedFile, survey: Survey, projects: Set<Text>) -> Str {
  claim survey.is_in_gap(places.parent(result))
    == any name in file.names { survey.is_in_gap(places.parent(name)) }

  file.names.first_where(name => survey.hides_file(name))
    else file.names.first_where(name => places.nearest(name, at => projects.has(at)) is none)
    else file.names[0]
}
