// Finds the projects that use each place. A project uses its own branch, whatever its links lead
// to, and whatever the links in there lead to in turn.
//
// Projects and the targets of links cut the tree into regions, in each of which everything has the
// same users. A region is named by the place where it starts.
part proofs/reach

import ./places

// The folders that count as projects, and where each symbolic link ends up.
pub data Layout { projects: read Set<Text>, links: read Map<Text, Text> }

pub spec data Steps { count: Int }

// What it means for a project to use a place. Regions are just a quick way to work this out.
pub spec fn is_user(layout: Layout, project: Str, place: Str) -> Bool {
  layout.projects.has(project) and any steps: Steps { gets_to(layout, project, place, steps.count) }
}

pub spec fn gets_to(layout: Layout, project: Str, place: Str, steps: Int) -> Bool {
  decreases steps

  if steps <= 0 { return place == project }
  (not layout.projects.has(place) and gets_to(layout, project, places.parent(place), steps - 1))
    or any link, target in layout.links {
      target == place
        and not places.is_within(link, target)
        and gets_to(layout, project, link, steps - 1)
    }
}

// Linking twice never increases a share. If a project already uses a link's target, then wherever
// the link is put, that project uses nothing more, and nobody who shared with it drops out.
pub proof fn second_link_adds_nothing(
  before: Layout,
  after: Layout,
  project: Str,
  link: Str,
  target: Str,
) {
  require adds_link(before, after, link, target), is_user(before, project, target)
  claim every place: Str {
    if is_user(after, project, place) { is_user(before, project, place) }
  } by {
    use_carries_over(after, before, project, place)
  }

  claim every place: Str {
    every user: Str {
      if is_user(before, user, place) { is_user(after, user, place) }
    }
  } by {
    use_carries_over(before, after, user, place)
  }
}

pub spec fn adds_link(before: Layout, after: Layout, link: Str, target: Str) -> Bool {
  identical(after.projects, before.projects)
    and not before.links.has(link)
    and after.links.get(link) == target
    and every other: Str {
      other == link or after.links.get(other) == before.links.get(other)
    }
}

// For each region, the regions that its users also use.
type Routes { onward: Map<Text, Set<Text>> = Map() }

spec fn Routes.has(self, from: Str, to: Str) -> Bool {
  @onward.get(from) is some(regions) and regions.has(to)
}

fn Routes.add(edit self, from: Text, to: Text) {
  claim @has(from, to)
  claim every a: Str {
    every b: Str {
      @has(a, b) == ((old self).has(a, b) or (a == from and b == to))
    }
  }

  // A second link between the same two regions changes nothing.
  claim if (old self).has(from, to) { identical(self, old self) }

  if @onward.get(from) is some(regions) and regions.has(to) { return }
  _ = @onward.get_or_insert(from, Set()).add(to)
}

spec fn Routes.lead(self, start: Str, end: Str, steps: Int) -> Bool {
  decreases steps

  if steps <= 0 { return end == start }
  any from, regions in @onward { regions.has(end) and @lead(start, from, steps - 1) }
}

spec fn Routes.connect(self, start: Str, end: Str) -> Bool {
  any steps: Steps { @lead(start, end, steps.count) }
}

fn Routes.reached_from(self, start: Str) -> Set<Text> {
  claim every region: Str { result.has(region) == @connect(start, region) }

  proof connected_in(self, start, start, Steps { count: 0 })
  var reached = Set<Text>(), waiting: List<Text> = [start]
  while waiting.pop() is some(region) {
    invariant reached.has(start) or waiting.has(start)
    invariant every from in reached {
      every to: Str {
        if @has(from, to) { reached.has(to) or waiting.has(to) }
      }
    }

    invariant every found in reached { @connect(start, found) }
    invariant every found in waiting { @connect(start, found) }

    prove every to: Str {
      if @has(region, to) { @connect(start, to) }
    } by {
      one_more_route(self, start, region, to)
    }

    if reached.has(region) { continue }
    if @onward.get(region) is some(next) { waiting.append(next.keys()) }
    _ = reached.add(region)
  }

  proof closed_set_has_all(self, start, reached)
  reached
}

// Each region's users are in the order of their names.
pub type Regions { users: Map<Text, Set<Text>> }

spec fn start_of(starts: [Text], place: Str) -> Str {
  claim result.size <= max(place.size, 1)

  places.first_match(place, start => starts.has(start)) else places.top
}

pub spec fn Regions.has_user(self, place: Str, project: Str) -> Bool {
  @users.get(start_of(@users.keys(), place)) is some(users) and users.has(project)
}

pub spec fn Regions.are_of(self, layout: Layout) -> Bool {
  every place: Str {
    every project: Str { @has_user(place, project) == is_user(layout, project, place) }
  }
}

pub fn Regions.new(layout: Layout) -> Regions {
  claim result.are_of(layout)

  projects = layout.projects.keys().sorted()
  starts = projects + layout.links.values() + [places.top]
  var regions = Regions { users: Map.of(starts, start => (start, Set<Text>())) }
  routes = regions.routes(layout)
  spec keys = regions.users.keys()
  prove are_starts(keys, layout)
  for at, project in projects {
    invariant regions.users.keys() == keys
    invariant regions.follow(routes, projects[..at])

    regions.add_user(project, routes.reached_from(project))
  }

  proof routes_find_the_users(regions, routes, layout, projects)
  regions
}

fn Regions.add_user(edit self, project: Text, reached: Set<Text>) {
  claim @users.keys() == (old @users).keys()
  claim every region, users in @users {
    every user: Str {
      users.has(user)
        == ((old @users)[region].has(user) or (user == project and reached.has(region)))
    }
  }

  for start in reached {
    invariant @users.keys() == (old @users).keys()
    invariant every region, users in @users {
      every user: Str {
        users.has(user)
          == ((old @users)[region].has(user)
            or (user == project and reached.has(region) and not _rest.has(region)))
      }
    }

    _ = @users[start].add(project)
  }
}

spec fn is_step_down(layout: Layout, starts: [Text], from: Str, to: Str) -> Bool {
  starts.has(to) and not layout.projects.has(to) and from == start_of(starts, places.parent(to))
}

spec fn is_linked(layout: Layout, starts: [Text], from: Str, to: Str) -> Bool {
  any link, target in layout.links {
    target == to and not places.is_within(link, target) and from == start_of(starts, link)
  }
}

spec fn Routes.are_of(self, layout: Layout, starts: [Text]) -> Bool {
  every from: Str {
    every to: Str {
      @has(from, to)
        == (is_step_down(layout, starts, from, to) or is_linked(layout, starts, from, to))
    }
  }
}

fn Regions.routes(self, layout: Layout) -> Routes {
  spec starts = @users.keys()
  claim result.are_of(layout, starts)

  var routes = Routes {}
  for region, _ in @users {
    invariant every from: Str {
      every to: Str {
        routes.has(from, to) == (is_step_down(layout, starts, from, to) and not _rest.has(to))
      }
    }

    // A branch ends where another project starts.
    if not layout.projects.has(region) { routes.add(@region_of(places.parent(region)), region) }
  }

  for link, target in layout.links {
    invariant every from: Str {
      every to: Str {
        if routes.has(from, to) {
          is_step_down(layout, starts, from, to) or is_linked(layout, starts, from, to)
        } else {
          not is_step_down(layout, starts, from, to)
        }
      }
    }

    invariant every done, to in layout.links {
      _rest.has(done) or places.is_within(done, to) or routes.has(start_of(starts, done), to)
    }

    // A link to a folder above itself is a shortcut, and doesn't claim all that's in there.
    if not places.is_within(link, target) { routes.add(@region_of(link), target) }
  }

  routes
}

fn Regions.region_of(self, place: Str) -> Str {
  claim result == start_of(@users.keys(), place)

  places.nearest(place, start => @users.has(start)) else panic("the top starts a region")
}

pub fn Regions.users_of(self, place: Str) -> read Set<Text> {
  claim every project: Str { result.has(project) == @has_user(place, project) }

  @users[@region_of(place)]
}
