// Finds the projects that use each place. A project is a folder with a marker. It uses its own
// branch, whatever its links lead to, and whatever the links in there lead to in turn.
//
// Markers and the targets of links cut the tree into regions, in each of which everything has the
// same users. A region is named by the place where it starts.
import ./places
import ./surveys { Survey }

// For each region, the regions that its users also use.
type Routes { onward: Map<Text, Set<Text>> = Map() }

spec fn Routes.has(self, from: Text, to: Text) -> Bool {
  @onward.get(from) is some(regions) and regions.has(to)
}

fn Routes.add(edit self, from: Text, to: Text) {
  claim @has(from, to)

  // A second link between the same two regions changes nothing.
  claim if (old self).has(from, to) { identical(self, old self) }

  if @onward.get(from) is some(regions) and regions.has(to) { return }
  _ = @onward.get_or_insert(from, Set()).add(to)
}

fn Routes.reached_from(self, start: Str) -> Set<Text> {
  var reached = Set<Text>(), waiting: List<Text> = [start]
  while waiting.pop() is some(region) {
    if reached.has(region) { continue }
    if @onward.get(region) is some(next) { waiting.append(next.keys()) }
    _ = reached.add(region)
  }

  reached
}

// Each region's users are in the order of their names.
pub type Regions { users: Map<Text, Set<Text>> }

pub fn Regions.new(survey: Survey) -> Regions {
  projects = survey.markers.keys().sorted()
  starts = projects + survey.links.values() + [places.top]
  var regions = Regions { users: Map.of(starts, start => (start, Set<Text>())) }
  routes = regions.routes(survey)
  for project in projects {
    for region in routes.reached_from(project) { _ = regions.users[region].add(project) }
  }

  regions
}

fn Regions.routes(self, survey: Survey) -> Routes {
  var routes = Routes {}
  for region, _ in @users {
    // A branch ends where another project starts.
    if not survey.markers.has(region) { routes.add(@region_of(places.parent(region)), region) }
  }

  for link, target in survey.links {
    // A link to a folder above itself is a shortcut, and doesn't claim all that's in there.
    if not places.is_within(link, target) { routes.add(@region_of(link), target) }
  }

  routes
}

fn Regions.region_of(self, place: Str) -> Str {
  places.nearest(place, start => @users.has(start)) else panic("the top starts a region")
}

pub fn Regions.users_of(self, place: Str) -> read Set<Text> { @users[@region_of(place)] }
